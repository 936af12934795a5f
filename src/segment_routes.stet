// The routes for segments.
import error
import json { Json }
import server/http { Request, Response, SignedIn, Staff }
import server/verbs { Verbs }
import ./paging { PageSize, WantedPage, usual_page_size }
import ./queues
import ./requests
import ./reviews { Decision, Obstacle }
import ./segment { SegmentKey, Status }
import ./segment_views { RowLink, SegmentView, view }
import ./state { database }

pub fn add_routes(edit router: http.Router<Text>) {
  router.read("GET /segments", list)
  router.read("GET /uploads/:id/segments", list_in_upload)
  router.read("GET /uploads/:id/segments/:row", show)
  router.write("POST /uploads/:id/segments/:row/resolve", resolve)
  router.write("POST /uploads/:id/segments/:row/reject", reject)
  router.write("POST /uploads/:id/segments/:row/replace", replace_pipe)
  router.write("POST /uploads/:id/segments/:row/keep-both", keep_both)
  router.write("POST /uploads/:id/segments/:row/retire", retire)
}

data WantedSegments is http.Query {
  status: Status,
  from: Text = "",
  limit: PageSize = usual_page_size,
}

data SegmentList is Json { segments: List<SegmentView>, next: Text? }

fn list(_: SignedIn<Text>, request: Request, wanted: WantedSegments) -> SegmentList {
  database.read(request, state => {
    rows = state.segments.all_with_key(it => it.status, wanted.status.name)
    page = rows.page(wanted.from, wanted.limit, (key, saved) => view(state, key, saved))
    SegmentList { segments: page.items, next: page.next }
  })
}

fn list_in_upload(_: SignedIn<Text>, request: Request, id: Str, wanted: WantedPage) -> SegmentList {
  database.read(request, state => {
    if not state.uploads.has(id) { fail error.not_found() }
    rows = state.segments.all().under(id)
    page = rows.page(wanted.from, wanted.limit, (key, saved) => view(state, key, saved))
    SegmentList { segments: page.items, next: page.next }
  })
}

fn show(_: SignedIn<Text>, request: Request, id: Str, row: Int) -> SegmentView {
  database.read(
    request,
    state => view(state, (id, row), error.found(state.segments.get((id, row)))),
  )
}

// A manhole's id for each tied end that the reviewer is settling.
data Choices is Json { upstream: Text?, downstream: Text? }

fn resolve(caller: Staff<Text>, request: Request, id: Str, row: Int, choices: Choices) -> Response {
  error.check(choices.upstream is not none or choices.downstream is not none, "choose a manhole")
  decide(caller, request, (id, row), :resolve(choices.upstream, choices.downstream))
}

type Note = Text where not it.is_blank() and it.size <= 1_000
data NoteBody is Json { note: Note }

fn reject(caller: Staff<Text>, request: Request, id: Str, row: Int, body: NoteBody) -> Response {
  decide(caller, request, (id, row), :reject(body.note))
}

fn replace_pipe(
  caller: Staff<Text>,
  request: Request,
  id: Str,
  row: Int,
  rival: RowLink,
) -> Response {
  decide(caller, request, (id, row), :replace(rival.key()))
}

fn keep_both(
  caller: Staff<Text>,
  request: Request,
  id: Str,
  row: Int,
  body: http.Body,
) -> Response {
  requests.refuse_body(body)
  decide(caller, request, (id, row), :keep_both)
}

fn retire(caller: Staff<Text>, request: Request, id: Str, row: Int, body: NoteBody) -> Response {
  decide(caller, request, (id, row), :retire(body.note))
}

fn decide(caller: Staff<Text>, request: Request, key: SegmentKey, decision: Decision) -> Response {
  requests.refuse_query(request)
  database.write(request, caller, (state, tx) => {
    if not state.segments.has(key) { fail error.not_found() }
    reviews.apply(edit state, edit tx, key, decision) catch obstacle { fail error_for(obstacle) }
    http.json_of(200, view(state, key, error.found(state.segments.get(key))))
  }) catch failure {
    // A write that's refused saves nothing, so this job takes a change of its own.
    if is_caused_by(failure, :outdated) {
      database.change(
        caller,
        (state, tx) => queues.schedule(edit state.queued, edit tx, [key], :resnap),
      )
    }

    fail failure
  }
}

fn error_for(obstacle: Obstacle) -> error.Error {
  match obstacle {
    :not_held => error.conflict("that segment isn't held", code: "not_held")
    :not_tied => error.conflict("that manhole isn't in a tie at that end", code: "not_tied")
    :decided(status) => error.conflict("that segment is already {status}", code: "decided")
    :not_accepted => error.conflict("that segment isn't in the network", code: "not_accepted")
    :no_conflict => error.conflict("that segment has no such conflict", code: "no_conflict")
    :outdated => error.conflict("a new manhole has changed that segment's ends", code: "outdated")
  }
}

// `database.write` can only fail with an `error.Error`, so the obstacle itself can't leave it.
fn is_caused_by(failure: error.Error, obstacle: Obstacle) -> Bool {
  failure.code == error_for(obstacle).code
}

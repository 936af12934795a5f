// The routes for segments.
import error
import json { Json }
import server/http { Request, Response, SignedIn, Staff }
import server/verbs { Verbs }
import ./conflicts { Obstacle }
import ./paging { PageSize, WantedPage, usual_page_size }
import ./placement { Placement }
import ./queues
import ./requests
import ./segment { Outcome, Pending, Segment, SegmentKey, Status }
import ./segment_views { RowLink, SegmentView, view }
import ./state { database }

pub fn add_routes(edit router: http.Router<Text>) {
  router.read("GET /segments", list)
  router.read("GET /uploads/:id/segments", list_in_upload)
  router.read("GET /uploads/:id/segments/:row", show)
  router.write("POST /uploads/:id/segments/:row/resolve", resolve)
  router.write("POST /uploads/:id/segments/:row/reject", reject)
  router.write("POST /uploads/:id/segments/:row/replace", replace_pipe)
  router.write("POST /uploads/:id/segments/:row/keep-both", keep_both)
  router.write("POST /uploads/:id/segments/:row/retire", retire)
}

data WantedSegments is http.Query {
  status: Status,
  from: Text = "",
  limit: PageSize = usual_page_size,
}

data SegmentList is Json { segments: List<SegmentView>, next: Text? }

fn list(_: SignedIn<Text>, request: Request, wanted: WantedSegments) -> SegmentList {
  database.read(request, state => {
    rows = state.segments.all_with_key(it => it.status, wanted.status.name)
    page = rows.page(wanted.from, wanted.limit, (key, saved) => view(state, key, saved))
    SegmentList { segments: page.items, next: page.next }
  })
}

fn list_in_upload(_: SignedIn<Text>, request: Request, id: Str, wanted: WantedPage) -> SegmentList {
  database.read(request, state => {
    if not state.uploads.has(id) { fail error.not_found() }
    rows = state.segments.all().under(id)
    page = rows.page(wanted.from, wanted.limit, (key, saved) => view(state, key, saved))
    SegmentList { segments: page.items, next: page.next }
  })
}

fn show(_: SignedIn<Text>, request: Request, id: Str, row: Int) -> SegmentView {
  database.read(
    request,
    state => view(state, (id, row), error.found(state.segments.get((id, row)))),
  )
}

// A manhole's id for each tied end that the reviewer is settling.
data Choices is Json { upstream: Text?, downstream: Text? }

fn resolve(caller: Staff<Text>, request: Request, id: Str, row: Int, choices: Choices) -> Response {
  error.check(choices.upstream is not none or choices.downstream is not none, "choose a manhole")
  review(caller, request, (id, row), was => match was {
    :pending(held) if was.status() is :held => :pending(Pending {
      ..held,
      upstream: with_choice(held.upstream, choices.upstream),
      downstream: with_choice(held.downstream, choices.downstream),
    })
    else => fail error.conflict("that segment isn't held", code: "not_held")
  })
}

fn with_choice(placement: Placement, id: Text?) -> Placement {
  placement.choose(id else return placement)
    else fail error.conflict("that manhole isn't in a tie at that end", code: "not_tied")
}

type Note = Text where not it.is_blank() and it.size <= 1_000
data NoteBody is Json { note: Note }

fn reject(caller: Staff<Text>, request: Request, id: Str, row: Int, body: NoteBody) -> Response {
  review(caller, request, (id, row), was => match was {
    :pending(_) | :conflicting(_) => :rejected(:by_reviewer(body.note))
    else => fail error.conflict("that segment is already {was.status()}", code: "decided")
  })
}

// Saves a reviewer's decision on a segment.
fn review(
  caller: Staff<Text>,
  request: Request,
  key: SegmentKey,
  decide: pure fn(Outcome) -> Outcome fails error.Error,
) -> Response {
  requests.refuse_query(request)
  database.write(request, caller, (state, tx) => {
    saved = error.found(state.segments.get(key))
    reviewed = Segment { ..saved, outcome: decide(saved.outcome), reviewed_by: tx.user_id }
    state.segments.put(key, reviewed)
    if reviewed.outcome.status() is :awaiting_elevation {
      queues.schedule(edit state.queued, edit tx, [key])
    }

    http.json_of(200, view(state, key, reviewed))
  })
}

fn replace_pipe(
  caller: Staff<Text>,
  request: Request,
  id: Str,
  row: Int,
  rival: RowLink,
) -> Response {
  settle(caller, request, (id, row), :replace(rival.key()))
}

fn keep_both(
  caller: Staff<Text>,
  request: Request,
  id: Str,
  row: Int,
  body: http.Body,
) -> Response {
  requests.refuse_body(body)
  settle(caller, request, (id, row), :keep_both)
}

fn retire(caller: Staff<Text>, request: Request, id: Str, row: Int, body: NoteBody) -> Response {
  settle(caller, request, (id, row), :retire(body.note))
}

type Decision = replace(SegmentKey) | keep_both | retire(note: Text)

// Saves a reviewer's decision on which pipes are in the network.
fn settle(caller: Staff<Text>, request: Request, key: SegmentKey, decision: Decision) -> Response {
  requests.refuse_query(request)
  database.write(request, caller, (state, tx) => {
    if not state.segments.has(key) { fail error.not_found() }
    match decision {
      :replace(rival) => conflicts.replace_pipe(edit state, edit tx, key, rival)
      :keep_both => conflicts.keep_both(edit state, edit tx, key)
      :retire(note) => conflicts.retire(edit state, edit tx, key, note)
    } catch obstacle {
      fail refusal_for(obstacle)
    }

    http.json_of(200, view(state, key, error.found(state.segments.get(key))))
  }) catch refusal {
    // A write that's refused saves nothing, so this job takes a change of its own.
    if refusal.code == "outdated" {
      database.change(
        caller,
        (state, tx) => queues.schedule(edit state.queued, edit tx, [key], :resnap),
      )
    }

    fail refusal
  }
}

fn refusal_for(obstacle: Obstacle) -> error.Error {
  match obstacle {
    :not_accepted => error.conflict("that segment isn't in the network", code: "not_accepted")
    :no_conflict => error.conflict("that segment has no such conflict", code: "no_conflict")
    :outdated => error.conflict("a new manhole has changed that segment's ends", code: "outdated")
  }
}

// The routes for survey files.
import error
import json { Json }
import settings
import server/attachments
import server/http { Request, Response, SignedIn, Staff }
import server/sheets
import server/verbs { Verbs }
import ./deciding
import ./network
import ./paging { WantedPage }
import ./queues
import ./rejected_sheet
import ./requests
import ./resurveys
import ./segment { Status }
import ./standards { Standards }
import ./state { State, Upload, database }
import ./survey_file

const max_file_bytes = 4 << 20

pub fn add_routes(edit router: http.Router<Text>) {
  router.read("GET /uploads", list)
  router.read("GET /uploads/:id", show)
  router.stream("GET /uploads/:id/file", download)
  router.with(http.Options { max_body: max_file_bytes, cpu: 5s, time_limit: 2m }, group => {
    group.write("PUT /uploads/:id", upload)
    group.write("POST /uploads/:id/replace", replace_pipes)
    group.read("GET /uploads/:id/rejected.csv", download_rejected)
  })
}

data UploadView is Json {
  id: Text,
  uploaded_by: Text,
  uploaded_at: Moment,
  bytes: Int,
  sha256: Text,
  segments: Int,
  counts: Map<Text, Int>,  // how many of them have each status
}

fn view(state: State, id: Str, saved: Upload) -> UploadView {
  UploadView {
    id,
    uploaded_by: saved.crew,
    uploaded_at: saved.at,
    bytes: saved.file.blob.size,
    sha256: saved.file.sha256,
    segments: saved.row_count,
    counts: Map.of(Status.all, status => {
      (
        Text(status.name),
        state.segments.all_with_key(it => it.status, status.name).under(id).count(),
      )
    }),
  }
}

const id_characters = ascii_set_where(c => c is 'a'..='z' | 'A'..='Z' | '0'..='9' | '-' | '_' | '.')

// The crew chooses the id, so that sending a file again after a lost reply doesn't add it twice.
fn upload(caller: SignedIn<Text>, request: Request, id: Str, body: http.Body) -> Response {
  // The rows are this file's, and the standards are the ones that `main` read from the settings.
  claim before network.add_segments(_, _, upload_id, added, city) {
    upload_id == id
      and (any survey_file.read(file) returned read { file == body.bytes and read == added })
      and (any settings.Given<Standards>.get() returned given { given == city })
  }

  error.check(
    id.size <= 100 and id.bytes.all(byte => id_characters.has(byte)),
    "an upload's id has up to 100 letters, digits, dots, dashes and underscores",
  )

  rows = request.compute(() => survey_file.read(body.bytes))
  folder = database.upload_folder()
  attachments.create_many(caller, caller.id, folder, [body.bytes], database, (state, tx, files) => {
    new = Upload {
      crew: tx.user_id,
      at: tx.now,
      file: files[0],
      row_count: rows.size,
      number: state.uploads.size() + 1,
    }

    if state.uploads.get(id) is some(earlier) {
      if earlier.crew != new.crew or earlier.file.sha256 != new.file.sha256 {
        fail error.conflict("another upload has that id", code: "taken")
      }

      return http.json_of(200, view(state, id, earlier))
    }

    spec before = state
    state.uploads.insert(id, new)
    proof deciding.other_tables_dont_matter(before, state)

    snapped = network.add_segments(edit state, edit tx, id, rows, settings.Given<Standards>.get())
    spec filled = state
    queues.schedule(edit state.queued, edit tx, snapped)
    proof deciding.other_tables_dont_matter(filled, state)
    http.json_of(201, view(state, id, new))
  })
}

fn replace_pipes(caller: Staff<Text>, request: Request, id: Str, body: http.Body) -> Response {
  requests.refuse_body(body)
  requests.refuse_query(request)
  database.write(request, caller, (state, tx) => {
    if not state.uploads.has(id) { fail error.not_found() }
    http.json_of(200, resurveys.replace_upload(edit state, edit tx, id))
  })
}

data UploadList is Json { uploads: List<UploadView>, next: Text? }

fn list(_: SignedIn<Text>, request: Request, wanted: WantedPage) -> UploadList {
  database.read(request, state => {
    newest_first = state.uploads.all_by(it => it.time).reversed()
    page = newest_first.page(wanted.from, wanted.limit, (id, saved) => view(state, id, saved))
    UploadList { uploads: page.items, next: page.next }
  })
}

fn show(_: SignedIn<Text>, request: Request, id: Str) -> UploadView {
  database.read(request, state => view(state, id, error.found(state.uploads.get(id))))
}

fn download(_: SignedIn<Text>, edit out: http.Stream, request: Request, id: Str) {
  file = database.read(request, state => error.found(state.uploads.get(id)).file)
  attachments.send(request, database.upload_folder(), file, "text/csv", "{id}.csv", edit out)
}

fn download_rejected(_: SignedIn<Text>, request: Request, id: Str) -> Response {
  database.read(request, state => {
    if not state.uploads.has(id) { fail error.not_found() }
    sheets.download("{id}-rejected.csv", rejected_sheet.write(state, id))
  })
}

// Makes the server's requests, and reads its replies. An `id` is an upload's.
import json
import server/scenarios { Reply, TestClient, anonymous, as_user, wait }

pub fn log_in(name: Str) -> TestClient {
  as_user(name)
    .with_login(anonymous().post("/login", "name={name}&password={name}+password", :form))
}

// Has the admin add an account, and logs in to it.
pub fn hire(name: Str, role: Str) -> TestClient {
  account = json.object().put("name", name).put("password", "{name} password").put("role", role)
  expect log_in("admin").post("/members", account.finish()).status() == 201
  log_in(name)
}

// An id, and then an x and a y as they're written in JSON.
pub type NewManhole = (Text, Text, Text)

pub fn post_manholes(client: TestClient, manholes: [NewManhole]) -> Reply {
  items = manholes.map(((id, x, y)) => "\{\"id\":{json.quote(id)},\"x\":{x},\"y\":{y}}")
  client.post("/manholes", "\{\"manholes\":[{items.join(",")}]}")
}

pub fn register(reviewer: TestClient, manholes: [NewManhole]) {
  expect post_manholes(reviewer, manholes).status() == 200
}

// The path of the proposal that a row's downstream end is waiting for.
pub fn proposal_of(client: TestClient, id: Str, row: Int = 2) -> Text {
  "/manholes/{segment(client, id, row).text_at("downstream.proposed.0.id")}"
}

pub fn confirm_at(client: TestClient, proposal: Str, x: Str, y: Str = "0") -> Reply {
  client.post("{proposal}/confirm", "\{\"x\":{x},\"y\":{y}}")
}

pub fn survey(rows: [Str]) -> Text {
  "id,upstream_x,upstream_y,upstream_invert,downstream_x,downstream_y,downstream_invert,"
    + "diameter_mm\n{rows.join("\n")}\n"
}

pub fn upload(crew: TestClient, id: Str, rows: [Str]) -> Reply {
  crew.put("/uploads/{id}", survey(rows), :text)
}

// Uploads a file, and returns what becomes of its rows.
pub fn verdicts_on(crew: TestClient, id: Str, file: Str) -> List<Text> {
  expect crew.put("/uploads/{id}", file, :text).status() == 201
  verdicts(crew, id)
}

pub fn sheet_of(client: TestClient, id: Str) -> Text {
  client.get("/uploads/{id}/rejected.csv").body
}

// Returns how many were replaced, and how many were left.
pub fn replace_upload(client: TestClient, id: Str) -> (Int, Int) {
  reply = client.post("/uploads/{id}/replace", "")
  (reply.int_at("replaced"), reply.int_at("left"))
}

// Row 2 is the first after the header.
pub fn path_of(id: Str, row: Int = 2) -> Text { "/uploads/{id}/segments/{row}" }

pub fn segment(client: TestClient, id: Str, row: Int = 2) -> Reply { client.get(path_of(id, row)) }

pub fn resolve(client: TestClient, id: Str, row: Int, choices: Str) -> Reply {
  client.post("{path_of(id, row)}/resolve", choices)
}

pub fn reject(client: TestClient, id: Str, row: Int = 2, note: Str = "Survey it again.") -> Reply {
  client.post("{path_of(id, row)}/reject", json.object().put("note", note).finish())
}

pub fn retire(client: TestClient, id: Str, row: Int = 2, note: Str = "dug up") -> Reply {
  client.post("{path_of(id, row)}/retire", json.object().put("note", note).finish())
}

pub fn keep_both(client: TestClient, id: Str, row: Int = 2) -> Reply {
  client.post("{path_of(id, row)}/keep-both", "")
}

pub fn link(key: (Text, Int)) -> Text {
  json.object().put("upload", key.0).put("row", key.1).finish()
}

pub fn replace_pipe(client: TestClient, id: Str, row: Int, rival: (Text, Int)) -> Reply {
  client.post("{path_of(id, row)}/replace", link(rival))
}

pub fn conflict_code(reply: Reply) -> Text {
  expect reply.status() == 409
  reply.text_at("error")
}

// Every status but `rejected`.
pub const statuses: List<Text> = [
  "held", "awaiting_manhole", "awaiting_elevation", "conflicting", "accepted", "superseded",
  "retired",
]

// Waits for the background checks, and returns each row's status, or its reason if it's rejected.
pub fn verdicts(client: TestClient, id: Str) -> List<Text> {
  wait(2s)
  all = client.get("/uploads/{id}/segments?limit=1000")
  List.filled_by(all.int_at("segments.size"), index => {
    status = all.text_at("segments.{index}.status")
    if status == "rejected" { all.text_at("segments.{index}.reason") } else { status }
  })
}

// The segments that a reply lists in this field, each as UPLOAD/ROW.
pub fn rows_in(reply: Reply, field: Str) -> List<Text> {
  List.filled_by(reply.int_at("{field}.size"), index => {
    "{reply.text_at("{field}.{index}.upload")}/{reply.int_at("{field}.{index}.row")}"
  })
}

pub fn accepted_rows(client: TestClient) -> List<Text> {
  rows_in(client.get("/segments?status=accepted"), "segments")
}

pub fn conflicts(client: TestClient, id: Str, row: Int = 2) -> List<Text> {
  rows_in(segment(client, id, row), "conflicts")
}

// The ids in the tie at the first row's downstream end, in order.
pub fn tie_of(client: TestClient, id: Str) -> List<Text> {
  shown = segment(client, id)
  expect shown.text_at("status") == "held"
  size = shown.int_at("downstream.tied.size")
  List.filled_by(size, index => shown.text_at("downstream.tied.{index}.id")).sorted()
}

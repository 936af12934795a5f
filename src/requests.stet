// A reviewer's decision is final, so its route refuses whatever it would otherwise ignore.
import error
import json { Json }
import server/http { Request }

pub fn refuse_query(request: Request) {
  (_, query) = request.target().cut('?')
  error.check(query is none | some(""), "this route takes no query parameters")
}

data NoFields is Json {}

// Some clients send `{}` when they have nothing to say.
pub fn refuse_body(body: http.Body) {
  if body.bytes.is_empty() { return }
  _ = json.decode_strict<NoFields>(body.bytes) catch _ {
    fail error.bad_request("this route takes no body, or just an empty JSON object")
  }
}

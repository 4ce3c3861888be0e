// For the routes that bring a station nearer to opening. What they don't read may be a "no", such
// as `passed=false`, so they refuse it.
import error
import json { Json }
import server/http { Request }

pub fn check_no_query(request: Request) {
  (_, query) = request.target().cut('?')
  error.check(query is none | some(""), "this takes no query parameters")
}

// A body of `{}`.
pub data NoFields is Json {}

pub fn check_no_fields(body: http.Body, fields: http.Later<NoFields>) {
  if not body.bytes.is_empty() { _ = fields.read() }
}

// For the routes that bring a station nearer to opening. What they don't read may be a "no", such
// as `passed=false`, so they refuse it.
import error
import json { Json }
import server/http { Request }

pub fn check_no_query(request: Request) {
  (_, query) = request.target().cut('?')
  error.check(query is none | some(""), "this takes no query parameters")
}

// Returns none if the request has no body. An empty body isn't JSON, so a handler that allows one
// takes its body twice: as bytes, to see whether there are any, and as fields that aren't read yet.
pub fn read_if_sent<T: http.Input>(body: http.Body, fields: http.Later<T>) -> T? {
  if body.bytes.is_empty() { none } else { fields.read() }
}

// A body of `{}`.
pub data NoFields is Json {}

// Refuses any body but none or `{}`.
pub fn check_no_fields(body: http.Body, fields: http.Later<NoFields>) {
  _ = read_if_sent(body, fields)
}

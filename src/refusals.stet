// Error responses that say which of the client's own names or texts is at fault.
import error
import json { Json }
import server/http { Request, Response }
import ./names { Label }

// `details` are sent to the client, but aren't logged.
pub fn new(status: u16, code: Literal, message: Literal, details: [(Text, Text)]) -> error.Error {
  error.with_sentence(error.new(status, code: "{code}"), message, details)
}

pub fn unknown_field(field: Str) -> error.Error {
  new(422, "unknown_field", "The studio has no such field.", [("field", field)])
}

// Checks a name that the path gives to something new.
pub fn label(parameter: Str, text: Str) -> Label {
  error.check_field(
    parameter,
    Label.of(text),
    "must be a name of 1 to 100 bytes, with no slash or control character",
  )
}

data Body is Json { error: Text, message: Text, details: Map<Text, Text> }

pub fn respond(request: Request, failure: error.Error) -> Response {
  (message, details) = failure.sentence() else return http.coded_errors(request, failure)
  body = Body { error: failure.client_code(), message, details: Map.of_pairs(details) }
  http.json(failure.status, json.encode(body))
}

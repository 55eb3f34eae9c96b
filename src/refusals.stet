// Refusals that name cores. An error's own message is logged, and so can't hold text that a client
// chose, such as a hole's name. A detail can, since it's only sent.
import error
import json { Json }
import server/http { Request, Response }

// The client gets the detail in parentheses, after the error's message.
pub fn with_detail(e: error.Error, detail: Str) -> error.Error {
  error.with_sentence(e, `{detail}`, [("detail", detail)])
}

data Refusal is Json { error: Text, message: Text, field: Text? }

// Makes the response to every failure.
pub fn respond(request: Request, e: error.Error) -> Response {
  some((_, [("detail", detail)])) = e.sentence() else return http.coded_errors(request, e)
  field = error.field_of(e)
  http.json(e.status, json.encode(Refusal {
    error: e.client_code(),
    message: "{e.public_message()} ({detail})",
    field: if field.is_empty() { none } else { some(field) },
  }))
}

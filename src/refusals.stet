// The responses to requests that fail.
import error { Error }
import json { Json }
import server/http { Request, Response }

// A 422 whose message may repeat what the client wrote, since it isn't logged.
pub fn unusable(code: Literal, message: Str) -> Error {
  error.with_sentence(error.new(422, code: "{code}"), `{message}`, [("message", message)])
}

data ErrorBody is Json { error: Text, message: Text }

pub fn respond(request: Request, failure: Error) -> Response {
  some((_, [(_, message)])) = failure.sentence() else return http.coded_errors(request, failure)
  http.json(failure.status, json.encode(ErrorBody { error: failure.client_code(), message }))
}

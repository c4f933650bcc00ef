// The responses to requests that fail.
import error { Error }
import json { Json }
import server/http { Request, Response }
import ./game { ExtensionRefusal, Refusal }

// A 422 whose message may repeat what the client wrote, since it isn't logged.
pub fn unusable(code: Literal, message: Str) -> Error {
  error.with_sentence(error.new(422, code: "{code}"), `{message}`, [("message", message)])
}

pub fn of_move(refusal: Refusal) -> Error {
  reason: error.Sentence = match refusal {
    :not_open_yet => "This mystery hasn't opened yet."
    :closed => "This mystery is over."
    :already_solved => "You've already caught the thief."
    :last_day => "No answer would come in time. The last day is for accusations."
    :out_of_questions => "You've asked all of today's questions."
    :already_asked => "You've asked that before, and nobody changes their story."
    :already_accused => "You've made today's accusation."
    :unknown_statement =>
      return unusable("unknown_statement", "Cite only statements in your notebook.")
  }

  error.conflict(reason, "{refusal}")
}

pub fn of_extension(refusal: ExtensionRefusal) -> Error {
  match refusal {
    :fewer_days => unusable("bad_days", "A mystery can't have fewer days than it has now.")
    :closed => error.conflict("This mystery is over, and its solution is out.", "closed")
  }
}

pub fn sealed() -> Error {
  error.conflict("The solution is sealed until the mystery closes.", "not_closed_yet")
}

data ErrorBody is Json { error: Text, message: Text }

pub fn respond(request: Request, failure: Error) -> Response {
  // The library's errors have sentences too, whose values aren't whole messages.
  some((`{message}`, [(_, message)])) =
    failure.sentence() else return http.coded_errors(request, failure)
  http.json(failure.status, json.encode(ErrorBody { error: failure.client_code(), message }))
}

// Refusals that name the series or the period at fault. Those go to the caller and not to the log.
import error
import json
import server/http

// `values` fill the sentence's placeholders.
pub fn explained(
  status: u16,
  code: Literal,
  sentence: Literal,
  values: [(Text, Text)],
) -> error.Error {
  error.with_sentence(error.new(status, code: "{code}"), sentence, values)
}

pub fn render(request: http.Request, failure: error.Error) -> http.Response {
  (sentence, values) = failure.sentence() else return http.json_errors(request, failure)
  var message = sentence
  for (name, value) in values { message = message.replace("\{{name}}", value) }
  body = json.object().put("error", message).put("code", failure.client_code())
  http.json(failure.status, body.finish())
}

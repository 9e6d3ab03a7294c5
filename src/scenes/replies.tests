// How the scenes read a refusal.
import json
import server/scenarios { Reply }

// Returns a reply's status, with a refusal's code and field if it has them, as in "204",
// "400 at limit" or "409 closed at INV-1".
pub fn outcome(reply: Reply) -> Text {
  var text = "{reply.status()}"
  if reply.status() < 400 { return text }

  refusal = json.parse(reply.body)
  if refusal.at("code").opt_text() is some(code) { text.add(" {code}") }
  if refusal.at("field").opt_text() is some(field) { text.add(" at {field}") }
  text
}

pub fn expect_nul_in(field: Str, reply: Reply) {
  expect outcome(reply) == "400 at {field}" and reply.text_at("error").contains("NUL")
}

// Reads the flags in a reply, for the tests of routes.
import json
import server/scenarios { Reply, TestClient }

pub data ShownFlag {
  id: Int,
  splice: Text,
  kind: Text,
  place: Text,
  formula: Text? = none,
  draft: Int? = none,
  threshold: Text? = none,
  multiply_by: Text? = none,
  suggested: Text? = none,
}

pub ShownFlag is json.Json

// `list` is the member of the reply that has them.
pub fn flags_in(reply: Reply, list: Str = "flags") -> List<ShownFlag> {
  json.parse(reply.body).at(list).decode<List<ShownFlag>>()
}

pub fn open_flags(client: TestClient) -> List<ShownFlag> {
  flags_in(client.get("/flags?open=true"), "items")
}

// Its kind and what it's about, and then whichever it has of `threshold`, `multiply_by` and
// `suggested`, as in "threshold on high: old > 120 (120 by 0.8 to 96)" or "relinked on cpi (by 2)".
pub fn ShownFlag.line(self) -> Text {
  subject = @formula else @draft.map(id => "draft {id}")
  if subject is none { expect @place == @splice }
  about = subject.map(name => "{name}: {@place}") else @place

  var numbers = List<Text>()
  if @threshold is some(threshold) { numbers.push(threshold) }
  if @multiply_by is some(multiple) { numbers.push("by {multiple}") }
  if @suggested is some(suggested) { numbers.push("to {suggested}") }
  if numbers.is_empty() { "{@kind} on {about}" } else { "{@kind} on {about} ({numbers.join(" ")})" }
}

// A line for each flag in the reply.
pub fn described(reply: Reply, list: Str = "flags") -> List<Text> {
  flags_in(reply, list).map(flag => flag.line())
}

// A line for each open flag, or for just those of one kind.
pub fn described_open(client: TestClient, kind: Str? = none) -> List<Text> {
  open_flags(client).filter(flag => kind is none or kind == flag.kind).map(flag => flag.line())
}

// A line for each open flag that has a suggestion.
pub fn on_offer(client: TestClient) -> List<Text> {
  open_flags(client).filter(flag => flag.suggested is not none).map(flag => flag.line())
}

// `Value` is any JSON, and its names come from a short list, so that they often repeat.
type Name = words | operators | number | text | other
type Value = null | number(Int) | text(Text) | object(List<(Name, Value)>) | deeply_nested

fn Value.json(self) -> Text {
  match self {
    :null => "null"
    :number(number) => "{number}"
    :text(text) => json.quote(text)
    :object(members) => "\{" + members.map(member => json_of(member)).join(",") + "}"
    :deeply_nested => "[".repeat(200) + "]".repeat(200)
  }
}

fn json_of(member: (Name, Value)) -> Text { "{json.quote(member.0.name)}:{member.1.json()}" }

test "whatever else is wrong with it, a JSON object with a type doesn't close the connection" (
  members: List<(Name, Value)>,
) {
  kind = each("line", "language", "abbreviations", "interrupt", "sing")
  parts = members.map(member => json_of(member)) + [`"type":` + json.quote(kind)]
  _ = parse("\{" + parts.join(",") + "}") catch refusal { expect refusal.code is :invalid }
}

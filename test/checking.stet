// Checks that a style is accepted or refused within seconds, where one field is enough to tell any
// two untagged cases apart.
import variants { Case, Definition, Field, Refusal, Schema, Shape, Style, Tagging, check_style }

const untagged = Style { tagging: :untagged }

// These take a fraction of a second, and minutes if every field of every two cases is compared.
const time_limit = 5s

fn checks_quickly(
  title: Str,
  definitions: [Definition],
  style: Style,
  expected: Str = "accepted",
) -> Bool {
  schema = Schema.new(:null, definitions)
  start = Clock.monotonic()
  verdict = verdict_on(schema, style)
  time = Clock.monotonic() - start
  if verdict != expected { panic("{title}: {verdict}") }

  Console.print("{if time <= time_limit { "ok" } else { "TOO SLOW" }}: {title}: {time}")
  time <= time_limit
}

fn verdict_on(schema: Schema, style: Style) -> Text {
  check_style(schema, style) catch refusal { return "{refusal}" }
  "accepted"
}

fn in_order(telling: List<Field>, rest: List<Field>, is_telling_last: Bool) -> List<Field> {
  if is_telling_last { rest + telling } else { telling + rest }
}

// There are 300 kinds of node, and 60 variants that each allow 50 of them.
fn syntax_tree(fields_of: fn(Size) -> List<Field>) -> List<Definition> {
  kinds = List.filled_by(300, k => Definition.record("K{k}", fields_of(k)))
  kinds + List.filled_by(60, g => Definition.variant("G{g}", List.filled_by(50, i => {
    name = "K{(5 * g + i) % 300}"
    Case.holding(name, :named(name))
  })))
}

fn checks_syntax_tree(is_last: Bool, has_overlap: Bool) -> Bool {
  definitions = syntax_tree(
    k => in_order(
      [:required("kind", :text_in(if has_overlap and k == 1 { ["K1", "K0"] } else { ["K{k}"] }))],
      [:required("child", :nullable(:named("G{k % 60}")))],
      is_last,
    )
  )

  if not has_overlap {
    return checks_quickly("a syntax tree", definitions, untagged)
  }

  value = if is_last { `{"child":null,"kind":"K0"}` } else { `{"kind":"K0","child":null}` }
  checks_quickly("an overlap", definitions, untagged, "{value} fits both G0.K0 and G0.K1")
}

// A variant whose cases each hold a record with a field of its own.
fn records(name: Str, count: Size) -> Definition {
  :variant(name, List.filled_by(count, i => Case.holding("c{i}", :record([
    :required("f{i}", :integer),
  ]))))
}

fn reply(name: Str, is_last: Bool) -> Definition {
  event: List<Field> = [:required("event", :named("Event"))]
  :variant(name, [
    :holding("ok", :record(in_order([:required("ok", :bool)], event, is_last))),
    :holding("error", :record(in_order([:required("error", :text)], event, is_last))),
  ])
}

const with_tagged_events = Style {
  tagging: :untagged,
  overrides: Map.of_pairs([("Event", Tagging.inner("action"))]),
}

fn checks_stacked_reply(is_last: Bool) -> Bool {
  events =
    Definition.variant("Event", List.filled_by(100, i => Case.holding("a{i}", :named("Resource"))))
  var style = with_tagged_events
  style.overrides["Resource"] = :inner("kind")
  checks_quickly(
    "stacked events",
    [records("Resource", 100), events, reply("Reply", is_last)],
    style,
  )
}

fn checks_many_replies(is_last: Bool) -> Bool {
  replies = List.filled_by(400, i => reply("Reply{i}", is_last))
  checks_quickly("many replies", replies + [records("Event", 300)], with_tagged_events)
}

fn main() -> u8 {
  var results = List<Bool>()
  for is_last in [false, true] {
    results.append([
      checks_syntax_tree(is_last, has_overlap: false),
      checks_syntax_tree(is_last, has_overlap: true),
      checks_stacked_reply(is_last),
      checks_many_replies(is_last),
    ])
  }

  if results.has(false) { 1 } else { 0 }
}

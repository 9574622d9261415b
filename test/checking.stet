// Checks that a style is accepted or refused within seconds, where one field is enough to tell any
// two untagged cases apart.
import variants { Case, Definition, Field, Refusal, Schema, Shape, Style, Tagging, check_style }
import ./support/jobs { node_kinds }
import ./support/timing { best_time, exit_code, keeps_limit, keeps_pace, time_once }

const untagged = Style { tagging: :untagged }

// These take a fraction of a second, and minutes if every field of every two cases is compared.
const time_limit = 5s

fn checks_quickly(
  title: Str,
  definitions: [Definition],
  style: Style,
  expected: Str = "accepted",
) -> Bool {
  schema = Schema.new(:null, definitions)
  time = time_once(() => {
    verdict = verdict_on(schema, style)
    if verdict != expected { panic("{title}: {verdict}") }
  })

  keeps_limit(title, time, time_limit)
}

fn verdict_on(schema: Schema, style: Style) -> Text {
  check_style(schema, style) catch refusal { return "{refusal}" }
  "accepted"
}

fn in_order(telling: List<Field>, rest: List<Field>, is_telling_last: Bool) -> List<Field> {
  if is_telling_last { rest + telling } else { telling + rest }
}

fn checks_syntax_tree(is_last: Bool, has_overlap: Bool) -> Bool {
  definitions = node_kinds(
    kinds: 300,
    groups: 60,
    fields_of: k => in_order(
      [:required("kind", :text_in(if has_overlap and k == 1 { ["K1", "K0"] } else { ["K{k}"] }))],
      [:required("child", :nullable(:named("G{k % 60}")))],
      is_last,
    ),
  )

  if not has_overlap {
    return checks_quickly("a syntax tree", definitions, untagged)
  }

  value = if is_last { `{"child":null,"kind":"K0"}` } else { `{"kind":"K0","child":null}` }
  checks_quickly("an overlap", definitions, untagged, "{value} fits both G0.K0 and G0.K1")
}

// A variant whose cases each hold a record with a field of its own.
fn records(name: Str, count: Size) -> Definition {
  :variant(name, List.filled_by(count, i => Case.holding("c{i}", :record([
    :required("f{i}", :integer),
  ]))))
}

fn events(count: Size) -> Definition {
  :variant("Event", List.filled_by(count, i => Case.holding("a{i}", :named("Resource"))))
}

fn reply(name: Str, is_last: Bool) -> Definition {
  event: List<Field> = [:required("event", :named("Event"))]
  :variant(name, [
    :holding("ok", :record(in_order([:required("ok", :bool)], event, is_last))),
    :holding("error", :record(in_order([:required("error", :text)], event, is_last))),
  ])
}

const with_tagged_events = Style {
  tagging: :untagged,
  overrides: Map.of_pairs([("Event", Tagging.inner("action"))]),
}

fn checks_stacked_reply(is_last: Bool) -> Bool {
  var style = with_tagged_events
  style.overrides["Resource"] = :inner("kind")
  checks_quickly(
    "stacked events",
    [records("Resource", 100), events(100), reply("Reply", is_last)],
    style,
  )
}

fn checks_many_replies(is_last: Bool) -> Bool {
  replies = List.filled_by(400, i => reply("Reply{i}", is_last))
  checks_quickly("many replies", replies + [records("Event", 300)], with_tagged_events)
}

// Pairs of shapes that one field or item tells apart. Both hold `costly` too.
fn rivals(costly: Shape, is_last: Bool) -> List<(Shape, Shape)> {
  (a, b) = (Shape.text_in(["a"]), Shape.text_in(["b"]))
  fields: List<(List<Field>, List<Field>)> = [
    ([:required("x", a)], [:required("x", b)]),
    ([:required("x", a)], [:optional("x", b)]),
    ([:required("x", a)], [:required("x", :nullable(b))]),
    ([:required("x", a)], [:required("x", :text_in(List.filled_by(1000, i => "{i}")))]),
    ([:required("x", :text_in(["a", "c"]))], [:required("x", :text_in(["b", "d"]))]),
    ([:required("x", :exact_bool(true))], [:required("x", :exact_bool(false))]),
    ([:required("x", :text)], [:required("x", :list(:text))]),
    ([:required("x", :text)], [:others(:integer)]),
    ([:required("x", costly)], []),
    ([], [:required("x", :anything)]),
    ([:required("x", :text)], [:absent("x"), :others(:anything)]),
  ]

  rest: List<Field> = [:required("costly", costly)]
  in_records = fields.map(
    ((first, second)) => (
      Shape.record(in_order(first, rest, is_last)),
      Shape.record(in_order(second, rest, is_last)),
    )
  )

  others: List<(Shape, Shape)> = [
    if is_last {
      (:tuple([costly, a]), :tuple([costly, b]))
    } else {
      (:tuple([a, costly]), :tuple([b, costly]))
    },
    (:tuple([costly]), :tuple([costly, costly])),
    (:named("InnerA"), :named("InnerB")),
    (:named("BesideA"), :named("BesideB")),
  ]

  in_records + others
}

fn time_to_accept(rival: Size, costly: Shape, is_last: Bool) -> Duration {
  (first, second) = rivals(costly, is_last)[rival]
  var definitions: List<Definition> = [
    records("Resource", 40),
    events(40),
    :variant("V", [:holding("first", first), :holding("second", second)]),
  ]

  var style = with_tagged_events
  style.overrides["Resource"] = :inner("kind")
  for case in ["A", "B"] {
    definitions.push(:variant("Inner{case}", [
      :holding(case, :record([:required("costly", costly)])),
    ]))
    definitions.push(:variant("Beside{case}", [:holding(case, costly)]))
    style.overrides["Inner{case}"] = :inner("t")
    style.overrides["Beside{case}"] = :side_by_side("t", "c")
  }

  schema = Schema.new(:null, definitions)
  best_time(() => check_style(schema, style))
}

// Times two cases that hold an Event of 1,600 forms, against the same two with a number instead.
fn skips_the_rest(rival: Size, is_last: Bool) -> Bool {
  time = time_to_accept(rival, :named("Event"), is_last)
  plain_time = time_to_accept(rival, :integer, is_last)
  keeps_pace("rivals {rival}", time, plain_time, max_ratio: 10)
}

fn main() -> u8 {
  var results = List<Bool>()
  for is_last in [false, true] {
    results.append([
      checks_syntax_tree(is_last, has_overlap: false),
      checks_syntax_tree(is_last, has_overlap: true),
      checks_stacked_reply(is_last),
      checks_many_replies(is_last),
    ])

    for rival in 0..rivals(:null, is_last).size { results.push(skips_the_rest(rival, is_last)) }
  }

  exit_code(results)
}

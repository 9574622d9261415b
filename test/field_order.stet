// Checks that where a fixed string tells untagged cases apart, a document takes at most twice as
// long with that field last as with it first.
import variants { Case, Converter, Definition, Field, Schema, Shape, Style }
import ./support/jobs { node_kinds }
import ./support/timing { exit_code, keeps_pace, time_once }

const wrapper = Style { tagging: :wrapper }
const untagged = Style { tagging: :untagged }

const max_ratio = 2

// `write` is told whether to put the fixed strings last. The machine may be busy, so a result
// that's too slow gets more tries.
fn ignores_order(title: Str, schema: Schema, style: Style, write: fn(Bool) -> Text) -> Bool {
  converter = Converter.new(schema, style, wrapper)
  (first, last) = (write(false), write(true))
  var first_time = 1h, last_time = 1h
  for _ in 0..20 {
    first_time = min(first_time, time_once(() => _ = converter.convert(first)))
    last_time = min(last_time, time_once(() => _ = converter.convert(last)))
    if last_time <= first_time * max_ratio or last_time > 10s { break }
  }

  keeps_pace(title, last_time, first_time, max_ratio)
}

fn object(mark: Str, rest: Str, is_mark_last: Bool) -> Text {
  if is_mark_last { "\{{rest},{mark}}" } else { "\{{mark},{rest}}" }
}

fn list(count: Size, item: fn(Size) -> Text) -> Text { "[{List.filled_by(count, item).join(",")}]" }

fn rich_text() -> List<Definition> {
  node_kinds(kinds: 100, groups: 20, fields_of: k => [
    :required("type", :text_in(["K{k}"])),
    :required("children", :list(:named("G{k % 20}"))),
  ])
}

// A node of kind k, with two children each for `levels` more levels.
// allow(may-not-terminate): `levels` counts down to 0
fn node(k: Int, levels: Int, is_mark_last: Bool) -> Text {
  children = list(if levels == 0 { 0 } else { 2 }, i => {
    node((5 * (k % 20) + (7 * k + 13 * i + levels) % 50) % 100, levels - 1, is_mark_last)
  })

  object("\"type\":\"K{k}\"", "\"children\":{children}", is_mark_last)
}

fn reads_rich_text() -> Bool {
  schema = Schema.new(:list(:named("G0")), rich_text())
  if Converter.new(schema, untagged, wrapper)
        .convert(`[{"children":[{"children":[],"type":"K8"}],"type":"K0"}]`)
      != `[{"K0":{"children":[{"K8":{"children":[],"type":"K8"}}],"type":"K0"}}]` {
    panic("rich text with sorted keys was misread")
  }

  ignores_order("rich text", schema, untagged, is_last => list(400, i => node(i % 50, 8, is_last)))
}

fn reads_tables() -> Bool {
  cases = List.filled_by(300, i => Case.holding("c{i}", :record([
    :required("type", :text_in(["c{i}"])),
    :required("rows", :list(:record([:required("a", :integer), :optional("o{i}", :integer)]))),
  ])))

  rows = "\"rows\":{list(1000, _ => `{"a":1}`)}"
  ignores_order(
    "tables",
    Schema.new(:list(:named("V")), [:variant("V", cases)]),
    untagged,
    is_last => {
      list(900, i => object("\"type\":\"c{i % 300}\"", rows, is_last))
    },
  )
}

const case_count = 100

// The ways for a fixed string to say which case a value is.
type Mark =
  | one_string
  | one_of_several
  | nullable
  | optional
  | not_in_first_case
  | two_fields
  | bare_case
  | inner_tag
  | side_by_side
  | in_held_record

// What else a case has, none of which tells it from the others.
type Bulk = rows | texts | listed_texts | dictionary | more_in_later_cases

fn Bulk.fields(self, case: Size) -> List<Field> {
  match self {
    :rows => [
      :required("rows", :list(:record([:required("a", :integer), :optional("o{case}", :integer)]))),
    ]
    :texts => List.filled_by(case_count, i => Field.optional("f{i}", :text))
    :listed_texts => List.filled_by(case_count, i => Field.optional("f{i}", :text_in(["x", "y"])))
    :dictionary => [:others(:text)]
    :more_in_later_cases => List.filled_by(case + 1, i => Field.optional("f{i}", :text))
  }
}

fn Bulk.members(self, case: Size) -> Text {
  if self is :rows { return "\"rows\":{list(case_count, _ => `{"a":1}`)}" }
  count = if self is :more_in_later_cases { case + 1 } else { case_count }
  List.filled_by(count, i => "\"f{i}\":\"x\"").join(",")
}

// What a case holds. `T{case}` is a tagged variant with one case of the same name.
// allow(may-not-terminate): a held record is marked by one string
fn Mark.shape(self, case: Size, bulk: Bulk) -> Shape {
  name = Shape.text_in(["c{case}"])
  marks: List<Field> = match self {
    :inner_tag | :side_by_side => return :named("T{case}")
    :in_held_record => return :record([:required("body", Mark.one_string.shape(case, bulk))])
    :one_string => [:required("type", name)]
    :one_of_several => [:required("type", :text_in(["c{case}", "also c{case}"]))]
    :nullable => [:required("type", if case == 0 { :nullable(name) } else { name })]
    :optional => [if case == 0 { :optional("type", name) } else { :required("type", name) }]
    :not_in_first_case => [if case == 0 { :absent("type") } else { :required("type", name) }]
    :two_fields => [
      :required("group", :text_in(["g{case / 10}"])),
      :required("type", :text_in(["c{case % 10}"])),
    ]
    :bare_case => [:required("type", :named("T{case}"))]
  }

  :record(marks + bulk.fields(case))
}

fn Mark.write(self, case: Size, rest: Str, is_last: Bool) -> Text {
  type_ = "\"type\":\"c{case}\""
  match self {
    :not_in_first_case if case == 0 => "\{{rest}}"
    :two_fields => object("\"group\":\"g{case / 10}\",\"type\":\"c{case % 10}\"", rest, is_last)
    :side_by_side => object(type_, "\"data\":\{{rest}}", is_last)
    :in_held_record => "\{\"body\":{object(type_, rest, is_last)}}"
    else => object(type_, rest, is_last)
  }
}

fn reads_marked(mark: Mark, bulk: Bulk) -> Bool {
  var definitions = List.filled_by(case_count, i => Definition.variant("T{i}", [
    if mark is :bare_case {
      :bare("c{i}")
    } else {
      :holding("c{i}", :record(bulk.fields(i) + [Field.absent("type")]))
    },
  ]))

  cases = List.filled_by(case_count, i => Case.holding("c{i}", mark.shape(i, bulk)))
  definitions.push(:variant("V", cases))
  var style = match mark {
    :inner_tag => Style { tagging: :inner("type") }
    :side_by_side => Style { tagging: :side_by_side("type", "data") }
    else => wrapper
  }

  style.overrides["V"] = :untagged
  schema = Schema.new(:list(:named("V")), definitions)
  ignores_order("{mark} beside {bulk}", schema, style, is_last => {
    list(10 * case_count, i => mark.write(i % case_count, bulk.members(i % case_count), is_last))
  })
}

fn main() -> u8 {
  var results: List<Bool> = [reads_rich_text(), reads_tables()]
  for mark in Mark.all {
    for bulk in Bulk.all { results.push(reads_marked(mark, bulk)) }
  }

  exit_code(results)
}

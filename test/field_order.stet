// Checks that where a fixed string tells untagged cases apart, a document takes at most twice as
// long with that field last as with it first.
import variants { Case, Converter, Definition, Schema, Style }

const wrapper = Style { tagging: :wrapper }
const untagged = Style { tagging: :untagged }

fn time_of(converter: Converter, document: Str) -> Duration {
  start = Clock.monotonic()
  _ = converter.convert(document)
  Clock.monotonic() - start
}

// `write` is told whether to put the fixed strings last. The machine may be busy, so a result
// that's too slow gets more tries.
fn ignores_order(title: Str, schema: Schema, style: Style, write: fn(Bool) -> Text) -> Bool {
  converter = Converter.new(schema, style, wrapper)
  (first, last) = (write(false), write(true))
  var first_time = 1h, last_time = 1h
  for _ in 0..5 {
    first_time = min(first_time, time_of(converter, first))
    last_time = min(last_time, time_of(converter, last))
    if last_time <= first_time * 2 or last_time > 10s { break }
  }

  is_in_time = last_time <= first_time * 2
  Console.print(
    "{if is_in_time { "ok" } else { "TOO SLOW" }}: {title}: {last_time} against {first_time}"
  )
  is_in_time
}

fn object(mark: Str, rest: Str, is_mark_last: Bool) -> Text {
  if is_mark_last { "\{{rest},{mark}}" } else { "\{{mark},{rest}}" }
}

fn list(count: Size, item: fn(Size) -> Text) -> Text { "[{List.filled_by(count, item).join(",")}]" }

// There are 100 kinds of node, and 20 variants that each allow 50 of them.
fn rich_text() -> List<Definition> {
  kinds = List.filled_by(100, k => Definition.record("K{k}", [
    :required("type", :text_in(["K{k}"])),
    :required("children", :list(:named("G{k % 20}"))),
  ]))

  kinds + List.filled_by(20, g => Definition.variant("G{g}", List.filled_by(50, i => {
    name = "K{(5 * g + i) % 100}"
    Case.holding(name, :named(name))
  })))
}

// A node of kind k, with two children each for `levels` more levels.
// allow(may-not-terminate): `levels` counts down to 0
fn node(k: Int, levels: Int, is_mark_last: Bool) -> Text {
  children = list(if levels == 0 { 0 } else { 2 }, i => {
    node((5 * (k % 20) + (7 * k + 13 * i + levels) % 50) % 100, levels - 1, is_mark_last)
  })

  object("\"type\":\"K{k}\"", "\"children\":{children}", is_mark_last)
}

fn reads_rich_text() -> Bool {
  ignores_order("rich text", Schema.new(:list(:named("G0")), rich_text()), untagged, is_last => {
    list(400, i => node(i % 50, 8, is_last))
  })
}

fn reads_tables() -> Bool {
  cases = List.filled_by(300, i => Case.holding("c{i}", :record([
    :required("type", :text_in(["c{i}"])),
    :required("rows", :list(:record([:required("a", :integer), :optional("o{i}", :integer)]))),
  ])))

  rows = "\"rows\":{list(1000, _ => `{"a":1}`)}"
  ignores_order(
    "tables",
    Schema.new(:list(:named("V")), [:variant("V", cases)]),
    untagged,
    is_last => {
      list(900, i => object("\"type\":\"c{i % 300}\"", rows, is_last))
    },
  )
}

fn main() -> u8 {
  results: List<Bool> = [reads_rich_text(), reads_tables()]
  if results.has(false) { 1 } else { 0 }
}

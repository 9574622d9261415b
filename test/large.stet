// Runs large documents and schemas through a built program, and prints how long each takes.
import variants { Case, Converter, Definition, Field, Mismatch, Schema, Shape, Style, Tagging }
import ./support/jobs { round_trip }
import ./support/timing { time_once }

const wrapper = Style { tagging: :wrapper }
const untagged = Style { tagging: :untagged }

// Converts a wrapped document to a style and back.
fn time_round_trip(title: Str, schema: Schema, style: Style, document: Str) {
  start = Clock.monotonic()
  converter = Converter.new(schema, wrapper, style)
  checking = Clock.monotonic() - start
  converting = time_once(() => round_trip(title, converter, document))
  Console.print(
    "{title}: checked in {checking}, and {document.size} bytes there and back in {converting}"
  )
}

// Operators that have the same fields, and are told apart only by the string in the last one.
fn expressions(operators: Size) -> Schema {
  cases = List.filled_by(operators, index => Case.holding("op{index}", :record([
    :required("left", :named("Expression")),
    :required("right", :nullable(:integer)),
    :required("sign", :text_in(["{index}"])),
  ])))

  Schema.new(:list(:named("Expression")), [:variant("Expression", cases + [Case.bare("end")])])
}

fn expression_list(count: Size, depth: Size) -> Text {
  one = `{"op1":{"left":`.repeat(depth) + `"end"` + `,"right":7,"sign":"1"}}`.repeat(depth)
  "[{List.filled(count, one).join(",")}]"
}

fn main() {
  long = expression_list(100_000, 5)
  for tagging in [Tagging.inner("type"), Tagging.side_by_side("t", "c"), Tagging.untagged] {
    time_round_trip("long, {tagging.name}", expressions(4), Style { tagging }, long)
  }

  time_round_trip("deep", expressions(4), untagged, expression_list(100, 2046))
  time_round_trip("many cases", expressions(1000), untagged, expression_list(100, 5))

  events = Schema.new(:list(:named("Event")), [
    :variant_sharing(
      "Event",
      [:required("id", :text), :optional("cause", :named("Event"))],
      [:holding("paid", :record([:required("amount", :number)])), :bare("ping")],
    ),
  ])

  event = `{"id":"e2","cause":{"id":"e1","ping":null},"paid":{"amount":1.50}}`
  log = "[{List.filled(200_000, event).join(",")}]"
  for tagging in [Tagging.inner("type"), Tagging.side_by_side("t", "c"), Tagging.untagged] {
    time_round_trip("shared fields, {tagging.name}", events, Style { tagging }, log)
  }

  var respelled = wrapper
  respelled.old_tags[("Event", "paid")] = ["payed"]
  respelled.old_tags[("Event", "ping")] = ["hello"]
  archive = log.replace("paid", "payed").replace("ping", "hello")
  time = time_once(() => if Converter.new(events, respelled, respelled).convert(archive) != log {
    panic("old tags weren't brought up to date")
  })

  Console.print("old tags: {archive.size} bytes brought up to date in {time}")

  members = List.filled_by(500_000, index => "\"{index}\":{index}").join(",")
  counts = Schema.new(:named("V"), [
    :variant("V", [:holding("a", :record([:others(:integer), :absent("type")]))]),
  ])
  time_round_trip("wide", counts, Style { tagging: :inner("type") }, "\{\"a\":\{{members}}}")
}

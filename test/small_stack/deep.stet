// Converts deep documents, as a library that test/small_stack.sh calls from hosts with little
// stack. Any wrong answer is a panic.
import json
import variants { Converter, Mismatch, Schema, Style }

const wrapper = Style { tagging: :wrapper }
const untagged = Style { tagging: :untagged }

// Sets up a converter as README.md says to for a small stack.
fn converter_for(schema: Schema, source: Style, target: Style) -> Converter {
  Converter.new(schema, source, target) catch refused { panic("{refused}") }
}

export fn convert_deep_documents() {
  convert_threads() catch e { panic("{e}") }
}

fn convert_threads() {
  schema = Schema.new(:named("Message"), [
    :variant("Message", [
      :holding("reply", :record([:required("to", :named("Message"))])),
      :bare("post"),
    ]),
  ])

  tagged = converter_for(schema, Style { tagging: :inner("type") }, wrapper)
  plain = converter_for(schema, untagged, wrapper)
  for replies in [100, 500, 1000, 2047, 9000] {
    wrapped = nest(`{"reply":{"to":`, `"post"`, "}}", replies)
    check(
      tagged,
      nest(`{"type":"reply","to":`, `{"type":"post"}`, "}", replies),
      wrapped,
      replies == 100,
    )
    check(plain, nest(`{"to":`, "null", "}", replies), wrapped, replies == 100)
  }

  lists = nest("[", "", "]", 9000)
  check(converter_for(Schema.new(:anything, []), wrapper, untagged), lists, lists, false)
}

fn nest(start: Str, middle: Str, end: Str, count: Size) -> Text {
  start.repeat(count) + middle + end.repeat(count)
}

// The document has to convert and come back, or else be rejected for its depth.
fn check(converter: Converter, before: Str, after: Str, must_convert: Bool) {
  converted = converter.convert(before) catch e {
    is_for_depth = match e {
      json.Error(error) => error.cause is :too_deep
      Mismatch(mismatch) => mismatch.reason.contains(" deep")
    }

    if must_convert or not is_for_depth { panic("{before.first_bytes(80)} was rejected: {e}") }
    return
  }

  if converted != after or converter.reversed().convert(after) != before {
    panic("{before.first_bytes(80)} changed")
  }
}

// Converts documents at the limit of 1 GiB, and one byte past it.
import json { Tree }
import variants { Converter, Schema, Style }

const largest = (1 << 30) - 1

// What `{"a":""}` adds to a string's own bytes.
const wrapping = 8

fn letters(count: Size) -> Tree { :text("x".repeat(count)) }

fn wrapped(take value: Tree) -> Tree {
  var object = json.from_members([])
  _ = object.put("a", value)
  object
}

fn is_too_large(converter: Converter, take document: Tree) -> Bool {
  _ = converter.convert_tree(document) catch e { return e.reason.contains("under 1 GiB") }
  false
}

fn main() {
  schema = Schema.new(:named("V"), [:variant("V", [:holding("a", :text)])])
  wrap = Converter.new(schema, Style { tagging: :untagged }, Style { tagging: :wrapper })
  unwrap = wrap.reversed()
  room = largest - wrapping

  text = wrap.convert_tree(letters(room)).json()
  if text.size != largest or unwrap.convert(text).size != room + 2 {
    panic("the largest document didn't come back")
  }

  if not is_too_large(wrap, letters(room + 1)) { panic("a result was too large") }
  if not is_too_large(unwrap, wrapped(letters(room + 1))) { panic("a source was too large") }

  // The current tag is a byte longer than the old one, so the way back has that much less room.
  var respelled = Style { tagging: :wrapper }
  respelled.tags[("V", "a")] = "ab"
  respelled.old_tags[("V", "a")] = ["a"]
  unwrap_old = Converter.new(schema, respelled, Style { tagging: :untagged })
  if not is_too_large(unwrap_old.reversed(), unwrap_old.convert_tree(wrapped(letters(room)))) {
    panic("a respelled result was too large")
  }
}

// Finds the faults in JSON text that the json package reports without a place. It only looks at
// text that the parser has found no syntax error in.
import json
import scan

// A key that its object already has, and the offset of its opening quote.
data RepeatedKey { name: Text, offset: Size }

const whitespace = ascii_set(" \t\r\n")

// The parser says only that some key is repeated, so this adds which, and where.
internal fn with_repeated_key(take error: json.Error, document: [u8]) -> json.Error {
  key = find_repeated_key(document) else panic("the json package found one")
  error.reason = "has a duplicate key in an object: {key.name}, at byte {key.offset}"
  error.offset = key.offset
  error
}

fn find_repeated_key(text: [u8]) -> RepeatedKey? {
  var open_objects = List<Set<Text>>(), at = 0
  while at < text.size {
    start = at
    at = if text[start] == '"' { end_of_string(text, start) } else { start + 1 }
    match text[start] {
      '{' => open_objects.push(Set())
      '}' => _ = open_objects.pop()
      '"' if text.get(text.skip(at, whitespace)) == ':' => {
        name = try json.unquote(try text[start..at].utf8())
        if not open_objects[open_objects.size - 1].add(name) {
          return RepeatedKey { name, offset: start }
        }
      }
      else => {}
    }
  }

  none
}

// Returns the offset just past the string that opens at `start`.
fn end_of_string(text: [u8], start: Size) -> Size {
  claim result > start

  var at = start + 1
  while text[at] != '"' {
    at += if text[at] == '\\' { 2 } else { 1 }
  }

  at + 1
}

// Returns the offset of the first escape that's half a surrogate pair.
internal fn find_lone_surrogate(text: [u8]) -> Size? {
  var at = 0
  while at < text.size {
    if text[at] != '\\' {
      at += 1
    } else if text[at + 1] != 'u' {
      at += 2
    } else {
      (_, size) = scan.unicode_escape(text[at..]) else return at
      at += size
    }
  }

  none
}

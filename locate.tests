import ./helpers { complaint, drawings, event_log, inner, type_and_data, wrapper }
import ./variants { Converter, Mismatch, Schema }

fn pass_on(document: [u8]) -> Text {
  Converter.new(Schema.new(:anything, []), wrapper, inner).convert(document)
}

// Strings that look like keys, braces or half a pair, for a careless reader to trip on.
const decoys =
  `["\"","\\","}","{","a\":","\\ud83d","\ud83d\ude00","\ufffd",{"a":{"a":1},"b":"b"},{"a":1}]`

test "text that a JSON parser would read with a loss is rejected" {
  expect Converter.new(drawings(), inner, wrapper)
    .convert(`[{"type":"line","type":"blank"}]`) fails json.Error { cause: :duplicate_name, .. }

  expect complaint(drawings(), wrapper, `[{"circle":{"radius":1,"note":"\ud83d"}}]`)
    == "the document has half a surrogate pair, at byte 31"
}

test "a repeated key is named, and it and half a surrogate pair are placed by their bytes" {
  start = `[{"id":"e1","type":"ping"},{"id":"e2","type":"paid","data":{"amount":5,`
  expect complaint(event_log(), type_and_data, start + `"amount":6}}]`)
    == "has a duplicate key in an object: amount, at byte 71"
  expect complaint(event_log(), type_and_data, start + `"note":"\ud83d"}}]`)
    == "the document has half a surrogate pair, at byte 79"
}

test "a syntax error comes before a repeated key, then half a pair, and then a mismatch" {
  (document, message) = each(
    (`[{"a":1,"a":2},]`, "must be JSON, but has a syntax error at byte 15"),
    (`["\ud83d",{"a":1,"a":2}]`, "has a duplicate key in an object: a, at byte 17"),
    (`[true,"\ud83d"]`, "the document has half a surrogate pair, at byte 7"),
  )

  converter = Converter.new(Schema.new(:list(:integer), []), wrapper, inner)
  expect converter.convert(document) fails e and "{e}" == message
}

test "a repeated key is found wherever it is, and however it's spelled" (
  sample: json.Sample,
  name: Text,
) {
  (first, again, shown) = each(
    (json.quote(name), json.quote(name), name),
    (`"a"`, `"\u0061"`, "a"),
    (`"\ud83d"`, `"\ud83e"`, "\u{fffd}"),
  )

  other = "[{decoys},{sample.tree().json()}]"
  start = each("", "\u{feff} ") + "[{other},\{{first}:{other},\n"
  reason: LogLine = "has a duplicate key in an object: {shown}, at byte {start.size}"
  expect pass_on("{start}{again}{each("", " \t\r\n")}:{other},{again}:1}]") fails json.Error(e)
    and e.cause is :duplicate_name
    and e.offset == start.size
    and "{e.reason}" == "{reason}"
}

test "half a surrogate pair is found wherever it is" (sample: json.Sample, text: Text) {
  half =
    each(`\ud83d`, `\uDE00`, `\ud83d\u0061`, `\ud83d\ud83d\ude00`, `\ude00\ud83d`, `\ud83d\\ude00`)
  (opening, closing) = each(("", ""), (`{"a":`, "}"), ("\{", ":1}"))
  unclosed = json.quote(text).trim_suffix("\"") + each("", `\\`, `\ud83d\ude00`)
  start = each("", "\u{feff} ") + "[{decoys},{sample.tree().json()},{opening}{unclosed}"
  expect pass_on("{start}{half}\"{closing}]") fails Mismatch(e)
    and e == Mismatch { reason: "has half a surrogate pair, at byte {start.size}" }
}

// Finding a place relies on the parser to have refused any text that isn't JSON.
test "text with a repeated key or half a pair never panics, whichever byte is damaged" {
  var document =
    copy each(`[{"b\u00e9":"\"é","a":[1],"a":2},"\\"]`, `{"\u00e9":"\ud83d\ude00\ud83d"}`).bytes
  at = each(0..document.size)
  match each(0..3) {
    0 => document[at] = each(u8('"'), '\\', '{', '}', ':', 'u', 0xff)
    1 => _ = document.remove(at)
    else => document.truncate(at)
  }

  expect (pass_on(document) catch _ { "rejected" }).size > 0
}

import ./helpers {
  complaint, drawings, event, event_log, inner, respelled, side_by_side, status, text_or_bare,
  type_and_data, untagged, wrapper,
}
import ./variants { Case, Converter, Definition, Schema, Style }

// The place and the reason

test "a document that doesn't fit is rejected, with the place in it" {
  expect complaint(drawings(), wrapper, "1") == "the document must be an array"
  expect complaint(drawings(), wrapper, `["circle"]`) == `"/0" must have contents for Figure.circle`
  expect complaint(drawings(), wrapper, `[{"circle":{}}]`)
    == `"/0/circle" must have the field "radius"`
  expect complaint(drawings(), wrapper, `[{"line":{"to":[1]}}]`) == `"/0/line/to" must have 2 items`
  expect complaint(drawings(), wrapper, `[{"line":{"to":[1,2,3]}}]`)
    == `"/0/line/to/2" isn't allowed`
  expect complaint(drawings(), side_by_side, `[{"t":"line","c":{"to":[1,2.5]}}]`)
    == `"/0/c/to/1" must be an integer`
  expect complaint(drawings(), inner, `[{"type":"circle","radius":1,"a/~":2}]`)
    == `"/0/a~1~0" isn't allowed`
  expect complaint(drawings(), inner, `[{"type":"blank","x":1}]`)
    == `"/0" must have no contents for Figure.blank, but has the field "x"`
  expect complaint(drawings(), inner, `["blank"]`)
    == `"/0" must be an object with a tag in "type", for Figure`
}

test "an event that doesn't fit is rejected, with the place in it" {
  one_tag = "must be an object with a tag as its only field, apart from shared fields, for Event"
  (source, document, path, reason): (Style, Text, Text, Text) = each(
    (wrapper, `{"id":"e1"}`, "", one_tag),
    (
      wrapper,
      `{"id":"e1","paid":{"amount":1},"ping":null}`,
      "",
      one_tag + `, but has the field "ping"`,
    ),
    (wrapper, `"ping"`, "", "must be an object, for Event"),
    (wrapper, `{"ping":null}`, "", `must have the field "id"`),
    (wrapper, `{"id":"e1","ping":null,"x":1}`, "", one_tag + `, but has the field "x"`),
    (wrapper, `{"id":5,"ping":null}`, "/id", "must be a string"),
    (wrapper, `{"id":"e1","at":null,"ping":null}`, "/at", "must be an integer"),
    (wrapper, `{"id":"e1","paid":{"amount":1,"at":7}}`, "/paid/at", "isn't allowed"),
    (wrapper, `{"paid":{"amount":"x"},"id":5}`, "/id", "must be a string"),
    (inner, `{"type":"paid","id":"e1","amount":"x"}`, "/amount", "must be a number"),
    (
      inner,
      `{"type":"ping","id":"e1","x":1}`,
      "",
      `must have no contents for Event.ping, but has the field "x"`,
    ),
    (type_and_data, `{"type":"paid","id":"e1"}`, "", "must have contents for Event.paid"),
    (untagged, "null", "", "must be an object, for Event"),
    (
      untagged,
      `{"id":"e1","amount":1,"x":1}`,
      "/x",
      "isn't allowed, assuming that the untagged value is Event.paid",
    ),
    (
      untagged,
      `{"id":"e1","x":1}`,
      "",
      `must have no contents for Event.ping, but has the field "x", assuming that the untagged value is Event.ping`,
    ),
    (untagged, `{"id":5,"amount":1}`, "/id", "must be a string"),
  )

  expect Converter.new(Schema.new(:named("Event"), [event()]), source, inner)
      .convert(document) fails Mismatch(e)
    and e == Mismatch { path, reason }
}

test "a string that isn't listed is rejected, with those that are" {
  (texts, reason): (List<Text>, Text) =
    each((["on", "off", "on"], `must be "on" or "off"`), ([], "isn't allowed"))
  converter = Converter.new(Schema.new(:text_in(texts), []), wrapper, inner)
  expect converter.convert(`"of"`) fails Mismatch(e) and e.reason == reason
}

// Tags in a path

test "a rejection's path has the tag as the document spells it" {
  renamed = Style { ..wrapper, tags: Map.of_pairs([(("Figure", "circle"), "Round")]) }
  expect complaint(drawings(), renamed, `[{"Round":{"radius":"1"}}]`)
    == `"/0/Round/radius" must be a number`
}

test "a rejection's path has an old tag as the document spells it" {
  (document, path, reason): (Text, Text, Text) = each(
    (`{"void":{"reason":5}}`, "/void/reason", "must be a string"),
    (`{"cancelled":{"reason":5}}`, "/cancelled/reason", "must be a string"),
    (`"void"`, "", "must have contents for Status.cancelled"),
    (
      `{"void":{"reason":"x"},"cancelled":{"reason":"x"}}`,
      "",
      `must be a tag, or an object with a tag as its only field, for Status, but has the field "cancelled"`,
    ),
  )

  expect Converter.new(Schema.new(:named("Status"), [status()]), respelled(wrapper), inner)
      .convert(document) fails Mismatch(e)
    and e == Mismatch { path, reason }
}

test "an empty tag is a tag, and is a step in a rejection's path" {
  schema =
    Schema.new(:named("V"), [:variant("V", [:holding("", :record([:required("", :integer)]))])])
  unwrap = Converter.new(schema, wrapper, Style { tagging: :inner("t") })
  expect unwrap.convert(`{"":{"":1}}`) == `{"t":"","":1}`
  expect unwrap.convert(`{"":{"":"x"}}`) fails e and "{e}" == `"//" must be an integer`

  wrap = Converter.new(schema, untagged, wrapper)
  expect wrap.convert(`{"":1}`) == `{"":{"":1}}`
  expect wrap.convert(`{"":"x"}`) fails Mismatch { path: "/", .. }
}

// Stray fields

test "a stray field is named" {
  (source, document, problem) = each(
    (
      type_and_data,
      `[{"id":"e2","type":"paid","data":{"amount":5},"traceparent":"x"}]`,
      `must be an object with a tag in "type" and no other field but "data", apart from shared fields, for Event`,
    ),
    (
      wrapper,
      `[{"id":"e2","traceparent":"x","paid":{"amount":5}}]`,
      "must be an object with a tag as its only field, apart from shared fields, for Event",
    ),
    (
      inner,
      `[{"id":"e2","type":"ping","traceparent":"x"}]`,
      "must have no contents for Event.ping",
    ),
  )

  expect complaint(event_log(), source, document)
    == `"/0" ` + problem + `, but has the field "traceparent"`
}

test "the first of several stray fields is named, but not one inside a bare case's contents" {
  beside = `must be an object with a tag in "t" and no other field but "c", for V`
  wrapped = "must be a tag, or an object with a tag as its only field, for V"
  (source, document, reason): (Style, Text, Text) = each(
    (side_by_side, `{"t":"a","c":"x","p":1,"q":2}`, beside + `, but has the field "p"`),
    (side_by_side, `{"kind":"a","c":"x"}`, beside + `, but has the field "kind"`),
    (wrapper, `{"p":1,"a":"x","q":2}`, wrapped + `, but has the field "p"`),
    (wrapper, `{"b":{"p":1}}`, "must have no contents for V.b"),
  )

  expect Converter.new(text_or_bare(), source, wrapper).convert(document) fails e
    and "{e}" == "the document {reason}"
}

// The case that an untagged value was taken for

test "an untagged value is rejected at the place in its case, if only one case is possible" {
  expect complaint(drawings(), untagged, `[{"radius":"1"}]`)
    == `"/0/radius" must be a number, assuming that the untagged value is Figure.circle`
  expect complaint(drawings(), untagged, `[{"side":1}]`) == `"/0" fits no case of Figure`
}

fn measures() -> Definition {
  :variant("M", [
    :holding("count", :record([
      :required("type", :text_in(["count"])),
      :required("value", :integer),
    ])),
    :holding("label", :record([:required("type", :text_in(["label"])), :required("value", :text)])),
  ])
}

test "a rejection says which case it took an untagged value for" {
  converter = Converter.new(Schema.new(:named("M"), [measures()]), untagged, wrapper)
  expect converter.convert(`{"value":5,"type":"count"}`) == `{"count":{"value":5,"type":"count"}}`
  expect converter.convert(
    each(`{"value":"5","type":"count"}`, `{"type":"count","value":"5"}`)
  ) fails Mismatch(e)
    and "{e}" == `"/value" must be an integer, assuming that the untagged value is M.count`
}

test "where untagged variants nest, a rejection names the nearest case that it assumed" {
  schema = Schema.new(:named("Outer"), [
    :variant("Outer", [:holding("many", :list(:named("M"))), :bare("none")]),
    measures(),
  ])

  (document, message) = each(
    (
      `[{"type":"label","value":5}]`,
      `"/0/value" must be a string, assuming that the untagged value is M.label`,
    ),
    (
      `[{"type":"size","value":5}]`,
      `"/0" fits no case of M, assuming that the untagged value is Outer.many`,
    ),
    ("5", "the document fits no case of Outer"),
  )

  expect Converter.new(schema, untagged, wrapper).convert(document) fails Mismatch(e)
    and "{e}" == message
}

// Variants with no finite value

test "a variant with no finite value is accepted, but fits no document" {
  cases: List<Case> = each([], [Case.holding("again", :named("Never"))])
  schema = Schema.new(:list(:named("Never")), [:variant("Never", cases)])
  converter = Converter.new(schema, each(wrapper, inner, side_by_side, untagged), wrapper)
  expect converter.convert("[]") == "[]"
  expect converter.convert(each("[null]", `["again"]`, `[{"type":"again"}]`)) fails Mismatch { .. }
}

test "an untagged variant that only holds itself is rejected where it's needed" {
  schema =
    Schema.new(:list(:named("Never")), [:variant("Never", [:holding("again", :named("Never"))])])

  expect Converter.new(schema, untagged, wrapper).convert("[1]") fails Mismatch {
    path: "/0",
    reason: "fits no case of Never",
  }
}

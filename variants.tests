import ./helpers {
  complaint, drawings, event, event_log, inner, side_by_side, type_and_data, untagged,
  with_old_tags, wrapper,
}

// The same drawing in each style.
const samples: List<(Style, Text)> = [
  (
    wrapper,
    `[{"group":{"parts":{"a":{"circle":{"radius":1.50}},"b":"blank"}}},{"line":{"to":[1,2]}}]`,
  ),
  (
    inner,
    `[{"type":"group","parts":{"a":{"type":"circle","radius":1.50},"b":{"type":"blank"}}},`
      + `{"type":"line","to":[1,2]}]`,
  ),
  (
    side_by_side,
    `[{"t":"group","c":{"parts":{"a":{"t":"circle","c":{"radius":1.50}},"b":{"t":"blank"}}}},`
      + `{"t":"line","c":{"to":[1,2]}}]`,
  ),
  (untagged, `[{"parts":{"a":{"radius":1.50},"b":null}},{"to":[1,2]}]`),
]

fn convert(document: Str, source: Style, target: Style = wrapper) -> Text {
  Converter.new(drawings(), source, target).convert(document)
}

test "a drawing converts from any style to any other, and back" {
  (source, before) = each(samples)
  (target, after) = each(samples)
  converter = Converter.new(drawings(), source, target)
  expect converter.convert(before) == after
  expect converter.reversed().convert(after) == before
}

test "what has no shape is passed on as it is, even if it looks like a variant" {
  note = `{"type":"blank","z":[1e400,-0,12345678901234567890123],"a":"blank"}`
  expect convert(`[{"circle":{"radius":1,"note":` + note + "}}]", wrapper, inner)
    == `[{"type":"circle","radius":1,"note":` + note + "}]"
}

test "any JSON comes back as the same text" (sample: json.Sample) {
  document = `[{"circle":{"radius":1,"note":` + sample.tree().json() + "}}]"
  style = each(inner, side_by_side, untagged)
  expect convert(convert(document, wrapper, style), style) == document
}

test "a tag is read from anywhere in its object" {
  expect convert(`[{"radius":1,"type":"circle","note":2}]`, inner)
    == `[{"circle":{"radius":1,"note":2}}]`
  expect convert(`[{"c":{"radius":1},"t":"circle"}]`, side_by_side) == `[{"circle":{"radius":1}}]`
}

test "a bare case may have null for its contents" {
  expect convert(`[{"blank":null}]`, wrapper) == `["blank"]`
  expect convert(`[{"t":"blank","c":null}]`, side_by_side) == `["blank"]`
}

test "a style can rename tags" {
  renamed = Style { ..inner, tags: Map.of_pairs([(("Figure", "blank"), "Empty")]) }
  expect convert(`["blank"]`, wrapper, renamed) == `[{"type":"Empty"}]`
  expect complaint(drawings(), renamed, `[{"type":"blank"}]`)
    == `"/0" has the tag "blank", which isn't a case of Figure`
}

test "a rejection's path has the tag as the document spells it" {
  renamed = Style { ..wrapper, tags: Map.of_pairs([(("Figure", "circle"), "Round")]) }
  expect complaint(drawings(), renamed, `[{"Round":{"radius":"1"}}]`)
    == `"/0/Round/radius" must be a number`
}

test "a refusal says which style it's about" {
  clashing = Style { tagging: :inner("radius") }
  refusal = Refusal.tag_is_field("Figure", "circle", "radius")
  expect check_style(drawings(), clashing) fails e and e == refusal
  expect convert("[]", clashing, inner) fails Refused.source(
    :tag_is_field("Figure", "circle", "radius")
  )
  expect convert("[]", inner, clashing) fails Refused.target(
    :tag_is_field("Figure", "circle", "radius")
  )
}

fn text_or_bare() -> Schema {
  Schema.new(:named("V"), [:variant("V", [:holding("a", :text), :bare("b")])])
}

test "of several problems with the styles, the source's first one is given" {
  one_field = Style { tagging: :side_by_side("t", "t") }
  renaming = Style { ..one_field, tags: Map.of_pairs([(("V", "b"), "a")]) }
  overriding = Style { ..one_field, overrides: Map.of_pairs([("X", Tagging.wrapper)]) }
  (source, target, problem) = each(
    (renaming, overriding, `V would have both its tag and its contents in the field "t"`),
    (overriding, renaming, "the schema has no variant X"),
  )

  expect Converter.new(text_or_bare(), source, target) fails refused
    and "{refused}" == "the source style is refused: {problem}"
}

test "a document that doesn't fit is rejected, with the place in it" {
  expect complaint(drawings(), wrapper, "1") == "the document must be an array"
  expect complaint(drawings(), wrapper, `["circle"]`) == `"/0" must have contents for Figure.circle`
  expect complaint(drawings(), wrapper, `[{"circle":{}}]`)
    == `"/0/circle" must have the field "radius"`
  expect complaint(drawings(), wrapper, `[{"line":{"to":[1]}}]`) == `"/0/line/to" must have 2 items`
  expect complaint(drawings(), wrapper, `[{"line":{"to":[1,2,3]}}]`)
    == `"/0/line/to/2" isn't allowed`
  expect complaint(drawings(), side_by_side, `[{"t":"line","c":{"to":[1,2.5]}}]`)
    == `"/0/c/to/1" must be an integer`
  expect complaint(drawings(), inner, `[{"type":"circle","radius":1,"a/~":2}]`)
    == `"/0/a~1~0" isn't allowed`
  expect complaint(drawings(), inner, `[{"type":"blank","x":1}]`)
    == `"/0" must have no contents for Figure.blank, but has the field "x"`
  expect complaint(drawings(), inner, `["blank"]`)
    == `"/0" must be an object with a tag in "type", for Figure`
}

test "a string that isn't listed is rejected, with those that are" {
  (texts, reason): (List<Text>, Text) =
    each((["on", "off", "on"], `must be "on" or "off"`), ([], "isn't allowed"))
  converter = Converter.new(Schema.new(:text_in(texts), []), wrapper, inner)
  expect converter.convert(`"of"`) fails Mismatch(e) and e.reason == reason
}

test "an untagged value is rejected at the place in its case, if only one case is possible" {
  expect complaint(drawings(), untagged, `[{"radius":"1"}]`)
    == `"/0/radius" must be a number, assuming that the untagged value is Figure.circle`
  expect complaint(drawings(), untagged, `[{"side":1}]`) == `"/0" fits no case of Figure`
}

fn measures() -> Definition {
  :variant("M", [
    :holding("count", :record([
      :required("type", :text_in(["count"])),
      :required("value", :integer),
    ])),
    :holding("label", :record([:required("type", :text_in(["label"])), :required("value", :text)])),
  ])
}

test "a rejection says which case it took an untagged value for" {
  converter = Converter.new(Schema.new(:named("M"), [measures()]), untagged, wrapper)
  expect converter.convert(`{"value":5,"type":"count"}`) == `{"count":{"value":5,"type":"count"}}`
  expect converter.convert(
    each(`{"value":"5","type":"count"}`, `{"type":"count","value":"5"}`)
  ) fails Mismatch(e)
    and "{e}" == `"/value" must be an integer, assuming that the untagged value is M.count`
}

test "where untagged variants nest, a rejection names the nearest case that it assumed" {
  schema = Schema.new(:named("Outer"), [
    :variant("Outer", [:holding("many", :list(:named("M"))), :bare("none")]),
    measures(),
  ])

  (document, message) = each(
    (
      `[{"type":"label","value":5}]`,
      `"/0/value" must be a string, assuming that the untagged value is M.label`,
    ),
    (
      `[{"type":"size","value":5}]`,
      `"/0" fits no case of M, assuming that the untagged value is Outer.many`,
    ),
    ("5", "the document fits no case of Outer"),
  )

  expect Converter.new(schema, untagged, wrapper).convert(document) fails Mismatch(e)
    and "{e}" == message
}

test "variants in one document can be tagged in different ways" {
  schema = Schema.new(:named("Event"), [
    :variant("Event", [:holding("input", :named("Input"))]),
    :variant("Input", [:holding("key", :record([:required("code", :nullable(:named("Code")))]))]),
    :variant("Code", [:holding("number", :integer), :holding("name", :text)]),
  ])

  mixed = Style {
    ..inner,
    overrides: Map.of_pairs([("Input", Tagging.inner("kind")), ("Code", Tagging.untagged)]),
  }

  converter = Converter.new(schema, mixed, wrapper)
  (before, after) = each(
    (`{"type":"input","kind":"key","code":27}`, `{"input":{"key":{"code":{"number":27}}}}`),
    (`{"type":"input","kind":"key","code":null}`, `{"input":{"key":{"code":null}}}`),
  )

  expect converter.convert(before) == after and converter.reversed().convert(after) == before
}

test "a variant with no finite value is accepted, but fits no document" {
  cases: List<Case> = each([], [Case.holding("again", :named("Never"))])
  schema = Schema.new(:list(:named("Never")), [:variant("Never", cases)])
  converter = Converter.new(schema, each(wrapper, inner, side_by_side, untagged), wrapper)
  expect converter.convert("[]") == "[]"
  expect converter.convert(each("[null]", `["again"]`, `[{"type":"again"}]`)) fails Mismatch { .. }
}

test "an untagged variant that only holds itself is rejected where it's needed" {
  schema =
    Schema.new(:list(:named("Never")), [:variant("Never", [:holding("again", :named("Never"))])])

  expect Converter.new(schema, untagged, wrapper).convert("[1]") fails Mismatch {
    path: "/0",
    reason: "fits no case of Never",
  }
}

fn events(source: Style, target: Style, root: Shape = :named("Event")) -> Converter {
  Converter.new(Schema.new(root, [event()]), source, target)
}

test "shared fields convert to every style, and back" {
  (target, after) = each(
    (wrapper, `[{"id":"e1","at":7,"paid":{"amount":1.50}},{"id":"e2","ping":null}]`),
    (inner, `[{"type":"paid","id":"e1","at":7,"amount":1.50},{"type":"ping","id":"e2"}]`),
    (untagged, `[{"id":"e1","at":7,"amount":1.50},{"id":"e2"}]`),
  )

  converter = events(type_and_data, target, :list(:named("Event")))
  before = `[{"id":"e1","type":"paid","data":{"amount":1.50},"at":7},{"type":"ping","id":"e2"}]`
  expect converter.convert(before) == after
  expect converter.reversed().convert(after)
    == `[{"type":"paid","id":"e1","at":7,"data":{"amount":1.50}},{"type":"ping","id":"e2"}]`
}

test "shared fields are read from anywhere in their object, and keep their order" {
  expect events(inner, wrapper).convert(`{"amount":2,"at":7,"type":"paid","id":"e3"}`)
    == `{"at":7,"id":"e3","paid":{"amount":2}}`
}

test "a bare case with shared fields is read with null contents, and isn't itself null" {
  expect events(type_and_data, type_and_data).convert(`{"data":null,"id":"e2","type":"ping"}`)
    == `{"type":"ping","id":"e2"}`
  expect events(untagged, wrapper, :list(:nullable(:named("Event")))).convert(`[null,{"id":"e2"}]`)
    == `[null,{"id":"e2","ping":null}]`
}

test "an event that doesn't fit is rejected, with the place in it" {
  one_tag = "must be an object with a tag as its only field, apart from shared fields, for Event"
  (source, document, path, reason): (Style, Text, Text, Text) = each(
    (wrapper, `{"id":"e1"}`, "", one_tag),
    (
      wrapper,
      `{"id":"e1","paid":{"amount":1},"ping":null}`,
      "",
      one_tag + `, but has the field "ping"`,
    ),
    (wrapper, `"ping"`, "", "must be an object, for Event"),
    (wrapper, `{"ping":null}`, "", `must have the field "id"`),
    (wrapper, `{"id":"e1","ping":null,"x":1}`, "", one_tag + `, but has the field "x"`),
    (wrapper, `{"id":5,"ping":null}`, "/id", "must be a string"),
    (wrapper, `{"id":"e1","at":null,"ping":null}`, "/at", "must be an integer"),
    (wrapper, `{"id":"e1","paid":{"amount":1,"at":7}}`, "/paid/at", "isn't allowed"),
    (wrapper, `{"paid":{"amount":"x"},"id":5}`, "/id", "must be a string"),
    (inner, `{"type":"paid","id":"e1","amount":"x"}`, "/amount", "must be a number"),
    (
      inner,
      `{"type":"ping","id":"e1","x":1}`,
      "",
      `must have no contents for Event.ping, but has the field "x"`,
    ),
    (type_and_data, `{"type":"paid","id":"e1"}`, "", "must have contents for Event.paid"),
    (untagged, "null", "", "must be an object, for Event"),
    (
      untagged,
      `{"id":"e1","amount":1,"x":1}`,
      "/x",
      "isn't allowed, assuming that the untagged value is Event.paid",
    ),
    (
      untagged,
      `{"id":"e1","x":1}`,
      "",
      `must have no contents for Event.ping, but has the field "x", assuming that the untagged value is Event.ping`,
    ),
    (untagged, `{"id":5,"amount":1}`, "/id", "must be a string"),
  )

  expect events(source, inner).convert(document) fails Mismatch(e)
    and e == Mismatch { path, reason }
}

test "a stray field is named" {
  (source, document, problem) = each(
    (
      type_and_data,
      `[{"id":"e2","type":"paid","data":{"amount":5},"traceparent":"x"}]`,
      `must be an object with a tag in "type" and no other field but "data", apart from shared fields, for Event`,
    ),
    (
      wrapper,
      `[{"id":"e2","traceparent":"x","paid":{"amount":5}}]`,
      "must be an object with a tag as its only field, apart from shared fields, for Event",
    ),
    (
      inner,
      `[{"id":"e2","type":"ping","traceparent":"x"}]`,
      "must have no contents for Event.ping",
    ),
  )

  expect complaint(event_log(), source, document)
    == `"/0" ` + problem + `, but has the field "traceparent"`
}

test "the first of several stray fields is named, but not one inside a bare case's contents" {
  beside = `must be an object with a tag in "t" and no other field but "c", for V`
  wrapped = "must be a tag, or an object with a tag as its only field, for V"
  (source, document, reason): (Style, Text, Text) = each(
    (side_by_side, `{"t":"a","c":"x","p":1,"q":2}`, beside + `, but has the field "p"`),
    (side_by_side, `{"kind":"a","c":"x"}`, beside + `, but has the field "kind"`),
    (wrapper, `{"p":1,"a":"x","q":2}`, wrapped + `, but has the field "p"`),
    (wrapper, `{"b":{"p":1}}`, "must have no contents for V.b"),
  )

  expect Converter.new(text_or_bare(), source, wrapper).convert(document) fails e
    and "{e}" == "the document {reason}"
}

test "an empty tag is a tag, and is a step in a rejection's path" {
  schema =
    Schema.new(:named("V"), [:variant("V", [:holding("", :record([:required("", :integer)]))])])
  unwrap = Converter.new(schema, wrapper, Style { tagging: :inner("t") })
  expect unwrap.convert(`{"":{"":1}}`) == `{"t":"","":1}`
  expect unwrap.convert(`{"":{"":"x"}}`) fails e and "{e}" == `"//" must be an integer`

  wrap = Converter.new(schema, untagged, wrapper)
  expect wrap.convert(`{"":1}`) == `{"":{"":1}}`
  expect wrap.convert(`{"":"x"}`) fails Mismatch { path: "/", .. }
}

test "a case's field stays the case's, even if it has a shared field's name" {
  schema = Schema.new(:named("Event"), [event(paid: [:required("id", :text)])])
  converter = Converter.new(schema, type_and_data, wrapper)
  before = `{"type":"paid","id":"e1","data":{"id":"p9","amount":1}}`
  after = `{"id":"e1","paid":{"id":"p9","amount":1}}`
  expect converter.convert(before) == after and converter.reversed().convert(after) == before
}

test "a variant in a shared field is converted too" {
  schema = Schema.new(:named("Event"), [event(shared: [:optional("cause", :named("Event"))])])
  expect Converter.new(schema, wrapper, inner)
      .convert(`{"id":"e2","cause":{"id":"e1","ping":null},"paid":{"amount":1}}`)
    == `{"type":"paid","id":"e2","cause":{"type":"ping","id":"e1"},"amount":1}`
}

test "two variants can have their tags and their shared fields in one object" {
  schema = Schema.new(:named("Message"), [
    :variant_sharing("Message", [:required("seq", :integer)], [:holding("event", :named("Event"))]),
    event(),
  ])

  flat = Style { ..inner, overrides: Map.of_pairs([("Message", Tagging.inner("kind"))]) }
  converter = Converter.new(schema, wrapper, flat)
  before = `{"seq":1,"event":{"id":"e1","ping":null}}`
  expect converter.convert(before) == `{"kind":"event","seq":1,"type":"ping","id":"e1"}`
  expect converter.reversed().convert(`{"id":"e1","type":"ping","seq":1,"kind":"event"}`) == before
}

fn status(shared: List<Field> = []) -> Definition {
  :variant_sharing("Status", shared, [
    :holding("cancelled", :record([:required("reason", :text)])),
    :bare("open"),
  ])
}

fn statuses(source: Style, target: Style, root: Shape = :named("Status")) -> Converter {
  Converter.new(Schema.new(root, [status()]), source, target)
}

// The style, with old tags for both of Status's cases.
fn respelled(style: Style, for_open: List<Text> = ["new"]) -> Style {
  partly = with_old_tags(style, "Status", "cancelled", ["canceled", "void"])
  with_old_tags(partly, "Status", "open", for_open)
}

test "old tags are read as their cases, which come back with their current tags" {
  converter = statuses(respelled(wrapper), inner, :list(:named("Status")))
  before = `[{"canceled":{"reason":"void"}},{"void":{"reason":"x"}},"new",{"new":null},"open"]`
  after = `[{"type":"cancelled","reason":"void"},{"type":"cancelled","reason":"x"},`
    + `{"type":"open"},{"type":"open"},{"type":"open"}]`
  expect converter.convert(before) == after
  expect converter.reversed().convert(after)
    == `[{"cancelled":{"reason":"void"}},{"cancelled":{"reason":"x"}},"open","open","open"]`
}

test "converting from a style to itself updates the old tags that match exactly" {
  converter = statuses(respelled(inner), respelled(inner))
  expect converter.convert(`{"reason":"x","type":"void"}`) == `{"type":"cancelled","reason":"x"}`
  expect converter.convert(`{"type":"Void","reason":"x"}`) fails Mismatch(e)
    and e == Mismatch { reason: `has the tag "Void", which isn't a case of Status` }
}

test "old tags are read beside shared fields" {
  schema = Schema.new(:named("Status"), [status([:required("id", :text)])])
  converter = Converter.new(schema, respelled(type_and_data), respelled(wrapper))
  expect converter.convert(`{"id":"e1","type":"canceled","data":{"reason":"x"}}`)
    == `{"id":"e1","cancelled":{"reason":"x"}}`
  expect converter.reversed().convert(`{"new":null,"id":"e2"}`) == `{"type":"open","id":"e2"}`
}

test "a rejection's path has an old tag as the document spells it" {
  (document, path, reason): (Text, Text, Text) = each(
    (`{"void":{"reason":5}}`, "/void/reason", "must be a string"),
    (`{"cancelled":{"reason":5}}`, "/cancelled/reason", "must be a string"),
    (`"void"`, "", "must have contents for Status.cancelled"),
    (
      `{"void":{"reason":"x"},"cancelled":{"reason":"x"}}`,
      "",
      `must be a tag, or an object with a tag as its only field, for Status, but has the field "cancelled"`,
    ),
  )

  expect statuses(respelled(wrapper), inner).convert(document) fails Mismatch(e)
    and e == Mismatch { path, reason }
}

test "the target's old tags are read only on the way back" {
  converter = statuses(wrapper, respelled(inner))
  expect converter.convert(`"new"`) fails Mismatch(e)
    and e == Mismatch { reason: `has the tag "new", which isn't a case of Status` }
  expect converter.reversed().convert(`{"type":"new"}`) == `"open"`
}

test "a renamed case keeps its old tags, and its name isn't one of them" {
  renamed = Style { ..wrapper, tags: Map.of_pairs([(("Status", "open"), "OPEN")]) }
  converter = statuses(respelled(renamed), inner)
  expect converter.convert(each(`"new"`, `"OPEN"`)) == `{"type":"open"}`
  expect converter.reversed().convert(`{"type":"open"}`) == `"OPEN"`
  expect converter.convert(`"open"`) fails Mismatch(e)
    and e == Mismatch { reason: `has the tag "open", which isn't a case of Status` }
}

test "a case may list an old tag twice, or list its current tag" {
  converter = statuses(respelled(wrapper, ["new", "new", "open"]), respelled(untagged))
  expect converter.convert(`"new"`) == "null"
  expect converter.convert(`{"void":{"reason":"x"}}`) == `{"reason":"x"}`
  expect converter.reversed().convert(`"new"`) fails Mismatch(e)
    and e == Mismatch { reason: "fits no case of Status" }
}

test "old tags can't be listed for what the schema doesn't have, but an empty list is none" {
  (variant, refusal): (Text, Refusal) =
    each(("Status", :unknown_case("Status", "closed")), ("Order", :unknown_variant("Order")))
  schema = Schema.new(:named("Status"), [status()])
  var style = each(wrapper, untagged)
  style.old_tags[(variant, "closed")] = ["done"]
  expect check_style(schema, style) fails e and e == refusal

  style.old_tags[(variant, "closed")] = []
  check_style(schema, style)
}

test "a string or a field that's spelled like an old tag stays as it is" {
  root = Shape.record([
    :required("void", :named("Status")),
    :required("new", :text_in(["new"])),
    :others(:anything),
  ])

  expect statuses(respelled(wrapper), respelled(wrapper), root)
      .convert(`{"void":"new","new":"new","canceled":{"void":{"reason":"new"}}}`)
    == `{"void":"open","new":"new","canceled":{"void":{"reason":"new"}}}`
}

test "an old tag tells which untagged case holds it, and belongs to its own variant" {
  schema = Schema.new(:named("Update"), [
    :variant("Update", [:holding("order", :named("Status")), :holding("door", :named("Door"))]),
    :variant("Door", [:holding("open", :record([:required("by", :text)]))]),
    status(),
  ])

  (tagging, order, door, mixed): (Tagging, Text, Text, Text) = each(
    (:wrapper, `"new"`, `{"ajar":{"by":"x"}}`, `{"new":{"by":"x"}}`),
    (:inner("type"), `{"type":"new"}`, `{"by":"x","type":"ajar"}`, `{"type":"ajar"}`),
    (
      :side_by_side("type", "data"),
      `{"type":"new"}`,
      `{"data":{"by":"x"},"type":"ajar"}`,
      `{"type":"ajar"}`,
    ),
  )

  var source = respelled(Style { tagging })
  source.overrides["Update"] = :untagged
  source.old_tags[("Door", "open")] = ["ajar"]
  converter = Converter.new(schema, source, wrapper)
  expect converter.convert(order) == `{"order":"open"}`
  expect converter.convert(door) == `{"door":{"open":{"by":"x"}}}`
  expect converter.convert(mixed) fails Mismatch(_)
}

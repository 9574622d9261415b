// Tests of what a converter writes. The tests of what's refused or rejected are beside the module
// that has the rule: style, clashes, rejection, locate or limits.
import ./helpers {
  complaint, drawings, event, inner, respelled, side_by_side, status, text_or_bare, type_and_data,
  untagged, wrapper,
}

// Converting between styles

// The same drawing in each style.
const samples: List<(Style, Text)> = [
  (
    wrapper,
    `[{"group":{"parts":{"a":{"circle":{"radius":1.50}},"b":"blank"}}},{"line":{"to":[1,2]}}]`,
  ),
  (
    inner,
    `[{"type":"group","parts":{"a":{"type":"circle","radius":1.50},"b":{"type":"blank"}}},`
      + `{"type":"line","to":[1,2]}]`,
  ),
  (
    side_by_side,
    `[{"t":"group","c":{"parts":{"a":{"t":"circle","c":{"radius":1.50}},"b":{"t":"blank"}}}},`
      + `{"t":"line","c":{"to":[1,2]}}]`,
  ),
  (untagged, `[{"parts":{"a":{"radius":1.50},"b":null}},{"to":[1,2]}]`),
]

fn convert(document: Str, source: Style, target: Style = wrapper) -> Text {
  Converter.new(drawings(), source, target).convert(document)
}

test "a drawing converts from any style to any other, and back" {
  (source, before) = each(samples)
  (target, after) = each(samples)
  converter = Converter.new(drawings(), source, target)
  expect converter.convert(before) == after
  expect converter.reversed().convert(after) == before
}

test "what has no shape is passed on as it is, even if it looks like a variant" {
  note = `{"type":"blank","z":[1e400,-0,12345678901234567890123],"a":"blank"}`
  expect convert(`[{"circle":{"radius":1,"note":` + note + "}}]", wrapper, inner)
    == `[{"type":"circle","radius":1,"note":` + note + "}]"
}

test "any JSON comes back as the same text" (sample: json.Sample) {
  document = `[{"circle":{"radius":1,"note":` + sample.tree().json() + "}}]"
  style = each(inner, side_by_side, untagged)
  expect convert(convert(document, wrapper, style), style) == document
}

test "a tag is read from anywhere in its object" {
  expect convert(`[{"radius":1,"type":"circle","note":2}]`, inner)
    == `[{"circle":{"radius":1,"note":2}}]`
  expect convert(`[{"c":{"radius":1},"t":"circle"}]`, side_by_side) == `[{"circle":{"radius":1}}]`
}

test "a bare case may have null for its contents" {
  expect convert(`[{"blank":null}]`, wrapper) == `["blank"]`
  expect convert(`[{"t":"blank","c":null}]`, side_by_side) == `["blank"]`
}

test "a style can rename tags" {
  renamed = Style { ..inner, tags: Map.of_pairs([(("Figure", "blank"), "Empty")]) }
  expect convert(`["blank"]`, wrapper, renamed) == `[{"type":"Empty"}]`
  expect complaint(drawings(), renamed, `[{"type":"blank"}]`)
    == `"/0" has the tag "blank", which isn't a case of Figure`
}

test "variants in one document can be tagged in different ways" {
  schema = Schema.new(:named("Event"), [
    :variant("Event", [:holding("input", :named("Input"))]),
    :variant("Input", [:holding("key", :record([:required("code", :nullable(:named("Code")))]))]),
    :variant("Code", [:holding("number", :integer), :holding("name", :text)]),
  ])

  mixed = Style {
    ..inner,
    overrides: Map.of_pairs([("Input", Tagging.inner("kind")), ("Code", Tagging.untagged)]),
  }

  converter = Converter.new(schema, mixed, wrapper)
  (before, after) = each(
    (`{"type":"input","kind":"key","code":27}`, `{"input":{"key":{"code":{"number":27}}}}`),
    (`{"type":"input","kind":"key","code":null}`, `{"input":{"key":{"code":null}}}`),
  )

  expect converter.convert(before) == after and converter.reversed().convert(after) == before
}

// Shared fields

fn events(source: Style, target: Style, root: Shape = :named("Event")) -> Converter {
  Converter.new(Schema.new(root, [event()]), source, target)
}

test "shared fields convert to every style, and back" {
  (target, after) = each(
    (wrapper, `[{"id":"e1","at":7,"paid":{"amount":1.50}},{"id":"e2","ping":null}]`),
    (inner, `[{"type":"paid","id":"e1","at":7,"amount":1.50},{"type":"ping","id":"e2"}]`),
    (untagged, `[{"id":"e1","at":7,"amount":1.50},{"id":"e2"}]`),
  )

  converter = events(type_and_data, target, :list(:named("Event")))
  before = `[{"id":"e1","type":"paid","data":{"amount":1.50},"at":7},{"type":"ping","id":"e2"}]`
  expect converter.convert(before) == after
  expect converter.reversed().convert(after)
    == `[{"type":"paid","id":"e1","at":7,"data":{"amount":1.50}},{"type":"ping","id":"e2"}]`
}

test "shared fields are read from anywhere in their object, and keep their order" {
  expect events(inner, wrapper).convert(`{"amount":2,"at":7,"type":"paid","id":"e3"}`)
    == `{"at":7,"id":"e3","paid":{"amount":2}}`
}

test "a bare case with shared fields is read with null contents, and isn't itself null" {
  expect events(type_and_data, type_and_data).convert(`{"data":null,"id":"e2","type":"ping"}`)
    == `{"type":"ping","id":"e2"}`
  expect events(untagged, wrapper, :list(:nullable(:named("Event")))).convert(`[null,{"id":"e2"}]`)
    == `[null,{"id":"e2","ping":null}]`
}

test "a case's field stays the case's, even if it has a shared field's name" {
  schema = Schema.new(:named("Event"), [event(paid: [:required("id", :text)])])
  converter = Converter.new(schema, type_and_data, wrapper)
  before = `{"type":"paid","id":"e1","data":{"id":"p9","amount":1}}`
  after = `{"id":"e1","paid":{"id":"p9","amount":1}}`
  expect converter.convert(before) == after and converter.reversed().convert(after) == before
}

test "a variant in a shared field is converted too" {
  schema = Schema.new(:named("Event"), [event(shared: [:optional("cause", :named("Event"))])])
  expect Converter.new(schema, wrapper, inner)
      .convert(`{"id":"e2","cause":{"id":"e1","ping":null},"paid":{"amount":1}}`)
    == `{"type":"paid","id":"e2","cause":{"type":"ping","id":"e1"},"amount":1}`
}

test "two variants can have their tags and their shared fields in one object" {
  schema = Schema.new(:named("Message"), [
    :variant_sharing("Message", [:required("seq", :integer)], [:holding("event", :named("Event"))]),
    event(),
  ])

  flat = Style { ..inner, overrides: Map.of_pairs([("Message", Tagging.inner("kind"))]) }
  converter = Converter.new(schema, wrapper, flat)
  before = `{"seq":1,"event":{"id":"e1","ping":null}}`
  expect converter.convert(before) == `{"kind":"event","seq":1,"type":"ping","id":"e1"}`
  expect converter.reversed().convert(`{"id":"e1","type":"ping","seq":1,"kind":"event"}`) == before
}

// Old tags

fn statuses(source: Style, target: Style, root: Shape = :named("Status")) -> Converter {
  Converter.new(Schema.new(root, [status()]), source, target)
}

test "old tags are read as their cases, which come back with their current tags" {
  converter = statuses(respelled(wrapper), inner, :list(:named("Status")))
  before = `[{"canceled":{"reason":"void"}},{"void":{"reason":"x"}},"new",{"new":null},"open"]`
  after = `[{"type":"cancelled","reason":"void"},{"type":"cancelled","reason":"x"},`
    + `{"type":"open"},{"type":"open"},{"type":"open"}]`
  expect converter.convert(before) == after
  expect converter.reversed().convert(after)
    == `[{"cancelled":{"reason":"void"}},{"cancelled":{"reason":"x"}},"open","open","open"]`
}

test "converting from a style to itself updates the old tags that match exactly" {
  converter = statuses(respelled(inner), respelled(inner))
  expect converter.convert(`{"reason":"x","type":"void"}`) == `{"type":"cancelled","reason":"x"}`
  expect converter.convert(`{"type":"Void","reason":"x"}`) fails Mismatch(e)
    and e == Mismatch { reason: `has the tag "Void", which isn't a case of Status` }
}

test "old tags are read beside shared fields" {
  schema = Schema.new(:named("Status"), [status([:required("id", :text)])])
  converter = Converter.new(schema, respelled(type_and_data), respelled(wrapper))
  expect converter.convert(`{"id":"e1","type":"canceled","data":{"reason":"x"}}`)
    == `{"id":"e1","cancelled":{"reason":"x"}}`
  expect converter.reversed().convert(`{"new":null,"id":"e2"}`) == `{"type":"open","id":"e2"}`
}

test "the target's old tags are read only on the way back" {
  converter = statuses(wrapper, respelled(inner))
  expect converter.convert(`"new"`) fails Mismatch(e)
    and e == Mismatch { reason: `has the tag "new", which isn't a case of Status` }
  expect converter.reversed().convert(`{"type":"new"}`) == `"open"`
}

test "a renamed case keeps its old tags, and its name isn't one of them" {
  renamed = Style { ..wrapper, tags: Map.of_pairs([(("Status", "open"), "OPEN")]) }
  converter = statuses(respelled(renamed), inner)
  expect converter.convert(each(`"new"`, `"OPEN"`)) == `{"type":"open"}`
  expect converter.reversed().convert(`{"type":"open"}`) == `"OPEN"`
  expect converter.convert(`"open"`) fails Mismatch(e)
    and e == Mismatch { reason: `has the tag "open", which isn't a case of Status` }
}

test "a case may list an old tag twice, or list its current tag" {
  converter = statuses(respelled(wrapper, ["new", "new", "open"]), respelled(untagged))
  expect converter.convert(`"new"`) == "null"
  expect converter.convert(`{"void":{"reason":"x"}}`) == `{"reason":"x"}`
  expect converter.reversed().convert(`"new"`) fails Mismatch(e)
    and e == Mismatch { reason: "fits no case of Status" }
}

test "a string or a field that's spelled like an old tag stays as it is" {
  root = Shape.record([
    :required("void", :named("Status")),
    :required("new", :text_in(["new"])),
    :others(:anything),
  ])

  expect statuses(respelled(wrapper), respelled(wrapper), root)
      .convert(`{"void":"new","new":"new","canceled":{"void":{"reason":"new"}}}`)
    == `{"void":"open","new":"new","canceled":{"void":{"reason":"new"}}}`
}

test "an old tag tells which untagged case holds it, and belongs to its own variant" {
  schema = Schema.new(:named("Update"), [
    :variant("Update", [:holding("order", :named("Status")), :holding("door", :named("Door"))]),
    :variant("Door", [:holding("open", :record([:required("by", :text)]))]),
    status(),
  ])

  (tagging, order, door, mixed): (Tagging, Text, Text, Text) = each(
    (:wrapper, `"new"`, `{"ajar":{"by":"x"}}`, `{"new":{"by":"x"}}`),
    (:inner("type"), `{"type":"new"}`, `{"by":"x","type":"ajar"}`, `{"type":"ajar"}`),
    (
      :side_by_side("type", "data"),
      `{"type":"new"}`,
      `{"data":{"by":"x"},"type":"ajar"}`,
      `{"type":"ajar"}`,
    ),
  )

  var source = respelled(Style { tagging })
  source.overrides["Update"] = :untagged
  source.old_tags[("Door", "open")] = ["ajar"]
  converter = Converter.new(schema, source, wrapper)
  expect converter.convert(order) == `{"order":"open"}`
  expect converter.convert(door) == `{"door":{"open":{"by":"x"}}}`
  expect converter.convert(mixed) fails Mismatch(_)
}

// Which style was refused

test "a refusal says which style it's about" {
  clashing = Style { tagging: :inner("radius") }
  refusal = Refusal.tag_is_field("Figure", "circle", "radius")
  expect check_style(drawings(), clashing) fails e and e == refusal
  expect convert("[]", clashing, inner) fails Refused.source(
    :tag_is_field("Figure", "circle", "radius")
  )
  expect convert("[]", inner, clashing) fails Refused.target(
    :tag_is_field("Figure", "circle", "radius")
  )
}

test "of several problems with the styles, the source's first one is given" {
  one_field = Style { tagging: :side_by_side("t", "t") }
  renaming = Style { ..one_field, tags: Map.of_pairs([(("V", "b"), "a")]) }
  overriding = Style { ..one_field, overrides: Map.of_pairs([("X", Tagging.wrapper)]) }
  (source, target, problem) = each(
    (renaming, overriding, `V would have both its tag and its contents in the field "t"`),
    (overriding, renaming, "the schema has no variant X"),
  )

  expect Converter.new(text_or_bare(), source, target) fails refused
    and "{refused}" == "the source style is refused: {problem}"
}

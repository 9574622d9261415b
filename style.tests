import ./helpers {
  event, id_and_at, inner, status, tree, type_and_data, untagged, with_old_tags, wrapper,
}
import ./schema { Case, Definition, Field, Shape }

// Tries a style on a variant V with these cases.
fn try_style(style: Style, cases: List<Case>, others: List<Definition> = []) {
  _ = Layout.new(Schema.new(:named("V"), [Definition.variant("V", cases)] + others), style)
}

fn holding(fields: List<Field>) -> List<Case> { [:holding("a", :record(fields))] }

test "two cases can't share a tag" {
  tagging = each(Tagging.wrapper, Tagging.inner("type"), Tagging.side_by_side("t", "c"))
  clashing = Style { tagging, tags: Map.of_pairs([(("V", "b"), "a")]) }
  expect try_style(clashing, [:bare("a"), :bare("b")]) fails Refusal.same_tag("V", "a", "b", "a")

  swapped = Style { tagging, tags: Map.of_pairs([(("V", "a"), "b"), (("V", "b"), "a")]) }
  try_style(swapped, [:bare("a"), :bare("b")])
}

test "a tag and its contents can't share a field" {
  style = Style { tagging: :side_by_side("t", "t") }
  expect try_style(style, [:holding("a", :text)]) fails Refusal.tag_is_content("V", "t")
}

test "an inner tag can't have the name of a field that may be there" {
  field = each(Field.required("type", :text), Field.optional("type", :null), Field.others(:integer))
  expect try_style(inner, holding([field])) fails Refusal.tag_is_field("V", "a", "type")
}

test "a listed field is in an inner tag's way, even if no value fits its shape" {
  expect try_style(inner, holding([:optional("type", :text_in([]))])) fails Refusal.tag_is_field(
    "V",
    "a",
    "type",
  )
}

test "a field that's absent, or deeper down, leaves room for an inner tag" {
  try_style(inner, holding([:others(:anything), :absent("type")]))
  try_style(inner, holding([:required("part", :record([:required("type", :text)]))]))
}

test "an inner tag needs an object" {
  shape = each(Shape.integer, Shape.list(:text), Shape.anything, Shape.nullable(:record([])))
  expect try_style(inner, [:holding("a", shape)]) fails Refusal.not_an_object("V", "a")
}

test "an inner tag can't overwrite the tag of a variant that it holds" {
  cases: List<Case> = [:holding("a", :named("W"))]
  held: List<Definition> = [:variant("W", [:holding("type", :record([]))])]
  tagging = each(Tagging.wrapper, Tagging.inner("type"), Tagging.side_by_side("t", "type"))
  clashing = Style { ..inner, overrides: Map.of_pairs([("W", tagging)]) }
  expect try_style(clashing, cases, held) fails Refusal.tag_is_field("V", "a", "type")

  try_style(Style { ..inner, overrides: Map.of_pairs([("W", Tagging.inner("kind"))]) }, cases, held)
}

test "an inner tag can't overwrite itself by way of an untagged variant" {
  style = Style { ..inner, overrides: Map.of_pairs([("W", Tagging.untagged)]) }
  held: List<Definition> = [
    :variant("W", [:holding("back", :named("V")), :holding("end", :record([]))]),
  ]
  expect try_style(style, [:holding("a", :named("W"))], held) fails Refusal.tag_is_field(
    "V",
    "a",
    "type",
  )
}

test "a style can't name what the schema doesn't have" {
  overriding = Style { ..inner, overrides: Map.of_pairs([("X", Tagging.wrapper)]) }
  expect try_style(overriding, [:bare("a")]) fails Refusal.unknown_variant("X")

  renaming = Style { ..inner, tags: Map.of_pairs([(("V", "x"), "X")]) }
  expect try_style(renaming, [:bare("a")]) fails Refusal.unknown_case("V", "x")
}

test "old tags can't be listed for what the schema doesn't have, but an empty list is none" {
  (variant, refusal): (Text, Refusal) =
    each(("Status", :unknown_case("Status", "closed")), ("Order", :unknown_variant("Order")))
  schema = Schema.new(:named("Status"), [status()])
  var style = each(wrapper, untagged)
  style.old_tags[(variant, "closed")] = ["done"]
  expect Layout.new(schema, style) fails e and e == refusal

  style.old_tags[(variant, "closed")] = []
  _ = Layout.new(schema, style)
}

test "untagged cases that overlap are refused, with a value that fits both" {
  cases: List<Case> = [
    :holding("name", :text),
    :holding("circle", :record([:required("size", :number), :optional("fill", :text)])),
    :holding("square", :record([:required("size", :integer), :optional("turn", :number)])),
  ]

  expect try_style(untagged, cases) fails Refusal.overlap(
    "V",
    "circle",
    "square",
    tree(`{"size":0}`),
  )
  expect try_style(untagged, [:bare("a"), :bare("b")]) fails Refusal.overlap("V", "a", "b", :null)
}

test "a difference at any depth tells untagged cases apart" {
  try_style(untagged, [
    :bare("empty"),
    :holding("a", :tuple([:named("V"), :record([:required("ok", :exact_bool(true))])])),
    :holding("b", :tuple([:named("V"), :record([:required("ok", :exact_bool(false))])])),
  ])
}

test "whether cases overlap depends on how the variants inside them are tagged" {
  cases: List<Case> = [:holding("word", :text), :holding("switch", :named("W"))]
  held: List<Definition> = [:variant("W", [:bare("on"), :bare("off")])]
  wrapped = Style { ..untagged, overrides: Map.of_pairs([("W", Tagging.wrapper)]) }
  expect try_style(wrapped, cases, held) fails Refusal.overlap("V", "word", "switch", :text("on"))

  try_style(Style { ..untagged, overrides: Map.of_pairs([("W", Tagging.inner("t"))]) }, cases, held)
}

test "an untagged variant that holds itself overlaps with its other cases" {
  cases: List<Case> = [:holding("negate", :named("V")), :holding("number", :integer)]
  expect try_style(untagged, cases) fails Refusal.overlap("V", "negate", "number", tree("0"))
}

test "a nullable variant can't have a case that's written as null" {
  case =
    each(Case.bare("a"), Case.holding("a", :anything), Case.holding("a", :nullable(:named("V"))))
  user: List<Definition> = [:record("User", [:required("v", :nullable(:named("V")))])]
  expect try_style(untagged, [case], user) fails Refusal.null_overlap("V", "a")
  try_style(Style { tagging: :wrapper }, [case], user)
}

test "a nullable root can't have a case that's written as null" {
  schema = Schema.new(:nullable(:named("V")), [:variant("V", [:bare("a")])])
  expect Layout.new(schema, untagged) fails Refusal.null_overlap("V", "a")
}

// Untagged variants, from Link0 on, that each hold the next, and the last of which holds `end`.
// Each is defined before the one that it holds, so the grammar takes a round for each.
fn links_to(end: Shape) -> List<Definition> {
  List.filled_by(100, index => Definition.variant("Link{index}", [
    :holding("next", if index < 99 { :named("Link{index + 1}") } else { end }),
  ]))
}

test "an overlap is found at the end of a long chain of variants" {
  cases: List<Case> = [:holding("near", :number), :holding("far", :named("Link0"))]
  expect try_style(untagged, cases, links_to(:integer)) fails Refusal.overlap(
    "V",
    "near",
    "far",
    tree("0"),
  )
  try_style(untagged, cases, links_to(:text))
}

test "a field under an inner tag is found at the end of a long chain of variants" {
  style = Style { ..untagged, overrides: Map.of_pairs([("V", Tagging.inner("type"))]) }
  cases: List<Case> = [:holding("a", :named("Link0"))]
  expect try_style(style, cases, links_to(:record([
    :optional("type", :text),
  ]))) fails Refusal.tag_is_field("V", "a", "type")
  expect try_style(style, cases, links_to(:text)) fails Refusal.not_an_object("V", "a")
  try_style(style, cases, links_to(:record([:optional("kind", :text)])))
}

test "a null is found at the end of a long chain of variants" {
  cases: List<Case> = [:holding("a", :list(:nullable(:named("Link0"))))]
  expect try_style(untagged, cases, links_to(:null)) fails Refusal.null_overlap("Link0", "next")
  try_style(untagged, cases, links_to(:text))
}

// Tries a style on a list of nullable Events, with more fields for `paid` and more cases.
fn try_event(style: Style, fields: List<Field> = [], more: List<Case> = []) {
  _ = Layout.new(
    Schema.new(:list(:nullable(:named("Event"))), [event(paid: fields, cases: more)]),
    style,
  )
}

test "a variant with shared fields may be nullable in any style" {
  try_event(each(wrapper, inner, type_and_data, untagged))
}

test "a shared field can't have the name of the tag field or the contents field" {
  (tagging, field): (Tagging, Text) = each(
    (:inner("id"), "id"),
    (:side_by_side("type", "at"), "at"),
    (:side_by_side("at", "data"), "at"),
  )

  expect try_event(Style { tagging }) fails Refusal(refusal)
    and refusal == Refusal.shared_is_reserved("Event", field)
}

test "a shared field can have the name of a case's tag, except under a wrapper" {
  tags: Map<(Text, Text), Text> = Map.of_pairs([(("Event", "paid"), "id")])
  expect try_event(Style { ..wrapper, tags }) fails Refusal.shared_is_tag("Event", "paid", "id")
  try_event(Style { ..each(inner, type_and_data, untagged), tags })

  expect try_event(wrapper, more: [:bare("at")]) fails Refusal.shared_is_tag("Event", "at", "at")
  try_event(Style { ..wrapper, tags: Map.of_pairs([(("Event", "at"), "At")]) }, more: [:bare("at")])
}

test "a case's field can have a shared field's name only if they're in different objects" {
  own = each(Field.required("id", :text), :optional("id", :text), :optional("id", :text_in([])))
  expect try_event(each(inner, untagged), [own]) fails Refusal.shared_is_field(
    "Event",
    "paid",
    "id",
  )
  try_event(each(wrapper, type_and_data), [own])
}

test "unlisted fields clash with each shared field that isn't ruled absent" {
  others = Field.others(:text)
  expect try_event(untagged, [others]) fails Refusal.shared_is_field("Event", "paid", "id")
  expect try_event(untagged, [others, :absent("at")]) fails :shared_is_field("Event", "paid", "id")
  expect try_event(untagged, [others, :absent("id")]) fails :shared_is_field("Event", "paid", "at")
  try_event(untagged, [others, :absent("id"), :absent("at")])
}

test "untagged cases overlap as whole objects, with their required shared fields" {
  note = Case.holding("note", :record([:optional("memo", :text)]))
  expect try_event(untagged, more: [note]) fails Refusal(refusal)
    and refusal == Refusal.overlap("Event", "ping", "note", tree(`{"id":""}`))
  try_event(each(wrapper, inner, type_and_data), more: [note])

  refund = Case.holding("refund", :record([:required("amount", :integer)]))
  expect try_event(untagged, more: [refund]) fails Refusal(refusal)
    and refusal == Refusal.overlap("Event", "paid", "refund", tree(`{"id":"","amount":0}`))
}

test "untagged cases don't overlap if no whole object can have their shared fields" {
  never_ends =
    Definition.variant_sharing("W", [:required("next", :named("W"))], [:bare("a"), :bare("b")])

  try_style(untagged, [], [never_ends])
}

test "shared fields can tell apart the untagged cases that hold their variants" {
  cases: List<Case> = [:holding("a", :named("A")), :holding("b", :named("B"))]
  a = Definition.variant_sharing("A", id_and_at, [:bare("ping")])
  try_style(untagged, cases, [a, :variant_sharing("B", [:required("id", :bool)], [:bare("ping")])])
  expect try_style(untagged, cases, [
    a,
    :variant_sharing("B", [:optional("id", :text)], [:bare("ping")]),
  ]) fails Refusal.overlap("V", "a", "b", tree(`{"id":""}`))
}

test "a case needs an object if it's written among the shared fields" {
  note = Case.holding("note", each(Shape.text, :anything, :nullable(:record([]))))
  expect try_event(inner, more: [note]) fails Refusal.not_an_object("Event", "note")
  expect try_event(untagged, more: [note]) fails Refusal.shared_needs_object("Event", "note")
  try_event(each(wrapper, type_and_data), more: [note])
}

test "a held variant's tag and shared fields clash with its holder's, even if it has no value" {
  cases: List<Case> = each([Case.bare("ping")], [], [Case.holding("void", :text_in([]))])
  schema = Schema.new(:named("Message"), [
    :variant_sharing(
      "Message",
      [:required("seq", :integer)],
      [:holding("event", :named(each("Event", "Link")))],
    ),
    :variant("Link", [:holding("next", :named("Event"))]),
    :variant_sharing("Event", id_and_at, cases),
  ])

  _ = Layout.new(schema, with_tags("kind", "type"))
  expect Layout.new(schema, with_tags("id", "type")) fails :tag_is_field("Message", "event", "id")
  expect Layout.new(schema, with_tags("kind", "seq")) fails :shared_is_field(
    "Message",
    "event",
    "seq",
  )
}

fn with_tags(outer: Str, held: Str) -> Style {
  overrides: Map<Text, Tagging> =
    Map.of_pairs([("Message", Tagging.inner(outer)), ("Event", Tagging.inner(held))])
  Style { ..untagged, overrides }
}

test "a variant can't hold itself in the object that has its shared fields" {
  others: List<Case> = each([], [Case.bare("end")])
  again = Definition.variant_sharing("W", id_and_at, [Case.holding("again", :named("W"))] + others)
  expect try_style(untagged, [], [again]) fails Refusal.shared_is_field("W", "again", "id")
  try_style(each(wrapper, type_and_data), [], [again])
}

test "a refusal over a shared field names the variant, the case and the field" {
  expect "{Refusal.shared_is_reserved("V", "id")}"
    == `V has a shared field "id", where its tag or its contents would go`
  expect "{Refusal.shared_is_tag("V", "a", "id")}"
    == `V.a would be wrapped in "id", which is a shared field`
  expect "{Refusal.shared_is_field("V", "a", "id")}"
    == `V.a may have a field "id", which is also a shared field`
  expect "{Refusal.shared_needs_object("V", "a")}"
    == "V.a doesn't always hold an object, so it can't take shared fields untagged"
}

test "a refusal over a name, a tag or null says what's wrong" {
  schema = Schema.new(:nullable(:named("V")), [:variant("V", [:holding("a", :text), :bare("b")])])
  (style, message): (Style, Text) = each(
    (
      Style { ..wrapper, overrides: Map.of_pairs([("X", Tagging.wrapper)]) },
      "the schema has no variant X",
    ),
    (Style { ..wrapper, tags: Map.of_pairs([(("V", "x"), "y")]) }, "the schema has no case V.x"),
    (
      Style { ..wrapper, tags: Map.of_pairs([(("V", "b"), "a")]) },
      `V.a and V.b are both tagged "a"`,
    ),
    (
      Style { tagging: :side_by_side("t", "t") },
      `V would have both its tag and its contents in the field "t"`,
    ),
    (inner, "V.a doesn't always hold an object, so it can't take an inner tag"),
    (untagged, "null fits V.b, and is also a nullable V that has no value"),
  )

  expect Layout.new(schema, style) fails refusal and "{refusal}" == message
}

test "an old tag can't be another case's tag, current or old, unless they're untagged" {
  cases: List<Case> = [:bare("a"), :holding("b", :record([]))]
  (for_a, for_b, tag) = each(("b", "y", "b"), ("x", "a", "a"), ("x", "x", "x"))
  partly = with_old_tags(each(wrapper, inner, type_and_data), "V", "a", [for_a])
  style = with_old_tags(partly, "V", "b", [for_b])
  expect try_style(style, cases) fails Refusal(refusal)
    and refusal == Refusal.same_tag("V", "a", "b", tag)
  try_style(Style { ..style, tagging: :untagged }, cases)
}

test "an old tag can be the name of a case that's been renamed" {
  renamed = Style { ..wrapper, tags: Map.of_pairs([(("V", "b"), "B")]) }
  try_style(with_old_tags(renamed, "V", "a", ["b"]), [:bare("a"), :bare("b")])
}

test "a shared field can have the name of an old tag, except under a wrapper" {
  expect try_event(with_old_tags(wrapper, "Event", "paid", ["payed", "at"])) fails Refusal(refusal)
    and refusal == Refusal.shared_is_tag("Event", "paid", "at")
  try_event(with_old_tags(each(inner, type_and_data, untagged), "Event", "paid", ["at"]))
}

// Tries a style on an untagged V, whose case `a` holds a W and whose case `b` holds the rival.
fn try_beside(tagging: Tagging, old_tags: List<Text>, rival: Shape) {
  style = Style { ..untagged, overrides: Map.of_pairs([("W", tagging)]) }
  try_style(
    with_old_tags(style, "W", "open", old_tags),
    [:holding("a", :named("W")), :holding("b", rival)],
    [:variant("W", [:bare("open")])],
  )
}

test "untagged cases overlap if a value with an old tag fits both" {
  (tagging, rival, value): (Tagging, Shape, Text) = each(
    (:wrapper, :text_in(["new"]), `"new"`),
    (:wrapper, :record([:required("new", :null)]), `{"new":null}`),
    (:inner("t"), :record([:required("t", :text_in(["new"]))]), `{"t":"new"}`),
    (:side_by_side("t", "c"), :record([:required("t", :text_in(["new"]))]), `{"t":"new"}`),
  )

  try_beside(tagging, ["fresh"], rival)
  expect try_beside(tagging, ["fresh", "new"], rival) fails Refusal(refusal)
    and refusal == Refusal.overlap("V", "a", "b", tree(value))
}

test "a held wrapper's old tag is in the way of an inner tag or a shared field" {
  held = Definition.variant("W", [:holding("x", :text)])
  cases = [Case.holding("a", :named("W"))]
  style = Style { ..inner, overrides: Map.of_pairs([("W", Tagging.wrapper)]) }
  try_style(with_old_tags(style, "W", "x", ["id"]), cases, [held])
  expect try_style(with_old_tags(style, "W", "x", ["type"]), cases, [held]) fails Refusal(refusal)
    and refusal == Refusal.tag_is_field("V", "a", "type")

  sharer = Definition.variant_sharing("Sharer", id_and_at, cases)
  expect try_style(with_old_tags(style, "W", "x", ["id"]), [], [held, sharer]) fails Refusal(clash)
    and clash == Refusal.shared_is_field("Sharer", "a", "id")
}

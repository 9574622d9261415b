// The tests of names that clash in one object are in clashes.tests.
import ./helpers {
  id_and_at, inner, links_to, status, tree, try_event, try_style, type_and_data, untagged,
  with_old_tags, wrapper,
}
import ./schema { Case, Definition, Shape }

// Names that the schema doesn't have

test "a style can't name what the schema doesn't have" {
  overriding = Style { ..inner, overrides: Map.of_pairs([("X", Tagging.wrapper)]) }
  expect try_style(overriding, [:bare("a")]) fails Refusal.unknown_variant("X")

  renaming = Style { ..inner, tags: Map.of_pairs([(("V", "x"), "X")]) }
  expect try_style(renaming, [:bare("a")]) fails Refusal.unknown_case("V", "x")
}

test "old tags can't be listed for what the schema doesn't have, but an empty list is none" {
  (variant, refusal): (Text, Refusal) =
    each(("Status", :unknown_case("Status", "closed")), ("Order", :unknown_variant("Order")))
  schema = Schema.new(:named("Status"), [status()])
  var style = each(wrapper, untagged)
  style.old_tags[(variant, "closed")] = ["done"]
  expect Layout.new(schema, style) fails e and e == refusal

  style.old_tags[(variant, "closed")] = []
  _ = Layout.new(schema, style)
}

// Two cases with one tag

test "two cases can't share a tag" {
  tagging = each(Tagging.wrapper, Tagging.inner("type"), Tagging.side_by_side("t", "c"))
  clashing = Style { tagging, tags: Map.of_pairs([(("V", "b"), "a")]) }
  expect try_style(clashing, [:bare("a"), :bare("b")]) fails Refusal.same_tag("V", "a", "b", "a")

  swapped = Style { tagging, tags: Map.of_pairs([(("V", "a"), "b"), (("V", "b"), "a")]) }
  try_style(swapped, [:bare("a"), :bare("b")])
}

test "an old tag can't be another case's tag, current or old, unless they're untagged" {
  cases: List<Case> = [:bare("a"), :holding("b", :record([]))]
  (for_a, for_b, tag) = each(("b", "y", "b"), ("x", "a", "a"), ("x", "x", "x"))
  partly = with_old_tags(each(wrapper, inner, type_and_data), "V", "a", [for_a])
  style = with_old_tags(partly, "V", "b", [for_b])
  expect try_style(style, cases) fails Refusal(refusal)
    and refusal == Refusal.same_tag("V", "a", "b", tag)
  try_style(Style { ..style, tagging: :untagged }, cases)
}

test "an old tag can be the name of a case that's been renamed" {
  renamed = Style { ..wrapper, tags: Map.of_pairs([(("V", "b"), "B")]) }
  try_style(with_old_tags(renamed, "V", "a", ["b"]), [:bare("a"), :bare("b")])
}

// Untagged cases that overlap

test "untagged cases that overlap are refused, with a value that fits both" {
  cases: List<Case> = [
    :holding("name", :text),
    :holding("circle", :record([:required("size", :number), :optional("fill", :text)])),
    :holding("square", :record([:required("size", :integer), :optional("turn", :number)])),
  ]

  expect try_style(untagged, cases) fails Refusal.overlap(
    "V",
    "circle",
    "square",
    tree(`{"size":0}`),
  )
  expect try_style(untagged, [:bare("a"), :bare("b")]) fails Refusal.overlap("V", "a", "b", :null)
}

test "a difference at any depth tells untagged cases apart" {
  try_style(untagged, [
    :bare("empty"),
    :holding("a", :tuple([:named("V"), :record([:required("ok", :exact_bool(true))])])),
    :holding("b", :tuple([:named("V"), :record([:required("ok", :exact_bool(false))])])),
  ])
}

test "whether cases overlap depends on how the variants inside them are tagged" {
  cases: List<Case> = [:holding("word", :text), :holding("switch", :named("W"))]
  held: List<Definition> = [:variant("W", [:bare("on"), :bare("off")])]
  wrapped = Style { ..untagged, overrides: Map.of_pairs([("W", Tagging.wrapper)]) }
  expect try_style(wrapped, cases, held) fails Refusal.overlap("V", "word", "switch", :text("on"))

  try_style(Style { ..untagged, overrides: Map.of_pairs([("W", Tagging.inner("t"))]) }, cases, held)
}

test "an untagged variant that holds itself overlaps with its other cases" {
  cases: List<Case> = [:holding("negate", :named("V")), :holding("number", :integer)]
  expect try_style(untagged, cases) fails Refusal.overlap("V", "negate", "number", tree("0"))
}

test "an overlap is found at the end of a long chain of variants" {
  cases: List<Case> = [:holding("near", :number), :holding("far", :named("Link0"))]
  expect try_style(untagged, cases, links_to(:integer)) fails Refusal.overlap(
    "V",
    "near",
    "far",
    tree("0"),
  )
  try_style(untagged, cases, links_to(:text))
}

test "untagged cases overlap as whole objects, with their required shared fields" {
  note = Case.holding("note", :record([:optional("memo", :text)]))
  expect try_event(untagged, more: [note]) fails Refusal(refusal)
    and refusal == Refusal.overlap("Event", "ping", "note", tree(`{"id":""}`))
  try_event(each(wrapper, inner, type_and_data), more: [note])

  refund = Case.holding("refund", :record([:required("amount", :integer)]))
  expect try_event(untagged, more: [refund]) fails Refusal(refusal)
    and refusal == Refusal.overlap("Event", "paid", "refund", tree(`{"id":"","amount":0}`))
}

test "untagged cases don't overlap if no whole object can have their shared fields" {
  never_ends =
    Definition.variant_sharing("W", [:required("next", :named("W"))], [:bare("a"), :bare("b")])

  try_style(untagged, [], [never_ends])
}

test "shared fields can tell apart the untagged cases that hold their variants" {
  cases: List<Case> = [:holding("a", :named("A")), :holding("b", :named("B"))]
  a = Definition.variant_sharing("A", id_and_at, [:bare("ping")])
  try_style(untagged, cases, [a, :variant_sharing("B", [:required("id", :bool)], [:bare("ping")])])
  expect try_style(untagged, cases, [
    a,
    :variant_sharing("B", [:optional("id", :text)], [:bare("ping")]),
  ]) fails Refusal.overlap("V", "a", "b", tree(`{"id":""}`))
}

// Tries a style on an untagged V, whose case `a` holds a W and whose case `b` holds the rival.
fn try_beside(tagging: Tagging, old_tags: List<Text>, rival: Shape) {
  style = Style { ..untagged, overrides: Map.of_pairs([("W", tagging)]) }
  try_style(
    with_old_tags(style, "W", "open", old_tags),
    [:holding("a", :named("W")), :holding("b", rival)],
    [:variant("W", [:bare("open")])],
  )
}

test "untagged cases overlap if a value with an old tag fits both" {
  (tagging, rival, value): (Tagging, Shape, Text) = each(
    (:wrapper, :text_in(["new"]), `"new"`),
    (:wrapper, :record([:required("new", :null)]), `{"new":null}`),
    (:inner("t"), :record([:required("t", :text_in(["new"]))]), `{"t":"new"}`),
    (:side_by_side("t", "c"), :record([:required("t", :text_in(["new"]))]), `{"t":"new"}`),
  )

  try_beside(tagging, ["fresh"], rival)
  expect try_beside(tagging, ["fresh", "new"], rival) fails Refusal(refusal)
    and refusal == Refusal.overlap("V", "a", "b", tree(value))
}

// Null in a nullable variant

test "a nullable variant can't have a case that's written as null" {
  case =
    each(Case.bare("a"), Case.holding("a", :anything), Case.holding("a", :nullable(:named("V"))))
  user: List<Definition> = [:record("User", [:required("v", :nullable(:named("V")))])]
  expect try_style(untagged, [case], user) fails Refusal.null_overlap("V", "a")
  try_style(Style { tagging: :wrapper }, [case], user)
}

test "a nullable root can't have a case that's written as null" {
  schema = Schema.new(:nullable(:named("V")), [:variant("V", [:bare("a")])])
  expect Layout.new(schema, untagged) fails Refusal.null_overlap("V", "a")
}

test "a null is found at the end of a long chain of variants" {
  cases: List<Case> = [:holding("a", :list(:nullable(:named("Link0"))))]
  expect try_style(untagged, cases, links_to(:null)) fails Refusal.null_overlap("Link0", "next")
  try_style(untagged, cases, links_to(:text))
}

test "a variant with shared fields may be nullable in any style" {
  try_event(each(wrapper, inner, type_and_data, untagged))
}

// A refusal's words

test "a refusal over a name, a tag or null says what's wrong" {
  schema = Schema.new(:nullable(:named("V")), [:variant("V", [:holding("a", :text), :bare("b")])])
  (style, message): (Style, Text) = each(
    (
      Style { ..wrapper, overrides: Map.of_pairs([("X", Tagging.wrapper)]) },
      "the schema has no variant X",
    ),
    (Style { ..wrapper, tags: Map.of_pairs([(("V", "x"), "y")]) }, "the schema has no case V.x"),
    (
      Style { ..wrapper, tags: Map.of_pairs([(("V", "b"), "a")]) },
      `V.a and V.b are both tagged "a"`,
    ),
    (
      Style { tagging: :side_by_side("t", "t") },
      `V would have both its tag and its contents in the field "t"`,
    ),
    (inner, "V.a doesn't always hold an object, so it can't take an inner tag"),
    (untagged, "null fits V.b, and is also a nullable V that has no value"),
  )

  expect Layout.new(schema, style) fails refusal and "{refusal}" == message
}

test "a refusal over a shared field names the variant, the case and the field" {
  expect "{Refusal.shared_is_reserved("V", "id")}"
    == `V has a shared field "id", where its tag or its contents would go`
  expect "{Refusal.shared_is_tag("V", "a", "id")}"
    == `V.a would be wrapped in "id", which is a shared field`
  expect "{Refusal.shared_is_field("V", "a", "id")}"
    == `V.a may have a field "id", which is also a shared field`
  expect "{Refusal.shared_needs_object("V", "a")}"
    == "V.a doesn't always hold an object, so it can't take shared fields untagged"
}

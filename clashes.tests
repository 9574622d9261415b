import ./helpers {
  id_and_at, inner, links_to, try_event, try_style, type_and_data, untagged, with_old_tags, wrapper,
}
import ./schema { Case, Definition, Field, Schema, Shape }
import ./style { Layout, Style }

// The names that a tagging needs for itself

test "a tag and its contents can't share a field" {
  style = Style { tagging: :side_by_side("t", "t") }
  expect try_style(style, [:holding("a", :text)]) fails Refusal.tag_is_content("V", "t")
}

test "a shared field can't have the name of the tag field or the contents field" {
  (tagging, field): (Tagging, Text) = each(
    (:inner("id"), "id"),
    (:side_by_side("type", "at"), "at"),
    (:side_by_side("at", "data"), "at"),
  )

  expect try_event(Style { tagging }) fails Refusal(refusal)
    and refusal == Refusal.shared_is_reserved("Event", field)
}

test "a shared field can have the name of a case's tag, except under a wrapper" {
  tags: Map<(Text, Text), Text> = Map.of_pairs([(("Event", "paid"), "id")])
  expect try_event(Style { ..wrapper, tags }) fails Refusal.shared_is_tag("Event", "paid", "id")
  try_event(Style { ..each(inner, type_and_data, untagged), tags })

  expect try_event(wrapper, more: [:bare("at")]) fails Refusal.shared_is_tag("Event", "at", "at")
  try_event(Style { ..wrapper, tags: Map.of_pairs([(("Event", "at"), "At")]) }, more: [:bare("at")])
}

test "a shared field can have the name of an old tag, except under a wrapper" {
  expect try_event(with_old_tags(wrapper, "Event", "paid", ["payed", "at"])) fails Refusal(refusal)
    and refusal == Refusal.shared_is_tag("Event", "paid", "at")
  try_event(with_old_tags(each(inner, type_and_data, untagged), "Event", "paid", ["at"]))
}

// Room for an inner tag

fn holding(fields: List<Field>) -> List<Case> { [:holding("a", :record(fields))] }

test "an inner tag can't have the name of a field that may be there" {
  field = each(Field.required("type", :text), Field.optional("type", :null), Field.others(:integer))
  expect try_style(inner, holding([field])) fails Refusal.tag_is_field("V", "a", "type")
}

test "a listed field is in an inner tag's way, even if no value fits its shape" {
  expect try_style(inner, holding([:optional("type", :text_in([]))])) fails Refusal.tag_is_field(
    "V",
    "a",
    "type",
  )
}

test "a field that's absent, or deeper down, leaves room for an inner tag" {
  try_style(inner, holding([:others(:anything), :absent("type")]))
  try_style(inner, holding([:required("part", :record([:required("type", :text)]))]))
}

test "an inner tag needs an object" {
  shape = each(Shape.integer, Shape.list(:text), Shape.anything, Shape.nullable(:record([])))
  expect try_style(inner, [:holding("a", shape)]) fails Refusal.not_an_object("V", "a")
}

test "a field under an inner tag is found at the end of a long chain of variants" {
  style = Style { ..untagged, overrides: Map.of_pairs([("V", Tagging.inner("type"))]) }
  cases: List<Case> = [:holding("a", :named("Link0"))]
  expect try_style(style, cases, links_to(:record([
    :optional("type", :text),
  ]))) fails Refusal.tag_is_field("V", "a", "type")
  expect try_style(style, cases, links_to(:text)) fails Refusal.not_an_object("V", "a")
  try_style(style, cases, links_to(:record([:optional("kind", :text)])))
}

// Room for shared fields

test "a case's field can have a shared field's name only if they're in different objects" {
  own = each(Field.required("id", :text), :optional("id", :text), :optional("id", :text_in([])))
  expect try_event(each(inner, untagged), [own]) fails Refusal.shared_is_field(
    "Event",
    "paid",
    "id",
  )
  try_event(each(wrapper, type_and_data), [own])
}

test "unlisted fields clash with each shared field that isn't ruled absent" {
  others = Field.others(:text)
  expect try_event(untagged, [others]) fails Refusal.shared_is_field("Event", "paid", "id")
  expect try_event(untagged, [others, :absent("at")]) fails :shared_is_field("Event", "paid", "id")
  expect try_event(untagged, [others, :absent("id")]) fails :shared_is_field("Event", "paid", "at")
  try_event(untagged, [others, :absent("id"), :absent("at")])
}

test "a case needs an object if it's written among the shared fields" {
  note = Case.holding("note", each(Shape.text, :anything, :nullable(:record([]))))
  expect try_event(inner, more: [note]) fails Refusal.not_an_object("Event", "note")
  expect try_event(untagged, more: [note]) fails Refusal.shared_needs_object("Event", "note")
  try_event(each(wrapper, type_and_data), more: [note])
}

// The names of a variant that a case holds

test "an inner tag can't overwrite the tag of a variant that it holds" {
  cases: List<Case> = [:holding("a", :named("W"))]
  held: List<Definition> = [:variant("W", [:holding("type", :record([]))])]
  tagging = each(Tagging.wrapper, Tagging.inner("type"), Tagging.side_by_side("t", "type"))
  clashing = Style { ..inner, overrides: Map.of_pairs([("W", tagging)]) }
  expect try_style(clashing, cases, held) fails Refusal.tag_is_field("V", "a", "type")

  try_style(Style { ..inner, overrides: Map.of_pairs([("W", Tagging.inner("kind"))]) }, cases, held)
}

test "an inner tag can't overwrite itself by way of an untagged variant" {
  style = Style { ..inner, overrides: Map.of_pairs([("W", Tagging.untagged)]) }
  held: List<Definition> = [
    :variant("W", [:holding("back", :named("V")), :holding("end", :record([]))]),
  ]
  expect try_style(style, [:holding("a", :named("W"))], held) fails Refusal.tag_is_field(
    "V",
    "a",
    "type",
  )
}

test "a held wrapper's old tag is in the way of an inner tag or a shared field" {
  held = Definition.variant("W", [:holding("x", :text)])
  cases = [Case.holding("a", :named("W"))]
  style = Style { ..inner, overrides: Map.of_pairs([("W", Tagging.wrapper)]) }
  try_style(with_old_tags(style, "W", "x", ["id"]), cases, [held])
  expect try_style(with_old_tags(style, "W", "x", ["type"]), cases, [held]) fails Refusal(refusal)
    and refusal == Refusal.tag_is_field("V", "a", "type")

  sharer = Definition.variant_sharing("Sharer", id_and_at, cases)
  expect try_style(with_old_tags(style, "W", "x", ["id"]), [], [held, sharer]) fails Refusal(clash)
    and clash == Refusal.shared_is_field("Sharer", "a", "id")
}

fn with_tags(outer: Str, held: Str) -> Style {
  overrides: Map<Text, Tagging> =
    Map.of_pairs([("Message", Tagging.inner(outer)), ("Event", Tagging.inner(held))])
  Style { ..untagged, overrides }
}

test "a held variant's tag and shared fields clash with its holder's, even if it has no value" {
  cases: List<Case> = each([Case.bare("ping")], [], [Case.holding("void", :text_in([]))])
  schema = Schema.new(:named("Message"), [
    :variant_sharing(
      "Message",
      [:required("seq", :integer)],
      [:holding("event", :named(each("Event", "Link")))],
    ),
    :variant("Link", [:holding("next", :named("Event"))]),
    :variant_sharing("Event", id_and_at, cases),
  ])

  _ = Layout.new(schema, with_tags("kind", "type"))
  expect Layout.new(schema, with_tags("id", "type")) fails :tag_is_field("Message", "event", "id")
  expect Layout.new(schema, with_tags("kind", "seq")) fails :shared_is_field(
    "Message",
    "event",
    "seq",
  )
}

test "a variant can't hold itself in the object that has its shared fields" {
  others: List<Case> = each([], [Case.bare("end")])
  again = Definition.variant_sharing("W", id_and_at, [Case.holding("again", :named("W"))] + others)
  expect try_style(untagged, [], [again]) fails Refusal.shared_is_field("W", "again", "id")
  try_style(each(wrapper, type_and_data), [], [again])
}

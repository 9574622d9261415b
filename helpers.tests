// The styles, schemas and helpers that several files of tests use.
import json { Tree }
import ./variants { Case, Converter, Definition, Field, Schema, Shape, Style, check_style }

pub const wrapper = Style { tagging: :wrapper }
pub const inner = Style { tagging: :inner("type") }
pub const side_by_side = Style { tagging: :side_by_side("t", "c") }
pub const type_and_data = Style { tagging: :side_by_side("type", "data") }
pub const untagged = Style { tagging: :untagged }

pub fn text_or_bare() -> Schema {
  Schema.new(:named("V"), [:variant("V", [:holding("a", :text), :bare("b")])])
}

pub fn drawings() -> Schema {
  Schema.new(:list(:named("Figure")), [
    :variant("Figure", [
      :holding("circle", :record([:required("radius", :number), :optional("note", :anything)])),
      :holding("line", :record([:required("to", :tuple([:integer, :integer]))])),
      :holding("group", :record([:required("parts", :record([:others(:named("Figure"))]))])),
      :bare("blank"),
    ]),
  ])
}

pub const id_and_at: List<Field> = [:required("id", :text), :optional("at", :integer)]

// A variant whose cases share an `id` and an optional `at`. It's a `paid` with an `amount`, or a
// bare `ping`. A test can give it more shared fields, more fields for `paid` and more cases.
pub fn event(
  shared: List<Field> = [],
  paid: List<Field> = [],
  cases: List<Case> = [],
) -> Definition {
  payment = Case.holding("paid", :record([Field.required("amount", :number)] + paid))
  :variant_sharing("Event", id_and_at + shared, [payment, Case.bare("ping")] + cases)
}

pub fn event_log() -> Schema {
  Schema.new(:list(:named("Event")), [event(paid: [:optional("note", :text)])])
}

pub fn status(shared: List<Field> = []) -> Definition {
  :variant_sharing("Status", shared, [
    :holding("cancelled", :record([:required("reason", :text)])),
    :bare("open"),
  ])
}

// Untagged variants, from Link0 on, that each hold the next, and the last of which holds `end`.
// Each is defined before the one that it holds, so the grammar takes a round for each.
pub fn links_to(end: Shape) -> List<Definition> {
  List.filled_by(100, index => Definition.variant("Link{index}", [
    :holding("next", if index < 99 { :named("Link{index + 1}") } else { end }),
  ]))
}

pub fn with_old_tags(take style: Style, variant: Str, case: Str, tags: List<Text>) -> Style {
  style.old_tags[(variant, case)] = tags
  style
}

// The style, with old tags for both of Status's cases.
pub fn respelled(style: Style, for_open: List<Text> = ["new"]) -> Style {
  partly = with_old_tags(style, "Status", "cancelled", ["canceled", "void"])
  with_old_tags(partly, "Status", "open", for_open)
}

// Tries a style on a variant V with these cases.
pub fn try_style(style: Style, cases: List<Case>, others: List<Definition> = []) {
  check_style(Schema.new(:named("V"), [Definition.variant("V", cases)] + others), style)
}

// Tries a style on a list of nullable Events, with more fields for `paid` and more cases.
pub fn try_event(style: Style, fields: List<Field> = [], more: List<Case> = []) {
  check_style(
    Schema.new(:list(:nullable(:named("Event"))), [event(paid: fields, cases: more)]),
    style,
  )
}

// Returns the words that a document is rejected with.
pub fn complaint(schema: Schema, source: Style, document: Str) -> Text {
  _ = Converter.new(schema, source, wrapper).convert(document) catch e { return "{e}" }
  "none"
}

pub fn tree(text: Str) -> Tree { Tree.read_json(text) else panic("a test's JSON is valid") }

// The work that several of the scripts in test/ time.
import variants { Case, Converter, Definition, Field }

// Converts a document and back, and panics if it has changed.
pub fn round_trip(title: Str, converter: Converter, document: Str) {
  if converter.reversed().convert(converter.convert(document)) != document {
    panic("{title} changed")
  }
}

// The kinds of node in a tree, as records K0, K1 and so on, and variants G0, G1 and so on that each
// allow 50 of those kinds.
pub fn node_kinds(
  kinds: Size,
  groups: Size,
  fields_of: fn(Size) -> List<Field>,
) -> List<Definition> {
  records = List.filled_by(kinds, k => Definition.record("K{k}", fields_of(k)))
  records + List.filled_by(groups, g => Definition.variant("G{g}", List.filled_by(50, i => {
    name = "K{(5 * g + i) % kinds}"
    Case.holding(name, :named(name))
  })))
}

// Rewrites JSON documents from one way of tagging variants to another, and refuses any style in
// which two cases could be confused.
//
//     schema = Schema.new(:named("Pet"), [:variant("Pet", [:holding("cat", :text), :bare("fish")])])
//     converter = Converter.new(schema, Style { tagging: :wrapper }, Style { tagging: :untagged })
//     converter.convert(`{"cat":"Tom"}`)  // "Tom"

pub module

import json { Tree }
import ./choose { Findings }
import ./limits { Limits, max_levels }
import ./locate { find_lone_surrogate, with_repeated_key }
import ./meaning { Meaning, Notation, current_is_read, meaning_is_unique }
import ./rejection { Fault }
import ./rewrite { Rewriter }
import ./schema as schemas
import ./style as styles { Layout }
import ./tagging

pub type Schema = schemas.Schema
pub type Shape = schemas.Shape
pub type Field = schemas.Field
pub type Case = schemas.Case
pub type Definition = schemas.Definition
pub type SchemaError = schemas.SchemaError
pub type Style = styles.Style
pub type Tagging = tagging.Tagging
pub type Refusal = styles.Refusal
pub type Mismatch = rejection.Mismatch
pub type Depth = limits.Depth

// The `max_depth` that suits JavaScript, Wasm and a host's thread of 2 MiB.
pub const small_stack_depth: Depth = limits.small_stack_depth

// Says which of a converter's two styles was refused, and why.
pub type Refused = source(Refusal) | target(Refusal)

Refused is Shown {
  fn text(self) -> Text {
    match self {
      :source(refusal) => "the source style is refused: {refusal}"
      :target(refusal) => "the target style is refused: {refusal}"
    }
  }
}

// Fails if the style would overwrite a field, or let two cases be confused.
pub fn check_style(schema: Schema, style: Style) fails Refusal {
  spec notation = Notation { schema, style }

  claim if succeeds {
    notation.tells_cases_apart() and notation.has_room_for_tags() and notation.has_room_for_shared()
  }

  claim if fails refusal { refusal.is_borne_out(notation) }

  _ = Layout.new(schema, style)
}

pub type Converter { schema: Schema, source: Layout, target: Layout, limits: Limits }
  claim @source.is_for(@schema) and @target.is_for(@schema)

// Checks both styles, once for all the documents that will be converted. The default depth needs a
// native program's stack, so anywhere else, pass `max_depth: small_stack_depth`.
pub fn Converter.new(
  schema: Schema,
  source: Style,
  target: Style,
  max_depth: Depth = max_levels,
) -> Converter fails Refused {
  claim if succeeds {
    identical(result.source.notation, Notation { schema, style: source })
      and identical(result.target.notation, Notation { schema, style: target })
      and result.limits == Limits { levels: max_depth, shapes: min(max_depth, 4096) }
  }

  claim if fails :source(refusal) { refusal.is_borne_out(Notation { schema, style: source }) }
  claim if fails :target(refusal) { refusal.is_borne_out(Notation { schema, style: target }) }

  source_layout = Layout.new(schema, source) catch refusal { fail Refused.source(refusal) }
  target_layout = Layout.new(schema, target) catch refusal { fail Refused.target(refusal) }
  Converter { schema, source: source_layout, target: target_layout, limits: Limits.new(max_depth) }
}

// Returns the converter that goes the other way.
pub fn Converter.reversed(self) -> Converter {
  claim identical(result.source, @target) and identical(result.target, @source)
  claim result.limits == @limits

  Converter { schema: @schema, source: @target, target: @source, limits: @limits }
}

// Converts JSON text, and returns it with no whitespace.
pub fn Converter.convert(self, document: [u8]) -> Text fails json.Error | Mismatch {
  tree = json.parse_with(document, json.Options { max_depth: @limits.levels }).tree() catch error {
    fail if error.cause is :duplicate_name { with_repeated_key(error, document) } else { error }
  }

  // The parser would replace it with U+FFFD, and so change the document's contents.
  if json.has_lone_surrogate(document) {
    offset = find_lone_surrogate(document) else panic("the json package found one")
    fail Mismatch { reason: "has half a surrogate pair, at byte {offset}" }
  }

  @convert_tree(tree).json()
}

// Converts JSON that's already parsed.
pub fn Converter.convert_tree(self, take document: Tree) -> Tree fails Mismatch {
  claim if succeeds { @translates(old document, result) }
  claim if succeeds {
    @limits.are_met_by(old document) and @limits.are_met_by(result)
  }

  // Only a limit can stop a document that fits the schema.
  claim if fails mismatch {
    not @source.notation.is_valid(@schema.root, old document)
      or not @limits.are_met_by(old document)
      or (any converted: Tree {
        @translates(old document, converted) and not @limits.are_met_by(converted)
      })
      or mismatch == @limits.too_nested()
  }

  @limits.check(document)
  rewriter = Rewriter.new(@schema, @source, @target)
  rewriter.rewrite(@schema.root, edit document, Findings.new(), @limits.shapes) catch e {
    match e {
      Fault(fault) => fail fault.mismatch()
      TooDeep(_) => fail @limits.too_nested()
    }
  }

  // Tags add bytes and levels, and what can't be read couldn't be converted back.
  @limits.check(document)
  document
}

// One meaning is written as `before` in the source style, and as `after` in the target, with no
// old tags.
spec fn Converter.translates(self, before: Tree, after: Tree) -> Bool {
  any meaning: Meaning {
    @source.notation.spells(@schema.root, meaning, before)
      and @target.notation.current().spells(@schema.root, meaning, after)
  }
}

// A document that's converted there and back has a meaning, and has just the one that it had.
pub proof fn round_trip_keeps_meaning(converter: Converter, document: Tree) {
  spec source = converter.source.notation
  spec root = converter.schema.root

  claim if converter.convert_tree(document) returns there
      and converter.reversed().convert_tree(there) returns back {
    source.is_valid(root, document) and every meaning: Meaning {
      source.spells(root, meaning, document) == source.spells(root, meaning, back)
    }
  }

  no_document_has_two_meanings(converter)
  no_document_has_two_meanings(converter.reversed())
  written_documents_are_read(converter.source.notation, root)
}

proof fn written_documents_are_read(notation: Notation, root: Size) {
  claim every document: Tree {
    every meaning: Meaning {
      if notation.current().spells(root, meaning, document) {
        notation.spells(root, meaning, document)
      }
    }
  } by {
    current_is_read(notation, root, meaning, document)
  }
}

pub proof fn no_document_has_two_meanings(converter: Converter) {
  spec source = converter.source.notation
  spec root = converter.schema.root

  claim every document: Tree {
    every a: Meaning {
      every b: Meaning {
        if source.spells(root, a, document) and source.spells(root, b, document) { a == b }
      }
    }
  } by {
    meaning_is_unique(source, root, a, b, document)
  }
}

// How large and how deep a document may be.
//
// Depth is limited so that a document can't use up the stack. It's counted in two ways, since two
// kinds of code recurse, and neither count bounds the other:
// - Levels are the arrays and objects of the JSON. Parsing, printing and choosing an untagged case
//   go down once for each. An `:anything` is one shape, however many levels it has.
// - Shapes are the schema's, and the walk in rewrite.stet goes down once for each. Untagged
//   variants that hold each other are one level, however many shapes they have.
//
// What's converted has to be able to come back. So bytes and levels, which tags add to, are limited
// in both styles. Shapes come to the same in every style.
import json { Tree }
import ./rejection { Mismatch }

// The most levels that the json package reads.
pub const max_levels = 10_000

// As many shapes as the walk can go through on a native program's stack.
const max_shapes = 4096

// A limit on how deep a document goes, both in levels of JSON and in shapes.
pub type Depth = Int where 0 <= it <= max_levels

// The limit that suits JavaScript, Wasm and a host's thread of 2 MiB.
pub const small_stack_depth: Depth = 256

internal data Limits { levels: Depth, shapes: Size }

// A caller's `max_depth` lowers both counts.
internal fn Limits.new(max_depth: Depth) -> Limits {
  Limits { levels: max_depth, shapes: min(max_depth, max_shapes) }
}

// Fails if a document has too many bytes or levels. Only the walk can count its shapes.
internal fn Limits.check(self, document: Tree) fails Mismatch {
  claim succeeds == @are_met_by(document)

  // `is_within` may recurse through 10,000 levels, however few it's asked about.
  is_safe_to_measure = @levels == max_levels or is_shallow(document, @levels)
  if not (is_safe_to_measure and document.is_within(json.max_size, @levels)) { fail @too_large() }
}

// Whether a value has at most this many levels. It looks no deeper than that.
// allow(deep-input): the caller chooses as many levels as its stack can hold
fn is_shallow(value: Tree, levels: Size) -> Bool {
  claim result == not is_deeper_than(value, levels)

  match value {
    :list(items) => levels > 0 and items.all(item => is_shallow(item, levels - 1))
    :object(fields) => levels > 0 and fields.values.all(member => is_shallow(member, levels - 1))
    else => true
  }
}

fn Limits.too_large(self) -> Mismatch {
  Mismatch { reason: "must be under 1 GiB and at most {@levels} levels deep, in both styles" }
}

internal fn Limits.too_nested(self) -> Mismatch {
  Mismatch { reason: "has shapes nested over {@shapes} deep" }
}

// It's under 1 GiB, and has no more levels than the caller allows, which is at most 10,000.
internal spec fn Limits.are_met_by(self, document: Tree) -> Bool {
  (@levels == 10_000 or not is_deeper_than(document, @levels))
    and document.is_within((1 << 30) - 1, @levels)
}

// This is kept apart from `is_shallow`, which it checks.
spec fn is_deeper_than(value: Tree, levels: Int) -> Bool {
  decreases value.weight()

  match value {
    :list(items) => levels <= 0 or any item in items { is_deeper_than(item, levels - 1) }
    :object(fields) => levels <= 0
      or any member in fields.values { is_deeper_than(member, levels - 1) }
    else => false
  }
}

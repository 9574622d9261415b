// Walks a document by its schema, and moves each variant in it from one layout to another.
import json { Tree }
import ./choose { choose }
import ./grammar { Array, Form, Grammar, Object, Rule, anything, nothing }
import ./schema { Schema }
import ./style { Layout, StyledVariant }

// How deeply shapes may nest in a document, which keeps the walk within the stack. It counts shapes
// and not levels of JSON, so that it comes to the same in every style.
pub const max_nesting = 4096

// Where and why a document doesn't fit its schema. `path` is a JSON Pointer, such as /shapes/0.
pub data Mismatch { path: Text = "", reason: Text }

Mismatch is Shown {
  fn text(self) -> Text {
    "{if @path.is_empty() { "the document" } else { json.quote(@path) }} {@reason}"
  }
}

internal data Rewriter { schema: read Schema, source: read Layout, target: read Layout }

// Leaves the value partly rewritten if it fails.
// allow(deep-input): this many levels fit on a program's stack, and the tests go that deep
internal fn Rewriter.rewrite(self, rule: Rule, edit value: Tree) fails Mismatch | TooDeep {
  max_depth max_nesting

  if rule == anything { return }
  match @schema.nodes[rule] {
    :plain(forms) => if not forms.any(form => form.admits(value)) { fail none_of(forms) }
    :array(array) => @rewrite_items(array, edit value)
    :object(object) => @rewrite_members(object, edit value)
    :nullable(inner) => if value is not :null { @rewrite(inner, edit value) }
    :variant(_) => value = @rewrite_variant(rule, replace(edit value, :null))
  }
}

fn Rewriter.rewrite_items(self, array: Array, edit value: Tree) {
  :list(items) = edit value else fail Mismatch { reason: "must be an array" }
  if items.size < array.leading.size {
    fail Mismatch { reason: "must have {array.leading.size.with_noun("item", "items")}" }
  }

  for index in 0..items.size {
    @rewrite(array.item(index), edit items[index]) catch Mismatch(e) { fail e.inside("{index}") }
  }
}

// allow(deep-input): `rewrite` limits the depth
fn Rewriter.rewrite_members(self, object: Object, edit value: Tree) {
  if value is :object(_)
      and object.required.first_where(name => value.get(name) is none) is some(name) {
    fail Mismatch { reason: "must have the field {json.quote(name)}" }
  }

  :object(members) = edit value else fail Mismatch { reason: "must be an object" }
  members.edit_each((name, edit member) => {
    @rewrite(object.member(name), edit member) catch Mismatch(e) { fail e.inside(name) }
  })
}

fn Rewriter.rewrite_variant(self, rule: Rule, take value: Tree) -> Tree {
  source = @source.variants[rule]
  var (position, contents) = read_case(@source.grammar, source, value)
  case = source.cases[position]
  if case.contents is some(contents_rule) {
    edit held = contents
      else fail Mismatch { reason: "must have contents for {source.name}.{case.name}" }
    @rewrite(contents_rule, edit held) catch Mismatch(e) {
      fail if source.tagging.contents_field(case.tag) is some(field) { e.inside(field) } else { e }
    }
  } else {
    if not source.tagging.is_blank(contents) {
      fail Mismatch { reason: "must have no contents for {source.name}.{case.name}" }
    }

    contents = none
  }

  target = @target.variants[rule]
  target.tagging.attach(target.cases[position].tag, contents)
}

// Returns the position of the value's case, and the value without its tag.
fn read_case(grammar: Grammar, variant: StyledVariant, take value: Tree) -> (Size, Tree?) {
  if variant.tagging is :untagged {
    rules = variant.cases.map(case => case.untagged_rule())

    // A case with no forms may lead straight back to its variant, and the walk would go in circles.
    if choose(grammar, rules, value) is some(chosen)
        and not grammar.rules[rules[chosen]].is_empty() {
      return (chosen, value)
    }

    fail Mismatch { reason: "fits no case of {variant.name}" }
  }

  detached = variant.tagging.detach(value)
    else fail Mismatch { reason: "must be {variant.tagging.description()}, for {variant.name}" }

  position = variant.positions.get(detached.tag) else fail Mismatch {
    reason: "has the tag {json.quote(detached.tag)}, which isn't a case of {variant.name}",
  }

  (position, take detached.contents)
}

fn Mismatch.inside(self, step: Str) -> Mismatch {
  Mismatch { path: "/{step.replace("~", "~0").replace("/", "~1")}{@path}", reason: @reason }
}

fn none_of(forms: [Form]) -> Mismatch {
  if forms.is_empty() { return Mismatch { reason: "isn't allowed" } }
  Mismatch { reason: "must be {forms.map(form => form.description()).join(" or ")}" }
}

// Says where and why a document doesn't fit its schema. The walk in rewrite.stet finds the fault,
// and this puts it into words.
import json { Tree }
import ./grammar { Form }
import ./style { StyledCase, StyledVariant }
import ./tagging { Tagging }

// Where and why a document doesn't fit its schema. `path` is a JSON Pointer, such as /shapes/0.
pub data Mismatch { path: Text = "", reason: Text }

Mismatch is Shown {
  fn text(self) -> Text {
    "{if @path.is_empty() { "the document" } else { json.quote(@path) }} {@reason}"
  }
}

// A mismatch on its way out of the walk. Each level adds a step, so the innermost is first.
internal type Fault { reason: Text, steps: List<Text> = [], has_assumption: Bool = false }

internal fn Fault.mismatch(self) -> Mismatch {
  steps = @steps.reversed().map(step => "/{step.replace("~", "~0").replace("/", "~1")}")
  Mismatch { path: steps.join(""), reason: @reason }
}

internal fn Fault.inside(take self, step: Str) -> Fault {
  @steps.push(step)
  self
}

// An invalid value with no tag may have been meant as another case, and then the field that we
// blame may be right. So the reason says which case we took it for, unless it has a nearer one.
internal fn Fault.in_case(take self, variant: StyledVariant, case: StyledCase) -> Fault {
  if variant.tagging is :untagged and not @has_assumption {
    @reason += ", assuming that the untagged value is {variant.name}.{case.name}"
    @has_assumption = true
  }

  self
}

// The faults of plain values, arrays and records.

internal fn none_of(forms: [Form]) -> Fault {
  if forms.is_empty() { return Fault { reason: "isn't allowed" } }
  Fault { reason: "must be {forms.map(form => describe_form(form)).join(" or ")}" }
}

internal fn not_an_array() -> Fault { Fault { reason: "must be an array" } }

internal fn too_few_items(count: Size) -> Fault {
  Fault { reason: "must have {count.with_noun("item", "items")}" }
}

internal fn not_an_object() -> Fault { Fault { reason: "must be an object" } }

internal fn missing_field(name: Str) -> Fault {
  Fault { reason: "must have the field {json.quote(name)}" }
}

fn describe_form(form: Form) -> Text {
  match form {
    :null => "null"
    :bool(value) => "{value}"
    :integer => "an integer"
    :number => "a number"
    :text => "a string"
    :exact_text(text) => json.quote(text)
    :text_in(texts) => texts.map(text => json.quote(text)).join(" or ")
    :array(_) => "an array"
    :object(_) => "an object"
  }
}

// The faults of a variant's value.

internal fn no_object_to_share(variant: StyledVariant) -> Fault {
  Fault { reason: "must be an object, for {variant.name}" }
}

internal fn no_case_fits(variant: StyledVariant) -> Fault {
  Fault { reason: "fits no case of {variant.name}" }
}

// `rest` is what was left of the value when its tag couldn't be detached.
internal fn not_tagged(variant: StyledVariant, rest: Tree) -> Fault {
  expected = describe_tagging(variant.tagging, variant.is_sharing())
  Fault { reason: "must be {expected}, for {variant.name}" }.naming(stray_field(variant, rest))
}

internal fn unknown_tag(variant: StyledVariant, tag: Str) -> Fault {
  Fault { reason: "has the tag {json.quote(tag)}, which isn't a case of {variant.name}" }
}

internal fn missing_contents(variant: StyledVariant, case: StyledCase) -> Fault {
  Fault { reason: "must have contents for {variant.name}.{case.name}" }
}

internal fn not_bare(variant: StyledVariant, case: StyledCase, contents: Tree?) -> Fault {
  var fault = Fault { reason: "must have no contents for {variant.name}.{case.name}" }
  if variant.tagging.adds_to_contents(variant.is_sharing()) and contents is some(:object(fields)) {
    fault = fault.naming(fields.names.first())
  }

  fault.in_case(variant, case)
}

fn describe_tagging(tagging: Tagging, is_sharing: Bool) -> Text {
  aside = if is_sharing { ", apart from shared fields" } else { "" }
  match tagging {
    :wrapper if is_sharing => "an object with a tag as its only field{aside}"
    :wrapper => "a tag, or an object with a tag as its only field"
    :inner(name) => "an object with a tag in {json.quote(name)}"
    :side_by_side(name, content) => "an object with a tag in {json.quote(name)} and no other field but {json.quote(content)}{aside}"
    :untagged => "a value with no tag"
  }
}

// Returns a field that a wrapper or side-by-side contents leave no room for. If all of a wrapper's
// fields are tags, that's the second.
fn stray_field(variant: StyledVariant, value: Tree) -> Text? {
  :object(fields) = value else return none
  match variant.tagging {
    :wrapper if fields.names.size > 1 =>
      fields.names.first_where(name => not variant.positions.has(name)) else fields.names[1]
    :side_by_side(tag, content) => fields.names.first_where(name => name != tag and name != content)
    else => none
  }
}

fn Fault.naming(take self, stray: Text?) -> Fault {
  if stray is some(name) { @reason += ", but has the field {json.quote(name)}" }
  self
}

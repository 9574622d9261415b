// Describes sets of JSON values, with no variants or tags left in the description. A rule is a
// choice of forms, and a form gives the rule for each item or member of a value.
import json { Tree }

// A position in a Grammar's rules.
pub type Rule = Size

// Every grammar begins with these rules.
pub const anything: Rule = 0
pub const nothing: Rule = 1
pub const only_null: Rule = 2
pub const empty_object: Rule = 3

pub type Form =
  | null
  | bool(Bool)
  | integer
  | number
  | text
  | exact_text(Text)  // A tag, which is quicker to compare than to look up.
  | text_in(Set<Text>)
  | array(Array)
  | object(Object)

// An array has an item for each of the `leading` rules, and then any number that fit `rest`.
pub data Array { leading: List<Rule> = [], rest: Rule = nothing }

// `others` is the rule for a member whose name isn't in `fields`.
pub data Object {
  fields: Map<Text, Rule> = Map(),
  required: List<Text> = [],
  others: Rule = nothing,
}

// `marks` says which fields to look at first, and has no bearing on what fits a rule.
pub data Grammar { rules: List<List<Form>>, marks: Marks = Map() }

// A mark is a field that some form limits to fixed strings. For each one's name, this has how many
// different rules do that, which is about how many forms it can tell apart.
pub type Marks = Map<Text, Size>

// A value is tried against each of a rule's forms, so one with more isn't quick to look at.
const max_forms_in_mark = 64

pub fn marks_of(rules: [List<Form>]) -> Marks {
  is_fixed = rules.map(forms => {
    forms.size <= max_forms_in_mark and forms.any(form => form is :exact_text(_) | :text_in(_))
  })

  var marks = Marks(), seen = Set<(Text, Rule)>()
  for forms in rules {
    for form in forms {
      :object(object) = form else continue
      for name, rule in object.fields {
        if is_fixed[rule] and seen.add((name, rule)) { marks.get_or_insert(name, 0) += 1 }
      }
    }
  }

  marks
}

pub fn Array.item(self, index: Size) -> Rule { @leading.get(index) else @rest }

pub fn Object.member(self, name: Str) -> Rule { @fields.get(name) else @others }

pub fn Object.rules_out(self, name: Str) -> Bool {
  @member(name) == nothing and not @required.has(name)
}

// Whether a value has this form, leaving aside what its items or members are.
pub fn Form.admits(self, value: Tree) -> Bool {
  match self {
    :null => value is :null
    :bool(expected) => value is :bool(actual) and actual == expected
    :integer => value is :number(number) and is_integer(number.source)
    :number => value is :number(_)
    :text => value is :text(_)
    :exact_text(expected) => value is :text(actual) and actual == expected
    :text_in(texts) => value is :text(text) and texts.has(text)
    :array(array) => value is :list(items) and items.size >= array.leading.size
    :object(object) =>
      value is :object(_) and object.required.all(name => value.get(name) is not none)
  }
}

fn is_integer(number: Str) -> Bool { number.bytes.all(byte => byte is '0'..='9' | '-') }

// What it means for a value to fit a rule. The claims about overlaps are in these terms.
pub spec fn Grammar.fits(self, rule: Rule, value: Tree) -> Bool {
  decreases (value.weight(), 1)

  rule < @rules.size and any form in @rules[rule] { @has_form(form, value) }
}

pub spec fn Grammar.has_form(self, form: Form, value: Tree) -> Bool {
  decreases (value.weight(), 0)

  match form {
    :null => value is :null
    :bool(expected) => value is :bool(actual) and actual == expected
    :integer => value is :number(number)
      and every byte in number.source.bytes { byte is '0'..='9' | '-' }
    :number => value is :number(_)
    :text => value is :text(_)
    :exact_text(expected) => value is :text(actual) and actual == expected
    :text_in(texts) => value is :text(text) and texts.has(text)
    :array(array) => value is :list(items)
      and items.size >= array.leading.size
      and every index, item in items { @fits(array.item(index), item) }
    :object(object) => value is :object(fields)
      and (every name in object.required { value.member_named(name) is not none })
      and every index, name in fields.names { @fits(object.member(name), fields.values[index]) }
  }
}

pub spec fn Array.refers_below(self, count: Int) -> Bool {
  @rest < count and every rule in @leading { rule < count }
}

pub spec fn Object.refers_below(self, count: Int) -> Bool {
  @others < count and every _, rule in @fields { rule < count }
}

// Says what documents hold, whichever way their variants are tagged.
part proofs/schema

import json
import ./grammar { Array, Form, Object, Rule, anything, empty_object, nothing, only_null }

pub type Shape =
  | anything  // Any JSON, which is passed on as it is.
  | null
  | bool
  | exact_bool(Bool)
  | integer  // A number of any size that's written with no fraction or exponent.
  | number
  | text
  | text_in(List<Text>)  // One of these strings.
  | list(Shape)
  | tuple(List<Shape>)
  | record(List<Field>)
  | nullable(Shape)
  | named(Text)  // One of the schema's definitions.

// A record has only the fields that it lists, unless one of them is `:others`.
pub type Field =
  | required(Text, Shape)
  | optional(Text, Shape)
  | others(Shape)  // Any number of fields with names that aren't listed.
  | absent(Text)   // A name that `:others` doesn't cover.

pub type Case = bare(Text) | holding(Text, Shape)

pub type Definition =
  | variant(Text, List<Case>)
  | variant_sharing(Text, List<Field>, List<Case>)  // The fields belong to all of its cases.
  | record(Text, List<Field>)

pub type SchemaError =
  | undefined(Text)
  | repeated_definition(Text)
  | repeated_case(variant: Text, case: Text)
  | repeated_field(Text)
  | repeated_others
  | shared_others(variant: Text)
  | shared_absent(variant: Text, field: Text)

SchemaError is Shown {
  fn text(self) -> Text {
    match self {
      :undefined(name) => "{json.quote(name)} isn't defined"
      :repeated_definition(name) => "{json.quote(name)} is defined twice"
      :repeated_case(variant, case) => "{variant} has two cases named {json.quote(case)}"
      :repeated_field(name) => "a record has two fields named {json.quote(name)}"
      :repeated_others => "a record gives the shape of its other fields twice"
      :shared_others(variant) => "{variant} can't share fields that it doesn't list"
      :shared_absent(variant, field) =>
        "{variant} can't rule {json.quote(field)} absent among its shared fields"
    }
  }
}

// A shape whose names have been resolved. It refers to other nodes by their positions, which are
// also their rules in each style's grammar.
internal type Node =
  | plain(List<Form>)  // There's nothing inside it to check or to convert.
  | array(Array)
  | object(Object)
  | nullable(Rule)
  | variant(Variant)

// Each case has the rule for its contents, or none if it's bare.
internal data Variant { name: Text, shared: Shared?, cases: Map<Text, Rule?> }

// A variant's shared fields. Taken by themselves, they're a record that has this rule.
internal data Shared { rule: Rule, names: Set<Text> }

pub type Schema { internal readonly nodes: List<Node>, internal readonly root: Rule }
  claim are_well_formed(@nodes) and @root < @nodes.size

// `root` is the shape of a whole document. Definitions may refer to each other in any order.
pub fn Schema.new(root: Shape, definitions: [Definition]) -> Schema fails SchemaError {
  var builder = Builder.new()
  var rules = List<Rule>()
  for definition in definitions {
    invariant every rule in rules { empty_object < rule < builder.nodes.size }
    invariant every j in 0..rules.size {
      every i in 0..j { rules[i] < rules[j] }
    }

    rules.push(builder.declare(definition.title()))
  }

  for index, definition in definitions {
    // Only placeholders are replaced, so the records of shared fields stay as they are.
    invariant every rule in rules[index..] { builder.nodes.get(rule) is some(:plain(_)) }

    node = match definition {
      :variant(name, cases) => Node.variant(builder.variant(name, [], cases))
      :variant_sharing(name, shared, cases) => Node.variant(builder.variant(name, shared, cases))
      :record(_, fields) => Node.object(builder.object(fields))
    }

    builder.nodes[rules[index]] = node
  }

  root_rule = builder.rule_for(root)
  Schema { nodes: take builder.nodes, root: root_rule }
}

internal fn Schema.record_of(self, shared: Shared) -> read Object {
  :object(record) = @nodes[shared.rule] else panic("shared fields are a record")
  record
}

fn Definition.title(self) -> Str {
  match self {
    :variant(name, _) | :variant_sharing(name, _, _) | :record(name, _) => name
  }
}

// Equal shapes get one rule, so that there are fewer pairs of rules to compare.
type Builder { nodes: List<Node>, rules: Map<Shape, Rule> }
  claim are_well_formed(@nodes)
  claim every _, rule in @rules { rule < @nodes.size }
  claim every method { @nodes.size >= old @nodes.size }
  claim every method {
    every rule, node in old @nodes { identical(@nodes.get(rule), some(node)) }
  }

fn Builder.new() -> Builder {
  var nodes = List.filled(4, Node.plain([]))
  nodes[only_null] = :plain([:null])
  nodes[empty_object] = :object(Object {})
  nodes[anything] = :plain([
    :null,
    :bool(false),
    :bool(true),
    :number,
    :text,
    :array(Array { rest: anything }),
    :object(Object { others: anything }),
  ])

  Builder { nodes, rules: Map() }
}

// Reserves a rule for a definition, so that shapes can refer to it before it's built.
fn Builder.declare(edit self, name: Str) -> Rule {
  claim if succeeds {
    empty_object < result and old @nodes.size == result and @nodes.get(result) is some(:plain(_))
  }

  if @rules.has(:named(name)) { fail SchemaError.repeated_definition(name) }
  @add(:named(name), :plain([]))
}

fn Builder.add(edit self, shape: Shape, take node: Node) -> Rule {
  proved require node.is_well_formed(@nodes.size) and node is not :variant(_)
  claim empty_object < result < @nodes.size and result == old @nodes.size
  claim identical(@nodes[result], old node)

  rule = @nodes.size
  @nodes.push(node)
  @rules[shape] = rule
  rule
}

fn Builder.rule_for(edit self, shape: Shape) -> Rule {
  claim if succeeds { result < @nodes.size }

  if @rules.get(shape) is some(rule) { return rule }

  node: Node = match shape {
    :anything => return anything
    :null => return only_null
    :bool => :plain([:bool(false), :bool(true)])
    :exact_bool(value) => :plain([:bool(value)])
    :integer => :plain([:integer])
    :number => :plain([:number])
    :text => :plain([:text])
    :text_in(texts) => :plain(if texts.is_empty() { [] } else { [:text_in(Set.of(texts))] })
    :list(item) => :array(Array { rest: @rule_for(item) })
    :tuple(items) => :array(Array { leading: items.map(item => @rule_for(item)) })
    :record(fields) => :object(@object(fields))
    :nullable(inner) => :nullable(@rule_for(inner))
    :named(name) => fail SchemaError.undefined(name)
  }

  @add(shape, node)
}

fn Builder.object(edit self, fields: [Field]) -> Object {
  claim if succeeds { result.refers_below(@nodes.size) }
  claim if succeeds {
    every name in result.required { result.fields.has(name) }
  }

  claim if succeeds {
    result.others == nothing or fields.any(field => field is :others(_))
  }

  if fields.count(field => field is :others(_)) > 1 { fail SchemaError.repeated_others }

  var object = Object {}
  for field in fields {
    (name, rule) = match field {
      :required(name, shape) | :optional(name, shape) => (name, @rule_for(shape))
      :absent(name) => (name, nothing)
      :others(shape) => {
        object.others = @rule_for(shape)
        continue
      }
    }

    if object.fields.has(name) { fail SchemaError.repeated_field(name) }
    object.fields[name] = rule
    if field is :required(_, _) { object.required.push(name) }
  }

  object
}

fn Builder.variant(edit self, variant: Str, fields: [Field], cases: [Case]) -> Variant {
  claim if succeeds { result.refers_below(@nodes.size) }
  claim if succeeds and result.shared is some(shared) { shared.is_in(@nodes) }

  shared = @shared(variant, fields)
  var rules = Map<Text, Rule?>()
  for case in cases {
    (name, contents): (Str, Rule?) = match case {
      :bare(name) => (name, none)
      :holding(name, shape) => (name, @rule_for(shape))
    }

    if rules.has(name) { fail SchemaError.repeated_case(variant, name) }
    rules[name] = contents
  }

  Variant { name: variant, shared, cases: rules }
}

fn Builder.shared(edit self, variant: Str, fields: [Field]) -> Shared? {
  claim if succeeds and result is some(shared) { shared.is_in(@nodes) }

  if fields.is_empty() { return none }
  for field in fields {
    if field is :others(_) { fail SchemaError.shared_others(variant) }
    if field is :absent(name) { fail SchemaError.shared_absent(variant, name) }
  }

  record = @object(fields)
  names = Set.of(record.fields.keys())
  Shared { rule: @add(:record(fields), :object(record)), names }
}

// Works out the grammar that a schema's documents have in a style.
import ./grammar { Form, Grammar, Object, Rule, only_null }
import ./schema { Schema }
import ./style { Refusal, StyledCase, StyledVariant }

// A node can take its forms from others, even in a cycle, so this repeats until none gains a form.
// A cycle can't keep adding inner tags, since the second of them would be refused.
internal fn grammar_of(schema: Schema, variants: Map<Rule, StyledVariant>) -> Grammar {
  builder = Builder.new(schema, variants)
  var rules = List.filled(schema.nodes.size, List<Form>())
  loop {
    var has_grown = false
    for rule in 0..schema.nodes.size {
      forms = builder.forms_of(rules, rule)
      if adds_to(forms, rules[rule]) {
        rules[rule] = forms
        has_grown = true
      }
    }

    if not has_grown { return builder.finish(rules) }
  }
}

// Whether any of the forms is new. The first two tests are quick, and nearly always settle it.
fn adds_to(forms: [Form], known: [Form]) -> Bool {
  forms.size > known.size or (forms != known and forms.any(form => not known.has(form)))
}

// A grammar has the rules of its schema's nodes, followed by a rule for each of `tags`.
type Builder {
  schema: read Schema,
  variants: read Map<Rule, StyledVariant>,
  tags: List<Text>,
  tag_rules: Map<Text, Rule>,
}

fn Builder.new(schema: Schema, variants: Map<Rule, StyledVariant>) -> Builder {
  var builder = Builder { schema, variants, tags: [], tag_rules: Map() }
  for _, variant in variants {
    if variant.tagging is :wrapper | :untagged { continue }
    for case in variant.cases { builder.add_tag(case.tag) }
  }

  builder
}

fn Builder.add_tag(edit self, tag: Str) {
  if @tag_rules.has(tag) { return }
  @tag_rules[tag] = @schema.nodes.size + @tags.size
  @tags.push(tag)
}

fn Builder.finish(self, take rules: List<List<Form>>) -> Grammar {
  for tag in @tags { rules.push([:exact_text(tag)]) }
  Grammar { rules }
}

// Returns a node's forms, given the `rules` that have been found so far.
fn Builder.forms_of(self, rules: [List<Form>], rule: Rule) -> List<Form> {
  match @schema.nodes[rule] {
    :plain(plain) => plain
    :array(array) => [:array(array)]
    :object(object) => [:object(object)]
    :nullable(inner) => union(rules, [only_null, inner])
    :variant(_) => @variant_forms(rules, @variants[rule])
  }
}

fn union(rules: [List<Form>], chosen: [Rule]) -> List<Form> {
  var forms = List<Form>()
  for rule in chosen {
    for form in rules[rule] { _ = forms.push_unique(form) }
  }

  forms
}

fn Builder.variant_forms(self, rules: [List<Form>], variant: StyledVariant) -> List<Form> {
  var forms = List<Form>()
  match variant.tagging {
    :wrapper => for case in variant.cases { forms.append(wrapper_forms(case)) }
    :inner(field) => for case in variant.cases {
      forms.append(@inner_forms(objects_to_tag(rules, variant.name, case, field), case.tag, field))
    }
    :side_by_side(field, content) => for case in variant.cases {
      forms.push(@side_by_side_form(case, field, content))
    }
    :untagged => return union(rules, variant.cases.map(case => case.untagged_rule()))
  }

  forms
}

fn wrapper_forms(case: StyledCase) -> List<Form> {
  wrapped = Form.object(with_required(Object {}, case.tag, case.untagged_rule()))
  if case.contents is none { [:exact_text(case.tag), wrapped] } else { [wrapped] }
}

fn Builder.side_by_side_form(self, case: StyledCase, field: Str, content: Str) -> Form {
  var object = with_required(Object {}, field, @tag_rules[case.tag])
  object.fields[content] = case.untagged_rule()
  if case.contents is not none { object.required.push(content) }
  :object(object)
}

fn Builder.inner_forms(self, objects: [Object], tag: Str, field: Str) -> List<Form> {
  tag_rule = @tag_rules[tag]
  objects.map(object => Form.object(with_required(object, field, tag_rule)))
}

// Returns the forms of a case's contents, if each has room for an inner tag in `field`.
fn objects_to_tag(rules: [List<Form>], variant: Str, case: StyledCase, field: Str) -> List<Object> {
  contents = case.contents else return [Object {}]
  rules[contents].map(form => {
    :object(object) = form else fail Refusal.not_an_object(variant, case.name)
    if not object.rules_out(field) { fail Refusal.tag_is_field(variant, case.name, field) }
    object
  })
}

fn with_required(take object: Object, name: Str, rule: Rule) -> Object {
  object.fields[name] = rule
  object.required.push(name)
  object
}

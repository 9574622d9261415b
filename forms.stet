// Works out the grammar that a schema's documents have in a style.
part proofs/forms

import json { Tree }
import ./clashes { objects_with_room }
import ./grammar {
  Form, Grammar, Object, Rule, anything, empty_object, marks_of, nothing, only_null,
}
import ./meaning {
  Meaning, Notation, empty_object_means, first_rules_mean, variant_spells, unshared, valid_by_parts,
}
import ./schema { Schema, Shared, Variant, is_plain }
import ./style { StyledCase, StyledVariant, are_styled, cases_match }
import ./tagging { Tagging, has_none_of, has_only, has_tag, own_part, shared_part, without }

// A node can take its forms from others, even in a cycle, so this repeats until none gains a form.
// A cycle can't keep adding inner tags or shared fields, since the second time would be refused.
internal fn grammar_of(
  schema: Schema,
  variants: Map<Rule, StyledVariant>,
  notation: ProofOnly<Notation>,
) -> Grammar {
  proved require identical(notation.schema, schema) and are_styled(notation, variants)
  claim if succeeds {
    notation.is_described_by(result)
      and notation.has_room_for_tags()
      and notation.has_room_for_shared()
  }

  claim if fails refusal { refusal.is_about_room() }

  builder = Builder.new(schema, variants, notation)
  var rules = List.filled(schema.nodes.size, List<Form>())
  loop {
    invariant builder.are_sound(rules)

    spec start = rules
    var has_grown = false
    for rule in 0..schema.nodes.size {
      invariant has_grown or identical(rules, start)
      invariant has_grown or every done in 0..rule { builder.is_settled(start, done) }

      forms = builder.forms_of(rules, rule)
      proof next_forms_are_sound(builder, rules, rule, forms)
      if adds_to(forms, rules[rule]) {
        rules[rule] = forms
        has_grown = true
      }
    }

    if not has_grown { return builder.finish(rules) }
  }
}

// Whether any of the forms is new. The first two tests are quick, and nearly always settle it.
fn adds_to(forms: [Form], known: [Form]) -> Bool {
  claim result or every form in forms { known.has(form) }

  forms.size > known.size or (forms != known and forms.any(form => not known.has(form)))
}

// A case's tag, and its old tags. One rule allows them all, so that old tags don't multiply the
// forms that have a tag field.
type Tags = (Text, List<Text>)

// A grammar has the rules of its schema's nodes, followed by a rule for each of `tags`.
type Builder {
  schema: read Schema,
  variants: read Map<Rule, StyledVariant>,
  tags: List<Tags>,
  tag_rules: Map<Tags, Rule>,
  notation: ProofOnly<Notation>,
}
  claim identical(@notation.schema, @schema) and are_styled(@notation, @variants)
  claim every tags, rule in @tag_rules { @tags.get(rule - @schema.nodes.size) == tags }

fn Builder.new(
  schema: Schema,
  variants: Map<Rule, StyledVariant>,
  notation: ProofOnly<Notation>,
) -> Builder {
  proved require identical(notation.schema, schema) and are_styled(notation, variants)
  claim identical(result.notation, notation)

  var builder = Builder { schema, variants, tags: [], tag_rules: Map(), notation }
  for _, variant in variants {
    if variant.tagging is :wrapper | :untagged { continue }
    for case in variant.cases { builder.add_tags((case.tag, case.old_tags)) }
  }

  builder
}

fn Builder.add_tags(edit self, take tags: Tags) {
  if @tag_rules.has(tags) { return }
  @tag_rules[tags] = @schema.nodes.size + @tags.size
  @tags.push(tags)
}

fn tag_form(tags: Tags) -> Form {
  claim is_form_of(result, tags)

  (tag, old_tags) = tags
  if old_tags.is_empty() { :exact_text(tag) } else { :text_in(Set.of([tag] + old_tags)) }
}

fn Builder.finish(self, take rules: List<List<Form>>) -> Grammar {
  proved require @are_sound(rules) and every rule in 0..rules.size { @is_settled(rules, rule) }
  claim @notation.is_described_by(result) and @notation.has_room_for_tags()
  claim @notation.has_room_for_shared()

  spec settled = rules
  rules.append(@tags.map(tags => [tag_form(tags)]))
  marks = marks_of(rules)
  grammar = Grammar { rules, marks }
  proof settled_rules_are_exact(self, settled, grammar)
  grammar
}

// Returns a node's forms, given the `rules` that have been found so far.
fn Builder.forms_of(self, rules: [List<Form>], rule: Rule) -> List<Form> {
  proved require rule < rules.size == @schema.nodes.size
  claim if succeeds { @has_room_at(rules, rule) }
  claim if succeeds {
    every value: Tree { @covers(result, value) == @follows_from(rules, rule, value) }
  }

  claim if fails refusal { refusal.is_about_room() }

  proof own_forms_are_exact(self, rule)

  match @schema.nodes[rule] {
    :plain(plain) => plain
    :array(array) => [:array(array)]
    :object(object) => [:object(object)]
    :nullable(inner) => union(rules, [only_null, inner])
    :variant(_) => {
      variant = @variants[rule]
      shared = variant.shared else return @variant_forms(rules, variant)
      @sharing_forms(rules, variant, shared)
    }
  }
}

fn union(rules: [List<Form>], chosen: [Rule]) -> List<Form> {
  claim is_union(result, rules, chosen)

  // A rule's own forms already differ, and there may be too many to compare with each other.
  var forms = List<Form>()
  for rule in chosen {
    forms.append(rules[rule].filter(form => not forms.has(form)))
  }

  forms
}

fn Builder.variant_forms(self, rules: [List<Form>], variant: StyledVariant) -> List<Form> {
  proved require not variant.is_sharing()
  proved require rules.size == @schema.nodes.size and variant.tagging.has_room(none)
  proved require every case in variant.cases { case.field_rule() < rules.size }
  claim if succeeds {
    every case in variant.cases { @has_room_in(rules, variant.tagging, case) }
  }

  claim if succeeds {
    every value: Tree {
      @covers(result, value)
        == any case in variant.cases { @follows_for(rules, variant.tagging, case, value) }
    }
  }

  if variant.tagging is :untagged {
    return union(rules, variant.cases.map(case => variant.untagged_rule(case)))
  }

  var forms = List<Form>()
  for case in variant.cases { forms.append(@case_forms(rules, variant, case)) }

  forms
}

// Returns the forms of a variant's whole objects, with the shared fields in them.
fn Builder.sharing_forms(
  self,
  rules: [List<Form>],
  variant: StyledVariant,
  shared: Shared,
) -> List<Form> {
  proved require rules.size == @schema.nodes.size and variant.tagging.has_room(none)
  proved require every case in variant.cases { case.field_rule() < rules.size }
  proved require identical(variant.shared, some(shared)) and shared.is_in(@schema.nodes)
  claim if succeeds {
    every case in variant.cases {
      @has_room_in(rules, variant.tagging, case) and @leaves_room(rules, variant, case)
    }
  }

  claim if succeeds {
    every value: Tree {
      @covers(result, value)
        == any case in variant.cases { @follows_whole(rules, variant, case, value) }
    }
  }

  claim if fails refusal { refusal.is_about_room() }

  var forms = List<Form>()
  for index, case in variant.cases {
    // The cases so far have room for their tags and the shared fields.
    invariant every done in variant.cases[..index] {
      @has_room_in(rules, variant.tagging, done) and @leaves_room(rules, variant, done)
    }

    // The forms so far are just those of these cases.
    invariant every value: Tree {
      @covers(forms, value)
        == any done in variant.cases[..index] { @follows_whole(rules, variant, done, value) }
    }

    // Only untagged cases can repeat a form, and a chain of variants would multiply the repeats.
    @add_forms(edit forms, @whole_forms(rules, variant, case, shared), variant.tagging is :untagged)
  }

  forms
}

fn Builder.add_forms(self, edit forms: List<Form>, take more: List<Form>, may_repeat: Bool) {
  claim every value: Tree {
    @covers(forms, value) == (@covers(old forms, value) or @covers(old more, value))
  }

  forms.append(if may_repeat { more.filter(form => not forms.has(form)) } else { more })
}

fn Builder.whole_forms(
  self,
  rules: [List<Form>],
  variant: StyledVariant,
  case: StyledCase,
  shared: Shared,
) -> List<Form> {
  proved require case.field_rule() < rules.size == @schema.nodes.size
    and variant.tagging.has_room(none)
  proved require identical(variant.shared, some(shared)) and shared.is_in(@schema.nodes)
  claim if succeeds {
    @has_room_in(rules, variant.tagging, case) and @leaves_room(rules, variant, case)
  }

  claim if succeeds {
    every value: Tree {
      @covers(result, value) == @follows_whole(rules, variant, case, value)
    }
  }

  claim if fails refusal { refusal.is_about_room() }

  record = @schema.record_of(shared)
  own_forms = @case_forms(rules, variant, case)
  objects = objects_with_room(own_forms, :shared(shared.names), variant.name, case.name)
  forms = objects.map(object => Form.object(with_fields(object, record)))
  prove every index, object in objects {
    every value: Tree {
      @has_form(forms[index], value)
          == (@has_shared(shared, value)
            and @has_form(own_forms[index], own_part(value, shared.names)))
        and (not @has_form(own_forms[index], value) or has_none_of(value, shared.names))
    }
  } by {
    shared_join_object(self, object, forms[index], shared, record, value)
  }

  forms
}

fn Builder.case_forms(
  self,
  rules: [List<Form>],
  variant: StyledVariant,
  case: StyledCase,
) -> List<Form> {
  proved require case.field_rule() < rules.size == @schema.nodes.size
    and variant.tagging.has_room(none)
  claim if succeeds { @has_room_in(rules, variant.tagging, case) }
  claim if succeeds {
    every value: Tree {
      @covers(result, value) == @follows_alone(rules, variant, case, value)
    }
  }

  match variant.tagging {
    :wrapper => @wrapper_forms(case, variant.is_sharing())
    :inner(field) => @inner_forms(rules, variant.name, case, field)
    :side_by_side(field, content) => [@side_by_side_form(case, field, content)]
    :untagged => rules[variant.untagged_rule(case)]
  }
}

fn Builder.wrapper_forms(self, case: StyledCase, is_sharing: Bool) -> List<Form> {
  proved require case.field_rule() < @schema.nodes.size
  claim every value: Tree {
    @covers(result, value)
      == (@is_written(:wrapper, case, value) and (not is_sharing or value is :object(_)))
  }

  var forms = @wrapped_in(case.tag, case, is_sharing)
  for index, tag in case.old_tags {
    invariant every value: Tree {
      @covers(forms, value)
        == (@is_wrapped(case.tag, case, is_sharing, value)
          or any done in case.old_tags[..index] { @is_wrapped(done, case, is_sharing, value) })
    }

    @add_forms(edit forms, @wrapped_in(tag, case, is_sharing), may_repeat: false)
  }

  forms
}

fn Builder.wrapped_in(self, tag: Str, case: StyledCase, is_sharing: Bool) -> List<Form> {
  proved require case.field_rule() < @schema.nodes.size
  claim every value: Tree {
    @covers(result, value) == @is_wrapped(tag, case, is_sharing, value)
  }

  proof first_rules_mean(@notation)
  wrapped = Form.object(with_required(Object {}, tag, case.field_rule()))
  prove every value: Tree {
    @has_form(wrapped, value)
      == (Tagging.wrapper.contents_of(tag, value) is some(held)
        and @allows(case.field_rule(), held))
  }

  if case.contents is none and not is_sharing { [:exact_text(tag), wrapped] } else { [wrapped] }
}

fn Builder.side_by_side_form(self, case: StyledCase, field: Str, content: Str) -> Form {
  proved require case.field_rule() < @schema.nodes.size and field != content
  claim every value: Tree {
    @has_form(result, value) == @is_written(:side_by_side(field, content), case, value)
  } by {
    form_by_name(self, result, value)
  }

  proof first_rules_mean(@notation)
  var object = with_required(Object {}, field, @tag_rules[(case.tag, case.old_tags)])
  object.fields[content] = case.field_rule()
  if case.contents is not none { object.required.push(content) }
  :object(object)
}

fn Builder.inner_forms(
  self,
  rules: [List<Form>],
  variant: Str,
  case: StyledCase,
  field: Str,
) -> List<Form> {
  proved require case.field_rule() < rules.size == @schema.nodes.size
  claim if succeeds { @has_room_in(rules, :inner(field), case) }
  claim if succeeds {
    every value: Tree {
      @covers(result, value) == @follows_for(rules, :inner(field), case, value)
    }
  }

  tag_rule = @tag_rules[(case.tag, case.old_tags)]
  objects: List<Object> = match case.contents {
    some(rule) => objects_with_room(rules[rule], :inner_tag(field), variant, case.name)
    none => [Object {}]
  }

  forms = objects.map(object => Form.object(with_required(object, field, tag_rule)))
  prove every index, object in objects {
    every value: Tree {
      @has_form(forms[index], value)
          == (has_tag(value, field, case.tag_for(:inner(field), value))
            and @has_form(:object(object), without(value, field)))
        and (not @has_form(:object(object), value) or Tagging.inner(field).has_room(value))
    }
  } by {
    tag_joins_object(self, object, forms[index], field, (case.tag, case.old_tags), value)
  }

  prove every value: Tree {
    @has_form(:object(Object {}), without(value, field)) == has_only(value, field, field)
  }

  forms
}

fn with_required(take object: Object, name: Str, rule: Rule) -> Object {
  object.fields[name] = rule
  object.required.push(name)
  object
}

fn with_fields(take object: Object, record: Object) -> Object {
  claim result.required == (old object).required + record.required
  claim every name: Text {
    result.member(name) == (record.fields.get(name) else (old object).member(name))
  }

  for name, rule in record.fields {
    invariant every each: Text {
      object.fields.get(each)
        == if record.fields.has(each) and not _rest.has(each) {
          record.fields.get(each)
        } else {
          (old object).fields.get(each)
        }
    }

    object.fields[name] = rule
  }

  object.required.extend(record.required)
  object
}

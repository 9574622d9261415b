// Why the grammar is right and complete.
//
// While the rules are still growing, we judge a form by whether a value's parts are valid, and not
// by whether they fit. Then no round adds a form that an invalid value has, and once a round adds
// nothing, every valid value has one of its rule's forms.
part of forms

// A rule past the schema's nodes allows just its tag.
spec fn Builder.allows(self, rule: Rule, value: Tree) -> Bool {
  @notation.is_valid(rule, value)
    or (value is :text(text) and @tags.get(rule - @schema.nodes.size) == text)
}

spec fn Builder.has_form(self, form: Form, value: Tree) -> Bool {
  match form {
    :array(array) => value is :list(items)
      and items.size >= array.leading.size
      and every index, item in items { @allows(array.item(index), item) }
    :object(object) => value is :object(fields)
      and (every name in object.required { value.member_named(name) is not none })
      and every index, name in fields.names { @allows(object.member(name), fields.values[index]) }
    else => form.admits(value)
  }
}

spec fn Builder.covers(self, forms: [Form], value: Tree) -> Bool {
  any form in forms { @has_form(form, value) }
}

spec fn Builder.rule_covers(self, rules: [List<Form>], rule: Rule, value: Tree) -> Bool {
  rule < rules.size and @covers(rules[rule], value)
}

spec fn Builder.is_written(self, tagging: Tagging, case: StyledCase, value: Tree) -> Bool {
  rule = case.contents else return tagging.is_bare(case.tag, value)
  tagging.contents_of(case.tag, value) is some(contents) and @notation.is_valid(rule, contents)
}

// Whether the next round gives the rule a form that the value has.
spec fn Builder.follows_from(self, rules: [List<Form>], rule: Rule, value: Tree) -> Bool {
  rule < @schema.nodes.size and match @schema.nodes[rule] {
    :plain(_) | :array(_) | :object(_) => @notation.is_valid(rule, value)
    :nullable(inner) => @rule_covers(rules, only_null, value) or @rule_covers(rules, inner, value)
    :variant(_) => @variants.get(rule) is some(variant)
      and any case in variant.cases { @follows_for(rules, variant.tagging, case, value) }
  }
}

spec fn Builder.follows_for(
  self,
  rules: [List<Form>],
  tagging: Tagging,
  case: StyledCase,
  value: Tree,
) -> Bool {
  if tagging is :untagged { return @rule_covers(rules, case.field_rule(), value) }
  if tagging is :inner(_) and case.contents is some(rule) {
    return tagging.contents_of(case.tag, value) is some(contents)
      and @rule_covers(rules, rule, contents)
  }

  @is_written(tagging, case, value)
}

spec fn Builder.has_room_in(self, rules: [List<Form>], tagging: Tagging, case: StyledCase) -> Bool {
  every value: Tree {
    if case.contents is some(rule) and @rule_covers(rules, rule, value) { tagging.has_room(value) }
  }
}

spec fn Builder.has_room_at(self, rules: [List<Form>], rule: Rule) -> Bool {
  if @schema.nodes.get(rule) is some(:variant(_)) and @variants.get(rule) is some(variant) {
    every case in variant.cases { @has_room_in(rules, variant.tagging, case) }
  }
}

spec fn Builder.are_sound(self, rules: [List<Form>]) -> Bool {
  rules.size == @schema.nodes.size and every rule in 0..rules.size {
    every value: Tree {
      if @covers(rules[rule], value) { @notation.is_valid(rule, value) }
    }
  }
}

spec fn Builder.is_settled(self, rules: [List<Form>], rule: Rule) -> Bool {
  @has_room_at(rules, rule) and every value: Tree {
    if @follows_from(rules, rule, value) { @rule_covers(rules, rule, value) }
  }
}

spec fn is_union(forms: [Form], rules: [List<Form>], chosen: [Rule]) -> Bool {
  (every rule in chosen {
    rule < rules.size and every form in rules[rule] { forms.has(form) }
  })
    and every form in forms {
      any rule in chosen { rule < rules.size and rules[rule].has(form) }
    }
}

proof fn equal_forms_agree(builder: Builder, a: Form, b: Form, value: Tree) {
  about builder.has_form(a, value), builder.has_form(b, value)
  claim if a == b { builder.has_form(a, value) == builder.has_form(b, value) }
}

proof fn union_covers(
  builder: Builder,
  forms: [Form],
  rules: [List<Form>],
  chosen: [Rule],
  value: Tree,
) {
  about is_union(forms, rules, chosen), builder.covers(forms, value)

  require is_union(forms, rules, chosen)

  claim builder.covers(forms, value)
    == any rule in chosen { builder.rule_covers(rules, rule, value) }
}

proof fn form_by_name(builder: Builder, form: Form, value: Tree) {
  claim if form is :object(object) {
    builder.has_form(form, value)
      == (value is :object(_)
        and (every name in object.required { value.member_named(name) is not none })
        and every name: Text {
          if value.member_named(name) is some(member) {
            builder.allows(object.member(name), member)
          }
        })
  }
}

proof fn tag_joins_object(
  builder: Builder,
  object: Object,
  form: Form,
  field: Text,
  tag: Text,
  value: Tree,
) {
  require object.rules_out(field)
  require form is :object(tagged)
    and builder.tag_rules.get(tag) == tagged.member(field)
    and tagged.required == object.required + [field]
    and every name: Text { name == field or tagged.member(name) == object.member(name) }
  claim builder.has_form(form, value)
    == (has_tag(value, field, tag) and builder.has_form(:object(object), without(value, field)))
  claim if builder.has_form(:object(object), value) { Tagging.inner(field).has_room(value) }
}

// Most nodes have forms of their own, which are right from the first round.
proof fn own_forms_are_exact(builder: Builder, rule: Rule) {
  require rule < builder.schema.nodes.size
  claim every value: Tree {
    match builder.schema.nodes[rule] {
      :plain(forms) => builder.covers(forms, value) == builder.notation.is_valid(rule, value)
      :array(array) =>
        builder.has_form(:array(array), value) == builder.notation.is_valid(rule, value)
      :object(object) =>
        builder.has_form(:object(object), value) == builder.notation.is_valid(rule, value)
      else => true
    }
  } by {
    valid_by_parts(builder.notation, rule, value)
  }
}

proof fn next_forms_are_sound(builder: Builder, rules: [List<Form>], rule: Rule, forms: [Form]) {
  require builder.are_sound(rules)
  require every value: Tree {
    builder.covers(forms, value) == builder.follows_from(rules, rule, value)
  }

  claim every value: Tree {
    if builder.covers(forms, value) { builder.notation.is_valid(rule, value) }
  } by {
    valid_by_parts(builder.notation, rule, value)
  }
}

// By induction on the meaning, so a cycle of variants is no obstacle.
proof fn settled_rules_are_complete(
  builder: Builder,
  rules: [List<Form>],
  rule: Rule,
  meaning: Meaning,
  value: Tree,
) {
  require rules.size == builder.schema.nodes.size
  require every each in 0..rules.size { builder.is_settled(rules, each) }
  require builder.notation.spells(rule, meaning, value)
  claim builder.rule_covers(rules, rule, value)

  notation = builder.notation
  prove builder.is_settled(rules, only_null) and builder.follows_from(rules, only_null, :null)
  node = builder.schema.nodes[rule]
  if node is :nullable(inner) and meaning is :present(held) {
    settled_rules_are_complete(builder, rules, inner, held, value)
  }

  if node is :variant(variant) and meaning is :bare(name) | :holding(name, _) {
    styled = builder.variants[rule]
    cases_match(notation, variant, styled)
    if meaning is :holding(_, held)
        and variant.cases.get(name) is some(some(held_rule))
        and notation.tagging(variant).contents_of(notation.tag(variant, name), value)
          is some(contents) {
      settled_rules_are_complete(builder, rules, held_rule, held, contents)
    }
  }

  prove builder.follows_from(rules, rule, value)
}

spec fn Builder.is_finished_as(self, rules: [List<Form>], grammar: Grammar) -> Bool {
  grammar.rules.size == rules.size + @tags.size
    and (every rule, forms in rules { identical(grammar.rules[rule], forms) })
    and every index, tag in @tags { grammar.rules[rules.size + index] == [Form.exact_text(tag)] }
}

spec fn Builder.are_exact(self, rules: [List<Form>]) -> Bool {
  rules.size == @schema.nodes.size and every rule in 0..rules.size {
    every value: Tree {
      @covers(rules[rule], value) == @notation.is_valid(rule, value)
    }
  }
}

// By induction on the value: its parts fit just if they're valid, so the two judgments agree.
proof fn fits_if_allowed(
  builder: Builder,
  rules: [List<Form>],
  grammar: Grammar,
  rule: Rule,
  value: Tree,
) {
  require builder.are_exact(rules), builder.is_finished_as(rules, grammar)
  decreases value.weight()
  claim grammar.fits(rule, value) == builder.allows(rule, value)

  if value is :list(items) {
    prove every each: Rule {
      every item in items { grammar.fits(each, item) == builder.allows(each, item) }
    } by {
      fits_if_allowed(builder, rules, grammar, each, item)
    }
  }

  if value is :object(fields) {
    prove every each: Rule {
      every member in fields.values { grammar.fits(each, member) == builder.allows(each, member) }
    } by {
      fits_if_allowed(builder, rules, grammar, each, member)
    }
  }

  // The two judgments of a form differ only in what they ask of the parts.
  prove every form: Form {
    grammar.has_form(form, value) == builder.has_form(form, value)
  }
}

proof fn settled_rules_are_exact(builder: Builder, rules: [List<Form>], grammar: Grammar) {
  require builder.are_sound(rules), builder.is_finished_as(rules, grammar)
  require every rule in 0..rules.size { builder.is_settled(rules, rule) }
  claim builder.notation.is_described_by(grammar)
  claim builder.notation.has_room_for_tags()

  notation = builder.notation
  prove every rule in 0..rules.size {
    every value: Tree {
      every meaning: Meaning {
        if notation.spells(rule, meaning, value) { builder.covers(rules[rule], value) }
      }
    }
  } by {
    settled_rules_are_complete(builder, rules, rule, meaning, value)
  }

  // So the rules cover every valid value, and they never covered any other.
  prove builder.are_exact(rules)
  prove every rule in 0..rules.size {
    every value: Tree { grammar.fits(rule, value) == notation.is_valid(rule, value) }
  } by {
    fits_if_allowed(builder, rules, grammar, rule, value)
  }
}

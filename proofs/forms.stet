// Why the grammar is right and complete.
//
// While the rules are still growing, we judge a form by whether a value's parts are valid, and not
// by whether they fit. Then no round adds a form that an invalid value has, and once a round adds
// nothing, every valid value has one of its rule's forms.
part of forms

spec fn is_among(tag: Text, tags: Tags) -> Bool { tag == tags.0 or tags.1.has(tag) }

spec fn is_form_of(form: Form, tags: Tags) -> Bool {
  match form {
    :exact_text(only) => every tag: Text { (tag == only) == is_among(tag, tags) }
    :text_in(all) => every tag: Text { all.has(tag) == is_among(tag, tags) }
    else => false
  }
}

// A rule past the schema's nodes allows just its tags.
spec fn Builder.allows(self, rule: Rule, value: Tree) -> Bool {
  @notation.is_valid(rule, value)
    or (value is :text(text)
      and @tags.get(rule - @schema.nodes.size) is some(tags)
      and is_among(text, tags))
}

spec fn Builder.has_form(self, form: Form, value: Tree) -> Bool {
  match form {
    :array(array) => value is :list(items)
      and items.size >= array.leading.size
      and every index, item in items { @allows(array.item(index), item) }
    :object(object) => value is :object(fields)
      and (every name in object.required { value.member_named(name) is not none })
      and every index, name in fields.names { @allows(object.member(name), fields.values[index]) }
    else => form.admits(value)
  }
}

spec fn Builder.covers(self, forms: [Form], value: Tree) -> Bool {
  any form in forms { @has_form(form, value) }
}

spec fn Builder.rule_covers(self, rules: [List<Form>], rule: Rule, value: Tree) -> Bool {
  rule < rules.size and @covers(rules[rule], value)
}

spec fn Builder.is_written(self, tagging: Tagging, case: StyledCase, value: Tree) -> Bool {
  @is_written_with(tagging, case, case.tag_for(tagging, value), value)
}

spec fn Builder.is_written_with(
  self,
  tagging: Tagging,
  case: StyledCase,
  tag: Str,
  value: Tree,
) -> Bool {
  rule = case.contents else return tagging.is_bare(tag, value)
  tagging.contents_of(tag, value) is some(contents) and @notation.is_valid(rule, contents)
}

spec fn Builder.is_wrapped(
  self,
  tag: Str,
  case: StyledCase,
  is_sharing: Bool,
  value: Tree,
) -> Bool {
  @is_written_with(:wrapper, case, tag, value) and (not is_sharing or value is :object(_))
}

// Whether the next round gives the rule a form that the value has.
spec fn Builder.follows_from(self, rules: [List<Form>], rule: Rule, value: Tree) -> Bool {
  rule < @schema.nodes.size and match @schema.nodes[rule] {
    :plain(_) | :array(_) | :object(_) => @notation.is_valid(rule, value)
    :nullable(inner) => @rule_covers(rules, only_null, value) or @rule_covers(rules, inner, value)
    :variant(_) => @variants.get(rule) is some(variant)
      and any case in variant.cases { @follows_whole(rules, variant, case, value) }
  }
}

spec fn Builder.has_shared(self, shared: Shared, value: Tree) -> Bool {
  value is :object(_) and @notation.is_valid(shared.rule, shared_part(value, shared.names))
}

spec fn Builder.follows_whole(
  self,
  rules: [List<Form>],
  variant: StyledVariant,
  case: StyledCase,
  value: Tree,
) -> Bool {
  shared = variant.shared else return @follows_for(rules, variant.tagging, case, value)
  @has_shared(shared, value) and @follows_alone(rules, variant, case, own_part(value, shared.names))
}

// The same, for a value whose shared fields have been taken out.
spec fn Builder.follows_alone(
  self,
  rules: [List<Form>],
  variant: StyledVariant,
  case: StyledCase,
  own: Tree,
) -> Bool {
  if variant.tagging is :untagged { return @rule_covers(rules, variant.untagged_rule(case), own) }
  @follows_for(rules, variant.tagging, case, own) and (variant.shared is none or own is :object(_))
}

spec fn Builder.leaves_room(
  self,
  rules: [List<Form>],
  variant: StyledVariant,
  case: StyledCase,
) -> Bool {
  every own: Tree {
    if variant.shared is some(shared) and @follows_alone(rules, variant, case, own) {
      has_none_of(own, shared.names)
    }
  }
}

spec fn Builder.follows_for(
  self,
  rules: [List<Form>],
  tagging: Tagging,
  case: StyledCase,
  value: Tree,
) -> Bool {
  if tagging is :untagged { return @rule_covers(rules, case.field_rule(), value) }
  if tagging is :inner(_) and case.contents is some(rule) {
    return tagging.contents_of(case.tag_for(tagging, value), value) is some(contents)
      and @rule_covers(rules, rule, contents)
  }

  @is_written(tagging, case, value)
}

spec fn Builder.has_room_in(self, rules: [List<Form>], tagging: Tagging, case: StyledCase) -> Bool {
  every value: Tree {
    if case.contents is some(rule) and @rule_covers(rules, rule, value) { tagging.has_room(value) }
  }
}

spec fn Builder.has_room_at(self, rules: [List<Form>], rule: Rule) -> Bool {
  if @schema.nodes.get(rule) is some(:variant(_)) and @variants.get(rule) is some(variant) {
    every case in variant.cases {
      @has_room_in(rules, variant.tagging, case) and @leaves_room(rules, variant, case)
    }
  }
}

spec fn Builder.are_sound(self, rules: [List<Form>]) -> Bool {
  rules.size == @schema.nodes.size and every rule in 0..rules.size {
    every value: Tree {
      if @covers(rules[rule], value) { @notation.is_valid(rule, value) }
    }
  }
}

spec fn Builder.is_settled(self, rules: [List<Form>], rule: Rule) -> Bool {
  @has_room_at(rules, rule) and every value: Tree {
    if @follows_from(rules, rule, value) { @rule_covers(rules, rule, value) }
  }
}

spec fn is_union(forms: [Form], rules: [List<Form>], chosen: [Rule]) -> Bool {
  (every rule in chosen {
    rule < rules.size and every form in rules[rule] { forms.has(form) }
  })
    and every form in forms {
      any rule in chosen { rule < rules.size and rules[rule].has(form) }
    }
}

proof fn equal_forms_agree(builder: Builder, a: Form, b: Form, value: Tree) {
  about builder.has_form(a, value), builder.has_form(b, value)
  claim if a == b { builder.has_form(a, value) == builder.has_form(b, value) }
}

proof fn union_covers(
  builder: Builder,
  forms: [Form],
  rules: [List<Form>],
  chosen: [Rule],
  value: Tree,
) {
  about is_union(forms, rules, chosen), builder.covers(forms, value)

  require is_union(forms, rules, chosen)

  claim builder.covers(forms, value)
    == any rule in chosen { builder.rule_covers(rules, rule, value) }
}

proof fn form_by_name(builder: Builder, form: Form, value: Tree) {
  claim if form is :object(object) {
    builder.has_form(form, value)
      == (value is :object(_)
        and (every name in object.required { value.member_named(name) is not none })
        and every name: Text {
          if value.member_named(name) is some(member) {
            builder.allows(object.member(name), member)
          }
        })
  }
}

proof fn tag_joins_object(
  builder: Builder,
  object: Object,
  form: Form,
  field: Text,
  tags: Tags,
  value: Tree,
) {
  require object.rules_out(field)
  require form is :object(tagged)
    and builder.tag_rules.get(tags) == tagged.member(field)
    and tagged.required == object.required + [field]
    and every name: Text { name == field or tagged.member(name) == object.member(name) }
  claim builder.has_form(form, value)
    == ((value.member_named(field) is some(:text(tag)) and is_among(tag, tags))
      and builder.has_form(:object(object), without(value, field)))
  claim if builder.has_form(:object(object), value) { Tagging.inner(field).has_room(value) }
}

spec fn has_required(object: Object, value: Tree) -> Bool {
  every name in object.required { value.member_named(name) is not none }
}

spec fn Builder.allows_members(self, object: Object, value: Tree) -> Bool {
  every name: Text {
    if value.member_named(name) is some(member) { @allows(object.member(name), member) }
  }
}

proof fn shared_join_object(
  builder: Builder,
  object: Object,
  form: Form,
  shared: Shared,
  record: Object,
  value: Tree,
) {
  require shared.is_in(builder.schema.nodes)
  require builder.schema.nodes[shared.rule] is :object(its) and identical(its, record)
  require every name in shared.names { object.rules_out(name) }
  require form is :object(whole)
    and whole.required == object.required + record.required
    and every name: Text {
      whole.member(name) == (record.fields.get(name) else object.member(name))
    }

  claim builder.has_form(form, value)
    == (builder.has_shared(shared, value)
      and builder.has_form(:object(object), own_part(value, shared.names)))
  claim if builder.has_form(:object(object), value) { has_none_of(value, shared.names) }

  own_forms_are_exact(builder, shared.rule)
  form_by_name(builder, form, value)
  form_by_name(builder, :object(object), own_part(value, shared.names))
  :object(merged) = form else return
  (fields, own) = (shared_part(value, shared.names), own_part(value, shared.names))
  prove every name in object.required { not shared.names.has(name) }

  prove has_required(merged, value) == (has_required(object, own) and has_required(record, fields))
  prove every name: Text {
    merged.member(name)
      == if shared.names.has(name) { record.member(name) } else { object.member(name) }
  }

  prove builder.allows_members(merged, value)
    == (builder.allows_members(object, own) and builder.allows_members(record, fields))
}

// Most nodes have forms of their own, which are right from the first round.
proof fn own_forms_are_exact(builder: Builder, rule: Rule) {
  require rule < builder.schema.nodes.size
  claim every value: Tree {
    match builder.schema.nodes[rule] {
      :plain(forms) => builder.covers(forms, value) == builder.notation.is_valid(rule, value)
      :array(array) =>
        builder.has_form(:array(array), value) == builder.notation.is_valid(rule, value)
      :object(object) =>
        builder.has_form(:object(object), value) == builder.notation.is_valid(rule, value)
      else => true
    }
  } by {
    valid_by_parts(builder.notation, rule, value)
  }
}

proof fn next_forms_are_sound(builder: Builder, rules: [List<Form>], rule: Rule, forms: [Form]) {
  require builder.are_sound(rules)
  require every value: Tree {
    builder.covers(forms, value) == builder.follows_from(rules, rule, value)
  }

  claim every value: Tree {
    if builder.covers(forms, value) { builder.notation.is_valid(rule, value) }
  } by {
    valid_by_parts(builder.notation, rule, value)
    if builder.schema.nodes.get(rule) is some(:variant(variant)) {
      styled = builder.variants[rule]
      prove every case in styled.cases {
        if builder.follows_whole(rules, styled, case, value) {
          builder.notation.is_case(variant, case.name, value)
        }
      } by {
        case_is_sound(builder, rules, variant, styled, case, unshared(variant, value))
      }
    }
  }
}

spec fn is_case_of(
  notation: Notation,
  variant: Variant,
  styled: StyledVariant,
  case: StyledCase,
) -> Bool {
  styled.tagging == notation.tagging(variant)
    and identical(styled.shared, variant.shared)
    and variant.cases.get(case.name) == some(case.contents)
    and every own: Tree {
      case.tag_for(styled.tagging, own) == notation.tag_for(variant, case.name, own)
    }
}

proof fn case_is_sound(
  builder: Builder,
  rules: [List<Form>],
  variant: Variant,
  styled: StyledVariant,
  case: StyledCase,
  own: Tree,
) {
  require builder.are_sound(rules), is_case_of(builder.notation, variant, styled, case)
  claim if builder.follows_alone(rules, styled, case, own) {
    builder.notation.is_own_case(variant, case.name, own)
  }

  empty_object_means(builder.notation)
}

proof fn case_is_complete(
  builder: Builder,
  rules: [List<Form>],
  variant: Variant,
  styled: StyledVariant,
  case: StyledCase,
  own: Tree,
) {
  require rules.size == builder.schema.nodes.size,
    is_case_of(builder.notation, variant, styled, case)
  require builder.is_settled(rules, only_null), builder.is_settled(rules, empty_object)
  require builder.notation.is_own_case(variant, case.name, own)
  require variant.shared is none or own is :object(_) or styled.tagging is :untagged
  require if case.contents is some(rule)
      and styled.tagging.contents_of(case.tag_for(styled.tagging, own), own) is some(contents) {
    builder.rule_covers(rules, rule, contents)
  }

  claim builder.follows_alone(rules, styled, case, own)

  first_rules_mean(builder.notation)
}

proof fn shared_have_room(builder: Builder, rules: [List<Form>], rule: Rule, variant: Variant) {
  require builder.are_exact(rules), every each in 0..rules.size { builder.is_settled(rules, each) }
  require builder.schema.nodes.get(rule) is some(:variant(its)) and identical(its, variant)
  claim builder.notation.has_room_beside(variant)

  styled = builder.variants[rule]
  cases_match(builder.notation, variant, styled)
  prove every case in styled.cases {
    every own: Tree {
      if variant.shared is some(shared) and builder.notation.is_own_case(variant, case.name, own) {
        has_none_of(own, shared.names)
      }
    }
  }
}

// By induction on the meaning, so a cycle of variants is no obstacle.
proof fn settled_rules_are_complete(
  builder: Builder,
  rules: [List<Form>],
  rule: Rule,
  meaning: Meaning,
  value: Tree,
) {
  require rules.size == builder.schema.nodes.size
  require every each in 0..rules.size { builder.is_settled(rules, each) }
  require builder.notation.spells(rule, meaning, value)
  claim builder.rule_covers(rules, rule, value)

  notation = builder.notation
  prove builder.is_settled(rules, only_null) and builder.follows_from(rules, only_null, :null)
  node = builder.schema.nodes[rule]
  if node is :nullable(inner) and meaning is :present(held) {
    settled_rules_are_complete(builder, rules, inner, held, value)
  }

  if node is :variant(variant)
      and meaning is :variant(_, chosen)
      and chosen is :bare(name) | :holding(name, _) {
    styled = builder.variants[rule]
    own = unshared(variant, value)
    cases_match(notation, variant, styled)
    variant_spells(notation, rule, meaning, value)
    if chosen is :holding(_, held)
        and variant.cases.get(name) is some(some(held_rule))
        and notation.contents_of(variant, name, own) is some(contents) {
      settled_rules_are_complete(builder, rules, held_rule, held, contents)
    }

    prove notation.is_case(variant, name, value)
    prove every case in styled.cases {
      if case.name == name { builder.follows_whole(rules, styled, case, value) }
    } by {
      case_is_complete(builder, rules, variant, styled, case, own)
    }
  }

  prove builder.follows_from(rules, rule, value)
}

spec fn Builder.is_finished_as(self, rules: [List<Form>], grammar: Grammar) -> Bool {
  grammar.rules.size == rules.size + @tags.size
    and (every rule, forms in rules { identical(grammar.rules[rule], forms) })
    and every index, tags in @tags {
      grammar.rules[rules.size + index] is [form] and is_form_of(form, tags)
    }
}

spec fn Builder.are_exact(self, rules: [List<Form>]) -> Bool {
  rules.size == @schema.nodes.size and every rule in 0..rules.size {
    every value: Tree {
      @covers(rules[rule], value) == @notation.is_valid(rule, value)
    }
  }
}

// By induction on the value: its parts fit just if they're valid, so the two judgments agree.
proof fn fits_if_allowed(
  builder: Builder,
  rules: [List<Form>],
  grammar: Grammar,
  rule: Rule,
  value: Tree,
) {
  require builder.are_exact(rules), builder.is_finished_as(rules, grammar)
  decreases value.weight()
  claim grammar.fits(rule, value) == builder.allows(rule, value)

  if value is :list(items) {
    prove every each: Rule {
      every item in items { grammar.fits(each, item) == builder.allows(each, item) }
    } by {
      fits_if_allowed(builder, rules, grammar, each, item)
    }
  }

  if value is :object(fields) {
    prove every each: Rule {
      every member in fields.values { grammar.fits(each, member) == builder.allows(each, member) }
    } by {
      fits_if_allowed(builder, rules, grammar, each, member)
    }
  }

  // The two judgments of a form differ only in what they ask of the parts.
  prove every form: Form {
    grammar.has_form(form, value) == builder.has_form(form, value)
  }
}

proof fn settled_rules_are_exact(builder: Builder, rules: [List<Form>], grammar: Grammar) {
  require builder.are_sound(rules), builder.is_finished_as(rules, grammar)
  require every rule in 0..rules.size { builder.is_settled(rules, rule) }
  claim builder.notation.is_described_by(grammar)
  claim builder.notation.has_room_for_tags()
  claim builder.notation.has_room_for_shared()

  notation = builder.notation
  prove every rule in 0..rules.size {
    every value: Tree {
      every meaning: Meaning {
        if notation.spells(rule, meaning, value) { builder.covers(rules[rule], value) }
      }
    }
  } by {
    settled_rules_are_complete(builder, rules, rule, meaning, value)
  }

  // So the rules cover every valid value, and they never covered any other.
  prove builder.are_exact(rules)
  prove every rule, node in builder.schema.nodes {
    if node is :variant(variant) { notation.has_room_beside(variant) }
  } by {
    if node is :variant(variant) { shared_have_room(builder, rules, rule, variant) }
  }

  prove every rule in 0..rules.size {
    every value: Tree { grammar.fits(rule, value) == notation.is_valid(rule, value) }
  } by {
    fits_if_allowed(builder, rules, grammar, rule, value)
  }
}

// What follows from the definition of a meaning.
part of meaning

// What makes a value valid, in terms of its parts.
internal spec fn Notation.has_valid_parts(self, rule: Rule, value: Tree) -> Bool {
  rule < @schema.nodes.size and match @schema.nodes[rule] {
    :plain(forms) => any form in forms { form.admits(value) }
    :array(array) => @has_valid_items(array, value)
    :object(object) => @has_valid_members(object, value)
    :nullable(inner) => value is :null or @is_valid(inner, value)
    :variant(variant) => any case, _ in variant.cases { @is_case(variant, case, value) }
  }
}

internal spec fn Notation.has_valid_items(self, array: Array, value: Tree) -> Bool {
  value is :list(items)
    and items.size >= array.leading.size
    and every index, item in items { @is_valid(array.item(index), item) }
}

internal spec fn Notation.has_valid_members(self, object: Object, value: Tree) -> Bool {
  value is :object(fields)
    and (every name in object.required { value.member_named(name) is not none })
    and every index, name in fields.names { @is_valid(object.member(name), fields.values[index]) }
}

// The two halves of what `spells` asks of a variant.
internal spec fn Notation.spells_shared(
  self,
  variant: Variant,
  fields: Meaning,
  value: Tree,
) -> Bool {
  shared = variant.shared else return fields is :plain(:null)
  value is :object(_) and @spells(shared.rule, fields, shared_part(value, shared.names))
}

internal spec fn Notation.spells_case(self, variant: Variant, chosen: Meaning, own: Tree) -> Bool {
  match chosen {
    :bare(case) => variant.cases.get(case) is some(none) and @is_bare(variant, case, own)
    :holding(case, held) => variant.cases.get(case) is some(some(held_rule))
      and @contents_of(variant, case, own) is some(contents)
      and @spells(held_rule, held, contents)
    else => false
  }
}

internal proof fn variant_spells(notation: Notation, rule: Rule, meaning: Meaning, value: Tree) {
  claim if notation.schema.nodes.get(rule) is some(:variant(variant)) {
    notation.spells(rule, meaning, value)
      == (meaning is :variant(fields, chosen)
        and notation.spells_shared(variant, fields, value)
        and notation.spells_case(variant, chosen, unshared(variant, value)))
  }
}

internal proof fn valid_by_parts(notation: Notation, rule: Rule, value: Tree) {
  claim notation.is_valid(rule, value) == notation.has_valid_parts(rule, value)

  if notation.has_valid_parts(rule, value) { meaning_exists(notation, rule, value) }
}

internal proof fn first_rules_mean(notation: Notation) {
  claim every value: Tree {
    notation.is_valid(anything, value)
      and not notation.is_valid(nothing, value)
      and notation.is_valid(only_null, value) == (value is :null)
  } by {
    valid_by_parts(notation, anything, value)
  }
}

internal proof fn empty_object_means(notation: Notation) {
  claim every value: Tree {
    notation.is_valid(empty_object, value) == (value is :object(fields) and fields.names.is_empty())
  } by {
    valid_by_parts(notation, empty_object, value)
  }
}

spec data Meanings { all: List<Meaning> }

// Values that each have a meaning have a list of them.
proof fn meanings_exist(notation: Notation, rules: [Rule], values: [Tree], count: Int) {
  require 0 <= count <= values.size, rules.size == values.size
  require every index, value in values { notation.is_valid(rules[index], value) }
  decreases count
  claim any meanings: Meanings { notation.spell_each(rules, meanings.all, values, count) }

  if count == 0 {
    prove notation.spell_each(rules, Meanings { all: [] }.all, values, count)
    return
  }

  meanings_exist(notation, rules, values, count - 1)
  prove notation.is_valid(rules[count - 1], values[count - 1])
  prove every earlier: Meanings {
    every last: Meaning {
      if notation.spell_each(rules, earlier.all, values, count - 1)
          and notation.spells(rules[count - 1], last, values[count - 1]) {
        any meanings: Meanings { notation.spell_each(rules, meanings.all, values, count) }
      }
    }
  } by {
    these_exist(notation, rules, Meanings { all: earlier.all + [last] }, values, count)
  }
}

proof fn these_exist(
  notation: Notation,
  rules: [Rule],
  these: Meanings,
  values: [Tree],
  count: Int,
) {
  claim if notation.spell_each(rules, these.all, values, count) {
    any meanings: Meanings { notation.spell_each(rules, meanings.all, values, count) }
  }
}

spec fn Notation.spell_each(
  self,
  rules: [Rule],
  meanings: [Meaning],
  values: [Tree],
  count: Int,
) -> Bool {
  meanings.size == count <= values.size
    and rules.size == values.size
    and every index, each in meanings { @spells(rules[index], each, values[index]) }
}

proof fn valid_by(notation: Notation, rule: Rule, meaning: Meaning, value: Tree) {
  require notation.spells(rule, meaning, value)
  claim notation.is_valid(rule, value)
}

proof fn meaning_exists(notation: Notation, rule: Rule, value: Tree) {
  require notation.has_valid_parts(rule, value)
  claim notation.is_valid(rule, value)

  node = notation.schema.nodes[rule]
  if node is :plain(_) { valid_by(notation, rule, as_it_is(value), value) }
  if node is :array(array) and value is :list(items) {
    rules = range_list(0, items.size).map(index => array.item(index))
    meanings_exist(notation, rules, items, items.size)
    prove every meanings: Meanings {
      if notation.spell_each(rules, meanings.all, items, items.size) {
        notation.is_valid(rule, value)
      }
    } by {
      valid_by(notation, rule, :items(meanings.all), value)
    }
  }

  if node is :object(object) and value is :object(fields) {
    rules = fields.names.map(name => object.member(name))
    meanings_exist(notation, rules, fields.values, fields.values.size)
    prove every meanings: Meanings {
      if notation.spell_each(rules, meanings.all, fields.values, fields.values.size) {
        notation.is_valid(rule, value)
      }
    } by {
      valid_by(notation, rule, :members(fields.names, meanings.all), value)
    }
  }

  if node is :nullable(inner) {
    if value is :null {
      valid_by(notation, rule, :plain(:null), value)
    } else {
      prove every held: Meaning {
        if notation.spells(inner, held, value) { notation.is_valid(rule, value) }
      } by {
        valid_by(notation, rule, :present(held), value)
      }
    }
  }

  if node is :variant(variant) {
    prove every case, _ in variant.cases {
      if notation.is_case(variant, case, value) { notation.is_valid(rule, value) }
    } by {
      case_is_valid(notation, rule, variant, case, value)
    }
  }
}

proof fn case_is_valid(notation: Notation, rule: Rule, variant: Variant, case: Text, value: Tree) {
  require rule < notation.schema.nodes.size
  require notation.schema.nodes[rule] is :variant(its) and identical(its, variant)
  require notation.is_case(variant, case, value)
  claim notation.is_valid(rule, value)

  if variant.shared is some(shared) {
    prove every fields: Meaning {
      if notation.spells(shared.rule, fields, shared_part(value, shared.names)) {
        notation.is_valid(rule, value)
      }
    } by {
      case_is_valid_with(notation, rule, variant, case, value, fields)
    }
  } else {
    case_is_valid_with(notation, rule, variant, case, value, :plain(:null))
  }
}

proof fn case_is_valid_with(
  notation: Notation,
  rule: Rule,
  variant: Variant,
  case: Text,
  value: Tree,
  fields: Meaning,
) {
  require rule < notation.schema.nodes.size
  require notation.schema.nodes[rule] is :variant(its) and identical(its, variant)
  require notation.spells_shared(variant, fields, value)
  require notation.is_own_case(variant, case, unshared(variant, value))
  claim notation.is_valid(rule, value)

  if variant.cases.get(case) is some(some(held_rule))
      and notation.contents_of(variant, case, unshared(variant, value)) is some(contents) {
    prove every held: Meaning {
      if notation.spells(held_rule, held, contents) { notation.is_valid(rule, value) }
    } by {
      valid_by(notation, rule, :variant(fields, :holding(case, held)), value)
    }
  } else {
    valid_by(notation, rule, :variant(fields, :bare(case)), value)
  }
}

internal proof fn alike_spell_alike(
  notation: Notation,
  rule: Rule,
  meaning: Meaning,
  a: Tree,
  b: Tree,
) {
  require are_alike(a, b), notation.spells(rule, meaning, a)
  claim notation.spells(rule, meaning, b)

  node = notation.schema.nodes[rule]
  if node is :nullable(inner) and meaning is :present(held) {
    alike_spell_alike(notation, inner, held, a, b)
  }

  if node is :variant(variant)
      and meaning is :variant(fields, chosen)
      and chosen is :bare(case) | :holding(case, _) {
    variant_spells(notation, rule, meaning, a)
    if variant.shared is some(shared) {
      alike_have_alike_parts(a, b, shared.names)
      alike_spell_alike(
        notation,
        shared.rule,
        fields,
        shared_part(a, shared.names),
        shared_part(b, shared.names),
      )
    }

    tagging = notation.tagging(variant)
    tag = notation.tag_for(variant, case, unshared(variant, a))
    alike_hold_alike(tagging, tag, unshared(variant, a), unshared(variant, b))
    if chosen is :holding(_, held)
        and variant.cases.get(case) is some(some(held_rule))
        and tagging.contents_of(tag, unshared(variant, a)) is some(x)
        and tagging.contents_of(tag, unshared(variant, b)) is some(y) {
      alike_spell_alike(notation, held_rule, held, x, y)
    }
  }
}

internal proof fn alike_spell_case(
  notation: Notation,
  variant: Variant,
  chosen: Meaning,
  a: Tree,
  b: Tree,
) {
  require are_alike(a, b), notation.spells_case(variant, chosen, a)
  claim notation.spells_case(variant, chosen, b)

  (:bare(case) | :holding(case, _)) = chosen else return
  alike_hold_alike(notation.tagging(variant), notation.tag_for(variant, case, a), a, b)
  if chosen is :holding(_, held)
      and variant.cases.get(case) is some(some(held_rule))
      and notation.contents_of(variant, case, a) is some(x)
      and notation.contents_of(variant, case, b) is some(y) {
    alike_spell_alike(notation, held_rule, held, x, y)
  }
}

// A valid record of shared fields has no other members.
internal proof fn shared_has_only_its_names(notation: Notation, shared: Shared, value: Tree) {
  require shared.is_in(notation.schema.nodes), notation.is_valid(shared.rule, value)
  claim has_all_in(value, shared.names)
}

proof fn alike_hold_alike(tagging: Tagging, tag: Text, a: Tree, b: Tree) {
  require are_alike(a, b)
  claim are_alike(tagging.contents_of(tag, a), tagging.contents_of(tag, b))
  claim tagging.is_bare(tag, a) == tagging.is_bare(tag, b)
  claim tagging.tag_of(a) == tagging.tag_of(b)
}

// Listing old tags takes no meaning away from a document that has the current ones.
internal proof fn current_is_read(notation: Notation, rule: Rule, meaning: Meaning, value: Tree) {
  require notation.current().spells(rule, meaning, value)
  claim notation.spells(rule, meaning, value)

  node = notation.schema.nodes[rule]
  if node is :array(array) and value is :list(items) and meaning is :items(all) {
    prove every i, each in all { notation.spells(array.item(i), each, items[i]) } by {
      current_is_read(notation, array.item(i), each, items[i])
    }
  }

  if node is :object(object) and value is :object(fields) and meaning is :members(_, all) {
    prove every i, each in all {
      notation.spells(object.member(fields.names[i]), each, fields.values[i])
    } by {
      current_is_read(notation, object.member(fields.names[i]), each, fields.values[i])
    }
  }

  if node is :nullable(inner) and meaning is :present(held) {
    current_is_read(notation, inner, held, value)
  }

  if node is :variant(variant)
      and meaning is :variant(fields, chosen)
      and chosen is :bare(case) | :holding(case, _) {
    own = unshared(variant, value)
    variant_spells(notation.current(), rule, meaning, value)
    if variant.shared is some(shared) {
      current_is_read(notation, shared.rule, fields, shared_part(value, shared.names))
    }

    tag_is_its_own(notation.tagging(variant), notation.tag(variant, case), own)
    if chosen is :holding(_, held)
        and variant.cases.get(case) is some(some(held_rule))
        and notation.current().contents_of(variant, case, own) is some(contents) {
      current_is_read(notation, held_rule, held, contents)
    }
  }
}

internal proof fn null_is_only_null(notation: Notation, rule: Rule, meaning: Meaning, value: Tree) {
  require notation.tells_cases_apart(), notation.spells(rule, meaning, value)
  claim if notation.schema.nodes[rule] is :nullable(_) and value is :null {
    meaning is :plain(:null)
  }

  if notation.schema.nodes[rule] is :nullable(inner) and meaning is :present(held) {
    null_is_only_null(notation, inner, held, value)
  }
}

// Where cases are told apart, no document can be read in two ways.
internal proof fn meaning_is_unique(
  notation: Notation,
  rule: Rule,
  a: Meaning,
  b: Meaning,
  value: Tree,
) {
  require notation.tells_cases_apart()
  require notation.spells(rule, a, value), notation.spells(rule, b, value)
  claim a == b

  node = notation.schema.nodes[rule]
  if node is :array(array) and value is :list(items) and a is :items(xs) and b is :items(ys) {
    prove every i, x in xs { x == ys[i] } by {
      meaning_is_unique(notation, array.item(i), x, ys[i], items[i])
    }
  }

  if node is :object(object)
      and value is :object(fields)
      and a is :members(_, xs)
      and b is :members(_, ys) {
    prove every i, x in xs { x == ys[i] } by {
      meaning_is_unique(notation, object.member(fields.names[i]), x, ys[i], fields.values[i])
    }
  }

  if node is :nullable(inner) and a is :present(x) and b is :present(y) {
    meaning_is_unique(notation, inner, x, y, value)
  }

  if node is :variant(variant)
      and a is :variant(a_fields, a_case)
      and b is :variant(b_fields, b_case)
      and a_case is :bare(first) | :holding(first, _)
      and b_case is :bare(second) | :holding(second, _) {
    variant_spells(notation, rule, a, value)
    variant_spells(notation, rule, b, value)
    if variant.shared is some(shared) {
      meaning_is_unique(notation, shared.rule, a_fields, b_fields, shared_part(value, shared.names))
    }

    prove notation.is_case(variant, first, value) and notation.is_case(variant, second, value)

    // No value is two cases, so only their contents could differ.
    prove first == second
    if a_case is :holding(_, x)
        and b_case is :holding(_, y)
        and variant.cases.get(first) is some(some(held_rule))
        and notation.contents_of(variant, first, unshared(variant, value)) is some(contents) {
      meaning_is_unique(notation, held_rule, x, y, contents)
    }
  }
}

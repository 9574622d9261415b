// Why a value keeps its meaning if its parts do.
part of rewrite

spec fn Rewriter.keeps_items(self, array: Array, before: Tree, after: Tree) -> Bool {
  before is :list(earlier)
    and after is :list(items)
    and items.size == earlier.size >= array.leading.size
    and every i, item in items { @keeps_meaning(array.item(i), earlier[i], item) }
}

spec fn Rewriter.keeps_members(self, object: Object, before: Tree, after: Tree) -> Bool {
  before is :object(earlier)
    and after is :object(fields)
    and fields.names == earlier.names
    and (every name in object.required { before.member_named(name) is not none })
    and every i, name in earlier.names {
      @keeps_meaning(object.member(name), earlier.values[i], fields.values[i])
    }
}

// Whether a variant's value, without its shared fields, is a way to write this case and contents.
spec fn spells_own(notation: Notation, rule: Rule, meaning: Meaning, own: Tree) -> Bool {
  notation.schema.nodes.get(rule) is some(:variant(variant))
    and notation.spells_case(variant, meaning, own)
}

spec fn has_case(notation: Notation, rule: Rule, own: Tree) -> Bool {
  any meaning: Meaning { spells_own(notation, rule, meaning, own) }
}

spec fn Rewriter.keeps_case(self, rule: Rule, before: Tree, after: Tree) -> Bool {
  has_case(@source.notation, rule, before) and every meaning: Meaning {
    if spells_own(@source.notation, rule, meaning, before) {
      spells_own(@target.notation.current(), rule, meaning, after)
    }
  }
}

// The value's shared fields are out, and its case can be told from what's left.
spec fn is_ready(layout: Layout, rule: Rule, own: Tree) -> Bool {
  layout.notation.schema.nodes.get(rule) is some(:variant(_))
    and layout.variants.get(rule) is some(variant)
    and variant.has_distinct_parts(layout.grammar)
    and (not variant.is_sharing() or own is :object(_))
}

proof fn valid_has_case(notation: Notation, rule: Rule, value: Tree) {
  claim if notation.schema.nodes.get(rule) is some(:variant(variant))
      and notation.is_valid(rule, value) {
    notation.has_valid_shared(variant, value) and has_case(notation, rule, unshared(variant, value))
  }
}

proof fn unshared_keeps_meaning(rewriter: Rewriter, rule: Rule, before: Tree, after: Tree) {
  require rewriter.schema.nodes.get(rule) is some(:variant(variant)) and variant.shared is none
  require rewriter.keeps_case(rule, before, after)
  claim rewriter.keeps_meaning(rule, before, after)

  source = rewriter.source.notation
  prove every chosen: Meaning {
    if spells_own(source, rule, chosen, before) { source.is_valid(rule, before) }
  } by {
    variant_spells(source, rule, :variant(:plain(:null), chosen), before)
  }

  prove every meaning: Meaning {
    if source.spells(rule, meaning, before) {
      rewriter.target.notation.current().spells(rule, meaning, after)
    }
  }
}

proof fn parts_keep_meaning(rewriter: Rewriter, rule: Rule, before: Tree, after: Tree) {
  require rule < rewriter.schema.nodes.size
  require match rewriter.schema.nodes[rule] {
    :plain(forms) => after == before and any form in forms { form.admits(before) }
    :array(array) => rewriter.keeps_items(array, before, after)
    :object(object) => rewriter.keeps_members(object, before, after)
    :nullable(inner) => if before is :null {
      after is :null
    } else {
      rewriter.keeps_meaning(inner, before, after)
    }
    :variant(variant) => if variant.shared is none {
      rewriter.keeps_case(rule, before, after)
    } else {
      rewriter.keeps_meaning(rule, before, after)
    }
  }

  claim rewriter.keeps_meaning(rule, before, after)

  source = rewriter.source.notation
  valid_by_parts(source, rule, before)
  if rewriter.schema.nodes[rule] is :variant(variant) and variant.shared is none {
    unshared_keeps_meaning(rewriter, rule, before, after)
    return
  }

  prove every meaning: Meaning {
    if source.spells(rule, meaning, before) {
      rewriter.target.notation.current().spells(rule, meaning, after)
    }
  } by {
    null_is_only_null(source, rule, meaning, before)
  }
}

// What `read_case` goes by: a tagged value's tag, or the rule that an untagged one fits.
spec fn may_be(grammar: Grammar, variant: StyledVariant, case: StyledCase, value: Tree) -> Bool {
  if variant.tagging is :untagged { return grammar.fits(variant.untagged_rule(case), value) }
  tag = case.tag_for(variant.tagging, value)
  variant.tagging.is_bare(tag, value) or variant.tagging.contents_of(tag, value) is not none
}

// The value can only be the case at `position`, with these contents.
spec fn is_reading(
  grammar: Grammar,
  variant: StyledVariant,
  value: Tree,
  position: Size,
  contents: Tree?,
) -> Bool {
  variant.cases.get(position) is some(case)
    and are_alike(
      variant.tagging.contents_of(case.tag_for(variant.tagging, value), value),
      contents,
    )
    and variant.tagging.spells_bare(
      case.tag_for(variant.tagging, value),
      value,
      variant.is_sharing(),
    ) == variant.tagging.is_blank(contents, variant.is_sharing())
    and every index, other in variant.cases {
      index == position or not may_be(grammar, variant, other, value)
    }
}

// A valid value is one of the layout's cases, and one that `read_case` can't pass over.
proof fn valid_by_case(layout: Layout, rule: Rule, value: Tree) {
  require layout.notation.schema.nodes.get(rule) is some(:variant(_))
  claim layout.variants.has(rule)
  claim if has_case(layout.notation, rule, value) {
    any case in layout.variants[rule].cases {
      may_be(layout.grammar, layout.variants[rule], case, value)
    }
  }

  cases_fit(layout.notation, layout.grammar, layout.variants, rule)
}

// Whether a case with these contents has this meaning.
spec fn case_spells(
  notation: Notation,
  styled: StyledVariant,
  case: StyledCase,
  meaning: Meaning,
  contents: Tree?,
) -> Bool {
  rule = case.contents
    else return meaning is :bare(name)
      and name == case.name
      and styled.tagging.is_blank(contents, styled.is_sharing())
  meaning is :holding(name, held)
    and name == case.name
    and contents is some(value)
    and notation.spells(rule, held, value)
}

proof fn reading_spells(
  layout: Layout,
  rule: Rule,
  position: Size,
  value: Tree,
  contents: Tree?,
  meaning: Meaning,
) {
  require layout.notation.schema.nodes.get(rule) is some(:variant(_)), layout.variants.has(rule)
  require is_reading(layout.grammar, layout.variants[rule], value, position, contents)
  claim spells_own(layout.notation, rule, meaning, value) == case_spells(
    layout.notation,
    layout.variants[rule],
    layout.variants[rule].cases[position],
    meaning,
    contents,
  )

  notation = layout.notation
  styled = layout.variants[rule]
  case = styled.cases[position]
  :variant(variant) = notation.schema.nodes[rule] else return
  cases_fit(notation, layout.grammar, layout.variants, rule)
  cases_match(notation, variant, styled)
  if spells_own(notation, rule, meaning, value) and meaning is :bare(name) | :holding(name, _) {
    prove notation.is_own_case(variant, name, value)
    prove every other in styled.cases {
      if other.name == name { may_be(layout.grammar, styled, other, value) }
    }

    prove name == case.name
  }

  if meaning is :holding(_, held)
      and case.contents is some(held_rule)
      and contents is some(x)
      and styled.tagging.contents_of(case.tag_for(styled.tagging, value), value) is some(y) {
    if notation.spells(held_rule, held, x) { alike_spell_alike(notation, held_rule, held, x, y) }
    if notation.spells(held_rule, held, y) { alike_spell_alike(notation, held_rule, held, y, x) }
  }
}

proof fn case_is_read(layout: Layout, rule: Rule, position: Size, value: Tree, contents: Tree?) {
  require layout.notation.schema.nodes.get(rule) is some(:variant(_)), layout.variants.has(rule)
  require is_reading(layout.grammar, layout.variants[rule], value, position, contents)
  claim has_case(layout.notation, rule, value)
    == match layout.variants[rule].cases[position].contents {
      some(held_rule) => contents is some(held) and layout.notation.is_valid(held_rule, held)
      none => layout.variants[rule].tagging.is_blank(contents, layout.variants[rule].is_sharing())
    }

  notation = layout.notation
  case = layout.variants[rule].cases[position]
  prove every meaning: Meaning {
    spells_own(notation, rule, meaning, value)
      == case_spells(notation, layout.variants[rule], case, meaning, contents)
  } by {
    reading_spells(layout, rule, position, value, contents, meaning)
  }

  reading_spells(layout, rule, position, value, contents, :bare(case.name))
  if case.contents is some(held_rule) and contents is some(held) {
    prove every meaning: Meaning {
      if notation.spells(held_rule, meaning, held) { has_case(notation, rule, value) }
    } by {
      reading_spells(layout, rule, position, value, contents, :holding(case.name, meaning))
    }
  }
}

spec fn Rewriter.keeps_contents(
  self,
  rule: Rule,
  position: Size,
  before: Tree?,
  after: Tree?,
) -> Bool {
  @schema.nodes.get(rule) is some(:variant(_))
    and @source.variants.get(rule) is some(source)
    and source.cases.get(position) is some(case)
    and match case.contents {
      some(held_rule) => before is some(a) and after is some(b) and @keeps_meaning(held_rule, a, b)
      none => source.tagging.is_blank(before, source.is_sharing()) and after is none
    }
}

proof fn written_is_valid(rewriter: Rewriter, rule: Rule, before: Tree, after: Tree) {
  require rewriter.keeps_meaning(rule, before, after)
  claim rewriter.target.notation.is_valid(rule, after)

  notation = rewriter.target.notation
  prove every meaning: Meaning {
    if notation.current().spells(rule, meaning, after) { notation.spells(rule, meaning, after) }
  } by {
    current_is_read(notation, rule, meaning, after)
  }
}

// Converted contents are valid in the target style, which has left room for their tag.
proof fn tag_has_room(rewriter: Rewriter, rule: Rule, position: Size, before: Tree?, after: Tree?) {
  require rewriter.keeps_contents(rule, position, before, after)
  claim rewriter.target.variants.get(rule) is some(target) and target.tagging.has_room(after)

  notation = rewriter.target.notation
  :variant(variant) = rewriter.schema.nodes[rule] else return
  cases_match(rewriter.source.notation, variant, rewriter.source.variants[rule])
  prove notation.has_room_in(variant)
  if rewriter.source.variants[rule].cases[position].contents is some(held_rule)
      and before is some(found)
      and after is some(held) {
    written_is_valid(rewriter, held_rule, found, held)
  }
}

proof fn case_keeps_meaning(
  rewriter: Rewriter,
  rule: Rule,
  position: Size,
  value: Tree,
  before: Tree?,
  after: Tree?,
  written: Tree,
) {
  require rewriter.keeps_contents(rule, position, before, after)
  require is_reading(
    rewriter.source.grammar,
    rewriter.source.variants[rule],
    value,
    position,
    before,
  )
  require rewriter.target.variants.get(rule) is some(target)
    and target.cases.get(position) is some(case)
    and if after is none {
      target.tagging.spells_bare(case.tag, written, target.is_sharing())
    } else {
      are_alike(target.tagging.contents_of(case.tag, written), after)
    }

  claim rewriter.keeps_case(rule, value, written)

  notation = rewriter.target.notation.current()
  styled = rewriter.target.variants[rule]
  target_case = styled.cases[position]
  :variant(variant) = rewriter.schema.nodes[rule] else return
  cases_match(rewriter.target.notation, variant, styled)
  cases_match(rewriter.source.notation, variant, rewriter.source.variants[rule])
  case_is_read(rewriter.source, rule, position, value, before)
  prove every meaning: Meaning {
    if spells_own(rewriter.source.notation, rule, meaning, value) {
      spells_own(notation, rule, meaning, written)
    }
  } by {
    reading_spells(rewriter.source, rule, position, value, before, meaning)
    if meaning is :holding(_, held)
        and target_case.contents is some(held_rule)
        and after is some(x)
        and styled.tagging.contents_of(target_case.tag, written) is some(y) {
      alike_spell_alike(notation, held_rule, held, x, y)
    }
  }
}

spec fn has_shared(schema: Schema, rule: Rule, shared: Shared) -> Bool {
  schema.nodes.get(rule) is some(:variant(variant)) and identical(variant.shared, some(shared))
}

spec fn is_split(whole: Tree, names: Set<Text>, fields: Tree, own: Tree) -> Bool {
  whole is :object(_)
    and are_alike(shared_part(whole, names), fields)
    and are_alike(own_part(whole, names), own)
}

proof fn findings_hold_in_parts(
  findings: Findings,
  grammar: Grammar,
  whole: Tree,
  names: Set<Text>,
  fields: Tree,
  own: Tree,
) {
  require findings.are_true_of(grammar, whole), is_split(whole, names, fields, own)
  claim findings.are_true_of(grammar, fields) and findings.are_true_of(grammar, own)
  claim own is :object(_)

  prove every name: Text {
    fields.member_named(name) == shared_part(whole, names).member_named(name)
      and own.member_named(name) == own_part(whole, names).member_named(name)
  }
}

proof fn valid_has_parts(
  notation: Notation,
  rule: Rule,
  shared: Shared,
  whole: Tree,
  fields: Tree,
  own: Tree,
) {
  require has_shared(notation.schema, rule, shared), is_split(whole, shared.names, fields, own)
  claim notation.schema.nodes.get(shared.rule) is some(:object(record))
    and if notation.is_valid(rule, whole) {
      notation.has_valid_members(record, fields) and has_case(notation, rule, own)
    }

  :variant(variant) = notation.schema.nodes[rule] else return
  prove shared.is_in(notation.schema.nodes)
  if not notation.is_valid(rule, whole) { return }
  valid_has_case(notation, rule, whole)
  valid_by_parts(notation, shared.rule, fields)
  prove every chosen: Meaning {
    if spells_own(notation, rule, chosen, own_part(whole, shared.names)) {
      spells_own(notation, rule, chosen, own)
    }
  } by {
    alike_spell_case(notation, variant, chosen, own_part(whole, shared.names), own)
  }
}

// Cases may overlap only if the shared fields have no value, and here is one.
proof fn valid_shared_leave_a_case(layout: Layout, rule: Rule, shared: Shared, fields: Tree) {
  require has_shared(layout.notation.schema, rule, shared),
    layout.notation.is_valid(shared.rule, fields)
  claim layout.variants.get(rule) is some(variant) and variant.has_distinct_parts(layout.grammar)
}

// Each pair is a value's shared fields and the rest of it.
spec fn Rewriter.keeps_parts(
  self,
  rule: Rule,
  shared: Shared,
  before: (Tree, Tree),
  after: (Tree, Tree),
) -> Bool {
  has_shared(@schema, rule, shared)
    and @keeps_meaning(shared.rule, before.0, after.0)
    and @keeps_case(rule, before.1, after.1)
}

// Both converted parts are valid in the target style, which keeps their names apart.
proof fn shared_have_room(
  rewriter: Rewriter,
  rule: Rule,
  shared: Shared,
  before: (Tree, Tree),
  after: (Tree, Tree),
) {
  require rewriter.keeps_parts(rule, shared, before, after)
  claim has_all_in(after.0, shared.names) and has_none_of(after.1, shared.names)

  notation = rewriter.target.notation
  :variant(variant) = rewriter.schema.nodes[rule] else return
  written_is_valid(rewriter, shared.rule, before.0, after.0)
  shared_has_only_its_names(notation, shared, after.0)
  prove every chosen: Meaning {
    if spells_own(notation.current(), rule, chosen, after.1) {
      spells_own(notation, rule, chosen, after.1)
    }
  }

  prove notation.has_room_beside(variant) and has_case(notation, rule, after.1)
  prove any case, _ in variant.cases { notation.is_own_case(variant, case, after.1) }
}

proof fn split_spells(
  notation: Notation,
  rule: Rule,
  shared: Shared,
  meaning: Meaning,
  whole: Tree,
  parts: (Tree, Tree),
) {
  require has_shared(notation.schema, rule, shared), is_split(whole, shared.names, parts.0, parts.1)
  claim notation.spells(rule, meaning, whole)
    == (meaning is :variant(fields, chosen)
      and notation.spells(shared.rule, fields, parts.0)
      and spells_own(notation, rule, chosen, parts.1))

  :variant(variant) = notation.schema.nodes[rule] else return
  :variant(common, case) = meaning else return
  (a, b) = (shared_part(whole, shared.names), own_part(whole, shared.names))
  if notation.spells(shared.rule, common, a) {
    alike_spell_alike(notation, shared.rule, common, a, parts.0)
  }

  if notation.spells_case(variant, case, parts.1) {
    alike_spell_case(notation, variant, case, parts.1, b)
  }
}

proof fn whole_keeps_meaning(
  rewriter: Rewriter,
  rule: Rule,
  shared: Shared,
  value: Tree,
  before: (Tree, Tree),
  after: (Tree, Tree),
  written: Tree,
) {
  require rewriter.keeps_parts(rule, shared, before, after)
  require is_split(value, shared.names, before.0, before.1),
    is_split(written, shared.names, after.0, after.1)
  claim rewriter.keeps_meaning(rule, value, written)

  source = rewriter.source.notation
  prove every fields: Meaning {
    every chosen: Meaning {
      if source.spells(shared.rule, fields, before.0)
          and spells_own(source, rule, chosen, before.1) {
        source.is_valid(rule, value)
      }
    }
  } by {
    split_spells(source, rule, shared, :variant(fields, chosen), value, before)
  }

  prove every meaning: Meaning {
    if source.spells(rule, meaning, value) {
      rewriter.target.notation.current().spells(rule, meaning, written)
    }
  } by {
    split_spells(source, rule, shared, meaning, value, before)
    split_spells(rewriter.target.notation.current(), rule, shared, meaning, written, after)
  }
}

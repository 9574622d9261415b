// Why a value keeps its meaning if its parts do.
part of rewrite

spec fn Rewriter.keeps_items(self, array: Array, before: Tree, after: Tree) -> Bool {
  before is :list(earlier)
    and after is :list(items)
    and items.size == earlier.size >= array.leading.size
    and every i, item in items { @keeps_meaning(array.item(i), earlier[i], item) }
}

spec fn Rewriter.keeps_members(self, object: Object, before: Tree, after: Tree) -> Bool {
  before is :object(earlier)
    and after is :object(fields)
    and fields.names == earlier.names
    and (every name in object.required { before.member_named(name) is not none })
    and every i, name in earlier.names {
      @keeps_meaning(object.member(name), earlier.values[i], fields.values[i])
    }
}

proof fn parts_keep_meaning(rewriter: Rewriter, rule: Rule, before: Tree, after: Tree) {
  require rule < rewriter.schema.nodes.size
  require match rewriter.schema.nodes[rule] {
    :plain(forms) => after == before and any form in forms { form.admits(before) }
    :array(array) => rewriter.keeps_items(array, before, after)
    :object(object) => rewriter.keeps_members(object, before, after)
    :nullable(inner) => if before is :null {
      after is :null
    } else {
      rewriter.keeps_meaning(inner, before, after)
    }
    :variant(_) => rewriter.keeps_meaning(rule, before, after)
  }

  claim rewriter.keeps_meaning(rule, before, after)

  source = rewriter.source.notation
  valid_by_parts(source, rule, before)
  prove every meaning: Meaning {
    if source.spells(rule, meaning, before) {
      rewriter.target.notation.spells(rule, meaning, after)
    }
  } by {
    null_is_only_null(source, rule, meaning, before)
  }
}

// What `read_case` goes by: a tagged value's tag, or the rule that an untagged one fits.
spec fn may_be(grammar: Grammar, variant: StyledVariant, case: StyledCase, value: Tree) -> Bool {
  if variant.tagging is :untagged { return grammar.fits(variant.untagged_rule(case), value) }
  variant.tagging.is_bare(case.tag, value)
    or variant.tagging.contents_of(case.tag, value) is not none
}

// The value can only be the case at `position`, with these contents.
spec fn is_reading(
  grammar: Grammar,
  variant: StyledVariant,
  value: Tree,
  position: Size,
  contents: Tree?,
) -> Bool {
  variant.cases.get(position) is some(case)
    and are_alike(variant.tagging.contents_of(case.tag, value), contents)
    and variant.tagging.is_bare(case.tag, value) == variant.tagging.is_blank(contents)
    and every index, other in variant.cases {
      index == position or not may_be(grammar, variant, other, value)
    }
}

// A valid value is one of the layout's cases, and one that `read_case` can't pass over.
proof fn valid_by_case(layout: Layout, rule: Rule, value: Tree) {
  require layout.notation.schema.nodes.get(rule) is some(:variant(_))
  claim layout.variants.has(rule)
  claim if layout.notation.is_valid(rule, value) {
    any case in layout.variants[rule].cases {
      may_be(layout.grammar, layout.variants[rule], case, value)
    }
  }

  cases_fit(layout.notation, layout.grammar, layout.variants, rule)
}

// Whether a case with these contents has this meaning.
spec fn case_spells(
  notation: Notation,
  styled: StyledVariant,
  case: StyledCase,
  meaning: Meaning,
  contents: Tree?,
) -> Bool {
  rule = case.contents
    else return meaning is :bare(name) and name == case.name and styled.tagging.is_blank(contents)
  meaning is :holding(name, held)
    and name == case.name
    and contents is some(value)
    and notation.spells(rule, held, value)
}

proof fn reading_spells(
  layout: Layout,
  rule: Rule,
  position: Size,
  value: Tree,
  contents: Tree?,
  meaning: Meaning,
) {
  require layout.notation.schema.nodes.get(rule) is some(:variant(_)), layout.variants.has(rule)
  require is_reading(layout.grammar, layout.variants[rule], value, position, contents)
  claim layout.notation.spells(rule, meaning, value) == case_spells(
    layout.notation,
    layout.variants[rule],
    layout.variants[rule].cases[position],
    meaning,
    contents,
  )

  notation = layout.notation
  styled = layout.variants[rule]
  case = styled.cases[position]
  :variant(variant) = notation.schema.nodes[rule] else return
  cases_fit(notation, layout.grammar, layout.variants, rule)
  cases_match(notation, variant, styled)
  if notation.spells(rule, meaning, value) and meaning is :bare(name) | :holding(name, _) {
    prove notation.is_case(variant, name, value)
    prove every other in styled.cases {
      if other.name == name { may_be(layout.grammar, styled, other, value) }
    }

    prove name == case.name
  }

  if meaning is :holding(_, held)
      and case.contents is some(held_rule)
      and contents is some(x)
      and styled.tagging.contents_of(case.tag, value) is some(y) {
    if notation.spells(held_rule, held, x) { alike_spell_alike(notation, held_rule, held, x, y) }
    if notation.spells(held_rule, held, y) { alike_spell_alike(notation, held_rule, held, y, x) }
  }
}

proof fn case_is_read(layout: Layout, rule: Rule, position: Size, value: Tree, contents: Tree?) {
  require layout.notation.schema.nodes.get(rule) is some(:variant(_)), layout.variants.has(rule)
  require is_reading(layout.grammar, layout.variants[rule], value, position, contents)
  claim layout.notation.is_valid(rule, value)
    == match layout.variants[rule].cases[position].contents {
      some(held_rule) => contents is some(held) and layout.notation.is_valid(held_rule, held)
      none => layout.variants[rule].tagging.is_blank(contents)
    }

  notation = layout.notation
  case = layout.variants[rule].cases[position]
  prove every meaning: Meaning {
    notation.spells(rule, meaning, value)
      == case_spells(notation, layout.variants[rule], case, meaning, contents)
  } by {
    reading_spells(layout, rule, position, value, contents, meaning)
  }

  reading_spells(layout, rule, position, value, contents, :bare(case.name))
  if case.contents is some(held_rule) and contents is some(held) {
    prove every meaning: Meaning {
      if notation.spells(held_rule, meaning, held) { notation.is_valid(rule, value) }
    } by {
      reading_spells(layout, rule, position, value, contents, :holding(case.name, meaning))
    }
  }
}

spec fn Rewriter.keeps_contents(
  self,
  rule: Rule,
  position: Size,
  before: Tree?,
  after: Tree?,
) -> Bool {
  @schema.nodes.get(rule) is some(:variant(_))
    and @source.variants.get(rule) is some(source)
    and source.cases.get(position) is some(case)
    and match case.contents {
      some(held_rule) => before is some(a) and after is some(b) and @keeps_meaning(held_rule, a, b)
      none => source.tagging.is_blank(before) and after is none
    }
}

// Converted contents are valid in the target style, which has left room for their tag.
proof fn tag_has_room(rewriter: Rewriter, rule: Rule, position: Size, before: Tree?, after: Tree?) {
  require rewriter.keeps_contents(rule, position, before, after)
  claim rewriter.target.variants.get(rule) is some(target) and target.tagging.has_room(after)

  notation = rewriter.target.notation
  :variant(variant) = rewriter.schema.nodes[rule] else return
  cases_match(rewriter.source.notation, variant, rewriter.source.variants[rule])
  prove notation.has_room_in(variant)
  prove if rewriter.source.variants[rule].cases[position].contents is some(held_rule)
      and after is some(held) {
    notation.is_valid(held_rule, held)
  }
}

proof fn case_keeps_meaning(
  rewriter: Rewriter,
  rule: Rule,
  position: Size,
  value: Tree,
  before: Tree?,
  after: Tree?,
  written: Tree,
) {
  require rewriter.keeps_contents(rule, position, before, after)
  require is_reading(
    rewriter.source.grammar,
    rewriter.source.variants[rule],
    value,
    position,
    before,
  )
  require rewriter.target.variants.get(rule) is some(target)
    and target.cases.get(position) is some(case)
    and if after is none {
      target.tagging.is_bare(case.tag, written)
    } else {
      are_alike(target.tagging.contents_of(case.tag, written), after)
    }

  claim rewriter.keeps_meaning(rule, value, written)

  notation = rewriter.target.notation
  styled = rewriter.target.variants[rule]
  target_case = styled.cases[position]
  :variant(variant) = rewriter.schema.nodes[rule] else return
  cases_match(notation, variant, styled)
  cases_match(rewriter.source.notation, variant, rewriter.source.variants[rule])
  case_is_read(rewriter.source, rule, position, value, before)
  prove every meaning: Meaning {
    if rewriter.source.notation.spells(rule, meaning, value) {
      notation.spells(rule, meaning, written)
    }
  } by {
    reading_spells(rewriter.source, rule, position, value, before, meaning)
    if meaning is :holding(_, held)
        and target_case.contents is some(held_rule)
        and after is some(x)
        and styled.tagging.contents_of(target_case.tag, written) is some(y) {
      alike_spell_alike(notation, held_rule, held, x, y)
    }
  }
}

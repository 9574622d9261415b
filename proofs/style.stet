// How a layout's variants follow from its schema and its style.
part of style

internal spec fn are_styled(notation: Notation, variants: Map<Rule, StyledVariant>) -> Bool {
  every rule in 0..notation.schema.nodes.size { is_styled_at(notation, variants, rule) }
}

spec fn is_styled_at(notation: Notation, variants: Map<Rule, StyledVariant>, rule: Rule) -> Bool {
  if notation.schema.nodes.get(rule) is some(:variant(variant)) {
    variants.get(rule) is some(styled) and styled.is_styled(notation.style, variant)
  }
}

internal spec fn StyledVariant.is_styled(self, style: Style, variant: Variant) -> Bool {
  @name == variant.name
    and @tagging == (style.overrides.get(variant.name) else style.tagging)
    and @tagging.has_room(none)
    and @cases.size == variant.cases.size
    and (every index, case in @cases { case.is_styled(style, variant, index) })
    and every tag, position in @positions { position < @cases.size and @cases[position].tag == tag }
}

spec fn StyledCase.is_styled(self, style: Style, variant: Variant, position: Int) -> Bool {
  variant.cases.entry_list().get(position) is some(entry)
    and @name == entry.key
    and @contents == entry.value
    and @tag == (style.tags.get((variant.name, @name)) else @name)
}

// The layout has each of a variant's cases, and no others.
internal proof fn cases_match(notation: Notation, variant: Variant, styled: StyledVariant) {
  require styled.is_styled(notation.style, variant)
  claim styled.tagging == notation.tagging(variant)
  claim every case in styled.cases {
    variant.cases.get(case.name) == some(case.contents)
      and case.tag == notation.tag(variant, case.name)
  }

  claim every name, _ in variant.cases {
    any case in styled.cases { case.name == name }
  }

  claim every j, second in styled.cases {
    every i in 0..j { styled.cases[i].name != second.name }
  }
}

// How a layout's variants follow from its schema and its style.
part of style

internal spec fn are_styled(notation: Notation, variants: Map<Rule, StyledVariant>) -> Bool {
  every rule in 0..notation.schema.nodes.size { is_styled_at(notation, variants, rule) }
}

spec fn is_styled_at(notation: Notation, variants: Map<Rule, StyledVariant>, rule: Rule) -> Bool {
  if notation.schema.nodes.get(rule) is some(:variant(variant)) {
    variants.get(rule) is some(styled) and styled.is_styled(notation.style, variant)
  }
}

internal spec fn StyledVariant.is_styled(self, style: Style, variant: Variant) -> Bool {
  @name == variant.name
    and @tagging == (style.overrides.get(variant.name) else style.tagging)
    and @tagging.has_room(none)
    and identical(@shared, variant.shared)
    and @cases.size == variant.cases.size
    and every index, case in @cases { case.is_styled(style, variant, index) }
}

spec fn StyledCase.is_styled(self, style: Style, variant: Variant, position: Int) -> Bool {
  variant.cases.entry_list().get(position) is some(entry)
    and @name == entry.key
    and @contents == entry.value
    and @tag == (style.tags.get((variant.name, @name)) else @name)
    and every tag: Text {
      @reads(tag)
        == (tag == @tag
          or (style.old_tags.get((variant.name, @name)) is some(tags) and tags.has(tag)))
    }
}

// The layout has each of a variant's cases, and no others.
internal proof fn cases_match(notation: Notation, variant: Variant, styled: StyledVariant) {
  require styled.is_styled(notation.style, variant)
  claim styled.tagging == notation.tagging(variant)
  claim every case in styled.cases {
    variant.cases.get(case.name) == some(case.contents)
      and case.tag == notation.tag(variant, case.name)
  }

  claim every case in styled.cases {
    every own: Tree {
      case.tag_for(styled.tagging, own) == notation.tag_for(variant, case.name, own)
    }
  }

  claim every name, _ in variant.cases {
    any case in styled.cases { case.name == name }
  }

  claim every j, second in styled.cases {
    every i in 0..j { styled.cases[i].name != second.name }
  }
}

// Shared fields and untagged cases are objects that can be joined.
spec fn StyledVariant.keeps_parts_apart(self, grammar: Grammar) -> Bool {
  shared = @shared else return true
  (every value: Tree {
    if grammar.fits(shared.rule, value) { has_all_in(value, shared.names) }
  })
    and every case in @cases {
      every value: Tree {
        if grammar.fits(@untagged_rule(case), value) { has_none_of(value, shared.names) }
      }
    }
}

proof fn alike_fit_alike(grammar: Grammar, rule: Rule, a: Tree, b: Tree) {
  require are_alike(a, b), grammar.fits(rule, b)
  claim grammar.fits(rule, a)
}

proof fn joined_fit(
  grammar: Grammar,
  shared: Shared,
  pair: Pair,
  fields: Tree,
  own: Tree,
  value: Tree,
) {
  require grammar.fits(shared.rule, fields), fits_both(grammar, pair, own)
  require are_alike(shared_part(value, shared.names), fields),
    are_alike(own_part(value, shared.names), own)
  claim grammar.fits(shared.rule, shared_part(value, shared.names))
  claim fits_both(grammar, pair, own_part(value, shared.names))

  alike_fit_alike(grammar, shared.rule, shared_part(value, shared.names), fields)
}

proof fn parts_are_apart(
  notation: Notation,
  grammar: Grammar,
  variants: Map<Rule, StyledVariant>,
  rule: Rule,
) {
  require are_styled(notation, variants),
    notation.is_described_by(grammar),
    notation.has_room_for_shared()
  claim if notation.schema.nodes.get(rule) is some(:variant(_))
      and variants.get(rule) is some(styled)
      and styled.tagging is :untagged {
    styled.keeps_parts_apart(grammar)
  }

  cases_fit(notation, grammar, variants, rule)
}

// Apart from shared fields, a value fits an untagged case's rule just if it is that case.
internal proof fn cases_fit(
  notation: Notation,
  grammar: Grammar,
  variants: Map<Rule, StyledVariant>,
  rule: Rule,
) {
  require are_styled(notation, variants), notation.is_described_by(grammar)
  claim if notation.schema.nodes.get(rule) is some(:variant(variant)) {
    variants.get(rule) is some(styled)
      and styled.name == variant.name
      and identical(styled.shared, variant.shared)
      and (if variant.shared is some(shared) {
        every value: Tree {
          grammar.fits(shared.rule, value) == notation.is_valid(shared.rule, value)
        }
      })
      and (every j, second in styled.cases {
        every i in 0..j { styled.cases[i].name != second.name }
      })
      and (styled.tagging is not :untagged or every case in styled.cases {
        every value: Tree {
          grammar.fits(styled.untagged_rule(case), value)
            == notation.is_own_case(variant, case.name, value)
        }
      })
  }

  first_rules_mean(notation)
  empty_object_means(notation)
  if notation.schema.nodes.get(rule) is some(:variant(variant)) {
    cases_match(notation, variant, variants[rule])
  }
}

proof fn tag_is_unique(tagging: Tagging, a: Text, b: Text, value: Tree) {
  require tagging is not :untagged
  require tagging.is_bare(a, value) or tagging.contents_of(a, value) is not none
  require tagging.is_bare(b, value) or tagging.contents_of(b, value) is not none
  claim a == b
}

proof fn checks_tell_cases_apart(
  notation: Notation,
  grammar: Grammar,
  variants: Map<Rule, StyledVariant>,
) {
  require are_styled(notation, variants), notation.is_described_by(grammar)
  require every _, variant in variants { variant.is_checked(grammar) }
  require every node in notation.schema.nodes {
    if node is :nullable(rule) and variants.get(rule) is some(variant) {
      variant.is_never_null(grammar)
    }
  }

  claim notation.tells_cases_apart()

  prove every rule, node in notation.schema.nodes {
    if node is :variant(variant) {
      notation.has_distinct_cases(variant)
        and (not variants[rule].is_never_null(grammar) or not notation.is_valid(rule, :null))
    }
  } by {
    if node is :variant(variant) {
      cases_fit(notation, grammar, variants, rule)
      styled = variants[rule]
      cases_match(notation, variant, styled)
      prove every j, second in styled.cases {
        every i in 0..j {
          every value: Tree {
            not (notation.is_case(variant, styled.cases[i].name, value)
              and notation.is_case(variant, second.name, value))
          }
        }
      } by {
        if styled.tagging is not :untagged {
          own = unshared(variant, value)
          tag_is_unique(
            styled.tagging,
            styled.cases[i].tag_for(styled.tagging, own),
            second.tag_for(styled.tagging, own),
            own,
          )
        }
      }
    }
  }
}

// What stays true of the candidates as they're narrowed, and of the findings as they're kept.
part of choose

// Each is a form of one of the rules, and they include every such form that the value has.
spec fn are_candidates(
  grammar: Grammar,
  candidates: [Candidate],
  rules: [Rule],
  value: Tree,
) -> Bool {
  (every candidate in candidates {
    rules.has(candidate.rule)
      and candidate.rule < grammar.rules.size
      and (any form in grammar.rules[candidate.rule] { identical(form, candidate.form) })
      and candidate.form.admits(value)
  })
    and every rule in rules {
      rule < grammar.rules.size and every form in grammar.rules[rule] {
        if grammar.has_form(form, value) {
          any candidate in candidates { candidate.rule == rule and identical(candidate.form, form) }
        }
      }
    }
}

// This part of the value fits all of the candidates or none of them.
spec fn agree(grammar: Grammar, candidates: [Candidate], step: Step, part: Tree) -> Bool {
  every a in candidates {
    every b in candidates {
      grammar.fits(a.rule_at(step), part) == grammar.fits(b.rule_at(step), part)
    }
  }
}

spec fn part_at(value: Tree, step: Step) -> Tree? {
  claim if result is some(part) { part.weight() < value.weight() }

  match step {
    :item(index) => if value is :list(items) and index < items.size { items[index] } else { none }
    :member(name) => value.member_named(name)
  }
}

// A finding about a part that the value doesn't have, such as a tag that's come off, does no harm.
internal spec fn Findings.are_true_of(self, grammar: Grammar, value: Tree) -> Bool {
  decreases (value.weight(), 0)

  every step, finding in @parts {
    if part_at(value, step) is some(part) { finding.is_true_of(grammar, part) }
  }
}

spec fn Findings.are_true_at(self, grammar: Grammar, step: Step, part: Tree) -> Bool {
  if @parts.get(step) is some(finding) { finding.is_true_of(grammar, part) }
}

spec fn Finding.is_true_of(self, grammar: Grammar, part: Tree) -> Bool {
  decreases (part.weight(), 1)

  (every rule in @asked {
    if grammar.fits(rule, part) { @left.has(rule) }
  })
    and (every a in @left {
      every b in @left { grammar.fits(a, part) == grammar.fits(b, part) }
    })
    and @inside.are_true_of(grammar, part)
}

// What stays true of the candidates as they're narrowed.
part of choose

// Each is a form of one of the rules, and they include every such form that the value has.
spec fn are_candidates(
  grammar: Grammar,
  candidates: [Candidate],
  rules: [Rule],
  value: Tree,
) -> Bool {
  (every candidate in candidates {
    rules.has(candidate.rule)
      and candidate.rule < grammar.rules.size
      and (any form in grammar.rules[candidate.rule] { identical(form, candidate.form) })
      and candidate.form.admits(value)
  })
    and every rule in rules {
      rule < grammar.rules.size and every form in grammar.rules[rule] {
        if grammar.has_form(form, value) {
          any candidate in candidates { candidate.rule == rule and identical(candidate.form, form) }
        }
      }
    }
}

// This part of the value fits all of the candidates or none of them.
spec fn agree(grammar: Grammar, candidates: [Candidate], step: Step, part: Tree) -> Bool {
  every a in candidates {
    every b in candidates {
      grammar.fits(a.rule_at(step), part) == grammar.fits(b.rule_at(step), part)
    }
  }
}

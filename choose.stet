// Decides which of several rules a value is meant to fit.
//
// Trying each rule in turn would take exponential time on nested values. So all the rules go
// through the value together, and they stop as soon as only one is left.
part proofs/choose

import json { Tree }
import ./grammar { Form, Grammar, Rule, nothing }

// One of a rule's forms, which the value hasn't yet been found not to fit.
data Candidate { rule: Rule, form: read Form }

// The way from a value to one of its parts.
type Step = item(Size) | member(Str)

// Returns the position of the one rule that the value may fit, among rules that don't overlap. The
// caller still has to check that it does fit, and can then say where it doesn't.
pub fn choose(grammar: Grammar, rules: [Rule], value: Tree) -> Size? {
  claim every index, rule in rules {
    if grammar.fits(rule, value)
        and every i, other in rules { i == index or not grammar.fits(other, value) } {
      result == index
    }
  }

  left = contenders(grammar, rules, value)
  first = try left.first()
  if left.all(rule => rule == first) { rules.find(first) } else { none }
}

// Returns some of the rules. The value fits none of the others, and either all of these or none.
fn contenders(grammar: Grammar, rules: [Rule], value: Tree) -> List<Rule> {
  claim every rule in result { rules.has(rule) }
  claim every rule in rules {
    if grammar.fits(rule, value) { result.has(rule) }
  }

  claim every a in result {
    every b in result { grammar.fits(a, value) == grammar.fits(b, value) }
  }

  if rules.all(rule => rule == rules[0]) { return copy rules }

  var candidates = admitted(grammar, rules, value)
  if value is :list(items) {
    for index, item in items {
      invariant are_candidates(grammar, candidates, rules, value)
      invariant every i in 0..index { agree(grammar, candidates, :item(i), items[i]) }

      if is_settled(candidates) { break }
      narrow(grammar, edit candidates, :item(index), item)
    }
  } else if value is :object(fields) {
    for index, name in fields.names {
      invariant every i in 0..index {
        agree(grammar, candidates, :member(fields.names[i]), fields.values[i])
      }

      if is_settled(candidates) { break }
      narrow(grammar, edit candidates, :member(name), fields.values[index])
    }
  }

  prove are_candidates(grammar, candidates, rules, value)
  prove is_settled(candidates) or every a in candidates {
    every b in candidates {
      grammar.has_form(a.form, value) == grammar.has_form(b.form, value)
    }
  }

  candidates.map(candidate => candidate.rule)
}

fn admitted(grammar: Grammar, rules: [Rule], value: Tree) -> List<Candidate> {
  from grammar
  claim are_candidates(grammar, result, rules, value)

  var candidates = List<Candidate>()
  for rule in rules {
    for form in grammar.rules[rule] {
      if form.admits(value) { candidates.push(Candidate { rule, form }) }
    }
  }

  candidates
}

fn is_settled(candidates: [Candidate]) -> Bool {
  candidates.all(candidate => candidate.rule == candidates[0].rule)
}

// Drops the candidates that one item or member of the value rules out.
fn narrow(grammar: Grammar, edit candidates: List<Candidate>, step: Step, part: Tree) {
  claim every candidate in candidates {
    any earlier in old candidates { identical(earlier, candidate) }
  }

  claim every earlier in old candidates {
    if grammar.fits(earlier.rule_at(step), part) {
      any candidate in candidates { identical(earlier, candidate) }
    }
  }

  claim agree(grammar, candidates, step, part)

  rules = Set.of(candidates.map(candidate => candidate.rule_at(step)))
  left = Set.of(contenders(grammar, rules.keys(), part))
  candidates.retain(candidate => left.has(candidate.rule_at(step)))
}

fn Candidate.rule_at(self, step: Step) -> Rule {
  match (@form, step) {
    (:array(array), :item(index)) => array.item(index)
    (:object(object), :member(name)) => object.member(name)
    else => nothing
  }
}

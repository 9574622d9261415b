// Decides which of several rules a value is meant to fit.
//
// Trying each rule in turn would take exponential time on nested values. So all the rules go
// through the value together, and they stop as soon as only one is left.
import json { Tree }
import ./grammar { Form, Grammar, Rule }

// One of a rule's forms, which the value hasn't yet been found not to fit.
data Candidate { rule: Rule, form: read Form }

// Returns the position of the one rule that the value may fit, among rules that don't overlap. The
// caller still has to check that it does fit, and can then say where it doesn't.
pub fn choose(grammar: Grammar, rules: [Rule], value: Tree) -> Size? {
  left = contenders(grammar, rules, value)
  first = try left.first()
  if left.all(rule => rule == first) { rules.find(first) } else { none }
}

// Returns some of the rules. The value fits none of the others, and either all of these or none.
fn contenders(grammar: Grammar, rules: [Rule], value: Tree) -> List<Rule> {
  if rules.all(rule => rule == rules[0]) { return copy rules }

  var candidates = List<Candidate>()
  for rule in rules {
    for form in grammar.rules[rule] {
      if form.admits(value) { candidates.push(Candidate { rule, form }) }
    }
  }

  if value is :list(items) {
    for index, item in items {
      if is_settled(candidates) { break }
      narrow(grammar, edit candidates, item, form => form.item(index))
    }
  } else if value is :object(fields) {
    for index, name in fields.names {
      if is_settled(candidates) { break }
      narrow(grammar, edit candidates, fields.values[index], form => form.member(name))
    }
  }

  candidates.map(candidate => candidate.rule)
}

fn is_settled(candidates: [Candidate]) -> Bool {
  candidates.all(candidate => candidate.rule == candidates[0].rule)
}

// Drops the candidates that one item or member of the value rules out.
fn narrow(
  grammar: Grammar,
  edit candidates: List<Candidate>,
  part: Tree,
  rule_of: fn(Form) -> Rule,
) {
  rules = Set.of(candidates.map(candidate => rule_of(candidate.form)))
  left = Set.of(contenders(grammar, rules.keys(), part))
  candidates.retain(candidate => left.has(rule_of(candidate.form)))
}

// Decides which of several rules a value is meant to fit.
//
// Trying each rule in turn would take exponential time on nested values. So all the rules go
// through the value together, and they stop as soon as only one is left. What they find is kept for
// the choices further down, which would otherwise go through it all again.
//
// In an object they start with the fixed strings, wherever those are, since one of them usually
// settles it. Any other member may be large, and would be gone through for every rule.
part proofs/choose

import json { Fields, Tree }
import ./grammar { Form, Grammar, Rule, nothing }

// A search of fewer levels is repeated only a few times, and keeping it could double the memory.
const min_kept_levels = 8

// One of a rule's forms, which the value hasn't yet been found not to fit.
data Candidate { rule: Rule, form: read Form }

// The way from a value to one of its parts.
pub type Step = item(Size) | member(Text)

// What's been found out about a value's items or members, by a search that went `levels` deep.
pub type Findings { parts: Map<Step, Finding>, levels: Int }

// Of the rules that were `asked` about, `left` are the part's contenders.
data Finding { asked: Set<Rule>, left: Set<Rule>, inside: Findings }

pub fn Findings.new() -> Findings { Findings { parts: Map(), levels: 0 } }

// Removes and returns what's been found out inside one part.
pub fn Findings.take_inside(edit self, step: Step) -> Findings {
  claim every grammar: Grammar {
    every value: Tree {
      if (old self).are_true_of(grammar, value) {
        @are_true_of(grammar, value)
          and if part_at(value, step) is some(part) { result.are_true_of(grammar, part) }
      }
    }
  }

  finding = @parts.swap_remove(step) else return Findings.new()
  take finding.inside
}

// Returns the position of the one rule that the value may fit, among rules that don't overlap. The
// caller still has to check that it does fit, and can then say where it doesn't.
pub fn choose(grammar: Grammar, rules: [Rule], value: Tree, edit findings: Findings) -> Size? {
  proved require findings.are_true_of(grammar, value)
  claim findings.are_true_of(grammar, value)
  claim every index, rule in rules {
    if grammar.fits(rule, value)
        and every i, other in rules { i == index or not grammar.fits(other, value) } {
      result == index
    }
  }

  left = contenders(grammar, rules, value, edit findings)
  first = try left.first()
  if left.all(rule => rule == first) { rules.find(first) } else { none }
}

// Returns some of the rules. The value fits none of the others, and either all of these or none.
fn contenders(grammar: Grammar, rules: [Rule], value: Tree, edit findings: Findings) -> List<Rule> {
  proved require findings.are_true_of(grammar, value)
  claim findings.are_true_of(grammar, value)
  claim every rule in result { rules.has(rule) }
  claim every rule in rules {
    if grammar.fits(rule, value) { result.has(rule) }
  }

  claim every a in result {
    every b in result { grammar.fits(a, value) == grammar.fits(b, value) }
  }

  if rules.all(rule => rule == rules[0]) { return copy rules }

  var candidates = admitted(grammar, rules, value)
  if value is :list(items) {
    for index, item in items {
      invariant are_candidates(grammar, candidates, rules, value)
      invariant findings.are_true_of(grammar, value)
      invariant every i in 0..index { agree(grammar, candidates, :item(i), items[i]) }

      if is_settled(candidates) { break }
      narrow(grammar, edit candidates, :item(index), item, edit findings)
    }
  } else if value is :object(fields) {
    if not is_settled(candidates) {
      narrow_by_marks(grammar, edit candidates, value, edit findings)
    }

    for index, name in fields.names {
      invariant findings.are_true_of(grammar, value)
      invariant every i in 0..index {
        agree(grammar, candidates, :member(fields.names[i]), fields.values[i])
      }

      if is_settled(candidates) { break }
      narrow(grammar, edit candidates, :member(name), fields.values[index], edit findings)
    }
  }

  prove are_candidates(grammar, candidates, rules, value)
  prove is_settled(candidates) or every a in candidates {
    every b in candidates {
      grammar.has_form(a.form, value) == grammar.has_form(b.form, value)
    }
  }

  candidates.map(candidate => candidate.rule)
}

fn admitted(grammar: Grammar, rules: [Rule], value: Tree) -> List<Candidate> {
  from grammar
  claim are_candidates(grammar, result, rules, value)

  var candidates = List<Candidate>()
  for rule in rules {
    for form in grammar.rules[rule] {
      if form.admits(value) { candidates.push(Candidate { rule, form }) }
    }
  }

  candidates
}

// Drops the candidates that an object's fixed strings rule out.
fn narrow_by_marks(
  grammar: Grammar,
  edit candidates: List<Candidate>,
  value: Tree,
  edit findings: Findings,
) {
  proved require findings.are_true_of(grammar, value)
  claim findings.are_true_of(grammar, value)
  claim every rules: List<Rule> {
    if are_candidates(grammar, old candidates, rules, value) {
      are_candidates(grammar, candidates, rules, value)
    }
  }

  :object(fields) = value else return
  for turn, index in marks_in(grammar, fields) {
    invariant findings.are_true_of(grammar, value)

    if is_settled(candidates) { return }

    // There may be many marks that all the candidates have in common. So after the likeliest one,
    // a mark is passed over unless the first and the last candidate differ in it.
    step = Step.member(fields.names[index])
    (first, last) = (candidates[0], candidates[candidates.size - 1])
    if turn == 0 or first.rule_at(step) != last.rule_at(step) {
      narrow(grammar, edit candidates, step, fields.values[index], edit findings)
    }
  }
}

// Returns the positions of an object's marks, with those that tell the most forms apart first.
fn marks_in(grammar: Grammar, fields: Fields) -> List<Size> {
  var found = List<(Size, Size)>()
  for index, name in fields.names {
    if fields.values[index] is :text(_) and grammar.marks.get(name) is some(count) {
      found.push((index, count))
    }
  }

  found.sort_by(((_, count)) => -count)
  found.map(((index, _)) => index)
}

fn is_settled(candidates: [Candidate]) -> Bool {
  candidates.all(candidate => candidate.rule == candidates[0].rule)
}

// Drops the candidates that one item or member of the value rules out.
fn narrow(
  grammar: Grammar,
  edit candidates: List<Candidate>,
  step: Step,
  part: Tree,
  edit findings: Findings,
) {
  proved require findings.are_true_at(grammar, step, part)
  claim findings.are_true_at(grammar, step, part)
  claim every other, finding in findings.parts {
    other == step or identical((old findings).parts.get(other), some(finding))
  }

  claim every candidate in candidates {
    any earlier in old candidates { identical(earlier, candidate) }
  }

  claim every earlier in old candidates {
    if grammar.fits(earlier.rule_at(step), part) {
      any candidate in candidates { identical(earlier, candidate) }
    }
  }

  claim agree(grammar, candidates, step, part)

  rules = Set.of(candidates.map(candidate => candidate.rule_at(step)))
  if rules.size == 1 { return }

  var finding = findings.parts.swap_remove(step)
    else Finding { asked: Set(), left: Set(), inside: Findings.new() }
  if not finding.asked.has_all(rules) {
    finding.left = Set.of(contenders(grammar, rules.keys(), part, edit finding.inside))
    finding.asked = rules
  }

  prove finding.is_true_of(grammar, part)
  candidates.retain(candidate => finding.left.has(candidate.rule_at(step)))
  prove every candidate in candidates { finding.left.has(candidate.rule_at(step)) }
  prove agree(grammar, candidates, step, part)
  findings.levels = max(findings.levels, finding.inside.levels + 1)
  if finding.inside.levels >= min_kept_levels { findings.parts[step] = finding }
}

fn Candidate.rule_at(self, step: Step) -> Rule {
  match (@form, step) {
    (:array(array), :item(index)) => array.item(index)
    (:object(object), :member(name)) => object.member(name)
    else => nothing
  }
}

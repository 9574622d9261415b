// Finds a value that fits two rules, or shows that there is none.
//
// Two forms have a value in common if they're of the same kind, and each part that either one
// requires has a value that fits both of its rules. Those pairs of rules are the forms' "needs".
// Rules can be recursive, so we collect every pair that could matter, and then work upward from
// the pairs that need nothing. A pair that's never reached has no finite value in common.
import json { Tree }
import ./grammar { Array, Form, Grammar, Object, Rule }

pub type Pair = (Rule, Rule)

// `value` fits both rules of the pair at `index`.
pub data Overlap { index: Size, value: Tree }

// For each pair that overlaps, the positions of two of its rules' forms that do.
type Meetings = Map<Pair, (Size, Size)>

// Returns the first of the pairs whose rules have a value in common.
pub fn find_overlap(grammar: Grammar, pairs: [Pair]) -> Overlap? {
  meetings = find_meetings(grammar, with_needs(grammar, pairs))
  index = try pairs.find_where(pair => meetings.has(pair))
  Overlap { index, value: common_value(grammar, meetings, pairs[index]) }
}

// Returns these pairs, along with all that they need at any depth.
fn with_needs(grammar: Grammar, pairs: [Pair]) -> Set<Pair> {
  var seen = Set.of(pairs), waiting = copy pairs
  while waiting.pop() is some(pair) {
    for a in grammar.rules[pair.0] {
      for b in grammar.rules[pair.1] {
        needed = needs(a, b) else continue
        for need in needed {
          if seen.add(need) { waiting.push(need) }
        }
      }
    }
  }

  seen
}

// Each round builds only on earlier ones, so the values that we show are as shallow as can be.
fn find_meetings(grammar: Grammar, pairs: Set<Pair>) -> Meetings {
  var meetings = Meetings()
  loop {
    var found = Meetings()
    for pair in pairs {
      if not meetings.has(pair) and meeting(grammar, meetings, pair) is some(forms) {
        found[pair] = forms
      }
    }

    if found.is_empty() { return meetings }
    for pair, forms in found { meetings[pair] = forms }
  }
}

// Finds two forms whose needs are all known to overlap.
fn meeting(grammar: Grammar, known: Meetings, pair: Pair) -> (Size, Size)? {
  for i, a in grammar.rules[pair.0] {
    for j, b in grammar.rules[pair.1] {
      if needs(a, b) is some(needed) and needed.all(need => known.has(need)) { return (i, j) }
    }
  }

  none
}

// Returns none if the forms have nothing in common, whatever their parts are.
fn needs(a: Form, b: Form) -> List<Pair>? {
  match (a, b) {
    (:array(x), :array(y)) => item_needs(x, y)
    (:object(x), :object(y)) =>
      (x.required + y.required).map(name => (x.member(name), y.member(name)))
    else => if common_scalar(a, b) is none { none } else { [] }
  }
}

fn item_needs(a: Array, b: Array) -> List<Pair> {
  List.filled_by(max(a.leading.size, b.leading.size), index => (a.item(index), b.item(index)))
}

fn common_scalar(a: Form, b: Form) -> Tree? {
  match (a, b) {
    (:null, :null) => :null
    (:bool(x), :bool(y)) if x == y => :bool(x)
    (:integer | :number, :integer | :number) => json.from_int(0)
    (:text, :text) => :text("")
    (:text, :exact_text(text)) | (:exact_text(text), :text) => :text(text)
    (:exact_text(x), :exact_text(y)) if x == y => :text(x)
    else => none
  }
}

// allow(may-not-terminate): each meeting needs only pairs that met in an earlier round
fn common_value(grammar: Grammar, meetings: Meetings, pair: Pair) -> Tree {
  (i, j) = meetings[pair]
  a = grammar.rules[pair.0][i]
  b = grammar.rules[pair.1][j]
  match (a, b) {
    (:array(x), :array(y)) =>
      :list(item_needs(x, y).map(need => common_value(grammar, meetings, need)))
    (:object(x), :object(y)) => {
      var object = json.from_members([])
      for name in x.required + y.required {
        if object.get(name) is none {
          _ = object.put(name, common_value(grammar, meetings, (x.member(name), y.member(name))))
        }
      }

      object
    }
    else => common_scalar(a, b) else panic("forms that meet have a value in common")
  }
}

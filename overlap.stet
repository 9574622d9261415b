// Finds a value that fits two rules, or shows that there is none.
//
// Two forms have a value in common if they're of the same kind, and each part that either one
// requires has a value that fits both of its rules. Those pairs of rules are the forms' "needs".
// Rules can be recursive, so we collect every pair that could matter, and then work upward from
// the pairs that need nothing. A pair that's never reached has no finite value in common.
//
// Most forms have one need that plainly can't be met, such as two different tags. Their other needs
// don't matter then, and we leave those out, since they may lead to every pair in the grammar.
part proofs/overlap

import json { Tree }
import ./grammar { Array, Form, Grammar, Object, Rule }

// How many comparisons a quick look at a pair may make, of forms or of strings. Nothing remembers
// its answer, so a longer one could cost more than it saves.
const max_quick_comparisons = 64

pub type Pair = (Rule, Rule)

// `value` fits both rules of the pair at `index`.
pub data Overlap { index: Size, value: Tree }

// For each pair that overlaps, the positions of two of its rules' forms that do.
type Meetings = Map<Pair, (Size, Size)>

// Returns the first of the pairs whose rules have a value in common.
pub fn find_overlap(grammar: Grammar, pairs: [Pair]) -> Overlap? {
  claim if result is some(overlap) {
    overlap.index < pairs.size and fits_both(grammar, pairs[overlap.index], overlap.value)
  } else {
    every pair in pairs {
      every value: Tree { not fits_both(grammar, pair, value) }
    }
  }

  all_pairs = with_needs(grammar, pairs)
  meetings = find_meetings(grammar, all_pairs)
  prove every pair in pairs {
    every value: Tree { meetings.has(pair) or not fits_both(grammar, pair, value) }
  } by {
    no_meeting_is_missed(grammar, all_pairs, meetings, pair, value)
  }

  index = try pairs.find_where(pair => meetings.has(pair))
  Overlap { index, value: common_value(grammar, meetings, pairs[index]) }
}

// Returns these pairs, along with all the needs that could matter to them at any depth.
fn with_needs(grammar: Grammar, pairs: [Pair]) -> Set<Pair> {
  claim every pair in pairs { result.has(pair) }
  claim every pair in result { has_needs_of(grammar, result, pair) }

  var seen = Set.of(pairs), waiting = copy pairs
  while waiting.pop() is some(pair) {
    invariant every given in pairs { seen.has(given) }
    invariant every each in seen { waiting.has(each) or has_needs_of(grammar, seen, each) }

    new_needs = direct_needs(grammar, pair).keys().filter(need => not seen.has(need))
    seen.extend(new_needs)
    waiting.extend(new_needs)
  }

  seen
}

fn direct_needs(grammar: Grammar, pair: Pair) -> Set<Pair> {
  claim has_needs_of(grammar, result, pair)

  var all = Set<Pair>()
  for a in grammar.rules[pair.0] {
    for b in grammar.rules[pair.1] {
      needed = needs(a, b)
      if not needed.any(need => is_plainly_empty(grammar, need)) { all.extend(needed) }
    }
  }

  all
}

// Whether a quick look shows that no value fits both rules.
fn is_plainly_empty(grammar: Grammar, pair: Pair) -> Bool {
  claim if result {
    every value: Tree { not fits_both(grammar, pair, value) }
  }

  (left, right) = (grammar.rules[pair.0], grammar.rules[pair.1])
  if left.size * right.size > max_quick_comparisons { return false }
  for i, a in left {
    invariant every done in left[..i] {
      every b in right { not can_meet(done, b) }
    }

    for b in right {
      if not is_quick_to_compare(a, b) or can_meet(a, b) { return false }
    }
  }

  true
}

fn is_quick_to_compare(a: Form, b: Form) -> Bool {
  (a, b) is not (:text_in(x), :text_in(y)) or min(x.size, y.size) <= max_quick_comparisons
}

// Each round builds only on earlier ones, so the values that we show are as shallow as can be.
fn find_meetings(grammar: Grammar, pairs: Set<Pair>) -> Meetings {
  claim are_founded(grammar, result)
  claim every pair in pairs { result.has(pair) or is_stuck(grammar, result, pair) }

  var meetings = Meetings()
  loop {
    invariant are_founded(grammar, meetings)

    var found = Meetings()
    for pair in pairs {
      invariant every each, forms in found { is_founded(grammar, meetings, each, forms) }

      if not meetings.has(pair) and meeting(grammar, meetings, pair) is some(forms) {
        found[pair] = forms
      }
    }

    if found.is_empty() { return meetings }
    spec earlier = meetings
    for pair, forms in found {
      invariant every each, _ in earlier { meetings.has(each) }

      meetings[pair] = forms
    }
  }
}

// Finds two forms whose needs are all known to overlap.
fn meeting(grammar: Grammar, known: Meetings, pair: Pair) -> (Size, Size)? {
  claim if result is some(forms) {
    is_founded(grammar, known, pair, forms)
  } else {
    is_stuck(grammar, known, pair)
  }

  for i, a in grammar.rules[pair.0] {
    for j, b in grammar.rules[pair.1] {
      if can_meet(a, b) and needs(a, b).all(need => known.has(need)) { return (i, j) }
    }
  }

  none
}

// Whether the forms would have a value in common if all their needs were met.
fn can_meet(a: Form, b: Form) -> Bool {
  (a, b) is (:array(_), :array(_)) | (:object(_), :object(_)) or common_scalar(a, b) is not none
}

fn needs(a: Form, b: Form) -> List<Pair> {
  claim every pair: Pair { result.has(pair) == is_need(a, b, pair) }

  match (a, b) {
    (:array(x), :array(y)) =>
      List.filled_by(max(x.leading.size, y.leading.size), i => (x.item(i), y.item(i)))
    (:object(x), :object(y)) =>
      (x.required + y.required).map(name => (x.member(name), y.member(name)))
    else => []
  }
}

fn common_scalar(a: Form, b: Form) -> Tree? {
  match (a, b) {
    (:null, :null) => :null
    (:bool(x), :bool(y)) if x == y => :bool(x)
    (:integer | :number, :integer | :number) => json.from_int(0)
    (:text, :text) => :text("")
    (:text, :exact_text(text)) | (:exact_text(text), :text) => :text(text)
    (:exact_text(x), :exact_text(y)) if x == y => :text(x)
    (:exact_text(text), :text_in(texts)) | (:text_in(texts), :exact_text(text))
      if texts.has(text) => :text(text)
    (:text, :text_in(texts)) | (:text_in(texts), :text) => common_text(texts, texts)
    (:text_in(x), :text_in(y)) => if x.size <= y.size {
      common_text(x, y)
    } else {
      common_text(y, x)
    }
    else => none
  }
}

fn common_text(few: Set<Text>, many: Set<Text>) -> Tree? {
  for text in few {
    if many.has(text) { return :text(text) }
  }

  none
}

// allow(may-not-terminate): each meeting needs only pairs that met in an earlier round
fn common_value(grammar: Grammar, meetings: Meetings, pair: Pair) -> Tree {
  proved require are_founded(grammar, meetings) and meetings.has(pair)
  claim fits_both(grammar, pair, result)

  (i, j) = meetings[pair]
  a = grammar.rules[pair.0][i]
  b = grammar.rules[pair.1][j]
  match (a, b) {
    (:array(x), :array(y)) => common_array(grammar, meetings, x, y)
    (:object(x), :object(y)) => common_object(grammar, meetings, x, y)
    else => common_scalar(a, b) else panic("forms that meet have a value in common")
  }
}

fn common_array(grammar: Grammar, meetings: Meetings, a: Array, b: Array) -> Tree {
  proved require are_founded(grammar, meetings) and are_ready(meetings, :array(a), :array(b))
  claim grammar.has_form(:array(a), result) and grammar.has_form(:array(b), result)

  var items = List<Tree>()
  for index in 0..max(a.leading.size, b.leading.size) {
    items.push(common_value(grammar, meetings, (a.item(index), b.item(index))))
  }

  :list(items)
}

fn common_object(grammar: Grammar, meetings: Meetings, a: Object, b: Object) -> Tree {
  proved require are_founded(grammar, meetings) and are_ready(meetings, :object(a), :object(b))
  claim grammar.has_form(:object(a), result) and grammar.has_form(:object(b), result)

  var object = json.from_members([])
  names = a.required + b.required
  for index, name in names {
    invariant object is :object(_)
    invariant every done in names[..index] { object.member_named(done) is not none }
    invariant every each: Text {
      if object.member_named(each) is some(member) {
        fits_both(grammar, (a.member(each), b.member(each)), member)
      }
    }

    if object.get(name) is not none { continue }
    _ = object.put(name, common_value(grammar, meetings, (a.member(name), b.member(name))))
  }

  prove object is :object(fields)
    and every i, name in fields.names { object.member_named(name) == fields.values[i] }
  object
}

pub spec fn fits_both(grammar: Grammar, pair: Pair, value: Tree) -> Bool {
  grammar.fits(pair.0, value) and grammar.fits(pair.1, value)
}

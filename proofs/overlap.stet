// Why the search for overlaps misses none.
part of overlap

spec fn is_need(a: Form, b: Form, pair: Pair) -> Bool {
  match (a, b) {
    (:array(x), :array(y)) => any index in 0..max(x.leading.size, y.leading.size) {
      pair == (x.item(index), y.item(index))
    }
    (:object(x), :object(y)) => any name in x.required + y.required {
      pair == (x.member(name), y.member(name))
    }
    else => false
  }
}

spec fn forms_of(grammar: Grammar, rule: Rule) -> [Form] {
  if rule < grammar.rules.size { grammar.rules[rule] } else { [] }
}

// One of the two forms' needs can't be met, so the others don't matter.
spec fn is_hopeless(grammar: Grammar, a: Form, b: Form) -> Bool {
  any need: Pair {
    is_need(a, b, need) and every value: Tree { not fits_both(grammar, need, value) }
  }
}

spec fn has_needs_of(grammar: Grammar, all: Set<Pair>, pair: Pair) -> Bool {
  every a in forms_of(grammar, pair.0) {
    every b in forms_of(grammar, pair.1) {
      is_hopeless(grammar, a, b) or every need: Pair {
        if is_need(a, b, need) { all.has(need) }
      }
    }
  }
}

spec fn are_ready(known: Meetings, a: Form, b: Form) -> Bool {
  can_meet(a, b) and every need: Pair {
    if is_need(a, b, need) { known.has(need) }
  }
}

// No two of the pair's forms have all that they need.
spec fn is_stuck(grammar: Grammar, known: Meetings, pair: Pair) -> Bool {
  every a in forms_of(grammar, pair.0) {
    every b in forms_of(grammar, pair.1) { not are_ready(known, a, b) }
  }
}

spec fn is_founded(grammar: Grammar, known: Meetings, pair: Pair, forms: (Size, Size)) -> Bool {
  left = forms_of(grammar, pair.0)
  right = forms_of(grammar, pair.1)
  forms.0 < left.size and forms.1 < right.size and are_ready(known, left[forms.0], right[forms.1])
}

spec fn are_founded(grammar: Grammar, meetings: Meetings) -> Bool {
  every pair, forms in meetings { is_founded(grammar, meetings, pair, forms) }
}

// If a value has two forms, then for each of their needs it has a smaller part that fits both.
proof fn part_for(grammar: Grammar, a: Form, b: Form, need: Pair, value: Tree) {
  require grammar.has_form(a, value), grammar.has_form(b, value), is_need(a, b, need)
  claim any part: Tree {
    part.weight() < value.weight() and fits_both(grammar, need, part)
  }
}

// By induction on the value: its parts show that its forms' needs met, so the pair wasn't stuck.
proof fn no_meeting_is_missed(
  grammar: Grammar,
  all: Set<Pair>,
  meetings: Meetings,
  pair: Pair,
  value: Tree,
) {
  require every each in all { has_needs_of(grammar, all, each) }
  require every each in all { meetings.has(each) or is_stuck(grammar, meetings, each) }
  require all.has(pair)
  decreases value.weight()
  claim if fits_both(grammar, pair, value) { meetings.has(pair) }

  a = forms_of(grammar, pair.0).first_where(form => grammar.has_form(form, value)) else return
  b = forms_of(grammar, pair.1).first_where(form => grammar.has_form(form, value)) else return
  prove every need: Pair {
    if is_need(a, b, need) {
      any part: Tree { fits_both(grammar, need, part) }
    }
  } by {
    part_for(grammar, a, b, need, value)
  }

  prove not is_hopeless(grammar, a, b)
  prove every need: Pair {
    if is_need(a, b, need) { meetings.has(need) }
  } by {
    part_for(grammar, a, b, need, value)
    prove every part: Tree {
      if part.weight() < value.weight() and fits_both(grammar, need, part) { meetings.has(need) }
    } by {
      no_meeting_is_missed(grammar, all, meetings, need, part)
    }
  }

  prove are_ready(meetings, a, b)
}

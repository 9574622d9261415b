// Words for an object's members.
part of tagging

internal spec fn names_of(value: Tree) -> [Text] {
  if value is :object(fields) { fields.names } else { [] }
}

internal spec fn values_of(value: Tree) -> [Tree] {
  if value is :object(fields) { fields.values } else { [] }
}

internal spec fn has_tag(value: Tree, name: Str, tag: Str) -> Bool {
  value.member_named(name) is some(:text(text)) and text == tag
}

// It's an object with no members but these two.
internal spec fn has_only(value: Tree, first: Str, second: Str) -> Bool {
  value is :object(fields) and every name in fields.names { name == first or name == second }
}

internal spec fn without(value: Tree, name: Str) -> Tree {
  claim if value.member_named(name) is some(member) { result.is_after_remove(value, name, member) }
  claim result.member_named(name) is none
  claim every other: Text {
    other == name or result.member_named(other) == value.member_named(other)
  }

  var rest = value
  _ = rest.remove(name)
  rest
}

// A value is written with no tag but the one that it has.
internal proof fn tag_is_its_own(tagging: Tagging, tag: Text, value: Tree) {
  claim if tagging is not :untagged
      and (tagging.is_bare(tag, value) or tagging.contents_of(tag, value) is not none) {
    tagging.tag_of(value) == tag
  }
}

// They're equal. `==` also compares the index that an object keeps of its names, which proofs can't
// follow, so this leaves that out.
internal spec fn are_alike(a: Tree?, b: Tree?) -> Bool {
  if a is some(:object(x)) and b is some(:object(y)) {
    x.names == y.names and x.values == y.values
  } else {
    a == b
  }
}

internal spec fn Tagging.has_tag_first(self, value: Tree) -> Bool {
  if self is :inner(name) | :side_by_side(name, _) { names_of(value).first() == name }
}

// It's an object, and each of its members has one of these names.
internal spec fn has_all_in(value: Tree, names: Set<Text>) -> Bool {
  value is :object(_) and every name: Text { names.has(name) or value.member_named(name) is none }
}

// It's an object, and none of its members has one of these names.
internal spec fn has_none_of(value: Tree, names: Set<Text>) -> Bool {
  value is :object(_) and every name in names { value.member_named(name) is none }
}

internal spec fn chosen_names(all: [Text], names: Set<Text>, is_shared: Bool) -> [Text] {
  all.filter(name => names.has(name) == is_shared)
}

internal spec fn part_of(value: Tree, names: Set<Text>, is_shared: Bool) -> Tree {
  opaque

  claim (result is :object(_)) == (value is :object(_))
  claim names_of(result) == chosen_names(names_of(value), names, is_shared)
  claim every name: Text {
    result.member_named(name)
      == if names.has(name) == is_shared { value.member_named(name) } else { none }
  }

  all = names_of(value)
  var part = value
  for index, name in all {
    invariant (part is :object(_)) == (value is :object(_))
    invariant names_of(part) == chosen_names(all[..index], names, is_shared) + all[index..]
    invariant every each: Text {
      part.member_named(each)
        == if names.has(each) != is_shared and all[..index].has(each) {
          none
        } else {
          value.member_named(each)
        }
    }

    proof one_more_name(value, index, names, is_shared)
    if names.has(name) != is_shared {
      proof names_without(
        part,
        chosen_names(all[..index], names, is_shared),
        name,
        all[index + 1..],
      )
      part = without(part, name)
    }
  }

  part
}

proof fn one_more_name(value: Tree, index: Int, names: Set<Text>, is_shared: Bool) {
  spec all = names_of(value)

  require 0 <= index < all.size

  claim chosen_names(all[..index + 1], names, is_shared)
    == chosen_names(all[..index], names, is_shared)
      + if names.has(all[index]) == is_shared { [all[index]] } else { [] }
  claim not chosen_names(all[..index], names, is_shared).has(all[index])
  claim value.member_named(all[index]) == values_of(value)[index]
}

proof fn names_without(value: Tree, before: [Text], name: Text, after: [Text]) {
  require names_of(value) == before + [name] + after
  claim without(value, name) is :object(_) and names_of(without(value, name)) == before + after
}

// Of the first `count` members of `whole`, it has those that are shared, or those that aren't.
spec fn is_part(part: Tree, whole: Tree, count: Int, names: Set<Text>, is_shared: Bool) -> Bool {
  0 <= count <= names_of(whole).size
    and part is :object(_)
    and names_of(part) == chosen_names(names_of(whole)[..count], names, is_shared)
    and every name in names_of(part) { part.member_named(name) == whole.member_named(name) }
}

proof fn part_is_done(part: Tree, whole: Tree, names: Set<Text>, is_shared: Bool) {
  require whole is :object(_), is_part(part, whole, names_of(whole).size, names, is_shared)
  claim are_alike(part, part_of(whole, names, is_shared))
}

internal proof fn alike_by_name(a: Tree, b: Tree) {
  require a is :object(_), b is :object(_), names_of(a) == names_of(b)
  require every name in names_of(a) { a.member_named(name) == b.member_named(name) }
  claim are_alike(a, b)
}

internal proof fn alike_have_alike_parts(a: Tree, b: Tree, names: Set<Text>) {
  require are_alike(a, b), a is :object(_)
  claim are_alike(shared_part(a, names), shared_part(b, names))
  claim are_alike(own_part(a, names), own_part(b, names))

  alike_by_name(shared_part(a, names), shared_part(b, names))
  alike_by_name(own_part(a, names), own_part(b, names))
}

proof fn parts_of_joined(
  joined: Tree,
  names: Set<Text>,
  shared: Tree,
  own: Tree,
  head: [Text],
  tail: [Text],
) {
  require has_all_in(shared, names), has_none_of(own, names), joined is :object(_)
  require names_of(own) == head + tail, names_of(joined) == head + names_of(shared) + tail
  require every name: Text {
    joined.member_named(name) == (shared.member_named(name) else own.member_named(name))
  }

  claim are_alike(shared_part(joined, names), shared) and are_alike(own_part(joined, names), own)

  prove every name in head + tail { not names.has(name) }

  all_or_none(head, names, false)
  all_or_none(tail, names, false)
  all_or_none(names_of(shared), names, true)
  alike_by_name(shared_part(joined, names), shared)
  alike_by_name(own_part(joined, names), own)
}

proof fn all_or_none(all: [Text], names: Set<Text>, is_shared: Bool) {
  require every name in all { names.has(name) == is_shared }
  claim chosen_names(all, names, is_shared) == all
    and chosen_names(all, names, not is_shared).size == 0
}

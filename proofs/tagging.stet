// Words for an object's members.
part of tagging

internal spec fn names_of(value: Tree) -> [Text] {
  if value is :object(fields) { fields.names } else { [] }
}

internal spec fn values_of(value: Tree) -> [Tree] {
  if value is :object(fields) { fields.values } else { [] }
}

internal spec fn has_tag(value: Tree, name: Str, tag: Str) -> Bool {
  value.member_named(name) is some(:text(text)) and text == tag
}

// It's an object with no members but these two.
internal spec fn has_only(value: Tree, first: Str, second: Str) -> Bool {
  value is :object(fields) and every name in fields.names { name == first or name == second }
}

internal spec fn without(value: Tree, name: Str) -> Tree {
  claim if value.member_named(name) is some(member) { result.is_after_remove(value, name, member) }
  claim result.member_named(name) is none
  claim every other: Text {
    other == name or result.member_named(other) == value.member_named(other)
  }

  var rest = value
  _ = rest.remove(name)
  rest
}

// They're equal. `==` also compares the index that an object keeps of its names, which proofs can't
// follow, so this leaves that out.
internal spec fn are_alike(a: Tree?, b: Tree?) -> Bool {
  if a is some(:object(x)) and b is some(:object(y)) {
    x.names == y.names and x.values == y.values
  } else {
    a == b
  }
}

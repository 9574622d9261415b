// The four ways to write one case of a variant, and how each adds and removes a tag.
part proofs/tagging

import json { Tree }

pub type Tagging =
  | wrapper                                 // {"circle": {"radius": 1}}
  | inner(tag: Text)                        // {"type": "circle", "radius": 1}
  | side_by_side(tag: Text, content: Text)  // {"type": "circle", "value": {"radius": 1}}
  | untagged                                // {"radius": 1}

internal data Detached { tag: Text, contents: Tree? }

// A value that isn't tagged in the way that was expected. Its tag field and its contents field may
// have been taken out, and `rest` has all its others, in their order.
internal data NotTagged { rest: Tree }

// The text that a value has in the place of a tag, if it has any.
internal spec fn Tagging.tag_of(self, value: Tree) -> Text? {
  match self {
    :wrapper => if value is :text(tag) { some(tag) } else { names_of(value).first() }
    :inner(name) | :side_by_side(name, _) if value.member_named(name) is some(:text(tag)) => tag
    else => none
  }
}

// What a value holds, if it's written with this tag. The claims about documents are in these terms.
internal spec fn Tagging.contents_of(self, tag: Str, value: Tree) -> Tree? {
  match self {
    :wrapper if has_only(value, tag, tag) => value.member_named(tag)
    :inner(name) if has_tag(value, name, tag) => without(value, name)
    :side_by_side(name, content) if has_tag(value, name, tag) and has_only(value, name, content) =>
      without(value, name).member_named(content)
    :untagged => value
    else => none
  }
}

// Whether a value is a way to write the bare case that has this tag, with no shared fields.
internal spec fn Tagging.is_bare(self, tag: Str, value: Tree) -> Bool {
  match self {
    :wrapper => (value is :text(text) and text == tag) or @contents_of(tag, value) is some(:null)
    :inner(name) => has_tag(value, name, tag) and has_only(value, name, name)
    :side_by_side(name, _) => (has_tag(value, name, tag) and has_only(value, name, name))
      or @contents_of(tag, value) is some(:null)
    :untagged => value is :null
  }
}

// The same, for any variant. If it has shared fields, the value is the object without them.
internal spec fn Tagging.spells_bare(self, tag: Str, value: Tree, is_sharing: Bool) -> Bool {
  if not is_sharing { return @is_bare(tag, value) }
  if self is :untagged {
    is_empty_object(value)
  } else {
    value is :object(_) and @is_bare(tag, value)
  }
}

// An object's members that have one of these names, in their order.
internal spec fn shared_part(value: Tree, names: Set<Text>) -> Tree { part_of(value, names, true) }

// An object's other members, in their order.
internal spec fn own_part(value: Tree, names: Set<Text>) -> Tree { part_of(value, names, false) }

// Whether a tag can be added to these contents without overwriting anything.
internal fn Tagging.has_room(self, contents: Tree?) -> Bool {
  match self {
    :wrapper | :untagged => true
    :inner(name) => contents is not some(value) or (value is :object(_) and value.get(name) is none)
    :side_by_side(tag, content) => tag != content
  }
}

// Writes a case, apart from any shared fields. `contents` is none if the case is bare.
internal fn Tagging.attach(self, tag: Str, take contents: Tree?, is_sharing: Bool = false) -> Tree {
  require @has_room(contents)
  proved require @has_room(contents)

  // An inner tag is the only field that's added, and every other keeps its value.
  claim if self is :inner(name) {
    member_of(old contents, name) is none
      and result.member_named(name) == Tree.text(tag)
      and every field: Text {
        field == name or result.member_named(field) == member_of(old contents, field)
      }
  }

  claim @has_tag_first(result)
  claim if old contents is some(held) {
    are_alike(@contents_of(tag, result), held)
  } else {
    @spells_bare(tag, result, is_sharing)
  }

  match self {
    :wrapper => match take contents {
      some(value) => object_of(tag, value)
      none => if is_sharing { object_of(tag, :null) } else { :text(tag) }
    }
    :inner(name) => {
      var object = object_of(name, :text(tag))
      if take contents is some(value) { move_members(value, edit object) }
      object
    }
    :side_by_side(name, content) => {
      var object = object_of(name, :text(tag))
      if take contents is some(value) { _ = object.put(content, value) }
      object
    }
    :untagged => contents else if is_sharing { json.from_members([]) } else { :null }
  }
}

// Adds shared fields to what `attach` wrote. They go after its tag field, and before the rest.
internal fn Tagging.join(self, take shared: Tree, take own: Tree) -> Tree {
  require are_apart(shared, own)
  proved require are_apart(shared, own) and @has_tag_first(own)

  // Each member keeps its value, and each of the two parts keeps its order.
  claim every names: Set<Text> {
    if has_all_in(old shared, names) and has_none_of(old own, names) {
      result is :object(_)
        and are_alike(shared_part(result, names), old shared)
        and are_alike(own_part(result, names), old own)
    }
  }

  spec given = own
  spec fields = shared
  var object = json.from_members([])
  if @tag_field() is some(name) and own.remove(name) is some(tag) { _ = object.put(name, tag) }
  spec head = names_of(object)
  spec tail = names_of(own)
  move_members(shared, edit object)
  move_members(own, edit object)
  prove every names: Set<Text> {
    if has_all_in(fields, names) and has_none_of(given, names) {
      are_alike(shared_part(object, names), fields) and are_alike(own_part(object, names), given)
    }
  } by {
    parts_of_joined(object, names, fields, given, head, tail)
  }

  object
}

// Whether they're two objects with no name in common.
fn are_apart(shared: Tree, own: Tree) -> Bool {
  shared is :object(fields)
    and own is :object(_)
    and fields.names.all(name => own.get(name) is none)
}

// Splits an object into the members that have these names, and the rest. Each keeps its order.
internal fn split(take value: Tree, names: Set<Text>) -> (Tree, Tree)? {
  claim (result is not none) == (old value is :object(_))
  claim if result is some((shared, own)) {
    are_alike(shared, shared_part(old value, names)) and are_alike(own, own_part(old value, names))
  }

  spec whole = value
  :object(fields) = edit value else return none
  var shared = json.from_members([]), own = json.from_members([])
  spec var count = 0
  fields.edit_each((name, edit member) => {
    invariant is_part(shared, whole, count, names, true)
    invariant is_part(own, whole, count, names, false)

    prove name == names_of(whole)[count] and member == values_of(whole)[count]
    proof one_more_name(whole, count, names, true)
    moved = replace(edit member, :null)
    if names.has(name) {
      add_member(edit shared, name, moved)
    } else {
      add_member(edit own, name, moved)
    }

    spec count += 1
  })

  proof part_is_done(shared, whole, names, true)
  proof part_is_done(own, whole, names, false)
  (shared, own)
}

fn add_member(edit object: Tree, name: Str, take value: Tree) {
  proved require object is :object(_) and not names_of(object).has(name)
  claim object is :object(_) and names_of(object) == names_of(old object) + [name]
  claim every each: Text {
    object.member_named(each)
      == if each == name { some(old value) } else { (old object).member_named(each) }
  }

  _ = object.put(name, value)
}

// Splits a value into its tag and its contents, or fails if it isn't tagged in this way.
internal fn Tagging.detach(self, take value: Tree) -> Detached fails NotTagged {
  // The value is written with the tag and the contents that are returned, and with no others.
  claim self is :untagged or every tag: Text {
    if succeeds and result.tag == tag {
      are_alike(@contents_of(tag, old value), result.contents)
        and @is_bare(tag, old value) == @is_blank(result.contents)
    } else {
      @contents_of(tag, old value) is none and not @is_bare(tag, old value)
    }
  }

  claim if succeeds { @tag_of(old value) == result.tag }

  match self {
    :wrapper => {
      if value is :text(tag) { return Detached { tag, contents: none } }
      if value is :object(fields) and fields.names.size == 1 {
        tag = copy fields.names[0]
        contents = value.remove(tag)
        return Detached { tag, contents }
      }
    }
    :inner(name) => if value.remove(name) is some(:text(tag)) {
      return Detached { tag, contents: value }
    }
    :side_by_side(name, content) => if value.remove(name) is some(:text(tag)) {
      contents = value.remove(content)
      if is_empty_object(value) { return Detached { tag, contents } }
    }
    :untagged => {}
  }

  fail NotTagged { rest: value }
}

// Whether what came with a tag says nothing, as it must for a bare case.
internal fn Tagging.is_blank(self, contents: Tree?, is_sharing: Bool = false) -> Bool {
  value = contents else return true
  if @adds_to_contents(is_sharing) { is_empty_object(value) } else { value is :null }
}

// Whether a case's contents are a level down, in a field of their own.
internal fn Tagging.has_contents_field(self) -> Bool { self is :wrapper | :side_by_side(_, _) }

// Whether a tag or shared fields are added to a case's contents, which must then be an object. An
// untagged variant with no shared fields has no contents field either, but it adds nothing.
internal fn Tagging.adds_to_contents(self, is_sharing: Bool) -> Bool {
  self is :inner(_) or (is_sharing and self is :untagged)
}

// The field whose value is the tag, if there is one.
internal fn Tagging.tag_field(self) -> Str? {
  match self {
    :inner(name) | :side_by_side(name, _) => name
    :wrapper | :untagged => none
  }
}

// The fields that the tagging names, whatever the case.
internal fn Tagging.reserved_fields(self) -> List<Text> {
  match self {
    :inner(name) => [name]
    :side_by_side(name, content) => [name, content]
    :wrapper | :untagged => []
  }
}

// The field that holds a case's contents, if they have one of their own.
internal fn Tagging.contents_field(self, tag: Str?) -> Str? {
  match self {
    :wrapper => tag
    :side_by_side(_, content) => content
    :inner(_) | :untagged => none
  }
}

// The members are moved, since copying them at each level would take quadratic time.
fn move_members(take source: Tree, edit target: Tree) {
  proved require target is :object(_)
  proved require every name in names_of(target) { source.member_named(name) is none }
  claim target is :object(_)
  claim names_of(target) == names_of(old target) + names_of(old source)
  claim values_of(target) == values_of(old target) + values_of(old source)
  claim every name: Text {
    target.member_named(name)
      == ((old source).member_named(name) else (old target).member_named(name))
  }

  :object(fields) = edit source else return
  fields.edit_each((name, edit value) => { _ = target.put(name, replace(edit value, :null)) })
}

spec fn member_of(contents: Tree?, name: Str) -> Tree? { (try contents).member_named(name) }

fn object_of(name: Str, take value: Tree) -> Tree {
  var object = json.from_members([])
  _ = object.put(name, value)
  object
}

fn is_empty_object(value: Tree) -> Bool { value is :object(fields) and fields.names.is_empty() }

// Taking a tag off gives back that tag, and the contents that it was put on.
pub proof fn detach_undoes_attach(tagging: Tagging, tag: Text, contents: Tree?) {
  require tagging is not :untagged and tagging.has_room(contents)

  claim tagging.detach(tagging.attach(tag, contents)) returns detached
    and detached.tag == tag
    and if tagging is :inner(_) {
      detached.contents is some(:object(_)) and every name: Text {
        member_of(detached.contents, name) == member_of(contents, name)
      }
    } else {
      detached.contents == contents
    }
}

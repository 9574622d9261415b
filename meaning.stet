// Says what a document means, straight from its schema and its style. None of this runs, and it
// uses neither the grammar nor the walk. The claims about those are in these terms.
part proofs/meaning

import json { Tree }
import ./grammar { Array, Grammar, Object, Rule, anything, empty_object, nothing, only_null }
import ./schema { Schema, Shared, Variant }
import ./style { Style }
import ./tagging {
  Tagging, alike_have_alike_parts, are_alike, has_all_in, has_none_of, names_of, own_part,
  shared_part, tag_is_its_own, values_of, without,
}

// A document's cases and contents, in no particular style.
internal spec type Meaning =
  | plain(Tree)
  | plain_object(names: List<Text>, values: List<Tree>)
  | items(List<Meaning>)
  | members(names: List<Text>, values: List<Meaning>)
  | present(Meaning)                         // What a nullable shape holds.
  | variant(shared: Meaning, case: Meaning)  // `shared` is null if the variant shares no fields.
  | bare(case: Text)
  | holding(case: Text, contents: Meaning)

internal spec data Notation { schema: Schema, style: Style }

internal spec fn Notation.tagging(self, variant: Variant) -> Tagging {
  @style.overrides.get(variant.name) else @style.tagging
}

internal spec fn Notation.tag(self, variant: Variant, case: Text) -> Text {
  @style.tags.get((variant.name, case)) else case
}

internal spec fn Notation.is_old_tag(self, variant: Variant, case: Text, tag: Text) -> Bool {
  @style.old_tags.get((variant.name, case)) is some(tags) and tags.has(tag)
}

// The tag that a value needs in order to be this case: the current one, unless it has an old one.
internal spec fn Notation.tag_for(self, variant: Variant, case: Text, own: Tree) -> Text {
  if @tagging(variant).tag_of(own) is some(tag) and @is_old_tag(variant, case, tag) {
    tag
  } else {
    @tag(variant, case)
  }
}

// The same notation with no old tags, which is the one that documents are written in.
internal spec fn Notation.current(self) -> Notation {
  Notation { schema: @schema, style: Style { ..@style, old_tags: Map() } }
}

// Whether a value of the rule's shape is a way to write this meaning.
internal spec fn Notation.spells(self, rule: Rule, meaning: Meaning, value: Tree) -> Bool {
  rule < @schema.nodes.size and match @schema.nodes[rule] {
    :plain(forms) => meaning == as_it_is(value) and any form in forms { form.admits(value) }
    :array(array) => meaning is :items(meanings)
      and value is :list(items)
      and items.size == meanings.size
      and items.size >= array.leading.size
      and every index, each in meanings { @spells(array.item(index), each, items[index]) }
    :object(object) => meaning is :members(names, meanings)
      and value is :object(fields)
      and fields.names == names
      and names.size == meanings.size
      and (every name in object.required { value.member_named(name) is not none })
      and every index, each in meanings {
        @spells(object.member(fields.names[index]), each, fields.values[index])
      }
    :nullable(inner) => match meaning {
      :plain(:null) => value is :null
      :present(held) => held is not :plain(:null) and @spells(inner, held, value)
      else => false
    }
    :variant(variant) => meaning is :variant(fields, chosen)
      and match variant.shared {
        some(shared) =>
          value is :object(_) and @spells(shared.rule, fields, shared_part(value, shared.names))
        none => fields is :plain(:null)
      }
      and match chosen {
        :bare(case) => variant.cases.get(case) is some(none)
          and @is_bare(variant, case, unshared(variant, value))
        :holding(case, held) => variant.cases.get(case) is some(some(held_rule))
          and @contents_of(variant, case, unshared(variant, value)) is some(contents)
          and @spells(held_rule, held, contents)
        else => false
      }
  }
}

// A variant's value without its shared fields, which leaves its tag and its case's part.
internal spec fn unshared(variant: Variant, value: Tree) -> Tree {
  if variant.shared is some(shared) { own_part(value, shared.names) } else { value }
}

internal spec fn Notation.is_bare(self, variant: Variant, case: Text, own: Tree) -> Bool {
  @tagging(variant).spells_bare(@tag_for(variant, case, own), own, variant.shared is not none)
}

internal spec fn Notation.contents_of(self, variant: Variant, case: Text, own: Tree) -> Tree? {
  @tagging(variant).contents_of(@tag_for(variant, case, own), own)
}

internal spec fn as_it_is(value: Tree) -> Meaning {
  if value is :object(fields) { :plain_object(fields.names, fields.values) } else { :plain(value) }
}

// Whether a value means anything at all.
internal spec fn Notation.is_valid(self, rule: Rule, value: Tree) -> Bool {
  any meaning: Meaning { @spells(rule, meaning, value) }
}

// Whether a whole value is this case, with valid shared fields.
internal spec fn Notation.is_case(self, variant: Variant, case: Text, value: Tree) -> Bool {
  @has_valid_shared(variant, value) and @is_own_case(variant, case, unshared(variant, value))
}

internal spec fn Notation.has_valid_shared(self, variant: Variant, value: Tree) -> Bool {
  if variant.shared is some(shared) {
    value is :object(_) and @is_valid(shared.rule, shared_part(value, shared.names))
  }
}

// Whether a value that has no shared fields in it is this case's tag and part.
internal spec fn Notation.is_own_case(self, variant: Variant, case: Text, own: Tree) -> Bool {
  match variant.cases.get(case) {
    some(some(rule)) =>
      @contents_of(variant, case, own) is some(contents) and @is_valid(rule, contents)
    some(none) => @is_bare(variant, case, own)
    none => false
  }
}

// The grammar is right and complete: a value fits one of the schema's rules just if it's valid.
internal spec fn Notation.is_described_by(self, grammar: Grammar) -> Bool {
  grammar.rules.size >= @schema.nodes.size and every rule in 0..@schema.nodes.size {
    every value: Tree { grammar.fits(rule, value) == @is_valid(rule, value) }
  }
}

// No tag would overwrite a field, whatever valid contents its case has.
internal spec fn Notation.has_room_for_tags(self) -> Bool {
  every node in @schema.nodes {
    if node is :variant(variant) { @has_room_in(variant) }
  }
}

internal spec fn Notation.has_room_in(self, variant: Variant) -> Bool {
  every _, contents in variant.cases {
    every value: Tree {
      if contents is some(rule) and @is_valid(rule, value) { @tagging(variant).has_room(value) }
    }
  }
}

// Where a variant has shared fields, a case is always written as an object without their names.
internal spec fn Notation.has_room_for_shared(self) -> Bool {
  every node in @schema.nodes {
    if node is :variant(variant) { @has_room_beside(variant) }
  }
}

internal spec fn Notation.has_room_beside(self, variant: Variant) -> Bool {
  every case, _ in variant.cases {
    every own: Tree {
      if variant.shared is some(shared) and @is_own_case(variant, case, own) {
        has_none_of(own, shared.names)
      }
    }
  }
}

// No value is two cases of one variant, and null is no case of a variant that's nullable.
internal spec fn Notation.tells_cases_apart(self) -> Bool {
  every node in @schema.nodes {
    match node {
      :variant(variant) => @has_distinct_cases(variant)
      :nullable(inner) =>
        @schema.nodes.get(inner) is not some(:variant(_)) or not @is_valid(inner, :null)
      else => true
    }
  }
}

internal spec fn Notation.has_distinct_cases(self, variant: Variant) -> Bool {
  every first, _ in variant.cases {
    every second, _ in variant.cases {
      every value: Tree {
        if @is_case(variant, first, value) and @is_case(variant, second, value) { first == second }
      }
    }
  }
}

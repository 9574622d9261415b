// Refuses a style that would give one name to two things in the same object. Those things are a tag
// field, a contents field, a wrapper's tag, shared fields and a case's own fields.
//
// The first two checks look at a variant by itself, as its style is applied. The other two compare
// what it adds to a case's contents with the names that are there already. `objects_with_room` goes
// by the contents' forms, and catches every such clash that a document could show.
// `check_held_names` comes last, and catches those with a shared field that no form shows.
import ./grammar { Form, Object, Rule }
import ./style { Refusal, StyledVariant }
import ./tagging { Tagging }

// Refuses a tagging whose tag and contents have the same field.
internal fn check_reserved_fields(variant: Str, tagging: Tagging) {
  if tagging is :side_by_side(tag, content) and tag == content {
    fail Refusal.tag_is_content(variant, tag)
  }
}

// Refuses a shared field whose name the tagging needs for itself.
internal fn check_shared_names(variant: StyledVariant) {
  if variant.tagging.reserved_fields().first_where(name => variant.shares(name)) is some(name) {
    fail Refusal.shared_is_reserved(variant.name, name)
  }

  if variant.tagging is not :wrapper { return }
  for case in variant.cases {
    if variant.shares(case.tag) {
      fail Refusal.shared_is_tag(variant.name, case.name, case.tag)
    }

    if case.old_tags.first_where(tag => variant.shares(tag)) is some(tag) {
      fail Refusal.shared_is_tag(variant.name, case.name, tag)
    }
  }
}

// What a variant adds to an object that one of its cases writes.
internal type Addition = inner_tag(field: Str) | shared(names: read Set<Text>)

// Returns a case's forms as objects, if each is one and has room for the addition.
internal fn objects_with_room(
  forms: [Form],
  addition: Addition,
  variant: Str,
  case: Str,
) -> List<Object> {
  claim if succeeds {
    result.size == forms.size and every index, object in result {
      identical(forms[index], Form.object(object)) and addition.has_room_in(object)
    }
  }

  claim if fails refusal {
    match addition {
      :inner_tag(_) => refusal is :not_an_object(_, _) | :tag_is_field(_, _, _)
      :shared(_) => refusal is :shared_needs_object(_, _) | :shared_is_field(_, _, _)
    }
  }

  forms.map(form => {
    :object(object) = form else fail addition.needs_object(variant, case)
    if addition.name_taken_in(object) is some(name) { fail addition.clash(variant, case, name) }
    object
  })
}

// A clash with a shared field goes by what's listed, but a held variant with no finite value may
// have no form to show its names. So this goes through the variants themselves.
internal fn check_held_names(variants: Map<Rule, StyledVariant>) {
  claim if fails refusal { refusal.is_about_room() }

  // With no shared fields there's nothing to find, and the search is slow on long chains.
  if not variants.any((_, variant) => variant.is_sharing()) { return }
  for _, variant in variants {
    if variant.tagging.adds_to_contents(variant.is_sharing()) { check_held_by(variants, variant) }
  }
}

// Compares `outer` with each variant that's written in the same object.
fn check_held_by(variants: Map<Rule, StyledVariant>, outer: StyledVariant) {
  claim if fails refusal { refusal.is_about_room() }

  var seen = Set<Rule>()
  for case in outer.cases {
    var waiting: List<Rule> = [case.contents else continue]
    while waiting.pop() is some(rule) {
      held = variants.get(rule) else continue
      if not seen.add(rule) { continue }
      if outer.tagging is :inner(field) and held.shares(field) {
        fail Addition.inner_tag(field).clash(outer.name, case.name, field)
      }

      names = held.tagging.reserved_fields() + (held.shared?.names.keys() else [])
      if outer.shared is some(shared)
          and names.first_where(name => shared.names.has(name)) is some(name) {
        fail Addition.shared(shared.names).clash(outer.name, case.name, name)
      }

      if not held.tagging.has_contents_field() {
        waiting.append(held.cases.filter_map(each => each.contents))
      }
    }
  }
}

// Returns the first of the added names that the object may have already.
fn Addition.name_taken_in(self, object: Object) -> Text? {
  match self {
    :inner_tag(field) => if not object.rules_out(field) { return field }
    :shared(names) => for name in names {
      if not object.rules_out(name) { return name }
    }
  }

  none
}

fn Addition.clash(self, variant: Str, case: Str, name: Str) -> Refusal {
  match self {
    :inner_tag(_) => :tag_is_field(variant, case, name)
    :shared(_) => :shared_is_field(variant, case, name)
  }
}

fn Addition.needs_object(self, variant: Str, case: Str) -> Refusal {
  match self {
    :inner_tag(_) => :not_an_object(variant, case)
    :shared(_) => :shared_needs_object(variant, case)
  }
}

internal spec fn Addition.has_room_in(self, object: Object) -> Bool {
  match self {
    :inner_tag(field) => object.rules_out(field)
    :shared(names) => every name in names { object.rules_out(name) }
  }
}

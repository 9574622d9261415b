// What the other proofs need to know about a schema's nodes.
part of schema

// They begin with the four rules that every grammar has, and refer only to each other.
internal spec fn are_well_formed(nodes: [Node]) -> Bool {
  nodes.size > empty_object
    and (nodes[anything] is :plain(forms) and are_all_kinds(forms))
    and (nodes[nothing] is :plain(none_at_all) and none_at_all.size == 0)
    and (nodes[only_null] is :plain(just_null) and just_null.size == 1 and just_null[0] is :null)
    and (nodes[empty_object] is :object(empty) and is_empty_record(empty))
    and every node in nodes {
      node.is_well_formed(nodes.size) and node.has_its_record(nodes)
    }
}

internal spec fn is_empty_record(record: Object) -> Bool {
  record.fields.size == 0 and record.required.size == 0 and record.others == nothing
}

internal spec fn Node.has_its_record(self, nodes: [Node]) -> Bool {
  if self is :variant(variant) and variant.shared is some(shared) { shared.is_in(nodes) }
}

internal spec fn Shared.is_in(self, nodes: [Node]) -> Bool {
  nodes.get(@rule) is some(:object(record)) and lists_only(record, @names)
}

// The record lists just these names, and allows no others.
internal spec fn lists_only(record: Object, names: Set<Text>) -> Bool {
  record.others == nothing
    and (every name: Text { record.fields.has(name) == names.has(name) })
    and every name in record.required { names.has(name) }
}

internal spec fn are_all_kinds(forms: [Form]) -> Bool {
  every value: json.Tree {
    any form in forms { form.admits(value) }
  }
}

internal spec fn Node.is_well_formed(self, count: Int) -> Bool {
  match self {
    :plain(forms) => every form in forms { is_plain(form) }
    :array(array) => array.refers_below(count)
    :object(object) => object.refers_below(count)
    :nullable(inner) => inner < count
    :variant(variant) => variant.refers_below(count)
  }
}

// It says nothing about a value's items or members.
internal spec fn is_plain(form: Form) -> Bool {
  match form {
    :array(array) => array.leading.size == 0 and array.rest == anything
    :object(object) => object.fields.size == 0 and object.others == anything
    else => true
  }
}

internal spec fn Variant.refers_below(self, count: Int) -> Bool {
  every _, contents in @cases {
    if contents is some(rule) { rule < count }
  }
}

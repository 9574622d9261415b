test "definitions can refer to themselves and to later ones" {
  schema = Schema.new(:named("Entry"), [
    :variant("Entry", [:bare("link"), :holding("folder", :named("Folder"))]),
    :record("Folder", [:required("entries", :list(:named("Entry")))]),
  ])

  :variant(entry) = schema.nodes[schema.root] else panic("the root is a variant")
  :object(folder) = schema.nodes[try entry.cases["folder"]] else panic("a folder is a record")
  expect schema.nodes[folder.member("entries")] == :array(Array { rest: schema.root })
  expect folder.member("size") == nothing
}

test "equal shapes share a rule" {
  schema = Schema.new(:tuple([:list(:text), :list(:text), :list(:bool)]), [])
  :array(tuple) = schema.nodes[schema.root] else panic("the root is a tuple")
  expect tuple.item(0) == tuple.item(1) and tuple.item(1) != tuple.item(2)
}

test "a name that's missing or repeated is an error" {
  expect Schema.new(:list(:named("A")), []) fails :undefined("A")
  expect Schema.new(:null, [:record("A", []), :variant("A", [])]) fails :repeated_definition("A")
  expect Schema.new(:null, [
    :variant("A", [:bare("x"), :holding("x", :text)]),
  ]) fails :repeated_case("A", "x")
  expect Schema.new(:record([:required("x", :text), :absent("x")]), []) fails :repeated_field("x")
  expect Schema.new(:record([:others(:text), :others(:null)]), []) fails :repeated_others
}

fn sharing(fields: List<Field>) -> Schema {
  Schema.new(:named("V"), [:variant_sharing("V", fields, [:bare("a")])])
}

test "a variant's shared fields are a record, and can hold the variant itself" {
  schema = sharing([:required("id", :text), :optional("cause", :named("V"))])
  :variant(variant) = schema.nodes[schema.root] else panic("the root is a variant")
  shared = try variant.shared
  :object(record) = schema.nodes[shared.rule] else panic("shared fields are a record")
  expect shared.names.keys() == ["id", "cause"]
  expect record.required == ["id"] and record.member("cause") == schema.root
}

test "an empty list of shared fields is the same as none" {
  expect sharing([]).nodes == Schema.new(:named("V"), [:variant("V", [:bare("a")])]).nodes
}

test "shared fields can't repeat a name, allow unlisted ones or rule one absent" {
  id = Field.required("id", :text)
  expect sharing([id, :optional("id", :text)]) fails :repeated_field("id")
  expect sharing([id, :others(:text)]) fails :shared_others("V")
  expect sharing([id, :absent("at")]) fails :shared_absent("V", "at")
  expect sharing([:optional("at", :named("Time"))]) fails :undefined("Time")
}

test "an error in a schema says what's wrong" {
  (definitions, message): (List<Definition>, Text) = each(
    ([:record("R", [:required("x", :named("A"))])], `"A" isn't defined`),
    ([:record("A", []), :variant("A", [])], `"A" is defined twice`),
    ([:variant("V", [:holding("a", :text), :bare("a")])], `V has two cases named "a"`),
    (
      [:record("R", [:required("x", :text), :optional("x", :text)])],
      `a record has two fields named "x"`,
    ),
    (
      [:record("R", [:others(:text), :others(:null)])],
      "a record gives the shape of its other fields twice",
    ),
    ([:variant_sharing("V", [:others(:text)], [])], "V can't share fields that it doesn't list"),
    (
      [:variant_sharing("V", [:absent("x")], [])],
      `V can't rule "x" absent among its shared fields`,
    ),
  )

  expect Schema.new(:null, definitions) fails error and "{error}" == message
}

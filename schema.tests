test "definitions can refer to themselves and to later ones" {
  schema = Schema.new(:named("Entry"), [
    :variant("Entry", [:bare("link"), :holding("folder", :named("Folder"))]),
    :record("Folder", [:required("entries", :list(:named("Entry")))]),
  ])

  :variant(entry) = schema.nodes[schema.root] else panic("the root is a variant")
  :object(folder) = schema.nodes[try entry.cases["folder"]] else panic("a folder is a record")
  expect schema.nodes[folder.member("entries")] == :array(Array { rest: schema.root })
  expect folder.member("size") == nothing
}

test "equal shapes share a rule" {
  schema = Schema.new(:tuple([:list(:text), :list(:text), :list(:bool)]), [])
  :array(tuple) = schema.nodes[schema.root] else panic("the root is a tuple")
  expect tuple.item(0) == tuple.item(1) and tuple.item(1) != tuple.item(2)
}

test "a name that's missing or repeated is an error" {
  expect Schema.new(:list(:named("A")), []) fails :undefined("A")
  expect Schema.new(:null, [:record("A", []), :variant("A", [])]) fails :repeated_definition("A")
  expect Schema.new(:null, [
    :variant("A", [:bare("x"), :holding("x", :text)]),
  ]) fails :repeated_case("A", "x")
  expect Schema.new(:record([:required("x", :text), :absent("x")]), []) fails :repeated_field("x")
  expect Schema.new(:record([:others(:text), :others(:null)]), []) fails :repeated_others
}

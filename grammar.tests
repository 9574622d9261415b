import ./helpers { tree }

test "an integer has any size, but no fraction or exponent" {
  expect Form.integer.admits(tree(each("0", "-7", "123456789012345678901234567890")))
  expect not Form.integer.admits(tree(each("1.0", "1e2", "1E-2", `"1"`)))
}

test "a mark is counted once for each rule that limits it to fixed strings" {
  (a, b, any_text) = (0, 1, 2)
  objects = [(a, a), (b, a), (b, any_text)].map(((kind, unit)) => Form.object(Object {
    fields: Map.of_pairs([("kind", kind), ("unit", unit), ("note", any_text)]),
  }))

  expect marks_of([[:exact_text("a")], [:null, :text_in(Set.of(["b", "c"]))], [:text], objects])
    == Map.of_pairs([("kind", 2), ("unit", 1)])
}

test "an array needs its leading items, and an object its required members" {
  pair = Form.array(Array { leading: [anything, anything] })
  expect pair.admits(tree("[1,2]")) and not pair.admits(tree("[1]"))

  point = Form.object(Object { required: ["x"], others: anything })
  expect point.admits(tree(`{"x":null}`)) and not point.admits(tree(`{"y":1}`))
}

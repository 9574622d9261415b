import ./helpers { tree }

test "an integer has any size, but no fraction or exponent" {
  expect Form.integer.admits(tree(each("0", "-7", "123456789012345678901234567890")))
  expect not Form.integer.admits(tree(each("1.0", "1e2", "1E-2", `"1"`)))
}

test "an array needs its leading items, and an object its required members" {
  pair = Form.array(Array { leading: [anything, anything] })
  expect pair.admits(tree("[1,2]")) and not pair.admits(tree("[1]"))

  point = Form.object(Object { required: ["x"], others: anything })
  expect point.admits(tree(`{"x":null}`)) and not point.admits(tree(`{"y":1}`))
}

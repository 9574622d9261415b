import ./helpers { tree }

const inner: Tagging = :inner("type")
const side_by_side: Tagging = :side_by_side("t", "c")

test "a case is written with its tag first" {
  circle = tree(`{"radius":1,"fill":null}`)
  expect Tagging.wrapper.attach("circle", circle).json() == `{"circle":{"radius":1,"fill":null}}`
  expect inner.attach("circle", circle).json() == `{"type":"circle","radius":1,"fill":null}`
  expect side_by_side.attach("circle", circle).json()
    == `{"t":"circle","c":{"radius":1,"fill":null}}`
  expect Tagging.untagged.attach("circle", circle) == circle
}

test "a bare case is just its tag, or null if there's no tag" {
  expect Tagging.wrapper.attach("dot", none).json() == `"dot"`
  expect inner.attach("dot", none).json() == `{"type":"dot"}`
  expect side_by_side.attach("dot", none).json() == `{"t":"dot"}`
  expect Tagging.untagged.attach("dot", none).json() == "null"
}

test "there's no room for a tag that would overwrite something" {
  expect not inner.has_room(tree(`{"type":null}`))
  expect not inner.has_room(tree("[]"))
  expect not Tagging.side_by_side("t", "t").has_room(tree("1"))
}

test "a value that isn't tagged in this way can't be split" {
  expect Tagging.wrapper.detach(tree(each("1", "\{}", `{"a":1,"b":2}`))) is none
  expect inner.detach(tree(each(`"dot"`, "\{}", `{"type":1}`))) is none
  expect side_by_side.detach(tree(each(`{"c":1}`, `{"t":1}`, `{"t":"a","c":1,"d":2}`))) is none
}

test "detaching undoes attaching" (tagging: Tagging, tag: Text, sample: json.Sample?) {
  contents = sample.map(value => value.tree())
  if tagging is :untagged or not tagging.has_room(contents) { return }
  detached = try tagging.detach(tagging.attach(tag, contents))
  expect detached.tag == tag
  expect if contents is none {
    tagging.is_blank(detached.contents)
  } else {
    detached.contents == contents
  }
}

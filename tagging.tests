import ./helpers { tree }

const inner: Tagging = :inner("type")
const side_by_side: Tagging = :side_by_side("t", "c")

test "a case is written with its tag first" {
  circle = tree(`{"radius":1,"fill":null}`)
  expect Tagging.wrapper.attach("circle", circle).json() == `{"circle":{"radius":1,"fill":null}}`
  expect inner.attach("circle", circle).json() == `{"type":"circle","radius":1,"fill":null}`
  expect side_by_side.attach("circle", circle).json()
    == `{"t":"circle","c":{"radius":1,"fill":null}}`
  expect Tagging.untagged.attach("circle", circle) == circle
}

test "a bare case is just its tag, or null if there's no tag" {
  expect Tagging.wrapper.attach("dot", none).json() == `"dot"`
  expect inner.attach("dot", none).json() == `{"type":"dot"}`
  expect side_by_side.attach("dot", none).json() == `{"t":"dot"}`
  expect Tagging.untagged.attach("dot", none).json() == "null"
}

test "there's no room for a tag that would overwrite something" {
  expect not inner.has_room(tree(`{"type":null}`))
  expect not inner.has_room(tree("[]"))
  expect not Tagging.side_by_side("t", "t").has_room(tree("1"))
}

test "a value that isn't tagged in this way can't be split" {
  expect Tagging.wrapper.detach(tree(each("1", "\{}", `{"a":1,"b":2}`))) fails NotTagged { .. }
  expect inner.detach(tree(each(`"dot"`, "\{}", `{"type":1}`))) fails NotTagged { .. }
  expect side_by_side.detach(
    tree(each(`{"c":1}`, `{"t":1}`, `{"t":"a","c":1,"d":2}`))
  ) fails NotTagged { .. }
}

test "a value that can't be split still has its stray fields, in their order" {
  expect Tagging.wrapper.detach(tree(`{"q":1,"p":2}`)) fails e and e.rest.json() == `{"q":1,"p":2}`
  expect side_by_side.detach(tree(`{"t":"a","q":1,"c":0,"p":2}`)) fails e
    and e.rest.json() == `{"q":1,"p":2}`
}

test "detaching undoes attaching" (tagging: Tagging, tag: Text, sample: json.Sample?) {
  contents = sample.map(value => value.tree())
  if tagging is :untagged or not tagging.has_room(contents) { return }
  detached = tagging.detach(tagging.attach(tag, contents))
  expect detached.tag == tag
  expect if contents is none {
    tagging.is_blank(detached.contents)
  } else {
    detached.contents == contents
  }
}

fn with_shared(tagging: Tagging, contents: Tree?) -> Text {
  tagging.join(tree(`{"id":1,"at":2}`), tagging.attach("a", contents, is_sharing: true)).json()
}

test "shared fields are written after the tag field, and before the case's part" {
  held = tree(`{"y":3,"x":4}`)
  expect with_shared(:wrapper, held) == `{"id":1,"at":2,"a":{"y":3,"x":4}}`
  expect with_shared(inner, held) == `{"type":"a","id":1,"at":2,"y":3,"x":4}`
  expect with_shared(side_by_side, held) == `{"t":"a","id":1,"at":2,"c":{"y":3,"x":4}}`
  expect with_shared(:untagged, held) == `{"id":1,"at":2,"y":3,"x":4}`
}

test "a bare case with shared fields is always an object" {
  expect with_shared(:wrapper, none) == `{"id":1,"at":2,"a":null}`
  expect with_shared(inner, none) == `{"type":"a","id":1,"at":2}`
  expect with_shared(side_by_side, none) == `{"t":"a","id":1,"at":2}`
  expect with_shared(:untagged, none) == `{"id":1,"at":2}`
}

test "only an object splits into shared fields and the rest, and each part keeps its order" {
  names: Set<Text> = Set.of(["id", "at", "missing"])
  (shared, own) = try split(tree(`{"y":3,"at":2,"x":{"id":4},"id":1}`), names)
  expect shared.json() == `{"at":2,"id":1}` and own.json() == `{"y":3,"x":{"id":4}}`
  expect split(tree(each(`"id"`, "null", "[]")), names) is none
}

import ./helpers { inner, side_by_side, untagged, wrapper }
import ./variants { Converter, Schema }

const too_nested = Mismatch { reason: "has shapes nested over 4096 deep" }

// The limit on shapes

test "the limit on nesting is the same in every style, so what's converted can come back" {
  schema = Schema.new(:named("Chain"), [
    :variant("Chain", [
      :bare("end"),
      :holding("link", :record([:required("to", :named("Chain"))])),
    ]),
  ])

  (style, start, end, close) = each(
    (wrapper, `{"link":{"to":`, `"end"`, "}}"),
    (inner, `{"type":"link","to":`, `{"type":"end"}`, "}"),
    (side_by_side, `{"t":"link","c":{"to":`, `{"t":"end"}`, "}}"),
    (untagged, `{"to":`, "null", "}"),
  )

  converter = Converter.new(schema, style, each(wrapper, inner, side_by_side, untagged))
  longest = start.repeat(2047) + end + close.repeat(2047)
  expect converter.reversed().convert(converter.convert(longest)) == longest
  expect converter.convert(start + longest + close) fails Mismatch(e) and e == too_nested
}

// Two cases that are told apart only by what comes after a nested value.
fn chains() -> Schema {
  Schema.new(:named("Chain"), [
    :variant("Chain", [
      :bare("end"),
      :holding("a", :tuple([:named("Chain"), :integer])),
      :holding("b", :tuple([:named("Chain"), :text])),
    ]),
  ])
}

fn chain(links: Size) -> Text { "[".repeat(links) + "null" + `,""]`.repeat(links) }

test "nested untagged values are read without backtracking, as deep as the limit" {
  converter = Converter.new(chains(), untagged, wrapper)
  wrapped = converter.convert(chain(2047))
  expect wrapped == `{"b":[`.repeat(2047) + `"end"` + `,""]}`.repeat(2047)
  expect converter.reversed().convert(wrapped) == chain(2047)
  expect converter.convert(chain(2048)) fails Mismatch(e) and e == too_nested
}

test "untagged cases that differ only at the bottom of the deepest JSON don't overflow the stack" {
  schema = Schema.new(:named("Top"), [
    :variant("Top", [:holding("a", :named("A")), :holding("b", :named("B"))]),
    :variant("A", [:holding("end", :integer), :holding("more", :tuple([:named("A")]))]),
    :variant("B", [:holding("end", :text), :holding("more", :tuple([:named("B")]))]),
  ])

  converter = Converter.new(schema, untagged, wrapper)
  expect converter.convert(`[""]`) == `{"b":{"more":[{"end":""}]}}`
  deepest = "[".repeat(10_000) + "1" + "]".repeat(10_000)
  expect converter.convert(deepest) fails Mismatch(e) and e == too_nested
}

test "variants nest through a shared field as deep as the limit, in every style" {
  schema = Schema.new(:named("Chain"), [
    :variant_sharing("Chain", [:optional("to", :named("Chain"))], [:bare("link")]),
  ])

  converter = Converter.new(schema, untagged, each(wrapper, inner, side_by_side, untagged))
  longest = `{"to":`.repeat(4095) + `{}` + "}".repeat(4095)
  expect converter.reversed().convert(converter.convert(longest)) == longest
  expect converter.convert(`{"to":` + longest + "}") fails Mismatch(e) and e == too_nested
}

test "variants with shared fields nest through their cases as deep as the limit" {
  schema = Schema.new(:named("Chain"), [
    :variant_sharing(
      "Chain",
      [:optional("id", :text)],
      [:holding("to", :named("Chain")), :bare("end")],
    ),
  ])

  converter = Converter.new(schema, wrapper, side_by_side)
  longest = `{"to":`.repeat(4095) + `{"end":null}` + "}".repeat(4095)
  expect converter.reversed().convert(converter.convert(longest)) == longest
  expect converter.convert(`{"to":` + longest + "}") fails Mismatch(e) and e == too_nested
}

// The limit on levels

test "a result that would be too deep to convert back is rejected" {
  schema = Schema.new(:named("Box"), [:variant("Box", [:holding("box", :anything)])])
  converter = Converter.new(schema, untagged, wrapper)
  deep = "[".repeat(9999) + "]".repeat(9999)
  expect converter.reversed().convert(converter.convert(deep)) == deep
  expect converter.convert("[{deep}]") fails Mismatch { .. }
}

test "a tree that's too deep is rejected, even if its result wouldn't be" {
  schema = Schema.new(:named("Box"), [:variant("Box", [:holding("box", :anything)])])
  var deep = Tree.null
  for _ in 0..10_000 { deep = :list([deep]) }
  boxed = json.from_members([("box", deep)])
  expect Converter.new(schema, wrapper, untagged).convert_tree(boxed) fails e
    and e
      == Mismatch { reason: "must be under 1 GiB and at most 10000 levels deep, in both styles" }
}

// A caller's own limit

test "a caller's limit on depth holds for levels in both styles and for shapes, both ways" {
  schema = Schema.new(:named("Box"), [
    :variant("Box", [
      :holding("box", :record([:others(:anything)])),
      :holding("row", :list(:named("Box"))),
    ]),
  ])

  wrap = Converter.new(schema, untagged, wrapper, max_depth: 4)
  expect wrap.convert(`{"a":[[]]}`) == `{"box":{"a":[[]]}}`
  expect wrap.reversed().convert(`{"box":{"a":[[]]}}`) == `{"a":[[]]}`
  expect wrap.convert(`{"a":[[[]]]}`) fails Mismatch(e)
    and e.reason == "must be under 1 GiB and at most 4 levels deep, in both styles"
  expect wrap.reversed().convert(`{"box":{"a":[[[]]]}}`) fails json.Error { cause: :too_deep, .. }
  expect wrap.convert("[[]]") == `{"row":[{"row":[]}]}`
  expect wrap.convert("[[[]]]") fails Mismatch(e) and e.reason == "has shapes nested over 4 deep"
}

test "the lowest limits count a list as one level, and each of its items as a shape" {
  schema = Schema.new(:list(:integer), [])
  expect Converter.new(schema, wrapper, inner, max_depth: 2).convert("[1]") == "[1]"

  flat = Converter.new(schema, wrapper, inner, max_depth: 1)
  expect flat.convert("[]") == "[]"
  expect flat.convert("[1]") fails Mismatch(e)
    and "{e}" == "the document has shapes nested over 1 deep"
  expect Converter.new(schema, wrapper, inner, max_depth: 0).convert("[]") fails json.Error {
    cause: :too_deep,
    ..,
  }
}

fn thread(replies: Size) -> Text { `{"to":`.repeat(replies) + "null" + "}".repeat(replies) }

test "a caller's limit of over 4,096 lowers only the limit on levels" {
  schema = Schema.new(:named("Message"), [
    :variant("Message", [
      :bare("post"),
      :holding("reply", :record([:required("to", :named("Message"))])),
    ]),
  ])

  converter = Converter.new(schema, untagged, wrapper, max_depth: 5000)
  expect converter.reversed().convert(converter.convert(thread(2047))) == thread(2047)
  expect converter.convert(thread(2048)) fails Mismatch(e)
    and "{e}" == "the document has shapes nested over 4096 deep"
  expect converter.convert(thread(5001)) fails json.Error { cause: :too_deep, .. }
}

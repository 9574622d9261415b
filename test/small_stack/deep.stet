// Converts deep documents, as a library that test/small_stack.sh calls from hosts with little
// stack. Any wrong answer is a panic.
import json { Tree }
import variants {
  Converter, Definition, Field, Mismatch, Schema, Shape, Style, Tagging, small_stack_depth,
}

// README.md's limit for a small stack, on both levels and shapes.
const limit = 256

const wrapper = Style { tagging: :wrapper }
const untagged = Style { tagging: :untagged }

// Sets up a converter as README.md says to for a small stack.
fn converter_for(schema: Schema, source: Style, target: Style) -> Converter {
  Converter.new(schema, source, target, max_depth: small_stack_depth) catch refused {
    panic("{refused}")
  }
}

export fn convert_deep_documents() {
  {
    convert_threads()
    for nesting in nestings() { convert_around_the_limit(nesting) }
    reject_a_deep_tree()
  } catch e {
    panic("{e}")
  }
}

fn convert_threads() {
  schema = Schema.new(:named("Message"), [
    :variant("Message", [
      :holding("reply", :record([:required("to", :named("Message"))])),
      :bare("post"),
    ]),
  ])

  tagged = converter_for(schema, Style { tagging: :inner("type") }, wrapper)
  plain = converter_for(schema, untagged, wrapper)
  for replies in [100, 500, 1000, 2047, 9000] {
    wrapped = nest(`{"reply":{"to":`, `"post"`, "}}", replies)
    check(
      tagged,
      nest(`{"type":"reply","to":`, `{"type":"post"}`, "}", replies),
      wrapped,
      replies == 100,
    )
    check(plain, nest(`{"to":`, "null", "}", replies), wrapped, replies == 100)
  }

  lists = nest("[", "", "]", 9000)
  check(converter_for(Schema.new(:anything, []), wrapper, untagged), lists, lists, false)
}

// A way for a document to nest, with `most` as the largest count that's within the limit.
data Nesting {
  root: Shape = :named("Chain"),
  definitions: List<Definition> = [],
  tagging: Tagging = :untagged,
  start: Text,
  middle: Text,
  end: Text,
  most: Int,
}

fn nestings() -> List<Nesting> {
  chain = Shape.named("Chain")
  var all: List<Nesting> = [
    Nesting { root: :anything, start: "[", middle: "1", end: "]", most: limit },
    Nesting { root: :anything, start: `{"a":`, middle: "1", end: "}", most: limit },
    Nesting {
      definitions: [:record("Chain", [:others(chain)])],
      start: `{"to":`,
      middle: `{}`,
      end: "}",
      most: limit - 1,
    },
    Nesting {
      definitions: [:record("Chain", [:required("to", :nullable(:list(chain)))])],
      start: `{"to":[`,
      middle: `{"to":null}`,
      end: "]}",
      most: (limit - 2) / 3,
    },
    differing_at_the_bottom(links: 0),
    differing_at_the_bottom(links: limit - 4),
  ]

  in_case =
    Definition.variant("Chain", [:holding("link", :record([:required("to", chain)])), :bare("end")])

  in_shared = Definition.variant_sharing("Chain", [:optional("to", chain)], [:bare("end")])
  beside_shared = Definition.variant_sharing(
    "Chain",
    [:optional("id", :text)],
    [:holding("to", chain), :bare("end")],
  )

  (inner, side_by_side) = (Tagging.inner("t"), Tagging.side_by_side("t", "c"))
  rows: List<(Definition, Tagging, Text, Text, Text)> = [
    (in_case, :wrapper, `{"link":{"to":`, `"end"`, "}}"),
    (in_case, inner, `{"t":"link","to":`, `{"t":"end"}`, "}"),
    (in_case, side_by_side, `{"t":"link","c":{"to":`, `{"t":"end"}`, "}}"),
    (in_case, :untagged, `{"to":`, "null", "}"),
    (in_shared, :wrapper, `{"to":`, `{"end":null}`, `,"end":null}`),
    (in_shared, inner, `{"t":"end","to":`, `{"t":"end"}`, "}"),
    (in_shared, side_by_side, `{"t":"end","to":`, `{"t":"end"}`, "}"),
    (in_shared, :untagged, `{"to":`, `{}`, "}"),
    (beside_shared, :wrapper, `{"to":`, `{"end":null}`, "}"),
    (beside_shared, side_by_side, `{"t":"to","c":`, `{"t":"end"}`, "}"),
  ]

  for (definition, tagging, start, middle, end) in rows {
    most = if definition == in_case { (limit - 1) / 2 } else { limit - 1 }
    all.push(Nesting { definitions: [definition], tagging, start, middle, end, most })
  }

  all
}

// Two untagged cases that are told apart only at the very bottom. They're under a row of variants
// that all write in one object, so the search for the case begins where the stack is already deep.
fn differing_at_the_bottom(links: Size) -> Nesting {
  var definitions = List.filled_by(
    links,
    index => Definition.variant_sharing(
      "Link{index}",
      [:optional("id{index}", :text)],
      [:holding("next", :named("Link{index + 1}"))],
    ),
  )

  definitions.push(:variant("Link{links}", [
    :holding("a", :named("A")),
    :holding("b", :named("B")),
  ]))
  for (name, last) in [("A", Shape.integer), ("B", Shape.text)] {
    definitions.push(:variant(name, [
      :holding("link", :record([:required("to", :named(name))])),
      :holding("end", :record([:required("end", last)])),
    ]))
  }

  definitions.reverse()  // A long row is quicker to check with the innermost first.
  most = (limit - links - 4) / 2
  Nesting {
    root: :named("Link0"),
    definitions,
    start: `{"to":`,
    middle: `{"end":1}`,
    end: "}",
    most,
  }
}

fn convert_around_the_limit(nesting: Nesting) {
  style = Style { tagging: nesting.tagging }
  converter = converter_for(Schema.new(nesting.root, nesting.definitions), style, style)
  for count in [nesting.most, nesting.most + 1, limit - 1, limit, limit + 1, 1000, 9000, 100_000] {
    document = nest(nesting.start, nesting.middle, nesting.end, count)
    check(converter, document, document, count <= nesting.most)
  }
}

// A tree that the caller built hasn't been through the parser, which limits the depth of text.
fn reject_a_deep_tree() {
  var tree = Tree.null
  for _ in 0..9000 { tree = :list([tree]) }
  converter = converter_for(Schema.new(:anything, []), wrapper, untagged)
  _ = converter.convert_tree(tree) catch mismatch {
    if mismatch.reason.contains(" deep") { return }
    panic("a deep tree was rejected: {mismatch}")
  }

  panic("a deep tree was converted")
}

fn nest(start: Str, middle: Str, end: Str, count: Int) -> Text {
  start.repeat(count) + middle + end.repeat(count)
}

// Within the limit, the document has to convert and come back. Past it, it has to be rejected for
// its depth.
fn check(converter: Converter, before: Str, after: Str, is_within: Bool) {
  title = "{before.first_bytes(40)}, of {before.size} bytes,"
  converted = converter.convert(before) catch e {
    is_for_depth = match e {
      json.Error(error) => error.cause is :too_deep
      Mismatch(mismatch) => mismatch.reason.contains(" deep")
    }

    if is_within or not is_for_depth { panic("{title} was rejected: {e}") }
    return
  }

  if not is_within { panic("{title} was converted") }
  if converted != after or converter.reversed().convert(after) != before {
    panic("{title} changed")
  }
}

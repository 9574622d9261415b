# Reviews

## 2027-01-07, at 19b85b1
One bug, in how long a style takes to check. I found no wrong conversion, lost data or panic.

### Bug: checking an untagged syntax tree of a few hundred kinds takes minutes
**Input.** There are 300 kinds of node, each a record with its own `kind` string and one child. There are 60 variants, like Expression or Statement, and each allows 50 of those kinds.

```stet
import local/variants { Case, Definition, Schema, Style, check_style }

fn main() {
  kinds = List.filled_by(300, k => Definition.record("K{k}", [
    :required("kind", :text_in(["K{k}"])),
    :required("child", :nullable(:named("G{k % 60}"))),
  ]))
  groups = List.filled_by(60, g => Definition.variant("G{g}", List.filled_by(50, i => {
    name = "K{(5 * g + i) % 300}"
    Case.holding(name, :named(name))
  })))
  check_style(Schema.new(:named("G0"), kinds + groups), Style { tagging: :untagged })
  Console.print("accepted")
}
```

**The right answer** is "accepted", within seconds, since `kind` alone tells any two cases apart. README.md gives about a second for one untagged variant of 1,000 cases, which has seven times as many pairs of cases as these 60 variants together. NOTES.md says that README.md warns of the schemas that are costly to check, and this is none of those: no variant has over 50 cases, no tags are stacked, and nothing is shared or overlaps.

**What it did.** An optimized build accepted it after 122 seconds. `Converter.new` is as slow. Taking `kind` out of the records and using `:inner("kind")` describes the same documents, and that's checked in 14 ms, even with 100 cases in each variant.

| Other schemas of this sort, untagged | Time to check |
|-|-|
| As above, with 150 kinds and 30 variants | 12 s |
| As above, with 100 cases in each variant | stopped after 400 s |
| 200 kinds with up to four children, in 30 variants of mixed sizes | 35 s |
| 350 kinds with up to four children, in 80 variants. One has every kind, and most have under 10 | 292 s |

### For the owner to decide
README.md or NOTES.md names each of these gaps, and each could hurt a user.
- **Should checking have a cap?** Two of the costs that README.md lists can multiply, with no large variant. Let Event have 100 cases under `:inner("action")`, each holding a Resource of 100 record cases under `:inner("kind")`. An untagged reply that's either `{event, ok}` or `{event, error}` then takes 63 seconds to check. Six stacked variants of ten cases took 2 GB, and 2,000 cases that share 2,000 fields took 0.9 GB. A caller can't set a limit.
- **Is 1 GiB the limit that users should plan on?** A 100 MB list of one-digit numbers peaked at 3.4 GB, with my caller's own copies. At that rate, a document near the limit needs about 30 GB. I didn't run that one.
- **Should a document convert if it can't come back?** One that's under 1 GiB only because its old tags are short does, as test/size_limit.stet shows. SPEC.md promises the way back without an exception. This is NOTES.md's second open question.

### What I tried
- 100,000 random schemas and pairs of styles, against a reader and writer of my own in Python. They had all four taggings, overrides, renaming, old tags, shared fields, and names such as `""` and `é/~`. All 375,000 valid documents gave the expected bytes. All 304,000 invalid ones were rejected, and each path that was given led to a place in the document. All 14,584 overlaps showed a value that fits both cases. I didn't check the causes of the other refusals this way.
- Odd text: names repeated by an escape or among 5,000 others, surrogates and escaped backslashes, NUL, a byte-order mark, huge numbers and broken JSON.
- Both sides of the limits on levels, shapes and size. I ran the deep documents in `main` and in tasks, including a deep untagged choice at the bottom of a deep document.
- README.md's three examples, from a project that added the package. Each prints what's shown.
- Variants with no finite value. A case that holds `:tuple([:text_in([])])` is refused an inner tag, though no document could have it, which rule 5 of NOTES.md doesn't allow for. No real schema would, so I don't count it.
- Slips in `is_integer` and `is_empty_object`, which the claims share with the code. Each stopped the proofs.

## 2027-01-07, a second review, at 0f99411
Two more bugs: one in how long a document takes to read, and a panic. I found no wrong conversion or lost data. The code hasn't changed since the review above, so its bug is still open.

### Bug: an untagged tree with sorted keys takes minutes to convert
**Input.** A rich-text document has 100 kinds of node, each a record with its own `type` string and a list of `children`. There are 20 variants, and each allows 50 of those kinds. The document is 29 MB, and its trees are nine nodes deep. Its keys are sorted, as many JSON writers do, so `children` comes before `type`.

```stet
import local/variants { Case, Converter, Definition, Schema, Style }

// A node of kind k, with two children each for `levels` more levels.
fn node(k: Int, levels: Int, is_sorted: Bool) -> Text {
  inside = List.filled_by(if levels == 0 { 0 } else { 2 }, i => {
    node((5 * (k % 20) + (7 * k + 13 * i + levels) % 50) % 100, levels - 1, is_sorted)
  })

  (type_, children) = ("\"type\":\"K{k}\"", "\"children\":[{inside.join(",")}]")
  if is_sorted { "\{{children},{type_}}" } else { "\{{type_},{children}}" }
}

fn main() {
  kinds = List.filled_by(100, k => Definition.record("K{k}", [
    :required("type", :text_in(["K{k}"])),
    :required("children", :list(:named("G{k % 20}"))),
  ]))
  groups = List.filled_by(20, g => Definition.variant("G{g}", List.filled_by(50, i => {
    name = "K{(5 * g + i) % 100}"
    Case.holding(name, :named(name))
  })))

  schema = Schema.new(:list(:named("G0")), kinds + groups)
  converter = Converter.new(schema, Style { tagging: :untagged }, Style { tagging: :wrapper })
  for is_sorted in [false, true] {
    document = "[{List.filled_by(2000, i => node(i % 50, 8, is_sorted)).join(",")}]"
    start = Clock.monotonic()
    converted = converter.convert(document)
    Console.print("{document.size} to {converted.size} bytes: {Clock.monotonic() - start}")
  }
}
```

**The right answer** is the converted document within seconds, whatever the order of its fields. README.md has 300 MB going there and back in 30 seconds, and this is none of the schemas that it says cost more: no variant has over 50 cases, and nothing is stacked, shared or overlaps. It isn't the bug above either, since this style is checked in 17 ms.

**What it did.** An optimized build took 143 seconds with sorted keys, and 4.2 seconds with `type` first. The time is in proportion to the size, but at 0.2 MB a second.

| Other documents of this sort | `type` first | Sorted keys |
|-|-|-|
| 3 MB, with 40 kinds in 10 variants of 20 cases | 0.26 s | 3.2 s |
| 0.9 MB, with the schema above | 0.13 s | 4.5 s |
| The same, with `type` as an inner tag | 0.04 s | 0.03 s |
| Inner tags again, but each tree is the `body` of one of two untagged cases, whose `kind` sorts after it | 0.04 s | 1.2 s |
| 7 MB, with no recursion: 300 untagged cases, each with a `type` and a list of `rows` that differ by an optional field | 0.16 s | 6.3 s |

### Bug: a valid document panics in JavaScript, in Wasm, or on a host's thread
**Input.** A thread of 1,000 replies, which is 22 KB. Put this in a file in tests/, and run `stet test FILE` with `--js` or `--wasm`.

```stet
import variants { Converter, Schema, Style }

test "a long thread is converted" {
  schema = Schema.new(:named("Message"), [
    :variant("Message", [
      :holding("reply", :record([:required("to", :named("Message"))])),
      :bare("post"),
    ]),
  ])

  converter = Converter.new(schema, Style { tagging: :inner("type") }, Style { tagging: :wrapper })
  thread = `{"type":"reply","to":`.repeat(1000) + `{"type":"post"}` + "}".repeat(1000)
  expect converter.convert(thread) == `{"reply":{"to":`.repeat(1000) + `"post"` + "}}".repeat(1000)
}
```

**The right answer** is the converted thread, which a native build gives. It's within README.md's limits of 10,000 levels and 4,096 shapes, and those aren't said to depend on the kind of program that imports the package. Where a build can't go so deep, the answer should at least be a `Mismatch` that the caller can catch.

**What it did.** It panicked with `Depth`. In JavaScript and Wasm, the json package alone reads and writes such a thread of 2,000.

| Where it ran | Replies that converted | Replies that panicked |
|-|-|-|
| `stet test --wasm` | 400 | 500 |
| `stet test --js` | 700 | 1,000 |
| An optimized library that imports the package, called from a Python thread with a 2 MiB stack | 500 | 1,000 |
| That library, from Python's main thread | 2,047, the limit | none |

`stet test variants.tests` fails 7 of its 39 tests with either flag, all with `Depth`. Several of those stop inside the json package, on deeper documents. I didn't try a real browser.

### For the owner to decide
- **Should an untagged value's rejection name a field that may be right?** README.md says that the path and reason are only tested. Let `count` hold `{type: "count", value: integer}`, and `label` hold `{type: "label", value: text}`. `{"type":"count","value":"5"}` is rejected with `"/value" must be an integer`, but `{"value":"5","type":"count"}` with `"/type" must be "label"`. The message doesn't say that it assumed a case, and someone who follows the second one turns a count into a label.

### What I tried
- The causes of refusals, which the first review left out, on 150,000 random schemas and styles against a model of my own. Each of the 68,398 refusals that weren't for an overlap had the cause that it gave. No style with a clash was accepted, except where a case holds variants that only hold each other, such as an inner-tagged variant whose one case holds itself. README.md would refuse that, but no document has it, so I don't count it.
- Rejections' exact paths, by spoiling one known value in each of 116,000 documents. Outside untagged cases, every path was that value's. Inside them, 7 led to a different part, as in the question above. The 233,000 unspoiled documents, with their fields shuffled, were all accepted.
- One converter used by several tasks at once, with too-deep documents among good ones. Also trees built by hand, and `Schema.new`'s errors.
- Sizes: 200,000 definitions, an object of a million fields beside a shared field, and 200,000 long names that differ only in the middle. Each took about a second or less.
- Checking many small untagged variants whose cases hold one large tagged variant. 400 of two cases, around one of 300 cases, took 18 seconds, where one took 47 ms. Whoever fixes the first review's bug could try that too.

# Reviews

## 2027-01-07, at 19b85b1
One bug, in how long a style takes to check. I found no wrong conversion, lost data or panic.

### Bug: checking an untagged syntax tree of a few hundred kinds takes minutes
**Input.** There are 300 kinds of node, each a record with its own `kind` string and one child. There are 60 variants, like Expression or Statement, and each allows 50 of those kinds.

```stet
import local/variants { Case, Definition, Schema, Style, check_style }

fn main() {
  kinds = List.filled_by(300, k => Definition.record("K{k}", [
    :required("kind", :text_in(["K{k}"])),
    :required("child", :nullable(:named("G{k % 60}"))),
  ]))
  groups = List.filled_by(60, g => Definition.variant("G{g}", List.filled_by(50, i => {
    name = "K{(5 * g + i) % 300}"
    Case.holding(name, :named(name))
  })))
  check_style(Schema.new(:named("G0"), kinds + groups), Style { tagging: :untagged })
  Console.print("accepted")
}
```

**The right answer** is "accepted", within seconds, since `kind` alone tells any two cases apart. README.md gives about a second for one untagged variant of 1,000 cases, which has seven times as many pairs of cases as these 60 variants together. NOTES.md says that README.md warns of the schemas that are costly to check, and this is none of those: no variant has over 50 cases, no tags are stacked, and nothing is shared or overlaps.

**What it did.** An optimized build accepted it after 122 seconds. `Converter.new` is as slow. Taking `kind` out of the records and using `:inner("kind")` describes the same documents, and that's checked in 14 ms, even with 100 cases in each variant.

| Other schemas of this sort, untagged | Time to check |
|-|-|
| As above, with 150 kinds and 30 variants | 12 s |
| As above, with 100 cases in each variant | stopped after 400 s |
| 200 kinds with up to four children, in 30 variants of mixed sizes | 35 s |
| 350 kinds with up to four children, in 80 variants. One has every kind, and most have under 10 | 292 s |

### For the owner to decide
README.md or NOTES.md names each of these gaps, and each could hurt a user.
- **Should checking have a cap?** Two of the costs that README.md lists can multiply, with no large variant. Let Event have 100 cases under `:inner("action")`, each holding a Resource of 100 record cases under `:inner("kind")`. An untagged reply that's either `{event, ok}` or `{event, error}` then takes 63 seconds to check. Six stacked variants of ten cases took 2 GB, and 2,000 cases that share 2,000 fields took 0.9 GB. A caller can't set a limit.
- **Is 1 GiB the limit that users should plan on?** A 100 MB list of one-digit numbers peaked at 3.4 GB, with my caller's own copies. At that rate, a document near the limit needs about 30 GB. I didn't run that one.
- **Should a document convert if it can't come back?** One that's under 1 GiB only because its old tags are short does, as test/size_limit.stet shows. SPEC.md promises the way back without an exception. This is NOTES.md's second open question.

### What I tried
- 100,000 random schemas and pairs of styles, against a reader and writer of my own in Python. They had all four taggings, overrides, renaming, old tags, shared fields, and names such as `""` and `é/~`. All 375,000 valid documents gave the expected bytes. All 304,000 invalid ones were rejected, and each path that was given led to a place in the document. All 14,584 overlaps showed a value that fits both cases. I didn't check the causes of the other refusals this way.
- Odd text: names repeated by an escape or among 5,000 others, surrogates and escaped backslashes, NUL, a byte-order mark, huge numbers and broken JSON.
- Both sides of the limits on levels, shapes and size. I ran the deep documents in `main` and in tasks, including a deep untagged choice at the bottom of a deep document.
- README.md's three examples, from a project that added the package. Each prints what's shown.
- Variants with no finite value. A case that holds `:tuple([:text_in([])])` is refused an inner tag, though no document could have it, which rule 5 of NOTES.md doesn't allow for. No real schema would, so I don't count it.
- Slips in `is_integer` and `is_empty_object`, which the claims share with the code. Each stopped the proofs.

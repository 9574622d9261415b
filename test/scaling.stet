// Checks that no job takes far longer than its size explains. Each is timed against a plain job of
// the same size, so the machine's speed doesn't matter.
import json
import variants { Case, Converter, Field, Schema, Shape, Style, Tagging }
import ./support/jobs { round_trip }
import ./support/timing { best_time, exit_code, keeps_pace }

const wrapper = Style { tagging: :wrapper }
const untagged = Style { tagging: :untagged }
const taggings: List<Tagging> = [:wrapper, :inner("t"), :side_by_side("t", "c"), :untagged]

// Work that grows with the square of these sizes takes over a hundred times as long as it should.
const depth = 1000
const choices = 10_000
const max_ratio = 20

// Times reading a document in a style against reading it wrapped, where every case is named. If
// the style has old tags, the document uses them.
fn reads_like_wrapped(title: Str, schema: Schema, style: Style, wrapped: Str) -> Bool {
  var older = Style { ..style, old_tags: Map() }
  for case, tags in style.old_tags { older.tags[case] = tags[0] }
  there = Converter.new(schema, wrapper, older)
  back = Converter.new(schema, style, wrapper)
  styled = there.convert(wrapped)
  time = best_time(() => if back.convert(styled) != wrapped { panic("{title} changed") })
  keeps_pace(title, time, best_time(() => _ = there.convert(wrapped)), max_ratio)
}

// A list of a few values, each of which has `levels` of `start` and `end` around `middle`.
fn nested(start: Str, middle: Str, end: Str, levels: Size) -> Text {
  "[{List.filled(4, start.repeat(levels) + middle + end.repeat(levels)).join(",")}]"
}

// A minus needs no left side, so the two operators have different shapes before their signs.
fn reads_long_sums() -> Bool {
  schema = Schema.new(:list(:named("Expression")), [
    :variant("Expression", [
      :holding("number", :integer),
      :holding("plus", :record([
        :required("left", :named("Expression")),
        :required("right", :integer),
        :required("sign", :text_in(["+"])),
      ])),
      :holding("minus", :record([
        :required("left", :nullable(:named("Expression"))),
        :required("right", :integer),
        :required("sign", :text_in(["-"])),
      ])),
    ]),
  ])

  sums = nested(`{"plus":{"left":`, `{"number":1}`, `,"right":2,"sign":"+"}}`, depth)
  reads_like_wrapped("long sums", schema, untagged, sums)
}

// A way for a Chain to hold the next one, and what's written around that when it's wrapped.
data Link { shape: Shape, start: Text = "", end: Text = "", tagging: Tagging = :wrapper }

fn links() -> List<Link> {
  chain = Shape.named("Chain")
  plain: List<Link> = [
    Link { shape: chain },
    Link { shape: :list(chain), start: "[", end: "]" },
    Link { shape: :record([:others(chain)]), start: `{"key":`, end: "}" },
  ]

  plain + taggings.flat_map(tagging => [
    Link { shape: :named("Holder"), start: `{"holds":{"next":`, end: "}}", tagging },
    Link { shape: :named("Sharer"), start: `{"next":`, end: `,"shares":null}`, tagging },
    Link { shape: :named("Sharer"), start: `{"holds":{"own":`, end: "}}", tagging },
  ])
}

// A Chain is an `a` or a `b`, by a mark that comes after the rest of the chain. In the place of
// a's link, b has a `rival` shape, which the rest of the chain fits too.
fn reads_chains(link: Link, rival: Shape, is_tuple: Bool, has_old_tags: Bool = false) -> Bool {
  schema = Schema.new(:list(:named("Chain")), [
    :variant("Chain", [
      :holding("end", :integer),
      :holding("a", pair(link.shape, :text_in(["a"]), is_tuple)),
      :holding("b", pair(rival, :text_in(["b"]), is_tuple)),
    ]),
    :variant("Holder", [:holding("holds", :record([:required("next", :named("Chain"))]))]),
    :variant_sharing(
      "Sharer",
      [:optional("next", :named("Chain"))],
      [:holding("holds", :record([:required("own", :named("Chain"))])), :bare("shares")],
    ),
    :variant("Either", [:holding("link", link.shape), :holding("flag", :bool)]),
  ])

  (start, end) = if is_tuple { ("[", `,["a"]]`) } else { (`{"rest":`, `,"mark":["a"]}`) }
  chains = nested(`{"a":` + start + link.start, `{"end":1}`, link.end + end + "}", depth)
  overrides: Map<Text, Tagging> = Map.of_pairs([("Holder", link.tagging), ("Sharer", link.tagging)])
  var style = Style { ..untagged, overrides }
  if has_old_tags {
    style.old_tags[("Holder", "holds")] = ["held"]
    style.old_tags[("Sharer", "holds")] = ["held"]
    style.old_tags[("Sharer", "shares")] = ["shared"]
  }

  holder = if is_tuple { "tuple" } else { "record" }
  title = "{holder}s of {link.shape} by {link.start}, {link.tagging}, beside {rival}"
  reads_like_wrapped(if has_old_tags { "{title}, old tags" } else { title }, schema, style, chains)
}

fn pair(rest: Shape, mark: Shape, is_tuple: Bool) -> Shape {
  if is_tuple { return :tuple([rest, :tuple([mark])]) }
  :record([:required("rest", rest), :required("mark", :tuple([mark]))])
}

// Which side of a sum has the variable is only known at the very bottom.
fn reads_sums_that_differ_at_the_bottom() -> Bool {
  schema = Schema.new(:list(:named("Varying")), [
    :variant("Varying", [
      :holding("variable", :text),
      :holding("on_left", :tuple([:named("Varying"), :named("Fixed")])),
      :holding("on_right", :tuple([:named("Fixed"), :named("Varying")])),
    ]),
    :variant("Fixed", [
      :holding("number", :integer),
      :holding("sum", :tuple([:named("Fixed"), :named("Fixed")])),
    ]),
  ])

  sums = nested(`{"on_left":[`, `{"variable":"x"}`, `,{"number":1}]}`, depth)
  reads_like_wrapped("sums that differ at the bottom", schema, untagged, sums)
}

fn codes(prefix: Str, count: Size) -> List<Text> {
  List.filled_by(count, index => "{prefix}{index.zero_pad(5)}")
}

// Times reading codes from a long list, such as all the airports, against reading any strings.
fn reads_listed_codes() -> Bool {
  airports = codes("a", choices)
  document = json.encode(airports)
  listed = Converter.new(Schema.new(:list(:text_in(airports)), []), wrapper, untagged)
  plain = Converter.new(Schema.new(:list(:text), []), wrapper, untagged)
  time = best_time(() => _ = listed.convert(document))
  keeps_pace("listed codes", time, best_time(() => _ = plain.convert(document)), max_ratio)
}

// A place in a schema for a choice of codes, and what's written around a code when it's wrapped.
table Place     | start: Str | end: Str {
  alone         | ""         | ""
  nullable      | ""         | ""
  beside_number | `{"a":`    | "}"
  beside_others | `{"a":`    | "}"
  in_both_cases | `{"a":[`   | ",1]}"
}

fn Place.schema(self, code: Shape, count: Size) -> Schema {
  (a, b): (Shape, Shape) = match self {
    :alone | :nullable => (:null, :integer)
    :beside_number => (code, :integer)
    :beside_others => (code, :text_in(codes("b", count)))
    :in_both_cases => (:tuple([code, :integer]), :tuple([code, :text]))
  }

  item: Shape = match self {
    :alone => code
    :nullable => :nullable(code)
    else => :named("Either")
  }

  Schema.new(:list(item), [
    :variant("Code", codes("a", count).map(name => Case.bare(name))),
    :variant("Either", [:holding("a", a), :holding("b", b)]),
  ])
}

// Checks a style, and converts each of `count` codes to it and back. The codes are the cases of a
// variant if there's a tagging for it, and otherwise a list of strings.
fn convert_codes(place: Place, tagging: Tagging?, count: Size) {
  names = codes("a", count)
  schema = place.schema(if tagging is none { :text_in(names) } else { :named("Code") }, count)
  style = Style { ..untagged, overrides: Map.of_pairs([("Code", tagging else Tagging.wrapper)]) }
  document = "[{names.map(name => "{place.start}{json.quote(name)}{place.end}").join(",")}]"
  round_trip("codes", Converter.new(schema, wrapper, style), document)
}

// Times one long choice of codes against many short ones.
fn takes_many_codes(place: Place, tagging: Tagging?) -> Bool {
  few = 20
  keeps_pace(
    "{tagging.map(each => "{each} cases") else "strings"}, {place.name}",
    best_time(() => convert_codes(place, tagging, choices)),
    best_time(() => for _ in 0..choices / few { convert_codes(place, tagging, few) }),
    max_ratio,
  )
}

// Checks a style in which one case has `count` old tags, and reads each of them once.
fn convert_old_tags(place: Place, tagging: Tagging, count: Size) {
  names = codes("old", count)
  schema = place.schema(:named("Code"), 1)
  var style = Style { ..untagged, overrides: Map.of_pairs([("Code", tagging)]) }
  style.old_tags[("Code", "a00000")] = names
  tags = names.map(name => json.quote(name))
  values = if tagging is :wrapper { tags } else { tags.map(tag => `{"t":` + tag + "}") }
  current = List.filled(count, place.start + `"a00000"` + place.end)
  if Converter.new(schema, style, wrapper).convert("[{values.join(",")}]")
      != "[{current.join(",")}]" {
    panic("old tags weren't brought up to date")
  }
}

// Times one long list of old tags against many short ones.
fn takes_many_old_tags(place: Place, tagging: Tagging) -> Bool {
  few = 20
  keeps_pace(
    "{tagging} old tags, {place.name}",
    best_time(() => convert_old_tags(place, tagging, choices)),
    best_time(() => for _ in 0..choices / few { convert_old_tags(place, tagging, few) }),
    max_ratio,
  )
}

// Times rejecting a document against converting a valid one of about the same size.
fn rejects_like_valid(title: Str, converter: Converter, invalid: Str, valid: Str) -> Bool {
  time = best_time(() => {
    _ = converter.convert(invalid) catch _ { return }
    panic("{title} wasn't rejected")
  })

  keeps_pace(title, time, best_time(() => _ = converter.convert(valid)), max_ratio)
}

fn rejects_under_long_names() -> Bool {
  schema = Schema.new(:named("Folder"), [:record("Folder", [:others(:named("Folder"))])])
  start = "\{{json.quote("x".repeat(1000))}:".repeat(4 * depth)
  end = "}".repeat(4 * depth)
  converter = Converter.new(schema, wrapper, untagged)
  rejects_like_valid("long names", converter, start + "1" + end, start + `{}` + end)
}

// The rejection has to find its place at the end of a wide object, under a deep one.
fn rejects_text(bad_member: Str) -> Bool {
  members = codes("a", 10 * choices).map(name => "\"{name}\":\"\\u00e9\"").join(",")
  valid = nested(`{"a":`, "\{{members},LAST}", "}", depth).replace("LAST", `"b":1`)
  invalid = valid.trim_suffix(`"b":1` + "}".repeat(depth + 1) + "]")
    + bad_member
    + "}".repeat(depth + 1)
    + "]"
  converter = Converter.new(Schema.new(:anything, []), wrapper, untagged)
  rejects_like_valid(bad_member, converter, invalid, valid)
}

// A long name or tag, which the rejection has to quote, is at the bottom of a deep chain.
fn rejects_deep_down(tagging: Tagging, bad_end: Str) -> Bool {
  schema = Schema.new(:named("Chain"), [
    :variant("Chain", [
      :holding("link", :record([:required("to", :list(:named("Chain")))])),
      :holding("end", :record([:required("last", :named("End"))])),
    ]),
    :variant("End", [:holding("words", :record([:others(:text)]))]),
  ])

  style = Style { tagging, overrides: Map.of_pairs([("End", Tagging.wrapper)]) }
  there = Converter.new(schema, wrapper, style)
  short = there.convert(
    `{"link":{"to":[`.repeat(depth) + `{"end":{"last":{"words":{}}}}` + "]}}".repeat(depth)
  )

  long = "x".repeat(20_000_000)
  valid = short.replace(`{"words":{}}`, `{"words":{"LONG":""}}`.replace("LONG", long))
  invalid = short.replace(`{"words":{}}`, bad_end.replace("LONG", long))
  rejects_like_valid("{bad_end}, {tagging}", there.reversed(), invalid, valid)
}

// Times converting shared fields there and back, against doing so with records of the same fields.
// Each object ends with a null `mark`, which is a wrapped bare case or else one more field.
fn shares_like_records(title: Str, tagging: Tagging, fields: List<Field>, records: Str) -> Bool {
  root = Shape.list(:named("Item"))
  plain = Converter.new(
    Schema.new(root, [:record("Item", fields + [Field.required("mark", :null)])]),
    wrapper,
    untagged,
  )
  sharing = Converter.new(
    Schema.new(root, [:variant_sharing("Item", fields, [:bare("mark")])]),
    wrapper,
    Style { tagging },
  )
  keeps_pace(
    "{title}, {tagging}",
    best_time(() => round_trip(title, sharing, records)),
    best_time(() => round_trip(title, plain, records)),
    max_ratio,
  )
}

fn shares_deep_and_wide(tagging: Tagging) -> List<Bool> {
  end = `,"mark":null}`
  deep = nested(`{"cause":`, `{"mark":null}`, end, depth)
  names = codes("a", 5 * choices)
  many = names.map(name => Field.optional(name, :integer))
  members = names.map(name => "{json.quote(name)}:1")
  all_at_once = "[\{{members.join(",")}{end}]"
  one_each = "[{members.map(member => "\{{member}{end}").join(",")}]"
  [
    shares_like_records("deep shared fields", tagging, [:optional("cause", :named("Item"))], deep),
    shares_like_records("all of many shared fields", tagging, many, all_at_once),
    shares_like_records("one of many shared fields", tagging, many, one_each),
  ]
}

fn main() -> u8 {
  var results: List<Bool> = [
    reads_long_sums(),
    reads_listed_codes(),
    reads_sums_that_differ_at_the_bottom(),
    rejects_under_long_names(),
    rejects_text(`"a00000":1`),
    rejects_text(`"b":"\ud83d"`),
  ]
  for link in links() {
    for rival in [link.shape, :nullable(link.shape), :named("Either"), :anything] {
      for is_tuple in [false, true] { results.push(reads_chains(link, rival, is_tuple)) }
      if link.shape is :named("Holder" | "Sharer") and link.tagging is not :untagged {
        results.push(reads_chains(link, rival, false, has_old_tags: true))
      }
    }
  }

  for place in Place.all { results.push(takes_many_codes(place, none)) }

  // Inside an untagged case, a variant's cases are compared in pairs, as README.md says.
  for place in [Place.alone, :nullable] {
    for tagging in [Tagging.wrapper, :inner("t"), :side_by_side("t", "c")] {
      results.push(takes_many_codes(place, tagging))
    }
  }

  // There, a wrapper's old tags cost as much as cases do, but those in a tag field are looked up.
  for place in [Place.alone, :nullable] { results.push(takes_many_old_tags(place, :wrapper)) }
  for place in [Place.alone, :nullable, :beside_number] {
    for tagging in [Tagging.inner("t"), :side_by_side("t", "c")] {
      results.push(takes_many_old_tags(place, tagging))
    }
  }

  for tagging in taggings {
    results.append(shares_deep_and_wide(tagging))
    for bad_end in [`{"words":{"LONG":1}}`, `{"LONG":{}}`] {
      results.push(rejects_deep_down(tagging, bad_end))
    }
  }

  exit_code(results)
}

// Compares the package with the model on random schemas, styles and documents. Cases, fields, tags
// and strings all come from the same few words, so that they often collide.
import json { Tree }
import random { Rng }
import variants { Case, Converter, Definition, Field, Refusal, Schema, Shape, Style, Tagging }
import ./model { Meaning, Model, case_name, field_shape, may_enter }

const words: List<Text> = ["a", "b", "c", "~/"]

// Shared fields and old tags can also be two more words, or few styles would be accepted. It's the
// same two for both, so that an old tag can collide with a shared field.
const all_words: List<Text> = words + ["s", "t"]
const shared_names: List<Text> = all_words
const old_tag_words: List<Text> = all_words

fn word(edit rng: Rng) -> Text { words[rng.below(words.size)] }

fn some_words(edit rng: Rng, count: Size) -> List<Text> {
  var all = copy words
  rng.shuffle(edit all)
  copy all.first_items(count)
}

fn random_shape(edit rng: Rng, depth: Int) -> Shape {
  match rng.below(if depth > 0 { 20 } else { 11 }) {
    0 => if rng.below(2) == 0 { :anything } else { :null }
    1 => :bool
    2 => :exact_bool(rng.below(2) == 0)
    3 => :integer
    4 => :number
    5 => :text
    6 => :text_in(some_words(edit rng, 1 + rng.below(2)))
    7 | 8 => :named("V")
    9 => :named("W")
    10 => :named("R")
    11 => :list(random_shape(edit rng, depth - 1))
    12 | 13 => :tuple(List.filled_by(rng.below(3), _ => random_shape(edit rng, depth - 1)))
    14 => :nullable(random_shape(edit rng, depth - 1))
    else => :record(random_fields(edit rng, depth - 1))
  }
}

fn random_fields(edit rng: Rng, depth: Int) -> List<Field> {
  var fields = some_words(edit rng, rng.below(3)).map(name => match rng.below(6) {
    0 => Field.absent(name)
    1 | 2 => Field.optional(name, random_shape(edit rng, depth))
    else => Field.required(name, random_shape(edit rng, depth))
  })

  if rng.below(5) == 0 { fields.push(:others(random_shape(edit rng, depth))) }
  fields
}

fn random_cases(edit rng: Rng) -> List<Case> {
  some_words(edit rng, 1 + rng.below(3)).map(name => match rng.below(6) {
    0 => Case.bare(name)
    1 | 2 => Case.holding(name, :record(random_fields(edit rng, 1)))
    3 => Case.holding(name, :named(["V", "W", "R"][rng.below(3)]))
    else => Case.holding(name, random_shape(edit rng, 2))
  })
}

fn random_tagging(edit rng: Rng) -> Tagging {
  match rng.below(8) {
    0 => :wrapper
    1 => :side_by_side(word(edit rng), word(edit rng))
    2..=4 => :inner(word(edit rng))
    else => :untagged
  }
}

fn random_style(edit rng: Rng, definitions: [Definition]) -> Style {
  var style = Style { tagging: random_tagging(edit rng) }
  if rng.below(3) > 0 { style.overrides["W"] = random_tagging(edit rng) }
  for definition in definitions {
    (:variant(name, cases) | :variant_sharing(name, _, cases)) = definition else continue
    is_link = name != "V" and name != "W"
    if is_link {
      style.overrides[name] = if rng.below(6) == 0 { :inner(name) } else { :untagged }
    } else if rng.below(4) == 0 {
      style.tags[(name, case_name(cases[rng.below(cases.size)]))] = word(edit rng)
    }
  }

  style
}

// Gives some cases old tags, which may repeat, and some an empty list.
fn add_old_tags(edit rng: Rng, edit style: Style, definitions: [Definition]) {
  for definition in definitions {
    (:variant(name, cases) | :variant_sharing(name, _, cases)) = definition else continue
    for case in cases {
      if rng.below(3) == 0 { continue }
      style.old_tags[(name, case_name(case))] =
        List.filled_by(rng.below(3), _ => old_tag_words[rng.below(old_tag_words.size)])
    }
  }
}

// Returns the model of an older sender, which writes each case with any one of its tags.
fn older_sender(edit rng: Rng, model: Model) -> Model {
  var older = model
  for (variant, case), _ in model.style.old_tags {
    tags = model.read_tags(variant, case)
    older.style.tags[(variant, case)] = tags[rng.below(tags.size)]
  }

  older
}

// With links, V has a case that only reaches W through that many other variants. The definitions
// come in any order.
fn random_definitions(edit rng: Rng, links: Size) -> List<Definition> {
  var definitions: List<Definition> = [
    :variant("W", random_cases(edit rng)),
    :record("R", random_fields(edit rng, 1)),
  ]

  var next = "W"
  for index in 0..links {
    definitions.push(:variant("Link{index}", [:holding("next", :named(next))]))
    next = "Link{index}"
  }

  var cases = random_cases(edit rng)
  if links > 0 { cases[0] = :holding(case_name(cases[0]), :named(next)) }
  definitions.push(:variant("V", cases))
  if rng.below(2) == 0 { definitions.reverse() } else { rng.shuffle(edit definitions) }
  definitions
}

// Gives most variants some shared fields, apart from the links.
fn add_shared_fields(edit rng: Rng, edit definitions: List<Definition>) {
  for edit definition in definitions {
    :variant(name, cases) = copy definition else continue
    if name != "V" and name != "W" and rng.below(6) > 0 { continue }
    var names = copy shared_names
    rng.shuffle(edit names)
    fields = names.first_items(rng.below(3)).map(field => if rng.below(2) == 0 {
      Field.required(field, random_shape(edit rng, 1))
    } else {
      Field.optional(field, random_shape(edit rng, 1))
    })

    definition = :variant_sharing(name, fields, cases)
  }
}

fn random_root(edit rng: Rng) -> Shape {
  match rng.below(6) {
    0 => :nullable(:named("V"))
    1 => :tuple([:named("V"), random_shape(edit rng, 2)])
    2 => random_shape(edit rng, 2)
    else => :named("V")
  }
}

// What a trial's schema and styles may have.
table Features  | has_shared_fields: Bool | has_old_tags: Bool {
  plain         | false                   | false
  shared_fields | true                    | false
  old_tags      | false                   | true
  both          | true                    | true
}

// A schema, with a model for each of several styles. Its documents are drawn up to `depth` deep,
// and are damaged at fields with these `names`.
data Trial { root: Shape, schema: Schema, models: List<Model>, depth: Int, names: List<Text> }

fn random_trial(edit rng: Rng, links: Size, features: Features) -> Trial {
  var definitions = random_definitions(edit rng, links)
  if features.has_shared_fields { add_shared_fields(edit rng, edit definitions) }
  root = random_root(edit rng)
  models = List.filled_by(6, _ => {
    var style = random_style(edit rng, definitions)
    if features.has_old_tags { add_old_tags(edit rng, edit style, definitions) }
    Model { definitions, style }
  })

  names = if features is :plain { words } else { all_words }
  Trial { root, schema: Schema.new(root, definitions), models, depth: 7 + links, names }
}

// Returns none if the value has grown too deep, as it must if the shape has no finite one.
fn random_meaning(edit rng: Rng, model: Model, shape: Shape, depth: Int) -> Meaning? {
  if depth == 0 { return none }
  match shape {
    :anything => :plain(random_json(edit rng, 2))
    :null => :plain(:null)
    :bool => :plain(:bool(rng.below(2) == 0))
    :exact_bool(value) => :plain(:bool(value))
    :integer => :plain(json.from_int(rng.below(3)))
    :number => :plain(json.from_float(F64(rng.below(3)) / 2.0))
    :text => :plain(:text(word(edit rng)))
    :text_in(texts) => :plain(:text(texts[rng.below(texts.size)]))
    :list(item) => random_meaning(edit rng, model, :tuple(List.filled(rng.below(3), item)), depth)
    :tuple(shapes) => {
      var items = List<Meaning>()
      for item in shapes {
        items.push(try random_meaning(edit rng, model, item, depth - 1))
      }

      :items(items)
    }
    :record(fields) => {
      names = some_words(edit rng, words.size)
      random_members(edit rng, model, fields, names, depth)
    }
    :nullable(inner) =>
      random_meaning(edit rng, model, if rng.below(3) == 0 { :null } else { inner }, depth)
    :named(name) => match model.definition(name) {
      :record(_, fields) => random_meaning(edit rng, model, :record(fields), depth)
      :variant(_, cases) | :variant_sharing(_, _, cases) => {
        chosen: Meaning = match cases[rng.below(cases.size)] {
          :bare(case) => :case(name, case, [])
          :holding(case, held) =>
            :case(name, case, [try random_meaning(edit rng, model, held, depth - 1)])
        }

        shared = model.shared(name)
        if shared.is_empty() { return chosen }
        var names = copy shared_names
        rng.shuffle(edit names)
        :sharing(try random_members(edit rng, model, shared, names, depth), chosen)
      }
    }
  }
}

fn random_members(
  edit rng: Rng,
  model: Model,
  fields: [Field],
  names: [Text],
  depth: Int,
) -> Meaning? {
  var members = List<(Text, Meaning)>()
  for name in names {
    member = field_shape(fields, name) else continue
    if rng.below(2) == 0 or fields.has(:required(name, member)) {
      members.push((name, try random_meaning(edit rng, model, member, depth - 1)))
    }
  }

  :members(members)
}

fn random_json(edit rng: Rng, depth: Int) -> Tree {
  match rng.below(if depth > 0 { 7 } else { 4 }) {
    0 => :null
    1 => :bool(rng.below(2) == 0)
    2 => json.from_float(F64(rng.below(3)) / 2.0)
    3 => :text(word(edit rng))
    4 => :list(List.filled_by(rng.below(3), _ => random_json(edit rng, depth - 1)))
    else => json.from_members(
      List.filled_by(
        rng.below(3),
        _ => (words[rng.below(words.size)][..], random_json(edit rng, depth - 1)),
      )
    )
  }
}

// Changes, adds or removes one value somewhere inside.
fn damage(edit rng: Rng, edit value: Tree, names: [Text]) {
  name = names[rng.below(names.size)]
  if rng.below(4) > 0 {
    if edit value is :list(items) and not items.is_empty() {
      return damage(edit rng, edit items[rng.below(items.size)], names)
    }

    if value.edit_at([name], member => damage(edit rng, edit member, names)) is not none { return }
  }

  if rng.below(3) == 0 and value.remove(name) is not none { return }
  other = random_json(edit rng, 1)
  if not value.put(name, other) and not value.push(other) { value = other }
}

// Whether a shape can be written as something other than an object, or as one with this field.
fn resists_tag(model: Model, shape: Shape, field: Str, entered: [Text] = []) -> Bool {
  if shape is :record(fields) { return field_shape(fields, field) is not none }
  :named(name) = shape else return true
  match model.definition(name) {
    :record(_, fields) => resists_tag(model, :record(fields), field)
    :variant(_, cases) | :variant_sharing(_, _, cases) => may_enter(entered, name)
      and cases.any(case => {
        passes_on = case is :holding(_, held) and resists_tag(model, held, field, entered + [name])
        is_plain = case is :bare(_) and model.shared(name).is_empty()
        model.shares(name, field) or match model.tagging(name) {
          :wrapper => is_plain or model.read_tags(name, case_name(case)).has(field)
          :inner(tag) => tag == field or passes_on
          :side_by_side(tag, content) => tag == field or content == field
          :untagged => is_plain or passes_on
        }
      })
  }
}

fn is_justified(model: Model, refusal: Refusal) -> Bool {
  match refusal {
    :unknown_variant(_) | :unknown_case(_, _) => false
    :same_tag(variant, first, second, tag) => first != second
      and model.tagging(variant) is not :untagged
      and model.read_tags(variant, first).has(tag)
      and model.read_tags(variant, second).has(tag)
    :tag_is_content(variant, field) => model.tagging(variant) == :side_by_side(field, field)
    :tag_is_field(variant, _, field) if model.tagging(variant) != :inner(field) => false
    :tag_is_field(variant, case, _) | :not_an_object(variant, case) => model.tagging(variant)
        is :inner(field)
      and model.case(variant, case) is :holding(_, held)
      and resists_tag(model, held, field)
    :overlap(variant, first, second, value) => first != second
      and [first, second].all(
        case => model.read_case(variant, model.case(variant, case), value).size > 0
      )
    :null_overlap(variant, case) =>
      model.read_case(variant, model.case(variant, case), :null).size > 0
    :shared_is_reserved(variant, field) =>
      model.shares(variant, field) and is_reserved(model.tagging(variant), field)
    :shared_is_tag(variant, case, field) => model.shares(variant, field)
      and model.tagging(variant) is :wrapper
      and model.read_tags(variant, case).has(field)
    :shared_is_field(variant, case, field) => model.shares(variant, field)
      and model.tagging(variant) is :inner(_) | :untagged
      and is_in_the_way(model, variant, model.case(variant, case), field)
    :shared_needs_object(variant, case) => model.tagging(variant) is :untagged
      and shared_names.any(
        field => model.shares(variant, field)
          and is_in_the_way(model, variant, model.case(variant, case), field)
      )
  }
}

fn is_reserved(tagging: Tagging, field: Str) -> Bool {
  tagging == :inner(field)
    or (tagging is :side_by_side(tag, content) and (tag == field or content == field))
}

// Whether a case's part of its object leaves no room for a shared field.
fn is_in_the_way(model: Model, variant: Str, case: Case, field: Str) -> Bool {
  match model.tagging(variant) {
    :wrapper => model.read_tags(variant, case_name(case)).has(field)
    :side_by_side(_, _) => false
    :inner(_) | :untagged => case is :holding(_, held) and resists_tag(model, held, field)
  }
}

fn has_clashing_shared_field(model: Model) -> Bool {
  model.definitions.any(
    definition => definition is :variant_sharing(name, _, cases)
      and shared_names.any(
        field => model.shares(name, field)
          and (is_reserved(model.tagging(name), field)
            or cases.any(case => is_in_the_way(model, name, case, field)))
      )
  )
}

// Something that a trial came across. A tagging is V's, and it and a refusal go by their names.
type Outcome =
  | refused(Text)
  | converted(source: Text, target: Text)
  | converted_with_shared_fields(source: Text, target: Text)
  | read_old_tags(source: Text)
  | damaged_and_rejected
  | damaged_and_still_valid

type Tally = Map<Outcome, Int>

// Checks each of a random schema's styles, and converts documents between those that are accepted.
fn try_schema(seed: Int, links: Size, features: Features, edit seen: Tally) {
  var rng = random.new(seed)
  trial = random_trial(edit rng, links, features)
  accepted = trial.models.filter(model => is_accepted(trial.schema, model, edit seen))
  for index, source in accepted {
    target = accepted[(index + 1) % accepted.size]
    converter = Converter.new(trial.schema, source.style, target.style)
    route = Route { root: trial.root, source, target, converter }
    for _ in 0..6 {
      meaning = random_meaning(edit rng, source, trial.root, trial.depth) else continue
      route.check_round_trip(meaning, edit seen)

      var document = older_sender(edit rng, source).write(meaning)
      if document != source.write(meaning) { route.check_old_tags(document, meaning, edit seen) }

      damage(edit rng, edit document, trial.names)
      route.check_damaged(document, edit seen)
    }
  }
}

// Returns the package's verdict on a style, once the model has borne it out.
fn is_accepted(schema: Schema, model: Model, edit seen: Tally) -> Bool {
  variants.check_style(schema, model.style) catch refusal {
    expect is_justified(model, refusal)
    seen.increment(:refused(refusal.name))
    return false
  }

  expect not has_clashing_shared_field(model)
  true
}

// A converter, and the models of its two styles.
data Route { root: Shape, source: Model, target: Model, converter: Converter }

fn Route.check_round_trip(self, meaning: Meaning, edit seen: Tally) {
  (before, after) = (@source.write(meaning), @target.write(meaning))
  expect @source.read(@root, before) == [meaning]
  expect @converter.convert_tree(before) == after
  expect @converter.reversed().convert_tree(after) == before
  expect @converter.convert(before.json()) == after.json()

  (source, target) = (@source.tagging("V").name, @target.tagging("V").name)
  seen.increment(
    if meaning is :sharing(_, _) {
      :converted_with_shared_fields(source, target)
    } else {
      :converted(source, target)
    }
  )
}

fn Route.check_old_tags(self, document: Tree, meaning: Meaning, edit seen: Tally) {
  expect @source.read(@root, document) == [meaning]
  expect @converter.convert_tree(document) == @target.write(meaning)
  seen.increment(:read_old_tags(@source.tagging("V").name))
}

fn Route.check_damaged(self, document: Tree, edit seen: Tally) {
  meanings = @source.read(@root, document)
  if meanings.is_empty() {
    expect @converter.convert_tree(document) fails mismatch
      and @source.faults(@root, document).any(fault => fault.is_told_by(mismatch))
    seen.increment(:damaged_and_rejected)
  } else {
    expect meanings is [only] and @converter.convert_tree(document) == @target.write(only)
    seen.increment(:damaged_and_still_valid)
  }
}

const taggings: List<Text> = ["wrapper", "inner", "side_by_side", "untagged"]

const refusals: List<Text> = [
  "same_tag", "tag_is_content", "tag_is_field", "not_an_object", "overlap", "null_overlap",
]

const shared_refusals: List<Text> = [
  "shared_is_reserved", "shared_is_tag", "shared_is_field", "shared_needs_object",
]

// All that trials with these features can come across.
fn Features.outcomes(self) -> List<Outcome> {
  var outcomes: List<Outcome> = [:damaged_and_rejected, :damaged_and_still_valid]
  for refusal in refusals { outcomes.push(:refused(refusal)) }
  if @has_shared_fields {
    for refusal in shared_refusals { outcomes.push(:refused(refusal)) }
  }

  for source in taggings {
    if @has_old_tags { outcomes.push(:read_old_tags(source)) }
    for target in taggings {
      outcomes.push(:converted(source, target))
      if @has_shared_fields { outcomes.push(:converted_with_shared_fields(source, target)) }
    }
  }

  outcomes
}

// Trials that seldom reach an outcome say little about it, so this fails with those that were
// missed.
fn expect_every_outcome(seen: Tally, features: Features, at_least: Int) {
  expected = features.outcomes()
  expect expected.filter(outcome => (seen.get(outcome) else 0) < at_least) == []
  expect seen.keys().filter(outcome => not expected.has(outcome)) == []
}

test "the package agrees with the model, in every pair of styles and every kind of refusal" {
  set_time_limit(120s)
  var seen = Tally()
  for seed in 0..12_000 { try_schema(seed, 0, :plain, edit seen) }
  expect_every_outcome(seen, :plain, at_least: 100)
}

test "the package agrees with the model on long chains of variants that hold each other" {
  set_time_limit(120s)
  var seen = Tally()
  for seed in 0..2000 { try_schema(seed, 1 + seed % 12, :plain, edit seen) }
  expect_every_outcome(seen, :plain, at_least: 1)
}

test "the package agrees with the model on variants with shared fields" {
  set_time_limit(120s)
  var seen = Tally()
  for seed in 0..12_000 {
    try_schema(seed, max(seed % 16 - 12, 0), :shared_fields, edit seen)
  }

  expect_every_outcome(seen, :shared_fields, at_least: 100)
}

test "the package agrees with the model on styles with old tags" {
  set_time_limit(120s)
  var seen = Tally()
  for seed in 0..12_000 {
    features: Features = if seed % 3 > 0 { :both } else { :old_tags }
    try_schema(seed, max(seed % 16 - 12, 0), features, edit seen)
  }

  expect_every_outcome(seen, :both, at_least: 100)
}

test "the package agrees with the model on fresh seeds" (seed: Int) {
  var seen = Tally()
  try_schema(seed, each(0, 8), each(Features.all), edit seen)
}

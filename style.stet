// Applies a style to a schema, and refuses it if that would lose or confuse anything.
part proofs/style

import json { Tree }
import ./clashes { check_held_names, check_reserved_fields, check_shared_names }
import ./forms { grammar_of }
import ./grammar { Grammar, Rule, empty_object, only_null }
import ./meaning {
  Notation, empty_object_means, first_rules_mean, shared_has_only_its_names, unshared,
  valid_by_parts,
}
import ./overlap { Pair, find_overlap, fits_both }
import ./schema { Schema, Shared, Variant }
import ./tagging { Tagging, are_alike, has_all_in, has_none_of, own_part, shared_part }

pub data Style {
  tagging: Tagging,
  overrides: Map<Text, Tagging> = Map(),  // For variants that are tagged in another way, by name.
  tags: Map<(Text, Text), Text> = Map(),  // By variant and case. The default is the case's name.
  old_tags: Map<(Text, Text), List<Text>> = Map(),  // By variant and case. They're only read.
}

pub type Refusal =
  | unknown_variant(Text)
  | unknown_case(variant: Text, case: Text)
  | same_tag(variant: Text, first: Text, second: Text, tag: Text)
  | tag_is_content(variant: Text, field: Text)
  | tag_is_field(variant: Text, case: Text, field: Text)
  | not_an_object(variant: Text, case: Text)
  | overlap(variant: Text, first: Text, second: Text, value: Tree)  // The value fits both cases.
  | null_overlap(variant: Text, case: Text)
  | shared_is_reserved(variant: Text, field: Text)  // It's the tag field or the contents field.
  | shared_is_tag(variant: Text, case: Text, field: Text)
  | shared_is_field(variant: Text, case: Text, field: Text)
  | shared_needs_object(variant: Text, case: Text)

Refusal is Shown {
  fn text(self) -> Text {
    match self {
      :unknown_variant(variant) => "the schema has no variant {variant}"
      :unknown_case(variant, case) => "the schema has no case {variant}.{case}"
      :same_tag(variant, first, second, tag) =>
        "{variant}.{first} and {variant}.{second} are both tagged {json.quote(tag)}"
      :tag_is_content(variant, field) =>
        "{variant} would have both its tag and its contents in the field {json.quote(field)}"
      :tag_is_field(variant, case, field) =>
        "{variant}.{case} may have a field {json.quote(field)}, which its tag would overwrite"
      :not_an_object(variant, case) =>
        "{variant}.{case} doesn't always hold an object, so it can't take an inner tag"
      :overlap(variant, first, second, value) =>
        "{value.json()} fits both {variant}.{first} and {variant}.{second}"
      :null_overlap(variant, case) =>
        "null fits {variant}.{case}, and is also a nullable {variant} that has no value"
      :shared_is_reserved(variant, field) =>
        "{variant} has a shared field {json.quote(field)}, where its tag or its contents would go"
      :shared_is_tag(variant, case, field) =>
        "{variant}.{case} would be wrapped in {json.quote(field)}, which is a shared field"
      :shared_is_field(variant, case, field) =>
        "{variant}.{case} may have a field {json.quote(field)}, which is also a shared field"
      :shared_needs_object(variant, case) =>
        "{variant}.{case} doesn't always hold an object, so it can't take shared fields untagged"
    }
  }
}

// How a schema's documents are written in a style that has been accepted. The variants are found
// by their rules.
internal type Layout {
  pub readonly grammar: Grammar,
  pub readonly variants: Map<Rule, StyledVariant>,
  pub readonly notation: ProofOnly<Notation>,
}
  claim are_styled(@notation, @variants)
  claim @notation.is_described_by(@grammar)
  claim @notation.has_room_for_tags()
  claim @notation.has_room_for_shared()
  claim @notation.tells_cases_apart()
  claim every _, variant in @variants { variant.is_checked(@grammar) }

internal spec fn Layout.is_for(self, schema: Schema) -> Bool { identical(@notation.schema, schema) }

// The cases are in the schema's order, so a position means the same case in every style.
internal data StyledVariant {
  name: Text,
  tagging: Tagging,
  shared: Shared?,
  cases: List<StyledCase>,
  positions: Map<Text, Size>,  // By tag, current or old.
}

internal data StyledCase {
  name: Text,
  tag: Text,             // The one that's written.
  old_tags: List<Text>,  // The others that are read, once each.
  contents: Rule?,
}

internal fn Layout.new(schema: Schema, style: Style) -> Layout fails Refusal {
  claim if succeeds { identical(result.notation, Notation { schema, style }) }
  claim if fails refusal { refusal.is_borne_out(Notation { schema, style }) }

  style.check_names(schema)

  notation: ProofOnly<Notation> = proof_only(Notation { schema, style })
  var variants = Map<Rule, StyledVariant>()
  for rule, node in schema.nodes {
    // Each variant so far has its style, which is what `grammar_of` requires of them all.
    invariant every done in 0..rule { is_styled_at(notation, variants, done) }
    invariant every each, _ in variants { schema.nodes.get(each) is some(:variant(_)) }
    invariant every _, each in variants { each.tagging is :untagged or each.has_own_tags() }

    if node is :variant(variant) { variants[rule] = style.apply(variant) }
  }

  grammar = grammar_of(schema, variants, notation)
  check_held_names(variants)

  for rule, variant in variants {
    // Stating this keeps the proof quick.
    invariant every done, each in variants { _rest.has(done) or each.is_checked(grammar) }

    proof cases_fit(notation, grammar, variants, rule)
    proof parts_are_apart(notation, grammar, variants, rule)
    if variant.tagging is :untagged { check_cases_differ(grammar, variant) }
  }

  for node in schema.nodes {
    if node is :nullable(rule) and variants.get(rule) is some(variant) {
      proof cases_fit(notation, grammar, variants, rule)
      proof parts_are_apart(notation, grammar, variants, rule)
      check_never_null(grammar, variant)
    }
  }

  proof checks_tell_cases_apart(notation, grammar, variants)
  Layout { grammar, variants, notation }
}

internal fn StyledVariant.is_sharing(self) -> Bool { @shared is not none }

internal fn StyledVariant.shares(self, name: Str) -> Bool {
  @shared is some(shared) and shared.names.has(name)
}

fn check_cases_differ(grammar: Grammar, variant: StyledVariant) {
  proved require variant.tagging is :untagged and variant.keeps_parts_apart(grammar)
  claim if succeeds { variant.is_checked(grammar) }
  claim if fails refusal {
    refusal is :overlap(name, first_name, second_name, value)
      and name == variant.name
      and any j, second in variant.cases {
        any i in 0..j {
          variant.cases[i].name == first_name
            and second.name == second_name
            and variant.fits_whole(grammar, variant.rules_of(i, j), value)
        }
      }
  }

  positions = pairs_below(variant.cases.size)
  pairs = positions.map(((first, second)) => variant.rules_of(first, second))
  prove every j in 0..variant.cases.size {
    every i in 0..j { positions.has((i, j)) and pairs.has(variant.rules_of(i, j)) }
  }

  overlap = find_overlap(grammar, pairs) else return
  (first, second) = positions[overlap.index]
  var value = take overlap.value
  if variant.shared is some(shared) {
    // Any value of the shared fields will do. If they have none, no whole object fits either case.
    sample = find_overlap(grammar, [(shared.rule, shared.rule)]) else return
    spec (fields, own) = (sample.value, value)
    value = variant.tagging.join(sample.value, value)
    proof joined_fit(grammar, shared, variant.rules_of(first, second), fields, own, value)
  }

  fail Refusal.overlap(variant.name, variant.cases[first].name, variant.cases[second].name, value)
}

fn pairs_below(count: Size) -> List<(Size, Size)> {
  claim every pair: (Size, Size) { result.has(pair) == (pair.0 < pair.1 < count) }

  var pairs = List<(Size, Size)>()
  for second in 0..count {
    for first in 0..second {
      invariant every pair: (Size, Size) {
        pairs.has(pair) == (pair.0 < pair.1 < second or pair.1 == second and pair.0 < first)
      }

      pairs.push((first, second))
    }
  }

  pairs
}

fn StyledVariant.rules_of(self, first: Size, second: Size) -> Pair {
  (@untagged_rule(@cases[first]), @untagged_rule(@cases[second]))
}

// Where a variant is nullable, null is in effect one more untagged case.
fn check_never_null(grammar: Grammar, variant: StyledVariant) {
  claim if succeeds { variant.is_never_null(grammar) }
  claim if fails refusal {
    refusal is :null_overlap(name, case_name)
      and name == variant.name
      and variant.tagging is :untagged
      and any case in variant.cases {
        case.name == case_name and grammar.fits(variant.untagged_rule(case), :null)
      }
  }

  if variant.tagging is not :untagged { return }
  for case in variant.cases {
    if grammar.rules[variant.untagged_rule(case)].has(:null) {
      fail Refusal.null_overlap(variant.name, case.name)
    }
  }
}

// A misspelled name would otherwise leave its variant silently in the default style.
fn Style.check_names(self, schema: Schema) {
  var known = Map<Text, read Variant>()
  for node in schema.nodes {
    if node is :variant(variant) { known[variant.name] = variant }
  }

  for name, _ in @overrides {
    if not known.has(name) { fail Refusal.unknown_variant(name) }
  }

  respelled = @old_tags.filter((_, tags) => not tags.is_empty())
  for (name, case) in @tags.keys() + respelled.keys() {
    variant = known.get(name) else fail Refusal.unknown_variant(name)
    if not variant.cases.has(case) { fail Refusal.unknown_case(name, case) }
  }
}

fn Style.apply(self, variant: Variant) -> StyledVariant {
  claim if succeeds { result.tagging is :untagged or result.has_own_tags() }
  claim if succeeds { result.is_styled(self, variant) }
  claim if fails refusal {
    refusal is :tag_is_content(_, _)
      | :same_tag(_, _, _, _)
      | :shared_is_reserved(_, _)
      | :shared_is_tag(_, _, _)
  }

  tagging = @overrides.get(variant.name) else @tagging
  check_reserved_fields(variant.name, tagging)

  var cases = List<StyledCase>(), positions = Map<Text, Size>()
  for name, contents in variant.cases {
    invariant every index, case in cases { case.is_styled(self, variant, index) }

    tag = @tags.get((variant.name, name)) else name
    if tagging is not :untagged and positions.get(tag) is some(earlier) {
      fail Refusal.same_tag(variant.name, cases[earlier].name, name, tag)
    }

    positions[tag] = cases.size
    cases.push(StyledCase { name, tag, old_tags: @old_tags_of(variant.name, name, tag), contents })
  }

  var styled = StyledVariant {
    name: variant.name,
    tagging,
    shared: variant.shared,
    cases,
    positions,
  }

  if tagging is not :untagged { styled.place_old_tags() }
  check_shared_names(styled)
  styled
}

fn Style.old_tags_of(self, variant: Str, case: Str, current: Str) -> List<Text> {
  claim every tag: Text {
    result.has(tag)
      == (tag != current and @old_tags.get((variant, case)) is some(tags) and tags.has(tag))
  }

  listed = @old_tags.get((variant, case)) else return []
  Set.of(listed).keys().filter(tag => tag != current)
}

// Has each old tag lead to its case, and refuses one that leads to another already.
fn StyledVariant.place_old_tags(edit self) {
  proved require @is_placed_up_to(0)
  claim identical(self, StyledVariant { ..old self, positions: @positions })
  claim if succeeds { @has_own_tags() }
  claim if fails refusal { refusal is :same_tag(_, _, _, _) }

  for position, case in @cases {
    for index, tag in case.old_tags {
      invariant @is_placed_up_to(position)
      invariant every done in case.old_tags[..index] { @positions.get(done) == position }

      if @positions.get(tag) is some(other) {
        (first, second) = (min(position, other), max(position, other))
        fail Refusal.same_tag(@name, @cases[first].name, @cases[second].name, tag)
      }

      @positions[tag] = position
    }
  }
}

// The rule that a case's contents fit when they have a field of their own.
internal fn StyledCase.field_rule(self) -> Rule { @contents else only_null }

// The rule that a case's value fits when it has no tag, and any shared fields are taken out.
internal fn StyledVariant.untagged_rule(self, case: StyledCase) -> Rule {
  case.contents else if @is_sharing() { empty_object } else { only_null }
}

// A value that a refusal says fits two ways really does, by the schema and the style alone.
internal spec fn Refusal.is_borne_out(self, notation: Notation) -> Bool {
  match self {
    :overlap(name, first, second, value) => first != second and any node in notation.schema.nodes {
      node is :variant(variant)
        and variant.name == name
        and notation.is_case(variant, first, value)
        and notation.is_case(variant, second, value)
    }
    :null_overlap(name, case) => any node in notation.schema.nodes {
      node is :nullable(inner)
        and notation.schema.nodes.get(inner) is some(:variant(variant))
        and variant.name == name
        and notation.is_case(variant, case, :null)
    }
    else => true
  }
}

internal spec fn Refusal.is_about_room(self) -> Bool {
  self is :not_an_object(_, _)
    | :tag_is_field(_, _, _)
    | :shared_needs_object(_, _)
    | :shared_is_field(_, _, _)
}

internal spec fn StyledVariant.is_checked(self, grammar: Grammar) -> Bool {
  @has_distinct_parts(grammar)
    or (@tagging is :untagged
      and @shared is some(shared)
      and every value: Tree { not grammar.fits(shared.rule, value) })
}

// A value's case can be told once its shared fields are taken out.
internal spec fn StyledVariant.has_distinct_parts(self, grammar: Grammar) -> Bool {
  if @tagging is :untagged { @has_no_overlap(grammar) } else { @has_own_tags() }
}

// The value has valid shared fields, if there are any, and the rest of it fits both rules.
spec fn StyledVariant.fits_whole(self, grammar: Grammar, pair: Pair, value: Tree) -> Bool {
  shared = @shared else return fits_both(grammar, pair, value)
  value is :object(_)
    and grammar.fits(shared.rule, shared_part(value, shared.names))
    and fits_both(grammar, pair, own_part(value, shared.names))
}

spec fn StyledVariant.is_never_null(self, grammar: Grammar) -> Bool {
  @tagging is not :untagged
    or every case in @cases { not grammar.fits(@untagged_rule(case), :null) }
}

// No value fits two of the cases.
spec fn StyledVariant.has_no_overlap(self, grammar: Grammar) -> Bool {
  every j in 0..@cases.size {
    every i in 0..j {
      every value: Tree {
        not fits_both(grammar, (@untagged_rule(@cases[i]), @untagged_rule(@cases[j])), value)
      }
    }
  }
}

// Each of a case's tags, current or old, leads back to that case, so no two cases share one. No
// other tag leads anywhere.
spec fn StyledVariant.has_own_tags(self) -> Bool { @is_placed_up_to(@cases.size) }

// The same, but only the first `count` cases need to have their old tags in `positions`.
spec fn StyledVariant.is_placed_up_to(self, count: Int) -> Bool {
  (every position, case in @cases { @positions.get(case.tag) == position })
    and (every position, case in @cases {
      position >= count or every tag in case.old_tags { @positions.get(tag) == position }
    })
    and every tag, position in @positions { position < @cases.size and @cases[position].reads(tag) }
}

internal spec fn StyledCase.reads(self, tag: Text) -> Bool { tag == @tag or @old_tags.has(tag) }

// The tag that a value needs in order to be this case.
internal spec fn StyledCase.tag_for(self, tagging: Tagging, value: Tree) -> Text {
  if tagging.tag_of(value) is some(tag) and @old_tags.has(tag) { tag } else { @tag }
}

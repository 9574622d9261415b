// Walks a document by its schema, and moves each variant in it from one layout to another.
part proofs/rewrite

import json { Tree }
import ./choose { Findings, choose }
import ./grammar { Array, Form, Grammar, Object, Rule, anything, nothing }
import ./meaning {
  Meaning, Notation, alike_spell_alike, alike_spell_case, current_is_read,
  shared_has_only_its_names, unshared, variant_spells, first_rules_mean, null_is_only_null,
  valid_by_parts,
}
import ./rejection { Fault }
import ./schema { Schema, Shared, Variant }
import ./style { Layout, StyledCase, StyledVariant, cases_fit, cases_match }
import ./tagging { Detached, are_alike, has_all_in, has_none_of, own_part, shared_part, split }

internal type Rewriter {
  pub readonly schema: read Schema,
  pub readonly source: read Layout,
  pub readonly target: read Layout,
}
  claim @source.is_for(@schema) and @target.is_for(@schema)

internal fn Rewriter.new(schema: Schema, source: Layout, target: Layout) -> Rewriter {
  proved require source.is_for(schema) and target.is_for(schema)

  Rewriter { schema, source, target }
}

// The first value is valid in the source style, and the second means the same in the target, with
// no old tags.
internal spec fn Rewriter.keeps_meaning(self, rule: Rule, before: Tree, after: Tree) -> Bool {
  @source.notation.is_valid(rule, before) and every meaning: Meaning {
    if @source.notation.spells(rule, meaning, before) {
      @target.notation.current().spells(rule, meaning, after)
    }
  }
}

// Leaves the value partly rewritten if it fails. `findings` are from the choices made above it, and
// `room` is how many more shapes may nest, counting this one. A `max_depth` clause can't do that
// counting, since it only takes a constant.
// allow(deep-input): `room` starts at the limit on shapes, which limits.stet explains
internal fn Rewriter.rewrite(
  self,
  rule: Rule,
  edit value: Tree,
  take findings: Findings,
  room: Size,
) fails Fault | TooDeep {
  decreases (room, 0)
  proved require findings.are_true_of(@source.grammar, value)
  claim if succeeds { @keeps_meaning(rule, old value, value) }
  claim if fails Fault(_) { not @source.notation.is_valid(rule, old value) }

  spec before = value
  if room == 0 { fail TooDeep {} }
  if rule == anything { return }
  left = room - 1
  match @schema.nodes[rule] {
    :plain(forms) => if not forms.any(form => form.admits(value)) { fail rejection.none_of(forms) }
    :array(array) => @rewrite_items(array, edit value, findings, left)
    :object(object) => @rewrite_members(object, edit value, edit findings, left)
    :nullable(inner) => if value is not :null { @rewrite(inner, edit value, findings, left) }
    :variant(variant) => if variant.shared is some(shared) {
      value = @rewrite_sharing(rule, shared, replace(edit value, :null), findings, left)
    } else {
      value = @rewrite_case(rule, replace(edit value, :null), findings, left)
    }
  }

  proof parts_keep_meaning(self, rule, before, value)
}

fn Rewriter.rewrite_items(
  self,
  array: Array,
  edit value: Tree,
  take findings: Findings,
  room: Size,
) {
  decreases (room, 1)
  proved require findings.are_true_of(@source.grammar, value)
  claim if succeeds { @keeps_items(array, old value, value) }
  claim if fails Fault(_) { not @source.notation.has_valid_items(array, old value) }

  :list(items) = edit value else fail rejection.not_an_array()
  if items.size < array.leading.size { fail rejection.too_few_items(array.leading.size) }

  for index in 0..items.size {
    invariant findings.are_true_of(@source.grammar, old value)

    inside = findings.take_inside(:item(index))
    @rewrite(array.item(index), edit items[index], inside, room) catch Fault(e) {
      fail e.inside("{index}")
    }
  }
}

// allow(deep-input): `rewrite` limits the depth
fn Rewriter.rewrite_members(
  self,
  object: Object,
  edit value: Tree,
  edit findings: Findings,
  room: Size,
) {
  decreases (room, 1)
  proved require findings.are_true_of(@source.grammar, value)
  claim every other: Tree {
    if (old findings).are_true_of(@source.grammar, other) {
      findings.are_true_of(@source.grammar, other)
    }
  }

  claim if succeeds { @keeps_members(object, old value, value) }
  claim if fails Fault(_) { not @source.notation.has_valid_members(object, old value) }

  if value is :object(_)
      and object.required.first_where(name => value.get(name) is none) is some(name) {
    fail rejection.missing_field(name)
  }

  :object(members) = edit value else fail rejection.not_an_object()
  members.edit_each((name, edit member) => {
    inside = findings.take_inside(:member(name))
    @rewrite(object.member(name), edit member, inside, room) catch Fault(e) { fail e.inside(name) }
  })
}

fn Rewriter.rewrite_sharing(
  self,
  rule: Rule,
  shared: Shared,
  take value: Tree,
  take findings: Findings,
  room: Size,
) -> Tree {
  decreases (room, 2)
  proved require @schema.nodes.get(rule) is some(:variant(variant))
    and identical(variant.shared, some(shared))
  proved require findings.are_true_of(@source.grammar, value)
  claim if succeeds { @keeps_meaning(rule, old value, result) }
  claim if fails Fault(_) { not @source.notation.is_valid(rule, old value) }

  spec before = value
  proof valid_has_case(@source.notation, rule, before)
  var (fields, own) =
    split(value, shared.names) else fail rejection.no_object_to_share(@source.variants[rule])

  spec found = (fields, own)
  proof findings_hold_in_parts(findings, @source.grammar, before, shared.names, fields, own)
  proof valid_has_parts(@source.notation, rule, shared, before, fields, own)
  @rewrite_members(@schema.record_of(shared), edit fields, edit findings, room)
  proof parts_keep_meaning(self, shared.rule, found.0, fields)
  proof valid_shared_leave_a_case(@source, rule, shared, found.0)
  written = @rewrite_case(rule, own, findings, room)
  spec converted = (fields, written)
  proof shared_have_room(self, rule, shared, found, converted)
  whole = @target.variants[rule].tagging.join(fields, written)
  proof whole_keeps_meaning(self, rule, shared, before, found, converted, whole)
  whole
}

// Rewrites a variant's value, once any shared fields have been taken out of it.
fn Rewriter.rewrite_case(
  self,
  rule: Rule,
  take value: Tree,
  take findings: Findings,
  room: Size,
) -> Tree {
  decreases (room, 1)
  proved require is_ready(@source, rule, value)
  proved require findings.are_true_of(@source.grammar, value)
  claim if succeeds { @keeps_case(rule, old value, result) }
  claim if succeeds {
    @target.variants.get(rule) is some(target) and target.tagging.has_tag_first(result)
  }

  claim if fails Fault(_) { not has_case(@source.notation, rule, old value) }

  spec before = value
  source = @source.variants[rule]
  proof valid_by_case(@source, rule, value)
  var Reading { position, tag, contents } = read_case(@source.grammar, source, value, edit findings)
  spec found = contents
  proof case_is_read(@source, rule, position, before, found)
  case = source.cases[position]
  if case.contents is some(contents_rule) {
    edit held = contents else fail rejection.missing_contents(source, case)
    field = source.tagging.contents_field(tag)
    if field is some(name) { findings = findings.take_inside(:member(name)) }
    @rewrite(contents_rule, edit held, findings, room) catch Fault(e) {
      fail if field is some(name) { e.inside(name) } else { e.in_case(source, case) }
    }
  } else {
    if not source.tagging.is_blank(contents, source.is_sharing()) {
      fail rejection.not_bare(source, case, contents)
    }

    contents = none
  }

  target = @target.variants[rule]
  proof tag_has_room(self, rule, position, found, contents)
  spec converted = contents
  written = target.tagging.attach(target.cases[position].tag, contents, target.is_sharing())
  proof case_keeps_meaning(self, rule, position, before, found, converted, written)
  written
}

// A variant's value, taken apart.
data Reading {
  position: Size,   // Of its case, among the variant's.
  tag: Text?,       // As the value spells it, or none if it's untagged.
  contents: Tree?,  // The value without its tag, or none if it's only a tag.
}

// Finds which case a value is. The caller still has to check the contents.
fn read_case(
  grammar: Grammar,
  variant: StyledVariant,
  take value: Tree,
  edit findings: Findings,
) -> Reading {
  proved require variant.has_distinct_parts(grammar) and findings.are_true_of(grammar, value)
  proved require not variant.is_sharing() or value is :object(_)
  claim findings.are_true_of(grammar, old value)
  claim if succeeds {
    is_reading(grammar, variant, old value, result.position, result.contents)
  }

  claim if succeeds { result.tag == variant.tagging.tag_of(old value) }
  claim if fails {
    every case in variant.cases { not may_be(grammar, variant, case, old value) }
  }

  if variant.tagging is :untagged {
    rules = variant.cases.map(case => variant.untagged_rule(case))

    // A case with no forms may lead straight back to its variant, and the walk would go in circles.
    if choose(grammar, rules, value, edit findings) is some(chosen)
        and not grammar.rules[rules[chosen]].is_empty() {
      return Reading { position: chosen, tag: none, contents: value }
    }

    fail rejection.no_case_fits(variant)
  }

  Detached { tag, contents } = variant.tagging.detach(value) catch e {
    fail rejection.not_tagged(variant, e.rest)
  }

  position = variant.positions.get(tag) else fail rejection.unknown_tag(variant, tag)
  Reading { position, tag, contents }
}

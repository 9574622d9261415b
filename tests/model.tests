// A slow, plain reader and writer for each style. It works on the definitions as a user gives
// them, tries every case, and calls none of the package's code.
import json { Tree }
import variants { Case, Definition, Field, Mismatch, Shape, Style, Tagging }

// What a document means, in no particular style.
pub type Meaning =
  | plain(Tree)
  | items(List<Meaning>)
  | members(List<(Text, Meaning)>)
  | case(variant: Text, case: Text, contents: List<Meaning>)  // A bare case has no contents.
  | sharing(shared: Meaning, case: Meaning)

pub data Model { definitions: List<Definition>, style: Style }

// Variants can hold each other in a cycle. `entered` lists those that have led straight to a value,
// and twice around a cycle is enough to show whatever it confuses.
pub fn may_enter(entered: [Text], variant: Str) -> Bool {
  entered.count(each => each == variant) <= 2
}

pub fn case_name(case: Case) -> Str {
  match case {
    :bare(name) | :holding(name, _) => name
  }
}

pub fn Model.definition(self, name: Str) -> Definition {
  found = @definitions.first_where(
    each => each is :variant(it, _) | :variant_sharing(it, _, _) | :record(it, _) and it == name
  )
  found else panic("{name} is defined")
}

pub fn Model.case(self, variant: Str, name: Str) -> Case {
  @cases(variant).first_where(case => case_name(case) == name) else panic("{name} is a case")
}

pub fn Model.cases(self, variant: Str) -> List<Case> {
  match @definition(variant) {
    :variant(_, cases) | :variant_sharing(_, _, cases) => cases
    :record(_, _) => panic("{variant} is a variant")
  }
}

pub fn Model.shared(self, variant: Str) -> List<Field> {
  if @definition(variant) is :variant_sharing(_, fields, _) { fields } else { [] }
}

pub fn Model.shares(self, variant: Str, name: Str) -> Bool {
  field_shape(@shared(variant), name) is not none
}

// An object's shared fields, or else all of its others.
fn Model.part(self, variant: Str, value: Tree, is_shared: Bool) -> Tree {
  object(members_of(value).filter(member => @shares(variant, member.0) == is_shared))
}

pub fn Model.tagging(self, variant: Str) -> Tagging {
  @style.overrides.get(variant) else @style.tagging
}

pub fn Model.tag(self, variant: Str, case: Str) -> Text {
  @style.tags.get((variant, case)) else case
}

// The tags that are read as a case. Old tags have no effect on an untagged variant.
pub fn Model.read_tags(self, variant: Str, case: Str) -> List<Text> {
  var tags: List<Text> = [@tag(variant, case)]
  if @tagging(variant) is :untagged { return tags }
  for tag in @style.old_tags.get((variant, case)) else [] { tags.push_unique(tag) }
  tags
}

pub fn Model.write(self, meaning: Meaning) -> Tree {
  match meaning {
    :plain(tree) => tree
    :items(items) => :list(items.map(item => @write(item)))
    :members(members) => object(members.map(((name, value)) => (name, @write(value))))
    :case(variant, case, contents) => {
      tag = @tag(variant, case)
      held = contents.map(each => @write(each))
      match @tagging(variant) {
        :wrapper => if held is [value] { object([(tag, value)]) } else { :text(tag) }
        :inner(field) =>
          object([(field, Tree.text(tag))] + held.flat_map(value => members_of(value)))
        :side_by_side(field, content) =>
          object([(field, Tree.text(tag))] + held.map(value => (content, value)))
        :untagged => held.first() else :null
      }
    }
    :sharing(shared, chosen) => {
      :case(variant, case, contents) = chosen else panic("only a case has shared fields")
      tag = @tag(variant, case)
      fields = members_of(@write(shared))
      held = contents.map(each => @write(each))
      object(match @tagging(variant) {
        :wrapper => fields + [(tag, held.first() else :null)]
        :inner(field) =>
          [(field, Tree.text(tag))] + fields + held.flat_map(value => members_of(value))
        :side_by_side(field, content) =>
          [(field, Tree.text(tag))] + fields + held.map(value => (content, value))
        :untagged => fields + held.flat_map(value => members_of(value))
      })
    }
  }
}

// Returns what a value could mean. Two meanings are enough to show a confusion, so it stops there.
pub fn Model.read(self, shape: Shape, value: Tree, entered: [Text] = []) -> List<Meaning> {
  as_it_is: List<Meaning> = [:plain(value)]
  meanings: List<Meaning> = match (shape, value) {
    (:anything, _)
      | (:null, :null)
      | (:bool, :bool(_))
      | (:number, :number(_))
      | (:text, :text(_)) => as_it_is
    (:exact_bool(wanted), :bool(given)) if given == wanted => as_it_is
    (:integer, :number(number)) if number.int() is not none => as_it_is
    (:text_in(texts), :text(text)) if texts.has(text) => as_it_is
    (:list(item), :list(items)) => @read_all(items.map(_ => item), items).map(all => :items(all))
    (:tuple(shapes), :list(items)) if shapes.size == items.size =>
      @read_all(shapes, items).map(all => :items(all))
    (:record(fields), :object(_)) => @read_record(fields, value)
    (:nullable(inner), :null) =>
      as_it_is + @read(inner, value, entered).filter(each => each is not :plain(_))
    (:nullable(inner), _) => @read(inner, value, entered)
    (:named(name), _) if may_enter(entered, name) => match @definition(name) {
      :record(_, fields) => @read(:record(fields), value)
      :variant(_, cases) | :variant_sharing(_, _, cases) =>
        cases.flat_map(case => @read_case(name, case, value, entered + [name]))
    }
    else => []
  }

  copy meanings.first_items(2)
}

fn Model.read_all(self, shapes: [Shape], values: [Tree]) -> List<List<Meaning>> {
  var ways: List<List<Meaning>> = [[]]
  for index, value in values {
    meanings = @read(shapes[index], value)
    ways = ways.flat_map(way => meanings.map(meaning => way + [meaning]))
    ways.truncate(2)
  }

  ways
}

fn Model.read_record(self, fields: [Field], value: Tree) -> List<Meaning> {
  if fields.any(field => field is :required(name, _) and value.get(name) is none) { return [] }
  members = members_of(value)
  shapes = members.filter_map(((name, _)) => field_shape(fields, name))
  if shapes.size < members.size { return [] }
  @read_all(shapes, members.map(member => member.1))
    .map(all => :members(List.filled_by(all.size, index => (members[index].0, all[index]))))
}

pub fn field_shape(fields: [Field], name: Str) -> Shape? {
  for field in fields {
    if field is :absent(listed) and listed == name { return none }
    if field is :required(listed, shape) | :optional(listed, shape) and listed == name {
      return shape
    }
  }

  fields.filter_map(field => if field is :others(shape) { some(shape) } else { none }).first()
}

pub fn Model.read_case(
  self,
  variant: Str,
  case: Case,
  value: Tree,
  entered: [Text] = [],
) -> List<Meaning> {
  if @shared(variant).is_empty() { return @read_own_part(variant, case, value, entered) }
  if value is not :object(_) { return [] }
  rest = @part(variant, value, is_shared: false)
  chosen: List<Meaning> = if case is :bare(name) and @tagging(variant) is :untagged {
    if members_of(rest).is_empty() { [:case(variant, name, [])] } else { [] }
  } else {
    @read_own_part(variant, case, rest, entered)
  }

  if chosen.is_empty() { return [] }
  @read_record(@shared(variant), @part(variant, value, is_shared: true))
    .flat_map(shared => chosen.map(each => Meaning.sharing(shared, each)))
}

fn Model.read_own_part(
  self,
  variant: Str,
  case: Case,
  value: Tree,
  entered: [Text],
) -> List<Meaning> {
  @read_tags(variant, case_name(case))
    .flat_map(tag => @read_with_tag(variant, case, tag, value, entered))
}

fn Model.read_with_tag(
  self,
  variant: Str,
  case: Case,
  tag: Str,
  value: Tree,
  entered: [Text],
) -> List<Meaning> {
  tagging = @tagging(variant)
  :holding(name, shape) = case else {
    is_bare = match tagging {
      :wrapper => value == :text(tag) or value == object([(tag, :null)])
      :inner(field) => value == object([(field, :text(tag))])
      :side_by_side(field, content) => value == object([(field, :text(tag))])
        or same(value, object([(field, :text(tag)), (content, :null)]))
      :untagged => value is :null
    }

    return if is_bare { [:case(variant, case_name(case), [])] } else { [] }
  }

  contents = contents_of(tagging, tag, value) else return []
  is_deeper = tagging is :wrapper | :side_by_side(_, _)
  @read(shape, contents, if is_deeper { [] } else { entered })
    .map(each => :case(variant, name, [each]))
}

// What a value holds, if it has this tag.
fn contents_of(tagging: Tagging, tag: Str, value: Tree) -> Tree? {
  members = members_of(value)
  match tagging {
    :wrapper if members.size == 1 => value.get(tag)
    :inner(field) if value.at(field).as_text() == tag =>
      object(members.filter(member => member.0 != field))
    :side_by_side(field, content) if members.size == 2 and value.at(field).as_text() == tag =>
      value.get(content)
    :untagged => value
    else => none
  }
}

// What a rejection has to say. Its reason has `words` in it, and names the nearest untagged case
// that was `assumed` on the way to `path`.
pub data Fault { path: Text = "", words: Text = "", assumed: Text? = none }

pub fn Fault.is_told_by(self, mismatch: Mismatch) -> Bool {
  (reason, assumed) = mismatch.reason.cut_text(", assuming that the untagged value is ")
  mismatch.path == @path and reason.contains(@words) and assumed == @assumed
}

// Returns the first mismatch in a value that doesn't fit. There's more than one only
// for an untagged variant, where the fault may be put on the whole value or on any of its cases.
pub fn Model.faults(self, shape: Shape, value: Tree, entered: [Text] = []) -> List<Fault> {
  match (shape, value) {
    (:list(item), :list(items)) => @faults(:tuple(items.map(_ => item)), value)
    (:tuple(shapes), :list(items)) if shapes.size <= items.size => @first_fault(
      List.filled_by(items.size, index => ("{index}", items[index])),
      List.filled_by(items.size, index => shapes.get(index)),
    )
    (:record(fields), :object(members))
      if fields.all(field => field is not :required(name, _) or members.names.has(name)) =>
        @first_fault(members_of(value), members.names.map(name => field_shape(fields, name)))
    (:nullable(inner), _) => @faults(inner, value, entered)
    (:named(name), _) if may_enter(entered, name) => match @definition(name) {
      :record(_, fields) => @faults(:record(fields), value)
      :variant(_, cases) | :variant_sharing(_, _, cases) => {
        var rest = value
        if not @shared(name).is_empty() {
          if value is not :object(_) { return [Fault {}] }
          record = Shape.record(@shared(name))
          shared = @part(name, value, is_shared: true)
          if @read(record, shared).is_empty() { return @faults(record, shared) }
          rest = @part(name, value, is_shared: false)
        }

        inside = cases.flat_map(case => @faults_in_case(name, case, rest, entered + [name]))
        if @tagging(name) is :untagged {
          return inside + [Fault { words: "fits no case of {name}" }]
        }

        if inside.is_empty() { naming_one_of(@strays(name, rest)) } else { inside }
      }
    }
    else => [Fault {}]
  }
}

// The fields of a tagged value that are neither its tag nor its contents. Any of a wrapper's tags
// may be the stray one, if it has several and nothing else.
fn Model.strays(self, variant: Str, value: Tree) -> List<Text> {
  names = members_of(value).map(member => member.0)
  match @tagging(variant) {
    :wrapper if names.size > 1 => {
      tags = @cases(variant).flat_map(case => @read_tags(variant, case_name(case)))
      if names.all(name => tags.has(name)) {
        names
      } else {
        names.filter(name => not tags.has(name))
      }
    }
    :side_by_side(field, content) => names.filter(name => name != field and name != content)
    :inner(field)
      if value.at(field).as_text() is some(tag)
        and @cases(variant)
          .any(case => case is :bare(name) and @read_tags(variant, name).has(tag)) =>
            names.filter(name => name != field)
    else => []
  }
}

// A fault in a whole value, which has to name one of its stray fields if it has any.
fn naming_one_of(strays: [Text]) -> List<Fault> {
  if strays.is_empty() { return [Fault {}] }
  strays.map(name => Fault { words: "but has the field {json.quote(name)}" })
}

// A part that has no shape isn't allowed at all.
fn Model.first_fault(self, parts: [(Text, Tree)], shapes: [Shape?]) -> List<Fault> {
  for index, (step, part) in parts {
    shape = shapes[index] else return under(step, [Fault {}])
    if @read(shape, part).is_empty() { return under(step, @faults(shape, part)) }
  }

  panic("some part doesn't fit")
}

fn Model.faults_in_case(
  self,
  variant: Str,
  case: Case,
  value: Tree,
  entered: [Text],
) -> List<Fault> {
  if @tagging(variant) is :untagged {
    faults = match case {
      :holding(_, held) => @faults(held, value, entered)
      :bare(_) if @shared(variant).is_empty() => naming_one_of([])
      :bare(_) => naming_one_of(members_of(value).map(member => member.0))
    }

    return faults.map(fault => Fault {
      ..fault,
      assumed: fault.assumed else "{variant}.{case_name(case)}",
    })
  }

  :holding(name, shape) = case else return []
  @read_tags(variant, name).flat_map(tag => {
    contents = contents_of(@tagging(variant), tag, value) else return []
    match @tagging(variant) {
      :wrapper => under(tag, @faults(shape, contents))
      :side_by_side(_, content) => under(content, @faults(shape, contents))
      else => @faults(shape, contents, entered)
    }
  })
}

fn under(step: Str, faults: [Fault]) -> List<Fault> {
  escaped = step.char_list().map(c => if c == '~' { "~0" } else if c == '/' { "~1" } else { "{c}" })
  faults.map(fault => Fault { ..fault, path: "/{escaped.join("")}{fault.path}" })
}

fn same(a: Tree, b: Tree) -> Bool { a.root().equals(b.root()) }

fn object(members: [(Text, Tree)]) -> Tree {
  var result = json.from_members([])
  for (name, value) in members {
    if result.get(name) is not none { panic("{name} would be overwritten") }
    _ = result.put(name, value)
  }

  result
}

fn members_of(value: Tree) -> List<(Text, Tree)> {
  :object(fields) = value else return []
  List.filled_by(fields.names.size, index => (fields.names[index], fields.values[index]))
}

// A slow, plain reader and writer for each style. It works on the definitions as a user gives
// them, tries every case, and calls none of the package's code.
import json { Tree }
import variants { Case, Definition, Field, Shape, Style, Tagging }

// What a document means, in no particular style.
pub type Meaning =
  | plain(Tree)
  | items(List<Meaning>)
  | members(List<(Text, Meaning)>)
  | case(variant: Text, case: Text, contents: List<Meaning>)  // A bare case has no contents.

pub data Model { definitions: List<Definition>, style: Style }

// Variants can hold each other in a cycle. `entered` lists those that have led straight to a value,
// and twice around a cycle is enough to show whatever it confuses.
pub fn may_enter(entered: [Text], variant: Str) -> Bool {
  entered.count(each => each == variant) <= 2
}

pub fn case_name(case: Case) -> Str {
  match case {
    :bare(name) | :holding(name, _) => name
  }
}

pub fn Model.definition(self, name: Str) -> Definition {
  found = @definitions.first_where(each => each is :variant(it, _) | :record(it, _) and it == name)
  found else panic("{name} is defined")
}

pub fn Model.case(self, variant: Str, name: Str) -> Case {
  :variant(_, cases) = @definition(variant) else panic("{variant} is a variant")
  cases.first_where(case => case_name(case) == name) else panic("{name} is a case")
}

pub fn Model.tagging(self, variant: Str) -> Tagging {
  @style.overrides.get(variant) else @style.tagging
}

pub fn Model.tag(self, variant: Str, case: Str) -> Text {
  @style.tags.get((variant, case)) else case
}

pub fn Model.write(self, meaning: Meaning) -> Tree {
  match meaning {
    :plain(tree) => tree
    :items(items) => :list(items.map(item => @write(item)))
    :members(members) => object(members.map(((name, value)) => (name, @write(value))))
    :case(variant, case, contents) => {
      tag = @tag(variant, case)
      held = contents.map(each => @write(each))
      match @tagging(variant) {
        :wrapper => if held is [value] { object([(tag, value)]) } else { :text(tag) }
        :inner(field) =>
          object([(field, Tree.text(tag))] + held.flat_map(value => members_of(value)))
        :side_by_side(field, content) =>
          object([(field, Tree.text(tag))] + held.map(value => (content, value)))
        :untagged => held.first() else :null
      }
    }
  }
}

// Returns what a value could mean. Two meanings are enough to show a confusion, so it stops there.
pub fn Model.read(self, shape: Shape, value: Tree, entered: [Text] = []) -> List<Meaning> {
  as_it_is: List<Meaning> = [:plain(value)]
  meanings: List<Meaning> = match (shape, value) {
    (:anything, _)
      | (:null, :null)
      | (:bool, :bool(_))
      | (:number, :number(_))
      | (:text, :text(_)) => as_it_is
    (:exact_bool(wanted), :bool(given)) if given == wanted => as_it_is
    (:integer, :number(number)) if number.int() is not none => as_it_is
    (:text_in(texts), :text(text)) if texts.has(text) => as_it_is
    (:list(item), :list(items)) => @read_all(items.map(_ => item), items).map(all => :items(all))
    (:tuple(shapes), :list(items)) if shapes.size == items.size =>
      @read_all(shapes, items).map(all => :items(all))
    (:record(fields), :object(_)) => @read_record(fields, value)
    (:nullable(inner), :null) =>
      as_it_is + @read(inner, value, entered).filter(each => each is not :plain(_))
    (:nullable(inner), _) => @read(inner, value, entered)
    (:named(name), _) if may_enter(entered, name) => match @definition(name) {
      :record(_, fields) => @read(:record(fields), value)
      :variant(_, cases) => cases.flat_map(case => @read_case(name, case, value, entered + [name]))
    }
    else => []
  }

  copy meanings.first_items(2)
}

fn Model.read_all(self, shapes: [Shape], values: [Tree]) -> List<List<Meaning>> {
  var ways: List<List<Meaning>> = [[]]
  for index, value in values {
    meanings = @read(shapes[index], value)
    ways = ways.flat_map(way => meanings.map(meaning => way + [meaning]))
    ways.truncate(2)
  }

  ways
}

fn Model.read_record(self, fields: [Field], value: Tree) -> List<Meaning> {
  if fields.any(field => field is :required(name, _) and value.get(name) is none) { return [] }
  members = members_of(value)
  shapes = members.filter_map(((name, _)) => field_shape(fields, name))
  if shapes.size < members.size { return [] }
  @read_all(shapes, members.map(member => member.1))
    .map(all => :members(List.filled_by(all.size, index => (members[index].0, all[index]))))
}

pub fn field_shape(fields: [Field], name: Str) -> Shape? {
  for field in fields {
    if field is :absent(listed) and listed == name { return none }
    if field is :required(listed, shape) | :optional(listed, shape) and listed == name {
      return shape
    }
  }

  fields.filter_map(field => if field is :others(shape) { some(shape) } else { none }).first()
}

pub fn Model.read_case(
  self,
  variant: Str,
  case: Case,
  value: Tree,
  entered: [Text] = [],
) -> List<Meaning> {
  tag = @tag(variant, case_name(case))
  tagging = @tagging(variant)
  :holding(name, shape) = case else {
    bare = Meaning.case(variant, case_name(case), [])
    is_spelled_with_null = match tagging {
      :wrapper => value == object([(tag, :null)])
      :side_by_side(field, content) => same(value, object([(field, :text(tag)), (content, :null)]))
      else => false
    }

    return if value == @write(bare) or is_spelled_with_null { [bare] } else { [] }
  }

  members = members_of(value)
  held: Tree? = match tagging {
    :wrapper if members.size == 1 => value.get(tag)
    :inner(field) if value.at(field).as_text() == tag =>
      object(members.filter(member => member.0 != field))
    :side_by_side(field, content) if members.size == 2 and value.at(field).as_text() == tag =>
      value.get(content)
    :untagged => value
    else => none
  }

  contents = held else return []
  is_deeper = tagging is :wrapper | :side_by_side(_, _)
  @read(shape, contents, if is_deeper { [] } else { entered })
    .map(each => :case(variant, name, [each]))
}

fn same(a: Tree, b: Tree) -> Bool { a.root().equals(b.root()) }

fn object(members: [(Text, Tree)]) -> Tree {
  var result = json.from_members([])
  for (name, value) in members {
    if result.get(name) is not none { panic("{name} would be overwritten") }
    _ = result.put(name, value)
  }

  result
}

fn members_of(value: Tree) -> List<(Text, Tree)> {
  :object(fields) = value else return []
  List.filled_by(fields.names.size, index => (fields.names[index], fields.values[index]))
}

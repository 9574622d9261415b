import ./grammar { nothing }

const integer: Rule = 3
const text: Rule = 4
const left: Rule = 5
const right: Rule = 6

// Returns a value that fits two rules. Their forms can refer to them as `left` and `right`.
fn shared_by(left_forms: List<Form>, right_forms: List<Form>) -> Text? {
  grammar = Grammar { rules: [[], [], [:null], [:integer], [:text], left_forms, right_forms] }
  find_overlap(grammar, [(left, right)]).map(overlap => overlap.value.json())
}

fn record(required: List<(Text, Rule)>, others: Rule = nothing) -> Form {
  :object(Object {
    fields: Map.of_pairs(required),
    required: required.map(field => field.0),
    others,
  })
}

test "scalars overlap if they have a value in common" {
  expect shared_by([:integer], [:text, :number]) == "0"
  expect shared_by([:text], [:exact_text("on")]) == `"on"`
  expect shared_by([:exact_text("off"), :bool(false)], [:exact_text("on"), :bool(true)]) is none
}

test "a list of strings overlaps whatever allows one of them" {
  listed = Form.text_in(Set.of(["a", "b", "c"]))
  (other, shared): (Form, Text?) = each(
    (:text, `"a"`),
    (:exact_text("b"), `"b"`),
    (:exact_text("x"), none),
    (:text_in(Set.of(["x", "c"])), `"c"`),
    (:text_in(Set.of(["x", "y"])), none),
  )

  expect shared_by([listed], [other]) == shared and shared_by([other], [listed]) == shared
}

test "any two lists share the empty one, but tuples have to agree on each item" {
  integers = Form.array(Array { rest: integer })
  expect shared_by([integers], [:array(Array { rest: text })]) == "[]"
  expect shared_by([integers], [:array(Array { leading: [integer, integer] })]) == "[0,0]"
  expect shared_by([integers], [:array(Array { leading: [integer, text] })]) is none
  expect shared_by([:array(Array { leading: [text] })], [:array(Array { leading: [text, text] })])
    is none
}

test "records overlap if each allows what the other requires" {
  expect shared_by([record([("a", integer)], text)], [record([("b", text)], integer)])
    == `{"a":0,"b":""}`
  expect shared_by([record([("a", integer)], text)], [record([("b", text)])]) is none
  expect shared_by([record([("a", integer)])], [record([("a", text)])]) is none
}

test "recursive rules overlap only if a finite value fits both" {
  expect shared_by([record([("next", left)]), :integer], [record([("next", right)]), :text]) is none
  expect shared_by([record([("next", left)]), :integer], [record([("next", integer)])])
    == `{"next":0}`
}

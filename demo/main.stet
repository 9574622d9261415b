// A program that uses the package. It converts a payment log to three other styles, and shows two
// styles that are refused.
import variants { Converter, Schema, Style, Tagging }

const log = `[{"charge":{"cents":500,"by":{"card":{"type":"visa","last4":"4242"}}}},`
  + `{"refund":{"cents":200,"by":"cash"}}]`

fn payments() -> Schema {
  Schema.new(:list(:named("Payment")), [
    :variant("Payment", [
      :holding("charge", :named("Amount")),
      :holding("refund", :named("Amount")),
    ]),
    :record("Amount", [:required("cents", :integer), :required("by", :named("Method"))]),
    :variant("Method", [
      :holding("card", :record([:required("type", :text), :required("last4", :text)])),
      :holding("bank", :record([:required("iban", :text)])),
      :bare("cash"),
    ]),
  ])
}

fn show(title: Str, style: Style) {
  Console.print("{title}:")
  converter = Converter.new(payments(), Style { tagging: :wrapper }, style) catch refused {
    Console.print("  {refused}")
    return
  }

  Console.print("  {converter.convert(log)}")
}

fn main() {
  show("Side by side", Style { tagging: :side_by_side("tag", "value") })
  show("An inner tag named type", Style { tagging: :inner("type") })
  show("An inner tag named kind", Style { tagging: :inner("kind") })
  show("Untagged", Style { tagging: :untagged })
  show("Only Method untagged", Style {
    tagging: :inner("type"),
    overrides: Map.of_pairs([("Method", Tagging.untagged)]),
  })
}

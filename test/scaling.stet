// Checks that no job takes far longer than its size explains. Each is timed against a plain job of
// the same size, so the machine's speed doesn't matter.
import variants { Converter, Schema, Style }

const wrapper = Style { tagging: :wrapper }
const untagged = Style { tagging: :untagged }

// Work that grows with the square of these sizes takes over a hundred times as long as it should.
const depth = 1000
const max_ratio = 20

// Returns the best of several runs, since the machine may be busy.
fn time_of<E>(job: fn() fails E) -> Duration fails E {
  var best = 1h
  for _ in 0..5 {
    start = Clock.monotonic()
    job()
    best = min(best, Clock.monotonic() - start)
    if best > 1s { break }
  }

  best
}

fn keeps_pace(title: Str, time: Duration, plain_time: Duration) -> Bool {
  is_in_time = time <= plain_time * max_ratio
  Console.print(
    "{if is_in_time { "ok" } else { "TOO SLOW" }}: {title}: {time} against {plain_time}"
  )
  is_in_time
}

// Times reading a document in a style against reading it wrapped, where every case is named.
fn reads_like_wrapped(title: Str, schema: Schema, style: Style, wrapped: Str) -> Bool {
  there = Converter.new(schema, wrapper, style)
  back = there.reversed()
  styled = there.convert(wrapped)
  time = time_of(() => if back.convert(styled) != wrapped { panic("{title} changed") })
  keeps_pace(title, time, time_of(() => _ = there.convert(wrapped)))
}

// A list of a few values, each of which has `levels` of `start` and `end` around `middle`.
fn nested(start: Str, middle: Str, end: Str, levels: Size) -> Text {
  "[{List.filled(4, start.repeat(levels) + middle + end.repeat(levels)).join(",")}]"
}

// A minus needs no left side, so the two operators have different shapes before their signs.
fn reads_long_sums() -> Bool {
  schema = Schema.new(:list(:named("Expression")), [
    :variant("Expression", [
      :holding("number", :integer),
      :holding("plus", :record([
        :required("left", :named("Expression")),
        :required("right", :integer),
        :required("sign", :text_in(["+"])),
      ])),
      :holding("minus", :record([
        :required("left", :nullable(:named("Expression"))),
        :required("right", :integer),
        :required("sign", :text_in(["-"])),
      ])),
    ]),
  ])

  sums = nested(`{"plus":{"left":`, `{"number":1}`, `,"right":2,"sign":"+"}}`, depth)
  reads_like_wrapped("long sums", schema, untagged, sums)
}

fn main() -> u8 {
  results = [reads_long_sums()]
  if results.has(false) { 1 } else { 0 }
}

// Checks that no name in the symbols makes an unfinished expression mean something.

import snappoint { BadExpression, Field, Frame, Record, Recorder, Symbols, Type, Variable }
import snappoint/machine { Machine, first_address }

// `p` points to a payment of 950. Each of the names is a field of it, and a variable that holds
// 5000.
fn symbols_with(names: [Text], type: Type) -> Symbols {
  payment = Type.pointer(:record("Payment"))
  fields = [
    Field { name: "amount", offset: 0, type: :i64 },
    Field { name: "next", offset: 8, type: payment },
  ] + names.map(name => Field { name, offset: 0, type })
  Symbols(
    [Record { name: "Payment", size: 16, fields, link: "next" }],
    [
      Variable { name: "p", type: payment, location: :register(0) },
      Variable { name: "s", type: :pointer(:u8), location: :register(0) },
    ] + names.map(name => Variable { name, type, location: :register(1) }),
  )
}

fn frame_for(symbols: Symbols) -> Frame {
  var recorder = Recorder(symbols)
  var program = Machine([:set(0, first_address), :set(1, 5000), :halt], 16)
  program.store(first_address, 8, 950)
  id = recorder.add(2, ["p->amount"], reads: 9)
  program.run(edit recorder, steps: 9)
  recorder.point(id)?.frame(1) else panic("the point was hit")
}

fn expect_refused(symbols: Symbols, text: Str) {
  var recorder = Recorder(symbols)
  expect recorder.add(2, ["p"], reads: 9, only_if: text) fails BadExpression { .. }
  expect recorder.add(2, [text], reads: 9) fails BadExpression { .. }
  expect frame_for(symbols).evaluate(text) fails BadExpression { .. }
}

test "a variable with no name is accepted, but doesn't stand for a missing operand" {
  symbols = symbols_with([""], :i32)
  expect frame_for(symbols).evaluate("p->amount") == :value(:number(950))
  expect_refused(symbols, each("p->amount >", "p->amount -", "p->amount++", ""))
}

// Something is missing from each.
const unfinished: List<Text> = [
  "", " ", "p->amount >", "p->amount * ", "1 +", "+ 1", "1 &&", "|| 1", "p ==", "-", "!", "*", "&",
  "(", "()", "p[]", "p[", "[0]", ".amount", "->amount", "p.", "p->", "p..amount", "first(",
  "first(, 2)", "first(p, )", "first(p, 2).", "slice(, 1, 1)", "slice(p, , 1)", "slice(p, 1, )",
  "text(, 1)", "text(s, )", "text(s, , 1)",
]

test "an unfinished expression is refused, even if each piece of it names a variable and a field" {
  text = each(unfinished)
  var names = Set<Text>()
  for from in 0..=text.size {
    for to in from..=text.size { names.add(text[from..to]) }
  }

  names.retain(name => name is not ("p" | "s" | "amount"))
  type: Type = each(:i32, :pointer(:u8), :pointer(:record("Payment")))
  expect_refused(symbols_with(names.keys(), type), text)
}

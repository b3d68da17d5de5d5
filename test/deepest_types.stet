// Nests types a million times in each way. None of them may use up the stack.

import ../snappoint { Field, Record, Recorder, Symbols, Target, Type, Variable }
import ../tests/payments { two_payments }

const levels = 1_000_000

data WrongAnswer { title: Text, found: Text }

fn watch(records: [Record], take type: Type) -> Text {
  symbols = Symbols(records, [Variable { name: "x", type, location: :address(0x1008) }]) catch _ {
    return "refused"
  }

  var recorder = Recorder(symbols)
  id = recorder.add(0, ["x"], reads: 1)
  with Target = two_payments() { recorder.pass(0) }
  frame = recorder.point(id)?.frame(1) else panic("the point was hit")
  "{frame.evaluate("x")}"
}

fn check(title: Str, found: Str, expected: Str) {
  if found != expected { fail WrongAnswer { title, found } }
}

fn wrapped(wrap: fn(take Type) -> Type) -> Type {
  var type = Type.u8
  for _ in 0..levels { type = wrap(type) }
  type
}

fn main() {
  records = List.filled_by(levels, n => {
    type: Type = if n == 0 { :u8 } else { :record("R{n}") }
    Record { name: "R{n + 1}", size: 1, fields: [Field { name: "inner", offset: 0, type }] }
  })

  arrays = wrapped(type => :array(type, 1))
  check("records", watch(records, :record("R{levels}")), "refused")
  check("arrays", watch([], arrays), "refused")
  check("a pointer to arrays", watch([], :pointer(arrays)), "refused")

  // A pointer is 0 deep, however many more it leads to.
  check("pointers", watch([], wrapped(type => :pointer(type))), "0x2000")
  check("both in turn", watch([], wrapped(type => :pointer(:array(type, 1)))), "0x2000")
}

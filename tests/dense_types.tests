// Checks the limit on how many numbers a value can have for each of its bytes.

import snappoint { BadExpression, Field, Frame, Record, Recorder, Symbols, Type, Variable }
import snappoint/machine { Machine, first_address }

fn global(name: Str, take type: Type) -> Variable {
  Variable { name, type, location: :address(first_address) }
}

// Every byte of memory is 5.
fn frame_for(symbols: Symbols, watches: [Str]) -> Frame {
  var recorder = Recorder(symbols), program = Machine { code: [:halt], memory: List.filled(64, 5) }
  id = recorder.add(0, watches, reads: 9)
  program.run(edit recorder, steps: 1)
  recorder.point(id)?.frame(1) else panic("the point was hit")
}

fn watched(symbols: Symbols, text: Str) -> Text { "{frame_for(symbols, [text]).evaluate(text)}" }

fn expect_refused(symbols: Symbols, text: Str) {
  expect frame_for(symbols, [text]) fails BadExpression { .. }
  expect frame_for(symbols, []).evaluate(text) fails BadExpression { .. }
}

// Each of U1 to U100 is one byte, and holds the one before it twice.
fn unions() -> Symbols {
  records = List.filled_by(101, level => {
    fields: List<Field> = if level == 0 {
      [Field { name: "a", offset: 0, type: :u8 }]
    } else {
      ["a", "b"].map(name => Field { name, offset: 0, type: :record("U{level - 1}") })
    }

    Record { name: "U{level}", size: 1, fields }
  })

  Symbols(records, [9, 10, 100].map(level => global("u{level}", :record("U{level}"))))
}

test "a union with over 1,000 numbers in its byte is refused, but its fields can be watched" {
  symbols = unions()
  for text in ["u9", "u10.a"] { expect watched(symbols, text).count("5") == 512 }
  expect watched(symbols, "u100" + ".a".repeat(101)) == "5"
  for text in ["u10", "u100", "slice(&u10, 1, 1)"] { expect_refused(symbols, text) }
}

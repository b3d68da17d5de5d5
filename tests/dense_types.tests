// Checks the limit on how many numbers a value can have for each of its bytes.

import snappoint { BadExpression, Field, Frame, Record, Recorder, Symbols, Type, Variable }
import snappoint/machine { Machine, first_address }

fn global(name: Str, take type: Type) -> Variable {
  Variable { name, type, location: :address(first_address) }
}

// Every byte of memory is 5.
fn frame_for(symbols: Symbols, watches: [Str]) -> Frame {
  var recorder = Recorder(symbols), program = Machine { code: [:halt], memory: List.filled(64, 5) }
  id = recorder.add(0, watches, reads: 9)
  program.run(edit recorder, steps: 1)
  recorder.point(id)?.frame(1) else panic("the point was hit")
}

fn watched(symbols: Symbols, text: Str) -> Text { "{frame_for(symbols, [text]).evaluate(text)}" }

fn expect_refused(symbols: Symbols, text: Str) {
  expect frame_for(symbols, [text]) fails BadExpression { .. }
  expect frame_for(symbols, []).evaluate(text) fails BadExpression { .. }
}

// Each of U1 to U100 is one byte, and holds the one before it twice.
fn unions() -> Symbols {
  records = List.filled_by(101, level => {
    fields: List<Field> = if level == 0 {
      [Field { name: "a", offset: 0, type: :u8 }]
    } else {
      ["a", "b"].map(name => Field { name, offset: 0, type: :record("U{level - 1}") })
    }

    Record { name: "U{level}", size: 1, fields }
  })

  Symbols(records, [9, 10, 100].map(level => global("u{level}", :record("U{level}"))))
}

test "a union with over 1,000 numbers in its byte is refused, but its fields can be watched" {
  symbols = unions()
  for text in ["u9", "u10.a"] { expect watched(symbols, text).count("5") == 512 }
  expect watched(symbols, "u100" + ".a".repeat(101)) == "5"
  for text in ["u10", "u100", "slice(&u10, 1, 1)"] { expect_refused(symbols, text) }
}

// A type, with its size and a plain count of its integers, bools and pointers.
data Built { records: List<Record> = [], type: Type, size: u32, numbers: Int = 1 }

// Makes a record in which each of these is at offset 0.
fn Built.overlay(edit self, types: [Type]) {
  name = "R{@records.size}"
  fields = List.filled_by(types.size, at => Field { name: "f{at}", offset: 0, type: types[at] })
  @records.push(Record { name, size: @size, fields })
  @type = :record(name)
}

type Layer = twice | ten_times | array | padded | tagged

fn Built.wrap(edit self, layer: Layer) {
  (type, size, numbers) = (@type, @size, @numbers)
  match layer {
    :twice | :ten_times => {
      copies = if layer is :twice { 2 } else { 10 }
      @numbers *= copies
      @overlay(List.filled(copies, type))
    }
    :array => (@type, @size, @numbers) = (:array(type, 3), 3 * size, 3 * numbers)
    :padded => {
      @size *= 2
      @overlay([type])
    }
    :tagged => {
      @numbers += 1
      @overlay([type, :bool])
    }
  }
}

// The first ones give `x` whole, and the rest don't.
const whole: List<Text> = [
  "x",
  "*&x",
  "xs",
  "xs[1]",
  "first(xs, 1)",
  "slice(xs, 2, 1)",
  "slice(&x, n, 9)",
  "*node.to",
  "first(node, 9).x",
  "first(node, 9).next->x",
  "slice(&node, n, 9).x",
]

const not_whole: List<Text> = [
  "&x", "node.to", "first(node, 9).to", "first(xs, 0)", "first(node, 0).x", "slice(xs, n, 0)",
  "slice(xs, 0, 1)",
]

fn expect_limit_kept(symbols: Symbols, text: Str, numbers: Int, size: Int) {
  if numbers > 1000 * size {
    expect_refused(symbols, text)
  } else {
    expect frame_for(symbols, [text]) succeeds
    expect frame_for(symbols, []).evaluate(text) succeeds
  }
}

type Layers = List<Layer> where it.size <= 6

test "a whole value is refused just if it has over 1,000 numbers for each byte" (layers: Layers) {
  (core, size) = each((Type.bool, u32(1)), (:i16, 2), (:pointer(:u8), 8))
  var x = Built { type: core, size }
  for layer in [Layer.ten_times, :ten_times, :ten_times] { x.wrap(layer) }
  for layer in layers { x.wrap(layer) }

  fields = [
    Field { name: "next", offset: 0, type: :pointer(:record("Node")) },
    Field { name: "to", offset: 8, type: :pointer(x.type) },
    Field { name: "x", offset: 16, type: x.type },
  ]

  node = Record { name: "Node", size: 16 + x.size, fields, link: "next" }
  symbols = Symbols(x.records + [node], [
    global("x", x.type),
    global("xs", :array(x.type, 2)),
    global("node", :record("Node")),
    global("n", :u8),
  ])

  for text in whole { expect_limit_kept(symbols, text, x.numbers, x.size) }
  for text in not_whole { expect_limit_kept(symbols, text, numbers: 0, x.size) }
  expect_limit_kept(symbols, "first(node, 9)", x.numbers + 2, node.size)
}

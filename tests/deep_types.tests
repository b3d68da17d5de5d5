// Checks the limit on a type's depth, which keeps evaluation within the stack.

import snappoint { BadSymbol, Field, Record, Recorder, Symbols, Target, Type, Variable }

// Every byte of its memory is 7.
data Sevens {}

Sevens is Target {
  fn register(self, _number: u8) -> u64? { none }

  fn read(self, _address: u64, size: Size, edit into: List<u8>) -> Bool {
    into.grow_by(size, 7)
    true
  }
}

fn symbols_with(records: [Record], type: Type) -> Symbols {
  Symbols(records, [Variable { name: "x", type, location: :address(64) }])
}

fn watched(records: [Record], type: Type) -> Text {
  var recorder = Recorder(symbols_with(records, type))
  id = recorder.add(0, ["x"], reads: 1)
  with Target = Sevens {} { recorder.pass(0) }
  frame = recorder.point(id)?.frame(1) else panic("the point was hit")
  "{frame.evaluate("x")}"
}

fn holder(name: Str, size: u32, type: Type) -> Record {
  Record { name, size, fields: [Field { name: "inner", offset: 0, type }] }
}

// R1 holds a u8, R2 holds an R1, and so on.
fn nested(depth: Size) -> List<Record> {
  List.filled_by(depth, n => holder("R{n + 1}", 1, if n == 0 { :u8 } else { :record("R{n}") }))
}

test "records can be held 1,000 deep, and no deeper" {
  deepest = Type.record("R1000")
  expect watched(nested(1000), deepest) == `{inner: `.repeat(1000) + "7" + `}`.repeat(1000)
  expect Symbols(nested(1001), []) fails BadSymbol { name: "R1001.inner", .. }
  expect symbols_with(nested(1000), :array(deepest, 1)) fails BadSymbol { name: "x", .. }
  expect Symbols(nested(1000) + [holder("Handle", 8, :pointer(deepest))], []) succeeds
}

test "what a pointer leads to keeps to the limit, even if it's declared later" {
  deepest = Type.record("R1000")
  expect Symbols([holder("Handle", 8, :pointer(deepest))] + nested(1000), []) succeeds
  handle = holder("Handle", 8, :pointer(:array(deepest, 1)))
  expect Symbols([handle] + nested(1000), []) fails BadSymbol { name: "Handle.inner", .. }
}

type Wrapper = array | record | pointer

table Repeat | times: Int {
  once       | 1
  half       | 500
  almost     | 999
}

type Layers = List<(Wrapper, Repeat)> where it.size <= 4

test "a type is accepted, and has a value, just if nothing in it is over 1,000 deep" (
  layers: Layers,
  has_empty_core: Bool,
) {
  var records: List<Record> = [Record { name: "Empty", size: 8, fields: [] }]
  var type: Type = if has_empty_core { :record("Empty") } else { :bool }
  var depth = Int(has_empty_core), deepest = depth
  for (wrapper, repeat) in layers {
    for _ in 0..repeat.times {
      type = match wrapper {
        :array => :array(type, 1)
        :pointer => :pointer(type)
        :record => {
          // The deep field is first in some records, and last in others.
          var record = holder("R{records.size}", 8, type)
          record.fields.insert(records.size % 2, Field { name: "tag", offset: 0, type: :u8 })
          records.push(record)
          :record(record.name)
        }
      }
    }

    depth = if wrapper == :pointer { 0 } else { depth + repeat.times }
    deepest = max(deepest, depth)
  }

  if deepest > 1000 {
    expect symbols_with(records, type) fails BadSymbol { .. }
  } else {
    expect not watched(records, type).starts_with("<")
  }
}

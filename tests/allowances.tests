// Checks that an allowance which covers a hit's reads gives all that an ample one does.

import snappoint { Field, Plan, Record, Recorder, Symbols, Target, Type, Usage, Variable }

// Only the bytes in `memory` can be read.
data Program { registers: List<u64> = [], memory: Map<u64, u8> = Map() }

fn Program.store(edit self, address: Int, bytes: [u8]) {
  for at, byte in bytes { @memory[u64(address + at)] = byte }
}

fn Program.store_words(edit self, address: Int, words: [Int]) {
  for at, word in words { @store(address + 8 * at, u64(word).le_bytes()) }
}

Program is Target {
  fn register(self, number: u8) -> u64? { @registers.get(number) }

  fn read(self, address: u64, size: Size, edit into: List<u8>) -> Bool {
    var bytes = List<u8>()
    for at in 0..size { bytes.push(@memory.get(address + u64(at)) else return false) }
    into.extend(bytes)
    true
  }
}

data Case { symbols: Symbols, program: Program, watches: List<Text>, only_if: Text? = none }
data Hit { reads: List<Text>, values: List<Text>, usage: Usage }

fn Case.hit(self, allowance: Size) -> Hit {
  var recorder = Recorder(@symbols)
  id = recorder.add(0, @watches.map(text => text[..]), allowance, only_if: @only_if)
  before = Target.read.calls.size
  with Target = @program { recorder.pass(0) }

  frame = recorder.point(id)?.frame(1) else panic("the condition is true")
  Hit {
    reads: Target.read.calls[before..].map(call => {
      "{call.args.size} at {call.args.address.hex(1)}{if call.result == true { "" } else { " refused" }}"
    }),
    values: frame.watches().map(((_, outcome)) => "{outcome}"),
    usage: frame.usage,
  }
}

fn field(name: Str, offset: u32, take type: Type) -> Field { Field { name, offset, type } }

fn pointer_to(record: Str) -> Type { :pointer(:record(record)) }

fn global(name: Str, address: u64, take type: Type) -> Variable {
  Variable { name, type, location: :address(address) }
}

fn in_register(name: Str, number: u8, take type: Type) -> Variable {
  Variable { name, type, location: :register(number) }
}

fn numbers(first: Int, last: Int) -> Text {
  "[{List.filled_by(last - first + 1, index => "{first + index}").join(", ")}]"
}

// `p` and `q` point to the same merchant.
fn merchant_case(take watches: List<Text>, take only_if: Text? = none) -> Case {
  merchant = Record { name: "Merchant", size: 32, fields: [field("name", 0, :array(:u8, 32))] }
  symbols = Symbols(
    [merchant],
    [
      in_register("p", 0, pointer_to("Merchant")),
      in_register("q", 1, pointer_to("Merchant")),
      global("count", 0x1000, :u32),
    ],
  )

  var program = Program { registers: [0x1008, 0x1008] }
  program.store(0x1000, u32(7).le_bytes())
  program.store_words(0x1008, [0; 4])
  program.store(0x1008, "Acme Hardware and Garden")
  Case { symbols, program, watches, only_if }
}

test "a text isn't read again after its record was granted as a part of a refused read" {
  found = merchant_case(["*p", "text(p->name, 32)", "p[1]", "count"]).hit(each(4..40))
  expect found.reads == ["64 at 1008 refused", "32 at 1008", "32 at 1028 refused", "4 at 1000"]
  expect found.values[1] == "\"Acme Hardware and Garden\""
  expect found.values[3] == "7" and not found.usage.is_cut_short
}

test "nor are the fields that are picked from an array" {
  fields = [field("amount", 0, :i64), field("next", 8, pointer_to("Payment"))]
  symbols = Symbols(
    [Record { name: "Payment", size: 16, fields, link: "next" }],
    [
      global("ring", 0x2000, :array(:record("Payment"), 24)),
      global("bad", 0x1ffc, :u32),
      global("count", 0x1000, :u32),
    ],
  )

  var program = Program {}
  program.store(0x1000, u32(7).le_bytes())
  for index in 0..24 { program.store_words(0x2000 + 16 * index, [index + 1, 0]) }

  watches: List<Text> = ["ring", "first(ring, 99).amount", "bad", "count"]
  found = Case { symbols, program, watches }.hit(each(4..30))
  expect found.reads == ["388 at 1ffc refused", "384 at 2000", "4 at 1ffc refused", "4 at 1000"]
  expect found.values[1] == numbers(1, 24)
  expect found.values[3] == "7" and not found.usage.is_cut_short
}

test "nor is a text whose record was got in pieces, through another pointer" {
  found = merchant_case(["*p", "*q", "text(q->name, 32)", "count"], "p->name[0]").hit(each(3..40))
  expect found.reads == ["1 at 1008", "31 at 1009", "4 at 1000"]
  expect found.values[2] == "\"Acme Hardware and Garden\""
  expect found.values[3] == "7" and not found.usage.is_cut_short
}

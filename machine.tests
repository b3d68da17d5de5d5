import ./snappoint { Symbols, Variable }

fn new_recorder() -> Recorder {
  Recorder(
    Symbols(
      [],
      [
        Variable { name: "count", type: :i32, location: :register(1) },
        Variable { name: "product", type: :u16, location: :address(first_address) },
        Variable { name: "wild", type: :pointer(:pointer(:u64)), location: :register(2) },
      ],
    )
  )
}

// Multiplies the numbers from 4 down to 1, and stores each product.
fn factorial() -> Machine {
  code: List<Op> = [
    :set(1, 4),
    :set(2, 1),
    :multiply(2, 2, 1),
    :store(2, 2, 0, first_address),
    :add_constant(1, 1, -1),
    :jump_if_less(0, 1, 2),
    :halt,
  ]

  Machine(code, memory_size: 2)
}

test "a point sees the machine just before its instruction, however the run is sliced" {
  var machine = factorial(), recorder = new_recorder()
  store = recorder.add(3, ["count", "product"], reads: 1)
  halt = recorder.add(6, [], reads: 0)
  steps: Size = each(1, 3, 100)
  for _ in 0..30 { machine.run(edit recorder, steps) }

  expect machine.status == :halted and machine.load(first_address, 2) == 24
  expect (try recorder.point(store)).frames()
      .map(frame => { "{frame.evaluate("count")} {frame.evaluate("product")}" })
    == ["4 0", "3 4", "2 12", "1 24"]
  expect recorder.point(halt)?.hits == 1
}

test "the other instructions" {
  code: List<Op> = [
    :load(1, 2, 0, first_address + 1),
    :add(2, 1, 1),
    :subtract(3, 1, 2),
    :jump_if_less(0, 3, 99),
    :jump_if_equal(1, 2, 99),
    :jump_if_equal(1, 1, 7),
    :halt,
    :jump(6),
  ]

  var machine = Machine { code, memory: [9, 1, 0x80] }, recorder = new_recorder()
  expect machine.run(edit recorder, 8) == :halted
  expect machine.registers[1..4] == [0x8001, 0x10002, u64.wrap(-0x8001)]
}

test "a bad address or a bad jump stops the machine" {
  var recorder = new_recorder(), lost = Machine([:jump(1)], 0)
  expect lost.run(edit recorder, 9) == :bad_instruction

  address = each(0, first_address - 1, first_address + 1, -1)
  var machine = Machine([each(Op.load(1, 8, 0, address), Op.store(1, 8, 0, address))], 8)
  expect machine.run(edit recorder, 9) == :bad_address(u64.wrap(address))
  expect machine.next == 0
}

test "any program ends up the same whether or not it's watched" (code: List<Op>, memory: List<u8>) {
  start = Machine { code: factorial().code[..6] + code, memory: [0, 0] + memory }
  var plain = copy start, watched = copy start, idle = new_recorder(), busy = new_recorder()
  for instruction in 0..start.code.size {
    _ = busy.add(u64(instruction), ["**wild", "wild[count][product]"], reads: 3)
  }

  plain.run(edit idle, 50)
  watched.run(edit busy, 50)
  expect plain == watched
}

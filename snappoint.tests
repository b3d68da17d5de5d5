import ./core/sample { Program }

with Target = Program {}

fn hits(recorder: Recorder, ids: [PointId]) -> List<Int> {
  ids.map(id => recorder.point(id)?.hits else -1)
}

test "a point is hit only at its own instruction, even if another has the same low bits" {
  var recorder = Recorder(sample.symbols())
  instructions: List<Instruction> = [5 + filter_size, 5, 7, 5]
  ids = instructions.map(instruction => recorder.add(instruction, ["slot"], reads: 1))
  for instruction in [4, 5, 6, 5, 5 + filter_size, 5 + 2 * filter_size] {
    recorder.pass(u64(instruction))
  }

  expect hits(recorder, ids) == [1, 2, 0, 2]
  expect Target.read.calls.size == 5
}

test "a removed point keeps its frames, and the others go on" {
  var recorder = Recorder(sample.symbols())
  first = recorder.add(5, ["slot"], reads: 1)
  second = recorder.add(5, ["score"], reads: 0)
  recorder.pass(5)

  removed = try recorder.remove(first)
  third = recorder.add(5, [], reads: 0)
  recorder.pass(5)
  expect (try removed.frame(1)).evaluate("slot") == :value(:number(2))
  expect hits(recorder, [first, second, third]) == [-1, 2, 1]
  expect recorder.remove(first) is none
}

test "a bad expression sets no point, and is named" {
  var recorder = Recorder(sample.symbols())
  _ = recorder.add(5, ["slot", "payment->cost"], reads: 4) catch error {
    expect "{error}" == "Payment has no field cost, at byte 9 of `payment->cost`"
    recorder.pass(5)
    expect Target.read never called
    return
  }

  expect false
}

test "a variable is looked up at the point's instruction" {
  var recorder = Recorder(sample.symbols())
  expect recorder.add(4, ["expired"], reads: 0) succeeds
  expect recorder.add(5, ["expired"], reads: 0) fails BadExpression { .. }
}

// It makes room for the bytes, but then puts them at the front of the list.
data CarelessProgram { program: Program }

CarelessProgram is Target {
  fn register(self, number: u8) -> u64? { @program.registers.get(number) }

  fn read(self, address: u64, size: Size, edit into: List<u8>) -> Bool {
    into.grow_by(size, 0)
    into[..size].copy_from(@program.bytes[Int(address)..][..size])
    true
  }
}

test "a simulator can't overwrite an earlier frame" {
  var recorder = Recorder(sample.symbols()), program = Program {}
  id = recorder.add(5, ["slot"], reads: 1)
  for slot in [u32(7), 8] {
    program.bytes.store_le32(0x200, slot)
    with Target = CarelessProgram { program } { recorder.pass(5) }
  }

  expect (try recorder.point(id)).frames().map(frame => "{frame.evaluate("slot")}") == ["7", "8"]
}

test "a record at address 0 isn't taken for an empty list or a null pointer" {
  next = Field { name: "next", offset: 0, type: :pointer(:record("Node")) }
  node = Record { name: "Node", size: 8, fields: [next], link: "next" }
  root = Variable { name: "root", type: :record("Node"), location: :address(0) }
  var recorder = Recorder(Symbols([node], [root]))
  id = recorder.add(5, ["first(root, 3)", "first(&root, 3)", "*&root"], reads: 3)
  recorder.pass(5)
  expect (try recorder.point(id)?.frame(1)).watches().map(((_, outcome)) => "{outcome}")
    == ["[\{next: null}]", "[\{next: null}]", "\{next: null}"]
}

test "lists that begin together, but have different links, don't cut each other short" {
  links: List<(Text, u32)> = [("by_next", 8), ("by_card", 24)]
  records = links.map(((name, offset)) => {
    link = Field { name: "link", offset, type: :pointer(:record(name)) }
    Record { name, size: 32, fields: [link], link: "link" }
  })

  heads = links.map(((name, _)) => Variable {
    name,
    type: :pointer(:record(name)),
    location: :address(0x110),
  })

  var recorder = Recorder(Symbols(records, heads)), program = Program {}
  program.bytes.store_le64(0x338, 0x340)
  id = recorder.add(5, ["first(by_next, 2).link", "first(by_card, 2).link"], reads: 9)
  with Target = program { recorder.pass(5) }
  expect (try recorder.point(id)?.frame(1)).watches().map(((_, outcome)) => "{outcome}")
    == ["[0x340, 0x360]", "[0x340, 0x400]"]
}

test "a point whose list is too long to plan is refused" {
  var recorder = Recorder(sample.symbols())
  watch = "first(history, 1000001).amount"
  _ = recorder.add(5, ["slot", watch], reads: 1 << 56) catch error {
    expect error.expression == watch and error.message.contains("max_items")
    return
  }

  expect false
}

type Hops = Size where it <= 3

test "a point is refused if its plan would pass max_items, and not if its lists are short" (
  lists: [(u8, Hops)],
  reads: u8,
  max_items: u8,
) {
  watches = lists.map(((count, hops)) => "first(payment, {count}){".next".repeat(hops)}.merchant")
  var recorder = Recorder(sample.symbols())
  id = recorder.add(5, watches.map(text => text[..]), reads, none, max_items) catch _ {
    expect lists.sum(((count, hops)) => min(Int(count), Int(reads) + 5) * (1 + hops)) > max_items
    return
  }

  // An item's link and its merchant are apart.
  expect (try recorder.point(id)).plan.reads() <= 2 * Int(max_items)
}

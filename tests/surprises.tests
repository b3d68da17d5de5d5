// Examples of behavior that can surprise a user, most of which README.md warns of.

import snappoint { BadSymbol, Field, Record, Recorder, Scope, Symbols, Target, Type, Variable }

import ./hits { Probe, as_texts, hit }
import ./payments { payment }
import ./sparse { Service }

// `ring` is an array of three payments that are linked in order, and `q` points to the first. `m`
// is a null pointer to a merchant.
fn ring(p: u64 = 0x2000) -> Service {
  name = Field { name: "name", offset: 0, type: :array(:u8, 8) }
  pointer = Type.pointer(:record("Payment"))
  symbols = Symbols(
    [payment(), Record { name: "Merchant", size: 8, fields: [name] }],
    [
      Variable { name: "ring", type: :array(:record("Payment"), 3), location: :address(0x2000) },
      Variable { name: "count", type: :u32, location: :address(0x1000) },
      Variable { name: "p", type: pointer, location: :register(0) },
      Variable { name: "q", type: pointer, location: :register(1) },
      Variable { name: "m", type: :pointer(:record("Merchant")), location: :register(2) },
    ],
  )

  var service = Service { symbols, registers: [p, 0x2000, 0] }
  service.store_32(0x1000, 7)
  service.store_words(0x2000, [100, 0x2010, 20, 0x2020, 5, 0])
  service
}

test "a linked list's nodes cost reads inside an array that's watched whole, but not in a slice" {
  in_array = hit(ring(), ["ring", "first(p, 9).amount"])
  expect in_array.read_texts() == ["48 at 0x2000", "16 at 0x2000", "16 at 0x2010", "16 at 0x2020"]
  expect in_array.values()[1] == "[100, 20, 5]"

  in_slice = hit(ring(), ["slice(ring, 3, 3)", "first(p, 9).amount"])
  expect in_slice.read_texts() == ["48 at 0x2000"]
  expect in_slice.values()[1] == "[100, 20, 5]"
}

test "fields that are picked through a wild pointer use up the reads of the watches after them" {
  refused = List.filled_by(3, index => "8 at 0x90{index}0 (refused)")
  count_last = hit(ring(p: 0x9000), ["slice(p, 5, 5).amount", "count"], allowance: 3)
  expect count_last.read_texts() == refused and count_last.frame.usage.is_cut_short
  expect count_last.values()[1] == "<unavailable: memory at 0x1000>"

  count_first = hit(ring(p: 0x9000), ["count", "slice(p, 5, 5).amount"], allowance: 3)
  expect count_first.read_texts() == ["4 at 0x1000", refused[0], refused[1]]
  expect count_first.values()[0] == "7" and count_first.frame.usage.is_cut_short
}

test "a condition that runs out of reads lets the pass through, though it's false on the frame" {
  only_if = "p->amount + (&p->amount)[1] && q->amount > 900"
  found = hit(ring(), ["p"], allowance: 1, only_if)
  expect found.read_texts() == ["16 at 0x2000"] and found.frame.usage.is_cut_short
  expect found.later(only_if) == "false"

  var probe = Probe(ring().symbols, ["p"], allowance: 2, only_if)
  reads = with Target = ring() { probe.pass() }
  expect as_texts(reads) == ["16 at 0x2000", "8 at 0x2000"]
  expect probe.point().hits == 0 and probe.point().skipped == 1
}

test "an array through a null pointer is a fault even if no item is wanted, unlike a null pointer" {
  arrays: List<Text> = ["slice(m->name, 0, 8)", "text(m->name, 0)", "first(m->name, 0)"]
  found = hit(ring(p: 0), arrays + ["slice(p, 0, 8)"])
  expect found.values() == ["<null pointer>", "<null pointer>", "<null pointer>", "[]"]
  expect found.reads == []
}

// It's in the register with this number.
fn local(name: Str, number: u8, first: u64, last: u64) -> Variable {
  Variable { name, type: :i32, location: :register(number), scope: Scope { first, last } }
}

// Each register holds its own number.
fn i_at(instruction: u64, variables: [Variable]) -> Text {
  service = Service { symbols: Symbols([], variables), registers: [0, 1, 2, 3] }
  var recorder = Recorder(service.symbols)
  id = recorder.add(instruction, ["i"], reads: 9)
  with Target = service { recorder.pass(instruction) }
  frame = recorder.point(id)?.frame(1) else panic("the point was hit")
  "{frame.evaluate("i")}"
}

test "of two variables whose scopes are equally narrow, the first that's listed wins" {
  (one, two) = (local("i", 1, first: 0, last: 9), local("i", 2, first: 5, last: 14))
  expect i_at(7, [one, two]) == "1" and i_at(7, [two, one]) == "2"
}

test "an outer variable that moves can hide an inner one" {
  variables = [
    local("i", 1, first: 0, last: 11),
    local("i", 3, first: 12, last: 14),
    local("i", 2, first: 10, last: 19),
  ]

  expect i_at(10, variables) == "2" and i_at(13, variables) == "3"
}

test "two variables with no name are duplicates just if they have the same scope" {
  one = local("", 1, first: 0, last: 9)
  expect Symbols([], [one, local("", 2, first: 0, last: 9)]) fails BadSymbol {
    name: "",
    flaw: :duplicate,
  }

  expect Symbols([], [one, local("", 2, first: 0, last: 8)]) succeeds
}

test "records with no fields don't count toward the limit of 1,000 for each byte" {
  var records: List<Record> = [Record { name: "E0", size: 1, fields: [] }]
  for level in 1..=10 {
    fields = ["a", "b"].map(name => Field { name, offset: 0, type: :record("E{level - 1}") })
    records.push(Record { name: "E{level}", size: 1, fields })
  }

  e = Variable { name: "e", type: :record("E10"), location: :address(0x1000) }
  found = hit(Service { ..ring(), symbols: Symbols(records, [e]) }, ["e"])
  expect found.read_texts() == ["1 at 0x1000"] and found.values()[0].count(`{}`) == 1024
}

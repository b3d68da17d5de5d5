// Checks that ten million skipped passes take no memory, and watches with a very long condition.

import unix { Process }

import ../machine { Machine, first_address }
import ../snappoint { Recorder, Symbols, Target, Usage, Variable }
import ../tests/conditions { Payment, screening }

data WrongAnswer { condition: Text }
data MemoryGrew { bytes: Int }

fn peak_memory() -> Int {
  :ok(_, _, peak) = Process.resource_usage() else panic("the system reports its memory")
  peak
}

fn pass(edit recorder: Recorder, in_hand: Payment, times: Int) {
  with Target = screening(in_hand) {
    for _ in 0..times { recorder.pass(0) }
  }
}

fn skip_ten_million() {
  (condition, passes) = ("p->amount > 900", 10_000_000)
  var recorder = Recorder(conditions.symbols())
  id = recorder.add(0, ["p->card->number"], reads: 9, only_if: condition)
  pass(edit recorder, :a, 1)

  (before, start) = (peak_memory(), Clock.monotonic())
  pass(edit recorder, :b, passes)
  (growth, time) = (peak_memory() - before, Clock.monotonic() - start)
  Console.print("{passes} skipped passes took {time}, and {growth} more bytes")

  // Even a byte for each pass would be ten times this.
  if growth > passes / 10 { fail MemoryGrew { bytes: growth } }

  point = recorder.point(id) else panic("the point wasn't removed")
  outcomes = point.frames().map(frame => frame.evaluate("p->card->number"))
  if point.skipped != passes or outcomes != [:value(:number(11))] { fail WrongAnswer { condition } }
}

// The condition loads every other byte of an array that's watched whole.
fn watch_around(loads: Size) {
  bytes = Variable {
    name: "a",
    type: :array(:u8, u32(2 * loads)),
    location: :address(first_address),
  }

  var recorder = Recorder(Symbols([], [bytes])), program = Machine([:halt], 2 * loads)
  condition = List.filled_by(loads, index => "a[{2 * index}] + ").join("") + "1"

  start = Clock.monotonic()
  id = recorder.add(0, ["a"], reads: 1 << 56, only_if: condition)
  planned = Clock.monotonic()
  program.run(edit recorder, steps: 1)
  captured = Clock.monotonic()
  Console.print("{loads} loads: planned in {planned - start}, captured in {captured - planned}")

  frame = recorder.point(id)?.frame(1) else panic("the condition is true")
  if frame.size() != 2 * loads or frame.usage != Usage { reads: 2 * loads } {
    fail WrongAnswer { condition: "a sum of {loads} loads" }
  }
}

fn main() {
  skip_ten_million()
  for loads in [Size(100), 10_000] { watch_around(loads) }
}

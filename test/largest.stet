// Watches a very long circular list, with a small allowance and with one that covers it.

import ../demo/service { Customer }
import ../snappoint { Recorder, Value }

data WrongAnswer { expression: Text }

fn watch_circle(nodes: Size, reads: Size) {
  amounts = List.filled_by(nodes, n => n)
  var machine =
    service.start([Customer { amount: 1, risk: 0, history: amounts, is_circular: true }])
  var recorder = Recorder(service.symbols())
  watch = "first(payment->card->account->history, 0xffffffffffffffff).amount"

  start = Clock.monotonic()
  id = recorder.add(service.scored, [watch], reads)
  planned = Clock.monotonic()
  machine.run(edit recorder, 30)
  captured = Clock.monotonic()
  frame = recorder.point(id)?.frame(1) else panic("30 steps reach the point")
  outcome = frame.evaluate(watch)
  evaluated = Clock.monotonic()

  // Three pointers lead to the list, and each node's amount and link are apart.
  needed = 3 + 2 * nodes
  is_right = if reads < needed {
    outcome is :unavailable(_)
  } else {
    outcome == :value(:circular(amounts.map(amount => Value.number(amount))))
  }

  if not is_right or frame.usage.reads != min(reads, needed) {
    fail WrongAnswer { expression: watch }
  }

  Console.print(
    "a circle of {nodes} with {reads} reads: planned in {planned - start}, "
      + "captured in {captured - planned}, evaluated in {evaluated - captured}"
  )
}

fn main() {
  watch_circle(100_000, reads: 64)
  watch_circle(100_000, reads: 200_002)
  watch_circle(100_000, reads: 200_003)
}

// Sets a point in a running fraud screening service, and looks at its frames afterward.

import ../snappoint { Recorder }
import ./service { Customer }

fn main() {
  var machine = service.start([
    Customer { amount: 900, risk: 5, history: [20, 35, 15, 60, 10] },
    Customer { amount: 40, risk: 0, history: [] },
    Customer { amount: 75, risk: 20, history: [50, 80], is_circular: true },
  ])

  var recorder = Recorder(service.symbols())
  watches = [
    "score",
    "payment->card->account->risk",
    "first(payment->card->account->history, 3).amount",
  ]
  id = recorder.add(service.scored, watches, reads: 16, keep: 3)

  machine.run(edit recorder, steps: 1000)

  point = recorder.point(id) else panic("the point wasn't removed")
  Console.print("The service is {machine.status}, and has passed the point {point.hits} times.")
  Console.print("A hit takes up to {point.plan.reads()} reads and {point.plan.bytes()} bytes.")

  for frame in point.frames() {
    Console.print("\nHit {frame.hit}: {frame.usage.reads} reads, {frame.size()} bytes")
    for (watch, outcome) in frame.watches() { Console.print("  {watch} = {outcome}") }

    // Nobody asked for these before the hit.
    for question in ["score - payment->card->account->risk", "payment->amount"] {
      Console.print("  ? {question} = {frame.evaluate(question)}")
    }
  }
}

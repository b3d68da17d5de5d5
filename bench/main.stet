// Measures how long a hit holds up the demo's service.

import ../demo/service { Customer }
import ../machine { Machine }
import ../snappoint { FrameLimit, Recorder }

const history = "payment->card->account->history"
const steps = 50_000_000

fn busy_service() -> Machine {
  service.start(List.filled_by(1000, n => Customer {
    amount: n,
    risk: 0,
    history: [5, 500, 50, 5000],
  }))
}

fn timed(work: fn()) -> Duration {
  start = Clock.monotonic()
  work()
  Clock.monotonic() - start
}

// Each way is timed several times, since the fastest run is the least disturbed.
fn time_hits(title: Str, watches: [Str], keep: FrameLimit?, only_if: Str? = none) {
  var idle_time = 1h, watched_time = 1h, passes = 0, reads = 0
  for _ in 0..3 {
    var idle = busy_service(), watched = busy_service()
    var empty = Recorder(service.symbols()), recorder = Recorder(service.symbols())
    id = recorder.add(service.scored, watches, reads: 64, keep, only_if: only_if)
    idle_time = min(idle_time, timed(() => { idle.run(edit empty, steps) }))
    watched_time = min(watched_time, timed(() => { watched.run(edit recorder, steps) }))
    point = recorder.point(id) else panic("the point wasn't removed")
    (passes, reads) = (point.hits + point.skipped, point.plan.reads())
  }

  nanoseconds = (watched_time - idle_time).micros() * 1000 / passes
  Console.print("{title}: {nanoseconds} ns a pass, for {reads} reads and {passes} passes")
}

fn main() {
  usual = ["score", "payment->card->account->risk", "first({history}, 3).amount"]
  time_hits("a field through two pointers", ["payment->card->account->risk"], keep: 1000)
  time_hits("the demo's watches", usual.map(text => text[..]), keep: 1000)
  time_hits("the same, keeping every frame", usual.map(text => text[..]), keep: none)
  time_hits("a skipped pass", ["*payment"], keep: 1000, only_if: "payment->amount < 0")
  time_hits(
    "a record that the condition began",
    ["*payment"],
    keep: 1000,
    only_if: "payment->amount >= 0",
  )
}

// Checks that a hit doesn't wait for a slice's items or a text's bytes that aren't there, and that
// whole items take no longer to set with a larger limit.

import ../snappoint { Recorder, Usage }
import ../tests/batches { batch }
import ../tests/timing { TooSlow, WrongAnswer, compare_with_ten }

fn watch_a_batch_and_a_name() {
  watches = "slice(batch.items, batch.count, #).amount; text(name, #)"
  found = compare_with_ten(batch(), watches, 100_000, reads: 100_000)
  if found.values != ["[100, 20, 5]", "\"Acme\""] or found.usage != Usage { reads: 9 } {
    fail WrongAnswer { values: found.values }
  }
}

const shapes: List<Text> = [
  "slice(batch.items, batch.count, #)",
  "slice(batch.items, batch.count, #).card->number",
  "slice(batch.items, batch.count, #).amount; slice(batch.items, batch.count, #).next->amount",
  "slice(batch.items, batch.count, #); first(batch.items, #).amount",
  "text(name, batch.count, #); text(name, #); text(&name[1], #)",
]

fn time_to_set(limit: Int) -> Duration {
  whole: List<Text> = [
    "slice(batch.items, batch.count, {limit})",
    "text(name, batch.count, {limit})",
  ]
  var recorder = Recorder(batches.symbols()), time = 1h
  for _ in 0..200 {
    start = Clock.monotonic()
    _ = recorder.add(0, whole.map(text => text[..]), reads: 100_000, max_items: 0)
    time = min(time, Clock.monotonic() - start)
  }

  time
}

fn main() {
  watch_a_batch_and_a_name()

  // There are three items, none, a bad length, a null pointer, or a name that can't be read.
  services = [
    batch(),
    batch(count: 0),
    batch(count: -1),
    batch(items: 0, count: 5),
    batch(name: 0),
    batch(name: 0x3006),
  ]

  for watches in shapes {
    for service in services {
      for reads in [Size(12), 10_000] { _ = compare_with_ten(service, watches, 10_000, reads) }
    }
  }

  (small, large) = (time_to_set(10), time_to_set(100_000_000))
  Console.print("whole items take {small} to set with 10, and {large} with 100000000")
  if large > small * 5 { fail TooSlow { watches: "whole items" } }
}

// Checks that a hit doesn't wait for list items that aren't there.

import ../snappoint { Recorder, Target, Usage }
import ../tests/payments { two_payments }
import ../tests/sparse { Service }

data Timing { time: Duration, values: List<Text>, usage: Usage }
data WrongAnswer { values: List<Text> }
data TooSlow { watches: Text }

// Each # in `watches` is the count. The fastest round is the least disturbed, so it's the one kept.
fn time_hits(watches: Str, count: Int, program: Service) -> Timing {
  var recorder = Recorder(payments.symbols()), time = 1h
  texts = watches.replace("#", "{count}")
  id = recorder.add(0, texts.split(';').list(), reads: 100_000)
  for _ in 0..20 {
    start = Clock.monotonic()
    with Target = program {
      for _ in 0..100 { recorder.pass(0) }
    }

    time = min(time, Clock.monotonic() - start)
  }

  frame = recorder.point(id)?.frame(2000) else panic("every frame is kept")
  Timing { time, values: frame.watches().map(((_, outcome)) => "{outcome}"), usage: frame.usage }
}

// A hit that pays for the missing items is hundreds of times slower, so there's room for noise.
fn compare_with_ten(watches: Str, count: Int, program: Service) -> Timing {
  (short, long) = (time_hits(watches, 10, program), time_hits(watches, count, program))
  Console.print("{watches}: 100 hits take {short.time} with 10, and {long.time} with {count}")
  if long.values != short.values or long.usage != short.usage {
    fail WrongAnswer { values: long.values }
  }

  if long.time > short.time * 5 { fail TooSlow { watches } }
  long
}

fn watch_two_payments(last_link: Int, amounts: Str) {
  found = compare_with_ten("first(p, #).amount; count", 100_000, two_payments(last_link))
  if found.values != [amounts, "7"] or found.usage != Usage { reads: 3 } {
    fail WrongAnswer { values: found.values }
  }
}

const shapes: List<Text> = [
  "first(p, #)",
  "first(*p, #).amount",
  "first(q->next, #).amount",
  "first(p, #).next->next->amount",
  "first(p, #).amount; count; first(q, #).amount",
  "first(p, #).amount; first(p, #).next; first(p, #).next->amount",
  "first(p, 1); first(p, 5).next; p->next->next->amount; first(p, #).amount",
]

fn main() {
  watch_two_payments(last_link: 0, amounts: "[100, 20]")
  watch_two_payments(last_link: 0x1000, amounts: "[100, 20, <loops back>]")

  // The list ends, loops back to either node, leads nowhere, or has a link that can't be read.
  endings: List<Int?> = [0, 0x1000, 0x2000, 0x3000, none]
  for watches in shapes {
    for last_link in endings {
      _ = compare_with_ten(watches, 10_000, two_payments(last_link))
    }
  }
}

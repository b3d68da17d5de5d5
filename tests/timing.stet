// Times hits with a small count and a large one, for the scripts in test/ to share.

import ../snappoint { Recorder, Target, Usage }
import ./sparse { Service }

pub data Timing { time: Duration, values: List<Text>, usage: Usage }
pub data WrongAnswer { values: List<Text> }
pub data TooSlow { watches: Text }

// Fails unless a hit gives the same answers with `count` as with 10, in about the same time. The
// watches are separated by semicolons, and each # in them is the count.
pub fn compare_with_ten(service: Service, watches: Str, count: Int, reads: Size) -> Timing {
  short = time_hits(service, watches, 10, reads)
  long = time_hits(service, watches, count, reads)
  Console.print("{watches}: 100 hits take {short.time} with 10, and {long.time} with {count}")
  if long.values != short.values or long.usage != short.usage {
    fail WrongAnswer { values: long.values }
  }

  // A hit that pays for the missing items is many times slower, so there's room for noise.
  if long.time > short.time * 5 { fail TooSlow { watches } }
  long
}

// The fastest round is the least disturbed, so it's the one kept.
fn time_hits(service: Service, watches: Str, count: Int, reads: Size) -> Timing {
  var recorder = Recorder(service.symbols), time = 1h
  texts = watches.replace("#", "{count}")
  id = recorder.add(0, texts.split(';').list(), reads)
  for _ in 0..20 {
    start = Clock.monotonic()
    with Target = service {
      for _ in 0..100 { recorder.pass(0) }
    }

    time = min(time, Clock.monotonic() - start)
  }

  frame = recorder.point(id)?.frame(2000) else panic("every frame is kept")
  Timing { time, values: frame.watches().map(((_, outcome)) => "{outcome}"), usage: frame.usage }
}

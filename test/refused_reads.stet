// Checks that a hit is still quick when a large read is refused, and its parts are tried instead.

import ../machine { Machine, first_address }
import ../snappoint { Frame, Outcome, Recorder, Symbols, Target, Usage, Variable }

data WrongAnswer { title: Text }
data TooSlow { title: Text }

fn timed_hit(
  symbols: Symbols,
  watches: [Text],
  reads: Size,
  program: Machine,
) -> (Duration, Frame) {
  var recorder = Recorder(symbols)
  id = recorder.add(0, watches.map(text => text[..]), reads)
  start = Clock.monotonic()
  with Target = program { recorder.pass(0) }
  (Clock.monotonic() - start, recorder.point(id)?.frame(1) else panic("the point was hit"))
}

// `buf` begins with these bytes, and has as many again that can't be read.
fn watch_half(
  title: Str,
  take bytes: List<u8>,
  watches: [Text],
  reads: Size,
  usage: Usage,
) -> List<Outcome> {
  size = u32(2 * bytes.size)
  buf = Variable { name: "buf", type: :array(:u8, size), location: :address(first_address) }
  (time, frame) = timed_hit(Symbols([], [buf]), watches, reads, Machine { code: [], memory: bytes })
  Console.print("{title}: {time}")
  if frame.usage != usage { fail WrongAnswer { title } }
  if time > 1s { fail TooSlow { title } }
  frame.watches().map(((_, outcome)) => outcome)
}

fn watch_a_text() {
  (title, letters) = ("a buffer and its text", List.filled(65_535, u8('a')))
  watches: List<Text> = ["buf", "text(buf, 131072)"]
  outcomes = watch_half(title, letters + [0], watches, 131_072, Usage { reads: 65_537, refused: 1 })
  if outcomes != [:unavailable(:memory(0x11000)), :value(:text(letters, 0))] {
    fail WrongAnswer { title }
  }
}

fn watch_each_item() {
  title = "items from the lowest address up"
  watches = List.filled_by(50_001, index => "buf[{index}]")
  outcomes =
    watch_half(title, List.filled(50_000, 5), watches, 100_000, Usage { reads: 50_002, refused: 2 })
  fives = List.filled(50_000, Outcome.value(:number(5)))
  if outcomes != fives + [:unavailable(:memory(first_address + 50_000))] {
    fail WrongAnswer { title }
  }
}

fn watch_a_granted_part() {
  (title, letters) = ("a text inside a granted part", List.filled(499_999, u8('a')))
  watches: List<Text> = ["first(buf, 500000)", "buf", "text(buf, 1000000)"]
  outcomes = watch_half(title, letters + [0], watches, 2, Usage { reads: 2, refused: 1 })
  if outcomes[2] != :value(:text(letters, 0)) { fail WrongAnswer { title } }
}

fn main() {
  watch_a_text()
  watch_each_item()
  watch_a_granted_part()
}

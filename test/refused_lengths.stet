// Checks that after a refused read, a hit's time is in proportion to the length of what's watched,
// whatever the shape of the parts and the order in which they come.

import ../snappoint { Field, Record, Recorder, Symbols, Target, Type, Usage, Variable }

data WrongUsage { watches: Text, usage: Usage }
data TooSlow { shapes: List<Text> }

const ring = 1 << 32
const buf = 2 << 32

// Each array has this many items. Those of `ring` are linked in order, and all have `buf` as their
// note. The rest of memory is letters. A read of more than 16 bytes is refused.
data Service { length: u32 }

fn Service.symbols(self) -> Symbols {
  (node, letters) = (Type.record("Node"), Type.array(:u8, @length))
  note = Field { name: "note", offset: 0, type: :pointer(:record("Note")) }
  next = Field { name: "next", offset: 8, type: :pointer(node) }
  Symbols(
    [
      Record {
        name: "Note",
        size: @length,
        fields: [Field { name: "all", offset: 0, type: letters }],
      },
      Record { name: "Node", size: 16, fields: [note, next], link: "next" },
    ],
    [
      Variable { name: "ring", type: :array(node, @length), location: :address(ring) },
      Variable { name: "buf", type: letters, location: :address(buf) },
    ],
  )
}

Service is Target {
  fn register(self, _number: u8) -> u64? { none }

  fn read(self, address: u64, size: Size, edit into: List<u8>) -> Bool {
    if size > 16 { return false }
    for at in 0..size { into.push(@byte_at(address +% u64(at))) }
    true
  }
}

fn Service.byte_at(self, address: u64) -> u8 {
  if address >= buf { return 'a' }
  next = address / 16 * 16 + 16
  link = if next < ring + 16 * u64(@length) { next } else { 0 }
  word = if address % 16 < 8 { buf } else { link }
  word.le_bytes()[Int(address % 8)]
}

// Each # is the length. A watch that has an @ is given once for each index.
const shapes: List<Text> = [
  "buf; text(buf, #)",
  "text(buf, #); buf",
  "buf; text(&buf[# / 2], #); text(buf, #)",
  "buf[@]",
  "buf[# - 1 - @]",
  "buf[@ * 7919 % #]",
  "ring; first(ring, #).note; first(ring, #).next",
  "ring; first(ring, #).next->note; first(ring, #).note",
  "ring; first(ring[0], #).note",
  "text(ring[0].note->all, #); first(ring[0], #).note->all",
]

// The fastest hit is the least disturbed, so it's the one kept.
fn time_hit(shape: Str, length: u32) -> Duration {
  watches = shape.replace("#", "{length}").split(';').list().flat_map(watch => {
    List.filled_by(if watch.has('@') { length } else { 1 }, at => watch.replace("@", "{at}"))
  })

  service = Service { length }
  var recorder = Recorder(service.symbols()), time = 1h
  id = recorder.add(0, watches.map(text => text[..]), reads: 1_000_000, keep: 1)
  for _ in 0..8 {
    start = Clock.monotonic()
    with Target = service { recorder.pass(0) }
    time = min(time, Clock.monotonic() - start)
    if time > 1s { break }
  }

  usage = recorder.point(id)?.frames().last()?.usage else panic("the point was hit")
  if usage.refused == 0 or usage.reads < length { fail WrongUsage { watches: shape, usage } }
  time
}

// With 100 times the items, each may take 15 times as long, which leaves room for caches and noise.
fn main() {
  slow = shapes.filter(shape => {
    (short, long) = (time_hit(shape, 300), time_hit(shape, 30_000))
    Console.print("{shape}: a hit takes {short} with 300, and {long} with 30000")
    long > short * 1500
  })

  if not slow.is_empty() { fail TooSlow { shapes: slow } }
}

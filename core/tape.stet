// Where hits are saved. A hit only appends to a few flat lists, so that it doesn't have to
// allocate. Sorting and joining its bytes is left until someone looks at the frame.

import ./snapshot { Region, Snapshot }

// What a hit did with its allowance.
pub data Usage {
  reads: Size = 0,
  // How many of those reads the target refused, as it would one through a wild pointer.
  refused: Size = 0,
  // Whether a read was left out because the allowance was used up.
  is_cut_short: Bool = false,
}

internal data Span { address: u64, size: Size }

// Where a hit's part of each list ends. The next hit's begins there.
type Ends { registers: Size = 0, spans: Size = 0, bytes: Size = 0 }

internal type Tape {
  internal registers: List<(u8, u64)> = [],
  internal spans: List<Span> = [],
  // The bytes of each span in turn.
  internal bytes: List<u8> = [],
  hits: List<(Ends, Usage)> = [],
}

internal fn Tape.new() -> Tape { Tape {} }

internal fn Tape.hit_count(self) -> Size { @hits.size }

// Makes a hit of all that was appended since the last one.
internal fn Tape.finish_hit(edit self, usage: Usage) {
  @hits.push((Ends { registers: @registers.size, spans: @spans.size, bytes: @bytes.size }, usage))
}

internal fn Tape.play(self, hit: Size) -> (Snapshot, Usage) {
  require hit < @hit_count()

  starts = if hit == 0 { Ends {} } else { @hits[hit - 1].0 }
  (ends, usage) = @hits[hit]

  var pieces = List<Region>(), at = starts.bytes
  for span in @spans[starts.spans..ends.spans] {
    pieces.push(Region { address: span.address, bytes: copy @bytes[at..at + span.size] })
    at += span.size
  }

  (Snapshot(Map.of_pairs(copy @registers[starts.registers..ends.registers]), pieces), usage)
}

// Forgets every hit, but keeps the memory for later ones.
internal fn Tape.clear(edit self) {
  @registers.clear()
  @spans.clear()
  @bytes.clear()
  @hits.clear()
}

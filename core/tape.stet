// Where hits are saved. A hit only appends to a few flat lists, so that it doesn't have to
// allocate. Sorting and joining its bytes is left until someone looks at the frame.

import ../snappoint { Target }
import ./snapshot { Region, Snapshot }

// What a hit did with its allowance.
pub data Usage {
  reads: Size = 0,
  // How many of those reads the target refused, as it would one through a wild pointer.
  refused: Size = 0,
  // Whether a read was left out because the allowance was used up.
  is_cut_short: Bool = false,
}

internal data Span { address: u64, size: Size }

internal fn Span.end(self) -> i128 { i128(@address) + @size }

// Where a hit's part of each list ends. The next hit's begins there.
type Ends { registers: Size = 0, spans: Size = 0, bytes: Size = 0 }

// What a hit saved, as proofs see it. There's a piece for each read that was granted.
internal spec data Saved { registers: List<(u8, u64)> = [], pieces: List<Region> = [] }

internal type Tape {
  registers: List<(u8, u64)> = [],
  spans: List<Span> = [],
  // The bytes of each span in turn.
  internal readonly bytes: List<u8> = [],
  hits: List<(Ends, Usage)> = [],
  // The target reads into this, so that it can't reach the bytes that are already saved.
  inbox: List<u8> = [],
  // What each finished hit saved, and what the next has so far.
  internal readonly finished: ProofOnly<List<(Saved, Usage)>> = proof_only([]),
  internal readonly pending: ProofOnly<Saved> = proof_only(Saved {}),
  // Each span's piece, and where its bytes begin. The last start is for the next span.
  pieces: ProofOnly<List<Region>> = proof_only([]),
  starts: ProofOnly<List<Size>> = proof_only([0]),
}
  claim @pieces.size == @spans.size and @starts.size == @spans.size + 1
  claim @starts[0] == 0 and @starts[@spans.size] == @bytes.size
  claim every index, span in @spans {
    @starts[index] + span.size == @starts[index + 1]
      and @pieces[index].address == span.address
      and @pieces[index].bytes.size == span.size
      and appears_at(@bytes, @pieces[index].bytes, @starts[index])
  }
  claim @finished.size == @hits.size
  claim every hit in 0..@hits.size {
    @has_between(start_of(@hits, hit), @hits[hit].0, @finished[hit].0)
      and @finished[hit].1 == @hits[hit].1
  }
  claim @has_between(
    start_of(@hits, @hits.size),
    Ends { registers: @registers.size, spans: @spans.size, bytes: @bytes.size },
    @pending,
  )

spec fn Tape.has_between(self, start: Ends, end: Ends, saved: Saved) -> Bool {
  start.registers <= end.registers <= @registers.size
    and start.spans <= end.spans <= @pieces.size
    and @starts.get(start.spans) == start.bytes
    and saved.registers == @registers[start.registers..end.registers]
    and saved.pieces == @pieces[start.spans..end.spans]
}

spec fn start_of(hits: [(Ends, Usage)], hit: Int) -> Ends {
  if 0 < hit <= hits.size { hits[hit - 1].0 } else { Ends {} }
}

internal fn Tape.new() -> Tape {
  claim result.finished == [] and result.pending == Saved {}

  Tape {}
}

internal fn Tape.hit_count(self) -> Size { @hits.size }

internal inline fn Tape.save_register(edit self, number: u8, bits: u64) {
  claim @finished == old @finished and @bytes == old @bytes
  claim @pending == Saved { ..old @pending, registers: old @pending.registers + [(number, bits)] }

  @registers.push((number, bits))
  @pending = proof_only(Saved { ..@pending, registers: @pending.registers + [(number, bits)] })
}

// Asks the target for the span's bytes. Returns false if it refuses.
internal inline fn Tape.save_span(edit self, span: Span) -> Bool {
  claim Target.read.calls.size == 1
  claim every other: Span {
    Target.read(other.address, other.size).calls.size == Int(other == span)
  }

  claim @finished == old @finished and @pending.registers == old @pending.registers
  claim @bytes.size == old @bytes.size + if result { span.size } else { 0 }
  claim @pending.adds_answers_to(old @pending)

  @inbox.clear()
  if not Target.read(span.address, span.size, edit @inbox) { return false }
  @bytes.extend(@inbox)
  @spans.push(span)

  spec piece = Region { address: span.address, bytes: @inbox }
  @pieces = proof_only(@pieces + [piece])
  @starts = proof_only(@starts + [@bytes.size])
  @pending = proof_only(Saved { ..@pending, pieces: @pending.pieces + [piece] })
  true
}

// Makes a hit of all that was appended since the last one.
internal fn Tape.finish_hit(edit self, usage: Usage) {
  claim @finished == old @finished + [(old @pending, usage)] and @pending == Saved {}

  @hits.push((Ends { registers: @registers.size, spans: @spans.size, bytes: @bytes.size }, usage))
  @finished = proof_only(@finished + [(@pending, usage)])
  @pending = proof_only(Saved {})
}

// Forgets all that was appended since the last hit.
internal fn Tape.rewind(edit self) {
  claim @finished == old @finished and @pending == Saved {}

  ends = if @hits.last() is some((last, _)) { last } else { Ends {} }
  @registers.truncate(ends.registers)
  @spans.truncate(ends.spans)
  @bytes.truncate(ends.bytes)
  @pending = proof_only(Saved {})
  @pieces = proof_only(@pieces[..ends.spans])
  @starts = proof_only(@starts[..ends.spans + 1])
}

internal fn Tape.play(self, hit: Size) -> (Snapshot, Usage) {
  require hit < @hit_count()
  claim @finished[hit].0.is_shown_by(result.0) and result.1 == @finished[hit].1

  starts = if hit == 0 { Ends {} } else { @hits[hit - 1].0 }
  (ends, usage) = @hits[hit]

  var pieces = List<Region>(), at = starts.bytes
  for index, span in @spans[starts.spans..ends.spans] {
    invariant at == @starts[starts.spans + index]
    invariant pieces == @pieces[starts.spans..starts.spans + index]

    pieces.push(Region { address: span.address, bytes: copy @bytes[at..at + span.size] })
    at += span.size
  }

  (Snapshot(Map.of_pairs(copy @registers[starts.registers..ends.registers]), pieces), usage)
}

// Forgets every hit, but keeps the memory for later ones.
internal fn Tape.clear(edit self) {
  claim @finished == [] and @pending == Saved {}

  @registers.clear()
  @spans.clear()
  @bytes.clear()
  @hits.clear()
  @finished = proof_only([])
  @pending = proof_only(Saved {})
  @pieces = proof_only([])
  @starts = proof_only([0])
}

// The snapshot has all that was saved, and nothing else.
internal spec fn Saved.is_shown_by(self, snapshot: Snapshot) -> Bool {
  snapshot.is_made_of(@pieces) and every number: u8 {
    match snapshot.register(number) {
      some(bits) => @registers.has((number, bits))
      none => every saved in @registers { saved.0 != number }
    }
  }
}

// This is `earlier`, with all that the target has given in the calls so far, and nothing else.
internal spec fn Saved.adds_answers_to(self, earlier: Saved) -> Bool {
  (every piece: Region {
    @pieces.has(piece) == (earlier.pieces.has(piece) or was_read(piece))
  })
    and every register: (u8, u64) {
      @registers.has(register)
        == (earlier.registers.has(register) or was_in_register(register.0, register.1))
    }
}

spec fn was_read(piece: Region) -> Bool {
  any Target.read(address, size, into) returned true {
    piece.address == address and size <= into.size and piece.bytes == into[into.size - size..]
  }
}

spec fn was_in_register(number: u8, bits: u64) -> Bool {
  any Target.register(asked) returned answer { asked == number and answer == bits }
}

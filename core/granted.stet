// The bytes that the current hit was granted, and that later reads can use. A read that's inside a
// slice's block isn't made. Nor is a part of a merged read that couldn't be made whole, if the
// other parts of that read have all of its bytes.

import ./grants { Grant, Grants }
import ./numbers { Number, from_word }
import ./symbols { Scalar }
import ./tape { Span }

// A position among the merged reads that this hit has split.
internal type Split = Size

internal type Granted {
  internal readonly splits: Set<Span> = Set(),
  // Each split's grants. Any more are left from earlier hits, so that a hit needn't allocate.
  grants: List<Grants> = [],
  blocks: Grants = Grants(),
}
  claim @splits.size <= @grants.size

internal fn Granted.new() -> Granted { Granted {} }

internal inline fn Granted.start_hit(edit self) {
  @splits.clear()
  @blocks.clear()
}

// The block mustn't lie inside an earlier one.
internal fn Granted.add_block(edit self, block: Span, start: Size) {
  claim every end: Size {
    if (old self).ends_by(end) and start + block.size <= end { @ends_by(end) }
  }

  @blocks.add(Grant { part: block, start })
}

// If this read was split, each of its grants becomes a block.
internal fn Granted.lend(edit self, merged: Span) {
  proved require @ends_by(Size.largest())
  claim never panics
  claim every end: Size {
    if (old self).ends_by(end) { @ends_by(end) }
  }

  split = @splits.position(merged) else return
  @blocks.add_all(@grants[split])
}

// Returns where the span's bytes begin on the tape, if one block has them all.
internal inline fn Granted.find_in_block(self, span: Span) -> Size? {
  @blocks.around(span)?.start_of(span)
}

internal fn Granted.split(edit self, merged: Span) -> Split {
  claim result < @splits.size
  claim every end: Size {
    if (old self).ends_by(end) { @ends_by(end) }
  }

  if @splits.position(merged) is some(earlier) { return earlier }

  split = @splits.size
  @splits.add(merged)
  if split < @grants.size { @grants[split].clear() } else { @grants.push(Grants()) }
  split
}

// The part has to have a byte that the split's earlier ones lack.
internal inline fn Granted.add(edit self, split: Split, part: Span, start: Size) {
  proved require split < @splits.size
  claim every end: Size {
    if (old self).ends_by(end) and start + part.size <= end { @ends_by(end) }
  }

  @grants[split].add(Grant { part, start })
}

internal inline fn Granted.covers(edit self, split: Split, part: Span) -> Bool {
  proved require split < @splits.size

  @grants[split].cover(part)
}

// Whether this read was split, and all of its bytes were granted that way.
internal inline fn Granted.has_all(edit self, merged: Span) -> Bool {
  not @splits.is_empty() and @splits.position(merged) is some(split) and @covers(split, merged)
}

// Returns where the part's bytes begin on the tape, if one grant has them, and the read around them
// would ask the target for nothing.
internal inline fn Granted.find_within(edit self, read: Span, part: Span) -> Size? {
  if @find_in_block(read) is not none { return @find_in_block(part) }
  split = try @splits.position(read)
  if @covers(split, read) { @grants[split].around(part)?.start_of(part) } else { none }
}

// Returns none unless all of the number's bytes were granted. They may be in several parts.
internal fn Granted.load(self, split: Split, address: u64, scalar: Scalar, tape: [u8]) -> Number? {
  proved require split < @splits.size

  var bits: u64 = 0, found = 0
  while found < scalar.size {
    next = i128(address) + found
    grant = try @grants[split].at(next)
    bytes = tape[grant.start..][Int(next - grant.part.address)..grant.part.size]
    bits |= bytes.load_le64_padded() <<% (8 * found)
    found += bytes.size
  }

  from_word(bits, scalar)
}

// The bytes of every block and part lie within a tape that has this many.
internal spec fn Granted.ends_by(self, end: Int) -> Bool {
  @blocks.ends_by(end) and every split in 0..@splits.size { @grants[split].ends_by(end) }
}

// The bytes that the current hit was granted, and that later reads can use. A read that's inside a
// slice's block isn't made. Nor is a part of a merged read that couldn't be made whole, if the
// other parts of that read have all of its bytes.

import ./numbers { Number, from_word }
import ./symbols { Scalar }
import ./tape { Span }

// `start` is where the part's bytes begin on the tape.
type Grant { part: Span, start: Size }

// A position among the merged reads that this hit has split.
internal type Split = Size

internal type Granted {
  internal readonly splits: Set<Span> = Set(),
  // Each split's grants. None lies inside another, so they're in order both of address and of end.
  // Any further lists are left from earlier hits, and are kept so that a hit needn't allocate.
  grants: List<List<Grant>> = [],
  // These are in the same order, and none lies inside another either.
  blocks: List<Grant> = [],
}
  claim @splits.size <= @grants.size

internal fn Granted.new() -> Granted { Granted {} }

internal inline fn Granted.start_hit(edit self) {
  @splits.clear()
  @blocks.clear()
}

// The block mustn't lie inside an earlier one.
internal fn Granted.add_block(edit self, block: Span, start: Size) {
  claim every end: Size {
    if (old self).ends_by(end) and start + block.size <= end { @ends_by(end) }
  }

  insert(edit @blocks, Grant { part: block, start })
}

// If this read was split, each of its grants becomes a block.
internal fn Granted.lend(edit self, merged: Span) {
  proved require @ends_by(Size.largest())
  claim never panics
  claim every end: Size {
    if (old self).ends_by(end) { @ends_by(end) }
  }

  split = @splits.position(merged) else return
  for grant in @grants[split] {
    invariant @ends_by(Size.largest())

    if @find_in_block(grant.part) is none { insert(edit @blocks, grant) }
  }
}

// Returns where the span's bytes begin on the tape, if one block has them all.
internal inline fn Granted.find_in_block(self, span: Span) -> Size? {
  if @blocks.is_empty() { return none }
  block = try grant_at(@blocks, span.address)
  if span.end() > block.part.end() { return none }
  block.start + Int(span.address - block.part.address)
}

internal fn Granted.split(edit self, merged: Span) -> Split {
  claim result < @splits.size
  claim every end: Size {
    if (old self).ends_by(end) { @ends_by(end) }
  }

  if @splits.position(merged) is some(earlier) { return earlier }

  split = @splits.size
  @splits.add(merged)
  if split < @grants.size { @grants[split].clear() } else { @grants.push([]) }
  split
}

// The part has to have a byte that the split's earlier ones lack.
internal inline fn Granted.add(edit self, split: Split, part: Span, start: Size) {
  proved require split < @splits.size
  claim every end: Size {
    if (old self).ends_by(end) and start + part.size <= end { @ends_by(end) }
  }

  insert(edit @grants[split], Grant { part, start })
}

// The new grant takes the place of any that lie inside it.
inline fn insert(edit grants: List<Grant>, new: Grant) {
  first = grants.partition_point(grant => grant.part.address < new.part.address)
  inside = grants[first..].partition_point(grant => grant.part.end() <= new.part.end())
  grants.remove_range(first, first + inside)
  grants.insert(first, new)
}

internal inline fn Granted.covers(self, split: Split, part: Span) -> Bool {
  proved require split < @splits.size

  var address: i128 = part.address
  while address < part.end() {
    address = grant_at(@grants[split], address)?.part.end() else return false
  }

  true
}

// Whether this read was split, and all of its bytes were granted that way.
internal inline fn Granted.has_all(self, merged: Span) -> Bool {
  not @splits.is_empty() and @splits.position(merged) is some(split) and @covers(split, merged)
}

// Returns none unless all of the number's bytes were granted. They may be in several parts.
internal fn Granted.load(self, split: Split, address: u64, scalar: Scalar, tape: [u8]) -> Number? {
  proved require split < @splits.size

  var bits: u64 = 0, found = 0
  while found < scalar.size {
    next = i128(address) + found
    grant = try grant_at(@grants[split], next)
    bytes = tape[grant.start..][Int(next - grant.part.address)..grant.part.size]
    bits |= bytes.load_le64_padded() <<% (8 * found)
    found += bytes.size
  }

  from_word(bits, scalar)
}

fn grant_at(grants: [Grant], address: i128) -> Grant? {
  grant = try grants.get(grants.partition_point(each => each.part.address <= address) - 1)
  if address < grant.part.end() { grant } else { none }
}

// The bytes of every block and part lie within a tape that has this many.
internal spec fn Granted.ends_by(self, end: Int) -> Bool {
  (every block in @blocks { block.start + block.part.size <= end })
    and every split in 0..@splits.size {
      every grant in @grants[split] { grant.start + grant.part.size <= end }
    }
}

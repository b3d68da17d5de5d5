// The saved bytes that can stand in for a later read of the current hit. There are two kinds:
// - Lent bytes serve any read that lies inside them. A slice's whole items and a counted text are
//   always lent. So is an array's read, or one of the condition's, once a loop goes through it.
// - A split is a merged read that's got a little at a time, because it was refused or the condition
//   asked for some of it. Its bytes serve only the needs of that same read, unless they're lent.

import ./numbers { Number, from_word }
import ./span_index { SavedSpan, SpanIndex }
import ./symbols { Scalar }
import ./tape { Span }

// A position among the merged reads that this hit has split.
internal type Split = Size

internal type Cache {
  internal readonly splits: Set<Span> = Set(),
  // Each split's spans. Any more are left from earlier hits, so that a hit needn't allocate.
  by_split: List<SpanIndex> = [],
  lent: SpanIndex = SpanIndex(),
}
  claim @splits.size <= @by_split.size

internal fn Cache.new() -> Cache { Cache {} }

internal inline fn Cache.start_hit(edit self) {
  @splits.clear()
  @lent.clear()
}

// The span mustn't lie inside one that's already lent.
internal fn Cache.lend(edit self, span: Span, start: Size) {
  claim every end: Size {
    if (old self).ends_by(end) and start + span.size <= end { @ends_by(end) }
  }

  @lent.add(SavedSpan { span, start })
}

// If this read was split, each span that was saved for it is lent.
internal fn Cache.lend_pieces(edit self, merged: Span) {
  proved require @ends_by(Size.largest())
  claim never panics
  claim every end: Size {
    if (old self).ends_by(end) { @ends_by(end) }
  }

  split = @splits.position(merged) else return
  @lent.add_all(@by_split[split])
}

// Returns where the span's bytes begin on the tape, if one lent span has them all.
internal inline fn Cache.find_lent(self, span: Span) -> Size? { @lent.around(span)?.start_of(span) }

internal fn Cache.split(edit self, merged: Span) -> Split {
  claim result < @splits.size
  claim every end: Size {
    if (old self).ends_by(end) { @ends_by(end) }
  }

  if @splits.position(merged) is some(earlier) { return earlier }

  split = @splits.size
  @splits.add(merged)
  if split < @by_split.size { @by_split[split].clear() } else { @by_split.push(SpanIndex()) }
  split
}

// The span has to have a byte that the split's earlier ones lack.
internal inline fn Cache.add_to_split(edit self, split: Split, span: Span, start: Size) {
  proved require split < @splits.size
  claim every end: Size {
    if (old self).ends_by(end) and start + span.size <= end { @ends_by(end) }
  }

  @by_split[split].add(SavedSpan { span, start })
}

internal inline fn Cache.covers(edit self, split: Split, span: Span) -> Bool {
  proved require split < @splits.size

  @by_split[split].cover(span)
}

// Whether this read was split, and all of its bytes were granted that way.
internal inline fn Cache.has_all(edit self, merged: Span) -> Bool {
  not @splits.is_empty() and @splits.position(merged) is some(split) and @covers(split, merged)
}

// Returns where the span's bytes begin on the tape, if one saved span has them, and the read
// around them would ask the target for nothing.
internal inline fn Cache.find_within(edit self, read: Span, span: Span) -> Size? {
  if @find_lent(read) is not none { return @find_lent(span) }
  split = try @splits.position(read)
  if @covers(split, read) { @by_split[split].around(span)?.start_of(span) } else { none }
}

// Returns none unless all of the number's bytes were granted. They may be in several spans.
internal fn Cache.load(self, split: Split, address: u64, scalar: Scalar, tape: [u8]) -> Number? {
  proved require split < @splits.size

  var bits: u64 = 0, found = 0
  while found < scalar.size {
    next = i128(address) + found
    saved = try @by_split[split].at(next)
    bytes = tape[saved.start..][Int(next - saved.span.address)..saved.span.size]
    bits |= bytes.load_le64_padded() <<% (8 * found)
    found += bytes.size
  }

  from_word(bits, scalar)
}

// The bytes of every span lie within a tape that has this many.
internal spec fn Cache.ends_by(self, end: Int) -> Bool {
  @lent.ends_by(end) and every split in 0..@splits.size { @by_split[split].ends_by(end) }
}

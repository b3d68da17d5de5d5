// One planned read, and the needs that it serves.

import ./expression { Guard, NodeId }
import ./overlap { Overlap }
import ./runs { Run }
import ./symbols { Scalar }

internal data Read {
  base: NodeId,
  // Whether to skip the read if its base is null, which saves a step for each pointer.
  is_through_pointer: Bool,
  guard: Guard = none,
  offset: Int,
  size: Size,
  // Whether an earlier step reads the same bytes. A hit makes only one of them.
  is_repeat: Bool = false,
  // The values in these bytes that later steps use.
  loads: List<Load> = [],
  // The smaller needs that were merged into this read, to try one by one if the target refuses it.
  parts: List<Part> = [],
  // If the condition asked for some of the bytes, this step's needs are got by these pieces
  // instead.
  overlap: Frozen<Overlap>?,
  pieces: List<Part> = [],
}

// In both of these, `at` counts from the start of the read.
internal data Load { at: Size, scalar: Scalar, slot: NodeId }
internal data Part { at: Size, size: Size }

internal fn part_of(run: Run, bytes: Run) -> Part {
  proved require run.holds(bytes)

  Part { at: bytes.offset - run.offset, size: bytes.size }
}

// Lets a hit get this part by itself, if the read can't be made whole.
internal inline fn Read.add_part(edit self, part: Part) {
  require part.at + part.size <= @size

  if part.size < @size { @parts.push(part) }
  if @overlap is some(overlap) { @pieces.extend(overlap.pieces(part)) }
}

// Has a hit put this part's value in a slot.
internal inline fn Read.add_load(edit self, part: Part, slot: NodeId, scalar: Scalar) {
  require part.at + part.size <= @size

  @loads.push(Load { at: part.at, scalar, slot })
}

// It uses no slot past this many.
internal spec fn Read.fits(self, slots: Int) -> Bool {
  @base < slots
    and (@guard else 0) < slots
    and every load in @loads { load.slot < slots and load.at <= @size }
    and (every piece in @pieces { piece.at <= @size })
    and if @overlap is some(overlap) { overlap.fits(slots) }
}

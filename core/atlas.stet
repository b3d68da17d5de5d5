// Gives a hit the read that a loop's item would have had, if an ample allowance had let it be
// planned by itself. The comment atop crossings.stet has an example.

import ./expression { Address, NodeId }
import ./overlap { Overlaps }
import ./read { Read, part_of }
import ./runs { Run, Runs }
import ./series { Family, Route, Series }
import ./symbols { Scalar }

// A need in the loop of a list that crosses others.
internal data ItemRead {
  base: NodeId,
  is_through_pointer: Bool,
  series: Series,
  family: Frozen<Family>,
  load: (NodeId, Scalar)?,
  // If a node's link is in the same read as its first field, the two parts are tried together.
  link: Series?,
}

internal inline fn ItemRead.bytes(self, index: u64) -> Run { @family.bytes(@series, index, @base) }

// The original node for the pointer at each address, if the plan follows it.
internal type Targets = Map<Address, NodeId>

// What a hit has to know of the planned reads, to place an item among them.
internal data Atlas { runs: Runs, overlaps: Overlaps, targets: Targets }

// Bytes that the item's read is sure to lie inside. They're quicker to find than the read.
internal inline fn Atlas.bounds(self, item: ItemRead, index: u64) -> Run? {
  (bytes, is_planned) = @locate(item, index)
  if is_planned and @runs.always_around(bytes) is some(run) { return run }
  margin = item.family.width - bytes.size
  Run { ..bytes, offset: bytes.offset -% margin, size: try Size.of(bytes.size + 2 * margin) }
}

internal fn Atlas.read(self, item: ItemRead, index: u64) -> Read {
  proved require item.fits(@overlaps.slots)
  claim result.fits(@overlaps.slots)
  claim never panics

  (bytes, is_planned) = @locate(item, index)
  run = @run_around(item, index, bytes, is_planned)
  var read = Read {
    base: item.base,
    is_through_pointer: item.is_through_pointer,
    offset: run.offset,
    size: run.size,
    overlap: if is_planned { @overlaps.find(run) } else { none },
  }

  part = part_of(run, bytes)
  read.add_part(part)
  if item.load is some((slot, scalar)) { read.add_load(part, slot, scalar) }
  if item.link is some(link) and index < link.to {
    next = item.family.bytes(link, index, run.base)
    if run.holds(next) { read.add_part(part_of(run, next)) }
  }

  read
}

// A need that the plan has too keeps its run. The rest are merged by the rules of `Runs`.
fn Atlas.run_around(self, item: ItemRead, index: u64, bytes: Run, is_planned: Bool) -> Run {
  claim result.holds(bytes)

  if is_planned and @runs.find(bytes) is some(run) { return run }
  (family, place) = (item.family, item.series.place(index))
  family.merge(item.series, index, bytes, other => {
    if item.series.gate is none { return true }
    other_place = if family.route is :items(_) { other.offset } else { place }
    not (is_planned and @runs.find(other) is not none)
      and family.items_needing(other_place, other) == family.items_needing(place, bytes)
  })
}

// Returns the item's bytes, and whether their base is a node that the plan has too.
inline fn Atlas.locate(self, item: ItemRead, index: u64) -> (Run, Bool) {
  base = @base_at(item.family.route, item.series.place(index))
  (item.family.bytes(item.series, index, base else item.base), base is not none)
}

inline fn Atlas.base_at(self, route: Route, place: Int) -> NodeId? {
  match route {
    :items(root) => root
    :pointers(root, hops) => {
      var base = try @targets.get(Address { base: root, offset: place })
      for offset in hops { base = try @targets.get(Address { base, offset }) }
      base
    }
    // No path is long enough to reach a node that's left to a loop, and a list's needs are series.
    :nodes(_, _, _) => none
  }
}

// It uses no slot past this many.
internal spec fn ItemRead.fits(self, slots: Int) -> Bool {
  @base < slots and if @load is some((slot, _)) { slot < slots }
}

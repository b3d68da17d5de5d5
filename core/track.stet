// Sums up a whole list, including the items that have no nodes in the graph. The comment atop
// crossings.stet has an example.

import ./expression { Address, NodeId, Pick }
import ./symbols { word }

// Where a list's items are, and what's picked from each. Only the first `unrolled` have nodes.
internal data Track { course: Course, unrolled: u64, count: u64, pick: Pick, picked_size: u32 }

// A position among a graph's tracks.
internal type TrackId = Size

internal type Course = row(Row) | linked(Links)

// Items that lie one after another. Rows with the same gate have the same guard for each item.
internal data Row { start: Address, stride: Stride, gate: NodeId }

// Lists with the same origin and link go through the same nodes, and this one leaves out the first
// `depth`. `rest` is its first node that isn't unrolled.
internal data Links { origin: Address, link: u32, depth: Size, rest: NodeId }

internal type Stride = u32 where it > 0

// One of the things that a list needs of each item. It's what the pick takes once it has followed
// that many pointers, or else the link to the next node.
internal type Role = picked(Size) | link

// Says what a need in a loop stands for.
internal data SeriesId { track: TrackId, role: Role }

internal fn Track.roles(self) -> List<Role> {
  if @count == 0 { return [] }

  var roles = List.filled_by(@pick.hops.size + 1, hops => Role.picked(hops))
  if @course is :linked(_) { roles.push(:link) }
  roles
}

// The size of what the pick takes once it has followed this many pointers.
internal fn Track.size_after(self, hops: Size) -> u32 {
  if hops < @pick.hops.size { word.size } else { @picked_size }
}

// Describes what long lists need of all their items at once, so that a hit can tell which needs
// touch at an item that wasn't planned.

import ./expression { NodeId }
import ./graph { Stride, Track }
import ./runs { Run }

// The way from an original node to the record that a need is in. Each item has a place on it.
internal type Route =
  // The need is at that offset from the node.
  | items(NodeId)
  // There's a pointer at that offset. It's followed, and then those at each of these.
  | pointers(NodeId, List<Int>)

// One need of each item from `from` up to `to`. Item 0 has the place `first`.
internal data Series {
  first: Int,
  stride: Stride,
  from: u64,
  to: u64,
  // Where the need is in the record that a pointer leads to.
  offset: Int,
  size: u32,
  // Series with the same gate need their items of the same index in the same hits.
  gate: NodeId,
}

// A track has a series for each pointer that its pick follows, and then one for what's picked.
internal fn series_of(track: Track, root: NodeId) -> List<(Route, Series)> {
  offsets = track.hops + [track.offset]
  List.filled_by(offsets.size, level => {
    route: Route = if level == 0 { :items(root) } else { :pointers(root, copy offsets[1..level]) }
    (
      route,
      Series {
        first: track.start.offset +% offsets[0],
        stride: track.stride,
        from: track.unrolled,
        to: track.count,
        offset: offsets[level],
        size: if level < track.hops.size { 8 } else { track.size },
        gate: track.gate,
      },
    )
  })
}

internal fn Series.place(self, index: u64) -> Int { @first +% Int.wrap(index) *% Int(@stride) }

// Where its places would begin and end if they didn't wrap around. No hit can go through half of
// the address space, so a list is never taken to come back to its own start.
internal fn Series.start(self) -> i128 { @place(@from) }

internal fn Series.end(self) -> i128 {
  @start() + min((i128(@to) - @from) * @stride, Int.max_value())
}

// `furthest` is the greatest end of this series and those before it.
type Member { series: Series, furthest: i128 }

// The series that have the same route, in order of start.
internal type Family {
  internal readonly route: Route,
  members: List<Member>,
  // The needs that are merged at one item can't have more bytes than this.
  internal readonly width: Size,
}

internal fn Family.new(take route: Route, all: [Series]) -> Family {
  var members = List<Member>()
  for series in all.sorted_by(each => (each.place(each.from), each.offset)) {
    members.push(Member {
      series,
      furthest: max(series.end(), members.last()?.furthest else series.end()),
    })
  }

  Family { route, members, width: Size(all.sum(series => Int(series.size))) }
}

// The bytes that the series needs of this item, counting from `base`.
internal fn Family.bytes(self, series: Series, index: u64, base: NodeId) -> Run {
  offset = if @route is :items(_) { series.place(index) } else { series.offset }
  Run { base, offset, size: series.size }
}

// The gate and the index of each item that needs just these bytes, in order.
internal fn Family.conditions(self, place: Int, bytes: Run) -> List<(NodeId, i128)> {
  var found = List<(NodeId, i128)>()
  for at in [i128(place), i128(place) + (1 << 64)] {
    for member in reverse @members[..@members.partition_point(each => each.series.start() <= at)] {
      if member.furthest <= at { break }
      series = member.series
      is_alike =
        series.size == bytes.size and (@route is :items(_) or series.offset == bytes.offset)
      distance = u64.wrap(at - series.start())
      if is_alike and at < series.end() and distance % series.stride == 0 {
        found.push((series.gate, i128(series.from) + distance / series.stride))
      }
    }
  }

  found.sort()
  found.dedup()
  found
}

// Merges an item's bytes with those that touch them, are needed along with them, and pass the test.
internal fn Family.merge(
  self,
  series: Series,
  index: u64,
  bytes: Run,
  may_join: fn(Run) -> Bool,
) -> Run {
  var run = bytes
  for round in 0..@members.size {
    before = run
    for step in 0..@members.size {
      // The members are mostly in order of offset, so a round each way is usually enough.
      other = @members[if round % 2 == 0 { step } else { @members.size - 1 - step }].series
      if not @is_needed_along(other, series, index) { continue }
      next = @bytes(other, index, bytes.base)
      if run.joined(next) is some(wider) and wider != run and may_join(next) { run = wider }
    }

    if run == before { break }
  }

  run
}

fn Family.is_needed_along(self, other: Series, series: Series, index: u64) -> Bool {
  other.gate == series.gate
    and index < other.to
    and (@route is :items(_) or other.place(index) == series.place(index))
}

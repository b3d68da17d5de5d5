// Describes what long lists need of all their items at once, so that a hit can tell which needs
// touch at an item that wasn't planned. The comment atop crossings.stet has an example.

import ./expression { Address, NodeId }
import ./graph { Graph }
import ./runs { Run }
import ./symbols { word }
import ./track { Links, Role, Row, Stride, Track }

// The way from an original node to the record that a need is in. Each item has a place on it.
internal type Route =
  // The need is at that offset from the node.
  | items(NodeId)
  // There's a pointer at that offset. It's followed, and then those at each of these.
  | pointers(NodeId, List<Int>)
  // That many of these links are followed from this origin, and then the pointers at each of these.
  | nodes(Address, u32, List<Int>)

// One need of each item from `from` up to `to`. Item 0 has the place `first`, and each later one's
// is `stride` more. A place is an offset in a row, and a number of links in a linked list.
internal data Series {
  first: Int,
  stride: Stride,
  from: u64,
  to: u64,
  // Where the need is in the record that a pointer leads to.
  offset: Int,
  size: u32,
  // A row's gate. A linked list has none, since it needs every node that's there.
  gate: NodeId?,
}

// The route to the items themselves. Only lists that have the same one can cross.
internal fn root_of(graph: Graph, track: Track) -> Route {
  match track.course {
    :row(row) => :items(graph.original(row.start.base))
    :linked(links) => :nodes(links.origin, links.link, [])
  }
}

internal fn series_of(graph: Graph, track: Track, role: Role) -> (Route, Series) {
  match (track.course, role) {
    (:row(row), :picked(hops)) => row_series(track, row, graph.original(row.start.base), hops)
    (:linked(links), :picked(hops)) => node_series(track, links, hops)
    (:linked(links), :link) => (root_of(graph, track), link_series(track, links))
    (:row(_), :link) => panic("a row has no links")
  }
}

fn row_series(track: Track, row: Row, root: NodeId, hops: Size) -> (Route, Series) {
  series = Series {
    first: row.start.offset +% track.pick.offset_after(0),
    stride: row.stride,
    from: track.unrolled,
    to: track.count,
    offset: track.pick.offset_after(hops),
    size: track.size_after(hops),
    gate: row.gate,
  }

  (if hops == 0 { :items(root) } else { :pointers(root, copy track.pick.hops[1..hops]) }, series)
}

fn node_series(track: Track, links: Links, hops: Size) -> (Route, Series) {
  // A pick that begins by following links takes the rest from a later node.
  followed = track.pick.hops[..hops]
  ahead = followed.find_where(offset => offset != links.link) else hops
  series = Series {
    ..link_series(track, links),
    first: links.depth + ahead,
    to: track.count,
    offset: track.pick.offset_after(hops),
    size: track.size_after(hops),
  }

  (:nodes(links.origin, links.link, copy followed[ahead..]), series)
}

// The last item's link isn't needed.
fn link_series(track: Track, links: Links) -> Series {
  Series {
    first: links.depth,
    stride: 1,
    from: track.unrolled,
    to: track.count - 1,
    offset: links.link,
    size: word.size,
    gate: none,
  }
}

internal fn Series.place(self, index: u64) -> Int { @first +% Int.wrap(index) *% Int(@stride) }

// For a linked list. No hit could tell a count of 2^64 - 1 from a larger one.
fn Series.counted_from_origin(self) -> Series {
  Series { ..self, first: 0, from: @from + u64(@first), to: @to.saturating_add(u64(@first)) }
}

// Where its places would begin and end if they didn't wrap around. No hit can go through half of
// the address space, so a list is never taken to come back to its own start.
fn Series.start(self) -> i128 { @place(@from) }

fn Series.end(self) -> i128 {
  @start() + min((i128(@to) - @from) * @stride, Int.max_value())
}

// An item of the rows that have this gate. It would have a guard of its own, if it were unrolled.
internal data RowItem { gate: NodeId, index: i128 }

RowItem is Ordered

// `furthest` is the greatest end of this series and those before it.
type Member { series: Series, furthest: i128 }

// The series that have the same route, in order of start.
internal type Family {
  internal readonly route: Route,
  members: List<Member>,
  // The needs that are merged at one item can't have more bytes than this.
  internal readonly width: Size,
}

internal fn Family.new(take route: Route, all: [Series]) -> Family {
  // Those that differ only in how far they go are joined into one.
  var distinct = Map<Series, Series>()
  for each in all {
    series = if route is :nodes(_, _, _) { each.counted_from_origin() } else { each }
    edit joined = distinct.get_or_insert(Series { ..series, from: 0, to: 0 }, series)
    (joined.from, joined.to) = (min(joined.from, series.from), max(joined.to, series.to))
  }

  var members = List<Member>()
  for series in distinct.values().sorted_by(each => (each.place(each.from), each.offset)) {
    members.push(Member {
      series,
      furthest: max(series.end(), members.last()?.furthest else series.end()),
    })
  }

  Family { route, members, width: Size(all.sum(series => Int(series.size))) }
}

internal fn Family.all(self) -> List<Series> { @members.map(member => member.series) }

// The bytes that the series needs of this item, counting from `base`.
internal fn Family.bytes(self, series: Series, index: u64, base: NodeId) -> Run {
  offset = if @route is :items(_) { series.place(index) } else { series.offset }
  Run { base, offset, size: series.size }
}

// The items of rows that need just these bytes, in order.
internal fn Family.items_needing(self, place: Int, bytes: Run) -> List<RowItem> {
  var found = List<RowItem>()
  for at in [i128(place), i128(place) + (1 << 64)] {
    for member in reverse @members[..@members.partition_point(each => each.series.start() <= at)] {
      if member.furthest <= at { break }
      series = member.series
      gate = series.gate else continue
      is_alike =
        series.size == bytes.size and (@route is :items(_) or series.offset == bytes.offset)
      distance = u64.wrap(at - series.start())
      if is_alike and at < series.end() and distance % series.stride == 0 {
        found.push(RowItem { gate, index: i128(series.from) + distance / series.stride })
      }
    }
  }

  found.sort()
  found.dedup()
  found
}

// Merges an item's bytes with those that touch them, are needed along with them, and pass the test.
internal fn Family.merge(
  self,
  series: Series,
  index: u64,
  bytes: Run,
  may_join: fn(Run) -> Bool,
) -> Run {
  var run = bytes
  for round in 0..@members.size {
    before = run
    for step in 0..@members.size {
      // The members are mostly in order of offset, so a round each way is usually enough.
      other = @members[if round % 2 == 0 { step } else { @members.size - 1 - step }].series
      if not @is_needed_along(other, series, index) { continue }
      next = @bytes(other, index, bytes.base)
      if run.joined(next) is some(wider) and wider != run and may_join(next) { run = wider }
    }

    if run == before { break }
  }

  run
}

fn Family.is_needed_along(self, other: Series, series: Series, index: u64) -> Bool {
  if @route is :nodes(_, _, _) { return series.place(index) < other.to }
  other.gate == series.gate
    and index < other.to
    and (@route is :items(_) or other.place(index) == series.place(index))
}

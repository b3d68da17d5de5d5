// A loop's reads are planned once for all of its items. That won't do for a list that crosses what
// other expressions need, since each item may then belong to a different read. This finds those
// lists, and leaves their reads to be looked up in an atlas.
//
// For example, a payment has an 8-byte `amount` at 0, its link at 8 and a 4-byte `merchant` at 16.
// A point allows 3 reads, and watches a slice and then these two lists:
//
//     first(payment, 100).amount
//     first(payment->next, 100).merchant
//
// Six items of each are unrolled, and the rest are left to loops (reach.stet). The lists cross,
// since the second one's item 6 is the first one's item 7. Say that `payment` points to node 0.
//
// - A track sums up one list (track.stet). Both of these have the same origin, but the second has a
//   depth of 1, since it leaves out node 0.
// - A series is one thing that a track needs of each item in its loops (series.stet). The first
//   track has one for the amounts of nodes 6 to 99, and one for the links of 6 to 98. The second
//   has one for the merchants of 7 to 100, and one for the links of 7 to 99.
// - A route is the way to the records that a series is in. All four have the same one, which is to
//   follow links from the origin. A pick such as `.card->holder` would add a second route, which
//   goes on to each node's card.
// - A family is all the series on one route, and so the only ones that can be merged. This one has
//   three members, since the two series of links become one, for nodes 6 to 99.
// - The atlas gives a hit the read for one item of a series (atlas.stet). For node 60's merchant,
//   all three members touch, so that's 20 bytes at offset 0. For node 100's, it's 4 bytes at 16.
//   If a plain watch needs the same bytes, as `ring[60]` would of an array's item, the atlas gives
//   the read that was planned for that watch.
//
// crossings.tests checks this example.

import ./atlas { Atlas, ItemRead, Targets }
import ./expression { Address, NodeId }
import ./graph { Graph, Need }
import ./overlap { Overlaps }
import ./runs { Run, Runs, bytes_of }
import ./series { Family, Route, RowItem, Series, root_of, series_of }
import ./symbols { word }
import ./track { Row, SeriesId, Track }

// The most that a plan's item reads can take in one hit.
internal data Cost { reads: Int = 0, bytes: Int = 0 }

internal type Crossings { families: Map<Route, Frozen<Family>> = Map(), targets: Targets = Map() }

// The needs are the condition's and the watches'.
internal fn Crossings.of(graph: Graph, asked: [Need], watched: [Need]) -> Crossings {
  // Lists that cross only matter if one of them has a loop.
  looping = roots_with_loops(graph)
  if looping.is_empty() { return Crossings {} }

  var roots = crossed_links(graph).union(crossed_rows(graph, asked, watched))
  roots.retain(root => looping.has(root))
  if roots.is_empty() { return Crossings {} }
  Crossings { families: families_of(graph, roots), targets: targets_of(graph) }
}

fn roots_with_loops(graph: Graph) -> Set<Route> {
  var roots = Set<Route>()
  for task in graph.tasks {
    if task is :capture(_, some(series)) { roots.add(root_of(graph, graph.tracks[series.track])) }
  }

  roots
}

fn targets_of(graph: Graph) -> Targets {
  var targets: Targets = Map()
  for id in 0..graph.nodes.size {
    if graph.source(id) is some(address) { targets[address] = graph.original(id) }
  }

  targets
}

fn families_of(graph: Graph, roots: Set<Route>) -> Map<Route, Frozen<Family>> {
  var by_route = Map<Route, List<Series>>()
  for track in graph.tracks {
    if not roots.has(root_of(graph, track)) { continue }
    for role in track.roles() {
      (route, series) = series_of(graph, track, role)
      by_route.get_or_insert(route, []).push(series)
    }
  }

  Map.of_pairs(by_route.map((route, all) => (route, Frozen.of(Family(route, all)))))
}

// Finds the linked lists whose nodes aren't all reached at the same index.
fn crossed_links(graph: Graph) -> Set<Route> {
  var roots = Set<Route>(), depths = Map<Route, Size>()
  for track in graph.tracks {
    :linked(links) = track.course else continue
    root = root_of(graph, track)
    looks_ahead = track.pick.hops.first() == Int(links.link)
    if looks_ahead or depths.get_or_insert(root, links.depth) != links.depth { roots.add(root) }
  }

  roots
}

// Finds the rows that don't all have the same items, or whose loops go through other needs' bytes.
fn crossed_rows(graph: Graph, asked: [Need], watched: [Need]) -> Set<Route> {
  var roots = Set<Route>(), longest = Map<NodeId, (Row, Track)>()
  for track in graph.tracks {
    :row(row) = track.course else continue
    base = graph.original(row.start.base)
    edit other = longest.get_or_insert(base, (row, track))
    if row != other.0 { roots.add(:items(base)) }
    if track.count > other.1.count { other = (row, track) }
  }

  for needs in [asked, watched] {
    for need in needs {
      bytes = bytes_of(graph, need)
      (row, track) = longest.get(bytes.base) else continue
      (from, to) = (i128(track.unrolled) * row.stride, i128(track.count) * row.stride)
      if from - bytes.size < bytes.offset -% row.start.offset < to { roots.add(:items(bytes.base)) }
    }
  }

  roots
}

// Whether the series is of a list that crosses others.
internal fn Crossings.has(self, graph: Graph, id: SeriesId) -> Bool {
  @families.has(root_of(graph, graph.tracks[id.track]))
}

// The need's list has to cross others.
internal fn Crossings.item_read(self, graph: Graph, need: Need, id: SeriesId) -> ItemRead {
  proved require need.fits(graph.nodes.size)
  claim result.fits(graph.nodes.size)

  track = graph.tracks[id.track]
  (route, series) = series_of(graph, track, id.role)
  pointer = item_pointer(graph, need, id)
  base = graph.unchecked(pointer)
  is_in_node = track.course is :linked(_) and id.role == :picked(0)
  ItemRead {
    base,
    is_through_pointer: base != pointer,
    series,
    family: @families[route],
    load: need.load,
    link: if is_in_node { series_of(graph, track, :link).1 } else { none },
  }
}

// The node that an item read's offset counts from. A row's own items count from the row's start,
// like the planned reads that they may belong to.
internal fn item_pointer(graph: Graph, need: Need, id: SeriesId) -> NodeId {
  match graph.tracks[id.track].course {
    :row(row) if id.role == :picked(0) => row.start.base
    else => need.address.base
  }
}

// Each of the condition's `asks` may cut one of a row's items in two.
internal fn Crossings.cost(self, allowance: Size, asks: Size) -> Cost {
  var cost = Cost {}
  for _, family in @families {
    for series in family.all() {
      items = Int((i128(series.to) - series.from).clamp(0, allowance))
      cost.reads += items + if series.gate is none { 0 } else { asks }
      cost.bytes += items * series.size
    }
  }

  cost
}

// Merges the watches' needs as they would be if every item were unrolled.
internal fn Crossings.merge(self, graph: Graph, take needs: List<Need>) -> Runs {
  if @families.is_empty() { return Runs.of(graph, needs) }

  for track in graph.tracks { needs += @later_needs(graph, track) }
  var runs = Runs.of(graph, needs)
  most_hops = graph.tracks.map(track => track.pick.hops.size).max() else 0
  runs.separate(graph, needs, bytes => @items_needing(graph, bytes, most_hops))
  runs
}

// What a linked list needs of the nodes that it leaves to a loop, but that another list unrolled.
fn Crossings.later_needs(self, graph: Graph, track: Track) -> List<Need> {
  :linked(links) = track.course else return []
  var needs = List<Need>(), node = graph.original(links.rest)
  for index in track.unrolled..track.count {
    var base = node
    for hops in 0..=track.pick.hops.size {
      address = Address { base, offset: track.pick.offset_after(hops) }
      needs.push(Need { address, size: track.size_after(hops), guard: none, load: none })
      base = @targets.get(address) else break
    }

    if index + 1 == track.count { break }
    link = Address { base: node, offset: links.link }
    needs.push(Need { address: link, size: word.size, guard: none, load: none })
    node = @targets.get(link) else break
  }

  needs
}

// Tries each route by which a pick could come to the bytes.
fn Crossings.items_needing(self, graph: Graph, bytes: Run, most_hops: Size) -> List<RowItem> {
  var found = @families.get(:items(bytes.base))?.items_needing(bytes.offset, bytes) else []
  var base = bytes.base, hops = List<Int>()
  for _ in 0..most_hops {
    pointer = graph.source(base) else break
    if @families.get(:pointers(pointer.base, copy hops)) is some(family) {
      found += family.items_needing(pointer.offset, bytes)
    }

    hops.insert(0, pointer.offset)
    base = pointer.base
  }

  found
}

// It's empty if no list crosses anything, so that most plans keep nothing more.
internal fn Crossings.atlas(
  take self,
  graph: Graph,
  take runs: Runs,
  take overlaps: Overlaps,
) -> Atlas {
  proved require overlaps.slots == graph.nodes.size
  claim result.overlaps.slots == overlaps.slots

  if @families.is_empty() {
    Atlas { runs: Runs.empty(), overlaps: Overlaps.empty(graph), targets: Map() }
  } else {
    Atlas { runs, overlaps, targets: @targets }
  }
}

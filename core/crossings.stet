// A loop's reads are planned once for all of its items. That won't do for a list that crosses what
// other expressions need, since each item may then belong to a different read. This finds those
// lists, and leaves their reads to be looked up in an atlas.

import ./atlas { Atlas, ItemRead, Targets }
import ./expression { Address, NodeId }
import ./graph { Graph, Need }
import ./overlap { Overlaps }
import ./plan { unchecked }
import ./runs { Run, Runs, bytes_of }
import ./series { Family, Route, RowItem, Series, root_of, series_of }
import ./symbols { word }
import ./track { Row, Track }

// The most that a plan's item reads can take in one hit.
internal data Cost { reads: Int = 0, bytes: Int = 0 }

internal type Crossings {
  families: Map<Route, Frozen<Family>>,
  // These are by the positions of their needs among the graph's tasks.
  items: Map<Size, ItemRead> = Map(),
  targets: Targets = Map(),
}

// The needs are the condition's and the watches'.
internal fn Crossings.of(graph: Graph, asked: [Need], watched: [Need]) -> Crossings {
  claim result.fits(graph.nodes.size)

  crossed = crossed_links(graph).union(crossed_rows(graph, asked, watched))
  var loops = List<(Size, Track)>()
  for position, task in graph.tasks {
    :begin_loop(_, number) = task else continue
    track = graph.tracks[number]
    if crossed.has(root_of(graph, track)) { loops.push((position, track)) }
  }

  if loops.is_empty() { return Crossings { families: Map() } }

  roots = Set.of(loops.map(((_, track)) => root_of(graph, track)))
  var crossings = Crossings { families: families_of(graph, roots) }
  for (position, track) in loops { crossings.add_loop(graph, track, position) }
  for id in 0..graph.nodes.size {
    if graph.source(id) is some(address) { crossings.targets[address] = graph.original(id) }
  }

  crossings
}

// The loop begins at this task. Its needs come in the order of its track's series.
fn Crossings.add_loop(edit self, graph: Graph, track: Track, start: Size) {
  proved require @fits(graph.nodes.size)
  claim @fits(graph.nodes.size)

  all = series_of(graph, track)
  var level = 0
  for position in start..graph.tasks.size {
    if graph.tasks[position] is :end_loop { return }
    :capture(need) = graph.tasks[position] else continue
    (route, series) = all[level]
    pointer = if level == 0 and track.course is :row(row) {
      row.start.base
    } else {
      need.address.base
    }

    base = unchecked(graph, pointer)
    @items[position] = ItemRead {
      base,
      is_through_pointer: base != pointer,
      series,
      family: @families[route],
      load: need.load,
      link: if level == 0 { all.get(track.pick.hops.size + 1)?.1 } else { none },
    }

    level += 1
  }
}

fn families_of(graph: Graph, roots: Set<Route>) -> Map<Route, Frozen<Family>> {
  var by_route = Map<Route, List<Series>>()
  for track in graph.tracks {
    if not roots.has(root_of(graph, track)) { continue }
    for (route, series) in series_of(graph, track) {
      by_route.get_or_insert(route, []).push(series)
    }
  }

  Map.of_pairs(by_route.map((route, all) => (route, Frozen.of(Family(route, all)))))
}

// Finds the linked lists whose nodes aren't all reached at the same index.
fn crossed_links(graph: Graph) -> Set<Route> {
  var roots = Set<Route>(), depths = Map<Route, Size>()
  for track in graph.tracks {
    :linked(links) = track.course else continue
    root = root_of(graph, track)
    looks_ahead = track.pick.hops.first() == Int(links.link)
    if looks_ahead or depths.get_or_insert(root, links.depth) != links.depth { roots.add(root) }
  }

  roots
}

// Finds the rows that don't all have the same items, or whose loops go through other needs' bytes.
fn crossed_rows(graph: Graph, asked: [Need], watched: [Need]) -> Set<Route> {
  var roots = Set<Route>(), longest = Map<NodeId, (Row, Track)>()
  for track in graph.tracks {
    :row(row) = track.course else continue
    base = graph.original(row.start.base)
    edit other = longest.get_or_insert(base, (row, track))
    if row != other.0 { roots.add(:items(base)) }
    if track.count > other.1.count { other = (row, track) }
  }

  for needs in [asked, watched] {
    for need in needs {
      bytes = bytes_of(graph, need)
      (row, track) = longest.get(bytes.base) else continue
      (from, to) = (i128(track.unrolled) * row.stride, i128(track.count) * row.stride)
      if from - bytes.size < bytes.offset -% row.start.offset < to { roots.add(:items(bytes.base)) }
    }
  }

  roots
}

// Returns none unless this task is a need in the loop of a list that crosses others.
internal fn Crossings.find(self, task: Size) -> ItemRead? { @items.get(task) }

// Each of the condition's `asks` may cut one of a row's items in two.
internal fn Crossings.cost(self, allowance: Size, asks: Size) -> Cost {
  var cost = Cost {}
  for _, family in @families {
    for series in family.all() {
      items = Int((i128(series.to) - series.from).clamp(0, allowance))
      cost.reads += items + if series.gate is none { 0 } else { asks }
      cost.bytes += items * series.size
    }
  }

  cost
}

// Merges the watches' needs as they would be if every item were unrolled.
internal fn Crossings.merge(self, graph: Graph, take needs: List<Need>) -> Runs {
  if @items.is_empty() { return Runs.of(graph, needs) }

  for track in graph.tracks { needs += @later_needs(graph, track) }
  var runs = Runs.of(graph, needs)
  most_hops = graph.tracks.map(track => track.pick.hops.size).max() else 0
  runs.separate(graph, needs, bytes => @items_needing(graph, bytes, most_hops))
  runs
}

// What a linked list needs of the nodes that it leaves to a loop, but that another list unrolled.
fn Crossings.later_needs(self, graph: Graph, track: Track) -> List<Need> {
  :linked(links) = track.course else return []
  var needs = List<Need>(), node = graph.original(links.rest)
  for index in track.unrolled..track.count {
    var base = node
    for hops in 0..=track.pick.hops.size {
      address = Address { base, offset: track.pick.offset_after(hops) }
      needs.push(Need { address, size: track.size_after(hops), guard: none, load: none })
      base = @targets.get(address) else break
    }

    if index + 1 == track.count { break }
    link = Address { base: node, offset: links.link }
    needs.push(Need { address: link, size: word.size, guard: none, load: none })
    node = @targets.get(link) else break
  }

  needs
}

// Tries each route by which a pick could come to the bytes.
fn Crossings.items_needing(self, graph: Graph, bytes: Run, most_hops: Size) -> List<RowItem> {
  var found = @families.get(:items(bytes.base))?.items_needing(bytes.offset, bytes) else []
  var base = bytes.base, hops = List<Int>()
  for _ in 0..most_hops {
    pointer = graph.source(base) else break
    if @families.get(:pointers(pointer.base, copy hops)) is some(family) {
      found += family.items_needing(pointer.offset, bytes)
    }

    hops.insert(0, pointer.offset)
    base = pointer.base
  }

  found
}

// Returns none if no list crosses anything, so that most plans keep nothing more.
internal fn Crossings.atlas(take self, take runs: Runs, take overlaps: Overlaps) -> Atlas? {
  claim if result is some(atlas) { atlas.overlaps.slots == overlaps.slots }

  if @items.is_empty() { none } else { Atlas { runs, overlaps, targets: @targets } }
}

// It uses no slot past this many.
internal spec fn Crossings.fits(self, slots: Int) -> Bool {
  every _, item in @items { item.fits(slots) }
}

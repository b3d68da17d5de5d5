// A loop's reads are planned once for all of its items. That won't do for a list that crosses what
// other expressions need, since each item may then belong to a different read. So a hit asks here
// for the read that the item would have had, if an ample allowance had let it be planned by itself.

import ./expression { Address, NodeId }
import ./graph { Graph, Need, Track }
import ./overlap { Overlaps }
import ./plan { Load, Part, Read, unchecked }
import ./runs { Run, Runs, bytes_of }
import ./series { Family, Route, Series, series_of }
import ./symbols { Scalar }

// A need in the loop of a list that crosses others.
internal data ItemRead {
  base: NodeId,
  is_through_pointer: Bool,
  series: Series,
  family: Frozen<Family>,
  load: (NodeId, Scalar)?,
}

internal fn ItemRead.bytes(self, index: u64) -> Run { @family.bytes(@series, index, @base) }

internal type Crossings {
  families: Map<Route, Frozen<Family>>,
  // These are by the positions of their needs among the graph's tasks.
  items: Map<Size, ItemRead>,
}

// The needs are the condition's and the watches'.
internal fn Crossings.of(graph: Graph, asked: [Need], watched: [Need]) -> Crossings {
  claim result.fits(graph.nodes.size)

  families = families_of(graph, crossed_roots(graph, asked, watched))
  var items = Map<Size, ItemRead>()
  if families.is_empty() { return Crossings { families, items } }

  for start, task in graph.tasks {
    :begin_loop(_, some(position)) = task else continue
    track = graph.tracks[position]

    // A loop's needs come in the order of its track's series.
    var left = series_of(track, graph.original(track.start.base)).reversed()
    for number in start..graph.tasks.size {
      if graph.tasks[number] is :end_loop { break }
      :capture(need) = graph.tasks[number] else continue
      (route, series) = left.pop() else panic("each of a loop's needs has a series")
      family = families.get(route) else break
      pointer = if route is :items(_) { track.start.base } else { need.address.base }
      base = unchecked(graph, pointer)
      items[number] = ItemRead {
        base,
        is_through_pointer: base != pointer,
        series,
        family,
        load: need.load,
      }
    }
  }

  Crossings { families, items }
}

fn families_of(graph: Graph, roots: Set<NodeId>) -> Map<Route, Frozen<Family>> {
  var by_route = Map<Route, Set<Series>>()
  for track in graph.tracks {
    root = graph.original(track.start.base)
    if not roots.has(root) { continue }
    for (route, series) in series_of(track, root) {
      by_route.get_or_insert(route, Set()).add(series)
    }
  }

  Map.of_pairs(by_route.map((route, all) => (route, Frozen.of(Family(route, all.keys())))))
}

// Finds the nodes whose lists don't all have the same items, or go through other needs' bytes.
fn crossed_roots(graph: Graph, asked: [Need], watched: [Need]) -> Set<NodeId> {
  var roots = Set<NodeId>(), longest = Map<NodeId, Track>()
  for track in graph.tracks {
    root = graph.original(track.start.base)
    edit other = longest.get_or_insert(root, track)
    if (track.start, track.stride, track.gate) != (other.start, other.stride, other.gate) {
      roots.add(root)
    }

    other.count = max(other.count, track.count)
  }

  if longest.is_empty() { return roots }
  for needs in [asked, watched] {
    for need in needs {
      bytes = bytes_of(graph, need)
      if longest.get(bytes.base) is some(track) and loops_through(track, bytes) {
        roots.add(bytes.base)
      }
    }
  }

  roots
}

fn loops_through(track: Track, bytes: Run) -> Bool {
  distance = i128(bytes.offset -% track.start.offset)
  i128(track.unrolled) * track.stride - bytes.size < distance < i128(track.count) * track.stride
}

// Returns none unless this task is a need in the loop of a list that crosses others.
internal fn Crossings.find(self, task: Size) -> ItemRead? { @items.get(task) }

// Needs are only merged if they have the same conditions, and a loop's items count among those.
internal fn Crossings.merge(self, graph: Graph, needs: [Need]) -> Runs {
  var runs = Runs.of(graph, needs)
  if @items.is_empty() { return runs }

  most_hops = graph.tracks.map(track => track.hops.size).max() else 0
  runs.separate(graph, needs, bytes => @conditions(graph, bytes, most_hops))
  runs
}

// Tries each route by which a pick could come to the bytes.
fn Crossings.conditions(self, graph: Graph, bytes: Run, most_hops: Size) -> List<(NodeId, i128)> {
  var found = @families.get(:items(bytes.base))?.conditions(bytes.offset, bytes) else []
  var base = bytes.base, hops = List<Int>()
  for _ in 0..most_hops {
    pointer = graph.source(base) else break
    if @families.get(:pointers(pointer.base, hops)) is some(family) {
      found += family.conditions(pointer.offset, bytes)
    }

    hops.insert(0, pointer.offset)
    base = pointer.base
  }

  found
}

// What a hit has to know of the planned reads, to place an item among them.
internal type Atlas {
  runs: Runs,
  internal readonly overlaps: Overlaps,
  // The original node for the pointer at each address, if the plan follows it.
  targets: Map<Address, NodeId>,
}

// Returns none if no list crosses anything, so that most plans keep nothing more.
internal fn Crossings.atlas(
  self,
  graph: Graph,
  take runs: Runs,
  take overlaps: Overlaps,
) -> Atlas? {
  claim if result is some(atlas) { atlas.overlaps.slots == overlaps.slots }

  if @items.is_empty() { return none }
  var targets = Map<Address, NodeId>()
  for id in 0..graph.nodes.size {
    if graph.source(id) is some(address) { targets[address] = graph.original(id) }
  }

  Atlas { runs, overlaps, targets }
}

// Bytes that the item's read is sure to lie inside. They're quicker to find than the read.
internal fn Atlas.bounds(self, item: ItemRead, index: u64) -> Run? {
  (bytes, is_planned) = @locate(item, index)
  if is_planned and @runs.find(bytes) is some(run) { return run }
  margin = item.family.width - bytes.size
  Run { ..bytes, offset: bytes.offset -% margin, size: try Size.of(bytes.size + 2 * margin) }
}

internal fn Atlas.read(self, item: ItemRead, index: u64) -> Read {
  proved require item.fits(@overlaps.slots)
  claim result.fits(@overlaps.slots)
  claim never panics

  (bytes, is_planned) = @locate(item, index)
  run = @run_around(item, index, bytes, is_planned)
  part = Part { at: bytes.offset - run.offset, size: bytes.size }
  overlap = if is_planned { @overlaps.look_up(run) } else { none }
  Read {
    base: item.base,
    is_through_pointer: item.is_through_pointer,
    guard: none,
    offset: run.offset,
    size: run.size,
    is_repeat: false,
    loads: if item.load is some((slot, scalar)) {
      [Load { at: part.at, scalar, slot }]
    } else {
      []
    },
    parts: if part.size < run.size { [part] } else { [] },
    pieces: overlap?.pieces(part) else [],
    overlap,
  }
}

// A need that the plan has too keeps its run. The rest are merged by the rules of `Runs`.
fn Atlas.run_around(self, item: ItemRead, index: u64, bytes: Run, is_planned: Bool) -> Run {
  claim result.holds(bytes)

  if is_planned and @runs.find(bytes) is some(run) { return run }
  (family, place) = (item.family, item.series.place(index))
  family.merge(item.series, index, bytes, other => {
    other_place = if family.route is :items(_) { other.offset } else { place }
    not (is_planned and @runs.find(other) is not none)
      and family.conditions(other_place, other) == family.conditions(place, bytes)
  })
}

// Returns the item's bytes, and whether their base is a node that the plan has too.
fn Atlas.locate(self, item: ItemRead, index: u64) -> (Run, Bool) {
  base = @base_at(item.family.route, item.series.place(index))
  (item.family.bytes(item.series, index, base else item.base), base is not none)
}

fn Atlas.base_at(self, route: Route, place: Int) -> NodeId? {
  match route {
    :items(root) => root
    :pointers(root, hops) => {
      var base = try @targets.get(Address { base: root, offset: place })
      for offset in hops { base = try @targets.get(Address { base, offset }) }
      base
    }
  }
}

// Neither of these uses a slot past this many.
internal spec fn Crossings.fits(self, slots: Int) -> Bool {
  every _, item in @items { item.fits(slots) }
}

internal spec fn ItemRead.fits(self, slots: Int) -> Bool {
  @base < slots and if @load is some((slot, _)) { slot < slots }
}

// Decides which needs are read together. They have to touch or overlap, since a gap is never
// bridged, and to be needed in the same hits.

import ./expression { Guard, NodeId }
import ./graph { Graph, Need }
import ./series { RowItem }

// Bytes at an offset from the value of an original node.
internal data Run { base: NodeId, offset: Int, size: Size }

// Says in which hits some bytes are needed. Only bytes with the same demand are merged.
data Demand {
  // They're needed under any of these, which are in order. There are none if they always are.
  guards: List<NodeId> = [],
  // Tells apart neighbors that have the same guards, but that loops need for different items.
  subgroup: Size = 0,
}

// The runs for each base and demand, in order.
type Groups = Map<(NodeId, Demand), List<Run>>

// Needs for the same bytes have the same demand, and so the same run. A hit never repeats a read,
// so it loads those bytes once, however many of their guards hold.
internal type Runs { demands: Map<Run, Demand>, groups: Groups }

internal fn Runs.empty() -> Runs { Runs { demands: Map(), groups: Map() } }

internal fn Runs.of(graph: Graph, needs: [Need]) -> Runs {
  if needs.is_empty() { return Runs.empty() }

  demands = find_demands(graph, needs)
  groups = merge(graph, needs, need => demands.get(bytes_of(graph, need)) else Demand {})
  Runs { demands, groups }
}

internal fn Runs.count(self) -> Size {
  var count: Size = 0
  for _, runs in @groups { count += runs.size }
  count
}

internal fn Runs.around(self, graph: Graph, need: Need) -> Run {
  claim result.offset <= need.address.offset
    and need.address.offset + need.size <= result.offset + result.size

  @find(bytes_of(graph, need)) else panic("every need was merged into a run")
}

// Returns none unless the bytes are a need's, or lie inside a run that's needed in every hit.
internal fn Runs.find(self, bytes: Run) -> Run? {
  claim if result is some(run) { run.holds(bytes) }

  run_around(@groups, bytes, @demands.get(bytes) else Demand {})
}

// Breaks up each guarded run whose needs aren't all wanted for the same items of loops. If those
// items were unrolled, their guards would have kept the needs apart.
internal fn Runs.separate(
  edit self,
  graph: Graph,
  needs: [Need],
  items_needing: fn(Run) -> List<RowItem>,
) {
  var by_run = Map<(Run, Demand), List<Run>>()
  for bytes, demand in @demands {
    run = @find(bytes) else panic("every need was merged into a run")
    if run != bytes { by_run.get_or_insert((run, demand), []).push(bytes) }
  }

  var has_changed = false
  for (run, demand), parts in by_run {
    var subgroups = Map<List<RowItem>, Size>()
    for bytes in if @demands.get(run) == demand { parts + [run] } else { parts } {
      subgroup = subgroups.get_or_insert(items_needing(bytes), subgroups.size)
      if subgroup == demand.subgroup { continue }
      @demands[bytes].subgroup = subgroup
      has_changed = true
    }
  }

  if not has_changed { return }
  @groups = merge(graph, needs, need => @demands.get(bytes_of(graph, need)) else Demand {})
}

// Finds a run that has these bytes, and is needed in every hit.
internal fn Runs.always_around(self, bytes: Run) -> Run? { run_around(@groups, bytes, Demand {}) }

internal fn Run.end(self) -> i128 { i128(@offset) + @size }

internal fn Run.holds(self, other: Run) -> Bool {
  @offset <= other.offset and other.end() <= @end()
}

// Returns none unless the two touch or overlap, and fit in one run.
internal fn Run.joined(self, other: Run) -> Run? {
  if other.offset > @end() or @offset > other.end() { return none }
  offset = min(@offset, other.offset)
  Run { base: @base, offset, size: try Size.of(max(@end(), other.end()) - offset) }
}

internal fn bytes_of(graph: Graph, need: Need) -> Run {
  Run { base: graph.original(need.address.base), offset: need.address.offset, size: need.size }
}

fn only(guard: Guard) -> Demand {
  if guard is some(id) { Demand { guards: [id] } } else { Demand {} }
}

// Bytes that are always needed are left out.
fn find_demands(graph: Graph, needs: [Need]) -> Map<Run, Demand> {
  var demands = Map<Run, Demand>()
  if needs.all(need => need.guard is none) { return demands }

  by_guard = merge(graph, needs, need => only(need.guard))
  for need in needs {
    guard = widest_guard(graph, by_guard, need) else continue
    demands.get_or_insert(bytes_of(graph, need), Demand {}).guards.push(guard)
  }

  for _, edit demand in demands {
    demand.guards.sort()
    demand.guards.dedup()
  }

  demands
}

// A need's own guard doesn't matter if its bytes are needed under a wider one anyway.
fn widest_guard(graph: Graph, by_guard: Groups, need: Need) -> Guard {
  bytes = bytes_of(graph, need)
  var guard = need.guard, widest = need.guard
  while guard is some(narrower) {
    guard = graph.wider_guard(narrower)
    if run_around(by_guard, bytes, only(guard)) is not none { widest = guard }
  }

  widest
}

fn merge(graph: Graph, needs: [Need], demand_of: fn(Need) -> Demand) -> Groups {
  var groups: Groups = Map()
  for need in needs.sorted_by(each => each.address.offset) {
    run = bytes_of(graph, need)
    edit neighbors = groups.get_or_insert((run.base, demand_of(need)), [])
    if edit neighbors.last() is some(last) and run.offset <= last.end() {
      last.size = Size(max(last.end(), run.end()) - last.offset)
    } else {
      neighbors.push(run)
    }
  }

  groups
}

fn run_around(groups: Groups, bytes: Run, take demand: Demand) -> Run? {
  neighbors = try groups.get((bytes.base, demand))
  run = try neighbors.get(neighbors.partition_point(each => each.offset <= bytes.offset) - 1)
  if bytes.end() <= run.end() { run } else { none }
}

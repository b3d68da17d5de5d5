// Decides which needs are read together. They have to touch or overlap, since a gap is never
// bridged, and to be needed in the same hits.

import ./expression { Guard, NodeId }
import ./graph { Graph, Need }

// Bytes at an offset from the value of an original node.
internal data Run { base: NodeId, offset: Int, size: Size }

// The guards under any of which some bytes are needed, in order. It's empty if they always are.
type Conditions = List<NodeId>

// The runs for each base and conditions, in order.
type Groups = Map<(NodeId, Conditions), List<Run>>

// Needs for the same bytes have the same conditions, and so the same run. A hit never repeats a
// read, so it loads those bytes once, however many of their guards hold.
internal type Runs { conditions: Map<Run, Conditions>, groups: Groups }

internal fn Runs.of(graph: Graph, needs: [Need]) -> Runs {
  conditions = find_conditions(graph, needs)
  groups = merge(graph, needs, need => conditions.get(bytes_of(graph, need)) else [])
  Runs { conditions, groups }
}

internal fn Runs.around(self, graph: Graph, need: Need) -> Run {
  claim result.offset <= need.address.offset
    and need.address.offset + need.size <= result.offset + result.size

  @find(bytes_of(graph, need)) else panic("every need was merged into a run")
}

// Returns none unless the bytes are a need's, or lie inside a run that's needed in every hit.
internal fn Runs.find(self, bytes: Run) -> Run? {
  claim if result is some(run) { run.holds(bytes) }

  run_around(@groups, bytes, @conditions.get(bytes) else [])
}

// Merges the needs again, given that some bytes have further conditions, which no node stands for.
internal fn Runs.separate(
  edit self,
  graph: Graph,
  needs: [Need],
  further: fn(Run) -> List<(NodeId, i128)>,
) {
  var by_run = Map<(Run, Conditions), List<Run>>()
  for bytes, guards in @conditions {
    run = @find(bytes) else panic("every need was merged into a run")
    if run != bytes { by_run.get_or_insert((run, guards), []).push(bytes) }
  }

  // Needs that differ from the rest of their run get a made-up guard, for each way of differing.
  var has_changed = false
  for (run, guards), parts in by_run {
    var ways = Map<List<(NodeId, i128)>, Size>()
    for bytes in if @conditions.get(run) == guards { parts + [run] } else { parts } {
      way = ways.get_or_insert(further(bytes), ways.size)
      if way == 0 { continue }
      @conditions[bytes].push(graph.nodes.size + way)
      has_changed = true
    }
  }

  if not has_changed { return }
  @groups = merge(graph, needs, need => @conditions.get(bytes_of(graph, need)) else [])
}

// Finds a run that has these bytes, and is needed in every hit.
internal fn Runs.always_around(self, bytes: Run) -> Run? { run_around(@groups, bytes, []) }

internal fn Run.end(self) -> i128 { i128(@offset) + @size }

internal fn Run.holds(self, other: Run) -> Bool {
  @offset <= other.offset and other.end() <= @end()
}

// Returns none unless the two touch or overlap, and fit in one run.
internal fn Run.joined(self, other: Run) -> Run? {
  if other.offset > @end() or @offset > other.end() { return none }
  offset = min(@offset, other.offset)
  Run { base: @base, offset, size: try Size.of(max(@end(), other.end()) - offset) }
}

internal fn bytes_of(graph: Graph, need: Need) -> Run {
  Run { base: graph.original(need.address.base), offset: need.address.offset, size: need.size }
}

fn only(guard: Guard) -> Conditions {
  if guard is some(id) { [id] } else { [] }
}

// Bytes that are always needed are left out.
fn find_conditions(graph: Graph, needs: [Need]) -> Map<Run, Conditions> {
  var conditions = Map<Run, Conditions>()
  if needs.all(need => need.guard is none) { return conditions }

  by_guard = merge(graph, needs, need => only(need.guard))
  for need in needs {
    guard = widest_guard(graph, by_guard, need) else continue
    conditions.get_or_insert(bytes_of(graph, need), []).push(guard)
  }

  for _, edit guards in conditions {
    guards.sort()
    guards.dedup()
  }

  conditions
}

// A need's own guard doesn't matter if its bytes are needed under a wider one anyway.
fn widest_guard(graph: Graph, by_guard: Groups, need: Need) -> Guard {
  bytes = bytes_of(graph, need)
  var guard = need.guard, widest = need.guard
  while guard is some(narrower) {
    guard = graph.wider_guard(narrower)
    if run_around(by_guard, bytes, only(guard)) is not none { widest = guard }
  }

  widest
}

fn merge(graph: Graph, needs: [Need], conditions_of: fn(Need) -> Conditions) -> Groups {
  var groups: Groups = Map()
  for need in needs.sorted_by(each => each.address.offset) {
    run = bytes_of(graph, need)
    edit neighbors = groups.get_or_insert((run.base, conditions_of(need)), [])
    if edit neighbors.last() is some(last) and run.offset <= last.end() {
      last.size = Size(max(last.end(), run.end()) - last.offset)
    } else {
      neighbors.push(run)
    }
  }

  groups
}

fn run_around(groups: Groups, bytes: Run, take conditions: Conditions) -> Run? {
  neighbors = try groups.get((bytes.base, conditions))
  run = try neighbors.get(neighbors.partition_point(each => each.offset <= bytes.offset) - 1)
  if bytes.end() <= run.end() { run } else { none }
}

// Turns a graph's tasks into the steps of a hit. Neighboring bytes are fetched by one read, and
// nothing is worked out unless it decides what to read.

import ./crossings { Crossings, item_pointer }
import ./expression { Address, Guard, Node, NodeId }
import ./graph { Graph, Need, Task }
import ./overlap { Overlaps }
import ./read { Part, Read, part_of }
import ./runs { Run, Runs, bytes_of }
import ./steps { Action, Position, Step, StepList }

type Planner {
  graph: read Graph,
  crossings: read Crossings,
  is_used: [Bool],
  runs: read Runs,
  steps: StepList,
  // Where the current expression reads each run, through each base and under each guard.
  positions: Map<(Run, NodeId, Guard), Position> = Map(),
  // The runs that any expression reads so far, and the smaller parts that each read has been given.
  planned: Set<Run> = Set(),
  parts: Set<(Position, Part)> = Set(),
}

// The runs are those of these tasks' needs, and `is_used` comes from `used_nodes`.
internal fn plan_steps(
  graph: Graph,
  crossings: Crossings,
  is_used: [Bool],
  tasks: [Task],
  runs: Runs,
  edit overlaps: Overlaps,
) -> List<Step> {
  proved require overlaps.slots == graph.nodes.size
  proved require every task in tasks { task.fits(graph.nodes.size) }
  claim overlaps.slots == graph.nodes.size
  claim every step in result { step.fits(graph.nodes.size) }

  var planner = Planner { graph, crossings, is_used, runs, steps: StepList(tasks.size) }
  planner.planned.reserve(runs.count())
  for task in tasks { planner.add_task(task, edit overlaps) }

  planner.steps.finish()
}

fn Planner.add_task(edit self, task: Task, edit overlaps: Overlaps) {
  proved require @fits(overlaps) and task.fits(overlaps.slots)
  claim @fits(overlaps) and overlaps.slots == old overlaps.slots

  match task {
    :compute(id) => if action_for(id, @graph.nodes[id], @is_used[id]) is some(action) {
      @steps.add(action)
    }
    :capture(need, some(series)) if @crossings.has(@graph, series) =>
      @steps.add(:read_item(@crossings.item_read(@graph, need, series)))
    :capture(need, _) => @add_need(need, edit overlaps)
    :capture_block(block) => @steps.add(:read_block(block))
    :begin_item(node) => @steps.skip_rest_unless(node)
    :lend(address) => @lend(address, edit overlaps)
    :begin_loop(each) => @steps.begin_loop(each)
    :move_cursor(cursor, node) => @steps.add(:move_cursor(cursor, node))
    :end_loop => @steps.end_loop()
    :end_expression => {
      @steps.end_expression()
      @positions.clear()
    }
  }
}

// A read goes where it's first needed, and that expression's other needs are added to it there.
// One with another base or guard gets a step of its own, since it's skipped in other hits. So
// does another expression's, so that if the read is refused, each part waits for its turn.
fn Planner.add_need(edit self, need: Need, edit overlaps: Overlaps) {
  proved require @fits(overlaps) and need.fits(overlaps.slots)
  claim @fits(overlaps) and overlaps.slots == old overlaps.slots

  run = @runs.around(@graph, need)
  next = @steps.next_position()
  position = @positions.get_or_insert((run, need.address.base, need.guard), next)
  if position == next { @add_read(need, run, edit overlaps) }

  part = part_of(run, bytes_of(@graph, need))
  edit read = @steps.read_at(position)
  if need.load is some((slot, scalar)) and @is_used[slot] { read.add_load(part, slot, scalar) }
  if part.size == run.size or @parts.add((position, part)) { read.add_part(part) }
}

fn Planner.add_read(edit self, need: Need, run: Run, edit overlaps: Overlaps) {
  base = @graph.unchecked(need.address.base)
  read = Read {
    base,
    is_through_pointer: base != need.address.base,
    guard: need.guard,
    offset: run.offset,
    size: run.size,
    is_repeat: not @planned.add(run),
    overlap: overlaps.find_and_count_cost(run),
  }

  @steps.add(:read(read))
}

// Lends what may have the items of the loops that begin at this address. That's the condition's
// reads through the same base, and any run that's always read, such as a whole array.
fn Planner.lend(edit self, address: Address, edit overlaps: Overlaps) {
  (base, original) = (address.base, @graph.original(address.base))
  for asked in overlaps.reads_through(original) { @steps.add(:lend(Run { ..asked, base })) }

  run = @runs.always_around(Run { base: original, offset: address.offset, size: 1 }) else return
  if overlaps.find_and_count_cost(run) is not none { @steps.add(:lend_pieces(Run { ..run, base })) }
  @steps.add(:lend(Run { ..run, base }))
}

// Marks the nodes that the condition, or some read's address, size or guard, depends on.
internal fn used_nodes(graph: Graph, crossings: Crossings) -> List<Bool> {
  var is_used = List.filled(graph.nodes.size, false)
  if graph.condition is some(id) { is_used[id] = true }
  for task in graph.tasks {
    match task {
      :capture(need, some(series)) if crossings.has(graph, series) =>
        is_used[graph.unchecked(item_pointer(graph, need, series))] = true
      :capture(need, _) => {
        is_used[graph.unchecked(need.address.base)] = true
        if need.guard is some(guard) { is_used[guard] = true }
      }
      :capture_block(block) => {
        is_used[block.address.base] = true
        is_used[block.length] = true
      }
      :move_cursor(_, node) => is_used[node] = true
      :compute(_) | :begin_item(_) | :lend(_) | :begin_loop(_) | :end_loop | :end_expression => {}
    }
  }

  for id, node in reverse graph.nodes {
    if not is_used[id] { continue }
    match node {
      :constant(_) | :register(_, _) | :load(_, _, _) | :cursor(_, _) => {}
      :non_null(pointer) => is_used[pointer] = true
      :unvisited(pointer, chain) => {
        is_used[pointer] = true
        is_used[chain.first] = true
      }
      :binary(_, left, right) | :both(left, right) | :gated(left, right) => {
        is_used[left] = true
        is_used[right] = true
      }
    }
  }

  is_used
}

// A register is saved for the frame even if no other step uses it.
fn action_for(id: NodeId, node: Node, is_used: Bool) -> Action? {
  match node {
    :register(number, scalar) => :register(id, number, scalar)
    :non_null(pointer) if is_used => :non_null(id, pointer)
    :unvisited(pointer, chain) if is_used => :unvisited(id, pointer, chain)
    :gated(pointer, gate) if is_used => :gated(id, pointer, gate)
    :binary(operator, left, right) if is_used => :binary(id, operator, left, right)
    :both(left, right) if is_used => :both(id, left, right)
    else => none
  }
}

// Neither the steps nor the overlaps use a slot that the graph has no node for.
spec fn Planner.fits(self, overlaps: Overlaps) -> Bool {
  overlaps.slots == @graph.nodes.size and @steps.fits(overlaps.slots)
}

// Turns a graph into the steps of a hit. Neighboring bytes are fetched by one read, and nothing is
// worked out unless it decides what to read.

import ./atlas { Atlas, ItemRead }
import ./crossings { Cost, Crossings, item_pointer }
import ./expression { Chain, Condition, Expression, Guard, Node, NodeId }
import ./graph { Block, Graph, Loop }
import ./numbers { Number, Operator, address_at }
import ./overlap { Overlap, Overlaps }
import ./read { Part, Read, part_of }
import ./runs { Run, Runs, bytes_of }
import ./symbols { Scalar, Symbols }

// Each step puts its results in numbered slots, one for each node of the graph.
internal type Step =
  | register(NodeId, u8, Scalar)
  | non_null(NodeId, NodeId)
  | unvisited(NodeId, NodeId, Chain)
  | gated(NodeId, NodeId, NodeId)
  | binary(NodeId, Operator, NodeId, NodeId)
  | both(NodeId, NodeId, NodeId)
  | read(Read)
  | read_block(Block)
  // A loop's read that has to be looked up for each item.
  | read_item(ItemRead)
  // If a list has no such item, this skips that many steps, which are the rest of its expression's.
  | skip_unless(NodeId, Size)
  // Ends the pass if the condition is 0. One that has no value counts as true.
  | stop_if_false(NodeId)
  // From here on, no read is made inside this run, which a loop is about to go through.
  | lend(Run)
  // The same, in case the run was got in pieces.
  | lend_pieces(Run)
  // That many of the next steps are the loop's body, which has no skip and no other loop.
  | repeat(Loop, Size)
  | move_cursor(NodeId, NodeId)

pub type Plan {
  internal readonly steps: List<Step>,
  internal readonly constants: List<Number?>,
  // The slot that has the condition's value.
  internal readonly condition: NodeId?,
  internal readonly atlas: Atlas?,
  item_cost: Cost,
  allowance: Size,
}
  claim if @atlas is some(atlas) { atlas.overlaps.slots == @constants.size }
  claim every step in @steps { step.fits(@constants.size) }
  claim if @condition is some(slot) { slot < @constants.size }

// It uses no slot past this many.
internal spec fn Step.fits(self, slots: Int) -> Bool {
  match self {
    :register(slot, _, _) => slot < slots
    :non_null(slot, pointer) | :move_cursor(slot, pointer) => slot < slots and pointer < slots
    :unvisited(slot, pointer, chain) => slot < slots and pointer < slots and chain.first < slots
    :binary(slot, _, left, right) | :both(slot, left, right) | :gated(slot, left, right) =>
      slot < slots and left < slots and right < slots
    :read(read) => read.fits(slots)
    :read_block(block) => block.fits(slots)
    :read_item(item) => item.fits(slots)
    :skip_unless(node, _) | :stop_if_false(node) => node < slots
    :lend(run) | :lend_pieces(run) => run.base < slots
    :repeat(each, _) => each.cursor < slots
  }
}

internal fn Plan.of(
  symbols: Symbols,
  expressions: [Expression],
  allowance: Size,
  only_if: Condition? = none,
) -> Plan {
  claim (result.condition is none) == (only_if is none)

  graph = Graph.of(symbols, expressions, allowance, only_if)

  // A skipped pass reads nothing for the watches, so their needs aren't merged with the
  // condition's.
  (condition_needs, watch_needs) = graph.needs()
  condition_runs = Runs.of(graph, condition_needs)
  crossings = Crossings.of(graph, condition_needs, watch_needs)
  merged = crossings.merge(graph, watch_needs)
  is_used = used_nodes(graph, crossings)
  var is_for_condition = only_if is not none
  var overlaps = Overlaps(graph, condition_needs, condition_runs)

  // A read goes where it's first needed, and that expression's other needs are added to it there.
  // One with another base or guard gets a step of its own, since it's skipped in other hits. So
  // does another expression's, so that if the read is refused, each part waits for its turn.
  var steps = List<Step>(), positions = Map<(Run, NodeId, Guard), Size>()
  var planned = Set<Run>(), parts = Set<(Size, Part)>(), expression_start = 0, loop_start = 0
  for task in graph.tasks {
    invariant every step in steps { step.fits(graph.nodes.size) }
    invariant overlaps.slots == graph.nodes.size
    invariant every key, at in positions {
      at < steps.size and steps[at] is :read(each) and each.size == key.0.size
    }

    match task {
      // How far to skip isn't known until the expression ends.
      :begin_item(node) => steps.push(:skip_unless(node, 0))
      :end_condition(node) => {
        positions.clear()
        planned.clear()
        steps.push(:stop_if_false(node))
        is_for_condition = false
      }
      :end_expression => {
        positions.clear()
        for at in expression_start..steps.size {
          :skip_unless(node, _) = steps[at] else continue
          steps[at] = :skip_unless(node, steps.size - at - 1)
        }

        expression_start = steps.size
      }
      :lend(address) => {
        base = address.base
        asked = overlaps.reads_through(graph.original(base))
        steps.append(asked.map(run => Step.lend(Run { ..run, base })))
        byte = Run { base: graph.original(base), offset: address.offset, size: 1 }
        if merged.always_around(byte) is some(run) {
          if overlaps.find_and_count_cost(run) is not none {
            steps.push(:lend_pieces(Run { ..run, base }))
          }

          steps.push(:lend(Run { ..run, base }))
        }
      }
      :begin_loop(each) => {
        loop_start = steps.size
        steps.push(:repeat(each, 0))
      }
      :end_loop => {
        :repeat(each, _) = steps[loop_start] else panic("a loop ends after it begins")
        steps[loop_start] = :repeat(each, steps.size - loop_start - 1)
      }
      :move_cursor(cursor, node) => steps.push(:move_cursor(cursor, node))
      :compute(id) => if step_for(id, graph.nodes[id], is_used[id]) is some(step) {
        steps.push(step)
      }
      :capture_block(block) => steps.push(:read_block(block))
      :capture(need, some(series)) if crossings.has(graph, series) =>
        steps.push(:read_item(crossings.item_read(graph, need, series)))
      :capture(need, _) => {
        run = if is_for_condition {
          condition_runs.around(graph, need)
        } else {
          merged.around(graph, need)
        }

        position = positions.get_or_insert((run, need.address.base, need.guard), steps.size)
        if position == steps.size {
          overlap = if is_for_condition { none } else { overlaps.find_and_count_cost(run) }
          is_repeat = not planned.add(run)
          steps.push(:read(read_for(graph, need.address.base, need.guard, run, overlap, is_repeat)))
        }

        :read(read) = edit steps[position] else panic("positions only holds those of reads")

        part = part_of(run, bytes_of(graph, need))
        if need.load is some((slot, scalar)) and is_used[slot] { read.add_load(part, slot, scalar) }
        if parts.add((position, part)) { read.add_part(part) }
      }
    }
  }

  constants = graph.nodes.map(node => if node is :constant(n) { n } else { none })
  item_cost = crossings.cost(allowance, condition_needs.size)
  atlas = crossings.atlas(merged, overlaps)
  Plan { steps, constants, condition: graph.condition, atlas, item_cost, allowance }
}

// How many reads are planned. A hit may skip some, or have to split one that can't be made whole.
pub fn Plan.reads(self) -> Size { Size(@total(step => step.new_reads()) + @item_cost.reads) }

// The most bytes of memory that a hit can save.
pub fn Plan.bytes(self) -> Int { @total(step => step.new_bytes()) + @item_cost.bytes }

// A loop's step counts for each round in which the allowance could pay for it.
fn Plan.total(self, cost: fn(Step) -> Int) -> Int {
  var total = 0, rounds = 1, loop_end = 0
  for index, step in @steps {
    if step is :repeat(each, size) {
      (rounds, loop_end) = (Int(min(each.rounds, u64(@allowance))), index + 1 + size)
    }

    total += cost(step) * if index < loop_end { rounds } else { 1 }
  }

  total
}

fn Step.new_reads(self) -> Int {
  if self is :read(read) and not read.is_repeat and read.overlap is some(overlap) {
    return overlap.extra_reads.size
  }

  Int(@new_bytes() > 0)
}

// The most that it reads, unless an earlier step is planned to make the same read.
fn Step.new_bytes(self) -> Int {
  match self {
    :read(read) if not read.is_repeat =>
      read.overlap?.extra_reads.sum(part => Int(part.size)) else read.size
    :read_block(block) => block.size
    else => 0
  }
}

// Marks the nodes that the condition, or some read's address, size or guard, depends on.
fn used_nodes(graph: Graph, crossings: Crossings) -> List<Bool> {
  var is_used = List.filled(graph.nodes.size, false)
  for task in graph.tasks {
    match task {
      :capture(need, some(series)) if crossings.has(graph, series) =>
        is_used[graph.unchecked(item_pointer(graph, need, series))] = true
      :capture(need, _) => {
        is_used[graph.unchecked(need.address.base)] = true
        if need.guard is some(guard) { is_used[guard] = true }
      }
      :capture_block(block) => {
        is_used[block.address.base] = true
        is_used[block.length] = true
      }
      :move_cursor(_, node) | :end_condition(node) => is_used[node] = true
      :compute(_) | :begin_item(_) | :lend(_) | :begin_loop(_) | :end_loop | :end_expression => {}
    }
  }

  for id, node in reverse graph.nodes {
    if not is_used[id] { continue }
    match node {
      :constant(_) | :register(_, _) | :load(_, _, _) | :cursor(_, _) => {}
      :non_null(pointer) => is_used[pointer] = true
      :unvisited(pointer, chain) => {
        is_used[pointer] = true
        is_used[chain.first] = true
      }
      :binary(_, left, right) | :both(left, right) | :gated(left, right) => {
        is_used[left] = true
        is_used[right] = true
      }
    }
  }

  is_used
}

// A register is saved for the frame even if no other step uses it.
fn step_for(id: NodeId, node: Node, is_used: Bool) -> Step? {
  match node {
    :register(number, scalar) => :register(id, number, scalar)
    :non_null(pointer) if is_used => :non_null(id, pointer)
    :unvisited(pointer, chain) if is_used => :unvisited(id, pointer, chain)
    :gated(pointer, gate) if is_used => :gated(id, pointer, gate)
    :binary(operator, left, right) if is_used => :binary(id, operator, left, right)
    :both(left, right) if is_used => :both(id, left, right)
    else => none
  }
}

fn read_for(
  graph: Graph,
  pointer: NodeId,
  guard: Guard,
  run: Run,
  take overlap: Frozen<Overlap>?,
  is_repeat: Bool,
) -> Read {
  base = graph.unchecked(pointer)
  Read {
    base,
    is_through_pointer: base != pointer,
    guard,
    offset: run.offset,
    size: run.size,
    is_repeat,
    overlap,
  }
}

// Lists the steps, one on each line. It's for people, and its form may change.
Plan is Shown {
  fn text(self) -> Text { @steps.map(step => @describe(step)).join("\n") }
}

fn Plan.describe(self, step: Step) -> Text {
  match step {
    :register(slot, number, _) => "v{slot} = register {number}"
    :non_null(slot, pointer) => "v{slot} = {@name(pointer)} unless null"
    :unvisited(slot, pointer, _) => "v{slot} = {@name(pointer)} unless null or visited"
    :gated(slot, pointer, gate) => "v{slot} = {@name(pointer)} unless null, given {@name(gate)}"
    :binary(slot, operator, left, right) => "v{slot} = {operator}({@name(left)}, {@name(right)})"
    :both(slot, left, right) => "v{slot} = {@name(left)} and {@name(right)}"
    :skip_unless(node, count) => "skip {count.with_noun("step", "steps")} unless v{node}"
    :stop_if_false(node) => "skip the pass if {@name(node)} is 0"
    :lend(run) => "reuse {run.size} at {@place(run.base, run.offset)}"
    :lend_pieces(run) => "reuse the pieces of {run.size} at {@place(run.base, run.offset)}"
    :repeat(each, size) => {
      "repeat {size} steps for up to {each.rounds} items, while v{each.cursor}"
    }
    :move_cursor(cursor, node) => "v{cursor} = {@name(node)}"
    :read_block(block) => {
      place = @place(block.address.base, block.address.offset)
      "read {block.stride} times {@name(block.length)}, up to {block.size}, at {place}"
    }
    :read_item(item) => {
      giving = item.load.map(((slot, _)) => ", giving v{slot}") else ""
      "read {item.series.size} of the item through {@name(item.base)}, with its neighbors{giving}"
    }
    :read(read) => {
      var line = "read {read.size} at {@place(read.base, read.offset)}"
      if read.guard is some(guard) { line.add(" if {@name(guard)}") }
      if read.is_repeat { line.add(", unless already read") }
      if read.overlap is not none { line.add(", less what the condition read") }
      for load in read.loads { line.add(", giving v{load.slot}") }
      line
    }
  }
}

fn Plan.place(self, base: NodeId, offset: Int) -> Text {
  match @constants[base] {
    some(address) => "0x{address_at(address, offset).hex(1)}"
    none => "v{base}{if offset < 0 { "" } else { "+" }}{offset}"
  }
}

fn Plan.name(self, slot: NodeId) -> Text {
  if @constants[slot] is some(number) { "{number}" } else { "v{slot}" }
}

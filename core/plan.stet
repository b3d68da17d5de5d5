// What a point does at each pass, and what that can cost.

import ./atlas { Atlas, ItemRead }
import ./crossings { Cost, Crossings }
import ./expression { Chain, Condition, Expression, NodeId }
import ./graph { Block, Graph, Loop }
import ./numbers { Number, Operator, address_at }
import ./overlap { Overlaps }
import ./planner { Planner, used_nodes }
import ./read { Read }
import ./runs { Run, Runs }
import ./symbols { Scalar, Symbols }

// Each step puts its results in numbered slots, one for each node of the graph.
internal type Step =
  | register(NodeId, u8, Scalar)
  | non_null(NodeId, NodeId)
  | unvisited(NodeId, NodeId, Chain)
  | gated(NodeId, NodeId, NodeId)
  | binary(NodeId, Operator, NodeId, NodeId)
  | both(NodeId, NodeId, NodeId)
  | read(Read)
  | read_block(Block)
  // A loop's read that has to be looked up for each item.
  | read_item(ItemRead)
  // If a list has no such item, this skips that many steps, which are the rest of its expression's.
  | skip_unless(NodeId, Size)
  // From here on, no read is made inside this run, which a loop is about to go through.
  | lend(Run)
  // The same, in case the run was got in pieces.
  | lend_pieces(Run)
  // That many of the next steps are the loop's body, which has no skip and no other loop.
  | repeat(Loop, Size)
  | move_cursor(NodeId, NodeId)

// The steps leave the condition's value in the slot. If it has none, it counts as true.
internal data PlannedCondition { steps: List<Step>, slot: NodeId }

pub type Plan {
  internal readonly condition: PlannedCondition?,
  // The watches' steps, which are taken unless the condition is false.
  internal readonly steps: List<Step>,
  internal readonly constants: List<Number?>,
  internal readonly atlas: Atlas?,
  item_cost: Cost,
  allowance: Size,
}
  claim if @atlas is some(atlas) { atlas.overlaps.slots == @constants.size }
  claim every step in @steps { step.fits(@constants.size) }
  claim if @condition is some(condition) {
    condition.slot < @constants.size
      and every step in condition.steps { step.fits(@constants.size) }
  }

// It uses no slot past this many.
internal spec fn Step.fits(self, slots: Int) -> Bool {
  match self {
    :register(slot, _, _) => slot < slots
    :non_null(slot, pointer) | :move_cursor(slot, pointer) => slot < slots and pointer < slots
    :unvisited(slot, pointer, chain) => slot < slots and pointer < slots and chain.first < slots
    :binary(slot, _, left, right) | :both(slot, left, right) | :gated(slot, left, right) =>
      slot < slots and left < slots and right < slots
    :read(read) => read.fits(slots)
    :read_block(block) => block.fits(slots)
    :read_item(item) => item.fits(slots)
    :skip_unless(node, _) => node < slots
    :lend(run) | :lend_pieces(run) => run.base < slots
    :repeat(each, _) => each.cursor < slots
  }
}

internal fn Plan.of(
  symbols: Symbols,
  expressions: [Expression],
  allowance: Size,
  only_if: Condition? = none,
) -> Plan {
  claim (result.condition is none) == (only_if is none)

  graph = Graph.of(symbols, expressions, allowance, only_if)

  // A skipped pass reads nothing for the watches, so their needs aren't merged with the
  // condition's.
  (condition_needs, watch_needs) = graph.needs()
  condition_runs = Runs.of(graph, condition_needs)
  crossings = Crossings.of(graph, condition_needs, watch_needs)
  watch_runs = crossings.merge(graph, watch_needs)
  is_used = used_nodes(graph, crossings)
  condition = graph.condition.map(slot => {
    var planner = Planner(graph, crossings, is_used, condition_runs)
    var no_overlaps = Overlaps.empty(graph)
    PlannedCondition { steps: planner.plan(graph.condition_tasks(), edit no_overlaps), slot }
  })

  var planner = Planner(graph, crossings, is_used, watch_runs)
  var overlaps = Overlaps(graph, condition_needs, condition_runs)
  steps = planner.plan(graph.watch_tasks(), edit overlaps)
  Plan {
    condition,
    steps,
    constants: graph.nodes.map(node => if node is :constant(n) { n } else { none }),
    item_cost: crossings.cost(allowance, condition_needs.size),
    atlas: crossings.atlas(watch_runs, overlaps),
    allowance,
  }
}

internal fn Plan.condition_steps(self) -> [Step] {
  if @condition is some(condition) { condition.steps } else { [] }
}

// How many reads are planned. A hit may skip some, or have to split one that can't be made whole.
pub fn Plan.reads(self) -> Size { Size(@total(step => step.new_reads()) + @item_cost.reads) }

// The most bytes of memory that a hit can save.
pub fn Plan.bytes(self) -> Int { @total(step => step.new_bytes()) + @item_cost.bytes }

fn Plan.total(self, cost: fn(Step) -> Int) -> Int {
  @total_of(@condition_steps(), cost) + @total_of(@steps, cost)
}

// A loop's step counts for each round in which the allowance could pay for it.
fn Plan.total_of(self, steps: [Step], cost: fn(Step) -> Int) -> Int {
  var total = 0, rounds = 1, loop_end = 0
  for index, step in steps {
    if step is :repeat(each, size) {
      (rounds, loop_end) = (Int(min(each.rounds, u64(@allowance))), index + 1 + size)
    }

    total += cost(step) * if index < loop_end { rounds } else { 1 }
  }

  total
}

fn Step.new_reads(self) -> Int {
  if self is :read(read) and not read.is_repeat and read.overlap is some(overlap) {
    return overlap.extra_reads.size
  }

  Int(@new_bytes() > 0)
}

// The most that it reads, unless an earlier step is planned to make the same read.
fn Step.new_bytes(self) -> Int {
  match self {
    :read(read) if not read.is_repeat =>
      read.overlap?.extra_reads.sum(part => Int(part.size)) else read.size
    :read_block(block) => block.size
    else => 0
  }
}

// Lists the steps, one on each line. It's for people, and its form may change.
Plan is Shown {
  fn text(self) -> Text {
    var lines = @condition_steps().map(step => @describe(step))
    if @condition is some(condition) { lines.push("skip the pass if {@name(condition.slot)} is 0") }
    (lines + @steps.map(step => @describe(step))).join("\n")
  }
}

fn Plan.describe(self, step: Step) -> Text {
  match step {
    :register(slot, number, _) => "v{slot} = register {number}"
    :non_null(slot, pointer) => "v{slot} = {@name(pointer)} unless null"
    :unvisited(slot, pointer, _) => "v{slot} = {@name(pointer)} unless null or visited"
    :gated(slot, pointer, gate) => "v{slot} = {@name(pointer)} unless null, given {@name(gate)}"
    :binary(slot, operator, left, right) => "v{slot} = {operator}({@name(left)}, {@name(right)})"
    :both(slot, left, right) => "v{slot} = {@name(left)} and {@name(right)}"
    :skip_unless(node, count) => "skip {count.with_noun("step", "steps")} unless v{node}"
    :lend(run) => "reuse {run.size} at {@place(run.base, run.offset)}"
    :lend_pieces(run) => "reuse the pieces of {run.size} at {@place(run.base, run.offset)}"
    :repeat(each, size) => {
      "repeat {size} steps for up to {each.rounds} items, while v{each.cursor}"
    }
    :move_cursor(cursor, node) => "v{cursor} = {@name(node)}"
    :read_block(block) => {
      place = @place(block.address.base, block.address.offset)
      "read {block.stride} times {@name(block.length)}, up to {block.size}, at {place}"
    }
    :read_item(item) => {
      giving = item.load.map(((slot, _)) => ", giving v{slot}") else ""
      "read {item.series.size} of the item through {@name(item.base)}, with its neighbors{giving}"
    }
    :read(read) => {
      var line = "read {read.size} at {@place(read.base, read.offset)}"
      if read.guard is some(guard) { line.add(" if {@name(guard)}") }
      if read.is_repeat { line.add(", unless already read") }
      if read.overlap is not none { line.add(", less what the condition read") }
      for load in read.loads { line.add(", giving v{load.slot}") }
      line
    }
  }
}

fn Plan.place(self, base: NodeId, offset: Int) -> Text {
  match @constants[base] {
    some(address) => "0x{address_at(address, offset).hex(1)}"
    none => "v{base}{if offset < 0 { "" } else { "+" }}{offset}"
  }
}

fn Plan.name(self, slot: NodeId) -> Text {
  if @constants[slot] is some(number) { "{number}" } else { "v{slot}" }
}

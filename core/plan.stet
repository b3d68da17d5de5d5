// What a point does at each pass, and what that can cost.

import ./atlas { Atlas }
import ./crossings { Cost, Crossings }
import ./expression { Condition, Expression, NodeId }
import ./graph { Graph }
import ./numbers { Number, address_at }
import ./overlap { Overlaps }
import ./planner { plan_steps, used_nodes }
import ./runs { Runs }
import ./steps { Action, Step }
import ./symbols { Symbols }

// The steps leave the condition's value in the slot. If it has none, it counts as true.
internal data PlannedCondition { steps: List<Step>, slot: NodeId }

pub type Plan {
  internal readonly condition: PlannedCondition?,
  // The watches' steps, which are taken unless the condition is false.
  internal readonly steps: List<Step>,
  internal readonly constants: List<Number?>,
  internal readonly atlas: Atlas,
  item_cost: Cost,
  allowance: Size,
}
  claim @atlas.overlaps.slots == @constants.size
  claim every step in @steps { step.fits(@constants.size) }
  claim if @condition is some(condition) {
    condition.slot < @constants.size
      and every step in condition.steps { step.fits(@constants.size) }
  }

internal fn Plan.of(
  symbols: Symbols,
  expressions: [Expression],
  allowance: Size,
  only_if: Condition? = none,
) -> Plan {
  claim (result.condition is none) == (only_if is none)

  graph = Graph.of(symbols, expressions, allowance, only_if)

  // A skipped pass reads nothing for the watches, so their needs aren't merged with the
  // condition's.
  (condition_needs, watch_needs) = graph.needs()
  condition_runs = Runs.of(graph, condition_needs)
  crossings = Crossings.of(graph, condition_needs, watch_needs)
  watch_runs = crossings.merge(graph, watch_needs)
  is_used = used_nodes(graph, crossings)
  condition = graph.condition.map(slot => {
    var no_overlaps = Overlaps.empty(graph)
    tasks = graph.condition_tasks()
    steps = plan_steps(graph, crossings, is_used, tasks, condition_runs, edit no_overlaps)
    PlannedCondition { steps, slot }
  })

  var overlaps = Overlaps(graph, condition_needs, condition_runs)
  steps = plan_steps(graph, crossings, is_used, graph.watch_tasks(), watch_runs, edit overlaps)
  Plan {
    condition,
    steps,
    constants: graph.nodes.map(node => if node is :constant(n) { n } else { none }),
    item_cost: crossings.cost(allowance, condition_needs.size),
    atlas: crossings.atlas(graph, watch_runs, overlaps),
    allowance,
  }
}

internal fn Plan.condition_steps(self) -> [Step] {
  if @condition is some(condition) { condition.steps } else { [] }
}

// How many reads are planned. A hit may skip some, or have to split one that can't be made whole.
pub fn Plan.reads(self) -> Size { Size(@total(new_reads) + @item_cost.reads) }

// The most bytes of memory that a hit can save.
pub fn Plan.bytes(self) -> Int { @total(new_bytes) + @item_cost.bytes }

fn Plan.total(self, cost: fn(Action) -> Int) -> Int {
  @condition_steps().sum(step => @cost_of(step, cost)) + @steps.sum(step => @cost_of(step, cost))
}

// A loop counts for each round that the allowance could pay for. Its item reads are in `item_cost`.
fn Plan.cost_of(self, step: Step, cost: fn(Action) -> Int) -> Int {
  match step {
    :act(action) => cost(action)
    :jump(:skip_unless(_, _)) => 0
    :jump(:repeat(each, body)) => Int(min(each.rounds, u64(@allowance))) * body.sum(cost)
  }
}

fn new_reads(action: Action) -> Int {
  if action is :read(read) and not read.is_repeat and read.overlap is some(overlap) {
    return overlap.extra_reads.size
  }

  Int(new_bytes(action) > 0)
}

// The most that it reads, unless an earlier step is planned to make the same read.
fn new_bytes(action: Action) -> Int {
  match action {
    :read(read) if not read.is_repeat =>
      read.overlap?.extra_reads.sum(part => Int(part.size)) else read.size
    :read_block(block) => block.size
    else => 0
  }
}

// Lists the steps, one on each line. It's for people, and its form may change.
Plan is Shown {
  fn text(self) -> Text {
    var lines = @describe_steps(@condition_steps())
    if @condition is some(condition) { lines.push("skip the pass if {@name(condition.slot)} is 0") }
    (lines + @describe_steps(@steps)).join("\n")
  }
}

// A skip is shown as the number of lines that it passes, which include a loop's body.
fn Plan.describe_steps(self, steps: [Step]) -> List<Text> {
  var ends = List<Int>()
  for step in steps {
    inner_lines = if step is :jump(:repeat(_, body)) { body.size } else { 0 }
    ends.push((ends.last() else 0) + 1 + inner_lines)
  }

  var lines = List<Text>()
  for index, step in steps {
    match step {
      :act(action) => lines.push(@describe(action))
      :jump(:skip_unless(node, count)) => {
        skipped = ends[index + count] - ends[index]
        lines.push("skip {skipped.with_noun("step", "steps")} unless v{node}")
      }
      :jump(:repeat(each, body)) => {
        lines.push("repeat {body.size} steps for up to {each.rounds} items, while v{each.cursor}")
        for action in body { lines.push(@describe(action)) }
      }
    }
  }

  lines
}

fn Plan.describe(self, action: Action) -> Text {
  match action {
    :register(slot, number, _) => "v{slot} = register {number}"
    :non_null(slot, pointer) => "v{slot} = {@name(pointer)} unless null"
    :unvisited(slot, pointer, _) => "v{slot} = {@name(pointer)} unless null or visited"
    :gated(slot, pointer, gate) => "v{slot} = {@name(pointer)} unless null, given {@name(gate)}"
    :binary(slot, operator, left, right) => "v{slot} = {operator}({@name(left)}, {@name(right)})"
    :both(slot, left, right) => "v{slot} = {@name(left)} and {@name(right)}"
    :lend(run) => "reuse {run.size} at {@place(run.base, run.offset)}"
    :lend_pieces(run) => "reuse the pieces of {run.size} at {@place(run.base, run.offset)}"
    :move_cursor(cursor, node) => "v{cursor} = {@name(node)}"
    :read_block(block) => {
      place = @place(block.address.base, block.address.offset)
      "read {block.stride} times {@name(block.length)}, up to {block.size}, at {place}"
    }
    :read_item(item) => {
      giving = item.load.map(((slot, _)) => ", giving v{slot}") else ""
      "read {item.series.size} of the item through {@name(item.base)}, with its neighbors{giving}"
    }
    :read(read) => {
      var line = "read {read.size} at {@place(read.base, read.offset)}"
      if read.guard is some(guard) { line.add(" if {@name(guard)}") }
      if read.is_repeat { line.add(", unless already read") }
      if read.overlap is not none { line.add(", less what the condition read") }
      for load in read.loads { line.add(", giving v{load.slot}") }
      line
    }
  }
}

fn Plan.place(self, base: NodeId, offset: Int) -> Text {
  match @constants[base] {
    some(address) => "0x{address_at(address, offset).hex(1)}"
    none => "v{base}{if offset < 0 { "" } else { "+" }}{offset}"
  }
}

fn Plan.name(self, slot: NodeId) -> Text {
  if @constants[slot] is some(number) { "{number}" } else { "v{slot}" }
}

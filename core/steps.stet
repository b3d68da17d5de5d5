// The steps of a hit, and the list that collects them while they're planned.

import ./atlas { ItemRead }
import ./expression { Chain, NodeId }
import ./graph { Block, Loop }
import ./numbers { Operator }
import ./read { Read }
import ./runs { Run }
import ./symbols { Scalar }

// An action never changes which step comes next, so a loop can have any. Each puts its results in
// numbered slots, one for each node of the graph.
internal type Action =
  | register(NodeId, u8, Scalar)
  | non_null(NodeId, NodeId)
  | unvisited(NodeId, NodeId, Chain)
  | gated(NodeId, NodeId, NodeId)
  | binary(NodeId, Operator, NodeId, NodeId)
  | both(NodeId, NodeId, NodeId)
  | read(Read)
  | read_block(Block)
  // A read that has to be looked up for each item of the current loop.
  | read_item(ItemRead)
  // From here on, no read is made inside this run, which a loop is about to go through.
  | lend(Run)
  // The same, in case the run was got in pieces.
  | lend_pieces(Run)
  | move_cursor(NodeId, NodeId)

// With only two cases, a hit can tell that a step is an action in one comparison.
internal type Step = act(Action) | jump(Jump)

internal type Jump =
  // If a list has no such item, this skips that many steps, which are the rest of its expression's.
  | skip_unless(NodeId, Size)
  | repeat(Loop, List<Action>)

internal type StepList {
  steps: List<Step> = [],
  expression_start: Size = 0,
  // The loop that has begun and not yet ended, with its steps so far.
  open_loop: (Loop, List<Action>)? = none,
}

// `in_loop` is the position within the step's body, if the step is a loop.
internal data Position { step: Size, in_loop: Size }

internal fn StepList.new(capacity: Size) -> StepList {
  var list = StepList {}
  list.steps.reserve(capacity)
  list
}

internal inline fn StepList.add(edit self, take action: Action) {
  if edit @open_loop is some((_, body)) { body.push(action) } else { @steps.push(:act(action)) }
}

internal fn StepList.next_position(self) -> Position {
  Position { step: @steps.size, in_loop: @open_loop?.1.size else 0 }
}

// If the read is in a loop, that has to be still open.
internal fn StepList.read_at(self, position: Position) -> edit Read {
  if position.step < @steps.size {
    if edit @steps[position.step] is :act(:read(read)) { return read }
  } else if edit @open_loop is some((_, body)) {
    if edit body[position.in_loop] is :read(read) { return read }
  }

  panic("a read was added at this position")
}

internal fn StepList.begin_loop(edit self, each: Loop) { @open_loop = (each, List<Action>()) }

internal fn StepList.end_loop(edit self) {
  (each, body) = @open_loop.take() else panic("a loop ends after it begins")
  @steps.push(:jump(:repeat(each, body)))
}

// How far to skip isn't known until the expression ends.
internal fn StepList.skip_rest_unless(edit self, node: NodeId) {
  @steps.push(:jump(:skip_unless(node, 0)))
}

internal fn StepList.end_expression(edit self) {
  for at in @expression_start..@steps.size {
    :jump(:skip_unless(node, _)) = @steps[at] else continue
    @steps[at] = :jump(:skip_unless(node, @steps.size - at - 1))
  }

  @expression_start = @steps.size
}

internal fn StepList.finish(take self) -> List<Step> { @steps }

// Each of these says that no slot past this many is used.
internal spec fn Action.fits(self, slots: Int) -> Bool {
  match self {
    :register(slot, _, _) => slot < slots
    :non_null(slot, pointer) | :move_cursor(slot, pointer) => slot < slots and pointer < slots
    :unvisited(slot, pointer, chain) => slot < slots and pointer < slots and chain.first < slots
    :binary(slot, _, left, right) | :both(slot, left, right) | :gated(slot, left, right) =>
      slot < slots and left < slots and right < slots
    :read(read) => read.fits(slots)
    :read_block(block) => block.fits(slots)
    :read_item(item) => item.fits(slots)
    :lend(run) | :lend_pieces(run) => run.base < slots
  }
}

internal spec fn Step.fits(self, slots: Int) -> Bool {
  match self {
    :act(action) => action.fits(slots)
    :jump(:skip_unless(node, _)) => node < slots
    :jump(:repeat(each, body)) => loop_fits(each, body, slots)
  }
}

internal spec fn loop_fits(each: Loop, body: [Action], slots: Int) -> Bool {
  each.cursor < slots and every action in body { action.fits(slots) }
}

internal spec fn StepList.fits(self, slots: Int) -> Bool {
  (every step in @steps { step.fits(slots) })
    and if @open_loop is some((each, body)) { loop_fits(each, body, slots) }
}

// Runs a plan while the program is at its instruction. Only a hit reaches the program, which
// waits for it.

import ../snappoint { Target }
import ./atlas { Atlas, ItemRead }
import ./cache { Cache, Split }
import ./expression { Chain, NodeId }
import ./graph { Block, Loop }
import ./numbers { Number, Operator, address_at, from_bytes, from_word }
import ./overlap { Overlap }
import ./plan { Plan }
import ./read { Read }
import ./read_log { ReadLog, too_many_hits }
import ./runs { Run }
import ./steps { Action, Step, loop_fits }
import ./tape { Saved, Span, Tape, Usage }

// A piece is looked for in each of the two runs that `Overlap.sources` gives, and then by itself.
const tries_per_piece = 3

// The working memory of a plan's hits. A slot is none if its value couldn't be found in this hit.
// One whose step was skipped still has an earlier hit's value, which no step uses.
internal type Capturer {
  internal readonly allowance: Size,
  slots: List<Number?>,
  log: ReadLog,
  cache: Cache = Cache(),
  // The nodes that each list has passed in this hit, apart from its first.
  visited: Set<(Chain, u64)> = Set(),
  // The item that the current loop has reached.
  item_index: u64 = 0,
  usage: Usage = Usage {},
}
  claim @usage.refused <= @usage.reads <= @allowance
  claim if @usage.is_cut_short { @usage.reads == @allowance }

internal fn Capturer.new(plan: Plan, allowance: Size) -> Capturer {
  claim result.allowance == allowance and result.fits(plan)

  most = count_tries(plan.condition_steps(), allowance) + count_tries(plan.steps, allowance)
  Capturer { allowance, slots: plan.constants, log: ReadLog(min(most, allowance)) }
}

// The most reads that these steps can make. A loop's may take all of the allowance.
fn count_tries(steps: [Step], allowance: Size) -> Size {
  claim result == min(most_reads(steps, 0), allowance)

  var count: Size = 0
  for step in steps {
    more = match step {
      :act(:read(read)) => 1 + read.parts.size + tries_per_piece * read.pieces.size
      :act(:read_block(_)) => 1
      :act(:read_item(_)) | :jump(:repeat(_, _)) => allowance
      else => 0
    }

    count = min(count + more, allowance)
  }

  count
}

// Returns whether the pass was a hit. If its condition was false, it leaves nothing on the tape.
internal inline fn Capturer.run(edit self, plan: Plan, edit tape: Tape) -> ignorable Bool {
  proved require @fits(plan)
  claim @fits(plan)
  claim never panics except [too_many_hits]
  claim Target.read.calls.size <= old @allowance and @allowance == old @allowance
  claim result or plan.condition is not none
  claim tape.finished.size == old tape.finished.size + Int(result)
    and (old tape.finished).is_prefix_of(tape.finished)
  claim if result {
    tape.finished[old tape.finished.size].0.adds_answers_to(old tape.pending)
  }

  claim if result {
    tape.finished[old tape.finished.size].1.reads == Target.read.calls.size
  }

  claim if result and tape.finished[old tape.finished.size].1.is_cut_short {
    Target.read.calls.size == @allowance
  }

  claim tape.pending == Saved {}
  claim repeats_no_read()
  claim terminates

  @usage = Usage {}
  @visited.clear()
  @log.start_hit()
  @cache.start_hit()
  if plan.condition is some(condition) {
    @take_steps(condition.steps, plan.atlas, edit tape)
    if @slots[condition.slot] == 0 {
      tape.rewind()
      return false
    }
  }

  @take_steps(plan.steps, plan.atlas, edit tape)
  tape.finish_hit(@usage)
  true
}

inline fn Capturer.take_steps(edit self, steps: [Step], atlas: Atlas, edit tape: Tape) {
  proved require atlas.overlaps.slots == @slots.size
  proved require every step in steps { step.fits(@slots.size) }
  proved require @is_in_step_with(tape) and @has_room_for(most_reads(steps, 0))
  claim @logged_at_most(most_reads(steps, 0), old self)
  claim @has_recorded_calls(old self, tape, old tape)
  claim never panics

  var index = 0
  while index < steps.size {
    invariant @has_recorded_calls(old self, tape, old tape)

    // So no step can fill the log, or find a span that's past the tape's end.
    invariant @logged_at_most(most_reads(steps, 0) - most_reads(steps, index), old self)
    invariant @is_in_step_with(tape)

    proof later_steps_read_less(steps, index)
    match steps[index] {
      :act(action) => @act(action, atlas, edit tape)
      :jump(:skip_unless(node, count)) => if @slots[node] is none { index += count }
      :jump(:repeat(each, body)) => @repeat(each, body, atlas, edit tape)
    }

    index += 1
  }
}

// A round that makes no read uses bytes that were already granted, so there can't be many more
// rounds than reads and bytes. Once a read has been left out, no later one can be made.
fn Capturer.repeat(edit self, each: Loop, body: [Action], atlas: Atlas, edit tape: Tape) {
  proved require atlas.overlaps.slots == @slots.size
  proved require loop_fits(each, body, @slots.size)
  proved require @is_in_step_with(tape) and @allowance <= @log.capacity()
  claim @has_recorded_calls(old self, tape, old tape)
  claim never panics

  for round in 0..each.rounds {
    invariant @has_recorded_calls(old self, tape, old tape)

    // The log has room for all of the allowance, so it doesn't matter how many rounds there are.
    invariant @is_in_step_with(tape) and @allowance <= @log.capacity()

    if @slots[each.cursor] is none or @usage.is_cut_short { return }
    @item_index = each.from +% round
    for action in body {
      invariant @has_recorded_calls(old self, tape, old tape)

      // So no step can fill the log, or find a span that's past the tape's end.
      invariant @is_in_step_with(tape) and @allowance <= @log.capacity()

      @act(action, atlas, edit tape)
    }
  }
}

// Most items are deep inside bytes that were granted, and don't need their reads worked out.
inline fn Capturer.read_item(edit self, item: ItemRead, index: u64, atlas: Atlas, edit tape: Tape) {
  proved require item.fits(@slots.size) and atlas.overlaps.slots == @slots.size
  proved require @is_in_step_with(tape) and @allowance <= @log.capacity()
  claim @has_recorded_calls(old self, tape, old tape)
  claim never panics

  if @slots[item.base] is some(base)
      and not (base == 0 and item.is_through_pointer)
      and atlas.bounds(item, index) is some(bounds)
      and @cache.find_within(span_at(base, bounds), span_at(base, item.bytes(index)))
        is some(start) {
    (slot, scalar) = item.load else return
    @slots[slot] = from_bytes(tape.bytes[start..], scalar)
  } else {
    @read(atlas.read(item, index), edit tape)
  }
}

inline fn Capturer.act(edit self, action: Action, atlas: Atlas, edit tape: Tape) {
  proved require atlas.overlaps.slots == @slots.size
  proved require action.fits(@slots.size) and @is_in_step_with(tape)
  proved require @has_room_for(tries(:act(action)))
  claim never panics
  claim @logged_at_most(tries(:act(action)), old self)
  claim @has_recorded_calls(old self, tape, old tape)

  match action {
    :register(slot, number, scalar) => {
      bits = Target.register(number)
      if bits is some(saved) { tape.save_register(number, saved) }
      @slots[slot] = bits.map(each => from_word(each, scalar))
    }
    :non_null(slot, pointer) => @slots[slot] = if @is_true(pointer) {
      @slots[pointer]
    } else {
      none
    }
    :unvisited(slot, pointer, chain) => @slots[slot] = @visit(pointer, chain)
    :gated(slot, pointer, gate) => {
      is_open = @slots[gate] is not none and @is_true(pointer)
      @slots[slot] = if is_open { @slots[pointer] } else { none }
    }
    :binary(slot, operator, left, right) => @slots[slot] = @apply(operator, left, right)
    :both(slot, left, right) => @slots[slot] = @slots[if @is_true(left) { right } else { left }]
    :read(read) => @read(read, edit tape)
    :read_block(block) => @read_block(block, edit tape)
    :read_item(item) => @read_item(item, @item_index, atlas, edit tape)
    :lend(run) => @lend(run)
    :lend_pieces(run) => @lend_pieces(run)
    :move_cursor(cursor, node) => @slots[cursor] = @slots[node]
  }
}

inline fn Capturer.is_true(self, slot: NodeId) -> Bool {
  @slots[slot] is some(number) and number != 0
}

// Returns none where the list ends or loops back.
inline fn Capturer.visit(edit self, pointer: NodeId, chain: Chain) -> Number? {
  node = try @slots[pointer]
  if node == 0 or node == @slots[chain.first] { return none }
  if @visited.add((chain, u64.wrap(node))) { node } else { none }
}

// A fault only means that there's nothing to read. The frame finds it again when it's evaluated.
inline fn Capturer.apply(self, operator: Operator, left: NodeId, right: NodeId) -> Number? {
  operator.apply(try @slots[left], try @slots[right]) catch _ { return none }
}

fn Capturer.read(edit self, read: Read, edit tape: Tape) {
  proved require read.fits(@slots.size) and @is_in_step_with(tape)
  proved require @has_room_for(tries(:act(:read(read))))
  claim never panics
  claim @logged_at_most(tries(:act(:read(read))), old self)
  claim @has_recorded_calls(old self, tape, old tape)

  for load in read.loads { @slots[load.slot] = none }
  base = @slots[read.base] else return
  if base == 0 and read.is_through_pointer { return }
  if read.guard is some(guard) and not @is_true(guard) { return }

  span = Span { address: address_at(base, read.offset), size: read.size }
  if read.overlap is some(overlap)
      and overlap.was_asked(@slots)
      and @log.look_up(span) is not :found(some(_)) {
    @read_pieces(read, overlap.value, base, edit tape)
  } else if not @cache.has_all(span) and @fetch(span, edit tape) is some(start) {
    for load in read.loads {
      @slots[load.slot] = from_bytes(tape.bytes[start + load.at..], load.scalar)
    }
  } else {
    @read_parts(read, span, edit tape)
  }
}

// Merging mustn't cost an expression its bytes just because its neighbor's can't be read.
fn Capturer.read_parts(edit self, read: Read, merged: Span, edit tape: Tape) {
  proved require read.fits(@slots.size) and @is_in_step_with(tape)
  proved require @has_room_for(read.parts.size)
  claim never panics
  claim @logged_at_most(read.parts.size, old self)
  claim @has_recorded_calls(old self, tape, old tape)

  split = @cache.split(merged)
  for index, part in read.parts {
    invariant @logged_at_most(index, old self)
    invariant @has_recorded_calls(old self, tape, old tape)

    span = Span { address: address_at(merged.address, part.at), size: part.size }
    if @cache.covers(split, span) { continue }
    if @fetch(span, edit tape) is some(start) { @cache.add_to_split(split, span, start) }
  }

  @load_split(read, merged, split, tape)
}

// Gets a read's bytes without asking again for any that the condition asked for.
fn Capturer.read_pieces(edit self, read: Read, overlap: Overlap, base: Number, edit tape: Tape) {
  proved require read.fits(@slots.size) and overlap.fits(@slots.size)
  proved require @is_in_step_with(tape) and @has_room_for(tries_per_piece * read.pieces.size)
  claim never panics
  claim @logged_at_most(tries_per_piece * read.pieces.size, old self)
  claim @has_recorded_calls(old self, tape, old tape)

  merged = Span { address: address_at(base, read.offset), size: read.size }
  split = @cache.split(merged)
  for index, piece in read.pieces {
    invariant @logged_at_most(tries_per_piece * index, old self)
    invariant @has_recorded_calls(old self, tape, old tape)

    span = Span { address: address_at(merged.address, piece.at), size: piece.size }
    if @cache.covers(split, span) { continue }
    (first, second) = overlap.sources(read, piece, @slots)
    @fetch_any([span_at(base, first), span_at(base, second), span], split, edit tape)
  }

  @load_split(read, merged, split, tape)
}

// Gives the split the first of these that can be had.
fn Capturer.fetch_any(edit self, spans: [Span], split: Split, edit tape: Tape) {
  proved require split < @cache.splits.size
  proved require @is_in_step_with(tape) and @has_room_for(spans.size)
  claim never panics
  claim split < @cache.splits.size
  claim @logged_at_most(spans.size, old self)
  claim @has_recorded_calls(old self, tape, old tape)

  for span in spans {
    invariant @has_recorded_calls(old self, tape, old tape)

    if @fetch(span, edit tape) is some(start) {
      @cache.add_to_split(split, span, start)
      return
    }
  }
}

inline fn Capturer.load_split(edit self, read: Read, merged: Span, split: Split, tape: Tape) {
  proved require split < @cache.splits.size

  for load in read.loads {
    address = address_at(merged.address, load.at)
    @slots[load.slot] = @cache.load(split, address, load.scalar, tape.bytes)
  }
}

fn span_at(base: Number, run: Run) -> Span {
  Span { address: address_at(base, run.offset), size: run.size }
}

fn Capturer.read_block(edit self, block: Block, edit tape: Tape) {
  proved require block.fits(@slots.size) and @is_in_step_with(tape) and @has_room_for(1)
  claim never panics
  claim @logged_at_most(1, old self)
  claim @has_recorded_calls(old self, tape, old tape)

  base = @slots[block.address.base] else return
  length = @slots[block.length] else return
  if length <= 0 { return }

  size = Size(min(length * block.stride, block.size))
  span = Span { address: address_at(base, block.address.offset), size }
  if @cache.find_lent(span) is not none { return }
  if @fetch(span, edit tape) is some(start) { @cache.lend(span, start) }
}

// From now on, any read can use the run's bytes, if they were granted whole.
inline fn Capturer.lend(edit self, run: Run) {
  base = @slots[run.base] else return
  span = span_at(base, run)
  if @cache.find_lent(span) is not none { return }
  if @log.look_up(span) is :found(some(start)) { @cache.lend(span, start) }
}

// From now on, any read can use the pieces that were granted of the run.
inline fn Capturer.lend_pieces(edit self, run: Run) {
  proved require @cache.ends_by(Size.largest())

  base = @slots[run.base] else return
  @cache.lend_pieces(span_at(base, run))
}

// Returns where the span's bytes begin on the tape, or none if they couldn't be had.
inline fn Capturer.fetch(edit self, span: Span, edit tape: Tape) -> Size? {
  claim @logged_at_most(1, old self)
  claim if result is some(start) and (old self).is_in_step_with(old tape) {
    start + span.size <= tape.bytes.size
  }

  claim @has_recorded_calls(old self, tape, old tape)

  if span.end() > 1 << 64 { return none }
  if @cache.find_lent(span) is some(start) { return start }
  vacancy = match @log.look_up(span) {
    :found(start) => return start
    :vacant(position) => position
    :full => panic("a hit added more spans than its log was made for")
  }

  if @usage.reads >= @allowance {
    @usage.is_cut_short = true
    return none
  }

  start = tape.bytes.size
  @usage.reads += 1
  if not tape.save_span(span) {
    @usage.refused += 1
    @log.add(vacancy, span, none)
    return none
  }

  @log.add(vacancy, span, start)
  start
}

// The usage, the log and the tape each account for the calls so far.
spec fn Capturer.has_recorded_calls(self, before: Capturer, tape: Tape, tape_before: Tape) -> Bool {
  @has_counted_each_read(before)
    and @read_only_new_spans(before.log)
    and repeats_none_of(before.log)
    and (@is_in_step_with(tape) or not before.is_in_step_with(tape_before))
    and tape.finished == tape_before.finished
    and tape.pending.adds_answers_to(tape_before.pending)
}

// Each read since `before` was counted, against the same allowance, and nothing was resized.
spec fn Capturer.has_counted_each_read(self, before: Capturer) -> Bool {
  Target.read.calls.size <= before.allowance - before.usage.reads
    and @usage.reads == before.usage.reads + Target.read.calls.size
    and @allowance == before.allowance
    and @slots.size == before.slots.size
    and @log.capacity() == before.log.capacity()
}

// No more of the log's room than this has been used since `before`.
spec fn Capturer.logged_at_most(self, reads: Int, before: Capturer) -> Bool {
  @usage.reads <= before.usage.reads + reads
    and @allowance == before.allowance
    and @log.capacity() == before.log.capacity()
}

// Each span that the log has gained was read once, and no other was read at all.
spec fn Capturer.read_only_new_spans(self, before: ReadLog) -> Bool {
  every span: Span {
    Target.read(span.address, span.size).calls.size + Int(before.has(span)) == Int(@log.has(span))
  }
}

// No span has been read twice, counting those that the log had before. This holds at each read,
// and not only at the end of a call.
spec fn repeats_none_of(before: ReadLog) -> Bool {
  every span: Span {
    Target.read(span.address, span.size).calls.size + Int(before.has(span)) <= 1
  }
}

internal spec fn repeats_no_read() -> Bool {
  every span: Span { Target.read(span.address, span.size).calls.size <= 1 }
}

// It has the plan's slots, and room in its log for every read that a hit can make.
internal spec fn Capturer.fits(self, plan: Plan) -> Bool {
  @slots.size == plan.constants.size
    and min(most_reads(plan.condition_steps(), 0) + most_reads(plan.steps, 0), @allowance)
      <= @log.capacity()
}

// The log can take this many more reads, or else all that the allowance has left.
spec fn Capturer.has_room_for(self, reads: Int) -> Bool {
  @usage.reads + reads <= @log.capacity() or @allowance <= @log.capacity()
}

// The log has an entry for each of this hit's reads, and nothing points past the tape's end.
spec fn Capturer.is_in_step_with(self, tape: Tape) -> Bool {
  @log.size() == @usage.reads and @log.ends_by(tape.bytes.size) and @cache.ends_by(tape.bytes.size)
}

// Each read may be refused, and then have each of its parts tried. A loop may use any allowance.
spec fn most_reads(steps: [Step], from: Int) -> Int {
  if 0 <= from <= steps.size { steps[from..].sum(step => tries(step)) } else { 0 }
}

spec fn tries(step: Step) -> Int {
  match step {
    :act(:read(read)) => 1 + read.parts.size + tries_per_piece * read.pieces.size
    :act(:read_block(_)) => 1
    :jump(:repeat(_, _)) | :act(:read_item(_)) => Size.largest()
    else => 0
  }
}

proof fn later_steps_read_less(steps: [Step], index: Int) {
  require 0 <= index < steps.size
  claim tries(steps[index]) <= most_reads(steps, index)
  claim every next: Int {
    if next > index {
      tries(steps[index]) + most_reads(steps, next) <= most_reads(steps, index)
    }
  }
}

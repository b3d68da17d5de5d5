// Runs a plan while the program is at its instruction. Only a hit reaches the program, which
// waits for it.

import ../snappoint { Target }
import ./expression { NodeId }
import ./fetched { Fetched }
import ./numbers { Number, Operator, address_at, from_bytes, from_word }
import ./plan { Plan, Read }
import ./tape { Saved, Span, Tape, Usage }

// The working memory of a plan's hits. A slot is none if its value couldn't be found in this hit.
internal type Capturer {
  internal readonly allowance: Size,
  slots: List<Number?>,
  fetched: Fetched,
  usage: Usage = Usage {},
}
  claim @usage.reads <= @allowance

internal fn Capturer.new(plan: Plan, allowance: Size) -> Capturer {
  claim result.allowance == allowance

  most_reads = plan.steps.sum(step => if step is :read(read) { 1 + read.parts.size } else { 0 })
  Capturer { allowance, slots: plan.constants, fetched: Fetched(min(most_reads, allowance)) }
}

internal fn Capturer.run(edit self, plan: Plan, edit tape: Tape) {
  claim Target.read.calls.size <= old @allowance and @allowance == old @allowance
  claim tape.finished.size == old tape.finished.size + 1
    and (old tape.finished).is_prefix_of(tape.finished)
  claim tape.finished[old tape.finished.size].0.adds_answers_to(old tape.pending)
  claim tape.finished[old tape.finished.size].1.reads == Target.read.calls.size
  claim tape.pending == Saved {}
  claim repeats_no_read()
  claim terminates

  @usage = Usage {}
  @fetched.start_hit()
  spec empty = @fetched
  for step in plan.steps {
    invariant @usage.reads == Target.read.calls.size and @allowance == old @allowance
    invariant @read_only_new_spans(empty)
    invariant tape.finished == old tape.finished and tape.pending.adds_answers_to(old tape.pending)

    match step {
      :register(slot, number, scalar) => {
        bits = Target.register(number)
        if bits is some(saved) { tape.save_register(number, saved) }
        @slots[slot] = bits.map(each => from_word(each, scalar))
      }
      :non_null(slot, pointer) => @slots[slot] = if @is_true(pointer) {
        @slots[pointer]
      } else {
        none
      }
      :binary(slot, operator, left, right) => @slots[slot] = @apply(operator, left, right)
      :both(slot, left, right) => @slots[slot] = @slots[if @is_true(left) { right } else { left }]
      :read(read) => @read(read, edit tape)
    }
  }

  tape.finish_hit(@usage)
}

fn Capturer.is_true(self, slot: NodeId) -> Bool { @slots[slot] is some(number) and number != 0 }

// A fault only means that there's nothing to read. The frame finds it again when it's evaluated.
fn Capturer.apply(self, operator: Operator, left: NodeId, right: NodeId) -> Number? {
  operator.apply(try @slots[left], try @slots[right]) catch _ { return none }
}

fn Capturer.read(edit self, read: Read, edit tape: Tape) {
  claim @spent(old self)
  claim @read_only_new_spans(old @fetched)
  claim tape.finished == old tape.finished and tape.pending.adds_answers_to(old tape.pending)

  for load in read.loads { @slots[load.slot] = none }
  base = @slots[read.base] else return
  if base == 0 and read.is_through_pointer { return }
  if read.guard is some(guard) and not @is_true(guard) { return }

  address = address_at(base, read.offset)
  if @fetch(Span { address, size: read.size }, edit tape) is some(start) {
    for load in read.loads {
      @slots[load.slot] = from_bytes(tape.bytes[start + load.at..], load.scalar)
    }
  } else {
    @read_parts(read, address, edit tape)
  }
}

// Merging mustn't cost an expression its bytes just because its neighbor's can't be read.
fn Capturer.read_parts(edit self, read: Read, address: u64, edit tape: Tape) {
  claim @spent(old self)
  claim @read_only_new_spans(old @fetched)
  claim tape.finished == old tape.finished and tape.pending.adds_answers_to(old tape.pending)

  for part in read.parts {
    invariant @spent(old self)
    invariant @read_only_new_spans(old @fetched)
    invariant tape.finished == old tape.finished and tape.pending.adds_answers_to(old tape.pending)

    start = @fetch(Span { address: address_at(address, part.at), size: part.size }, edit tape)
      else continue
    for load in read.loads {
      if load.at == part.at and load.scalar.size == part.size {
        @slots[load.slot] = from_bytes(tape.bytes[start..], load.scalar)
      }
    }
  }
}

// Returns where the span's bytes begin on the tape, or none if they couldn't be had.
inline fn Capturer.fetch(edit self, span: Span, edit tape: Tape) -> Size? {
  claim @spent(old self)
  claim @read_only_new_spans(old @fetched)
  claim tape.finished == old tape.finished and tape.pending.adds_answers_to(old tape.pending)

  if i128(span.address) + span.size > 1 << 64 { return none }
  vacancy = match @fetched.look_up(span) {
    :found(start) => return start
    :vacant(position) => position
  }

  if @usage.reads >= @allowance {
    @usage.is_cut_short = true
    return none
  }

  start = tape.bytes.size
  @usage.reads += 1
  if not tape.save_span(span) {
    @usage.refused += 1
    @fetched.add(vacancy, span, none)
    return none
  }

  @fetched.add(vacancy, span, start)
  start
}

// Each read since `before` was counted, against the same allowance.
spec fn Capturer.spent(self, before: Capturer) -> Bool {
  Target.read.calls.size <= before.allowance - before.usage.reads
    and @usage.reads == before.usage.reads + Target.read.calls.size
    and @allowance == before.allowance
}

// Each span that the table has gained was read once, and no other was read at all.
spec fn Capturer.read_only_new_spans(self, before: Fetched) -> Bool {
  every span: Span {
    Target.read(span.address, span.size).calls.size + Int(before.has(span))
      == Int(@fetched.has(span))
  }
}

internal spec fn repeats_no_read() -> Bool {
  every span: Span { Target.read(span.address, span.size).calls.size <= 1 }
}

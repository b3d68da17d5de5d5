// Works out an expression's value from what a hit saved. It has no way to reach the live program.

import ./expression { Address, Expression, Node, NodeId, Pick, Slice, Walk, ZeroEnded }
import ./numbers { Fault, Number, address_at, from_bytes, from_word, number_in }
import ./snapshot { Snapshot }
import ./symbols { Scalar, Symbols, Type, text_byte, word }
import ./values { Member, Missing, Outcome, Value }

type Problem = fault(Fault) | missing(Missing)

// A node's problem is kept, and only matters if the result depends on that node.
type Answer = known(Number) | unknown(Problem)

type Evaluator { symbols: read Symbols, snapshot: read Snapshot, answers: List<Answer> }

internal fn evaluate(symbols: Symbols, snapshot: Snapshot, expression: Expression) -> Outcome {
  claim if Evaluator.result_of failed :missing(_) { result is :unavailable(_) }

  var evaluator = Evaluator { symbols, snapshot, answers: [] }
  for node in expression.nodes {
    answer = Answer.known(evaluator.work_out(node)) catch problem { :unknown(problem) }
    evaluator.answers.push(answer)
  }

  Outcome.value(evaluator.result_of(expression)) catch problem {
    match problem {
      :fault(fault) => :fault(fault)
      :missing(missing) => :unavailable(missing)
    }
  }
}

fn Evaluator.work_out(self, node: Node) -> Number fails Problem {
  claim if lacked_something() { fails :missing(_) }

  match node {
    :constant(number) => number
    :register(number, scalar) => {
      from_word(@snapshot.register(number) else fail :missing(:register(number)), scalar)
    }
    :load(address, scalar, _) => @load(@resolve(address), scalar)
    :non_null(pointer) => non_null(@number(pointer))
    :binary(operator, left, right) => {
      (a, b) = (@number(left), @number(right))
      operator.apply(a, b) catch fault { fail :fault(fault) }
    }
    :both(left, right) => if @number(left) == 0 { 0 } else { @number(right) }
    :unvisited(_, _) | :gated(_, _) | :cursor(_, _) => panic("only a graph has these")
  }
}

fn Evaluator.result_of(self, expression: Expression) -> Value fails Problem {
  claim if lacked_something() { fails :missing(_) }

  match expression.result {
    :walk(walk) => @walk(walk)
    :slice(slice) => @slice(slice)
    :zero_ended(text) => @zero_ended(text)
    :single(operand) => match operand.source {
      :node(node) => scalar_value(@number(node), operand.type)
      :place(address) => @value_at(@resolve(address), operand.type)
    }
  }
}

// The last item's link isn't needed, so it's only followed when another item is wanted.
fn Evaluator.walk(self, walk: Walk) -> Value fails Problem {
  claim if lacked_something() { fails :missing(_) }

  var node: Number = @resolve(walk.head), items = List<Value>(), seen = Set<u64>()
  for index in 0..walk.count {
    if index > 0 { node = @load(address_at(node, walk.link), word) }
    if node == 0 and (index > 0 or walk.may_be_null) { break }
    if seen.has(u64(node)) { return :circular(items) }
    seen.add(u64(node))
    items.push(@pick(node, walk.pick))
  }

  :items(items)
}

fn Evaluator.pick(self, item: Number, pick: Pick) -> Value fails Problem {
  claim if lacked_something() { fails :missing(_) }

  var base = item
  for hop in pick.hops { base = non_null(@load(address_at(base, hop), word)) }
  @value_at(address_at(base, pick.offset), pick.type)
}

fn Evaluator.slice(self, slice: Slice) -> Value fails Problem {
  claim if lacked_something() { fails :missing(_) }

  start = @resolve(slice.items.start)
  length = u64(@number(slice.length))
  count = min(length, slice.limit)
  if count > 0 and slice.items.may_be_null { _ = non_null(start) }

  if slice.form is :text {
    var bytes = List<u8>()
    for index in 0..count { bytes.push(u8(@load(start +% index, text_byte))) }
    return :text(bytes, length - count)
  }

  stride = u64(@symbols.size_of(slice.items.type))
  pick = slice.pick else Pick { type: slice.items.type }
  var items = List<Value>()
  for index in 0..count { items.push(@pick(start +% index *% stride, pick)) }
  if slice.form is :first { :items(items) } else { :slice(items, length - count) }
}

fn Evaluator.zero_ended(self, text: ZeroEnded) -> Value fails Problem {
  claim if lacked_something() { fails :missing(_) }

  start = @resolve(text.bytes.start)
  if text.limit > 0 and text.bytes.may_be_null { _ = non_null(start) }

  var bytes = List<u8>()
  for index in 0..text.limit {
    byte = u8(@load(start +% index, text_byte))
    if byte == 0 { return :text(bytes, 0) }
    bytes.push(byte)
  }

  if text.is_limit_the_end { :text(bytes, 0) } else { :unfinished_text(bytes) }
}

// allow(may-not-terminate): a record only holds those that were declared before it.
fn Evaluator.value_at(self, address: u64, type: Type) -> Value fails Problem {
  claim if lacked_something() { fails :missing(_) }

  if type.scalar() is some(scalar) { return scalar_value(@load(address, scalar), type) }

  match type {
    :record(name) if @symbols.record(name).fields.is_empty() => {
      _ = @snapshot.bytes_at(address, @symbols.size_of(type)) else fail :missing(:memory(address))
      :record([])
    }
    :record(name) => :record(@symbols.record(name).fields.map(field => {
      Member { name: field.name, value: @value_at(address_at(address, field.offset), field.type) }
    }))
    :array(item, length) => {
      // The list grows as items are found, since a long array may not have been captured at all.
      stride = @symbols.size_of(item)
      var items = List<Value>()
      for index in 0..length { items.push(@value_at(address +% u64(index) * stride, item)) }
      :items(items)
    }
    else => panic("every other type is a scalar")
  }
}

fn Evaluator.number(self, node: NodeId) -> Number fails Problem {
  match @answers[node] {
    :known(number) => number
    :unknown(problem) => fail problem
  }
}

fn Evaluator.resolve(self, address: Address) -> u64 fails Problem {
  address_at(@number(address.base), address.offset)
}

fn Evaluator.load(self, address: u64, scalar: Scalar) -> Number fails Problem {
  claim match @snapshot.bytes_at(address, scalar.size) {
    some(bytes) => succeeds and result == number_in(bytes, scalar.is_signed)
    none => fails :missing(:memory(at)) and at == address
  }

  from_bytes(@snapshot.bytes_at(address, scalar.size) else fail :missing(:memory(address)), scalar)
}

fn non_null(pointer: Number) -> Number fails Problem {
  if pointer == 0 { fail :fault(:null_pointer) }
  pointer
}

fn scalar_value(number: Number, type: Type) -> Value {
  match type {
    :bool => :bool(number != 0)
    :pointer(_) => :pointer(u64(number))
    else => :number(number)
  }
}

// It asked for bytes or a register that weren't saved, or for a node that's unknown for that
// reason.
spec fn lacked_something() -> Bool {
  Snapshot.bytes_at returned none
    or Snapshot.register returned none
    or Evaluator.number failed :missing(_)
}

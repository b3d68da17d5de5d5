// Parses an expression and checks its types, in one pass.

import scan

import ./expression { Address, Expression, Node, NodeId, Operand }
import ./numbers { Number, Operator }
import ./symbols { Instruction, Scalar, Symbols, Type, Variable }

pub type BadExpression = scan.ParseError

// This protects the stack. It counts brackets and prefix operators, and not the length of a chain.
const max_nesting = 100

const word_bytes = ascii_set_where(c => c is 'a'..='z' | 'A'..='Z' | '0'..='9' | '_')

type Compiler {
  symbols: read Symbols,
  instruction: Instruction,
  input: scan.Scanner,
  nodes: List<Node>,
}

internal fn compile(symbols: Symbols, instruction: Instruction, text: Str) -> Expression
    fails BadExpression {
  var compiler = Compiler { symbols, instruction, input: scan.new(text), nodes: [] }
  result = compiler.parse_prefixed(0)
  compiler.input.expect_end()
  Expression { nodes: take compiler.nodes, result }
}

fn Compiler.parse_prefixed(edit self, depth: Int) -> Operand {
  start = @token_start()
  if depth > max_nesting { fail @input.error("nested more than {max_nesting} deep") }

  if @input.eat("*") { return @dereference(@parse_prefixed(depth + 1), start) }
  if @input.eat("&") { return @address_of(@parse_prefixed(depth + 1), start) }

  var operand = @parse_primary(depth)
  loop {
    at = @token_start()
    if @eat_selector() {
      if operand.type is :pointer(_) { operand = @dereference(operand, at) }
      (offset, type) = @parse_field(operand.type)
      operand = Operand { type, source: :place(place_of(operand).plus(offset)) }
    } else if @input.eat("[") {
      operand = @item(operand, @number(@parse_prefixed(depth + 1), at), at)
      @input.expect_token("]")
    } else {
      return operand
    }
  }
}

fn Compiler.parse_primary(edit self, depth: Int) -> Operand {
  if @input.eat_token("(") {
    inner = @parse_prefixed(depth + 1)
    @input.expect_token(")")
    return inner
  }

  if @input.peek_byte() is some('0'..='9') { return @constant(:i64, @parse_literal()) }

  start = @token_start()
  name = @input.eat_word(word_bytes)
  if @symbols.variable(name, @instruction) is some(variable) { return @locate(variable) }

  match name {
    "null" => @constant(:pointer(:u8), 0)
    "false" => @constant(:bool, 0)
    "true" => @constant(:bool, 1)
    "" => fail @input.error("expected a value")
    else => fail @input.error_at(start, "there's no variable {name} at instruction {@instruction}")
  }
}

fn Compiler.parse_literal(edit self) -> u64 {
  start = @token_start()
  word = @input.eat_word(word_bytes)
  number = if word.strip_prefix("0x") is some(hex) {
    hex.bytes.parse_digits_u64(16)
  } else {
    word.to_u64()
  }

  number else fail @input.error_at(start, "expected a whole number that fits in a u64")
}

// Either spelling goes through a pointer, if there is one.
fn Compiler.eat_selector(edit self) -> Bool { @input.eat_token(".") or @input.eat_token("->") }

// Returns the field's offset and type.
fn Compiler.parse_field(edit self, owner: Type) -> (u32, Type) {
  start = @token_start()
  name = @input.eat_word(word_bytes)
  if name.is_empty() { fail @input.error("expected a field") }

  :record(record) = owner else fail @input.error_at(start, "only a record has fields")
  field = @symbols.record(record).field(name)
    else fail @input.error_at(start, "{record} has no field {name}")
  (field.offset, field.type)
}

fn Compiler.token_start(edit self) -> Size {
  _ = @input.skip_to_token()
  @input.offset()
}

fn Compiler.locate(edit self, variable: Variable) -> Operand {
  type = variable.type
  match variable.location {
    :address(address) => {
      Operand {
        type,
        source: :place(Address { base: @add(:constant(0)), offset: Int.wrap(address) }),
      }
    }
    :relative(register, offset) => {
      base = @add(:register(register, Scalar { size: 8, is_signed: false }))
      Operand { type, source: :place(Address { base, offset }) }
    }
    :register(register) => {
      scalar = type.scalar() else panic("Symbols.new allows only a scalar in a register")
      Operand { type, source: :node(@add(:register(register, scalar))) }
    }
  }
}

fn Compiler.dereference(edit self, pointer: Operand, at: Size) -> Operand {
  :pointer(type) = pointer.type else fail @input.error_at(at, "expected a pointer")
  Operand { type, source: :place(Address { base: @add(:non_null(@load(pointer, at))) }) }
}

fn Compiler.address_of(edit self, operand: Operand, at: Size) -> Operand {
  :place(address) = operand.source else fail @input.error_at(at, "this value isn't in memory")
  pointer = @binary(:advance, address.base, @add(:constant(address.offset)))
  Operand { type: :pointer(operand.type), source: :node(pointer) }
}

fn Compiler.item(edit self, items: Operand, index: NodeId, at: Size) -> Operand {
  (type, start, checked) = match items.type {
    :array(item, length) =>
      (item, place_of(items), @binary(:within, index, @add(:constant(length))))
    :pointer(item) => (item, place_of(@dereference(items, at)), index)
    else => fail @input.error_at(at, "only an array or a pointer can be indexed")
  }

  distance = @binary(:scale, checked, @add(:constant(@symbols.size_of(type))))
  address = if @nodes[distance] is :constant(bytes) {
    start.plus(Int.wrap(bytes))
  } else {
    Address { base: @binary(:advance, start.base, distance), offset: start.offset }
  }

  Operand { type, source: :place(address) }
}

fn place_of(operand: Operand) -> Address {
  :place(address) = operand.source else panic("records, arrays and what's pointed to are in memory")
  address
}

fn Compiler.number(edit self, operand: Operand, at: Size) -> NodeId {
  if operand.type is :bool | :pointer(_) | :array(_, _) | :record(_) {
    fail @input.error_at(at, "expected an integer")
  }

  @load(operand, at)
}

fn Compiler.load(edit self, operand: Operand, at: Size) -> NodeId {
  scalar =
    operand.type.scalar() else fail @input.error_at(at, "expected an integer, a bool or a pointer")
  match operand.source {
    :node(node) => node
    :place(address) => @add(:load(address, scalar))
  }
}

fn Compiler.constant(edit self, take type: Type, number: Number) -> Operand {
  Operand { type, source: :node(@add(:constant(number))) }
}

// Works out the answer now if it can. A fault is left until it's known whether the node is needed.
fn Compiler.binary(edit self, operator: Operator, left: NodeId, right: NodeId) -> NodeId {
  node = Node.binary(operator, left, right)
  (:constant(a), :constant(b)) = (@nodes[left], @nodes[right]) else return @add(node)
  @add(:constant(operator.apply(a, b) catch _ { return @add(node) }))
}

fn Compiler.add(edit self, node: Node) -> NodeId {
  @nodes.push(node)
  @nodes.size - 1
}

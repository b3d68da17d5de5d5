// Parses an expression and checks its types, in one pass.

import scan

import ./expression {
  Address, Condition, Expression, Form, Guard, Items, Node, NodeId, Operand, Pick, Result, Slice,
  Source, Walk, ZeroEnded,
}
import ./numbers { Number, Operator }
import ./symbols { Instruction, Symbols, Type, Variable, max_scalars_per_byte, word }

// `offset` is the byte of the expression at which the mistake was found.
pub data BadExpression { expression: Text, offset: Size, message: Text }

BadExpression is Shown {
  fn text(self) -> Text { "{@message}, at byte {@offset} of `{@expression}`" }
}

// This protects the stack. It counts brackets and prefix operators, and not the length of a chain.
const max_nesting = 100

const word_bytes = ascii_set_where(c => c is 'a'..='z' | 'A'..='Z' | '0'..='9' | '_')

// A higher level binds more tightly. A sign comes before any other that it begins with.
table Infix        | sign: Str | level: Int | operator: Operator {
  equal            | "=="      | 1          | :equal
  not_equal        | "!="      | 1          | :not_equal
  less_or_equal    | "<="      | 1          | :less_or_equal
  greater_or_equal | ">="      | 1          | :greater_or_equal
  less             | "<"       | 1          | :less
  greater          | ">"       | 1          | :greater
  bit_or           | "|"       | 2          | :bit_or
  bit_and          | "&"       | 3          | :bit_and
  add              | "+"       | 4          | :add
  subtract         | "-"       | 4          | :subtract
  multiply         | "*"       | 5          | :multiply
  divide           | "/"       | 5          | :divide
  remainder        | "%"       | 5          | :remainder
}

type Compiler {
  symbols: read Symbols,
  instruction: Instruction,
  input: scan.Scanner,
  nodes: List<Node>,
  guard: Guard = none,
  // Where each pointer from `&` leads, so that loads through it are shared with that place's.
  places: Map<Source, Address> = Map(),
}

internal fn compile(symbols: Symbols, instruction: Instruction, text: Str) -> Expression
    fails BadExpression {
  var compiler = Compiler { symbols, instruction, input: scan.new(text), nodes: [] }
  result = compiler.parse_all() catch error {
    reason = match error {
      scan.ParseError(reason) => reason
      TooDeep(_) => compiler.input.error("nested {max_nesting} deep")
    }

    fail BadExpression { expression: text, offset: reason.offset, message: reason.message }
  }

  Expression { nodes: take compiler.nodes, result }
}

internal fn compile_condition(symbols: Symbols, instruction: Instruction, text: Str) -> Condition
    fails BadExpression {
  expression = compile(symbols, instruction, text)
  if expression.result is :single(operand) and operand.type.scalar() is some(scalar) {
    nodes = expression.nodes
    return match operand.source {
      :node(value) => Condition { nodes, value }
      :place(address) => Condition {
        nodes: nodes + [Node.load(address, scalar, none)],
        value: nodes.size,
      }
    }
  }

  message = "a condition has to be an integer, a bool or a pointer"
  fail BadExpression { expression: text, offset: 0, message }
}

fn Compiler.parse_all(edit self) -> Result {
  result: Result = if @eat_form("first") {
    @parse_first()
  } else if @eat_form("slice") {
    @parse_slice()
  } else if @eat_form("text") {
    @parse_text()
  } else {
    :single(@parse_or())
  }

  @input.expect_end()
  if result.type_given() is some(type) and @symbols.is_too_dense(type) {
    most = max_scalars_per_byte.with_commas()
    fail @input.error_at(0, "the value has over {most} integers, bools and pointers for each byte")
  }

  result
}

// A variable can have a form's name too.
fn Compiler.eat_form(edit self, name: Str) -> Bool {
  var ahead = copy @input
  if not (ahead.eat_keyword(name, word_bytes) and ahead.eat_token("(")) { return false }
  @input = ahead
  true
}

fn Compiler.parse_first(edit self) -> Result {
  start = @token_start()
  list = @parse_or()
  @input.expect_token(",")
  count = @parse_literal()
  @input.expect_token(")")

  match list.type {
    :array(item, length) => {
      limit = min(count, length)
      pick = @parse_pick(item)
        else return :single(Operand { type: :array(item, u32(limit)), source: list.source })
      items = Items { start: place_of(list), may_be_null: false, type: item }
      :slice(Slice { form: :first, items, length: @add(:constant(length)), limit, pick })
    }
    :record(_) => :walk(@parse_walk(@address_of(list, start), count, start))
    else => :walk(@parse_walk(list, count, start))
  }
}

fn Compiler.parse_walk(edit self, head: Operand, count: u64, at: Size) -> Walk {
  :pointer(:record(name)) = head.type else fail @input.error_at(at, "expected a list or an array")
  record = @symbols.record(name)
  link_name = record.link else fail @input.error_at(at, "{name} has no link to a next node")
  link = record.field(link_name)?.offset else panic("Symbols.new checked the link")

  (first, may_be_null) = @target_of(head, at)
  pick = @parse_pick(:record(name)) else Pick { type: :record(name) }
  Walk { head: first, may_be_null, count, link, pick }
}

// Parses the fields, if any, that are to be picked from each item.
fn Compiler.parse_pick(edit self, item: Type) -> Pick? {
  if not (@is_next(".") or @is_next("->")) { return none }

  var pick = Pick { type: item }
  while @eat_selector() {
    if pick.type is :pointer(target) {
      pick.hops.push(pick.offset)
      pick.offset = 0
      pick.type = target
    }

    (offset, type) = @parse_field(pick.type)
    pick.offset += offset
    pick.type = type
  }

  pick
}

fn Compiler.parse_slice(edit self) -> Result {
  (items, room) = @parse_items()
  :slice(@parse_counted(items, room, :slice))
}

fn Compiler.parse_text(edit self) -> Result {
  start = @token_start()
  (items, room) = @parse_items()
  if items.type is not (:u8 | :i8) {
    fail @input.error_at(start, "expected items that are u8 or i8")
  }

  if not @is_at_last_word() { return :slice(@parse_counted(items, room, :text)) }

  limit = @parse_literal()
  @input.expect_token(")")
  :zero_ended(ZeroEnded {
    bytes: items,
    limit: min(limit, room else limit),
    is_limit_the_end: room is some(length) and length <= limit,
  })
}

// Whether just one word is left before a closing bracket.
fn Compiler.is_at_last_word(self) -> Bool {
  var ahead = copy @input
  _ = ahead.skip_to_token()
  _ = ahead.eat_word(word_bytes)
  ahead.eat_token(")")
}

// Parses the rest of a slice or a counted text, from its length on.
fn Compiler.parse_counted(edit self, take items: Items, room: u64?, form: Form) -> Slice {
  length_start = @token_start()
  length = @number(@parse_or(), length_start)
  @input.expect_token(",")
  limit_start = @token_start()
  most = room else u64.max_value()
  var limit = min(@parse_literal(), most)
  @input.expect_token(")")

  pick = if form is :slice { @parse_pick(items.type) } else { none }
  if @nodes[length] is :constant(known) and known < limit { limit = u64(max(known, 0)) }
  if pick is none and i128(limit) * @symbols.size_of(items.type) > u32.max_value() {
    fail @input.error_at(limit_start, "the items could take 4 GiB or more")
  }

  Slice { form, items, length: @binary(:at_most, length, @add(:constant(most))), limit, pick }
}

// Parses a pointer or an array, and the comma after it. Also returns an array's length.
fn Compiler.parse_items(edit self) -> (Items, u64?) {
  at = @token_start()
  operand = @parse_or()
  @input.expect_token(",")

  match operand.type {
    :array(type, length) => (Items { start: place_of(operand), may_be_null: false, type }, length)
    :pointer(type) => {
      (start, may_be_null) = @target_of(operand, at)
      (Items { start, may_be_null, type }, none)
    }
    else => fail @input.error_at(at, "expected a pointer or an array")
  }
}

// Returns where a pointer leads, without testing it, and whether it may be null.
fn Compiler.target_of(edit self, pointer: Operand, at: Size) -> (Address, Bool) {
  if @places.get(pointer.source) is some(place) { return (place, false) }
  (Address { base: @load(pointer, at) }, true)
}

// `a || b` is compiled as `!(!a && !b)`.
fn Compiler.parse_or(edit self) -> Operand {
  start = @token_start()
  first = @parse_and()
  if not @is_next("||") { return first }

  outer_guard = @guard
  var latest = @is_zero(@load(first, start)), none_so_far = latest
  while @input.eat_token("||") {
    at = @token_start()
    @narrow_guard(latest)
    latest = @is_zero(@load(@parse_and(), at))
    none_so_far = @add(:both(none_so_far, latest))
  }

  @guard = outer_guard
  Operand { type: :bool, source: :node(@is_zero(none_so_far)) }
}

fn Compiler.parse_and(edit self) -> Operand {
  start = @token_start()
  first = @parse_infix(1)
  if not @is_next("&&") { return first }

  outer_guard = @guard
  var latest = @is_nonzero(@load(first, start)), all_so_far = latest
  while @input.eat_token("&&") {
    at = @token_start()
    @narrow_guard(latest)
    latest = @is_nonzero(@load(@parse_infix(1), at))
    all_so_far = @add(:both(all_so_far, latest))
  }

  @guard = outer_guard
  Operand { type: :bool, source: :node(all_so_far) }
}

fn Compiler.narrow_guard(edit self, condition: NodeId) {
  @guard = if @guard is some(outer) { @add(:both(outer, condition)) } else { condition }
}

// allow(may-not-terminate): it only calls itself with a higher level, and there are five.
fn Compiler.parse_infix(edit self, lowest_level: Int) -> Operand {
  var left = @parse_prefixed()
  while @next_infix() is some(infix) and infix.level >= lowest_level {
    at = @token_start()
    @input.expect_token(infix.sign)
    left = @combine(infix, left, @parse_infix(infix.level + 1), at)
  }

  left
}

fn Compiler.next_infix(self) -> Infix? {
  if @is_next("&&") or @is_next("||") { return none }
  Infix.all.first_where(infix => @is_next(infix.sign))
}

fn Compiler.is_next(self, sign: Str) -> Bool {
  var ahead = copy @input
  ahead.eat_token(sign)
}

fn Compiler.parse_prefixed(edit self) -> Operand {
  max_depth max_nesting

  start = @token_start()
  if @input.eat("*") { return @dereference(@parse_prefixed(), start) }
  if @input.eat("&") { return @address_of(@parse_prefixed(), start) }
  if @input.eat("!") {
    return Operand { type: :bool, source: :node(@is_zero(@load(@parse_prefixed(), start))) }
  }

  if @input.eat("-") {
    return @combine(:subtract, @constant(:i64, 0), @parse_prefixed(), start)
  }

  var operand = @parse_primary()
  loop {
    at = @token_start()
    if @eat_selector() {
      if operand.type is :pointer(_) { operand = @dereference(operand, at) }
      (offset, type) = @parse_field(operand.type)
      operand = Operand { type, source: :place(place_of(operand).plus(offset)) }
    } else if @input.eat("[") {
      operand = @item(operand, @number(@parse_or(), at), at)
      @input.expect_token("]")
    } else {
      return operand
    }
  }
}

fn Compiler.parse_primary(edit self) -> Operand {
  if @input.eat_token("(") {
    inner = @parse_or()
    @input.expect_token(")")
    return inner
  }

  if @input.peek_byte() is some('0'..='9') { return @constant(:i64, @parse_literal()) }

  start = @token_start()
  name = @input.eat_word(word_bytes)
  if name.is_empty() { fail @input.error("expected a value") }
  if @symbols.variable(name, @instruction) is some(variable) { return @locate(variable) }

  match name {
    "null" => @constant(:pointer(:u8), 0)
    "false" => @constant(:bool, 0)
    "true" => @constant(:bool, 1)
    "first" | "slice" | "text" if @is_next("(") => {
      fail @input.error_at(start, "{name} has to begin the expression")
    }
    else => fail @input.error_at(start, "there's no variable {name} at instruction {@instruction}")
  }
}

fn Compiler.parse_literal(edit self) -> u64 {
  start = @token_start()
  digits = @input.eat_word(word_bytes)

  // C would take it for octal.
  if digits.size > 1 and digits[0] == '0' and digits.bytes.all(byte => byte.is_digit()) {
    fail @input.error_at(start, "a decimal number can't have a leading zero")
  }

  number = if digits.strip_prefix("0x") is some(hex) {
    hex.bytes.parse_digits_u64(16)
  } else {
    digits.to_u64()
  }

  number else fail @input.error_at(start, "expected a whole number that fits in a u64")
}

// Either spelling goes through a pointer, if there is one.
fn Compiler.eat_selector(edit self) -> Bool { @input.eat_token(".") or @input.eat_token("->") }

// Returns the field's offset and type.
fn Compiler.parse_field(edit self, owner: Type) -> (u32, Type) {
  start = @token_start()
  name = @input.eat_word(word_bytes)
  if name.is_empty() { fail @input.error("expected a field") }

  :record(record) = owner else fail @input.error_at(start, "only a record has fields")
  field = @symbols.record(record).field(name)
    else fail @input.error_at(start, "{record} has no field {name}")
  (field.offset, field.type)
}

fn Compiler.token_start(edit self) -> Size {
  _ = @input.skip_to_token()
  @input.offset()
}

fn Compiler.locate(edit self, variable: Variable) -> Operand {
  type = variable.type
  match variable.location {
    :address(address) => {
      Operand {
        type,
        source: :place(Address { base: @add(:constant(0)), offset: Int.wrap(address) }),
      }
    }
    :relative(register, offset) => {
      base = @add(:register(register, word))
      Operand { type, source: :place(Address { base, offset }) }
    }
    :register(register) => {
      scalar = type.scalar() else panic("Symbols.new allows only a scalar in a register")
      Operand { type, source: :node(@add(:register(register, scalar))) }
    }
  }
}

fn Compiler.dereference(edit self, take pointer: Operand, at: Size) -> Operand {
  :pointer(type) = pointer.type else fail @input.error_at(at, "expected a pointer")
  if @places.get(pointer.source) is some(place) { return Operand { type, source: :place(place) } }
  Operand { type, source: :place(Address { base: @add(:non_null(@load(pointer, at))) }) }
}

fn Compiler.address_of(edit self, operand: Operand, at: Size) -> Operand {
  :place(address) = operand.source else fail @input.error_at(at, "this value isn't in memory")
  pointer = @binary(:advance, address.base, @add(:constant(address.offset)))
  @places[:node(pointer)] = address
  Operand { type: :pointer(operand.type), source: :node(pointer) }
}

fn Compiler.item(edit self, take items: Operand, index: NodeId, at: Size) -> Operand {
  (type, start, checked) = match items.type {
    :array(item, length) =>
      (item, place_of(items), @binary(:within, index, @add(:constant(length))))
    :pointer(item) => (item, place_of(@dereference(items, at)), index)
    else => fail @input.error_at(at, "only an array or a pointer can be indexed")
  }

  distance = @binary(:scale, checked, @add(:constant(@symbols.size_of(type))))
  address = if @nodes[distance] is :constant(bytes) {
    start.plus(Int.wrap(bytes))
  } else {
    Address { base: @binary(:advance, start.base, distance), offset: start.offset }
  }

  Operand { type, source: :place(address) }
}

fn Compiler.combine(edit self, infix: Infix, left: Operand, right: Operand, at: Size) -> Operand {
  is_equality = infix is :equal | :not_equal
  (a, b) = match (left.type, right.type) {
    (:pointer(_), :pointer(_)) if is_equality => (@load(left, at), @load(right, at))
    (:bool, :bool) if is_equality => (@is_nonzero(@load(left, at)), @is_nonzero(@load(right, at)))
    else => (@number(left, at), @number(right, at))
  }

  // Every integer's value is a Number, so :i64 here only says that this is an integer.
  type: Type = if infix.level == Infix.equal.level { :bool } else { :i64 }
  Operand { type, source: :node(@binary(infix.operator, a, b)) }
}

fn Compiler.is_zero(edit self, node: NodeId) -> NodeId { @binary(:equal, node, @add(:constant(0))) }

fn Compiler.is_nonzero(edit self, node: NodeId) -> NodeId {
  @binary(:not_equal, node, @add(:constant(0)))
}

fn place_of(operand: Operand) -> Address {
  :place(address) = operand.source else panic("records, arrays and what's pointed to are in memory")
  address
}

fn Compiler.number(edit self, operand: Operand, at: Size) -> NodeId {
  if operand.type is :bool | :pointer(_) | :array(_, _) | :record(_) {
    fail @input.error_at(at, "expected an integer")
  }

  @load(operand, at)
}

fn Compiler.load(edit self, operand: Operand, at: Size) -> NodeId {
  scalar =
    operand.type.scalar() else fail @input.error_at(at, "expected an integer, a bool or a pointer")
  match operand.source {
    :node(node) => node
    :place(address) => @add(:load(address, scalar, @guard))
  }
}

fn Compiler.constant(edit self, take type: Type, number: Number) -> Operand {
  Operand { type, source: :node(@add(:constant(number))) }
}

// Works out the answer now if it can. A fault is left until it's known whether the node is needed.
fn Compiler.binary(edit self, operator: Operator, left: NodeId, right: NodeId) -> NodeId {
  node = Node.binary(operator, left, right)
  (:constant(a), :constant(b)) = (@nodes[left], @nodes[right]) else return @add(node)
  @add(:constant(operator.apply(a, b) catch _ { return @add(node) }))
}

fn Compiler.add(edit self, node: Node) -> NodeId {
  @nodes.push(node)
  @nodes.size - 1
}

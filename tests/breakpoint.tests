// The plain version: what a debugger would see if it held the program at a breakpoint. It makes up
// random expressions, and works each out straight from memory, with none of the package's code.

import random
import snappoint { Fault, Member, Missing, Outcome, Type, Value }

import ./programs { World, node_count }

const node_type = Type.record("Node")
const node_pointer = Type.pointer(node_type)

pub type Trouble = fault(Fault) | unreadable(Missing)

// README.md's operators, from the loosest to the tightest.
type Binding = either | both | comparison | bit_or | bit_and | sum | product | prefix

pub data Need { address: u64, size: Int }

// An expression, with its value or else the first trouble that it met. `needs` has each load that
// it makes. It carries on past trouble wherever it can, as a hit does.
//
// A place is a Term that hasn't been loaded yet. Its value is its address, and a `type` is there.
pub data Term {
  text: Text,
  // That of the text's loosest operator outside brackets.
  binding: Binding = :prefix,
  value: Value = :number(0),
  type: Type = node_type,
  trouble: Trouble? = none,
  needs: List<Need> = [],
  // Whether it has a record or an array that can only be read a field or an item at a time.
  is_piecemeal: Bool = false,
  // Whether it's the address of a place, and so leads there even if it's 0.
  is_of_place: Bool = false,
}

pub fn Term.outcome(self) -> Outcome {
  match @trouble {
    none => :value(@value)
    some(:fault(fault)) => :fault(fault)
    some(:unreadable(missing)) => :unavailable(missing)
  }
}

fn Term.number(self) -> i128 {
  match @value {
    :number(number) => number
    :pointer(address) => address
    :bool(truth) => Int(truth)
    else => panic("not a scalar")
  }
}

fn Term.named(take self, text: Str) -> Term { Term { ..self, text } }

// Its text, with brackets only if it binds more loosely than this.
fn Term.within(self, level: Int) -> Text {
  if Int(@binding) < level { "({@text})" } else { @text }
}

// Operators that bind alike are grouped from the left.
fn Term.named_infix(take self, sign: Str, binding: Binding, right: Term) -> Term {
  text = "{@within(Int(binding))} {sign} {right.within(Int(binding) + 1)}"
  Term { ..self, text, binding }
}

fn Term.prefixed(self, sign: Str) -> Text { "{sign}{@within(Int(Binding.prefix))}" }

fn Term.giving(take self, take value: Value) -> Term { Term { ..self, value } }

fn Term.failing(take self, trouble: Trouble) -> Term {
  Term { ..self, trouble: @trouble else trouble }
}

fn Term.along_with(take self, other: Term) -> Term {
  Term {
    ..self,
    trouble: @trouble else other.trouble,
    needs: @needs + other.needs,
    is_piecemeal: @is_piecemeal or other.is_piecemeal,
  }
}

fn Term.is_null(self) -> Bool { @number() == 0 and not @is_of_place }

// The place that a pointer leads to.
fn Term.target(take self) -> Term {
  is_null = @is_null()
  place = Term { ..self, text: "(*{@text})", type: node_type, is_of_place: false }
  if is_null { place.failing(:fault(:null_pointer)) } else { place }
}

fn Term.moved(take self, bytes: i128) -> Term { @giving(:pointer(u64.wrap(@number() + bytes))) }

// A program that's held at a breakpoint.
type Debugger { world: read World }

// The choices depend only on `seed`, so it gives the same texts in every world.
pub fn terms(world: World, seed: u32, count: Int) -> List<Term> {
  debugger = Debugger { world }
  var rng = random.new(seed)
  List.filled_by(count, _ => debugger.any_watch(edit rng))
}

// A point's condition. Like those of `terms`, its text depends only on `seed`.
pub fn condition(world: World, seed: u32) -> Term {
  var rng = random.new(u64(seed) + (2 << 32))
  depth = rng.below(3)
  Debugger { world }.any_condition(edit rng, depth)
}

// A condition that meets trouble counts as true.
pub fn Term.is_false(self) -> Bool { @trouble is none and @number() == 0 }

fn Debugger.load(self, place: Term) -> Term {
  if place.trouble is not none { return place }

  (address, size) = (u64(place.number()), @world.layout.size_of(place.type))
  var term = copy place
  if size > 0 { term.needs.push(Need { address, size }) }
  term.value = @value_at(address, place.type) catch missing {
    return term.failing(:unreadable(missing))
  }

  if size > 0 and @world.bytes_at(address, size) is none { term.is_piecemeal = true }
  term
}

fn Debugger.value_at(self, address: u64, type: Type) -> Value fails Missing {
  layout = @world.layout
  match type {
    :record(name) => :record(layout.records[name].fields.map(field => {
      Member { name: field.name, value: @value_at(address +% u64(field.offset), field.type) }
    }))
    :array(item, length) => :items(List.filled_by(length, index => {
      @value_at(address +% u64(index * layout.size_of(item)), item)
    }))
    else => decode(@world.bytes_at(address, layout.size_of(type)) else fail :memory(address), type)
  }
}

fn decode(bytes: [u8], type: Type) -> Value {
  match type {
    :bool => :bool(bytes[0] != 0)
    :u8 => :number(bytes[0])
    :u16 => :number(bytes.load_le16(0))
    :u32 => :number(bytes.load_le32(0))
    :u64 => :number(bytes.load_le64(0))
    :i8 => :number(i8.wrap(bytes[0]))
    :i16 => :number(i16.wrap(bytes.load_le16(0)))
    :i32 => :number(i32.wrap(bytes.load_le32(0)))
    :i64 => :number(Int.wrap(bytes.load_le64(0)))
    :pointer(_) => :pointer(bytes.load_le64(0))
    else => panic("not a scalar")
  }
}

fn Debugger.register(self, number: u8, type: Type) -> Term {
  term = Term { text: programs.register_names[number] }
  bits = @world.registers[number] else return term.failing(:unreadable(:register(number)))
  term.giving(decode(bits.le_bytes(), type))
}

fn Debugger.pool(self) -> Term {
  Term { text: "pool", value: :pointer(@world.layout.pool()), type: :array(node_type, node_count) }
}

// The place of a field, or of a field's field as in "inner.tag". It goes through any pointers.
fn Debugger.field(self, take place: Term, path: Str) -> Term {
  for name in path.split('.') {
    if place.type is :pointer(_) { place = @load(place).target() }
    field = @world.layout.field(place.type, name)
    place = Term { ..place.moved(field.offset), text: "{place.text}.{name}", type: field.type }
  }

  place
}

// The place of an item of an array.
fn Debugger.item(self, items: Term, index: Term) -> Term {
  :array(type, length) = items.type else panic("not an array")
  place = @step(Term { ..items, type }, index).named("{items.text}[{index.text}]")
  if 0 <= index.number() < length { place } else { place.failing(:fault(:out_of_bounds)) }
}

fn Debugger.step(self, place: Term, index: Term) -> Term {
  place.along_with(index).moved(index.number() * @world.layout.size_of(place.type))
}

fn Debugger.any_watch(self, edit rng: random.Rng) -> Term {
  depth = rng.below(4)
  match rng.below(19) {
    0 => @load(@any_node(edit rng, depth))
    1 => @any_field(edit rng, depth, ["inner", "slots"])
    2 => @any_pointer(edit rng, depth)
    3 | 4 => @any_truth(edit rng, depth)
    5 => @any_number(edit rng, depth)
    6 => @any_first_items(edit rng, depth)
    7 | 8 => @any_list(edit rng, depth / 2)
    9 | 10 => @any_text(edit rng, depth / 2)
    11 | 12 => @any_slice(edit rng, depth / 2)
    13 | 14 => @any_zero_ended_text(edit rng, depth / 2)
    else => @any_picked_items(edit rng, depth / 2)
  }
}

// Returns a place.
fn Debugger.any_node(self, edit rng: random.Rng, depth: Int) -> Term {
  choice = rng.below(5)
  if choice == 0 { return @item(@pool(), @any_number(edit rng, depth - 1)) }

  pointer = @any_pointer(edit rng, depth - 1)
  if choice > 1 { return pointer.target() }
  index = @any_number(edit rng, depth - 1)
  @step(pointer.target(), index).named("{pointer.text}[{index.text}]")
}

fn Debugger.any_field(self, edit rng: random.Rng, depth: Int, paths: [Str]) -> Term {
  node = @any_node(edit rng, depth)
  @load(@field(node, paths[rng.below(paths.size)]))
}

fn Debugger.any_pointer(self, edit rng: random.Rng, depth: Int) -> Term {
  match rng.below(if depth > 0 { 7 } else { 2 }) {
    0 => @load(Term { text: "head", value: :pointer(@world.layout.head()), type: node_pointer })
    1 => @register(1, node_pointer)
    2 => {
      node = @any_node(edit rng, depth)
      Term { ..node, text: "(&{node.text})", is_of_place: true }
    }
    else => @any_field(edit rng, depth, ["next", "next", "next", "other", "inner.owner"])
  }
}

fn Debugger.any_number(self, edit rng: random.Rng, depth: Int) -> Term {
  match rng.below(if depth > 0 { 12 } else { 3 }) {
    0 => {
      literal = rng.below(5) - 1
      Term { text: "{literal}", value: :number(literal) }
    }
    1 => @register(2, :i8)
    2 => @load(Term { ..@register(0, :u64).moved(-4), type: :u32 })
    3..=5 => @any_field(edit rng, depth, ["amount", "amount", "small", "half", "inner.tag"])
    6 => {
      slots = @field(@any_node(edit rng, depth), "slots")
      @load(@item(slots, @any_number(edit rng, depth - 1)))
    }
    7 => {
      operand = @any_number(edit rng, depth - 1)
      negated = arithmetic(Term { text: "0" }, "-", operand)
      Term { ..negated, text: operand.prefixed("-"), binding: :prefix }
    }
    else => {
      (left, right) = (@any_number(edit rng, depth - 1), @any_number(edit rng, depth - 1))
      arithmetic(left, ["+", "-", "*", "/", "%", "&", "|"][rng.below(7)], right)
    }
  }
}

fn arithmetic(left: Term, sign: Str, right: Term) -> Term {
  binding: Binding = match sign {
    "*" | "/" | "%" => :product
    "+" | "-" => :sum
    "&" => :bit_and
    else => :bit_or
  }

  term = left.along_with(right).named_infix(sign, binding, right)
  (a, b) = (left.number(), right.number())
  if b == 0 and (sign == "/" or sign == "%") { return term.failing(:fault(:divide_by_zero)) }

  answer: i128? = match sign {
    "+" => a + b
    "-" => a - b
    "*" => a.checked_mul(b)
    "/" => a / b
    "%" => a % b
    "&" => a & b
    else => a | b
  }

  if answer is some(number) and Int.min_value() <= number <= u64.max_value() {
    term.giving(:number(number))
  } else {
    term.failing(:fault(:overflow))
  }
}

fn Debugger.any_truth(self, edit rng: random.Rng, depth: Int) -> Term {
  if depth > 0 and rng.below(3) > 0 { return @any_chain(edit rng, depth) }

  match rng.below(10) {
    0 => @register(3, :bool)
    1 => @any_field(edit rng, depth, ["is_open"])
    2 | 3 => {
      operand = @any_condition(edit rng, depth - 1)
      Term {
        ..operand.giving(:bool(operand.number() == 0)),
        text: operand.prefixed("!"),
        binding: :prefix,
      }
    }
    4 => compare(
      @any_pointer(edit rng, depth + 1),
      rng.below(2),
      @any_pointer_or_null(edit rng, depth),
    )
    5 => compare(@any_truth(edit rng, depth - 1), rng.below(2), @any_truth(edit rng, depth - 1))
    else => compare(@any_number(edit rng, depth + 1), rng.below(6), @any_number(edit rng, depth))
  }
}

fn Debugger.any_pointer_or_null(self, edit rng: random.Rng, depth: Int) -> Term {
  if rng.below(3) == 0 { return Term { text: "null", value: :pointer(0) } }
  @any_pointer(edit rng, depth)
}

// Only the first two choices are for pointers and bools.
fn compare(left: Term, choice: Int, right: Term) -> Term {
  (a, b) = (left.number(), right.number())
  choices = [
    ("==", a == b),
    ("!=", a != b),
    ("<", a < b),
    ("<=", a <= b),
    (">=", a >= b),
    (">", a > b),
  ]
  (sign, truth) = choices[choice]
  left.along_with(right).giving(:bool(truth)).named_infix(sign, :comparison, right)
}

// What `!`, `&&` and `||` take.
fn Debugger.any_condition(self, edit rng: random.Rng, depth: Int) -> Term {
  match rng.below(5) {
    0 => @any_pointer(edit rng, depth + 1)
    1 => @any_number(edit rng, depth + 1)
    else => @any_truth(edit rng, depth)
  }
}

fn Debugger.any_chain(self, edit rng: random.Rng, depth: Int) -> Term {
  (sign, binding, deciding) =
    [("&&", Binding.both, false), ("||", Binding.either, true)][rng.below(2)]
  var term = @any_condition(edit rng, depth - 1)
  for _ in 0..1 + rng.below(2) {
    next = @any_condition(edit rng, depth - 1)
    if term.trouble is none and (term.number() != 0) != deciding {
      term = term.along_with(next).giving(next.value)
    }

    term = term.named_infix(sign, binding, next)
  }

  term.giving(:bool(term.number() != 0))
}

fn any_count(edit rng: random.Rng) -> Int { [0, 1, 2, 3, 5, 1_000_000][rng.below(6)] }

fn Debugger.any_first_items(self, edit rng: random.Rng, depth: Int) -> Term {
  items = if rng.below(4) == 0 { @pool() } else { @field(@any_node(edit rng, depth), "slots") }
  :array(item, length) = items.type else panic("not an array")
  count = any_count(edit rng)
  text = "first({items.text}, {count})"
  @load(Term { ..items, text, type: :array(item, u32(min(count, length))) })
}

fn Debugger.any_list(self, edit rng: random.Rng, depth: Int) -> Term {
  // A list can be given by its first node, or by a pointer to that.
  is_node = rng.below(5) == 0
  var node = if is_node { @any_node(edit rng, depth) } else { @any_pointer(edit rng, depth) }
  if is_node { node.is_of_place = true }
  count = any_count(edit rng)
  paths = ["", "amount", "small", "inner", "other.amount", "next.next", "inner.owner.inner.tag"]
  path = paths[rng.below(paths.size)]
  pick = if path == "" { "" } else { ".{path}".replace(".", [".", "->"][rng.below(2)]) }

  var term = node.named("first({node.text}, {count}){pick}")
  var items = List<Value>()
  var seen = List<i128>()
  while items.size < count and node.trouble is none and not node.is_null() {
    if seen.has(node.number()) { return term.giving(:circular(items)) }
    seen.push(node.number())

    here = Term { text: node.text, value: node.value }
    item = @load(if path == "" { here } else { @field(here, path) })
    items.push(item.value)
    term = term.along_with(item)
    if items.size < count {
      node = @load(@field(here, "next"))
      term = term.along_with(node)
    }
  }

  term.giving(:items(items))
}

// A pointer or an array, as the place of its first item. `room` is an array's length.
data Items { first: Term, room: u64? = none }

fn array_items(array: Term) -> Items {
  :array(type, length) = array.type else panic("not an array")
  Items { first: Term { ..array, type, is_of_place: true }, room: length }
}

fn Debugger.any_nodes(self, edit rng: random.Rng, depth: Int) -> Items {
  if rng.below(3) == 0 { return array_items(@pool()) }
  Items { first: Term { ..@any_pointer(edit rng, depth), type: node_type } }
}

fn Debugger.any_length(self, edit rng: random.Rng, depth: Int) -> Term {
  if rng.below(2) == 0 { return @any_number(edit rng, depth + 1) }
  literal_term(rng.below(8))
}

fn literal_term(number: Int) -> Term { Term { text: "{number}", value: :number(number) } }

// Works out a slice's arguments. Its value is how many items are wanted.
fn Items.wanted(self, form: Str, length: Term, limit: Int) -> Term {
  text = "{form}({@first.text}, {length.text}, {limit})"
  var term = @first.along_with(length).named(text)
  if length.number() < 0 or length.number() > (@room else u64.max_value()) {
    term = term.failing(:fault(:out_of_bounds))
  }

  count = min(length.number(), limit)
  if count > 0 and @first.is_null() { term = term.failing(:fault(:null_pointer)) }
  term.giving(:number(if term.trouble is none { count } else { 0 }))
}

fn Debugger.whole_items(self, form: Str, items: Items, length: Term, limit: Int) -> Term {
  wanted = items.wanted(form, length, limit)
  type = Type.array(items.first.type, u32(wanted.number()))
  term = @load(Term { ..wanted, value: items.first.value, type })
  :items(found) = term.value else return term
  term.giving(:slice(found, u64(length.number() - found.size)))
}

fn Debugger.any_slice(self, edit rng: random.Rng, depth: Int) -> Term {
  items = if rng.below(4) == 0 {
    array_items(@field(@any_node(edit rng, depth), "slots"))
  } else {
    @any_nodes(edit rng, depth)
  }

  @whole_items("slice", items, @any_length(edit rng, depth), any_count(edit rng))
}

fn Debugger.any_bytes(self, edit rng: random.Rng, depth: Int) -> Items {
  node = @any_node(edit rng, depth)
  match rng.below(3) {
    0 => array_items(@field(node, "label"))
    1 => Items { first: Term { ..@load(@field(node, "note")), type: :u8, is_of_place: false } }
    else => {
      byte = @item(@field(node, "label"), @any_number(edit rng, depth - 1))
      Items { first: Term { ..byte, text: "&{byte.text}", is_of_place: true } }
    }
  }
}

fn Debugger.any_text(self, edit rng: random.Rng, depth: Int) -> Term {
  items = @any_bytes(edit rng, depth)
  term = @whole_items("text", items, @any_length(edit rng, depth), any_count(edit rng))
  :slice(bytes, more) = term.value else return term
  term.giving(:text(bytes.map(value => u8.wrap(Term { text: "", value }.number())), more))
}

fn Debugger.any_picked_items(self, edit rng: random.Rng, depth: Int) -> Term {
  paths = ["amount", "small", "next", "inner", "other.amount", "inner.owner.inner.tag"]
  path = paths[rng.below(paths.size)]
  is_first = rng.below(5) == 0
  items = if is_first { array_items(@pool()) } else { @any_nodes(edit rng, depth) }
  length = if is_first { literal_term(node_count) } else { @any_length(edit rng, depth) }
  limit = rng.below(8)
  wanted = items.wanted("slice", length, limit)

  list = if is_first { "first(pool, {limit})" } else { wanted.text }
  var term = wanted.named("{list}.{path}"), found = List<Value>()
  for index in 0..Int(wanted.number()) {
    node = @step(Term { text: "", value: items.first.value }, literal_term(index))
    item = @load(@field(node, path))
    found.push(item.value)
    term = term.along_with(item)
  }

  if term.trouble is not none { return term }
  term.giving(
    if is_first { :items(found) } else { :slice(found, u64(length.number() - found.size)) }
  )
}

fn Debugger.any_zero_ended_text(self, edit rng: random.Rng, depth: Int) -> Term {
  items = @any_bytes(edit rng, depth)
  limit = [0, 1, 2, 4, 5, 6, 20][rng.below(7)]
  var term = items.first.named("text({items.first.text}, {limit})"), bytes = List<u8>()
  if limit > 0 and items.first.is_null() { term = term.failing(:fault(:null_pointer)) }
  while term.trouble is none and u64(bytes.size) != items.room {
    if bytes.size == limit { return term.giving(:unfinished_text(bytes)) }
    byte = @load(Term { text: "", value: items.first.value, type: :u8 }.moved(bytes.size))
    term = term.along_with(byte)
    if byte.number() == 0 { break }
    if term.trouble is none { bytes.push(u8(byte.number())) }
  }

  term.giving(:text(bytes, 0))
}

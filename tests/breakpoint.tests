// The plain version: what a debugger would see if it held the program at a breakpoint. It makes up
// random expressions, and works each out straight from memory, with none of the package's code.

import random
import snappoint { Fault, Field, Member, Record, Symbols, Target, Type, Value, Variable }

const pool = 0x40
const node_size = 32
const node_count = 6

pub fn symbols() -> Symbols {
  node = Type.record("Node")
  fields = [
    Field { name: "amount", offset: 0, type: :i64 },
    Field { name: "next", offset: 8, type: :pointer(node) },
    Field { name: "small", offset: 16, type: :i16 },
    Field { name: "slots", offset: 18, type: :array(:u16, 3) },
    Field { name: "other", offset: 24, type: :pointer(node) },
  ]

  Symbols(
    [Record { name: "Node", size: node_size, fields, link: "next" }],
    [
      Variable { name: "head", type: :pointer(node), location: :address(pool - 8) },
      Variable { name: "pool", type: :array(node, node_count), location: :address(pool) },
      Variable { name: "local", type: :u32, location: :relative(0, -4) },
      Variable { name: "cursor", type: :pointer(node), location: :register(1) },
      Variable { name: "index", type: :i8, location: :register(2) },
    ],
  )
}

// One byte, at `hole`, can't be read.
pub data World { bytes: List<u8>, registers: List<u64>, hole: u64 }

pub World is Target {
  fn register(self, number: u8) -> u64? { @registers.get(number) }

  fn read(self, address: u64, size: Size, edit into: List<u8>) -> Bool {
    into.extend(@bytes_at(address, size) else return false)
    true
  }
}

pub fn World.bytes_at(self, address: u64, size: Int) -> [u8]? {
  if i128(address) + size > @bytes.size or address <= @hole < address + u64(size) { return none }
  @bytes[Int(address)..][..size]
}

// Most pointers lead to one of a few nodes, so that circles and shared nodes are common.
pub fn world(edit rng: random.Rng) -> World {
  var bytes = List.filled(pool + node_size * node_count, u8(0))
  bytes.store_le32(12, u32(rng.below(4)))
  bytes.store_le64(pool - 8, any_pointer(edit rng))
  for at in pool..bytes.size by node_size {
    bytes.store_le64(
      at,
      u64.wrap(if rng.below(9) == 0 { Int.min_value() } else { rng.below(9) - 3 }),
    )
    bytes.store_le64(at + 8, any_pointer(edit rng))
    for offset in 16..24 by 2 { bytes.store_le16(at + offset, u16.wrap(rng.below(6) - 1)) }
    bytes.store_le64(at + 24, any_pointer(edit rng))
  }

  registers: List<u64> = [16, any_pointer(edit rng), u64(0x7700 + rng.below(5) - 1)]
  World { hole: u64(rng.below(3 * bytes.size)), bytes, registers }
}

fn any_pointer(edit rng: random.Rng) -> u64 {
  match rng.below(16) {
    0 | 1 => 0
    2 => u64(rng.below(pool + node_size * node_count))
    3 => u64.max_value() - u64(rng.below(node_size))
    else => u64(pool + node_size * rng.below(node_count))
  }
}

pub type Trouble = fault(Fault) | unreadable

// An expression, with its value or else the first trouble that it met. `needs` has the address and
// size of each load that it makes. It carries on past trouble wherever it can, as a hit does.
pub data Term {
  text: Text,
  value: Value = :number(0),
  trouble: Trouble? = none,
  needs: List<(u64, Int)> = [],
}

fn Term.number(self) -> i128 {
  match @value {
    :number(number) => number
    :pointer(address) => address
    :bool(truth) => Int(truth)
    else => panic("not a scalar")
  }
}

fn Term.named(take self, text: Str) -> Term { Term { ..self, text } }

fn Term.giving(take self, take value: Value) -> Term { Term { ..self, value } }

fn Term.failing(take self, trouble: Trouble) -> Term {
  Term { ..self, trouble: @trouble else trouble }
}

fn Term.along_with(take self, other: Term) -> Term {
  Term { ..self, trouble: @trouble else other.trouble, needs: @needs + other.needs }
}

fn Term.not_null(take self) -> Term {
  if @number() == 0 { @failing(:fault(:null_pointer)) } else { self }
}

fn Term.moved(take self, bytes: i128) -> Term { @giving(:pointer(u64.wrap(@number() + bytes))) }

type Shape = node | pointer | i16 | u16 | u32 | i64

// Loads from the address that `place` gives.
fn World.load(self, place: Term, shape: Shape) -> Term {
  if place.trouble is not none { return place }
  size = match shape {
    :i16 | :u16 => 2
    :u32 => 4
    :i64 | :pointer => 8
    :node => node_size
  }

  address = u64(place.number())
  var term = copy place
  term.needs.push((address, size))
  bytes = @bytes_at(address, size) else return term.failing(:unreadable)
  term.giving(decode(bytes, shape))
}

fn decode(bytes: [u8], shape: Shape) -> Value {
  match shape {
    :i16 => :number(i16.wrap(bytes.load_le16(0)))
    :u16 => :number(bytes.load_le16(0))
    :u32 => :number(bytes.load_le32(0))
    :i64 => :number(Int.wrap(bytes.load_le64(0)))
    :pointer => :pointer(bytes.load_le64(0))
    :node => :record([
      Member { name: "amount", value: decode(bytes, :i64) },
      Member { name: "next", value: decode(bytes[8..], :pointer) },
      Member { name: "small", value: decode(bytes[16..], :i16) },
      Member { name: "slots", value: :items([18, 20, 22].map(at => decode(bytes[at..], :u16))) },
      Member { name: "other", value: decode(bytes[24..], :pointer) },
    ])
  }
}

// The choices depend only on `rng`, so one seed gives the same text in every world.
pub fn World.any_watch(self, edit rng: random.Rng) -> Term {
  depth = rng.below(4)
  match rng.below(6) {
    0 => @load(@any_node(edit rng, depth), :node)
    1 => @any_pointer(edit rng, depth)
    2 => @any_truth(edit rng, depth)
    3 => @any_number(edit rng, depth)
    else => @any_list(edit rng, depth / 2)
  }
}

// Its text is a node, and its value is that node's address.
fn World.any_node(self, edit rng: random.Rng, depth: Int) -> Term {
  choice = rng.below(5)
  if choice == 0 {
    index = @any_number(edit rng, depth - 1)
    return element(Term { text: "pool", value: :pointer(pool) }, index, node_count, node_size)
  }

  pointer = @any_pointer(edit rng, depth - 1).not_null()
  if choice > 1 { return pointer.named("(*{pointer.text})") }
  element(pointer, @any_number(edit rng, depth - 1), none, node_size)
}

fn element(items: Term, index: Term, length: Int?, size: Int) -> Term {
  term = items.along_with(index).moved(index.number() * size).named("{items.text}[{index.text}]")
  if length is some(limit) and not 0 <= index.number() < limit {
    term.failing(:fault(:out_of_bounds))
  } else {
    term
  }
}

fn World.field(self, node: Term, name: Str, offset: Int, shape: Shape) -> Term {
  @load(node.moved(offset), shape).named("{node.text}.{name}")
}

fn World.any_pointer(self, edit rng: random.Rng, depth: Int) -> Term {
  match rng.below(if depth > 0 { 7 } else { 2 }) {
    0 => @load(Term { text: "head", value: :pointer(pool - 8) }, :pointer)
    1 => Term { text: "cursor", value: :pointer(@registers[1]) }
    2 => @field(@any_node(edit rng, depth), "other", 24, :pointer)
    3 => {
      node = @any_node(edit rng, depth)
      node.named("(&{node.text})")
    }
    else => @field(@any_node(edit rng, depth), "next", 8, :pointer)
  }
}

fn World.any_number(self, edit rng: random.Rng, depth: Int) -> Term {
  match rng.below(if depth > 0 { 9 } else { 3 }) {
    0 => {
      literal = rng.below(5) - 1
      Term { text: "{literal}", value: :number(literal) }
    }
    1 => Term { text: "index", value: :number(i8.wrap(@registers[2])) }
    2 => @load(Term { text: "local", value: :pointer(@registers[0] - 4) }, :u32)
    3 | 4 => @field(@any_node(edit rng, depth), "amount", 0, :i64)
    5 => @field(@any_node(edit rng, depth), "small", 16, :i16)
    6 => {
      node = @any_node(edit rng, depth)
      slots = node.moved(18).named("{node.text}.slots")
      @load(element(slots, @any_number(edit rng, depth - 1), 3, 2), :u16)
    }
    else => {
      (left, right) = (@any_number(edit rng, depth - 1), @any_number(edit rng, depth - 1))
      arithmetic(left, ["+", "-", "*", "/", "%", "&", "|"][rng.below(7)], right)
    }
  }
}

fn arithmetic(left: Term, sign: Str, right: Term) -> Term {
  term = left.along_with(right).named("({left.text} {sign} {right.text})")
  (a, b) = (left.number(), right.number())
  if b == 0 and (sign == "/" or sign == "%") { return term.failing(:fault(:divide_by_zero)) }

  answer: i128? = match sign {
    "+" => a + b
    "-" => a - b
    "*" => a.checked_mul(b)
    "/" => a / b
    "%" => a % b
    "&" => a & b
    else => a | b
  }

  if answer is some(number) and Int.min_value() <= number <= u64.max_value() {
    term.giving(:number(number))
  } else {
    term.failing(:fault(:overflow))
  }
}

fn World.any_truth(self, edit rng: random.Rng, depth: Int) -> Term {
  if depth == 0 or rng.below(4) == 0 {
    if rng.below(4) == 0 {
      pointer = @any_pointer(edit rng, depth)
      return pointer.giving(:bool(pointer.number() == 0)).named("!{pointer.text}")
    }

    (left, right) = (@any_number(edit rng, depth + 1), @any_number(edit rng, depth))
    (a, b) = (left.number(), right.number())
    choices = [
      ("<", a < b),
      ("<=", a <= b),
      ("==", a == b),
      ("!=", a != b),
      (">=", a >= b),
      (">", a > b),
    ]
    (sign, truth) = choices[rng.below(6)]
    return left.along_with(right).giving(:bool(truth)).named("{left.text} {sign} {right.text}")
  }

  (sign, deciding) = [("&&", 0), ("||", 1)][rng.below(2)]
  var term = @any_truth(edit rng, depth - 1)
  for _ in 0..1 + rng.below(2) {
    next = @any_truth(edit rng, depth - 1)
    if term.trouble is none and term.number() != deciding {
      term = term.along_with(next).giving(next.value)
    }

    term.text = "{term.text} {sign} {next.text}"
  }

  term.named("({term.text})")
}

fn World.any_list(self, edit rng: random.Rng, depth: Int) -> Term {
  var node = @any_pointer(edit rng, depth)
  count = [0, 1, 2, 3, 5, 1_000_000][rng.below(6)]
  pick = ["", ".amount", "->small", ".other->amount", ".next.next"][rng.below(5)]

  var term = node.named("first({node.text}, {count}){pick}")
  var items = List<Value>()
  var seen = List<i128>()
  while items.size < count and node.trouble is none and node.number() != 0 {
    if seen.has(node.number()) { return term.giving(:circular(items)) }
    seen.push(node.number())

    here = Term { text: "", value: node.value }
    item = match pick {
      "" => @load(here, :node)
      ".amount" => @load(here, :i64)
      "->small" => @load(here.moved(16), :i16)
      ".other->amount" => @load(@load(here.moved(24), :pointer).not_null(), :i64)
      else => @load(@load(here.moved(8), :pointer).not_null().moved(8), :pointer)
    }

    items.push(item.value)
    term = term.along_with(item)
    if items.size < count {
      node = @load(here.moved(8), :pointer)
      term = term.along_with(node)
    }
  }

  term.giving(:items(items))
}

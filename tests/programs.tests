// Made-up programs to watch. Their names are always the same, but their layouts and what's in their
// memory are drawn.

import random
import snappoint { Field, Record, Symbols, Target, Type, Variable }

pub const node_count = 6

// Where things are, counting from the start of memory.
const local_offset = 12
const head_offset = 0x38
const pool_offset = 0x40

const integers: List<Type> = [:u8, :u16, :u32, :u64, :i8, :i16, :i32, :i64]

pub data Layout { records: Map<Text, Record> = Map(), origin: u64 = 0 }

pub fn layout(edit rng: random.Rng) -> Layout {
  node = Type.pointer(:record("Node"))
  var drawn = Layout {}
  drawn.add_record(edit rng, "Inner", [("tag", any_integer(edit rng)), ("owner", node)])
  drawn.add_record(edit rng, "Node", [
    ("amount", if rng.below(3) == 0 { Type.u64 } else { Type.i64 }),
    ("next", node),
    ("small", any_integer(edit rng)),
    ("slots", Type.array(any_integer(edit rng), 3)),
    ("other", node),
    ("is_open", Type.bool),
    ("label", Type.array(if rng.below(2) == 0 { :u8 } else { :i8 }, 5)),
    ("note", Type.pointer(:u8)),
    ("inner", Type.record("Inner")),
  ])

  // As in a union, `half` is some of the bytes of `amount`.
  offset = drawn.field(:record("Node"), "amount").offset + u32(rng.below(5))
  edit record = drawn.records["Node"]
  record.fields.push(Field { name: "half", offset, type: :i32 })
  record.link = "next"

  // Memory may lie across the address where an i64 wraps, or the one where a u64 does. The last of
  // these puts the pool's first node at address 0.
  origins = [u64(0), 0, (1 << 63) - 0x80, u64.max_value() - 0xff, u64.wrap(-pool_offset)]
  drawn.origin = origins[rng.below(origins.size)]
  drawn
}

fn any_integer(edit rng: random.Rng) -> Type { integers[rng.below(integers.size)] }

// The fields go in any order, and some have padding after them.
fn Layout.add_record(edit self, edit rng: random.Rng, name: Str, take members: List<(Text, Type)>) {
  rng.shuffle(edit members)
  var record = Record { name, size: 0, fields: [] }
  for (member, type) in members {
    record.fields.push(Field { name: member, offset: record.size, type })
    record.size += u32(@size_of(type) + if rng.below(4) == 0 { 1 + rng.below(4) } else { 0 })
  }

  @records[name] = record
}

pub fn Layout.size_of(self, type: Type) -> Int {
  match type {
    :bool | :u8 | :i8 => 1
    :u16 | :i16 => 2
    :u32 | :i32 => 4
    :u64 | :i64 | :pointer(_) => 8
    :array(item, length) => @size_of(item) * length
    :record(name) => @records[name].size
  }
}

pub fn Layout.field(self, owner: Type, name: Str) -> Field {
  :record(record) = owner else panic("only a record has fields")
  @records[record].fields.first_where(field => field.name == name) else panic("no such field")
}

pub fn Layout.head(self) -> u64 { @origin +% head_offset }

pub fn Layout.pool(self) -> u64 { @origin +% pool_offset }

// The variable that uses each register.
pub const register_names: List<Text> = ["local", "cursor", "index", "is_armed"]

pub fn Layout.symbols(self) -> Symbols {
  node = Type.record("Node")
  Symbols(@records.values(), [
    Variable { name: "head", type: :pointer(node), location: :address(@head()) },
    Variable { name: "pool", type: :array(node, node_count), location: :address(@pool()) },
    Variable { name: "local", type: :u32, location: :relative(0, -4) },
    Variable { name: "cursor", type: :pointer(node), location: :register(1) },
    Variable { name: "index", type: :i8, location: :register(2) },
    Variable { name: "is_armed", type: :bool, location: :register(3) },
  ])
}

// A program at one moment. A byte or a register is none if it can't be read.
pub data World { layout: Layout, bytes: List<u8?>, registers: List<u64?> }

pub World is Target {
  fn register(self, number: u8) -> u64? { @registers[number] }

  fn read(self, address: u64, size: Size, edit into: List<u8>) -> Bool {
    if i128(address) + size > 1 << 64 { panic("a read ran past the end of the address space") }
    into.extend(@bytes_at(address, size) else return false)
    true
  }
}

pub fn World.bytes_at(self, address: u64, size: Int) -> List<u8>? {
  at = i128(address -% @layout.origin)
  if i128(address) + size > 1 << 64 or at + size > @bytes.size { return none }

  var found = List<u8>()
  for byte in @bytes[Int(at)..][..size] { found.push(try byte) }
  found
}

// The same moment, if nothing could be read but these bytes, and the registers that `texts` name.
pub fn World.with_only(take self, addresses: Set<u64>, texts: [Text]) -> World {
  for at in 0..@bytes.size {
    if not addresses.has(@layout.origin +% u64(at)) { @bytes[at] = none }
  }

  for number, name in register_names {
    if not texts.any(text => text.contains(name)) { @registers[number] = none }
  }

  self
}

// In some worlds, one byte or one register can't be read.
pub fn Layout.world(self, edit rng: random.Rng) -> World {
  pool = Type.array(:record("Node"), node_count)
  var world = World {
    layout: self,
    bytes: List<u8?>.filled(pool_offset + @size_of(pool), u8(rng.below(256))),
    registers: [
      @origin +% (local_offset + 4),
      @any_pointer(edit rng),
      u64(0x7700 + rng.below(5) - 1),
      u64(0x7700 + rng.below(3)),
    ],
  }

  world.fill(edit rng, local_offset, :u32)
  world.fill(edit rng, head_offset, :pointer(:record("Node")))
  world.fill(edit rng, pool_offset, pool)
  if rng.below(2) == 0 { world.bytes[rng.below(world.bytes.size)] = none }
  if rng.below(5) == 0 { world.registers[rng.below(world.registers.size)] = none }
  world
}

// Most numbers are small, so that they make good indexes and are often equal.
fn World.fill(edit self, edit rng: random.Rng, at: Int, type: Type) {
  size = @layout.size_of(type)
  match type {
    :record(name) => for field in copy @layout.records[name].fields {
      if field.name != "half" { @fill(edit rng, at + field.offset, field.type) }
    }
    :array(item, length) => for index in 0..Int(length) {
      @fill(edit rng, at + index * @layout.size_of(item), item)
    }
    :pointer(_) => @store(at, size, @layout.any_pointer(edit rng))
    :bool => @store(at, size, [u64(0), 0, 1, 0x80][rng.below(4)])
    else => {
      top_bit = u64(1) << (8 * size - 1)
      @store(at, size, if rng.below(9) == 0 { top_bit } else { u64.wrap(rng.below(8) - 2) })
    }
  }
}

fn World.store(edit self, at: Int, size: Int, number: u64) {
  for index, byte in number.le_bytes()[..size] { @bytes[at + index] = byte }
}

// Most pointers lead to one of a few nodes, so that circles and shared nodes are common.
fn Layout.any_pointer(self, edit rng: random.Rng) -> u64 {
  node_size = @size_of(:record("Node"))
  match rng.below(16) {
    0 | 1 => 0
    2 => @origin +% u64(rng.below(pool_offset + node_size * node_count))
    3 => u64.max_value() - u64(rng.below(node_size))
    else => @pool() +% u64(node_size * rng.below(node_count))
  }
}

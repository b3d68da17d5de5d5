// What a compiler's debug information would say about the watched program: how its records are laid
// out, and where its variables are at each instruction.

// Whatever a simulator uses to name an instruction, such as its index or its address.
pub type Instruction = u64

// Integers are little-endian, a pointer takes eight bytes, and a bool takes one.
pub type Type =
  | bool
  | u8
  | u16
  | u32
  | u64
  | i8
  | i16
  | i32
  | i64
  | pointer(Type)
  | array(Type, u32)
  | record(Text)

pub data Field { name: Text, offset: u32, type: Type }

// If the record is a node of a linked list, `link` names the field that points to the next one.
pub data Record { name: Text, size: u32, fields: List<Field>, link: Text? = none }

// A variable is at a fixed address, in a register, or at an offset from the address in a register.
pub type Location = address(u64) | register(u8) | relative(u8, Int)

// The instructions at which a variable can be used, including both ends.
pub data Scope { first: Instruction = 0, last: Instruction = u64.max_value() }

// A variable that moves is listed once for each place, each time with its own scope.
pub data Variable { name: Text, type: Type, location: Location, scope: Scope = Scope {} }

// Evaluating a value recurses into each record and array that it holds, so this protects the stack.
const max_type_depth = 1000

type Depth = Size where it <= max_type_depth

// Fields may overlap, so without this one saved byte could give a value of any size.
internal const max_scalars_per_byte = 1000

// The count of scalars stops at the largest u64, which is far over the limit for any size.
type Extent { size: u32, depth: Depth, scalars: u64 }

pub type Symbols {
  records: Map<Text, Record>,
  // Each record's, so that measuring one doesn't visit those that it holds.
  extents: Map<Text, Extent>,
  variables: Map<Text, List<Variable>>,
}

// `name` is a record, a variable, or a field as in "Card.holder".
pub data BadSymbol { name: Text, flaw: Flaw }

pub table Flaw       | message: Str {
  duplicate          | "is declared twice"
  unknown_record     | "points to a record that isn't declared"
  declared_too_late  | "holds a record that isn't declared before it"
  empty              | "has no bytes"
  too_large          | "takes 4 GiB or more"
  outside_record     | "doesn't fit in its record"
  bad_link           | "has a link that isn't a pointer to the same kind of record"
  not_for_a_register | "is in a register, but isn't an integer, a bool or a pointer"
  empty_scope        | "has a scope that ends before it begins"
  too_deep           | "nests records or arrays more than 1,000 deep"
}

BadSymbol is Shown {
  fn text(self) -> Text { "{@name} {@flaw.message}" }
}

// How to make a number from the bytes of an integer, a bool or a pointer.
internal data Scalar { size: ScalarSize, is_signed: Bool }
internal type ScalarSize = u8 where 1 <= it <= 8

// A pointer, or all of a register.
internal const word = Scalar { size: 8, is_signed: false }

// One byte of a text, whether it's a u8 or an i8.
internal const text_byte = Scalar { size: 1, is_signed: false }

internal fn Type.scalar(self) -> Scalar? {
  match self {
    :bool | :u8 => Scalar { size: 1, is_signed: false }
    :u16 => Scalar { size: 2, is_signed: false }
    :u32 => Scalar { size: 4, is_signed: false }
    :u64 | :pointer(_) => word
    :i8 => Scalar { size: 1, is_signed: true }
    :i16 => Scalar { size: 2, is_signed: true }
    :i32 => Scalar { size: 4, is_signed: true }
    :i64 => Scalar { size: 8, is_signed: true }
    :array(_, _) | :record(_) => none
  }
}

internal fn Record.field(self, name: Str) -> read Field? {
  from self

  @fields.first_where(field => field.name == name)
}

// As in C, a record can point to any other, but can only hold one that's listed before it. That
// keeps a record from holding itself.
pub fn Symbols.new(records: [Record], variables: [Variable]) -> Symbols fails BadSymbol {
  var symbols = Symbols { records: Map(), extents: Map(), variables: Map() }
  for record in records {
    symbols.extents[record.name] = symbols.check_layout(record)
    symbols.records[record.name] = record
  }

  for record in records {
    for field in record.fields {
      symbols.check_pointers("{record.name}.{field.name}", field.type)
    }
  }

  var declared = Set<(Text, Scope)>()
  for variable in variables {
    symbols.check_variable(variable)
    if not declared.add((variable.name, variable.scope)) {
      fail BadSymbol { name: variable.name, flaw: :duplicate }
    }

    symbols.variables.get_or_insert(variable.name, []).push(variable)
  }

  symbols
}

fn Symbols.check_layout(self, record: Record) -> Extent fails BadSymbol {
  if @records.has(record.name) { fail BadSymbol { name: record.name, flaw: :duplicate } }
  if record.size == 0 { fail BadSymbol { name: record.name, flaw: :empty } }

  var names = Set<Text>(), depth: Depth = 1, scalars: u64 = 0
  for field in record.fields {
    name = "{record.name}.{field.name}"
    if names.has(field.name) { fail BadSymbol { name, flaw: :duplicate } }
    names.add(field.name)

    held = @measure(field.type, max_type_depth - 1) catch flaw { fail BadSymbol { name, flaw } }
    depth = max(depth, held.depth + 1)
    scalars = scalars.saturating_add(held.scalars)
    if Int(field.offset) + held.size > record.size {
      fail BadSymbol { name, flaw: :outside_record }
    }
  }

  if record.link is some(link) and record.field(link)?.type != Type.pointer(:record(record.name)) {
    fail BadSymbol { name: record.name, flaw: :bad_link }
  }

  Extent { size: record.size, depth, scalars }
}

fn Symbols.check_variable(self, variable: Variable) fails BadSymbol {
  name = variable.name
  _ = @measure(variable.type) catch flaw { fail BadSymbol { name, flaw } }
  @check_pointers(name, variable.type)

  if variable.location is :register(_) and variable.type.scalar() is none {
    fail BadSymbol { name, flaw: :not_for_a_register }
  }

  if variable.scope.last < variable.scope.first { fail BadSymbol { name, flaw: :empty_scope } }
}

// Checks whatever can be reached through the type's pointers. It's a loop, since pointers may lead
// to one another any number of times.
fn Symbols.check_pointers(self, name: Str, type: Type) fails BadSymbol {
  var rest: read Type = type
  loop {
    match rest {
      :array(item, _) => rest = item
      :pointer(target) => {
        _ = @measure(target) catch flaw {
          fail BadSymbol {
            name,
            flaw: if flaw == :declared_too_late { :unknown_record } else { flaw },
          }
        }

        rest = target
      }
      else => return
    }
  }
}

// `room` is how deep the type may be.
fn Symbols.measure(self, type: Type, room: Depth = max_type_depth) -> Extent fails Flaw {
  claim if succeeds { result.depth <= room }

  match type {
    :record(name) => {
      extent = @extents.get(name) else fail :declared_too_late
      if extent.depth > room { fail :too_deep }
      extent
    }
    :array(_, 0) => fail :empty
    :array(item, length) => {
      if room == 0 { fail :too_deep }
      inner = @measure(item, room - 1)
      Extent {
        size: inner.size.checked_mul(length) else fail :too_large,
        depth: inner.depth + 1,
        scalars: inner.scalars.saturating_mul(length),
      }
    }
    else => Extent {
      size: type.scalar()?.size else panic("every other type is a scalar"),
      depth: 0,
      scalars: 1,
    }
  }
}

// For each of these, the type has to come from these symbols.
internal fn Symbols.size_of(self, type: Type) -> u32 { @extent_of(type).size }

internal fn Symbols.is_too_dense(self, type: Type) -> Bool {
  extent = @extent_of(type)
  extent.scalars > max_scalars_per_byte * u64(extent.size)
}

fn Symbols.extent_of(self, type: Type) -> Extent {
  @measure(type) catch _ { panic("Symbols.new measured every type") }
}

// The name has to come from a type in these symbols.
internal fn Symbols.record(self, name: Str) -> read Record {
  from self

  @records.get(name) else panic("Symbols.new found every record that a type names")
}

// The narrowest scope wins, so that a local hides a global. In a tie, the first that's listed does.
internal fn Symbols.variable(self, name: Str, at: Instruction) -> Variable? {
  candidates = (try @variables.get(name)).filter(each => each.scope.first <= at <= each.scope.last)
  candidates.min_by(each => each.scope.last - each.scope.first)
}

// A small program's symbols and memory, for tests to share.

import ../snappoint { Target }
import ./symbols { Field, Record, Scope, Symbols, Type, Variable }

pub const instruction = 5

fn field(name: Str, offset: u32, take type: Type) -> Field { Field { name, offset, type } }

fn pointer_to(record: Str) -> Type { :pointer(:record(record)) }

pub fn symbols() -> Symbols {
  payment = Record {
    name: "Payment",
    size: 32,
    link: "next",
    fields: [
      field("amount", 0, :i64),
      field("next", 8, pointer_to("Payment")),
      field("merchant", 16, :u32),
      field("flags", 20, :array(:u16, 2)),
      field("card", 24, pointer_to("Card")),
    ],
  }

  card = Record {
    name: "Card",
    size: 16,
    fields: [field("is_stolen", 0, :bool), field("holder", 8, pointer_to("Holder"))],
  }

  holder = Record {
    name: "Holder",
    size: 4,
    fields: [field("age", 0, :u8), field("risk", 2, :i16)],
  }

  Symbols(
    [payment, card, holder],
    [
      Variable { name: "payment", type: pointer_to("Payment"), location: :register(1) },
      Variable { name: "score", type: :i8, location: :register(2) },
      Variable { name: "expired", type: :bool, location: :register(3), scope: Scope { last: 4 } },
      Variable { name: "slot", type: :u32, location: :relative(0, -4) },
      Variable { name: "limits", type: :array(:u16, 4), location: :address(0x100) },
      Variable { name: "history", type: pointer_to("Payment"), location: :address(0x110) },
    ],
  )
}

pub const registers: List<u64> = [0x204, 0x300, 0xabcd_fe]

// The payment in hand is at 0x300. The history is at 0x320, 0x340 and 0x360, and only the first two
// of those have a card.
pub fn memory() -> List<u8> {
  var bytes = List.filled(0x500, u8(0))
  for index in 0..4 { bytes.store_le16(0x100 + 2 * index, u16(100 * (index + 1))) }
  bytes.store_le64(0x110, 0x320)
  bytes.store_le32(0x200, 2)

  payments = [(950, 0, 0x400), (10, 0x340, 0x400), (-20, 0x360, 0x400), (30, 0, 0)]
  for index, (amount, next, card) in payments {
    at = 0x300 + 32 * index
    bytes.store_le64(at, u64.wrap(amount))
    bytes.store_le64(at + 8, u64(next))
    bytes.store_le32(at + 16, u32(70 + index))
    bytes.store_le16(at + 22, 1)
    bytes.store_le64(at + 24, u64(card))
  }

  bytes[0x400] = 2
  bytes.store_le64(0x408, 0x410)
  bytes[0x410] = 41
  bytes.store_le16(0x412, u16.wrap(-7))
  bytes
}

// The sample program, in which the bytes at `holes` and past the end of `bytes` can't be read.
pub data Program {
  bytes: List<u8> = memory(),
  registers: List<u64> = registers,
  holes: List<u64> = [],
}

pub Program is Target {
  fn register(self, number: u8) -> u64? { @registers.get(number) }

  fn read(self, address: u64, size: Size, edit into: List<u8>) -> Bool {
    end = i128(address) + size
    if end > @bytes.size or @holes.any(hole => address <= hole < end) { return false }
    into.extend(@bytes[Int(address)..Int(end)])
    true
  }
}

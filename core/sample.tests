// A small program's symbols and memory, for tests to share.

import ./symbols { Field, Record, Scope, Symbols, Type, Variable }

pub const instruction = 5

fn field(name: Str, offset: u32, take type: Type) -> Field { Field { name, offset, type } }

fn pointer_to(record: Str) -> Type { :pointer(:record(record)) }

pub fn symbols() -> Symbols {
  payment = Record {
    name: "Payment",
    size: 32,
    link: "next",
    fields: [
      field("amount", 0, :i64),
      field("next", 8, pointer_to("Payment")),
      field("merchant", 16, :u32),
      field("flags", 20, :array(:u16, 2)),
      field("card", 24, pointer_to("Card")),
    ],
  }

  card = Record {
    name: "Card",
    size: 16,
    fields: [field("is_stolen", 0, :bool), field("holder", 8, pointer_to("Holder"))],
  }

  holder = Record {
    name: "Holder",
    size: 4,
    fields: [field("age", 0, :u8), field("risk", 2, :i16)],
  }

  Symbols(
    [payment, card, holder],
    [
      Variable { name: "payment", type: pointer_to("Payment"), location: :register(1) },
      Variable { name: "score", type: :i8, location: :register(2) },
      Variable { name: "expired", type: :bool, location: :register(3), scope: Scope { last: 4 } },
      Variable { name: "slot", type: :u32, location: :relative(0, -4) },
      Variable { name: "limits", type: :array(:u16, 4), location: :address(0x100) },
      Variable { name: "history", type: pointer_to("Payment"), location: :address(0x110) },
    ],
  )
}

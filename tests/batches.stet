// A batch of payments and a merchant's name in a sparse memory, for tests and scripts to share.

import ../snappoint { Field, Record, Symbols, Type, Variable }
import ./sparse { Service }

fn records() -> List<Record> {
  (payment, card) = (Type.record("Payment"), Type.record("Card"))
  [
    Record { name: "Card", size: 4, fields: [Field { name: "number", offset: 0, type: :u32 }] },
    Record {
      name: "Payment",
      size: 24,
      link: "next",
      fields: [
        Field { name: "amount", offset: 0, type: :i64 },
        Field { name: "card", offset: 8, type: :pointer(card) },
        Field { name: "next", offset: 16, type: :pointer(payment) },
      ],
    },
    Record {
      name: "Batch",
      size: 16,
      fields: [
        Field { name: "items", offset: 0, type: :pointer(payment) },
        Field { name: "count", offset: 8, type: :i32 },
      ],
    },
  ]
}

pub fn symbols() -> Symbols {
  (payment, card) = (Type.record("Payment"), Type.record("Card"))
  Symbols(records(), [
    Variable { name: "ring", type: :array(payment, 4), location: :address(0x1000) },
    Variable { name: "batch", type: :record("Batch"), location: :address(0x800) },
    Variable { name: "cards", type: :array(:pointer(card), 2), location: :address(0x900) },
    Variable { name: "name", type: :pointer(:u8), location: :register(0) },
    Variable { name: "tag", type: :array(:u8, 4), location: :address(0x3000) },
  ])
}

// There are four payments at 0x1000, each with a card, and "Acme" is at 0x3000 with old bytes after
// its zero. The parameters are the values of `batch.items`, `batch.count` and `name`.
pub fn batch(items: Int = 0x1000, count: Int = 3, name: u64 = 0x3000) -> Service {
  var service = Service { symbols: symbols(), registers: [name] }
  service.store_words(0x800, [items])
  service.store_32(0x808, count)
  service.store_words(0x900, [0x2010, 0x2000])
  service.store_words(0x3000, [0x39e9_2200_656d_6341])
  for index, amount in [100, 20, 5, 999] {
    card = 0x2000 + 16 * index
    service.store_words(0x1000 + 24 * index, [amount, card, 0])
    service.store_32(card, 11 * (index + 1))
  }

  service
}

// Two short queues of payments in a sparse memory, for tests and scripts to share.

import ../snappoint { Field, Record, Symbols, Type, Variable }
import ./sparse { Service }

pub fn payment() -> Record {
  fields = [
    Field { name: "amount", offset: 0, type: :i64 },
    Field { name: "next", offset: 8, type: :pointer(:record("Payment")) },
  ]

  Record { name: "Payment", size: 16, fields, link: "next" }
}

pub fn symbols() -> Symbols {
  pointer = Type.pointer(:record("Payment"))
  Symbols(
    [payment()],
    [
      Variable { name: "p", type: pointer, location: :register(0) },
      Variable { name: "q", type: pointer, location: :register(1) },
      Variable { name: "count", type: :u32, location: :address(0x800) },
    ],
  )
}

// `p` points to a payment of 100, which links to `q`'s, of 20. That one's link is `last_link`, and
// can't be read if it's none. Nor can any other memory, apart from `count`.
pub fn two_payments(last_link: Int? = 0) -> Service {
  var service = Service { symbols: symbols(), registers: [0x1000, 0x2000] }
  service.store_32(0x800, 7)
  service.store_words(0x1000, [100, 0x2000])
  service.store_words(0x2000, [20])
  if last_link is some(link) { service.store_words(0x2008, [link]) }
  service
}

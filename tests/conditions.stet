// Four payments in a sparse memory, of which a service has one in hand, for tests and scripts to
// share.

import ../snappoint { Field, Record, Symbols, Variable }
import ./sparse { Service }

pub fn symbols() -> Symbols {
  number = Field { name: "number", offset: 0, type: :u32 }
  amount = Field { name: "amount", offset: 0, type: :i64 }
  card = Field { name: "card", offset: 8, type: :pointer(:record("Card")) }
  Symbols(
    [
      Record { name: "Card", size: 4, fields: [number] },
      Record { name: "Payment", size: 16, fields: [amount, card] },
    ],
    [Variable { name: "p", type: :pointer(:record("Payment")), location: :register(0) }],
  )
}

// A card with no number can't be read.
pub table Payment | address: Int | amount: Int | card: Int | number: Int? {
  a               | 0x1000       | 950         | 0x2000    | 11
  b               | 0x1020       | 20          | 0x2010    | 22
  c               | 0x1040       | 999         | 0         | none
  d               | 0x1060       | 7           | 0x5000    | none
}

pub fn screening(in_hand: Payment) -> Service {
  var service = Service { symbols: symbols(), registers: [u64(in_hand.address)] }
  for payment in Payment.all {
    service.store_words(payment.address, [payment.amount, payment.card])
    if payment.number is some(number) { service.store_32(payment.card, number) }
  }

  service
}

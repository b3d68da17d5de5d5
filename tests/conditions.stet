// Four payments in a sparse memory, of which a service has one in hand, for tests and scripts to
// share.

import ../snappoint { Field, Record, Symbols, Target, Variable }

pub fn symbols() -> Symbols {
  number = Field { name: "number", offset: 0, type: :u32 }
  amount = Field { name: "amount", offset: 0, type: :i64 }
  card = Field { name: "card", offset: 8, type: :pointer(:record("Card")) }
  Symbols(
    [
      Record { name: "Card", size: 4, fields: [number] },
      Record { name: "Payment", size: 16, fields: [amount, card] },
    ],
    [Variable { name: "p", type: :pointer(:record("Payment")), location: :register(0) }],
  )
}

// A card with no number can't be read.
pub table Payment | address: u64 | amount: u64 | card: u64 | number: u64? {
  a               | 0x1000       | 950         | 0x2000    | 11
  b               | 0x1020       | 20          | 0x2010    | 22
  c               | 0x1040       | 999         | 0         | none
  d               | 0x1060       | 7           | 0x5000    | none
}

pub data Screening { in_hand: Payment }

pub Screening is Target {
  fn register(self, number: u8) -> u64? { [@in_hand.address].get(number) }

  fn read(self, address: u64, size: Size, edit into: List<u8>) -> Bool {
    start = into.size
    for at in 0..size {
      byte = byte_at(address +% u64(at)) else {
        into.truncate(start)
        return false
      }

      into.push(byte)
    }

    true
  }
}

fn byte_at(address: u64) -> u8? {
  at = Int(address % 8)
  for payment in Payment.all {
    if address -% payment.address < 8 { return payment.amount.le_bytes()[at] }
    if address -% payment.address < 16 { return payment.card.le_bytes()[at] }
    if address -% payment.card < 4 { return (try payment.number).le_bytes()[at] }
  }

  none
}

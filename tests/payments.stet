// Two short queues of payments in a sparse memory, for tests and scripts to share.

import ../snappoint { Field, Record, Symbols, Target, Type, Variable }

pub fn symbols() -> Symbols {
  pointer = Type.pointer(:record("Payment"))
  fields = [
    Field { name: "amount", offset: 0, type: :i64 },
    Field { name: "next", offset: 8, type: pointer },
  ]

  Symbols(
    [Record { name: "Payment", size: 16, fields, link: "next" }],
    [
      Variable { name: "p", type: pointer, location: :register(0) },
      Variable { name: "q", type: pointer, location: :register(1) },
      Variable { name: "count", type: :u32, location: :address(0x800) },
    ],
  )
}

// `p` points to a payment of 100, which links to `q`'s, of 20. That one's link is `last_link`, and
// can't be read if it's none. Nor can any other memory, apart from `count`.
pub data Payments { last_link: u64? = 0 }

pub Payments is Target {
  fn register(self, number: u8) -> u64? { [u64(0x1000), 0x2000].get(number) }

  fn read(self, address: u64, size: Size, edit into: List<u8>) -> Bool {
    var bytes = List<u8>()
    for at in 0..size { bytes.push(@byte_at(address + u64(at)) else return false) }
    into.extend(bytes)
    true
  }
}

fn Payments.byte_at(self, address: u64) -> u8? {
  word: u64 = match address {
    0x800..=0x803 => 7
    0x1000..=0x1007 => 100
    0x1008..=0x100f => 0x2000
    0x2000..=0x2007 => 20
    0x2008..=0x200f => try @last_link
    else => return none
  }

  word.le_bytes()[Int(address % 8)]
}

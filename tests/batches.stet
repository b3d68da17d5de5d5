// A batch of payments and a merchant's name in a sparse memory, for tests and scripts to share.

import ../snappoint { Field, Record, Symbols, Target, Type, Variable }

pub fn symbols() -> Symbols {
  (payment, card) = (Type.record("Payment"), Type.record("Card"))
  Symbols(
    [
      Record { name: "Card", size: 4, fields: [Field { name: "number", offset: 0, type: :u32 }] },
      Record {
        name: "Payment",
        size: 24,
        link: "next",
        fields: [
          Field { name: "amount", offset: 0, type: :i64 },
          Field { name: "card", offset: 8, type: :pointer(card) },
          Field { name: "next", offset: 16, type: :pointer(payment) },
        ],
      },
      Record {
        name: "Batch",
        size: 16,
        fields: [
          Field { name: "items", offset: 0, type: :pointer(payment) },
          Field { name: "count", offset: 8, type: :i32 },
        ],
      },
    ],
    [
      Variable { name: "ring", type: :array(payment, 4), location: :address(0x1000) },
      Variable { name: "batch", type: :record("Batch"), location: :address(0x800) },
      Variable { name: "cards", type: :array(:pointer(card), 2), location: :address(0x900) },
      Variable { name: "name", type: :pointer(:u8), location: :register(0) },
      Variable { name: "tag", type: :array(:u8, 4), location: :address(0x3000) },
    ],
  )
}

// Only the bytes in `memory` can be read.
pub data Service { memory: Map<u64, u8> = Map(), name: u64 = 0x3000 }

pub fn Service.new(items: u64 = 0x1000, count: Int = 3) -> Service {
  var service = Service {}
  service.store(0x800, 8, items)
  service.store(0x808, 4, u64.wrap(count))
  service.store(0x900, 8, 0x2010)
  service.store(0x908, 8, 0x2000)
  service.store(0x3000, 8, 0x39e9_2200_656d_6341)
  for index, amount in [u64(100), 20, 5, 999] {
    card = u64(0x2000 + 16 * index)
    service.store_payment(u64(0x1000 + 24 * index), amount, card, next: 0)
    service.store(card, 4, u64(11 * (index + 1)))
  }

  service
}

pub fn Service.store(edit self, address: u64, size: Size, number: u64) {
  for at, byte in number.le_bytes()[..size] { @memory[address + u64(at)] = byte }
}

pub fn Service.store_payment(edit self, address: u64, amount: u64, card: u64, next: u64) {
  for at, field in [amount, card, next] { @store(address + u64(8 * at), 8, field) }
}

pub Service is Target {
  fn register(self, number: u8) -> u64? { [@name].get(number) }

  fn read(self, address: u64, size: Size, edit into: List<u8>) -> Bool {
    start = into.size
    for at in 0..size {
      byte = @memory.get(address +% u64(at)) else {
        into.truncate(start)
        return false
      }

      into.push(byte)
    }

    true
  }
}

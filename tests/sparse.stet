// A service with a sparse memory, for tests and scripts to share.

import ../snappoint { Symbols, Target }

// Only the bytes in `memory` can be read.
pub data Service { symbols: Symbols, registers: List<u64> = [], memory: Map<u64, u8> = Map() }

pub fn Service.store(edit self, address: Int, bytes: [u8]) {
  for at, byte in bytes { @memory[u64(address + at)] = byte }
}

// Stores the number's low four bytes.
pub fn Service.store_32(edit self, address: Int, number: Int) {
  @store(address, u32.wrap(number).le_bytes())
}

// Each word takes eight bytes.
pub fn Service.store_words(edit self, address: Int, words: [Int]) {
  for at, word in words { @store(address + 8 * at, u64(word).le_bytes()) }
}

pub Service is Target {
  fn register(self, number: u8) -> u64? { @registers.get(number) }

  fn read(self, address: u64, size: Size, edit into: List<u8>) -> Bool {
    start = into.size
    for at in 0..size {
      byte = @memory.get(address +% u64(at)) else {
        into.truncate(start)
        return false
      }

      into.push(byte)
    }

    true
  }
}

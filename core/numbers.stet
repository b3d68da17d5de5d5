// The arithmetic of watch expressions. A hit uses it to find addresses, and a frame to find values.

import ./symbols { Scalar }

// Any value of an i64 or a u64, so that signed and unsigned variables can be mixed without a wrap.
// A bool is 0 or 1, and a pointer is its address.
pub type Number = i128 where -(1 << 63) <= it < 1 << 64

// Why an expression has no value, even though all the bytes that it needs are there.
pub table Fault  | message: Str {
  null_pointer   | "null pointer"
  out_of_bounds  | "index out of bounds"
  divide_by_zero | "division by zero"
  overflow       | "overflow"
}

internal type Operator =
  | add
  | subtract
  | multiply
  | divide
  | remainder
  | bit_and
  | bit_or
  | equal
  | not_equal
  | less
  | less_or_equal
  | greater
  | greater_or_equal
  // These two are for addresses, and wrap around as a machine's do.
  | advance
  | scale
  // Passes on an index, if it's within the length on the right.
  | within
  // Passes on a length, if it's neither negative nor more than the one on the right.
  | at_most

internal fn Operator.apply(self, left: Number, right: Number) -> Number fails Fault {
  match self {
    :add => exact(left + right)
    :subtract => exact(left - right)
    :multiply => exact(left.checked_mul(right) else fail Fault.overflow)
    :divide => if right == 0 { fail Fault.divide_by_zero } else { exact(left / right) }
    :remainder => if right == 0 { fail Fault.divide_by_zero } else { exact(left % right) }
    :bit_and => exact(left & right)
    :bit_or => exact(left | right)
    :equal => Int(left == right)
    :not_equal => Int(left != right)
    :less => Int(left < right)
    :less_or_equal => Int(left <= right)
    :greater => Int(left > right)
    :greater_or_equal => Int(left >= right)
    :advance => u64.wrap(left) +% u64.wrap(right)
    :scale => u64.wrap(left) *% u64.wrap(right)
    :within => if 0 <= left < right { left } else { fail Fault.out_of_bounds }
    :at_most => if 0 <= left <= right { left } else { fail Fault.out_of_bounds }
  }
}

fn exact(result: i128) -> Number fails Fault { Number.of(result) else fail Fault.overflow }

internal fn address_at(base: Number, offset: Int) -> u64 { u64.wrap(base) +% u64.wrap(offset) }

// Returns the number in the low bytes of a word, whatever is in the others.
internal fn from_word(bits: u64, scalar: Scalar) -> Number {
  unused_bits = 64 - 8 * Int(scalar.size)
  raised = bits <<% unused_bits
  if scalar.is_signed { Int.wrap(raised) >> unused_bits } else { raised >> unused_bits }
}

// Returns the number that the bytes begin with.
internal fn from_bytes(bytes: [u8], scalar: Scalar) -> Number {
  claim if bytes.size >= scalar.size { result == number_in(bytes[..scalar.size], scalar.is_signed) }

  from_word(bytes.load_le64_padded(), scalar)
}

// Little-endian, and in two's complement if it's signed.
internal spec fn number_in(bytes: [u8], is_signed: Bool) -> Int {
  is_negative = is_signed and (bytes.last() else 0) >= 0x80
  little_endian(bytes) - if is_negative { 1 << (8 * bytes.size) } else { 0 }
}

test "signed and unsigned numbers mix without wrapping" {
  expect Operator.less.apply(-1, u64.max_value()) == 1
  expect Operator.subtract.apply(3, 5) == -2
  expect Operator.add.apply(u64.max_value(), -1) == u64.max_value() - 1
  expect Operator.divide.apply(Int.min_value(), -1) == i128(1) << 63
}

test "division rounds toward zero, as in C" {
  expect Operator.divide.apply(-7, 2) == -3
  expect Operator.remainder.apply(-7, 2) == -1
  expect each(Operator.divide, Operator.remainder).apply(1, 0) fails Fault.divide_by_zero
}

test "a result that fits neither an i64 nor a u64 is a fault" {
  expect Operator.add.apply(u64.max_value(), 1) fails Fault.overflow
  expect Operator.subtract.apply(Int.min_value(), 1) fails Fault.overflow
  expect Operator.multiply.apply(u64.max_value(), u64.max_value()) fails Fault.overflow
}

test "an index has to be within its array" {
  expect Operator.within.apply(3, 4) == 3
  expect Operator.within.apply(each(-1, 4), 4) fails Fault.out_of_bounds
}

test "a scalar is made from its own bytes alone" (word: u64) {
  bytes = word.le_bytes()
  expect from_bytes(bytes, Scalar { size: 1, is_signed: true }) == i8.wrap(word)
  expect from_bytes(bytes[..2], Scalar { size: 2, is_signed: false }) == u16.wrap(word)
  expect from_bytes(bytes[..5], Scalar { size: 4, is_signed: true }) == i32.wrap(word)
  expect from_bytes(bytes, Scalar { size: 8, is_signed: true }) == Int.wrap(word)
  expect from_bytes(bytes, Scalar { size: 8, is_signed: false }) == word
}

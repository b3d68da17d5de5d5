// Checks that a number which C would take for octal is refused.

import snappoint { BadExpression, Recorder }

import ./hits { hit }
import ./payments { two_payments }

test "a leading zero is refused, both in a watch and in a later expression" {
  found = hit(two_payments(), ["0", "100", "0x010"], allowance: 0)
  expect found.values() == ["0", "100", "16"]

  (text, at) = each(("count & 0644", 8), ("00", 0), ("first(p, 02)", 9))
  message = "a decimal number can't have a leading zero"
  refusal = BadExpression { expression: text, offset: at, message }
  var recorder = Recorder(payments.symbols())
  expect refusal_of(() => { _ = recorder.add(0, [text], reads: 9) }) == refusal
  expect refusal_of(() => { _ = found.frame.evaluate(text) }) == refusal
}

fn refusal_of(call: fn() fails BadExpression) -> BadExpression? {
  call() catch error { return error }
  none
}

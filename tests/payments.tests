import ../snappoint { BadExpression, Recorder, Target }
import ./hits { hit }

const whole = `{amount: 100, next: 0x2000}`
const lost = "<unavailable: memory at 0x1010>"

test "after a refused merge, a field isn't read again if its record was granted" {
  found = hit(two_payments(), ["*p", "p->amount", "p[1].amount", "count"], allowance: 4)
  expect found.read_texts()
    == ["24 at 0x1000 (refused)", "16 at 0x1000", "8 at 0x1010 (refused)", "4 at 0x800"]
  expect found.values() == [whole, "100", lost, "7"] and not found.frame.usage.is_cut_short
}

test "a pointer in a record that was granted is followed without being read again" {
  found = hit(two_payments(), ["*p", "p->next->amount", "p[1].amount"], allowance: 4)
  expect found.read_texts()
    == ["24 at 0x1000 (refused)", "16 at 0x1000", "8 at 0x2000", "8 at 0x1010 (refused)"]
  expect found.values() == [whole, "20", lost] and not found.frame.usage.is_cut_short
}

test "a record isn't read again if each of its fields was granted" {
  found = hit(two_payments(), ["p->amount", "p->next", "*p", "p[1].amount"])
  expect found.read_texts()
    == ["24 at 0x1000 (refused)", "8 at 0x1000", "8 at 0x1008", "8 at 0x1010 (refused)"]
  expect found.values() == ["100", "0x2000", whole, lost] and not found.frame.usage.is_cut_short
}

test "a part that needs no read doesn't cut a hit short, though the allowance is used up" {
  found = hit(two_payments(), ["*p", "p[1].amount", "p->amount"], allowance: 3)
  expect found.read_texts() == ["24 at 0x1000 (refused)", "16 at 0x1000", "8 at 0x1010 (refused)"]
  expect found.values() == [whole, lost, "100"] and not found.frame.usage.is_cut_short
}

test "a part with a byte that's still missing is tried whole" {
  expect hit(two_payments(), ["p->amount", "*p", "p[1].amount"]).read_texts()
    == ["24 at 0x1000 (refused)", "8 at 0x1000", "16 at 0x1000", "8 at 0x1010 (refused)"]
}

test "a leading zero is refused, both in a watch and in a later expression" {
  var recorder = Recorder(symbols())
  id = recorder.add(0, ["0", "100", "0x010"], reads: 0)
  with Target = two_payments() { recorder.pass(0) }
  frame = try recorder.point(id)?.frame(1)
  expect frame.watches().map(((_, outcome)) => "{outcome}") == ["0", "100", "16"]

  (text, at) = each(("count & 0644", 8), ("00", 0), ("first(p, 02)", 9))
  message = "a decimal number can't have a leading zero"
  refusal = BadExpression { expression: text, offset: at, message }
  expect refusal_of(() => { _ = recorder.add(0, [text], reads: 9) }) == refusal
  expect refusal_of(() => { _ = frame.evaluate(text) }) == refusal
}

fn refusal_of(call: fn() fails BadExpression) -> BadExpression? {
  call() catch error { return error }
  none
}

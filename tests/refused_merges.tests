// Examples of the reads that follow a refused merge. refusals.tests compares them with a model.

import ./hits { hit }
import ./payments { two_payments }

const whole = `{amount: 100, next: 0x2000}`
const lost = "<unavailable: memory at 0x1010>"

test "after a refused merge, a field isn't read again if its record was granted" {
  found = hit(two_payments(), ["*p", "p->amount", "p[1].amount", "count"], allowance: 4)
  expect found.read_texts()
    == ["24 at 0x1000 (refused)", "16 at 0x1000", "8 at 0x1010 (refused)", "4 at 0x800"]
  expect found.values() == [whole, "100", lost, "7"] and not found.frame.usage.is_cut_short
}

test "a pointer in a record that was granted is followed without being read again" {
  found = hit(two_payments(), ["*p", "p->next->amount", "p[1].amount"], allowance: 4)
  expect found.read_texts()
    == ["24 at 0x1000 (refused)", "16 at 0x1000", "8 at 0x2000", "8 at 0x1010 (refused)"]
  expect found.values() == [whole, "20", lost] and not found.frame.usage.is_cut_short
}

test "a record isn't read again if each of its fields was granted" {
  found = hit(two_payments(), ["p->amount", "p->next", "*p", "p[1].amount"])
  expect found.read_texts()
    == ["24 at 0x1000 (refused)", "8 at 0x1000", "8 at 0x1008", "8 at 0x1010 (refused)"]
  expect found.values() == ["100", "0x2000", whole, lost] and not found.frame.usage.is_cut_short
}

test "a part that needs no read doesn't cut a hit short, though the allowance is used up" {
  found = hit(two_payments(), ["*p", "p[1].amount", "p->amount"], allowance: 3)
  expect found.read_texts() == ["24 at 0x1000 (refused)", "16 at 0x1000", "8 at 0x1010 (refused)"]
  expect found.values() == [whole, lost, "100"] and not found.frame.usage.is_cut_short
}

test "a part with a byte that's still missing is tried whole" {
  expect hit(two_payments(), ["p->amount", "*p", "p[1].amount"]).read_texts()
    == ["24 at 0x1000 (refused)", "8 at 0x1000", "16 at 0x1000", "8 at 0x1010 (refused)"]
}

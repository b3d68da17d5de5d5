// Checks that a hit doesn't wait for list items that aren't there.

import ../snappoint { Usage }
import ../tests/payments { two_payments }
import ../tests/timing { WrongAnswer, compare_with_ten }

const reads = 100_000

fn watch_two_payments(last_link: Int, amounts: Str) {
  found = compare_with_ten(two_payments(last_link), "first(p, #).amount; count", 100_000, reads)
  if found.values != [amounts, "7"] or found.usage != Usage { reads: 3 } {
    fail WrongAnswer { values: found.values }
  }
}

const shapes: List<Text> = [
  "first(p, #)",
  "first(*p, #).amount",
  "first(q->next, #).amount",
  "first(p, #).next->next->amount",
  "first(p, #).amount; count; first(q, #).amount",
  "first(p, #).amount; first(p, #).next; first(p, #).next->amount",
  "first(p, 1); first(p, 5).next; p->next->next->amount; first(p, #).amount",
]

fn main() {
  watch_two_payments(last_link: 0, amounts: "[100, 20]")
  watch_two_payments(last_link: 0x1000, amounts: "[100, 20, <loops back>]")

  // The list ends, loops back to either node, leads nowhere, or has a link that can't be read.
  endings: List<Int?> = [0, 0x1000, 0x2000, 0x3000, none]
  for watches in shapes {
    for last_link in endings {
      _ = compare_with_ten(two_payments(last_link), watches, 10_000, reads)
    }
  }
}

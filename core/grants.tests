import random

// Most spans are short, so that there are several pages, and a few reach across pages.
fn any_span(edit rng: random.Rng) -> Span {
  longest = if rng.below(100) == 0 { 400 } else { 3 }
  Span { address: u64(rng.below(1500)), size: 1 + rng.below(longest) }
}

fn Grant.holds(self, span: Span) -> Bool {
  @part.address <= span.address and span.end() <= @part.end()
}

test "it agrees with a plain list of the grants" (seed: u32) {
  var rng = random.new(seed), grants = Grants()
  for count in [700, 20] {
    var plain = List<Grant>(), is_granted = List.filled(2000, false)
    for start in 0..count {
      span = any_span(edit rng)
      (from, to) = (Int(span.address), Int(span.end()))
      expect grants.cover(span) == not is_granted[from..to].has(false)
      if grants.around(span) is some(found) {
        expect plain.has(found) and found.holds(span)
        continue
      }

      expect not plain.any(grant => grant.holds(span))
      grants.add(Grant { part: span, start })
      plain.push(Grant { part: span, start })
      for at in from..to { is_granted[at] = true }
    }

    grants.clear()
  }
}

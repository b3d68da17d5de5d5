import random

// Most spans are short, so that there are several pages, and a few reach across pages.
fn any_span(edit rng: random.Rng) -> Span {
  longest = if rng.below(100) == 0 { 400 } else { 3 }
  Span { address: u64(rng.below(1500)), size: 1 + rng.below(longest) }
}

fn Grant.holds(self, span: Span) -> Bool {
  @part.address <= span.address and span.end() <= @part.end()
}

test "it agrees with a plain list of the grants" (seed: u32) {
  var rng = random.new(seed), grants = Grants()
  for count in [700, 20] {
    var plain = List<Grant>(), is_granted = List.filled(2000, false)
    for start in 0..count {
      var span = any_span(edit rng)

      // Long spans of one size overlap, but never lie inside each other.
      if start > 400 and seed % 2 == 0 { span.size = 400 }
      (from, to) = (Int(span.address), Int(span.end()))
      expect grants.cover(span) == not is_granted[from..to].has(false)
      if grants.around(span) is some(found) {
        expect plain.has(found) and found.holds(span)
        continue
      }

      expect not plain.any(grant => grant.holds(span))
      grants.add(Grant { part: span, start })
      plain.push(Grant { part: span, start })
      for at in from..to { is_granted[at] = true }
    }

    grants.clear()
  }
}

test "many grants can lie across the start of a page" {
  var grants = Grants()
  for address in 0..u64(2000) {
    grants.add(Grant { part: Span { address, size: 1 }, start: 0 })
  }

  var long = List.filled_by(600, at => Span { address: u64(at), size: 1000 })
  if each(false, true) { long.reverse() }
  for part in long { grants.add(Grant { part, start: 0 }) }
  expect long.all(span => grants.around(span)?.part == span) and grants.pages.size < 50
}

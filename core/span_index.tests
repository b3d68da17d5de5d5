import random

// Most spans are short, so that there are several pages, and a few reach across pages.
fn any_span(edit rng: random.Rng) -> Span {
  longest = if rng.below(100) == 0 { 400 } else { 3 }
  Span { address: u64(rng.below(1500)), size: 1 + rng.below(longest) }
}

fn SavedSpan.holds(self, span: Span) -> Bool {
  @span.address <= span.address and span.end() <= @span.end()
}

test "it agrees with a plain list of the spans" (seed: u32) {
  var rng = random.new(seed), index = SpanIndex()
  for count in [700, 20] {
    var plain = List<SavedSpan>(), is_saved = List.filled(2000, false)
    for start in 0..count {
      var span = any_span(edit rng)

      // Long spans of one size overlap, but never lie inside each other.
      if start > 400 and seed % 2 == 0 { span.size = 400 }
      (from, to) = (Int(span.address), Int(span.end()))
      expect index.cover(span) == not is_saved[from..to].has(false)
      if index.around(span) is some(found) {
        expect plain.has(found) and found.holds(span)
        continue
      }

      expect not plain.any(saved => saved.holds(span))
      index.add(SavedSpan { span, start })
      plain.push(SavedSpan { span, start })
      for at in from..to { is_saved[at] = true }
    }

    index.clear()
  }
}

test "many spans can lie across the start of a page" {
  var index = SpanIndex()
  for address in 0..u64(2000) {
    index.add(SavedSpan { span: Span { address, size: 1 }, start: 0 })
  }

  var long = List.filled_by(600, at => Span { address: u64(at), size: 1000 })
  if each(false, true) { long.reverse() }
  for span in long { index.add(SavedSpan { span, start: 0 }) }
  expect long.all(span => index.around(span)?.span == span) and index.pages.size < 50
}

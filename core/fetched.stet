// The reads that the current hit has made. A plan can't know that two pointers are equal, or that a
// list is circular, so a hit looks here before it spends a read.

import ./tape { Span }

// An entry from an earlier hit counts as vacant, so that the table never has to be cleared.
type Entry { hit: Int, span: Span, start: Size? }

// A hash table with linear probing. It's never more than half full, so a search ends at a vacancy.
internal type Fetched { entries: List<Entry>, hit: Int = 1 } where entries.size.is_power_of_two()

// Where the span's bytes are on the tape (none if they were refused), or where its entry would go.
internal type Lookup = found(Size?) | vacant(Size)

// `most` is how many spans a hit can add.
internal fn Fetched.new(most: Size) -> Fetched {
  unused = Entry { hit: 0, span: Span { address: 0, size: 0 }, start: none }
  Fetched { entries: List.filled(4 << most.bit_width(), unused) }
}

internal fn Fetched.start_hit(edit self) { @hit += 1 }

internal fn Fetched.look_up(self, span: Span) -> Lookup {
  mask = @entries.size - 1
  home = Int((span.address *% 0x9e37_79b9_7f4a_7c15) >> 32)
  for distance in 0..@entries.size {
    position = (home + distance) & mask
    entry = @entries[position]
    if entry.hit != @hit { return :vacant(position) }
    if entry.span == span { return :found(entry.start) }
  }

  panic("a hit added more spans than its table was made for")
}

internal fn Fetched.add(edit self, vacancy: Size, span: Span, start: Size?) {
  @entries[vacancy] = Entry { hit: @hit, span, start }
}

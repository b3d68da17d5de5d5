// Every read that the current hit has made, whether it was granted or refused. A plan can't know
// that two pointers are equal, so a hit looks here for the same address and size before it reads.

import ./tape { Span }

// An entry from an earlier hit counts as vacant, so that the table never has to be cleared.
type Entry { hit: Int, span: Span, start: Size? }

// A hash table with linear probing. It's never more than half full, so a search ends at a vacancy.
internal type ReadLog { entries: List<Entry>, hit: Int = 1 } where entries.size.is_power_of_two()
  claim every entry in @entries { entry.hit <= @hit }
  claim every position, entry in @entries {
    if entry.hit == @hit { leads_to(@entries, @hit, entry.span, position) }
  }

// Where the span's bytes are on the tape (none if they were refused), or where its entry would go.
internal type Lookup = found(Size?) | vacant(Size) | full

// `most` is how many spans a hit can add.
internal fn ReadLog.new(most: Size) -> ReadLog {
  claim result.capacity() >= most

  unused = Entry { hit: 0, span: Span { address: 0, size: 0 }, start: none }
  ReadLog { entries: List.filled(4 << most.bit_width(), unused) }
}

internal fn ReadLog.start_hit(edit self) {
  claim @size() == 0 and @capacity() == (old self).capacity()
  claim every span: Span { not @has(span) }

  @hit = @hit.checked_add(1) else too_many_hits()
}

// At a hit every 30 ns, the first count to overflow would take over 60 years.
pub fn too_many_hits() -> never { panic("a point was hit more often than it can count") }

internal fn ReadLog.look_up(self, span: Span) -> Lookup {
  claim match result {
    :found(start) => @maps(span, start)
    :vacant(position) => not @has(span) and @is_vacancy_for(span, position)
    :full => @size() > @capacity()
  }

  for distance in 0..@entries.size {
    // Every entry that's been passed is another span's, so a vacancy means that this one is absent.
    invariant every passed in 0..distance {
      entry = @entries[probe(span, passed, @entries.size)]
      entry.hit == @hit and entry.span != span
    }

    position = probe(span, distance, @entries.size)
    entry = @entries[position]
    if entry.hit != @hit { return :vacant(position) }
    if entry.span == span { return :found(entry.start) }
  }

  prove every position in 0..@entries.size { @entries[position].hit == @hit } by {
    probe_reaches(span, position, @entries.size)
  }

  :full
}

internal fn ReadLog.add(edit self, vacancy: Size, span: Span, start: Size?) {
  proved require @is_vacancy_for(span, vacancy)
  claim @size() == (old self).size() + 1 and @capacity() == (old self).capacity()
  claim every other: Span { @has(other) == (other == span or (old self).has(other)) }
  claim every end: Size {
    if (old self).ends_by(end) and ends_by(span, start, end) { @ends_by(end) }
  }

  @entries[vacancy] = Entry { hit: @hit, span, start }
}

// Where a search for the span looks, once it has passed this many entries.
fn probe(span: Span, distance: Size, size: Size) -> Size {
  require size.is_power_of_two()
  claim result < size

  (home(span) + distance) & (size - 1)
}

fn home(span: Span) -> Int { Int((span.address *% 0x9e37_79b9_7f4a_7c15) >> 32) }

// How many spans this hit has added, and how many it may add and still leave a vacancy.
internal spec fn ReadLog.size(self) -> Int { @entries.count(entry => entry.hit == @hit) }
internal spec fn ReadLog.capacity(self) -> Int { @entries.size - 1 }

internal spec fn ReadLog.has(self, span: Span) -> Bool {
  any entry in @entries { entry.hit == @hit and entry.span == span }
}

spec fn ReadLog.maps(self, span: Span, start: Size?) -> Bool {
  @entries.has(Entry { hit: @hit, span, start })
}

spec fn ReadLog.is_vacancy_for(self, span: Span, position: Size) -> Bool {
  position < @entries.size
    and @entries[position].hit != @hit
    and leads_to(@entries, @hit, span, position)
}

// A search for the span meets no vacancy before this position.
spec fn leads_to(entries: [Entry], hit: Int, span: Span, position: Int) -> Bool {
  entries.size <= Size.max_items()
    and entries.size.is_power_of_two()
    and any distance in 0..entries.size {
      probe(span, distance, entries.size) == position
        and every passed in 0..distance { entries[probe(span, passed, entries.size)].hit == hit }
    }
}

// The bytes of every span lie within a tape that has this many.
internal spec fn ReadLog.ends_by(self, end: Int) -> Bool {
  every entry in @entries { entry.hit != @hit or ends_by(entry.span, entry.start, end) }
}

spec fn ends_by(span: Span, start: Size?, end: Int) -> Bool {
  at = start else return true
  at + span.size <= end
}

proof fn probe_reaches(span: Span, position: Size, size: Size) {
  require size.is_power_of_two() and position < size
  claim any distance in 0..size { probe(span, distance, size) == position }

  first = home(span) % size
  steps = if position >= first { position - first } else { position + size - first }
  prove (home(span) + steps) % size == position
  prove probe(span, steps, size) == position
}

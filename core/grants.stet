// Finds granted bytes by their address. The service waits for each call, so none takes much longer
// with many grants than with a few, in whatever order they came.

import ./tape { Span }

// `start` is where the part's bytes begin on the tape.
internal data Grant { part: Span, start: Size }

internal fn Grant.start_of(self, inside: Span) -> Size {
  @start + Int(inside.address - @part.address)
}

// The grants are known to leave no gap from this one's address up to `reach`.
type Entry { grant: Grant, reach: i128 }

// Answers for the addresses up to the next page's `from`, so a long grant may be on several pages.
// No grant lies inside another, so they're in order both of address and of end.
type Page { from: u64, entries: List<Entry> }

// This bounds how many entries an insertion has to move.
const page_size = 128

// Most hits need only the first page, which keeps its memory from one to the next.
internal type Grants { pages: List<Page> = [Page { from: 0, entries: [] }] }
  claim @pages.size > 0

internal fn Grants.new() -> Grants { Grants {} }

internal inline fn Grants.clear(edit self) {
  if @pages.size > 1 { @pages.truncate(1) }
  @pages[0].entries.clear()
}

// The new grant mustn't lie inside an earlier one. It takes the place of any that lie inside it.
internal inline fn Grants.add(edit self, new: Grant) {
  claim every end: Size {
    if (old self).ends_by(end) and new.ends_by(end) { @ends_by(end) }
  }

  // Most grants come in order of address.
  edit page = @pages[@pages.size - 1]
  is_last = if page.entries.last() is some(last) {
    last.grant.part.address < new.part.address
  } else {
    true
  }

  if is_last and page.from <= new.part.address and page.entries.size < page_size {
    page.entries.push(Entry { grant: new, reach: new.part.end() })
  } else {
    @add_anywhere(new)
  }
}

fn Grants.add_anywhere(edit self, new: Grant) {
  claim every end: Size {
    if (old self).ends_by(end) and new.ends_by(end) { @ends_by(end) }
  }

  for index in reverse @page_of(new.part.address)..@page_of(new.part.end() - 1) + 1 {
    from = @pages[index].from
    edit entries = @pages[index].entries
    insert(edit entries, new)

    // Of the grants that reach in from earlier pages, only the one that goes furthest matters.
    if entries.get(1) is some(second) and second.grant.part.address <= from {
      _ = entries.remove(0)
    }

    if entries.size > page_size {
      upper = entries.split_off(page_size / 2)
      @pages.insert(index + 1, Page { from: upper[0].grant.part.address, entries: upper })
    }
  }
}

inline fn insert(edit entries: List<Entry>, new: Grant) {
  first = entries.partition_point(each => each.grant.part.address < new.part.address)
  inside = entries[first..].partition_point(each => each.grant.part.end() <= new.part.end())
  entries.remove_range(first, first + inside)
  entries.insert(first, Entry { grant: new, reach: new.part.end() })
}

// Adds each of the others that doesn't lie inside one of these.
internal fn Grants.add_all(edit self, others: Grants) {
  claim every end: Size {
    if (old self).ends_by(end) and others.ends_by(end) { @ends_by(end) }
  }

  for page in others.pages {
    for entry in page.entries {
      if @around(entry.grant.part) is none { @add(entry.grant) }
    }
  }
}

// Finds a grant that has all of the span.
internal inline fn Grants.around(self, span: Span) -> Grant? {
  if @pages[0].entries.is_empty() { return none }
  grant = try @at(span.address)
  if span.end() <= grant.part.end() { grant } else { none }
}

// Of the grants that have this byte, returns the one that goes furthest.
internal inline fn Grants.at(self, address: i128) -> Grant? {
  (page, index) = try @find(address)
  @pages[page].entries[index].grant
}

// Whether the grants have all of the span between them. It remembers how far it got, so asking
// again doesn't pass the same grants.
internal inline fn Grants.cover(edit self, span: Span) -> Bool {
  (first_page, first) = @find(span.address) else return false
  var reach = @pages[first_page].entries[first].reach
  while reach < span.end() and @at(reach) is some(next) { reach = next.part.end() }

  @pages[first_page].entries[first].reach = reach
  reach >= span.end()
}

inline fn Grants.find(self, address: i128) -> (Size, Size)? {
  page = @page_of(address)
  entries = @pages[page].entries
  index = try Size.of(entries.partition_point(each => each.grant.part.address <= address) - 1)
  if address < entries[index].grant.part.end() { (page, index) } else { none }
}

inline fn Grants.page_of(self, address: i128) -> Size {
  @pages[1..].partition_point(page => page.from <= address)
}

// The bytes of every grant lie within a tape that has this many.
internal spec fn Grants.ends_by(self, end: Int) -> Bool {
  every page in @pages {
    every entry in page.entries { entry.grant.ends_by(end) }
  }
}

internal spec fn Grant.ends_by(self, end: Int) -> Bool { @start + @part.size <= end }

// Finds saved bytes by their address. The service waits for each call, so none takes much longer
// with many spans than with a few, in whatever order they came.

import ./tape { Span }

// `start` is where the span's bytes begin on the tape.
internal data SavedSpan { span: Span, start: Size }

internal fn SavedSpan.start_of(self, inside: Span) -> Size {
  @start + Int(inside.address - @span.address)
}

// The spans are known to leave no gap from this one's address up to `reach`.
type Entry { saved: SavedSpan, reach: i128 }

// Answers for the addresses up to the next page's `from`, so a long span may be on several pages.
// No span lies inside another, so they're in order both of address and of end.
type Page { from: u64, entries: List<Entry> }

// This bounds how many entries an insertion has to move.
const page_size = 128

// Most hits need only the first page, which keeps its memory from one to the next.
internal type SpanIndex { pages: List<Page> = [Page { from: 0, entries: [] }] }
  claim @pages.size > 0

internal fn SpanIndex.new() -> SpanIndex { SpanIndex {} }

internal inline fn SpanIndex.clear(edit self) {
  if @pages.size > 1 { @pages.truncate(1) }
  @pages[0].entries.clear()
}

// The new span mustn't lie inside an earlier one. It takes the place of any that lie inside it.
internal inline fn SpanIndex.add(edit self, new: SavedSpan) {
  claim every end: Size {
    if (old self).ends_by(end) and new.ends_by(end) { @ends_by(end) }
  }

  // Most spans come in order of address.
  edit page = @pages[@pages.size - 1]
  is_last = if page.entries.last() is some(last) {
    last.saved.span.address < new.span.address
  } else {
    true
  }

  if is_last and page.from <= new.span.address and page.entries.size < page_size {
    page.entries.push(Entry { saved: new, reach: new.span.end() })
  } else {
    @add_anywhere(new)
  }
}

fn SpanIndex.add_anywhere(edit self, new: SavedSpan) {
  claim every end: Size {
    if (old self).ends_by(end) and new.ends_by(end) { @ends_by(end) }
  }

  for index in reverse @page_of(new.span.address)..@page_of(new.span.end() - 1) + 1 {
    from = @pages[index].from
    edit entries = @pages[index].entries
    insert(edit entries, new)

    // Of the spans that reach in from earlier pages, only the one that goes furthest matters.
    if entries.get(1) is some(second) and second.saved.span.address <= from {
      _ = entries.remove(0)
    }

    if entries.size > page_size {
      upper = entries.split_off(page_size / 2)
      @pages.insert(index + 1, Page { from: upper[0].saved.span.address, entries: upper })
    }
  }
}

inline fn insert(edit entries: List<Entry>, new: SavedSpan) {
  first = entries.partition_point(each => each.saved.span.address < new.span.address)
  inside = entries[first..].partition_point(each => each.saved.span.end() <= new.span.end())
  entries.remove_range(first, first + inside)
  entries.insert(first, Entry { saved: new, reach: new.span.end() })
}

// Adds each of the others that doesn't lie inside one of these.
internal fn SpanIndex.add_all(edit self, others: SpanIndex) {
  claim every end: Size {
    if (old self).ends_by(end) and others.ends_by(end) { @ends_by(end) }
  }

  for page in others.pages {
    for entry in page.entries {
      if @around(entry.saved.span) is none { @add(entry.saved) }
    }
  }
}

// Finds a saved span that has all of this one.
internal inline fn SpanIndex.around(self, span: Span) -> SavedSpan? {
  if @pages[0].entries.is_empty() { return none }
  saved = try @at(span.address)
  if span.end() <= saved.span.end() { saved } else { none }
}

// Of the spans that have this byte, returns the one that goes furthest.
internal inline fn SpanIndex.at(self, address: i128) -> SavedSpan? {
  (page, index) = try @find(address)
  @pages[page].entries[index].saved
}

// Whether the saved spans have all of this one between them. It remembers how far it got, so asking
// again doesn't pass the same spans.
internal inline fn SpanIndex.cover(edit self, span: Span) -> Bool {
  (first_page, first) = @find(span.address) else return false
  var reach = @pages[first_page].entries[first].reach
  while reach < span.end() and @at(reach) is some(next) { reach = next.span.end() }

  @pages[first_page].entries[first].reach = reach
  reach >= span.end()
}

inline fn SpanIndex.find(self, address: i128) -> (Size, Size)? {
  page = @page_of(address)
  entries = @pages[page].entries
  index = try Size.of(entries.partition_point(each => each.saved.span.address <= address) - 1)
  if address < entries[index].saved.span.end() { (page, index) } else { none }
}

inline fn SpanIndex.page_of(self, address: i128) -> Size {
  @pages[1..].partition_point(page => page.from <= address)
}

// The bytes of every span lie within a tape that has this many.
internal spec fn SpanIndex.ends_by(self, end: Int) -> Bool {
  every page in @pages {
    every entry in page.entries { entry.saved.ends_by(end) }
  }
}

internal spec fn SavedSpan.ends_by(self, end: Int) -> Bool { @start + @span.size <= end }

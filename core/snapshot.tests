fn piece(address: u64, text: Str) -> Region { Region { address, bytes: copy text.bytes } }

test "pieces that touch or overlap are joined, and a gap is never filled in" {
  snapshot = Snapshot(Map(), [piece(12, "cde"), piece(16, "g"), piece(10, "ab"), piece(13, "d")])
  expect snapshot.regions == [piece(10, "abcde"), piece(16, "g")]
  expect snapshot.bytes_at(11, 4) == "bcde".bytes
  expect snapshot.bytes_at(each(9, 11, 14, 15, 16), 5) is none
}

test "the last byte of the address space isn't followed by the first" {
  snapshot = Snapshot(Map(), [piece(u64.max_value(), "z"), piece(0, "a")])
  expect snapshot.bytes_at(u64.max_value(), 1) == "z".bytes
  expect snapshot.bytes_at(u64.max_value(), 2) is none
}

type Small = u8 where 1 <= it <= 24

// Each byte of this memory holds its own address.
fn counting(start: Small, size: Small) -> List<u8> { List.filled_by(size, at => u8(start + at)) }

test "bytes are found just if some piece had each" (
  pieces: [(Small, Small)],
  at: Small,
  size: Small,
) {
  regions = pieces.map(((start, count)) => Region { address: start, bytes: counting(start, count) })
  saved = regions.flat_map(region => region.bytes)
  snapshot = Snapshot(Map(), regions)
  if counting(at, size).all(byte => saved.has(byte)) {
    expect snapshot.bytes_at(at, size) == counting(at, size)[..]
  } else {
    expect snapshot.bytes_at(at, size) is none
  }
}

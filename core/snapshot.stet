// The registers and the scraps of memory that one hit saved.

pub data Region { address: u64, bytes: List<u8> }

pub type Snapshot { registers: Map<u8, u64>, pub readonly regions: List<Region> }
  // Regions are in order, with a gap after each, so a value is never split between two.
  claim every later in 0..@regions.size {
    every earlier in 0..later { @regions[earlier].end() < @regions[later].address }
  }

fn Region.end(self) -> i128 { i128(@address) + @bytes.size }

// The pieces can come in any order, and can overlap.
internal fn Snapshot.new(take registers: Map<u8, u64>, take pieces: List<Region>) -> Snapshot {
  pieces.sort_by(piece => piece.address)

  var regions = List<Region>()
  for piece in take pieces {
    if edit regions.last() is some(last) and piece.address <= last.end() {
      overlap = last.end() - piece.address
      if overlap < piece.bytes.size { last.bytes.extend(piece.bytes[Int(overlap)..]) }
    } else {
      regions.push(piece)
    }
  }

  Snapshot { registers, regions }
}

internal fn Snapshot.register(self, number: u8) -> u64? { @registers.get(number) }

// Returns none unless every one of the bytes was saved.
internal fn Snapshot.bytes_at(self, address: u64, size: Size) -> [u8]? {
  claim (result is not none) == any region in @regions { region.holds(address, size) }
  claim every region in @regions {
    if region.holds(address, size) {
      result == region.bytes[Int(address - region.address)..][..size]
    }
  }

  region = try @regions.get(@regions.partition_point(each => each.address <= address) - 1)
  if i128(address) + size > region.end() { return none }
  region.bytes[Int(address - region.address)..][..size]
}

spec fn Region.holds(self, address: u64, size: Int) -> Bool {
  @address <= address and address + size <= @address + @bytes.size
}

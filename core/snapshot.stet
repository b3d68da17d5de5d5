// The registers and the scraps of memory that one hit saved.

pub data Region { address: u64, bytes: List<u8> }

pub type Snapshot { registers: Map<u8, u64>, pub readonly regions: List<Region> }
  // Regions are in order, with a gap after each, so a value is never split between two.
  claim every later in 0..@regions.size {
    every earlier in 0..later { @regions[earlier].end() < @regions[later].address }
  }

fn Region.end(self) -> i128 { i128(@address) + @bytes.size }

// The pieces can come in any order, and can overlap.
internal fn Snapshot.new(take registers: Map<u8, u64>, take pieces: List<Region>) -> Snapshot {
  claim identical(result.registers, registers)
  claim result.is_made_of(pieces)

  pieces.sort_by(piece => piece.address)
  spec sorted = pieces

  var regions = List<Region>()
  for index, piece in take pieces {
    // The regions so far have only the pieces' bytes, and cover each piece that's done.
    invariant every region in regions { region.comes_from(old pieces) }
    invariant every done in 0..index { is_within(sorted[done], regions) }

    if edit regions.last() is some(last) and piece.address <= last.end() {
      last.absorb(piece)
    } else {
      regions.push(piece)
    }
  }

  Snapshot { registers, regions }
}

// Adds the bytes of the piece that lie past this region's end.
fn Region.absorb(edit self, piece: Region) {
  require @address <= piece.address <= @end()
  claim @address == old @address and @end() == max((old self).end(), piece.end())
  claim every address: u64 {
    @byte_at(address) == ((old self).byte_at(address) else piece.byte_at(address))
  }

  overlap = @end() - piece.address
  if overlap < piece.bytes.size { @bytes.extend(piece.bytes[Int(overlap)..]) }
}

internal fn Snapshot.register(self, number: u8) -> u64? { @registers.get(number) }

// Returns none unless every one of the bytes was saved.
internal fn Snapshot.bytes_at(self, address: u64, size: Size) -> [u8]? {
  claim (result is not none) == any region in @regions { region.holds(address, size) }
  claim every region in @regions {
    if region.holds(address, size) {
      result == region.bytes[Int(address - region.address)..][..size]
    }
  }

  region = try @regions.get(@regions.partition_point(each => each.address <= address) - 1)
  if i128(address) + size > region.end() { return none }
  region.bytes[Int(address - region.address)..][..size]
}

spec fn Region.holds(self, address: u64, size: Int) -> Bool {
  @address <= address and address + size <= @address + @bytes.size
}

spec fn Region.byte_at(self, address: u64) -> u8? {
  if @holds(address, 1) { @bytes[address - @address] } else { none }
}

// No byte is made up or moved, and no piece's addresses are lost.
internal spec fn Snapshot.is_made_of(self, pieces: [Region]) -> Bool {
  (every region in @regions { region.comes_from(pieces) })
    and (every piece in pieces { is_within(piece, @regions) })
}

spec fn Region.comes_from(self, pieces: [Region]) -> Bool {
  every address: u64 {
    @byte_at(address) is none or any piece in pieces { piece.byte_at(address) == @byte_at(address) }
  }
}

spec fn is_within(piece: Region, regions: [Region]) -> Bool {
  any region in regions { region.holds(piece.address, piece.bytes.size) }
}

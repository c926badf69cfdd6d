import random

fn builder_of(regions: [(u64, Size)]) -> Builder {
  var builder = Builder()
  for (address, size) in regions { builder.add(address, size) }
  builder
}

// The drawn regions are among this many addresses.
const span = 300

// `positions` has the place in the file of each byte from `base`, and `ends` the regions' ends.
type Drawn { base: u64, layout: Layout, positions: List<Int?>, ends: List<Int> }

// It also checks that just the regions which share a byte with an earlier one are refused.
fn draw(seed: u64) -> Drawn {
  var rng = random.new(seed), builder = Builder(), file_size = 0
  var positions = List.filled_by<Int?>(span, _ => none), ends = List<Int>()
  base = [0, 0x7f00_0000_1008, u64.max_value() - (span - 1)][rng.below(3)]
  for _ in 0..1 + rng.below(30) {
    start = rng.below(span / 4) * 4
    end = min(start + [0, 1, 4, 4, 5, 8, 20, 64][rng.below(8)], span)
    if positions[start..end].any(position => position is not none) {
      expect builder.add(base + u64(start), end - start) fails :overlap
      continue
    }

    skipped = [0, 0, 3][rng.below(3)]
    builder.add(base + u64(start), end - start)
    builder.skip(u64(skipped))
    for at in start..end { positions[at] = file_size + at - start }
    file_size += end - start + skipped
    ends.push(end)
  }

  layout = builder.finish()
  expect layout.file_size == file_size
  Drawn { base, layout, positions, ends }
}

test "bytes have a place just if none of them is in a gap" (seed: u64) {
  drawn = draw(seed)
  for size in [0, 1, 2, 9, 70] {
    for at in 0..=span - max(size, 1) {
      is_inside = drawn.positions[at..at + max(size, 1)].all(position => position is not none)
      expect (drawn.layout.place(drawn.base + u64(at), u64(size)) is not none)
        == (is_inside or (size == 0 and drawn.ends.has(at)))
    }
  }
}

test "offsets keep the order and the alignment of addresses, and lead back to them" (seed: u64) {
  drawn = draw(seed)
  var previous = -1, shifts = Set<u64>()
  for at in 0..span {
    address = drawn.base + u64(at)
    offset = drawn.layout.place(address, 1) else continue
    expect previous < offset < drawn.layout.end() and drawn.layout.address_of(offset) == address
    shifts.add((address - u64(offset)) % 64)
    previous = offset
  }

  expect shifts.size <= 1
}

test "blocks are placed side by side as they are one at a time" (seed: u64) {
  drawn = draw(seed)
  addresses = List.filled_by(span + 3, at => drawn.base +% u64(at * 37 % (span + 3)) -% 1)
  for size in [0, 1, 9, u64.max_value()] {
    var offsets = List.filled(addresses.size, u64(0))
    drawn.layout.place_blocks(addresses, List.filled(addresses.size, size), edit offsets)
    expect offsets == addresses.map(address => {
      drawn.layout.place(address, max(size, 1)).map(offset => u64(offset)) else nowhere
    })
  }
}

test "a value gets its byte's offset, or one that no byte has" (seed: u64) {
  drawn = draw(seed)
  first = drawn.positions.find_where(position => position is not none) else return
  addresses = [u64.max_value()] + List.filled_by(span - first, n => drawn.base + u64(first + n))
  offsets = addresses.map(address => drawn.layout.place(address, 1))
  origin = offsets[1] else panic("it's in a region")
  var values = copy addresses
  drawn.layout.measure_from(origin, edit values)
  for n, distance in values {
    offset = Size(origin + Int(distance))
    expect drawn.layout.offset_of(addresses[n]) == offset
    expect if offsets[n] is none { not offsets.has(offset) } else { offsets[n] == offset }
  }
}

test "each byte is read from its own place in the file" (seed: u64) {
  drawn = draw(seed)
  var expected = List.filled(span + 40, u8(255))
  for at, position in drawn.positions {
    offset = drawn.layout.place(drawn.base + u64(at), 1) else continue
    expected[offset] = u8((position else panic("it's in a region")) % 251)
  }

  for offset in 0..span by 7 {
    var buffer = List.filled(offset % 40, u8(255))
    drawn.layout.fill(offset, edit buffer, (position, edit part) => {
      for n, edit byte in part { byte = u8((position + n) % 251) }
    })

    expect buffer[..] == expected[offset..offset + buffer.size]
  }
}

test "a gap of any size takes up at most 64 offsets" {
  expect builder_of([(u64.max_value() - 63, 64), (0, 64), (1 << 40, 3)]).finish().end() == 256
}

test "a sum that's too large is refused, and never wraps round" {
  expect builder_of([(0, 8), (8, (1 << 56) - 8)]).finish().end() == 1 << 56
  expect builder_of([(0, 8), (8, 1 << 56)]) fails :too_large
  expect builder_of([(0, 8), (16, (1 << 56) - 8)]).finish() fails :too_large
  var builder = builder_of([(0, 8)])
  expect builder.skip(u64.max_value()) fails :too_large
}

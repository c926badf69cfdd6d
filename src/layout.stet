// Says where the image's regions are in memory and in the file, and gives each byte an offset.
//
// Regions that touch make one *stretch*. Offsets count through the stretches in order of address,
// with each gap shrunk to a few bytes. So they sort as addresses do, they stay close together, and
// they don't depend on how the memory was divided or saved.
part proofs/layout

import sorted { SortedMap }
import cpu/simd
import cpu/simd512

// A gap shrinks by a multiple of this, so that blocks which were aligned alike still are.
const kept_alignment = 64

// How many addresses are searched for side by side. They fill several vectors, so that each
// vector's loads overlap the others'.
const lanes = 32

// Stands for the place of bytes that aren't all in regions.
pub const nowhere = u64.max_value()

// `position` is where its bytes are in the file.
type Region { address: u64, size: Size, position: Size }

type Stretch { address: u64, size: Size, offset: Size }

// Returns the offset of an address from its start on. Any in the gap after it gets the gap's first.
inline fn Stretch.offset_of(self, address: u64) -> u64 {
  u64(@offset) + min(address -% @address, u64(@size))
}

// An address below the stretch wraps round to a distance beyond its end.
inline fn Stretch.place_block(self, address: u64, size: u64) -> u64 {
  distance = address -% @address
  fits = (distance < u64(@size)) & (size <= u64(@size) -% distance)
  if fits { u64(@offset) +% distance } else { nowhere }
}

// A region that isn't empty, once it has been given its offset.
type PlacedRegion { offset: Size, size: Size, position: Size }

// Its lists are in order of address.
pub type Layout {
  pub readonly file_size: Size,
  stretches: List<Stretch>,
  regions: List<PlacedRegion>,
} where stretches.size > 0
  claim are_apart(@stretches)

// Whether a region has a byte at that address, and that's its offset.
pub spec fn Layout.is_at(self, address: Int, offset: Int) -> Bool {
  any stretch in @stretches { stretch.is_at(address, offset) }
}

// The offset that a value points at. For one in a gap, that's an offset in no region.
pub spec fn Layout.target_of(self, address: u64) -> Int {
  opaque
  n = @stretches.find_last_where(each => each.address <= address) else return -1
  @stretches[n].offset + min(address - @stretches[n].address, @stretches[n].size)
}

// A byte's address points at its offset, and every other value points below or above it as the
// value is. So a value in a gap points at no byte, and offsets sort as addresses do.
pub proof fn Layout.only_its_address_points_at(self, address: u64, offset: Int, value: u64) {
  require @is_at(address, offset)
  claim (@target_of(value) < offset) == (value < address)
  claim (@target_of(value) > offset) == (value > address)
}

pub proof fn Layout.targets_never_fall(self, address: u64, higher: u64) {
  require address <= higher
  claim @target_of(address) <= @target_of(higher)
}

pub type Misfit = overlap | too_large

// Collects regions and skipped bytes, in the order of the file.
pub type Builder {
  file_size: Size = 0,
  regions: List<Region> = [],
  taken: SortedMap<u64, u64> = SortedMap(),  // each region's first address, by its last
}

pub fn Builder.new() -> Builder { Builder {} }

pub fn Builder.has_region(self) -> Bool { not @regions.is_empty() }

pub fn Builder.skip(edit self, size: u64) {
  @file_size = Size.of(i128(@file_size) + size) else fail Misfit.too_large
}

// The region has to end within the address space.
pub fn Builder.add(edit self, address: u64, size: Size) {
  if size > 0 {
    last = address + u64(size - 1)
    var later = @taken.iter().at_least(address)
    if later.next() is some(next) and next.value <= last { fail Misfit.overlap }
    _ = @taken.put(last, address)
  }

  @regions.push(Region { address, size, position: @file_size })
  @skip(u64(size))
}

pub fn Builder.finish(self) -> Layout {
  require @has_region()

  regions = @regions.sorted_by(region => region.address)
  var stretches = List<Stretch>(), placed = List<PlacedRegion>()
  var stretch = Stretch { address: regions[0].address, size: 0, offset: 0 }
  for region in regions {
    gap = i128(region.address) - stretch.address - stretch.size
    if gap > 0 {
      stretches.push(stretch)
      offset = to_offset(stretch.offset + stretch.size + Int((gap - 1) % kept_alignment) + 1)
      stretch = Stretch { address: region.address, size: 0, offset }
    }

    // Only an empty region can start before the stretch's end.
    if region.size == 0 { continue }
    offset = stretch.offset + stretch.size
    placed.push(PlacedRegion { offset, size: region.size, position: region.position })
    stretch.size = to_offset(offset + region.size) - stretch.offset
  }

  stretches.push(stretch)
  Layout { file_size: @file_size, stretches, regions: placed }
}

fn to_offset(number: Int) -> Size { Size.of(number) else fail Misfit.too_large }

// Returns the offset just after the last region.
pub fn Layout.end(self) -> Size {
  last = @stretches[@stretches.size - 1]
  last.offset + last.size
}

// Returns the offset of the `size` bytes at an address, or none if any of them is in a gap. With a
// size of 0, the address may also be a region's end.
pub fn Layout.place(self, address: u64, size: u64) -> Size? {
  stretch = @stretches[search(@stretches, address)]
  distance = i128(address) - stretch.address
  if distance < 0 or distance + size > stretch.size { return none }
  Size(stretch.offset + Int(distance))
}

pub fn Layout.offset_of(self, address: u64) -> Int {
  claim result == @target_of(address)

  stretch = @stretches[search(@stretches, address)]
  if address < stretch.address { -1 } else { Int(stretch.offset_of(address)) }
}

// Sets the offset of each block, or `nowhere`. A block of size 0 needs its one address.
pub simd fn Layout.place_blocks(self, addresses: [u64], sizes: [u64], edit offsets: [u64]) {
  require sizes.size == addresses.size, offsets.size == addresses.size

  simd512.enable()
  simd.enable_gathers()
  if @stretches is [only] {
    for n, edit offset in offsets { offset = only.place_block(addresses[n], sizes[n]) }
    return
  }

  rows = addresses.size / lanes
  for row in 0..rows {
    first = row * lanes
    found = search_row(@stretches, addresses[first..first + lanes])
    for k in 0..lanes {
      offsets[first + k] = @stretches[found[k]].place_block(addresses[first + k], sizes[first + k])
    }
  }

  for n in rows * lanes..addresses.size {
    offsets[n] = @stretches[search(@stretches, addresses[n])].place_block(addresses[n], sizes[n])
  }
}

// Turns addresses into their offsets' distances from the offset `origin`. None may be before that.
pub simd fn Layout.measure_from(self, origin: Size, edit values: [u64]) {
  claim every n, value in values { @is_measured((old values)[n], origin, value) }

  simd512.enable()
  simd.enable_gathers()
  if @stretches is [only] {
    for edit value in values {
      proof @found_has_target(value, 0)
      value = only.offset_of(value) -% u64(origin)
    }

    return
  }

  rows = values.size / lanes
  for row in 0..rows {
    invariant @are_measured_to(old values, origin, values, row * lanes)

    first = row * lanes
    found = search_row(@stretches, values[first..first + lanes])
    prove every k in 0..lanes { is_found(@stretches, (old values)[first + k], found[k]) }
    for k in 0..lanes {
      values[first + k] = @stretches[found[k]].offset_of(values[first + k]) -% u64(origin)
    }
  }

  for n in rows * lanes..values.size {
    invariant @are_measured_to(old values, origin, values, n)

    values[n] = @stretches[search(@stretches, values[n])].offset_of(values[n]) -% u64(origin)
  }
}

// Returns the last stretch that starts by an address, or else the first.
inline fn search(stretches: [Stretch], address: u64) -> Size {
  proved require stretches.size > 0, are_apart(stretches)
  claim is_found(stretches, address, result)

  max(stretches.partition_point(each => each.address <= address) - 1, 0)
}

// Does that for several addresses in step, so that no load waits for another's. Pointers go to
// stretches at random, so it has no branch that depends on them.
inline fn search_row(stretches: [Stretch], addresses: [u64]) -> [Size; lanes] {
  require stretches.size > 0, addresses.size == lanes
  proved require are_apart(stretches)
  claim every k in 0..lanes { is_found(stretches, addresses[k], result[k]) }

  var found: [Size; lanes] = [0; lanes], count = stretches.size
  while count > 1 {
    invariant count >= 1 and every k in 0..lanes { found[k] + count <= stretches.size }
    invariant every k in 0..lanes { is_found_among(stretches, addresses[k], found[k], count) }

    half = count / 2
    for k in 0..lanes {
      invariant every each in 0..lanes {
        left = if each < k { count - half } else { count }
        is_found_among(stretches, addresses[each], found[each], left)
      }

      middle = found[k] + half
      found[k] = if stretches[middle].address <= addresses[k] { middle } else { found[k] }
    }

    count -= half
  }

  found
}

// The offset has to be that of a byte in a region.
pub fn Layout.address_of(self, offset: Size) -> u64 {
  claim @is_at(result, offset)

  stretch = @stretches[@stretches.partition_point(each => each.offset <= offset) - 1]
  if offset >= stretch.offset + stretch.size { panic("an offset in a gap has no address") }
  stretch.address + u64(offset - stretch.offset)
}

// Returns the lowest address that points at one of some offsets, and how many do. The first and the
// last of the offsets have to be in regions.
pub fn Layout.addresses_of(self, offset: Size, size: Size) -> (u64, u64) {
  claim every value: u64 {
    (value -% result.0 < result.1) == (offset <= @target_of(value) < offset + size)
  }

  if size == 0 { return (0, 0) }
  (low, high) = (@address_of(offset), @address_of(offset + size - 1))

  // Offsets sort as addresses do, so the two ends settle all that's between them.
  prove every value: u64 {
    (low <= value <= high) == (offset <= @target_of(value) < offset + size)
  } by {
    @only_its_address_points_at(low, offset, value)
    @only_its_address_points_at(high, offset + size - 1, value)
  }

  (low, high - low + 1)
}

// Fills a buffer with the memory from an offset, and leaves alone the bytes that are in no region.
// `read` fills a buffer from a position in the file.
pub fn Layout.fill<E>(self, offset: Size, edit buffer: [u8], read: fn(Size, edit [u8]) fails E) {
  first = @regions.partition_point(each => each.offset + each.size <= offset)
  for region in @regions[first..] {
    start = max(offset, region.offset)
    end = min(offset + buffer.size, region.offset + region.size)
    if start >= end { return }
    read(region.position + start - region.offset, edit buffer[start - offset..end - offset])
  }
}

// Says where the image's regions are in memory and in the file, and gives each byte an offset.
//
// Regions that touch make one *stretch*. Offsets count through the stretches in order of address,
// with each gap shrunk to a few bytes. So they sort as addresses do, they stay close together, and
// they don't depend on how the memory was divided or saved.
import sorted { SortedMap }

// A gap shrinks by a multiple of this, so that blocks which were aligned alike still are.
const kept_alignment = 64

// `position` is where its bytes are in the file.
type Region { address: u64, size: Size, position: Size }

type Stretch { address: u64, size: Size, offset: Size }

// A region that isn't empty, by its offset.
type Extent { offset: Size, size: Size, position: Size }

// Its lists are in order of address.
pub type Layout { pub readonly file_size: Size, stretches: List<Stretch>, extents: List<Extent> }
  where stretches.size > 0

pub type Misfit = overlap | too_large

// Collects regions and skipped bytes, in the order of the file.
pub type Builder {
  file_size: Size = 0,
  regions: List<Region> = [],
  taken: SortedMap<u64, u64> = SortedMap(),  // each region's first address, by its last
}

pub fn Builder.new() -> Builder { Builder {} }

pub fn Builder.has_region(self) -> Bool { not @regions.is_empty() }

pub fn Builder.skip(edit self, size: u64) {
  @file_size = Size.of(i128(@file_size) + size) else fail Misfit.too_large
}

// The region has to end within the address space.
pub fn Builder.add(edit self, address: u64, size: Size) {
  if size > 0 {
    last = address + u64(size - 1)
    var later = @taken.iter().at_least(address)
    if later.next() is some(next) and next.value <= last { fail Misfit.overlap }
    _ = @taken.put(last, address)
  }

  @regions.push(Region { address, size, position: @file_size })
  @skip(u64(size))
}

pub fn Builder.finish(self) -> Layout {
  require @has_region()

  regions = @regions.sorted_by(region => region.address)
  var stretches = List<Stretch>(), extents = List<Extent>()
  var stretch = Stretch { address: regions[0].address, size: 0, offset: 0 }
  for region in regions {
    gap = i128(region.address) - stretch.address - stretch.size
    if gap > 0 {
      stretches.push(stretch)
      offset = to_offset(stretch.offset + stretch.size + Int((gap - 1) % kept_alignment) + 1)
      stretch = Stretch { address: region.address, size: 0, offset }
    }

    // Only an empty region can start before the stretch's end.
    if region.size == 0 { continue }
    offset = stretch.offset + stretch.size
    extents.push(Extent { offset, size: region.size, position: region.position })
    stretch.size = to_offset(offset + region.size) - stretch.offset
  }

  stretches.push(stretch)
  Layout { file_size: @file_size, stretches, extents }
}

fn to_offset(number: Int) -> Size { Size.of(number) else fail Misfit.too_large }

// Returns the offset just after the last region.
pub fn Layout.end(self) -> Size {
  last = @stretches[@stretches.size - 1]
  last.offset + last.size
}

// Returns the offset of the `size` bytes at an address, or none if any of them is in a gap. With a
// size of 0, the address may also be a region's end.
pub fn Layout.place(self, address: u64, size: u64) -> Size? {
  stretch = try @stretches.get(@stretches.partition_point(each => each.address <= address) - 1)
  distance = address - stretch.address
  if i128(distance) + size > stretch.size { return none }
  Size(stretch.offset + Int(distance))
}

// The offset has to be that of a byte in a region.
pub fn Layout.address_of(self, offset: Size) -> u64 {
  stretch = @stretches[@stretches.partition_point(each => each.offset <= offset) - 1]
  if offset >= stretch.offset + stretch.size { panic("an offset in a gap has no address") }
  stretch.address + u64(offset - stretch.offset)
}

// Fills a buffer with the memory from an offset, and leaves alone the bytes that are in no region.
// `read` fills a buffer from a position in the file.
pub fn Layout.fill<E>(self, offset: Size, edit buffer: [u8], read: fn(Size, edit [u8]) fails E) {
  first = @extents.partition_point(each => each.offset + each.size <= offset)
  for extent in @extents[first..] {
    start = max(offset, extent.offset)
    end = min(offset + buffer.size, extent.offset + extent.size)
    if start >= end { return }
    read(extent.position + start - extent.offset, edit buffer[start - offset..end - offset])
  }
}

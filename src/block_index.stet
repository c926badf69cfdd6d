// Finds the block at an offset, usually with one memory access and no search.
//
// The heap is divided into granules, as large as its blocks' alignment, and each has a bit that
// says whether a block starts there. Blocks are numbered in order of address, so a block's number
// is the count of the bits before its own.
import ./block_table { BlockTable }
import ./pointer { BlockId, Pointer }

const cell_granules = 32

// A granule has from 8 to 64 bytes.
type GranuleBits = Int where 3 <= it <= 6

// Describes 32 granules, with the first in the lowest bit. If a block starts in the middle of one,
// the cell has no `starts`, and its blocks are searched for.
type Cell { starts: u32 = 0, starts_before: u32 = 0 }

// How many cells one core fills at a time.
const chunk_cells = 1 << 13

// The heap is the `size` bytes from the offset `first`. No block is outside it. A distance is an
// offset from `first`.
pub type BlockIndex {
  pub readonly first: Size = 0,
  pub readonly size: Size = 0,
  granule_bits: GranuleBits = 3,
  cells: List<Cell> = [],
}

// The blocks mustn't overlap.
pub fn BlockIndex.new(blocks: BlockTable) -> BlockIndex {
  if blocks.count() == 0 { return BlockIndex {} }
  first = blocks.offset(0)
  size = blocks.end(blocks.count() - 1) - first
  granule_bits = GranuleBits(blocks.alignment_bits.clamp(3, 6))
  cell_size = cell_granules << granule_bits
  var cells = List.filled(size.ceil_div(cell_size), Cell {})
  cells.parallel_chunks(chunk_cells, (start, edit chunk) => {
    fill(edit chunk, blocks, first + start * cell_size, granule_bits)
  })

  BlockIndex { first, size, granule_bits, cells }
}

// Fills in the cells from the offset `start`. If no block is there, they're left as zeros, which
// find nothing and take no memory.
simd fn fill(edit cells: [Cell], blocks: BlockTable, start: Size, granule_bits: GranuleBits) {
  first_id = blocks.count_before(start)
  end_id = blocks.count_before(start + cells.size * (cell_granules << granule_bits))
  if first_id == end_id and blocks.end(first_id - 1) <= start { return }

  // At first, each cell counts its own blocks, and its top bit says if any is out of line.
  irregular: u32 = 1 << 31
  for id in first_id..end_id {
    distance = Size(blocks.offset(id) - start)
    granule = distance >> granule_bits
    edit cell = cells[granule / cell_granules]
    cell.starts |= u32(1) << (granule % cell_granules)
    cell.starts_before += 1
    if distance.trailing_zeros() < granule_bits { cell.starts_before |= irregular }
  }

  var total = u32(first_id)
  for edit cell in cells {
    (flag, count) = (cell.starts_before & irregular, cell.starts_before & ~irregular)
    cell = Cell { starts: if flag == 0 { cell.starts } else { 0 }, starts_before: total }
    total += count
  }
}

// Starts to load what's known of the byte at a distance.
pub inline fn BlockIndex.prefetch(self, distance: u64) {
  @cells.prefetch(Int((distance >> @granule_bits) / cell_granules))
}

// Returns a block, and whether it's known to start at that distance. If it isn't, it's only a place
// for `pointer_near` to begin. This has no branch to mispredict.
pub inline fn BlockIndex.look_up(self, distance: u64) -> (BlockId, Bool) {
  granule = Int(distance >> @granule_bits)
  (cell, bit) = (@cells[granule / cell_granules], granule % cell_granules)
  id = BlockId(Int(cell.starts_before) + (cell.starts & ((u32(1) << bit) - 1)).count_ones())
  is_aligned = distance & ((u64(1) << @granule_bits) - 1) == 0
  (id, is_aligned & ((cell.starts >> bit) & 1 == 1))
}

// Returns a pointer to the block that has the byte at a distance, given the guess from `look_up`.
pub inline fn BlockIndex.pointer_near(
  self,
  blocks: BlockTable,
  distance: u64,
  guess: BlockId,
) -> Pointer? {
  offset = @first + Size(distance)
  var started: Size = guess
  if started < blocks.count() { started += Int(blocks.offset(started) <= offset) }
  if started < blocks.count() and blocks.offset(started) <= offset {
    started = blocks.count_before(offset + 1, started, guess + (cell_granules << @granule_bits))
  }

  if started == 0 or offset >= blocks.end(started - 1) { return none }
  Pointer(BlockId(started - 1), is_interior: offset != blocks.offset(started - 1))
}

// Returns a pointer to the block that has the byte at `offset`.
pub fn BlockIndex.pointer_to(self, blocks: BlockTable, offset: Int) -> Pointer? {
  if not @first <= offset < @first + @size { return none }
  distance = u64(offset - @first)
  (id, is_start) = @look_up(distance)
  if is_start { Pointer(id, is_interior: false) } else { @pointer_near(blocks, distance, id) }
}

// Finds the block at an offset with one memory access and no search.
//
// The heap has two bits for each of its bytes: whether a block starts there, and whether a block
// covers it. Blocks are numbered in order of address, so a block's number is the count of the
// start bits before its own.
import ./block_table { BlockTable }
import ./heap_map { word_size }
import ./pointer { BlockId, Pointer }

const cell_size = 64

// Describes 64 bytes of the heap, with the first in the lowest bit.
type Cell { starts: u64 = 0, covered: u64 = 0, starts_before: u32 = 0 }

// The heap is the `size` bytes from the offset `first`. No block is outside it.
pub type BlockIndex { pub readonly first: Size, pub readonly size: Size, cells: List<Cell> }

// Returns a mask of bit 0 up to and including `bit`.
inline fn bits_through(bit: Int) -> u64 {
  require 0 <= bit < cell_size

  u64.max_value() >> (cell_size - 1 - bit)
}

// The blocks have to be in order of address, and mustn't overlap.
pub fn BlockIndex.new(blocks: BlockTable) -> BlockIndex {
  if blocks.count() == 0 { return BlockIndex { first: 0, size: 0, cells: [] } }
  first = blocks.offset(0) / cell_size * cell_size
  size = blocks.end(blocks.count() - 1) - first
  var cells = List.filled(size.ceil_div(cell_size), Cell {})
  for id in 0..blocks.count() {
    (start, last) = (Size(blocks.offset(id) - first), Size(blocks.end(id) - 1 - first))
    edit cell = cells[start / cell_size]
    if cell.covered == 0 { cell.starts_before = u32(id) }
    cell.starts |= u64(1) << (start % cell_size)

    from_start = u64.max_value() <<% (start % cell_size)
    if last / cell_size == start / cell_size {
      cell.covered |= from_start & bits_through(last % cell_size)
    } else {
      cell.covered |= from_start
      inside = Cell { covered: u64.max_value(), starts_before: u32(id + 1) }
      cells[start / cell_size + 1..last / cell_size].fill(inside)
      cells[last / cell_size] = Cell { ..inside, covered: bits_through(last % cell_size) }
    }
  }

  BlockIndex { first, size, cells }
}

// Returns the last block to start at or before a covered byte.
inline fn Cell.block_at(self, bit: Int) -> BlockId {
  require 0 <= bit < cell_size

  BlockId(@starts_before + (@starts & bits_through(bit)).count_ones() - 1)
}

// Returns a pointer to the block that has the byte at `offset`.
pub inline fn BlockIndex.pointer_to(self, offset: Int) -> Pointer? {
  if not @first <= offset < @first + @size { return none }
  at = Size(offset - @first)
  (cell, bit) = (@cells[at / cell_size], at % cell_size)
  if (cell.covered >> bit) & 1 == 0 { return none }
  Pointer(cell.block_at(bit), is_interior: (cell.starts >> bit) & 1 == 0)
}

// Returns the block that has all eight bytes of the aligned word at `offset`.
pub inline fn BlockIndex.holder_of_word(self, offset: Int) -> BlockId? {
  require offset % word_size == 0

  if not @first <= offset < @first + @size { return none }
  at = Size(offset - @first)
  (cell, bit) = (@cells[at / cell_size], at % cell_size)

  // Every byte is covered, and no other block starts after the first of them.
  if (cell.covered >> bit) & 0xff != 0xff or (cell.starts >> bit) & 0xfe != 0 { return none }
  cell.block_at(bit)
}

// Starts to load what's known of the byte that's `distance` bytes into the heap.
pub inline fn BlockIndex.prefetch(self, distance: Int) { @cells.prefetch(distance / cell_size) }

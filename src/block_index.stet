// Finds the block at an offset, usually with one memory access and no search.
//
// The heap is divided into granules, as large as its blocks' alignment, and each has a bit that
// says whether a block starts there. Blocks are numbered in order of address, so a block's number
// is the count of the bits before its own. If the blocks are few and far apart, the granules are
// larger, so that the index stays small.
part proofs/block_index

import ./bit_set { ones_below }
import ./block_table { BlockTable }
import ./pointer { BlockId, Pointer }

const cell_granules = 32

// A granule has at least 8 bytes. A cell has at most 2^30, so that its blocks can be counted in 31
// bits.
type GranuleBits = Int where 3 <= it <= 25

// Granules are made larger if there would be more cells than both of these allow. That makes
// most pointers need a search, and a gap's cells are seldom touched, so the limits are generous.
const small_index_cells = 1 << 20
const max_cells_per_block = 64

// A granule's position in its cell.
type Granule = Int where 0 <= it < cell_granules

// Describes 32 granules, with the first in the lowest bit. If a block starts in the middle of one,
// the cell has no `starts`, and its blocks are searched for.
type Cell { starts: u32 = 0, starts_before: u32 = 0 }

// How many cells one core fills at a time.
const chunk_cells = 1 << 13

// The heap is the `size` bytes from the offset `first`. No block is outside it. A distance is an
// offset from `first`.
pub type BlockIndex {
  pub readonly first: Size = 0,
  pub readonly size: Size = 0,
  granule_bits: GranuleBits = 3,
  cells: List<Cell> = [],
}

// Whether the byte at an offset is in the block. An empty block has its one address.
pub spec fn has_byte(blocks: BlockTable, id: Int, offset: Int) -> Bool {
  0 <= id < blocks.count()
    and blocks.offset(id) <= offset < blocks.offset(id) + max(blocks.size_of(id), 1)
}

// Whether it's what a word with that offset is: a pointer to the block that has the byte, or none.
pub spec fn is_pointer_to(blocks: BlockTable, offset: Int, found: Pointer?) -> Bool {
  match found {
    some(pointer) => has_byte(blocks, pointer.target(), offset)
      and pointer.is_interior() == (offset != blocks.offset(pointer.target()))
    none => every id in 0..blocks.count() { not has_byte(blocks, id, offset) }
  }
}

pub spec fn BlockIndex.is_of(self, blocks: BlockTable) -> Bool {
  opaque
  blocks.are_apart()
    and (every id in 0..blocks.count() {
      @first <= blocks.offset(id)
        and blocks.offset(id) + max(blocks.size_of(id), 1) <= @first + @size
    })
    and every n, cell in @cells {
      cell.describes(blocks, cell_start(@first, n, @granule_bits), @granule_bits)
    }
}

pub fn BlockIndex.new(blocks: BlockTable) -> BlockIndex {
  proved require blocks.are_apart()
  claim result.is_of(blocks)

  if blocks.count() == 0 { return BlockIndex {} }
  first = blocks.offset(0)
  size = blocks.end(blocks.count() - 1) - first
  granule_bits = granule_bits_for(blocks, size)
  cell_size = cell_granules << granule_bits
  var cells = List.filled(size.ceil_div(cell_size), Cell {})
  cells.parallel_chunks(chunk_cells, (start, edit chunk) => {
    invariant every n, cell in cells {
      if n < start {
        cell.describes(blocks, cell_start(first, n, granule_bits), granule_bits)
      } else {
        cell == Cell {}
      }
    }

    prove first + start * cell_size == cell_start(first, start, granule_bits) by {
      cases granule_bits
    }

    fill(edit chunk, blocks, first + start * cell_size, granule_bits)
    prove every n in start..start + chunk.size {
      cell_start(first, n, granule_bits)
        == cell_start(first + start * cell_size, n - start, granule_bits)
    }
  })

  BlockIndex { first, size, granule_bits, cells }
}

// `size` is the distance that the blocks are spread over.
fn granule_bits_for(blocks: BlockTable, size: Size) -> GranuleBits {
  max_granules = max(small_index_cells, blocks.count() * max_cells_per_block) * cell_granules
  bits_to_fit = u64(size / max_granules).bit_width()
  GranuleBits(max(blocks.alignment_bits.clamp(3, 6), min(bits_to_fit, 25)))
}

// Fills in the cells from the offset `start`. If no block is there, they're left as zeros, which
// find nothing and take no memory.
simd fn fill(edit cells: [Cell], blocks: BlockTable, start: Size, granule_bits: GranuleBits) {
  proved require blocks.are_apart()
  claim if every cell in old cells { cell == Cell {} } {
    every n, cell in cells {
      cell.describes(blocks, cell_start(start, n, granule_bits), granule_bits)
    }
  }

  spec was_blank = every cell in old cells { cell == Cell {} }
  end = start + cells.size * (cell_granules << granule_bits)
  (first_id, end_id) = (blocks.count_before(start), blocks.count_before(end))
  proof count_is_of_the_started(blocks, start, first_id)
  proof count_is_of_the_started(blocks, end, end_id)
  if first_id == end_id and blocks.end(first_id - 1) <= start { return }

  // At first, each cell counts its own blocks, and its top bit says if any is out of line.
  prove every n in 0..cells.size {
    Cell {}.has_counted(blocks, cell_start(start, n, granule_bits), granule_bits, first_id)
  } by {
    nothing_is_counted_yet(blocks, start, cell_start(start, n, granule_bits), granule_bits)
  }

  for id in first_id..end_id {
    invariant if was_blank {
      every n, cell in cells {
        cell.has_counted(blocks, cell_start(start, n, granule_bits), granule_bits, id)
      }
    }

    spec before = cells
    distance = Size(blocks.offset(id) - start)
    (number, bit, is_aligned) = place_of(u64(distance), granule_bits)
    cells[number] = cells[number].with_block(bit, is_aligned)
    prove every n, cell in cells {
      if was_blank {
        cell.has_counted(blocks, cell_start(start, n, granule_bits), granule_bits, id + 1)
      }
    } by {
      if n == number {
        block_is_counted(
          before[n],
          cell,
          blocks,
          cell_start(start, n, granule_bits),
          granule_bits,
          id,
          bit,
          is_aligned,
        )
      } else {
        other_block_is_ignored(cell, blocks, cell_start(start, n, granule_bits), granule_bits, id)
      }
    }
  }

  var total = u32(first_id)
  for n, edit cell in cells {
    invariant if was_blank {
      total == started(blocks, cell_start(start, n, granule_bits)) and every k in 0..n {
        cells[k].describes(blocks, cell_start(start, k, granule_bits), granule_bits)
      }
    }

    proof if was_blank {
      counted_cell_describes(cell, blocks, cell_start(start, n, granule_bits), granule_bits, end)
    }

    count = cell.starts_before % irregular
    cell = Cell {
      starts: if cell.starts_before < irregular { cell.starts } else { 0 },
      starts_before: total,
    }

    total += count
  }
}

const irregular: u32 = 1 << 31

inline fn Cell.with_block(self, bit: Granule, is_aligned: Bool) -> Cell {
  claim result.starts == @starts | (u32(1) << bit)
  claim if @starts_before % irregular + 1 < irregular {
    result.starts_before % irregular == @starts_before % irregular + 1
      and (result.starts_before < irregular) == (@starts_before < irregular and is_aligned)
  }

  Cell {
    starts: @starts | (u32(1) << bit),
    starts_before: (@starts_before + 1) | if is_aligned { 0 } else { irregular },
  }
}

// Returns the cell and the granule of the byte at a distance, and whether it's the granule's first.
inline fn place_of(distance: u64, granule_bits: GranuleBits) -> (Int, Granule, Bool) {
  claim is_place_of(distance, granule_bits, result.0, result.1, result.2)

  granule = Int(distance >> granule_bits)
  (granule / cell_granules, granule % cell_granules, distance & ((u64(1) << granule_bits) - 1) == 0)
}

// Starts to load what's known of the byte at a distance.
pub inline fn BlockIndex.prefetch(self, distance: u64) {
  @cells.prefetch(Int((distance >> @granule_bits) / cell_granules))
}

// Returns a block, and whether it's known to start at that distance. If it isn't, it's only a place
// for `pointer_near` to begin. This has no branch to mispredict.
pub inline fn BlockIndex.look_up(self, distance: u64) -> (BlockId, Bool) {
  claim @has_looked_up(distance, result.0, result.1)

  (number, bit, is_aligned) = place_of(distance, @granule_bits)
  cell = @cells[number]
  id = BlockId(Int(cell.starts_before) + (cell.starts & ((u32(1) << bit) - 1)).count_ones())
  proof half_word_bits(cell.starts, bit)
  (id, is_aligned & ((cell.starts >> bit) & 1 == 1))
}

// Returns a pointer to the block that has the byte at a distance, given the guess from `look_up`.
pub inline fn BlockIndex.pointer_near(
  self,
  blocks: BlockTable,
  distance: u64,
  guess: BlockId,
) -> Pointer? {
  claim if @is_good_guess(blocks, @first + distance, guess) {
    is_pointer_to(blocks, @first + distance, result)
  }

  offset = @first + Size(distance)
  var count: Size = guess
  if count < blocks.count() { count += Int(blocks.offset(count) <= offset) }
  if count < blocks.count() and blocks.offset(count) <= offset {
    count = blocks.count_before(offset + 1, count, guess + (cell_granules << @granule_bits))
  }

  if count == 0 or offset >= blocks.end(count - 1) { return none }
  Pointer(BlockId(count - 1), is_interior: offset != blocks.offset(count - 1))
}

// Returns a pointer to the block that has the byte at `offset`.
pub fn BlockIndex.pointer_to(self, blocks: BlockTable, offset: Int) -> Pointer? {
  proved require @is_of(blocks)
  claim is_pointer_to(blocks, offset, result)

  if not @first <= offset < @first + @size { return none }
  distance = u64(offset - @first)
  (id, is_start) = @look_up(distance)
  proof @look_up_is_right(blocks, distance, id, is_start)
  if is_start { Pointer(id, is_interior: false) } else { @pointer_near(blocks, distance, id) }
}

// Why a cell's bits lead to the right block.
part of block_index

// These multiply by constants, which is much easier to prove things about than a shift.
spec fn granule_start(start: Int, granule: Int, bits: GranuleBits) -> Int {
  start + match bits {
    3 => granule * (1 << 3)
    4 => granule * (1 << 4)
    5 => granule * (1 << 5)
    6 => granule * (1 << 6)
    7 => granule * (1 << 7)
    8 => granule * (1 << 8)
    9 => granule * (1 << 9)
    10 => granule * (1 << 10)
    11 => granule * (1 << 11)
    12 => granule * (1 << 12)
    13 => granule * (1 << 13)
    14 => granule * (1 << 14)
    15 => granule * (1 << 15)
    16 => granule * (1 << 16)
    17 => granule * (1 << 17)
    18 => granule * (1 << 18)
    19 => granule * (1 << 19)
    20 => granule * (1 << 20)
    21 => granule * (1 << 21)
    22 => granule * (1 << 22)
    23 => granule * (1 << 23)
    24 => granule * (1 << 24)
    else => granule * (1 << 25)
  }
}

spec fn cell_start(start: Int, cell: Int, bits: GranuleBits) -> Int {
  granule_start(start, cell * cell_granules, bits)
}

spec fn is_place_of(
  distance: Int,
  bits: GranuleBits,
  cell: Int,
  granule: Int,
  is_aligned: Bool,
) -> Bool {
  start = cell_start(0, cell, bits)
  cell >= 0
    and granule_start(start, granule, bits) <= distance < granule_start(start, granule + 1, bits)
    and is_aligned == (distance == granule_start(start, granule, bits))
}

spec fn started_among(blocks: BlockTable, offset: Int, count: Int) -> Int {
  decreases count
  claim 0 <= result <= max(count, 0)
  claim if blocks.are_apart() and count <= blocks.count() {
    every id in 0..count { (id < result) == (blocks.offset(id) < offset) }
  }

  if not 0 < count <= blocks.count() { return 0 }
  if blocks.offset(count - 1) < offset { count } else { started_among(blocks, offset, count - 1) }
}

// How many blocks start before an offset.
spec fn started(blocks: BlockTable, offset: Int) -> Int {
  opaque

  claim 0 <= result <= blocks.count()
  claim if blocks.are_apart() {
    every id in 0..blocks.count() { (id < result) == (blocks.offset(id) < offset) }
  }

  started_among(blocks, offset, blocks.count())
}

proof fn count_is_of_the_started(blocks: BlockTable, offset: Int, count: Int) {
  require blocks.are_apart(), 0 <= count <= blocks.count()
  require count == 0 or blocks.offset(count - 1) < offset
  require count == blocks.count() or blocks.offset(count) >= offset
  claim count == started(blocks, offset)
}

// Each block has an address of its own, so at most one starts at each.
proof fn later_offsets_have_more(blocks: BlockTable, low: Int, high: Int) {
  require blocks.are_apart(), low <= high
  claim started(blocks, low) <= started(blocks, high) <= started(blocks, low) + high - low
  decreases high - low

  if low < high {
    later_offsets_have_more(blocks, low, high - 1)
    n = started(blocks, high - 1)
    prove n + 1 >= blocks.count() or blocks.offset(n + 1) > blocks.offset(n) >= high - 1
  }
}

// Whether a cell, in the first pass of `fill`, has just its blocks that are before block `id`.
spec fn Cell.has_counted(self, blocks: BlockTable, start: Int, bits: GranuleBits, id: Int) -> Bool {
  opaque
  first = started(blocks, start)
  @starts_before % irregular == max(min(id, started(blocks, cell_start(start, 1, bits))) - first, 0)
    and if @starts_before < irregular {
      every granule in 0..cell_granules { @has_counted_at(blocks, start, bits, id, granule) }
    }
}

spec fn Cell.has_counted_at(
  self,
  blocks: BlockTable,
  start: Int,
  bits: GranuleBits,
  id: Int,
  granule: Int,
) -> Bool {
  offset = granule_start(start, granule, bits)
  next = started(blocks, offset)
  ones_below(@starts, granule) == max(min(id, next) - started(blocks, start), 0)
    and if has_bit(@starts, granule) {
      next < min(id, blocks.count()) and blocks.offset(next) == offset
    }
}

spec fn Cell.describes(self, blocks: BlockTable, start: Int, bits: GranuleBits) -> Bool {
  opaque
  is_gap = @starts == 0 and @starts_before == 0 and every id in 0..blocks.count() {
    blocks.offset(id) + max(blocks.size_of(id), 1) <= start
      or blocks.offset(id) >= cell_start(start, 1, bits)
  }

  is_gap
    or (@starts_before == started(blocks, start)
      and (@starts == 0 or every granule in 0..cell_granules {
        offset = granule_start(start, granule, bits)
        next = started(blocks, offset)
        @starts_before + ones_below(@starts, granule) == next
          and if has_bit(@starts, granule) {
            next < blocks.count() and blocks.offset(next) == offset
          }
      }))
}

proof fn zero_has_no_ones(position: Int) {
  claim ones_below(0, position) == 0 and not has_bit(0, position)
}

proof fn nothing_is_counted_yet(blocks: BlockTable, low: Int, start: Int, bits: GranuleBits) {
  require blocks.are_apart(), low <= start

  spec id = started(blocks, low)
  claim Cell {}.has_counted(blocks, start, bits, id)
}

proof fn other_block_is_ignored(
  cell: Cell,
  blocks: BlockTable,
  start: Int,
  bits: GranuleBits,
  id: Int,
) {
  require blocks.are_apart(), 0 <= id < blocks.count(), cell.has_counted(blocks, start, bits, id)
  require not start <= blocks.offset(id) < cell_start(start, 1, bits)
  claim cell.has_counted(blocks, start, bits, id + 1)
}

proof fn one_more_start(starts: u32, bit: Granule, position: Int) {
  require not has_bit(starts, bit), 0 <= position < cell_granules

  spec more = starts | (u32(1) << bit)
  claim has_bit(more, position) == (position == bit or has_bit(starts, position)) by bits
  claim ones_below(more, position) == ones_below(starts, position) + Int(bit < position)

  decreases position

  if position > 0 {
    one_more_start(starts, bit, position - 1)
    bit_set.one_more_bit(starts, position - 1)
    bit_set.one_more_bit(more, position - 1)
  }
}

proof fn block_is_counted(
  before: Cell,
  cell: Cell,
  blocks: BlockTable,
  start: Int,
  bits: GranuleBits,
  id: Int,
  bit: Granule,
  is_aligned: Bool,
) {
  require blocks.are_apart(), 0 <= id < blocks.count(), before.has_counted(blocks, start, bits, id)
  require granule_start(start, bit, bits) <= blocks.offset(id) < granule_start(start, bit + 1, bits)
  require is_aligned == (blocks.offset(id) == granule_start(start, bit, bits))
  require cell.starts == before.starts | (u32(1) << bit)
  require if before.starts_before % irregular + 1 < irregular {
    cell.starts_before % irregular == before.starts_before % irregular + 1
      and (cell.starts_before < irregular) == (before.starts_before < irregular and is_aligned)
  }

  claim cell.has_counted(blocks, start, bits, id + 1)

  unfold before.has_counted(blocks, start, bits, id)
  later_offsets_have_more(blocks, start, cell_start(start, 1, bits))
  prove started(blocks, start) <= id < started(blocks, cell_start(start, 1, bits))
  if cell.starts_before < irregular {
    count_is_of_the_started(blocks, blocks.offset(id), id)
    prove before.has_counted_at(blocks, start, bits, id, bit)
    prove every granule in 0..cell_granules {
      cell.has_counted_at(blocks, start, bits, id + 1, granule)
    } by {
      prove before.has_counted_at(blocks, start, bits, id, granule)
      one_more_start(before.starts, bit, granule)
      prove (id < started(blocks, granule_start(start, granule, bits))) == (bit < granule)
    }
  }

  unfold cell.has_counted(blocks, start, bits, id + 1)
}

proof fn counted_cell_describes(
  cell: Cell,
  blocks: BlockTable,
  start: Int,
  bits: GranuleBits,
  end: Int,
) {
  require blocks.are_apart(), cell_start(start, 1, bits) <= end
  require cell.has_counted(blocks, start, bits, started(blocks, end)),
    started(blocks, start) <= u32.max_value()

  spec done = Cell {
    starts: if cell.starts_before < irregular { cell.starts } else { 0 },
    starts_before: u32(started(blocks, start)),
  }

  claim done.describes(blocks, start, bits)
  claim started(blocks, start) + cell.starts_before % irregular
    == started(blocks, cell_start(start, 1, bits))

  prove every granule in 0..cell_granules {
    started(blocks, start)
      <= started(blocks, granule_start(start, granule, bits))
      <= started(blocks, end)
  }
}

proof fn half_word_bits(starts: u32, bit: Granule) {
  claim (starts & ((u32(1) << bit) - 1)).count_ones() == ones_below(starts, bit)
  claim ((starts >> bit) & 1 == 1) == has_bit(starts, bit) by bits
}

// Whether the block and the flag are what the cells say of that distance.
pub spec fn BlockIndex.has_looked_up(self, distance: u64, id: Int, is_start: Bool) -> Bool {
  (number, bit, is_aligned) = place_of(distance, @granule_bits)
  number < @cells.size
    and id == @cells[number].starts_before + ones_below(@cells[number].starts, bit)
    and is_start == (is_aligned and has_bit(@cells[number].starts, bit))
}

// Whether the blocks before the guess all start by that offset, and any that has its byte is near.
pub spec fn BlockIndex.is_good_guess(self, blocks: BlockTable, offset: Int, guess: Int) -> Bool {
  blocks.are_apart()
    and 0 <= guess <= blocks.count()
    and (guess == 0 or blocks.offset(guess - 1) <= offset)
    and every id in 0..blocks.count() {
      if has_byte(blocks, id, offset) { id < guess + cell_start(0, 1, @granule_bits) }
    }
}

pub proof fn BlockIndex.look_up_is_right(
  self,
  blocks: BlockTable,
  distance: u64,
  id: Int,
  is_start: Bool,
) {
  require @is_of(blocks), @has_looked_up(distance, id, is_start)
  claim @is_good_guess(blocks, @first + distance, id)
  claim if is_start {
    id < blocks.count() and blocks.offset(id) == @first + distance
  }

  (number, bit, _) = place_of(distance, @granule_bits)
  (cell, start) = (@cells[number], cell_start(@first, number, @granule_bits))
  unfold cell.describes(blocks, start, @granule_bits)
  zero_has_no_ones(bit)
  prove start
    <= granule_start(start, bit, @granule_bits)
    <= @first + distance
    < cell_start(start, 1, @granule_bits)
  later_offsets_have_more(blocks, start, cell_start(start, 1, @granule_bits))
}

pub proof fn BlockIndex.has_all_blocks(self, blocks: BlockTable, offset: Int) {
  require @is_of(blocks), not @first <= offset < @first + @size
  claim is_pointer_to(blocks, offset, none)
}

import ./block_table { Block }

fn search_every_block(blocks: [Block], offset: Int) -> Pointer? {
  id = try blocks.find_where(block => {
    offset == block.offset or block.offset < offset < block.offset + block.size
  })

  Pointer(BlockId(id), is_interior: offset != blocks[id].offset)
}

// Lays out a block for each pair of a gap and a size, and tries every offset in and around them.
fn check_every_offset(layout: [(u8, u8)], alignment: Int = 1) {
  var blocks = List<Block>(), end = 0
  for (gap, size) in layout {
    offset = (end + gap).round_up(alignment)
    blocks.push(Block { offset, size, site: 0 })
    end = offset + max(size, 1)
  }

  var builder = block_table.Builder(end)
  for block in blocks { builder.add(block) }
  table = builder.finish()
  index = BlockIndex(table)
  for offset in -8..end + 72 {
    expect index.pointer_to(table, offset) == search_every_block(blocks, offset)
  }
}

type Layout = List<(u8, u8)> where it.size <= 12

test "the index agrees with a search of every block" (layout: Layout) {
  for alignment in [1, 4, 8, 16, 128] { check_every_offset(layout, alignment) }
}

test "the index finds blocks that start and end at the edges of a cell" {
  for gap in [u8(0), 1, 63, 64, 65] {
    for size in [u8(0), 1, 7, 8, 63, 64, 65, 128, 200] {
      check_every_offset([(gap, size), (0, 9), (gap, size)])
    }
  }
}

test "the index finds a block at every byte" {
  check_every_offset(List.filled(600, (u8(0), u8(1))))
}

test "the index is right for a block, and a gap, that's longer than a chunk of cells" {
  chunk = chunk_cells * cell_granules * 8
  blocks = [
    Block { offset: 0, size: 2 * chunk + 1, site: 0 },
    Block { offset: 5 * chunk - 8, size: 9, site: 0 },
  ]
  var builder = block_table.Builder(6 * chunk)
  for block in blocks { builder.add(block) }
  table = builder.finish()
  index = BlockIndex(table)
  for edge in 0..=6 {
    for offset in edge * chunk - 9..edge * chunk + 9 {
      expect index.pointer_to(table, offset) == search_every_block(blocks, offset)
    }
  }
}

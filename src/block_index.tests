import ./block_table { Block }

fn plain_pointer_to(blocks: [Block], offset: Int) -> Pointer? {
  id = try blocks.find_where(block => {
    offset == block.offset or block.offset < offset < block.offset + block.size
  })

  Pointer(BlockId(id), is_interior: offset != blocks[id].offset)
}

fn plain_holder_of_word(blocks: [Block], offset: Int) -> BlockId? {
  BlockId(try blocks.find_where(block => block.offset <= offset <= block.offset + block.size - 8))
}

// Lays out a block for each pair of a gap and a size, and tries every offset in and around them.
fn check_every_offset(layout: [(u8, u8)]) {
  var blocks = List<Block>(), end = 0
  for (gap, size) in layout {
    blocks.push(Block { offset: end + gap, size, site: 0 })
    end += Int(gap) + max(size, 1)
  }

  var table = block_table.Builder(end)
  for block in blocks { table.add(block) }
  index = BlockIndex(table.finish())
  for offset in -8..end + 72 {
    expect index.pointer_to(offset) == plain_pointer_to(blocks, offset)
    if offset % 8 == 0 {
      expect index.holder_of_word(offset) == plain_holder_of_word(blocks, offset)
    }
  }
}

type Layout = List<(u8, u8)> where it.size <= 12

test "the index agrees with a search of every block" (layout: Layout) { check_every_offset(layout) }

test "blocks that start and end at the edges of a cell" {
  for gap in [u8(0), 1, 63, 64, 65] {
    for size in [u8(0), 1, 7, 8, 63, 64, 65, 128, 200] {
      check_every_offset([(gap, size), (0, 9), (gap, size)])
    }
  }
}

test "a block at every byte" { check_every_offset(List.filled(130, (u8(0), u8(1)))) }

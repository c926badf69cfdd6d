import random

fn table_of(offset_limit: Size, blocks: [Block]) -> BlockTable {
  var builder = Builder(offset_limit)
  for block in blocks { builder.add(block) }
  builder.finish()
}

// Returns blocks at different offsets, in random order. Many have a size or a site that just fits
// its field, or just doesn't.
fn random_blocks(edit rng: random.Rng, count: Size, range: Size, step: Size) -> List<Block> {
  offsets = Set.of(List.filled_by(count, _ => Size(rng.below(range) / step * step)))
  offsets.keys().map(offset => Block {
    offset,
    size: max((1 << rng.below(15)) - rng.below(3), 0),
    site: u32(max((1 << rng.below(32)) - rng.below(3), 0)),
  })
}

test "blocks come back whole and in order, whatever the limit of their offsets" (seed: u64) {
  var rng = random.new(seed)
  offset_limit = min((1 << (1 + rng.below(56))) + rng.below(3) - 1, 1 << 56)
  range = max(offset_limit >> [0, 10, 20][rng.below(3)], 1)
  blocks = random_blocks(edit rng, rng.below(500), range, step: [1, 16][rng.below(2)])
  expect table_of(offset_limit, blocks).list() == blocks.sorted_by(block => block.offset)
}

test "a block at the highest offset comes back whole" {
  blocks = [
    Block { offset: 0, size: 254, site: 0 },
    Block { offset: (1 << 56) - 1, size: 1, site: 7 },
  ]
  expect table_of(1 << 56, blocks.reversed()).list() == blocks
}

test "an overlap is found among more blocks than one batch has" {
  var builder = Builder(1 << 30)
  for id in reverse 0..batch_size + 2 {
    builder.add(Block { offset: id * 8, size: if id < batch_size - 1 { 8 } else { 9 }, site: 0 })
  }

  expect builder.finish().first_overlap == batch_size
}

test "many blocks at one offset overlap" {
  blocks = List.filled(300, Block { offset: 8, size: 0, site: 0 })
  expect table_of(64, blocks).first_overlap == 1
}

test "appended blocks keep their sizes, and get their new sites" (seed: u64) {
  var rng = random.new(seed)
  offset_limit = 1 << (30 + rng.below(27))
  blocks = random_blocks(edit rng, rng.below(40), offset_limit, step: 1)
  var all = Builder(offset_limit)
  for some_blocks in blocks.chunks(15) {
    var part = Builder(offset_limit)
    for n, block in some_blocks { part.add(Block { ..block, site: u32(n) }) }
    all.append(part, some_blocks.map(block => block.site))
  }

  expect all.finish().list() == blocks.sorted_by(block => block.offset)
}

test "the first overlap, or else the total size and the alignment, are a simple loop's" (
  seed: u64,
) {
  var rng = random.new(seed)
  range = 1 << (14 + rng.below(20))
  blocks = random_blocks(edit rng, rng.below(300), range, step: 1 << rng.below(8))
  (table, sorted) = (table_of(range, blocks), blocks.sorted_by(block => block.offset))
  overlaps = List.filled_by(sorted.size, id => id > 0 and sorted[id - 1].end() > sorted[id].offset)
  expect table.first_overlap == overlaps.find(true)
  if table.first_overlap is none {
    expect table.total_size == blocks.sum(block => block.size)
    expect table.alignment_bits
      == (blocks.map(block => (block.offset - blocks[0].offset).trailing_zeros()).min() else 64)
  }
}

test "an overlap is found where two buckets meet" {
  edge = 1 << (30 - bucket_bits)
  size = each(8, 9)
  blocks = [Block { offset: edge - 8, size, site: 0 }, Block { offset: edge, size, site: 0 }]
  expect table_of(1 << 30, blocks).first_overlap == if size == 9 { some(Size(1)) } else { none }
}

test "blocks that are added side by side come back whole" (seed: u64) {
  var rng = random.new(seed)
  offset_limit = 1 << (30 + rng.below(27))
  blocks = random_blocks(edit rng, rng.below(40), offset_limit, step: 1)
  var builder = Builder(offset_limit)
  for few in blocks.chunks(3) {
    (offsets, sizes) = (few.map(block => u64(block.offset)), few.map(block => u64(block.size)))
    builder.add_all(offsets, sizes, few.map(block => block.site))
  }

  expect builder.finish().list() == blocks.sorted_by(block => block.offset)
}

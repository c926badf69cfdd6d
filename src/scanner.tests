import random
import ./model { Hit }
import ./samples { Sample, SampleBlock }
import ./scanned { graph_of }

fn hits(pointers: [Pointer]) -> List<Hit> {
  pointers.map(pointer => Hit { block: pointer.target(), is_interior: pointer.is_interior() })
}

fn hits_at(graph: Graph, id: Int) -> List<Hit> { hits(graph.pointers_in(BlockId(id))) }

// Compares a scan with the model, for each of those numbers of words in a piece.
fn check_scans(sample: Sample, piece_sizes: [Position], scan_in_pieces: fn(Position) -> Graph) {
  roots = model.root_hits(sample)
  held = sample.blocks.map(block => model.hits_in(sample, block.address, block.size))
  for piece_words in piece_sizes {
    found = scan_in_pieces(piece_words)
    expect hits(found.roots) == roots
    expect List.filled_by(held.size, id => hits_at(found, id)) == held
  }
}

test "the scan finds the model's pointers, however memory is cut into pieces" (seed: u64) {
  sample = samples.random_sample(seed)
  check_scans(sample, [1, 3, 70, sieve.max_words], words => graph_of(sample, words))
}

test "the scan finds the model's pointers in an allocator's heap, however full it is" (seed: u64) {
  sample = samples.aligned_sample(seed)

  // These pieces end just before, at and just after the end of a group of words.
  check_scans(sample, [2, 63, 64, 65, 128, sieve.max_words], words => graph_of(sample, words))
}

test "the scan finds the model's pointers when they carry tags" (seed: u64, tag_bits: TagBits) {
  var rng = random.new(seed)
  sample = samples.aligned_sample(seed).with_tags(tag_bits, edit rng)
  check_scans(sample, [3, 64, sieve.max_words], words => graph_of(sample, words))
}

// If any step took time or memory for each part of a gap, this would never finish.
test "the scan finds the model's pointers however far apart the blocks are" (seed: u64) {
  var sample = if seed % 2 == 0 {
    samples.aligned_sample(seed)
  } else {
    samples.random_sample(seed)
  }

  var rng = random.new(seed)
  near = copy sample.only_region()
  last = near.address + u64(near.bytes.size - 1)
  below = Size(min(u64(8) << rng.below(52), near.address / 16 * 8))
  above = Size(min(u64(8) << rng.below(52), u64.max_value() - last))
  (base, size) = (near.address - u64(below), below + near.bytes.size + above)
  if below > 0 {
    sample.blocks.insert(0, SampleBlock { address: base, size: 0, site: "low" })
  }

  if above > 0 {
    sample.blocks.push(SampleBlock { address: base + u64(size - 1), size: 0, site: "high" })
  }

  // The map's region is too large to hold, so the sample has just the part that isn't zeros.
  sample.registers.extend(sample.blocks.map(block => block.address))
  map = heap_map.parse("image {base} {size}\n{sample.entry_lines().join("")}end\n")
  check_scans(sample, [1, sieve.max_words], words => {
    scan(map, tag_bits: 0, words, (at, edit buffer) => {
      for n, edit byte in buffer { byte = near.bytes.get(at + n - below) else 0 }
    })
  })
}

test "the scan finds the model's pointers in memory with gaps, however it's saved" (seed: u64) {
  var rng = random.new(seed)
  sample = samples.spread_sample(seed)
  (image, map) = sample.dump(edit rng)
  check_scans(sample, [1, 3, 70, sieve.max_words], words => {
    scanned.graph_of_files(image, map, tag_bits: 0, words)
  })
}

test "only whole, aligned words of a block or a root count" {
  var sample = Sample {
    ..samples.zeroed(0x1000, 128),
    blocks: [SampleBlock { address: 0x1020, size: 45, site: "a" }],
    roots: [(0x1001, 23)],
  }

  for (at, value) in [
    (0x00, 0x1020),  // Its first byte is outside the root.
    (0x08, 0x104d),  // This is just past the block's end.
    (0x10, 0x104c),  // This is the block's last byte.
    (0x18, 0x1020),  // It's in free memory.
    (0x20, 0x1020),
    (0x2c, 0x1020),  // It isn't aligned.
    (0x48, 0x1020),  // Its last bytes are outside the block.
  ] {
    sample.only_region().bytes.store_le64(at, u64(value))
  }

  found = graph_of(sample)
  expect hits(found.roots) == [Hit { block: 0, is_interior: true }]
  expect hits_at(found, 0) == [Hit { block: 0, is_interior: false }]
}

test "an empty image has no pointers" {
  found = graph_of(Sample { ..samples.zeroed(0, 0), roots: [(0, 0)], registers: [0] }, 1)
  expect hits(found.roots) == []
}

test "a long gap between blocks isn't read" {
  map = heap_map.parse("image 0 4096\nblock 8 8 a\nblock 24 8 a\nblock 4000 16 a\nend")
  _ = scan(map, tag_bits: 0, piece_words: 8, read: (offset, edit buffer) => {
    expect (offset, buffer.size) == (8, 24) or (offset, buffer.size) == (4000, 16)
  })
}

test "several segments are scanned, though the first has too many pointers for 16 bits" {
  (count, large) = (2 * segment_size + 5, 66_000)
  var sample = samples.zeroed(0x1000, 0)
  edit memory = sample.regions[0]
  for id in 0..count {
    address = memory.address + u64(memory.bytes.size)
    sample.blocks.push(SampleBlock {
      address,
      size: if id == 1 { u64(large * 8) } else { 16 },
      site: "a",
    })

    // Each block points at the one before, and then into itself.
    memory.bytes.put_le64(if id > 0 { sample.blocks[id - 1].address } else { 0 })
    for _ in 1..if id == 1 { large } else { 2 } { memory.bytes.put_le64(address + 1) }
  }

  found = graph_of(sample, each(500, sieve.max_words))
  for id in 1..count {
    own = List.filled(if id == 1 { large - 1 } else { 1 }, Hit { block: id, is_interior: true })
    expect hits_at(found, id) == [Hit { block: id - 1, is_interior: false }] + own
  }
}

test "several segments are scanned across the first address that uses a tag's bits" {
  count = 2 * segment_size + 5
  base = u64((1 << 48) - 8 * segment_size)
  var sample = Sample { ..samples.zeroed(base, 0), tag_bits: 16 }
  for id in 0..count {
    sample.blocks.push(SampleBlock { address: base + u64(8 * id), size: 8, site: "a" })

    // The first block points at the last, and so on. Only a low address has room for a tag.
    target = base + u64(8 * (count - 1 - id))
    value = if target < 1 << 48 { target | (u64(id) << 48) } else { target }
    sample.only_region().bytes.put_le64(value)
  }

  found = graph_of(sample)
  for id in 0..count {
    expect hits_at(found, id) == [Hit { block: count - 1 - id, is_interior: false }]
  }
}

test "nothing is read beyond a region that ends inside a word" {
  var sample = samples.zeroed(0x1000, each(11, 15))
  sample.only_region().bytes.store_le64(0, 0x100a)
  sample.blocks = [
    SampleBlock { address: 0x1000, size: 8, site: "a" },
    SampleBlock { address: 0x100a, size: each(u64(0), 1), site: "a" },
  ]
  found = graph_of(sample, each(1, 2, sieve.max_words))
  expect hits_at(found, 0) == [Hit { block: 1, is_interior: false }]
  expect hits_at(found, 1) == []
}

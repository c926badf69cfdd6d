import ./model { Hit }
import ./samples { Sample, SampleBlock }

fn scan_sample(sample: Sample, piece_words: Size) -> Graph {
  map = heap_map.parse(sample.map_text())
  scan(map, piece_words, span => copy sample.image[span.offset..span.offset + span.size])
}

fn hits_at(graph: Graph, node: Int) -> List<Hit> {
  graph.pointers_in(BlockId(node)).map(p => Hit { block: p.target(), is_interior: p.is_interior() })
}

test "it finds the plain version's pointers, however the image is cut up" (seed: u64) {
  sample = samples.random_sample(seed)
  for piece_words in [1, 3, 70, default_piece_words] {
    found = scan_sample(sample, piece_words)
    expect hits_at(found, found.roots()) == model.root_hits(sample)
    for id, block in sample.blocks {
      expect hits_at(found, id) == model.hits_in(sample, block.address, block.size)
    }
  }
}

test "only whole, aligned words of a block or a root count" {
  var sample = Sample {
    base: 0x1000,
    image: List.filled(128, u8(0)),
    blocks: [SampleBlock { address: 0x1020, size: 45, site: "a" }],
    roots: [(0x1001, 23)],
  }

  for (at, value) in [
    (0x00, 0x1020),  // Its first byte is outside the root.
    (0x08, 0x104d),  // This is just past the block's end.
    (0x10, 0x104c),  // This is the block's last byte.
    (0x18, 0x1020),  // It's in free memory.
    (0x20, 0x1020),
    (0x2c, 0x1020),  // It isn't aligned.
    (0x48, 0x1020),  // Its last bytes are outside the block.
  ] {
    sample.image.store_le64(at, u64(value))
  }

  found = scan_sample(sample, default_piece_words)
  expect hits_at(found, found.roots()) == [Hit { block: 0, is_interior: true }]
  expect hits_at(found, 0) == [Hit { block: 0, is_interior: false }]
}

test "an empty image has no pointers" {
  found = scan_sample(Sample { base: 0, image: [], roots: [(0, 0)], registers: [0] }, 1)
  expect hits_at(found, found.roots()) == []
}

test "a long gap between blocks isn't read" {
  map = heap_map.parse("image 0 4096\nblock 8 8 a\nblock 24 8 a\nblock 4000 16 a")
  _ = scan(map, piece_words: 8, read: span => {
    expect span == Span { offset: 8, size: 24 } or span == Span { offset: 4000, size: 16 }
    List.filled(span.size, u8(0))
  })
}

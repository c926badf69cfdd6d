import ./scanned

fn check(drawn: Graph, pile_size: Size) {
  piles = deal(drawn, pile_size)
  var dealt = List<BlockId>()
  for pile in 0..piles.count {
    (ids, links) = piles.extract(drawn, pile)
    expect ids.is_sorted()
    for n, id in ids {
      expect links.pointers_in(n).map(pointer => ids[pointer.target()])
        == drawn.pointers_in(id).map(pointer => pointer.target())
    }

    dealt.extend(ids)
  }

  expect dealt.sorted() == List.filled_by(drawn.block_count, id => BlockId(id))
}

test "each block is in one pile, with all that it points at" (seed: u64) {
  check(scanned.random_graph(seed), pile_size: each(1, 50))
}

test "islands that span segments are kept whole, and spread over the piles" {
  // Each chain has every thousandth block.
  count = 2 * segment_size + 7
  segments = List.filled_by(3, segment => {
    size = min(segment_size, count - segment * segment_size)
    targets = List
      .filled_by(size, n => segment * segment_size + n)
      .map(id => if id < 1000 { id } else { id - 1000 })
    graph.Segment(
      List.filled_by(size, n => Size(n)),
      targets.map(id => Pointer(BlockId(id), false)),
    )
  })

  chains = Graph(BlockId(count), [], segments)
  check(chains, pile_size: 1000)
  expect deal(chains, pile_size: 1000).extract(chains, 0).0.size < 1100
}

test "islands are kept whole in a random graph with several segments" {
  check(scanned.random_graph(each(u64(1), 2, 3), block_count: 20_000), pile_size: 500)
}

test "islands are kept whole in a segment with too many pointers for 16 bits" {
  pointers = List.filled_by(66_000, n => Pointer(BlockId(n % 3 * 2 + 1), is_interior: false))
  segment = graph.Segment([0, 0, 1, 1, 1, 1, 66_000, 66_000], pointers)
  check(Graph(8, [], [segment]), pile_size: 1)
}

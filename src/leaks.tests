import ./model { Place }
import ./pointer { Pointer }
import ./samples { Sample }
import ./scanned

fn places_in(sample: Sample) -> List<Place?> {
  drawn = scanned.graph_of(sample)
  grouping = group(drawn, classes.classify(drawn, worker_count: 1)).by_block(sample.blocks.size)
  List.filled_by(sample.blocks.size, id => {
    grouping.heads[id].map(head => Place { head, is_top: grouping.is_top[id] })
  })
}

test "the leaks are the model's" (seed: u64) {
  sample = samples.random_sample(seed)
  expect places_in(sample) == model.places(sample)
}

test "the leaks of every graph of three blocks are the model's" {
  links = ["aa", "ab", "aC", "ba", "bb", "bc", "cA", "cb", "cc"]
  for chosen in 0..1 << links.size {
    var pointers = ""
    for bit, link in links {
      if (chosen >> bit) & 1 == 1 { pointers.add("{link} ") }
    }

    sample = samples.drawn(3, pointers)
    expect places_in(sample) == model.places(sample)
  }
}

fn check(drawn: Graph) {
  all_classes = classes.classify(drawn, worker_count: 1)
  grouping = group(drawn, all_classes)
  expect grouping.by_block(drawn.block_count)
    == plain_leaks.group(drawn.plain(), all_classes.list())

  // No block is listed twice, which `by_block` would hide.
  listed = grouping.piles.sum(pile => pile.extents.sum(extent => Int(extent.end - extent.start)))
  expect listed == all_classes.list().count(class => class == :lost)
}

test "the leaks of a random graph are the plain version's" (seed: u64) {
  check(scanned.random_graph(seed))
}

test "the leaks of several segments of lost blocks are the plain version's" {
  drawn = scanned.random_graph(each(u64(1), 2, 3), block_count: 20_000, has_roots: false)
  check(drawn)
}

test "the leaks of blocks with very many pointers are the plain version's" {
  // Block 1 points at each even block twice, and 3 at each odd one from 5 on. The roots keep 4.
  count = 2400
  evens = List.filled_by(count, n => Pointer(BlockId(2 * n % count), is_interior: false))
  odds = List.filled_by(count / 2 - 2, n => Pointer(BlockId(2 * n + 5), is_interior: true))
  starts = List.filled_by(
    count,
    id => Size(if id < 2 { 0 } else if id < 4 { count } else { count + odds.size }),
  )
  check(
    Graph(BlockId(count), [Pointer(4, is_interior: false)], [graph.Segment(starts, evens + odds)])
  )
}

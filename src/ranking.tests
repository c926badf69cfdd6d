import ./graph
import ./plain/ranking as plain_ranking
import ./scanned

fn check(map: HeapMap, drawn: graph.Graph) {
  all_classes = classes.classify(drawn, worker_count: 1)
  grouping = leaks.group(drawn, all_classes)
  expect rank_culprits(map, grouping)
    == plain_ranking.rank_culprits(map, grouping.by_block(drawn.block_count))
  expect rank_interior_only(map, all_classes)
    == plain_ranking.rank_interior_only(map, all_classes.list())
}

test "the rankings are the plain version's" (seed: u64) {
  drawn = scanned.random_graph(seed)
  check(scanned.random_map(seed, drawn.block_count), drawn)
}

test "the rankings of leaks from several piles are the plain version's" {
  drawn = scanned.random_graph(1, block_count: 17_000, has_roots: false)
  check(scanned.random_map(1, drawn.block_count), drawn)
}

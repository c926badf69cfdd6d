import ./model
import ./plain/classes as plain_classes
import ./samples
import ./scanned

test "the classes are the model's" (seed: u64) {
  sample = samples.random_sample(seed)
  classes = classify(scanned.graph_of(sample), worker_count: 2)
  expect classes.list().map(class => "{class.title}") == model.class_names(sample)
}

test "the classes are the plain version's, however many workers there are" (seed: u64) {
  drawn = scanned.random_graph(seed)
  for worker_count in [1, 2, 5] {
    expect classify(drawn, worker_count).list() == plain_classes.classify(drawn.plain())
  }
}

test "the classes of a graph with several segments are the plain version's" {
  drawn = scanned.random_graph(each(u64(1), 2), block_count: 20_000)
  expect classify(drawn, worker_count: 4).list() == plain_classes.classify(drawn.plain())
}

test "blocks that wait through a whole round aren't dropped" {
  // Each root starts a chain of three, and there are too many for the workers' first batches.
  (chains, count) = (1500, 4500)
  roots = List.filled_by(chains, id => Pointer(BlockId(id), is_interior: false))
  links = List.filled_by(count - chains, id => Pointer(BlockId(id + chains), is_interior: false))
  segment = graph.Segment(List.filled_by(count, id => Size(min(id, links.size))), links)
  classes = classify(Graph(BlockId(count), roots, [segment]), worker_count: 2)
  expect classes.list().all(class => class == :reachable)
}

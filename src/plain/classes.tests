import /src/model
import /src/samples
import /src/scanned { graph_of }
import /src/heap_map

// Returns the first letter of each block's class.
fn classes_of(block_count: Size, pointers: Str) -> Text {
  classify(graph_of(samples.drawn(block_count, pointers)).plain())
    .map(class => class.title[..1])
    .join("")
}

test "start pointers all the way make a block reachable" {
  expect classes_of(0, "") == ""
  expect classes_of(4, "*a ab bc ca da") == "rrrl"
  expect classes_of(2, "*A *a aB ab") == "rr"
}

test "one interior pointer taints all that's only reached through it" {
  expect classes_of(4, "*a aB bc cd") == "riii"
  expect classes_of(2, "*A ab ba") == "ii"
  expect classes_of(4, "*a aB bc ad dc") == "rirr"
}

test "a lost block's pointers save nothing" { expect classes_of(3, "aa ab *C bc") == "lli" }

test "the plain version's classes and totals are the model's" (seed: u64) {
  sample = samples.random_sample(seed)
  classes = classify(graph_of(sample).plain())
  expected = model.class_names(sample)
  expect classes.map(class => "{class.title}") == expected

  totals = add_up(heap_map.parse(sample.map_text()).blocks, classes)
  expect totals.all().blocks == sample.blocks.size
  expect totals.all().bytes == sample.blocks.sum(block => Int(block.size))
  expect totals.lost.blocks == expected.count(name => name == "lost")
}

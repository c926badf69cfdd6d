import /src/model { Charge }
import /src/samples { Sample }
import /src/scanned { graph_of }
import ./leaks
import ./classes

fn culprits_in(sample: Sample) -> (HeapMap, List<Culprit>) {
  (map, scanned) = (heap_map.parse(sample.map_text()), graph_of(sample).plain())
  culprits = rank_culprits(map, leaks.group(scanned, classes.classify(scanned)))
  (map, culprits)
}

fn ranking_of(sample: Sample) -> Text {
  (map, culprits) = culprits_in(sample)
  culprits.map(culprit => "{map.sites[culprit.site]} {culprit.total.bytes}").join(", ")
}

test "a site is ranked by its leaks and all that's beneath them, and then by name" {
  expect ranking_of(samples.drawn(5, "dc cb")) == "d 192, a 64, e 64"
  expect ranking_of(samples.drawn(1, "*a")) == ""
}

test "a cycle is charged to the site with most of its bytes, wherever its blocks are" {
  var sample = samples.drawn(4, "ab ba cd dc")
  for id, site in ["child", "parent", "parent", "child"] { sample.blocks[id].site = site }
  expect ranking_of(sample) == "child 256"

  sample.blocks[0].size = 8
  sample.blocks[3].size = 8
  expect ranking_of(sample) == "parent 144"
}

test "the plain version's ranking is the model's, and counts each lost byte once" (seed: u64) {
  sample = samples.random_sample(seed)
  (map, culprits) = culprits_in(sample)
  charges = culprits.map(culprit => Charge {
    site: map.sites[culprit.site],
    leaks: culprit.leaks.size,
    own: culprit.tops.sum(share => share.tally.bytes),
    beneath: culprit.beneath.sum(share => share.tally.bytes),
  })

  expect charges == model.charges(sample)

  for i, culprit in culprits {
    expect culprit.total.bytes == charges[i].own + charges[i].beneath
    expect culprit.leaks.sum(leak => leak.top.bytes) == charges[i].own
    expect culprit.leaks.sum(leak => leak.beneath.bytes) == charges[i].beneath
    expect culprit.leaks.map(leak => (-leak.total().bytes, leak.head)).is_sorted()
    expect culprit.beneath.map(share => -share.tally.bytes).is_sorted()
  }

  all_classes = classes.classify(graph_of(sample).plain())
  totals = classes.add_up(map.blocks, all_classes)
  expect culprits.sum(culprit => culprit.total.blocks) == totals.lost.blocks
  expect culprits.sum(culprit => culprit.total.bytes) == totals.lost.bytes
  interior_only = rank_interior_only(map, all_classes)
  expect interior_only.sum(share => share.tally.bytes) == totals.interior_only.bytes
}

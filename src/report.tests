import ./graph { Graph }
import ./plain/report as plain_report
import ./scanned
import ./samples

fn written(map: HeapMap, drawn: Graph, max_leaks: Size) -> Text {
  all_classes = classes.classify(drawn, worker_count: 1)
  var text = List<u8>()
  write(map, all_classes, leaks.group(drawn, all_classes), max_leaks, bytes => text.extend(bytes))
  text.utf8_lossy()
}

fn check(map: HeapMap, drawn: Graph, max_leaks: Size) {
  all_classes = classes.classify(drawn, worker_count: 1)
  expect written(map, drawn, max_leaks) == plain_report.ranked_report(
    map,
    all_classes.list(),
    leaks.group(drawn, all_classes).by_block(drawn.block_count),
    max_leaks,
  )
}

test "the report is the plain version's" (seed: u64) {
  drawn = scanned.random_graph(seed)
  check(scanned.random_map(seed, drawn.block_count), drawn, max_leaks: Size(seed % 4))
}

test "a report with more call sites than are written at once is the plain version's" {
  count = culprits_at_once + culprits_per_text + 1
  var sample = samples.zeroed(8, count)
  for n in 0..count {
    sample.blocks.push(samples.SampleBlock { address: u64(8 + n), size: 1, site: "{n}" })
  }

  check(heap_map.parse(sample.map_text()), scanned.graph_of(sample), max_leaks: 3)
}

test "a report with call sites of about 100 columns, in any script, is the plain version's" (
  seed: u64,
) {
  drawn = scanned.random_graph(seed, block_count: 60)
  for tail in ["x".repeat(96), "日".repeat(48), "e\u{301}".repeat(96), "\u{1b}".repeat(96)] {
    check(scanned.random_map(seed, drawn.block_count, tail), drawn, max_leaks: 1)
  }
}

test "making the long call sites longer changes nothing else in a report" (seed: u64) {
  drawn = scanned.random_graph(seed, block_count: 60)
  (long, longer) = ("x".repeat(100), "x".repeat(5000))
  expect written(scanned.random_map(seed, drawn.block_count, longer), drawn, max_leaks: 1)
      .replace(longer, long)
    == written(scanned.random_map(seed, drawn.block_count, long), drawn, max_leaks: 1)
}

test "a label is as wide as a table takes it to be, whatever it starts with" {
  for codes in [(0, 0x700), (0x2000, 0x2070), (0xfe00, 0xff10), (0x1f3f0, 0x1f400)] {
    for code in codes.0..codes.1 {
      label = Label("{Char.of(u32(code)) else panic("it isn't a surrogate")}x")
      table = unicode.format_table([["from {label.text}", "a"], ["", "b"]], [:left, :left])
      expect table == "from {label.text}  a\n{" ".repeat("from ".size + label.width)}  b\n"
    }
  }
}

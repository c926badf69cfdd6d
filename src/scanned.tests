// Makes graphs for the other tests.
import random
import ./graph { Graph, Segment, segment_size }
import ./heap_map
import ./pointer { BlockId, Pointer, TagBits }
import ./samples { Sample }
import ./scanner
import ./sieve { Position }

// Runs the program's own parser and scanner on a sample.
pub fn graph_of(sample: Sample, piece_words: Position = sieve.max_words) -> Graph {
  graph_of_files(sample.image(), sample.map_text(), sample.tag_bits, piece_words)
}

pub fn graph_of_files(image: [u8], map: Str, tag_bits: TagBits, piece_words: Position) -> Graph {
  scanner.scan(
    heap_map.parse(map),
    tag_bits,
    piece_words,
    read: (at, edit buffer) => buffer.copy_from(image[at..at + buffer.size]),
  )
}

// Returns a graph that's too large for the model. Some are in many pieces, and some are one tangle.
pub fn random_graph(seed: u64, block_count: Size? = none, has_roots: Bool = true) -> Graph {
  var rng = random.new(seed)
  count = block_count else (1 + rng.below(600))
  (most_pointers, far_in_eight) = (1 + rng.below(4), rng.below(9))
  var segments = List<Segment>()
  for first in 0..count by segment_size {
    var starts = List<Size>(), pointers = List<Pointer>()
    for id in first..min(first + segment_size, count) {
      starts.push(pointers.size)
      for _ in 0..if rng.below(100) == 0 { rng.below(40) } else { rng.below(most_pointers + 1) } {
        target = if rng.below(8) < far_in_eight { rng.below(count) } else { id + rng.below(7) - 3 }
        pointers.push(Pointer(BlockId(target.floor_mod(count)), is_interior: rng.below(8) == 0))
      }
    }

    segments.push(Segment(starts, pointers))
  }

  roots = List.filled_by(if has_roots { rng.below(count / 50 + 2) } else { 0 }, _ => {
    Pointer(BlockId(rng.below(count)), is_interior: rng.below(4) == 0)
  })

  Graph(BlockId(count), roots, segments)
}

// Returns a map for a graph. Its blocks have few sizes, so that the ranking has many ties. A third
// of its call sites end with `tail`.
pub fn random_map(seed: u64, block_count: Size, tail: Str = "") -> heap_map.HeapMap {
  var rng = random.new(seed), text = "image 0 {(block_count + 1) << 20}\n"
  site_count = 1 + rng.below(100)
  for id in 1..=block_count {
    size = [0, 1, 8, 8, 16, 999, 1_000_000][rng.below(7)]
    site = rng.below(site_count)
    start = ["f", "日本", "\u{301}e\t", "\u{1f468}\u{200d}\u{1f469}"][site % 4]
    text.add("block {id << 20} {size} {start}{site}{if site % 3 == 0 { tail } else { "" }}\n")
  }

  heap_map.parse(text + "end")
}

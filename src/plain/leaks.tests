import /src/model { Place }
import /src/samples { Sample }
import /src/scanned { graph_of }

fn places_in(sample: Sample) -> List<Place?> {
  scanned = graph_of(sample).plain()
  grouping = group(scanned, classes.classify(scanned))
  List.filled_by(sample.blocks.size, id => {
    grouping.heads[id].map(head => Place { head, is_top: grouping.is_top[id] })
  })
}

// Returns the letter of each block's head, as a capital if the block is in the top.
fn leaks_of(block_count: Size, pointers: Str) -> Text {
  places_in(samples.drawn(block_count, pointers))
    .map(place => match place {
      some(lost) => "{Char(u8(lost.head + if lost.is_top { Int('A') } else { Int('a') }))}"
      none => "-"
    })
    .join("")
}

test "a chain is one leak, whichever way it runs through memory" {
  expect leaks_of(3, "ab bc") == "Aaa"
  expect leaks_of(3, "cb ba") == "ccC"
  expect leaks_of(3, "bA aC") == "bBb"
}

test "a lost cycle that no other lost block points at is one leak" {
  expect leaks_of(1, "aa") == "A"
  expect leaks_of(4, "bd dc cB da") == "bBBB"
  expect leaks_of(4, "ab ba cd dc") == "AACC"
  expect leaks_of(3, "ab ba bc cb") == "AAA"
}

test "a cycle that a lost block points at merely hangs beneath it" {
  expect leaks_of(3, "ab ba cb") == "ccC"
  expect leaks_of(4, "ab ba cd dc db") == "ccCC"
}

test "a block beneath two leaks is in just one" { expect leaks_of(4, "ab cb bd") == "AcCc" }

test "a leak doesn't take in blocks that aren't lost" {
  expect leaks_of(4, "*b *C ab ac dc") == "A--D"
}

test "the plain version's leaks are the model's" (seed: u64) {
  sample = samples.random_sample(seed)
  expect places_in(sample) == model.places(sample)
}

test "the plain version's leaks are the model's for every graph of three blocks" {
  links = ["aa", "ab", "aC", "ba", "bb", "bc", "cA", "cb", "cc"]
  for chosen in 0..1 << links.size {
    var pointers = ""
    for bit, link in links {
      if (chosen >> bit) & 1 == 1 { pointers.add("{link} ") }
    }

    sample = samples.drawn(3, pointers)
    expect places_in(sample) == model.places(sample)
  }
}

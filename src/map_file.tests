import random
import ./plain_map
import ./samples

fn parts_of(text: [u8], part_size: Size, buffer_size: Size, size: Size) -> Parser? {
  some(read_in_parts(size, part_size, buffer_size, (at, edit buffer) => {
    bytes = text[min(at, text.size)..].first_items(buffer.size)
    buffer[..bytes.size].copy_from(bytes)
    bytes.size
  })) catch _ {
    none
  }
}

test "a map in parts reads as it does a line at a time" (seed: u64) {
  text = samples.random_map_text(seed)
  expected = plain_map.outcome_of(text)
  for (part_size, buffer_size) in [(97, 64), (300, 200), (1000, 5000)] {
    if parts_of(text, part_size, buffer_size, text.size) is some(parser) {
      expect plain_map.outcome(() => parser.finish()) == expected
    } else {
      (whole_lines, _) = text.first_items(buffer_size).cut_last('\n')
      expect expected.starts_with("line ") or not whole_lines.contains("image")
    }
  }
}

test "a part may end at any byte" {
  text = "image 8 64\nblock 8 8 a\n\nblock 24 8 {"b".repeat(40)}\r\nroot 8 8\nblock 16 8 a"
    + each("", "\n")
  for part_size in 1..text.size {
    parser = parts_of("\u{feff}{text}", part_size, 16, text.size + 3) else panic("it's refused")
    expect plain_map.outcome(() => parser.finish()) == plain_map.outcome_of(text)
  }
}

test "a late image line, or a file that has shrunk, is left to be read in order" {
  text = "# a comment\nimage 8 64\nblock 8 8 a\n"
  expect parts_of(text, 8, 30, text.size) is not none
  expect parts_of(text, 8, 16, text.size) is none
  expect parts_of(text, 8, 30, text.size + 1) is none
}

// Zeros may stand for any number of lines, so nothing is known of a map that has them.
test "no way of reading accepts a map that has zeros anywhere" (seed: u64) {
  whole = samples.random_map_text(seed)
  var rng = random.new(seed)
  for _ in 0..10 {
    start = rng.below(whole.size + 1)
    end = start + 1 + rng.below([1, 8, 300][rng.below(3)])
    var text = copy whole
    text.grow_to(end, 0)
    text[start..end].fill(0)
    expect plain_map.outcome_of(text).starts_with("line ")
    expect heap_map.parse(text) fails :bad_line(_, _)
    expect parts_of(text, 300, 200, text.size) is none
  }
}

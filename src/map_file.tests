import random
import ./block_table { Block }
import ./line_by_line
import ./samples { Sample }

fn parts_of(text: [u8], part_size: Size, buffer_size: Size, size: Size) -> Parser? {
  some(read_in_parts(size, part_size, buffer_size, (at, edit buffer) => {
    bytes = text[min(at, text.size)..].first_items(buffer.size)
    buffer[..bytes.size].copy_from(bytes)
    bytes.size
  })) catch _ {
    none
  }
}

// Reading in parts may only give up on a bad line.
fn check_every_way(text: [u8], expected: Str) {
  expect line_by_line.outcome_of(text) == expected
  expect line_by_line.outcome(() => heap_map.parse(text)) == expected
  for (part_size, buffer_size) in [(97, 64), (300, 200), (1000, 5000)] {
    if parts_of(text, part_size, buffer_size, text.size) is some(parser) {
      expect line_by_line.outcome(() => parser.finish()) == expected
    } else {
      expect expected.starts_with("line ")
    }
  }
}

test "a map reads the same quickly, in parts and a line at a time" (seed: u64) {
  text = samples.random_map_text(seed, has_regions: each(false, true))
  check_every_way(text, line_by_line.outcome_of(text))
}

test "a part may end at any byte" {
  text = "image 8 64\nblock 8 8 a\n\nblock 24 8 {"b".repeat(40)}\r\nroot 8 8\nblock 16 8 a\nend"
    + each("", "\n")
  for part_size in 1..text.size {
    parser = parts_of("\u{feff}{text}", part_size, 16, text.size + 3) else panic("it's refused")
    expect line_by_line.outcome(() => parser.finish()) == line_by_line.outcome_of(text)
  }
}

test "image and skip lines may fill many buffers, but none may come in a later part" {
  start = "skip 3\nimage 64 8\n#{"x".repeat(40)}\nimage 8 56\nskip 1\nimage 800 8\nblock 56 16 a\n"
  (text, late) = (start + "root 800 8\nend", start + each("skip 0", "image 72 8") + "\nend")
  for size in 1..text.size {
    parser = parts_of(text, size, size, text.size) else panic("it's refused")
    expect line_by_line.outcome(() => parser.finish()) == line_by_line.outcome_of(text)
    expect parts_of(late, size, size, late.size) is none
  }
}

test "only blank lines and comments may follow the end line, wherever a part ends" {
  ended = "image 8 64\n{each("", "block 8 8 a\n")}end\n\n# saved at exit\n"
  extra = each("end", "root 8 8", "register 8", "block 16 8 a") + each("", "\n")
  text = ended + extra
  for part_size in 1..text.size {
    parser = parts_of(ended, part_size, 16, ended.size) else panic("it's refused")
    expect parser.finish() succeeds
    expect parts_of(text, part_size, 16, text.size) is none
  }
}

test "a file that has shrunk is left to be read in order, but not one with a late image line" {
  text = "# a comment\nimage 8 64\nblock 8 8 a\n"
  expect parts_of(text, 8, 30, text.size) is not none
  expect parts_of(text, 8, 16, text.size) is not none
  expect parts_of(text, 8, 30, text.size + 1) is none
}

// Zeros may stand for any number of lines, so nothing is known of a map that has them.
test "no way of reading accepts a map that has zeros anywhere" (seed: u64) {
  whole = samples.random_map_text(seed)
  var rng = random.new(seed)
  for _ in 0..10 {
    start = rng.below(whole.size + 1)
    end = start + 1 + rng.below([1, 8, 300][rng.below(3)])
    var text = copy whole
    text.grow_to(end, 0)
    text[start..end].fill(0)
    expect line_by_line.outcome_of(text).starts_with("line ")
    expect heap_map.parse(text) fails :bad_line(_, _)
    expect parts_of(text, 300, 200, text.size) is none
  }
}

// What a sample's map should say, worked out with no parser.
fn whole_outcome(sample: Sample) -> Text {
  base = sample.only_region().address
  var sites = List<Text>()
  for block in reverse sample.blocks { sites.push_unique(block.site) }
  roots = sample.roots.map(((address, size)) => {
    heap_map.Span { offset: Size(address - base), size: Size(size) }
  })

  blocks = sample.blocks.map(block => Block {
    offset: Size(block.address - base),
    size: Size(block.size),
    site: u32(sites.find(block.site) else panic("every site is listed")),
  })

  addresses = sample.blocks.map(block => block.address)
  "{sample.image().size} {addresses} {roots} {sample.registers} {blocks} {sites}"
}

test "no way of reading accepts a map that's cut at any byte before its end" (seed: u64) {
  var sample = samples.random_sample(seed), rng = random.new(seed)
  sample.blocks.truncate(8)
  for edit block in sample.blocks { block.site = ["a", "end", "a end b"][rng.below(3)] }
  whole = sample.lines_before_end().join(["", "\n", "# end\n"][rng.below(3)]) + "end"
  for size in 0..whole.size {
    text = whole[..size]
    expect heap_map.parse(text) fails _
    check_every_way(text, line_by_line.outcome_of(text))
  }

  check_every_way(whole, whole_outcome(sample))
}

test "wherever an end line stands, a map is read whole or refused" (seed: u64) {
  sample = samples.random_sample(seed)
  var lines = sample.lines_before_end(), rng = random.new(seed)
  if rng.below(2) == 0 { lines.push("end\n") }

  // A long gap puts the next line in another part, with parts that say nothing in between.
  gap = ["", "\n", " # end\r\n".repeat(rng.below(50))][rng.below(3)]
  end_line = ["end\n", " \tend \r\n"][rng.below(2)]
  for at in 0..=lines.size {
    expected = if at == 0 {
      "line 1: expected the image line first"
    } else if at < lines.size {
      "line {at + 2 + gap.count("\n")}: nothing can come after end"
    } else if lines.has("end\n") {
      "line {at + 1}: nothing can come after end"
    } else {
      whole_outcome(sample)
    }

    check_every_way(lines[..at].join("") + end_line + gap + lines[at..].join(""), expected)
  }
}

test "however its lines end, a map is read whole or refused at its first lone CR" (seed: u64) {
  sample = samples.random_sample(seed)
  var rng = random.new(seed), lines = List<Text>()
  for line in sample.lines_before_end() + ["end\n", "# saved\n"] {
    if rng.below(4) == 0 { lines.push("# {"x".repeat(rng.below(80))}") }
    lines.push(line.trim_end())
  }

  // Each line in turn ends without a line feed, and then none does.
  ends = lines.map(_ => ["\n", "\n", "\r\n", "\n\r", "\r\r\n", " \r\t\n\r "][rng.below(6)])
  lone_end = ["\r", "\r\r", " \r\t"][rng.below(3)]
  for lone in 0..=lines.size {
    var text = ""
    for n, line in lines {
      text.add(line + if n == lone { lone_end } else { ends[n] })
    }

    check_every_way(
      text,
      if lone < lines.size - 1 {
        "line {lone + 1}: there's a carriage return inside the line"
      } else {
        whole_outcome(sample)
      },
    )
  }
}

// Makes heaps for the other tests.
import random

// A heap, from which the program's two inputs are made.
pub data Sample {
  regions: List<SampleRegion>,     // in order of address
  blocks: List<SampleBlock> = [],  // in order of address
  roots: List<(u64, u64)> = [],    // each one's address and size
  registers: List<u64> = [],
  tag_bits: Int = 0,  // the option that it's to be checked with
}

pub data SampleRegion { address: u64, bytes: List<u8> }

pub data SampleBlock { address: u64, size: u64, site: Text }

// Returns one region of zeros, with no blocks.
pub fn zeroed(address: u64, size: Size) -> Sample {
  Sample { regions: [SampleRegion { address, bytes: List.filled(size, u8(0)) }] }
}

pub fn Sample.only_region(self) -> edit SampleRegion {
  require @regions.size == 1

  @regions[0]
}

// Returns the image that goes with `map_text`, which has the regions back to back.
pub fn Sample.image(self) -> List<u8> { @regions.flat_map(region => region.bytes) }

pub fn Sample.map_text(self) -> Text { @lines_before_end().join("") + "end\n" }

pub fn Sample.lines_before_end(self) -> List<Text> {
  @regions.map(region => region.image_line()) + @entry_lines()
}

fn SampleRegion.image_line(self) -> Text { "image {@address} {@bytes.size}\n" }

// Returns the lines of the blocks, roots and registers. It lists the blocks backward, since a map
// needn't be in order.
pub fn Sample.entry_lines(self) -> List<Text> {
  var lines = List<Text>()
  for block in reverse @blocks {
    lines.push("block {block.address} {block.size} {block.site}\n")
  }

  for (address, size) in @roots { lines.push("root {address} {size}\n") }
  for value in @registers { lines.push("register {value}\n") }
  lines
}

// Returns an image and a map of the same memory, cut into regions at random and saved in any order.
// Its skipped bytes would keep blocks alive if they were tested.
pub fn Sample.dump(self, edit rng: random.Rng) -> (List<u8>, Text) {
  var regions = List<SampleRegion>()
  most_words = [1, 5, 200][rng.below(3)]
  for whole in @regions {
    var at = 0
    while at < whole.bytes.size {
      bytes = whole.bytes[at..].first_items(8 * rng.below(most_words + 1))
      regions.push(SampleRegion { address: whole.address + u64(at), bytes })
      at += bytes.size
    }
  }

  rng.shuffle(edit regions)
  var image = List<u8>(), map = ""
  for n in 0..=regions.size {
    if rng.below(3) == 0 {
      size = [0, 3, 8][rng.below(3)]
      image.extend(random_address(self, edit rng).le_bytes()[..size])
      map.add("skip {size}\n")
    }

    region = regions.get(n) else break
    image.extend(region.bytes)
    map.add(region.image_line())
  }

  (image, map + @entry_lines().join("") + "end\n")
}

// Returns the same heap with each aligned word and each register changed.
pub fn Sample.map_values(take self, change: fn(u64) -> u64) -> Sample {
  for edit region in @regions {
    for at in 0..region.bytes.size - 7 by 8 {
      region.bytes.store_le64(at, change(region.bytes.load_le64(at)))
    }
  }

  for edit value in @registers { value = change(value) }
  self
}

// Returns the same heap with random top bits in most of its values, whether or not they're
// pointers.
pub fn Sample.with_tags(self, tag_bits: Int, edit rng: random.Rng) -> Sample {
  Sample { ..self, tag_bits }.map_values(value => {
    tag = if rng.below(3) == 0 { 0 } else { rng.below(1 << tag_bits) }
    value ^ u64(tag).rotate_right(tag_bits)
  })
}

// Returns a few heaps that point into each other and into the gaps between them. They may touch, or
// be as far apart as the address space allows.
pub fn spread_sample(seed: u64) -> Sample {
  var rng = random.new(seed), sample = Sample { regions: [] }
  var address = [u64(0), 0x60_1008][rng.below(2)]
  for left in reverse 0..2 + rng.below(4) {
    part = random_sample(u64(rng.below(1 << 40)), max_size: 400)
    (base, size) = (part.only_region().address, part.only_region().bytes.size)
    if left == 0 and rng.below(3) == 0 { address = (u64.max_value() - u64(size - 1)) / 8 * 8 }

    sample.regions.push(SampleRegion { address, bytes: List.filled(size, u8(0)) })
    for (start, length) in part.roots { sample.roots.push((start - base + address, length)) }
    for block in part.blocks {
      sample.blocks.push(SampleBlock { ..block, address: block.address - base + address })
    }

    gap = [0, 8, 64, u64(8) << rng.below(58)][rng.below(4)]
    if left > 0 { address += u64(size.round_up(8)) + gap }
  }

  for n in 0..sample.regions.size {
    for at in 0..sample.regions[n].bytes.size - 7 by 8 {
      value = random_address(sample, edit rng)
      if rng.below(2) == 0 { sample.regions[n].bytes.store_le64(at, value) }
    }
  }

  for _ in 0..rng.below(3) { sample.registers.push(random_address(sample, edit rng)) }
  sample
}

// Returns a heap with blocks of awkward sizes and alignments, which may be at either end of the
// address space. Pointers and near misses are anywhere, even in free memory or across two words.
pub fn random_sample(seed: u64, max_size: Size = 1500) -> Sample {
  var rng = random.new(seed)
  size = 1 + rng.below(max_size)
  base = [0, 0x7f00_0000_1008, (u64.max_value() - u64(size - 1)) / 8 * 8][rng.below(3)]
  var sample = zeroed(base, size), offset = 1 + rng.below(80)
  loop {
    block_size = [0, 1, 8, 16, 16, 24, 24, 32, 37, 150][rng.below(10)]
    if offset + max(block_size, 1) > size { break }
    site = ["a.c:1", "b.c:2", "c.c:3"][rng.below(3)]
    sample.blocks.push(SampleBlock { address: base + u64(offset), size: u64(block_size), site })
    offset += max(block_size, 1) + [0, 0, 0, 3, 8, 40][rng.below(6)]
    if rng.below(4) > 0 { offset = offset.round_up(8) }
  }

  for _ in 0..rng.below(size / 8 + 1) {
    at = rng.below(size / 8) * 8 + if rng.below(10) == 0 { 4 } else { 0 }
    if at + 8 <= size {
      sample.only_region().bytes.store_le64(at, random_address(sample, edit rng))
    }
  }

  for _ in 0..rng.below(3) {
    start = rng.below(size)
    sample.roots.push((base + u64(start), u64(rng.below(min(size - start, 50) + 1))))
  }

  for _ in 0..rng.below(3) { sample.registers.push(random_address(sample, edit rng)) }
  sample
}

// Returns a heap as an allocator would lay it out, with all its blocks aligned alike, or all but a
// few. Its words go from hardly any pointers and near misses to nothing else.
pub fn aligned_sample(seed: u64) -> Sample {
  var rng = random.new(seed)
  (alignment, odd_in_64) = (8 << rng.below(5), [0, 0, 1, 8][rng.below(4)])
  base: u64 = 0x7f00_0000_1008
  var blocks = List<SampleBlock>(), end = 64 * rng.below(3)
  for _ in 0..1 + rng.below(40) {
    size = [0, 8, 16, 24, 64, 100, 504, 512, 520, 1100][rng.below(10)]
    gap = [0, 0, 0, 8, 512, 2100][rng.below(6)]
    offset = (end + gap).round_up(alignment)
      + if rng.below(64) < odd_in_64 { 1 + rng.below(7) } else { 0 }
    blocks.push(SampleBlock { address: base + u64(offset), size: u64(size), site: "a" })
    end = offset + max(size, 1)
  }

  memory_size = end + 8 * rng.below(3)
  var sample = Sample { ..zeroed(base, memory_size), blocks }
  full_in_16 = [1, 8, 15, 16][rng.below(4)]
  for word in 0..memory_size / 8 {
    if rng.below(16) < full_in_16 {
      sample.only_region().bytes.store_le64(word * 8, random_address(sample, edit rng))
    }
  }

  start = rng.below(end)
  sample.roots.push((base + u64(start), u64(min(end - start, rng.below(1200)))))
  sample
}

fn random_address(sample: Sample, edit rng: random.Rng) -> u64 {
  block = rng.choice(sample.blocks) else return sample.regions[0].address
  match rng.below(12) {
    0 => block.address - 1
    1 => block.address +% block.size
    2 => block.address +% block.size -% 1
    3 => block.address + block.size / 2
    4 => block.address ^ (u64(1) << (32 + rng.below(32)))
    else => block.address
  }
}

// Draws a heap of 64-byte blocks, with a lower-case letter for each, and the letter as its call
// site. Block a is at 0x1000, b at 0x1040, and so on. "ab" says that a points at b's start, "aB"
// that it points inside b, and "*a" that a root points at a.
pub fn drawn(block_count: Size, pointers: Str) -> Sample {
  var sample = zeroed(0x1000, block_count * 64)
  for id in 0..block_count {
    site = "{Char(u8('a' + id))}"
    sample.blocks.push(SampleBlock { address: u64(0x1000 + id * 64), size: 64, site })
  }

  var used = List.filled(block_count, 0)
  for word in pointers.words() {
    target = Int(word[1].lower_ascii() - 'a')
    value = u64(0x1000 + target * 64 + if word[1] is 'A'..='Z' { 5 } else { 0 })
    if word[0] == '*' {
      sample.registers.push(value)
    } else {
      from = Int(word[0] - 'a')
      sample.only_region().bytes.store_le64(from * 64 + used[from] * 8, value)
      used[from] += 1
    }
  }

  sample
}

// Returns a map whose lines are written in all the ways that a map allows. Half of these maps then
// have one byte changed, which usually damages them.
pub fn random_map_text(seed: u64, has_regions: Bool = false) -> List<u8> {
  var rng = random.new(seed)
  base = [u64(0), 0x7f00_0000_1008, 0xffff_ff00_0000_0000][rng.below(3)]
  step = 1 << (4 + 6 * rng.below(6))
  var slots = List.filled_by(rng.below(40), slot => slot + 1)
  rng.shuffle(edit slots)
  var text = "# a map\n\nimage {base} {if has_regions { step } else { (slots.size + 1) * step }}\n"
  if has_regions {
    // A few blocks will run into the gap after a short region.
    for slot in reverse slots {
      text.add("image {base + u64(slot * step)} {step - rng.below(2)}\nskip {rng.below(9)}\n")
    }
  }

  for slot in slots {
    address = random_spelling(base + u64(slot * step), edit rng)
    size = random_spelling(u64(rng.below(step + 1)), edit rng)
    site = ["a", "a\u{1}", "é b", "1 2", "\u{c}c"][rng.below(5)]
      + "x".repeat([0, 0, 30, 61, 62, 63, 200][rng.below(7)])
    text.add(match rng.below(16) {
      0 => "root {address} {size}\n"
      1 => "register {address}\n"
      2 => " block\t{address}  {size}\t{site}\n"
      3 => "block {address} {size} \t{site} \r\n"
      4 => "#block {address} {size} {site}\n"
      else => "block {address} {size} {site}\n"
    })
  }

  text.add(["end\n", " \tend \r\n", "end\n\n# saved\n"][rng.below(3)])
  var bytes = text.into_bytes()
  if rng.below(2) == 0 { bytes.pop() }
  odd_bytes = concat(["/09:@AFG`afgxX \t\r\n+-\u{0}\u{10}", [0xb0, 0xe1]])
  if rng.below(2) == 0 {
    bytes[rng.below(bytes.size)] = odd_bytes[rng.below(odd_bytes.size)]
  }

  bytes
}

fn random_spelling(number: u64, edit rng: random.Rng) -> Text {
  match rng.below(6) {
    0 => "0x{number.hex(rng.below(20))}"
    1 => "0x{number.hex(1).upper_ascii()}"
    2 => number.zero_pad(rng.below(12))
    3 => "{number}"
    else => if number < 1 << 32 { "{number}" } else { "0x{number.hex(1)}" }
  }
}

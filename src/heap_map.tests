// Reads a map that's all in memory, for any module's tests. The program uses `map_file.read`.
pub fn parse(text: [u8]) -> HeapMap {
  var parser = Parser()
  parser.add_line(text[parser.add_lines(text)..])
  parser.finish()
}

test "a map's roots, registers, blocks and call sites are read, however they're spaced" {
  map = parse(
    "# a comment\n\nimage 0x1000 256\r\nroot 4096 0x10\nregister 0xFFFFFFFFFFFFFFFF\n"
      + "block 0x1040 8 List#push  (list.c:7) \n  block\t0x1020   32\tmain\nblock 0x10ff 0 main\nend"
  )
  expect map.layout.address_of(0) == 0x1000 and map.layout.file_size == 256
  expect map.roots == [Span { offset: 0, size: 16 }]
  expect map.registers == [u64.max_value()]
  expect map.sites == ["List#push  (list.c:7)", "main"]
  expect map.blocks.list() == [
    Block { offset: 0x20, size: 32, site: 1 },
    Block { offset: 0x40, size: 8, site: 0 },
    Block { offset: 0xff, size: 0, site: 1 },
  ]
}

fn problem_in(line: [u8]) -> Problem? {
  _ = parse(concat(["image 0x1000 256\n", line, "\nend"])) catch :bad_line(_, problem) {
    return problem
  }

  none
}

test problem_in {
  "blocks 0x1000 8 a"                 => :unknown_line
  "image 0x1000 256"                  => :region_overlaps
  "image 0xff8 9"                     => :region_overlaps
  "image 0x10f8 1"                    => :region_overlaps
  "image 0 0x2000"                    => :region_overlaps
  "image 0xff8 8"                     => none
  "image 0x1100 1"                    => none
  "image 0x1008 0"                    => none
  "image 0x1004 8"                    => :unaligned_region
  "image 0xfffffffffffffff8 9"        => :region_too_large
  "image 0x2000 0x100000000000000"    => :file_too_large
  "skip 0"                            => none
  "skip"                              => :bad_number
  "skip 8 8"                          => :extra_text
  "skip 0xffffffffffffffff"           => :file_too_large
  "root 0x1000"                       => :bad_number
  "root 0x 8"                         => :bad_number
  "root 0x1000 -8"                    => :bad_number
  "register 0x10000000000000000"      => :bad_number
  "register 18446744073709551616"     => :bad_number
  "root 0x1000 8 globals"             => :extra_text
  "root 0x1000 256"                   => none
  "root 0x1000 257"                   => :outside_regions
  "root 0xfff 8"                      => :outside_regions
  "block 0x1008 0xffffffffffffffff a" => :outside_regions
  "block 0x1100 0 a"                  => :outside_regions
  "block 0x1000 8"                    => :no_site
}

expect problem_in(concat(["block 0x1000 8 ", [0xff]])) == :site_not_utf8

test "the image line is checked" {
  expect parse("# nothing\n") fails :no_image
  expect parse("\nroot 0 8") fails :bad_line(2, :image_not_first)
  expect parse("image 4 8") fails :bad_line(1, :unaligned_region)
  expect parse("image 0 8 9") fails :bad_line(1, :extra_text)
  expect parse("image 0 0xffffffffffffffff") fails :bad_line(1, :region_too_large)
  expect parse("image 0xfffffffffffffff8 9") fails :bad_line(1, :region_too_large)
  expect parse("image 0xfffffffffffffff8 8\nblock 0xffffffffffffffff 1 a\nend") succeeds
  expect parse("image 0 8\nblock 0 8 a") fails :bad_line(2, :null_block)
}

test "image and skip lines come first, and a skip line isn't an image line" {
  early = each("root 8 0", "register 8", "block 8 8 a")
  late = each("image 16 8", "image 8 8", "image", "skip 0")
  expect parse("image 8 8\n{early}\n{late}\nend") fails :bad_line(3, :late_image)
  expect parse("skip 8\n") fails :no_image
  expect parse("skip 8\n{each(early, "end", "what")}") fails :bad_line(2, :image_not_first)
}

test "a map that stops among its image and skip lines lacks its end line, and not its image" {
  expect parse("image 8 8" + each("", "\n", "\nskip 1\n", "\nimage 64 8\n#")) fails :no_end
}

test "the first region that overlaps an earlier one is the bad line, whatever follows" {
  lines = "image 64 16\nimage 8 16\nimage 72 8\nimage 16 8\n"
  expect parse(lines + each("", "end", "image 4 8", "what")) fails :bad_line(3, :region_overlaps)
}

test "a root or a block may run across regions that touch, but not into a gap" {
  regions = "image 0x1110 8\nimage 0x1100 12\nimage 0x1008 0\nimage 0x2000 0\n"
  for line in ["root 0x1000 268", "block 0x1000 268 a", "root 0x110c 0", "root 0x2000 0"] {
    expect problem_in(regions + line) is none
  }

  for line in [
    "root 0x1000 269", "root 0x110d 0", "block 0x1108 16 a", "block 0x110c 0 a", "block 0x2000 0 a",
  ] {
    expect problem_in(regions + line) == :outside_regions
  }
}

test "the end line is the word alone, in lower case, after the image line" {
  expect parse(
    "image 8 8\n{each("", " \t")}end{each("", " \t", "\r", "\r\n", "\n \n #\n")}"
  ) succeeds
  expect parse("image 8 8\nend 5") fails :bad_line(2, :after_end)
  expect parse("image 8 8\nend\t# saved") fails :bad_line(2, :after_end)
  for word in ["END", "en", "ends", "end#"] {
    expect parse("image 8 8\n{word}") fails :bad_line(2, :unknown_line)
  }

  for text in ["end", "end 5", "end\nimage 8 8\nend"] {
    expect parse(text) fails :bad_line(1, :image_not_first)
  }
}

test "any line after the end line is refused as that, unless it has a zero byte" {
  for line in [
    "end", "image 8 8", "skip 8", "root 8 8", "register 8", "block 8 8 a", "block 8", "what",
  ] {
    expect parse("image 8 8\nend\n\n{line}") fails :bad_line(4, :after_end)
  }

  expect parse("image 8 8\nend \u{0}") fails :bad_line(2, :zero_byte)
  for start in ["", "# ", "block 8 8 a"] {
    expect parse("image 8 8\nend\n{start}\u{0}") fails :bad_line(3, :zero_byte)
  }
}

test "a CR inside a line comes before any other mistake there, except a zero byte" {
  for start in ["", "image 8 8\n", "image 8 8\nend\n"] {
    number = start.count("\n") + 1
    for line in [
      "#\r#", "end\rend", "what \r\t\r 8", "root 8\r8", "block 8 8 \ra", "block 0 9 a\rb\r",
    ] {
      expect parse(start + line) fails :bad_line(n, :inner_cr) and n == number
      expect parse("{start}{line}\u{0}") fails :bad_line(n, :zero_byte) and n == number
    }
  }
}

test "blocks may touch, but not overlap" {
  expect parse("image 8 64\nblock 24 8 a\nblock 8 16 b\nend") succeeds
  expect parse("image 8 64\nblock 24 8 a\nblock 8 17 b\nend") fails :overlap(8, 24)
  expect parse("image 8 64\nblock 8 0 a\nblock 8 0 a\nend") fails :overlap(8, 8)
  expect parse("image 8 64\nblock 8 16 a\nblock 12 0 a\nend") fails :overlap(8, 12)
}

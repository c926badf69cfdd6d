// Reads the map: a text file that says where the image's regions are in memory, and lists its roots
// and blocks.
//
//   image ADDRESS SIZE        a region of memory, whose bytes come next in the file
//   skip SIZE                 bytes of the file that aren't memory
//   root ADDRESS SIZE         memory that the program can always reach
//   register VALUE            a root that isn't in memory
//   block ADDRESS SIZE SITE   an allocation, whose call site is the rest of the line
//   end                       last, to show that the map wasn't cut short
//
// Image and skip lines come first. Addresses are checked here, and the rest of the program works in
// the layout's offsets. src/map_file.stet reads the file, and hands its text to a Parser.

must only panic explicitly

import ./block_lines
import ./block_table { Block, BlockTable }
import ./call_sites { CallSites, blank }
import ./layout { Layout, Misfit }

pub const word_size = 8

// A pointer packs a block's number and a flag into 32 bits, and one number stands for the roots.
pub const max_blocks = (1 << 31) - 1

// Few block lines are shorter.
const usual_line_size = 48

// A run of bytes of memory, by its offset in the layout.
pub data Span { offset: Size, size: Size }

// Only a Parser makes one, so its roots and blocks are inside regions, and its blocks are in
// order of address and don't overlap.
pub type HeapMap {
  pub readonly layout: Layout,
  pub readonly roots: List<Span>,
  pub readonly registers: List<u64>,
  pub readonly blocks: BlockTable,
  pub readonly sites: List<Text>,
}
  claim @blocks.first_overlap is none

pub fn HeapMap.address(self, id: Int) -> u64 { @layout.address_of(@blocks.offset(id)) }

pub table Problem  | message: Str {
  zero_byte        | "there's a zero byte, so it's damaged or isn't text"
  inner_cr         | "there's a carriage return inside the line"
  unknown_line     | "expected image, skip, root, register, block or end"
  image_not_first  | "expected the image line first"
  late_image       | "image and skip lines have to come first"
  after_end        | "nothing can come after end"
  bad_number       | "expected a number of up to 64 bits, in decimal or after 0x"
  extra_text       | "there's more text after the last number"
  unaligned_region | "the image's address isn't a multiple of 8"
  region_too_large | "the image is too large for its address"
  region_overlaps  | "this overlaps an earlier region"
  file_too_large   | "the sizes add up to more than a file can hold"
  outside_regions  | "this isn't all inside the image"
  null_block       | "a block can't be at address 0"
  no_site          | "the block has no call site"
  site_not_utf8    | "the call site isn't UTF-8"
  too_many_blocks  | "there are more than 2,147,483,647 blocks"
}

pub type BadMap = no_image | no_end | bad_line(number: Int, Problem) | overlap(u64, u64)

pub BadMap is Shown {
  fn text(self) -> Text {
    match self {
      :no_image => "there's no image line"
      :no_end => "there's no end line, so it may have been cut short"
      :bad_line(number, problem) => "line {number}: {problem.message}"
      :overlap(first, second) => "the blocks at 0x{first.hex(1)} and 0x{second.hex(1)} overlap"
    }
  }
}

// The part of a line that hasn't been read yet.
type Fields { rest: [u8] }

fn Fields.word(edit self) -> [u8] {
  line = @rest
  end = line.find_in(blank) else line.size
  @rest = line[line.skip(end, blank)..]
  line[..end]
}

fn Fields.number(edit self) -> u64 {
  block_lines.parse_number(@word()) else fail Problem.bad_number
}

fn Fields.finish(self) {
  if not @rest.is_empty() { fail Problem.extra_text }
}

// The parts of a large map share one layout.
pub type SharedLayout = Frozen<Layout>

// What the lines so far have said, once the image and skip lines are over.
type Entries {
  layout: SharedLayout,
  roots: List<Span> = [],
  registers: List<u64> = [],
  blocks: block_table.Builder,
  sites: CallSites = CallSites(),
  has_ended: Bool = false,
}

fn Entries.new(layout: SharedLayout) -> Entries {
  Entries { layout, blocks: block_table.Builder(layout.end()) }
}

// Whether there have only been blank lines and comments, apart from the image and skip lines.
fn Entries.is_empty(self) -> Bool {
  @roots.is_empty() and @registers.is_empty() and @blocks.count == 0 and not @has_ended
}

// Takes a map some lines at a time, so that its text needn't be kept.
pub type Parser {
  regions: layout.Builder = layout.Builder(),
  entries: Entries? = none,
  lines: Int = 0,
}

pub fn Parser.new() -> Parser { Parser {} }

pub spec fn Parser.has_ended(self) -> Bool { @entries is some(entries) and entries.has_ended }

// How many roots, registers and blocks it has read.
pub spec fn Parser.entry_count(self) -> Int {
  entries = @entries else return 0
  entries.roots.size + entries.registers.size + entries.blocks.count
}

// Whether it has only what's trimmed from the ends of a line.
spec fn is_spacing(text: [u8]) -> Bool {
  every byte in text { byte.is_space() }
}

pub fn Parser.add_line(edit self, line: [u8]) {
  // Only an end line ends a map, and only a blank line or a comment is accepted after it.
  claim if succeeds and @has_ended() and not (old self).has_ended() { line.trim() == "end" }
  claim if succeeds and (old self).has_ended() {
    @has_ended() and (line.trim().is_empty() or line.trim().starts_with("#"))
  }

  // No line is accepted that would be two if a carriage return ended a line.
  claim if succeeds {
    every at, byte in line {
      if byte == '\r' { is_spacing(line[..at]) or is_spacing(line[at..]) }
    }
  }

  @lines += 1

  // In a call site or a comment, zeros would hide the lines that they had overwritten.
  if line.has(0) { fail BadMap.bad_line(@lines, :zero_byte) }
  var fields = Fields { rest: line.trim() }
  if fields.rest.has('\r') { fail BadMap.bad_line(@lines, :inner_cr) }
  if fields.rest.is_empty() or fields.rest.starts_with("#") { return }
  @add_entry(edit fields) catch e {
    fail BadMap.bad_line(@lines, match e {
      Problem(problem) => problem
      Misfit(:overlap) => :region_overlaps
      Misfit(:too_large) => :file_too_large
    })
  }
}

// Adds the whole lines of `text` that start before `stop`, and returns how many bytes they have.
pub fn Parser.add_lines(edit self, text: [u8], stop: Size = Size.largest()) -> Size {
  claim if succeeds { result <= text.size }

  var at: Size = 0, reader = block_lines.Reader()
  loop {
    // A block line after the end line is left for `add_line` to refuse.
    if edit @entries is some(entries) and not entries.has_ended {
      progress = reader.read(
        text[at..],
        stop - at,
        max_lines: max_blocks - entries.blocks.count,
        layout: entries.layout.value,
        blocks: edit entries.blocks,
        sites: edit entries.sites,
      )
      if progress.bytes > text.size - at { panic("the lines that were read are in the text") }
      at += progress.bytes
      @lines = @lines.checked_add(progress.lines) else panic("a map has fewer than 2^63 lines")
    }

    if at >= stop { return at }
    size = text[at..].find('\n') else return at
    @add_line(text[at..at + size])
    at += size + 1
  }
}

fn Parser.add_entry(edit self, edit fields: Fields) {
  keyword = fields.word()
  if @entries is none {
    if keyword == "image" { return add_region(edit @regions, edit fields) }
    if keyword == "skip" { return add_skip(edit @regions, edit fields) }
    if not @regions.has_region() { fail Problem.image_not_first }
    @entries = Entries(Frozen.of(@regions.finish()))
  }

  edit entries = @entries else panic("the regions are laid out")
  if entries.has_ended { fail Problem.after_end }
  match keyword {
    "block" => entries.add_block(edit fields)
    "root" => entries.add_root(edit fields)
    "register" => entries.registers.push(fields.number())
    "end" if fields.rest.is_empty() => entries.has_ended = true
    "end" => fail Problem.after_end
    "image" | "skip" => fail Problem.late_image
    else => fail Problem.unknown_line
  }

  fields.finish()
}

fn add_region(edit regions: layout.Builder, edit fields: Fields) {
  address = fields.number()
  size = Size.of(fields.number()) else fail Problem.region_too_large
  fields.finish()
  if address % word_size != 0 { fail Problem.unaligned_region }
  if i128(address) + size > 1 << 64 { fail Problem.region_too_large }
  regions.add(address, size)
}

fn add_skip(edit regions: layout.Builder, edit fields: Fields) {
  size = fields.number()
  fields.finish()
  regions.skip(size)
}

fn Entries.add_root(edit self, edit fields: Fields) {
  address = fields.number()
  size = fields.number()
  offset = @layout.place(address, size) else fail Problem.outside_regions
  @roots.push(Span { offset, size: Size(size) })
}

fn Entries.add_block(edit self, edit fields: Fields) {
  address = fields.number()
  size = fields.number()
  offset = @layout.place(address, max(size, 1)) else fail Problem.outside_regions
  if address == 0 { fail Problem.null_block }
  if @blocks.count == max_blocks { fail Problem.too_many_blocks }

  name = replace(edit fields.rest, [])
  if name.is_empty() { fail Problem.no_site }
  site = @sites.number(name) else fail Problem.site_not_utf8
  @blocks.add(Block { offset, size: Size(size), site })
}

// Returns none until the image and skip lines are known to be over.
pub fn Parser.layout(self) -> SharedLayout? { @entries?.layout }

// Returns a parser for any part of a map that comes after its image and skip lines.
pub fn Parser.for_part(layout: SharedLayout, part_size: Size) -> Parser {
  var entries = Entries(layout)
  entries.blocks.reserve(part_size / usual_line_size)
  Parser { entries }
}

// Does what it can on a part's own core, before the part is appended.
pub fn Parser.end_part(edit self) {
  if edit @entries is some(entries) { entries.blocks.end_batch() }
}

// Adds the part that comes next. Returns false if there would be too many blocks, or something
// after the end line.
pub fn Parser.append(edit self, take part: Parser) -> Bool {
  // Nothing in a part is left out, or accepted after the end line.
  claim if result {
    @entry_count() == (old self).entry_count() + (old part).entry_count()
  }

  claim if result {
    @has_ended() == ((old self).has_ended() or (old part).has_ended())
  }

  claim if result and (old self).has_ended() {
    (old part).entry_count() == 0 and not (old part).has_ended()
  }

  edit entries = @entries else panic("a part comes after the image lines")
  more = take part.entries else panic("a part has the layout")
  if entries.has_ended { return more.is_empty() }
  Entries { roots, registers, blocks, sites, has_ended, .. } = take more
  if blocks.count > max_blocks - entries.blocks.count { return false }
  entries.roots.append(roots)
  entries.registers.append(registers)
  entries.blocks.append(blocks, entries.sites.numbers_of(sites))
  entries.has_ended = has_ended
  true
}

pub fn Parser.finish(take self) -> HeapMap {
  // The blocks are in order, and no byte is in two of them.
  claim if succeeds { result.blocks.are_apart() }

  // A map that may have been cut short is never accepted.
  claim if succeeds { (old self).has_ended() }

  entries = take @entries else {
    fail if @regions.has_region() { BadMap.no_end } else { BadMap.no_image }
  }

  if not entries.has_ended { fail BadMap.no_end }
  Entries { layout, roots, registers, blocks, sites, .. } = take entries
  sorted = blocks.finish()
  if sorted.first_overlap is some(id) {
    fail BadMap.overlap(
      layout.address_of(sorted.offset(id - 1)),
      layout.address_of(sorted.offset(id)),
    )
  }

  proof sorted.is_as_surveyed()
  HeapMap {
    layout: layout.into_owned(),
    roots,
    registers,
    blocks: sorted,
    sites: sites.into_names(),
  }
}

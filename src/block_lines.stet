// Reads the usual kind of block line quickly: one with single spaces between its first fields.
//
// Lines are taken in groups. Separate passes find them, find their fields, convert their numbers
// side by side, and add their blocks. It never refuses a line. It stops at one that's unusual or
// wrong, and leaves that to the parser.
import masks
import cpu/simd512
import ./block_table
import ./call_sites { CallSites, Ending }
import ./layout { Layout, nowhere }

const group_lines = 64

// How many bytes are searched for line feeds at once.
const window_size = 64

const keyword_size = "block ".size

// A line's two numbers have to end within this many bytes.
const numbers_size = 32

// How many bytes from a line's start are loaded, however short it is.
const reach = keyword_size + numbers_size + 1 + call_sites.ending_size

// Stands for a number that `convert_numbers` couldn't.
const unconverted = u64.max_value()

type Column = [u64; group_lines]

// Line n starts at `starts[n]`, and its call site at `site_starts[n]`. The columns of digits have
// the bytes where a number should be, in the order that they're written.
type Group {
  starts: [Size; group_lines + window_size] = [0; group_lines + window_size],
  site_starts: [Size; group_lines] = [0; group_lines],
  prefixes: Column = [0; group_lines],
  first_address_digits: Column = [0; group_lines],
  next_address_digits: Column = [0; group_lines],
  address_widths: Column = [0; group_lines],
  size_digits: Column = [0; group_lines],
  size_widths: Column = [0; group_lines],
  addresses: Column = [0; group_lines],
  sizes: Column = [0; group_lines],
  offsets: Column = [0; group_lines],
  sites: [u32; group_lines] = [0; group_lines],
  endings: [Ending; group_lines] = [Ending.empty(); group_lines],
}

// A run of lines that have been read.
pub data Progress { bytes: Size = 0, lines: Size = 0 }

// It only has scratch space.
pub type Reader { group: Group = Group {} }

pub fn Reader.new() -> Reader { Reader {} }

// Adds up to `max_lines` blocks from the start of `text`, whose lines start before `stop`.
pub fn Reader.read(
  edit self,
  text: [u8],
  stop: Int,
  max_lines: Int,
  layout: Layout,
  edit blocks: block_table.Builder,
  edit sites: CallSites,
) -> Progress {
  // Groups start small, so that little work is lost if unusual lines are common.
  var progress = Progress {}, wanted = 1
  loop {
    lines = @group.find_lines(text, progress.bytes, min(wanted, max_lines - progress.lines))
    count = @group.find_fields(lines, text, stop)
    @group.convert_numbers(count)
    placed = @group.place_blocks(count, text, layout)
    added = @group.find_sites(placed, text, edit sites)
    blocks.add_all(@group.offsets[..added], @group.sizes[..added], @group.sites[..added])
    progress = Progress { bytes: @group.starts[added], lines: progress.lines + added }
    if added < wanted { return progress }
    wanted = min(2 * wanted, group_lines)
  }
}

// Sets `starts` for up to `max_lines` whole lines from the position `from`, and returns how many.
// A line's start then doesn't have to wait for the work on the line before.
simd fn Group.find_lines(edit self, text: [u8], from: Size, max_lines: Int) -> Size {
  require 0 <= max_lines <= group_lines

  simd512.enable()
  var at = from, count: Size = 0
  @starts[0] = from
  while count < max_lines and at + window_size <= text.size {
    window = text[at..at + window_size]
    var line_feeds = masks.bitmask_x64(k => window[k] == '\n'), next = count + 1
    count += line_feeds.count_ones()

    // Two starts are stored whether or not there are that many.
    loop {
      for k in 0..2 {
        @starts[next + k] = at + line_feeds.trailing_zeros() + 1
        line_feeds &= line_feeds -% 1
      }

      if line_feeds == 0 { break }
      next += 2
    }

    at += window_size
  }

  min(count, max_lines)
}

// Returns how many of the lines start before `stop`, and look like block lines.
simd fn Group.find_fields(edit self, count: Size, text: [u8], stop: Int) -> Size {
  require count <= group_lines

  simd512.enable()
  for n in 0..count {
    at = @starts[n]
    if at >= stop or at + reach > text.size { return n }
    line = text[at..at + reach]
    if line.load_le64(0) <<% 16 != "block ".bytes.load_le64_padded() << 16 { return n }
    numbers = line[keyword_size..]
    spaces = masks.bitmask_x32(k => numbers[k] == ' ')
    address_end = spaces.trailing_zeros()
    size_end = (spaces & (spaces -% 1)).trailing_zeros()
    if size_end == numbers_size { return n }

    @prefixes[n] = numbers.load_le16(0)
    @first_address_digits[n] = numbers.load_le64(2)
    @next_address_digits[n] = numbers.load_le64(10)
    @address_widths[n] = u64(address_end)
    @size_digits[n] = numbers.load_le64(address_end + 1)
    @size_widths[n] = u64(size_end - address_end - 1)

    site_start = at + keyword_size + size_end + 1
    if site_start >= @starts[n + 1] { return n }
    @site_starts[n] = site_start
    @endings[n] = Ending(text[site_start..], @starts[n + 1] - site_start)
  }

  count
}

// Converts each address of up to 16 hex digits, and each size of up to 8 decimal ones.
simd fn Group.convert_numbers(edit self, count: Size) {
  require count <= group_lines

  simd512.enable()
  for n in 0..count {
    width = @address_widths[n] -% 2
    (first, next) = (@first_address_digits[n], @next_address_digits[n])
    is_hex = (@prefixes[n] == "0x".bytes.load_le64_padded()) & (width -% 1 < 16)

    // The shifts drop what comes after the digits.
    spare_bits = Int(((16 -% width) <<% 2) % 64)
    mistakes = in_order(non_hex_digits(first), non_hex_digits(next)) >> spare_bits
    address = in_order(hex_digits(first), hex_digits(next)) >> spare_bits
    @addresses[n] = if is_hex & (mistakes == 0) { address } else { unconverted }
  }

  for n in 0..count {
    width = @size_widths[n]
    digits = (@size_digits[n] ^ each_byte('0')) <<% Int(((8 -% width) <<% 3) % 64)
    mistakes = (digits | (digits +% each_byte(6))) & each_byte(0xf0)
    @sizes[n] = if (width -% 1 < 8) & (mistakes == 0) { decimal_value(digits) } else { unconverted }
  }
}

inline fn each_byte(byte: u8) -> u64 { u64(byte) * 0x0101_0101_0101_0101 }

// Returns each byte's value as a hex digit, which is below 16 even if it isn't one.
inline fn hex_digits(bytes: u64) -> u64 {
  is_letter = (bytes >> 6) & each_byte(1)
  ((bytes & each_byte(0x0f)) +% (is_letter <<% 3) +% is_letter) & each_byte(0x0f)
}

// Returns 1 for each byte that isn't a hex digit, and 0 for the others.
inline fn non_hex_digits(bytes: u64) -> u64 {
  ascii = bytes & each_byte(0x7f)
  is_hex = are_between(ascii, '0', '9') | are_between(ascii | each_byte(0x20), 'a', 'f')
  ((~is_hex | bytes) >> 7) & each_byte(1)
}

// Each byte's top bit says whether it's in the range.
inline fn are_between(ascii: u64, low: u8, high: u8) -> u64 {
  (ascii +% each_byte(0x80 - low)) & ~(ascii +% each_byte(0x7f - high))
}

// Joins 16 bytes that are each below 16 into one number, with the first at the top.
inline fn in_order(first: u64, next: u64) -> u64 { (joined(first) <<% 32) | joined(next) }

inline fn joined(digits: u64) -> u64 {
  pairs = ((digits <<% 4) | (digits >> 8)) & 0x00ff_00ff_00ff_00ff
  fours = ((pairs <<% 8) | (pairs >> 16)) & 0x0000_ffff_0000_ffff
  ((fours <<% 16) | (fours >> 32)) & 0xffff_ffff
}

// Joins eight decimal digits. Each step joins neighbors, and what overflows from it isn't wanted.
inline fn decimal_value(digits: u64) -> u64 {
  pairs = (digits *% 10 +% (digits >> 8)) & 0x00ff_00ff_00ff_00ff
  fours = (pairs *% 100 +% (pairs >> 16)) & 0x0000_ffff_0000_ffff
  (fours & 0xffff) * 10_000 + (fours >> 32)
}

// Sets `offsets`, and returns how many of the lines have a block that may be there.
simd fn Group.place_blocks(edit self, count: Size, text: [u8], layout: Layout) -> Size {
  require count <= group_lines

  simd512.enable()
  layout.place_blocks(@addresses[..count], @sizes[..count], edit @offsets[..count])
  var doubts: u64 = 0
  for n in 0..count {
    address = @addresses[n]
    doubts |= u64((@offsets[n] == nowhere) | (address == 0) | (address == unconverted))
  }

  if doubts == 0 { return count }
  parsed = @parse_unconverted(count, text)
  layout.place_blocks(@addresses[..parsed], @sizes[..parsed], edit @offsets[..parsed])
  for n in 0..parsed {
    if @offsets[n] == nowhere or @addresses[n] == 0 { return n }
  }

  parsed
}

// Returns how many of the lines have valid numbers.
fn Group.parse_unconverted(edit self, count: Size, text: [u8]) -> Size {
  for n in 0..count {
    if @addresses[n] == unconverted or @sizes[n] == unconverted {
      numbers = text[@starts[n] + keyword_size..@site_starts[n] - 1]
      (@addresses[n], @sizes[n]) = parse_numbers(numbers) else return n
    }
  }

  count
}

// Sets `sites`, and returns how many of the lines have a valid one.
simd fn Group.find_sites(edit self, count: Size, text: [u8], edit known: CallSites) -> Size {
  require count <= group_lines

  simd512.enable()
  for n in 0..count { known.prefetch(@endings[n]) }
  var n: Size = 0
  loop {
    while n < count and known.cached(@endings[n]) is some(site) {
      @sites[n] = site
      n += 1
    }

    if n == count { return n }

    // A zero byte, or a CR inside the line, could hide other lines. So such a line is left for the
    // parser to refuse. A cached ending needs no check, since only those that passed it are
    // learned, and one matches only if every byte through the line feed is the same.
    rest = text[@site_starts[n]..@starts[n + 1]]
    if rest.has(0) or rest.trim_end().has('\r') { return n }
    @sites[n] = known.learn(@endings[n], rest) else return n
    n += 1
  }
}

fn parse_numbers(text: [u8]) -> (u64, u64)? {
  (address, size) = text.cut(' ')
  (try parse_number(address), try parse_number(try size))
}

// Parses any number of a map, which is in decimal, or in hex after 0x.
pub fn parse_number(word: [u8]) -> u64? {
  if word.strip_prefix("0x") is some(hex) { hex.parse_digits_u64(16) } else { word.to_u64() }
}

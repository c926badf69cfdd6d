// Reads the usual kind of block line quickly: one with single spaces between its first fields.
//
// It never refuses a line. It stops at one that's unusual or wrong, and leaves that to the parser.
import hint
import masks
import ./block_table { Block }
import ./call_sites { CallSites }

const keyword_size = "block ".size

// A line's two numbers have to end within this many bytes.
const numbers_size = 32

// How many bytes from a line's start are loaded, however short it is.
const reach = keyword_size + numbers_size + call_sites.ending_size

// A run of lines that have been read.
pub data Progress { bytes: Size = 0, lines: Size = 0 }

// Adds up to `max_lines` blocks from the start of `text`, whose lines start before `stop`.
pub simd fn read(
  text: [u8],
  stop: Int,
  max_lines: Int,
  base: u64,
  image_size: Size,
  edit blocks: block_table.Builder,
  edit sites: CallSites,
) -> Progress {
  var at: Size = 0, lines: Size = 0
  while at < stop and at + reach <= text.size and lines < max_lines {
    numbers = read_numbers(text[at..at + reach]) else break

    // An address below the image wraps round to an offset beyond its end.
    offset = numbers.address -% base
    if offset >= u64(image_size) or numbers.address == 0 { break }
    if numbers.size > image_size - Size(offset) { break }

    (site, rest) = sites.read(text[at + numbers.end..]) else break
    blocks.add(Block { offset: Size(offset), size: numbers.size, site })
    at += numbers.end + rest
    lines += 1
  }

  Progress { bytes: at, lines }
}

// `end` is the position after the space that follows the size.
type Numbers { address: u64, size: Size, end: Size }

inline fn read_numbers(line: [u8]) -> Numbers? {
  require line.size == reach

  start = line.load_le64(0)
  if start <<% 16 != "block ".bytes.load_le64_padded() << 16 { return none }
  text = line[keyword_size..]
  spaces = masks.bitmask_x32(k => text[k] == ' ')
  digits = u64(masks.bitmask_x32(k => text[k] -% '0' < 10))
  letters = u64(masks.bitmask_x32(k => (text[k] | 0x20) -% 'a' < 6))
  address_end = spaces.trailing_zeros()
  size_end = (spaces & (spaces -% 1)).trailing_zeros()
  if size_end == numbers_size { return none }

  size_digits = size_end - address_end - 1
  size = if 1 <= size_digits <= 8
      and (~digits >> (address_end + 1)).trailing_zeros() == size_digits {
    decimal_value(text[address_end + 1..], size_digits)
  } else {
    try Size.of(try parse_number(text[address_end + 1..size_end]))
  }

  hex_digits = (~(digits | letters) >> 2).trailing_zeros()
  is_hex = start >> 48 == "0x".bytes.load_le64_padded() and hex_digits + 2 == address_end
  address = if is_hex and 1 <= hex_digits <= 16 {
    hex_value(text[2..], hex_digits)
  } else {
    try parse_number(text[..address_end])
  }

  Numbers { address, size, end: keyword_size + size_end + 1 }
}

// Parses any number of a map, which is in decimal, or in hex after 0x.
pub fn parse_number(word: [u8]) -> u64? {
  hint.no_inline()
  if word.strip_prefix("0x") is some(hex) { hex.parse_digits_u64(16) } else { word.to_u64() }
}

// Returns the value of the first `count` bytes, which are decimal digits. Each product joins
// neighbors, and what overflows from it isn't wanted.
inline fn decimal_value(text: [u8], count: Int) -> Size {
  require text.size >= 8, 1 <= count <= 8

  digits = (text.load_le64(0) <<% (64 - 8 * count)) & 0x0f0f_0f0f_0f0f_0f0f
  pairs = ((digits *% (1 + (10 << 8))) >> 8) & 0x00ff_00ff_00ff_00ff
  fours = ((pairs *% (1 + (100 << 16))) >> 16) & 0x0000_ffff_0000_ffff
  Size((fours *% (1 + (10_000 << 32))) >> 32)
}

// Returns the value of the first `count` bytes, which are hex digits.
inline fn hex_value(text: [u8], count: Int) -> u64 {
  require text.size >= 16, 1 <= count <= 16

  sixteen = (eight_hex_digits(text.load_le64(0)) << 32) | eight_hex_digits(text.load_le64(8))
  sixteen >> (64 - 4 * count)
}

// A byte that isn't a hex digit spoils only its own four bits.
inline fn eight_hex_digits(bytes: u64) -> u64 {
  low_bits: u64 = 0x0f0f_0f0f_0f0f_0f0f
  digits = ((bytes & low_bits) + ((bytes >> 6) & 0x0101_0101_0101_0101) * 9) & low_bits
  pairs = ((digits *% (1 + (1 << 12))) >> 8) & 0x00ff_00ff_00ff_00ff
  fours = ((pairs *% (1 + (1 << 24))) >> 16) & 0x0000_ffff_0000_ffff
  (fours *% (1 + (1 << 48))) >> 32
}

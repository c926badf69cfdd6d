// Numbers the call sites of a map, in the order that they first appear.
import arrays
import hint
import masks

// The end of a line, from its call site through its line feed, and then zeros.
pub const ending_size = 64
type Ending = [u64; ending_size / 8]

// A map repeats a few endings many times, so they're cached. The cache stops growing at half full,
// and a search of it soon gives up, so that no map can make it slow.
const slot_bits = 15
const slot_count = 1 << slot_bits
const max_probes = 8

// A slot has a position in `endings` and `ending_sites`. The first of those matches no line, and
// stands for an empty slot.
pub type CallSites {
  pub readonly names: List<Text> = [],
  numbers: Map<List<u8>, u32> = Map(),
  slots: List<u16> = List.filled(slot_count, u16(0)),
  endings: List<Ending> = [[0; ending_size / 8]],
  ending_sites: List<u32> = [0],
}

pub fn CallSites.new() -> CallSites { CallSites {} }

pub fn CallSites.into_names(take self) -> List<Text> { take @names }

// Returns none if the name isn't UTF-8.
pub fn CallSites.number(edit self, name: [u8]) -> u32? {
  if @numbers.get(name) is some(known) { return known }
  site = u32(@names.size)
  @names.push(try name.utf8())
  @numbers[name] = site
  site
}

// Returns the number here of each of the other's sites.
pub fn CallSites.numbers_of(edit self, other: CallSites) -> List<u32> {
  other.names.map(name => @number(name) else panic("a Text is UTF-8"))
}

const ones_then_zeros: [u8; 2 * ending_size] =
  arrays.filled_by(i => if i < ending_size { 255 } else { 0 })

const multipliers: Ending = [
  0x9e37_79b9_7f4a_7c15,
  0xbf58_476d_1ce4_e5b9,
  0x94d0_49bb_1331_11eb,
  0xff51_afd7_ed55_8ccd,
  0xc4ce_b9fe_1a85_ec53,
  0x2545_f491_4f6c_dd1d,
  0xd6e8_feb8_6659_fd93,
  0xa076_1d64_78bd_642f,
]

inline fn first_slot(ending: Ending) -> Int {
  var sum: u64 = 0
  for k in 0..ending_size / 8 {
    mixed = ending[k] ^ multipliers[k]
    sum = sum +% (mixed & 0xffff_ffff) * (mixed >> 32)
  }

  Int((sum *% multipliers[0]) >> (64 - slot_bits))
}

inline fn are_equal(a: Ending, b: Ending) -> Bool {
  var differences: u64 = 0
  for k in 0..ending_size / 8 { differences |= a[k] ^ b[k] }
  differences == 0
}

// Returns the number of the call site that `text` starts with, and the size of the rest of its
// line, with the line feed. Returns none if there's no line feed, or no valid call site.
pub inline fn CallSites.read(edit self, text: [u8]) -> (u32, Size)? {
  require text.size >= ending_size

  size = masks.first_set_bit(masks.bitmask_x64(k => text[k] == '\n')) + 1
  if size > ending_size {
    line_feed = try text.find('\n')
    return (try @number_untrimmed(text[..line_feed]), line_feed + 1)
  }

  var ending: Ending = [0; ending_size / 8]
  for k in 0..ending_size / 8 {
    ending[k] = text.load_le64(8 * k) & ones_then_zeros.load_le64(ending_size - size + 8 * k)
  }

  first = first_slot(ending)
  for probe in 0..max_probes {
    position = @slots[(first + probe) % slot_count]
    if are_equal(@endings[position], ending) { return (@ending_sites[position], size) }
    if position == 0 { break }
  }

  (try @remember(text[..size], first), size)
}

fn CallSites.remember(edit self, text: [u8], first: Int) -> u32? {
  hint.no_inline()
  site = try @number_untrimmed(text)
  if @endings.size == slot_count / 2 { return site }
  for probe in 0..max_probes {
    edit slot = @slots[(first + probe) % slot_count]
    if slot != 0 { continue }
    slot = u16(@endings.size)
    var ending: Ending = [0; ending_size / 8]
    for k in 0..text.size.ceil_div(8) { ending[k] = text[8 * k..].load_le64_padded() }
    @endings.push(ending)
    @ending_sites.push(site)
    break
  }

  site
}

// What separates the fields of a line.
pub const blank = ascii_set(" \t")

fn CallSites.number_untrimmed(edit self, text: [u8]) -> u32? {
  hint.no_inline()
  name = text.trim_end().trim_start_chars(blank)
  if name.is_empty() { none } else { @number(name) }
}

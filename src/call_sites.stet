// Numbers the call sites of a map, in the order that they first appear.

// What separates the fields of a line.
pub const blank = ascii_set(" \t")

// A map repeats a few line endings many times, so they're cached. The cache stops growing at half
// full, and a search of it soon gives up, so that no map can make it slow.
const slot_bits = 15
const slot_count = 1 << slot_bits
const max_probes = 8

// A slot has a position in `cached_words` and `cached_sites`. The first of those matches no line,
// and stands for an empty slot.
pub type CallSites {
  pub readonly names: List<Text> = [],
  numbers: Map<List<u8>, u32> = Map(),
  slots: List<u16> = List.filled(slot_count, u16(0)),
  cached_words: List<Words> = [[0; word_count]],
  cached_sites: List<u32> = [0],
}

pub fn CallSites.new() -> CallSites { CallSites {} }

pub fn CallSites.into_names(take self) -> List<Text> { take @names }

// Returns none if the name isn't UTF-8.
pub fn CallSites.number(edit self, name: [u8]) -> u32? {
  if @numbers.get(name) is some(known) { return known }
  site = u32(@names.size)
  @names.push(try name.utf8())
  @numbers[name] = site
  site
}

// Returns the number here of each of the other's sites.
pub fn CallSites.numbers_of(edit self, other: CallSites) -> List<u32> {
  other.names.map(name => @number(name) else panic("a Text is UTF-8"))
}

// Starts to load what `cached` will compare an ending with.
pub inline fn CallSites.prefetch(self, ending: Ending) {
  @cached_words.prefetch(@slots[ending.slot % slot_count])
}

pub inline fn CallSites.cached(self, ending: Ending) -> u32? {
  for probe in 0..max_probes {
    position = @slots[(ending.slot + probe) % slot_count]
    if position == 0 { break }
    if are_equal(@cached_words[position], ending.words) { return @cached_sites[position] }
  }

  none
}

// Returns the number of the call site in the end of a line, which `text` has all of. Returns none
// if it has no valid call site.
pub fn CallSites.learn(edit self, ending: Ending, text: [u8]) -> u32? {
  name = text.trim_end().trim_start_chars(blank)
  if name.is_empty() { return none }
  site = try @number(name)
  if text.size > ending_size or @cached_words.size == slot_count / 2 { return site }
  for probe in 0..max_probes {
    edit slot = @slots[(ending.slot + probe) % slot_count]
    if slot != 0 { continue }
    slot = u16(@cached_words.size)
    @cached_words.push(ending.words)
    @cached_sites.push(site)
    break
  }

  site
}

pub const ending_size = 64
const word_count = ending_size / 8
type Words = [u64; word_count]

// The end of a line, from its call site through its line feed, and then zeros. If that's too long,
// it has just the start, which matches nothing in the cache because it has no line feed.
pub type Ending { words: Words, slot: u16 }

pub fn Ending.empty() -> Ending { Ending { words: [0; word_count], slot: 0 } }

const ones_then_zeros: List<u8> =
  List.filled(ending_size, u8(255)) + List.filled(ending_size, u8(0))

// Returns the ending that's the first `size` bytes of `text`.
pub inline fn Ending.new(text: [u8], size: Size) -> Ending {
  require text.size >= ending_size

  zeros = max(ending_size - size, 0)
  var words: Words = [0; word_count]
  for k in 0..word_count {
    words[k] = text.load_le64(8 * k) & ones_then_zeros.load_le64(zeros + 8 * k)
  }

  Ending { words, slot: first_slot(words) }
}

const multipliers: Words = [
  0x9e37_79b9_7f4a_7c15,
  0xbf58_476d_1ce4_e5b9,
  0x94d0_49bb_1331_11eb,
  0xff51_afd7_ed55_8ccd,
  0xc4ce_b9fe_1a85_ec53,
  0x2545_f491_4f6c_dd1d,
  0xd6e8_feb8_6659_fd93,
  0xa076_1d64_78bd_642f,
]

inline fn first_slot(words: Words) -> u16 {
  var sum: u64 = 0
  for k in 0..word_count {
    mixed = words[k] ^ multipliers[k]
    sum = sum +% (mixed & 0xffff_ffff) * (mixed >> 32)
  }

  u16((sum *% multipliers[0]) >> (64 - slot_bits))
}

inline fn are_equal(a: Words, b: Words) -> Bool {
  var differences: u64 = 0
  for k in 0..word_count {
    differences |= if a[k] != b[k] { u64(1) << k } else { 0 }
  }

  differences == 0
}

// Finds the pointers in one piece of the image.
//
// Each step is a pass of its own over the piece, with as few branches as possible, since nothing
// about a heap's words can be predicted. Positions here count words from the piece's start.
import cpu/simd512
import ./block_index { BlockIndex }
import ./block_table { BlockTable }
import ./heap_map { word_size }
import ./pointer { BlockId, Pointer }

// A piece of this size stays in a core's cache from its read to the end of its scan.
pub const max_words = 16 * 1024

pub type Position = Int where 0 <= it <= max_words

// The words of a group have one bit each in a u64.
const group_words = 64
const group_size = group_words * word_size
const max_groups = max_words / group_words + 1

// How many words are tested side by side.
const lanes = 8

// How many of a group's positions are stored whether or not it has that many.
const usual_positions = 8

// How many plausible words ahead the index is fetched.
const lookahead = 48

pub type Sieve {
  bytes: List<u8>,

  // For each covered run of words, the bit of its end minus the bit of its start.
  edges: [u64; max_groups] = [0; max_groups],

  // The words that are pointers, and how many the groups before have.
  found: [u64; max_groups] = [0; max_groups],
  found_before: [u16; max_groups] = [0; max_groups],

  // The plausible words, how far into the heap each points, and which of them aren't known to point
  // at a block's start.
  positions: List<u16>,
  distances: List<u64> = [],
  doubtful: List<u16>,
}

// Returns a sieve for pieces of up to that many words.
pub fn Sieve.new(words: Position) -> Sieve {
  Sieve {
    bytes: List.filled(words.round_up(group_words) * word_size, u8(0)),
    positions: List.filled(words + usual_positions, u16(0)),
    doubtful: List.filled(words, u16(0)),
  }
}

// Returns the place to read the next piece into.
pub fn Sieve.buffer(self, words: Position) -> edit [u8] { @bytes[..words * word_size] }

// Has some words of the next piece tested. The runs of one piece mustn't overlap.
pub inline fn Sieve.cover(edit self, start: Position, end: Position) {
  @edges[start / group_words] = @edges[start / group_words] -% (u64(1) << (start % group_words))
  @edges[end / group_words] = @edges[end / group_words] +% (u64(1) << (end % group_words))
}

// Adds the pointers in the covered words to `pointers`, in order. `base` is the image's address.
pub fn Sieve.sift(
  edit self,
  words: Position,
  base: u64,
  blocks: BlockTable,
  index: BlockIndex,
  edit pointers: List<Pointer>,
) {
  heap_address = base + u64(index.first)
  groups = words.ceil_div(group_words)
  mark_plausible(@bytes, heap_address, u64(index.size), @edges, edit @found[..groups])
  @edges[..groups + 1].fill(0)
  @found[groups] = 0
  count = list_positions(@found[..groups + 1], edit @found_before, edit @positions)

  start = pointers.size
  pointers.grow_by(count, Pointer(0, is_interior: false))
  misses = @resolve(heap_address, blocks, index, edit pointers[start..])
  if misses > 0 {
    @remove_misses(misses, groups, edit pointers[start..])
    pointers.truncate(pointers.size - misses)
  }
}

// Returns how many of the last piece's pointers come before a position.
pub inline fn Sieve.count_before(self, position: Position) -> Size {
  earlier = @found[position / group_words] & ((u64(1) << (position % group_words)) - 1)
  @found_before[position / group_words] + earlier.count_ones()
}

// Marks each covered word whose value is one of the `size` addresses from `low`. That rules out
// most text, numbers and nulls.
simd fn mark_plausible(bytes: [u8], low: u64, size: u64, edges: [u64], edit found: [u64]) {
  simd512.enable()
  var covered: u64 = 0
  for n, edit marks in found {
    // An end's bit minus a start's is the bits between them. A run that goes on has to borrow.
    covered = edges[n] -% (covered >> 63)
    group = bytes[n * group_size..(n + 1) * group_size]
    var plausible: u64 = 0
    for first in 0..group_words by lanes {
      var row = [u64(0); lanes], bits: u64 = 0
      for k in 0..lanes { row[k] = group.load_le64((first + k) * word_size) }
      for k in 0..lanes {
        bits |= if row[k] -% low < size { u64(1) << k } else { 0 }
      }

      plausible |= bits << first
    }

    marks = covered & plausible
  }
}

// Lists the marked words, and returns how many there are.
simd fn list_positions(found: [u64], edit found_before: [u16], edit positions: [u16]) -> Size {
  require found.size <= max_groups, found.size <= found_before.size

  var count: Size = 0
  for n, marks in found {
    found_before[n] = u16(count)
    var rest = marks, at = count
    loop {
      for edit position in positions[at..at + usual_positions] {
        position = u16(n * group_words + rest.trailing_zeros())
        rest &= rest -% 1
      }

      if rest == 0 { break }
      at += usual_positions
    }

    count += marks.count_ones()
  }

  count
}

// Sets a pointer for each plausible word. Returns how many are in no block, and lists those at the
// start of `doubtful`.
simd fn Sieve.resolve(
  edit self,
  heap_address: u64,
  blocks: BlockTable,
  index: BlockIndex,
  edit pointers: [Pointer],
) -> Size {
  require pointers.size <= max_words

  @distances.grow_to(pointers.size + lookahead, 0)
  edit distances = @distances[..pointers.size + lookahead]
  edit doubtful = @doubtful[..pointers.size]
  for n, position in @positions[..pointers.size] {
    distances[n] = @bytes.load_le64(Int(position) * word_size) -% heap_address
  }

  for distance in distances[..lookahead] { index.prefetch(distance) }
  var doubts: Size = 0
  for n, edit pointer in pointers {
    index.prefetch(distances[n + lookahead])
    (id, is_start) = index.look_up(distances[n])
    pointer = Pointer(id, is_interior: false)
    doubtful[doubts] = u16(n)
    doubts += Int(not is_start)
  }

  for n in doubtful[..doubts] { blocks.prefetch(pointers[n].target()) }
  var misses: Size = 0
  for k in 0..doubts {
    n = doubtful[k]
    if index.pointer_near(blocks, distances[n], pointers[n].target()) is some(pointer) {
      pointers[n] = pointer
    } else {
      doubtful[misses] = n
      misses += 1
    }
  }

  misses
}

// Closes up the pointers over the misses, which leaves as many unused at the end.
fn Sieve.remove_misses(edit self, miss_count: Size, groups: Size, edit pointers: [Pointer]) {
  misses = @doubtful[..miss_count]
  for k, n in misses {
    position = @positions[n]
    @found[position / group_words] ^= u64(1) << (position % group_words)
    next = misses.get(k + 1).map(miss => Int(miss)) else pointers.size
    pointers.copy_items(n + 1, n - k, next - n - 1)
  }

  for n in 0..groups {
    @found_before[n + 1] = @found_before[n] + u16(@found[n].count_ones())
  }
}

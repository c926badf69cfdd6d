// Finds the pointers in one piece of memory.
//
// Each step is a pass of its own over the piece, with as few branches as possible, since nothing
// about a heap's words can be predicted. Positions here count words from the piece's start.
part proofs/sieve

import cpu/simd
import cpu/simd512
import ./bit_set { count_below, has_rank, is_in, is_rest_of, ones_below }
import ./block_index { BlockIndex, is_pointer_to }
import ./block_table { BlockTable }
import ./heap_map { word_size }
import ./layout { Layout }
import ./pointer { BlockId, Pointer, TagBits, without_tag }
import ./vacancies { Vacancies }

// A piece of this size stays in a core's cache from its read to the end of its scan.
pub const max_words = 16 * 1024

pub type Position = Int where 0 <= it <= max_words

// The words of a group have one bit each in a u64.
const group_words = 64
const group_size = group_words * word_size
const max_groups = max_words / group_words + 1

// How many words are tested side by side.
const lanes = 8

// How many of a group's positions are stored whether or not it has that many.
const usual_positions = 8

// How many plausible words ahead the index is fetched.
const lookahead = 48

pub type Sieve {
  tag_bits: TagBits,
  bytes: List<u8>,

  // For each covered run of words, the bit of its end minus the bit of its start.
  edges: [u64; max_groups] = [0; max_groups],

  // The words that are pointers, and how many the groups before have.
  found: [u64; max_groups] = [0; max_groups],
  found_before: [u16; max_groups] = [0; max_groups],

  // The plausible words, how far into the heap each points, and which of them aren't known to point
  // at a block's start.
  positions: List<u16>,
  distances: List<u64> = [],
  doubtful: List<u16>,
}

// Returns a sieve for pieces of up to that many words.
pub fn Sieve.new(words: Position, tag_bits: TagBits) -> Sieve {
  Sieve {
    tag_bits,
    bytes: List.filled(words.round_up(group_words) * word_size, u8(0)),
    positions: List.filled(words + usual_positions, u16(0)),
    doubtful: List.filled(words, u16(0)),
  }
}

// Returns the place to read the next piece into.
pub fn Sieve.buffer(self, words: Position) -> edit [u8] { @bytes[..words * word_size] }

// Whether the word at a position of the next piece is to be tested.
pub spec fn Sieve.covers(self, position: Int) -> Bool { is_covered(@edges, position) }

// Has some words of the next piece tested. The runs of one piece mustn't overlap.
pub inline fn Sieve.cover(edit self, start: Position, end: Position) {
  claim if start <= end and every position in start..end { not (old self).covers(position) } {
    every position in 0..max_words {
      @covers(position) == (start <= position < end or (old self).covers(position))
    }
  }

  @edges[start / group_words] = @edges[start / group_words] -% (u64(1) << (start % group_words))
  @edges[end / group_words] = @edges[end / group_words] +% (u64(1) << (end % group_words))
  proof if start <= end and every position in start..end { not (old self).covers(position) } {
    run_is_covered(old @edges, @edges, start, end)
  }
}

// The offset that the word at a position would point at, without its tag.
pub spec fn Sieve.offset_at(self, position: Int, layout: Layout) -> Int {
  layout.target_of(address_at(@bytes, position, @tag_bits))
}

// Whether the last piece's word at a position is a pointer, and how many are before it.
pub spec fn Sieve.has_found(self, position: Int) -> Bool { is_in(@found, position) }

pub spec fn Sieve.found_below(self, position: Int) -> Int { count_below(@found, position) }

// Adds the pointers in the covered words to `pointers`, in order.
pub fn Sieve.sift(
  edit self,
  words: Position,
  layout: Layout,
  blocks: BlockTable,
  index: BlockIndex,
  gaps: Vacancies?,
  edit pointers: List<Pointer>,
) {
  spec earlier = (old pointers).size
  spec limit = words.ceil_div(group_words) * group_words
  proved require index.is_of(blocks)
  proved require if gaps is some(known) { known.is_of(layout, blocks) }
  claim pointers.size == earlier + @found_below(limit) and pointers[..earlier] == old pointers

  // Each covered word that points into a block gives that pointer, and no other word gives one.
  claim every position in 0..limit {
    offset = (old self).offset_at(position, layout)
    at = earlier + @found_below(position)
    if @has_found(position) {
      (old self).covers(position)
        and at < pointers.size
        and is_pointer_to(blocks, offset, pointers[at])
    } else {
      not (old self).covers(position) or is_pointer_to(blocks, offset, none)
    }
  }

  claim @has_counted_to(limit)

  (heap_address, heap_size) = layout.addresses_of(index.first, index.size)
  groups = words.ceil_div(group_words)
  mark_plausible(@bytes, @tag_bits, heap_address, heap_size, @edges, edit @found[..groups])
  if gaps is some(known) {
    unmark_vacant(@bytes, @tag_bits, known, edit @found[..groups])
  }

  @edges[..groups + 1].fill(0)
  @found[groups] = 0
  spec plausible = @found
  prove every position in 0..limit {
    address = address_at(@bytes, position, @tag_bits)
    is_in(plausible, position)
      == ((old self).covers(position)
        and address -% heap_address < heap_size
        and not (gaps is some(known) and known.rules_out(address)))
  }

  count = list_positions(@found, groups, edit @found_before, edit @positions)
  start = pointers.size
  pointers.grow_by(count, Pointer(0, is_interior: false))
  misses = @resolve(layout, blocks, index, edit pointers[start..])
  if misses > 0 {
    remove_misses(@doubtful[..misses], @positions, groups, edit @found, edit pointers[start..])
    count_by_group(@found, groups, edit @found_before)
  }

  prove every position in 0..limit {
    offset = (old self).offset_at(position, layout)
    at = @found_below(position)
    if @has_found(position) {
      (old self).covers(position)
        and at < count - misses
        and is_pointer_to(blocks, offset, pointers[start..][at])
    } else {
      not (old self).covers(position) or is_pointer_to(blocks, offset, none)
    }
  } by {
    if is_in(plausible, position) {
      position_is_at_its_rank(plausible, limit, @positions, position)
    }
  }

  pointers.truncate(pointers.size - misses)
}

// Whether `count_before` is right for the positions up to `limit`.
pub spec fn Sieve.has_counted_to(self, limit: Int) -> Bool {
  are_counted(@found, @found_before, limit / group_words)
}

// Returns how many of the last piece's pointers come before a position.
pub inline fn Sieve.count_before(self, position: Position) -> Size {
  claim if @has_counted_to(position) { result == @found_below(position) }

  earlier = bit_set.bits_below(@found[position / group_words], position % group_words)
  proof bit_set.count_within_word(@found, position / group_words, position % group_words)
  @found_before[position / group_words] + earlier.count_ones()
}

// Marks each covered word that, without its tag, is one of the `size` addresses from `low`. That
// rules out most text, numbers and nulls.
simd fn mark_plausible(
  bytes: [u8],
  tag_bits: TagBits,
  low: u64,
  size: u64,
  edges: [u64],
  edit found: [u64],
) {
  claim every n, marks in found { are_marks(marks, bytes, tag_bits, n, low, size, edges) }

  simd512.enable()
  var covered: u64 = 0
  for n, edit marks in found {
    invariant covered == covered_in(edges, n - 1)
    invariant every k in 0..n { are_marks(found[k], bytes, tag_bits, k, low, size, edges) }

    // An end's bit minus a start's is the bits between them. A run that goes on has to borrow.
    covered = edges[n] -% (covered >> 63)
    group = bytes[n * group_size..(n + 1) * group_size]
    plausible = plausible_in(group, tag_bits, low, size)
    marks = covered & plausible

    prove every k in 0..64 { word_at(group, k) == word_at(bytes, n * group_words + k) }
  }
}

inline fn plausible_in(group: [u8], tag_bits: TagBits, low: u64, size: u64) -> u64 {
  claim every k in 0..64 {
    has_bit(result, k) == (address_at(group, k, tag_bits) -% low < size)
  }

  var plausible: u64 = 0
  for row_number in 0..group_words / lanes {
    invariant every k in 0..64 {
      has_bit(plausible, k)
        == (k < row_number * lanes and address_at(group, k, tag_bits) -% low < size)
    }

    first = row_number * lanes
    var row = [u64(0); lanes]
    for k in 0..lanes {
      row[k] = without_tag(group.load_le64((first + k) * word_size), tag_bits)
    }

    prove every k in 0..lanes { row[k] == address_at(group, first + k, tag_bits) }
    bits = plausible_in_row(row, low, size)
    proof row_is_added(plausible, bits, first)
    plausible |= bits << first
  }

  plausible
}

inline fn plausible_in_row(row: [u64; lanes], low: u64, size: u64) -> u64 {
  claim result < 256 and every k in 0..lanes { has_bit(result, k) == (row[k] -% low < size) }

  var bits: u64 = 0
  for k in 0..lanes {
    bits |= if row[k] -% low < size { u64(1) << k } else { 0 }
  }

  bits
}

// Unmarks each word that the vacancies rule out.
simd fn unmark_vacant(bytes: [u8], tag_bits: TagBits, gaps: Vacancies, edit found: [u64]) {
  claim every n, marks in found {
    are_unmarked((old found)[n], marks, bytes, tag_bits, n, gaps)
  }

  simd512.enable()
  simd.enable_gathers()
  for n, edit marks in found {
    group = bytes[n * group_size..(n + 1) * group_size]
    marks &= ~vacant_in(group, tag_bits, gaps)
  }
}

inline fn vacant_in(group: [u8], tag_bits: TagBits, gaps: Vacancies) -> u64 {
  claim every k in 0..64 {
    has_bit(result, k) == gaps.rules_out(address_at(group, k, tag_bits))
  }

  var vacant: u64 = 0
  for n in 0..group_words {
    invariant every k in 0..64 {
      has_bit(vacant, k) == (k < n and gaps.rules_out(address_at(group, k, tag_bits)))
    }

    address = without_tag(group.load_le64(n * word_size), tag_bits)
    prove address == address_at(group, n, tag_bits)
    vacant |= if gaps.rules_out(address) { u64(1) << n } else { 0 }
  }

  vacant
}

// Lists the marked words of the first groups, and returns how many there are.
simd fn list_positions(
  found: [u64],
  groups: Size,
  edit found_before: [u16],
  edit positions: [u16],
) -> Size {
  require groups < found.size, found.size <= max_groups, found.size <= found_before.size
  claim result == count_below(found, groups * group_words)
    and are_counted(found, found_before, groups)
  claim are_positions(found, positions, result)

  var count: Size = 0
  for n in 0..groups {
    invariant count == count_below(found, n * group_words)
      and are_counted(found, found_before, n - 1)
    invariant are_positions(found, positions, count)

    found_before[n] = u16(count)
    marks = found[n]
    var rest = marks, at = count
    proof bit_set.no_bits_below_lowest(marks)
    proof bit_set.count_of_whole_word(found, n)
    loop {
      invariant is_listed_to(found, n, rest, positions, at)

      edit places = positions[at..at + usual_positions]
      for k in 0..usual_positions {
        invariant is_listed_to(found, n, rest, positions, at + k)

        spec earlier = positions
        places[k] = u16(n * group_words + rest.trailing_zeros())
        proof one_more_position(found, n, rest, earlier, positions, at + k)
        rest &= rest -% 1
      }

      if rest == 0 { break }
      at += usual_positions
    }

    count += marks.count_ones()
  }

  found_before[groups] = u16(count)
  count
}

// Sets a pointer for each plausible word. Returns how many are in no block, and lists those at the
// start of `doubtful`.
simd fn Sieve.resolve(
  edit self,
  layout: Layout,
  blocks: BlockTable,
  index: BlockIndex,
  edit pointers: [Pointer],
) -> Size {
  require pointers.size <= max_words
  proved require index.is_of(blocks)
  claim result <= @doubtful.size and are_in_order(@doubtful[..result], pointers.size)
  claim pointers.size <= @positions.size and every n, pointer in pointers {
    offset = layout.target_of(address_at(@bytes, @positions[n], @tag_bits))
    if offset >= index.first {
      is_resolved(blocks, offset, pointer, is_among(@doubtful[..result], n))
    }
  }

  @distances.grow_to(pointers.size + lookahead, 0)
  edit distances = @distances[..pointers.size + lookahead]
  edit doubtful = @doubtful[..pointers.size]
  for n, position in @positions[..pointers.size] {
    invariant every k in 0..n { distances[k] == address_at(@bytes, @positions[k], @tag_bits) }

    distances[n] = without_tag(@bytes.load_le64(Int(position) * word_size), @tag_bits)
  }

  layout.measure_from(index.first, edit distances[..pointers.size])
  doubts = look_up_all(distances, proof_only(blocks), index, edit pointers, edit doubtful)
  settle_doubts(distances, blocks, index, edit pointers, edit doubtful, doubts)
}

// Returns how many of the pointers are only guesses, and lists those in `doubtful`.
inline fn look_up_all(
  distances: [u64],
  blocks: ProofOnly<BlockTable>,
  index: BlockIndex,
  edit pointers: [Pointer],
  edit doubtful: [u16],
) -> Size {
  proved require index.is_of(blocks)
  claim result <= doubtful.size and are_in_order(doubtful[..result], pointers.size)
  claim are_guessed(blocks, index, distances, pointers, pointers.size, doubtful[..result])

  for distance in distances[..lookahead] { index.prefetch(distance) }
  var doubts: Size = 0
  for n in 0..pointers.size {
    invariant doubts <= doubtful.size and are_in_order(doubtful[..doubts], n)

    index.prefetch(distances[n + lookahead])
    (id, is_start) = index.look_up(distances[n])
    proof index.look_up_is_right(blocks, distances[n], id, is_start)
    pointers[n] = Pointer(id, is_interior: false)
    doubtful[doubts] = u16(n)
    doubts += Int(not is_start)
  }

  doubts
}

// Returns how many of the guesses are in no block, and lists those in `doubtful`.
inline fn settle_doubts(
  distances: [u64],
  blocks: BlockTable,
  index: BlockIndex,
  edit pointers: [Pointer],
  edit doubtful: [u16],
  doubts: Size,
) -> Size {
  proved require doubts <= doubtful.size, are_in_order(doubtful[..doubts], pointers.size)
  proved require are_guessed(blocks, index, distances, pointers, pointers.size, doubtful[..doubts])
  claim result <= doubts and are_in_order(doubtful[..result], pointers.size)
  claim every n, pointer in pointers {
    n < distances.size
      and is_resolved(blocks, index.first + distances[n], pointer, is_among(doubtful[..result], n))
  }

  spec guesses = doubtful[..doubts]
  for n in doubtful[..doubts] { blocks.prefetch(pointers[n].target()) }
  var misses: Size = 0
  for k in 0..doubts {
    spec next = index_at(guesses, k, pointers.size)

    invariant misses <= k and are_in_order(doubtful[..misses], next)
    invariant every later in k..doubts { doubtful[later] == guesses[later] }
    invariant every each in next..pointers.size { pointers[each] == (old pointers)[each] }
    invariant every each in 0..next {
      is_resolved(
        blocks,
        index.first + distances[each],
        pointers[each],
        is_among(doubtful[..misses], each),
      )
    }

    n = doubtful[k]

    if index.pointer_near(blocks, distances[n], pointers[n].target()) is some(pointer) {
      pointers[n] = pointer
    } else {
      doubtful[misses] = n
      misses += 1
    }
  }

  misses
}

// Closes up the pointers over the misses, which leaves as many unused at the end.
fn remove_misses(
  misses: [u16],
  positions: [u16],
  groups: Size,
  edit found: [u64],
  edit pointers: [Pointer],
) {
  spec limit = groups * group_words
  proved require are_in_order(misses, pointers.size), are_positions(found, positions, pointers.size)
  proved require pointers.size == count_below(found, limit)
  claim are_removed(old found, found, limit, misses, misses.size, old pointers, pointers)

  for k, n in misses {
    invariant are_removed(old found, found, limit, misses, k, old pointers, pointers)

    spec found_before = found
    spec before = pointers
    flip(edit found, positions[n])
    next = if k + 1 < misses.size { Int(misses[k + 1]) } else { pointers.size }
    pointers.copy_items(n + 1, n - k, next - n - 1)
    proof one_more_removed(
      old found,
      found_before,
      found,
      limit,
      misses,
      k,
      positions[n],
      old pointers,
      before,
      pointers,
    )
  }
}

inline fn flip(edit found: [u64], position: Size) {
  claim is_flipped(old found, found, position)

  (word, bit) = (found[position / group_words], position % group_words)
  found[position / group_words] = word ^ (u64(1) << bit)
}

fn count_by_group(found: [u64], groups: Size, edit found_before: [u16]) {
  claim are_counted(found, found_before, groups)

  found_before[0] = 0
  for n in 0..groups {
    word = found[n]
    proof bit_set.count_of_whole_word(found, n)
    found_before[n + 1] = found_before[n] + u16(word.count_ones())
  }
}

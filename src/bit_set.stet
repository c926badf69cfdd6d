// A set of small numbers, with a bit for each.
part proofs/bit_set

import parallel
import ./pointer { BlockId }

pub data BitSet { words: List<u64> }

// Whether a set with these words has the number.
pub spec fn is_in(words: [u64], number: Int) -> Bool {
  0 <= number < words.size * 64 and has_bit(words[number / 64], number % 64)
}

pub spec fn BitSet.holds(self, number: Int) -> Bool { is_in(@words, number) }

// Returns an empty set with room for the numbers below `limit`.
pub fn BitSet.new(limit: Size) -> BitSet {
  claim result.words.size == limit.ceil_div(64)
  claim every number: Int { not result.holds(number) }

  BitSet { words: List.filled(limit.ceil_div(64), u64(0)) }
}

pub inline fn BitSet.has(self, number: Size) -> Bool {
  claim result == @holds(number)

  (@words[number / 64] >> (number % 64)) & 1 == 1
}

// Returns the numbers that aren't in the other set, which has the same limit.
pub fn BitSet.without(self, other: BitSet) -> BitSet {
  claim result.words.size == @words.size
  claim every number: Int {
    result.holds(number) == (@holds(number) and not other.holds(number))
  }

  BitSet { words: List.filled_by(@words.size, n => bits_without(@words[n], other.words[n])) }
}

inline fn bits_without(word: u64, other: u64) -> u64 {
  claim every k in 0..64 {
    has_bit(result, k) == (has_bit(word, k) and not has_bit(other, k))
  }

  word & ~other
}

// Returns a word's bits below a position.
pub inline fn bits_below(word: u64, position: Int) -> u64 {
  require 0 <= position < 64
  claim every k in 0..64 { has_bit(result, k) == (has_bit(word, k) and k < position) }

  word & ((u64(1) << position) - 1)
}

// Returns the other numbers below the set's limit.
pub fn BitSet.complement(self, limit: Size) -> BitSet {
  require @words.size == limit.ceil_div(64)
  claim result.words.size == @words.size
  claim every number: Int {
    result.holds(number) == (0 <= number < limit and not @holds(number))
  }

  var words = @words.map(word => bits_without(u64.max_value(), word))
  if limit % 64 != 0 {
    words[limit / 64] = bits_below(words[limit / 64], limit % 64)
  }

  BitSet { words }
}

// How many of the set's numbers are below `limit`.
pub spec fn count_below(words: [u64], limit: Int) -> Int {
  opaque

  decreases limit
  claim result >= 0

  if limit <= 0 { 0 } else { count_below(words, limit - 1) + Int(is_in(words, limit - 1)) }
}

// A set that also knows each number's rank, which is how many of its numbers are lower.
pub type RankedSet { pub readonly set: BitSet, ranks: List<u32> }
  claim @ranks.size == @set.words.size + 1
  claim every n, rank in @ranks { rank == count_below(@set.words, n * 64) }

pub simd fn RankedSet.new(take set: BitSet) -> RankedSet {
  claim result.set == set

  var ranks = List.filled(set.words.size + 1, u32(0))
  for n, word in set.words {
    proof count_of_whole_word(set.words, n)
    ranks[n + 1] = ranks[n] + u32(word.count_ones())
  }

  RankedSet { set, ranks }
}

pub spec fn RankedSet.holds(self, number: Int) -> Bool { @set.holds(number) }

pub spec fn RankedSet.rank_of(self, number: Int) -> Int { count_below(@set.words, number) }

pub inline fn RankedSet.has(self, number: Size) -> Bool {
  claim result == @holds(number)

  @set.has(number)
}

pub inline fn RankedSet.rank(self, number: Size) -> u32 {
  claim result == @rank_of(number)

  lower = bits_below(@set.words[number / 64], number % 64)
  proof count_within_word(@set.words, number / 64, number % 64)
  @ranks[number / 64] + u32(lower.count_ones())
}

// Whether the list has just the set's numbers, each at its rank.
pub spec fn RankedSet.is_listed_by(self, ids: [BlockId]) -> Bool {
  (every rank, id in ids { @holds(id) and @rank_of(id) == rank })
    and every id in 0..@set.words.size * 64 {
      if @holds(id) { @rank_of(id) < ids.size and ids[@rank_of(id)] == id }
    }
}

// How many words one core lists the numbers of at a time.
const chunk_words = 4096

// Lists a set of blocks, in order.
pub fn RankedSet.members(self) -> List<BlockId> {
  claim @is_listed_by(result)

  size = @set.words.size
  bounds =
    List.filled_by(size.ceil_div(chunk_words) + 1, n => Int(@ranks[min(n * chunk_words, size)]))
  var ids = List.filled(@ranks[size], BlockId(0))
  parallel.parts(edit ids, bounds, (n, edit part) => {
    list_words(@set.words, n * chunk_words, min((n + 1) * chunk_words, size), edit part)
  })

  prove every id in 0..size * 64 {
    if @holds(id) { @rank_of(id) < ids.size and ids[@rank_of(id)] == id }
  } by {
    is_listed_at_its_rank(@set.words, ids, id)
  }

  ids
}

// Lists the numbers in order, from those of the word `start` up to the word `end`.
inline fn list_words(words: [u64], start: Size, end: Size, edit ids: [BlockId]) {
  spec before = count_below(words, start * 64)
  claim if start <= end {
    every k in 0..count_below(words, end * 64) - before {
      k < ids.size and has_rank(words, ids[k], before + k)
    }
  }

  var count = 0
  for n in start..end {
    invariant before + count == count_below(words, n * 64)
    invariant 0 <= count <= ids.size and every k in 0..count { has_rank(words, ids[k], before + k) }

    var rest = words[n]
    proof count_of_whole_word(words, n)
    proof no_bits_below_lowest(rest)
    while rest != 0 {
      invariant before + count
        == count_below(words, n * 64) + ones_below(words[n], rest.trailing_zeros())

      proof lowest_bit_of_rest(words[n], rest)
      proof count_within_word(words, n, rest.trailing_zeros())
      ids[count] = BlockId(n * 64 + rest.trailing_zeros())
      count += 1
      rest &= rest - 1
    }
  }
}

// A set of small numbers, with a bit for each.
import parallel
import ./pointer { BlockId }

pub data BitSet { words: List<u64> }

// Returns an empty set with room for the numbers below `limit`.
pub fn BitSet.new(limit: Size) -> BitSet {
  BitSet { words: List.filled(limit.ceil_div(64), u64(0)) }
}

pub inline fn BitSet.has(self, number: Size) -> Bool {
  (@words[number / 64] >> (number % 64)) & 1 == 1
}

// Returns the numbers that aren't in the other set, which has the same limit.
pub fn BitSet.without(self, other: BitSet) -> BitSet {
  BitSet { words: List.filled_by(@words.size, n => @words[n] & ~other.words[n]) }
}

// Returns the other numbers below the set's limit.
pub fn BitSet.complement(self, limit: Size) -> BitSet {
  var words = @words.map(word => ~word)
  if limit % 64 != 0 { words[limit / 64] &= (u64(1) << (limit % 64)) - 1 }
  BitSet { words }
}

// Passes `visit` the set's numbers in order, from those of its word `start` up to its word `end`.
pub inline fn BitSet.each_in_words(self, start: Size, end: Size, visit: fn(Size)) {
  for n in start..end {
    var rest = @words[n]
    while rest != 0 {
      visit(n * 64 + rest.trailing_zeros())
      rest &= rest - 1
    }
  }
}

// A set that also knows each number's rank, which is how many of its numbers are lower.
pub type RankedSet { set: BitSet, ranks: List<u32> }

pub simd fn RankedSet.new(take set: BitSet) -> RankedSet {
  var ranks = List.filled(set.words.size + 1, u32(0))
  for n, word in set.words { ranks[n + 1] = ranks[n] + u32(word.count_ones()) }
  RankedSet { set, ranks }
}

pub inline fn RankedSet.has(self, number: Size) -> Bool { @set.has(number) }

pub inline fn RankedSet.rank(self, number: Size) -> u32 {
  lower = @set.words[number / 64] & ((u64(1) << (number % 64)) - 1)
  @ranks[number / 64] + u32(lower.count_ones())
}

// How many words one core lists the numbers of at a time.
const chunk_words = 4096

// Lists a set of blocks, in order.
pub fn RankedSet.members(self) -> List<BlockId> {
  size = @set.words.size
  bounds =
    List.filled_by(size.ceil_div(chunk_words) + 1, n => Int(@ranks[min(n * chunk_words, size)]))
  var ids = List.filled(@ranks[size], BlockId(0))
  parallel.parts(edit ids, bounds, (n, edit part) => {
    var count = 0
    @set.each_in_words(n * chunk_words, min((n + 1) * chunk_words, size), id => {
      part[count] = BlockId(id)
      count += 1
    })
  })

  ids
}

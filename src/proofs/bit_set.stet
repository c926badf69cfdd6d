// Why counting a word's bits gives a number's rank.
part of bit_set

pub spec fn has_rank(words: [u64], number: Int, rank: Int) -> Bool {
  is_in(words, number) and count_below(words, number) == rank
}

// How many of a word's bits are below a position.
pub spec fn ones_below(word: u64, position: Int) -> Int {
  if position <= 0 { return 0 }
  if position >= 64 { word.count_ones() } else { bits_below(word, position).count_ones() }
}

pub proof fn one_more_bit(word: u64, position: Int) {
  require 0 <= position < 64
  claim ones_below(word, position + 1) == ones_below(word, position) + Int(has_bit(word, position))
}

pub proof fn count_within_word(words: [u64], n: Int, position: Int) {
  require 0 <= n < words.size, 0 <= position <= 64
  claim count_below(words, n * 64 + position)
    == count_below(words, n * 64) + ones_below(words[n], position)

  decreases position

  if position > 0 {
    count_within_word(words, n, position - 1)
    one_more_bit(words[n], position - 1)
  }
}

pub proof fn count_of_whole_word(words: [u64], n: Int) {
  require 0 <= n < words.size
  claim count_below(words, n * 64 + 64) == count_below(words, n * 64) + words[n].count_ones()

  count_within_word(words, n, 64)
}

// Whether `rest` is the word without some of its lowest bits.
pub spec fn is_rest_of(word: u64, rest: u64) -> Bool {
  rest == 0 or rest == word & ~((rest ^ (rest -% 1)) >> 1)
}

proof fn no_bits_between(word: u64, low: Int, high: Int) {
  require 0 <= low <= high <= 64, every k in low..high { not has_bit(word, k) }
  claim ones_below(word, high) == ones_below(word, low)
  decreases high

  if low < high {
    no_bits_between(word, low, high - 1)
    one_more_bit(word, high - 1)
  }
}

pub proof fn no_bits_below_lowest(word: u64) {
  claim is_rest_of(word, word) by bits
  claim ones_below(word, word.trailing_zeros()) == 0

  prove every k in 0..64 {
    if k < word.trailing_zeros() { not has_bit(word, k) }
  } by bits
}

pub proof fn lowest_bit_of_rest(word: u64, rest: u64) {
  require rest != 0, is_rest_of(word, rest)

  spec lowest = rest.trailing_zeros()
  spec next = (rest & (rest - 1)).trailing_zeros()
  claim lowest < 64 and has_bit(word, lowest) and is_rest_of(word, rest & (rest - 1))
  claim ones_below(word, next) == ones_below(word, lowest) + 1

  prove lowest < next and has_bit(word, lowest) by bits
  prove is_rest_of(word, rest & (rest - 1)) by bits
  prove every k in 0..64 {
    if lowest < k < next { not has_bit(word, k) }
  } by bits

  one_more_bit(word, lowest)
  no_bits_between(word, lowest + 1, next)
}

pub proof fn ranks_grow(words: [u64], low: Int, high: Int) {
  require 0 <= low < high
  claim count_below(words, low) + Int(is_in(words, low)) <= count_below(words, high)
  decreases high

  if low < high - 1 { ranks_grow(words, low, high - 1) }
}

proof fn is_listed_at_its_rank(words: [u64], ids: [BlockId], id: Int) {
  require is_in(words, id), ids.size == count_below(words, words.size * 64)
  require every rank, each in ids { has_rank(words, each, rank) }
  claim count_below(words, id) < ids.size and ids[count_below(words, id)] == id

  ranks_grow(words, id, words.size * 64)
}

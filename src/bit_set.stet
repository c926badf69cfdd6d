// A set of small numbers, with a bit for each.
pub data BitSet { words: List<u64> }

// Returns an empty set with room for the numbers below `limit`.
pub fn BitSet.new(limit: Size) -> BitSet {
  BitSet { words: List.filled(limit.ceil_div(64), u64(0)) }
}

pub inline fn BitSet.has(self, number: Size) -> Bool {
  (@words[number / 64] >> (number % 64)) & 1 == 1
}

// Returns whether the number is new.
pub inline fn BitSet.add(edit self, number: Size) -> Bool {
  edit word = @words[number / 64]
  is_new = (word >> (number % 64)) & 1 == 0
  word |= u64(1) << (number % 64)
  is_new
}

// Returns the numbers whose bits are set in `word(0)` to `word(count - 1)`, in order.
pub inline fn members(count: Size, word: fn(Size) -> u64) -> List<u32> {
  var numbers = List<u32>()
  for n in 0..count {
    var rest = word(n)
    while rest != 0 {
      numbers.push(u32(n * 64 + rest.trailing_zeros()))
      rest &= rest - 1
    }
  }

  numbers
}

// Why the sieve's passes keep just the covered words that point into blocks, in order.
part of sieve

spec fn word_at(bytes: [u8], position: Int) -> u64 {
  opaque

  claim if 0 <= position and (position + 1) * word_size <= bytes.size {
    result == little_endian(bytes[position * word_size..(position + 1) * word_size])
  }

  if 0 <= position and (position + 1) * word_size <= bytes.size {
    u64(little_endian(bytes[position * word_size..(position + 1) * word_size]))
  } else {
    0
  }
}

spec fn address_at(bytes: [u8], position: Int, tag_bits: TagBits) -> u64 {
  without_tag(word_at(bytes, position), tag_bits)
}

// The covered runs.

// A bit for each covered word of group n.
spec fn covered_in(edges: [u64], n: Int) -> u64 {
  decreases n + 1

  if not 0 <= n < edges.size { return 0 }
  edges[n] -% (covered_in(edges, n - 1) >> 63)
}

spec fn is_covered(edges: [u64], position: Int) -> Bool {
  has_bit(covered_in(edges, position / group_words), position % group_words)
}

// A position, as one group sees it: -1 if it's in an earlier group, and 64 if it's in a later one.
type Edge = Int where -1 <= it <= 64

spec fn edge_in(n: Int, position: Int) -> Edge {
  Edge(max(-1, min(64, position - n * group_words)))
}

spec fn bit_at(edge: Edge) -> u64 {
  if 0 <= edge < 64 { u64(1) << edge } else { 0 }
}

spec fn run_bits(start: Edge, end: Edge) -> u64 {
  bit_at(end) -% bit_at(start) -% u64(start < 0 and end >= 0)
}

proof fn bits_of_run(start: Edge, end: Edge) {
  require start <= end
  claim every k in 0..64 { has_bit(run_bits(start, end), k) == (start <= k < end) } by bits
}

proof fn run_is_added(word: u64, start: Edge, end: Edge) {
  require start <= end,
    every k in 0..64 {
      if start <= k < end { not has_bit(word, k) }
    }

  spec sum = word +% run_bits(start, end)
  claim every k in 0..64 { has_bit(sum, k) == (has_bit(word, k) or start <= k < end) }
  claim sum >> 63 == (word >> 63) + u64(start <= 63 < end)

  bits_of_run(start, end)
  bits_apart_add_up(word, run_bits(start, end))
}

proof fn bits_apart_add_up(a: u64, b: u64) {
  require every k in 0..64 { not (has_bit(a, k) and has_bit(b, k)) }
  claim every k in 0..64 { has_bit(a +% b, k) == (has_bit(a, k) or has_bit(b, k)) } by bits
  claim (a +% b) >> 63 == (a >> 63) + u64(has_bit(b, 63)) by bits
}

proof fn run_is_covered_in(before: [u64], edges: [u64], start: Position, end: Position, n: Int) {
  require start <= end, edges.size == before.size, -1 <= n < edges.size
  require every position in start..end { not is_covered(before, position) }
  require every k, edge in before {
    edges[k] == edge -% bit_at(edge_in(k, start)) +% bit_at(edge_in(k, end))
  }

  claim covered_in(edges, n) >> 63
    == (covered_in(before, n) >> 63) + u64(start < (n + 1) * group_words <= end)
  claim n < 0 or every k in 0..64 {
    has_bit(covered_in(edges, n), k)
      == (has_bit(covered_in(before, n), k) or start <= n * group_words + k < end)
  }

  decreases n + 1

  if n >= 0 {
    (from, to) = (edge_in(n, start), edge_in(n, end))
    run_is_covered_in(before, edges, start, end, n - 1)
    prove every k in 0..64 {
      if from <= k < to { not has_bit(covered_in(before, n), k) }
    } by {
      prove not is_covered(before, n * group_words + k)
    }

    run_is_added(covered_in(before, n), from, to)
    borrows_add_up(
      before[n],
      bit_at(from),
      bit_at(to),
      covered_in(before, n - 1) >> 63,
      u64(from < 0 and to >= 0),
    )
  }
}

proof fn borrows_add_up(edge: u64, start: u64, end: u64, borrow: u64, more: u64) {
  claim edge -% start +% end -% (borrow +% more) == (edge -% borrow) +% (end -% start -% more)
}

proof fn run_is_covered(before: [u64], edges: [u64], start: Position, end: Position) {
  require start <= end, edges.size == before.size, edges.size == max_groups
  require every position in start..end { not is_covered(before, position) }
  require every k, edge in before {
    edges[k] == edge -% bit_at(edge_in(k, start)) +% bit_at(edge_in(k, end))
  }

  claim every position in 0..max_words {
    is_covered(edges, position) == (start <= position < end or is_covered(before, position))
  } by {
    run_is_covered_in(before, edges, start, end, position / group_words)
  }
}

// The plausible words.

spec fn are_marks(
  marks: u64,
  bytes: [u8],
  tag_bits: TagBits,
  n: Int,
  low: u64,
  size: u64,
  edges: [u64],
) -> Bool {
  every k in 0..64 {
    has_bit(marks, k)
      == (has_bit(covered_in(edges, n), k)
        and address_at(bytes, n * group_words + k, tag_bits) -% low < size)
  }
}

spec fn are_unmarked(
  before: u64,
  marks: u64,
  bytes: [u8],
  tag_bits: TagBits,
  n: Int,
  gaps: Vacancies,
) -> Bool {
  every k in 0..64 {
    has_bit(marks, k)
      == (has_bit(before, k)
        and not gaps.rules_out(address_at(bytes, n * group_words + k, tag_bits)))
  }
}

proof fn row_is_added(word: u64, bits: u64, first: Int) {
  require bits < 256, 0 <= first <= 56
  claim every k in 0..64 {
    has_bit(word | (bits <<% first), k)
      == (has_bit(word, k) or (first <= k < first + lanes and has_bit(bits, k - first)))
  } by bits
}

spec fn are_counted(found: [u64], found_before: [u16], last_group: Int) -> Bool {
  last_group < found_before.size
    and every n in 0..last_group + 1 { found_before[n] == count_below(found, n * group_words) }
}

// Whether they start with the positions of the first `count` marked words.
spec fn are_positions(found: [u64], positions: [u16], count: Int) -> Bool {
  count <= positions.size and every rank in 0..count { has_rank(found, positions[rank], rank) }
}

// Whether the positions before those in `rest` are listed, and `at` is free for the next.
spec fn is_listed_to(found: [u64], n: Int, rest: u64, positions: [u16], at: Int) -> Bool {
  if not 0 <= n < found.size { return false }
  count = count_below(found, n * group_words) + ones_below(found[n], rest.trailing_zeros())
  is_rest_of(found[n], rest)
    and are_positions(found, positions, count)
    and (count == at or (rest == 0 and count < at))
}

proof fn one_more_position(
  found: [u64],
  n: Int,
  rest: u64,
  before: [u16],
  positions: [u16],
  at: Int,
) {
  require is_listed_to(found, n, rest, before, at),
    0 <= at < before.size,
    positions.size == before.size
  require positions[at] == n * group_words + rest.trailing_zeros(),
    every k in 0..at { positions[k] == before[k] }
  claim is_listed_to(found, n, rest & (rest -% 1), positions, at + 1)

  if rest != 0 {
    bit_set.lowest_bit_of_rest(found[n], rest)
    bit_set.count_within_word(found, n, rest.trailing_zeros())
  }
}

proof fn position_is_at_its_rank(found: [u64], limit: Int, positions: [u16], position: Int) {
  require are_positions(found, positions, count_below(found, limit)),
    position < limit,
    is_in(found, position)

  spec rank = count_below(found, position)
  claim rank < count_below(found, limit) and positions[rank] == position

  bit_set.ranks_grow(found, position, limit)
}

// The misses.

spec fn is_among(indexes: [u16], n: Int) -> Bool {
  any each in indexes { each == n }
}

spec fn index_at(indexes: [u16], k: Int, limit: Int) -> Int {
  if 0 <= k < indexes.size { Int(indexes[k]) } else { limit }
}

spec fn are_in_order(indexes: [u16], limit: Int) -> Bool {
  every later, n in indexes {
    n < limit and every k in 0..later { indexes[k] < n }
  }
}

spec fn is_resolved(blocks: BlockTable, offset: Int, pointer: Pointer, is_miss: Bool) -> Bool {
  opaque
  is_pointer_to(blocks, offset, if is_miss { none } else { some(pointer) })
}

// Whether each of the first `count` pointers is right, or is a doubtful one and a good guess.
spec fn are_guessed(
  blocks: BlockTable,
  index: BlockIndex,
  distances: [u64],
  pointers: [Pointer],
  count: Int,
  doubtful: [u16],
) -> Bool {
  count <= min(pointers.size, distances.size) and every n in 0..count {
    if is_among(doubtful, n) {
      index.is_good_guess(blocks, index.first + distances[n], pointers[n].target())
    } else {
      is_resolved(blocks, index.first + distances[n], pointers[n], false)
    }
  }
}

spec fn is_flipped(before: [u64], found: [u64], position: Int) -> Bool {
  found.size == before.size and every each in 0..found.size * 64 {
    is_in(found, each) == (is_in(before, each) != (each == position))
  }
}

proof fn later_ranks_fall(before: [u64], found: [u64], position: Int, each: Int) {
  require is_flipped(before, found, position), is_in(before, position)
  claim count_below(found, each) == count_below(before, each) - Int(each > position)
  decreases each

  if each > 0 { later_ranks_fall(before, found, position, each - 1) }
}

// Whether the first k misses are unmarked, and the pointers before the next one are closed up.
spec fn are_removed(
  plausible: [u64],
  found: [u64],
  limit: Int,
  misses: [u16],
  k: Int,
  resolved: [Pointer],
  pointers: [Pointer],
) -> Bool {
  opaque
  next = index_at(misses, k, resolved.size)
  pointers.size == resolved.size
    and k <= next <= resolved.size
    and (every rank in next..resolved.size { pointers[rank] == resolved[rank] })
    and every position in 0..=limit {
      is_moved(plausible, found, misses, k, resolved, pointers, position)
    }
}

spec fn is_moved(
  plausible: [u64],
  found: [u64],
  misses: [u16],
  k: Int,
  resolved: [Pointer],
  pointers: [Pointer],
  position: Int,
) -> Bool {
  next = index_at(misses, k, resolved.size)
  (rank, at) = (count_below(plausible, position), count_below(found, position))
  if rank >= next {
    return at == rank - k and is_in(found, position) == is_in(plausible, position)
  }

  is_in(found, position) == (is_in(plausible, position) and not is_among(misses, rank))
    and if is_in(found, position) {
      at < min(next - k, pointers.size) and rank < resolved.size and pointers[at] == resolved[rank]
    }
}

proof fn one_more_removed(
  plausible: [u64],
  found_before: [u64],
  found: [u64],
  limit: Int,
  misses: [u16],
  k: Int,
  missed: Int,
  resolved: [Pointer],
  before: [Pointer],
  pointers: [Pointer],
) {
  require 0 <= k < misses.size,
    are_in_order(misses, resolved.size),
    resolved.size == count_below(plausible, limit),
    limit >= 0
  require are_removed(plausible, found_before, limit, misses, k, resolved, before)

  spec n = misses[k]
  spec next = index_at(misses, k + 1, resolved.size)

  require has_rank(plausible, missed, n),
    is_flipped(found_before, found, missed),
    pointers.size == before.size
  require before.size == resolved.size,
    every at, pointer in pointers {
      pointer == if n - k <= at < next - k - 1 { before[at + k + 1] } else { before[at] }
    }

  claim are_removed(plausible, found, limit, misses, k + 1, resolved, pointers)

  if limit < missed { bit_set.ranks_grow(plausible, limit, missed) }
  prove is_moved(plausible, found_before, misses, k, resolved, before, missed)
  prove is_among(misses, n) and every rank in n + 1..next { not is_among(misses, rank) }
  prove every position in 0..=limit {
    is_moved(plausible, found, misses, k + 1, resolved, pointers, position)
  } by {
    later_ranks_fall(found_before, found, missed, position)
  }
}

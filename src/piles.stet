// Deals a graph's blocks into piles, so that no pointer leads from one pile to another. A pile can
// then be searched by itself, and usually fits in a core's cache.
//
// An island is all the blocks that pointers join, in either direction. Islands are found in two
// steps: within each segment on all cores, which gives islets, and then between segments on one.
//
// Nothing is proved about the islands. Each pile's pointers are checked as it's extracted.
part proofs/piles

import cores
import parallel
import ./graph { Graph, Links, segment_size }
import ./pointer { BlockId, Pointer, are_increasing, is_listed }

const default_pile_size = 8192
const max_piles = 1024

// How many pointers ahead what they lead to is fetched.
const lookahead = 16

// One segment's blocks, in order of pile. Pile n has `ids[bounds[n]..bounds[n + 1]]`.
type Hand { ids: List<BlockId>, bounds: List<u16>, piles: ProofOnly<List<u16>> }

// `places` has each block's position in its pile.
pub type Piles { pub readonly count: Size, hands: List<Hand>, places: List<BlockId> }
  claim @hands.size == @places.size.ceil_div(segment_size)
  claim every segment, hand in @hands {
    hand.piles.size == min(segment_size, @places.size - segment * segment_size)
      and hand.is_dealt(segment * segment_size, @count)
  }

pub spec fn Piles.block_count(self) -> Int { @places.size }

pub spec fn Piles.pile_of(self, id: Int) -> Int {
  opaque

  claim if 0 <= id < @block_count() { 0 <= result < @count }

  if 0 <= id < @block_count() { @hands[id / segment_size].piles[id % segment_size] } else { -1 }
}

// Whether the list has just a pile's blocks below `limit`, in order.
pub spec fn Piles.is_listed_by(self, pile: Int, ids: [BlockId], limit: Int) -> Bool {
  are_increasing(ids)
    and (every id in ids { id < limit and @pile_of(id) == pile })
    and every id in 0..limit {
      if @pile_of(id) == pile { is_listed(ids, id) }
    }
}

// Whether no pointer leads out of a pile.
pub spec fn Piles.is_sealed(self, graph: Graph, pile: Int) -> Bool {
  every id in 0..graph.block_count {
    every pointer in graph.net().held[id] {
      if @pile_of(id) == pile { @pile_of(pointer.target()) == pile }
    }
  }
}

pub fn deal(graph: Graph, pile_size: Size = default_pile_size) -> Piles {
  claim result.block_count() == graph.block_count

  count = (graph.block_count / pile_size).clamp(1, max_piles)
  islets = Islets(graph)
  pile_of_islet = join_islets(graph, islets).into_piles(count)
  hands = parallel.filled_by(graph.segment_count(), segment => {
    Hand(
      segment,
      islets.of_segment(segment).map(islet => u16(pile_of_islet[islets.firsts[segment] + islet])),
      count,
    )
  })

  Piles { count, places: places_in_piles(hands, graph.block_count, count), hands }
}

// Returns a pile's blocks in order, and their pointers, which lead to positions in that list.
pub simd fn Piles.extract(self, graph: Graph, pile: Size) -> (List<BlockId>, Links) {
  require pile < @count
  proved require @block_count() == graph.block_count
  claim @is_listed_by(pile, result.0, graph.block_count) and @is_sealed(graph, pile)
  claim result.1.is_valid() and result.1.block_count() == result.0.size
  claim result.1.net().is_part_of(graph.net(), result.0)

  var ids = List<BlockId>()
  for segment, hand in @hands {
    invariant @is_listed_by(pile, ids, min(segment * segment_size, @block_count()))

    own = hand.ids[hand.bounds[pile]..hand.bounds[pile + 1]]
    ids.extend(own)
  }

  var links = graph.links_of(ids)
  spec before = links
  renumber(edit links.pointers, @places, ids)
  proof renumbered_links_are_a_part(graph, ids, before, links)
  (ids, links)
}

// Makes each pointer lead to its target's position in `ids`.
inline fn renumber(edit pointers: [Pointer], places: [BlockId], ids: [BlockId]) {
  claim are_renumbered(old pointers, pointers, ids, pointers.size)

  for n in 0..pointers.size {
    if pointers.get(n + 2 * lookahead) is some(ahead) { places.prefetch(ahead.target()) }
    target = pointers[n].target()
    place = places[target]
    if ids.get(place) != target { panic("a pointer's target is in its holder's pile") }
    pointers[n] = Pointer(place, is_interior: false)
  }
}

// `piles` has the pile of each of the segment's blocks.
fn Hand.new(segment: Size, piles: [u16], pile_count: Size) -> Hand {
  claim result.piles == piles and result.is_dealt(segment * segment_size, pile_count)

  bounds = bounds_of(piles, pile_count)
  var ids = List.filled(piles.size, BlockId(0)), next = copy bounds
  spec first = segment * segment_size
  for n, pile in piles {
    spec before = ids
    ids[next[pile]] = BlockId(segment * segment_size + n)
    proof one_more_dealt(before, ids, bounds, next, first, piles, n)
    next[pile] += 1
  }

  Hand { ids, bounds, piles: proof_only(piles) }
}

// Returns where each pile starts, and where the last one ends.
inline fn bounds_of(piles: [u16], pile_count: Size) -> List<u16> {
  claim result.size == pile_count + 1 and are_bounds_of(result, piles)

  var bounds = List.filled(pile_count + 1, u16(0))
  for n, pile in piles {
    invariant every k in 0..n { piles[k] < pile_count }
    invariant every each in 0..pile_count { bounds[each + 1] == size_of_pile(piles, n, each) }

    bounds[pile + 1] += 1
  }

  for pile in 0..pile_count { bounds[pile + 1] += bounds[pile] }

  bounds
}

fn places_in_piles(hands: [Hand], block_count: Size, pile_count: Size) -> List<BlockId> {
  claim result.size == block_count

  var sizes = List.filled(pile_count, u32(0)), sizes_before = List<List<u32>>()
  for hand in hands {
    sizes_before.push(sizes)
    for pile, edit size in sizes { size += hand.bounds[pile + 1] - hand.bounds[pile] }
  }

  var places = List.filled(block_count, BlockId(0))
  places.parallel_chunks(segment_size, (first, edit chunk) => {
    (hand, before) = (hands[first / segment_size], sizes_before[first / segment_size])
    for pile, earlier in before {
      for n, id in hand.ids[hand.bounds[pile]..hand.bounds[pile + 1]] {
        chunk[id - first] = BlockId(earlier + n)
      }
    }
  })

  places
}

// Disjoint sets of numbers. A number's parent is lower than it, unless it's its set's root.
type Forest { parents: List<u32> }

fn Forest.new(size: Size) -> Forest { Forest { parents: List.filled_by(size, n => u32(n)) } }

inline fn Forest.root(edit self, number: u32) -> u32 {
  // Two steps are usually enough, and one too many costs less than a branch.
  var root = @parents[@parents[number]]
  while @parents[root] != root {
    @parents[root] = @parents[@parents[root]]
    root = @parents[root]
  }

  @parents[number] = root
  root
}

inline fn Forest.join(edit self, a: u32, b: u32) {
  (first, second) = (@root(a), @root(b))
  @parents[max(first, second)] = min(first, second)
}

// Returns each number's pile. The sets take turns at the piles.
fn Forest.into_piles(take self, pile_count: Size) -> List<u32> {
  var piles = take @parents, next: u32 = 0
  for n in 0..piles.size {
    parent = piles[n]

    // The two stores take the place of a branch. A root is its own parent, so it reads back `next`.
    // Any other number's parent is lower, so it has already been replaced by the set's pile.
    piles[n] = next
    piles[n] = piles[parent]
    next += u32(parent == n)
    if next == pile_count { next = 0 }
  }

  piles
}

// A block's islet is numbered `firsts[segment] + numbers[id]`.
type Islets { numbers: List<u16>, firsts: List<u32> }

fn Islets.new(graph: Graph) -> Islets {
  claim result.numbers.size == graph.block_count

  var numbers = List.filled(graph.block_count, u16(0))
  var firsts = List.filled(graph.segment_count() + 1, u32(0))
  edit counts = firsts[1..]
  parallel.each_index(graph.segment_count(), segment => {
    counts[segment] = number_islets(graph, segment, edit numbers.chunk_up_to(segment, segment_size))
  })

  for n in 1..firsts.size { firsts[n] += firsts[n - 1] }
  Islets { numbers, firsts }
}

fn Islets.of_segment(self, segment: Size) -> [u16] { @numbers.chunk_up_to(segment, segment_size) }

inline fn Islets.of(self, id: BlockId) -> u32 { @firsts[id / segment_size] + @numbers[id] }

// Returns how many islets the segment has.
fn number_islets(graph: Graph, segment: Size, edit numbers: [u16]) -> u32 {
  var forest = Forest(numbers.size)
  graph.each_link(
    segment,
    to => to / segment_size == segment,
    (from, to) => { forest.join(from % segment_size, to % segment_size) },
  )

  var count: u16 = 0
  for n, parent in forest.parents {
    // The two stores take the place of a branch. A root is its own parent, so it reads back
    // `count`. Any other block's parent is lower, so it already has the islet's number.
    numbers[n] = count
    numbers[n] = numbers[parent]
    count += u16(parent == n)
  }

  count
}

// While one core joins islets, the others list which to join.
fn join_islets(graph: Graph, islets: Islets) -> Forest {
  cores.fold(
    List.filled_by(graph.segment_count(), n => Size(n)),
    :any_order,
    Forest(islets.firsts[graph.segment_count()]),
    segment => bridges_from(graph, islets, segment),
    (edit forest, take bridges) => forest.join_all(bridges),
  )
}

// Returns the two islets of each pointer that leaves the segment.
fn bridges_from(graph: Graph, islets: Islets, segment: Size) -> List<(u32, u32)> {
  var bridges = List<(u32, u32)>()
  graph.each_link(
    segment,
    to => to / segment_size != segment,
    (from, to) => {
      islets.numbers.prefetch(to)
      bridges.push((from, to))
    },
  )

  for edit bridge in bridges {
    bridge = (islets.of(BlockId(bridge.0)), islets.of(BlockId(bridge.1)))
  }

  bridges
}

fn Forest.join_all(edit self, bridges: [(u32, u32)]) {
  for n, (a, b) in bridges {
    if bridges.get(n + 2 * lookahead) is some(ahead) { @parents.prefetch(ahead.1) }
    if bridges.get(n + lookahead) is some(ahead) {
      @parents.prefetch(@parents[ahead.0])
      @parents.prefetch(@parents[ahead.1])
    }

    @join(a, b)
  }
}

// Deals a graph's blocks into piles, so that no pointer leads from one pile to another. A pile can
// then be searched by itself, and usually fits in a core's cache.
//
// An island is all the blocks that pointers join, in either direction. Islands are found in two
// steps: within each segment on all cores, which gives islets, and then between segments on one.
import cores
import parallel
import ./graph { Graph, Links, segment_size }
import ./pointer { BlockId, Pointer }

const default_pile_size = 8192
const max_piles = 1024

// How many pointers ahead what they lead to is fetched.
const lookahead = 16

// One segment's blocks, in order of pile. Pile n has `ids[bounds[n]..bounds[n + 1]]`.
type Hand { ids: List<BlockId>, bounds: List<u16> }

// `places` has each block's position in its pile.
pub type Piles { pub readonly count: Size, hands: List<Hand>, places: List<BlockId> }

pub fn deal(graph: Graph, pile_size: Size = default_pile_size) -> Piles {
  count = (graph.block_count / pile_size).clamp(1, max_piles)
  islets = Islets(graph)
  pile_of_islet = join_islets(graph, islets).into_piles(count)
  hands = parallel.filled_by(graph.segment_count(), segment => {
    Hand(
      segment,
      islets.of_segment(segment).map(islet => u16(pile_of_islet[islets.firsts[segment] + islet])),
      count,
    )
  })

  Piles { count, places: places_in_piles(hands, graph.block_count, count), hands }
}

// Returns a pile's blocks in order, and their pointers, which lead to positions in that list.
pub simd fn Piles.extract(self, graph: Graph, pile: Size) -> (List<BlockId>, Links) {
  claim result.1.is_valid()

  var ids = List<BlockId>()
  for hand in @hands {
    ids.extend(hand.ids[hand.bounds[pile]..hand.bounds[pile + 1]])
  }

  var links = graph.links_of(ids)
  for n in 0..links.pointers.size {
    if links.pointers.get(n + 2 * lookahead) is some(ahead) { @places.prefetch(ahead.target()) }
    links.pointers[n] = Pointer(@places[links.pointers[n].target()], is_interior: false)
  }

  (ids, links)
}

// `piles` has the pile of each of the segment's blocks.
fn Hand.new(segment: Size, piles: [u16], pile_count: Size) -> Hand {
  var bounds = List.filled(pile_count + 1, u16(0))
  for pile in piles { bounds[pile + 1] += 1 }
  for pile in 0..pile_count { bounds[pile + 1] += bounds[pile] }
  var ids = List.filled(piles.size, BlockId(0)), next = copy bounds
  for n, pile in piles {
    ids[next[pile]] = BlockId(segment * segment_size + n)
    next[pile] += 1
  }

  Hand { ids, bounds }
}

fn places_in_piles(hands: [Hand], block_count: Size, pile_count: Size) -> List<BlockId> {
  var sizes = List.filled(pile_count, u32(0)), sizes_before = List<List<u32>>()
  for hand in hands {
    sizes_before.push(sizes)
    for pile, edit size in sizes { size += hand.bounds[pile + 1] - hand.bounds[pile] }
  }

  var places = List.filled(block_count, BlockId(0))
  places.parallel_chunks(segment_size, (first, edit chunk) => {
    (hand, before) = (hands[first / segment_size], sizes_before[first / segment_size])
    for pile, earlier in before {
      for n, id in hand.ids[hand.bounds[pile]..hand.bounds[pile + 1]] {
        chunk[id - first] = BlockId(earlier + n)
      }
    }
  })

  places
}

// Disjoint sets of numbers. A number's parent is lower than it, unless it's its set's root.
type Forest { parents: List<u32> }

fn Forest.new(size: Size) -> Forest { Forest { parents: List.filled_by(size, n => u32(n)) } }

inline fn Forest.root(edit self, number: u32) -> u32 {
  // Two steps are usually enough, and one too many costs less than a branch.
  var root = @parents[@parents[number]]
  while @parents[root] != root {
    @parents[root] = @parents[@parents[root]]
    root = @parents[root]
  }

  @parents[number] = root
  root
}

inline fn Forest.join(edit self, a: u32, b: u32) {
  (first, second) = (@root(a), @root(b))
  @parents[max(first, second)] = min(first, second)
}

// Returns each number's pile. The sets take turns at the piles.
fn Forest.into_piles(take self, pile_count: Size) -> List<u32> {
  var piles = take @parents, next: u32 = 0
  for n in 0..piles.size {
    parent = piles[n]
    piles[n] = next
    piles[n] = piles[parent]
    next += u32(parent == n)
    if next == pile_count { next = 0 }
  }

  piles
}

// A block's islet is numbered `firsts[segment] + numbers[id]`.
type Islets { numbers: List<u16>, firsts: List<u32> }

fn Islets.new(graph: Graph) -> Islets {
  var numbers = List.filled(graph.block_count, u16(0))
  var firsts = List.filled(graph.segment_count() + 1, u32(0))
  edit counts = firsts[1..]
  parallel.each_index(graph.segment_count(), segment => {
    counts[segment] = number_islets(graph, segment, edit numbers.chunk_up_to(segment, segment_size))
  })

  for n in 1..firsts.size { firsts[n] += firsts[n - 1] }
  Islets { numbers, firsts }
}

fn Islets.of_segment(self, segment: Size) -> [u16] { @numbers.chunk_up_to(segment, segment_size) }

inline fn Islets.of(self, id: BlockId) -> u32 { @firsts[id / segment_size] + @numbers[id] }

// Returns how many islets the segment has.
fn number_islets(graph: Graph, segment: Size, edit numbers: [u16]) -> u32 {
  var forest = Forest(numbers.size)
  graph.each_link(
    segment,
    to => to / segment_size == segment,
    (from, to) => { forest.join(from % segment_size, to % segment_size) },
  )

  var count: u16 = 0
  for n, parent in forest.parents {
    numbers[n] = count
    numbers[n] = numbers[parent]
    count += u16(parent == n)
  }

  count
}

// While one core joins islets, the others list which to join.
fn join_islets(graph: Graph, islets: Islets) -> Forest {
  cores.fold(
    List.filled_by(graph.segment_count(), n => Size(n)),
    :any_order,
    Forest(islets.firsts[graph.segment_count()]),
    segment => bridges_from(graph, islets, segment),
    (edit forest, take bridges) => forest.join_all(bridges),
  )
}

// Returns the two islets of each pointer that leaves the segment.
fn bridges_from(graph: Graph, islets: Islets, segment: Size) -> List<(u32, u32)> {
  var bridges = List<(u32, u32)>()
  graph.each_link(
    segment,
    to => to / segment_size != segment,
    (from, to) => {
      islets.numbers.prefetch(to)
      bridges.push((from, to))
    },
  )

  for edit bridge in bridges {
    bridge = (islets.of(BlockId(bridge.0)), islets.of(BlockId(bridge.1)))
  }

  bridges
}

fn Forest.join_all(edit self, bridges: [(u32, u32)]) {
  for n, (a, b) in bridges {
    if bridges.get(n + 2 * lookahead) is some(ahead) { @parents.prefetch(ahead.1) }
    if bridges.get(n + lookahead) is some(ahead) {
      @parents.prefetch(@parents[ahead.0])
      @parents.prefetch(@parents[ahead.1])
    }

    @join(a, b)
  }
}

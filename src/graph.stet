// Which blocks point at which, and which the roots point at.
//
// The blocks are divided into segments, so that each core can build its own, and so that a
// position among a segment's pointers usually fits in 16 bits.
part proofs/graph

import parallel
import ./bit_set { RankedSet }
import ./net { Net, has_pointer }
import ./plain/graph as plain_graph
import ./pointer { BlockId, Follow, Pointer, are_increasing }

pub const segment_size = 1 << 13

// This many unused pointers follow a segment's last, so that a short list can be copied without a
// loop.
const padding = 4

// The pointers of its nth block are `pointers[bounds[n]..bounds[n + 1]]`. The bounds are in
// `narrow` if they all fit, and otherwise in `wide`.
pub type Segment {
  narrow: List<u16> = [],
  wide: List<Size> = [],
  pointers: List<Pointer>,
  highest_target: BlockId,
}
  claim @narrow.is_empty() or @wide.is_empty()
  claim every n in 1..@narrow.size { @narrow[n - 1] <= @narrow[n] <= @pointers.size - padding }
  claim every n in 1..@wide.size { @wide[n - 1] <= @wide[n] <= @pointers.size - padding }
  claim every pointer in @pointers { pointer.target() <= @highest_target }

// `starts` says where each block's pointers start.
pub simd fn Segment.new(starts: [Size], pointers: [Pointer]) -> Segment {
  claim result.block_count() == starts.size
  claim every n in 0..starts.size {
    end = starts.get(n + 1) else pointers.size
    starts[n] <= end <= pointers.size and result.held_by(n) == pointers[starts[n]..end]
  }

  if not are_in_order(starts, pointers.size) { panic("a block's pointers follow the last one's") }
  var highest_target: BlockId = 0
  for pointer in pointers { highest_target = max(highest_target, pointer.target()) }

  var padded = List<Pointer>()
  count = pointers.size
  padded.reserve_exact(count + padding)
  padded.extend(pointers)
  padded.grow_by(padding, Pointer(0, is_interior: false))
  total = u16.of(count)
    else return Segment { wide: starts + [count], pointers: padded, highest_target }

  var narrow = List.filled(starts.size + 1, total)
  for n, start in starts { narrow[n] = u16.wrap(start) }
  Segment { narrow, pointers: padded, highest_target }
}

// It doesn't stop early, so that it can be vectorized.
inline fn are_in_order(starts: [Size], end: Size) -> Bool {
  claim if result {
    every n in 0..starts.size { starts[n] <= (starts.get(n + 1) else end) <= end }
  }

  var is_in_order = (starts.first() else 0) <= end
  for n in 1..starts.size {
    is_in_order &= (starts[n - 1] <= starts[n]) & (starts[n] <= end)
  }

  is_in_order
}

pub fn Segment.block_count(self) -> Int { max(@narrow.size, @wide.size) - 1 }

pub spec fn Segment.held_by(self, n: Int) -> [Pointer] {
  if not 0 <= n < @block_count() { return [] }
  if @wide.is_empty() {
    @pointers[@narrow[n]..@narrow[n + 1]]
  } else {
    @pointers[@wide[n]..@wide[n + 1]]
  }
}

inline fn Segment.bounds(self, n: Size) -> (Size, Size) {
  claim n < @block_count() and result.0 <= result.1 <= @pointers.size - padding
  claim @pointers[result.0..result.1] == @held_by(n)

  if n + 1 < @narrow.size { (@narrow[n], @narrow[n + 1]) } else { (@wide[n], @wide[n + 1]) }
}

pub type Graph {
  pub readonly block_count: BlockId,
  pub readonly roots: List<Pointer>,
  segments: List<Segment>,
} where segments.size == Int(block_count).ceil_div(segment_size)
  // Every block has a list of pointers, and every pointer's target is a block.
  claim every n, segment in @segments {
    segment.block_count() == min(segment_size, @block_count - n * segment_size)
  }

  claim every segment in @segments { segment.highest_target < @block_count }
  claim every pointer in @roots { pointer.target() < @block_count }

pub fn Graph.new(
  block_count: BlockId,
  take roots: List<Pointer>,
  take segments: List<Segment>,
) -> Graph {
  require every n, segment in segments {
    segment.block_count() == min(segment_size, block_count - n * segment_size)
  }

  require segments.all(segment => segment.highest_target < block_count)
  require roots.all(pointer => pointer.target() < block_count)
  claim result.block_count == block_count and result.roots == roots
  claim every id in 0..block_count {
    result.net().held[id] == segments[id / segment_size].held_by(id % segment_size)
  }

  Graph { block_count, roots, segments }
}

// The blocks are the nodes from 0 up, and all the roots together are one more node after them.
pub spec fn Graph.net(self) -> Net {
  opaque

  claim result.size() == @block_count + 1 and result.held[@block_count] == @roots
  claim every node in 0..=@block_count {
    every pointer in result.held[node] { pointer.target() < @block_count }
  }

  Net { held: range_list(0, @block_count).map(id => @held_by(id)) + [@roots] }
}

spec fn Graph.held_by(self, id: Int) -> [Pointer] {
  claim every pointer in result { pointer.target() < @block_count }

  if 0 <= id < @block_count { @segments[id / segment_size].held_by(id % segment_size) } else { [] }
}

// Whether a chain of such pointers leads from a root to the block.
pub spec fn Graph.reaches(self, follow: Follow, id: Int) -> Bool {
  @net().leads_to(follow, @block_count, id)
}

pub inline fn Graph.pointers_in(self, id: BlockId) -> [Pointer] {
  claim id < @block_count and result == @net().held[id]

  segment = @segments[id / segment_size]
  (start, end) = segment.bounds(id % segment_size)
  segment.pointers[start..end]
}

pub fn Graph.segment_count(self) -> Size { @segments.size }

// Passes `visit` the holder and the target of each of a segment's pointers whose target is wanted.
pub inline fn Graph.each_link(
  self,
  number: Size,
  is_wanted: fn(BlockId) -> Bool,
  visit: fn(BlockId, BlockId),
) {
  (segment, first) = (@segments[number], number * segment_size)
  if segment.narrow.is_empty() {
    for id in first..min(first + segment_size, @block_count) {
      for pointer in @pointers_in(BlockId(id)) {
        if is_wanted(pointer.target()) { visit(BlockId(id), pointer.target()) }
      }
    }

    return
  }

  // Where blocks have few pointers, a loop for each would be mispredicted. So this counts the
  // blocks that end before each pointer, stores every link and keeps only some.
  pointers = segment.pointers[..segment.pointers.size - padding]
  var ends = List.filled(pointers.size + 1, u16(0))
  for end in segment.narrow[1..] { ends[end] += 1 }
  var links = List.filled(pointers.size + 1, (BlockId(0), BlockId(0)))
  var count: Size = 0
  var holder = first
  for n, pointer in pointers {
    holder += ends[n]
    links[count] = (BlockId(holder), pointer.target())
    count += Int(is_wanted(pointer.target()))
  }

  for (from, to) in links[..count] { visit(from, to) }
}

// How many blocks' pointers to fetch together, so that their cache misses overlap.
pub const batch_size = 256

// A block's pointers are the first `count` of `padded`.
type Located { padded: [Pointer], count: Size }

spec fn Located.has_just(self, pointers: [Pointer]) -> Bool {
  @count == pointers.size and @count <= @padded.size and @padded[..@count] == pointers
}

// Finds the pointers of up to a batch of blocks, and starts to load them.
inline fn Graph.locate(self, ids: [BlockId], edit located: List<Located>) {
  from self
  claim located.size == ids.size
  claim every n, id in ids { id < @block_count and located[n].has_just(@net().held[id]) }

  for id in ids {
    @segments[id / segment_size].narrow.prefetch(id % segment_size)
  }

  located.clear()
  for n, id in ids {
    invariant located.size == n and every k in 0..n {
      ids[k] < @block_count and located[k].has_just(@net().held[ids[k]])
    }

    segment = @segments[id / segment_size]
    (start, end) = segment.bounds(id % segment_size)
    segment.pointers.prefetch(start)
    segment.pointers.prefetch(start + padding - 1)
    located.push(Located { padded: segment.pointers[start..], count: end - start })
  }
}

// Fetches the pointers of many blocks at once. Short lists are copied into one, so that they take
// few calls to go through.
pub type Fetcher {
  pub readonly long_lists: List<[Pointer]> = [],
  located: List<Located> = [],
  pointers: List<Pointer>,
  count: Size = 0,
} where count <= pointers.size

pub fn Fetcher.new() -> Fetcher {
  Fetcher { pointers: List.filled(batch_size * padding, Pointer(0, is_interior: false)) }
}

pub inline fn Fetcher.short_lists(self) -> [Pointer] { @pointers[..@count] }

// Whether one of the blocks holds the pointer.
pub spec fn Graph.is_held_by(self, ids: [BlockId], pointer: Pointer) -> Bool {
  any id in ids { id < @block_count and @net().held[id].has(pointer) }
}

// Whether the pointers are one of the long lists, or are all among the short ones.
pub spec fn is_fetched(pointers: [Pointer], long_lists: [[Pointer]], short: [Pointer]) -> Bool {
  (any list in long_lists { list == pointers }) or every pointer in pointers { short.has(pointer) }
}

// Fetches the pointers of up to a batch of blocks, in place of the last batch's.
pub inline fn Fetcher.fetch(edit self, graph: Graph, ids: [BlockId]) {
  from graph
  claim every id in ids {
    id < graph.block_count and is_fetched(graph.net().held[id], @long_lists, @short_lists())
  }

  claim every pointer in @short_lists() { graph.is_held_by(ids, pointer) }
  claim every list in @long_lists {
    any id in ids { id < graph.block_count and list == graph.net().held[id] }
  }

  graph.locate(ids, edit @located)
  @long_lists.clear()
  edit pointers = @pointers[..]
  var count: Size = 0
  for n, block in @located {
    if block.count > padding {
      @long_lists.push(block.padded[..block.count])
    } else {
      spec before = pointers[..count]
      pointers[count..count + padding].copy_from(block.padded[..padding])
      count += block.count
      prove pointers[..count] == before + graph.net().held[ids[n]]
    }
  }

  @count = count
}

// The pointers of a list of blocks. Those of its nth are `pointers[bounds[n]..bounds[n + 1]]`.
pub data Links { bounds: List<Size>, pointers: List<Pointer> }

pub inline fn Links.block_count(self) -> Int { @bounds.size - 1 }

pub spec fn Links.is_valid(self) -> Bool {
  @bounds.size > 0 and every n in 1..@bounds.size { @bounds[n - 1] <= @bounds[n] <= @pointers.size }
}

pub spec fn Links.held_by(self, n: Int) -> [Pointer] {
  is_there = 0 <= n < @block_count() and @bounds[n] <= @bounds[n + 1] <= @pointers.size
  if is_there { @pointers[@bounds[n]..@bounds[n + 1]] } else { [] }
}

pub spec fn Links.net(self) -> Net {
  opaque

  claim result.size() == max(@block_count(), 0)
  claim every n in 0..@block_count() { result.held[n] == @held_by(n) }

  Net { held: range_list(0, max(@block_count(), 0)).map(n => @held_by(n)) }
}

pub inline fn Links.pointers_in(self, n: Size) -> [Pointer] {
  claim n < @block_count() and result == @net().held[n]

  @pointers[@bounds[n]..@bounds[n + 1]]
}

pub simd fn Graph.links_of(self, ids: [BlockId]) -> Links {
  claim result.is_valid() and result.block_count() == ids.size
  claim every n, id in ids { id < @block_count and result.held_by(n) == @net().held[id] }

  var bounds = List.filled(ids.size + 1, Size(0))
  var located = List<Located>()
  var pointers = List<Pointer>()
  var first: Size = 0
  while first < ids.size {
    invariant first <= ids.size and @are_copied(ids, first, bounds, pointers)

    @locate(ids[first..].first_items(batch_size), edit located)
    var count = bounds[first]
    pointers.grow_to(
      count + located.sum(block => block.count) + padding,
      Pointer(0, is_interior: false),
    )
    for n, block in located {
      invariant @are_copied(ids, first + n, bounds, pointers) and count == bounds[first + n]

      if block.count > padding {
        pointers[count..count + block.count].copy_from(block.padded[..block.count])
      } else {
        pointers[count..count + padding].copy_from(block.padded[..padding])
      }

      count += block.count
      bounds[first + n + 1] = count
    }

    first += located.size
  }

  pointers.truncate(bounds[ids.size])
  Links { bounds, pointers }
}

// Returns the graph of just the wanted blocks, which `ids` lists. Each is numbered by its rank. It
// has no roots, treats all pointers as start pointers, and may leave out a pointer that repeats.
pub fn Graph.into_graph_among(take self, ids: [BlockId], wanted: RankedSet) -> Graph {
  proved require wanted.is_listed_by(ids), every id in ids { id < @block_count }
  claim result.block_count == ids.size and result.net().is_part_of(@net(), ids)

  segments = parallel.filled_by(ids.size.ceil_div(segment_size), n => {
    @segment_among(ids.chunk_up_to(n, segment_size), wanted)
  })

  among = Graph(BlockId(ids.size), [], segments)
  proof ranks_make_a_part(among.net(), @net(), ids, wanted)
  among
}

// A block with more pointers than this has most of their repeats left out.
const long_list = 1024

simd fn add_without_repeats(pointers: [Pointer], wanted: RankedSet, edit kept: List<Pointer>) {
  spec start = (old kept).size
  claim kept.size >= start and kept[..start] == old kept
  claim are_ranks_of(kept[start..], pointers, wanted)

  var recent = [u32.max_value(); long_list]
  for n, pointer in pointers {
    invariant every k in 0..long_list {
      recent[k] == u32.max_value() or has_pointer(pointers[..n], :any_pointer, recent[k])
    }

    target = pointer.target()
    if replace(edit recent[target % long_list], target) != target and wanted.has(target) {
      kept.push(Pointer(BlockId(wanted.rank(target)), is_interior: false))
    }
  }
}

// Stores the wanted ones of a block's pointers from `start` on, and returns their end. Every block
// takes at least as many steps as the padding, so that the loop is predictable.
inline fn add_wanted(block: Located, wanted: RankedSet, edit kept: [Pointer], start: Size) -> Size {
  proved require start <= kept.size, block.count <= block.padded.size
  spec own = block.padded[..block.count]
  claim start <= result <= kept.size and kept[..start] == (old kept)[..start]
  claim are_ranks_of(kept[start..result], own, wanted)

  var count = start
  for k in 0..max(block.count, padding) {
    invariant are_ranks_of(kept[start..count], own[..min(k, block.count)], wanted)

    is_own = k < block.count
    target = block.padded[if is_own { k } else { 0 }].target()
    kept[count] = Pointer(BlockId(wanted.rank(target)), is_interior: false)
    count += Int(is_own & wanted.has(target))
  }

  count
}

simd fn Graph.segment_among(self, ids: [BlockId], wanted: RankedSet) -> Segment {
  claim every n, id in ids {
    id < @block_count and are_ranks_of(result.held_by(n), @net().held[id], wanted)
  }

  var starts = List.filled(ids.size, Size(0)), located = List<Located>()
  var pointers = List<Pointer>(), count: Size = 0, first: Size = 0
  while first < ids.size {
    invariant first <= ids.size and count <= pointers.size
    invariant @are_ranked(ids, first, wanted, starts, pointers[..count])

    @locate(ids[first..].first_items(batch_size), edit located)
    room = located.sum(block => min(block.count, long_list)) + 1
    spec kept = pointers[..count]
    pointers.grow_to(count + room, Pointer(0, is_interior: false))
    prove pointers[..count] == kept
    for n, block in located {
      invariant count <= pointers.size
        and @are_ranked(ids, first + n, wanted, starts, pointers[..count])

      spec starts_before = starts
      spec before = pointers[..count]
      starts[first + n] = count
      if block.count > long_list {
        pointers.truncate(count)
        add_without_repeats(block.padded[..block.count], wanted, edit pointers)
        count = pointers.size
        spec all = pointers
        pointers.grow_by(room, Pointer(0, is_interior: false))
        prove pointers[..count] == all
      } else {
        count = add_wanted(block, wanted, edit pointers, count)
        prove pointers[..count][before.size..] == pointers[before.size..count]
      }

      proof @one_more_is_ranked(
        ids,
        first + n,
        wanted,
        starts_before,
        before,
        starts,
        pointers[..count],
      )
    }

    first += located.size
  }

  Segment(starts, pointers[..count])
}

// Returns the same graph, as the plain versions in src/plain take it. Only checks call this.
pub fn Graph.plain(self) -> plain_graph.Graph {
  var builder = plain_graph.Builder(@block_count)
  for from in 0..@block_count {
    for pointer in @pointers_in(from) { builder.add(plain_graph.Link { from, pointer }) }
  }

  for pointer in @roots {
    builder.add(plain_graph.Link { from: @block_count, pointer })
  }

  builder.finish()
}

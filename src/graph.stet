// Which blocks point at which, and which the roots point at.
//
// The blocks are divided into segments, so that each core can build its own, and so that a
// position among a segment's pointers usually fits in 16 bits.
import parallel
import ./bit_set { RankedSet }
import ./plain/graph as plain_graph
import ./pointer { BlockId, Pointer }

pub const segment_size = 1 << 13

// This many unused pointers follow a segment's last, so that a short list can be copied without a
// loop.
const padding = 4

// The pointers of its nth block are `pointers[bounds[n]..bounds[n + 1]]`. The bounds are in
// `narrow` if they all fit, and otherwise in `wide`.
pub type Segment { narrow: List<u16> = [], wide: List<Size> = [], pointers: List<Pointer> }

// `starts` says where each block's pointers start.
pub simd fn Segment.new(starts: [Size], pointers: [Pointer]) -> Segment {
  var padded = List<Pointer>()
  count = pointers.size
  padded.reserve_exact(count + padding)
  padded.extend(pointers)
  padded.grow_by(padding, Pointer(0, is_interior: false))
  total = u16.of(count) else return Segment { wide: starts + [count], pointers: padded }
  var narrow = List.filled(starts.size + 1, total)
  for n, start in starts { narrow[n] = u16(start) }
  Segment { narrow, pointers: padded }
}

inline fn Segment.bounds(self, n: Size) -> (Size, Size) {
  if n + 1 < @narrow.size { (@narrow[n], @narrow[n + 1]) } else { (@wide[n], @wide[n + 1]) }
}

pub type Graph {
  pub readonly block_count: BlockId,
  pub readonly roots: List<Pointer>,
  segments: List<Segment>,
} where segments.size == Int(block_count).ceil_div(segment_size)

pub fn Graph.new(
  block_count: BlockId,
  take roots: List<Pointer>,
  take segments: List<Segment>,
) -> Graph {
  Graph { block_count, roots, segments }
}

pub inline fn Graph.pointers_in(self, id: BlockId) -> [Pointer] {
  segment = @segments[id / segment_size]
  (start, end) = segment.bounds(id % segment_size)
  segment.pointers[start..end]
}

pub fn Graph.segment_count(self) -> Size { @segments.size }

// Returns the holder and the target of each of a segment's pointers whose target is wanted.
pub inline fn Graph.links_where(
  self,
  number: Size,
  is_wanted: fn(BlockId) -> Bool,
) -> List<(BlockId, BlockId)> {
  segment = @segments[number]
  pointers = segment.pointers[..segment.pointers.size - padding]
  first = number * segment_size

  // Counting the blocks that end before each pointer saves a short loop for each block.
  var ends = List.filled(pointers.size + 1, u16(0))
  for n in 0..min(segment_size, @block_count - first) { ends[segment.bounds(n).1] += 1 }
  var links = List.filled(pointers.size + 1, (BlockId(0), BlockId(0)))
  var count: Size = 0
  var holder = first
  for n, pointer in pointers {
    holder += ends[n]
    links[count] = (BlockId(holder), pointer.target())
    count += Int(is_wanted(pointer.target()))
  }

  links.truncate(count)
  links
}

// How many blocks' pointers to fetch together, so that their cache misses overlap.
pub const batch_size = 256

// A block's pointers are the first `count` of `padded`.
type Located { padded: [Pointer], count: Size }

// Finds the pointers of up to a batch of blocks, and starts to load them.
inline fn Graph.locate(self, ids: [BlockId], edit located: List<Located>) {
  from self

  for id in ids {
    @segments[id / segment_size].narrow.prefetch(id % segment_size)
  }

  located.clear()
  for id in ids {
    segment = @segments[id / segment_size]
    (start, end) = segment.bounds(id % segment_size)
    segment.pointers.prefetch(start)
    segment.pointers.prefetch(start + padding - 1)
    located.push(Located { padded: segment.pointers[start..], count: end - start })
  }
}

// Fetches the pointers of many blocks at once.
pub type Fetcher { graph: read Graph, located: List<Located> = [], pointers: List<Pointer> }

pub fn Fetcher.new(graph: Graph) -> Fetcher {
  Fetcher { graph, pointers: List.filled(batch_size * padding, Pointer(0, is_interior: false)) }
}

// Passes the pointers of up to a batch of blocks to `visit`, in as few calls as it can, and in no
// set order.
pub inline fn Fetcher.fetch(edit self, ids: [BlockId], visit: fn([Pointer])) {
  @graph.locate(ids, edit @located)
  edit pointers = @pointers[..]
  var count: Size = 0
  for block in @located {
    if block.count > padding {
      visit(block.padded[..block.count])
    } else {
      pointers[count..count + padding].copy_from(block.padded[..padding])
      count += block.count
    }
  }

  visit(pointers[..count])
}

// The pointers of a list of blocks. Those of its nth are `pointers[bounds[n]..bounds[n + 1]]`.
pub data Links { bounds: List<Size>, pointers: List<Pointer> }

pub inline fn Links.block_count(self) -> Size { @bounds.size - 1 }

pub inline fn Links.pointers_in(self, n: Size) -> [Pointer] {
  @pointers[@bounds[n]..@bounds[n + 1]]
}

pub simd fn Graph.links_of(self, ids: [BlockId]) -> Links {
  var bounds = List.filled(ids.size + 1, Size(0))
  var located = List<Located>()
  var pointers = List<Pointer>()
  for first in 0..ids.size by batch_size {
    @locate(ids[first..].first_items(batch_size), edit located)
    var count = bounds[first]
    pointers.grow_to(
      count + located.sum(block => block.count) + padding,
      Pointer(0, is_interior: false),
    )
    for n, block in located {
      if block.count > padding {
        pointers[count..count + block.count].copy_from(block.padded[..block.count])
      } else {
        pointers[count..count + padding].copy_from(block.padded[..padding])
      }

      count += block.count
      bounds[first + n + 1] = count
    }
  }

  pointers.truncate(bounds[ids.size])
  Links { bounds, pointers }
}

// Returns the graph of just the wanted blocks, which `ids` lists. Each is numbered by its rank. It
// has no roots, and treats all pointers as start pointers.
pub fn Graph.into_graph_among(take self, ids: [BlockId], wanted: RankedSet) -> Graph {
  segments = parallel.filled_by(ids.size.ceil_div(segment_size), n => {
    @links_of(ids.chunk_up_to(n, segment_size)).into_segment_among(wanted)
  })

  Graph(BlockId(ids.size), [], segments)
}

simd fn Links.into_segment_among(take self, wanted: RankedSet) -> Segment {
  var links = self
  var kept_before = List.filled(links.pointers.size + 1, Size(0)), count: Size = 0
  for n in 0..links.pointers.size {
    target = links.pointers[n].target()
    links.pointers[count] = Pointer(BlockId(wanted.rank(target)), is_interior: false)
    count += Int(wanted.has(target))
    kept_before[n + 1] = count
  }

  links.pointers.truncate(count)
  links.bounds.pop()
  for edit start in links.bounds { start = kept_before[start] }
  Segment(links.bounds, links.pointers)
}

// Returns the same graph, as the plain versions take it.
pub fn Graph.plain(self) -> plain_graph.Graph {
  var builder = plain_graph.Builder(@block_count)
  for from in 0..@block_count {
    for pointer in @pointers_in(from) { builder.add(plain_graph.Link { from, pointer }) }
  }

  for pointer in @roots {
    builder.add(plain_graph.Link { from: @block_count, pointer })
  }

  builder.finish()
}

// Which blocks point at which, and which the roots point at.
//
// The blocks are divided into segments, so that each core can build its own, and so that a
// position among a segment's pointers usually fits in 16 bits.
import ./plain/graph as plain_graph
import ./pointer { BlockId, Pointer }

pub const segment_size = 1 << 13

// This many unused pointers follow a segment's last, so that a short list can be copied without a
// loop.
const padding = 4

// The pointers of its nth block are `pointers[bounds[n]..bounds[n + 1]]`. The bounds are in
// `narrow` if they all fit, and otherwise in `wide`.
pub type Segment { narrow: List<u16> = [], wide: List<Size> = [], pointers: List<Pointer> }

// `starts` says where each block's pointers start.
pub simd fn Segment.new(take starts: List<Size>, take pointers: List<Pointer>) -> Segment {
  var padded = pointers
  count = padded.size
  padded.grow_by(padding, Pointer(0, is_interior: false))
  padded.shrink_to_fit()
  total = u16.of(count) else return Segment { wide: starts + [count], pointers: padded }
  var narrow = List.filled(starts.size + 1, total)
  for n, start in starts { narrow[n] = u16(start) }
  Segment { narrow, pointers: padded }
}

inline fn Segment.bounds(self, n: Size) -> (Size, Size) {
  if n + 1 < @narrow.size { (@narrow[n], @narrow[n + 1]) } else { (@wide[n], @wide[n + 1]) }
}

pub type Graph {
  pub readonly block_count: BlockId,
  pub readonly roots: List<Pointer>,
  segments: List<Segment>,
}

pub fn Graph.new(
  block_count: BlockId,
  take roots: List<Pointer>,
  take segments: List<Segment>,
) -> Graph {
  require segments.size == Int(block_count).ceil_div(segment_size)

  Graph { block_count, roots, segments }
}

pub inline fn Graph.pointers_in(self, id: BlockId) -> [Pointer] {
  segment = @segments[id / segment_size]
  (start, end) = segment.bounds(id % segment_size)
  segment.pointers[start..end]
}

// Fetches the pointers of many blocks at once. It only has scratch space.
pub type Fetcher { runs: List<(Size, Size)> = [], pointers: List<Pointer> = [] }

pub fn Fetcher.new() -> Fetcher { Fetcher {} }

// Passes all the blocks' pointers to `visit`, in as few calls as it can, and in no set order.
pub inline fn Fetcher.fetch(edit self, graph: Graph, ids: [BlockId], visit: fn([Pointer])) {
  for id in ids {
    graph.segments[id / segment_size].narrow.prefetch(id % segment_size)
  }

  @runs.grow_to(ids.size, (0, 0))
  @pointers.grow_to(ids.size * padding, Pointer(0, is_interior: false))
  for n, id in ids {
    segment = graph.segments[id / segment_size]
    @runs[n] = segment.bounds(id % segment_size)
    segment.pointers.prefetch(@runs[n].0)
  }

  var count: Size = 0
  for n, id in ids {
    (start, end) = @runs[n]
    pointers = graph.segments[id / segment_size].pointers[..]
    if end - start > padding {
      visit(pointers[start..end])
    } else {
      @pointers[count..count + padding].copy_from(pointers[start..start + padding])
      count += end - start
    }
  }

  visit(@pointers[..count])
}

// Returns the same graph, as the plain versions take it.
pub fn Graph.plain(self) -> plain_graph.Graph {
  var builder = plain_graph.Builder(@block_count)
  for from in 0..@block_count {
    for pointer in @pointers_in(from) { builder.add(plain_graph.Link { from, pointer }) }
  }

  for pointer in @roots {
    builder.add(plain_graph.Link { from: @block_count, pointer })
  }

  builder.finish()
}

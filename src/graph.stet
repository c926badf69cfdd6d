// Which blocks point at which. The blocks are the nodes from 0 up, and all the roots together are
// one more node after them, which nothing points at.
import ./pointer { BlockId, Pointer }

// A pointer, and the node that holds it.
pub data Link { from: BlockId, pointer: Pointer }

// Node n's pointers are `pointers[bounds[n]..bounds[n + 1]]`.
pub type Graph { pub readonly block_count: BlockId, bounds: List<Size>, pointers: List<Pointer> }

pub fn Graph.roots(self) -> BlockId { @block_count }

pub fn Graph.pointers_in(self, node: BlockId) -> [Pointer] {
  @pointers[@bounds[node]..@bounds[node + 1]]
}

pub type Builder { bounds: List<Size> = [], pointers: List<Pointer> = [] }

pub fn Builder.new() -> Builder { Builder {} }

// Links have to come in the order of the nodes that hold them.
pub fn Builder.add(edit self, link: Link) {
  require link.from + 1 >= @bounds.size

  while @bounds.size <= link.from { @bounds.push(@pointers.size) }
  @pointers.push(link.pointer)
}

pub fn Builder.finish(take self, block_count: BlockId) -> Graph {
  Builder { bounds, pointers } = take self
  var all_bounds = bounds
  all_bounds.grow_to(block_count + 2, pointers.size)
  Graph { block_count, bounds: all_bounds, pointers }
}

// Returns the graph with each pointer turned round, keeping only those between blocks that are
// wanted.
pub fn Graph.reversed_among(self, is_wanted: [Bool]) -> Graph {
  // A counting sort. Each bound starts at the end of its node's pointers, and moves to their start.
  var bounds = List.filled(@bounds.size, Size(0)), total: Size = 0
  @each_link_among(is_wanted, link => { bounds[link.pointer.target()] += 1 })
  for edit bound in bounds {
    total += bound
    bound = total
  }

  var pointers = List.filled(total, Pointer(0, is_interior: false))
  @each_link_among(is_wanted, link => {
    edit bound = bounds[link.pointer.target()]
    bound -= 1
    pointers[bound] = Pointer(link.from, link.pointer.is_interior())
  })

  Graph { block_count: @block_count, bounds, pointers }
}

inline fn Graph.each_link_among(self, is_wanted: [Bool], visit: fn(Link)) {
  for id in 0..@block_count {
    if not is_wanted[id] { continue }
    for pointer in @pointers_in(BlockId(id)) {
      if is_wanted[pointer.target()] { visit(Link { from: BlockId(id), pointer }) }
    }
  }
}

// Which pointers a search goes through.
pub type Follow = start_pointers | any_pointer

// Marks all that `start` leads to, without going through a node that's already marked, and lists
// the newly marked nodes in `found`. It doesn't recurse, since a chain may be millions long.
pub fn Graph.spread(
  self,
  start: BlockId,
  follow: Follow,
  edit seen: [Bool],
  edit found: List<BlockId>,
) {
  found.clear()
  found.push(start)
  seen[start] = true
  var done: Size = 0
  while done < found.size {
    for pointer in @pointers_in(found[done]) {
      if follow == :start_pointers and pointer.is_interior() { continue }
      if seen[pointer.target()] { continue }
      seen[pointer.target()] = true
      found.push(pointer.target())
    }

    done += 1
  }
}

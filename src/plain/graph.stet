// The plain version of src/graph.stet, which says which blocks point at which. The program never
// runs it. It's only here for the other plain versions, which tests compare the fast code with.
//
// The blocks are the nodes from 0 up, and all the roots together are one more node after them,
// which nothing points at.
part proofs/graph

import /src/pointer { BlockId, Follow, Pointer }

// A pointer, and the node that holds it.
pub data Link { from: BlockId, pointer: Pointer }

// Node n's pointers are `pointers[bounds[n]..bounds[n + 1]]`.
pub type Graph { pub readonly block_count: BlockId, bounds: List<Size>, pointers: List<Pointer> }
  claim every pointer in @pointers { pointer.target() < @block_count }

pub fn Graph.roots(self) -> BlockId { @block_count }

pub fn Graph.pointers_in(self, node: BlockId) -> [Pointer] {
  @pointers[@bounds[node]..@bounds[node + 1]]
}

pub type Builder { block_count: BlockId, bounds: List<Size> = [], pointers: List<Pointer> = [] }
  claim every pointer in @pointers { pointer.target() < @block_count }

pub fn Builder.new(block_count: BlockId) -> Builder { Builder { block_count } }

// Links have to come in the order of the nodes that hold them.
pub fn Builder.add(edit self, link: Link) {
  require link.from + 1 >= @bounds.size, link.pointer.target() < @block_count

  while @bounds.size <= link.from { @bounds.push(@pointers.size) }
  @pointers.push(link.pointer)
}

pub fn Builder.finish(take self) -> Graph {
  Builder { block_count, bounds, pointers } = take self
  var all_bounds = bounds
  all_bounds.grow_to(block_count + 2, pointers.size)
  Graph { block_count, bounds: all_bounds, pointers }
}

// Returns the graph with each pointer turned round, keeping only those between blocks that are
// wanted.
pub fn Graph.reversed_among(self, is_wanted: [Bool]) -> Graph {
  if @block_count == 0 { return self }

  // A counting sort. Each bound starts at the end of its node's pointers, and moves to their start.
  var bounds = List.filled(@bounds.size, Size(0)), total: Size = 0
  @each_link_among(is_wanted, link => { bounds[link.pointer.target()] += 1 })
  for edit bound in bounds {
    total += bound
    bound = total
  }

  var pointers = List.filled(total, Pointer(0, is_interior: false))
  @each_link_among(is_wanted, link => {
    edit bound = bounds[link.pointer.target()]
    bound -= 1
    pointers[bound] = Pointer(link.from, link.pointer.is_interior())
  })

  Graph { block_count: @block_count, bounds, pointers }
}

inline fn Graph.each_link_among(self, is_wanted: [Bool], visit: fn(Link)) {
  for id in 0..@block_count {
    if not is_wanted[id] { continue }
    for pointer in @pointers_in(BlockId(id)) {
      if is_wanted[pointer.target()] { visit(Link { from: BlockId(id), pointer }) }
    }
  }
}

// Whether one node holds a pointer of that kind to another.
pub spec fn Graph.points_at(self, follow: Follow, from: Int, to: Int) -> Bool {
  0 <= from <= @block_count
    and from + 1 < @bounds.size
    and any k in @bounds[from]..@bounds[from + 1] {
      k < @pointers.size
        and @pointers[k].target() == to
        and (follow == :any_pointer or not @pointers[k].is_interior())
    }
}

pub spec fn Graph.leads_within(self, follow: Follow, from: Int, to: Int, steps: Int) -> Bool {
  decreases steps

  if steps <= 0 { return from == to }
  any last in 0..=@block_count {
    @leads_within(follow, from, last, steps - 1) and @points_at(follow, last, to)
  }
}

pub spec data Chain { steps: Int }

// Whether a chain of such pointers, of any length, leads from one node to another.
pub spec fn Graph.leads_to(self, follow: Follow, from: Int, to: Int) -> Bool {
  any chain: Chain { @leads_within(follow, from, to, chain.steps) }
}

// Whether all that the marked nodes point at is marked too.
pub spec fn Graph.is_closed(self, follow: Follow, seen: [Bool]) -> Bool {
  seen.size >= @block_count and every from in 0..seen.size {
    every to in 0..@block_count {
      if seen[from] and @points_at(follow, from, to) { seen[to] }
    }
  }
}

// Marks all that `start` leads to, without going through a node that's already marked, and lists
// the newly marked nodes in `found`. It doesn't recurse, since a chain may be millions long.
pub fn Graph.spread(
  self,
  start: BlockId,
  follow: Follow,
  edit seen: [Bool],
  edit found: List<BlockId>,
) {
  require start <= @block_count, not seen[start]
  claim seen[start]
  claim every node in found {
    node < seen.size and not (old seen)[node] and @leads_to(follow, start, node)
  }

  claim every node in 0..seen.size {
    seen[node] == ((old seen)[node] or any each in found { each == node })
  }

  claim if @is_closed(follow, old seen) { @is_closed(follow, seen) }

  found.clear()
  found.push(start)
  seen[start] = true
  var done: Size = 0
  while done < found.size {
    invariant every node in found {
      node < seen.size
        and node <= @block_count
        and not (old seen)[node]
        and @leads_to(follow, start, node)
    }

    from = found[done]
    pointers = @pointers_in(from)
    for at, pointer in pointers {
      invariant every node in 0..seen.size {
        seen[node] == ((old seen)[node] or any each in found { each == node })
      }

      invariant every i in 0..done {
        every to in 0..seen.size {
          if @points_at(follow, found[i], to) { seen[to] }
        }
      }

      invariant every k in @bounds[from]..@bounds[from] + at {
        if follow == :any_pointer or not @pointers[k].is_interior() {
          @pointers[k].target() < seen.size and seen[@pointers[k].target()]
        }
      }

      if follow == :start_pointers and pointer.is_interior() { continue }
      if seen[pointer.target()] { continue }
      proof one_step_further(self, follow, start, from, pointer.target())
      seen[pointer.target()] = true
      found.push(pointer.target())
    }

    done += 1
  }
}

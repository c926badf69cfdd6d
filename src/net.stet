// What the claims mean when they say that one block points at another, or leads to it. None of this
// is compiled.
part proofs/net

import ./pointer { BlockId, Follow, Pointer, are_increasing, is_listed }

// Node n holds the pointers `held[n]`.
pub spec data Net { held: List<List<Pointer>> }

pub spec fn Net.size(self) -> Int { @held.size }

// Whether one of the pointers is of that kind, and to that node.
pub spec fn has_pointer(pointers: [Pointer], follow: Follow, to: Int) -> Bool {
  any pointer in pointers {
    pointer.target() == to and (follow == :any_pointer or not pointer.is_interior())
  }
}

pub spec fn Net.points_at(self, follow: Follow, from: Int, to: Int) -> Bool {
  0 <= from < @size() and has_pointer(@held[from], follow, to)
}

pub spec fn Net.leads_within(self, follow: Follow, from: Int, to: Int, steps: Int) -> Bool {
  decreases steps

  if steps <= 0 { return from == to }
  any last in 0..@size() {
    @leads_within(follow, from, last, steps - 1) and @points_at(follow, last, to)
  }
}

pub spec data Chain { steps: Int }

// Whether a chain of such pointers, of any length, leads from one node to another.
pub spec fn Net.leads_to(self, follow: Follow, from: Int, to: Int) -> Bool {
  opaque
  any chain: Chain { @leads_within(follow, from, to, chain.steps) }
}

// Whether its node n is the whole's node `ids[n]`, and it has just the pointers among those.
pub spec fn Net.is_part_of(self, whole: Net, ids: [BlockId]) -> Bool {
  opaque
  ids.size <= @size()
    and are_increasing(ids)
    and (every id in ids { id < whole.size() })
    and (every n in 0..@size() {
      every pointer in @held[n] { n < ids.size and pointer.target() < ids.size }
    })
    and every from in 0..ids.size {
      every to in 0..ids.size {
        @points_at(:any_pointer, from, to) == whole.points_at(:any_pointer, ids[from], ids[to])
      }
    }
}

// Whether no other node points at any of these.
pub spec fn Net.keeps_out_of(self, ids: [BlockId]) -> Bool {
  every node in 0..@size() {
    every pointer in @held[node] {
      if is_listed(ids, pointer.target()) { is_listed(ids, node) }
    }
  }
}

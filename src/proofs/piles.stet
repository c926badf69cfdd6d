// Why each block is in just one pile, and a pile's pointers are true to the graph.
part of piles

// How many of the first `count` blocks are for a pile.
spec fn size_of_pile(piles: [u16], count: Int, pile: Int) -> Int {
  claim result >= 0
  decreases count

  if not 0 < count <= piles.size { return 0 }
  size_of_pile(piles, count - 1, pile) + Int(piles[count - 1] == pile)
}

proof fn piles_grow(piles: [u16], n: Int, count: Int) {
  require 0 <= n < count <= piles.size
  claim size_of_pile(piles, n, piles[n]) < size_of_pile(piles, count, piles[n])
  decreases count

  if n < count - 1 { piles_grow(piles, n, count - 1) }
}

proof fn piles_never_shrink(piles: [u16], n: Int, count: Int, pile: Int) {
  require 0 <= n <= count <= piles.size
  claim size_of_pile(piles, n, pile) <= size_of_pile(piles, count, pile)
  decreases count

  if n < count { piles_never_shrink(piles, n, count - 1, pile) }
}

spec fn are_bounds_of(bounds: [u16], piles: [u16]) -> Bool {
  (every pile in piles { pile < bounds.size - 1 })
    and (every later in 0..bounds.size {
      every pile in 0..later { bounds[pile] <= bounds[later] }
    })
    and every pile in 0..bounds.size - 1 {
      bounds[pile + 1] == bounds[pile] + size_of_pile(piles, piles.size, pile)
    }
}

// Whether `ids[start..end]` has, in order, those of the `count` blocks from `first` that are for a
// pile.
spec fn lists_pile(
  ids: [BlockId],
  start: Int,
  end: Int,
  first: Int,
  piles: [u16],
  count: Int,
  pile: Int,
) -> Bool {
  0 <= start
    and count <= piles.size
    and (every at in start..end {
      at < ids.size and first <= ids[at] < first + count and piles[ids[at] - first] == pile
    })
    and (every later in start..end {
      every at in start..later { ids[at] < ids[later] }
    })
    and every n in 0..count {
      if piles[n] == pile {
        any at in start..end { ids[at] == first + n }
      }
    }
}

spec fn Hand.is_dealt(self, first: Int, pile_count: Int) -> Bool {
  @bounds.size == pile_count + 1
    and (every pile in @piles { pile < pile_count })
    and every pile in 0..pile_count {
      lists_pile(@ids, @bounds[pile], @bounds[pile + 1], first, @piles, @piles.size, pile)
    }
}

proof fn one_more_dealt(
  before: [BlockId],
  ids: [BlockId],
  bounds: [u16],
  next: [u16],
  first: Int,
  piles: [u16],
  n: Int,
) {
  require 0 <= n < piles.size, are_bounds_of(bounds, piles), next.size == bounds.size
  require every pile in 0..bounds.size - 1 {
    next[pile] == bounds[pile] + size_of_pile(piles, n, pile)
      and lists_pile(before, bounds[pile], next[pile], first, piles, n, pile)
  }

  spec at = next[piles[n]]

  require at < before.size, ids.size == before.size, ids[at] == first + n
  require every k in 0..ids.size { k == at or ids[k] == before[k] }

  claim every pile in 0..bounds.size - 1 {
    lists_pile(ids, bounds[pile], next[pile] + Int(pile == piles[n]), first, piles, n + 1, pile)
  } by {
    piles_grow(piles, n, piles.size)
    piles_never_shrink(piles, n, piles.size, pile)
  }
}

spec fn are_renumbered(before: [Pointer], pointers: [Pointer], ids: [BlockId], count: Int) -> Bool {
  count <= pointers.size and before.size == pointers.size and every k in 0..count {
    pointers[k].target() < ids.size and ids[pointers[k].target()] == before[k].target()
  }
}

proof fn renumbered_links_are_a_part(graph: Graph, ids: [BlockId], before: Links, links: Links) {
  require before.is_valid(), before.block_count() == ids.size, links.bounds == before.bounds
  require are_increasing(ids),
    are_renumbered(before.pointers, links.pointers, ids, links.pointers.size)
  require every n, id in ids {
    id < graph.block_count and before.held_by(n) == graph.net().held[id]
  }

  claim links.net().is_part_of(graph.net(), ids)
  claim every id in ids {
    every pointer in graph.net().held[id] { is_listed(ids, pointer.target()) }
  }

  (net, whole) = (links.net(), graph.net())
  prove every n, id in ids {
    are_renumbered(whole.held[id], net.held[n], ids, net.held[n].size)
  }
}

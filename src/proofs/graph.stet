// Why a copy of some blocks' pointers is true to the graph.
part of graph

// Whether the bounds and pointers are those of the first `count` blocks.
spec fn Graph.are_copied(
  self,
  ids: [BlockId],
  count: Int,
  bounds: [Size],
  pointers: [Pointer],
) -> Bool {
  bounds.size == ids.size + 1
    and 0 <= count <= ids.size
    and bounds[count] <= pointers.size
    and every n in 0..count {
      ids[n] < @block_count
        and bounds[n] <= bounds[n + 1] <= bounds[count]
        and pointers[bounds[n]..bounds[n + 1]] == @net().held[ids[n]]
    }
}

// Whether `kept` points at just the ranks of the wanted blocks that `pointers` point at.
spec fn are_ranks_of(kept: [Pointer], pointers: [Pointer], wanted: RankedSet) -> Bool {
  opaque
  (every each in kept {
    any pointer in pointers {
      wanted.holds(pointer.target()) and wanted.rank_of(pointer.target()) == each.target()
    }
  })
    and every pointer in pointers {
      if wanted.holds(pointer.target()) {
        has_pointer(kept, :any_pointer, wanted.rank_of(pointer.target()))
      }
    }
}

// Whether `kept` has the wanted pointers of the first `count` blocks, each from its start.
spec fn Graph.are_ranked(
  self,
  ids: [BlockId],
  count: Int,
  wanted: RankedSet,
  starts: [Size],
  kept: [Pointer],
) -> Bool {
  starts.size == ids.size and count <= ids.size and every n in 0..count {
    end = if n + 1 < count { Int(starts[n + 1]) } else { kept.size }
    ids[n] < @block_count
      and starts[n] <= end <= kept.size
      and are_ranks_of(kept[starts[n]..end], @net().held[ids[n]], wanted)
  }
}

proof fn Graph.one_more_is_ranked(
  self,
  ids: [BlockId],
  count: Int,
  wanted: RankedSet,
  starts_before: [Size],
  before: [Pointer],
  starts: [Size],
  kept: [Pointer],
) {
  require 0 <= count < ids.size, @are_ranked(ids, count, wanted, starts_before, before)
  require starts.size == ids.size,
    starts[count] == before.size,
    every n in 0..count { starts[n] == starts_before[n] }
  require before.size <= kept.size, kept[..before.size] == before, ids[count] < @block_count
  require are_ranks_of(kept[before.size..], @net().held[ids[count]], wanted)
  claim @are_ranked(ids, count + 1, wanted, starts, kept)
}

proof fn ranks_make_a_part(among: Net, whole: Net, ids: [BlockId], wanted: RankedSet) {
  require wanted.is_listed_by(ids), among.size() == ids.size + 1, among.held[ids.size].is_empty()
  require every n, id in ids {
    id < whole.size() and are_ranks_of(among.held[n], whole.held[id], wanted)
  }

  claim among.is_part_of(whole, ids)
}

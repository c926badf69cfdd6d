// Why a copy of some blocks' pointers is true to the graph.
part of graph

// Whether the bounds and pointers are those of the first `count` blocks.
spec fn Graph.are_copied(
  self,
  ids: [BlockId],
  count: Int,
  bounds: [Size],
  pointers: [Pointer],
) -> Bool {
  bounds.size == ids.size + 1
    and 0 <= count <= ids.size
    and bounds[count] <= pointers.size
    and every n in 0..count {
      ids[n] < @block_count
        and bounds[n] <= bounds[n + 1] <= bounds[count]
        and pointers[bounds[n]..bounds[n + 1]] == @net().held[ids[n]]
    }
}

proof fn Graph.stay_copied(
  self,
  ids: [BlockId],
  count: Int,
  bounds_before: [Size],
  before: [Pointer],
  bounds: [Size],
  pointers: [Pointer],
) {
  require @are_copied(ids, count, bounds_before, before), bounds.size == bounds_before.size
  require every n in 0..=count { bounds[n] == bounds_before[n] }
  require bounds[count] <= pointers.size, every k in 0..bounds[count] { pointers[k] == before[k] }
  claim @are_copied(ids, count, bounds, pointers)

  prove every n in 0..count {
    pointers[bounds[n]..bounds[n + 1]] == before[bounds[n]..bounds[n + 1]]
  }
}

// Whether `kept` points at just the ranks of the wanted blocks that `pointers` point at.
spec fn are_ranks_of(kept: [Pointer], pointers: [Pointer], wanted: RankedSet) -> Bool {
  opaque
  (every each in kept {
    any pointer in pointers {
      wanted.holds(pointer.target()) and wanted.rank_of(pointer.target()) == each.target()
    }
  })
    and every pointer in pointers {
      if wanted.holds(pointer.target()) {
        has_pointer(kept, :any_pointer, wanted.rank_of(pointer.target()))
      }
    }
}

proof fn no_ranks_yet(wanted: RankedSet) {
  claim are_ranks_of([], [], wanted)

  unfold are_ranks_of([], [], wanted)
}

proof fn one_more_rank(
  before: [Pointer],
  kept: [Pointer],
  pointers: [Pointer],
  n: Int,
  wanted: RankedSet,
) {
  require 0 <= n < pointers.size, are_ranks_of(before, pointers[..n], wanted)

  spec target = pointers[n].target()

  require if kept.size == before.size {
    kept == before
      and (not wanted.holds(target) or has_pointer(pointers[..n], :any_pointer, target))
  } else {
    kept.size == before.size + 1
      and kept[..before.size] == before
      and wanted.holds(target)
      and kept[before.size].target() == wanted.rank_of(target)
  }

  claim are_ranks_of(kept, pointers[..n + 1], wanted)

  unfold are_ranks_of(before, pointers[..n], wanted)
  unfold are_ranks_of(kept, pointers[..n + 1], wanted)
}

// Whether `kept` has the wanted pointers of the first `count` blocks, each from its start.
spec fn Graph.are_ranked(
  self,
  ids: [BlockId],
  count: Int,
  wanted: RankedSet,
  starts: [Size],
  kept: [Pointer],
) -> Bool {
  starts.size == ids.size and count <= ids.size and every n in 0..count {
    end = if n + 1 < count { Int(starts[n + 1]) } else { kept.size }
    ids[n] < @block_count
      and starts[n] <= end <= kept.size
      and are_ranks_of(kept[starts[n]..end], @net().held[ids[n]], wanted)
  }
}

proof fn Graph.one_more_is_ranked(
  self,
  ids: [BlockId],
  count: Int,
  wanted: RankedSet,
  starts_before: [Size],
  before: [Pointer],
  starts: [Size],
  kept: [Pointer],
) {
  require 0 <= count < ids.size, @are_ranked(ids, count, wanted, starts_before, before)
  require starts.size == ids.size,
    starts[count] == before.size,
    every n in 0..count { starts[n] == starts_before[n] }
  require before.size <= kept.size, kept[..before.size] == before, ids[count] < @block_count
  require are_ranks_of(kept[before.size..], @net().held[ids[count]], wanted)
  claim @are_ranked(ids, count + 1, wanted, starts, kept)

  prove every n in 0..count {
    starts[n] <= starts[n + 1] <= before.size
      and kept[starts[n]..starts[n + 1]] == before[starts[n]..starts[n + 1]]
  }
}

proof fn ranks_make_a_part(among: Net, whole: Net, ids: [BlockId], wanted: RankedSet) {
  require wanted.is_listed_by(ids), among.size() == ids.size + 1, among.held[ids.size].is_empty()
  require every n, id in ids {
    id < whole.size() and are_ranks_of(among.held[n], whole.held[id], wanted)
  }

  claim among.is_part_of(whole, ids)

  prove every later in 0..ids.size {
    every n in 0..later { ids[n] < ids[later] }
  } by {
    if ids[later] < ids[n] { bit_set.ranks_grow(wanted.set.words, ids[later], ids[n]) }
  }

  prove every n in 0..ids.size {
    every pointer in among.held[n] { pointer.target() < ids.size }
  } by {
    unfold are_ranks_of(among.held[n], whole.held[ids[n]], wanted)
  }

  prove every from in 0..ids.size {
    every to in 0..ids.size {
      among.points_at(:any_pointer, from, to) == whole.points_at(:any_pointer, ids[from], ids[to])
    }
  } by {
    unfold are_ranks_of(among.held[from], whole.held[ids[from]], wanted)
  }

  unfold among.is_part_of(whole, ids)
}

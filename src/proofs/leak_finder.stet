// Why the search finds each candidate's cycle, and why the backward sweep then finds the leaks.
part of leak_finder

// The search. A block's depth only grows: from `unvisited`, to its place in `open`, to `finished`.

spec fn depth_of(depths: [u32], id: Int) -> Int { depths.get(id) else 0 }

// Whether the pointers at those positions only lead to a depth of at least `low`.
spec fn lead_no_lower(links: Links, depths: [u32], from: Int, to: Int, low: Int) -> Bool {
  0 <= from <= to <= links.pointers.size
    and every k in from..to { depth_of(depths, links.pointers[k].target()) >= low }
}

// The same, of all of a block's pointers.
spec fn is_explored(links: Links, depths: [u32], id: Int, low: Int) -> Bool {
  0 <= id < links.block_count()
    and lead_no_lower(links, depths, links.bounds[id], links.bounds[id + 1], low)
}

// Whether the depths agree with `open`, and finished blocks only point at finished ones.
spec fn are_depths(links: Links, depths: [u32], open: [BlockId]) -> Bool {
  depths.size == links.block_count()
    and open.size < finished
    and (every k, id in open { depth_of(depths, id) == k + 1 })
    and every id, depth in depths {
      if depth == finished {
        is_explored(links, depths, id, finished)
      } else {
        depth == unvisited or (depth <= open.size and open[depth - 1] == id)
      }
    }
}

// Whether no block has been unvisited, and `first` leads to all that have been visited since.
spec fn is_visit_from(net: Net, first: Int, before: [u32], depths: [u32]) -> Bool {
  depths.size == before.size and every id, depth in depths {
    if before[id] != unvisited {
      depth != unvisited
    } else {
      depth == unvisited or net.leads_to(:any_pointer, first, id)
    }
  }
}

spec fn is_finished_above(before: [u32], depths: [u32], start: Int) -> Bool {
  depths.size == before.size and every id, depth in before {
    depths[id] == if depth > start { finished } else { depth }
  }
}

// A frame answers for the open blocks from its own up to `end`. None of them is known to point
// below its `lowest`, and every open block before `end` leads to its own.
spec fn Frame.holds(self, links: Links, depths: [u32], open: [BlockId], end: Int) -> Bool {
  opaque
  depth = depth_of(depths, @id)
  1 <= @lowest <= depth <= end <= open.size
    and open[depth - 1] == @id
    and @id < links.block_count()
    and @next <= links.bounds[@id + 1]
    and lead_no_lower(links, depths, links.bounds[@id], @next, @lowest)
    and links.net().leads_to(:any_pointer, @id, open[@lowest - 1])
    and (every k in depth..end { is_explored(links, depths, open[k], @lowest) })
    and every k in 0..end { links.net().leads_to(:any_pointer, open[k], @id) }
}

// Whether the frames answer for the open blocks before `end`.
spec fn frames_hold(
  links: Links,
  depths: [u32],
  open: [BlockId],
  frames: [Frame],
  end: Int,
) -> Bool {
  opaque

  decreases frames.size

  last = frames.last() else return end == 0
  last.holds(links, depths, open, end)
    and frames_hold(links, depths, open, frames[..frames.size - 1], depth_of(depths, last.id) - 1)
}

spec fn is_searching(
  links: Links,
  depths: [u32],
  open: [BlockId],
  frames: [Frame],
  current: Frame,
) -> Bool {
  opaque
  links.is_valid()
    and are_depths(links, depths, open)
    and current.holds(links, depths, open, open.size)
    and frames_hold(links, depths, open, frames, depth_of(depths, current.id) - 1)
}

// Whether the depths have only grown, and the open blocks before `end` are as they were.
spec fn is_later(
  before: [u32],
  open_before: [BlockId],
  depths: [u32],
  open: [BlockId],
  end: Int,
) -> Bool {
  depths.size == before.size
    and end <= min(open.size, open_before.size)
    and (every id, depth in before { depth <= depths[id] })
    and every k in 0..end {
      open[k] == open_before[k] and depth_of(depths, open[k]) == depth_of(before, open[k])
    }
}

proof fn frames_still_hold(
  links: Links,
  before: [u32],
  open_before: [BlockId],
  depths: [u32],
  open: [BlockId],
  frames: [Frame],
  end: Int,
) {
  require frames_hold(links, before, open_before, frames, end),
    is_later(before, open_before, depths, open, end)
  claim frames_hold(links, depths, open, frames, end)
  decreases frames.size

  unfold frames_hold(links, before, open_before, frames, end)
  if frames.last() is some(last) {
    frames_still_hold(
      links,
      before,
      open_before,
      depths,
      open,
      frames[..frames.size - 1],
      depth_of(depths, last.id) - 1,
    )
  }
}

// Every open block leads to the target of the current one's next pointer.
proof fn open_blocks_lead_to_next(
  links: Links,
  depths: [u32],
  open: [BlockId],
  current: Frame,
  target: BlockId,
) {
  require links.is_valid(), current.holds(links, depths, open, open.size)
  require current.id < links.block_count(), current.next < links.bounds[current.id + 1]
  require target == links.pointers[current.next].target()
  claim every id in open { links.net().leads_to(:any_pointer, id, target) }
  claim links.net().leads_to(:any_pointer, current.id, target)

  prove every id in open { links.net().leads_to(:any_pointer, id, target) } by {
    links.net().one_step_further(:any_pointer, id, current.id, target)
  }
}

proof fn pointer_is_tried(
  links: Links,
  depths: [u32],
  open: [BlockId],
  frames: [Frame],
  current: Frame,
  target: BlockId,
) {
  require is_searching(links, depths, open, frames, current), links.is_valid()
  require current.id < links.block_count(), current.next < links.bounds[current.id + 1]
  require target == links.pointers[current.next].target(),
    target < depths.size,
    depths[target] != unvisited

  spec after = Frame {
    id: current.id,
    lowest: min(current.lowest, depths[target]),
    next: current.next + 1,
  }

  claim is_searching(links, depths, open, frames, after)

  open_blocks_lead_to_next(links, depths, open, current, target)
}

proof fn search_goes_on(
  links: Links,
  before: [u32],
  open_before: [BlockId],
  frames: [Frame],
  current: Frame,
  target: BlockId,
) {
  require is_searching(links, before, open_before, frames, current), links.is_valid()
  require current.id < links.block_count(), current.next < links.bounds[current.id + 1]
  require target == links.pointers[current.next].target(), target < links.block_count()
  require target < before.size, before[target] == unvisited, open_before.size + 1 < 1 << 31

  spec open = open_before + [target]
  spec depths = before.with_item_at(target, u32(open.size))
  spec parent = Frame { ..current, next: current.next + 1 }
  spec child = Frame { id: target, lowest: u32(open.size), next: links.bounds[target] }
  claim is_searching(links, depths, open, frames + [parent], child)
  claim every id in open_before { links.net().leads_to(:any_pointer, id, target) }

  open_blocks_lead_to_next(links, before, open_before, current, target)
  links.net().leads_to_itself(:any_pointer, target)
  frames_still_hold(
    links,
    before,
    open_before,
    depths,
    open,
    frames,
    depth_of(before, current.id) - 1,
  )
}

proof fn cycle_is_closed(
  links: Links,
  before: [u32],
  open_before: [BlockId],
  depths: [u32],
  frames: [Frame],
  current: Frame,
) {
  require is_searching(links, before, open_before, frames, current), frames.size > 0
  require current.lowest == depth_of(before, current.id), 1 <= current.lowest <= open_before.size

  spec open = open_before[..current.lowest - 1]

  require is_finished_above(before, depths, open.size), are_depths(links, depths, open)

  spec parent = frames[frames.size - 1]
  claim is_searching(links, depths, open, frames[..frames.size - 1], parent)
  claim parent.lowest <= current.lowest

  frames_still_hold(links, before, open_before, depths, open, frames, open.size)
}

// The block leads back to an earlier open one, and so to its parent, which takes over its blocks.
proof fn cycle_stays_open(
  links: Links,
  depths: [u32],
  open: [BlockId],
  frames: [Frame],
  current: Frame,
) {
  require is_searching(links, depths, open, frames, current), frames.size > 0
  require current.id < links.block_count(), current.next >= links.bounds[current.id + 1]
  require current.lowest != depth_of(depths, current.id)

  spec parent = frames[frames.size - 1]
  spec after = Frame { ..parent, lowest: min(current.lowest, parent.lowest) }
  claim is_searching(links, depths, open, frames[..frames.size - 1], after)

  (net, end) = (links.net(), depth_of(depths, current.id) - 1)
  net.chains_join(:any_pointer, current.id, open[current.lowest - 1], parent.id)
}

// The candidates.

// Whether it's the first block's whole cycle, and no lower block leads to that one.
spec fn is_candidate(net: Net, top: [BlockId]) -> Bool {
  opaque
  head = top.first() else return false
  are_distinct(top)
    and (every id in top {
      id < net.size()
        and net.leads_to(:any_pointer, head, id)
        and net.leads_to(:any_pointer, id, head)
    })
    and every id in 0..net.size() {
      if net.leads_to(:any_pointer, id, head) {
        head <= id and (is_listed(top, id) or not net.leads_to(:any_pointer, head, id))
      }
    }
}

spec fn Leaks.head(self, n: Int) -> Int {
  extent = @extents.get(n) else return -1
  if extent.start < @members.size { Int(@members[extent.start]) } else { -1 }
}

// Whether they're in order of their heads, which are below `limit`.
spec fn Leaks.are_candidates(self, net: Net, limit: Int) -> Bool {
  every n, extent in @extents {
    extent.start < extent.end <= @members.size
      and is_candidate(net, @members[extent.start..extent.end])
      and @head(n) < limit
      and every earlier in 0..n { @head(earlier) < @head(n) }
  }
}

spec fn Leaks.lead_to(self, net: Net, id: Int) -> Bool {
  any n in 0..@extents.size { net.leads_to(:any_pointer, @head(n), id) }
}

// A chain can't leave the blocks of at least some depth, if they're all explored.
proof fn chains_stay_as_deep(links: Links, depths: [u32], low: Int, from: Int, to: Int) {
  require every id in 0..links.block_count() {
    if depth_of(depths, id) >= low { is_explored(links, depths, id, low) }
  }

  require depth_of(depths, from) >= low, links.net().leads_to(:any_pointer, from, to)
  claim depth_of(depths, to) >= low

  links.net().along_chains(:any_pointer, from, to, id => depth_of(depths, id) >= low)
}

proof fn open_blocks_are_a_candidate(links: Links, before: [u32], depths: [u32], open: [BlockId]) {
  require are_depths(links, before, []), are_depths(links, depths, open), open.size > 0

  spec first = open[0]
  spec net = links.net()

  require before[first] == unvisited, every id in 0..first { before[id] != unvisited }
  require is_visit_from(net, first, before, depths)
  require every id in open {
    is_explored(links, depths, id, 1) and net.leads_to(:any_pointer, id, first)
  }

  claim is_candidate(net, open)

  prove every id in 0..net.size() {
    if net.leads_to(:any_pointer, id, first) { before[id] == unvisited and depths[id] != finished }
  } by {
    if before[id] == finished { chains_stay_as_deep(links, before, finished, id, first) }
    if depths[id] == finished { chains_stay_as_deep(links, depths, finished, id, first) }
  }

  prove every id in 0..net.size() {
    if net.leads_to(:any_pointer, first, id) { depths[id] != unvisited }
  } by {
    chains_stay_as_deep(links, depths, 1, first, id)
  }
}

// The sweep.

spec fn is_marked(is_taken: [Bool], id: Int) -> Bool { 0 <= id < is_taken.size and is_taken[id] }

spec fn lists_the_taken(members: [BlockId], is_taken: [Bool]) -> Bool {
  are_distinct(members)
    and (every id in members { is_marked(is_taken, id) })
    and every id in 0..is_taken.size {
      if is_taken[id] { is_listed(members, id) }
    }
}

// Whether all that the taken blocks point at is taken, apart from what the waiting ones do.
spec fn is_closed_but_for(net: Net, is_taken: [Bool], waiting: [BlockId]) -> Bool {
  is_taken.size == net.size() and every id in 0..net.size() {
    if is_taken[id] and not is_listed(waiting, id) {
      every pointer in net.held[id] { is_marked(is_taken, pointer.target()) }
    }
  }
}

spec fn is_closed(net: Net, is_taken: [Bool]) -> Bool { is_closed_but_for(net, is_taken, []) }

proof fn one_less_to_follow(net: Net, is_taken: [Bool], members: [BlockId], done: Int, count: Int) {
  require 0 <= done < count <= members.size, is_closed_but_for(net, is_taken, members[done..count])
  require members[done] < net.size(),
    every pointer in net.held[members[done]] { is_marked(is_taken, pointer.target()) }
  claim is_closed_but_for(net, is_taken, members[done + 1..count])
}

proof fn chains_stay_taken(net: Net, is_taken: [Bool], from: Int, to: Int) {
  require is_closed(net, is_taken), is_marked(is_taken, from), net.leads_to(:any_pointer, from, to)
  claim is_marked(is_taken, to)

  net.along_chains(:any_pointer, from, to, id => is_marked(is_taken, id))
}

// Whatever leads to its head has a candidate that leads there too. A lower one can't, and a higher
// one would have taken the head by now. So it's this one, and that block is on its cycle.
proof fn untaken_candidate_is_a_top(net: Net, candidates: Leaks, is_taken: [Bool], n: Int) {
  require candidates.are_candidates(net, net.size()), 0 <= n < candidates.extents.size
  require every id in 0..net.size() { candidates.lead_to(net, id) }
  require is_closed(net, is_taken), not is_marked(is_taken, candidates.head(n))
  require every k in n + 1..candidates.extents.size { is_marked(is_taken, candidates.head(k)) }

  spec top = candidates.members[candidates.extents[n].start..candidates.extents[n].end]
  claim is_leak(net, top, top.size) and are_distinct(top)
  claim every id in top {
    not is_marked(is_taken, id) and net.leads_to(:any_pointer, top[0], id)
  }

  head = candidates.head(n)
  prove every id in top { not is_marked(is_taken, id) } by {
    if is_marked(is_taken, id) { chains_stay_taken(net, is_taken, id, head) }
  }

  prove every id in 0..net.size() {
    every k in 0..candidates.extents.size {
      if net.leads_to(:any_pointer, id, head)
          and net.leads_to(:any_pointer, candidates.head(k), id) {
        k == n
      }
    }
  } by {
    net.chains_join(:any_pointer, candidates.head(k), id, head)
  }
}

proof fn candidates_lead_to_all(net: Net, candidates: Leaks, is_taken: [Bool]) {
  require is_closed(net, is_taken), every id in 0..net.size() { candidates.lead_to(net, id) }
  require every n in 0..candidates.extents.size { is_marked(is_taken, candidates.head(n)) }
  claim every id in 0..net.size() { is_taken[id] }

  prove every id in 0..net.size() {
    every n in 0..candidates.extents.size {
      if net.leads_to(:any_pointer, candidates.head(n), id) { is_taken[id] }
    }
  } by {
    chains_stay_taken(net, is_taken, candidates.head(n), id)
  }
}

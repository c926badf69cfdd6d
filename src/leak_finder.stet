// Finds the leaks in a graph of lost blocks, on one core.
//
// A leak's top is a lost block, or a cycle of them, that no other lost block points at. The leak is
// named by its head, which is the top's block with the lowest address. Its other blocks hang
// beneath.
part proofs/leak_finder

import ./graph { Links }
import ./net { Net }
import ./pointer { BlockId, are_distinct, is_listed }

// Where one leak is in a list of members: the head is at `start`, the rest of the top is before
// `top_end`, and what's beneath is before `end`.
pub data Extent { start: u32, top_end: u32, end: u32 }

pub data Leaks { members: List<BlockId>, extents: List<Extent> }

// Whether the first block leads to all the others, and hangs beneath nothing. The top is just what
// leads to it, and so is on a cycle with it.
pub spec fn is_leak(net: Net, blocks: [BlockId], top_size: Int) -> Bool {
  opaque
  if not 0 < top_size <= blocks.size { return false }
  (head, top) = (blocks[0], blocks[..top_size])
  (every id in blocks { net.leads_to(:any_pointer, head, id) })
    and (every id in top { net.leads_to(:any_pointer, id, head) and head <= id })
    and every id in 0..net.size() {
      if net.leads_to(:any_pointer, id, head) { is_listed(top, id) }
    }
}

// How many members the first `count` extents take up.
pub spec fn end_of(extents: [Extent], count: Int) -> Int {
  if 0 < count <= extents.size { extents[count - 1].end } else { 0 }
}

// Whether each of the members is in just one extent.
pub spec fn divide_up(extents: [Extent], member_count: Int) -> Bool {
  end_of(extents, extents.size) == member_count and every n, extent in extents {
    extent.start == end_of(extents, n)
      and extent.start < extent.top_end <= extent.end <= member_count
  }
}

pub spec fn are_leaks(net: Net, members: [BlockId], extents: [Extent]) -> Bool {
  divide_up(extents, members.size) and are_distinct(members) and every extent in extents {
    is_leak(net, members[extent.start..extent.end], extent.top_end - extent.start)
  }
}

// Going backward, a candidate that hangs beneath another has been taken before its turn comes. So
// a block that several leaks lead to goes to the one at the highest address.
pub fn find(links: Links) -> Leaks {
  proved require links.is_valid()
  claim are_leaks(links.net(), result.members, result.extents)
  claim every id in result.members { id < links.block_count() }
  claim every id in 0..links.block_count() { is_listed(result.members, id) }

  candidates = find_candidates(links)

  // Every target is stored and only some are kept, which takes one spare place.
  var members = List.filled(links.block_count() + 1, BlockId(0)), count: Size = 0
  var is_taken = List.filled(links.block_count(), false), extents = List<Extent>()
  for n, candidate in reverse candidates.extents {
    invariant is_closed(links.net(), is_taken) and are_leaks(links.net(), members[..count], extents)
    invariant every k in n..candidates.extents.size { is_marked(is_taken, candidates.head(k)) }

    top = candidates.members[candidate.start..candidate.end]
    if is_taken[top[0]] { continue }
    proof untaken_candidate_is_a_top(links.net(), candidates, is_taken, n)
    start = count
    count = take_leak(links, top, edit members, start, edit is_taken)
    extent = Extent { start: u32(start), top_end: u32(start + top.size), end: u32(count) }
    extents.push(extent)
  }

  proof candidates_lead_to_all(links.net(), candidates, is_taken)
  members.truncate(count)
  Leaks { members, extents }
}

// Lists the top from `start` on, and then all that it leads to and isn't taken. Returns their end.
inline fn take_leak(
  links: Links,
  top: [BlockId],
  edit members: [BlockId],
  start: Size,
  edit is_taken: [Bool],
) -> Size {
  spec net = links.net()
  proved require start <= members.size, lists_the_taken(members[..start], is_taken)
  proved require is_closed(net, is_taken), top.size > 0, are_distinct(top)
  proved require every id in top {
    not is_marked(is_taken, id) and net.leads_to(:any_pointer, top[0], id)
  }

  claim start + top.size <= result <= members.size and lists_the_taken(members[..result], is_taken)
  claim is_closed(net, is_taken) and members[..start + top.size] == (old members)[..start] + top
  claim every at in start..result { net.leads_to(:any_pointer, top[0], members[at]) }
  claim every id, was_taken in old is_taken {
    if was_taken { is_taken[id] }
  }

  var count = start
  for n, id in top {
    invariant members[..count] == (old members)[..start] + top[..n]

    count = add_member(id, edit members, count, edit is_taken)
  }

  var done = start
  while done < count {
    // All that the taken blocks point at is taken, apart from what the members from `done` on do.
    invariant done <= count <= members.size
      and is_closed_but_for(net, is_taken, members[done..count])
    invariant every at in start..count { net.leads_to(:any_pointer, top[0], members[at]) }

    from = members[done]
    pointers = links.pointers_in(from)
    for k, pointer in pointers {
      invariant done < count and start + top.size <= count <= members.size and members[done] == from
      invariant every j in 0..k { is_marked(is_taken, pointers[j].target()) }

      proof net.one_step_further(:any_pointer, top[0], from, pointer.target())
      count = add_member(pointer.target(), edit members, count, edit is_taken)
    }

    proof one_less_to_follow(net, is_taken, members, done, count)
    done += 1
  }

  count
}

// Takes the block unless it's taken already, with no branch. Returns the new count of members.
inline fn add_member(
  id: BlockId,
  edit members: [BlockId],
  count: Size,
  edit is_taken: [Bool],
) -> Size {
  proved require count <= members.size, lists_the_taken(members[..count], is_taken)
  claim id < is_taken.size
    and result == count + Int(not (old is_taken)[id])
    and count < members.size
  claim members == (old members).with_item_at(count, id)
    and is_taken == (old is_taken).with_item_at(id, true)
  claim lists_the_taken(members[..result], is_taken)

  members[count] = id
  count + Int(not replace(edit is_taken[id], true))
}

// A block that the search has gone on from, the next of its pointers, and its `lowest` so far.
type Frame { id: BlockId, lowest: u32, next: Size }

const unvisited: u32 = 0
const finished = u32.max_value()

// Returns each block that no lower block leads to, followed by the rest of its cycle. Every top is
// such a candidate. So is one that only hangs beneath later ones.
//
// This is Tarjan's search for strongly connected components, of which it keeps those where a search
// starts. It doesn't recurse, since a chain may be millions long.
fn find_candidates(links: Links) -> Leaks {
  proved require links.is_valid()
  claim result.are_candidates(links.net(), links.block_count())
  claim every id in 0..links.block_count() { result.lead_to(links.net(), id) }

  // `open` has the visited blocks whose cycle isn't complete. A block's depth counts from 1 there.
  var depths = List.filled(links.block_count(), unvisited)
  var open = List<BlockId>(), frames = List<Frame>()
  var candidates = Leaks { members: [], extents: [] }
  for first in 0..links.block_count() {
    invariant candidates.are_candidates(links.net(), first)
    invariant every id, depth in depths {
      if depth == unvisited { id >= first } else { candidates.lead_to(links.net(), id) }
    }

    if depths[first] != unvisited { continue }
    spec depths_before = depths
    search_from(links, BlockId(first), edit depths, edit open, edit frames)
    proof open_blocks_are_a_candidate(links, depths_before, depths, open)

    start = u32(candidates.members.size)
    candidates.members.extend(open)
    end = u32(candidates.members.size)
    candidates.extents.push(Extent { start, top_end: end, end })
    close(links, edit open, 0, edit depths)
  }

  candidates
}

// Visits all that `first` leads to, and leaves open just the blocks that lead back to it.
inline fn search_from(
  links: Links,
  first: BlockId,
  edit depths: [u32],
  edit open: List<BlockId>,
  edit frames: List<Frame>,
) {
  proved require links.is_valid(),
    open.is_empty(),
    frames.is_empty(),
    are_depths(links, depths, open)
  proved require first < depths.size, depths[first] == unvisited
  claim frames.is_empty() and are_depths(links, depths, open) and open.size > 0 and open[0] == first
  claim is_visit_from(links.net(), first, old depths, depths)
  claim every id in open {
    is_explored(links, depths, id, 1) and links.net().leads_to(:any_pointer, id, first)
  }

  open.push(first)
  depths[first] = 1

  // `lowest` is the least depth that the block is known to lead to.
  var id = first, lowest: u32 = 1, next = links.bounds[first]
  loop {
    invariant is_searching(links, depths, open, frames, Frame { id, lowest, next })
    invariant open.size > 0
      and open[0] == first
      and is_visit_from(links.net(), first, old depths, depths)

    spec current = Frame { id, lowest, next }
    spec depths_before = depths
    spec open_before = open
    spec frames_before = frames
    if next < links.bounds[id + 1] {
      target = links.pointers[next].target()
      next += 1
      if depths[target] != unvisited {
        lowest = min(lowest, depths[target])
        proof pointer_is_tried(links, depths, open, frames, current, target)
        continue
      }

      frames.push(Frame { id, lowest, next })
      open.push(target)
      depth = BlockId(open.size)
      depths[target] = depth
      proof search_goes_on(links, depths_before, open_before, frames_before, current, target)
      (id, lowest, next) = (target, depth, links.bounds[target])
      continue
    }

    frame = frames.pop() else break
    if lowest == depths[id] {
      close(links, edit open, lowest - 1, edit depths)
      proof cycle_is_closed(links, depths_before, open_before, depths, frames_before, current)
    } else {
      proof cycle_stays_open(links, depths, open, frames_before, current)
    }

    (id, lowest, next) = (frame.id, min(lowest, frame.lowest), frame.next)
  }
}

// Finishes the cycle of the open blocks from `start` on.
inline fn close(links: Links, edit open: List<BlockId>, start: Size, edit depths: [u32]) {
  proved require are_depths(links, depths, open), start <= open.size
  proved require every k in start..open.size { is_explored(links, depths, open[k], start + 1) }
  claim open == (old open)[..start] and are_depths(links, depths, open)
  claim is_finished_above(old depths, depths, start)

  for at in start..open.size {
    invariant every id, depth in old depths {
      depths[id] == if start < depth <= at { finished } else { depth }
    }

    depths[open[at]] = finished
  }

  open.truncate(start)
}

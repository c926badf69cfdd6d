// Finds the leaks in a graph of lost blocks, on one core.
//
// A leak's top is a lost block, or a cycle of them, that no other lost block points at. The leak is
// named by its head, which is the top's block with the lowest address. Its other blocks hang
// beneath.
import ./graph { Links }
import ./pointer { BlockId }

// Positions among some members: the head is at `start`, the rest of the top is before `top_end`,
// and what's beneath is before `end`.
pub data Extent { start: u32, top_end: u32, end: u32 }

pub data Leaks { members: List<BlockId>, extents: List<Extent> }

// Going backward, a candidate that hangs beneath another has been taken before its turn comes. So
// a block that several leaks lead to goes to the one at the highest address.
pub fn find(links: Links) -> Leaks {
  candidates = find_candidates(links)

  // Every target is stored and only some are kept, which takes one spare place.
  var members = List.filled(links.block_count() + 1, BlockId(0)), count: Size = 0
  var is_taken = List.filled(links.block_count(), false), extents = List<Extent>()
  for candidate in reverse candidates.extents {
    top = candidates.members[candidate.start..candidate.end]
    if is_taken[top[0]] { continue }
    start = count
    for id in top {
      is_taken[id] = true
      members[count] = id
      count += 1
    }

    var done = start
    while done < count {
      for pointer in links.pointers_in(members[done]) {
        members[count] = pointer.target()
        count += Int(not replace(edit is_taken[pointer.target()], true))
      }

      done += 1
    }

    extents.push(Extent { start: u32(start), top_end: u32(start + top.size), end: u32(count) })
  }

  members.truncate(count)
  Leaks { members, extents }
}

// A block that the search has gone on from, the next of its pointers, and its `lowest` so far.
type Frame { id: BlockId, lowest: u32, next: Size }

const unvisited: u32 = 0
const finished = u32.max_value()

// Returns each block that no lower block leads to, followed by the rest of its cycle. Every top is
// such a candidate. So is one that only hangs beneath later ones.
//
// This is Tarjan's search for strongly connected components, of which it keeps those where a search
// starts. It doesn't recurse, since a chain may be millions long.
fn find_candidates(links: Links) -> Leaks {
  // `open` has the visited blocks whose cycle isn't complete. A block's depth counts from 1 there.
  var depths = List.filled(links.block_count(), unvisited)
  var open = List<BlockId>(), frames = List<Frame>()
  var candidates = Leaks { members: [], extents: [] }
  for first in 0..links.block_count() {
    if depths[first] != unvisited { continue }
    open.push(BlockId(first))
    depths[first] = 1

    // `lowest` is the least depth that the block is known to lead to.
    var id = BlockId(first), lowest: u32 = 1, next = links.bounds[first]
    loop {
      if next < links.bounds[id + 1] {
        target = links.pointers[next].target()
        next += 1
        if depths[target] != unvisited {
          lowest = min(lowest, depths[target])
          continue
        }

        frames.push(Frame { id, lowest, next })
        open.push(target)
        depths[target] = u32(open.size)
        (id, lowest, next) = (target, u32(open.size), links.bounds[target])
        continue
      }

      frame = frames.pop() else break
      if lowest == depths[id] { close(edit open, lowest - 1, edit depths) }
      (id, lowest, next) = (frame.id, min(lowest, frame.lowest), frame.next)
    }

    start = u32(candidates.members.size)
    candidates.members.extend(open)
    end = u32(candidates.members.size)
    candidates.extents.push(Extent { start, top_end: end, end })
    close(edit open, 0, edit depths)
  }

  candidates
}

// Finishes the cycle of the open blocks from `start` on.
inline fn close(edit open: List<BlockId>, start: Size, edit depths: [u32]) {
  for id in open[start..] { depths[id] = finished }
  open.truncate(start)
}

// The plain version of src/leaks.stet, which groups the lost blocks into leaks. The program never
// runs it. It's only here for tests to compare the fast code with, so keep the two separate.
//
// src/leak_finder.stet says what a leak's top and its head are.
part proofs/leaks

import ./classes { keeps_what_it_points_at }
import ./graph { Graph }
import /src/pointer { BlockId }
import /src/results { Class, Grouping }

// Whether both blocks are on one cycle, or are the same block.
spec fn on_one_cycle(graph: Graph, a: Int, b: Int) -> Bool {
  graph.leads_to(:any_pointer, a, b) and graph.leads_to(:any_pointer, b, a)
}

// Whether the lost blocks, and no others, each have a head, which is its own head and leads to
// them.
pub spec fn heads_lead_to_all(graph: Graph, classes: [Class], heads: [BlockId?]) -> Bool {
  heads.size == classes.size and every id in 0..heads.size {
    match heads[id] {
      some(head) => classes[id] == :lost
        and head < heads.size
        and heads[head] == head
        and graph.leads_to(:any_pointer, head, id)
      none => classes[id] != :lost
    }
  }
}

// Whether a head hangs beneath nothing: all that leads to it is on its cycle, and in its leak.
pub spec fn heads_hang_beneath_nothing(graph: Graph, heads: [BlockId?]) -> Bool {
  every head in 0..heads.size {
    every id in 0..heads.size {
      if heads[head] is some(own) and own == head and graph.leads_to(:any_pointer, id, head) {
        heads[id] == own and graph.leads_to(:any_pointer, head, id)
      }
    }
  }
}

pub fn group(graph: Graph, classes: [Class]) -> Grouping {
  require classes.size == graph.block_count
  proved require keeps_what_it_points_at(graph, classes)
  claim heads_lead_to_all(graph, classes, result.heads)
  claim heads_hang_beneath_nothing(graph, result.heads)

  heads = find_heads(graph, classes)
  Grouping { is_top: find_tops(graph, classes, heads), heads }
}

// A lost cycle that no other lost block points at is one leak: its blocks all have the same head,
// which is on the cycle.
pub proof fn a_cycle_is_one_leak(
  graph: Graph,
  classes: [Class],
  heads: [BlockId?],
  block: BlockId,
  other: BlockId,
) {
  require heads_lead_to_all(graph, classes, heads), heads_hang_beneath_nothing(graph, heads)
  require block < classes.size,
    other < classes.size,
    classes[block] == :lost,
    on_one_cycle(graph, block, other)
  require every id in 0..classes.size {
    if classes[id] == :lost and graph.leads_to(:any_pointer, id, block) {
      on_one_cycle(graph, id, block)
    }
  }

  claim heads[block] is some(head) and heads[other] == head and on_one_cycle(graph, head, block)

  if heads[block] is some(head) { graph.chains_join(:any_pointer, other, block, head) }
}

// Marks the blocks that aren't lost, so that a search stays among the lost ones.
fn fresh_marks(classes: [Class]) -> List<Bool> { classes.map(class => class != :lost) }

// Says of each block whether it's lost, and no lost block at a lower address leads to it. Every
// head is such a candidate. So is a block that only hangs beneath later ones.
fn find_candidates(graph: Graph, classes: [Class]) -> List<Bool> {
  require classes.size == graph.block_count
  proved require keeps_what_it_points_at(graph, classes)
  claim result.size == classes.size
  claim are_candidates(graph, classes, result)

  var seen = fresh_marks(classes), found = List<BlockId>()
  var is_candidate = List.filled(classes.size, false)
  for id in 0..classes.size {
    invariant every each in 0..classes.size {
      if each < id or classes[each] != :lost { seen[each] }
    }

    invariant every each in 0..classes.size {
      if is_candidate[each] {
        each < id and classes[each] == :lost and is_first(graph, each)
      }
    }

    invariant every each in 0..classes.size {
      if seen[each] and classes[each] == :lost { has_candidate(graph, is_candidate, each) }
    }

    if seen[id] { continue }
    prove every lower in 0..id {
      if graph.leads_to(:any_pointer, lower, id) { seen[id] }
    } by {
      graph.chains_stay_inside(:any_pointer, seen, lower, id)
    }

    graph.spread(BlockId(id), :any_pointer, edit seen, edit found)
    is_candidate[id] = true
  }

  is_candidate
}

// Going backward, a candidate that hangs beneath another has been marked before its turn comes.
fn find_heads(graph: Graph, classes: [Class]) -> List<BlockId?> {
  require classes.size == graph.block_count
  proved require keeps_what_it_points_at(graph, classes)
  claim heads_lead_to_all(graph, classes, result)
  claim heads_hang_beneath_nothing(graph, result)

  is_candidate = find_candidates(graph, classes)
  var seen = fresh_marks(classes), found = List<BlockId>()
  var heads = List<BlockId?>.filled(classes.size, none)
  for head in reverse 0..classes.size {
    // Every candidate at a higher address is marked, and so is all that it leads to.
    invariant graph.is_closed(:any_pointer, seen) and every id in head..classes.size {
      if is_candidate[id] { seen[id] }
    }

    invariant is_grouped_so_far(graph, classes, seen, heads)

    if seen[head] or not is_candidate[head] { continue }
    spec seen_before = seen
    spec heads_before = heads
    prove every id in 0..classes.size {
      if graph.leads_to(:any_pointer, id, head) {
        not seen[id] and graph.leads_to(:any_pointer, head, id)
      }
    } by {
      unseen_candidate_is_a_head(graph, classes, is_candidate, seen, head, id)
    }

    graph.spread(BlockId(head), :any_pointer, edit seen, edit found)
    prove every id in 0..classes.size {
      if graph.leads_to(:any_pointer, head, id) { seen[id] }
    } by {
      graph.chains_stay_inside(:any_pointer, seen, head, id)
    }

    set_head(edit heads, found, BlockId(head))
    prove every id in 0..classes.size {
      heads[id]
        == if seen[id] and not seen_before[id] { some(BlockId(head)) } else { heads_before[id] }
    }
  }

  prove every id in 0..classes.size { seen[id] } by {
    candidates_lead_to_all(graph, classes, is_candidate, seen, id)
  }

  heads
}

fn set_head(edit heads: [BlockId?], members: [BlockId], head: BlockId) {
  claim every id in 0..heads.size {
    heads[id] == if any member in members { member == id } { some(head) } else { (old heads)[id] }
  }

  for member in members { heads[member] = head }
}

// Nothing outside a top leads into it, so it's just the blocks that lead to its head.
fn find_tops(graph: Graph, classes: [Class], heads: [BlockId?]) -> List<Bool> {
  backward = graph.reversed_among(classes.map(class => class == :lost))
  var is_top = List.filled(graph.block_count, false), found = List<BlockId>()
  for id, head in heads {
    if head == BlockId(id) {
      backward.spread(BlockId(id), :any_pointer, edit is_top, edit found)
    }
  }

  is_top
}

// Groups the lost blocks into leaks.
//
// A leak's top is a lost block, or a cycle of them, that no other lost block points at. The leak is
// named by its head, which is the top's block with the lowest address. Its other blocks hang
// beneath.
import ./classes { Class }
import ./graph { Graph }
import ./pointer { BlockId }

// For each block, the head of its leak if it's lost, and whether it's in that leak's top.
pub data Grouping { heads: List<BlockId?>, is_top: List<Bool> }

pub fn group(graph: Graph, classes: [Class]) -> Grouping {
  is_lost = classes.map(class => class == :lost)
  heads = find_heads(graph, is_lost)
  Grouping { is_top: find_tops(graph, is_lost, heads), heads }
}

// Marks the blocks that aren't lost, so that a search stays among the lost ones.
fn fresh_marks(is_lost: [Bool]) -> List<Bool> { is_lost.map(lost => not lost) }

// Returns, in order of address, each lost block that no lost block at a lower address leads to.
// Every head is one of these. So is a block that only hangs beneath later ones.
fn find_candidates(graph: Graph, is_lost: [Bool]) -> List<BlockId> {
  var seen = fresh_marks(is_lost), found = List<BlockId>(), candidates = List<BlockId>()
  for id in 0..graph.block_count {
    if seen[id] { continue }
    graph.spread(BlockId(id), :any_pointer, edit seen, edit found)
    candidates.push(BlockId(id))
  }

  candidates
}

// Going backward, a candidate that hangs beneath another has been marked before its turn comes.
fn find_heads(graph: Graph, is_lost: [Bool]) -> List<BlockId?> {
  candidates = find_candidates(graph, is_lost)
  var seen = fresh_marks(is_lost), found = List<BlockId>()
  var heads = List<BlockId?>.filled(graph.block_count, none)
  for candidate in reverse candidates {
    if seen[candidate] { continue }
    graph.spread(candidate, :any_pointer, edit seen, edit found)
    for id in found { heads[id] = candidate }
  }

  heads
}

// Nothing outside a top leads into it, so it's just the blocks that lead to its head.
fn find_tops(graph: Graph, is_lost: [Bool], heads: [BlockId?]) -> List<Bool> {
  backward = graph.reversed_among(is_lost)
  var is_top = List.filled(graph.block_count, false), found = List<BlockId>()
  for id, head in heads {
    if head == BlockId(id) {
      backward.spread(BlockId(id), :any_pointer, edit is_top, edit found)
    }
  }

  is_top
}

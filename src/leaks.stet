// Groups the lost blocks into leaks.
import ./classes { Classes }
import ./graph { Graph }
import ./leak_finder { Leaks }
import ./plain/leaks as plain_leaks
import ./pointer { BlockId }

// Every lost block is in one leak of one pile.
pub data Grouping { piles: List<Leaks> }

pub fn group(take graph: Graph, classes: Classes) -> Grouping {
  require classes.block_count == graph.block_count
  tested claim result.by_block(classes.block_count)
    == plain_leaks.group(graph.plain(), classes.list())

  lost = classes.lost()
  ids = lost.members()
  among_lost = graph.among(ids, lost)
  var leaks = leak_finder.find(among_lost.links_of(List.filled_by(ids.size, n => BlockId(n))))
  for edit member in leaks.members { member = ids[member] }
  Grouping { piles: [leaks] }
}

// Returns each block's place among the leaks.
pub fn Grouping.by_block(self, block_count: Size) -> plain_leaks.Grouping {
  var heads = List<BlockId?>.filled(block_count, none), is_top = List.filled(block_count, false)
  for pile in @piles {
    for extent in pile.extents {
      for at in extent.start..extent.end {
        heads[pile.members[at]] = pile.members[extent.start]
        is_top[pile.members[at]] = at < extent.top_end
      }
    }
  }

  plain_leaks.Grouping { heads, is_top }
}

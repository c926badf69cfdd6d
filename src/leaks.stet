// Groups the lost blocks into leaks.
import parallel
import ./classes { Classes }
import ./graph { Graph }
import ./leak_finder { Leaks }
import ./piles
import ./plain/classes as plain_classes
import ./plain/leaks as plain_leaks
import ./pointer { BlockId }
import ./results { Grouping }

// How many blocks ahead their ids are fetched.
const lookahead = 32

// Every lost block is in one leak of one pile.
pub data AllLeaks { piles: List<Leaks> }

pub fn group(take graph: Graph, classes: Classes) -> AllLeaks {
  require classes.block_count == graph.block_count
  tested claim if classes.list() == plain_classes.classify(graph.plain()) {
    result.by_block(classes.block_count) == plain_leaks.group(graph.plain(), classes.list())
  }

  lost = classes.lost()
  ids = lost.members()
  among_lost = graph.into_graph_among(ids, lost)
  dealt = piles.deal(among_lost)
  AllLeaks {
    piles: parallel.filled_by(dealt.count, pile => {
      (ranks, links) = dealt.extract(among_lost, pile)
      pile_ids = gather(ids, ranks)
      var leaks = leak_finder.find(links)
      for edit member in leaks.members { member = pile_ids[member] }
      leaks
    }),
  }
}

fn gather(ids: [BlockId], ranks: [BlockId]) -> List<BlockId> {
  List.filled_by(ranks.size, n => {
    if ranks.get(n + lookahead) is some(ahead) { ids.prefetch(ahead) }
    ids[ranks[n]]
  })
}

pub fn AllLeaks.has_leaks(self) -> Bool { @piles.any(pile => not pile.extents.is_empty()) }

// Returns each block's place among the leaks.
pub fn AllLeaks.by_block(self, block_count: Size) -> Grouping {
  var heads = List<BlockId?>.filled(block_count, none), is_top = List.filled(block_count, false)
  for pile in @piles {
    for extent in pile.extents {
      for at in extent.start..extent.end {
        heads[pile.members[at]] = pile.members[extent.start]
        is_top[pile.members[at]] = at < extent.top_end
      }
    }
  }

  Grouping { heads, is_top }
}

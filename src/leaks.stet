// Groups the lost blocks into leaks.
part proofs/leaks

import parallel
import ./bit_set { RankedSet }
import ./classes { Classes }
import ./graph { Graph }
import ./leak_finder { Extent, Leaks, are_leaks, divide_up, end_of, is_leak }
import ./net { Net }
import ./piles { Piles }
import ./plain/classes as plain_classes
import ./plain/leaks as plain_leaks
import ./pointer { BlockId, are_distinct, are_increasing, is_listed }
import ./results { Grouping }

// How many blocks ahead their ids are fetched.
const lookahead = 32

pub data AllLeaks { piles: List<Leaks> }

// Whether one of the piles has the block.
pub spec fn is_member(piles: [Leaks], id: Int) -> Bool {
  any pile in piles { is_listed(pile.members, id) }
}

// Whether no block is in two leaks, or twice in one.
pub spec fn are_disjoint(piles: [Leaks]) -> Bool {
  every n, pile in piles {
    divide_up(pile.extents, pile.members.size)
      and are_distinct(pile.members)
      and every id in pile.members {
        every k in 0..n { not is_listed(piles[k].members, id) }
      }
  }
}

// Whether every lost block, and no other, is in exactly one leak.
pub spec fn AllLeaks.have_each_lost_block_once(self, classes: Classes) -> Bool {
  are_disjoint(@piles)
    and (every pile in @piles {
      every id in pile.members { id < classes.block_count }
    })
    and every id in 0..classes.block_count {
      is_member(@piles, id) == (classes.class_of(id) == :lost)
    }
}

pub spec fn AllLeaks.are_leaks_of(self, net: Net) -> Bool {
  every pile in @piles { are_leaks(net, pile.members, pile.extents) }
}

pub fn group(take graph: Graph, classes: Classes) -> AllLeaks {
  require classes.block_count == graph.block_count
  proved require classes.are_right_for(graph)
  claim result.have_each_lost_block_once(classes)
  claim result.are_leaks_of(graph.net())

  // This adds which leak gets a block that several lead to.
  tested claim if classes.list() == plain_classes.classify(graph.plain()) {
    result.by_block(classes.block_count) == plain_leaks.group(graph.plain(), classes.list())
  }

  whole: ProofOnly<Net> = proof_only(graph.net())
  lost = classes.lost()
  ids = lost.members()
  proof nothing_kept_points_at_the_lost(graph, classes, lost, ids)
  among_lost = graph.into_graph_among(ids, lost)
  dealt = piles.deal(among_lost)
  found =
    parallel.filled_by(dealt.count, pile => { leaks_in_pile(whole, among_lost, ids, dealt, pile) })

  proof piles_make_up_the_lost(whole, classes, among_lost, ids, dealt, found)
  AllLeaks { piles: found }
}

// `ids` has the whole graph's number for each block of `among_lost`.
fn leaks_in_pile(
  whole: ProofOnly<Net>,
  among_lost: Graph,
  ids: [BlockId],
  dealt: Piles,
  pile: Size,
) -> Leaks {
  require pile < dealt.count
  proved require among_lost.net().is_part_of(whole, ids), whole.keeps_out_of(ids)
  proved require dealt.block_count() == among_lost.block_count, among_lost.block_count == ids.size
  claim is_pile(whole, among_lost, ids, dealt, pile, result)

  (ranks, links) = dealt.extract(among_lost, pile)
  pile_ids = gather(ids, ranks)
  var leaks = leak_finder.find(links)
  spec found = leaks
  for edit member in leaks.members { member = pile_ids[member] }
  proof pile_is_searched(whole, among_lost, ids, dealt, pile, ranks, links.net(), found, leaks)
  leaks
}

fn gather(ids: [BlockId], ranks: [BlockId]) -> List<BlockId> {
  claim is_gathered(ids, ranks, result)

  List.filled_by(ranks.size, n => {
    if ranks.get(n + lookahead) is some(ahead) { ids.prefetch(ahead) }
    ids[ranks[n]]
  })
}

// A lost cycle that no other lost block points at is one leak: the leak that has one of its blocks
// has just the whole cycle as its top.
pub proof fn a_cycle_is_one_leak(
  graph: Graph,
  classes: Classes,
  all: AllLeaks,
  pile: Leaks,
  extent: Extent,
  block: BlockId,
) {
  spec net = graph.net()

  require all.have_each_lost_block_once(classes),
    all.are_leaks_of(net),
    classes.block_count == graph.block_count
  require all.piles.has(pile),
    pile.extents.has(extent),
    pile.members[extent.start..extent.end].has(block)
  require every id in 0..classes.block_count {
    if classes.class_of(id) == :lost and net.leads_to(:any_pointer, id, block) {
      net.leads_to(:any_pointer, block, id)
    }
  }

  claim every id in 0..classes.block_count {
    is_listed(pile.members[extent.start..extent.top_end], id)
      == (net.leads_to(:any_pointer, id, block) and net.leads_to(:any_pointer, block, id))
  }

  (blocks, top) =
    (pile.members[extent.start..extent.end], pile.members[extent.start..extent.top_end])
  head = pile.members[extent.start]
  unfold is_leak(net, blocks, top.size)
  prove every id in top {
    net.leads_to(:any_pointer, id, block) and net.leads_to(:any_pointer, block, id)
  } by {
    net.chains_join(:any_pointer, id, head, block)
  }
}

// This decides the exit code.
pub fn AllLeaks.has_leaks(self) -> Bool {
  claim if are_disjoint(@piles) {
    result == any pile in @piles { not pile.members.is_empty() }
  }

  @piles.any(pile => not pile.extents.is_empty())
}

// Whether each of a leak's blocks has that leak's head, and is in the top just if the leak says so.
pub spec fn has_leak(
  heads: [BlockId?],
  is_top: [Bool],
  members: [BlockId],
  extent: Extent,
) -> Bool {
  every at in extent.start..extent.end {
    at < members.size
      and heads.get(members[at]) == some(some(members[extent.start]))
      and is_top.get(members[at]) == some(at < extent.top_end)
  }
}

// Returns each block's place among the leaks.
pub fn AllLeaks.by_block(self, block_count: Size) -> Grouping {
  proved require are_disjoint(@piles)
  claim every pile in @piles {
    every extent in pile.extents { has_leak(result.heads, result.is_top, pile.members, extent) }
  }

  claim result.heads.size == block_count
    and every id, head in result.heads { is_member(@piles, id) or head is none }

  var heads = List<BlockId?>.filled(block_count, none), is_top = List.filled(block_count, false)
  for pile in @piles { place_pile(pile, edit heads, edit is_top) }

  Grouping { heads, is_top }
}

fn place_pile(pile: Leaks, edit heads: [BlockId?], edit is_top: [Bool]) {
  spec members = pile.members
  proved require divide_up(pile.extents, members.size),
    are_distinct(members),
    heads.size == is_top.size
  claim every extent in pile.extents { has_leak(heads, is_top, members, extent) }
  claim every id in 0..heads.size {
    is_listed(members, id) or (heads[id] == (old heads)[id] and is_top[id] == (old is_top)[id])
  }

  for n, extent in pile.extents {
    invariant every k in 0..n {
      pile.extents[k].end <= end_of(pile.extents, n)
        and has_leak(heads, is_top, members, pile.extents[k])
    }

    for at in extent.start..extent.end {
      invariant has_leak(heads, is_top, members, Extent { ..extent, end: at })

      heads[pile.members[at]] = pile.members[extent.start]
      is_top[pile.members[at]] = at < extent.top_end
    }
  }
}

// Why the leaks of a pile of lost blocks are leaks of the whole graph.
part of leaks

spec fn is_gathered(ids: [BlockId], ranks: [BlockId], gathered: [BlockId]) -> Bool {
  gathered.size == ranks.size
    and every n, rank in ranks { rank < ids.size and gathered[n] == ids[rank] }
}

proof fn nothing_kept_points_at_the_lost(
  graph: Graph,
  classes: Classes,
  lost: RankedSet,
  ids: [BlockId],
) {
  require classes.are_right_for(graph), classes.is_set_of(:lost, lost), lost.is_listed_by(ids)
  claim every id in ids { id < graph.block_count }
  claim every id in 0..graph.block_count { is_listed(ids, id) == (classes.class_of(id) == :lost) }
  claim graph.net().keeps_out_of(ids)

  graph.net().leads_to_itself(:any_pointer, graph.block_count)
  prove every node in 0..=graph.block_count {
    every pointer in graph.net().held[node] {
      if graph.reaches(:any_pointer, node) { graph.reaches(:any_pointer, pointer.target()) }
    }
  } by {
    graph.net().one_step_further(:any_pointer, graph.block_count, node, pointer.target())
  }
}

proof fn leak_is_one_of_whole(
  net: Net,
  whole: Net,
  ids: [BlockId],
  blocks: [BlockId],
  renamed: [BlockId],
  top_size: Int,
) {
  require net.is_part_of(whole, ids), whole.keeps_out_of(ids), is_gathered(ids, blocks, renamed)
  require is_leak(net, blocks, top_size)
  claim is_leak(whole, renamed, top_size)

  prove every n in 0..blocks.size { whole.leads_to(:any_pointer, renamed[0], renamed[n]) } by {
    net.chain_is_in_whole(whole, ids, blocks[0], blocks[n])
  }

  prove every id in 0..whole.size() {
    if whole.leads_to(:any_pointer, id, renamed[0]) { is_listed(renamed[..top_size], id) }
  } by {
    net.chain_is_in_part(whole, ids, id, blocks[0])
  }
}

proof fn leaks_are_those_of_whole(
  net: Net,
  whole: Net,
  ids: [BlockId],
  members: [BlockId],
  renamed: [BlockId],
  extents: [Extent],
) {
  require net.is_part_of(whole, ids), whole.keeps_out_of(ids), is_gathered(ids, members, renamed)
  require are_leaks(net, members, extents)
  claim are_leaks(whole, renamed, extents)

  prove every extent in extents {
    is_leak(whole, renamed[extent.start..extent.end], extent.top_end - extent.start)
  } by {
    (start, end) = (extent.start, extent.end)
    leak_is_one_of_whole(
      net,
      whole,
      ids,
      members[start..end],
      renamed[start..end],
      extent.top_end - start,
    )
  }
}

// Whether the leaks have just a pile's blocks. They're only known to be the whole graph's leaks
// once every pile has been checked, since another might point into this one.
spec fn is_pile(
  whole: Net,
  among_lost: Graph,
  ids: [BlockId],
  dealt: Piles,
  pile: Int,
  leaks: Leaks,
) -> Bool {
  opaque
  dealt.is_sealed(among_lost, pile)
    and (every member in leaks.members {
      any rank, id in ids { id == member and dealt.pile_of(rank) == pile }
    })
    and (every rank, id in ids {
      if dealt.pile_of(rank) == pile { is_listed(leaks.members, id) }
    })
    and if every each in 0..dealt.count { dealt.is_sealed(among_lost, each) } {
      are_leaks(whole, leaks.members, leaks.extents)
    }
}

proof fn pile_is_searched(
  whole: Net,
  among_lost: Graph,
  ids: [BlockId],
  dealt: Piles,
  pile: Int,
  ranks: [BlockId],
  net: Net,
  found: Leaks,
  leaks: Leaks,
) {
  spec among = among_lost.net()

  require among.is_part_of(whole, ids), whole.keeps_out_of(ids), net.is_part_of(among, ranks)
  require dealt.block_count() == among_lost.block_count, among_lost.block_count == ids.size
  require dealt.is_listed_by(pile, ranks, ids.size), dealt.is_sealed(among_lost, pile)
  require are_leaks(net, found.members, found.extents),
    every n in 0..ranks.size { is_listed(found.members, n) }
  require leaks.extents == found.extents, leaks.members.size == found.members.size
  require every n, member in found.members {
    member < ranks.size and leaks.members[n] == ids[ranks[member]]
  }

  claim is_pile(whole, among_lost, ids, dealt, pile, leaks)

  if every each in 0..dealt.count { dealt.is_sealed(among_lost, each) } {
    prove every node in 0..ids.size {
      every pointer in among.held[node] { dealt.pile_of(pointer.target()) == dealt.pile_of(node) }
    } by {
      prove dealt.is_sealed(among_lost, dealt.pile_of(node))
    }

    as_ranks = found.members.map(member => ranks.get(member) else 0)
    leaks_are_those_of_whole(net, among, ranks, found.members, as_ranks, found.extents)
    leaks_are_those_of_whole(among, whole, ids, as_ranks, leaks.members, found.extents)
  }

  prove every n, rank in ranks { is_listed(leaks.members, ids[rank]) } by {
    prove is_listed(found.members, n)
  }
}

proof fn piles_make_up_the_lost(
  whole: Net,
  classes: Classes,
  among_lost: Graph,
  ids: [BlockId],
  dealt: Piles,
  found: [Leaks],
) {
  require among_lost.net().is_part_of(whole, ids),
    dealt.block_count() == ids.size,
    found.size == dealt.count
  require every id in ids { id < classes.block_count }
  require every id in 0..classes.block_count {
    is_listed(ids, id) == (classes.class_of(id) == :lost)
  }

  require every pile, leaks in found { is_pile(whole, among_lost, ids, dealt, pile, leaks) }
  claim every leaks in found { are_leaks(whole, leaks.members, leaks.extents) }
  claim are_disjoint(found)
  claim every leaks in found {
    every id in leaks.members { id < classes.block_count }
  }

  claim every id in 0..classes.block_count {
    is_member(found, id) == (classes.class_of(id) == :lost)
  }

  prove every rank, id in ids { is_listed(found[dealt.pile_of(rank)].members, id) }
}

// The plain version of src/classes.stet, which sorts the blocks by how the roots reach them. The
// program never runs it. It's only here for tests to compare the fast code with, so keep the two
// separate.
import ./graph { Graph }
import /src/block_table { BlockTable }
import /src/pointer { BlockId, Follow }
import /src/results { Class, Tally, Totals }

// Whether only lost blocks point at lost blocks.
pub spec fn keeps_what_it_points_at(graph: Graph, classes: [Class]) -> Bool {
  every from in 0..classes.size {
    every to in 0..classes.size {
      if classes[from] != :lost and graph.points_at(:any_pointer, from, to) { classes[to] != :lost }
    }
  }
}

// Returns each block's class.
pub fn classify(graph: Graph) -> List<Class> {
  claim result.size == graph.block_count
  claim every id, class in result {
    (class == :reachable) == graph.leads_to(:start_pointers, graph.roots(), id)
  }

  claim every id, class in result {
    (class == :lost) == not graph.leads_to(:any_pointer, graph.roots(), id)
  }

  // Nobody is told to free what's in use: no root, and no block that's kept, points at a lost
  // block.
  claim every id, class in result {
    if graph.points_at(:any_pointer, graph.roots(), id) { class != :lost }
  }

  claim keeps_what_it_points_at(graph, result)

  by_starts = reached_from_roots(graph, :start_pointers)
  by_any = reached_from_roots(graph, :any_pointer)
  prove every id in 0..graph.block_count {
    if by_starts[id] { by_any[id] }
  } by {
    graph.start_chains_are_chains(graph.roots(), id)
  }

  List.filled_by(graph.block_count, id => {
    if by_starts[id] { Class.reachable } else if by_any[id] { :interior_only } else { :lost }
  })
}

fn reached_from_roots(graph: Graph, follow: Follow) -> List<Bool> {
  claim result.size == graph.block_count + 1
    and result[graph.roots()]
    and graph.is_closed(follow, result)
  claim every id in 0..graph.block_count { result[id] == graph.leads_to(follow, graph.roots(), id) }

  var seen = List.filled(graph.block_count + 1, false), found = List<BlockId>()
  graph.spread(graph.roots(), follow, edit seen, edit found)
  prove every id in 0..graph.block_count {
    if graph.leads_to(follow, graph.roots(), id) { seen[id] }
  } by {
    graph.chains_stay_inside(follow, seen, graph.roots(), id)
  }

  seen
}

// Whether it's the tally of one class, among the first `count` blocks.
pub spec fn is_tally_of(
  tally: Tally,
  class: Class,
  blocks: BlockTable,
  classes: [Class],
  count: Int,
) -> Bool {
  0 <= count <= blocks.count()
    and count <= classes.size
    and tally.blocks == classes[..count].count(each => each == class)
    and tally.bytes
      == range_list(0, count).sum(id => if classes[id] == class { blocks.size(id) } else { 0 })
}

pub fn add_up(blocks: BlockTable, classes: [Class]) -> Totals {
  require classes.size == blocks.count()

  // Every block is counted once, and so are its bytes.
  claim result.reachable.blocks + result.interior_only.blocks + result.lost.blocks == blocks.count()
  claim result.reachable.bytes + result.interior_only.bytes + result.lost.bytes
    == range_list(0, blocks.count()).sum(id => blocks.size(id))

  // They're counted under the block's own class.
  claim is_tally_of(result.reachable, :reachable, blocks, classes, blocks.count())
  claim is_tally_of(result.interior_only, :interior_only, blocks, classes, blocks.count())
  claim is_tally_of(result.lost, :lost, blocks, classes, blocks.count())

  var totals = Totals {}
  for id in 0..blocks.count() {
    invariant totals.reachable.bytes + totals.interior_only.bytes + totals.lost.bytes
      == range_list(0, id).sum(each => blocks.size(each))
    invariant is_tally_of(totals.reachable, :reachable, blocks, classes, id)
    invariant is_tally_of(totals.interior_only, :interior_only, blocks, classes, id)
    invariant is_tally_of(totals.lost, :lost, blocks, classes, id)

    block = blocks.get(id)
    match classes[id] {
      :reachable => totals.reachable.add(block)
      :interior_only => totals.interior_only.add(block)
      :lost => totals.lost.add(block)
    }
  }

  totals
}

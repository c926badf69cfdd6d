// Sorts the blocks by how the roots reach them.
import ./graph { Follow, Graph }
import ./heap_map { Block }
import ./pointer { BlockId }

pub table Class | title: Str {
  reachable     | "reachable"
  interior_only | "interior only"
  lost          | "lost"
}

// Returns each block's class.
pub fn classify(graph: Graph) -> List<Class> {
  by_starts = reached_from_roots(graph, :start_pointers)
  by_any = reached_from_roots(graph, :any_pointer)
  List.filled_by(graph.block_count, id => {
    if by_starts[id] { Class.reachable } else if by_any[id] { :interior_only } else { :lost }
  })
}

fn reached_from_roots(graph: Graph, follow: Follow) -> List<Bool> {
  var seen = List.filled(graph.block_count + 1, false), found = List<BlockId>()
  graph.spread(graph.roots(), follow, edit seen, edit found)
  seen
}

pub data Tally { blocks: Int = 0, bytes: Int = 0 }

pub fn Tally.add(edit self, block: Block) {
  @blocks += 1
  @bytes += block.size
}

pub fn Tally.plus(self, other: Tally) -> Tally {
  Tally { blocks: @blocks + other.blocks, bytes: @bytes + other.bytes }
}

pub data Totals {
  reachable: Tally = Tally {},
  interior_only: Tally = Tally {},
  lost: Tally = Tally {},
}

pub fn Totals.all(self) -> Tally { @reachable.plus(@interior_only).plus(@lost) }

pub fn add_up(blocks: [Block], classes: [Class]) -> Totals {
  require classes.size == blocks.size

  var totals = Totals {}
  for id, block in blocks {
    match classes[id] {
      :reachable => totals.reachable.add(block)
      :interior_only => totals.interior_only.add(block)
      :lost => totals.lost.add(block)
    }
  }

  totals
}

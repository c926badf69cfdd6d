// Sorts the blocks by how the roots reach them.
import ./bit_set { BitSet, RankedSet }
import ./graph { Graph }
import ./plain/classes as plain_classes
import ./pointer { BlockId, Pointer }
import ./results { Class }
import ./search { WorkerCount }

// Both sets have the reachable blocks, and `kept` has the interior-only ones too.
pub type Classes { pub readonly block_count: BlockId, reachable: BitSet, kept: BitSet }
  where reachable.words.size == Int(block_count).ceil_div(64)
    and kept.words.size == reachable.words.size

pub fn classify(graph: Graph, worker_count: WorkerCount) -> Classes {
  tested claim result.list() == plain_classes.classify(graph.plain())

  first =
    search.spread(graph, graph.roots, :start_pointers, BitSet(graph.block_count), worker_count)

  // The second search goes on from where the first one stopped.
  stops = RankedSet(first.skipped.without(first.marks))
    .members()
    .map(id => Pointer(id, is_interior: true))
  second = search.spread(graph, stops, :any_pointer, first.marks, worker_count)
  Classes { block_count: graph.block_count, reachable: first.marks, kept: second.marks }
}

pub fn Classes.of(self, id: Size) -> Class {
  if @reachable.has(id) { :reachable } else if @kept.has(id) { :interior_only } else { :lost }
}

pub fn Classes.interior_only(self) -> RankedSet { RankedSet(@kept.without(@reachable)) }

pub fn Classes.lost(self) -> RankedSet { RankedSet(@kept.complement(@block_count)) }

pub fn Classes.list(self) -> List<Class> { List.filled_by(@block_count, id => @of(id)) }

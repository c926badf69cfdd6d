// Sorts the blocks by how the roots reach them.
import ./bit_set { BitSet, RankedSet }
import ./graph { Graph }
import ./pointer { BlockId, Follow, Pointer }
import ./results { Class }
import ./search { Reach, WorkerCount, are_reached }

// Both sets have the reachable blocks, and `kept` has the interior-only ones too.
pub type Classes { pub readonly block_count: BlockId, reachable: BitSet, kept: BitSet }
  where reachable.words.size == Int(block_count).ceil_div(64)
    and kept.words.size == reachable.words.size
  claim every id in 0..@kept.words.size * 64 {
    (if @reachable.holds(id) { @kept.holds(id) }) and (if @kept.holds(id) { id < @block_count })
  }

pub spec fn Classes.class_of(self, id: Int) -> Class {
  if @reachable.holds(id) { :reachable } else if @kept.holds(id) { :interior_only } else { :lost }
}

// Whether each of the graph's blocks has the class that the README defines.
pub spec fn Classes.are_right_for(self, graph: Graph) -> Bool {
  @block_count == graph.block_count and every id in 0..@block_count {
    (@class_of(id) == :reachable) == graph.reaches(:start_pointers, id)
      and (@class_of(id) == :lost) == not graph.reaches(:any_pointer, id)
  }
}

pub fn classify(graph: Graph, worker_count: WorkerCount) -> Classes {
  claim result.are_right_for(graph)

  // A block reached from a root through start addresses is never called lost.
  claim every id in 0..graph.block_count {
    if graph.reaches(:start_pointers, id) { result.class_of(id) != :lost }
  }

  // Nobody is told to free what's in use: no root, and no block that's kept, points at a lost
  // block.
  claim every pointer in graph.roots { result.class_of(pointer.target()) != :lost }
  claim every id in 0..graph.block_count {
    every pointer in graph.net().held[id] {
      if result.class_of(id) != :lost { result.class_of(pointer.target()) != :lost }
    }
  }

  proof search.pointers_are_reached(graph, :start_pointers, graph.block_count)
  first =
    search.spread(graph, graph.roots, :start_pointers, BitSet(graph.block_count), worker_count)

  // The second search goes on from where the first one stopped.
  stops = stops_of(first)
  proof start_chains_are_chains(graph, first.marks)
  second = search.spread(graph, stops, :any_pointer, first.marks, worker_count)

  proof has_all_that_is_reached(graph, :start_pointers, first.marks)
  proof has_all_that_is_reached(graph, :any_pointer, second.marks)
  Classes { block_count: graph.block_count, reachable: first.marks, kept: second.marks }
}

// Returns a pointer to each block that a search only found interior pointers to.
fn stops_of(reach: Reach) -> List<Pointer> {
  claim every stop in result { stop.is_interior() and reach.skipped.holds(stop.target()) }
  claim every id in 0..reach.skipped.words.size * 64 {
    if reach.skipped.holds(id) and not reach.marks.holds(id) {
      any stop in result { stop.target() == id }
    }
  }

  RankedSet(reach.skipped.without(reach.marks)).members().map(id => Pointer(id, is_interior: true))
}

// Whether the set has all that the roots, and its own blocks, have such pointers to.
spec fn is_closed(graph: Graph, follow: Follow, set: BitSet) -> Bool {
  every node in 0..=graph.block_count {
    every pointer in graph.net().held[node] {
      if (node == graph.block_count or set.holds(node))
          and (follow == :any_pointer or not pointer.is_interior()) {
        set.holds(pointer.target())
      }
    }
  }
}

proof fn has_all_that_is_reached(graph: Graph, follow: Follow, set: BitSet) {
  require is_closed(graph, follow, set)
  claim every id in 0..graph.block_count {
    if graph.reaches(follow, id) { set.holds(id) }
  } by {
    roots = graph.block_count
    graph.net().along_chains(follow, roots, id, node => node == roots or set.holds(node))
  }
}

proof fn start_chains_are_chains(graph: Graph, set: BitSet) {
  require are_reached(graph, :start_pointers, set)
  claim are_reached(graph, :any_pointer, set)

  graph.net().leads_to_itself(:any_pointer, graph.block_count)
  prove every id in 0..graph.block_count {
    if set.holds(id) { graph.reaches(:any_pointer, id) }
  } by {
    graph.net().chains_join(:start_pointers, graph.block_count, graph.block_count, id)
  }
}

pub fn Classes.of(self, id: Size) -> Class {
  claim result == @class_of(id)

  if @reachable.has(id) { :reachable } else if @kept.has(id) { :interior_only } else { :lost }
}

// Whether the set has just the blocks of that class.
pub spec fn Classes.is_set_of(self, class: Class, set: RankedSet) -> Bool {
  set.set.words.size == Int(@block_count).ceil_div(64) and every id in 0..set.set.words.size * 64 {
    set.holds(id) == (id < @block_count and @class_of(id) == class)
  }
}

pub fn Classes.interior_only(self) -> RankedSet {
  claim @is_set_of(:interior_only, result)

  RankedSet(@kept.without(@reachable))
}

pub fn Classes.lost(self) -> RankedSet {
  claim @is_set_of(:lost, result)

  RankedSet(@kept.complement(@block_count))
}

pub fn Classes.list(self) -> List<Class> {
  claim result.size == @block_count and every id, class in result { class == @class_of(id) }

  List.filled_by(@block_count, id => @of(id))
}

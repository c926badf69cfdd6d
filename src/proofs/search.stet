// Why the workers mark only what's reached, and between them leave no marked block unfollowed.
part of search

// The number that a pointer marks.
spec fn mark_of(pointer: Pointer, interior_offset: Int) -> Int {
  pointer.target() + if pointer.is_interior() { interior_offset } else { 0 }
}

// Whether all that it has marked and stacked is reached from a root.
spec fn Worker.is_sound(self, graph: Graph, follow: Follow) -> Bool {
  room = Int(graph.block_count).ceil_div(64) * 64
  @interior_offset == (if follow == :start_pointers { room } else { 0 })
    and @marks.words.size * 64 == room + @interior_offset
    and (every id in @stack { id < graph.block_count and graph.reaches(follow, id) })
    and every number in 0..@marks.words.size * 64 {
      if @marks.holds(number) {
        if number < room {
          number < graph.block_count and graph.reaches(follow, number)
        } else {
          number - room < graph.block_count and graph.reaches(:any_pointer, number - room)
        }
      }
    }
}

spec fn are_sound(graph: Graph, follow: Follow, workers: [Worker]) -> Bool {
  every worker in workers { worker.is_sound(graph, follow) }
}

spec fn Worker.has_noted(self, pointers: [Pointer]) -> Bool {
  every pointer in pointers { @marks.holds(mark_of(pointer, @interior_offset)) }
}

// Whether it has followed the block, or is still going to.
spec fn Worker.answers_for(self, graph: Graph, id: Int) -> Bool {
  0 <= id < graph.block_count and (is_listed(@stack, id) or @has_noted(graph.net().held[id]))
}

spec fn Worker.answers_for_its_finds(self, graph: Graph, pooled: BitSet) -> Bool {
  every id in 0..graph.block_count {
    if @marks.holds(id) and not pooled.holds(id) { @answers_for(graph, id) }
  }
}

spec fn is_followed(graph: Graph, workers: [Worker], id: Int) -> Bool {
  0 <= id < graph.block_count and any worker in workers { worker.has_noted(graph.net().held[id]) }
}

spec fn Worker.has_marks_of(self, before: Worker) -> Bool {
  @interior_offset == before.interior_offset and every number in 0..before.marks.words.size * 64 {
    if before.marks.holds(number) { @marks.holds(number) }
  }
}

spec fn Worker.is_pooled_in(self, pooled: BitSet) -> Bool {
  @stack.is_empty() and every id in 0..pooled.words.size * 64 {
    if @marks.holds(id) { pooled.holds(id) }
  }
}

// Whether it had the block on its stack before, or has marked it since.
spec fn Worker.owes(self, before: Worker, id: Int) -> Bool {
  is_listed(before.stack, id) or (@marks.holds(id) and not before.marks.holds(id))
}

spec fn Worker.has_stacked_since(self, graph: Graph, before: Worker) -> Bool {
  @has_marks_of(before) and every id in 0..graph.block_count {
    if @owes(before, id) { is_listed(@stack, id) }
  }
}

spec fn Worker.has_worked_from(self, graph: Graph, before: Worker) -> Bool {
  @has_marks_of(before) and every id in 0..graph.block_count {
    if @owes(before, id) { @answers_for(graph, id) }
  }
}

spec fn Worker.has_done_its_share(
  self,
  graph: Graph,
  follow: Follow,
  before: Worker,
  pooled: BitSet,
  pending: [BlockId],
  n: Int,
  count: Int,
) -> Bool {
  opaque
  count > 0
    and @is_sound(graph, follow)
    and @has_marks_of(before)
    and @answers_for_its_finds(graph, pooled)
    and every k, id in pending {
      if k % count == n { @answers_for(graph, id) }
    }
}

// Whether the blocks that it has found, or was given, are all pending or followed.
spec fn Worker.is_relieved(
  self,
  graph: Graph,
  workers: [Worker],
  pooled: BitSet,
  pending: [BlockId],
) -> Bool {
  every id in 0..graph.block_count {
    if (if pooled.holds(id) { is_listed(@stack, id) } else { @marks.holds(id) }) {
      is_listed(pending, id) or is_followed(graph, workers, id)
    }
  }
}

// Whether `words` are those from before, with the pointers' marks added.
spec fn has_marked(before: [u64], words: [u64], interior_offset: Int, pointers: [Pointer]) -> Bool {
  words.size == before.size
    and (every pointer in pointers { is_in(words, mark_of(pointer, interior_offset)) })
    and (every number in 0..words.size * 64 {
      if is_in(before, number) { is_in(words, number) }
    })
    and every number in 0..words.size * 64 {
      if is_in(words, number) and not is_in(before, number) {
        any pointer in pointers { mark_of(pointer, interior_offset) == number }
      }
    }
}

// Whether `ids` has each target that's to be followed and wasn't marked, and only such targets.
spec fn are_finds(
  before: [u64],
  interior_offset: Int,
  pointers: [Pointer],
  ids: [BlockId],
) -> Bool {
  (every id in ids {
    any pointer in pointers {
      pointer.target() == id and mark_of(pointer, interior_offset) == id
    }
  })
    and every pointer in pointers {
      if mark_of(pointer, interior_offset) == pointer.target()
          and pointer.target() < room_in(before, interior_offset) {
        is_in(before, pointer.target()) or is_listed(ids, pointer.target())
      }
    }
}

// How many numbers the first set of marks has.
spec fn room_in(words: [u64], interior_offset: Int) -> Int {
  if interior_offset == 0 { words.size * 64 } else { interior_offset }
}

// The pointers of a root, or of a block that a search has reached, are reached too.
pub proof fn pointers_are_reached(graph: Graph, follow: Follow, node: Int) {
  require 0 <= node <= graph.block_count, graph.reaches(follow, node)
  claim every pointer in graph.net().held[node] { is_reached(graph, follow, pointer) }

  graph.net().chains_join(follow, graph.block_count, graph.block_count, node)
  prove every pointer in graph.net().held[node] { is_reached(graph, follow, pointer) } by {
    kind = if pointer.is_interior() { Follow.any_pointer } else { follow }
    graph.net().one_step_further(kind, graph.block_count, node, pointer.target())
  }
}

proof fn batch_is_reached(graph: Graph, follow: Follow, batch: [BlockId]) {
  require every id in batch { id < graph.block_count and graph.reaches(follow, id) }
  claim every id in batch {
    every pointer in graph.net().held[id] { is_reached(graph, follow, pointer) }
  } by {
    pointers_are_reached(graph, follow, id)
  }
}

proof fn shares_cover_all(
  graph: Graph,
  follow: Follow,
  before: [Worker],
  workers: [Worker],
  pooled: BitSet,
  pending: [BlockId],
) {
  require workers.size == before.size, workers.size > 0
  require every n, worker in workers {
    worker.has_done_its_share(graph, follow, before[n], pooled, pending, n, workers.size)
  }

  claim are_sound(graph, follow, workers)
  claim every n, worker in workers {
    worker.has_marks_of(before[n]) and worker.answers_for_its_finds(graph, pooled)
  }

  claim every id in 0..graph.block_count {
    if is_listed(pending, id) or is_followed(graph, before, id) {
      any worker in workers { worker.answers_for(graph, id) }
    }
  }

  prove every k, id in pending { workers[k % workers.size].answers_for(graph, id) }
}

// A word with each worker's word n added.
spec fn pooled_word(word: u64, workers: [Worker], n: Int) -> u64 {
  last = workers.last() else return word
  pooled_word(word, workers[..workers.size - 1], n) | (last.marks.words.get(n) else 0)
}

proof fn bits_of_pooled_word(word: u64, workers: [Worker], n: Int, k: Int) {
  require 0 <= n, 0 <= k < 64
  claim has_bit(pooled_word(word, workers, n), k)
    == (has_bit(word, k) or any worker in workers { worker.marks.holds(n * 64 + k) })

  decreases workers.size

  if workers.last() is some(last) {
    earlier = workers[..workers.size - 1]
    bits_of_pooled_word(word, earlier, n, k)
    bit_of_either(pooled_word(word, earlier, n), last.marks.words.get(n) else 0, k)
  }
}

proof fn bit_of_either(a: u64, b: u64, k: Int) {
  require 0 <= k < 64
  claim has_bit(a | b, k) == (has_bit(a, k) or has_bit(b, k)) by bits
}

// Once their marks are pooled, the result has noted all that any worker has.
proof fn all_is_pooled(
  graph: Graph,
  follow: Follow,
  workers: [Worker],
  reach: Reach,
  starts: [Pointer],
) {
  require are_sound(graph, follow, workers), are_reached(graph, follow, reach.marks)
  require every worker in workers { worker.is_pooled_in(reach.marks) }

  spec room = reach.marks.words.size * 64

  require reach.skipped.words.size == reach.marks.words.size,
    every id in 0..room {
      reach.skipped.holds(id)
        == (follow == :start_pointers and any worker in workers { worker.marks.holds(room + id) })
    }

  require workers.size > 0, workers[0].has_noted(starts)
  require every pointer in starts { pointer.target() < graph.block_count }

  claim are_reached(graph, :any_pointer, reach.skipped)
  claim reach.has_noted(follow, starts)
  claim every id in 0..graph.block_count {
    if is_followed(graph, workers, id) { reach.has_noted(follow, graph.net().held[id]) }
  }
}

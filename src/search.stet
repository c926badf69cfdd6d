// Finds all that some pointers lead to, on several cores.
//
// Each worker has marks of its own, so none waits for another. They work in rounds, and between
// rounds they pool their marks and share out what's left. A block may be followed twice in a round,
// which only costs time.
part proofs/search

import ./bit_set { BitSet, is_in }
import ./graph { Fetcher, Graph, batch_size }
import ./pointer { BlockId, Follow, Pointer, is_listed }

// In a round, each worker follows about this fraction of the graph's blocks.
const rounds_per_graph = 32

// How many pointers' marks are fetched together.
const pointers_at_once = 256

// How many words of marks one core pools at a time.
const chunk_words = 4096

// A program has at most this many cores.
pub type WorkerCount = Int where 1 <= it <= 256

// `skipped` has the blocks at which the search found an interior pointer that it didn't follow.
pub data Reach { marks: BitSet, skipped: BitSet }

// Whether a search that has got to this pointer may mark its target, or else note that it's
// skipped.
pub spec fn is_reached(graph: Graph, follow: Follow, pointer: Pointer) -> Bool {
  pointer.target() < graph.block_count
    and graph.reaches(if pointer.is_interior() { :any_pointer } else { follow }, pointer.target())
}

// Whether the set has only blocks that such pointers lead to from a root.
pub spec fn are_reached(graph: Graph, follow: Follow, set: BitSet) -> Bool {
  set.words.size == Int(graph.block_count).ceil_div(64) and every id in 0..set.words.size * 64 {
    if set.holds(id) { id < graph.block_count and graph.reaches(follow, id) }
  }
}

pub spec fn Reach.has_noted(self, follow: Follow, pointers: [Pointer]) -> Bool {
  every pointer in pointers {
    if follow == :start_pointers and pointer.is_interior() {
      @skipped.holds(pointer.target())
    } else {
      @marks.holds(pointer.target())
    }
  }
}

// Adds to `marks` all that `starts` lead to. It doesn't go through a block that's already marked.
pub fn spread(
  graph: Graph,
  starts: [Pointer],
  follow: Follow,
  take marks: BitSet,
  worker_count: WorkerCount,
) -> Reach {
  proved require are_reached(graph, follow, marks)
  proved require every pointer in starts { is_reached(graph, follow, pointer) }

  // It marks nothing that it shouldn't,
  claim are_reached(graph, follow, result.marks)
  claim are_reached(graph, :any_pointer, result.skipped)

  // and leaves no pointer untried.
  claim result.has_noted(follow, starts)
  claim every id in 0..graph.block_count {
    if marks.holds(id) {
      result.marks.holds(id)
    } else if result.marks.holds(id) {
      result.has_noted(follow, graph.net().held[id])
    }
  }

  spec given = marks
  size = marks.words.size
  var workers = List.filled_by(worker_count, _ => Worker(graph, follow)), pooled = marks
  workers[0].catch_up(graph, follow, pooled)
  workers[0].visit(graph, proof_only(follow), starts)
  loop {
    invariant every id in 0..graph.block_count {
      if given.holds(id) {
        pooled.holds(id)
      } else if pooled.holds(id) {
        any worker in workers { worker.answers_for(graph, id) }
      }
    }

    pending = end_round(graph, proof_only(follow), edit workers, edit pooled)

    if pending.is_empty() {
      var skipped = BitSet(graph.block_count)
      if follow == :start_pointers { pool(workers, size, edit skipped) }
      reach = Reach { marks: pooled, skipped }
      proof all_is_pooled(graph, follow, workers, reach, starts)
      return reach
    }

    run_round(graph, follow, edit workers, pooled, pending)
  }
}

// Shares out the pending blocks, and has each worker search from its own.
fn run_round(
  graph: Graph,
  follow: Follow,
  edit workers: [Worker],
  pooled: BitSet,
  pending: [BlockId],
) {
  require workers.size > 0
  proved require are_sound(graph, follow, workers), are_reached(graph, follow, pooled)
  proved require every worker in workers { worker.is_pooled_in(pooled) }
  proved require every id in pending { id < graph.block_count and graph.reaches(follow, id) }
  claim are_sound(graph, follow, workers)
  claim every n, worker in workers {
    worker.has_marks_of((old workers)[n]) and worker.answers_for_its_finds(graph, pooled)
  }

  claim every id in 0..graph.block_count {
    if is_listed(pending, id) or is_followed(graph, old workers, id) {
      any worker in workers { worker.answers_for(graph, id) }
    }
  }

  // A round takes at least as long as sharing out its work did.
  count = workers.size
  budget = max(graph.block_count / rounds_per_graph, pending.size.ceil_div(count))
  workers.parallel_each((n, edit worker) => {
    worker.do_share(graph, follow, pooled, pending, n, count, budget)
  })

  proof shares_cover_all(graph, follow, old workers, workers, pooled, pending)
}

inline fn Worker.do_share(
  edit self,
  graph: Graph,
  follow: Follow,
  pooled: BitSet,
  pending: [BlockId],
  n: Int,
  count: Int,
  budget: Int,
) {
  require 0 <= n < count
  proved require @is_sound(graph, follow), @is_pooled_in(pooled)
  proved require are_reached(graph, follow, pooled)
  proved require every id in pending { id < graph.block_count and graph.reaches(follow, id) }
  claim @has_done_its_share(graph, follow, old self, pooled, pending, n, count)

  @catch_up(graph, follow, pooled)
  push_share(edit @stack, pending, n, count)
  @work(graph, proof_only(follow), budget)
}

// Pushes every `count`th of the blocks, from the nth.
inline fn push_share(edit stack: List<BlockId>, pending: [BlockId], n: Int, count: Int) {
  require 0 <= n < count
  claim every k, id in pending {
    if k % count == n { is_listed(stack, id) }
  }

  claim every id in stack { (old stack).has(id) or pending.has(id) }

  var next = n
  spec var turns = 0
  while next < pending.size {
    invariant turns >= 0 and next == turns * count + n

    stack.push(pending[next])
    next += count
    spec turns += 1
  }
}

// Pools the workers' marks, and returns the blocks that they've yet to follow.
fn end_round(
  graph: Graph,
  follow: ProofOnly<Follow>,
  edit workers: [Worker],
  edit pooled: BitSet,
) -> List<BlockId> {
  proved require are_sound(graph, follow, workers), are_reached(graph, follow, pooled)
  proved require every worker in workers { worker.answers_for_its_finds(graph, pooled) }
  claim are_sound(graph, follow, workers) and are_reached(graph, follow, pooled)
  claim every n, worker in workers {
    worker.has_marks_of((old workers)[n]) and worker.is_pooled_in(pooled)
  }

  claim every id in result { id < graph.block_count and graph.reaches(follow, id) }
  claim every id in 0..graph.block_count {
    if (old pooled).holds(id) { pooled.holds(id) }
  }

  claim every id in 0..graph.block_count {
    is_owed = if (old pooled).holds(id) {
      any worker in old workers { worker.answers_for(graph, id) }
    } else {
      pooled.holds(id)
    }

    if is_owed { is_listed(result, id) or is_followed(graph, workers, id) }
  }

  pending = pending_of(graph, workers, pooled)
  pool(workers, 0, edit pooled)
  for edit worker in workers { worker.stack.clear() }

  pending
}

// Adds each worker's marks, from its word `first`, to `pooled`.
fn pool(workers: [Worker], first: Size, edit pooled: BitSet) {
  claim pooled.words.size == (old pooled).words.size
  claim every id in 0..pooled.words.size * 64 {
    pooled.holds(id)
      == ((old pooled).holds(id) or any worker in workers { worker.marks.holds(first * 64 + id) })
  }

  spec before = pooled.words
  pooled.words.parallel_chunks(chunk_words, (start, edit chunk) => {
    invariant every n in 0..before.size {
      pooled.words[n]
        == if n < start { pooled_word(before[n], workers, first + n) } else { before[n] }
    }

    pool_chunk(workers, first + start, edit chunk)
  })

  prove every id in 0..before.size * 64 {
    has_bit(pooled.words[id / 64], id % 64)
      == (has_bit(before[id / 64], id % 64)
        or any worker in workers { worker.marks.holds(first * 64 + id) })
  } by {
    bits_of_pooled_word(before[id / 64], workers, first + id / 64, id % 64)
  }
}

inline fn pool_chunk(workers: [Worker], first: Int, edit chunk: [u64]) {
  claim every n, word in chunk { word == pooled_word((old chunk)[n], workers, first + n) }

  for worker in workers {
    own = worker.marks.words[first..first + chunk.size]
    for n, edit word in chunk { word |= own[n] }
  }
}

// Lists what's on the stacks. If several workers found a block in this round, only the first keeps
// it.
fn pending_of(graph: Graph, workers: [Worker], marked_before_round: BitSet) -> List<BlockId> {
  proved require every worker in workers {
    worker.answers_for_its_finds(graph, marked_before_round)
  }

  claim every id in result {
    any worker in workers { worker.stack.has(id) }
  }

  claim every worker in workers {
    worker.is_relieved(graph, workers, marked_before_round, result)
  }

  var pending = List<BlockId>()
  for n in 0..workers.size {
    invariant every k in 0..n {
      workers[k].is_relieved(graph, workers, marked_before_round, pending)
    }

    spec before = pending
    for at, id in workers[n].stack {
      invariant every each in pending {
        any worker in workers { worker.stack.has(each) }
      }

      invariant every each in before { is_listed(pending, each) }
      invariant every each in workers[n].stack[..at] {
        is_listed(pending, each)
          or (not marked_before_round.holds(each)
            and any k in 0..n { workers[k].marks.holds(each) })
      }

      if marked_before_round.has(id) or not workers[..n].any(earlier => earlier.marks.has(id)) {
        pending.push(id)
      }
    }
  }

  pending
}

// An interior pointer marks the number `interior_offset` above its block. If that isn't 0, it's a
// second set of marks after the first, whose blocks aren't followed.
type Worker { marks: BitSet, interior_offset: u32, stack: List<BlockId> = [] }

fn Worker.new(graph: Graph, follow: Follow) -> Worker {
  claim result.is_sound(graph, follow) and result.stack.is_empty()
  claim every number: Int { not result.marks.holds(number) }

  room = Int(graph.block_count).ceil_div(64) * 64
  interior_offset = if follow == :start_pointers { u32(room) } else { 0 }
  Worker { marks: BitSet(room + interior_offset), interior_offset }
}

// Takes on the pooled marks, which have all of its own.
inline fn Worker.catch_up(edit self, graph: Graph, follow: Follow, pooled: BitSet) {
  proved require @is_sound(graph, follow), @is_pooled_in(pooled)
  proved require are_reached(graph, follow, pooled)
  claim @is_sound(graph, follow) and @is_pooled_in(pooled) and @has_marks_of(old self)

  @marks.words[..pooled.words.size].copy_from(pooled.words)
}

// Follows the blocks on top of the stack, until it's empty or it has followed `budget` of them.
simd fn Worker.work(edit self, graph: Graph, follow: ProofOnly<Follow>, budget: Int) {
  proved require @is_sound(graph, follow)
  claim @is_sound(graph, follow) and @has_worked_from(graph, old self)

  var followed = 0, fetcher = Fetcher(), batch = List<BlockId>()
  while followed < budget and not @stack.is_empty() {
    batch.clear()
    batch.extend(@stack.last_items(batch_size))
    @stack.truncate(@stack.size - batch.size)
    fetcher.fetch(graph, batch)
    proof batch_is_reached(graph, follow, batch)
    @visit_fetched(graph, follow, fetcher.long_lists, fetcher.short_lists())
    prove every id in batch { @has_noted(graph.net().held[id]) }
    followed += batch.size
  }
}

inline fn Worker.visit_fetched(
  edit self,
  graph: Graph,
  follow: ProofOnly<Follow>,
  long_lists: [[Pointer]],
  short_lists: [Pointer],
) {
  proved require @is_sound(graph, follow)
  proved require every list in long_lists {
    every pointer in list { is_reached(graph, follow, pointer) }
  }

  proved require every pointer in short_lists { is_reached(graph, follow, pointer) }
  claim @is_sound(graph, follow) and @has_stacked_since(graph, old self)
  claim @has_noted(short_lists) and every list in long_lists { @has_noted(list) }

  for list in long_lists { @visit(graph, follow, list) }

  @visit(graph, follow, short_lists)
}

fn Worker.visit(edit self, graph: Graph, follow: ProofOnly<Follow>, pointers: [Pointer]) {
  proved require @is_sound(graph, follow)
  proved require every pointer in pointers { is_reached(graph, follow, pointer) }
  claim @is_sound(graph, follow) and @has_stacked_since(graph, old self) and @has_noted(pointers)

  var done: Size = 0
  while done < pointers.size {
    end = min(done + pointers_at_once, pointers.size)
    @visit_some(pointers[done..end])
    done = end
  }
}

// Marks what the pointers point at, and stacks what's new. Every target is stored and only some
// are kept, since a branch would be mispredicted.
simd fn Worker.visit_some(edit self, pointers: [Pointer]) {
  claim @interior_offset == old @interior_offset
  claim has_marked(old @marks.words, @marks.words, @interior_offset, pointers)
  claim @stack.size >= (old @stack).size and @stack[..(old @stack).size] == old @stack
  claim are_finds(old @marks.words, @interior_offset, pointers, @stack[(old @stack).size..])

  (start, interior_offset) = (@stack.size, @interior_offset)
  @stack.grow_by(pointers.size, 0)
  edit places = @stack[start..]
  edit words = @marks.words[..]
  var count: Size = 0
  for pointer in pointers { words.prefetch(pointer.target() / 64) }
  for at, pointer in pointers {
    invariant has_marked(old @marks.words, words, interior_offset, pointers[..at])

    offset = if pointer.is_interior() { interior_offset } else { 0 }
    was_marked = mark(edit words, Int(pointer.target()) + offset)
    places[count] = pointer.target()
    count += Int((was_marked | offset) == 0)
  }

  @stack.truncate(start + count)
}

// Returns 1 if the number was marked already, and otherwise 0.
inline fn mark(edit words: [u64], number: Size) -> u64 {
  claim result == u64(is_in(old words, number)) and number < words.size * 64
  claim every each in 0..words.size * 64 {
    is_in(words, each) == (each == number or is_in(old words, each))
  }

  word = words[number / 64]
  words[number / 64] = word | (u64(1) << (number % 64))

  (word >> (number % 64)) & 1
}

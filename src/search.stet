// Finds all that some pointers lead to, on several cores.
//
// Each worker has marks of its own, so none waits for another. They work in rounds, and between
// rounds they pool their marks and share out what's left. A block may be followed twice in a round,
// which only costs time.
import ./bit_set { BitSet }
import ./graph { Fetcher, Graph, batch_size }
import ./pointer { BlockId, Follow, Pointer }

// In a round, each worker follows about this fraction of the graph's blocks.
const rounds_per_graph = 32

// How many pointers' marks are fetched together.
const pointers_at_once = 256

// How many words of marks one core pools at a time.
const chunk_words = 4096

// A program has at most this many cores.
pub type WorkerCount = Int where 1 <= it <= 256

// `skipped` has the blocks at which the search found an interior pointer that it didn't follow.
pub data Reach { marks: BitSet, skipped: BitSet }

// Adds to `marks` all that `starts` lead to. It doesn't go through a block that's already marked.
pub fn spread(
  graph: Graph,
  starts: [Pointer],
  follow: Follow,
  take marks: BitSet,
  worker_count: WorkerCount,
) -> Reach {
  size = marks.words.size
  var workers = List.filled_by(worker_count, _ => Worker(size, follow)), pooled = marks
  workers[0].marks.words[..size].copy_from(pooled.words)
  workers[0].visit(starts)
  loop {
    pending = take_pending(edit workers, pooled)
    pool(workers, 0, edit pooled)
    if pending.is_empty() { break }

    // A round takes at least as long as sharing out its work did.
    budget = max(graph.block_count / rounds_per_graph, pending.size.ceil_div(worker_count))
    workers.parallel_each((n, edit worker) => {
      worker.marks.words[..size].copy_from(pooled.words)
      for k in n..pending.size by worker_count { worker.stack.push(pending[k]) }
      worker.work(graph, budget)
    })
  }

  var skipped = BitSet(graph.block_count)
  if follow == :start_pointers { pool(workers, size, edit skipped) }
  Reach { marks: pooled, skipped }
}

// Adds each worker's marks, from its word `first`, to `pooled`.
fn pool(workers: [Worker], first: Size, edit pooled: BitSet) {
  pooled.words.parallel_chunks(chunk_words, (start, edit chunk) => {
    for worker in workers {
      own = worker.marks.words[first + start..first + start + chunk.size]
      for n, edit word in chunk { word |= own[n] }
    }
  })
}

// Empties the stacks. If several workers found a block in this round, only the first keeps it.
fn take_pending(edit workers: [Worker], marked_before_round: BitSet) -> List<BlockId> {
  var pending = List<BlockId>()
  for n in 0..workers.size {
    for id in workers[n].stack {
      if marked_before_round.has(id) or not workers[..n].any(earlier => earlier.marks.has(id)) {
        pending.push(id)
      }
    }

    workers[n].stack.clear()
  }

  pending
}

// An interior pointer marks the number `interior_offset` above its block. If that isn't 0, it's a
// second set of marks after the first, whose blocks aren't followed.
type Worker { marks: BitSet, interior_offset: u32, stack: List<BlockId> = [] }

fn Worker.new(words: Size, follow: Follow) -> Worker {
  interior_offset = if follow == :start_pointers { u32(words * 64) } else { 0 }
  Worker { marks: BitSet(words * 64 + interior_offset), interior_offset }
}

// Follows the blocks on top of the stack, until it's empty or it has followed `budget` of them.
simd fn Worker.work(edit self, graph: Graph, budget: Int) {
  var followed = 0, fetcher = Fetcher(graph), batch = List<BlockId>()
  while followed < budget and not @stack.is_empty() {
    batch.clear()
    batch.extend(@stack.last_items(batch_size))
    @stack.truncate(@stack.size - batch.size)
    fetcher.fetch(batch, pointers => @visit(pointers))
    followed += batch.size
  }
}

fn Worker.visit(edit self, pointers: [Pointer]) {
  for some_pointers in pointers.chunks(pointers_at_once) { @visit_some(some_pointers) }
}

// Marks what the pointers point at, and stacks what's new. Every target is stored and only some
// are kept, since a branch would be mispredicted.
simd fn Worker.visit_some(edit self, pointers: [Pointer]) {
  (start, interior_offset) = (@stack.size, @interior_offset)
  @stack.grow_by(pointers.size, 0)
  edit places = @stack[start..]
  edit words = @marks.words[..]
  var count: Size = 0
  for pointer in pointers { words.prefetch(pointer.target() / 64) }
  for pointer in pointers {
    offset = if pointer.is_interior() { interior_offset } else { 0 }
    number = Int(pointer.target()) + offset
    word = words[number / 64]
    words[number / 64] = word | (u64(1) << (number % 64))
    places[count] = pointer.target()
    count += Int((((word >> (number % 64)) & 1) | offset) == 0)
  }

  @stack.truncate(start + count)
}

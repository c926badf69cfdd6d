// Finds a root that covers the heap. All its words count as roots, even those of lost blocks, so it
// can hide their leaks. One block alone may well be an allocated stack, so it takes two.
import parallel
import ./block_table { BlockTable }
import ./heap_map { HeapMap, Span }

// Returns the offset of the lowest root that wholly holds two or more blocks.
pub fn lowest(map: HeapMap) -> Size? {
  claim if result is some(offset) {
    any root in map.roots { root.offset == offset and holds_two(root, map.blocks) }
  }

  claim every root in map.roots {
    if holds_two(root, map.blocks) { result is some(offset) and offset <= root.offset }
  }

  // A map may have millions of roots. In order, their searches of the blocks seldom miss the cache.
  var roots = copy map.roots
  parallel.sort_by_int(edit roots, root => root.offset)
  roots[try first_covering(roots, map.blocks)].offset
}

fn first_covering(roots: [Span], blocks: BlockTable) -> Int? {
  proved require blocks.first_overlap is none
  claim if result is some(first) { 0 <= first < roots.size and holds_two(roots[first], blocks) }
  claim every n in 0..(result else roots.size) { not holds_two(roots[n], blocks) }

  for n, root in roots {
    if covers_blocks(root, blocks) { return n }
  }

  none
}

// An empty block takes up its one address.
spec fn holds(root: Span, blocks: BlockTable, id: Int) -> Bool {
  root.offset <= blocks.offset(id)
    and blocks.offset(id) + max(blocks.size_of(id), 1) <= root.offset + root.size
}

spec fn holds_two(root: Span, blocks: BlockTable) -> Bool {
  opaque
  any later in 0..blocks.count() {
    any id in 0..later { holds(root, blocks, id) and holds(root, blocks, later) }
  }
}

// If it holds any two blocks, it holds the first two that start in it.
fn covers_blocks(root: Span, blocks: BlockTable) -> Bool {
  proved require blocks.first_overlap is none
  claim result == holds_two(root, blocks)

  proof blocks.is_as_surveyed()
  second = blocks.count_before(root.offset) + 1
  second < blocks.count() and blocks.end(second) <= root.offset + root.size
}

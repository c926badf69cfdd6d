// Tests every aligned word of the blocks and the roots as a possible pointer.
//
// The image is read in pieces, on all cores, and is never in memory as a whole.
import cores
import ./block_index { BlockIndex }
import ./block_table { BlockTable }
import ./plain/graph { Graph, Link }
import ./heap_map { HeapMap, Span, word_size }
import ./pointer { BlockId, Pointer }

// A piece of this size stays in a core's cache from its read to the end of its scan.
const default_piece_words = 32 * 1024

// How many words are tested side by side.
const group_words = 64

// How many plausible words ahead the index is fetched.
const lookahead = 16

// Some whole, aligned words of a root or of the heap.
type Piece { span: Span, is_root: Bool }

// `read` returns the bytes of a span of the image.
pub fn scan<E: Copy>(
  map: HeapMap,
  piece_words: Size = default_piece_words,
  read: concurrent fn(Span) -> List<u8> fails E,
) -> Graph {
  scanner = Scanner {
    base: map.base,
    index: BlockIndex(map.blocks),
    roots: BlockId(map.blocks.count()),
  }

  var pieces = List<Piece>()
  for run in occupied_runs(map.blocks, max_gap: piece_words * word_size) {
    pieces.append(split(run, piece_words, is_root: false))
  }

  for root in map.roots { pieces.append(split(root, piece_words, is_root: true)) }

  var builder = cores.fold(
    pieces,
    :in_order,
    graph.Builder(BlockId(map.blocks.count())),
    piece => scanner.links_in(piece, read(piece.span)),
    (edit builder, take links) => for link in links { builder.add(link) },
  )
  for value in map.registers {
    pointer = scanner.pointer_to(value) else continue
    builder.add(Link { from: scanner.roots, pointer })
  }

  builder.finish()
}

// Returns spans that have all the blocks between them. A short gap is quicker to read than to skip.
fn occupied_runs(blocks: BlockTable, max_gap: Int) -> List<Span> {
  var runs = List<Span>()
  for id in 0..blocks.count() {
    block = blocks.get(id)
    if edit runs.last() is some(run) and block.offset - (run.offset + run.size) <= max_gap {
      run.size = block.offset + block.size - run.offset
    } else {
      runs.push(Span { offset: block.offset, size: block.size })
    }
  }

  runs
}

// Leaves out a word that's only partly in the span. The image's address is aligned, so an aligned
// offset is an aligned address.
fn split(span: Span, piece_words: Size, is_root: Bool) -> List<Piece> {
  require piece_words > 0

  end = (span.offset + span.size) / word_size * word_size
  var pieces = List<Piece>(), offset = span.offset.round_up(word_size)
  while offset < end {
    size = min(piece_words * word_size, end - offset)
    pieces.push(Piece { span: Span { offset, size }, is_root })
    offset += size
  }

  pieces
}

// `roots` is the node that stands for the roots.
type Scanner { base: u64, index: BlockIndex, roots: BlockId }

inline fn Scanner.pointer_to(self, address: u64) -> Pointer? {
  // An address below the image wraps round to an offset beyond its end.
  @index.pointer_to(try Size.of(address -% @base))
}

fn Scanner.links_in(self, piece: Piece, bytes: [u8]) -> List<Link> {
  require bytes.size == piece.span.size

  heap_address = @base + u64(@index.first)
  positions = plausible_words(bytes, heap_address, u64(@index.size))
  var links = List<Link>()
  links.reserve(positions.size)
  for i, position in positions {
    if positions.get(i + lookahead) is some(ahead) {
      @index.prefetch(Int(bytes.load_le64(ahead) - heap_address))
    }

    // A word in the heap that no block holds is free memory, whose stale pointers don't count.
    from = if piece.is_root {
      @roots
    } else {
      @index.holder_of_word(piece.span.offset + position) else continue
    }

    pointer = @pointer_to(bytes.load_le64(position)) else continue
    links.push(Link { from, pointer })
  }

  links
}

// Returns the byte position of each word whose value is one of the `size` addresses from `low`.
// That rules out most text, numbers and nulls, with no branch for each word.
simd fn plausible_words(bytes: [u8], low: u64, size: u64) -> List<Size> {
  var positions = List<Size>(), at: Size = 0
  while at + group_words * word_size <= bytes.size {
    group = bytes[at..at + group_words * word_size]
    var found: u64 = 0
    for k in 0..group_words {
      found |= if group.load_le64(k * word_size) -% low < size { u64(1) << k } else { 0 }
    }

    while found != 0 {
      positions.push(at + found.trailing_zeros() * word_size)
      found &= found - 1
    }

    at += group_words * word_size
  }

  while at + word_size <= bytes.size {
    if bytes.load_le64(at) -% low < size { positions.push(at) }
    at += word_size
  }

  positions
}

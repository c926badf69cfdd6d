// Tests every aligned word of the blocks and the roots as a possible pointer.
//
// The image is read in pieces, on all cores, and is never in memory as a whole. Its regions'
// addresses are aligned, so an aligned offset is an aligned address.
import cores
import ./block_index { BlockIndex }
import ./block_table { BlockTable }
import ./graph { Graph, Segment, segment_size }
import ./heap_map { HeapMap, word_size }
import ./pointer { BlockId, Pointer, TagBits, without_tag }
import ./sieve { Position, Sieve }
import ./vacancies { Vacancies }

// A job is usually a whole segment of the graph, but one with more pieces than this is shared out.
const max_job_pieces = 64

// How many jobs a core takes, and sets up its scratch space for.
const jobs_at_once = 6

// How many blocks ahead they're fetched.
const lookahead = 128

// Some words, by their numbers from offset 0.
type Run { start: Size, end: Size }

// Leaves out a word that's only partly in those bytes.
inline fn whole_words(offset: Size, size: Size) -> Run {
  claim every word: Size {
    (result.start <= word < result.end)
      == (offset <= word * word_size and (word + 1) * word_size <= offset + size)
  }

  start = (offset + word_size - 1) / word_size
  Run { start, end: max(start, (offset + size) / word_size) }
}

inline fn words_of(blocks: BlockTable, id: Int) -> Run {
  whole_words(blocks.offset(id), blocks.size(id))
}

// Returns how many blocks' words start before that word, which is known to be from `low` to `high`.
fn count_before_word(blocks: BlockTable, word: Size, low: Size, high: Size) -> Size {
  blocks.count_before(word * word_size - (word_size - 1), low, high)
}

fn Run.split(self, max_words: Size) -> List<Run> {
  List.filled_by((@end - @start).ceil_div(max_words), n => {
    Run { start: @start + n * max_words, end: min(@start + (n + 1) * max_words, @end) }
  })
}

// A segment is given by its first block.
type Job = whole_segment(Size, Run) | part_of_segment(Size, Run, is_last: Bool) | root(Run)

fn Job.words(self) -> Run {
  match self {
    :whole_segment(_, words) | :part_of_segment(_, words, _) | :root(words) => words
  }
}

// Some pointers, and where those of each block that starts among them begin.
type Findings { starts: List<Size> = [], pointers: List<Pointer> = [] }

fn Findings.segment(self) -> Segment { Segment(@starts, @pointers) }

type Outcome = segment(Segment) | part(Findings, is_last: Bool) | root(List<Pointer>)

// `read` fills a buffer from a position in the image.
pub fn scan<E: Copy>(
  map: HeapMap,
  tag_bits: TagBits,
  piece_words: Position = sieve.max_words,
  read: concurrent fn(Size, edit [u8]) fails E,
) -> Graph {
  require piece_words > 0

  graph = scan_once(map, tag_bits, piece_words, read)
  if not has_address_in_tag(map, tag_bits) { return graph }

  // With those bits taken as zero, nothing could point at such a block, and it would be called lost
  // even if a root had its very address. So each value is also tested as it stands.
  join(graph, scan_once(map, tag_bits: 0, piece_words, read))
}

// Whether a block has a byte whose address uses the tag's bits.
fn has_address_in_tag(map: HeapMap, tag_bits: TagBits) -> Bool {
  if map.blocks.count() == 0 { return false }
  highest = map.layout.address_of(map.blocks.end(map.blocks.count() - 1) - 1)
  without_tag(highest, tag_bits) != highest
}

// Returns a graph with the pointers of both. One that's there twice does no harm.
fn join(graph: Graph, other: Graph) -> Graph {
  segments = cores.map(List.filled_by(graph.segment_count(), n => n * segment_size), first => {
    var found = Findings {}
    for id in first..min(first + segment_size, graph.block_count) {
      found.starts.push(found.pointers.size)
      found.pointers.extend(graph.pointers_in(BlockId(id)))
      found.pointers.extend(other.pointers_in(BlockId(id)))
    }

    found.segment()
  })

  Graph(graph.block_count, graph.roots + other.roots, segments)
}

fn scan_once<E: Copy>(
  map: HeapMap,
  tag_bits: TagBits,
  piece_words: Position,
  read: concurrent fn(Size, edit [u8]) fails E,
) -> Graph {
  index = BlockIndex(map.blocks)

  // Ruling out gaps takes another pass, which only pays if the tag is long enough that text would
  // look like addresses.
  gaps = if tag_bits > 8 { vacancies.find(map.layout, map.blocks, index) } else { none }
  scanner = Scanner { map, index, gaps, tag_bits, piece_words }
  var assembly = cores.fold(
    plan_jobs(map, max_job_pieces * piece_words).chunks(jobs_at_once).list(),
    :in_order,
    Assembly { block_count: BlockId(map.blocks.count()) },
    jobs => scanner.run(jobs, read),
    (edit assembly, take outcomes) => for outcome in take outcomes { assembly.add(outcome) },
  )
  for value in map.registers {
    offset = map.layout.offset_of(without_tag(value, tag_bits))
    if scanner.index.pointer_to(map.blocks, offset) is some(pointer) {
      assembly.roots.push(pointer)
    }
  }

  Assembly { block_count, roots, segments, .. } = take assembly
  Graph(block_count, roots, segments)
}

fn plan_jobs(map: HeapMap, max_words: Size) -> List<Job> {
  var jobs = List<Job>()
  for first in 0..map.blocks.count() by segment_size {
    // One more word takes in a last block that has no whole word.
    last = min(first + segment_size, map.blocks.count()) - 1
    words = Run {
      start: words_of(map.blocks, first).start,
      end: words_of(map.blocks, last).end + 1,
    }

    parts = split_without_gaps(map.blocks, first, last, words, max_words)
    for part in parts {
      jobs.push(
        if parts.size == 1 {
          :whole_segment(first, part)
        } else {
          :part_of_segment(first, part, part.end == words.end)
        }
      )
    }
  }

  for root in map.roots {
    for part in whole_words(root.offset, root.size).split(max_words) { jobs.push(:root(part)) }
  }

  jobs
}

// Splits the words of the blocks from `first` to `last`. If a part ends in a gap, the next one
// starts at the block after it.
fn split_without_gaps(
  blocks: BlockTable,
  first: Size,
  last: Size,
  words: Run,
  max_words: Size,
) -> List<Run> {
  var parts = List<Run>(), start = words.start
  while start < words.end {
    end = min(start + max_words, words.end)
    parts.push(Run { start, end })
    next = count_before_word(blocks, end, first, last + 1)
    is_in_gap = next <= last and words_of(blocks, next - 1).end <= end
    start = if is_in_gap { words_of(blocks, next).start } else { end }
  }

  parts
}

// Puts the jobs' outcomes together. `parts` has those so far of a segment that was shared out.
type Assembly {
  block_count: BlockId,
  roots: List<Pointer> = [],
  segments: List<Segment> = [],
  parts: Findings = Findings {},
}

fn Assembly.add(edit self, take outcome: Outcome) {
  match take outcome {
    :segment(segment) => @segments.push(segment)
    :root(pointers) => @roots.append(pointers)
    :part(findings, is_last) => {
      for start in findings.starts { @parts.starts.push(@parts.pointers.size + start) }
      @parts.pointers.extend(findings.pointers)
      if is_last { @segments.push(replace(edit @parts, Findings {}).segment()) }
    }
  }
}

type Scanner {
  map: read HeapMap,
  index: BlockIndex,
  gaps: Vacancies?,
  tag_bits: TagBits,
  piece_words: Position,
}
  claim @index.is_of(@map.blocks)
  claim if @gaps is some(gaps) { gaps.is_of(@map.layout, @map.blocks) }

fn Scanner.run<E>(self, jobs: [Job], read: fn(Size, edit [u8]) fails E) -> List<Outcome> {
  most_words = jobs.map(job => job.words().end - job.words().start).max() else 0
  var sieve = Sieve(min(@piece_words, most_words), @tag_bits)
  var found = Findings {}, outcomes = List<Outcome>()
  for job in jobs {
    found.pointers.clear()
    outcomes.push(match job {
      :whole_segment(first, words) => {
        @scan_blocks(first, words, read, edit sieve, edit found)
        :segment(found.segment())
      }
      :part_of_segment(first, words, is_last) => {
        @scan_blocks(first, words, read, edit sieve, edit found)
        :part(replace(edit found, Findings {}), is_last)
      }
      :root(words) => :root(@scan_root(words, read, edit sieve))
    })
  }

  outcomes
}

fn Scanner.scan_root<E>(
  self,
  words: Run,
  read: fn(Size, edit [u8]) fails E,
  edit sieve: Sieve,
) -> List<Pointer> {
  var pointers = List<Pointer>()
  for piece in words.split(@piece_words) {
    size = piece.end - piece.start
    sieve.cover(0, size)
    @map.layout.fill(piece.start * word_size, edit sieve.buffer(size), read)
    sieve.sift(size, @map.layout, @map.blocks, @index, @gaps, edit pointers)
  }

  pointers
}

// Scans some words of the segment that starts with block `first`. A piece begins at a block, or
// where the last piece ended inside one. So a short gap is read, and a long one is skipped.
fn Scanner.scan_blocks<E>(
  self,
  first: Size,
  words: Run,
  read: fn(Size, edit [u8]) fails E,
  edit sieve: Sieve,
  edit found: Findings,
) {
  blocks = @map.blocks
  last = min(first + segment_size, blocks.count())
  var id = count_before_word(blocks, words.start, first, last)
  end_id = count_before_word(blocks, words.end, first, last)
  first_id = id

  found.starts.grow_to(end_id - id, 0)
  found.starts.truncate(end_id - id)
  var at = words.start, covered_end = if id > first { words_of(blocks, id - 1).end } else { 0 }
  while at < words.end {
    if covered_end <= at {
      if id == end_id { break }
      at = words_of(blocks, id).start
    }

    limit = min(at + @piece_words, words.end)
    if covered_end > at { sieve.cover(0, min(covered_end, limit) - at) }
    count = cover_blocks(
      blocks,
      id,
      Run { start: at, end: limit },
      edit sieve,
      edit found.starts[id - first_id..],
    )
    if count > 0 { covered_end = words_of(blocks, id + count - 1).end }

    (size, found_before) = (min(covered_end, limit) - at, found.pointers.size)
    @map.layout.fill(at * word_size, edit sieve.buffer(size), read)
    sieve.sift(size, @map.layout, blocks, @index, @gaps, edit found.pointers)
    count_pointers_before(
      sieve,
      found_before,
      edit found.starts[id - first_id..id - first_id + count],
    )
    (id, at) = (id + count, limit)
  }
}

// Covers the blocks from `first` that start in the piece, and returns how many there are. It sets
// `starts` to their positions in the piece, and stops if that's full.
simd fn cover_blocks(
  blocks: BlockTable,
  first: Size,
  piece: Run,
  edit sieve: Sieve,
  edit starts: [Size],
) -> Size {
  for n, edit start in starts {
    blocks.prefetch(first + n + lookahead)
    words = words_of(blocks, first + n)
    if words.start >= piece.end { return n }
    start = words.start - piece.start
    sieve.cover(start, min(words.end, piece.end) - piece.start)
  }

  starts.size
}

// Turns positions in the piece into positions among the pointers.
simd fn count_pointers_before(sieve: Sieve, found_before: Size, edit starts: [Size]) {
  for edit start in starts { start = found_before + sieve.count_before(start) }
}

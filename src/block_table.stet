// Keeps the blocks in order of address, in eight bytes each.
//
// A block's word has its offset in the top bits, so words sort as blocks do. Its size is in the
// bottom 12, and its call site is in between. A size or a site that doesn't fit is kept aside, and
// its field is all ones.
import parallel

// `site` is a position in the map's `sites`.
pub data Block { offset: Size, size: Size, site: u32 }

// Returns the offset just after the block. An empty block, as from malloc(0), still has an address
// of its own.
pub fn Block.end(self) -> Int { @offset + max(@size, 1) }

// Only one block in 4 KB of memory can be too large for this, so few are kept aside.
const size_bits = 12

// The blocks of one batch, or of one bucket, fit in a core's cache.
const batch_size = 1 << 18
const bucket_bits = 10
const bucket_count = 1 << bucket_bits

type Shift = Int where 8 <= it <= 44

// How the blocks of one map are packed, and what didn't fit, by its block's offset.
type Packing {
  offset_shift: Shift,
  size_mask: u64,
  site_mask: u64,
  large_sizes: Map<Size, Size> = Map(),
  high_sites: Map<Size, u32> = Map(),
}

fn Packing.new(offset_limit: Size) -> Packing {
  offset_shift = Shift(64 - max(u64(max(offset_limit - 1, 0)).bit_width(), 20))
  fields = (u64(1) << offset_shift) - 1
  Packing {
    offset_shift,
    size_mask: fields & ((1 << size_bits) - 1),
    site_mask: fields >> size_bits,
  }
}

inline fn Packing.pack(edit self, block: Block) -> u64 {
  if u64(block.size) >= @size_mask { @large_sizes[block.offset] = block.size }
  (u64(block.offset) << @offset_shift)
    | @site_field(block.offset, block.site)
    | min(u64(block.size), @size_mask)
}

inline fn Packing.site_field(edit self, offset: Size, site: u32) -> u64 {
  if site >= @site_mask { @high_sites[offset] = site }
  min(u64(site), @site_mask) << size_bits
}

inline fn Packing.offset(self, word: u64) -> Size { Size(word >> @offset_shift) }

spec fn Packing.size_in(self, word: u64) -> Size {
  opaque
  size = word & @size_mask
  if size != @size_mask { return Size(size & ((1 << size_bits) - 1)) }
  @large_sizes.get(@offset(word)) else 0
}

inline fn Packing.size(self, word: u64) -> Size {
  claim result == @size_in(word)

  size = word & @size_mask
  if size == @size_mask { @large_sizes[@offset(word)] } else { Size(size & ((1 << size_bits) - 1)) }
}

inline fn Packing.end(self, word: u64) -> Int { @offset(word) + max(@size(word), 1) }

// Whether each word's block ends before the next one starts.
spec fn Packing.are_apart(self, words: [u64]) -> Bool {
  every n in 1..words.size {
    @offset(words[n - 1]) + max(@size_in(words[n - 1]), 1) <= @offset(words[n])
  }
}

spec fn Packing.total_size(self, words: [u64]) -> Int { words.sum(word => @size_in(word)) }

inline fn Packing.site(self, word: u64) -> u32 {
  site = (word >> size_bits) & @site_mask
  if site == @site_mask { @high_sites[@offset(word)] } else { u32(site) }
}

// A block's id is its position here.
pub type BlockTable {
  pub readonly first_overlap: Size?,  // the first block that the one before it runs into
  pub readonly total_size: Int,       // which only counts the blocks before any overlap
  pub readonly alignment_bits: Int,   // how many of their lowest bits all the offsets share
  packing: Packing,
  words: List<u64>,
}
  claim if @first_overlap is none {
    @packing.are_apart(@words) and @total_size == @packing.total_size(@words)
  }

// A block's size, or 0 if there's no such block.
pub spec fn BlockTable.size_of(self, id: Int) -> Int {
  opaque

  claim result >= 0

  if 0 <= id < @words.size { @packing.size_in(@words[id]) } else { 0 }
}

// Whether the blocks are in order of address, and no byte is in two of them.
pub spec fn BlockTable.are_apart(self) -> Bool {
  every later in 0..@count() {
    every id in 0..later { @offset(id) + max(@size_of(id), 1) <= @offset(later) }
  }
}

pub proof fn BlockTable.is_as_surveyed(self) {
  require @first_overlap is none
  claim @are_apart()
  claim @total_size == range_list(0, @count()).sum(id => @size_of(id))

  prove every later in 0..@count() {
    every id in 0..later { @offset(id) + max(@size_of(id), 1) <= @offset(later) }
  } by {
    @ends_before(id, later)
  }
}

proof fn BlockTable.ends_before(self, id: Int, later: Int) {
  require @first_overlap is none, 0 <= id < later < @count()
  claim @offset(id) + max(@size_of(id), 1) <= @offset(later)
  decreases later

  if id < later - 1 { @ends_before(id, later - 1) }
}

pub inline fn BlockTable.count(self) -> Size { @words.size }
pub inline fn BlockTable.offset(self, id: Int) -> Size { @packing.offset(@words[id]) }
pub inline fn BlockTable.site(self, id: Int) -> u32 { @packing.site(@words[id]) }
pub inline fn BlockTable.prefetch(self, id: Int) { @words.prefetch(id) }

pub inline fn BlockTable.size(self, id: Int) -> Size {
  claim result == @size_of(id)

  @packing.size(@words[id])
}

pub inline fn BlockTable.end(self, id: Int) -> Int {
  claim 0 <= id < @count() and result == @offset(id) + max(@size_of(id), 1)

  @packing.end(@words[id])
}

pub inline fn BlockTable.get(self, id: Int) -> Block {
  Block { offset: @offset(id), size: @size(id), site: @site(id) }
}

pub fn BlockTable.list(self) -> List<Block> { List.filled_by(@count(), id => @get(id)) }

// Returns how many blocks start before `offset`, which is known to be from `low` to `high`.
pub fn BlockTable.count_before(
  self,
  offset: Int,
  low: Size = 0,
  high: Size = Size.largest(),
) -> Size {
  claim low <= result <= min(high, @count())
  claim result == low or @offset(result - 1) < offset
  claim result == min(high, @count()) or @offset(result) >= offset

  low + @words[low..min(high, @count())].partition_point(word => @packing.offset(word) < offset)
}

// Words that are grouped by their top bits. Bucket n is `words[bounds[n]..bounds[n + 1]]`.
type Batch { words: List<u64>, bounds: List<u32> }
  claim @bounds.size > 0 and @bounds[0] == 0

inline fn bucket_of(word: u64) -> Int { Int(word >> (64 - bucket_bits)) }

fn Batch.new(words: [u64]) -> Batch {
  var next = [u32(0); bucket_count], bounds: List<u32> = [0]
  for word in words { next[bucket_of(word)] += 1 }
  for bucket in 0..bucket_count {
    bounds.push(bounds[bucket] + next[bucket])
    next[bucket] = bounds[bucket]
  }

  var grouped = List.filled(words.size, u64(0))
  for word in words {
    edit at = next[bucket_of(word)]
    grouped[at] = word
    at += 1
  }

  Batch { words: grouped, bounds }
}

fn Batch.bucket(self, bucket: Int) -> [u64] { @words[@bounds[bucket]..@bounds[bucket + 1]] }

// Collects blocks in any order.
pub type Builder {
  pub readonly count: Size = 0,
  packing: Packing,
  batches: List<Batch> = [],
  recent: List<u64> = [],
}

// Every offset is below `offset_limit`. The lower that is, the more bits are left for call sites.
pub fn Builder.new(offset_limit: Size) -> Builder { Builder { packing: Packing(offset_limit) } }

// The block has to start before the offset limit.
pub fn Builder.add(edit self, block: Block) {
  @recent.push(@packing.pack(block))
  @count += 1
  if @recent.size >= batch_size { @end_batch() }
}

// Adds a block for each offset, side by side.
pub simd fn Builder.add_all(edit self, offsets: [u64], sizes: [u64], sites: [u32]) {
  require sizes.size == offsets.size, sites.size == offsets.size

  (shift, size_mask, site_mask) = (@packing.offset_shift, @packing.size_mask, @packing.site_mask)
  start = @recent.size
  @recent.grow_by(offsets.size, 0)
  edit words = @recent[start..start + offsets.size]
  var misfits = 0
  for n, edit word in words {
    word = (offsets[n] <<% shift) | (u64(sites[n]) << size_bits) | sizes[n]
    misfits |= Int((sizes[n] >= size_mask) | (sites[n] >= site_mask))
  }

  if misfits != 0 {
    for n, edit word in words {
      if sizes[n] < size_mask and sites[n] < site_mask { continue }
      word = @packing.pack(Block { offset: Size(offsets[n]), size: Size(sizes[n]), site: sites[n] })
    }
  }

  @count += offsets.size
  if @recent.size >= batch_size { @end_batch() }
}

// Makes room for about that many more blocks.
pub fn Builder.reserve(edit self, count: Size) { @recent.reserve(min(count, batch_size)) }

// Does the first step of the sort for the recent blocks, which are still in this core's cache.
pub fn Builder.end_batch(edit self) {
  if not @recent.is_empty() { @batches.push(Batch(@recent.take())) }
}

// Adds another builder's blocks, which have the same limit. Its site n is `sites[n]` here.
pub fn Builder.append(edit self, take other: Builder, sites: [u32]) {
  var more = other
  more.end_batch()
  Builder { count, packing, batches, .. } = take more
  @count += count
  for offset, size in packing.large_sizes { @packing.large_sizes[offset] = size }
  for batch in take batches {
    var renumbered = batch
    @packing.renumber(edit renumbered.words, packing, sites)
    @batches.push(renumbered)
  }
}

// The words were packed by `other`, whose site n is `sites[n]` here.
simd fn Packing.renumber(edit self, edit words: [u64], other: Packing, sites: [u32]) {
  site_mask = @site_mask
  others = ~(site_mask << size_bits)
  if other.high_sites.is_empty() and sites.all(site => site < site_mask) {
    for edit word in words {
      word = (word & others) | (u64(sites[Int((word >> size_bits) & site_mask)]) << size_bits)
    }
  } else {
    for edit word in words {
      word = (word & others) | @site_field(other.offset(word), sites[other.site(word)])
    }
  }
}

// Sorts the buckets on all cores.
pub fn Builder.finish(take self) -> BlockTable {
  var builder = self
  builder.end_batch()
  Builder { packing, batches, .. } = take builder
  bounds = List.filled_by(bucket_count + 1, n => batches.sum(batch => Int(batch.bounds[n])))
  var words = List.filled(bounds[bucket_count], u64(0))
  surveys = parallel.map_parts(edit words, bounds, (bucket, edit part) => {
    var at = 0
    for batch in batches {
      some_words = batch.bucket(bucket)
      part[at..at + some_words.size].copy_from(some_words)
      at += some_words.size
    }

    differing = sort_by_offset(edit part, packing.offset_shift)
    Survey(part, packing, differing)
  })

  all = Survey.joined(surveys, bounds, words, packing)
  alignment_bits = (all.differing >> packing.offset_shift).trailing_zeros()
  BlockTable {
    first_overlap: all.first_overlap,
    total_size: all.total_size,
    alignment_bits,
    packing,
    words,
  }
}

// What's learned of a bucket while it's still in the cache. `differing` has the bits of its offsets
// that aren't all the same.
type Survey { first_overlap: Size? = none, total_size: Int = 0, differing: u64 = 0 }

spec fn Survey.is_true_of(self, words: [u64], packing: Packing) -> Bool {
  if @first_overlap is none {
    packing.are_apart(words) and @total_size == packing.total_size(words)
  }
}

simd fn Survey.new(words: [u64], packing: Packing, differing: u64) -> Survey {
  claim result.is_true_of(words, packing)

  var total_size = 0, end = 0
  for n, word in words {
    invariant n == 0 or end == packing.offset(words[n - 1]) + max(packing.size_in(words[n - 1]), 1)

    if end > packing.offset(word) { return Survey { first_overlap: n, total_size, differing } }
    total_size += packing.size(word)
    end = packing.end(word)
  }

  Survey { total_size, differing }
}

// The nth survey is of `words[bounds[n]..bounds[n + 1]]`.
fn Survey.joined(surveys: [Survey], bounds: [Int], words: [u64], packing: Packing) -> Survey {
  proved require bounds.size == surveys.size + 1, bounds[0] == 0, bounds[surveys.size] == words.size
  proved require every n, survey in surveys {
    0 <= bounds[n] <= bounds[n + 1] <= words.size
      and survey.is_true_of(words[bounds[n]..bounds[n + 1]], packing)
  }

  claim result.is_true_of(words, packing)

  var all = Survey {}
  for bucket, survey in surveys {
    invariant all.first_overlap is none and 0 <= bounds[bucket] <= words.size
    invariant all.is_true_of(words[..bounds[bucket]], packing)

    (start, end) = (bounds[bucket], bounds[bucket + 1])
    if start == end { continue }
    if start > 0 and packing.end(words[start - 1]) > packing.offset(words[start]) {
      return Survey { ..all, first_overlap: start }
    }

    all.first_overlap = survey.first_overlap.map(n => Size(start + n))
    all.total_size += survey.total_size
    all.differing |= survey.differing | (words[start] ^ words[0])
    if all.first_overlap is not none { return all }
  }

  all
}

const digit_bits = 9
const digit_count = 1 << digit_bits

// A radix sort, which skips the bits that all the offsets share, such as those of their alignment.
// Returns the other bits.
simd fn sort_by_offset(edit words: [u64], offset_shift: Shift) -> u64 {
  var differing: u64 = 0
  for word in words { differing |= word ^ words[0] }
  differing = differing >> offset_shift << offset_shift
  if words.size < digit_count / 4 {
    words.sort()
    return differing
  }

  var spare = List.filled(words.size, u64(0))
  for shift in differing.trailing_zeros()..differing.bit_width() by 2 * digit_bits {
    sort_by_digit(words, edit spare, shift)
    sort_by_digit(spare, edit words, min(shift + digit_bits, 63))
  }

  differing
}

inline fn sort_by_digit(words: [u64], edit sorted: [u64], shift: Int) {
  require 0 <= shift < 64

  var next = [u32(0); digit_count], total: u32 = 0
  for word in words { next[Int((word >> shift) % digit_count)] += 1 }
  for edit start in next { (start, total) = (total, total + start) }
  for word in words {
    edit at = next[Int((word >> shift) % digit_count)]
    sorted[at] = word
    at += 1
  }
}

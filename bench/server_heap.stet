// Writes the heap of a long-running server, as FOLDER/server.image and FOLDER/server.map, for
// timing. By default it has 10 million blocks in 2.3 GB.
import cli
import io
import random { Rng }

// Simulates a server's heap.
data Options {
  folder: cli.File,
  blocks: Size = 10_000_000,  // how many blocks to allocate
  largest: Size = 2000,       // the most blocks in a structure that isn't lost
  mixed_sites: Bool,          // give each block any call site, and not one of its structure's three
  regions: Size = 1,          // how many regions to spread the blocks over
  tag_bits: TagBits = 0,      // how many of each pointer's top bits to fill with a tag
} where 1 <= regions <= max(blocks, 1), "there has to be a region, and a block for each"

Options is cli.Cli { folder as "FOLDER" }

const base = 0x7f3a_4000_0000
const spread = 46_000_000_000_000
const root_bytes = 1 << 20
const site_count = 2000
const shared_count = 1000

type TagBits = Int where 0 <= it <= 16
type Shape = tree | tree_with_parents | chain | double_chain | ring
type Region { address: Int, offset: Int, size: Int }

type Block {
  offset: Int,
  address: Int = 0,
  size: Int,
  site: Int = 0,
  pointers: Int = 0,
  is_used: Bool = false,
}

// `unused` has every block that's not yet in a structure, in random order.
type Heap {
  rng: Rng,
  image: List<u8>,
  blocks: List<Block>,
  unused: List<Int>,
  roots: Int = 0,
  regions: List<Region> = [],
  tag_bits: TagBits,
}

fn random_size(edit rng: Rng) -> Int {
  match rng.below(500) {
    0 => 1024 + rng.below(63 * 1024)
    1..=49 => 129 + rng.below(896)
    else => 32 + rng.below(97)
  }
}

fn Heap.new(block_count: Size, tag_bits: TagBits) -> Heap {
  var rng = random.new(1), blocks = List<Block>(), end = root_bytes
  for _ in 0..block_count {
    gap = if rng.below(8) == 0 { 16 * rng.below(16) } else { 0 }
    block = Block { offset: end + gap + 16, size: random_size(edit rng) }
    blocks.push(block)
    end = (block.offset + block.size).round_up(16)
  }

  var image = List.filled(end, u8(0)), unused = List.filled_by(block_count, id => id)
  rng.shuffle(edit unused)
  for at in root_bytes..end by 8 {
    match rng.below(3) {
      0 => image.store_le64(at, 0x6f6c_6c65_6820_6161 + u64(rng.below(26)))
      1 => image.store_le64(at, u64(rng.below(5000)))
      else => {}
    }
  }

  Heap { rng, image, blocks, unused, tag_bits }
}

// Cuts the heap between blocks. As in a process, most regions are crowded together at one end.
fn Heap.divide(edit self, count: Size) {
  var offset = 0, shift = base - if count > 1 { spread } else { 0 }
  far = count.ceil_div(10)
  for n in 0..count {
    (first, next) = (@blocks.size * n / count, @blocks.size * (n + 1) / count)
    end = @blocks.get(next)?.offset else @image.size
    for edit block in @blocks[first..next] { block.address = shift + block.offset }
    @regions.push(Region { address: shift + offset, offset, size: end - offset })
    offset = end
    shift += if n < far { (spread / far).round_up(4096) } else { 4096 }
  }
}

// Returns a block that's in no structure yet. Half of the time it's one close to `neighbor`.
fn Heap.allocate(edit self, neighbor: Int?) -> Int? {
  if neighbor is some(near) and @rng.below(2) == 0 {
    for id in max(near - 8, 0)..min(near + 64, @blocks.size) {
      if not replace(edit @blocks[id].is_used, true) { return id }
    }
  }

  loop {
    id = try @unused.pop()
    if not replace(edit @blocks[id].is_used, true) { return id }
  }
}

fn Heap.address(self, id: Int) -> u64 { u64(@blocks[id].address) }

// The tag is a hash of the pointer's place, so that the rest of the heap doesn't depend on it.
fn Heap.store(edit self, at: Int, address: u64) {
  tag = (u64(at) *% 0x9e37_79b9_7f4a_7c15) & ~(u64.max_value() >> @tag_bits)
  @image.store_le64(at, tag | address)
}

// The smallest block has room for four pointers.
fn Heap.link(edit self, from: Int, address: u64) {
  edit block = @blocks[from]
  if block.pointers == 4 { return }
  at = block.offset + 8 * block.pointers
  block.pointers += 1
  @store(at, address)
}

fn Heap.add_root(edit self, address: u64) {
  @store(@roots * 8, address)
  @roots += 1
}

// Links up to `size` unused blocks together, and returns them.
fn Heap.build(edit self, size: Int, has_mixed_sites: Bool) -> List<Int> {
  shape = Shape.all[@rng.below(Shape.all.size)]
  is_tree = shape is :tree | :tree_with_parents
  first_site = @rng.below(site_count)
  var members = List<Int>()
  for i in 0..size {
    parent = members.get(if is_tree { (i - 1) / 2 } else { i - 1 })
    id = @allocate(parent) else break
    @blocks[id].site =
      (first_site + @rng.below(if has_mixed_sites { site_count } else { 3 })) % site_count
    if parent is some(above) {
      @link(above, @address(id))
      if shape is :tree_with_parents | :double_chain { @link(id, @address(above)) }
    }

    members.push(id)
  }

  if shape == :ring and members.size > 1 { @link(members[members.size - 1], @address(members[0])) }
  for i in 1..members.size {
    if @rng.below(2) == 0 {
      @link(members[i - 1], @address(members[min(i + 1, members.size - 1)]))
    }
  }

  members
}

// Puts every block in a structure, of which 20% are lost and 2% held by an interior pointer.
fn Heap.fill(edit self, options: Options) {
  shared = List.filled_by(shared_count, _ => @build(1, true)).flatten()
  for id in shared { @add_root(@address(id)) }

  var lost = 0, interior = 0, all = 1
  loop {
    is_lost = lost * 5 < all
    is_interior = not is_lost and interior * 50 < all
    size = if is_lost {
      1 + @rng.below(1 + @rng.below(200))
    } else {
      1 + @rng.below(options.largest)
    }

    members = @build(size, options.mixed_sites)
    first = members.first() else return
    all += members.size
    if is_lost { lost += members.size }
    if is_interior { interior += members.size }
    if not is_lost {
      @add_root(@address(first) + if is_interior { 8 } else { 0 })
    }

    for id in members {
      if @rng.below(3) == 0 {
        @link(id, @address(shared[@rng.below(shared.size)]) + u64(@rng.below(2) * 16))
      }
    }
  }
}

fn main() -> u8 {
  options = cli.read<Options>("server_heap") catch e { return cli.report(e) }
  var heap = Heap(options.blocks, options.tag_bits)
  heap.divide(options.regions)
  heap.fill(options)
  folder = options.folder.path()
  io.save("{folder}/server.image", heap.image, durable: false)

  verbs = ["new", "parse", "copy_to", "allocate", "make_shared"]
  sites = List.filled_by(site_count, n => "{verbs[n % 5]}_item_{n} (src/part_{n % 97}.c:{n % 613})")
  heap.rng.shuffle(edit heap.blocks)
  io.save_with("{folder}/server.map", durable: false, add => {
    for region in heap.regions { add("image 0x{region.address.hex(1)} {region.size}\n") }
    add("root 0x{heap.regions[0].address.hex(1)} {root_bytes}\n")
    for block in heap.blocks {
      add("block 0x{block.address.hex(1)} {block.size} {sites[block.site]}\n")
    }

    add("end\n")
  })

  0
}

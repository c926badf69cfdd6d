// The model: a slow leak checker that's written from the spec, and calls none of the program's
// code. Tests compare both the program and the plain versions in src/plain with it, on small heaps.
import ./samples { Sample, SampleBlock }

pub data Hit { block: Int, is_interior: Bool }

fn hit(sample: Sample, value: u64) -> Hit? {
  for id, block in sample.blocks {
    if value == block.address { return Hit { block: id, is_interior: false } }
    if value > block.address and value - block.address < block.size {
      return Hit { block: id, is_interior: true }
    }
  }

  none
}

// The tag's bits are taken as zero. A block whose address uses them is still pointed at by that.
fn hits_of(sample: Sample, value: u64) -> List<Hit> {
  var address = value
  for bit in 64 - sample.tag_bits..64 { address &= ~(u64(1) << bit) }
  if address == value { return [address].filter_map(each => hit(sample, each)) }
  [address, value].filter_map(each => hit(sample, each))
}

fn word_at(sample: Sample, address: u64) -> u64 {
  region = sample.regions.last_where(region => region.address <= address)
    else panic("the word is in a region")
  region.bytes.load_le64(Int(address - region.address))
}

// The pointers in the aligned words of some memory.
pub fn hits_in(sample: Sample, address: u64, size: u64) -> List<Hit> {
  var hits = List<Hit>()
  for i in 0..Int(size) - 7 {
    if (address + u64(i)) % 8 != 0 { continue }
    word = word_at(sample, address + u64(i))
    hits.append(hits_of(sample, word))
  }

  hits
}

pub fn root_hits(sample: Sample) -> List<Hit> {
  sample.roots.flat_map(((address, size)) => hits_in(sample, address, size))
    + sample.registers.flat_map(value => hits_of(sample, value))
}

// The address of the lowest root that wholly holds two or more blocks.
pub fn covering_root(sample: Sample) -> u64? {
  sample.roots
    .filter(
      ((address, size)) => sample.blocks.count(block => {
        last = block.address + (max(block.size, 1) - 1)
        block.address >= address and last - address < size
      }) >= 2
    )
    .map(root => root.0)
    .min()
}

// Adds to a set of blocks until nothing that they point at is left out.
fn closure(pointers: [List<Hit>], start: [Int], with_interior: Bool) -> Set<Int> {
  var reached = Set.of(start)
  loop {
    size = reached.size
    for from, hits in pointers {
      for hit in hits {
        if reached.has(from) and (with_interior or not hit.is_interior) { reached.add(hit.block) }
      }
    }

    if reached.size == size { return reached }
  }
}

fn pointers_of(sample: Sample) -> List<List<Hit>> {
  sample.blocks.map(block => hits_in(sample, block.address, block.size))
}

pub fn class_names(sample: Sample) -> List<Text> {
  (pointers, roots) = (pointers_of(sample), root_hits(sample))
  sure = closure(pointers, roots.filter(hit => not hit.is_interior).map(hit => hit.block), false)
  possible = closure(pointers, roots.map(hit => hit.block), true)
  List.filled_by(sample.blocks.size, id => {
    if sure.has(id) { "reachable" } else if possible.has(id) { "interior only" } else { "lost" }
  })
}

pub data Place { head: Int, is_top: Bool }

// Returns where each lost block is among the leaks.
pub fn places(sample: Sample) -> List<Place?> {
  (pointers, names) = (pointers_of(sample), class_names(sample))
  leads_to = List.filled_by(names.size, id => closure(pointers, [id], true))
  lost = List.filled_by(names.size, id => id).filter(id => names[id] == "lost")

  // A block is in a top if it leads back to every lost block that leads to it.
  tops =
    lost.filter(id => lost.all(other => not leads_to[other].has(id) or leads_to[id].has(other)))
  heads = tops.filter(id => not tops.any(other => other < id and leads_to[other].has(id)))
  List.filled_by(names.size, id => {
    if not lost.has(id) { return none }
    head = heads.filter(head => leads_to[head].has(id)).max() else panic("a lost block has no leak")
    Place { head, is_top: tops.has(id) }
  })
}

// `own` and `beneath` are bytes.
pub data Charge { site: Text, leaks: Int, own: Int, beneath: Int }

// Returns what's charged to each call site that has a leak, with the most bytes first.
pub fn charges(sample: Sample) -> List<Charge> {
  all_places = places(sample)
  var by_site = Map<Text, Charge>()
  for head, place in all_places {
    if place?.head != head { continue }
    top = blocks_at(sample, all_places, Place { head, is_top: true })
    sites = top.map(block => block.site).sorted()
    site = sites.min_by(site => -bytes_of(top.filter(block => block.site == site)))
      else panic("a top has a block")

    edit charge = by_site.get_or_insert(site, Charge { site, leaks: 0, own: 0, beneath: 0 })
    charge.leaks += 1
    charge.own += bytes_of(top)
    charge.beneath += bytes_of(blocks_at(sample, all_places, Place { head, is_top: false }))
  }

  by_site.values().sorted_by(charge => (-charge.own - charge.beneath, charge.site[..]))
}

fn blocks_at(sample: Sample, all_places: [Place?], place: Place) -> List<SampleBlock> {
  var blocks = List<SampleBlock>()
  for id, block in sample.blocks {
    if all_places[id] == place { blocks.push(block) }
  }

  blocks
}

fn bytes_of(blocks: [SampleBlock]) -> Int { blocks.sum(block => Int(block.size)) }

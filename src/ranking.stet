// Charges each leak to a call site, and ranks the sites by bytes.
import parallel
import ./classes { Classes }
import ./heap_map { HeapMap }
import ./leak_finder { Leaks }
import ./leaks { AllLeaks }
import ./pointer { BlockId }
import ./results { Culprit, Leak, Share, Tally }

// Work is divided into this many batches, each of which needs a table of all the call sites.
const batch_count = 32

// How many blocks ahead their sizes and sites are fetched.
const lookahead = 24

// Adds up tallies by call site, in sections. The open section is `shares[start..]`. A site's
// position may be left over from an earlier section, so it's checked and never cleared.
type Ledger { positions: List<u32>, shares: List<Share> = [], start: Size = 0 }

fn Ledger.new(map: HeapMap) -> Ledger { Ledger { positions: List.filled(map.sites.size, u32(0)) } }

inline fn Ledger.add(edit self, site: u32, tally: Tally) {
  position = @positions[site]
  if @start <= position < @shares.size and @shares[position].site == site {
    @shares[position].tally = @shares[position].tally.plus(tally)
  } else {
    @positions[site] = u32(@shares.size)
    @shares.push(Share { site, tally })
  }
}

inline fn Ledger.add_block(edit self, map: HeapMap, id: BlockId) {
  @add(map.blocks.site(id), Tally { blocks: 1, bytes: map.blocks.size(id) })
}

fn Ledger.add_all(edit self, shares: [Share]) {
  for share in shares { @add(share.site, share.tally) }
}

// Some of a ledger's shares.
type Section { start: u32, end: u32 }

fn Section.of(self, shares: [Share]) -> [Share] { shares[@start..@end] }

fn Ledger.end_section(edit self) -> Section {
  Section { start: u32(replace(edit @start, @shares.size)), end: u32(@shares.size) }
}

// Empties a ledger of one section. The most bytes come first, and ties go by name.
fn Ledger.take_ranked(edit self, map: HeapMap) -> List<Share> {
  var shares = @shares.take(), start: Size = 0
  shares.sort_by_int(share => -share.tally.bytes)
  for end in 1..=shares.size {
    if end < shares.size and shares[end].tally.bytes == shares[start].tally.bytes { continue }
    if end - start > 1 {
      shares[start..end].sort_by(share => map.sites[share.site][..])
    }

    start = end
  }

  shares
}

pub fn total_of(shares: [Share]) -> Tally {
  Tally {
    blocks: shares.sum(share => share.tally.blocks),
    bytes: shares.sum(share => share.tally.bytes),
  }
}

// Returns the nth of the batches that `items` are divided into.
fn batch_of<T>(items: [T], n: Int) -> [T] {
  items[n * items.size / batch_count..(n + 1) * items.size / batch_count]
}

// A leak, the site that it's charged to, and where its shares are among those of its batch.
type Charge { site: u32, head: BlockId, batch: u8, top: Section, beneath: Section }

type Charges { charges: List<Charge>, shares: List<Share> }

pub fn rank_culprits(map: HeapMap, all_leaks: AllLeaks) -> List<Culprit> {
  var batches =
    parallel.filled_by(batch_count, n => charge(map, batch_of(all_leaks.piles, n), u8(n)))
  var charges = List<Charge>()
  charges.reserve_exact(batches.sum(batch => batch.charges.size))
  for edit batch in batches { charges.append(batch.charges.take()) }
  parallel.sort_by_int(edit charges, charge => charge.site)

  by_site = charges.chunks_by(charge => charge.site)
  ranked = parallel.filled_by(batch_count, n => {
    if batch_of(by_site, n).is_empty() { return [] }
    var ledger = Ledger(map)
    batch_of(by_site, n).map(own => culprit_of(map, own, batches, edit ledger))
  })

  var culprits = List<Culprit>()
  for batch in take ranked { culprits.append(batch) }
  culprits.sort_by(culprit => (-culprit.total.bytes, map.sites[culprit.site][..]))
  culprits
}

fn charge(map: HeapMap, piles: [Leaks], batch: u8) -> Charges {
  if piles.is_empty() { return Charges { charges: [], shares: [] } }
  var ledger = Ledger(map), charges = List<Charge>()
  for pile in piles {
    for extent in pile.extents {
      top = ledger.add_section(map, pile.members, extent.start, extent.top_end)
      beneath = ledger.add_section(map, pile.members, extent.top_end, extent.end)
      site = site_to_blame(map, top.of(ledger.shares))
      charges.push(Charge { site, head: pile.members[extent.start], batch, top, beneath })
    }
  }

  Charges { charges, shares: take ledger.shares }
}

inline fn Ledger.add_section(
  edit self,
  map: HeapMap,
  ids: [BlockId],
  start: Size,
  end: Size,
) -> Section {
  for at in start..end {
    if ids.get(at + lookahead) is some(ahead) { map.blocks.prefetch(ahead) }
    @add_block(map, ids[at])
  }

  @end_section()
}

// Returns the site that allocated most of the bytes of a leak's top. Going by addresses would split
// one mistake between sites, wherever the allocator happened to put a cycle's blocks.
fn site_to_blame(map: HeapMap, top: [Share]) -> u32 {
  largest = top.min_by(share => (-share.tally.bytes, map.sites[share.site][..]))
  largest?.site else panic("a top has a block")
}

// The charges are all to one site.
fn culprit_of(map: HeapMap, charges: [Charge], batches: [Charges], edit ledger: Ledger) -> Culprit {
  var leaks = charges.map(charge => Leak {
    head: charge.head,
    top: total_of(charge.top.of(batches[charge.batch].shares)),
    beneath: total_of(charge.beneath.of(batches[charge.batch].shares)),
  })

  leaks.sort_by_int(leak => leak.head)
  leaks.sort_by_int(leak => -leak.total().bytes)
  for charge in charges { ledger.add_all(charge.top.of(batches[charge.batch].shares)) }
  tops = ledger.take_ranked(map)
  for charge in charges {
    ledger.add_all(charge.beneath.of(batches[charge.batch].shares))
  }

  beneath = ledger.take_ranked(map)
  Culprit {
    site: charges[0].site,
    total: total_of(tops).plus(total_of(beneath)),
    leaks,
    tops,
    beneath,
  }
}

// Ranks the call sites of the blocks that only interior pointers keep alive.
pub fn rank_interior_only(map: HeapMap, classes: Classes) -> List<Share> {
  ids = classes.interior_only().members()
  batches = parallel.filled_by(batch_count, n => {
    own = batch_of(ids, n)
    if own.is_empty() { return [] }
    var ledger = Ledger(map)
    _ = ledger.add_section(map, own, 0, own.size)
    take ledger.shares
  })

  var ledger = Ledger(map)
  for shares in batches { ledger.add_all(shares) }
  ledger.take_ranked(map)
}

// Charges each leak to a call site, and ranks the sites by bytes.
part proofs/ranking

import parallel
import ./block_table { BlockTable }
import ./classes { Classes }
import ./heap_map { HeapMap }
import ./leak_finder { Extent, Leaks, divide_up, end_of }
import ./leaks { AllLeaks, are_disjoint, is_member }
import ./pointer { BlockId, are_distinct, is_listed }
import ./results {
  Class, Culprit, Leak, Share, Tally, Unit, amount_of_block, amount_of_blocks, amount_of_shares,
}

// Work is divided into this many batches, each of which needs a table of all the call sites.
const batch_count = 32

// How many blocks ahead their sizes and sites are fetched.
const lookahead = 24

// Adds up tallies by call site, in sections. The open section is `shares[start..]`. A site's
// position may be left over from an earlier section, so it's checked and never cleared.
type Ledger { positions: List<u32>, shares: List<Share> = [], start: Size = 0 }
  claim @start <= @shares.size

fn Ledger.new(map: HeapMap) -> Ledger { Ledger { positions: List.filled(map.sites.size, u32(0)) } }

inline fn Ledger.add(edit self, site: u32, tally: Tally) {
  claim @has_closed_sections_of(old self)
  claim every unit: Unit {
    @open_amount(unit) == (old self).open_amount(unit) + tally.amount(unit)
  }

  position = @positions[site]
  if @start <= position < @shares.size and @shares[position].site == site {
    @shares[position].tally = @shares[position].tally.plus(tally)
  } else {
    @positions[site] = u32(@shares.size)
    @shares.push(Share { site, tally })
  }
}

fn Ledger.add_all(edit self, shares: [Share]) {
  claim @start == old @start
  claim every unit: Unit {
    @open_amount(unit) == (old self).open_amount(unit) + amount_of_shares(shares, unit)
  }

  for share in shares { @add(share.site, share.tally) }
}

// Some of a ledger's shares.
type Section { start: u32, end: u32 }

fn Section.of(self, shares: [Share]) -> [Share] { shares[@start..@end] }

fn Ledger.end_section(edit self) -> Section {
  Section { start: u32(replace(edit @start, @shares.size)), end: u32(@shares.size) }
}

// Empties a ledger of one section. The most bytes come first, and ties go by name.
fn Ledger.take_ranked(edit self, map: HeapMap) -> List<Share> {
  require @start == 0
  claim @shares.is_empty()
  claim every unit: Unit {
    amount_of_shares(result, unit) == (old self).open_amount(unit)
  }

  var shares = @shares.take(), start: Size = 0
  shares.sort_by_int(share => -share.tally.bytes)
  for end in 1..shares.size + 1 {
    invariant is_permutation(shares, old @shares)

    if end < shares.size and shares[end].tally.bytes == shares[start].tally.bytes { continue }
    if end - start > 1 {
      shares[start..end].sort_by(share => map.sites[share.site][..])
    }

    start = end
  }

  shares
}

pub fn total_of(shares: [Share]) -> Tally {
  claim every unit: Unit { result.amount(unit) == amount_of_shares(shares, unit) }

  Tally {
    blocks: shares.sum(share => share.tally.blocks),
    bytes: shares.sum(share => share.tally.bytes),
  }
}

// Returns the nth of the batches that `items` are divided into.
fn batch_of<T>(items: [T], n: Int) -> [T] {
  items[n * items.size / batch_count..(n + 1) * items.size / batch_count]
}

// A leak, the site that it's charged to, and where its shares are among those of its batch.
type Charge {
  site: u32,
  head: BlockId,
  batch: u8,
  top: Section,
  beneath: Section,
  entry: ProofOnly<Entry>,
}

type Charges { charges: List<Charge>, shares: List<Share> }

// What's said of a leak: its head, and how much is in its top and beneath it.
pub spec data Entry {
  head: Int,
  top_blocks: Int,
  top_bytes: Int,
  beneath_blocks: Int,
  beneath_bytes: Int,
}

pub spec fn entry_of(leak: Leak) -> Entry {
  Entry {
    head: leak.head,
    top_blocks: leak.top.blocks,
    top_bytes: leak.top.bytes,
    beneath_blocks: leak.beneath.blocks,
    beneath_bytes: leak.beneath.bytes,
  }
}

pub spec fn true_entry(blocks: BlockTable, members: [BlockId], extent: Extent) -> Entry {
  opaque
  is_there = extent.start < extent.top_end <= extent.end <= members.size
  top = if is_there { members[extent.start..extent.top_end] } else { [] }
  beneath = if is_there { members[extent.top_end..extent.end] } else { [] }
  Entry {
    head: top.first() else 0,
    top_blocks: amount_of_blocks(blocks, top, :blocks),
    top_bytes: amount_of_blocks(blocks, top, :bytes),
    beneath_blocks: amount_of_blocks(blocks, beneath, :blocks),
    beneath_bytes: amount_of_blocks(blocks, beneath, :bytes),
  }
}

// A way to add up leaks: by their blocks or bytes, or by counting those that say one thing.
pub spec type Measure = amount(Unit) | copies_of(Entry)

pub spec fn Entry.weight(self, measure: Measure) -> Int {
  match measure {
    :amount(unit) => if unit == :blocks {
      @top_blocks + @beneath_blocks
    } else {
      @top_bytes + @beneath_bytes
    }
    :copies_of(entry) => Int(self == entry)
  }
}

pub spec fn weight_of_extents(
  blocks: BlockTable,
  members: [BlockId],
  extents: [Extent],
  measure: Measure,
) -> Int {
  extents.sum(extent => true_entry(blocks, members, extent).weight(measure))
}

pub spec fn weight_of_piles(blocks: BlockTable, piles: [Leaks], measure: Measure) -> Int {
  piles.sum(pile => weight_of_extents(blocks, pile.members, pile.extents, measure))
}

pub spec fn weight_of_leaks(leaks: [Leak], measure: Measure) -> Int {
  leaks.sum(leak => entry_of(leak).weight(measure))
}

pub spec fn weight_of_culprits(culprits: [Culprit], measure: Measure) -> Int {
  culprits.sum(culprit => weight_of_leaks(culprit.leaks, measure))
}

// Whether its total is that of its leaks, and also that of its rows.
pub spec fn adds_up(culprit: Culprit) -> Bool {
  every unit: Unit {
    culprit.total.amount(unit) == weight_of_leaks(culprit.leaks, :amount(unit))
      and culprit.total.amount(unit)
        == amount_of_shares(culprit.tops, unit) + amount_of_shares(culprit.beneath, unit)
  }
}

pub spec fn amount_of_culprits(culprits: [Culprit], unit: Unit) -> Int {
  culprits.sum(culprit => culprit.total.amount(unit))
}

// How much the blocks of a class come to, with each counted once.
pub spec fn amount_of_class(blocks: BlockTable, classes: Classes, class: Class, unit: Unit) -> Int {
  range_list(0, classes.block_count)
    .sum(id => if classes.class_of(id) == class { amount_of_block(blocks, id, unit) } else { 0 })
}

pub fn rank_culprits(map: HeapMap, all_leaks: AllLeaks) -> List<Culprit> {
  proved require are_disjoint(all_leaks.piles)

  // Each leak is charged to just one call site, with its true head, top and amount beneath.
  claim every measure: Measure {
    weight_of_culprits(result, measure) == weight_of_piles(map.blocks, all_leaks.piles, measure)
  }

  claim every culprit in result { adds_up(culprit) }

  var batches = parallel.filled_by(batch_count, n => charge_batch(map, all_leaks.piles, n))
  var charges = take_charges(edit batches, proof_only(map.blocks), all_leaks.piles)
  spec unsorted = charges
  parallel.sort_by_int(edit charges, charge => charge.site)
  proof order_of_charges_is_ignored(charges, unsorted, batches)

  by_site = charges.chunks_by(charge => charge.site)
  prove every own in by_site { are_backed(own, batches) }
  ranked = parallel.filled_by(batch_count, n => culprits_of(map, batch_of(by_site, n), batches))
  var culprits = join_culprits(ranked, by_site)
  culprits.sort_by(culprit => (-culprit.total.bytes, map.sites[culprit.site][..]))
  prove every measure: Measure {
    weight_of_culprits(culprits, measure) == weight_of_charges(unsorted, measure)
  } by {
    runs_weigh_as_charges(by_site, measure)
  }

  culprits
}

fn charge_batch(map: HeapMap, all_piles: [Leaks], batch: Int) -> Charges {
  require 0 <= batch < batch_count
  proved require are_disjoint(all_piles)
  claim result.are_for(map.blocks, batch_of(all_piles, batch), batch)

  piles = batch_of(all_piles, batch)
  if piles.is_empty() { return Charges { charges: [], shares: [] } }
  var ledger = Ledger(map), charges = List<Charge>()
  for pile in piles { charge_pile(map, pile, u8(batch), edit ledger, edit charges) }

  Charges { charges, shares: take ledger.shares }
}

inline fn charge_pile(
  map: HeapMap,
  pile: Leaks,
  batch: u8,
  edit ledger: Ledger,
  edit charges: List<Charge>,
) {
  proved require divide_up(pile.extents, pile.members.size), ledger.start == ledger.shares.size
  proved require every charge in charges {
    charge.batch == batch and charge.is_backed_by(ledger.shares)
  }

  claim ledger.start == ledger.shares.size
  claim every charge in charges { charge.batch == batch and charge.is_backed_by(ledger.shares) }
  claim every measure: Measure {
    weight_of_charges(charges, measure)
      == weight_of_charges(old charges, measure)
        + weight_of_extents(map.blocks, pile.members, pile.extents, measure)
  }

  for extent in pile.extents {
    added = ledger.charge(map, pile.members, extent, batch)
    charges.push(added)
  }
}

inline fn Ledger.charge(
  edit self,
  map: HeapMap,
  members: [BlockId],
  extent: Extent,
  batch: u8,
) -> Charge {
  proved require @start == @shares.size, extent.start < extent.top_end <= extent.end <= members.size
  claim @start == @shares.size and (old @shares).is_prefix_of(@shares)
  claim result.batch == batch and result.is_backed_by(@shares)
  claim result.entry == true_entry(map.blocks, members, extent)

  top = @add_section(map, members, extent.start, extent.top_end)
  beneath = @add_section(map, members, extent.top_end, extent.end)
  Charge {
    site: site_to_blame(map, top.of(@shares)),
    head: members[extent.start],
    batch,
    top,
    beneath,
    entry: proof_only(true_entry(map.blocks, members, extent)),
  }
}

inline fn Ledger.add_section(
  edit self,
  map: HeapMap,
  ids: [BlockId],
  start: Size,
  end: Size,
) -> Section {
  proved require @start == @shares.size, start <= end <= ids.size
  claim @start == @shares.size and (old @shares).is_prefix_of(@shares)
  claim result.start == old @start and result.end == @shares.size
  claim every unit: Unit {
    amount_of_shares(@shares[result.start..result.end], unit)
      == amount_of_blocks(map.blocks, ids[start..end], unit)
  }

  for at in start..end {
    if ids.get(at + lookahead) is some(ahead) { map.blocks.prefetch(ahead) }
    @add(map.blocks.site(ids[at]), Tally { blocks: 1, bytes: map.blocks.size(ids[at]) })
  }

  @end_section()
}

// Moves all the batches' charges into one list.
fn take_charges(
  edit batches: [Charges],
  blocks: ProofOnly<BlockTable>,
  piles: [Leaks],
) -> List<Charge> {
  proved require batches.size == batch_count
  proved require every n, batch in batches { batch.are_for(blocks, batch_of(piles, n), n) }
  claim are_backed(result, batches)
  claim every measure: Measure {
    weight_of_charges(result, measure) == weight_of_piles(blocks, piles, measure)
  }

  var charges = List<Charge>()
  charges.reserve_exact(batches.sum(batch => batch.charges.size))
  for n in 0..batch_count {
    invariant every measure: Measure {
      weight_of_charges(charges, measure)
        == weight_of_piles(blocks, piles[..n * piles.size / batch_count], measure)
    }

    charges.append(batches[n].charges.take())
  }

  charges
}

fn join_culprits(take batches: List<List<Culprit>>, by_site: [[Charge]]) -> List<Culprit> {
  proved require batches.size == batch_count
  proved require every n, batch in batches { are_culprits_of(batch, batch_of(by_site, n)) }
  claim are_culprits_of(result, by_site)

  var culprits = List<Culprit>()
  for n, batch in take batches {
    invariant are_culprits_of(culprits, by_site[..n * by_site.size / batch_count])

    culprits.append(batch)
  }

  culprits
}

// Returns the site that allocated most of the bytes of a leak's top. Going by addresses would split
// one mistake between sites, wherever the allocator happened to put a cycle's blocks.
fn site_to_blame(map: HeapMap, top: [Share]) -> u32 {
  largest = top.min_by(share => (-share.tally.bytes, map.sites[share.site][..]))
  largest?.site else panic("a top has a block")
}

fn culprits_of(map: HeapMap, by_site: [[Charge]], batches: [Charges]) -> List<Culprit> {
  proved require every own in by_site { are_backed(own, batches) }
  claim are_culprits_of(result, by_site)

  if by_site.is_empty() { return [] }
  var ledger = Ledger(map), culprits = List<Culprit>()
  culprits.reserve_exact(by_site.size)
  for own in by_site { culprits.push(culprit_of(map, own, batches, edit ledger)) }

  culprits
}

// The charges are all to one site.
fn culprit_of(map: HeapMap, charges: [Charge], batches: [Charges], edit ledger: Ledger) -> Culprit {
  proved require ledger.shares.is_empty(), are_backed(charges, batches)
  claim ledger.shares.is_empty() and adds_up(result)
  claim every measure: Measure {
    weight_of_leaks(result.leaks, measure) == weight_of_charges(charges, measure)
  }

  leaks = ranked_leaks(charges, batches)
  for n, charge in charges {
    invariant ledger.start == 0 and every unit: Unit {
      ledger.open_amount(unit) == amount_in_tops(charges[..n], unit)
    }

    ledger.add_all(charge.top.of(batches[charge.batch].shares))
  }

  tops = ledger.take_ranked(map)
  for n, charge in charges {
    invariant ledger.start == 0 and every unit: Unit {
      ledger.open_amount(unit) == amount_beneath(charges[..n], unit)
    }

    ledger.add_all(charge.beneath.of(batches[charge.batch].shares))
  }

  beneath = ledger.take_ranked(map)
  proof weight_is_top_and_beneath(charges, :blocks)
  Culprit {
    site: charges[0].site,
    total: total_of(tops).plus(total_of(beneath)),
    leaks,
    tops,
    beneath,
  }
}

// The most bytes come first, and ties go by address.
fn ranked_leaks(charges: [Charge], batches: [Charges]) -> List<Leak> {
  proved require are_backed(charges, batches)
  claim every measure: Measure {
    weight_of_leaks(result, measure) == weight_of_charges(charges, measure)
  }

  var leaks = charges.map(charge => Leak {
    head: charge.head,
    top: total_of(charge.top.of(batches[charge.batch].shares)),
    beneath: total_of(charge.beneath.of(batches[charge.batch].shares)),
  })

  spec unsorted = leaks
  prove every n, leak in leaks { entry_of(leak) == charges[n].entry }
  leaks.sort_by_int(leak => leak.head)
  leaks.sort_by_int(leak => -leak.total().bytes)
  prove every measure: Measure {
    weight_of_leaks(leaks, measure) == weight_of_charges(charges, measure)
  } by {
    leaks_weigh_as_charges(unsorted, charges, measure)
  }

  leaks
}

// Ranks the call sites of the blocks that only interior pointers keep alive.
pub fn rank_interior_only(map: HeapMap, classes: Classes) -> List<Share> {
  claim every unit: Unit {
    amount_of_shares(result, unit) == amount_of_class(map.blocks, classes, :interior_only, unit)
  }

  set = classes.interior_only()
  ids = set.members()
  batches = parallel.filled_by(batch_count, n => shares_of(map, batch_of(ids, n)))
  var ledger = Ledger(map)
  for n, shares in batches {
    invariant ledger.start == 0 and every unit: Unit {
      ledger.open_amount(unit)
        == amount_of_blocks(map.blocks, ids[..n * ids.size / batch_count], unit)
    }

    ledger.add_all(shares)
  }

  proof list_makes_up_class(map.blocks, classes, :interior_only, ids, :blocks)
  proof list_makes_up_class(map.blocks, classes, :interior_only, ids, :bytes)
  ledger.take_ranked(map)
}

fn shares_of(map: HeapMap, ids: [BlockId]) -> List<Share> {
  claim every unit: Unit {
    amount_of_shares(result, unit) == amount_of_blocks(map.blocks, ids, unit)
  }

  if ids.is_empty() { return [] }
  var ledger = Ledger(map)
  _ = ledger.add_section(map, ids, 0, ids.size)
  take ledger.shares
}

// Each lost block, and each lost byte, is charged to just one call site.
pub proof fn culprits_make_up_the_lost(
  blocks: BlockTable,
  classes: Classes,
  all_leaks: AllLeaks,
  culprits: [Culprit],
  unit: Unit,
) {
  require all_leaks.have_each_lost_block_once(classes),
    every culprit in culprits { adds_up(culprit) }
  require weight_of_culprits(culprits, :amount(unit))
    == weight_of_piles(blocks, all_leaks.piles, :amount(unit))
  claim amount_of_culprits(culprits, unit) == amount_of_class(blocks, classes, :lost, unit)

  piles_weigh_as_members(blocks, all_leaks.piles, classes.block_count, unit)
}

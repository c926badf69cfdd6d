// Why no step of the ranking drops a block, or counts one twice.
part of ranking

spec fn Ledger.open_amount(self, unit: Unit) -> Int { amount_of_shares(@shares[@start..], unit) }

spec fn Ledger.has_closed_sections_of(self, before: Ledger) -> Bool {
  @start == before.start and @shares[..@start] == before.shares[..@start]
}

spec fn Entry.top(self, unit: Unit) -> Int {
  if unit == :blocks { @top_blocks } else { @top_bytes }
}

spec fn Entry.beneath(self, unit: Unit) -> Int {
  if unit == :blocks { @beneath_blocks } else { @beneath_bytes }
}

// Whether its sections of the shares add up to what its entry says.
spec fn Charge.is_backed_by(self, shares: [Share]) -> Bool {
  @head == @entry.head
    and @top.start <= @top.end <= shares.size
    and @beneath.start <= @beneath.end <= shares.size
    and every unit: Unit {
      amount_of_shares(shares[@top.start..@top.end], unit) == @entry.top(unit)
        and amount_of_shares(shares[@beneath.start..@beneath.end], unit) == @entry.beneath(unit)
    }
}

spec fn are_backed(charges: [Charge], batches: [Charges]) -> Bool {
  every charge in charges {
    charge.batch < batches.size and charge.is_backed_by(batches[charge.batch].shares)
  }
}

spec fn weight_of_charges(charges: [Charge], measure: Measure) -> Int {
  charges.sum(charge => charge.entry.weight(measure))
}

spec fn weight_of_runs(runs: [[Charge]], measure: Measure) -> Int {
  runs.sum(run => weight_of_charges(run, measure))
}

spec fn amount_in_tops(charges: [Charge], unit: Unit) -> Int {
  charges.sum(charge => charge.entry.top(unit))
}

spec fn amount_beneath(charges: [Charge], unit: Unit) -> Int {
  charges.sum(charge => charge.entry.beneath(unit))
}

spec fn Charges.are_for(self, blocks: BlockTable, piles: [Leaks], batch: Int) -> Bool {
  (every charge in @charges { charge.batch == batch and charge.is_backed_by(@shares) })
    and every measure: Measure {
      weight_of_charges(@charges, measure) == weight_of_piles(blocks, piles, measure)
    }
}

spec fn are_culprits_of(culprits: [Culprit], by_site: [[Charge]]) -> Bool {
  (every culprit in culprits { adds_up(culprit) }) and every measure: Measure {
    weight_of_culprits(culprits, measure) == weight_of_runs(by_site, measure)
  }
}

proof fn order_of_charges_is_ignored(charges: [Charge], before: [Charge], batches: [Charges]) {
  require is_permutation(charges, before), are_backed(before, batches)
  claim are_backed(charges, batches)
  claim every measure: Measure {
    weight_of_charges(charges, measure) == weight_of_charges(before, measure)
  }
}

proof fn runs_weigh_as_charges(runs: [[Charge]], measure: Measure) {
  claim weight_of_runs(runs, measure) == weight_of_charges(runs.flat_map(run => run), measure)
  decreases runs.size

  if runs.last() is some(last) {
    earlier = runs[..runs.size - 1]
    runs_weigh_as_charges(earlier, measure)
  }
}

proof fn weight_is_top_and_beneath(charges: [Charge], unit: Unit) {
  claim weight_of_charges(charges, :amount(unit))
    == amount_in_tops(charges, unit) + amount_beneath(charges, unit)
}

proof fn leaks_weigh_as_charges(leaks: [Leak], charges: [Charge], measure: Measure) {
  require leaks.size == charges.size, every n, leak in leaks { entry_of(leak) == charges[n].entry }
  claim weight_of_leaks(leaks, measure) == weight_of_charges(charges, measure)
  decreases leaks.size

  if leaks.size > 0 {
    leaks_weigh_as_charges(leaks[..leaks.size - 1], charges[..leaks.size - 1], measure)
  }
}

// How much the blocks below `limit` that are in the list come to, with each counted once.
spec fn amount_listed(blocks: BlockTable, ids: [BlockId], limit: Int, unit: Unit) -> Int {
  range_list(0, limit)
    .sum(id => if is_listed(ids, id) { amount_of_block(blocks, id, unit) } else { 0 })
}

proof fn distinct_blocks_count_once(blocks: BlockTable, ids: [BlockId], limit: Int, unit: Unit) {
  require limit >= 0, are_distinct(ids), every id in ids { id < limit }
  claim amount_of_blocks(blocks, ids, unit) == amount_listed(blocks, ids, limit, unit)
  decreases ids.size

  if ids.last() is some(last) {
    earlier = ids[..ids.size - 1]
    distinct_blocks_count_once(blocks, earlier, limit, unit)
    sum_differs_at(
      range_list(0, limit),
      last,
      id => if is_listed(ids, id) { amount_of_block(blocks, id, unit) } else { 0 },
      id => if is_listed(earlier, id) { amount_of_block(blocks, id, unit) } else { 0 },
    )
  }
}

proof fn list_makes_up_class(
  blocks: BlockTable,
  classes: Classes,
  class: Class,
  ids: [BlockId],
  unit: Unit,
) {
  require are_distinct(ids), every id in ids { id < classes.block_count }
  require every id in 0..classes.block_count {
    is_listed(ids, id) == (classes.class_of(id) == class)
  }

  claim amount_of_blocks(blocks, ids, unit) == amount_of_class(blocks, classes, class, unit)

  distinct_blocks_count_once(blocks, ids, classes.block_count, unit)
}

proof fn extents_weigh_as_members(blocks: BlockTable, pile: Leaks, count: Int, unit: Unit) {
  require divide_up(pile.extents, pile.members.size), 0 <= count <= pile.extents.size
  claim weight_of_extents(blocks, pile.members, pile.extents[..count], :amount(unit))
    == amount_of_blocks(blocks, pile.members[..end_of(pile.extents, count)], unit)

  decreases count

  if count > 0 {
    (members, extent) = (pile.members, pile.extents[count - 1])
    extents_weigh_as_members(blocks, pile, count - 1, unit)
    prove members[..extent.end]
      == members[..extent.start]
        + members[extent.start..extent.top_end]
        + members[extent.top_end..extent.end]
  }
}

proof fn piles_weigh_as_members(blocks: BlockTable, piles: [Leaks], limit: Int, unit: Unit) {
  require limit >= 0,
    are_disjoint(piles),
    every pile in piles {
      every id in pile.members { id < limit }
    }

  claim weight_of_piles(blocks, piles, :amount(unit))
    == range_list(0, limit)
      .sum(id => if is_member(piles, id) { amount_of_block(blocks, id, unit) } else { 0 })

  decreases piles.size

  if piles.last() is some(last) {
    earlier = piles[..piles.size - 1]
    piles_weigh_as_members(blocks, earlier, limit, unit)
    extents_weigh_as_members(blocks, last, last.extents.size, unit)
    distinct_blocks_count_once(blocks, last.members, limit, unit)

    prove range_list(0, limit)
        .sum(id => if is_member(piles, id) { amount_of_block(blocks, id, unit) } else { 0 })
      == range_list(0, limit)
          .sum(id => if is_member(earlier, id) { amount_of_block(blocks, id, unit) } else { 0 })
        + amount_listed(blocks, last.members, limit, unit)
  }
}

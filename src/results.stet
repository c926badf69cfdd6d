// What's found out about a heap. The fast code and the plain versions in plain/ both give these.
import ./block_table { Block, BlockTable }
import ./pointer { BlockId }

pub table Class | title: Str {
  reachable     | "reachable"
  interior_only | "interior only"
  lost          | "lost"
}

pub data Tally { blocks: Int = 0, bytes: Int = 0 }

pub fn Tally.add(edit self, block: Block) {
  @blocks += 1
  @bytes += block.size
}

pub fn Tally.plus(self, other: Tally) -> Tally {
  Tally { blocks: @blocks + other.blocks, bytes: @bytes + other.bytes }
}

// Claims count blocks and bytes in the same way.
pub spec type Unit = blocks | bytes

pub spec fn Tally.amount(self, unit: Unit) -> Int {
  if unit == :blocks { @blocks } else { @bytes }
}

pub spec fn amount_of_block(blocks: BlockTable, id: Int, unit: Unit) -> Int {
  if unit == :blocks { 1 } else { blocks.size_of(id) }
}

pub spec fn amount_of_blocks(blocks: BlockTable, ids: [BlockId], unit: Unit) -> Int {
  ids.sum(id => amount_of_block(blocks, id, unit))
}

pub data Totals {
  reachable: Tally = Tally {},
  interior_only: Tally = Tally {},
  lost: Tally = Tally {},
}

pub fn Totals.all(self) -> Tally { @reachable.plus(@interior_only).plus(@lost) }

// For each block, the head of its leak if it's lost, and whether it's in that leak's top.
pub data Grouping { heads: List<BlockId?>, is_top: List<Bool> }

pub data Leak { head: BlockId, top: Tally, beneath: Tally }

pub fn Leak.total(self) -> Tally { @top.plus(@beneath) }

// Some blocks that one call site allocated.
pub data Share { site: u32, tally: Tally }

pub spec fn amount_of_shares(shares: [Share], unit: Unit) -> Int {
  shares.sum(share => share.tally.amount(unit))
}

// A call site that has leaks. `tops` and `beneath` say who allocated their blocks. Each list has
// the most bytes first.
pub data Culprit {
  site: u32,
  total: Tally,
  leaks: List<Leak>,
  tops: List<Share>,
  beneath: List<Share>,
}

// Rules out most of the addresses that are in long gaps between regions, with no search.
//
// Without its top two bytes, text looks like an address: six small letters are somewhere from 0x61…
// to 0x7a…, which is between a process's heap and its stack.
import ./block_index { BlockIndex, is_pointer_to }
import ./block_table { BlockTable }
import ./layout { Layout }

// The zones divide up the addresses that the longest tag leaves.
const zone_count = 4096
const zone_size = (1 << 48) / zone_count

// Has a 1 for each zone that's vacant. One more item stands for all the higher addresses.
pub type Vacancies { zones: List<u32> } where zones.size == zone_count + 1

// Whether no address that it rules out points into a block.
pub spec fn Vacancies.is_of(self, layout: Layout, blocks: BlockTable) -> Bool {
  every address: u64 {
    if @rules_out(address) { is_pointer_to(blocks, layout.target_of(address), none) }
  }
}

// Returns none if it would rule out nothing between the first block and the last.
pub fn find(layout: Layout, blocks: BlockTable, index: BlockIndex) -> Vacancies? {
  proved require index.is_of(blocks)
  claim if result is some(found) { found.is_of(layout, blocks) }

  var zones = List.filled(zone_count + 1, u32(0)), is_useful = false
  for n in 0..zone_count {
    // All of a gap's addresses have one offset.
    (low, high) = (u64(n * zone_size), u64((n + 1) * zone_size - 1))
    offset = layout.offset_of(low)
    if offset != layout.offset_of(high) { continue }
    prove every address: u64 {
      if low <= address <= high { layout.target_of(address) == offset }
    } by {
      // Its offset is between those of the zone's two ends.
      layout.targets_never_fall(low, address)
      layout.targets_never_fall(address, high)
    }

    if index.pointer_to(blocks, offset) is not none { continue }
    zones[n] = 1
    is_useful |= index.first <= offset < index.first + index.size
  }

  if is_useful { Vacancies { zones } } else { none }
}

pub inline fn Vacancies.rules_out(self, address: u64) -> Bool {
  @zones[Int(min(address / zone_size, zone_count))] != 0
}

// A slow, plain leak checker, written from the spec. It calls none of the program's code.
import ./samples { Sample }

pub data Hit { block: Int, is_interior: Bool }

fn hit(sample: Sample, value: u64) -> Hit? {
  for id, block in sample.blocks {
    if value == block.address { return Hit { block: id, is_interior: false } }
    if value > block.address and value - block.address < block.size {
      return Hit { block: id, is_interior: true }
    }
  }

  none
}

// The pointers in the aligned words of some memory.
pub fn hits_in(sample: Sample, address: u64, size: u64) -> List<Hit> {
  var hits = List<Hit>()
  for i in 0..Int(size) - 7 {
    if (address + u64(i)) % 8 != 0 { continue }
    word = sample.image.load_le64(Int(address - sample.base) + i)
    if hit(sample, word) is some(found) { hits.push(found) }
  }

  hits
}

pub fn root_hits(sample: Sample) -> List<Hit> {
  sample.roots.flat_map(((address, size)) => hits_in(sample, address, size))
    + sample.registers.filter_map(value => hit(sample, value))
}

// A block's position in the map, whose blocks are in order of address.
pub type BlockId = u32 where it < 1 << 31

pub spec fn is_listed(ids: [BlockId], id: Int) -> Bool {
  any each in ids { each == id }
}

pub spec fn are_distinct(ids: [BlockId]) -> Bool {
  every later in 0..ids.size {
    every n in 0..later { ids[n] != ids[later] }
  }
}

pub spec fn are_increasing(ids: [BlockId]) -> Bool {
  every later in 0..ids.size {
    every n in 0..later { ids[n] < ids[later] }
  }
}

// A word that points into a block. It takes just 32 bits, since a heap may be full of them.
pub type Pointer { bits: u32 }

pub fn Pointer.new(target: BlockId, is_interior: Bool) -> Pointer {
  claim result.target() == target and result.is_interior() == is_interior

  Pointer { bits: target * 2 + u32(is_interior) }
}

pub fn Pointer.target(self) -> BlockId { @bits / 2 }

// Whether it points past the block's first byte.
pub fn Pointer.is_interior(self) -> Bool { @bits % 2 == 1 }

// How many of a pointer's top bits are a tag, and not part of its address.
pub type TagBits = Int where 0 <= it <= 16

pub inline fn without_tag(value: u64, tag_bits: TagBits) -> u64 {
  claim every k in 0..64 {
    has_bit(result, k) == (k < 64 - tag_bits and has_bit(value, k))
  }

  value & (u64.max_value() >> tag_bits)
}

// Whatever its tag, a pointer is left with just its address.
pub proof fn a_tag_changes_nothing(address: u64, tag: u64, tag_bits: TagBits) {
  require address.leading_zeros() >= tag_bits, tag.trailing_zeros() >= 64 - tag_bits
  claim without_tag(tag | address, tag_bits) == address
}

// Which pointers a search goes through.
pub type Follow = start_pointers | any_pointer

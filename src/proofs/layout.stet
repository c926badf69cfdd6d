// Why each way of searching the stretches finds the offset that a value points at.
part of layout

spec fn Stretch.is_at(self, address: Int, offset: Int) -> Bool {
  @address <= address < @address + @size and offset - @offset == address - @address
}

// Whether there's a gap between them, both in addresses and in offsets.
spec fn Stretch.is_before(self, later: Stretch) -> Bool {
  @address + @size < later.address and @offset + @size < later.offset
}

spec fn are_apart(stretches: [Stretch]) -> Bool {
  every n, later in stretches {
    every k in 0..n { stretches[k].is_before(later) }
  }
}

// Whether the search for an address ends at one of the `count` stretches from `first`.
spec fn is_found_among(stretches: [Stretch], address: u64, first: Int, count: Int) -> Bool {
  0 <= first < first + count <= stretches.size
    and (first == 0 or stretches[first].address <= address)
    and (first + count == stretches.size or address < stretches[first + count].address)
}

spec fn is_found(stretches: [Stretch], address: u64, n: Int) -> Bool {
  is_found_among(stretches, address, n, 1)
}

proof fn Layout.found_has_target(self, address: u64, n: Int) {
  require is_found(@stretches, address, n)

  spec stretch = @stretches[n]
  claim @target_of(address)
    == if address < stretch.address { -1 } else { Int(stretch.offset_of(address)) }
}

pub spec fn Layout.is_measured(self, address: u64, origin: Int, distance: u64) -> Bool {
  if @target_of(address) >= origin { origin + distance == @target_of(address) }
}

// Whether the first `count` values are measured, and the rest are still addresses.
spec fn Layout.are_measured_to(
  self,
  addresses: [u64],
  origin: Int,
  values: [u64],
  count: Int,
) -> Bool {
  values.size == addresses.size and every n, value in values {
    if n < count { @is_measured(addresses[n], origin, value) } else { value == addresses[n] }
  }
}

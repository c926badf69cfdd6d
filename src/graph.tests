fn to(target: BlockId) -> Pointer { Pointer(target, is_interior: false) }

test "a graph gives back each block's pointers" {
  drawn = Graph(3, [to(2)], [Segment([0, 2, 2], [to(1), to(2), to(0)])])
  expect drawn.pointers_in(0) == [to(1), to(2)]
  expect drawn.pointers_in(1) == []
  expect drawn.pointers_in(2) == [to(0)]
}

test "a segment's starts are in order only if none is before the last, or beyond the end" {
  expect are_in_order([], 0) and are_in_order([0, 0, 2], 2)
  expect not are_in_order([3], 2)
  expect not are_in_order([0, 3], 2)
  expect not are_in_order([1, 0, 2], 2)
}

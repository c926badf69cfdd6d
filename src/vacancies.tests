import ./heap_map

fn vacancies_of(lines: Str) -> Vacancies? {
  map = heap_map.parse("{lines}end")
  find(map.layout, map.blocks, BlockIndex(map.blocks))
}

test "text is ruled out, but not a zone that has just one byte of a block" {
  found = vacancies_of("""
    image 0x555ffffffff8 9
    image 0x7f0ffffffff8 8
    block 0x555ffffffff8 9 into_a_zone
    block 0x7f0fffffffff 0 last_in_a_zone

    """)
    else panic("there's a long gap")
  expect found.rules_out(0x6c65_6820_6161)
  expect found.rules_out(0x5570_0000_0000) and found.rules_out(0x7eff_ffff_ffff)
  expect not found.rules_out(each(0x555f_ffff_fff8, 0x5560_0000_0000, 0x7f0f_ffff_ffff))
}

test "a higher address than the zones have isn't ruled out" {
  found = vacancies_of(
    "image 8 8\nimage 0x1000000000000 8\nblock 8 8 a\nblock 0x1000000000000 8 b\n"
  ) else panic("there's a long gap")
  expect found.rules_out(0xffff_ffff_ffff)
  expect not found.rules_out(each(1 << 48, u64.max_value()))
}

test "with no long gap between blocks, there's nothing to rule out" {
  expect vacancies_of("image 8 8\n") is none
  expect vacancies_of("image 8 8\nimage 0x555500000000 8\nblock 0x555500000000 8 a\n") is none
  expect vacancies_of("image 8 8\nimage 0x1000 8\nblock 8 8 a\nblock 0x1000 8 b\n") is none
}

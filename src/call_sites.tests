fn number_in(edit sites: CallSites, text: Str) -> u32? {
  ending = Ending(text.pad_end(ending_size), text.size)
  sites.cached(ending) else sites.learn(ending, text)
}

test "more call sites than the cache holds keep their numbers" {
  var sites = CallSites()
  for _ in 0..2 {
    for n in 0..slot_count / 2 + 100 { expect number_in(edit sites, "site {n}\n") == u32(n) }
  }
}

test "names that differ only at their ends are told apart, at any length" {
  var sites = CallSites()
  start = each("x", "\u{0}")
  for _ in 0..2 {
    for size in 0..ending_size + 5 {
      expect number_in(edit sites, "{start.repeat(size)}a\n") == u32(2 * size)
      expect number_in(edit sites, "{start.repeat(size)}b\n") == u32(2 * size + 1)
    }
  }
}

test "more call sites than the cache holds keep their numbers" {
  var sites = CallSites()
  for _ in 0..2 {
    for n in 0..slot_count / 2 + 100 {
      ending = "site {n}\n"
      expect sites.read(ending.pad_end(ending_size)) == (u32(n), ending.size)
    }
  }
}

import ./heap_map
import ./line_by_line
import ./samples

fn check(text: [u8]) {
  expect line_by_line.outcome(() => heap_map.parse(text)) == line_by_line.outcome_of(text)
}

test "the quick reader agrees with reading a line at a time, on random maps" (seed: u64) {
  check(samples.random_map_text(seed, has_regions: each(false, true)))
}

// A line is only read quickly if this much comes after it.
const padding = "#".repeat(reach)

test "a block line with any one byte changed reads as it does a line at a time" {
  line = "block 0x7fA0 4096 f\n"
  for at in 0..line.size {
    for byte in 0..256 {
      var changed = copy line.bytes
      changed[at] = u8(byte)
      check(concat(["image 0x1000 0x100000\n", changed, padding, "\nend"]))
    }
  }
}

test "a call site with a CR reads as it does a line at a time, even after the same one without" {
  site = "f ".repeat(each(2, call_sites.ending_size))
  for at in 0..=site.size {
    check("image 0 64\nblock 8 8 {site}\r\nblock 16 8 {site[..at]}\r{site[at..]}\n{padding}\nend")
  }
}

test "a block at a region's edge, or with no call site, reads as it does a line at a time" {
  line = each(
    "0x0 1 f",
    "0x1 15 f",
    "0x1 16 f",
    "0xf 0 f",
    "0x10 0 f",
    "0x8 1 ",
    "0x8 1  \r",
    "0x 1 f",
    "0x8  f",
  )
  check("image {each(0, 8)} 16\nblock {line}\n{padding}\nend")
}

test "the quick reader takes the usual lines, up to the stop and the limit" {
  text = "block 0x10 8 f\nblock 24 0x8 g\nblock 0x20 8 f\n{padding}"
  layout = heap_map.parse("image 0 64\nend").layout
  var blocks = block_table.Builder(64), sites = CallSites(), reader = Reader()
  expect reader.read(text, text.size, 9, layout, edit blocks, edit sites)
    == Progress { bytes: 45, lines: 3 }
  expect reader.read(text, 15, 9, layout, edit blocks, edit sites)
    == Progress { bytes: 15, lines: 1 }
  expect reader.read(text, text.size, 2, layout, edit blocks, edit sites)
    == Progress { bytes: 30, lines: 2 }
}

test "a run of empty lines may follow a block line" {
  for blocks in [1, 2, 3, 126, 127] {
    lines = List.filled_by(blocks, n => "block 0x{(n + 1).hex(1)} 1 f\n").join("")
    for shift in 0..window_size {
      check("image 0 256\n{lines}block 255 1 {"g".repeat(shift + 1)}{"\n".repeat(200)}end")
    }
  }
}

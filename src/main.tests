// Runs the real main on a simulated machine. src/scenes has a file of such tests for each subject,
// and the helpers that several of those share are here.
import random
import sim
import server/scenarios { CommandResult, main_host, run_command, start_command, write_file }
import ./model
import ./samples { Sample }

pub fn with_tool(scene: fn()) { scenarios.run(main, autostart: false, scene) }

// Saves the two inputs, and runs the tool on them.
pub fn check_files(image: [u8], map: Str, options: Str = "") -> CommandResult {
  write_file("image", image)
  write_file("map", map)
  run_command("image map {options}")
}

pub fn check(sample: Sample, options: Str = "") -> CommandResult {
  check_files(sample.image, sample.map_text(), options)
}

pub fn words(values: [u64]) -> List<u8> {
  var bytes = List<u8>()
  for value in values { bytes.put_le64(value) }
  bytes
}

pub fn zeros(size: Size) -> List<u8> { List.filled(size, u8(0)) }

// The first line that `--blocks` prints.
pub const list_heading: Text = "address\tsize\tclass\tleak\trole\tsite\n"

pub fn refusal(message: Str) -> CommandResult {
  CommandResult { exit_code: 2, stderr: "lostblocks: {message}\n" }
}

pub const cut_short = "in the map, there's no end line, so it may have been cut short"

pub fn warning(root: u64) -> Text {
  "lostblocks: warning: the root at 0x{root.hex(1)} covers more than one block, so leaks may be missed\n"
}

pub fn plain_list(sample: Sample) -> CommandResult {
  (names, places) = (model.class_names(sample), model.places(sample))
  var expected = list_heading
  for id, block in sample.blocks {
    expected.add("0x{block.address.hex(1)}\t{block.size}\t{names[id].replace(" ", "_")}\t")
    if places[id] is some(place) {
      expected.add("0x{sample.blocks[place.head].address.hex(1)}\t")
      expected.add(if place.is_top { "leaked" } else { "beneath" })
    } else {
      expected.add("-\t-")
    }

    expected.add("\t{block.site}\n")
  }

  stderr = if model.covering_root(sample) is some(root) { warning(root) } else { "" }
  CommandResult { exit_code: u8(names.has("lost")), stdout: expected, stderr }
}

test "a heap with nothing lost exits with 0" with scenarios {
  with_tool(() => {
    expect check(samples.drawn(2, "*a ab")) == CommandResult {
      stdout: """
                       blocks  bytes
        reachable           2    128
        interior only       0      0
        lost                0      0
        total               2    128

        No blocks are lost.

        """,
    }

    expect check(samples.drawn(0, "")).exit_code == 0
    expect check(samples.drawn(1, "*A")).exit_code == 0
    expect check(samples.drawn(1, "")).exit_code == 1
  })
}

test "a report with every part" with scenarios {
  var sample = samples.drawn(10, "*a aB bc de ed ef fg gf hA")
  for id in [7, 8, 9] { sample.blocks[id].site = "list.c:9" }
  sample.blocks[8].size = 1
  with_tool(() => {
    expect check(sample, "--leaks 2") == CommandResult {
      exit_code: 1,
      stdout: """
                       blocks  bytes
        reachable           1     64
        interior only       2    128
        lost                7    385
        total              10    577

        What's lost comes down to 4 leaks from 2 call sites.

        1. d: 256 bytes in 4 blocks, 1 leak
           leaked, from d   64 bytes in 1 block
           leaked, from e   64 bytes in 1 block
           beneath, from f  64 bytes in 1 block
           beneath, from g  64 bytes in 1 block
           leak at 0x10c0: a cycle of 128 bytes in 2 blocks, with 128 bytes in 2 blocks beneath

        2. list.c:9: 129 bytes in 3 blocks, 3 leaks
           leaked, from list.c:9  129 bytes in 3 blocks
           leak at 0x11c0: a block of 64 bytes
           leak at 0x1240: a block of 64 bytes
           and 1 more leak

        Reachable only through interior pointers:
           from b  64 bytes in 1 block
           from c  64 bytes in 1 block

        """,
    }

    expect not check(sample, "--leaks 0").stdout.contains("leak at")
    expect check(sample, "--leaks -1").exit_code == 2
  })
}

test "a block that several leaks lead to goes to the one at the highest address" with scenarios {
  // The cycle of a and c is at a's address, so b gets d.
  with_tool(() => {
    expect check(samples.drawn(4, "ac ca cd bd"), "--blocks").stdout
      .ends_with("0x10c0\t64\tlost\t0x1040\tbeneath\td\n")
  })
}

const widest_aligned_site = "parse_value < {"p".repeat(86)}"
const too_wide_site = "parse_array < {"q".repeat(87)}"

test "a call site of over 100 columns doesn't pad the other interior-only rows" with scenarios {
  map = """
    image 0x1000 48
    register 0x1001
    register 0x1019
    register 0x1029
    block 0x1000 24 {too_wide_site}
    block 0x1018 16 new_string
    block 0x1028 8 trim
    end

    """
  with_tool(() => {
    expect check_files(zeros(48), map) == CommandResult {
      stdout: """
                       blocks  bytes
        reachable           0      0
        interior only       3     48
        lost                0      0
        total               3     48

        No blocks are lost.

        Reachable only through interior pointers:
           from {too_wide_site}  24 bytes in 1 block
           from new_string  16 bytes in 1 block
           from trim        8 bytes in 1 block

        """,
    }
  })
}

test "nor the other rows of a leak, though one of 100 columns does" with scenarios {
  map = """
    image 0x1000 80
    block 0x1000 16 load
    block 0x1010 24 {too_wide_site}
    block 0x1028 8 copy_name
    block 0x1030 8 open
    block 0x1040 16 {widest_aligned_site}
    end

    """
  with_tool(() => {
    expect check_files(words([0x1010, 0x1028, 0, 0, 0, 0, 0x1040, 0, 0, 0]), map) == CommandResult {
      exit_code: 1,
      stdout: """
                       blocks  bytes
        reachable           0      0
        interior only       0      0
        lost                5     72
        total               5     72

        What's lost comes down to 2 leaks from 2 call sites.

        1. load: 48 bytes in 3 blocks, 1 leak
           leaked, from load        16 bytes in 1 block
           beneath, from {too_wide_site}  24 bytes in 1 block
           beneath, from copy_name  8 bytes in 1 block
           leak at 0x1000: a block of 16 bytes, with 32 bytes in 2 blocks beneath

        2. open: 24 bytes in 2 blocks, 1 leak
           leaked, from {"open".pad_end(101)}  8 bytes in 1 block
           beneath, from {widest_aligned_site}  16 bytes in 1 block
           leak at 0x1030: a block of 8 bytes, with 16 bytes in 1 block beneath

        """,
    }
  })
}

test "a call site can't send codes to the terminal" with scenarios {
  var sample = samples.drawn(3, "*A bc")
  for edit block in sample.blocks { block.site = "a\u{1b}[2J" }
  with_tool(() => { expect not check(sample).stdout.contains("\u{1b}") })
}

test "the list of blocks is the plain version's" (seed: u64) with scenarios {
  sample = samples.random_sample(seed)
  with_tool(() => { expect check(sample, "--blocks") == plain_list(sample) })
}

test "a tag in a root, a block or a register is ignored only if that's asked for" with scenarios {
  image = words([0x2a00_5555_0000_1000, 0])
    + words([0x7f00_5555_0000_1010, 0, 0x5555_0000_1020, 0, 0, 0, 0x0100_5555_0000_1000, 0])
  map = """
    image 0x601000 16
    image 0x555500001000 64
    root 0x601000 16
    register 0xb400555500001030
    block 0x555500001000 16 open_log (log.c:7)
    block 0x555500001010 16 new_buffer (buffer.c:9)
    block 0x555500001020 16 new_string (string.c:20)
    block 0x555500001030 16 start_timer (timer.c:17)
    end

    """
  with_tool(() => {
    expect check_files(image, map, "--tag-bits 8") == CommandResult {
      stdout: """
                       blocks  bytes
        reachable           4     64
        interior only       0      0
        lost                0      0
        total               4     64

        No blocks are lost.

        """,
    }

    expect check_files(image, map, each("--tag-bits 0 --blocks", "--blocks")) == CommandResult {
      exit_code: 1,
      stdout: list_heading
        + "0x555500001000\t16\tlost\t0x555500001000\tleaked\topen_log (log.c:7)\n"
        + "0x555500001010\t16\tlost\t0x555500001010\tleaked\tnew_buffer (buffer.c:9)\n"
        + "0x555500001020\t16\tlost\t0x555500001010\tbeneath\tnew_string (string.c:20)\n"
        + "0x555500001030\t16\tlost\t0x555500001030\tleaked\tstart_timer (timer.c:17)\n",
    }
  })
}

test "tagged pointers join lost blocks into one leak" with scenarios {
  image = concat([
    "hdr",
    words([0x1100_5555_0000_1000, 0x3300_5555_0000_1018, 0]),
    words([0x2200_7f12_0000_3000, 0, 0, 0]),
  ])
  map = """
    skip 3
    image 0x7f1200003000 24
    image 0x555500001000 32
    block 0x555500001000 16 start_timer (timer.c:17)
    block 0x555500001010 12 copy_name (timer.c:9)
    block 0x7f1200003000 24 open_session (session.c:30)
    end

    """
  with_tool(() => {
    expect check_files(image, map, "--tag-bits 8") == CommandResult {
      exit_code: 1,
      stdout: """
                       blocks  bytes
        reachable           0      0
        interior only       0      0
        lost                3     52
        total               3     52

        What's lost comes down to 1 leak from 1 call site.

        1. open_session (session.c:30): 52 bytes in 3 blocks, 1 leak
           leaked, from open_session (session.c:30)  24 bytes in 1 block
           leaked, from start_timer (timer.c:17)     16 bytes in 1 block
           beneath, from copy_name (timer.c:9)       12 bytes in 1 block
           leak at 0x555500001000: a cycle of 40 bytes in 2 blocks, with 12 bytes in 1 block beneath

        """,
    }
  })
}

test "what's below the tag points at a start, a middle or nothing" with scenarios {
  image = words([0x2a00_5555_0000_1000, 0x2a00_5555_0000_1018, 0x2a00_5555_0000_1028])
    + words([0x2a01_5555_0000_1030, 0x2a00_0000_0000_0000, 0x2a00_5555_0000_1040])
    + zeros(72)
  map = """
    image 0x601000 48
    image 0x555500001000 72
    root 0x601000 48
    block 0x555500001000 16 start
    block 0x555500001010 16 middle
    block 0x555500001020 8 past_end
    block 0x555500001030 16 counted
    block 0x555500001040 0 empty
    end

    """
  (tag_bits, counted) = each((8, "lost\t0x555500001030\tleaked"), (16, "reachable\t-\t-"))
  with_tool(() => {
    expect check_files(image, map, "--blocks --tag-bits {tag_bits}") == CommandResult {
      exit_code: 1,
      stdout: list_heading
        + "0x555500001000\t16\treachable\t-\t-\tstart\n"
        + "0x555500001010\t16\tinterior_only\t-\t-\tmiddle\n"
        + "0x555500001020\t8\tlost\t0x555500001020\tleaked\tpast_end\n"
        + "0x555500001030\t16\t{counted}\tcounted\n"
        + "0x555500001040\t0\treachable\t-\t-\tempty\n",
    }
  })
}

test "a tag has any whole number of bits from 0 to 16" with scenarios {
  image = zeros(48)
  map = """
    image 0x555500001000 48
    register 0xf800555500001000
    register 0x800555500001010
    register 0x400555500001020
    block 0x555500001000 16 all_five
    block 0x555500001010 16 fifth_bit
    block 0x555500001020 16 sixth_bit
    end

    """
  with_tool(() => {
    expect check_files(image, map, "--tag-bits 5 --blocks") == CommandResult {
      exit_code: 1,
      stdout: list_heading
        + "0x555500001000\t16\treachable\t-\t-\tall_five\n"
        + "0x555500001010\t16\treachable\t-\t-\tfifth_bit\n"
        + "0x555500001020\t16\tlost\t0x555500001020\tleaked\tsixth_bit\n",
    }

    for bad in ["17", "-1", "64", "1.5", "x", "99999999999999999999", ""] {
      outcome = check_files(image, map, "--tag-bits {bad}")
      expect (outcome.exit_code, outcome.stdout) == (2, "")
      expect outcome.stderr.starts_with("lostblocks: --tag-bits ")
    }

    expect run_command("--help").stdout.contains("--tag-bits N")
  })
}

test "the addresses on a map's lines carry no tag" with scenarios {
  line = each("block 0x2a00555500001000 16 new_node (parser.c:41)", "root 0x2a00555500001000 16")
  map = "image 0x555500001000 16\n{line}\nend\n"
  with_tool(() => {
    expect check_files(zeros(16), map, "--tag-bits 8")
      == refusal("in the map, line 2: this isn't all inside the image")
  })
}

test "tags that fit change nothing in the output" (seed: u64, tag_bits: TagBits) with scenarios {
  var rng = random.new(seed)

  // Its addresses have 47 bits. Its near misses may have more, and would look like tagged pointers.
  plain = samples.aligned_sample(seed).map_values(value => value % (1 << 48))
  tagged = plain.with_tags(tag_bits, edit rng)
  with_tool(() => {
    for options in ["", "--blocks"] {
      expect check(tagged, "--tag-bits {tag_bits} {options}") == check(plain, options)
    }
  })
}

test "a block whose address uses the tag's bits is still kept by that address" with scenarios {
  // The first register is one block's address as it stands, and another's without its top byte.
  image = words([0, 0, 0x2a00_0000_0000_1009, 0, 0, 0xb400_0000_0000_1008])
  map = """
    image 0x1000 16
    image 0x2a00000000001000 32
    register 0x2a00000000001000
    register 0xb400000000001010
    block 0x1000 8 low
    block 0x1008 8 low_too
    block 0x2a00000000001000 8 high
    block 0x2a00000000001008 8 middle
    block 0x2a00000000001010 16 another_tag
    end

    """
  with_tool(() => {
    expect check_files(image, map, "--tag-bits 8 --blocks") == CommandResult {
      exit_code: 1,
      stdout: list_heading
        + "0x1000\t8\treachable\t-\t-\tlow\n"
        + "0x1008\t8\tinterior_only\t-\t-\tlow_too\n"
        + "0x2a00000000001000\t8\treachable\t-\t-\thigh\n"
        + "0x2a00000000001008\t8\tinterior_only\t-\t-\tmiddle\n"
        + "0x2a00000000001010\t16\tlost\t0x2a00000000001010\tleaked\tanother_tag\n",
    }
  })
}

test "a block may run into the addresses that use the tag's bits" with scenarios {
  lines = "image 0xfffffffffff8 16\nregister 0x1000000000000\n"
  with_tool(() => {
    for block in ["0xfffffffffff8 9", "0x1000000000000 0"] {
      map = "{lines}block {block} a\nend\n"
      expect check_files(words([0, 0]), map, "--tag-bits 16").exit_code == 0
    }
  })
}

test "with tags, the list is the plain version's at any address" (seed: u64, tag_bits: TagBits)
    with scenarios {
  var rng = random.new(seed)
  plain = if seed % 3 > 0 { samples.spread_sample(seed) } else { samples.random_sample(seed) }
  sample = plain.with_tags(tag_bits, edit rng)
  (image, map) = sample.dump(edit rng)
  with_tool(() => {
    expect check_files(image, map, "--tag-bits {tag_bits} --blocks") == plain_list(sample)
  })
}

test "the option never loses a block that's kept without it" (seed: u64, tag_bits: TagBits)
    with scenarios {
  var rng = random.new(seed)
  (image, map) = samples.spread_sample(seed).dump(edit rng)
  with_tool(() => {
    before = check_files(image, map, "--blocks").stdout
    after = check_files(image, map, "--blocks --tag-bits {tag_bits}").stdout
    rows = after.lines()
    for n, row in before.lines() {
      if row.contains("\treachable\t") { expect rows[n] == row }
      if not row.contains("\tlost\t") { expect not rows[n].contains("\tlost\t") }
    }
  })
}

test "a reader that goes away ends the tool with 141" with scenarios {
  with_tool(() => {
    _ = check(samples.drawn(1, ""))
    process = start_command("image map --blocks")
    process.close_output()
    expect process.wait_for_exit(1m) == 141
  })
}

// Runs the real main on a simulated machine. src/scenes has a file of such tests for each subject,
// and the helpers that several of those share are here.
import sim
import server/scenarios { CommandResult, main_host, run_command, start_command, write_file }
import ./model
import ./samples { Sample }

pub fn with_tool(scene: fn()) { scenarios.run(main, autostart: false, scene) }

// Saves the two inputs, and runs the tool on them.
pub fn check_files(image: [u8], map: Str, options: Str = "") -> CommandResult {
  write_file("image", image)
  write_file("map", map)
  run_command("image map {options}")
}

pub fn check(sample: Sample, options: Str = "") -> CommandResult {
  check_files(sample.image, sample.map_text(), options)
}

pub fn words(values: [u64]) -> List<u8> {
  var bytes = List<u8>()
  for value in values { bytes.put_le64(value) }
  bytes
}

pub fn zeros(size: Size) -> List<u8> { List.filled(size, u8(0)) }

// The first line that `--blocks` prints.
pub const list_heading: Text = "address\tsize\tclass\tleak\trole\tsite\n"

pub fn refusal(message: Str) -> CommandResult {
  CommandResult { exit_code: 2, stderr: "lostblocks: {message}\n" }
}

pub const cut_short = "in the map, there's no end line, so it may have been cut short"

pub fn warning(root: u64) -> Text {
  "lostblocks: warning: the root at 0x{root.hex(1)} covers more than one block, so leaks may be missed\n"
}

pub fn plain_list(sample: Sample) -> CommandResult {
  (names, places) = (model.class_names(sample), model.places(sample))
  var expected = list_heading
  for id, block in sample.blocks {
    expected.add("0x{block.address.hex(1)}\t{block.size}\t{names[id].replace(" ", "_")}\t")
    if places[id] is some(place) {
      expected.add("0x{sample.blocks[place.head].address.hex(1)}\t")
      expected.add(if place.is_top { "leaked" } else { "beneath" })
    } else {
      expected.add("-\t-")
    }

    expected.add("\t{block.site}\n")
  }

  stderr = if model.covering_root(sample) is some(root) { warning(root) } else { "" }
  CommandResult { exit_code: u8(names.has("lost")), stdout: expected, stderr }
}

test "a heap with nothing lost exits with 0" with scenarios {
  with_tool(() => {
    expect check(samples.drawn(2, "*a ab")) == CommandResult {
      stdout: """
                       blocks  bytes
        reachable           2    128
        interior only       0      0
        lost                0      0
        total               2    128

        No blocks are lost.

        """,
    }

    expect check(samples.drawn(0, "")).exit_code == 0
    expect check(samples.drawn(1, "*A")).exit_code == 0
    expect check(samples.drawn(1, "")).exit_code == 1
  })
}

test "a report with every part" with scenarios {
  var sample = samples.drawn(10, "*a aB bc de ed ef fg gf hA")
  for id in [7, 8, 9] { sample.blocks[id].site = "list.c:9" }
  sample.blocks[8].size = 1
  with_tool(() => {
    expect check(sample, "--leaks 2") == CommandResult {
      exit_code: 1,
      stdout: """
                       blocks  bytes
        reachable           1     64
        interior only       2    128
        lost                7    385
        total              10    577

        What's lost comes down to 4 leaks from 2 call sites.

        1. d: 256 bytes in 4 blocks, 1 leak
           leaked, from d   64 bytes in 1 block
           leaked, from e   64 bytes in 1 block
           beneath, from f  64 bytes in 1 block
           beneath, from g  64 bytes in 1 block
           leak at 0x10c0: a cycle of 128 bytes in 2 blocks, with 128 bytes in 2 blocks beneath

        2. list.c:9: 129 bytes in 3 blocks, 3 leaks
           leaked, from list.c:9  129 bytes in 3 blocks
           leak at 0x11c0: a block of 64 bytes
           leak at 0x1240: a block of 64 bytes
           and 1 more leak

        Reachable only through interior pointers:
           from b  64 bytes in 1 block
           from c  64 bytes in 1 block

        """,
    }

    expect not check(sample, "--leaks 0").stdout.contains("leak at")
    expect check(sample, "--leaks -1").exit_code == 2
  })
}

test "a block that several leaks lead to goes to the one at the highest address" with scenarios {
  // The cycle of a and c is at a's address, so b gets d.
  with_tool(() => {
    expect check(samples.drawn(4, "ac ca cd bd"), "--blocks").stdout
      .ends_with("0x10c0\t64\tlost\t0x1040\tbeneath\td\n")
  })
}

const widest_aligned_site = "parse_value < {"p".repeat(86)}"
const too_wide_site = "parse_array < {"q".repeat(87)}"

test "a call site of over 100 columns doesn't pad the other interior-only rows" with scenarios {
  map = """
    image 0x1000 48
    register 0x1001
    register 0x1019
    register 0x1029
    block 0x1000 24 {too_wide_site}
    block 0x1018 16 new_string
    block 0x1028 8 trim
    end

    """
  with_tool(() => {
    expect check_files(zeros(48), map) == CommandResult {
      stdout: """
                       blocks  bytes
        reachable           0      0
        interior only       3     48
        lost                0      0
        total               3     48

        No blocks are lost.

        Reachable only through interior pointers:
           from {too_wide_site}  24 bytes in 1 block
           from new_string  16 bytes in 1 block
           from trim        8 bytes in 1 block

        """,
    }
  })
}

test "nor the other rows of a leak, though one of 100 columns does" with scenarios {
  map = """
    image 0x1000 80
    block 0x1000 16 load
    block 0x1010 24 {too_wide_site}
    block 0x1028 8 copy_name
    block 0x1030 8 open
    block 0x1040 16 {widest_aligned_site}
    end

    """
  with_tool(() => {
    expect check_files(words([0x1010, 0x1028, 0, 0, 0, 0, 0x1040, 0, 0, 0]), map) == CommandResult {
      exit_code: 1,
      stdout: """
                       blocks  bytes
        reachable           0      0
        interior only       0      0
        lost                5     72
        total               5     72

        What's lost comes down to 2 leaks from 2 call sites.

        1. load: 48 bytes in 3 blocks, 1 leak
           leaked, from load        16 bytes in 1 block
           beneath, from {too_wide_site}  24 bytes in 1 block
           beneath, from copy_name  8 bytes in 1 block
           leak at 0x1000: a block of 16 bytes, with 32 bytes in 2 blocks beneath

        2. open: 24 bytes in 2 blocks, 1 leak
           leaked, from {"open".pad_end(101)}  8 bytes in 1 block
           beneath, from {widest_aligned_site}  16 bytes in 1 block
           leak at 0x1030: a block of 8 bytes, with 16 bytes in 1 block beneath

        """,
    }
  })
}

test "a call site can't send codes to the terminal" with scenarios {
  var sample = samples.drawn(3, "*A bc")
  for edit block in sample.blocks { block.site = "a\u{1b}[2J" }
  with_tool(() => { expect not check(sample).stdout.contains("\u{1b}") })
}

test "the list of blocks is the plain version's" (seed: u64) with scenarios {
  sample = samples.random_sample(seed)
  with_tool(() => { expect check(sample, "--blocks") == plain_list(sample) })
}

test "a reader that goes away ends the tool with 141" with scenarios {
  with_tool(() => {
    _ = check(samples.drawn(1, ""))
    process = start_command("image map --blocks")
    process.close_output()
    expect process.wait_for_exit(1m) == 141
  })
}

// How call sites are shown, if they're very long or have unusual characters.
import server/scenarios { CommandResult }
import /src/main { check, check_files, with_tool, words, zeros }
import /src/samples

const widest_aligned_site = "parse_value < {"p".repeat(86)}"
const too_wide_site = "parse_array < {"q".repeat(87)}"

test "a call site of over 100 columns doesn't pad the other interior-only rows" with scenarios {
  map = """
    image 0x1000 48
    register 0x1001
    register 0x1019
    register 0x1029
    block 0x1000 24 {too_wide_site}
    block 0x1018 16 new_string
    block 0x1028 8 trim
    end

    """
  with_tool(() => {
    expect check_files(zeros(48), map) == CommandResult {
      stdout: """
                       blocks  bytes
        reachable           0      0
        interior only       3     48
        lost                0      0
        total               3     48

        No blocks are lost.

        Reachable only through interior pointers:
           from {too_wide_site}  24 bytes in 1 block
           from new_string  16 bytes in 1 block
           from trim        8 bytes in 1 block

        """,
    }
  })
}

test "a call site of 100 columns pads a leak's other rows, and one of 101 doesn't" with scenarios {
  map = """
    image 0x1000 80
    block 0x1000 16 load
    block 0x1010 24 {too_wide_site}
    block 0x1028 8 copy_name
    block 0x1030 8 open
    block 0x1040 16 {widest_aligned_site}
    end

    """
  with_tool(() => {
    expect check_files(words([0x1010, 0x1028, 0, 0, 0, 0, 0x1040, 0, 0, 0]), map) == CommandResult {
      exit_code: 1,
      stdout: """
                       blocks  bytes
        reachable           0      0
        interior only       0      0
        lost                5     72
        total               5     72

        What's lost comes down to 2 leaks from 2 call sites.

        1. load: 48 bytes in 3 blocks, 1 leak
           leaked, from load        16 bytes in 1 block
           beneath, from {too_wide_site}  24 bytes in 1 block
           beneath, from copy_name  8 bytes in 1 block
           leak at 0x1000: a block of 16 bytes, with 32 bytes in 2 blocks beneath

        2. open: 24 bytes in 2 blocks, 1 leak
           leaked, from {"open".pad_end(101)}  8 bytes in 1 block
           beneath, from {widest_aligned_site}  16 bytes in 1 block
           leak at 0x1030: a block of 8 bytes, with 16 bytes in 1 block beneath

        """,
    }
  })
}

test "a call site can't send codes to the terminal" with scenarios {
  var sample = samples.drawn(3, "*A bc")
  for edit block in sample.blocks { block.site = "a\u{1b}[2J" }
  with_tool(() => { expect not check(sample).stdout.contains("\u{1b}") })
}

test "wide characters and control characters are lined up as they're shown" with scenarios {
  map = "\u{feff}image 4096 16\n\tblock\t4096  8\t日本\nblock 0x1008 8 a\u{1b}[2Jb\nend\n"
  with_tool(() => {
    expect check_files(words([0x1008, 0]), map) == CommandResult {
      exit_code: 1,
      stdout: """
                       blocks  bytes
        reachable           0      0
        interior only       0      0
        lost                2     16
        total               2     16

        What's lost comes down to 1 leak from 1 call site.

        1. 日本: 16 bytes in 2 blocks, 1 leak
           leaked, from 日本     8 bytes in 1 block
           beneath, from a\u{fffd}[2Jb  8 bytes in 1 block
           leak at 0x1000: a block of 8 bytes, with 8 bytes in 1 block beneath

        """,
    }
  })
}

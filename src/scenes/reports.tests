// What the report and the list of blocks say, and the exit code that goes with them.
import server/scenarios { CommandResult, start_command }
import /src/main { check, plain_list, with_tool }
import /src/samples

test "a heap with nothing lost exits with 0" with scenarios {
  with_tool(() => {
    expect check(samples.drawn(2, "*a ab")) == CommandResult {
      stdout: """
                       blocks  bytes
        reachable           2    128
        interior only       0      0
        lost                0      0
        total               2    128

        No blocks are lost.

        """,
    }

    expect check(samples.drawn(0, "")).exit_code == 0
    expect check(samples.drawn(1, "*A")).exit_code == 0
    expect check(samples.drawn(1, "")).exit_code == 1
  })
}

test "a report with every part" with scenarios {
  var sample = samples.drawn(10, "*a aB bc de ed ef fg gf hA")
  for id in [7, 8, 9] { sample.blocks[id].site = "list.c:9" }
  sample.blocks[8].size = 1
  with_tool(() => {
    expect check(sample, "--leaks 2") == CommandResult {
      exit_code: 1,
      stdout: """
                       blocks  bytes
        reachable           1     64
        interior only       2    128
        lost                7    385
        total              10    577

        What's lost comes down to 4 leaks from 2 call sites.

        1. d: 256 bytes in 4 blocks, 1 leak
           leaked, from d   64 bytes in 1 block
           leaked, from e   64 bytes in 1 block
           beneath, from f  64 bytes in 1 block
           beneath, from g  64 bytes in 1 block
           leak at 0x10c0: a cycle of 128 bytes in 2 blocks, with 128 bytes in 2 blocks beneath

        2. list.c:9: 129 bytes in 3 blocks, 3 leaks
           leaked, from list.c:9  129 bytes in 3 blocks
           leak at 0x11c0: a block of 64 bytes
           leak at 0x1240: a block of 64 bytes
           and 1 more leak

        Reachable only through interior pointers:
           from b  64 bytes in 1 block
           from c  64 bytes in 1 block

        """,
    }

    expect not check(sample, "--leaks 0").stdout.contains("leak at")
    expect check(sample, "--leaks -1").exit_code == 2
  })
}

test "a block that several leaks lead to goes to the one at the highest address" with scenarios {
  // The cycle of a and c is at a's address, so b gets d.
  with_tool(() => {
    expect check(samples.drawn(4, "ac ca cd bd"), "--blocks").stdout
      .ends_with("0x10c0\t64\tlost\t0x1040\tbeneath\td\n")
  })
}

test "the list of blocks is the plain version's" (seed: u64) with scenarios {
  sample = samples.random_sample(seed)
  with_tool(() => { expect check(sample, "--blocks") == plain_list(sample) })
}

test "a reader that goes away ends the tool with 141" with scenarios {
  with_tool(() => {
    _ = check(samples.drawn(1, ""))
    process = start_command("image map --blocks")
    process.close_output()
    expect process.wait_for_exit(1m) == 141
  })
}

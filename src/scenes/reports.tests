// What the report and the list of blocks say, and the exit code that goes with them.
import server/scenarios { CommandResult, start_command }
import /src/main { check, check_files, list_heading, model_list, with_tool, words, zeros }
import /src/samples

test "a heap with nothing lost exits with 0" with scenarios {
  with_tool(() => {
    expect check(samples.drawn(2, "*a ab")) == CommandResult {
      stdout: """
                       blocks  bytes
        reachable           2    128
        interior only       0      0
        lost                0      0
        total               2    128

        No blocks are lost.

        """,
    }

    expect check(samples.drawn(0, "")).exit_code == 0
    expect check(samples.drawn(1, "*A")).exit_code == 0
    expect check(samples.drawn(1, "")).exit_code == 1
  })
}

test "a report has totals, ranked call sites, their leaks and the interior-only blocks"
    with scenarios {
  var sample = samples.drawn(10, "*a aB bc de ed ef fg gf hA")
  for id in [7, 8, 9] { sample.blocks[id].site = "list.c:9" }
  sample.blocks[8].size = 1
  with_tool(() => {
    expect check(sample, "--leaks 2") == CommandResult {
      exit_code: 1,
      stdout: """
                       blocks  bytes
        reachable           1     64
        interior only       2    128
        lost                7    385
        total              10    577

        What's lost comes down to 4 leaks from 2 call sites.

        1. d: 256 bytes in 4 blocks, 1 leak
           leaked, from d   64 bytes in 1 block
           leaked, from e   64 bytes in 1 block
           beneath, from f  64 bytes in 1 block
           beneath, from g  64 bytes in 1 block
           leak at 0x10c0: a cycle of 128 bytes in 2 blocks, with 128 bytes in 2 blocks beneath

        2. list.c:9: 129 bytes in 3 blocks, 3 leaks
           leaked, from list.c:9  129 bytes in 3 blocks
           leak at 0x11c0: a block of 64 bytes
           leak at 0x1240: a block of 64 bytes
           and 1 more leak

        Reachable only through interior pointers:
           from b  64 bytes in 1 block
           from c  64 bytes in 1 block

        """,
    }

    expect not check(sample, "--leaks 0").stdout.contains("leak at")
    expect check(sample, "--leaks -1").exit_code == 2
  })
}

test "sites with equal bytes go by name, and three leaks are listed by default" with scenarios {
  map = """
    image 0x1000 112
    block 0x1000 56 write_log
    block 0x1038 8 copy_path
    block 0x1040 16 copy_path
    block 0x1050 8 copy_path
    block 0x1058 16 copy_path
    block 0x1068 8 copy_path
    end

    """
  report = """
                   blocks  bytes
    reachable           0      0
    interior only       0      0
    lost                6    112
    total               6    112

    What's lost comes down to 6 leaks from 2 call sites.

    1. copy_path: 56 bytes in 5 blocks, 5 leaks
       leaked, from copy_path  56 bytes in 5 blocks
       leak at 0x1040: a block of 16 bytes
       leak at 0x1058: a block of 16 bytes
       leak at 0x1038: a block of 8 bytes
       and 2 more leaks

    2. write_log: 56 bytes in 1 block, 1 leak
       leaked, from write_log  56 bytes in 1 block
       leak at 0x1000: a block of 56 bytes

    """
  with_tool(() => {
    expect check_files(zeros(112), map) == CommandResult { exit_code: 1, stdout: report }
    expect check_files(zeros(112), map, "--leaks 0") == CommandResult {
      exit_code: 1,
      stdout: """
                       blocks  bytes
        reachable           0      0
        interior only       0      0
        lost                6    112
        total               6    112

        What's lost comes down to 6 leaks from 2 call sites.

        1. copy_path: 56 bytes in 5 blocks, 5 leaks
           leaked, from copy_path  56 bytes in 5 blocks

        2. write_log: 56 bytes in 1 block, 1 leak
           leaked, from write_log  56 bytes in 1 block

        """,
    }
  })
}

test "a cycle is blamed on the site with most of its bytes, or the first by name" with scenarios {
  image = words([0x1010, 0x1038, 0x1000, 0, 0, 0, 0, 0x1000, 0, 0, 0, 0, 0x1068, 0x1060, 0x1070])
  map = """
    image 0x1000 120
    block 0x1000 16 load_config
    block 0x1010 40 new_node
    block 0x1038 40 new_node
    block 0x1060 8 start_timer
    block 0x1068 8 open_session
    block 0x1070 8 empty_ring
    end

    """
  with_tool(() => {
    expect check_files(image, map, "--leaks 1") == CommandResult {
      exit_code: 1,
      stdout: """
                       blocks  bytes
        reachable           0      0
        interior only       0      0
        lost                6    120
        total               6    120

        What's lost comes down to 3 leaks from 3 call sites.

        1. new_node: 96 bytes in 3 blocks, 1 leak
           leaked, from new_node     80 bytes in 2 blocks
           leaked, from load_config  16 bytes in 1 block
           leak at 0x1000: a cycle of 96 bytes in 3 blocks

        2. open_session: 16 bytes in 2 blocks, 1 leak
           leaked, from open_session  8 bytes in 1 block
           leaked, from start_timer   8 bytes in 1 block
           leak at 0x1060: a cycle of 16 bytes in 2 blocks

        3. empty_ring: 8 bytes in 1 block, 1 leak
           leaked, from empty_ring  8 bytes in 1 block
           leak at 0x1070: a block of 8 bytes

        """,
    }
  })
}

test "an interior pointer counts for what it leads to, but part of a word doesn't" with scenarios {
  image = words([0x1014, 0, 0x1018, 0, 0x1034, 0x1038, 0, 0])
  map = """
    image 0x1000 64
    root 0x1000 8
    block 0x1010 8 middle
    block 0x1018 8 held_by_middle
    block 0x1020 15 owner
    block 0x1030 8 beneath_by_its_middle
    block 0x1038 8 only_in_a_part_word
    end

    """
  with_tool(() => {
    expect check_files(image, map, "--blocks") == CommandResult {
      exit_code: 1,
      stdout: list_heading
        + "0x1010\t8\tinterior_only\t-\t-\tmiddle\n"
        + "0x1018\t8\tinterior_only\t-\t-\theld_by_middle\n"
        + "0x1020\t15\tlost\t0x1020\tleaked\towner\n"
        + "0x1030\t8\tlost\t0x1020\tbeneath\tbeneath_by_its_middle\n"
        + "0x1038\t8\tlost\t0x1038\tleaked\tonly_in_a_part_word\n",
    }
  })
}

test "a block that several leaks lead to goes to the one at the highest address" with scenarios {
  // The cycle of a and c is at a's address, so b gets d.
  with_tool(() => {
    expect check(samples.drawn(4, "ac ca cd bd"), "--blocks").stdout
      .ends_with("0x10c0\t64\tlost\t0x1040\tbeneath\td\n")
  })
}

test "the list of blocks is the model's" (seed: u64) with scenarios {
  sample = samples.random_sample(seed)
  with_tool(() => { expect check(sample, "--blocks") == model_list(sample) })
}

test "a reader that goes away ends the tool with 141" with scenarios {
  with_tool(() => {
    _ = check(samples.drawn(1, ""))
    process = start_command("image map --blocks")
    process.close_output()
    expect process.wait_for_exit(1m) == 141
  })
}

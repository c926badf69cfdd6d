// Memory that's in several regions, in any order, with skipped bytes between them.
import random
import server/scenarios { CommandResult }
import /src/main { check, check_files, list_heading, model_list, refusal, with_tool, words, zeros }
import /src/samples

test "chains, cycles and leaks span regions" with scenarios {
  image = words([0x5555_0000_1000, 0])
    + words([0x7f12_0000_3000, 0, 0, 0, 0x7f12_0000_3020, 0x5555_0000_1030, 0, 0])
    + words([0, 0, 0, 0, 0x5555_0000_1020, 0, 0])
    + words([0x5555_0000_1018])
  map = """
    image 0x601000 16
    image 0x555500001000 64
    image 0x7f1200003000 56
    image 0x7f7f00007000 8
    root 0x601000 16
    root 0x7f7f00007000 8
    block 0x555500001000 16 open_log (log.c:7)
    block 0x555500001010 16 new_string (string.c:20)
    block 0x555500001020 16 start_timer (timer.c:17)
    block 0x555500001030 12 copy_name (timer.c:9)
    block 0x7f1200003000 32 new_buffer (buffer.c:9)
    block 0x7f1200003020 24 open_session (session.c:30)
    end

    """
  with_tool(() => {
    expect check_files(image, map) == CommandResult {
      exit_code: 1,
      stdout: """
                       blocks  bytes
        reachable           2     48
        interior only       1     16
        lost                3     52
        total               6    116

        What's lost comes down to 1 leak from 1 call site.

        1. open_session (session.c:30): 52 bytes in 3 blocks, 1 leak
           leaked, from open_session (session.c:30)  24 bytes in 1 block
           leaked, from start_timer (timer.c:17)     16 bytes in 1 block
           beneath, from copy_name (timer.c:9)       12 bytes in 1 block
           leak at 0x555500001020: a cycle of 40 bytes in 2 blocks, with 12 bytes in 1 block beneath

        Reachable only through interior pointers:
           from new_string (string.c:20)  16 bytes in 1 block

        """,
    }
  })
}

test "orders and ties go by address, and not by place in the file" with scenarios {
  image = words([0x5555_0000_1010, 0x5555_0000_1008, 0, 0, 0x5555_0000_1010, 0x7f12_0000_3008, 0])
  map = """
    image 0x7f1200003000 16
    image 0xfffffffffffffff0 16
    image 0x555500001000 24
    register 0xfffffffffffffff8
    block 0x7f1200003000 8 high_owner
    block 0x7f1200003008 8 high_half
    block 0xfffffffffffffff8 8 top
    block 0x555500001000 8 low_owner
    block 0x555500001008 8 low_half
    block 0x555500001010 8 shared
    end

    """
  with_tool(() => {
    expect check_files(image, map, "--blocks") == CommandResult {
      exit_code: 1,
      stdout: list_heading
        + "0x555500001000\t8\tlost\t0x555500001000\tleaked\tlow_owner\n"
        + "0x555500001008\t8\tlost\t0x555500001008\tleaked\tlow_half\n"
        + "0x555500001010\t8\tlost\t0x7f1200003000\tbeneath\tshared\n"
        + "0x7f1200003000\t8\tlost\t0x7f1200003000\tleaked\thigh_owner\n"
        + "0x7f1200003008\t8\tlost\t0x555500001008\tleaked\thigh_half\n"
        + "0xfffffffffffffff8\t8\treachable\t-\t-\ttop\n",
    }
  })
}

test "words are aligned by address, and skipped bytes aren't tested" with scenarios {
  image = concat([
    words([0x5555_0000_1010]),
    "DMP",
    words([0x5555_0000_1000]),
    "ab",
    words([0x5555_0000_1008, 0, 0, 0x5555_0000_1010]),
  ])
  map = """
    skip 11
    image 0x601000 10
    skip 0
    image 0x555500001000 24
    image 0x555500001008 0
    skip 0x8
    root 0x601000 10
    root 0x60100a 0
    block 0x555500001000 8 first
    block 0x555500001008 8 second
    block 0x555500001010 8 named_only_in_skipped_bytes
    end

    """
  with_tool(() => {
    expect check_files(image, map, "--blocks") == CommandResult {
      exit_code: 1,
      stdout: list_heading
        + "0x555500001000\t8\treachable\t-\t-\tfirst\n"
        + "0x555500001008\t8\treachable\t-\t-\tsecond\n"
        + "0x555500001010\t8\tlost\t0x555500001010\tleaked\tnamed_only_in_skipped_bytes\n",
    }
  })
}

test "regions that touch are continuous, even if they're apart in the file" with scenarios {
  image = words([0, 0x3008, 0, 0, 0, 0x1000, 0x1020, 0x3010, 0])
  map = """
    image 0x1010 16
    image 0x3000 24
    image 0x2000 8
    image 0x2008 8
    image 0x1000 16
    root 0x2000 16
    block 0x1000 32 across_two_regions
    block 0x3000 8 next_in_the_file
    block 0x3008 8 held_by_second_half
    block 0x3010 8 held_by_first_half
    end

    """
  with_tool(() => {
    expect check_files(image, map, "--blocks") == CommandResult {
      exit_code: 1,
      stdout: list_heading
        + "0x1000\t32\treachable\t-\t-\tacross_two_regions\n"
        + "0x3000\t8\tlost\t0x3000\tleaked\tnext_in_the_file\n"
        + "0x3008\t8\treachable\t-\t-\theld_by_second_half\n"
        + "0x3010\t8\treachable\t-\t-\theld_by_first_half\n",
    }
  })
}

test "regions that don't fit their blocks, each other or the file are refused" with scenarios {
  with_tool(() => {
    expect check_files(
      zeros(28),
      "image 0x1000 12\nimage 0x1010 16\nblock 0x1008 16 across_a_gap\nend\n",
    ) == refusal("in the map, line 3: this isn't all inside the image")
    expect check_files(
      zeros(48),
      "image 0x2000 16\nimage 0x1000 16\nimage 0x1ff8 16\nblock 0x5000 8 outside\nend\n",
    ) == refusal("in the map, line 3: this overlaps an earlier region")
    expect check_files(
      zeros(32),
      "image 0x1000 16\nregister 0x2000\nimage 0x2000 16\nblock 0x2000 8 late\nend\n",
    ) == refusal("in the map, line 3: image and skip lines have to come first")
    expect check_files(
      zeros(32),
      "skip 4\nimage 0x1000 16\nimage 0x2000 16\nblock 0x1000 8 a\nend\n",
    ) == refusal("the image has 32 bytes, but the map says 36")
  })
}

test "the output doesn't depend on how memory is divided, ordered or padded" (seed: u64)
    with scenarios {
  var rng = random.new(seed)
  sample = if seed % 3 > 0 { samples.spread_sample(seed) } else { samples.random_sample(seed) }
  (image, map) = sample.dump(edit rng)
  with_tool(() => {
    expect check_files(image, map, "--blocks") == model_list(sample)
    expect check_files(image, map) == check(sample)
  })
}

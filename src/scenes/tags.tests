// Pointers that carry a tag, and `--tag-bits`.
import random
import server/scenarios { CommandResult, run_command }
import /src/main { check, check_files, list_heading, model_list, refusal, with_tool, words, zeros }
import /src/pointer { TagBits }
import /src/samples

test "a tag in a root, a block or a register is ignored only if that's asked for" with scenarios {
  image = words([0x2a00_5555_0000_1000, 0])
    + words([0x7f00_5555_0000_1010, 0, 0x5555_0000_1020, 0, 0, 0, 0x0100_5555_0000_1000, 0])
  map = """
    image 0x601000 16
    image 0x555500001000 64
    root 0x601000 16
    register 0xb400555500001030
    block 0x555500001000 16 open_log (log.c:7)
    block 0x555500001010 16 new_buffer (buffer.c:9)
    block 0x555500001020 16 new_string (string.c:20)
    block 0x555500001030 16 start_timer (timer.c:17)
    end

    """
  with_tool(() => {
    expect check_files(image, map, "--tag-bits 8") == CommandResult {
      stdout: """
                       blocks  bytes
        reachable           4     64
        interior only       0      0
        lost                0      0
        total               4     64

        No blocks are lost.

        """,
    }

    expect check_files(image, map, each("--tag-bits 0 --blocks", "--blocks")) == CommandResult {
      exit_code: 1,
      stdout: list_heading
        + "0x555500001000\t16\tlost\t0x555500001000\tleaked\topen_log (log.c:7)\n"
        + "0x555500001010\t16\tlost\t0x555500001010\tleaked\tnew_buffer (buffer.c:9)\n"
        + "0x555500001020\t16\tlost\t0x555500001010\tbeneath\tnew_string (string.c:20)\n"
        + "0x555500001030\t16\tlost\t0x555500001030\tleaked\tstart_timer (timer.c:17)\n",
    }
  })
}

test "tagged pointers join lost blocks into one leak" with scenarios {
  image = concat([
    "hdr",
    words([0x1100_5555_0000_1000, 0x3300_5555_0000_1018, 0]),
    words([0x2200_7f12_0000_3000, 0, 0, 0]),
  ])
  map = """
    skip 3
    image 0x7f1200003000 24
    image 0x555500001000 32
    block 0x555500001000 16 start_timer (timer.c:17)
    block 0x555500001010 12 copy_name (timer.c:9)
    block 0x7f1200003000 24 open_session (session.c:30)
    end

    """
  with_tool(() => {
    expect check_files(image, map, "--tag-bits 8") == CommandResult {
      exit_code: 1,
      stdout: """
                       blocks  bytes
        reachable           0      0
        interior only       0      0
        lost                3     52
        total               3     52

        What's lost comes down to 1 leak from 1 call site.

        1. open_session (session.c:30): 52 bytes in 3 blocks, 1 leak
           leaked, from open_session (session.c:30)  24 bytes in 1 block
           leaked, from start_timer (timer.c:17)     16 bytes in 1 block
           beneath, from copy_name (timer.c:9)       12 bytes in 1 block
           leak at 0x555500001000: a cycle of 40 bytes in 2 blocks, with 12 bytes in 1 block beneath

        """,
    }
  })
}

test "what's below the tag points at a start, a middle or nothing" with scenarios {
  image = words([0x2a00_5555_0000_1000, 0x2a00_5555_0000_1018, 0x2a00_5555_0000_1028])
    + words([0x2a01_5555_0000_1030, 0x2a00_0000_0000_0000, 0x2a00_5555_0000_1040])
    + zeros(72)
  map = """
    image 0x601000 48
    image 0x555500001000 72
    root 0x601000 48
    block 0x555500001000 16 start
    block 0x555500001010 16 middle
    block 0x555500001020 8 past_end
    block 0x555500001030 16 counted
    block 0x555500001040 0 empty
    end

    """
  (tag_bits, counted) = each((8, "lost\t0x555500001030\tleaked"), (16, "reachable\t-\t-"))
  with_tool(() => {
    expect check_files(image, map, "--blocks --tag-bits {tag_bits}") == CommandResult {
      exit_code: 1,
      stdout: list_heading
        + "0x555500001000\t16\treachable\t-\t-\tstart\n"
        + "0x555500001010\t16\tinterior_only\t-\t-\tmiddle\n"
        + "0x555500001020\t8\tlost\t0x555500001020\tleaked\tpast_end\n"
        + "0x555500001030\t16\t{counted}\tcounted\n"
        + "0x555500001040\t0\treachable\t-\t-\tempty\n",
    }
  })
}

test "a tag has any whole number of bits from 0 to 16" with scenarios {
  image = zeros(48)
  map = """
    image 0x555500001000 48
    register 0xf800555500001000
    register 0x800555500001010
    register 0x400555500001020
    block 0x555500001000 16 all_five
    block 0x555500001010 16 fifth_bit
    block 0x555500001020 16 sixth_bit
    end

    """
  with_tool(() => {
    expect check_files(image, map, "--tag-bits 5 --blocks") == CommandResult {
      exit_code: 1,
      stdout: list_heading
        + "0x555500001000\t16\treachable\t-\t-\tall_five\n"
        + "0x555500001010\t16\treachable\t-\t-\tfifth_bit\n"
        + "0x555500001020\t16\tlost\t0x555500001020\tleaked\tsixth_bit\n",
    }

    for bad in ["17", "-1", "64", "1.5", "x", "99999999999999999999", ""] {
      outcome = check_files(image, map, "--tag-bits {bad}")
      expect (outcome.exit_code, outcome.stdout) == (2, "")
      expect outcome.stderr.starts_with("lostblocks: --tag-bits ")
    }

    expect run_command("--help").stdout.contains("--tag-bits N")
  })
}

test "the addresses on a map's lines carry no tag" with scenarios {
  line = each("block 0x2a00555500001000 16 new_node (parser.c:41)", "root 0x2a00555500001000 16")
  map = "image 0x555500001000 16\n{line}\nend\n"
  with_tool(() => {
    expect check_files(zeros(16), map, "--tag-bits 8")
      == refusal("in the map, line 2: this isn't all inside the image")
  })
}

test "tags that fit change nothing in the output" (seed: u64, tag_bits: TagBits) with scenarios {
  var rng = random.new(seed)

  // Its addresses have 47 bits. Its near misses may have more, and would look like tagged pointers.
  untagged = samples.aligned_sample(seed).map_values(value => value % (1 << 48))
  tagged = untagged.with_tags(tag_bits, edit rng)
  with_tool(() => {
    for options in ["", "--blocks"] {
      expect check(tagged, "--tag-bits {tag_bits} {options}") == check(untagged, options)
    }
  })
}

test "a block whose address uses the tag's bits is still kept by that address" with scenarios {
  // The first register is one block's address as it stands, and another's without its top byte.
  image = words([0, 0, 0x2a00_0000_0000_1009, 0, 0, 0xb400_0000_0000_1008])
  map = """
    image 0x1000 16
    image 0x2a00000000001000 32
    register 0x2a00000000001000
    register 0xb400000000001010
    block 0x1000 8 low
    block 0x1008 8 low_too
    block 0x2a00000000001000 8 high
    block 0x2a00000000001008 8 middle
    block 0x2a00000000001010 16 another_tag
    end

    """
  with_tool(() => {
    expect check_files(image, map, "--tag-bits 8 --blocks") == CommandResult {
      exit_code: 1,
      stdout: list_heading
        + "0x1000\t8\treachable\t-\t-\tlow\n"
        + "0x1008\t8\tinterior_only\t-\t-\tlow_too\n"
        + "0x2a00000000001000\t8\treachable\t-\t-\thigh\n"
        + "0x2a00000000001008\t8\tinterior_only\t-\t-\tmiddle\n"
        + "0x2a00000000001010\t16\tlost\t0x2a00000000001010\tleaked\tanother_tag\n",
    }
  })
}

test "a block may run into the addresses that use the tag's bits" with scenarios {
  lines = "image 0xfffffffffff8 16\nregister 0x1000000000000\n"
  with_tool(() => {
    for block in ["0xfffffffffff8 9", "0x1000000000000 0"] {
      map = "{lines}block {block} a\nend\n"
      expect check_files(words([0, 0]), map, "--tag-bits 16").exit_code == 0
    }
  })
}

test "with tags, the list is the model's at any address" (seed: u64, tag_bits: TagBits)
    with scenarios {
  var rng = random.new(seed)
  untagged = if seed % 3 > 0 { samples.spread_sample(seed) } else { samples.random_sample(seed) }
  sample = untagged.with_tags(tag_bits, edit rng)
  (image, map) = sample.dump(edit rng)
  with_tool(() => {
    expect check_files(image, map, "--tag-bits {tag_bits} --blocks") == model_list(sample)
  })
}

test "--tag-bits never loses a block that's kept without it" (seed: u64, tag_bits: TagBits)
    with scenarios {
  var rng = random.new(seed)
  (image, map) = samples.spread_sample(seed).dump(edit rng)
  with_tool(() => {
    before = check_files(image, map, "--blocks").stdout
    after = check_files(image, map, "--blocks --tag-bits {tag_bits}").stdout
    rows = after.lines()
    for n, row in before.lines() {
      if row.contains("\treachable\t") { expect rows[n] == row }
      if not row.contains("\tlost\t") { expect not rows[n].contains("\tlost\t") }
    }
  })
}

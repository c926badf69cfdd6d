// Blocks that lie inside a root, and the warning about a root that covers several.
import random
import server/scenarios { CommandResult }
import /src/main {
  check, check_files, list_heading, model_list, refusal, warning, with_tool, words, zeros,
}
import /src/samples { Sample }

test "a block inside a root is lost, unless a register has its address" with scenarios {
  var sample = samples.drawn(1, "")
  sample.roots = [(0x1000, 64)]
  with_tool(() => {
    expect check(sample).exit_code == 1
    expect check(Sample { ..sample, registers: [0x1000] }).exit_code == 0
  })
}

test "a root that covers a lost cycle gets a warning, but not with a refusal" with scenarios {
  image = words([0, 0x1010, 0x1008])
  map = """
    image 0x1000 24
    root 0x1000 24
    block 0x1008 8 open_session
    block 0x1010 8 start_timer
    end

    """
  with_tool(() => {
    expect check_files(image, map) == CommandResult {
      stdout: """
                       blocks  bytes
        reachable           2     16
        interior only       0      0
        lost                0      0
        total               2     16

        No blocks are lost.

        """,
      stderr: "lostblocks: warning: the root at 0x1000 covers more than one block, "
        + "so leaks may be missed\n",
    }

    expect check_files(image[..8], map) == refusal("the image has 8 bytes, but the map says 24")
  })
}

test "only the lowest root that wholly holds two blocks gets the warning" with scenarios {
  map = """
    image 0x1000 64
    root 0x1030 16
    root 0x1018 9
    root 0x1000 16
    block 0x1000 8 alone
    block 0x1010 0 just_past
    block 0x1018 8 first
    block 0x1020 0 empty
    block 0x1030 8 third
    block 0x1038 8 fourth
    end

    """
  with_tool(() => {
    expect check_files(zeros(64), map, "--blocks") == CommandResult {
      exit_code: 1,
      stdout: list_heading
        + "0x1000\t8\tlost\t0x1000\tleaked\talone\n"
        + "0x1010\t0\tlost\t0x1010\tleaked\tjust_past\n"
        + "0x1018\t8\tlost\t0x1018\tleaked\tfirst\n"
        + "0x1020\t0\tlost\t0x1020\tleaked\tempty\n"
        + "0x1030\t8\tlost\t0x1030\tleaked\tthird\n"
        + "0x1038\t8\tlost\t0x1038\tleaked\tfourth\n",
      stderr: warning(0x1018),
    }
  })
}

test "a root that holds one block and part of another gets no warning" with scenarios {
  map = """
    image 0x1000 32
    root 0x1000 24
    register 0x1000
    block 0x1000 16 stack
    block 0x1010 16 partly_inside
    end

    """
  with_tool(() => {
    expect check_files(words([0, 0x1010, 0, 0]), map, "--blocks") == CommandResult {
      stdout: list_heading
        + "0x1000\t16\treachable\t-\t-\tstack\n"
        + "0x1010\t16\treachable\t-\t-\tpartly_inside\n",
    }
  })
}

test "the warning is the model's, for roots that start and end at the edges of blocks" (seed: u64)
    with scenarios {
  var rng = random.new(seed), sample = samples.random_sample(seed, max_size: 600)
  (base, size) = (sample.only_region().address, sample.only_region().bytes.size)
  for _ in 0..if sample.blocks.is_empty() { 0 } else { 1 + rng.below(4) } {
    id = rng.below(sample.blocks.size)
    (first, last) =
      (sample.blocks[id], sample.blocks[min(id + rng.below(3), sample.blocks.size - 1)])
    start = Int(first.address - base) + rng.below(3) - 1
    end = min(Int(last.address - base) + Int(last.size) + rng.below(3) - 1, size)
    if start < end { sample.roots.push((base + u64(start), u64(end - start))) }
  }

  (image, map) = sample.dump(edit rng)
  with_tool(() => {
    expect check_files(image, map, "--blocks") == model_list(sample)
    expect check_files(image, map).stderr == model_list(sample).stderr
  })
}

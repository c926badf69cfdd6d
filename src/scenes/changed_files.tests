// Inputs that are saved again, replaced or removed while the tool runs.
import io
import random
import sim
import server/scenarios { CommandResult, main_host, run_command, write_file }
import /src/main { check, check_files, cut_short, refusal, with_tool, zeros }
import /src/samples

fn changed(name: Str) -> CommandResult { refusal("\"{name}\": it has changed since it was read") }

// The ways that a program can save a file over an earlier one.
type Saving = in_place | by_rename | after_removing

fn save(name: Str, contents: [u8], way: Saving) {
  match way {
    :in_place => write_file(name, contents)
    :by_rename => main_host().run_function(() => io.save("./{name}", contents))
    :after_removing => {
      remove(name)
      write_file(name, contents)
    }
  }
}

// Unlike `scenarios.remove_file`, this leaves the bytes for a program that has the file open.
fn remove(name: Str) { main_host().run_function(() => io.remove("./{name}")) }

// Runs the tool once for each of its file operations, with `rewrite` called just before that one.
fn outcomes_of_rewrites(set_up: fn(), rewrite: concurrent fn()) -> List<CommandResult> {
  var outcomes = List<CommandResult>()
  loop {
    set_up()
    (outcome, rewritten) = sim.pause_at_file_operation(
      outcomes.size + 1,
      1m,
      () => run_command("image map"),
      _ => rewrite(),
    )
    if rewritten is none { return outcomes }
    outcomes.push(outcome)
  }
}

// The tool's first file operations open the image and look at it. It can't see an earlier change.
const operations_to_open_image = 2

test "an image that changes during the scan is refused" with scenarios {
  // Both blocks are reachable in either image, but a mix of the two would lose block b.
  var earlier = samples.drawn(3, "ca cb")
  later = samples.drawn(3, "ca ab").image()
  earlier.blocks.pop()
  earlier.roots = [(0x1080, 16)]
  wrong_size = refusal("the image has 8 bytes, but the map says 192")
  is_cut_short = each(false, true)
  with_tool(() => {
    sound = check(earlier)
    expect sound.exit_code == 0

    var outcomes = outcomes_of_rewrites(
      () => write_file("image", earlier.image()),
      () => write_file("image", if is_cut_short { later[..8] } else { later[..] }),
    )

    // The rewrite comes before the image is opened, then before the scan ends, and then after it.
    outcomes.dedup()
    expect outcomes == [if is_cut_short { wrong_size } else { sound }, changed("image"), sound]
  })
}

test "any write to the image, from its opening to the scan's end, is refused" (seed: u64)
    with scenarios {
  sample = samples.random_sample(seed)
  earlier = sample.image()
  var later = copy earlier, rng = random.new(seed)
  match rng.below(4) {
    0 => later.fill(0)
    1 => later.truncate(rng.below(later.size))
    2 => later.push(0)
    else => {}
  }

  // Either may come first, so the map may fit the old image, the new one or both.
  (first, second) = if rng.below(2) == 0 { (earlier, later) } else { (later, earlier) }
  map = sample.map_text().replace("\n", "\n{"#".repeat(rng.below(200))}\n")
  with_tool(() => {
    (before, after) = (check_files(first, map), check_files(second, map))
    var outcomes =
      outcomes_of_rewrites(() => write_file("image", first), () => write_file("image", second))

    // The last file operation comes after the scan, unless the image was refused for its size.
    if before.exit_code != 2 { expect outcomes.pop() == before }
    for n, outcome in outcomes {
      expect outcome == if n < operations_to_open_image { after } else { changed("image") }
    }
  })
}

test "an image whose name leads to another file or to none, once the map is read, is refused"
    with scenarios {
  sample = samples.drawn(2, "*a ab")
  way: Saving? = each(none, :by_rename, :after_removing)
  with_tool(() => {
    sound = check(sample)
    var outcomes = outcomes_of_rewrites(
      () => save("image", sample.image(), :by_rename),
      () => if way is some(other) { save("image", sample.image(), other) } else { remove("image") },
    )

    // Once the map has been read, the open image is known to go with it.
    outcomes.dedup()
    first = if way is none { refusal("\"image\": no such file or folder") } else { sound }
    expect outcomes == [first, changed("image"), sound]
  })
}

test "a map that's still being written, or is rewritten, is refused" with scenarios {
  // Its last line has the only leak.
  start = "image 8 16\nregister 8\nblock 8 8 kept\n"
  whole = start + "block 16 8 lost\nend\n"
  with_tool(() => {
    sound = check_files(zeros(16), whole)
    expect sound.exit_code == 1

    var outcomes =
      outcomes_of_rewrites(() => write_file("map", start), () => write_file("map", whole))
    outcomes.dedup()
    expect outcomes == [sound, changed("map"), refusal(cut_short)]

    // An earlier map is whole too. Reading the new one up to the old size stops at "bloc".
    earlier = start + "end\n"
    torn = refusal("in the map, line 4: expected image, skip, root, register, block or end")
    outcomes =
      outcomes_of_rewrites(() => write_file("map", earlier), () => write_file("map", whole))
    outcomes.dedup()
    expect outcomes == [sound, changed("map"), torn, changed("map")]
  })
}

// A mix of old and new bytes would give a report on a heap that never existed.
test "if the inputs are rewritten, any report is of the old or the new" (seed: u64) with scenarios {
  earlier = samples.random_sample(seed)
  var later = copy earlier, rng = random.new(seed)
  if rng.below(3) > 0 { later.only_region().bytes.fill(0) }
  if rng.below(3) > 0 { later.blocks.truncate(rng.below(later.blocks.size + 1)) }
  edit region = later.only_region()
  has_room = region.address.checked_add(u64(region.bytes.size)) is not none
  if rng.below(3) == 0 and has_room { region.bytes.push(0) }
  (image_way, map_way) = (each(Saving.all), Saving.all[rng.below(Saving.all.size)])

  // The comments spread a map over several reads.
  line_end = "\n{"#".repeat(rng.below(200))}\n"
  (earlier_map, later_map) =
    (earlier.map_text().replace("\n", line_end), later.map_text().replace("\n", line_end))
  with_tool(() => {
    (before, after) =
      (check_files(earlier.image(), earlier_map), check_files(later.image(), later_map))
    expect before.exit_code < 2 and after.exit_code < 2
    for outcome in outcomes_of_rewrites(
      () => {
        save("image", earlier.image(), :by_rename)
        save("map", earlier_map, :by_rename)
      },
      () => {
        save("image", later.image(), image_way)
        save("map", later_map, map_way)
      },
    ) {
      expect outcome == before or outcome == after or (outcome.exit_code, outcome.stdout) == (2, "")
    }
  })
}

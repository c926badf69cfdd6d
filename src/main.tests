// Helpers that run the real main on a simulated machine. The tests are in src/scenes, which has a
// file for each subject. A helper that only one subject needs is in that subject's file.
import server/scenarios { CommandResult, run_command, write_file }
import ./model
import ./samples { Sample }

pub fn with_tool(scene: fn()) { scenarios.run(main, autostart: false, scene) }

// Saves the two inputs, and runs the tool on them.
pub fn check_files(image: [u8], map: Str, options: Str = "") -> CommandResult {
  write_file("image", image)
  write_file("map", map)
  run_command("image map {options}")
}

pub fn check(sample: Sample, options: Str = "") -> CommandResult {
  check_files(sample.image(), sample.map_text(), options)
}

pub fn words(values: [u64]) -> List<u8> {
  var bytes = List<u8>()
  for value in values { bytes.put_le64(value) }
  bytes
}

pub fn zeros(size: Size) -> List<u8> { List.filled(size, u8(0)) }

// The first line that `--blocks` prints.
pub const list_heading: Text = "address\tsize\tclass\tleak\trole\tsite\n"

pub fn refusal(message: Str) -> CommandResult {
  CommandResult { exit_code: 2, stderr: "lostblocks: {message}\n" }
}

pub const cut_short = "in the map, there's no end line, so it may have been cut short"

pub fn warning(root: u64) -> Text {
  "lostblocks: warning: the root at 0x{root.hex(1)} covers more than one block, so leaks may be missed\n"
}

// What a run with `--blocks` should give, according to the model.
pub fn model_list(sample: Sample) -> CommandResult {
  (names, places) = (model.class_names(sample), model.places(sample))
  var expected = list_heading
  for id, block in sample.blocks {
    expected.add("0x{block.address.hex(1)}\t{block.size}\t{names[id].replace(" ", "_")}\t")
    if places[id] is some(place) {
      expected.add("0x{sample.blocks[place.head].address.hex(1)}\t")
      expected.add(if place.is_top { "leaked" } else { "beneath" })
    } else {
      expected.add("-\t-")
    }

    expected.add("\t{block.site}\n")
  }

  stderr = if model.covering_root(sample) is some(root) { warning(root) } else { "" }
  CommandResult { exit_code: u8(names.has("lost")), stdout: expected, stderr }
}

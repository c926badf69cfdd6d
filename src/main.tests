// These tests run the real main on a simulated machine.
import server/scenarios { CommandResult, run_command, write_file }
import ./samples { Sample }

fn with_tool(scene: fn()) { scenarios.run(main, autostart: false, scene) }

fn refusal(message: Str) -> CommandResult {
  CommandResult { exit_code: 2, stderr: "lostblocks: {message}\n" }
}

test "inputs that are missing, damaged or don't fit each other are refused" with scenarios {
  with_tool(() => {
    expect run_command("image map") == refusal("\"image\": no such file or folder")
    write_file("image", "12345678")
    expect run_command("image map") == refusal("\"map\": no such file or folder")
    write_file("map", "image 8 8\nblock 8 9 a\n")
    expect run_command("image map")
      == refusal("in the map, line 2: this isn't all inside the image")
    write_file("map", "image 8 8\nblock 8 8 a\nblock 12 1 b\n")
    expect run_command("image map") == refusal("in the map, the blocks at 0x8 and 0xc overlap")
    write_file("map", "image 8 16\n")
    expect run_command("image map") == refusal("the image has 8 bytes, but the map says 16")
    expect run_command("image").exit_code == 2
    expect run_command("--help").stdout.contains("usage")
  })
}

fn check(sample: Sample, options: Str = "") -> CommandResult {
  write_file("image", sample.image)
  write_file("map", sample.map_text())
  run_command("image map {options}")
}

test "a heap with nothing lost exits with 0" with scenarios {
  with_tool(() => {
    expect check(samples.drawn(2, "*a ab")) == CommandResult {
      stdout: """
                       blocks  bytes
        reachable           2    128
        interior only       0      0
        lost                0      0
        total               2    128

        """,
    }

    expect check(samples.drawn(0, "")).exit_code == 0
    expect check(samples.drawn(1, "*A")).exit_code == 0
    expect check(samples.drawn(1, "")).exit_code == 1
  })
}

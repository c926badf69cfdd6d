// Inputs that are missing or damaged, and the message that each gets.
import server/scenarios { run_command, write_file }
import /src/main { check_files, refusal, with_tool, zeros }

test "inputs that are missing, damaged or don't fit each other are refused" with scenarios {
  image = "12345678"
  with_tool(() => {
    expect run_command("image map") == refusal("\"image\": no such file or folder")
    write_file("image", image)
    expect run_command("image map") == refusal("\"map\": no such file or folder")
    expect check_files(image, "image 8 8\nblock 8 9 a\n")
      == refusal("in the map, line 2: this isn't all inside the image")
    expect check_files(image, "image 8 8\nblock 8 8 a\nblock 12 1 b\nend\n")
      == refusal("in the map, the blocks at 0x8 and 0xc overlap")
    expect check_files(image, "") == refusal("in the map, there's no image line")
    expect check_files(image, "image 8 16\nend\n")
      == refusal("the image has 8 bytes, but the map says 16")
    expect run_command("image").exit_code == 2
    expect run_command("--help").stdout.contains("usage")
  })
}

test "a map with a stretch of zeros, as a crash can leave, is refused" with scenarios {
  // The zeros are where the line of the only leak was.
  damage = "\u{0}".repeat("c:1\nblock 16 8 lost.".size)
  with_tool(() => {
    expect check_files(zeros(16), "image 8 16\nregister 8\nblock 8 8 kept.{damage}c:2\nend\n")
      == refusal("in the map, line 3: there's a zero byte, so it's damaged or isn't text")
  })
}

test "a zero byte is refused even in a comment after the end line" with scenarios {
  with_tool(() => {
    expect check_files(zeros(8), "image 0x1000 8\nblock 0x1000 8 a\nend\n# saved\u{0}\n")
      == refusal("in the map, line 4: there's a zero byte, so it's damaged or isn't text")
  })
}

test "an empty block inside another is an overlap, which comes before a wrong size" with scenarios {
  map = "image 0x1000 32\nblock 0x100f 0 empty\nblock 0x1000 16 outer\nend\n"
  with_tool(() => {
    expect check_files(zeros(24), map)
      == refusal("in the map, the blocks at 0x1000 and 0x100f overlap")
  })
}

test "a block at address 0 is refused" with scenarios {
  map = "image 0 16\nblock 8 8 fine\nblock 0 8 null\nend\n"
  with_tool(() => {
    expect check_files(zeros(16), map, "--blocks")
      == refusal("in the map, line 3: a block can't be at address 0")
  })
}

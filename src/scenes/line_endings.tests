// How a map's lines may end, and carriage returns that could hide one.
import server/scenarios { CommandResult }
import /src/main { check_files, list_heading, refusal, with_tool, words }

test "a carriage return can't hide a root in a comment, or a block in a call site" with scenarios {
  image = words([0x1010, 0, 0, 0])
  with_tool(() => {
    expect check_files(image, "image 0x1000 32\n# globals\rroot 0x1000 8\nblock 0x1010 8 a\nend\n")
      == refusal("in the map, line 2: there's a carriage return inside the line")
    map = "image 0x1000 32\nroot 0x1000 8\nblock 0x1010 8 a\rblock 0x1018 8 b\nend\n"
    expect check_files(image, map, "--blocks")
      == refusal("in the map, line 3: there's a carriage return inside the line")
  })
}

test "carriage returns at either end of a line are accepted" with scenarios {
  map = "image 0x1000 32\r\r\n# globals\r\n\rroot 0x1000 8\r\n"
    + "block 0x1010 8 a\r \nblock 0x1018 8 b\nend\r"
  with_tool(() => {
    expect check_files(words([0x1010, 0, 0, 0]), map, "--blocks") == CommandResult {
      exit_code: 1,
      stdout: list_heading
        + "0x1010\t8\treachable\t-\t-\ta\n"
        + "0x1018\t8\tlost\t0x1018\tleaked\tb\n",
    }
  })
}

test "a map may have a byte-order mark, a very long line and no last line feed" with scenarios {
  map = "\u{feff}image 8 8\r\n#{"x".repeat(200_000)}\nblock 8 8 a\nregister 8\nend"
  with_tool(() => { expect check_files("12345678", map).exit_code == 0 })
}

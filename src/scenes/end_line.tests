// The end line, which shows that a map wasn't cut short.
import server/scenarios { CommandResult }
import /src/main { check_files, cut_short, list_heading, refusal, with_tool, zeros }

// A global points at a log. A job and its name are lost.
const log_lines = "image 0x1000 64\nroot 0x1000 16\nblock 0x1010 16 open_log (log.c:7)\n"
const job_lines = "block 0x1020 16 new_job (queue.c:21)\nblock 0x1030 12 copy_name (queue.c:9)\n"

fn check_queue(map: Str, options: Str = "") -> CommandResult {
  var image = zeros(64)
  image.store_le64(0, 0x1010)
  image.store_le64(0x20, 0x1030)
  check_files(image, map, options)
}

test "a map that was cut short before its leaks is refused" with scenarios {
  options = each("", "--blocks")
  with_tool(() => { expect check_queue(log_lines, options) == refusal(cut_short) })
}

test "a map with an end line gives its report or its list" with scenarios {
  with_tool(() => {
    expect check_queue("{log_lines}{job_lines}end\n") == CommandResult {
      exit_code: 1,
      stdout: """
                       blocks  bytes
        reachable           1     16
        interior only       0      0
        lost                2     28
        total               3     44

        What's lost comes down to 1 leak from 1 call site.

        1. new_job (queue.c:21): 28 bytes in 2 blocks, 1 leak
           leaked, from new_job (queue.c:21)    16 bytes in 1 block
           beneath, from copy_name (queue.c:9)  12 bytes in 1 block
           leak at 0x1020: a block of 16 bytes, with 12 bytes in 1 block beneath

        """,
    }

    expect check_queue("{log_lines}end") == CommandResult {
      stdout: """
                       blocks  bytes
        reachable           1     16
        interior only       0      0
        lost                0      0
        total               1     16

        No blocks are lost.

        """,
    }

    map = "{log_lines}{job_lines}  end \n\n# saved at exit\n".replace("open_log (log.c:7)", "end")
    expect check_queue(map.replace("\n", "\r\n"), "--blocks") == CommandResult {
      exit_code: 1,
      stdout: list_heading
        + "0x1010\t16\treachable\t-\t-\tend\n"
        + "0x1020\t16\tlost\t0x1020\tleaked\tnew_job (queue.c:21)\n"
        + "0x1030\t12\tlost\t0x1020\tbeneath\tcopy_name (queue.c:9)\n",
    }
  })
}

test "a map whose end line is missing, or isn't last, is refused" with scenarios {
  options = each("", "--blocks")
  after_end = refusal("in the map, line 6: nothing can come after end")
  with_tool(() => {
    expect check_queue("image 0x1000 64\nroot 0x1000 16\n# end\nblock 0x1010 16 end", options)
      == refusal(cut_short)
    expect check_queue("{log_lines}end\n\n{job_lines}end\n", options) == after_end
    expect check_queue("{log_lines}{job_lines}end 3\n", options) == after_end
  })
}

test "if several things are wrong, the message is for the first in a fixed order" with scenarios {
  overlap = "block 0x1018 16 new_job (queue.c:21)\n"
  wrong_size = log_lines.replace(" 64\n", " 72\n")
  with_tool(() => {
    expect check_queue("{wrong_size}{overlap}blo\nroot")
      == refusal("in the map, line 5: expected image, skip, root, register, block or end")
    expect check_queue("# nothing\n") == refusal("in the map, there's no image line")
    expect check_queue(log_lines + overlap) == refusal(cut_short)
    expect check_queue(wrong_size + overlap) == refusal(cut_short)
    expect check_queue("{wrong_size}{overlap}end")
      == refusal("in the map, the blocks at 0x1010 and 0x1018 overlap")
  })
}

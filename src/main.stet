// lostblocks IMAGE MAP
import cli
import cores
import io
import system
import ./classes
import ./covering_roots
import ./graph { Graph }
import ./heap_map { BadMap }
import ./inputs { WrongImageSize }
import ./leaks
import ./listing
import ./pointer { TagBits }
import ./report
import ./search { WorkerCount }

// Finds the leaks in a memory image.
data Options {
  image: cli.File,        // the raw bytes of memory
  map: cli.File,          // the image's regions, its roots and its allocations
  leaks: Size = 3,        // list each call site's N largest leaks
  blocks: Bool,           // list every block, in place of the report
  tag_bits: TagBits = 0,  // ignore a pointer's top N bits
}

Options is cli.Cli {
  image as "IMAGE", map as "MAP", leaks as "--leaks N", tag_bits as "--tag-bits N"
}

const exit_no_leaks = 0
const exit_leaks = 1
const exit_bad_input = 2
const exit_output_lost = 3

// A small graph is searched sooner than a second core could be started.
fn worker_count(graph: Graph) -> WorkerCount {
  (Int(graph.block_count) >> 16).clamp(1, cores.count())
}

fn complain(exit_code: u8, message: Str) -> u8 {
  io.report(exit_code, "lostblocks: {system.unquoted_line(message)}")
}

fn main() -> u8 {
  options = cli.read<Options>("lostblocks") catch e { return cli.report(e) }
  (image_path, map_path) = (options.image.path(), options.map.path())
  (map, graph) = inputs.read(image_path, map_path, options.tag_bits) catch e {
    return complain(exit_bad_input, match e {
      io.Error(error) => "{error}"
      BadMap(problem) => "in the map, {problem}"
      WrongImageSize(size) => "the image has {size.actual} bytes, but the map says {size.expected}"
    })
  }

  // This comes before the output, whose reader may go away.
  if covering_roots.lowest(map) is some(offset) {
    root = "the root at 0x{map.layout.address_of(offset).hex(1)}"
    io.print_error("lostblocks: warning: {root} covers more than one block, so leaks may be missed")
  }

  all_classes = classes.classify(graph, worker_count(graph))
  all_leaks = leaks.group(graph, all_classes)
  io.with_stdout(add => if options.blocks {
    listing.write(map, all_classes.list(), all_leaks.by_block(map.blocks.count()), add)
  } else {
    report.write(map, all_classes, all_leaks, options.leaks, add)
  }) catch e {
    return complain(exit_output_lost, "the output is incomplete: {e}")
  }

  if all_leaks.has_leaks() { exit_leaks } else { exit_no_leaks }
}

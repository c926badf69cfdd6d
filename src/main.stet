// lostblocks IMAGE MAP
import cli
import io
import system
import ./heap_map { BadMap, HeapMap }

// Finds the leaks in a memory image.
data Options {
  image: cli.File,  // the raw bytes of memory
  map: cli.File,    // the image's address, its roots and its allocations
}

Options is cli.Cli { image as "IMAGE", map as "MAP" }

const exit_bad_input = 2

type WrongImageSize { expected: Size, actual: Size }

fn read_map(path: Path) -> HeapMap {
  var parser = heap_map.Parser()
  io.reader(path).each_line(line => parser.add_line(line))
  parser.finish()
}

fn examine(options: Options) -> HeapMap {
  image = io.open(options.image.path())
  map = read_map(options.map.path())
  actual = image.size()
  if actual != map.image_size { fail WrongImageSize { expected: map.image_size, actual } }
  map
}

fn complain(exit_code: u8, message: Str) -> u8 {
  io.report(exit_code, "lostblocks: {system.unquoted_line(message)}")
}

fn main() -> u8 {
  options = cli.read<Options>("lostblocks") catch e { return cli.report(e) }
  map = examine(options) catch e {
    return complain(exit_bad_input, match e {
      io.Error(error) => "{error}"
      BadMap(problem) => "in the map, {problem}"
      WrongImageSize(size) => "the image has {size.actual} bytes, but the map says {size.expected}"
    })
  }

  Console.print(map.blocks.size.with_noun("block", "blocks"))
  0
}

// lostblocks IMAGE MAP
import cli
import cores
import io
import system
import ./classes
import ./covering_roots
import ./graph { Graph }
import ./heap_map { BadMap, HeapMap }
import ./leaks
import ./listing
import ./map_file
import ./pointer { TagBits }
import ./report
import ./scanner
import ./search { WorkerCount }

// Finds the leaks in a memory image.
data Options {
  image: cli.File,        // the raw bytes of memory
  map: cli.File,          // the image's regions, its roots and its allocations
  leaks: Size = 3,        // list each call site's N largest leaks
  blocks: Bool,           // list every block, in place of the report
  tag_bits: TagBits = 0,  // ignore a pointer's top N bits
}

Options is cli.Cli {
  image as "IMAGE", map as "MAP", leaks as "--leaks N", tag_bits as "--tag-bits N"
}

const exit_no_leaks = 0
const exit_leaks = 1
const exit_bad_input = 2
const exit_output_lost = 3

// For a smaller image, huge pages would only cost memory.
const large_image_size = 128 << 20

type WrongImageSize { expected: Size, actual: Int }

// The image's file, and how it looked when it was opened.
type ImageFile { path: Path, file: io.File, opened: io.Stat }

fn ImageFile.open(path: Path) -> ImageFile {
  file = io.open(path)
  opened = file.stat()
  if opened.kind != :file {
    fail file.error(if opened.kind == :folder { :is_folder } else { :not_file })
  }

  ImageFile { path, file, opened }
}

fn ImageFile.fail_if_rewritten(self) {
  now = @file.stat()
  if now.size != @opened.size or now.modified != @opened.modified { fail @file.error(:changed) }
}

fn ImageFile.fail_if_replaced(self) {
  // A name that has become a loop of links, or can no longer be followed, leads to no file.
  named = io.stat(@path) catch io.Error { reason: :invalid | :denied, .. } { none }
  is_same = named is some(now) and now.is_same_file(@opened)
  if not is_same { fail @file.error(:changed) }
}

fn read_inputs(options: Options) -> (HeapMap, Graph) {
  image = ImageFile.open(options.image.path())
  if image.opened.size >= large_image_size { cores.use_huge_pages() }

  // A file that's rewritten while either is read would give a report on a heap that never existed.
  // So each is watched from its opening until the scan ends. A pipe can't be rewritten.
  map_source = io.open(options.map.path())
  if map_source.stat().kind != :file {
    return read_map_and_scan(map_source, image, options.tag_bits)
  }

  map_source.fail_if_changed(() => read_map_and_scan(map_source, image, options.tag_bits))
}

fn read_map_and_scan(map_source: io.File, image: ImageFile, tag_bits: TagBits) -> (HeapMap, Graph) {
  map = map_file.read(map_source)

  // The map may be that of a later image. If so, that's the fault, and not the size.
  image.fail_if_replaced()
  image.fail_if_rewritten()
  if image.opened.size != map.layout.file_size {
    fail WrongImageSize { expected: map.layout.file_size, actual: image.opened.size }
  }

  graph = scanner.scan(map, tag_bits, read: (offset, edit buffer) => {
    if image.file.read_at(offset, edit buffer) < buffer.size { fail image.file.error(:changed) }
  })

  image.fail_if_rewritten()
  (map, graph)
}

// A small graph is searched sooner than a second core could be started.
fn worker_count(graph: Graph) -> WorkerCount {
  (Int(graph.block_count) >> 16).clamp(1, cores.count())
}

fn complain(exit_code: u8, message: Str) -> u8 {
  io.report(exit_code, "lostblocks: {system.unquoted_line(message)}")
}

fn main() -> u8 {
  options = cli.read<Options>("lostblocks") catch e { return cli.report(e) }
  (map, graph) = read_inputs(options) catch e {
    return complain(exit_bad_input, match e {
      io.Error(error) => "{error}"
      BadMap(problem) => "in the map, {problem}"
      WrongImageSize(size) => "the image has {size.actual} bytes, but the map says {size.expected}"
    })
  }

  // This comes before the output, whose reader may go away.
  if covering_roots.lowest(map) is some(offset) {
    root = "the root at 0x{map.layout.address_of(offset).hex(1)}"
    io.print_error("lostblocks: warning: {root} covers more than one block, so leaks may be missed")
  }

  all_classes = classes.classify(graph, worker_count(graph))
  all_leaks = leaks.group(graph, all_classes)
  io.with_stdout(add => if options.blocks {
    listing.write(map, all_classes.list(), all_leaks.by_block(map.blocks.count()), add)
  } else {
    report.write(map, all_classes, all_leaks, options.leaks, add)
  }) catch e {
    return complain(exit_output_lost, "the output is incomplete: {e}")
  }

  if all_leaks.has_leaks() { exit_leaks } else { exit_no_leaks }
}

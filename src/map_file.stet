// Reads a map from a file or a pipe.
//
// A large file is read in parts, on all cores. A part doesn't know its line numbers, so if anything
// is wrong, the file is read again in order, to say what and where.
import cores
import io
import ./heap_map { HeapMap, Parser, SharedLayout }

const byte_order_mark: [u8; 3] = [0xef, 0xbb, 0xbf]

// Each part looks up the call sites anew, so it's much larger than the buffer that it's read into.
const default_part_size = 8 << 20
const default_buffer_size = 128 << 10

type NeedsReadingInOrder {}

pub fn read(file: io.File) -> HeapMap {
  stat = file.stat()
  if stat.kind == :file and stat.size > default_part_size {
    if try_parts(file) is some(parser) { return parser.finish() }
  }

  read_in_order(file.reader())
}

fn try_parts(file: io.File) -> Parser? {
  some(
    read_in_parts(file.size(), read_at: (at, edit buffer) => file.read_at(at, edit buffer))
  ) catch _ {
    none
  }
}

// A file that's read at any offset. Each part has the lines that start within `part_size` bytes.
fn read_in_parts<E: Copy>(
  size: Size,
  part_size: Size = default_part_size,
  buffer_size: Size = default_buffer_size,
  read_at: concurrent fn(Int, edit [u8]) -> Int fails E,
) -> Parser {
  var start = List.filled(min(byte_order_mark.size, size), u8(0)), first = Parser()
  if read_at(0, edit start) < start.size { fail NeedsReadingInOrder {} }
  var rest = if start.starts_with(byte_order_mark) { byte_order_mark.size } else { 0 }

  // Every part needs all of the image and skip lines.
  while first.layout() is none and rest < size {
    rest = read_lines(edit first, rest, min(rest + buffer_size, size), size, buffer_size, read_at)
  }

  layout = first.layout() else return first
  cores.fold(
    List.filled_by((size - rest).ceil_div(part_size), n => rest + n * part_size),
    :in_order,
    first,
    from => read_part(layout, from, min(from + part_size, size), size, buffer_size, read_at),
    (edit parser, take part) => if not parser.append(part) { fail NeedsReadingInOrder {} },
  )
}

// Parses the lines that start at `from` or later, and before `stop`.
fn read_part<E>(
  layout: SharedLayout,
  from: Int,
  stop: Int,
  file_size: Size,
  buffer_size: Size,
  read_at: fn(Int, edit [u8]) -> Int fails E,
) -> Parser {
  // The line that has the byte before `from` belongs to an earlier part.
  var parser = Parser.for_part(layout, stop - from)
  _ = read_lines(edit parser, from - 1, stop, file_size, buffer_size, read_at, skips_first: true)
  parser.end_part()
  parser
}

// Adds the lines from `from` that start before `stop`, and returns the position after them.
fn read_lines<E>(
  edit parser: Parser,
  from: Int,
  stop: Int,
  file_size: Size,
  buffer_size: Size,
  read_at: fn(Int, edit [u8]) -> Int fails E,
  skips_first: Bool = false,
) -> Int {
  var buffer = List.filled(buffer_size, u8(0)), at = from, is_in_earlier_line = skips_first
  while at < stop {
    size = min(buffer.size, file_size - at)
    if read_at(at, edit buffer[..size]) < size { fail NeedsReadingInOrder {} }
    text = buffer[..size]
    if is_in_earlier_line {
      is_in_earlier_line = not text.has('\n')
      at += min(text.find_or_end('\n') + 1, size)
      continue
    }

    // A line with a zero byte is refused without looking for its end, which may be gigabytes away.
    used = parser.add_lines(text, stop - at)
    if used > 0 {
      at += used
    } else if at + size < file_size and not text.has(0) {
      buffer.grow_by(buffer.size, 0)
    } else {
      parser.add_line(text)
      return file_size
    }
  }

  at
}

fn read_in_order(take from: io.Reader) -> HeapMap {
  var reader = from, parser = Parser()
  _ = reader.fill(byte_order_mark.size)
  if reader.buffered().starts_with(byte_order_mark) { reader.skip(byte_order_mark.size) }

  // Asking for twice what's left keeps a very long line from being searched many times.
  var has_more = true
  while has_more {
    wanted = 2 * reader.buffered().size + 1
    has_more = reader.fill(wanted) >= wanted
    reader.skip(parser.add_lines(reader.buffered()))

    // This line will be refused. If an image was given as the map, its end may be gigabytes away.
    if reader.buffered().has(0) { break }
  }

  parser.add_line(reader.buffered())
  parser.finish()
}

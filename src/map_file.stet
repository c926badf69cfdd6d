// Reads a map from a file or a pipe.
import io
import ./heap_map { HeapMap }

const byte_order_mark: [u8; 3] = [0xef, 0xbb, 0xbf]

pub fn read(path: Path) -> HeapMap { read_in_order(io.reader(path)) }

fn read_in_order(take from: io.Reader) -> HeapMap {
  var reader = from, parser = heap_map.Parser()
  _ = reader.fill(byte_order_mark.size)
  if reader.buffered().starts_with(byte_order_mark) { reader.skip(byte_order_mark.size) }

  // Asking for twice what's left keeps a very long line from being searched many times.
  var has_more = true
  while has_more {
    wanted = 2 * reader.buffered().size + 1
    has_more = reader.fill(wanted) >= wanted
    reader.skip(parser.add_lines(reader.buffered()))
  }

  parser.add_line(reader.buffered())
  parser.finish()
}

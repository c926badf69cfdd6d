// Reads a map a line at a time, with none of the shortcuts, for the faster ways to be compared
// with.
import ./heap_map { BadMap, HeapMap }

fn parse(text: [u8]) -> HeapMap {
  var parser = heap_map.Parser()
  for line in text.split('\n') { parser.add_line(line) }
  parser.finish()
}

// Returns all that a map says, or why it's refused.
pub fn outcome(read: fn() -> HeapMap fails BadMap) -> Text {
  map = read() catch problem { return "{problem}" }
  addresses = List.filled_by(map.blocks.count(), id => map.address(id))
  "{map.layout.file_size} {addresses} {map.roots} {map.registers} {map.blocks.list()} {map.sites}"
}

pub fn outcome_of(text: [u8]) -> Text { outcome(() => parse(text)) }

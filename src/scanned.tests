import ./plain/graph { Graph }
import ./heap_map
import ./samples { Sample }
import ./scanner

// Runs the program's own parser and scanner on a sample.
pub fn graph_of(sample: Sample) -> Graph {
  map = heap_map.parse(sample.map_text())
  scanner
    .scan(map, read: (at, edit buffer) => buffer.copy_from(sample.image[at..at + buffer.size]))
    .plain()
}

// Opens the image and the map, reads the map and scans the image.
//
// A file that's rewritten while either is read would give a report on a heap that never existed. So
// each is watched from its opening until the scan ends.
import cores
import io
import ./graph { Graph }
import ./heap_map { HeapMap }
import ./map_file
import ./pointer { TagBits }
import ./scanner

// For a smaller image, huge pages would only cost memory.
const large_image_size = 128 << 20

pub data WrongImageSize { expected: Size, actual: Int }

pub fn read(image_path: Path, map_path: Path, tag_bits: TagBits) -> (HeapMap, Graph) {
  image = ImageFile.open(image_path)
  if image.opened.size >= large_image_size { cores.use_huge_pages() }

  // A pipe can't be rewritten, so it isn't watched.
  map_source = io.open(map_path)
  if map_source.stat().kind != :file { return read_map_and_scan(map_source, image, tag_bits) }
  map_source.fail_if_changed(() => read_map_and_scan(map_source, image, tag_bits))
}

fn read_map_and_scan(map_source: io.File, image: ImageFile, tag_bits: TagBits) -> (HeapMap, Graph) {
  map = map_file.read(map_source)

  // The map may be that of a later image. If so, that's the fault, and not the size.
  image.fail_if_replaced()
  image.fail_if_rewritten()
  if image.opened.size != map.layout.file_size {
    fail WrongImageSize { expected: map.layout.file_size, actual: image.opened.size }
  }

  graph = scanner.scan(map, tag_bits, read: (offset, edit buffer) => {
    if image.file.read_at(offset, edit buffer) < buffer.size { fail image.file.error(:changed) }
  })

  image.fail_if_rewritten()
  (map, graph)
}

// The image's file, and how it looked when it was opened.
//
// `fail_if_changed` is enough for the map, but it only compares a file before and after some work.
// The image also has to be compared in the middle, once the map has been read, so that a change
// isn't reported as a wrong size. Its name is looked up again then too, since a map that was saved
// meanwhile would go with a later image than the one that's open.
type ImageFile { path: Path, file: io.File, opened: io.Stat }

fn ImageFile.open(path: Path) -> ImageFile {
  file = io.open(path)
  opened = file.stat()
  if opened.kind != :file {
    fail file.error(if opened.kind == :folder { :is_folder } else { :not_file })
  }

  ImageFile { path, file, opened }
}

fn ImageFile.fail_if_rewritten(self) {
  now = @file.stat()
  if now.size != @opened.size or now.modified != @opened.modified { fail @file.error(:changed) }
}

fn ImageFile.fail_if_replaced(self) {
  // A name that has become a loop of links, or can no longer be followed, leads to no file.
  named = io.stat(@path) catch io.Error { reason: :invalid | :denied, .. } { none }
  is_same = named is some(now) and now.is_same_file(@opened)
  if not is_same { fail @file.error(:changed) }
}

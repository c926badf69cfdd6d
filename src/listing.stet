// Lists every block, for other programs to read.
import printf
import ./heap_map { HeapMap }
import ./results { Class, Grouping }

// Writes a heading and then a line for each block, in order of address, with tabs between fields.
pub fn write<E>(map: HeapMap, classes: [Class], grouping: Grouping, add: fn([u8]) fails E) {
  sites = map.sites.map(site => printf.replace_control_chars(site))
  add("address\tsize\tclass\tleak\trole\tsite\n")
  for id in 0..map.blocks.count() {
    block = map.blocks.get(id)
    (address, class) = (map.address(id).hex(1), classes[id].name)
    leak = if grouping.heads[id] is some(head) {
      role = if grouping.is_top[id] { "leaked" } else { "beneath" }
      "0x{map.address(head).hex(1)}\t{role}"
    } else {
      "-\t-"
    }

    add("0x{address}\t{block.size}\t{class}\t{leak}\t{sites[block.site]}\n")
  }
}

// The plain version of src/report.stet, which words the findings for a person to read. The program
// never runs it. It's only here for tests to compare the fast code with, so keep the two separate.
import printf
import unicode
import ./classes
import /src/heap_map { HeapMap }
import ./ranking
import /src/results { Class, Culprit, Grouping, Leak, Share, Tally, Totals }

// Lists at most `max_leaks` of each call site's leaks.
pub fn ranked_report(
  map: HeapMap,
  all_classes: [Class],
  grouping: Grouping,
  max_leaks: Size,
) -> Text {
  totals = classes.add_up(map.blocks, all_classes)
  var text = summary(totals)
  culprits = ranking.rank_culprits(map, grouping)
  if culprits.is_empty() {
    text.add("\nNo blocks are lost.\n")
  } else {
    leak_count = culprits.sum(culprit => culprit.leaks.size).with_noun("leak", "leaks")
    site_count = culprits.size.with_noun("call site", "call sites")
    text.add("\nWhat's lost comes down to {leak_count} from {site_count}.\n")
  }

  for i, culprit in culprits {
    text.add("\n{i + 1}. {culprit_text(map, culprit, max_leaks)}")
  }

  interior_only = ranking.rank_interior_only(map, all_classes)
  if not interior_only.is_empty() {
    text.add("\nReachable only through interior pointers:\n")
    text.add(share_table(interior_only.map(share => share_row(map, share, "from"))))
  }

  text
}

fn summary(totals: Totals) -> Text {
  rows: List<List<Text>> = [
    ["", "blocks", "bytes"],
    summary_row(Class.reachable.title, totals.reachable),
    summary_row(Class.interior_only.title, totals.interior_only),
    summary_row(Class.lost.title, totals.lost),
    summary_row("total", totals.all()),
  ]
  unicode.format_table(rows, [:left, :right, :right])
}

fn summary_row(title: Str, tally: Tally) -> List<Text> {
  [title, tally.blocks.with_commas(), tally.bytes.with_commas()]
}

fn culprit_text(map: HeapMap, culprit: Culprit, max_leaks: Size) -> Text {
  site = printf.replace_control_chars(map.sites[culprit.site])
  leak_count = culprit.leaks.size.with_noun("leak", "leaks")
  var text = "{site}: {amount(culprit.total)}, {leak_count}\n"
  text.add(
    share_table(
      culprit.tops.map(share => share_row(map, share, "leaked, from"))
        + culprit.beneath.map(share => share_row(map, share, "beneath, from"))
    )
  )

  listed = culprit.leaks.first_items(max_leaks)
  for leak in listed { text.add("   {leak_text(map, leak)}\n") }
  unlisted = culprit.leaks.size - listed.size
  if unlisted > 0 and max_leaks > 0 {
    text.add("   and {unlisted.with_noun("more leak", "more leaks")}\n")
  }

  text
}

fn leak_text(map: HeapMap, leak: Leak) -> Text {
  address = map.address(leak.head)
  top = if leak.top.blocks == 1 {
    "a block of {leak.top.bytes.with_noun("byte", "bytes")}"
  } else {
    "a cycle of {amount(leak.top)}"
  }

  beneath = if leak.beneath.blocks == 0 { "" } else { ", with {amount(leak.beneath)} beneath" }
  "leak at 0x{address.hex(1)}: {top}{beneath}"
}

fn amount(tally: Tally) -> Text {
  "{tally.bytes.with_noun("byte", "bytes")} in {tally.blocks.with_noun("block", "blocks")}"
}

type Row { role: Text, site: Text, amount: Text }

fn share_row(map: HeapMap, share: Share, role: Str) -> Row {
  Row {
    role,
    site: printf.replace_control_chars(map.sites[share.site]),
    amount: amount(share.tally),
  }
}

fn Row.cells(self) -> List<Text> { ["{@role} {@site}", @amount] }

fn Row.is_too_wide(self) -> Bool { unicode.display_width(@site) > 100 }

// A row that's too wide is put in once the others have been lined up.
fn share_table(rows: [Row]) -> Text {
  others = rows.filter(row => not row.is_too_wide()).map(row => row.cells())
  var lines = unicode.format_table(others, [:left, :left]).lines().map(line => "   {line}\n")
  for n, row in rows {
    if row.is_too_wide() { lines.insert(n, "   {row.cells().join("  ")}\n") }
  }

  lines.join("")
}

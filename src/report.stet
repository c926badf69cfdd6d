// Words the findings for a person to read.
//
// A report may have millions of lines, so they're written straight into a few texts, on all cores.
import parallel
import printf
import unicode
import ./block_table { BlockTable }
import ./classes { Classes }
import ./heap_map { HeapMap }
import ./leaks { AllLeaks }
import ./ranking { amount_of_class, amount_of_culprits }
import ./results {
  Class, Culprit, Leak, Share, Tally, Totals, Unit, amount_of_block, amount_of_shares,
}

// How many call sites' parts of the report are in memory at once, and how many are in one text.
const culprits_at_once = 256
const culprits_per_text = 8

// A call site that takes more columns, such as a whole backtrace, doesn't widen its table.
const max_aligned_width = 100

// How many spaces come between a table's columns.
const column_gap = 2

// A call site's name as it's shown, and how many columns that takes.
type Label { text: Text, width: Size }

fn Label.new(name: Str) -> Label {
  text = printf.replace_control_chars(name)
  Label { width: if text.is_ascii() { text.size } else { unicode.display_width(text) }, text }
}

fn Label.is_aligned(self) -> Bool { @width <= max_aligned_width }

// Whether each block and its bytes are counted once, under the block's own class.
pub spec fn are_totals_of(totals: Totals, blocks: BlockTable, classes: Classes) -> Bool {
  every unit: Unit {
    totals.reachable.amount(unit) == amount_of_class(blocks, classes, :reachable, unit)
      and totals.interior_only.amount(unit)
        == amount_of_class(blocks, classes, :interior_only, unit)
      and totals.lost.amount(unit) == amount_of_class(blocks, classes, :lost, unit)
  }
}

// Whether it counts every block and its bytes once.
pub spec fn is_tally_of_all(tally: Tally, blocks: BlockTable) -> Bool {
  tally.blocks == blocks.count()
    and tally.bytes == range_list(0, blocks.count()).sum(id => blocks.size_of(id))
}

// Lists at most `max_leaks` of each call site's leaks.
pub fn write<E>(
  map: HeapMap,
  all_classes: Classes,
  all_leaks: AllLeaks,
  max_leaks: Size,
  add: fn([u8]) fails E,
) {
  require all_classes.block_count == map.blocks.count()
  proved require all_leaks.have_each_lost_block_once(all_classes)
  claim before summary(totals, all) {
    are_totals_of(totals, map.blocks, all_classes) and is_tally_of_all(all, map.blocks)
  }

  culprits = ranking.rank_culprits(map, all_leaks)
  interior_only = ranking.rank_interior_only(map, all_classes)
  proof ranking.culprits_make_up_the_lost(map.blocks, all_classes, all_leaks, culprits, :blocks)
  proof ranking.culprits_make_up_the_lost(map.blocks, all_classes, all_leaks, culprits, :bytes)
  totals = totals_of(map, proof_only(all_classes), culprits, interior_only)
  add(summary(totals, totals.all()))
  add(verdict(culprits))

  labels = parallel.map(map.sites, name => Label(name))
  for first in 0..culprits.size by culprits_at_once {
    some_culprits = culprits[first..].first_items(culprits_at_once)
    texts = parallel.filled_by(some_culprits.size.ceil_div(culprits_per_text), n => {
      var page = Page { labels }
      for k, culprit in some_culprits.chunk_up_to(n, culprits_per_text) {
        page.add_culprit(map, first + n * culprits_per_text + k + 1, culprit, max_leaks)
      }

      take page.text
    })

    for text in texts { add(text) }
  }

  if not interior_only.is_empty() {
    var page = Page { labels, text: "\nReachable only through interior pointers:\n" }
    page.add_rows("from ", interior_only, page.width_of("from ", interior_only))
    add(page.text)
  }
}

// The rankings have already added up the blocks that aren't reachable.
fn totals_of(
  map: HeapMap,
  classes: ProofOnly<Classes>,
  culprits: [Culprit],
  interior_shares: [Share],
) -> Totals {
  proved require classes.block_count == map.blocks.count(),
    every unit: Unit {
      amount_of_culprits(culprits, unit) == amount_of_class(map.blocks, classes, :lost, unit)
        and amount_of_shares(interior_shares, unit)
          == amount_of_class(map.blocks, classes, :interior_only, unit)
    }

  claim are_totals_of(result, map.blocks, classes)
  claim result.reachable.blocks + result.interior_only.blocks + result.lost.blocks
    == map.blocks.count()
  claim result.reachable.bytes + result.interior_only.bytes + result.lost.bytes
    == range_list(0, map.blocks.count()).sum(id => map.blocks.size_of(id))

  var lost = Tally {}
  for n, culprit in culprits {
    invariant every unit: Unit { lost.amount(unit) == amount_of_culprits(culprits[..n], unit) }

    lost = lost.plus(culprit.total)
  }

  interior_only = ranking.total_of(interior_shares)
  others = lost.plus(interior_only)
  reachable = Tally {
    blocks: map.blocks.count() - others.blocks,
    bytes: map.blocks.total_size - others.bytes,
  }

  // What's neither lost nor interior only is reachable, in blocks and in bytes.
  proof {
    map.blocks.is_as_surveyed()
    classes_make_up_all(map.blocks, classes, :blocks)
    classes_make_up_all(map.blocks, classes, :bytes)
  }

  Totals { reachable, interior_only, lost }
}

proof fn classes_make_up_all(blocks: BlockTable, classes: Classes, unit: Unit) {
  claim amount_of_class(blocks, classes, :reachable, unit)
      + amount_of_class(blocks, classes, :interior_only, unit)
      + amount_of_class(blocks, classes, :lost, unit)
    == range_list(0, classes.block_count).sum(id => amount_of_block(blocks, id, unit))
}

fn summary(totals: Totals, all: Tally) -> Text {
  rows: List<List<Text>> = [
    ["", "blocks", "bytes"],
    summary_row(Class.reachable.title, totals.reachable),
    summary_row(Class.interior_only.title, totals.interior_only),
    summary_row(Class.lost.title, totals.lost),
    summary_row("total", all),
  ]
  unicode.format_table(rows, [:left, :right, :right])
}

fn summary_row(title: Str, tally: Tally) -> List<Text> {
  [title, tally.blocks.with_commas(), tally.bytes.with_commas()]
}

fn verdict(culprits: [Culprit]) -> Text {
  if culprits.is_empty() { return "\nNo blocks are lost.\n" }
  leak_count = culprits.sum(culprit => culprit.leaks.size).with_noun("leak", "leaks")
  site_count = culprits.size.with_noun("call site", "call sites")
  "\nWhat's lost comes down to {leak_count} from {site_count}.\n"
}

type Page { labels: [Label], text: Text = "" }

fn Page.add_culprit(edit self, map: HeapMap, rank: Int, culprit: Culprit, max_leaks: Size) {
  @text.add("\n{rank}. {@labels[culprit.site].text}: ")
  @add_amount(culprit.total)
  @text.add(", {culprit.leaks.size.with_noun("leak", "leaks")}\n")

  (leaked, beneath) = ("leaked, from ", "beneath, from ")
  width = max(@width_of(leaked, culprit.tops), @width_of(beneath, culprit.beneath))
  @add_rows(leaked, culprit.tops, width)
  @add_rows(beneath, culprit.beneath, width)

  listed = culprit.leaks.first_items(max_leaks)
  for leak in listed { @add_leak(map, leak) }
  unlisted = culprit.leaks.size - listed.size
  if unlisted > 0 and max_leaks > 0 {
    @text.add("   and {unlisted.with_noun("more leak", "more leaks")}\n")
  }
}

// Returns how wide the first column of a table has to be for these rows.
fn Page.width_of(self, role: Str, shares: [Share]) -> Size {
  var width: Size = 0
  for share in shares {
    label = @labels[share.site]
    if label.is_aligned() { width = max(width, role.size + label.width) }
  }

  width
}

// Pads each call site to the column's width, unless it's too wide to be lined up.
fn Page.add_rows(edit self, role: Str, shares: [Share], width: Size) {
  spaces = " ".repeat(width + column_gap)
  for share in shares {
    label = @labels[share.site]
    padding = if label.is_aligned() { width - role.size - label.width } else { 0 }
    @text.add("   {role}{label.text}{spaces[..padding + column_gap]}")
    @add_amount(share.tally)
    @text.push('\n')
  }
}

fn Page.add_leak(edit self, map: HeapMap, leak: Leak) {
  @text.add("   leak at 0x{map.address(leak.head).hex(1)}: ")
  if leak.top.blocks == 1 {
    @text.add("a block of ")
    @add_count(leak.top.bytes, " byte")
  } else {
    @text.add("a cycle of ")
    @add_amount(leak.top)
  }

  if leak.beneath.blocks > 0 {
    @text.add(", with ")
    @add_amount(leak.beneath)
    @text.add(" beneath")
  }

  @text.push('\n')
}

fn Page.add_amount(edit self, tally: Tally) {
  @add_count(tally.bytes, " byte")
  @text.add(" in ")
  @add_count(tally.blocks, " block")
}

inline fn Page.add_count(edit self, count: Int, noun: Str) {
  if count < 1000 { @text.add_int(count) } else { @text.add(count.with_commas()) }
  @text.add(noun)
  if count != 1 { @text.push('s') }
}

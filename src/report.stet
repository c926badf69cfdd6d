// Words the findings for a person to read.
import unicode
import ./classes { Class, Tally, Totals }

fn tally_row(title: Str, tally: Tally) -> List<Text> {
  [title, tally.blocks.with_commas(), tally.bytes.with_commas()]
}

pub fn summary(totals: Totals) -> Text {
  rows: List<List<Text>> = [
    ["", "blocks", "bytes"],
    tally_row(Class.reachable.title, totals.reachable),
    tally_row(Class.interior_only.title, totals.interior_only),
    tally_row(Class.lost.title, totals.lost),
    tally_row("total", totals.all()),
  ]
  unicode.format_table(rows, [:left, :right, :right])
}

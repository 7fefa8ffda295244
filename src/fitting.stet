// Fits a line to the screen's width without cutting through a figure, which could lose its marks.
import extra/tui { display_width, truncate }

// Leaves out as much of the end as it has to, starting at a `gap`.
pub fn shortened(line: Str, gap: Str, columns: Size) -> Text {
  if display_width(line) <= columns { return line }
  var kept = ""
  for piece in line.split_text(gap) {
    longer = if kept.is_empty() { "{piece}" } else { "{kept}{gap}{piece}" }
    if display_width("{longer} …") > columns { break }
    kept = longer
  }

  "{kept} …"
}

// Wraps the text between its words. If that takes too many rows, the last ends in an ellipsis.
pub fn wrapped(text: Str, columns: Size, most_rows: Size) -> List<Text> {
  var rows = tui.wrap([tui.Run { text }], columns).map(row => row.map(piece => piece.text).join(""))
  if rows.size > most_rows {
    rest = rows.split_off(most_rows - 1).join("")
    rows.push(truncate(rest, columns))
  }

  rows.map(row => "{row.trim_end()}")
}

// Adds the figure to the last row if all of it fits there, and otherwise starts a row with it.
pub fn add_figure(edit rows: List<Text>, figure: Str, columns: Size) {
  if edit rows.last() is some(row) and display_width("{row} {figure}") <= columns {
    row.add(" {figure}")
  } else {
    rows.push(figure)
  }
}

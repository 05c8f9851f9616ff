// Lays out every table that the program prints.
import unicode { Align }

// A wider entry doesn't count toward its column's width, or it would pad every other row.
const max_column_width = 80

// One section of a report.
pub data Table { heading: Text, rows: List<List<Text>> }

pub fn Table.text(self) -> Text {
  claim every row in @rows {
    every entry in row { result.contains(entry) }
  }

  "\n{@heading}:\n{indented_table(@rows)}"
}

pub fn indented_table(rows: [List<Text>]) -> Text { format_table(rows, [], indent: "  ") }

// Columns past the end of `alignments` are aligned left. The entries have to be safe to print.
pub fn format_table(rows: [List<Text>], alignments: [Align], indent: Str = "") -> Text {
  // No entry is shortened.
  claim every row in rows {
    every entry in row { result.contains(entry) }
  }

  widths = column_widths(rows)
  var text = ""
  for row in rows { text.add(indent + format_row(row, widths, alignments)) }
  text
}

fn column_widths(rows: [List<Text>]) -> List<Int> {
  var widths = List<Int>()
  for row in rows {
    widths.grow_to(row.size, 0)
    for column, entry in row {
      width = unicode.display_width(entry)
      if width <= max_column_width { widths[column] = max(widths[column], width) }
    }
  }

  widths
}

// No padding is added after the last entry that has any text.
fn format_row(row: [Text], widths: [Int], alignments: [Align]) -> Text {
  claim every entry in row { result.contains(entry) }

  last = row.find_last_where(entry => not entry.is_empty()) else return "\n"
  var line = ""
  for column, entry in row[..last + 1] {
    invariant every done in row[..column] { line.contains(done) }

    padding = " ".repeat(max(widths[column] - unicode.display_width(entry), 0))
    is_right = alignments.get(column) is some(:right)
    if is_right { line.add(padding) }
    line.add(entry)
    if column < last {
      line.add(if is_right { "  " } else { padding + "  " })
    }
  }

  line + "\n"
}

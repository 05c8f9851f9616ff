// Lays out every table that the program prints.
import unicode { Align }

// Columns past the end of `alignments` are aligned left. The entries have to be safe to print.
pub fn format_table(rows: [List<Text>], alignments: [Align]) -> Text {
  unicode.format_table(rows, alignments)
}

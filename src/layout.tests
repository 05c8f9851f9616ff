// Some of these have more bytes or characters than their width, and some fewer characters.
table Entry   | piece: Str | count: Size | is_wide: Bool {
  empty       | ""         | 0           | false
  short       | "a"        | 1           | false
  spaced      | " b "      | 2           | false
  at_limit    | "c"        | 80          | false
  accented    | "e\u{301}" | 80          | false
  hangul      | "\u{d55c}" | 40          | false
  past_limit  | "d"        | 81          | true
  wide_hangul | "\u{d55c}" | 41          | true
  very_long   | "f/"       | 1500        | true
}

fn Entry.text(self) -> Text { @piece.repeat(@count) }

test "a table with no wide entry is laid out as the library does it" (
  entries: List<List<Entry>>,
  alignments: List<Align>,
) {
  rows = entries.map(row => row.filter(entry => not entry.is_wide).map(entry => entry.text()))
  expect format_table(rows, alignments) == unicode.format_table(rows, alignments)
}

test "a wide entry is printed whole, and widens nothing but its own row" (
  entries: List<List<Entry>>,
  alignments: List<Align>,
) {
  lines = format_table(entries.map(row => row.map(entry => entry.text())), alignments).lines()
  expect lines.size == entries.size

  // Each wide entry's place is held by a mark that has no width, so that it can't widen its column.
  mark = "\u{200b}"
  marked =
    entries.map(row => row.map(entry => if entry.is_wide { copy mark } else { entry.text() }))
  for at, row in entries {
    if not row.any(entry => entry.is_wide) {
      expect lines[at] == unicode.format_table(marked, alignments).lines()[at]
    }

    for entry in row { expect lines[at].contains(entry.text()) }
  }
}

test "the rest of a wide entry's row follows after two spaces, with its usual padding" {
  wide = each(Entry.all.filter(entry => entry.is_wide)).text()
  rows: List<List<Text>> = [
    ["aaa", "bbb", "ccc", "d"],
    [wide, "b", "c", "d"],
    ["a", "b", wide, "d"],
  ]
  expect format_table(rows, [:left, :left, :right]).lines()
    == ["aaa  bbb  ccc  d", "{wide}  b      c  d", "a    b    {wide}  d"]
}

// Searches the catalog by path, with no drive plugged in.
import cli
import glob
import text_search
import unicode
import ./catalog { Catalog }
import ./display
import ./drive { Drive, Sighting }

pub data FindOptions {
  former: Bool,   // include files and versions that later surveys found gone
  digests: Bool,  // show each file's SHA-256, which a list of wanted files can use
}

FindOptions is cli.Cli

// Returns a table of the files whose paths contain `pattern`, or none if there are no such files.
pub fn find(catalog: Catalog, pattern: Str, options: FindOptions) -> Text? {
  folded = text_search.fold(pattern)
  var rows: List<List<Text>> = [["Drive", "Last seen", "State", "Size", "Path"]]
  if options.digests { rows[0].push("Digest") }

  catalog.each_drive(drive => {
    var found = List<List<Text>>()
    for path, sighting in drive.files {
      state = if sighting.is_confirmed { "confirmed" } else { "unconfirmed" }
      if is_match(folded, path) { found.push(row(drive, path, sighting, state, options)) }
    }

    if options.former {
      drive.each_former((path, sighting) => {
        if is_match(folded, path) { found.push(row(drive, path, sighting, "gone", options)) }
      })
    }

    found.sort_by(cells => cells[path_column][..])
    rows.append(found)
  })

  if rows.size == 1 { none } else { unicode.format_table(rows, [:left, :left, :left, :right]) }
}

const path_column = 4

fn is_match(folded_pattern: Str, path: Str) -> Bool {
  glob.find_wildcard(folded_pattern, text_search.fold(path)) is not none
}

fn row(
  drive: Drive,
  path: Str,
  sighting: Sighting,
  state: Str,
  options: FindOptions,
) -> List<Text> {
  var cells: List<Text> = [
    display.drive_name(drive.number, drive.label),
    display.when(sighting.time),
    state,
    display.size(sighting.file.size),
    display.safe(path),
  ]

  if options.digests { cells.push(display.digest(sighting.file.digest)) }
  cells
}

test "a pattern matches any part of a path, whatever its case and accents" {
  expect is_match(text_search.fold(each("", "RESUME", "cv/r", "cv*.p?f")), "2019/CV/Résumé.pdf")
  expect not is_match(text_search.fold(each("2020", "pdf*cv")), "2019/CV/Résumé.pdf")
}

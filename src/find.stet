// Searches the catalog by path, with no drive plugged in.
import cli
import ./catalog { Catalog, has_loaded_all }
import ./display
import ./drive { Drive, Sighting }
import ./layout
import ./wildcard { Wildcard, is_match, wildcard_for }

pub data FindOptions {
  former: Bool,   // include files and versions that later surveys found gone
  digests: Bool,  // show each file's SHA-256, which a list of wanted files can use
}

FindOptions is cli.Cli

pub data Findings { text: Text, has_match: Bool }

// Lists the files whose paths contain `pattern`, and then the drives that may hold more.
pub fn find(catalog: Catalog, pattern: Str, options: FindOptions) -> Findings {
  claim if succeeds { has_loaded_all() and names_each_partly_unread(result.text) }

  wildcard = wildcard_for(pattern)
  var rows: List<List<Text>> = [["Drive", "Last seen", "State", "Size", "Path"]], warnings = ""
  if options.digests { rows[0].push("Digest") }

  numbers = catalog.numbers_to_search()
  for at, number in numbers {
    invariant every done in numbers[..at] {
      any Catalog.load returned drive { drive.number == done }
    }

    invariant names_each_partly_unread(warnings)

    drive = catalog.load(number)
    var found = List<List<Text>>()
    for path, sighting in drive.files {
      state = if sighting.is_confirmed { "confirmed" } else { "unconfirmed" }
      if is_match(wildcard, path) { found.push(row(drive, path, sighting, state, options)) }
    }

    if options.former {
      drive.each_former((path, sighting) => {
        if is_match(wildcard, path) { found.push(row(drive, path, sighting, "gone", options)) }
      })
    }

    found.sort_by(cells => cells[path_column][..])
    rows.append(found)
    warnings.add(warning_with_matches(drive, wildcard))
  }

  has_match = rows.size > 1
  answer = if has_match {
    layout.format_table(rows, [:left, :left, :left, :right])
  } else {
    "No file matches.\n"
  }

  Findings { text: answer + warnings, has_match }
}

// Whether `text` warns of each record loaded so far whose latest survey had anything unreadable.
pub spec fn names_each_partly_unread(text: Str) -> Bool {
  every Catalog.load returned drive {
    drive.latest().unreadable.is_empty()
      or text.contains(display.unread_warning(display.drive_name(drive.number, drive.label)))
  }
}

// Warns even if no unreadable path matches, since any name may be in an unreadable folder.
fn warning_with_matches(drive: Drive, wildcard: Wildcard) -> Text {
  unreadable = drive.latest().unreadable
  if unreadable.is_empty() { return "" }

  matched = unreadable.keys().filter(path => is_match(wildcard, path)).sorted()
  display.unread_warning(display.drive_name(drive.number, drive.label))
    + matched.map(path => "  {display.whole_path(path)}: {unreadable[path]}\n").join("")
}

const path_column = 4

fn row(
  drive: Drive,
  path: Str,
  sighting: Sighting,
  state: Str,
  options: FindOptions,
) -> List<Text> {
  var cells: List<Text> = [
    display.drive_name(drive.number, drive.label),
    display.when(sighting.time),
    state,
    display.size(sighting.file.size),
    display.safe(path),
  ]

  if options.digests { cells.push(display.digest(sighting.file.digest)) }
  cells
}

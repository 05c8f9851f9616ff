// Looks up a list of wanted files in every record of the catalog.
import ./catalog { Catalog, has_loaded_all }
import ./display
import ./drive { DriveNumber }
import ./search { Search }
import ./wanted { Lead, Wanted, is_lead_on, some_spelling_matches }
import ./wanted_line { asks_for }

pub data Lookup { wanted: List<Wanted>, cupboard: Cupboard }

// What a report needs to know of the drives that were searched.
pub data Cupboard {
  drive_names: Map<DriveNumber, Text>,
  partly_unread: List<DriveNumber>,
  now: Moment,  // after the records were read, so that no sighting seems to be in the future
}

pub fn look_up(catalog: Catalog, lines: [Text]) -> Lookup {
  // It has just these lines, once each, with every match in every record of the catalog.
  claim if succeeds {
    has_loaded_all()
      and has_each_line(result.wanted, lines)
      and result.wanted.all_distinct(wanted => wanted.line)
      and has_every_lead(result.wanted)
  }

  // A line only has no leads if no record has such a file, in any encoding.
  claim if succeeds { has_missed_no_file(result.wanted) }

  claim if succeeds {
    every number, _ in result.cupboard.drive_names {
      any Catalog.load returned drive { drive.number == number }
    }
  }

  var search = Search.new(lines)
  var drive_names = Map<DriveNumber, Text>(), partly_unread = List<DriveNumber>()
  numbers = catalog.numbers_to_search()
  for at, number in numbers {
    invariant every done in numbers[..at] {
      any Catalog.load returned drive { drive.number == done }
    }

    // The leads so far are those of the records so far, and no line has missed a file in them.
    invariant has_each_line(search.wanted, lines)
      and has_every_lead(search.wanted)
      and has_missed_no_file(search.wanted)

    drive = catalog.load(number)
    search.add_drive(drive)
    prove every wanted in search.wanted {
      every path, sighting in drive.files {
        if asks_for(wanted.line, path, sighting.file.digest) { not wanted.leads.is_empty() }
      }
    } by {
      some_spelling_matches(drive, wanted.line)
    }

    drive_names[drive.number] = display.drive_name(drive.number, drive.label)
    if not drive.latest().unreadable.is_empty() { partly_unread.push(drive.number) }
  }

  cupboard = Cupboard { drive_names, partly_unread, now: Clock.now() }
  Lookup { wanted: search.wanted, cupboard }
}

pub spec fn has_each_line(request: [Wanted], lines: [Text]) -> Bool {
  (every line in lines {
    line.is_blank() or any wanted in request { wanted.line == line }
  }) and every wanted in request { lines.has(wanted.line) }
}

// Whether the leads are just those that the records loaded so far have.
pub spec fn has_every_lead(request: [Wanted]) -> Bool {
  every wanted in request {
    every lead: Lead {
      wanted.leads.has(lead)
        == any Catalog.load returned drive { is_lead_on(drive, wanted.line, lead) }
    }
  }
}

spec fn has_missed_no_file(request: [Wanted]) -> Bool {
  every Catalog.load returned drive {
    every wanted in request {
      every path, sighting in drive.files {
        if asks_for(wanted.line, path, sighting.file.digest) { not wanted.leads.is_empty() }
      }
    }
  }
}

pub fn Cupboard.seen(self, lead: Lead) -> Text {
  "seen {display.when_as_of(lead.sighting.time, @now)}{if lead.sighting.is_confirmed { "" } else { ", UNCONFIRMED" }}"
}

pub fn Cupboard.not_found_row(self, line: Str, former: Lead?) -> List<Text> {
  claim result.first() == display.safe(line)

  var row: List<Text> = [display.safe(line)]
  if former is some(lead) {
    last_seen = display.when_as_of(lead.sighting.time, @now)
    row.push("gone from drive {@drive_names[lead.drive]}, last seen {last_seen}")
  }

  row
}

pub fn Cupboard.unread_parts(self) -> Text {
  var text = ""
  for drive in @partly_unread { text.add(display.unread_warning(@drive_names[drive])) }

  text
}

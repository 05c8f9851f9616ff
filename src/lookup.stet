// Looks up a list of wanted files in every record of the catalog.
import ./catalog { Catalog, has_loaded_all }
import ./cupboard { Cupboard, Summary }
import ./drive { DriveNumber }
import ./search { Search }
import ./wanted { Lead, Wanted, is_lead_on, some_spelling_matches }
import ./wanted_line { asks_for }

pub data Lookup { wanted: List<Wanted>, cupboard: Cupboard }

pub fn look_up(catalog: Catalog, lines: [Text]) -> Lookup {
  // It has just these lines, once each, with every match in every record of the catalog.
  claim if succeeds {
    has_loaded_all()
      and has_each_line(result.wanted, lines)
      and result.wanted.all_distinct(wanted => wanted.line)
      and has_every_lead(result.wanted)
  }

  // A line only has no leads if no record has such a file, in any encoding.
  claim if succeeds { has_missed_no_file(result.wanted) }

  claim if succeeds {
    every number, _ in result.cupboard.drives {
      any Catalog.load returned drive { drive.number == number }
    }
  }

  var search = Search.new(lines), drives = Map<DriveNumber, Summary>()
  numbers = catalog.numbers_to_search()
  for at, number in numbers {
    invariant every done in numbers[..at] {
      any Catalog.load returned drive { drive.number == done }
    }

    // The leads so far are those of the records so far, and no line has missed a file in them.
    invariant has_each_line(search.wanted, lines)
      and has_every_lead(search.wanted)
      and has_missed_no_file(search.wanted)

    drive = catalog.load(number)
    search.add_drive(drive)
    prove every wanted in search.wanted {
      every path, sighting in drive.files {
        if asks_for(wanted.line, path, sighting.file.digest) { not wanted.leads.is_empty() }
      }
    } by {
      some_spelling_matches(drive, wanted.line)
    }

    drives[drive.number] = Summary(drive)
  }

  Lookup { wanted: search.wanted, cupboard: Cupboard { drives, now: Clock.now() } }
}

pub spec fn has_each_line(request: [Wanted], lines: [Text]) -> Bool {
  (every line in lines {
    line.is_blank() or any wanted in request { wanted.line == line }
  }) and every wanted in request { lines.has(wanted.line) }
}

// Whether the leads are just those that the records loaded so far have.
pub spec fn has_every_lead(request: [Wanted]) -> Bool {
  every wanted in request {
    every lead: Lead {
      wanted.leads.has(lead)
        == any Catalog.load returned drive { is_lead_on(drive, wanted.line, lead) }
    }
  }
}

spec fn has_missed_no_file(request: [Wanted]) -> Bool {
  every Catalog.load returned drive {
    every wanted in request {
      every path, sighting in drive.files {
        if asks_for(wanted.line, path, sighting.file.digest) { not wanted.leads.is_empty() }
      }
    }
  }
}

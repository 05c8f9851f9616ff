// Answers a list of wanted files from the catalog, as a list of drives to fetch.
import unicode
import ./catalog { Catalog, has_loaded_all }
import ./display
import ./drive { DriveNumber }
import ./plan { Pick, Plan, plan }
import ./scan { Digest }
import ./wanted { Lead, Request, Wanted, asks_for, is_lead_on }

// A name such as index.html can match thousands of files.
const most_alternatives_shown = 5

pub type Report {
  plan: Plan,
  wanted: Map<Text, Wanted>,
  drive_names: Map<DriveNumber, Text>,
  partly_unread: List<DriveNumber>,
}

pub fn Report.new(catalog: Catalog, lines: [Text]) -> Report {
  // The plan is made for just these lines, from every match in every record of the catalog.
  claim before plan(request) {
    has_loaded_all() and has_each_line(request, lines) and has_every_lead(request)
  }

  claim if succeeds { last plan returned made and identical(made, result.plan) }

  // So each line is assigned to a drive whose record has such a file, or no record has one.
  claim if succeeds {
    every line in lines {
      line.is_blank()
        or result.plan.not_found.has(line)
        or any pick in result.plan.picks { pick.line == line }
    }
  }

  claim if succeeds {
    every pick in result.plan.picks {
      any Catalog.load returned drive { is_lead_on(drive, pick.line, pick.lead) }
    }
  }

  claim if succeeds {
    has_loaded_all()
      and every Catalog.load returned drive {
        every line in result.plan.not_found {
          every path, sighting in drive.files { not asks_for(line, path, sighting.file.digest) }
        }
      }
  }

  var request = Request.new(lines)
  var drive_names = Map<DriveNumber, Text>(), partly_unread = List<DriveNumber>()
  numbers = catalog.numbers_to_search()
  for at, number in numbers {
    invariant every done in numbers[..at] {
      any Catalog.load returned drive { drive.number == done }
    }

    invariant has_each_line(request.wanted, lines) and has_every_lead(request.wanted)

    drive = catalog.load(number)
    request.search(drive)
    drive_names[drive.number] = display.drive_name(drive.number, drive.label)
    if not drive.latest().unreadable.is_empty() { partly_unread.push(drive.number) }
  }

  prove every Catalog.load returned drive {
    every each in request.wanted {
      every path, sighting in drive.files {
        if asks_for(each.line, path, sighting.file.digest) {
          each.leads.has(Lead { drive: drive.number, path, sighting })
        }
      }
    }
  }

  wanted = Map.of(request.wanted, each => (copy each.line, copy each))
  Report { plan: plan(request.wanted), wanted, drive_names, partly_unread }
}

spec fn has_each_line(request: [Wanted], lines: [Text]) -> Bool {
  (every line in lines {
    line.is_blank() or any wanted in request { wanted.line == line }
  }) and every wanted in request { lines.has(wanted.line) }
}

// Whether the leads are just those that the records loaded so far have.
spec fn has_every_lead(request: [Wanted]) -> Bool {
  every wanted in request {
    every lead: Lead {
      wanted.leads.has(lead)
        == any Catalog.load returned drive { is_lead_on(drive, wanted.line, lead) }
    }
  }
}

pub fn Report.has_found_all(self) -> Bool { @plan.not_found.is_empty() }

pub fn Report.text(self) -> Text {
  trips = @plan.picks.group_by(pick => pick.lead.drive)
  var text =
    "Fetch {trips.size.with_noun("drive", "drives")} for {@plan.picks.size.with_commas()} of "
      + "{@wanted.size.with_noun("wanted file", "wanted files")}.\n"
  if not @plan.is_fewest {
    text.add("Fewer may do: there were too many choices to try them all.\n")
  }

  for drive in trips.keys().sorted() {
    text.add("\nDrive {@drive_names[drive]}:\n")
    text.add(indented_table(trips[drive].map(pick => pick_row(pick))))
  }

  for pick in @plan.picks { text.add(@alternatives(pick)) }
  if not @has_found_all() { text.add(@not_found()) }
  text
}

fn pick_row(pick: Pick) -> List<Text> {
  [display.safe(pick.line), "/{display.safe(pick.lead.path)}", seen(pick.lead)]
}

fn seen(lead: Lead) -> Text {
  "seen {display.when(lead.sighting.time)}{if lead.sighting.is_confirmed { "" } else { ", UNCONFIRMED" }}"
}

// A name doesn't say which of several different files is meant, so the others mustn't go unnoticed.
fn Report.alternatives(self, pick: Pick) -> Text {
  var digests: Set<Digest> = Set.of([pick.lead.sighting.file.digest]), rows = List<List<Text>>()
  for lead in @wanted[pick.line].leads {
    digest = lead.sighting.file.digest
    if digests.add(digest) and rows.size < most_alternatives_shown {
      place = "/{display.safe(lead.path)}"
      rows.push(["drive {@drive_names[lead.drive]}", place, seen(lead), display.digest(digest)])
    }
  }

  if rows.is_empty() { return "" }

  left_out = digests.size - 1 - rows.size
  "\n{display.safe(pick.line)} also matches files with other contents:\n{indented_table(rows)}"
    + if left_out > 0 { "  and {left_out} more, which the find command lists\n" } else { "" }
}

fn Report.not_found(self) -> Text {
  var rows = List<List<Text>>()
  for line in @plan.not_found {
    var row: List<Text> = [display.safe(line)]
    if @wanted[line].former is some(lead) {
      last_seen = display.when(lead.sighting.time)
      row.push("gone from drive {@drive_names[lead.drive]}, last seen {last_seen}")
    }

    rows.push(row)
  }

  var text = "\nNot found:\n{indented_table(rows)}"
  for drive in @partly_unread {
    text.add("Part of drive {@drive_names[drive]} couldn't be read, and may hold more files.\n")
  }

  text
}

fn indented_table(rows: [List<Text>]) -> Text {
  unicode.format_table(rows, []).lines().map(line => "  {line}\n").join("")
}

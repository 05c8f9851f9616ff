// Answers a list of wanted files from the catalog, as a list of drives to fetch.
import ./catalog { Catalog, has_loaded_all }
import ./cupboard { Cupboard }
import ./display
import ./drive { DriveNumber }
import ./layout { Table }
import ./lookup { has_each_line, has_every_lead, look_up }
import ./notices { notice }
import ./plan { Pick, Plan, drives_of, plan }
import ./wanted { Wanted, is_lead_on }
import ./wanted_line { asks_for }

pub type Report { plan: Plan, wanted: Map<Text, Wanted>, cupboard: Cupboard }

pub fn Report.new(catalog: Catalog, lines: [Text]) -> Report {
  // The plan is made for just these lines, from every match in every record of the catalog.
  claim before plan(request) {
    has_loaded_all() and has_each_line(request, lines) and has_every_lead(request)
  }

  claim if succeeds { last plan returned made and identical(made, result.plan) }

  // So each line is assigned to a drive whose record has such a file, or no record has one.
  claim if succeeds {
    every line in lines {
      line.is_blank()
        or result.plan.not_found.has(line)
        or any pick in result.plan.picks { pick.line == line }
    }
  }

  claim if succeeds {
    every pick in result.plan.picks {
      any Catalog.load returned drive { is_lead_on(drive, pick.line, pick.lead) }
    }
  }

  claim if succeeds {
    has_loaded_all()
      and every Catalog.load returned drive {
        every line in result.plan.not_found {
          every path, sighting in drive.files { not asks_for(line, path, sighting.file.digest) }
        }
      }
  }

  lookup = look_up(catalog, lines)
  wanted = Map.of(lookup.wanted, each => (copy each.line, copy each))
  Report { plan: plan(lookup.wanted), wanted, cupboard: lookup.cupboard }
}

pub fn Report.has_found_all(self) -> Bool { @plan.not_found.is_empty() }

pub fn Report.text(self) -> Text {
  // The report opens with the number of drives, and says so if that may not be the fewest.
  claim result.starts_with(@summary(@trips().size))

  // It has the table of each drive to fetch, and that of the files that weren't found.
  claim every trip in @trips() { result.contains(trip.text()) }
  claim @plan.not_found.is_empty() or result.contains(@not_found().text())

  trips = @trips()
  var text = @summary(trips.size)
  for at, trip in trips {
    invariant every done in trips[..at] { text.contains(done.text()) }

    text.add(trip.text())
  }

  var rest = ""
  for pick in @plan.picks {
    rest.add(notice(@wanted[pick.line], pick.lead, @cupboard, shows_when_seen: true))
  }

  if not @has_found_all() { rest.add(@not_found().text() + @cupboard.unread_warnings()) }
  text + rest
}

fn Report.summary(self, drive_count: Size) -> Text {
  claim result.starts_with("Fetch {drive_count.with_noun("drive", "drives")} for ")
  claim @plan.is_fewest or result.ends_with(fewer_may_do)

  "Fetch {drive_count.with_noun("drive", "drives")} for {@plan.picks.size.with_commas()} of "
    + "{@wanted.size.with_noun("wanted file", "wanted files")}.\n"
    + if @plan.is_fewest { "" } else { fewer_may_do }
}

const fewer_may_do = "Fewer may do: there were too many choices to try them all.\n"

// A table for each drive to fetch.
fn Report.trips(self) -> List<Table> {
  claim result.size == drives_of(@plan.picks).size
  claim every pick in @plan.picks {
    any trip in result {
      trip.heading == @heading(pick.lead.drive) and trip.rows.has(@pick_row(pick))
    }
  }

  by_drive = @plan.picks.group_by(pick => pick.lead.drive)
  proof pigeonhole(by_drive.keys(), drive => drive, drives_of(@plan.picks))
  proof pigeonhole(drives_of(@plan.picks), drive => drive, by_drive.keys())
  by_drive.keys().sorted().map(drive => Table {
    heading: @heading(drive),
    rows: by_drive[drive].map(pick => @pick_row(pick)),
  })
}

fn Report.heading(self, drive: DriveNumber) -> Text { "Drive {@cupboard.name_of(drive)}" }

fn Report.pick_row(self, pick: Pick) -> List<Text> {
  claim result.size == 3
    and result[0] == display.safe(pick.line)
    and result[1] == display.whole_path(pick.lead.path)
  claim pick.lead.sighting.is_confirmed or result[2].ends_with("UNCONFIRMED")

  [display.safe(pick.line), display.whole_path(pick.lead.path), @cupboard.seen(pick.lead)]
}

fn Report.not_found(self) -> Table {
  claim result.heading == "Not found" and result.rows.size == @plan.not_found.size
  claim every at, line in @plan.not_found { result.rows[at].first() == display.safe(line) }

  Table {
    heading: "Not found",
    rows: @plan.not_found.map(line => @cupboard.not_found_row(line, @wanted[line].former)),
  }
}

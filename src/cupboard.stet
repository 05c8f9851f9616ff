// What the reports of `plan` and `collect` say of the drives that were searched.
import ./display
import ./drive { Drive, DriveNumber }
import ./wanted { Lead }

pub data Cupboard {
  drives: Map<DriveNumber, Summary>,
  now: Moment,  // after the records were read, so that no sighting seems to be in the future
}

// All that a report needs of a record, so that the record needn't stay in memory.
pub data Summary { name: Text, is_partly_unread: Bool }

pub fn Summary.new(drive: Drive) -> Summary {
  Summary {
    name: display.drive_name(drive.number, drive.label),
    is_partly_unread: not drive.latest().unreadable.is_empty(),
  }
}

pub fn Cupboard.name_of(self, drive: DriveNumber) -> Str { @drives[drive].name }

pub fn Cupboard.seen(self, lead: Lead) -> Text {
  "seen {display.when_as_of(lead.sighting.time, @now)}{if lead.sighting.is_confirmed { "" } else { ", UNCONFIRMED" }}"
}

pub fn Cupboard.not_found_row(self, line: Str, former: Lead?) -> List<Text> {
  claim result.first() == display.safe(line)

  var row: List<Text> = [display.safe(line)]
  if former is some(lead) {
    last_seen = display.when_as_of(lead.sighting.time, @now)
    row.push("gone from drive {@name_of(lead.drive)}, last seen {last_seen}")
  }

  row
}

pub fn Cupboard.unread_warnings(self) -> Text {
  var text = ""
  for _, drive in @drives {
    if drive.is_partly_unread { text.add(display.unread_warning(drive.name)) }
  }

  text
}

// The reports on what the catalog holds.
import ./catalog { Catalog }
import ./display
import ./drive { Change, Drive }
import ./layout

pub fn list_drives(catalog: Catalog) -> Text {
  var rows: List<List<Text>> = [["Drive", "Files", "Unconfirmed", "Last surveyed", "Clone of"]]
  catalog.each_drive(drive => rows.push([
    display.drive_name(drive.number, drive.label),
    "{drive.files.size}",
    "{drive.unconfirmed_count()}",
    display.when(drive.latest().time),
    if drive.origin is some(origin) { "{origin.drive}" } else { "" },
  ]))

  layout.format_table(rows, [:left, :right, :right])
}

pub fn history(drive: Drive) -> Text {
  var text = "Drive {display.drive_name(drive.number, drive.label)}"
  if drive.origin is some(origin) { text.add(", {display.clone_of(origin)}") }

  text.add("\n")
  for index, survey in drive.history {
    text.add("Survey {index + 1}, {display.when(survey.time)}: ")
    text.add("read {display.files(survey.files_read)}")
    text.add(if index == 0 { "\n" } else { ", {display.changes(survey)}\n" })
    for change in survey.changes {
      text.add("  {kind_of(change).pad_end(10)}  {display.safe(change.path)}\n")
    }

    for path, reason in survey.unreadable {
      text.add("  unreadable  {display.safe(path)} ({reason})\n")
    }
  }

  text
}

fn kind_of(change: Change) -> Str {
  if change.was is none { "added" } else if change.now is none { "removed" } else { "edited" }
}

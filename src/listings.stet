// The reports on what the catalog holds.
import unicode
import ./catalog { Catalog }
import ./display

pub fn list_drives(catalog: Catalog) -> Text {
  var rows: List<List<Text>> = [["Drive", "Files", "Unconfirmed", "Last surveyed", "Clone of"]]
  catalog.each_drive(drive => rows.push([
    "{drive.number}",
    "{drive.files.size}",
    "{drive.unconfirmed_count()}",
    display.when(drive.latest().time),
    if drive.origin is some(origin) { "{origin.drive}" } else { "" },
  ]))

  unicode.format_table(rows, [:left, :right, :right])
}

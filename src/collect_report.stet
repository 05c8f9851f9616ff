// Says what has been collected.
import ./delivery { place_of }
import ./display
import ./layout { Table }
import ./wanted { Lead }

// The table that follows a plan. It's left out if it's empty.
pub fn already_collected_text(collected: Map<Text, Lead>) -> Text {
  if collected.is_empty() { return "" }

  Table {
    heading: "Already collected",
    rows: collected.map((line, lead) => copy_row(line, lead)),
  }.text()
}

fn copy_row(line: Str, lead: Lead) -> List<Text> {
  [display.safe(line), display.safe(place_of(lead))]
}

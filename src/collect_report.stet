// Says what has been collected, and what hasn't.
import ./collect { Collection, Entry, Outcome }
import ./cupboard { Cupboard }
import ./delivery { place_of }
import ./display
import ./layout { Table }
import ./notices { gives_notice, notice }
import ./wanted { Lead }

// The report's tables, in order.
table Section       | heading: Str {
  copied            | "Copied"
  already_collected | "Already collected"
  not_copied        | "Couldn't be copied"
  on_other_drives   | "On other drives"
  not_found         | "Not found"
}

table section_for(outcome: Outcome) -> Section {
  :copied(_)            => :copied
  :already_collected(_) => :already_collected
  :not_copied(_, _)     => :not_copied
  :on_other_drives      => :on_other_drives
  :not_found            => :not_found
}

pub fn collect_report(collection: Collection) -> Text {
  // The report opens with the count, and has each table that has a row.
  claim result.starts_with(summary(collection.entries))
  claim every section in Section.all {
    result.contains(section_text(section, rows_of(section, collection)))
  }

  // No line is reported as collected without a word that it also matches other contents.
  claim every entry in collection.entries {
    if entry.outcome is :copied(lead) | :already_collected(lead) {
      gives_notice(result, entry.wanted, lead)
    }
  }

  Collection { entries, cupboard } = collection
  var text = summary(entries)
  for at, section in Section.all {
    // Each table that has been added is still there.
    invariant every done in Section.all[..at] {
      text.contains(section_text(done, rows_of(done, collection)))
    }

    text.add(section_text(section, rows_of(section, collection)))
  }

  if entries.any(entry => entry.outcome is :not_found) { text.add(cupboard.unread_warnings()) }
  text + notices_for(entries, cupboard)
}

fn notices_for(entries: [Entry], cupboard: Cupboard) -> Text {
  claim every entry in entries {
    if entry.intact_copy() is some(lead) { gives_notice(result, entry.wanted, lead) }
  }

  var text = ""
  for entry in entries {
    if entry.intact_copy() is some(lead) { text.add(notice(entry.wanted, lead, cupboard)) }
  }

  text
}

// The table and the notices that follow a plan, for the lines that it left out.
pub fn already_collected_text(collection: Collection) -> Text {
  claim every entry in collection.entries {
    if entry.outcome is :already_collected(lead) { gives_notice(result, entry.wanted, lead) }
  }

  section_text(:already_collected, rows_of(:already_collected, collection))
    + notices_for(collection.entries, collection.cupboard)
}

fn summary(entries: [Entry]) -> Text {
  count = entries.count(entry => entry.intact_copy() is not none)
  "Collected {count.with_commas()} of {entries.size.with_noun("wanted file", "wanted files")} so far.\n"
}

fn section_text(section: Section, take rows: List<List<Text>>) -> Text {
  claim every row in rows {
    every entry in row { result.contains(entry) }
  }

  if rows.is_empty() { "" } else { Table { heading: section.heading, rows }.text() }
}

fn rows_of(section: Section, collection: Collection) -> List<List<Text>> {
  // Each entry has a row in the table for its outcome, and no other has.
  claim result.size == collection.entries.count(entry => section_for(entry.outcome) == section)
  claim every entry in collection.entries {
    if section_for(entry.outcome) == section { result.has(row_for(entry, collection.cupboard)) }
  }

  collection.entries.filter_map(entry => if section_for(entry.outcome) == section {
    some(row_for(entry, collection.cupboard))
  } else {
    none
  })
}

fn row_for(entry: Entry, cupboard: Cupboard) -> List<Text> {
  claim result.first() == display.safe(entry.wanted.line)
  claim if entry.outcome is :copied(lead) | :already_collected(lead) {
    result.get(1) == display.safe(place_of(lead))
  }

  claim if entry.outcome is :not_copied(lead, _) { result.get(1) == display.whole_path(lead.path) }

  line = entry.wanted.line
  match entry.outcome {
    :copied(lead) | :already_collected(lead) => [display.safe(line), display.safe(place_of(lead))]
    :not_copied(lead, obstacle) => [
      display.safe(line),
      display.whole_path(lead.path),
      obstacle.reason,
    ]
    :on_other_drives => [display.safe(line), holders(entry.wanted.leads, cupboard)]
    :not_found => cupboard.not_found_row(line, entry.wanted.former)
  }
}

// As in "drive 2 (blue), drive 5".
fn holders(leads: [Lead], cupboard: Cupboard) -> Text {
  numbers = Set.of(leads.map(lead => lead.drive)).keys().sorted()
  numbers.map(number => "drive {cupboard.name_of(number)}").join(", ")
}

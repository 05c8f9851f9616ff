// A name doesn't say which of several different files is meant, so the others mustn't go unnoticed.
import ./display
import ./layout { indented_table }
import ./lookup { Cupboard }
import ./wanted { Lead, Wanted }

// A name such as index.html can match thousands of files.
const most_shown = 5

// Lists the contents that the line matches besides the chosen file's, or is empty if there are
// none.
pub fn notice(
  wanted: Wanted,
  chosen: Lead,
  cupboard: Cupboard,
  shows_when_seen: Bool = false,
) -> Text {
  others = with_other_contents(wanted.leads, chosen)
  if others.is_empty() { return "" }

  rows = others.first_items(most_shown).map(lead => row(lead, cupboard, shows_when_seen))
  left_out = others.size - rows.size
  heading(wanted.line)
    + indented_table(rows)
    + if left_out > 0 { "  and {left_out} more, which the find command lists\n" } else { "" }
}

fn heading(line: Str) -> Text {
  "\n{display.safe(line)} also matches files with other contents:\n"
}

// The first lead for each of those contents.
fn with_other_contents(leads: [Lead], chosen: Lead) -> List<Lead> {
  var digests = Set.of([chosen.sighting.file.digest]), others = List<Lead>()
  for lead in leads {
    if digests.add(lead.sighting.file.digest) { others.push(lead) }
  }

  others
}

fn row(lead: Lead, cupboard: Cupboard, shows_when_seen: Bool) -> List<Text> {
  var cells: List<Text> = ["drive {cupboard.drive_names[lead.drive]}", "/{display.safe(lead.path)}"]
  if shows_when_seen { cells.push(cupboard.seen(lead)) }
  cells + [display.digest(lead.sighting.file.digest)]
}

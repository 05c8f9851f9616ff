// A name doesn't say which of several different files is meant, so the others mustn't go unnoticed.
import ./cupboard { Cupboard }
import ./display
import ./layout { indented_table }
import ./wanted { Lead, Wanted }

// A name such as index.html can match thousands of files.
const most_shown = 5

// Lists the contents that the line matches besides the chosen file's, or is empty if there are
// none.
pub fn notice(
  wanted: Wanted,
  chosen: Lead,
  cupboard: Cupboard,
  shows_when_seen: Bool = false,
) -> Text {
  claim if has_other_contents(wanted.leads, chosen) {
    result.starts_with(heading(wanted.line))
  } else {
    result.is_empty()
  }

  others = with_other_contents(wanted.leads, chosen)
  if others.is_empty() { return "" }

  rows = others.first_items(most_shown).map(lead => row(lead, cupboard, shows_when_seen))
  left_out = others.size - rows.size
  heading(wanted.line)
    + indented_table(rows)
    + if left_out > 0 { "  and {left_out} more, which the find command lists\n" } else { "" }
}

// Whether `text` says that the line matches other contents than the chosen file's, if it does.
pub spec fn gives_notice(text: [u8], wanted: Wanted, chosen: Lead) -> Bool {
  not has_other_contents(wanted.leads, chosen) or text.contains(heading(wanted.line))
}

spec fn has_other_contents(leads: [Lead], chosen: Lead) -> Bool {
  any lead in leads { lead.sighting.file.digest != chosen.sighting.file.digest }
}

fn heading(line: Str) -> Text {
  "\n{display.safe(line)} also matches files with other contents:\n"
}

// The first lead for each of those contents.
fn with_other_contents(leads: [Lead], chosen: Lead) -> List<Lead> {
  claim result.is_empty() != has_other_contents(leads, chosen)

  var digests = Set.of([chosen.sighting.file.digest]), others = List<Lead>()
  for at, lead in leads {
    // A lead has been kept just if one so far has other contents.
    invariant others.is_empty() != has_other_contents(leads[..at], chosen)
    invariant digests.has(chosen.sighting.file.digest)
    invariant every digest in digests {
      digest == chosen.sighting.file.digest or not others.is_empty()
    }

    if digests.add(lead.sighting.file.digest) { others.push(lead) }
  }

  others
}

fn row(lead: Lead, cupboard: Cupboard, shows_when_seen: Bool) -> List<Text> {
  var cells: List<Text> = ["drive {cupboard.name_of(lead.drive)}", display.whole_path(lead.path)]
  if shows_when_seen { cells.push(cupboard.seen(lead)) }
  cells + [display.digest(lead.sighting.file.digest)]
}

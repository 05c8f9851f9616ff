// Gathers the leads for a list of wanted files, from one record at a time.
import ./drive { Drive }
import ./line_index { LineIndex }
import ./spelling { closest_are_the_leads, closest_in_spelling }
import ./wanted { Lead, Wanted, is_candidate_on, is_lead_on }
import ./wanted_line { WantedLine, asks_for }

pub type Search { pub readonly wanted: List<Wanted>, index: LineIndex }
  claim @wanted.map(wanted => wanted.line) == @index.lines.map(line => line.text)

// Blank lines and repeats are left out.
pub fn Search.new(lines: [Text]) -> Search {
  claim every line in lines {
    line.is_blank() or any wanted in result.wanted { wanted.line == line }
  }

  claim every wanted in result.wanted { lines.has(wanted.line) and wanted.leads.is_empty() }
  claim result.wanted.all_distinct(wanted => wanted.line)

  var seen = Set<Str>(), parsed = List<WantedLine>()
  for text in lines {
    if not text.is_blank() and seen.add(text) { parsed.push(WantedLine(text)) }
  }

  Search { wanted: parsed.map(line => Wanted { line: line.text }), index: LineIndex(parsed) }
}

// Adds the leads that one drive's record has, and notes the wanted files that it used to have.
pub fn Search.add_drive(edit self, drive: Drive) {
  claim @wanted.map(wanted => wanted.line) == (old @wanted).map(wanted => wanted.line)
  claim every at, wanted in @wanted {
    every lead: Lead {
      wanted.leads.has(lead)
        == ((old @wanted)[at].leads.has(lead) or is_lead_on(drive, wanted.line, lead))
    }
  }

  found = @candidates_on(drive)
  for at, candidates in found {
    invariant @wanted.map(wanted => wanted.line) == (old @wanted).map(wanted => wanted.line)
    invariant every other, wanted in @wanted {
      every lead: Lead {
        wanted.leads.has(lead)
          == ((old @wanted)[other].leads.has(lead)
            or is_lead_on(drive, wanted.line, lead) and not _rest.has(other))
      }
    }

    edit wanted = @wanted[at]
    closest = closest_in_spelling(@index.lines[at], candidates)
    proof closest_are_the_leads(drive, wanted.line, candidates, closest)
    wanted.leads.append(closest)
  }

  drive.each_former((path, sighting) => {
    for at in @index.matches(path, sighting.file.digest) {
      @wanted[at].note_former(drive.number, path, sighting)
    }
  })
}

// The files that each line asks for, by its position in `wanted`.
fn Search.candidates_on(self, drive: Drive) -> Map<Size, List<Lead>> {
  claim every at, wanted in @wanted {
    every lead: Lead {
      has_lead(result, at, lead) == is_candidate_on(drive, wanted.line, lead)
    }
  }

  var found = Map<Size, List<Lead>>()
  for path, sighting in drive.files {
    invariant every at, wanted in @wanted {
      every lead: Lead {
        has_lead(found, at, lead)
          == (is_candidate_on(drive, wanted.line, lead) and not _rest.has(lead.path))
      }
    }

    @add_candidate(Lead { drive: drive.number, path, sighting }, edit found)
  }

  found
}

fn Search.add_candidate(self, candidate: Lead, edit found: Map<Size, List<Lead>>) {
  claim every at, wanted in @wanted {
    every lead: Lead {
      has_lead(found, at, lead)
        == (has_lead(old found, at, lead)
          or lead == candidate and asks_for(wanted.line, lead.path, lead.sighting.file.digest))
    }
  }

  positions = @index.matches(candidate.path, candidate.sighting.file.digest)
  for done, at in positions {
    invariant every other: Size {
      every lead: Lead {
        has_lead(found, other, lead)
          == (has_lead(old found, other, lead)
            or lead == candidate and positions[..done].has(other))
      }
    }

    found.get_or_insert(at, []).push(candidate)
  }
}

spec fn has_lead(found: Map<Size, List<Lead>>, at: Int, lead: Lead) -> Bool {
  found.get(at) is some(leads) and leads.has(lead)
}

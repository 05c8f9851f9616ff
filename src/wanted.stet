// Looks up a list of wanted files.
import unicode
import ./accents { normalized }
import ./drive { Drive, DriveNumber, Sighting }
import ./line_index { LineIndex }
import ./wanted_line { WantedLine, asks_for, digest_of, typed_path_of }

// A place where a wanted file was seen.
pub data Lead { drive: DriveNumber, path: Text, sighting: Sighting }

pub data Wanted {
  line: Text,
  leads: List<Lead> = [],
  former: Lead? = none,  // the latest sighting that a later survey found gone
}

// Whether the line is this path, or its last names, byte for byte.
spec fn spells(line: Str, path: Str) -> Bool { is_or_ends_with(path, typed_path_of(line)) }

spec fn is_or_ends_with(path: Str, names: [u8]) -> Bool {
  whole = "/".bytes + path.bytes
  whole == names or whole.ends_with("/".bytes + names)
}

// Whether the line spells another of the record's paths, that only differs from this one in how
// accents are encoded, and doesn't spell this one.
spec fn prefers_another(drive: Drive, line: Str, path: Str) -> Bool {
  digest_of(line) is none and not spells(line, path) and any other, _ in drive.files {
    spells(line, other) and unicode.nfc_spec(other) == unicode.nfc_spec(path)
  }
}

// Whether the drive's record has this sighting, of a file that the line asks for.
pub spec fn is_lead_on(drive: Drive, line: Str, lead: Lead) -> Bool {
  is_candidate_on(drive, line, lead) and not prefers_another(drive, line, lead.path)
}

spec fn is_candidate_on(drive: Drive, line: Str, lead: Lead) -> Bool {
  lead.drive == drive.number
    and drive.files.get(lead.path) == lead.sighting
    and asks_for(line, lead.path, lead.sighting.file.digest)
}

// Preferring one spelling never leaves a line without a match.
pub proof fn some_spelling_matches(drive: Drive, line: Str) {
  claim every path, sighting in drive.files {
    if asks_for(line, path, sighting.file.digest) {
      any other, seen in drive.files {
        is_lead_on(drive, line, Lead { drive: drive.number, path: other, sighting: seen })
      }
    }
  }
}

pub type Search { pub readonly wanted: List<Wanted>, index: LineIndex }
  claim @wanted.map(wanted => wanted.line) == @index.lines.map(line => line.text)

// Blank lines and repeats are left out.
pub fn Search.new(lines: [Text]) -> Search {
  claim every line in lines {
    line.is_blank() or any wanted in result.wanted { wanted.line == line }
  }

  claim every wanted in result.wanted { lines.has(wanted.line) and wanted.leads.is_empty() }
  claim result.wanted.all_distinct(wanted => wanted.line)

  texts = Set.of(lines).keys().filter(line => not line.is_blank())
  Search {
    wanted: texts.map(line => Wanted { line }),
    index: LineIndex(texts.map(text => WantedLine(text))),
  }
}

// Adds the leads that one drive's record has.
pub fn Search.add_drive(edit self, drive: Drive) {
  claim @wanted.map(wanted => wanted.line) == (old @wanted).map(wanted => wanted.line)
  claim every index, wanted in @wanted {
    every lead: Lead {
      wanted.leads.has(lead)
        == ((old @wanted)[index].leads.has(lead) or is_lead_on(drive, wanted.line, lead))
    }
  }

  found = @candidates_on(drive)
  for index, candidates in found {
    invariant @wanted.map(wanted => wanted.line) == (old @wanted).map(wanted => wanted.line)
    invariant every other, wanted in @wanted {
      every lead: Lead {
        wanted.leads.has(lead)
          == ((old @wanted)[other].leads.has(lead)
            or is_lead_on(drive, wanted.line, lead) and not _rest.has(other))
      }
    }

    edit wanted = @wanted[index]
    closest = closest_in_spelling(@index.lines[index], candidates)
    proof closest_are_the_leads(drive, wanted.line, candidates, closest)
    wanted.leads.append(closest)
  }

  drive.each_former((path, sighting) => @note_former(drive.number, path, sighting))
}

// The files that each line asks for, by its index in `wanted`.
fn Search.candidates_on(self, drive: Drive) -> Map<Size, List<Lead>> {
  claim every index, wanted in @wanted {
    every lead: Lead {
      has_lead(result, index, lead) == is_candidate_on(drive, wanted.line, lead)
    }
  }

  var found = Map<Size, List<Lead>>()
  for path, sighting in drive.files {
    invariant every index, wanted in @wanted {
      every lead: Lead {
        has_lead(found, index, lead)
          == (is_candidate_on(drive, wanted.line, lead) and not _rest.has(lead.path))
      }
    }

    @add_candidate(Lead { drive: drive.number, path, sighting }, edit found)
  }

  found
}

fn Search.add_candidate(self, candidate: Lead, edit found: Map<Size, List<Lead>>) {
  claim every index, wanted in @wanted {
    every lead: Lead {
      has_lead(found, index, lead)
        == (has_lead(old found, index, lead)
          or lead == candidate and asks_for(wanted.line, lead.path, lead.sighting.file.digest))
    }
  }

  indexes = @index.matches(candidate.path, candidate.sighting.file.digest)
  for at, index in indexes {
    invariant every other: Size {
      every lead: Lead {
        has_lead(found, other, lead)
          == (has_lead(old found, other, lead) or lead == candidate and indexes[..at].has(other))
      }
    }

    found.get_or_insert(index, []).push(candidate)
  }
}

spec fn has_lead(found: Map<Size, List<Lead>>, index: Int, lead: Lead) -> Bool {
  found.get(index) is some(leads) and leads.has(lead)
}

// Of paths that differ only in how accents are encoded, keeps just those that the line has byte for
// byte, if there are any.
fn closest_in_spelling(line: WantedLine, candidates: [Lead]) -> List<Lead> {
  claim are_closest(result, line.text, candidates)

  :path(as_typed) = line.target else return candidates
  if candidates.all(lead => is_spelled(as_typed, lead.path)) { return candidates }

  var spelled = Set<Text>()
  for at, lead in candidates {
    invariant every name in spelled {
      any done in candidates[..at] {
        spells(line.text, done.path) and name == unicode.nfc_spec(done.path)
      }
    }

    invariant every done in candidates[..at] {
      if spells(line.text, done.path) {
        any name in spelled { name == unicode.nfc_spec(done.path) }
      }
    }

    if is_spelled(as_typed, lead.path) { spelled.add(normalized(lead.path)) }
  }

  candidates.filter(
    lead => is_spelled(as_typed, lead.path) or not spelled.has(normalized(lead.path))
  )
}

spec fn are_closest(closest: [Lead], line: Str, candidates: [Lead]) -> Bool {
  every lead: Lead {
    closest.has(lead)
      == (candidates.has(lead)
        and (digest_of(line) is not none or spells(line, lead.path) or every other in candidates {
          not spells(line, other.path)
            or unicode.nfc_spec(other.path) != unicode.nfc_spec(lead.path)
        }))
  }
}

proof fn closest_are_the_leads(drive: Drive, line: Str, candidates: [Lead], closest: [Lead]) {
  require every lead: Lead { candidates.has(lead) == is_candidate_on(drive, line, lead) }
  require are_closest(closest, line, candidates)
  claim every lead: Lead { closest.has(lead) == is_lead_on(drive, line, lead) }

  prove every path, sighting in drive.files {
    candidates.has(Lead { drive: drive.number, path, sighting })
      == asks_for(line, path, sighting.file.digest)
  }
}

fn is_spelled(as_typed: Str, path: Str) -> Bool {
  claim result == is_or_ends_with(path, as_typed)

  whole = "/{path}"
  whole == as_typed or whole.ends_with("/{as_typed}")
}

fn Search.note_former(edit self, drive: DriveNumber, path: Str, sighting: Sighting) {
  claim @wanted.map(wanted => wanted.line) == (old @wanted).map(wanted => wanted.line)
  claim @wanted.map(wanted => wanted.leads) == (old @wanted).map(wanted => wanted.leads)

  for index in @index.matches(path, sighting.file.digest) {
    edit former = @wanted[index].former
    if former is some(other) and other.sighting.time > sighting.time { continue }
    former = Lead { drive, path, sighting }
  }
}

// Chooses among a record's paths that differ only in how their accents are encoded.
import unicode
import ./accents { normalized }
import ./drive { Drive }
import ./wanted { Lead, is_candidate_on, is_lead_on, is_or_ends_with, spells }
import ./wanted_line { WantedLine, asks_for, digest_of }

// Of paths that differ only in how accents are encoded, keeps just those that the line has byte for
// byte, if there are any.
pub fn closest_in_spelling(line: WantedLine, candidates: [Lead]) -> List<Lead> {
  claim are_closest(result, line.text, candidates)

  :path(as_typed) = line.target else return candidates
  if candidates.all(lead => is_spelled(as_typed, lead.path)) { return candidates }

  var spelled = Set<Text>()
  for at, lead in candidates {
    invariant every name in spelled {
      any done in candidates[..at] {
        spells(line.text, done.path) and name == unicode.nfc_spec(done.path)
      }
    }

    invariant every done in candidates[..at] {
      if spells(line.text, done.path) {
        any name in spelled { name == unicode.nfc_spec(done.path) }
      }
    }

    if is_spelled(as_typed, lead.path) { spelled.add(normalized(lead.path)) }
  }

  candidates.filter(
    lead => is_spelled(as_typed, lead.path) or not spelled.has(normalized(lead.path))
  )
}

fn is_spelled(as_typed: Str, path: Str) -> Bool {
  claim result == is_or_ends_with(path, as_typed)

  if path.strip_suffix(as_typed) is some(rest) and (rest.is_empty() or rest.ends_with("/")) {
    return true
  }

  as_typed.strip_prefix("/") == path
}

pub spec fn are_closest(closest: [Lead], line: Str, candidates: [Lead]) -> Bool {
  every lead: Lead {
    closest.has(lead)
      == (candidates.has(lead)
        and (digest_of(line) is not none or spells(line, lead.path) or every other in candidates {
          not spells(line, other.path)
            or unicode.nfc_spec(other.path) != unicode.nfc_spec(lead.path)
        }))
  }
}

pub proof fn closest_are_the_leads(drive: Drive, line: Str, candidates: [Lead], closest: [Lead]) {
  require every lead: Lead { candidates.has(lead) == is_candidate_on(drive, line, lead) }
  require are_closest(closest, line, candidates)
  claim every lead: Lead { closest.has(lead) == is_lead_on(drive, line, lead) }

  prove every path, sighting in drive.files {
    candidates.has(Lead { drive: drive.number, path, sighting })
      == asks_for(line, path, sighting.file.digest)
  }
}

// A wanted file, and the places where the catalog has seen it.
import unicode
import ./drive { Drive, DriveNumber, Sighting }
import ./wanted_line { asks_for, digest_of, typed_path_of }

// A place where a wanted file was seen.
pub data Lead { drive: DriveNumber, path: Text, sighting: Sighting }

pub data Wanted {
  line: Text,
  leads: List<Lead> = [],
  former: Lead? = none,  // the latest sighting that a later survey found gone
}

// Keeps this sighting of a file that's gone, unless a later one is known.
pub fn Wanted.note_former(edit self, drive: DriveNumber, path: Str, sighting: Sighting) {
  claim @line == old @line and @leads == old @leads

  if @former is some(other) and other.sighting.time > sighting.time { return }
  @former = Lead { drive, path, sighting }
}

// Whether the drive's record has this sighting, of a file that the line asks for.
pub spec fn is_lead_on(drive: Drive, line: Str, lead: Lead) -> Bool {
  is_candidate_on(drive, line, lead) and not prefers_another(drive, line, lead.path)
}

// The same, before an exact spelling is preferred.
pub spec fn is_candidate_on(drive: Drive, line: Str, lead: Lead) -> Bool {
  lead.drive == drive.number
    and drive.files.get(lead.path) == lead.sighting
    and asks_for(line, lead.path, lead.sighting.file.digest)
}

// Whether the line spells another of the record's paths, that only differs from this one in how
// accents are encoded, and doesn't spell this one.
spec fn prefers_another(drive: Drive, line: Str, path: Str) -> Bool {
  digest_of(line) is none and not spells(line, path) and any other, _ in drive.files {
    spells(line, other) and unicode.nfc_spec(other) == unicode.nfc_spec(path)
  }
}

// Whether the line is this path, or its last names, byte for byte.
pub spec fn spells(line: Str, path: Str) -> Bool { is_or_ends_with(path, typed_path_of(line)) }

pub spec fn is_or_ends_with(path: Str, names: [u8]) -> Bool {
  whole = "/".bytes + path.bytes
  whole == names or whole.ends_with("/".bytes + names)
}

// Preferring one spelling never leaves a line without a match.
pub proof fn some_spelling_matches(drive: Drive, line: Str) {
  claim every path, sighting in drive.files {
    if asks_for(line, path, sighting.file.digest) {
      any other, seen in drive.files {
        is_lead_on(drive, line, Lead { drive: drive.number, path: other, sighting: seen })
      }
    }
  }
}

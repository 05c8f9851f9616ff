// Looks up a list of wanted files. A line of the list is one of these:
//
//     minutes.pdf, 2019/minutes.pdf    a path's last names, in any folder
//     /board/2019/minutes.pdf          a whole path, from the top of a drive. So is ./board/…
//     sha256:ba7816bf…                 a file's contents, under any name
import codec
import unicode
import ./accents { normalized }
import ./drive { Drive, DriveNumber, Sighting }
import ./scan { Digest }

// A place where a wanted file was seen.
pub data Lead { drive: DriveNumber, path: Text, sighting: Sighting }

pub data Wanted {
  line: Text,
  leads: List<Lead> = [],
  former: Lead? = none,  // the latest sighting that a later survey found gone
}

// Whether a line of the list asks for the file that has this path and these contents, if it doesn't
// matter how accents are encoded.
pub spec fn asks_for(line: Str, path: Str, digest: Digest) -> Bool {
  if digest_in(line) is some(wanted) { return wanted == digest[..] }

  whole = "/".bytes + unicode.nfc_spec(path)
  whole == name_in(line) or whole.ends_with("/".bytes + name_in(line))
}

spec fn name_in(line: Str) -> [u8] { unicode.nfc_spec(spelling_in(line)) }

spec fn spelling_in(line: Str) -> [u8] {
  if line.starts_with("./") { line.bytes[1..] } else { line.bytes }
}

// Whether the line is this path, or its last names, byte for byte.
spec fn spells(line: Str, path: Str) -> Bool {
  whole = "/".bytes + path.bytes
  whole == spelling_in(line) or whole.ends_with("/".bytes + spelling_in(line))
}

// Whether the line spells another of the record's paths, that only differs from this one in how
// accents are encoded, and doesn't spell this one.
spec fn prefers_another(drive: Drive, line: Str, path: Str) -> Bool {
  digest_in(line) is none and not spells(line, path) and any other, _ in drive.files {
    spells(line, other) and unicode.nfc_spec(other) == unicode.nfc_spec(path)
  }
}

// Whether the drive's record has this sighting, of a file that the line asks for.
pub spec fn is_lead_on(drive: Drive, line: Str, lead: Lead) -> Bool {
  is_candidate_on(drive, line, lead) and not prefers_another(drive, line, lead.path)
}

spec fn is_candidate_on(drive: Drive, line: Str, lead: Lead) -> Bool {
  lead.drive == drive.number
    and drive.files.get(lead.path) == lead.sighting
    and asks_for(line, lead.path, lead.sighting.file.digest)
}

// Preferring one spelling never leaves a line without a match.
pub proof fn some_spelling_matches(drive: Drive, line: Str) {
  claim every path, sighting in drive.files {
    if asks_for(line, path, sighting.file.digest) {
      any other, seen in drive.files {
        is_lead_on(drive, line, Lead { drive: drive.number, path: other, sighting: seen })
      }
    }
  }
}

pub type Search {
  pub readonly wanted: List<Wanted>,
  // These give indexes in `wanted`. A whole path's key starts with a slash.
  by_path: Map<Text, List<Size>>,
  by_digest: Map<List<u8>, List<Size>>,
}
  claim is_indexed(@wanted.map(wanted => wanted.line), @by_path, @by_digest)

// Whether each line is in the index under its own key, and under no other.
spec fn is_indexed(
  lines: [Text],
  by_path: Map<Text, List<Size>>,
  by_digest: Map<List<u8>, List<Size>>,
) -> Bool {
  (every index, line in lines {
    if digest_in(line) is some(digest) {
      by_digest.get(digest) is some(indexes) and indexes.has(index)
    } else {
      any name, indexes in by_path { name == name_in(line) and indexes.has(index) }
    }
  })
    and (every digest, indexes in by_digest {
      every index in indexes { index < lines.size and digest_in(lines[index]) == digest }
    })
    and every name, indexes in by_path {
      every index in indexes {
        index < lines.size and digest_in(lines[index]) is none and name == name_in(lines[index])
      }
    }
}

// Blank lines and repeats are left out.
pub fn Search.new(lines: [Text]) -> Search {
  claim every line in lines {
    line.is_blank() or any wanted in result.wanted { wanted.line == line }
  }

  claim every wanted in result.wanted { lines.has(wanted.line) and wanted.leads.is_empty() }
  claim result.wanted.all_distinct(wanted => wanted.line)

  var wanted = List<Wanted>()
  var by_path = Map<Text, List<Size>>()
  var by_digest = Map<List<u8>, List<Size>>()
  distinct_lines = Set.of(lines).keys()
  for at, line in distinct_lines {
    invariant is_indexed(wanted.map(each => each.line), by_path, by_digest)
    invariant every done in distinct_lines[..at] {
      done.is_blank() or any each in wanted { each.line == done }
    }

    invariant every each in wanted {
      distinct_lines[..at].has(each.line) and each.leads.is_empty()
    }

    invariant wanted.all_distinct(each => each.line)

    if line.is_blank() { continue }

    index = wanted.size
    wanted.push(Wanted { line })
    if digest_in(line) is some(digest) {
      by_digest.get_or_insert(digest, []).push(index)
    } else {
      by_path.get_or_insert(normalized(path_in(line)), []).push(index)
    }
  }

  Search { wanted, by_path, by_digest }
}

// Adds the leads that one drive's record has.
pub fn Search.add_drive(edit self, drive: Drive) {
  claim @wanted.map(wanted => wanted.line) == (old @wanted).map(wanted => wanted.line)
  claim every index, wanted in @wanted {
    every lead: Lead {
      wanted.leads.has(lead)
        == ((old @wanted)[index].leads.has(lead) or is_lead_on(drive, wanted.line, lead))
    }
  }

  found = @candidates_on(drive)
  for index, candidates in found {
    invariant @wanted.map(wanted => wanted.line) == (old @wanted).map(wanted => wanted.line)
    invariant every other, wanted in @wanted {
      every lead: Lead {
        wanted.leads.has(lead)
          == ((old @wanted)[other].leads.has(lead)
            or is_lead_on(drive, wanted.line, lead) and not _rest.has(other))
      }
    }

    edit wanted = @wanted[index]
    closest = closest_in_spelling(wanted.line, candidates)
    proof closest_are_the_leads(drive, wanted.line, candidates, closest)
    wanted.leads.append(closest)
  }

  drive.each_former((path, sighting) => @note_former(drive.number, path, sighting))
}

// The files that each line asks for, by its index in `wanted`.
fn Search.candidates_on(self, drive: Drive) -> Map<Size, List<Lead>> {
  claim every index, wanted in @wanted {
    every lead: Lead {
      has_lead(result, index, lead) == is_candidate_on(drive, wanted.line, lead)
    }
  }

  var found = Map<Size, List<Lead>>()
  for path, sighting in drive.files {
    invariant every index, wanted in @wanted {
      every lead: Lead {
        has_lead(found, index, lead)
          == (is_candidate_on(drive, wanted.line, lead) and not _rest.has(lead.path))
      }
    }

    @add_candidate(Lead { drive: drive.number, path, sighting }, edit found)
  }

  found
}

fn Search.add_candidate(self, candidate: Lead, edit found: Map<Size, List<Lead>>) {
  claim every index, wanted in @wanted {
    every lead: Lead {
      has_lead(found, index, lead)
        == (has_lead(old found, index, lead)
          or lead == candidate and asks_for(wanted.line, lead.path, lead.sighting.file.digest))
    }
  }

  indexes = @matches(candidate.path, candidate.sighting)
  for at, index in indexes {
    invariant every other: Size {
      every lead: Lead {
        has_lead(found, other, lead)
          == (has_lead(old found, other, lead) or lead == candidate and indexes[..at].has(other))
      }
    }

    found.get_or_insert(index, []).push(candidate)
  }
}

spec fn has_lead(found: Map<Size, List<Lead>>, index: Int, lead: Lead) -> Bool {
  found.get(index) is some(leads) and leads.has(lead)
}

// Of paths that differ only in how accents are encoded, keeps just those that the line has byte for
// byte, if there are any.
fn closest_in_spelling(line: Str, candidates: [Lead]) -> List<Lead> {
  claim are_closest(result, line, candidates)

  if digest_in(line) is not none or candidates.all(lead => is_spelled(line, lead.path)) {
    return candidates
  }

  var spelled = Set<Text>()
  for at, lead in candidates {
    invariant every name in spelled {
      any done in candidates[..at] {
        spells(line, done.path) and name == unicode.nfc_spec(done.path)
      }
    }

    invariant every done in candidates[..at] {
      if spells(line, done.path) {
        any name in spelled { name == unicode.nfc_spec(done.path) }
      }
    }

    if is_spelled(line, lead.path) { spelled.add(normalized(lead.path)) }
  }

  candidates.filter(lead => is_spelled(line, lead.path) or not spelled.has(normalized(lead.path)))
}

spec fn are_closest(closest: [Lead], line: Str, candidates: [Lead]) -> Bool {
  every lead: Lead {
    closest.has(lead)
      == (candidates.has(lead)
        and (digest_in(line) is not none or spells(line, lead.path) or every other in candidates {
          not spells(line, other.path)
            or unicode.nfc_spec(other.path) != unicode.nfc_spec(lead.path)
        }))
  }
}

proof fn closest_are_the_leads(drive: Drive, line: Str, candidates: [Lead], closest: [Lead]) {
  require every lead: Lead { candidates.has(lead) == is_candidate_on(drive, line, lead) }
  require are_closest(closest, line, candidates)
  claim every lead: Lead { closest.has(lead) == is_lead_on(drive, line, lead) }

  prove every path, sighting in drive.files {
    candidates.has(Lead { drive: drive.number, path, sighting })
      == asks_for(line, path, sighting.file.digest)
  }
}

fn is_spelled(line: Str, path: Str) -> Bool {
  claim result == spells(line, path)

  whole = "/{path}"
  whole == path_in(line) or whole.ends_with("/{path_in(line)}")
}

fn Search.note_former(edit self, drive: DriveNumber, path: Str, sighting: Sighting) {
  claim @wanted.map(wanted => wanted.line) == (old @wanted).map(wanted => wanted.line)
  claim @wanted.map(wanted => wanted.leads) == (old @wanted).map(wanted => wanted.leads)

  for index in @matches(path, sighting) {
    edit former = @wanted[index].former
    if former is some(other) and other.sighting.time > sighting.time { continue }
    former = Lead { drive, path, sighting }
  }
}

fn Search.matches(self, path: Str, sighting: Sighting) -> List<Size> {
  claim every index, wanted in @wanted {
    result.has(index) == asks_for(wanted.line, path, sighting.file.digest)
  }

  var found = List<Size>()
  if @by_digest.get(sighting.file.digest[..]) is some(indexes) { found.extend(indexes) }

  whole = "/{normalized(path)}"
  if @by_path.get(whole) is some(indexes) { found.extend(indexes) }
  for at in 0..whole.size {
    invariant every index, wanted in @wanted {
      found.has(index)
        == if digest_in(wanted.line) is some(digest) {
          digest == sighting.file.digest[..]
        } else {
          whole == name_in(wanted.line)
            or whole.ends_with("/".bytes + name_in(wanted.line))
              and whole.size - name_in(wanted.line).size <= at
        }
    }

    if whole[at] == '/' and @by_path.get(whole[at + 1..]) is some(indexes) { found.extend(indexes) }
  }

  found
}

fn path_in(line: Str) -> Str {
  if line.starts_with("./") { line[1..] } else { line }
}

fn digest_in(line: Str) -> List<u8>? {
  claim (result is not none)
    == (line.size == 71 and line.starts_with("sha256:") and codec.is_hex(line.bytes[7..]))

  hex = try line.strip_prefix("sha256:")
  if hex.size == 64 { codec.from_hex(hex) } else { none }
}

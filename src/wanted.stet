// Looks up a list of wanted files. A line of the list is one of these:
//
//     minutes.pdf, 2019/minutes.pdf    a path's last names, in any folder
//     /board/2019/minutes.pdf          a whole path, from the top of a drive. So is ./board/…
//     sha256:ba7816bf…                 a file's contents, under any name
import codec
import unicode
import ./drive { Drive, DriveNumber, Sighting }
import ./scan { Digest }

// A place where a wanted file was seen.
pub data Lead { drive: DriveNumber, path: Text, sighting: Sighting }

pub data Wanted {
  line: Text,
  leads: List<Lead> = [],
  former: Lead? = none,  // the latest sighting that a later survey found gone
}

// Whether a line of the list asks for the file that has this path and these contents.
pub spec fn asks_for(line: Str, path: Str, digest: Digest) -> Bool {
  if digest_in(line) is some(wanted) { return wanted == digest[..] }

  whole = "/".bytes + unicode.nfc_spec(path)
  whole == name_in(line) or whole.ends_with("/".bytes + name_in(line))
}

spec fn name_in(line: Str) -> [u8] {
  unicode.nfc_spec(if line.starts_with("./") { line.bytes[1..] } else { line.bytes })
}

// Whether the drive's record has this sighting, of a file that the line asks for.
pub spec fn is_lead_on(drive: Drive, line: Str, lead: Lead) -> Bool {
  lead.drive == drive.number
    and drive.files.get(lead.path) == lead.sighting
    and asks_for(line, lead.path, lead.sighting.file.digest)
}

pub type Request {
  pub readonly wanted: List<Wanted>,
  // These give indexes in `wanted`. A whole path's key starts with a slash.
  by_path: Map<Text, List<Size>>,
  by_digest: Map<List<u8>, List<Size>>,
}
  claim is_indexed(@wanted.map(wanted => wanted.line), @by_path, @by_digest)

// Whether each line is in the index under its own key, and under no other.
spec fn is_indexed(
  lines: [Text],
  by_path: Map<Text, List<Size>>,
  by_digest: Map<List<u8>, List<Size>>,
) -> Bool {
  (every index, line in lines {
    if digest_in(line) is some(digest) {
      by_digest.get(digest) is some(indexes) and indexes.has(index)
    } else {
      any name, indexes in by_path { name == name_in(line) and indexes.has(index) }
    }
  })
    and (every digest, indexes in by_digest {
      every index in indexes { index < lines.size and digest_in(lines[index]) == digest }
    })
    and every name, indexes in by_path {
      every index in indexes {
        index < lines.size and digest_in(lines[index]) is none and name == name_in(lines[index])
      }
    }
}

// Blank lines and repeats are left out.
pub fn Request.new(lines: [Text]) -> Request {
  claim every line in lines {
    line.is_blank() or any wanted in result.wanted { wanted.line == line }
  }

  claim every wanted in result.wanted { lines.has(wanted.line) and wanted.leads.is_empty() }
  claim result.wanted.all_distinct(wanted => wanted.line)

  var wanted = List<Wanted>()
  var by_path = Map<Text, List<Size>>()
  var by_digest = Map<List<u8>, List<Size>>()
  distinct_lines = Set.of(lines).keys()
  for at, line in distinct_lines {
    invariant is_indexed(wanted.map(each => each.line), by_path, by_digest)
    invariant every done in distinct_lines[..at] {
      done.is_blank() or any each in wanted { each.line == done }
    }

    invariant every each in wanted {
      distinct_lines[..at].has(each.line) and each.leads.is_empty()
    }

    invariant wanted.all_distinct(each => each.line)

    if line.is_blank() { continue }

    index = wanted.size
    wanted.push(Wanted { line })
    if digest_in(line) is some(digest) {
      by_digest.get_or_insert(digest, []).push(index)
    } else {
      path = if line.starts_with("./") { line[1..] } else { line[..] }
      by_path.get_or_insert(normalized(path), []).push(index)
    }
  }

  Request { wanted, by_path, by_digest }
}

// Adds the leads that one drive's record has.
pub fn Request.search(edit self, drive: Drive) {
  claim @wanted.map(wanted => wanted.line) == (old @wanted).map(wanted => wanted.line)
  claim every index, wanted in @wanted {
    every lead: Lead {
      wanted.leads.has(lead)
        == ((old @wanted)[index].leads.has(lead) or is_lead_on(drive, wanted.line, lead))
    }
  }

  for path, sighting in drive.files {
    invariant every index, wanted in @wanted {
      every lead: Lead {
        wanted.leads.has(lead)
          == ((old @wanted)[index].leads.has(lead)
            or is_lead_on(drive, wanted.line, lead) and not _rest.has(lead.path))
      }
    }

    @add_lead(drive.number, path, sighting)
  }

  drive.each_former((path, sighting) => @note_former(drive.number, path, sighting))
}

fn Request.add_lead(edit self, drive: DriveNumber, path: Str, sighting: Sighting) {
  claim @wanted.map(wanted => wanted.line) == (old @wanted).map(wanted => wanted.line)
  claim every index, wanted in @wanted {
    every lead: Lead {
      wanted.leads.has(lead)
        == ((old @wanted)[index].leads.has(lead)
          or lead.drive == drive
            and lead.path == path
            and lead.sighting == sighting
            and asks_for(wanted.line, path, sighting.file.digest))
    }
  }

  found = @matches(path, sighting)
  for at, index in found {
    invariant @wanted.map(wanted => wanted.line) == (old @wanted).map(wanted => wanted.line)
    invariant every other, wanted in @wanted {
      every lead: Lead {
        wanted.leads.has(lead)
          == ((old @wanted)[other].leads.has(lead)
            or lead.drive == drive
              and lead.path == path
              and lead.sighting == sighting
              and found[..at].has(other))
      }
    }

    @wanted[index].leads.push(Lead { drive, path, sighting })
  }
}

fn Request.note_former(edit self, drive: DriveNumber, path: Str, sighting: Sighting) {
  claim @wanted.map(wanted => wanted.line) == (old @wanted).map(wanted => wanted.line)
  claim @wanted.map(wanted => wanted.leads) == (old @wanted).map(wanted => wanted.leads)

  for index in @matches(path, sighting) {
    edit former = @wanted[index].former
    if former is some(other) and other.sighting.time > sighting.time { continue }
    former = Lead { drive, path, sighting }
  }
}

fn Request.matches(self, path: Str, sighting: Sighting) -> List<Size> {
  claim every index, wanted in @wanted {
    result.has(index) == asks_for(wanted.line, path, sighting.file.digest)
  }

  var found = List<Size>()
  if @by_digest.get(sighting.file.digest[..]) is some(indexes) { found.extend(indexes) }

  whole = "/{normalized(path)}"
  if @by_path.get(whole) is some(indexes) { found.extend(indexes) }
  for at in 0..whole.size {
    invariant every index, wanted in @wanted {
      found.has(index)
        == if digest_in(wanted.line) is some(digest) {
          digest == sighting.file.digest[..]
        } else {
          whole == name_in(wanted.line)
            or whole.ends_with("/".bytes + name_in(wanted.line))
              and whole.size - name_in(wanted.line).size <= at
        }
    }

    if whole[at] == '/' and @by_path.get(whole[at + 1..]) is some(indexes) { found.extend(indexes) }
  }

  found
}

fn digest_in(line: Str) -> List<u8>? {
  claim (result is not none)
    == (line.size == 71 and line.starts_with("sha256:") and codec.is_hex(line.bytes[7..]))

  hex = try line.strip_prefix("sha256:")
  if hex.size == 64 { codec.from_hex(hex) } else { none }
}

// A Mac writes an accent as a character of its own, and most keyboards don't.
pub fn normalized(path: Str) -> Text {
  claim result == unicode.nfc_spec(path)

  if path.is_ascii() { path } else { unicode.nfc(path) }
}

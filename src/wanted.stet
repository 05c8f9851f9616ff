// Looks up a list of wanted files. A line of the list is one of these:
//
//     minutes.pdf, 2019/minutes.pdf    a path's last names, in any folder
//     /board/2019/minutes.pdf          a whole path, from the top of a drive. So is ./board/…
//     sha256:ba7816bf…                 a file's contents, under any name
import codec
import unicode
import ./drive { Drive, DriveNumber, Sighting }

// A place where a wanted file was seen.
pub data Lead { drive: DriveNumber, path: Text, sighting: Sighting }

pub data Wanted {
  line: Text,
  leads: List<Lead> = [],
  former: Lead? = none,  // the latest sighting that a later survey found gone
}

pub type Request {
  pub readonly wanted: List<Wanted>,
  // These give indexes in `wanted`. A whole path's key starts with a slash.
  by_path: Map<Text, List<Size>>,
  by_digest: Map<List<u8>, List<Size>>,
}

// Blank lines and repeats are left out.
pub fn Request.new(lines: [Text]) -> Request {
  var request = Request { wanted: [], by_path: Map(), by_digest: Map() }
  for line in Set.of(lines) {
    if line.is_blank() { continue }

    index = request.wanted.size
    request.wanted.push(Wanted { line })
    if digest_in(line) is some(digest) {
      request.by_digest.get_or_insert(digest, []).push(index)
    } else {
      path = if line.starts_with("./") { line[1..] } else { line[..] }
      request.by_path.get_or_insert(normalized(path), []).push(index)
    }
  }

  request
}

// Adds the leads that one drive's record has.
pub fn Request.search(edit self, drive: Drive) {
  for path, sighting in drive.files {
    for index in @matches(path, sighting) {
      @wanted[index].leads.push(Lead { drive: drive.number, path, sighting })
    }
  }

  drive.each_former((path, sighting) => {
    for index in @matches(path, sighting) {
      edit former = @wanted[index].former
      if former is some(other) and other.sighting.time > sighting.time { continue }
      former = Lead { drive: drive.number, path, sighting }
    }
  })
}

fn Request.matches(self, path: Str, sighting: Sighting) -> List<Size> {
  var found = List<Size>()
  if @by_digest.get(sighting.file.digest[..]) is some(indexes) { found.extend(indexes) }

  whole = "/{normalized(path)}"
  if @by_path.get(whole) is some(indexes) { found.extend(indexes) }
  for at in 0..whole.size {
    if whole[at] == '/' and @by_path.get(whole[at + 1..]) is some(indexes) { found.extend(indexes) }
  }

  found
}

fn digest_in(line: Str) -> List<u8>? {
  hex = try line.strip_prefix("sha256:")
  if hex.size == 64 { codec.from_hex(hex) } else { none }
}

// A Mac writes an accent as a character of its own, and most keyboards don't.
fn normalized(path: Str) -> Text {
  if path.is_ascii() { path } else { unicode.nfc(path) }
}

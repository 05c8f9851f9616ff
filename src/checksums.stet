// A delivery's SHA256SUMS, in the format that GNU's sha256sum writes and checks.
import codec
import io
import system
import ./delivery { place_of }
import ./wanted { Lead }

pub const checksums_name = "SHA256SUMS"

// `path` is the bytes of the file's real name, and is empty if the line names no file.
data Line { path: List<u8>, text: List<u8> }

pub fn read_checksums(delivery: io.Folder) -> List<u8> {
  delivery.read(checksums_name) catch io.Error { reason: :missing, .. } { [] }
}

// Returns a line for each copy, with the earlier lines for other paths, all in order of path.
pub fn with_copies(earlier: [u8], copies: [Lead]) -> List<u8> {
  added = Set.of(copies).map(lead => line_for(lead))
  paths = Set.of(added.map(line => copy line.path))
  kept = earlier.split('\n')
    .filter(text => not text.is_empty())
    .map(text => Line { path: path_in(text) else [], text })
    .filter(line => not paths.has(line.path))

  (kept + added).sorted_by(line => line.path[..]).flat_map(line => concat([line.text, "\n"]))
}

// A backslash at the start of a line says that its path has escapes.
fn line_for(lead: Lead) -> Line {
  path = system.raw_name_bytes(place_of(lead))
  escaped = path.replace("\\", "\\\\").replace("\n", "\\n").replace("\r", "\\r")
  mark = if escaped == path { "" } else { "\\" }
  Line { path, text: concat([mark, codec.hex(lead.sighting.file.digest), "  ", escaped]) }
}

// Staff may have added lines with sha256sum, so this also reads those of its --binary and --tag.
fn path_in(text: [u8]) -> List<u8>? {
  line = text.strip_suffix("\r") else text
  entry = line.strip_prefix("\\") else line
  written = if entry.strip_prefix("SHA256 (") is some(tagged) {
    tagged.cut_last(')').0
  } else {
    if codec.from_hex(try entry.slice(0, 64)) is none { return none }
    try (entry[64..].strip_prefix("  ") else entry[64..].strip_prefix(" *"))
  }

  path = written.strip_prefix("./") else written
  if line.starts_with("\\") { unescaped(path) } else { copy path }
}

fn unescaped(written: [u8]) -> List<u8>? {
  var path = List<u8>(), rest = written
  while rest.cut('\\') is (plain, some(escape)) {
    path.extend(plain)
    path.push(match try escape.first() {
      '\\' => '\\'
      'n' => '\n'
      'r' => '\r'
      else => return none
    })

    rest = escape[1..]
  }

  path + rest
}

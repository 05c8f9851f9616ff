import io
import system { FakeDisk }
import unicode
import ./samples { day, file_of }
import ./scan { Scan }

with Fs, Disk, FileInfo, FileControl = FakeDisk.new()

// Characters that a pattern might take for something else, or that have two spellings.
table Piece | text: Str {
  letter    | "a"
  slash     | "/"
  backslash | `\`
  star      | "*"
  question  | "?"
  bracket   | "["
  accented  | "\u{c9}"
  sharp_s   | "\u{df}"
  sigma     | "\u{3a3}"
  kana      | "\u{30d1}"
  hangul    | "\u{d55c}"
  tamil     | "\u{ba4}\u{bca}"
}

fn spelled(text: Str, is_as_on_a_mac: Bool) -> Text {
  if is_as_on_a_mac { unicode.nfd(text) } else { unicode.nfc(text) }
}

fn is_found(pattern: Str, path: Str) -> Bool {
  catalog = Catalog { folder: "catalog" }
  scan = Scan { time: day(0), files: Map.of_pairs([(copy path, file_of("x"))]) }
  io.make_folders("catalog")
  catalog.replace(Drive.new(1, none, scan))
  find(catalog, pattern, FindOptions { former: false, digests: false }).has_match
}

test "a file is found by any part of its path, however each of them is spelled" (
  before: List<Piece>,
  part: List<Piece>,
  after: List<Piece>,
  is_mac_path: Bool,
  is_mac_pattern: Bool,
) {
  path = spelled((before + part + after).map(piece => piece.text).join(""), is_mac_path)
  pattern = spelled(part.map(piece => piece.text).join(""), is_mac_pattern)
  expect is_found(pattern, path)
  if before.is_empty() { expect is_found("/{pattern}", path) }
}

test "any file is found by its whole path, as a plan gives it" (path: Text) {
  expect is_found("/{path}", path)
}

test "a file isn't found by a part that it lacks" {
  expect not is_found(each("/b", "b/", `a\b`, `\a`, "\u{d558}"), "ab\u{d55c}")
}

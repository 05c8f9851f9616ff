import io
import system { FakeDisk }
import unicode
import ./samples { day, file_of }
import ./scan { Scan }

with Fs, Disk, FileInfo, FileControl = FakeDisk.new()

// Characters that a pattern might take for something else, or that have two spellings.
table Piece | text: Str {
  letter    | "a"
  slash     | "/"
  backslash | `\`
  star      | "*"
  question  | "?"
  bracket   | "["
  accented  | "\u{c9}"
  sharp_s   | "\u{df}"
  sigma     | "\u{3a3}"
  kana      | "\u{30d1}"
  hangul    | "\u{d55c}"
  tamil     | "\u{ba4}\u{bca}"
  ash       | "\u{1fc}"
  ligature  | "\u{fb03}"
  circled   | "\u{24b6}"
  nukta     | "\u{95b}"
  unseen    | "\u{ad}"
}

fn spelled(text: Str, is_as_on_a_mac: Bool) -> Text {
  if is_as_on_a_mac { unicode.nfd(text) } else { unicode.nfc(text) }
}

fn is_found(pattern: Str, path: Str) -> Bool {
  catalog = Catalog { folder: "catalog" }
  scan = Scan { time: day(0), files: Map.of_pairs([(copy path, file_of("x"))]) }
  io.make_folders("catalog")
  catalog.replace(Drive.new(1, none, scan))
  find(catalog, pattern, FindOptions { former: false, digests: false }).has_match
}

test "a file is found by any part of its path, however each of them is spelled" (
  before: List<Piece>,
  part: List<Piece>,
  after: List<Piece>,
  is_mac_path: Bool,
  is_mac_pattern: Bool,
) {
  path = spelled((before + part + after).map(piece => piece.text).join(""), is_mac_path)
  pattern = spelled(part.map(piece => piece.text).join(""), is_mac_pattern)
  expect is_found(pattern, path)
  if before.is_empty() { expect is_found("/{pattern}", path) }
}

type Typed = as_is | in_upper_case | in_lower_case | as_question_mark

test "a file is found with a ? for any of its characters, and the others in any case" (
  name: List<(Piece, Typed)>,
  is_mac_path: Bool,
) {
  path = spelled(name.map(((piece, _)) => piece.text).join(""), is_mac_path)
  pattern = name.map(((piece, typed)) => match typed {
    :as_is => copy piece.text
    :in_upper_case => unicode.upper(piece.text)
    :in_lower_case => unicode.lower(piece.text)
    :as_question_mark => "?"
  })

  expect is_found("<{pattern.join("")}>", "<{path}>")
}

test "a ? matches each character of every script, and is never left with nothing to match" {
  for code in 0..0x20000 {
    char = Char.of(u32(code)) else continue

    // An accent or another mark is part of the character before it.
    path = "<{char}>"
    if unicode.grapheme_count(path) < 3 { continue }
    expect is_match(wildcard_for("<?>"), path)
    expect not is_match(wildcard_for("<????>"), path)
  }
}

test "every letter that has a case is found in each of its cases" {
  for pair in unicode.case_pairs().chunks(2) {
    [some(first), some(second)] = pair.map(code => Char.of(u32(code))) else panic("two characters")

    // One accent, the Greek iota subscript, has a letter for its capital.
    if unicode.category(first) == :nonspacing_mark or unicode.category(second) == :nonspacing_mark {
      continue
    }

    expect is_match(wildcard_for("<{first}>"), "<{second}>")
  }
}

test "any file is found by its whole path, as a plan gives it" (path: Text) {
  expect is_found("/{path}", path)
}

test "a file isn't found by a part that it lacks" {
  expect not is_found(each("/b", "b/", `a\b`, `\a`, "\u{d558}"), "ab\u{d55c}")
}

// Each character is given by the letters that it may be spelled out as.
fn model_matches(pattern: Str, name: [Text]) -> Bool {
  if pattern.is_empty() { return true }
  if pattern[0] == '*' and model_matches(pattern[1..], name) { return true }

  first = name.first() else return false
  if pattern[0] == '?' and model_matches(pattern[1..], name[1..]) { return true }
  if first.size != 1 {
    return model_matches(pattern, first.char_list().map(char => "{char}") + name[1..])
  }

  if pattern[0] == '*' { return model_matches(pattern, name[1..]) }
  pattern[0] == first[0] and model_matches(pattern[1..], name[1..])
}

table Letter | text: Str | spelled_out: Str {
  a          | "A"       | "a"
  e          | "é"       | "e"
  s          | "s"       | "s"
  ash        | "æ"       | "ae"
  sharp_s    | "ß"       | "ss"
  unseen     | "\u{ad}"  | ""
}

table Symbol | text: Str {
  a          | "a"
  e          | "e"
  s          | "s"
  one        | "?"
  run        | "*"
}

type Letters = List<Letter> where it.size <= 6
type Symbols = List<Symbol> where it.size <= 5

test "a pattern matches just the names that a plain model says" (name: Letters, symbols: Symbols) {
  pattern = symbols.map(symbol => symbol.text).join("")
  characters: List<Text> = ["/"] + name.map(letter => copy letter.spelled_out)
  expect is_match(wildcard_for(pattern), name.map(letter => letter.text).join(""))
    == model_matches("*{pattern}", characters)
}

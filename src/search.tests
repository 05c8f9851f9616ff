import codec
import ./samples { day, drive_of, file_of }

fn look_up(line: Str) -> Wanted {
  var search = Search.new([line])
  search.add_drive(drive_of(1, ["a old", "a d/a=2 e/d/a=3 dd/a=4 ba caf\u{e9}"]))
  search.add_drive(drive_of(2, ["old", "old", "old=2", "copy=a cafe\u{301}"]))
  search.wanted[0]
}

fn places(line: Str) -> Text {
  look_up(line).leads.map(lead => "{lead.drive}:{lead.path}").join(" ")
}

test "a name matches whole names at the end of a path" {
  expect places("a") == "1:a 1:d/a 1:e/d/a 1:dd/a"
  expect places("d/a") == "1:d/a 1:e/d/a"
  expect places(each("A", "d", "d/", "*", "/", "sha256:", "sha256:xyz")) == ""
}

test "a leading slash means the top of a drive" { expect places(each("/d/a", "./d/a")) == "1:d/a" }

test "a digest matches contents under any name" {
  hex = codec.hex(file_of("a").digest)
  expect places("sha256:{each(hex, hex.upper_ascii())}") == "1:a 2:copy"
}

test "a line that lacks a whole digest is a file's name" {
  name = "sha256:{each("", "cafe", "ab".repeat(31), "ab".repeat(33), "xy".repeat(32))}"
  var search = Search.new([name])
  search.add_drive(drive_of(1, ["blobs/{name}"]))
  expect search.wanted[0].leads.map(lead => copy lead.path) == ["blobs/{name}"]
}

test "an accent matches however it's encoded" {
  expect look_up(each("caf\u{e9}", "cafe\u{301}")).leads.size == 2
}

// Spellings with the same `letter` differ only in how they're encoded.
table Spelling | text: Str         | letter: Int {
  joined       | "\u{1ec7}"        | 1
  apart        | "e\u{323}\u{302}" | 1
  reordered    | "e\u{302}\u{323}" | 1
  ascii        | "K"               | 2
  kelvin       | "\u{212a}"        | 2
}

data Spelled { folder: Spelling?, file: Spelling }

fn Spelled.path(self) -> Text {
  if @folder is some(folder) { "{folder.text}/{@file.text}" } else { @file.text }
}

fn Spelled.letters(self) -> (Int?, Int) { (@folder?.letter, @file.letter) }

fn leads_in(records: [List<Spelled>], line: Str) -> List<Lead> {
  var search = Search.new([line])
  for at, files in records {
    search.add_drive(drive_of(at + 1, [files.map(file => file.path()).join(" ")]))
  }

  search.wanted[0].leads
}

test "a file's exact path, or its digest, matches that file and no other in its record" (
  files: List<Spelled>,
) {
  for file in files {
    path = file.path()
    for line in ["/{path}", "./{path}", "sha256:{codec.hex(file_of(path).digest)}"] {
      expect leads_in([files], line).map(lead => copy lead.path) == [path]
    }
  }
}

test "another spelling matches unless its own record has that path as the line spells it" (
  records: [List<Spelled>; 2],
  asked: Spelled,
  is_whole: Bool,
) {
  has_any_folder = asked.folder is none and not is_whole
  var expected = List<(Int, Text)>()
  for at, files in records {
    exact =
      files.filter(file => if has_any_folder { file.file == asked.file } else { file == asked })
    for file in Set.of(files) {
      is_alike = if has_any_folder {
        file.file.letter == asked.file.letter
      } else {
        file.letters() == asked.letters()
      }

      if exact.has(file) or is_alike and exact.all(other => other.letters() != file.letters()) {
        expected.push((at + 1, file.path()))
      }
    }
  }

  line = if is_whole { "/{asked.path()}" } else { asked.path() }
  expect leads_in(records, line).map(lead => (Int(lead.drive), copy lead.path)) == expected
}

test "a file that's gone has no leads, but its last sighting is known" {
  wanted = look_up("old")
  expect wanted.leads == [] and wanted.former?.drive == 2 and wanted.former?.sighting.time == day(2)
}

test "the last sighting of a file that's gone is the latest, whichever drive is searched first" {
  drives = [drive_of(1, ["a old", "a"]), drive_of(2, ["a old", "a old", "a"])]
  first = each(0, 1)
  var search = Search.new(["old"])
  for at in [first, 1 - first] { search.add_drive(drives[at]) }
  expect search.wanted[0].former?.drive == 2
}

test "every line is wanted once, apart from blank ones" {
  search = Search.new(["b", "", "/a", " ", "b", "./a"])
  expect search.wanted.map(wanted => copy wanted.line) == ["b", "/a", "./a"]
}

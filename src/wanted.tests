import codec
import ./samples { day, drive_of, file_of }

fn look_up(line: Str) -> Wanted {
  var request = Request.new([line])
  request.search(drive_of(1, ["a old", "a d/a=2 e/d/a=3 dd/a=4 ba caf\u{e9}"]))
  request.search(drive_of(2, ["old", "old", "old=2", "copy=a cafe\u{301}"]))
  request.wanted[0]
}

fn places(line: Str) -> Text {
  look_up(line).leads.map(lead => "{lead.drive}:{lead.path}").join(" ")
}

test "a name matches whole names at the end of a path" {
  expect places("a") == "1:a 1:d/a 1:e/d/a 1:dd/a"
  expect places("d/a") == "1:d/a 1:e/d/a"
  expect places(each("A", "d", "d/", "*", "/", "sha256:", "sha256:xyz")) == ""
}

test "a leading slash means the top of a drive" { expect places(each("/d/a", "./d/a")) == "1:d/a" }

test "a digest matches contents under any name" {
  hex = codec.hex(file_of("a").digest)
  expect places("sha256:{each(hex, hex.upper_ascii())}") == "1:a 2:copy"
}

test "a line that lacks a whole digest is a file's name" {
  name = "sha256:{each("", "cafe", "ab".repeat(31), "ab".repeat(33), "xy".repeat(32))}"
  var request = Request.new([name])
  request.search(drive_of(1, ["blobs/{name}"]))
  expect request.wanted[0].leads.map(lead => copy lead.path) == ["blobs/{name}"]
}

test "an accent matches however it's encoded" {
  expect look_up(each("caf\u{e9}", "cafe\u{301}")).leads.size == 2
}

test "a file that's gone has no leads, but its last sighting is known" {
  wanted = look_up("old")
  expect wanted.leads == [] and wanted.former?.drive == 2 and wanted.former?.sighting.time == day(2)
}

test "the last sighting of a file that's gone is the latest, whichever drive is searched first" {
  drives = [drive_of(1, ["a old", "a"]), drive_of(2, ["a old", "a old", "a"])]
  first = each(0, 1)
  var request = Request.new(["old"])
  for at in [first, 1 - first] { request.search(drives[at]) }
  expect request.wanted[0].former?.drive == 2
}

test "every line is wanted once, apart from blank ones" {
  request = Request.new(["b", "", "/a", " ", "b", "./a"])
  expect request.wanted.map(wanted => copy wanted.line) == ["b", "/a", "./a"]
}

import file_details
import system { FakeDisk }
import ./disks { put_file }
import ./drive { Drive }
import ./samples { drive_of }
import ./search { Search }

with Fs, Disk, FileInfo, FileControl = FakeDisk.new()

// The place of each line that's already collected.
fn places_for(lines: Str, drives: [Drive]) -> List<Text> {
  var search = Search.new(lines.words().map(line => copy line))
  for drive in drives { search.add_drive(drive) }
  already_collected(io.Folder.open_to_read("out"), search.wanted).map((_, lead) => place_of(lead))
}

test "shows the lowest drive's intact copy, and the first by path" {
  drives = [drive_of(2, ["z/a=1 x/a=2 x.y/a=3 b/a=4"]), drive_of(10, ["a=5"])]
  put_file("out/drive-10/a", "5")
  expect places_for("a", drives) == ["drive-10/a"]

  for (path, contents) in [("z/a", "1"), ("x/a", "2"), ("x.y/a", "3"), ("b/a", "edited")] {
    put_file("out/drive-2/{path}", contents)
  }

  expect places_for("a absent /a", drives) == ["drive-2/x.y/a", "drive-10/a"]
}

test "a copy has to have the digest that its own drive's record gives that path now" {
  drives = [drive_of(1, ["a=old b=1", "a=new"]), drive_of(2, ["a=other"])]
  put_file("out/drive-1/a", each("old", "other", "ne", "new!", ""))
  put_file("out/drive-1/b", "1")
  expect places_for("a b", drives) == []
}

test "a link, a folder, a pipe or a file that can't be read isn't an intact copy" {
  for place in ["elsewhere/a", "drive-1/denied"] { put_file("out/{place}", "1") }
  file_details.make_symlink("../elsewhere/a", "out/drive-1/link")
  file_details.make_symlink("../elsewhere", "out/drive-1/linked")
  io.make_folders("out/drive-1/folder")
  file_details.make_pipe("out/drive-1/pipe", 0o666)
  file_details.chmod("out/drive-1/denied", 0)

  drive = drive_of(1, ["link=1 linked/a=1 folder= pipe= denied=1"])
  expect places_for("link a folder pipe denied", [drive]) == []
}

test "a large copy is read to its end" {
  contents = "x".repeat(200_000)
  drive = drive_of(1, ["a={contents}1 b={contents}2"])
  for path in ["a", "b"] { put_file("out/drive-1/{path}", "{contents}1") }
  expect places_for("a b", [drive]) == ["drive-1/a"]
}

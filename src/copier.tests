import system { FakeDisk, FileTime }
import ./disks { put_file }
import ./samples { drive_of }

fn disk_with_drive() -> FakeDisk {
  var disk = FakeDisk.new()
  for path in ["usb/docs/a", "elsewhere/a"] { disk.files[path] = copy "abc".bytes }
  disk.folders["out"] = true
  disk
}

with Fs, Disk, FileInfo, FileControl = disk_with_drive()

const place = "out/drive-2/docs/a"

fn try_it(recorded: Str = "abc") -> Obstacle? {
  lead = Lead { drive: 2, path: "docs/a", sighting: drive_of(2, ["a={recorded}"]).files["a"] }
  try_copy(io.Folder.open_to_read("usb"), io.Folder.open_to_edit("out"), lead)
}

fn expect_no_copy(obstacle: Obstacle) {
  expect try_it() == obstacle
  expect io.list_names("out") == []
}

test "a copy has the file's bytes and its modification time" {
  contents = each("", "abc", "x".repeat(200_001))
  put_file("usb/docs/a", contents)
  modified = FileTime { seconds: each(-86_400, 1_500_000_000), subsecond_nanos: 123 }
  file_details.set_times("usb/docs/a", modified, FileTime { seconds: 7, subsecond_nanos: 0 })

  expect try_it(contents) == none
  expect io.read_text(place) == contents and io.list_names("out") == ["drive-2"]
  expect file_details.metadata(place, follow: false)?.modified == modified
}

type Intruder = file | folder | link | broken_link | pipe

fn put(intruder: Intruder, path: Path, link_target: Path) {
  match intruder {
    :file => io.save(path, "other")
    :folder => io.make_folders(path)
    :link => file_details.make_symlink(link_target, path)
    :broken_link => file_details.make_symlink("absent", path)
    :pipe => file_details.make_pipe(path, 0o666)
  }
}

test "whatever is in a copy's place stays, and is the first reason" {
  io.make_folders("out/drive-2/docs")
  put(each(Intruder.all), place, "../../../elsewhere/a")
  if each(false, true) { io.remove("usb/docs/a") }

  before = file_details.metadata(place, follow: false)
  expect try_it() == :place_taken
  expect file_details.metadata(place, follow: false) == before
}

test "anything but a folder above a copy's place is in its way" {
  io.make_folders("empty")
  put(each(:file, :link, :broken_link, :pipe), "out/drive-2", "../empty")
  if each(false, true) { io.remove("usb/docs/a") }

  expect try_it() == :place_taken
  expect io.list_names("empty") == [] and io.list_names("out") == ["drive-2"]
}

test "a file is missing unless it's a regular file, reached by no link" {
  io.remove("usb/docs/a")
  expect_no_copy(:missing)

  put(each(:folder, :link, :broken_link, :pipe), "usb/docs/a", "../../elsewhere/a")
  expect_no_copy(:missing)

  io.remove_tree("usb/docs")
  put(each(:file, :link), "usb/docs", "../elsewhere")
  expect_no_copy(:missing)
}

test "a file that's denied couldn't be read, even if it has changed" {
  put_file("usb/docs/a", each("abc", "longer"))
  if each(false, true) {
    file_details.chmod("usb/docs", 0)
  } else {
    file_details.chmod("usb/docs/a", 0)
  }

  expect_no_copy(:unreadable)
}

test "a read that fails isn't taken for a failure to write" {
  Disk.read_at_yielding.answer_next(:failed(:other))
  expect_no_copy(:unreadable)
}

test "a file that has changed leaves nothing behind, even if it has outgrown the disk" {
  put_file("usb/docs/a", each("abd", "", "x".repeat(50_000)))
  Fs.free_bytes = 20_000
  expect_no_copy(:changed)
}

test "a full disk is a failure, and leaves no draft" {
  Fs.free_bytes = each(0, 2)
  expect try_it() fails io.Error { reason: :full, .. }
  expect io.list_names("out") == []
}

test "whichever call fails, and then after a power cut, a copy is whole or absent" {
  Fs.failing_calls = [each(0..50)]
  is_copied = (try_it() is none) catch _ { false }
  Fs.failing_calls = []
  expect io.exists(place) or not is_copied

  // The system may write out a name at any time, before the file's contents or after them.
  io.sync_all(["out", "out/drive-2", "out/drive-2/docs"])
  Disk.restart(each(0..4))
  if io.exists(place) { expect io.read_text(place) == "abc" }
}

test "a path that's too long for Linux is copied, and no link on it is followed" {
  level = "/{"é".repeat(100)}"
  path = "docs{level.repeat(each(9, 10, 11, 30))}/a"
  put_file("usb/{path}", "abc")
  lead = Lead { drive: 2, path, sighting: drive_of(2, ["a=abc"]).files["a"] }
  drive = io.Folder.open_to_read("usb")
  delivery = io.Folder.open_to_edit("out")
  expect try_copy(drive, delivery, lead) == none
  expect Fs.files["out/drive-2/{path}"] == "abc".bytes
  expect try_copy(drive, delivery, lead) == :place_taken

  io.rename("usb/docs", "usb/moved")
  file_details.make_symlink("moved", "usb/docs")
  expect try_copy(drive, delivery, Lead { ..lead, drive: 3 }) == :missing
}

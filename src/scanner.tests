import codec
import file_details
import io
import sha256
import system { FakeDisk, FileTime }

fn disk_with_drive() -> FakeDisk {
  var disk = FakeDisk.new()
  for path in ["a", "docs/b", "docs/old/c"] { disk.files["usb/{path}"] = copy "abc".bytes }
  disk
}

with Fs, Disk, FileInfo, FileControl = disk_with_drive()

test "reads each file's size and SHA-256" {
  scan = scan_drive("usb")
  expect scan.files.keys() == ["a", "docs/b", "docs/old/c"]
  expect scan.unreadable.is_empty()
  expect scan.files["docs/b"].size == 3
  expect codec.hex(scan.files["docs/b"].digest)
    == "ba7816bf8f01cfea414140de5dae2223b00361a396177a9cb410ff61f20015ad"
}

test "a large file is read to its end" {
  var contents = List.filled(1_100_001, u8(0))
  contents[contents.size - 1] = 1
  Fs.files["usb/a"] = contents

  file = scan_drive("usb").files["a"]
  expect file.size == contents.size and file.digest == sha256.sha256(contents)
}

test "keeps the time that a file was modified, even before 1970" {
  seconds = each(-86_400, 1_500_000_000)
  modified = FileTime { seconds, subsecond_nanos: 0 }
  file_details.set_times("usb/a", modified, FileTime { seconds: 7, subsecond_nanos: 0 })
  expect scan_drive("usb").files["a"].modified == seconds
}

test "a file that has changed by the end of its reading is unreadable" {
  // The first look at the open file gives its size before another program added to it.
  before = io.stat("usb/a") else panic("the drive has this file")
  Fs.files["usb/a"] = copy "abcdef".bytes
  file = io.open("usb/a")
  Disk.stat_file.answer_next(:ok(before))

  expect read_file(file) fails io.Error { reason: :changed, .. }
}

test "links are counted, and not followed" {
  file_details.make_symlink("docs", "usb/link")
  scan = scan_drive("usb")
  expect scan.files.size == 3 and scan.skipped == 1
}

test "notes what can't be read, and carries on" {
  file_details.chmod("usb/a", 0)
  file_details.chmod("usb/docs/old", 0)
  scan = scan_drive("usb")
  expect scan.files.keys() == ["docs/b"]
  expect scan.unreadable.keys() == ["a", "docs/old"]
}

test "a folder that can be listed but not entered hides its files" {
  file_details.chmod("usb/docs", 0o400)
  scan = scan_drive("usb")
  expect scan.hides("docs/b") and scan.hides("docs/old/c")
}

test "a missing folder isn't an empty drive" {
  expect scan_drive("absent") fails io.Error { reason: :missing, .. }
}

test "whichever call fails, no file is taken to be gone" {
  Fs.failing_calls = [each(0..60)]
  scan = scan_drive("usb") catch _ { return }
  for path in ["a", "docs/b", "docs/old/c"] { expect scan.files.has(path) != scan.hides(path) }
}

// The names of a chain of folders, each inside the last. Most such paths are too long for Linux.
type NameSize = Int where 100 <= it <= 255
type Levels = List<NameSize> where 30 <= it.size <= 60

test "however deep a file is, it's found at its whole path for a few calls" (
  levels: Levels,
  is_last_denied: Bool,
) {
  var folder = "tree", expected = Set.of(scan_drive("usb").files.keys())
  for name_size in levels {
    for name in ["a", "z"] {
      Fs.files["usb/{folder}/{name}"] = copy "abc".bytes
      expected.add("{folder}/{name}")
    }

    folder.add("/{"n".repeat(name_size)}")
  }

  Fs.files["usb/{folder}/last"] = copy "abc".bytes
  if is_last_denied { Fs.denied.push("usb/{folder}") } else { expected.add("{folder}/last") }

  calls_before = Disk.open.calls.size
  scan = scan_drive("usb")
  expect Set.of(scan.files.keys()) == expected
  expect scan.unreadable.keys() == if is_last_denied { [folder] } else { [] }
  expect Disk.open.calls.size - calls_before <= 3 * expected.size
}

// The bytes that have been read from files so far.
fn bytes_read() -> Int {
  Disk.read_at_yielding.calls.sum(call => if call.result is :ok(count) { count } else { 0 })
}

test "a file with 50 names is read once" {
  for number in 1..50 { file_details.make_hard_link("usb/a", "usb/a{number}") }
  expect scan_drive("usb").files.size == 52
  expect bytes_read() == 3 * "abc".size
}

import codec
import file_details
import io
import system { FakeDisk }

fn disk_with_drive() -> FakeDisk {
  var disk = FakeDisk.new()
  for path in ["a", "docs/b", "docs/old/c"] { disk.files["usb/{path}"] = copy "abc".bytes }
  disk
}

with Fs, Disk, FileInfo, FileControl = disk_with_drive()

test "reads each file's size and SHA-256" {
  scan = scan_drive("usb")
  expect scan.files.keys() == ["a", "docs/b", "docs/old/c"]
  expect scan.unreadable.is_empty()
  expect scan.files["docs/b"].size == 3
  expect codec.hex(scan.files["docs/b"].digest)
    == "ba7816bf8f01cfea414140de5dae2223b00361a396177a9cb410ff61f20015ad"
}

test "links are counted, and not followed" {
  file_details.make_symlink("docs", "usb/link")
  scan = scan_drive("usb")
  expect scan.files.size == 3 and scan.skipped == 1
}

test "notes what can't be read, and carries on" {
  file_details.chmod("usb/a", 0)
  file_details.chmod("usb/docs/old", 0)
  scan = scan_drive("usb")
  expect scan.files.keys() == ["docs/b"]
  expect scan.unreadable.keys() == ["a", "docs/old"]
}

test "a folder that can be listed but not entered hides its files" {
  file_details.chmod("usb/docs", 0o400)
  scan = scan_drive("usb")
  expect scan.hides("docs/b") and scan.hides("docs/old/c")
}

test "a missing folder isn't an empty drive" {
  expect scan_drive("absent") fails io.Error { reason: :missing, .. }
}

test "whichever call fails, no file is taken to be gone" {
  Fs.failing_calls = [each(0..60)]
  scan = scan_drive("usb") catch _ { return }
  for path in ["a", "docs/b", "docs/old/c"] { expect scan.files.has(path) != scan.hides(path) }
}

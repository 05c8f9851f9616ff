import codec
import io
import system { FakeDisk }
import ./samples { Word, drive_from, drive_of, file_of }

with Fs, Disk, FileInfo, FileControl = FakeDisk.new()

fn catalog_of(numbers: [DriveNumber]) -> Catalog {
  catalog = Catalog { folder: "catalog" }
  _lock = catalog.lock()
  for number in numbers { catalog.add(drive_of(number, ["a b", "a c"])) }
  catalog
}

test "a record reads back as it was saved" (first: List<Word>, later: List<List<Word>>) {
  drive = drive_from(1, first, later)
  catalog = catalog_of([1])
  catalog.replace(drive)
  expect catalog.load(1) == drive
}

test "a record from before surveys kept their skipped folders opens, with none skipped" {
  // That version saved this for a drive with a file a, and a folder d that was skipped.
  saved = codec.from_hex(
    "853043766b777eaecb6ae1e00162416183d8c608f5a9fd1e090dc733a464060183f9ac77defcfa582061be55a8e2f6"
      + "b4e172338bddf184d6dbee29c98853e0a0485ecee7f27b9af0b41b5a49426b04a1045901b368d8c663ec01601e"
      + "090dc733a464066040d7ad7d9f"
  ) else panic("it's hex")

  drive = decode(saved) else panic("an old record has to open")
  expect drive.files.keys() == ["a"] and drive.files["a"].file.digest == file_of("aaaa").digest
  expect drive.history.size == 1 and drive.latest().skipped.is_empty()
}

test "a record with unreadable and skipped folders keeps its saved form" {
  // This is of a drive with a file a, a folder d that was skipped, and a locked folder e.
  saved = codec.from_hex(
    "853043766b777eaecb6ae1e00162416183d8c608f5a9fd1ec0f5aeada464060183f9ac77defcfa582061be55a8"
      + "e2f6b4e172338bddf184d6dbee29c98853e0a0485ecee7f27b9af0b41b5751426b04a10559015517b368d8c663"
      + "ec01614164624165506163636573732069732064656e6965641ec0f5aeada4640660408826f125"
  ) else panic("it's hex")

  drive = decode(saved) else panic("a saved record has to open")
  expect drive.latest().unreadable.keys() == ["e"] and drive.latest().skipped.keys() == ["d"]
  expect encode(drive) == saved
}

test "drives are numbered from 1, and other files are ignored" {
  expect catalog_of([]).next_number() == 1
  catalog = catalog_of([10, 2])
  for name in ["notes", "02.drive", "0.drive", "3.drive.bak"] { io.save("catalog/{name}", "") }
  expect catalog.numbers() == [2, 10] and catalog.next_number() == 11
}

test "a new drive can't take a known one's number" {
  expect catalog_of([1]).add(drive_of(1, ["x"])) fails io.Error { reason: :exists, .. }
}

test "a missing drive, and a missing catalog, are reported" {
  expect Catalog { folder: "absent" }.each_drive(_ => {}) fails Problem.no_drives
  expect catalog_of([1]).load(2) fails Problem.no_such_drive(2)
}

test "a record that's altered, cut short or misnamed is refused" {
  catalog = catalog_of([1])
  saved = io.read("catalog/1.drive")
  for at in 0..saved.size {
    var altered = copy saved
    altered[at] ^= 1
    expect decode(altered) is none and decode(saved[..at]) is none
  }

  io.save("catalog/2.drive", saved)
  expect catalog.load(2) fails Problem.damaged("catalog/2.drive")
}

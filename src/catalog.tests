import io
import system { FakeDisk }
import ./samples { Word, drive_from, drive_of }

with Fs, Disk, FileInfo, FileControl = FakeDisk.new()

fn catalog_of(numbers: [DriveNumber]) -> Catalog {
  catalog = Catalog { folder: "catalog" }
  _lock = catalog.lock()
  for number in numbers { catalog.add(drive_of(number, ["a b", "a c"])) }
  catalog
}

test "a record reads back as it was saved" (first: List<Word>, later: List<List<Word>>) {
  drive = drive_from(1, first, later)
  catalog = catalog_of([1])
  catalog.replace(drive)
  expect catalog.load(1) == drive
}

test "drives are numbered from 1, and other files are ignored" {
  expect catalog_of([]).next_number() == 1
  catalog = catalog_of([10, 2])
  for name in ["notes", "02.drive", "0.drive", "3.drive.bak"] { io.save("catalog/{name}", "") }
  expect catalog.numbers() == [2, 10] and catalog.next_number() == 11
}

test "a new drive can't take a known one's number" {
  expect catalog_of([1]).add(drive_of(1, ["x"])) fails io.Error { reason: :exists, .. }
}

test "a missing drive, and a missing catalog, are reported" {
  expect Catalog { folder: "absent" }.each_drive(_ => {}) fails Problem.no_drives
  expect catalog_of([1]).load(2) fails Problem.no_such_drive(2)
}

test "a record that's altered, cut short or misnamed is refused" {
  catalog = catalog_of([1])
  saved = io.read("catalog/1.drive")
  for at in 0..saved.size {
    var altered = copy saved
    altered[at] ^= 1
    expect decode(altered) is none and decode(saved[..at]) is none
  }

  io.save("catalog/2.drive", saved)
  expect catalog.load(2) fails Problem.damaged("catalog/2.drive")
}

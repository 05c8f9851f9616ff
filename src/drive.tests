import ./samples { Word, day, digests_by_path, drive_from, drive_of, file_of, scan_from, scan_of }

test "a survey lists what was removed, edited and added" {
  drive = drive_of(1, ["a b c", "b=2 c d"])
  expect drive.files.keys() == ["b", "c", "d"]
  expect drive.latest().changes.map(change => (change.path, change.was?.file.digest, change.now))
    == [
      ("a", file_of("a").digest, none),
      ("b", file_of("b").digest, file_of("2").digest),
      ("d", none, file_of("d").digest),
    ]
}

test "files beneath an unreadable folder keep their last sighting, however long it lasts" {
  drive = drive_of(1, ["a d/x dd", "a d/x dd", "a !d", "a !d"])
  expect drive.files["d/x"] == Sighting { file: file_of("d/x"), time: day(1), is_confirmed: false }
  expect drive.files["a"] == Sighting { file: file_of("a"), time: day(3), is_confirmed: true }
  expect not drive.files.has("dd")
}

test "files beneath a folder that's skipped keep their last sighting, and nothing is unreadable" {
  drive = drive_of(1, ["a d/x dd/y", "a -d"])
  expect drive.files["d/x"] == Sighting { file: file_of("d/x"), time: day(0), is_confirmed: false }
  expect drive.latest().changes.map(change => change.path) == ["dd/y"]
  expect drive.latest().unreadable.is_empty()
}

test "once the folder can be read again, its files are confirmed or removed" {
  drive = drive_of(1, ["a d/x d/y", "a !d", "a d/x"])
  expect drive.files["d/x"].is_confirmed and drive.files["d/x"].time == day(2)
  expect drive.latest().changes.map(change => (change.path, change.was?.time)) == [("d/y", day(0))]
}

test "a scan may be of a drive if they only differ where it or the latest survey didn't look" {
  drive = drive_of(1, ["a d/x e/y -f", "a e/y {each("-d", "!d")}"])
  expect drive.may_be(scan_of(each("a d/x e/y", "a e/y", "a d/x=2 d/z e/y", "a -e", "!a !e")))
  expect not drive.may_be(scan_of(each("a=2 e/y", "b=a e/y", "a", "a e/y f/z", "a e/y dd=")))
}

test "a scan alters a record just if recording it lists a change" (
  first: List<Word>,
  later: List<List<Word>>,
  present: List<Word>,
) {
  var drive = drive_from(1, first, later)
  scan = scan_from(each(present, (later.last() else first) + present.first_items(1)))
  is_altered = drive.is_altered_by(scan)
  drive.record(scan)
  expect is_altered != drive.latest().changes.is_empty()
}

test "every earlier state can be had back" (first: List<Word>, later: List<List<Word>>) {
  var drive = Drive.new(1, none, scan_from(first))
  var states = [digests_by_path(drive.files)].map(state => copy state)
  for words in later {
    drive.record(scan_from(words))
    states.push(digests_by_path(drive.files))
  }

  for survey, state in states { expect digests_by_path(drive.files_at(survey)) == state }
}

import ./samples { Word, drive_from, drive_of, scan_from, scan_of }

fn likenesses_of(words: Str, history: [Str]) -> List<Likeness> {
  scan = scan_of(words)
  Specimen(scan).likenesses(drive_of(1, history))
}

test "sorts contents into shared, gained, edited, vanished and unreadable" {
  [found] = likenesses_of("a moved=b c=2 new blank= !d", ["a b c gone d/x d/y=a blank="]) else {
    panic("one survey has one likeness")
  }

  expect (found.shared.count(), found.kept, found.gained) == (2, 2, 2)
  expect (found.edited, found.vanished, found.unreadable) == (1, 1, 1)
}

test "contents in a folder that's skipped aren't counted, unless they're also elsewhere" {
  found = likenesses_of("a -d !e", ["a gone d/w d/x=a d/y=gone d/z=e/z e/z"])[0]
  expect (found.kept, found.gained, found.vanished, found.unreadable) == (1, 0, 1, 1)
}

test "counts the files that have gone back to an older version" {
  var scan = scan_of("a b=2 c=2")
  for path in ["a", "b"] { scan.files[path].modified = -1 }
  expect Specimen(scan).likenesses(drive_of(1, ["a b c"]))[0].older == 1
}

test "editing or moving a recent file doesn't bring a drive nearer to its past" {
  expect likenesses_of(each("a b new=2", "a b moved=new"), ["a b", "a b new"]).size == 1
}

fn differences<T: Key + Copy>(a: Set<T>, b: Set<T>) -> Int {
  a.difference(b).size + b.difference(a).size
}

fn plain_distance(files: Map<Text, Sighting>, scan: Scan) -> Int {
  recorded = files.keys().filter(path => not scan.gaps.hides(path))
  was = recorded.map(path => files[path].file).filter(file => file.size > 0)
  now = scan.files.values().filter(file => file.size > 0)
  differences(Set.of(recorded), Set.of(scan.files.keys()))
    + differences(Set.of(was.map(file => file.digest)), Set.of(now.map(file => file.digest)))
}

test "finds the state that measuring each from scratch finds" (
  first: List<Word>,
  later: List<List<Word>>,
  present: List<Word>,
) {
  drive = drive_from(1, first, later)
  scan = scan_from(present)
  distances = List.filled_by(later.size + 1, at => plain_distance(drive.files_at(at), scan))
  found = Specimen(scan).likenesses(drive)

  expect found[0].is_latest and found[0].survey == later.size
  expect found.last()?.survey == distances.find_last_where(distance => distance == distances.min())
  for likeness in found { expect likeness.distance == distances[likeness.survey] }
}

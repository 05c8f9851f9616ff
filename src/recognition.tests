import ./drive { Drive }
import ./samples { Word, drive_from, drive_of, scan_from, scan_of }
import ./scan { Scan }

fn verdict_on(scan: Scan, drives: [Drive]) -> Verdict {
  specimen = Specimen(scan)
  recognize(specimen, drives.flat_map(drive => specimen.likenesses(drive)))
}

// Each history is a drive's scans with " > " between them. The drives are numbered from 1.
fn verdict(words: Str, histories: [Str]) -> Verdict {
  verdict_on(
    scan_of(words),
    List.filled_by(histories.size, at => drive_of(at + 1, histories[at].split_text(" > ").list())),
  )
}

test "a folder with no readable file is empty" {
  expect verdict(each("", "!d"), ["d/a d/b"]) == :empty
}

test "a drive with little or nothing in common is new" {
  expect verdict("a", []) == :new
  expect verdict("a=1 b=2 blank=", ["a b blank="]) == :new
  expect verdict("manual v w x y", ["manual a b c d"]) == :new
}

test "a returning drive is known, with or without changes" {
  returning =
    each("a b c d e", "a b c d e f g", "a b c d", "a=2 b c d f", "x/a=a x/b=b x/c=c x/d=d x/e=e")

  expect verdict(returning, ["p q r", "a b c > a b c d e"]) == :known(2)
}

test "unreadable files don't count against a match, which leaves it to the survey's rule on bytes" {
  expect verdict("a !d", ["a d/w d/x d/y d/z"]) == :known(1)
}

test "skipping a folder doesn't make an unchanged drive uncertain, or its own clone" {
  expect verdict("a -d", [each("a d/x d/y d/z", "a > a d/x", "a d/x > a -d")]) == :known(1)
  expect verdict("a d/x", ["a d/x > a -d"]) == :known(1)
}

test "a folder that's skipped doesn't make two drives alike, or tell them apart" {
  expect verdict("x -d", [each("d/a d/b", "a d/b d/c")]) == :new
  expect verdict("a b -d", ["a b d/x", each("a b d/y", "a b")]) == :uncertain(:tie)
}

test "a drive that lacks the changes that its match has had is a clone" {
  origin = Origin { drive: 1, survey: 1 }
  history = ["a b c > a b c d > a b c=2 d e"]
  expect verdict(each("a b c d", "a b c d own", "a=3 b c d"), history) == :clone(origin)
  expect verdict("a b c d own", ["a b c > a b c d > a b c > a b c=2"]) == :clone(origin)
}

test "a drive and its clone are told apart from then on" {
  histories = ["a b c > a b c x", "a b c y"]
  expect verdict(each("a b c x", "a b c x z", "a b c x=2"), histories) == :known(1)
  expect verdict(each("a b c y", "a b c y z", "a b c y=2"), histories) == :known(2)
  expect verdict("a b c", ["a b c > a b c x", "a b c"]) == :known(2)
}

test "each kind of doubt makes the match uncertain" {
  expect verdict("a= b=", ["a= b="]) == :uncertain(:no_contents)
  expect verdict(each("a b x y", "a", "a b c d t u v w x"), ["a b c d"]) == :uncertain(:partial)
  expect verdict("x !d", ["d/a d/b"]) == :uncertain(:partial)
  expect verdict("a b", ["a b", "a b"]) == :uncertain(:tie)
  expect verdict("a b c=a", ["a b c=a", "a b c=b"]) == :uncertain(:tie)
  expect verdict("a b !d", ["a b d/x", "a b d/y"]) == :uncertain(:tie)
  expect verdict("a b c x y z", ["a b c x", "a b c y z"]) == :uncertain(:mixed)
  expect verdict("a b c x=p y=q z=r", ["a b c x=p y=q z=0", "a b c x=0 y=0 z=r"])
    == :uncertain(:mixed)
  expect verdict("a b c d x", ["a b c d > a b c d x y z"]) == :uncertain(:mixed)
  expect verdict("a b c d=2 f", ["a b c > a b c d e"]) == :uncertain(:mixed)
  expect verdict("a b c d e x y", ["a b c d e f g"]) == :uncertain(:many_vanished)

  var stale = scan_of("a b c=draft")
  stale.files["c"].modified = -1
  expect verdict_on(stale, [drive_of(1, ["a b c"])]) == :uncertain(:older_files)
}

fn numbered(count: Int) -> Text { List.filled_by(count, number => "f{number}").join(" ") }

test "a tenth of a drive may vanish, and no more" {
  expect verdict(numbered(90), [numbered(100)]) == :known(1)
  expect verdict(numbered(89), [numbered(100)]) == :uncertain(:many_vanished)
}

test "an unchanged drive is never taken for a new one, a clone or another drive" (
  others: List<(List<Word>, List<List<Word>>)>,
  first: List<Word>,
  later: List<List<Word>>,
) {
  var drives: List<Drive> = [drive_from(1, first, later)]
  for at, other in others { drives.push(drive_from(at + 2, other.0, other.1)) }

  found = verdict_on(scan_from(later.last() else first), drives)
  expect found is :known(1) | :empty | :uncertain(:tie) | :uncertain(:no_contents)
}

// What a drive has in one of its eight places. It also has three files that never change.
type Slot = absent | original | edited | moved
type Slots = [Slot; 8]
type Place = Int where 0 <= it < 8
type LaterSlots = List<Slots> where 1 <= it.size <= 4

fn words_of(slots: Slots) -> Text {
  var words = "x y z"
  for at, slot in slots {
    match slot {
      :absent => {}
      :original => words.add(" {at}")
      :edited => words.add(" {at}=edited{at}")
      :moved => words.add(" moved/{at}={at}")
    }
  }

  words
}

fn paths_and_contents(words: Str) -> Set<Text> {
  var found = Set<Text>()
  for word in words.words() {
    (path, contents) = word.cut('=')
    found.add("path {path}")
    found.add("contents {contents else path}")
  }

  found
}

test "a clone has nothing that its drive only gained afterward" (
  first: Slots,
  later: LaterSlots,
  place: Place,
  slot: Slot,
) {
  states = ([first] + later).map(slots => words_of(slots))
  var present = copy first
  present[place] = slot

  found = verdict(words_of(present), [states.join(" > ")])
  if found is :clone(origin) {
    beyond =
      paths_and_contents(words_of(present)).difference(paths_and_contents(states[origin.survey]))
    for state in states[origin.survey + 1..] {
      expect not paths_and_contents(state).has_any(beyond)
    }
  }
}

test "an earlier state with a file of its own is always a clone" (first: Slots, later: LaterSlots) {
  states = ([first] + later).map(slots => words_of(slots))
  found = verdict("{states[0]} own", ["{states.join(" > ")} newest"])
  expect found is :clone(origin) and states[origin.survey] == states[0]
}

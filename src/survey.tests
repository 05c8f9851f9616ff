import file_details
import io
import system { FakeDisk }
import ./catalog { Problem }
import ./disks { put_file }
import ./drive { Origin, Sighting }
import ./samples { digests_by_path, file_of, items_of }
import ./scan { Digest }

with Fs, Disk, FileInfo, FileControl = FakeDisk.new()

fn cupboard() -> Catalog { Catalog { folder: "catalog" } }

// Puts the drive that these words describe on the disk, and surveys it.
fn survey_of(words: Str, choice: Choice = :automatic, is_dry_run: Bool = false) -> Verdict {
  Fs.denied = []
  io.remove_tree("usb")
  io.make_folders("usb")
  var skip = Set<TopName>()
  for item in items_of(words) {
    match item {
      :file(path, contents) => put_file("usb/{path}", contents)
      :unreadable(name) => {
        io.make_folders("usb/{name}")
        Fs.denied.push("usb/{name}")
      }
      :skipped(name) => skip.add(name)
    }
  }

  survey(cupboard(), "usb", choice, is_dry_run, skip).verdict
}

fn saved() -> List<Drive> { cupboard().numbers().map(number => cupboard().load(number)) }

test "a drive and its clone get separate histories" {
  expect survey_of("a b c") == :new
  expect survey_of("a b c x") == :known(1)
  before = cupboard().load(1)

  expect survey_of("a b c y") == :clone(Origin { drive: 1, survey: 0 })
  expect survey_of("a b c y z") == :known(2)
  expect cupboard().load(1) == before
  expect cupboard().load(2).files.keys() == ["a", "b", "c", "y", "z"]
  expect saved().map(drive => drive.history.size) == [2, 2]
}

test "a drive that grew and was then mostly cleared isn't recorded as its own clone" {
  _ = survey_of("a b c d")
  _ = survey_of("a b c d e f g h")
  _ = survey_of("a b c d e f g h i j k l m n o p")
  before = saved()

  expect survey_of("a b c d e") == :uncertain(:mixed)
  expect saved() == before
}

test "a known drive keeps its label, origin, history and unconfirmed files" {
  _ = survey_of("a b c")
  _ = survey_of("a b c exhibit notes d/x gone", :clone_of(1))
  cupboard().set_label(2, "red")
  before = cupboard().load(2)

  expect survey_of("a b c exhibit notes !d", each(:automatic, :known(2))) == :known(2)
  after = cupboard().load(2)
  expect after.label == "red" and after.origin == Origin { drive: 1, survey: 0 }
  expect after.history[..1] == before.history
  expect after.files["d/x"] == Sighting { ..before.files["d/x"], is_confirmed: false }
  expect after.latest().changes.map(change => change.was) == [before.files["gone"]]
}

test "an empty folder changes nothing, whatever the operator says" {
  _ = survey_of("a b")
  before = saved()
  choice: Choice = each(:automatic, :new, :known(1), :clone_of(1))
  expect survey_of(each("", "!lost+found"), choice) == :empty
  expect saved() == before
}

test "an uncertain match changes nothing until the operator settles it" {
  _ = survey_of("a b c d")
  before = saved()
  expect survey_of("a b x y") == :uncertain(:partial)
  expect saved() == before

  expect survey_of("a b x y", :known(1)) == :known(1)
  expect survey_of("a b c z", :clone_of(1)) == :clone(Origin { drive: 1, survey: 0 })
  expect survey_of("a b x y", :new) == :new
  expect saved().map(drive => drive.files.keys().join("")) == ["abxy", "abcz", "abxy"]
}

test "a rival is noticed wherever it is in the catalog, even after a gap in the numbers" {
  (first, second) = each((1, 2), (2, 12), (9, 10), (1, 12))
  for number in 1..=12 {
    _ = survey_of(if number == first or number == second { "a b c" } else { "own{number}" }, :new)
  }

  io.remove("catalog/5.drive")
  before = saved()
  expect survey_of("a b c d") == :uncertain(:tie)
  expect saved() == before
}

test "a record's contents count as read at any path, even if their own folder is unreadable" {
  _ = survey_of("a b c d/x=exhibit")
  expect survey_of("a b c !d") == :uncertain(:few_bytes)
  expect survey_of(each("a b c moved=exhibit", "a b c moved=exhibit !d")) == :known(1)
}

test "unconfirmed files are among a record's bytes, and former ones aren't" {
  _ = survey_of("a b c d/x=exhibit")
  expect survey_of("a b c !d", :known(1)) == :known(1)
  expect survey_of(each("a b c !d", "a b c")) == :uncertain(:few_bytes)
  expect survey_of("a b c d/x=exhibit", is_dry_run: true) == :known(1)

  expect survey_of("a b c", :known(1)) == :known(1)
  expect survey_of("a b c") == :known(1)
}

test "copies that were read count once" {
  _ = survey_of("a=1234 b=1234 c img=exhibit")
  expect survey_of("a=1234 b=1234 c extra=1234") == :uncertain(:few_bytes)
}

test "a clone or another doubt keeps its verdict, however few bytes were read" {
  _ = survey_of("a b c d e img=exhibit")
  expect survey_of("a b c d") == :uncertain(:many_vanished)
  expect survey_of("a b c") == :uncertain(:partial)

  expect survey_of("a b c d e img=exhibit x") == :known(1)
  expect survey_of("a b c d e img=other") == :clone(Origin { drive: 1, survey: 0 })
}

// Every drive of this make has these files, so that by their count the drives look alike.
const makers_files = "m1 m2 m3"

// What else a drive may have. The sizes are near the maker's 6 bytes, so exact halves are common.
table Extra     | path: Str | contents: Str {
  note          | "note"    | "n"
  blank         | "blank"   | ""
  exhibit       | "img"     | "smith6"
  other_exhibit | "img"     | "jones-7"
  copied        | "copy"    | "smith6"
  inside        | "d/x"     | "five5"
  inside_copy   | "d/y"     | "jones-7"
  large         | "d/z"     | "twelve-bytes"
}

data Plugged { extras: List<Extra>, is_d_unreadable: Bool }
type Surveys = List<Plugged> where it.size <= 6

fn Plugged.words(self) -> Text {
  extras = @extras.map(extra => "{extra.path}={extra.contents}").join(" ")
  "{makers_files} {extras} {if @is_d_unreadable { "!d" } else { "" }}"
}

// Counts from the drawn drive itself, and not from what the scanner made of it.
fn Plugged.shows_most_of(self, record: Drive) -> Bool {
  var readable = Map.of(makers_files.words().list(), name => (copy name, file_of(name).digest))
  for extra in @extras {
    if @is_d_unreadable and extra.path.starts_with("d/") { continue }
    readable[extra.path] = file_of(extra.contents).digest
  }

  contents = Set.of(record.files.map((_, seen) => (seen.file.digest, seen.file.size))).keys()
  shown = contents.filter(((digest, _)) => readable.values().has(digest))
  2 * shown.sum(((_, size)) => size) > contents.sum(((_, size)) => size)
}

test "no record is changed unasked by a drive that shows half of its bytes or less" (
  surveys: Surveys,
) {
  for plugged in surveys {
    before = saved()
    predicted = survey_of(plugged.words(), is_dry_run: true)
    verdict = survey_of(plugged.words())
    expect verdict == predicted
    for was in before {
      expect cupboard().load(was.number) == was or plugged.shows_most_of(was)
    }

    if verdict is :uncertain(_) {
      expect saved() == before
      _ = survey_of(plugged.words(), :new)
    }
  }
}

fn nonempty_contents(drive: Drive) -> Set<Digest> {
  Set.of(drive.files.values().filter(seen => seen.file.size > 0).map(seen => seen.file.digest))
}

test "each drive that comes back unchanged and readable is recognized" (surveys: Surveys) {
  drives = surveys.map(plugged => Plugged { ..plugged, is_d_unreadable: false }.words())
  for words in drives { _ = survey_of(words, :new) }

  // Drives with the same paths and the same contents are twins, whichever path has which.
  states = saved().map(drive => (Set.of(drive.files.keys()), nonempty_contents(drive)))

  for at, words in drives {
    has_twin = states.count(state => state == states[at]) > 1
    expect survey_of(words) == if has_twin { :uncertain(:tie) } else { :known(at + 1) }
  }
}

test "an unchanged drive is recognized once a folder that it had before can be read again" {
  _ = survey_of("a d/x d/y d/z")
  expect survey_of("a !d", :known(1)) == :known(1)
  expect survey_of("a d/x d/y d/z") == :known(1)
}

// See the limits of recognition in README.md.
test "a folder that has never been read counts as added, so a large one leaves a doubt" {
  _ = survey_of("a b !d")
  expect survey_of("a b d/x d/y", is_dry_run: true) == :known(1)
  expect survey_of("a b d/x d/y d/z") == :uncertain(:partial)
}

test "a drive whose only folder is unreadable can be named, and then loses nothing" {
  _ = survey_of("d/a d/b")
  expect survey_of("!d") == :empty
  expect survey_of("!d", :known(1)) == :known(1)
  expect cupboard().load(1).files.values().map(sighting => sighting.is_confirmed) == [false, false]
}

test "a survey that reads nothing can't be recorded because the record's files were skipped" {
  _ = survey_of("d/a e/b")
  before = saved()
  expect survey_of(each("d/a e/b -d -e", "d/a -d !e"), :known(1)) == :empty
  expect saved() == before
}

test "files in a folder that has gone are removed, even if its name is skipped" {
  _ = survey_of("a b c d/x=x")
  expect survey_of(each("a b c -d", "a b c d -d")) == :known(1)
  expect not cupboard().load(1).files.has("d/x")
}

data Visit { skips_d: Bool, skips_e: Bool }
type Visits = List<Visit> where it.size <= 6

test "an unchanged drive keeps one record and all its files, whatever each survey skips" (
  visits: Visits,
) {
  var seen = Set<Text>()
  for at, visit in visits {
    skips = "{if visit.skips_d { "-d" } else { "" }} {if visit.skips_e { "-e" } else { "" }}"
    verdict = survey_of("a=exhibit b c d/x=x d/y=y e/z=z {skips}")
    expect verdict == if at == 0 { :new } else { :known(1) }

    var read_now: List<Text> = ["a", "b", "c"]
    if not visit.skips_d { read_now.extend(["d/x", "d/y"]) }
    if not visit.skips_e { read_now.push("e/z") }
    seen.extend(read_now)

    files = cupboard().load(1).files
    expect Set.of(files.keys()) == seen
    for path, sighting in files { expect sighting.is_confirmed == read_now.has(path) }
  }
}

// Drive 2 is drive 1 without its exhibit, and its folder d wasn't read.
fn record_original_and_clone(unread: Str) {
  _ = survey_of("a=aaaa b=bbbb c=cccc d/x=x d/y=y exhibit=e")
  _ = survey_of("a=aaaa b=bbbb c=cccc d/x=x d/y=y {unread}", :clone_of(1))
}

test "the operator can settle a doubt about a drive that wasn't fully read" {
  record_original_and_clone(each("-d", "!d"))
  clone = "a=aaaa b=bbbb c=cccc d/x=x d/y=y"
  expect survey_of(clone, is_dry_run: true) == :uncertain(:may_be_known)

  (choice, verdict): (Choice, Verdict) = each(
    (:known(1), :known(1)),
    (:known(2), :known(2)),
    (:new, :new),
    (:clone_of(1), :clone(Origin { drive: 1, survey: 0 })),
  )
  expect survey_of(clone, choice) == verdict
}

test "a drive that wasn't fully read raises no doubt if it differs in what was read" {
  record_original_and_clone(each("-d", "!d"))
  expect survey_of("a=aaaa b=bbbb c=cccc d/x=x d/y=y exhibit=e new") == :known(1)
}

test "a survey that alters no file is recorded, though it may be of another drive" {
  _ = survey_of("a b c d/x=x")
  _ = survey_of("a b c d/x=x -d", :new)
  expect survey_of("a b c d/x=x") == :known(1)
  expect survey_of("a b c d/x=x d/y=y") == :uncertain(:may_be_known)
}

test "only a record's latest survey says what may be missing from it" {
  record_original_and_clone("-d")
  expect survey_of("a=aaaa b=bbbb c=cccc", :known(2)) == :known(2)
  expect survey_of("a=aaaa b=bbbb c=cccc d/x=x d/y=y") == :known(1)
}

test "another doubt keeps its words, though the drive may be one that wasn't fully read" {
  _ = survey_of("a b c d/x=x d/y=y img=large-exhibit")
  _ = survey_of("a b c d/x=x d/y=y -d", :clone_of(1))
  expect survey_of("a b c d/x=x d/y=y") == :uncertain(:few_bytes)
  expect survey_of("a b c d/1 d/2 d/3 d/4") == :uncertain(:partial)
}

// Three drives start as clones, with these files. Any of the optional ones may then come and go.
const cloned_files = "a=exhibit b c f d/1=1 d/2=2 e/3=3"

table Optional | word: Str {
  memo         | "memo=m"
  edited       | "b=x"
  in_d         | "d/4=4"
  in_e         | "e/5=5"
}

table Access | mark: Str? {
  read       | none
  skipped    | "-"
  locked     | "!"
}

type Shelf = Int where 0 <= it < 3
data View { d: Access, e: Access }
type Views = List<View> where 1 <= it.size <= 3

// A drive is taken from its shelf, may be changed, and is surveyed a few times.
data Turn { shelf: Shelf, toggled: Optional?, is_called_new: Bool, views: Views }
type Turns = List<Turn> where 4 <= it.size <= 8

fn View.words(self, optional: Set<Optional>) -> Text {
  marks = [(@d, "d"), (@e, "e")].filter_map(((access, name)) => "{try access.mark}{name}")
  "{cloned_files} {optional.map(file => file.word).join(" ")} {marks.join(" ")}"
}

test "an unchanged drive never gets a second record, or alters the files in another's" (
  turns: Turns,
) {
  var optional = List.filled(3, Set<Optional>())

  // The record that each drive was last saved in, until the drive or that record changes.
  var unchanged = Map<Shelf, DriveNumber>()
  for turn in turns {
    if turn.toggled is some(file) {
      if not optional[turn.shelf].add(file) { _ = optional[turn.shelf].swap_remove(file) }
      _ = unchanged.swap_remove(turn.shelf)
    }

    for view in turn.views {
      words = view.words(optional[turn.shelf])
      own = unchanged.get(turn.shelf)
      before = saved()
      var verdict =
        survey_of(words, if own is none and turn.is_called_new { :new } else { :automatic })
      if own is not none {
        expect saved().size == before.size
        for was in before.filter(was => was.number != own) {
          expect digests_by_path(cupboard().load(was.number).files) == digests_by_path(was.files)
        }
      }

      if verdict is :uncertain(_) {
        verdict = survey_of(words, if own is some(number) { :known(number) } else { :new })
      }

      recorded = if verdict is :known(number) { number } else { before.size + 1 }
      unchanged.retain((_, number) => number != recorded)
      unchanged[turn.shelf] = recorded
    }
  }
}

test "a dry run writes nothing" {
  expect survey_of("a b", is_dry_run: true) == :new
  expect not io.exists("catalog")
}

test "refuses an unknown drive, and a catalog on the drive itself" {
  expect survey_of("a", each(:known(7), :clone_of(7))) fails Problem.no_such_drive(7)

  file_details.make_symlink("usb", "link")
  expect survey(Catalog { folder: "link/catalog" }, "usb", :new, false) fails CatalogOnDrive {}
  expect io.list_names("usb") == ["a"]
}

test "a damaged record stops recognition, since it may be this drive's" {
  _ = survey_of("a b")
  io.save("catalog/1.drive", "junk")
  expect survey_of("a b") fails Problem.damaged("catalog/1.drive")
  expect cupboard().numbers() == [1]
}

test "whichever disk call fails, the record is the old one or has all that the scan saw" {
  // An error may hide d, so the drive is either named or has most of its bytes elsewhere.
  choice: Choice = each(:known(1), :automatic)
  _ = survey_of(if choice is :automatic { "a=aaaa b=bbbb d/c d/e" } else { "a b d/c d/e" })
  before = cupboard().load(1)
  put_file("usb/x", "x")

  Fs.failing_calls = [each(0..120)]
  var is_saved = true
  _ = survey(cupboard(), "usb", choice, false).verdict catch _ {
    is_saved = false
    :empty
  }

  Fs.failing_calls = []
  Disk.restart(each(0..3))

  expect cupboard().numbers() == [1]
  after = cupboard().load(1)
  if after == before and not is_saved { return }

  gaps = after.latest().gaps()
  expect after.history.size == 2 and after.history[0] == before.history[0]
  expect after.files.has("x") != gaps.is_unreadable("x")
  for path, was in before.files {
    expect after.files[path].file == was.file
    expect after.files[path].is_confirmed != gaps.is_unreadable(path)
  }
}

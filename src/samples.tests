// Small drives for the tests, written as words.
import sha256
import ./drive { Drive, DriveNumber, Sighting }
import ./scan { Digest, File, Scan }

pub fn day(number: Int) -> Moment { Moment.epoch() + 24h * number }

pub fn file_of(contents: Str) -> File {
  File { digest: sha256.sha256(contents), size: contents.size, modified: 0 }
}

// What one word says of a drive.
pub type Item = file(path: Text, contents: Text) | unreadable(path: Text) | skipped(name: Text)

// "a=x" is a file named a that holds x, "a" is short for "a=a", "!a" can't be read, and "-a" is a
// name to skip.
pub fn items_of(words: Str) -> List<Item> { words.words().map(word => item_of(word)) }

fn item_of(word: Str) -> Item {
  if word.strip_prefix("!") is some(path) { return :unreadable(path) }
  if word.strip_prefix("-") is some(name) { return :skipped(name) }

  (path, contents) = word.cut('=')
  :file(path, contents else path)
}

pub fn scan_of(words: Str, on_day: Int = 0) -> Scan {
  var scan = Scan { time: day(on_day) }
  for item in items_of(words) {
    match item {
      :file(path, contents) => scan.files[path] = file_of(contents)
      :unreadable(path) => scan.gaps.unreadable[path] = "denied"
      :skipped(name) => scan.gaps.skipped.add(name)
    }
  }

  scan
}

// A drive that was surveyed once a day from day 0.
pub fn drive_of(number: DriveNumber, scans: [Str]) -> Drive {
  var drive = Drive.new(number, none, scan_of(scans[0]))
  for index in 1..scans.size { drive.record(scan_of(scans[index], index)) }
  drive
}

pub fn digests_by_path(files: Map<Text, Sighting>) -> Map<Text, Digest> {
  Map.of_pairs(files.map((path, sighting) => (copy path, sighting.file.digest)))
}

// Generated scans use few names and contents, so that they often overlap.
pub table Word | text: Str {
  a            | "a=1"
  a_edited     | "a=2"
  a_copied     | "b=1"
  blank        | "b="
  c            | "c=3"
  e            | "e=6"
  inside       | "d/x=4"
  inside_copy  | "d/x=3"
  deeper       | "d/e/y=5"
  lookalike    | "dd=7"
  locked       | "!d"
  locked_inner | "!d/e"
  skipped      | "-d"
}

pub fn scan_from(words: [Word], on_day: Int = 0) -> Scan {
  var scan = scan_of(words.map(word => word.text).join(" "), on_day)
  readable = scan.files.keys().filter(path => not scan.gaps.hides(path))
  scan.files.retain((path, _) => readable.has(path))
  scan
}

pub fn drive_from(number: DriveNumber, first: [Word], later: [List<Word>]) -> Drive {
  var drive = Drive.new(number, none, scan_from(first))
  for index, words in later { drive.record(scan_from(words, index + 1)) }
  drive
}

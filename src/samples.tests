// Small drives for the tests, written as words.
import sha256
import ./drive { Drive, DriveNumber }
import ./scan { File, Scan }

pub fn day(number: Int) -> Moment { Moment.epoch() + 24h * number }

pub fn file_of(contents: Str) -> File {
  File { digest: sha256.sha256(contents), size: contents.size, modified: 0 }
}

// "a=x" is a file named a that holds x, "a" is short for "a=a", "!a" can't be read, and "-a" is a
// folder that's left out.
pub fn scan_of(words: Str, on_day: Int = 0) -> Scan {
  var scan = Scan { time: day(on_day) }
  for word in words.words() {
    (path, contents) = word.cut('=')
    if path.strip_prefix("!") is some(unreadable) {
      scan.unreadable[unreadable] = "denied"
    } else if path.strip_prefix("-") is some(folder) {
      scan.left_out.add(folder)
    } else {
      scan.files[path] = file_of(contents else path)
    }
  }

  scan
}

// A drive that was surveyed once a day from day 0.
pub fn drive_of(number: DriveNumber, scans: [Str]) -> Drive {
  var drive = Drive.new(number, none, scan_of(scans[0]))
  for index in 1..scans.size { drive.record(scan_of(scans[index], index)) }
  drive
}

// Generated scans use few names and contents, so that they often overlap.
pub table Word | text: Str {
  a            | "a=1"
  a_edited     | "a=2"
  a_copied     | "b=1"
  blank        | "b="
  c            | "c=3"
  e            | "e=6"
  inside       | "d/x=4"
  inside_copy  | "d/x=3"
  deeper       | "d/e/y=5"
  lookalike    | "dd=7"
  locked       | "!d"
  locked_inner | "!d/e"
  left_out     | "-d"
}

pub fn scan_from(words: [Word], on_day: Int = 0) -> Scan {
  var scan = scan_of(words.map(word => word.text).join(" "), on_day)
  readable = scan.files.keys().filter(path => not scan.hides(path))
  scan.files.retain((path, _) => readable.has(path))
  scan
}

pub fn drive_from(number: DriveNumber, first: [Word], later: [List<Word>]) -> Drive {
  var drive = Drive.new(number, none, scan_from(first))
  for index, words in later { drive.record(scan_from(words, index + 1)) }
  drive
}

// What one reading of a drive found. Paths start at the top of the drive, as in "docs/a.txt".

// The SHA-256 of a file's bytes.
pub type Digest = [u8; 32]

pub data File {
  digest: Digest,
  size: Size,
  modified: Int,  // in seconds since 1970, as the drive reports it
}

// A name that a folder at the top of a drive could have.
pub type TopName = Text
  where it != "" and it != "." and it != ".." and not it.has('/'),
    "it has to be the name of a folder at the top of the drive"

pub data Scan {
  time: Moment,                         // when the reading began
  files: Map<Text, File> = Map(),       // every regular file that was read to its end
  unreadable: Map<Text, Text> = Map(),  // the files and folders that couldn't be read, and why
  special_count: Size = 0,              // the number of links, pipes, sockets and devices
  skipped: Set<TopName> = Set(),        // the folders that it found, and was told not to open
}

// Whether the scan didn't get to look for a file at `path`, so that it may still be there.
pub fn Scan.hides(self, path: Str) -> Bool {
  claim result
    == ((any top, _ in @unreadable { is_at_or_beneath(path, top) })
      or any top in @skipped { is_beneath(path, top) })

  @could_not_read(path) or @skips(path)
}

// Whether `path` is unreadable or is beneath an unreadable folder.
pub fn Scan.could_not_read(self, path: Str) -> Bool {
  claim result == any top, _ in @unreadable { is_at_or_beneath(path, top) }

  if @unreadable.is_empty() { return false }
  for at in 0..path.size {
    if path[at] == '/' and @unreadable.has(path[..at]) { return true }
  }

  @unreadable.has(path)
}

pub fn Scan.skips(self, path: Str) -> Bool {
  claim result == any top in @skipped { is_beneath(path, top) }

  if @skipped.is_empty() { return false }
  path.find('/') is some(at) and @skipped.has(path[..at])
}

pub spec fn is_at_or_beneath(path: Str, top: Str) -> Bool { path == top or is_beneath(path, top) }

pub spec fn is_beneath(path: Str, top: Str) -> Bool {
  path.size > top.size and path.starts_with(top) and path[top.size] == '/'
}

test "an unreadable folder hides what's beneath it, and not names that merely start the same" {
  scan = Scan { time: Moment.epoch(), unreadable: Map.of_pairs([("a/é", "denied")]) }
  expect scan.hides(each("a/é", "a/é/b", "a/é/b/c"))
  expect not scan.hides(each("", "a", "a/éb", "a/éb/c", "b/a/é"))
}

test "a folder that's skipped hides what's beneath it, and not a file that had its name" {
  var scan = Scan { time: Moment.epoch() }
  scan.skipped.add("é")
  expect scan.hides(each("é/b", "é/b/c")) and not scan.could_not_read("é/b")
  expect not scan.hides(each("", "é", "éb/c", "É/b", "a/é/b"))
}

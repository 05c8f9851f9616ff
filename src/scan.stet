// What one reading of a drive found. Paths start at the top of the drive, as in "docs/a.txt".

// The SHA-256 of a file's bytes.
pub type Digest = [u8; 32]

pub data File {
  digest: Digest,
  size: Size,
  modified: Int,  // in seconds since 1970, as the drive reports it
}

pub data Scan {
  time: Moment,                         // when the reading began
  files: Map<Text, File> = Map(),       // every regular file that was read to its end
  unreadable: Map<Text, Text> = Map(),  // the files and folders that couldn't be read, and why
  skipped: Size = 0,                    // the number of links, pipes, sockets and devices
}

// Whether `path` is unreadable or is beneath an unreadable folder, so that it may still be there.
pub fn Scan.hides(self, path: Str) -> Bool {
  claim result == any top, _ in @unreadable { is_at_or_beneath(path, top) }

  if @unreadable.is_empty() { return false }
  for at in 0..path.size {
    if path[at] == '/' and @unreadable.has(path[..at]) { return true }
  }

  @unreadable.has(path)
}

pub spec fn is_at_or_beneath(path: Str, top: Str) -> Bool {
  path == top or (path.size > top.size and path.starts_with(top) and path[top.size] == '/')
}

test "an unreadable folder hides what's beneath it, and not names that merely start the same" {
  scan = Scan { time: Moment.epoch(), unreadable: Map.of_pairs([("a/é", "denied")]) }
  expect scan.hides(each("a/é", "a/é/b", "a/é/b/c"))
  expect not scan.hides(each("", "a", "a/éb", "a/éb/c", "b/a/é"))
}

// The parts of a drive that a survey didn't look at. A path there is "hidden", for either reason.

// A name that a folder at the top of a drive could have.
pub type TopName = Text
  where it != "" and it != "." and it != ".." and not it.has('/'),
    "it has to be the name of a folder at the top of the drive"

pub data Gaps {
  unreadable: Map<Text, Text> = Map(),  // the files and folders that couldn't be read, and why
  skipped: Set<TopName> = Set(),        // the folders that it found, and was told not to open
}

// Whether the survey didn't get to look for a file at `path`, so that it may still be there.
pub fn Gaps.hides(self, path: Str) -> Bool {
  claim result
    == ((any top, _ in @unreadable { is_at_or_beneath(path, top) })
      or any top in @skipped { is_beneath(path, top) })

  @is_unreadable(path) or @is_skipped(path)
}

// Whether `path` is unreadable or is beneath an unreadable folder.
pub fn Gaps.is_unreadable(self, path: Str) -> Bool {
  claim result == any top, _ in @unreadable { is_at_or_beneath(path, top) }

  if @unreadable.is_empty() { return false }
  for at in 0..path.size {
    if path[at] == '/' and @unreadable.has(path[..at]) { return true }
  }

  @unreadable.has(path)
}

// Whether `path` is beneath a skipped folder.
pub fn Gaps.is_skipped(self, path: Str) -> Bool {
  claim result == any top in @skipped { is_beneath(path, top) }

  if @skipped.is_empty() { return false }
  path.find('/') is some(at) and @skipped.has(path[..at])
}

pub spec fn is_at_or_beneath(path: Str, top: Str) -> Bool { path == top or is_beneath(path, top) }

pub spec fn is_beneath(path: Str, top: Str) -> Bool {
  path.size > top.size and path.starts_with(top) and path[top.size] == '/'
}

test "an unreadable folder hides what's beneath it, and not names that merely start the same" {
  gaps = Gaps { unreadable: Map.of_pairs([("a/é", "denied")]) }
  expect gaps.hides(each("a/é", "a/é/b", "a/é/b/c"))
  expect not gaps.hides(each("", "a", "a/éb", "a/éb/c", "b/a/é"))
}

test "a folder that's skipped hides what's beneath it, and not a file that had its name" {
  var gaps = Gaps {}
  gaps.skipped.add("é")
  expect gaps.hides(each("é/b", "é/b/c")) and not gaps.is_unreadable("é/b")
  expect not gaps.hides(each("", "é", "éb/c", "É/b", "a/é/b"))
}

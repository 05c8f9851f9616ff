// One drive's record: the files that it's believed to hold, and the surveys that led there.
import bytes { Bytes }
import ./gaps { Gaps, TopName, is_at_or_beneath, is_beneath }
import ./scan { Digest, File, Scan }

pub type DriveNumber = Int where it >= 1

pub data Sighting {
  file: File,
  time: Moment,  // when the file was last read
  // false if the latest survey couldn't look where it is, or skipped its folder
  is_confirmed: Bool,
}

// A file that a survey found added (`was` is none), removed (`now` is none) or edited.
pub data Change { path: Text, was: Sighting?, now: Digest? }

// Saved records have a survey's gaps as two fields of its own, so they can't be one `Gaps` here.
pub data Survey {
  time: Moment,
  files_read: Size,
  unreadable: Map<Text, Text>,
  changes: List<Change>,          // since the survey before, so the first has none
  skipped: Set<TopName> = Set(),  // old records don't give these
}

pub Survey is Bytes { skipped as "left_out" }

pub fn Survey.gaps(self) -> Gaps { Gaps { unreadable: @unreadable, skipped: @skipped } }

// The survey of another drive that a clone was found to descend from, as an index in its history.
pub data Origin { drive: DriveNumber, survey: Size }

pub type Drive {
  pub readonly number: DriveNumber,
  pub readonly label: Text = "",  // how the staff can find it in the cupboard
  pub readonly origin: Origin?,
  pub readonly files: Map<Text, Sighting>,
  pub readonly history: List<Survey>,  // oldest first
}
  claim @history.size > 0

pub Drive is Bytes { is_saved = true }

pub fn Drive.new(number: DriveNumber, origin: Origin?, scan: Scan) -> Drive {
  claim result.number == number and result.origin == origin and is_first_record(result, scan)

  Drive { number, origin, files: sightings_of(scan), history: [survey_of(scan, [])] }
}

// Whether the record has just this one survey, and exactly the files that it read.
pub spec fn is_first_record(drive: Drive, scan: Scan) -> Bool {
  drive.history.size == 1
    and is_survey_of(drive.history[0], scan)
    and (every path: Text { drive.files.has(path) == scan.files.has(path) })
    and every path, file in scan.files { drive.files.get(path) == sighted(file, scan) }
}

spec fn is_survey_of(survey: Survey, scan: Scan) -> Bool {
  survey.time == scan.time
    and survey.files_read == scan.files.size
    and identical(survey.unreadable, scan.gaps.unreadable)
    and identical(survey.skipped, scan.gaps.skipped)
}

pub fn Drive.latest(self) -> read Survey { @history[@history.size - 1] }

pub fn Drive.unconfirmed_count(self) -> Size {
  @files.count((_, sighting) => not sighting.is_confirmed)
}

// Whether the scan has exactly the record's files, apart from whatever it or the latest survey
// skipped or couldn't read.
pub fn Drive.may_be(self, scan: Scan) -> Bool {
  claim result == agrees_where_both_looked(self, scan)

  last_gaps = @latest().gaps()
  @files.all(
    (path, sighting) => scan.files.get(path)?.digest == sighting.file.digest
      or scan.gaps.hides(path)
      or last_gaps.hides(path)
  )
    and scan.files.all(
      (path, _) => @files.has(path) or scan.gaps.hides(path) or last_gaps.hides(path)
    )
}

pub spec fn agrees_where_both_looked(drive: Drive, scan: Scan) -> Bool {
  every path: Text {
    scan.files.get(path)?.digest == drive.files.get(path)?.file.digest
      or scan.gaps.hides(path)
      or (any top, _ in drive.latest().unreadable { is_at_or_beneath(path, top) })
      or any top in drive.latest().skipped { is_beneath(path, top) }
  }
}

// Whatever its last survey and this one missed, a drive that hasn't changed may be its own record.
pub proof fn an_unchanged_drive_may_be_itself(
  disk: Map<Text, Digest>,
  last: Scan,
  was: Drive,
  record: Drive,
  scan: Scan,
) {
  require is_true_to(last, disk), is_true_to(scan, disk)
  require is_first_record(record, last) or is_brought_up_to_date(was, last, record)

  claim agrees_where_both_looked(record, scan)
}

// Whether the scan found just the files that are on the disk, wherever it looked.
spec fn is_true_to(scan: Scan, disk: Map<Text, Digest>) -> Bool {
  every path: Text {
    scan.gaps.hides(path) or scan.files.get(path)?.digest == disk.get(path)
  }
}

pub fn Drive.is_mostly_read_by(self, scan: Scan) -> Bool {
  claim result == has_read_most(scan, self)

  // A drive that still shows all of its contents is never turned away, if they have any bytes.
  claim if every _, sighting in @files { has_read(scan, sighting.file.digest) } {
    result or distinct_contents(@files.values()).sum(file => file.size) == 0
  }

  var scanned = Set<Digest>()
  for _, file in scan.files { scanned.add(file.digest) }
  prove every digest: Digest { scanned.has(digest) == has_read(scan, digest) }

  spec sightings = @files.values()
  var counted = Set<Digest>(), all_bytes = 0, read_bytes = 0
  for at in 0..@files.size {
    invariant every digest: Digest {
      counted.has(digest) == any sighting in sightings[..at] { sighting.file.digest == digest }
    }

    invariant all_bytes == distinct_contents(sightings[..at]).sum(file => file.size)
    invariant read_bytes == bytes_read(scan, distinct_contents(sightings[..at]))
    invariant read_bytes == all_bytes
      or any _, sighting in @files { not has_read(scan, sighting.file.digest) }

    file = @files.value_at(at).file
    if counted.add(file.digest) {
      all_bytes += file.size
      if scanned.has(file.digest) { read_bytes += file.size }
    }
  }

  2 * read_bytes > all_bytes
}

proof fn a_whole_read_is_enough(drive: Drive, scan: Scan) {
  about has_read_most

  require every _, sighting in drive.files { has_read(scan, sighting.file.digest) }
  require any _, sighting in drive.files {
    every _, other in drive.files {
      other.file.digest != sighting.file.digest or other.file.size > 0
    }
  }

  claim has_read_most(scan, drive)

  contents = distinct_contents(drive.files.values())
  prove every file in contents { has_read(scan, file.digest) }
}

// Whether the scan read more than half of the record's bytes, confirmed or not, at any paths.
pub spec fn has_read_most(scan: Scan, drive: Drive) -> Bool {
  contents = distinct_contents(drive.files.values())
  2 * bytes_read(scan, contents) > contents.sum(file => file.size)
}

spec fn bytes_read(scan: Scan, contents: [File]) -> Int {
  contents.sum(file => if has_read(scan, file.digest) { file.size } else { 0 })
}

spec fn has_read(scan: Scan, digest: Digest) -> Bool {
  any _, file in scan.files { file.digest == digest }
}

spec fn distinct_contents(sightings: [Sighting]) -> [File] {
  claim every file in result {
    any sighting in sightings { sighting.file == file }
  }

  claim every sighting in sightings {
    any file in result { file.digest == sighting.file.digest }
  }

  last = sightings.last() else return []
  earlier = sightings[..sightings.size - 1]
  is_copy = any sighting in earlier { sighting.file.digest == last.file.digest }
  if is_copy { distinct_contents(earlier) } else { distinct_contents(earlier) + [last.file] }
}

pub fn Drive.set_label(edit self, label: Str) {
  claim identical(self, Drive { ..old self, label })

  @label = label
}

// Whether recording the scan would add, edit or remove a file.
pub fn Drive.is_altered_by(self, scan: Scan) -> Bool {
  claim result != alters_nothing(scan, self)

  scan.files.any((path, file) => @files.get(path)?.file.digest != file.digest)
    or @files.any((path, _) => not scan.files.has(path) and not scan.gaps.hides(path))
}

pub spec fn alters_nothing(scan: Scan, drive: Drive) -> Bool {
  every path: Text {
    scan.files.get(path)?.digest == drive.files.get(path)?.file.digest
      or not scan.files.has(path) and scan.gaps.hides(path)
  }
}

pub proof fn only_alterations_are_changes(was: Drive, scan: Scan, now: Drive) {
  require is_brought_up_to_date(was, scan, now)
  claim now.latest().changes.is_empty() == alters_nothing(scan, was)
}

// Brings the record up to date with a scan of this drive.
pub fn Drive.record(edit self, scan: Scan) {
  claim is_brought_up_to_date(old self, scan, self)

  var files = sightings_of(scan)
  for path, was in @files {
    if not scan.files.has(path) and scan.gaps.hides(path) { files[path] = unconfirmed(was) }
  }

  @history.push(survey_of(scan, changes_between(@files, files)))
  @files = files
}

// Whether `now` is the record `was` with this scan added to it.
pub spec fn is_brought_up_to_date(was: Drive, scan: Scan, now: Drive) -> Bool {
  now.number == was.number
    and now.label == was.label
    and now.origin == was.origin
    and confirms_what_was_read(scan, now)
    and keeps_what_was_hidden(was, scan, now)
    and adds_to_history(was, scan, now)
    and are_true_changes(now.latest().changes, was.files, now.files)
}

// What was read is confirmed, and nothing else is.
spec fn confirms_what_was_read(scan: Scan, now: Drive) -> Bool {
  (every path, file in scan.files { now.files.get(path) == sighted(file, scan) })
    and every path, sighting in now.files { sighting.is_confirmed == scan.files.has(path) }
}

// What couldn't be looked for keeps its last sighting, and the rest is gone.
spec fn keeps_what_was_hidden(was: Drive, scan: Scan, now: Drive) -> Bool {
  every path: Text {
    if not scan.files.has(path) {
      now.files.get(path)
        == if scan.gaps.hides(path) { was.files.get(path).map(unconfirmed) } else { none }
    }
  }
}

// The history only grows, and it keeps each file that the record has lost.
spec fn adds_to_history(was: Drive, scan: Scan, now: Drive) -> Bool {
  now.history.size == was.history.size + 1
    and identical(now.history[..was.history.size], was.history[..])
    and is_survey_of(now.latest(), scan)
    and every path, last in was.files {
      now.files.get(path)?.file.digest == last.file.digest
        or any change in now.latest().changes { change.path == path and change.was == last }
    }
}

// No addition is left out, and nothing is listed that didn't happen.
spec fn are_true_changes(
  changes: [Change],
  before: Map<Text, Sighting>,
  after: Map<Text, Sighting>,
) -> Bool {
  (every path, _ in after {
    before.has(path) or any change in changes { change.path == path }
  })
    and every change in changes {
      change.was == before.get(change.path)
        and change.now == after.get(change.path)?.file.digest
        and change.now != change.was?.file.digest
    }
}

fn sighted(file: File, scan: Scan) -> Sighting {
  claim result.file == file and result.time == scan.time and result.is_confirmed

  Sighting { file, time: scan.time, is_confirmed: true }
}

fn unconfirmed(last: Sighting) -> Sighting {
  claim result.file == last.file and result.time == last.time and not result.is_confirmed

  Sighting { ..last, is_confirmed: false }
}

fn sightings_of(scan: Scan) -> Map<Text, Sighting> {
  claim every path: Text {
    result.get(path) == scan.files.get(path).map(file => sighted(file, scan))
  }

  var files = Map<Text, Sighting>()
  for path, file in scan.files { files[path] = sighted(file, scan) }
  files
}

fn survey_of(scan: Scan, take changes: List<Change>) -> Survey {
  Survey {
    time: scan.time,
    files_read: scan.files.size,
    unreadable: scan.gaps.unreadable,
    changes,
    skipped: scan.gaps.skipped,
  }
}

fn changes_between(before: Map<Text, Sighting>, after: Map<Text, Sighting>) -> List<Change> {
  claim every path, was in before {
    after.get(path)?.file.digest == was.file.digest
      or any change in result { change.path == path and change.was == was }
  }

  claim are_true_changes(result, before, after)

  var changes = List<Change>()
  for path, was in before {
    now = after.get(path)?.file.digest
    if now != was.file.digest { changes.push(Change { path, was, now }) }
  }

  for path, now in after {
    if not before.has(path) {
      changes.push(Change { path, was: none, now: now.file.digest })
    }
  }

  changes
}

// Visits the last sighting of each file that a survey found removed or edited, oldest first.
pub fn Drive.each_former(self, visit: fn(Str, Sighting)) {
  for survey in @history {
    for change in survey.changes {
      if change.was is some(was) { visit(change.path, was) }
    }
  }
}

// Returns the files that the record had after an earlier survey, by undoing the later ones.
pub fn Drive.files_at(self, survey: Size) -> Map<Text, Sighting> {
  require survey < @history.size

  var files = copy @files
  for later in reverse @history[survey + 1..] {
    for change in later.changes {
      if change.was is some(was) {
        files[change.path] = was
      } else {
        _ = files.swap_remove(change.path)
      }
    }
  }

  files
}

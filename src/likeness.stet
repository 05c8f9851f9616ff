// Measures how like a scan is to the states that a known drive has been in.
//
// Files are compared by their contents, so a moved file still counts and copies count once. Empty
// files are on every drive, so their contents don't count at all. Nor do a record's files in a
// folder that the scan skipped.
part proofs/likeness

import bitset { BitSet }
import ./counting { keys_are_distinct, same_count, set_count }
import ./drive { Drive, DriveNumber, Sighting, Survey }
import ./resemblance {
  is_unchanged, contents_with, distance_between, empty_digest, fate_of, gained_contents, is_in_view,
  is_older, older_files, recorded_contents, scanned_contents, was_read,
}
import ./scan { Digest, Scan }

// A scan, with a number for each of its paths and each of its distinct contents.
pub type Specimen {
  pub readonly scan: read Scan,
  pub readonly paths: Map<Text, Size>,
  pub readonly contents: Map<Digest, Size>,
}
  claim every path: Text { @paths.has(path) == @scan.files.has(path) }
  claim every digest: Digest {
    @contents.has(digest) == (digest != empty_digest and was_read(digest, @scan))
  }
  claim every at, number in @contents.values() { number == at }

pub fn Specimen.new(scan: Scan) -> Specimen {
  claim identical(result.scan, scan)

  var paths = Map<Text, Size>(), contents = Map<Digest, Size>()
  for path, file in scan.files {
    (next_path, next_contents) = (paths.size, contents.size)
    paths[path] = next_path
    if file.digest != empty_digest { _ = contents.get_or_insert(file.digest, next_contents) }
  }

  Specimen { scan, paths, contents }
}

// A scan compared with a drive as it was after one survey.
pub data Likeness {
  drive: DriveNumber,
  survey: Size,  // an index in the drive's history
  is_latest: Bool,
  distance: Size,  // the paths, plus the contents, that only one side has. Hidden files don't count
  paths: BitSet,  // the specimen's numbers for the paths that both have
  shared: BitSet,  // the specimen's numbers for the contents that both have
  kept: Size,  // the number of those contents
  gained: Size,  // contents that only the scan has
  edited: Size,  // contents that only the record has, where the scan has a file at the same path
  vanished: Size,  // the others that only the record has, and that the scan could have seen
  unreadable: Size,  // contents that the record has in an unreadable place, and nowhere in view
  older: Size,  // files that differ from the record's, and were modified before them

  // Whether the scan has a path or contents that the drive only gained after that survey.
  has_later_additions: Bool,
}

// Whether the likeness compares the specimen with this drive as it was last seen.
pub spec fn is_latest_likeness(likeness: Likeness, specimen: Specimen, drive: Drive) -> Bool {
  likeness.is_latest
    and likeness.drive == drive.number
    and has_true_counts(likeness, drive.files, specimen.scan)
    and has_true_numbers(likeness, drive.files, specimen)
}

// Whether the likeness has every path and all the contents of the specimen.
pub spec fn Specimen.is_all_in(self, likeness: Likeness) -> Bool {
  (every _, number in @paths { likeness.paths.has(number) })
    and every _, number in @contents { likeness.shared.has(number) }
}

// Whether the likeness has no number that isn't the specimen's.
pub spec fn Specimen.has_all_of(self, likeness: Likeness) -> Bool {
  every n: Int {
    (if likeness.paths.has(n) {
      any _, number in @paths { number == n }
    })
      and if likeness.shared.has(n) {
        any _, number in @contents { number == n }
      }
  }
}

proof fn numbers_are_the_specimens(likeness: Likeness, specimen: Specimen, drive: Drive) {
  about is_latest_likeness

  require is_latest_likeness(likeness, specimen, drive)

  claim specimen.has_all_of(likeness)
  claim if is_unchanged(drive.files, specimen.scan) { specimen.is_all_in(likeness) }
}

// Whether the likeness has the true counts for these files and this scan.
pub spec fn has_true_counts(likeness: Likeness, files: Map<Text, Sighting>, scan: Scan) -> Bool {
  likeness.kept == contents_with(:kept, files, scan)
    and likeness.edited == contents_with(:edited, files, scan)
    and likeness.vanished == contents_with(:vanished, files, scan)
    and likeness.unreadable == contents_with(:unreadable, files, scan)
    and likeness.gained == gained_contents(files, scan)
    and likeness.older == older_files(files, scan)
    and likeness.distance == distance_between(files, scan)
}

// Whether the likeness has the numbers of just the paths and the contents that both sides have.
spec fn has_true_numbers(
  likeness: Likeness,
  files: Map<Text, Sighting>,
  specimen: Specimen,
) -> Bool {
  (every number: Int {
    likeness.paths.has(number) == any path, _ in files {
      not specimen.scan.gaps.hides(path) and specimen.paths.get(path) == number
    }
  })
    and every number: Int {
      likeness.shared.has(number) == any digest, own in specimen.contents {
        own == number and is_in_view(digest, files, specimen.scan)
      }
    }
}

// Compares with the drive's latest state, and with its nearest earlier one if that's nearer still.
pub fn Specimen.likenesses(self, drive: Drive) -> List<Likeness> {
  claim result.size > 0 and is_latest_likeness(result[0], self, drive)
  claim every at, found in result { found.drive == drive.number and found.is_latest == (at == 0) }

  latest = drive.history.size - 1
  var found: List<Likeness> = [@compare(drive, latest, drive.files)]
  nearest = @nearest_survey(drive)
  if nearest != latest {
    found.push(@compare(drive, nearest, drive.files_at(nearest)))
  }

  found
}

fn Specimen.compare(self, drive: Drive, survey: Size, files: Map<Text, Sighting>) -> Likeness {
  claim result.drive == drive.number and result.survey == survey
  claim result.is_latest == (survey == drive.history.size - 1)
  claim has_true_counts(result, files, @scan)
  claim has_true_numbers(result, files, self)

  var shared = BitSet.new()
  var edited = Set<Digest>()
  var lost = Set<Digest>()
  var unreadable = Set<Digest>()
  var paths = BitSet.new(), visible_paths = 0, shared_paths = 0, kept = 0, older = 0
  spec entries = files.entry_list()
  for at in 0..files.size {
    invariant visible_paths == files.keys()[..at].count(path => not @scan.gaps.hides(path))
    invariant shared_paths
      == files.keys()[..at].count(path => not @scan.gaps.hides(path) and @scan.files.has(path))

    // `older` counts the files so far that the drive has in an older version than the record.
    invariant older == entries[..at].count(entry => is_older(entry.key, entry.value, @scan))
    invariant kept == @contents.entry_list().count(entry => shared.has(entry.value))
    invariant every number: Int {
      paths.has(number) == any entry in entries[..at] {
        not @scan.gaps.hides(entry.key) and @paths.get(entry.key) == number
      }
    }

    invariant every number: Int {
      if shared.has(number) { 0 <= number < @contents.size }
    }

    // The four sets hold just the contents of the files that have been compared so far.
    invariant @has_sorted(entries[..at], shared, lost, edited, unreadable)

    path = files.key_at(at)
    sighting = files.value_at(at)
    digest = sighting.file.digest
    if @scan.gaps.hides(path) {
      if digest != empty_digest and @scan.gaps.is_unreadable(path) { unreadable.add(digest) }
      continue
    }

    visible_paths += 1
    now = @scan.files.get(path)
    if now is some(file) {
      paths.add(@paths[path])
      shared_paths += 1
      if file.digest != digest and file.modified < sighting.file.modified { older += 1 }
    }

    if @contents.get(digest) is some(number) {
      spec before = shared
      if shared.add(number) { kept += 1 }
      proof count_differs_at(
        @contents.entry_list(),
        number,
        entry => before.has(entry.value),
        entry => shared.has(entry.value),
      )
    } else if digest != empty_digest {
      lost.add(digest)
      if now is not none { edited.add(digest) }
    }
  }

  proof contents_add_up(self, files, shared, lost, edited, unreadable)
  proof paths_add_up(files, @scan)

  gained = @contents.size - kept
  Likeness {
    drive: drive.number,
    survey,
    is_latest: survey == drive.history.size - 1,
    distance: visible_paths + @scan.files.size - 2 * shared_paths + gained + lost.size,
    kept,
    gained,
    edited: edited.size,
    vanished: lost.size - edited.size,
    unreadable: @count_only_unreadable(unreadable, shared, lost),
    paths,
    shared,
    older,
    has_later_additions: @has_later_additions(files, drive.history[survey + 1..]),
  }
}

// Whether the scan has a path or contents that `files` lacks, and that one of these surveys added.
fn Specimen.has_later_additions(self, files: Map<Text, Sighting>, later: [Survey]) -> Bool {
  if later.is_empty() { return false }

  had = Set.of(files.map((_, sighting) => sighting.file.digest))
  later.any(survey => survey.changes.any(change => {
    digest = change.now else return false
    (@paths.has(change.path) and not files.has(change.path))
      or (@contents.has(digest) and not had.has(digest))
  }))
}

// Contents that the record also has in view aren't counted as unreadable.
fn Specimen.count_only_unreadable(
  self,
  unreadable: Set<Digest>,
  shared: BitSet,
  lost: Set<Digest>,
) -> Size {
  claim result
    == unreadable.keys().count(digest => not lost.has(digest) and not @is_among(shared, digest))

  unreadable.count(digest => not lost.has(digest) and not @is_among(shared, digest))
}

fn Specimen.is_among(self, numbers: BitSet, digest: Digest) -> Bool {
  @contents.get(digest) is some(number) and numbers.has(number)
}

// Returns the survey with the least distance, and the later one in a tie. It undoes one change at a
// time, so a long history costs no more than its changes.
pub fn Specimen.nearest_survey(self, drive: Drive) -> Size {
  var nearest = drive.history.size - 1
  if nearest == 0 { return 0 }

  var state = State {}
  for path, sighting in drive.files { state.count(self, path, sighting.file.digest, 1) }

  var least = state.distance
  for survey in reverse 0..drive.history.size - 1 {
    for change in drive.history[survey + 1].changes {
      if change.now is some(digest) { state.count(self, change.path, digest, -1) }
      if change.was is some(was) { state.count(self, change.path, was.file.digest, 1) }
    }

    if state.distance < least { (nearest, least) = (survey, state.distance) }
  }

  nearest
}

// A state of a drive. Its distance is relative to that of a drive with no files.
type State { copies: Map<Digest, Int> = Map(), distance: Int = 0 }

// Adds a file if `step` is 1, and removes it if `step` is -1.
fn State.count(edit self, specimen: Specimen, path: Str, digest: Digest, step: Int) {
  if specimen.scan.gaps.hides(path) { return }
  @distance += if specimen.scan.files.has(path) { -step } else { step }
  if digest == empty_digest { return }

  edit copies = @copies.get_or_insert(digest, 0)
  is_first_or_last = copies == 0 or copies + step == 0
  copies += step
  if is_first_or_last {
    @distance += if specimen.contents.has(digest) { -step } else { step }
  }
}

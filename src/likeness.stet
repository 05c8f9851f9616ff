// Measures how like a scan is to the states that a known drive has been in.
//
// Files are compared by their contents, so a moved file still counts and copies count once. Empty
// files are on every drive, so their contents don't count at all.
import bitset { BitSet }
import sha256
import ./drive { Drive, DriveNumber, Sighting }
import ./scan { Digest, Scan }

const empty_digest: Digest = sha256.sha256("")

// A scan, with a number for each of its paths and each of its distinct contents.
pub type Specimen {
  pub readonly scan: read Scan,
  paths: Map<Text, Size>,
  pub readonly contents: Map<Digest, Size>,
}

pub fn Specimen.new(scan: Scan) -> Specimen {
  var paths = Map<Text, Size>(), contents = Map<Digest, Size>()
  for path, file in scan.files {
    (next_path, next_contents) = (paths.size, contents.size)
    paths[path] = next_path
    if file.digest != empty_digest { _ = contents.get_or_insert(file.digest, next_contents) }
  }

  Specimen { scan, paths, contents }
}

// A scan compared with a drive as it was after one survey.
pub data Likeness {
  drive: DriveNumber,
  survey: Size,  // an index in the drive's history
  is_latest: Bool,
  distance: Size,  // the paths, plus the contents, that only one side has. Hidden files don't count
  paths: BitSet,   // the specimen's numbers for the paths that both have
  shared: BitSet,  // the specimen's numbers for the contents that both have
  gained: Size,    // contents that only the scan has
  edited: Size,    // contents that only the record has, where the scan has a file at the same path
  vanished: Size,  // the others that only the record has, and that the scan could have seen
  hidden: Size,    // contents that the record only has in places that the scan couldn't read
  older: Size,     // files that differ from the record's, and were modified before them
}

// Compares with the drive's latest state, and with its nearest earlier one if that's nearer still.
pub fn Specimen.likenesses(self, drive: Drive) -> List<Likeness> {
  latest = drive.history.size - 1
  var found: List<Likeness> = [@compare(drive, latest, drive.files)]
  nearest = @nearest_survey(drive)
  if nearest != latest {
    found.push(@compare(drive, nearest, drive.files_at(nearest)))
  }

  found
}

fn Specimen.compare(self, drive: Drive, survey: Size, files: Map<Text, Sighting>) -> Likeness {
  var shared = BitSet.new(), edited = Set<Digest>(), lost = Set<Digest>(), hidden = Set<Digest>()
  var paths = BitSet.new(), visible_paths = 0, older = 0
  for path, sighting in files {
    digest = sighting.file.digest
    if @scan.hides(path) {
      if digest != empty_digest { hidden.add(digest) }
      continue
    }

    visible_paths += 1
    now = @scan.files.get(path)
    if now is some(file) {
      paths.add(@paths[path])
      if file.digest != digest and file.modified < sighting.file.modified { older += 1 }
    }

    if @contents.get(digest) is some(number) {
      shared.add(number)
    } else if digest != empty_digest {
      lost.add(digest)
      if now is not none { edited.add(digest) }
    }
  }

  gained = @contents.size - shared.count()
  Likeness {
    drive: drive.number,
    survey,
    is_latest: survey == drive.history.size - 1,
    distance: visible_paths + @scan.files.size - 2 * paths.count() + gained + lost.size,
    gained,
    edited: edited.size,
    vanished: lost.size - edited.size,
    hidden: hidden.count(digest => not lost.has(digest) and not @is_among(shared, digest)),
    paths,
    shared,
    older,
  }
}

fn Specimen.is_among(self, numbers: BitSet, digest: Digest) -> Bool {
  @contents.get(digest) is some(number) and numbers.has(number)
}

// Returns the survey with the least distance, and the later one in a tie. It undoes one change at a
// time, so a long history costs no more than its changes.
pub fn Specimen.nearest_survey(self, drive: Drive) -> Size {
  var nearest = drive.history.size - 1
  if nearest == 0 { return 0 }

  var state = State {}
  for path, sighting in drive.files { state.count(self, path, sighting.file.digest, 1) }

  var least = state.distance
  for survey in reverse 0..drive.history.size - 1 {
    for change in drive.history[survey + 1].changes {
      if change.now is some(digest) { state.count(self, change.path, digest, -1) }
      if change.was is some(was) { state.count(self, change.path, was.file.digest, 1) }
    }

    if state.distance < least { (nearest, least) = (survey, state.distance) }
  }

  nearest
}

// A state of a drive. Its distance is relative to that of a drive with no files.
type State { copies: Map<Digest, Int> = Map(), distance: Int = 0 }

// Adds a file if `step` is 1, and removes it if `step` is -1.
fn State.count(edit self, specimen: Specimen, path: Str, digest: Digest, step: Int) {
  if specimen.scan.hides(path) { return }
  @distance += if specimen.scan.files.has(path) { -step } else { step }
  if digest == empty_digest { return }

  edit copies = @copies.get_or_insert(digest, 0)
  is_first_or_last = copies == 0 or copies + step == 0
  copies += step
  if is_first_or_last {
    @distance += if specimen.contents.has(digest) { -step } else { step }
  }
}

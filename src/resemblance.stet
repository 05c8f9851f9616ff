// What it means for a scan to be like a record's files, as slow and plain definitions for claims.
// They share no code with likeness.stet, which is proved to count the same.
import sha256
import ./counting { distinct }
import ./drive { Sighting }
import ./scan { Digest, Scan }

pub const empty_digest: Digest = sha256.sha256("")

// What has become of some contents that a record has.
pub type Fate = kept | edited | vanished | unreadable | skipped

pub spec fn fate_of(digest: Digest, files: Map<Text, Sighting>, scan: Scan) -> Fate {
  if not is_in_view(digest, files, scan) {
    is_unreadable = any path, sighting in files {
      sighting.file.digest == digest and scan.gaps.is_unreadable(path)
    }

    return if is_unreadable { :unreadable } else { :skipped }
  }

  if was_read(digest, scan) { return :kept }

  is_overwritten = any path, sighting in files {
    sighting.file.digest == digest and not scan.gaps.hides(path) and scan.files.has(path)
  }

  if is_overwritten { :edited } else { :vanished }
}

// Whether the record has these contents in a place where the scan could look.
pub spec fn is_in_view(digest: Digest, files: Map<Text, Sighting>, scan: Scan) -> Bool {
  any path, sighting in files { sighting.file.digest == digest and not scan.gaps.hides(path) }
}

pub spec fn was_read(digest: Digest, scan: Scan) -> Bool {
  any _, file in scan.files { file.digest == digest }
}

pub spec fn contents_with(fate: Fate, files: Map<Text, Sighting>, scan: Scan) -> Int {
  recorded_contents(files).count(digest => fate_of(digest, files, scan) == fate)
}

pub spec fn gained_contents(files: Map<Text, Sighting>, scan: Scan) -> Int {
  scanned_contents(scan).count(digest => not is_in_view(digest, files, scan))
}

// The files that differ from the record's, and were modified before them.
pub spec fn older_files(files: Map<Text, Sighting>, scan: Scan) -> Int {
  files.entry_list().count(entry => is_older(entry.key, entry.value, scan))
}

pub spec fn is_older(path: Str, recorded: Sighting, scan: Scan) -> Bool {
  not scan.gaps.hides(path)
    and scan.files.get(path) is some(file)
    and file.digest != recorded.file.digest
    and file.modified < recorded.file.modified
}

// The paths, plus the contents, that only one side has. Hidden files don't count.
pub spec fn distance_between(files: Map<Text, Sighting>, scan: Scan) -> Int {
  files.keys().count(path => not scan.gaps.hides(path) and not scan.files.has(path))
    + scan.files.keys().count(path => scan.gaps.hides(path) or not files.has(path))
    + gained_contents(files, scan)
    + contents_with(:edited, files, scan)
    + contents_with(:vanished, files, scan)
}

// Whether a quarter of the smaller side is in the other, or may be in its unreadable parts.
pub spec fn are_related(files: Map<Text, Sighting>, scan: Scan) -> Bool {
  overlap = contents_with(:kept, files, scan) + contents_with(:unreadable, files, scan)
  lost = contents_with(:edited, files, scan) + contents_with(:vanished, files, scan)
  overlap > 0 and 4 * overlap >= overlap + min(gained_contents(files, scan), lost)
}

// Whether the scan has most of the record's contents and not much else, has lost at most one or a
// tenth of them, and has no file in an older version.
pub spec fn is_close_match(files: Map<Text, Sighting>, scan: Scan) -> Bool {
  kept = contents_with(:kept, files, scan)
  edited = contents_with(:edited, files, scan)
  vanished = contents_with(:vanished, files, scan)
  kept > edited + vanished
    and kept >= gained_contents(files, scan)
    and (vanished <= 1 or 10 * vanished <= kept + edited + vanished)
    and older_files(files, scan) == 0
}

// Whether the scan read all that it didn't skip, and found just the files that the record has
// there, each with the same contents.
pub spec fn is_unchanged(files: Map<Text, Sighting>, scan: Scan) -> Bool {
  scan.gaps.unreadable.is_empty() and every path: Text {
    scan.files.get(path)?.digest
      == if scan.gaps.is_skipped(path) { none } else { files.get(path)?.file.digest }
  }
}

// Whether some file that isn't skipped isn't empty. A proof doesn't know that sizes go with
// digests, so this says both.
pub spec fn has_bytes(files: Map<Text, Sighting>, scan: Scan) -> Bool {
  any path, sighting in files {
    not scan.gaps.is_skipped(path)
      and sighting.file.digest != empty_digest
      and every _, other in files {
        other.file.digest != sighting.file.digest or other.file.size > 0
      }
  }
}

// Whether the two have the same paths and the same distinct contents, whichever path has which.
// The record's files in a folder that's skipped don't count.
pub spec fn are_twins(files: Map<Text, Sighting>, scan: Scan) -> Bool {
  (every path: Text {
    (files.has(path) and not scan.gaps.is_skipped(path)) == scan.files.has(path)
  })
    and every digest: Digest {
      (recorded_contents(files).has(digest) and is_in_view(digest, files, scan))
        == scanned_contents(scan).has(digest)
    }
}

pub proof fn only_twins_have_no_distance(files: Map<Text, Sighting>, scan: Scan) {
  about are_twins

  require scan.gaps.unreadable.is_empty(), distance_between(files, scan) == 0

  claim are_twins(files, scan)
}

pub proof fn an_unchanged_drive_matches_fully(files: Map<Text, Sighting>, scan: Scan) {
  about is_unchanged

  require is_unchanged(files, scan)

  claim distance_between(files, scan) == 0 and older_files(files, scan) == 0
  claim gained_contents(files, scan) == 0
  claim contents_with(:edited, files, scan) == 0 and contents_with(:vanished, files, scan) == 0
  claim every _, file in scan.files { is_in_view(file.digest, files, scan) }
  claim every path, sighting in files {
    scan.gaps.is_skipped(path) or was_read(sighting.file.digest, scan)
  }

  claim if has_bytes(files, scan) {
    contents_with(:kept, files, scan) > 0
      and are_related(files, scan)
      and any _, file in scan.files { file.digest != empty_digest }
  }

  prove every path, file in scan.files {
    files.get(path)?.file.digest == file.digest and is_in_view(file.digest, files, scan)
  }

  prove every path, sighting in files {
    scan.gaps.is_skipped(path)
      or scan.files.get(path)?.digest == sighting.file.digest
        and was_read(sighting.file.digest, scan)
  }

  prove every digest in recorded_contents(files) {
    fate_of(digest, files, scan) is :kept | :skipped
  }

  prove every digest in scanned_contents(scan) {
    is_in_view(digest, files, scan) and recorded_contents(files).has(digest)
  }

  prove every entry in files.entry_list() { not is_older(entry.key, entry.value, scan) }
  prove files.keys().count(path => not scan.gaps.hides(path) and not scan.files.has(path)) == 0
  prove scan.files.keys().count(path => scan.gaps.hides(path) or not files.has(path)) == 0
  prove if has_bytes(files, scan) {
    any digest in recorded_contents(files) { fate_of(digest, files, scan) == :kept }
  }
}

// Copies count once, and empty files don't count.
pub spec fn recorded_contents(files: Map<Text, Sighting>) -> [Digest] {
  claim result.all_distinct(digest => digest)
  claim every digest: Digest {
    result.has(digest)
      == (digest != empty_digest and any _, sighting in files { sighting.file.digest == digest })
  }

  distinct(
    files.values().map(sighting => sighting.file.digest).filter(digest => digest != empty_digest)
  )
}

pub spec fn scanned_contents(scan: Scan) -> [Digest] {
  claim result.all_distinct(digest => digest)
  claim every digest: Digest {
    result.has(digest) == (digest != empty_digest and was_read(digest, scan))
  }

  distinct(scan.files.values().map(file => file.digest).filter(digest => digest != empty_digest))
}

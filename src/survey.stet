// Surveys the drive that's plugged in: scans it, decides which drive it is, and saves the result.
import io
import ./catalog { Catalog, has_loaded_all }
import ./decision { Choice, Decision, decide, has_come_back, is_best_match }
import ./drive {
  Drive, DriveNumber, agrees_where_both_looked, has_read_most, is_brought_up_to_date,
  is_first_record, only_alterations_are_changes,
}
import ./gaps { TopName }
import ./likeness { Likeness }
import ./recognition { Verdict, recognize }
import ./resemblance { are_related, is_unchanged }
import ./scan { Scan }
import ./scanner { OpenDrive, scan_drive }

pub data Outcome {
  scan: Scan,
  verdict: Verdict,
  evidence: List<Likeness>,  // for an uncertain verdict, the known drives that it's like or may be
  record: Drive?,            // the drive's new record, unless the verdict is empty or uncertain
}

pub data CatalogOnDrive {}

CatalogOnDrive is Shown {
  fn text(self) -> LogLine { "the catalog can't be inside the folder that's surveyed" }
}

pub fn survey(
  catalog: Catalog,
  mount: Path,
  choice: Choice,
  is_dry_run: Bool,
  skip: Set<TopName> = Set(),
) -> Outcome {
  // An empty folder never replaces a record, whatever the operator says.
  claim before Catalog.replace(_, _) {
    last scan_drive returned scan and (scan.files.size > 0 or scan.gaps.unreadable.size > 0)
  }

  // A survey that could read no file only replaces a record whose files are all unreadable.
  claim before Catalog.replace(_, saved) {
    last scan_drive returned scan
      and (scan.files.size > 0
        or any Catalog.load returned was {
          was.number == saved.number
            and every path, _ in was.files { scan.gaps.is_unreadable(path) }
        })
  }

  // Only the record that was recognized, or that the operator named, is ever replaced.
  claim before Catalog.replace(_, saved) {
    choice == :known(saved.number)
      or last recognize returned :known(number) and number == saved.number
  }

  // Unless the operator names the drive, its record is a close match for the scan, and every other
  // related record in the catalog is further away.
  claim before Catalog.replace(_, saved) {
    choice == :known(saved.number)
      or last scan_drive returned scan and has_loaded_all() and is_best_match(saved.number, scan)
  }

  // Skipping a folder never costs a record a file that it had there, or that file's last sighting.
  claim before Catalog.replace(_, saved) {
    last scan_drive returned scan
      and last Catalog.load returned was
      and every path, seen in was.files {
        if scan.gaps.is_skipped(path) and not scan.files.has(path) {
          saved.files.get(path) is some(kept)
            and kept.file == seen.file
            and kept.time == seen.time
            and not kept.is_confirmed
        }
      }
  }

  // The claims below speak of the records that were loaded, and those are all that the catalog has.
  claim if succeeds {
    last scan_drive returned scan and identical(scan, result.scan)
  }

  claim if succeeds and choice is :automatic { result.scan.files.is_empty() or has_loaded_all() }

  // A drive that comes back unchanged and readable is recognized, unless it has a twin or no bytes,
  // or half of its record's bytes were skipped.
  claim if succeeds and choice is :automatic {
    every number: DriveNumber {
      if has_come_back(number, result.scan) { result.verdict == :known(number) }
    }
  }

  // A drive that's related to a known one is never taken for a new one, unless the operator says
  // so.
  claim if succeeds and choice is :automatic and result.verdict is :new {
    every Catalog.load returned drive { not are_related(drive.files, result.scan) }
  }

  // Unless the operator names the drive, the survey has read more than half of its record's bytes.
  claim before Catalog.replace(_, saved) {
    choice == :known(saved.number)
      or last scan_drive returned scan
        and any Catalog.load returned was {
          was.number == saved.number and has_read_most(scan, was)
        }
  }

  // Unless the operator names the drive, one that may be a known drive gets no second record, and
  // adds, edits or removes no file in another's.
  claim before Catalog.add(_, _) {
    choice is not :automatic
      or last scan_drive returned scan
        and has_loaded_all()
        and every Catalog.load returned known { not agrees_where_both_looked(known, scan) }
  }

  claim before Catalog.replace(_, saved) {
    choice == :known(saved.number)
      or saved.latest().changes.is_empty()
      or last scan_drive returned scan
        and every Catalog.load returned known {
          known.number == saved.number or not agrees_where_both_looked(known, scan)
        }
  }

  // A record is only replaced by the one that was loaded, brought up to date with this scan.
  claim before Catalog.replace(_, saved) {
    last scan_drive returned scan
      and last Catalog.load returned was
      and is_brought_up_to_date(was, scan, saved)
  }

  // A new record, even a clone's, has what this scan read and nothing of another drive's.
  claim before Catalog.add(_, saved) {
    last scan_drive returned scan and scan.files.size > 0 and is_first_record(saved, scan)
  }

  // The operator is told what happened: nothing is saved if the verdict is empty or uncertain, and
  // otherwise the record that's reported has been saved, unless this is a dry run.
  claim if succeeds {
    match result.verdict {
      :empty | :uncertain(_) =>
        result.record is none and not Catalog.add called and not Catalog.replace called
      :known(number) => result.record is some(drive)
        and drive.number == number
        and (is_dry_run or last Catalog.replace(_, saved) returned _ and identical(saved, drive))
      :new | :clone(_) => result.record is some(drive)
        and (is_dry_run or last Catalog.add(_, saved) returned _ and identical(saved, drive))
    }
  }

  claim if succeeds {
    (result.record is none) == (result.verdict is :empty | :uncertain(_))
  }

  // Nothing is written until the catalog is known to be outside the drive, and nothing that leads
  // to a save is read until the lock has been taken.
  claim before Catalog.lock(_) {
    last io.is_within(inner, outer) returned false and inner == catalog.folder and outer == mount
  }

  // The drive is open before the catalog is touched, so no wait there can let another take its
  // place.
  claim before io.is_within(_, _) { io.Folder.open_to_read(mount) returned _ }
  claim io.Folder.open_to_read.calls.size <= 1

  claim before scan_drive(opened, names) {
    opened.mount == mount and identical(names, skip) and (is_dry_run or Catalog.lock returned _)
  }

  claim before Catalog.load(_, _) { is_dry_run or Catalog.lock returned _ }

  claim Catalog.replace.calls.size + Catalog.add.calls.size <= if is_dry_run { 0 } else { 1 }
  claim never uses files except [files.read, Catalog.lock, Catalog.add, Catalog.replace]

  plugged_in = OpenDrive(mount)
  if io.is_within(catalog.folder, mount) { fail CatalogOnDrive {} }

  // The lock covers the scan too. Otherwise a slow scan could be saved after a later one of the
  // same drive, and would look like a clone.
  _lock = if is_dry_run { none } else { some(catalog.lock()) }

  // A scan can take hours, so a mistyped number is reported first.
  if choice is :known(number) | :clone_of(number) { _ = catalog.load(number) }

  scan = scan_drive(plugged_in, skip)
  Decision { verdict, evidence, known } = decide(catalog, scan, choice)
  record = record_for(catalog, scan, verdict, known)
  if not is_dry_run and record is some(drive) {
    if verdict is :known(_) { catalog.replace(drive) } else { catalog.add(drive) }
  }

  Outcome { scan, verdict, evidence, record }
}

fn record_for(catalog: Catalog, scan: Scan, verdict: Verdict, take known: Drive?) -> Drive? {
  proved require (verdict is :known(_)) == (known is not none)
  claim if succeeds and verdict is :known(_) {
    old known is some(was)
      and result is some(now)
      and is_brought_up_to_date(was, scan, now)
      and if is_unchanged(was.files, scan) { now.latest().changes.is_empty() }
  }

  match verdict {
    :empty | :uncertain(_) => none
    :new => Drive.new(catalog.next_number(), none, scan)
    :clone(origin) => Drive.new(catalog.next_number(), origin, scan)
    :known(_) => {
      var drive = known else panic("a known drive comes with its record")
      spec was = drive
      drive.record(scan)
      proof only_alterations_are_changes(was, scan, drive)
      drive
    }
  }
}

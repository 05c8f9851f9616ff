// Surveys the drive that's plugged in: scans it, decides which drive it is, and saves the result.
part survey_rules

import io
import ./catalog { Catalog, has_loaded_all }
import ./decision { Choice, Decision, decide, has_come_back, is_best_match }
import ./drive {
  Drive, DriveNumber, agrees_where_both_looked, has_read_most, is_brought_up_to_date,
  is_first_record, only_alterations_are_changes,
}
import ./gaps { TopName }
import ./likeness { Likeness }
import ./recognition { Verdict, recognize }
import ./resemblance { are_related, is_unchanged }
import ./scan { Scan }
import ./scanner { OpenDrive, scan_drive }

pub data Outcome {
  scan: Scan,
  verdict: Verdict,
  evidence: List<Likeness>,  // for an uncertain verdict, the known drives that it's like or may be
  record: Drive?,            // the drive's new record, unless the verdict is empty or uncertain
}

pub data CatalogOnDrive {}

CatalogOnDrive is Shown {
  fn text(self) -> LogLine { "the catalog can't be inside the folder that's surveyed" }
}

pub fn survey(
  catalog: Catalog,
  mount: Path,
  choice: Choice,
  is_dry_run: Bool,
  skip: Set<TopName> = Set(),
) -> Outcome {
  // The order of work. The drive is opened first, so that no wait for the catalog can let another
  // take its place. The catalog is only locked once it's known to be outside the drive, and nothing
  // that leads to a save is read before that.
  claim io.Folder.open_to_read.calls.size <= 1
  claim before io.is_within(_, _) { io.Folder.open_to_read(mount) returned _ }
  claim before Catalog.lock(_) {
    last io.is_within(inner, outer) returned false and inner == catalog.folder and outer == mount
  }

  claim before Catalog.load(_, _) { is_dry_run or Catalog.lock returned _ }
  claim before scan_drive(opened, names) {
    opened.mount == mount and identical(names, skip) and (is_dry_run or Catalog.lock returned _)
  }

  // What it saves: one record at most, and one that's true to the scan.
  claim never uses files except [files.read, Catalog.lock, Catalog.add, Catalog.replace]
  claim Catalog.replace.calls.size + Catalog.add.calls.size <= if is_dry_run { 0 } else { 1 }
  claim before Catalog.add(_, saved) { is_new_from_scan(saved) }
  claim before Catalog.replace(_, saved) {
    is_updated_from_scan(saved) and is_not_from_empty_folder(saved)
  }

  // Which record that is, unless the operator says.
  claim before Catalog.add(_, _) { choice is not :automatic or may_be_no_known_drive() }
  claim before Catalog.replace(_, saved) {
    choice == :known(saved.number) or is_recognized(saved) and takes_no_other_drives_files(saved)
  }

  // What it reports.
  claim if succeeds { tells_what_happened(result, is_dry_run) }
  claim if succeeds and choice is :automatic { overlooks_no_record(result) }

  plugged_in = OpenDrive(mount)
  if io.is_within(catalog.folder, mount) { fail CatalogOnDrive {} }

  // The lock covers the scan too. Otherwise a slow scan could be saved after a later one of the
  // same drive, and would look like a clone.
  _lock = if is_dry_run { none } else { some(catalog.lock()) }

  // A scan can take hours, so a mistyped number is reported first.
  if choice is :known(number) | :clone_of(number) { _ = catalog.load(number) }

  scan = scan_drive(plugged_in, skip)
  Decision { verdict, evidence, known } = decide(catalog, scan, choice)
  record = record_for(catalog, scan, verdict, known)
  if not is_dry_run and record is some(drive) {
    if verdict is :known(_) { catalog.replace(drive) } else { catalog.add(drive) }
  }

  Outcome { scan, verdict, evidence, record }
}

fn record_for(catalog: Catalog, scan: Scan, verdict: Verdict, take known: Drive?) -> Drive? {
  proved require (verdict is :known(_)) == (known is not none)
  claim if succeeds and verdict is :known(_) {
    old known is some(was)
      and result is some(now)
      and is_brought_up_to_date(was, scan, now)
      and if is_unchanged(was.files, scan) { now.latest().changes.is_empty() }
  }

  match verdict {
    :empty | :uncertain(_) => none
    :new => Drive.new(catalog.next_number(), none, scan)
    :clone(origin) => Drive.new(catalog.next_number(), origin, scan)
    :known(_) => {
      var drive = known else panic("a known drive comes with its record")
      spec was = drive
      drive.record(scan)
      proof only_alterations_are_changes(was, scan, drive)
      drive
    }
  }
}

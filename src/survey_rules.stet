// The terms of `survey`'s claims, in the order that it uses them. They speak of the scan that it
// has made, and of the records that it has loaded and saved.
part of survey

// A new record, even a clone's, has what the scan read and nothing of another drive's.
spec fn is_new_from_scan(saved: Drive) -> Bool {
  last scan_drive returned scan and scan.files.size > 0 and is_first_record(saved, scan)
}

// The record is the one that was loaded, brought up to date. So it keeps the last sighting of each
// file in a folder that was skipped or couldn't be read.
spec fn is_updated_from_scan(saved: Drive) -> Bool {
  last scan_drive returned scan
    and last Catalog.load returned was
    and is_brought_up_to_date(was, scan, saved)
}

// An empty folder never replaces a record, whatever the operator says. A survey that could read no
// file only replaces one whose files are all unreadable.
spec fn is_not_from_empty_folder(saved: Drive) -> Bool {
  last scan_drive returned scan
    and (scan.files.size > 0
      or scan.gaps.unreadable.size > 0
        and any Catalog.load returned was {
          was.number == saved.number
            and every path, _ in was.files { scan.gaps.is_unreadable(path) }
        })
}

// A drive that may be a known drive gets no second record.
spec fn may_be_no_known_drive() -> Bool {
  last scan_drive returned scan
    and has_loaded_all()
    and every Catalog.load returned known { not agrees_where_both_looked(known, scan) }
}

// The record is a close match for the scan, every other related record in the catalog is further
// away, and the scan has read more than half of its bytes.
spec fn is_recognized(saved: Drive) -> Bool {
  (last recognize returned :known(number) and number == saved.number)
    and last scan_drive returned scan
    and has_loaded_all()
    and is_best_match(saved.number, scan)
    and any Catalog.load returned was { was.number == saved.number and has_read_most(scan, was) }
}

// A drive that may be a known drive adds, edits or removes no file in another's record.
spec fn takes_no_other_drives_files(saved: Drive) -> Bool {
  saved.latest().changes.is_empty()
    or last scan_drive returned scan
      and every Catalog.load returned known {
        known.number == saved.number or not agrees_where_both_looked(known, scan)
      }
}

// The outcome has the scan that was made. Nothing is saved if its verdict is empty or uncertain,
// and otherwise its record has been saved, unless this is a dry run.
spec fn tells_what_happened(outcome: Outcome, is_dry_run: Bool) -> Bool {
  (last scan_drive returned scan and identical(scan, outcome.scan)) and match outcome.verdict {
    :empty | :uncertain(_) =>
      outcome.record is none and not Catalog.add called and not Catalog.replace called
    :known(number) => outcome.record is some(drive)
      and drive.number == number
      and (is_dry_run or last Catalog.replace(_, saved) returned _ and identical(saved, drive))
    :new | :clone(_) => outcome.record is some(drive)
      and (is_dry_run or last Catalog.add(_, saved) returned _ and identical(saved, drive))
  }
}

// If there's a file to go by, every record in the catalog is loaded. A drive that has come back
// unchanged is recognized, and one that's related to a known drive isn't taken for a new one.
spec fn overlooks_no_record(outcome: Outcome) -> Bool {
  (outcome.scan.files.is_empty() or has_loaded_all())
    and (every number: DriveNumber {
      if has_come_back(number, outcome.scan) { outcome.verdict == :known(number) }
    })
    and if outcome.verdict is :new {
      every Catalog.load returned drive { not are_related(drive.files, outcome.scan) }
    }
}

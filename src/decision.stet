// Decides which drive a scan is of, by what the operator says or else by the catalog's records.
import ./catalog { Catalog, has_loaded_all }
import ./drive {
  Drive, DriveNumber, Origin, agrees_where_both_looked, alters_nothing, has_read_most,
}
import ./likeness { Likeness, Specimen, is_latest_likeness }
import ./recognition { Verdict, is_only_full_match, is_related, recognize }
import ./resemblance {
  are_related, are_twins, distance_between, has_bytes, is_close_match, is_unchanged,
}
import ./scan { Scan }

// Which drive the operator says this is.
pub type Choice = automatic | new | known(DriveNumber) | clone_of(DriveNumber)

pub data Decision {
  verdict: Verdict,
  evidence: List<Likeness> = [],  // if it's uncertain, the drives that it's like or may be
  known: Drive? = none,           // if it's a known drive, the record that was judged
}

// How a scan compares with the catalog's records.
data Comparison {
  related: List<Likeness> = [],
  possible: List<Likeness> = [],  // the drives that it may be, however little they have in common
}

pub fn decide(catalog: Catalog, scan: Scan, choice: Choice) -> Decision {
  if scan.files.is_empty() {
    // With nothing to read, the most that a survey may do is to mark a drive's files unconfirmed.
    if choice is :known(number) {
      drive = catalog.load(number)
      if could_read_none_of(scan, drive) {
        return Decision { verdict: :known(number), known: drive }
      }
    }

    return Decision { verdict: :empty }
  }

  match choice {
    :automatic => identify(catalog, scan)
    :new => Decision { verdict: :new }
    :known(number) => Decision { verdict: :known(number), known: catalog.load(number) }
    :clone_of(number) => {
      survey = Specimen(scan).nearest_survey(catalog.load(number))
      Decision { verdict: :clone(Origin { drive: number, survey }) }
    }
  }
}

fn could_read_none_of(scan: Scan, drive: Drive) -> Bool {
  scan.gaps.unreadable.size > 0 and drive.files.all((path, _) => scan.gaps.is_unreadable(path))
}

// Every doubt is raised here, and the first that applies is the one that's reported.
fn identify(catalog: Catalog, scan: Scan) -> Decision {
  claim if succeeds and result.verdict is :known(number) {
    has_loaded_all() and is_best_match(number, scan)
  }

  claim if succeeds {
    every number: DriveNumber {
      if has_come_back(number, scan) { result.verdict == :known(number) }
    }
  }

  claim if succeeds {
    every Catalog.load returned drive {
      result.verdict is :uncertain(_)
        or result.verdict == :known(drive.number)
        or not agrees_where_both_looked(drive, scan)
        or result.known is some(chosen) and alters_nothing(scan, chosen)
    }
  }

  specimen = Specimen(scan)
  Comparison { related, possible } = compare_with_all(catalog, specimen)

  // An unchanged drive is at no distance, and without a twin no other drive is.
  prove every Catalog.load returned drive {
    if is_unchanged(drive.files, scan) and has_bytes(drive.files, scan) {
      not specimen.contents.is_empty()
        and any own in related { own.is_latest and own.distance == 0 }
    }
  }

  prove every other in related {
    if other.is_latest { specimen.has_all_of(other) }
  }

  prove every number: DriveNumber {
    if has_come_back(number, scan) { scan.gaps.unreadable.is_empty() }
  }

  prove every number: DriveNumber {
    if has_come_back(number, scan) {
      not specimen.contents.is_empty() and is_only_full_match(number, specimen, related)
    }
  }

  // 1. The counts of files may leave a doubt.
  verdict = recognize(specimen, related)
  if verdict is :uncertain(_) { return Decision { verdict, evidence: related } }

  // 2. In those counts, a maker's small files can outvote the only one that matters.
  known = if verdict is :known(number) { some(catalog.load(number)) } else { none }
  if known is some(drive) and not drive.is_mostly_read_by(scan) {
    return Decision { verdict: :uncertain(:few_bytes), evidence: related }
  }

  // 3. What a drive's last survey didn't read counts as added, so another record may seem nearer.
  if may_be_misplaced(scan, known, possible) {
    unrelated = possible.filter(likeness => not is_related(likeness))
    return Decision { verdict: :uncertain(:may_be_known), evidence: related + unrelated }
  }

  Decision { verdict, known }
}

// Whether recording the scan, in the known record or else a new one, could give one of the possible
// drives a second record, or put its files in another's.
fn may_be_misplaced(scan: Scan, known: Drive?, possible: [Likeness]) -> Bool {
  drive = known else return not possible.is_empty()
  possible.any(other => other.drive != drive.number) and drive.is_altered_by(scan)
}

// Whether the catalog lists this drive, its record has just what was scanned, and no other is a
// twin. It has to have some bytes, and less than half of them in skipped folders.
pub spec fn has_come_back(number: DriveNumber, scan: Scan) -> Bool {
  (any Catalog.load returned drive { drive.number == number })
    and every Catalog.load returned drive {
      if drive.number == number {
        is_unchanged(drive.files, scan)
          and has_bytes(drive.files, scan)
          and (scan.gaps.skipped.is_empty() or has_read_most(scan, drive))
      } else {
        not are_twins(drive.files, scan)
      }
    }
}

// Whether this drive's record is a close match, and nearer than every other related one.
pub spec fn is_best_match(number: DriveNumber, scan: Scan) -> Bool {
  any Catalog.load returned chosen {
    chosen.number == number
      and is_close_match(chosen.files, scan)
      and every Catalog.load returned other {
        if other.number != number and are_related(other.files, scan) {
          distance_between(other.files, scan) > distance_between(chosen.files, scan)
        }
      }
  }
}

fn compare_with_all(catalog: Catalog, specimen: Specimen) -> Comparison {
  // No related drive is left out, and each latest likeness is that of a record.
  claim if succeeds {
    has_loaded_all()
      and has_each_related(result.related, specimen)
      and has_only_records(result.related, specimen)
  }

  claim if succeeds { has_each_possible(result.possible, specimen.scan) }

  var related = List<Likeness>(), possible = List<Likeness>()
  numbers = catalog.numbers()
  for at, number in numbers {
    invariant every done in numbers[..at] {
      any Catalog.load returned drive { drive.number == done }
    }

    // The likenesses so far are those of the related records so far, with none missing or made up.
    invariant has_each_related(related, specimen)
    invariant has_only_records(related, specimen)

    // Each record so far that the scan may be of is among the possible ones.
    invariant has_each_possible(possible, specimen.scan)

    known = catalog.load(number)
    likenesses = specimen.likenesses(known)
    if known.may_be(specimen.scan) { possible.push(likenesses[0]) }
    related.append(likenesses.filter(found => is_related(found)))
  }

  Comparison { related, possible }
}

spec fn has_each_related(likenesses: [Likeness], specimen: Specimen) -> Bool {
  every Catalog.load returned drive {
    if are_related(drive.files, specimen.scan) {
      any found in likenesses { is_latest_likeness(found, specimen, drive) }
    }
  }
}

spec fn has_only_records(likenesses: [Likeness], specimen: Specimen) -> Bool {
  every found in likenesses {
    if found.is_latest {
      any Catalog.load returned drive { is_latest_likeness(found, specimen, drive) }
    }
  }
}

spec fn has_each_possible(possible: [Likeness], scan: Scan) -> Bool {
  every Catalog.load returned drive { is_noted(drive, scan, possible) }
}

// Whether this drive is among the possible ones, if the scan may be of it.
spec fn is_noted(drive: Drive, scan: Scan, possible: [Likeness]) -> Bool {
  not agrees_where_both_looked(drive, scan) or any found in possible { found.drive == drive.number }
}

// Collects the wanted files from the drive that's plugged in, and accounts for the others.
import io
import ./catalog { Catalog, Problem }
import ./checksums { checksums_name, read_checksums, with_copies }
import ./copier { Obstacle, remove_draft, try_copy }
import ./delivery { already_collected, folder_for, in_order }
import ./drive { DriveNumber }
import ./lookup { Cupboard, look_up }
import ./plan { best_lead }
import ./wanted { Lead, Wanted }

pub type Outcome =
  | copied(Lead)
  | already_collected(Lead)
  | not_copied(first_tried: Lead, Obstacle)
  | on_other_drives
  | not_found

pub data Entry { wanted: Wanted, outcome: Outcome }

pub data Collection { entries: List<Entry>, cupboard: Cupboard }

pub fn Entry.intact_copy(self) -> Lead? {
  if @outcome is :copied(lead) | :already_collected(lead) { lead } else { none }
}

pub fn Collection.is_complete(self) -> Bool {
  @entries.all(entry => entry.intact_copy() is not none)
}

pub type Overlap = drive_and_delivery | catalog_among_copies

Overlap is Shown {
  fn text(self) -> LogLine {
    match self {
      :drive_and_delivery =>
        "the drive's folder and the delivery can't be the same, or one inside the other"
      :catalog_among_copies =>
        "the catalog can't be inside the folder that this drive's copies go to"
    }
  }
}

pub fn collect(
  catalog: Catalog,
  number: DriveNumber,
  mount: Path,
  lines: [Text],
  into: Path,
) -> Collection {
  lookup = look_up(catalog, lines)
  if not lookup.cupboard.drive_names.has(number) { fail Problem.no_such_drive(number) }

  drive = io.Folder.open_to_read(mount)
  if io.is_within(into, mount) or io.is_within(mount, into) or io.is_same_file(into, mount) {
    fail Overlap.drive_and_delivery
  }

  delivery = io.Folder.open_or_create(into)
  if delivery.stat(folder_for(number))?.kind == :folder
      and io.is_within(catalog.folder, "{into}/{folder_for(number)}") {
    fail Overlap.catalog_among_copies
  }

  _lock = delivery.lock()
  earlier = read_checksums(delivery)
  remove_draft(delivery)

  entries = collect_each(lookup.wanted, number, drive, delivery)
  copies = entries.filter_map(entry => entry.intact_copy())
  if not copies.is_empty() {
    // This includes the already collected, since the run that named them may have been killed.
    for holder in Set.of(copies.map(lead => lead.drive)) { delivery.sync_tree(folder_for(holder)) }
    delivery.save(checksums_name, with_copies(earlier, copies))
  }

  Collection { entries, cupboard: lookup.cupboard }
}

fn collect_each(
  request: [Wanted],
  number: DriveNumber,
  drive: io.Folder,
  delivery: io.Folder,
) -> List<Entry> {
  collected = already_collected(delivery, request)
  var entries = List<Entry>(), tries = Tries()
  for wanted in request {
    candidates = in_order_of_trying(wanted.leads.filter(lead => lead.drive == number))
    outcome: Outcome = if collected.get(wanted.line) is some(lead) {
      :already_collected(lead)
    } else if not candidates.is_empty() {
      copy_one_of(candidates, drive, delivery, edit tries)
    } else if not wanted.leads.is_empty() {
      :on_other_drives
    } else {
      :not_found
    }

    entries.push(Entry { wanted, outcome })
  }

  entries
}

// The match that a plan would pick of these, and then the others with the same contents.
fn in_order_of_trying(leads: [Lead]) -> List<Lead> {
  first = best_lead(leads, Set()) else return []
  digest = first.sighting.file.digest
  [first] + in_order(leads.filter(lead => lead != first and lead.sighting.file.digest == digest))
}

// What came of each file that has been tried, so that lines that take one file share its copy.
type Tries = Map<Lead, Obstacle?>

fn copy_one_of(
  candidates: [Lead],
  drive: io.Folder,
  delivery: io.Folder,
  edit tries: Tries,
) -> Outcome {
  require not candidates.is_empty()

  for lead in candidates {
    if not tries.has(lead) { tries[lead] = try_copy(drive, delivery, lead) }
    if tries[lead] is none { return :copied(lead) }
  }

  :not_copied(candidates[0], tries[candidates[0]] else panic("every try met an obstacle"))
}

// Collects the wanted files from the drive that's plugged in, and accounts for the others.
import io
import ./catalog { Catalog, Problem, has_loaded_all }
import ./checksums { checksums_name, read_checksums, with_copies }
import ./copier { Obstacle, remove_draft, try_copy }
import ./cupboard { Cupboard }
import ./delivery { already_collected, folder_for, in_order, was_read_intact }
import ./drive { DriveNumber }
import ./lookup { Lookup, has_each_line, has_every_lead, look_up }
import ./plan { best_lead }
import ./wanted { Lead, Wanted }

pub type Outcome =
  | copied(Lead)
  | already_collected(Lead)
  | not_copied(first_tried: Lead, Obstacle)
  | on_other_drives
  | not_found

pub data Entry { wanted: Wanted, outcome: Outcome }

pub data Collection { entries: List<Entry>, cupboard: Cupboard }

pub fn Entry.intact_copy(self) -> Lead? {
  if @outcome is :copied(lead) | :already_collected(lead) { lead } else { none }
}

pub fn Collection.is_complete(self) -> Bool {
  @entries.all(entry => entry.intact_copy() is not none)
}

// A collection of just the lines that are already collected, given each one's copy.
pub fn collection_so_far(take lookup: Lookup, collected: Map<Text, Lead>) -> Collection {
  claim every wanted in (old lookup).wanted {
    if collected.get(wanted.line) is some(lead) {
      result.entries.has(Entry { wanted, outcome: :already_collected(lead) })
    }
  }

  var entries = List<Entry>()
  for wanted in take lookup.wanted {
    lead = collected.get(wanted.line) else continue
    entries.push(Entry { wanted, outcome: :already_collected(lead) })
  }

  Collection { entries, cupboard: lookup.cupboard }
}

pub type Overlap = drive_and_delivery | catalog_among_copies

Overlap is Shown {
  fn text(self) -> LogLine {
    match self {
      :drive_and_delivery =>
        "the drive's folder and the delivery can't be the same, or one inside the other"
      :catalog_among_copies =>
        "the catalog can't be inside the folder that this drive's copies go to"
    }
  }
}

pub fn collect(
  catalog: Catalog,
  number: DriveNumber,
  mount: Path,
  lines: [Text],
  into: Path,
) -> Collection {
  // Every wanted line has one entry, with every match in every record, and an outcome that's true.
  claim if succeeds {
    request = result.entries.map(entry => entry.wanted)
    has_loaded_all()
      and has_each_line(request, lines)
      and request.all_distinct(wanted => wanted.line)
      and has_every_lead(request)
  }

  claim if succeeds {
    any io.Folder.open_or_create returned delivery {
      every entry in result.entries { is_true(entry, number, delivery) }
    }
  }

  // Nothing is written until the drive is known and open, and is apart from the delivery.
  claim before io.Folder.open_or_create(path) {
    path == into
      and (any Catalog.load returned drive { drive.number == number })
      and io.Folder.open_to_read(mount) returned _
      and io.is_within(into, mount) returned false
      and io.is_within(mount, into) returned false
  }

  // It only writes in the delivery, while it has the lock. It replaces nothing but SHA256SUMS.
  claim never uses files except [
    files.read,
    io.Folder.open_or_create,
    io.Folder.lock,
    io.Folder.sync_tree,
    io.Folder.save,
    remove_draft,
    try_copy,
  ]
  claim before remove_draft(folder) { is_locked_delivery(folder) }
  claim before try_copy(_, folder, lead) { is_locked_delivery(folder) and lead.drive == number }
  claim before io.Folder.save(folder, path, _, _, _) {
    is_locked_delivery(folder) and path == checksums_name
  }

  lookup = look_up(catalog, lines)
  if not lookup.cupboard.drives.has(number) { fail Problem.no_such_drive(number) }

  drive = io.Folder.open_to_read(mount)
  if io.is_within(into, mount) or io.is_within(mount, into) or io.is_same_file(into, mount) {
    fail Overlap.drive_and_delivery
  }

  delivery = io.Folder.open_or_create(into)
  if delivery.stat(folder_for(number))?.kind == :folder
      and io.is_within(catalog.folder, "{into}/{folder_for(number)}") {
    fail Overlap.catalog_among_copies
  }

  _lock = delivery.lock()
  earlier = read_checksums(delivery)
  remove_draft(delivery)

  entries = collect_each(lookup.wanted, number, drive, delivery)
  copies = entries.filter_map(entry => entry.intact_copy())
  if not copies.is_empty() {
    // This includes the already collected, since the run that named them may have been killed.
    for holder in Set.of(copies.map(lead => lead.drive)) { delivery.sync_tree(folder_for(holder)) }
    delivery.save(checksums_name, with_copies(earlier, copies))
  }

  Collection { entries, cupboard: lookup.cupboard }
}

spec fn is_locked_delivery(folder: io.Folder) -> Bool {
  (any io.Folder.open_or_create returned delivery { delivery.name == folder.name })
    and any io.Folder.lock(locked, _, is_shared) returned _ {
      locked.name == folder.name and not is_shared
    }
}

// Whether the entry's outcome is borne out by its matches, and by what this run has read and
// copied.
spec fn is_true(entry: Entry, number: DriveNumber, delivery: io.Folder) -> Bool {
  leads = entry.wanted.leads
  match entry.outcome {
    :copied(lead) => leads.has(lead) and lead.drive == number and was_tried(lead, none)
    :already_collected(lead) => leads.has(lead) and was_read_intact(delivery, lead)
    :not_copied(lead, obstacle) =>
      leads.has(lead) and lead.drive == number and was_tried(lead, obstacle)
    :on_other_drives => not leads.is_empty() and every lead in leads { lead.drive != number }
    :not_found => leads.is_empty()
  }
}

spec fn was_tried(lead: Lead, obstacle: Obstacle?) -> Bool {
  any try_copy(_, _, tried) returned met { tried == lead and met == obstacle }
}

fn collect_each(
  request: [Wanted],
  number: DriveNumber,
  drive: io.Folder,
  delivery: io.Folder,
) -> List<Entry> {
  proved require request.all_distinct(wanted => wanted.line)
  claim if succeeds { result.map(entry => entry.wanted) == request }
  claim if succeeds {
    every entry in result { is_true(entry, number, delivery) }
  }

  claim before try_copy(_, folder, lead) { folder.name == delivery.name and lead.drive == number }

  collected = already_collected(delivery, request)
  var entries = List<Entry>(), tries = Tries()
  for at, wanted in request {
    invariant entries.map(entry => entry.wanted) == request[..at]
    invariant every entry in entries { is_true(entry, number, delivery) }
    invariant every lead, obstacle in tries { was_tried(lead, obstacle) }

    candidates = in_order_of_trying(wanted.leads.filter(lead => lead.drive == number))
    outcome: Outcome = if collected.get(wanted.line) is some(lead) {
      :already_collected(lead)
    } else if not candidates.is_empty() {
      copy_one_of(candidates, drive, delivery, edit tries)
    } else if not wanted.leads.is_empty() {
      :on_other_drives
    } else {
      :not_found
    }

    entries.push(Entry { wanted, outcome })
  }

  entries
}

// The match that a plan would pick of these, and then the others with the same contents.
fn in_order_of_trying(leads: [Lead]) -> List<Lead> {
  claim result.is_empty() == leads.is_empty()
  claim every lead in result { leads.has(lead) }

  first = best_lead(leads, Set()) else return []
  digest = first.sighting.file.digest
  [first] + in_order(leads.filter(lead => lead != first and lead.sighting.file.digest == digest))
}

// What came of each file that has been tried, so that lines that take one file share its copy.
type Tries = Map<Lead, Obstacle?>

fn copy_one_of(
  candidates: [Lead],
  drive: io.Folder,
  delivery: io.Folder,
  edit tries: Tries,
) -> Outcome {
  require not candidates.is_empty()
  claim before try_copy(_, folder, lead) { folder.name == delivery.name and candidates.has(lead) }

  // Whatever it adds to the tries happened, and its answer is among them.
  claim every lead, obstacle in tries {
    (old tries).get(lead) == some(obstacle) or was_tried(lead, obstacle)
  }

  claim if succeeds {
    match result {
      :copied(lead) => candidates.has(lead) and tries.has(lead) and tries[lead] is none
      :not_copied(lead, obstacle) =>
        lead == candidates[0] and tries.has(lead) and tries[lead] == obstacle
      else => false
    }
  }

  for lead in candidates {
    if not tries.has(lead) { tries[lead] = try_copy(drive, delivery, lead) }
    if tries[lead] is none { return :copied(lead) }
  }

  :not_copied(candidates[0], tries[candidates[0]] else panic("every try met an obstacle"))
}

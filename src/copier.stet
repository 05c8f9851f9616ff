// Copies one file from a drive into a delivery. The copy is written as a draft, which is read back
// and only then given its name.
import file_details
import io
import ./deep_paths { open_file, open_folder, open_or_make_folder }
import ./delivery { digest_at, place_of }
import ./wanted { Lead }

// Why a file couldn't be copied.
pub table Obstacle | reason: Str {
  place_taken      | "something else is in its place"
  missing          | "missing"
  unreadable       | "couldn't be read"
  changed          | "changed since it was seen"
}

// This is at the top of the delivery, where no name from a drive can clash with it. Runs share it,
// so only one that holds the delivery's lock may copy.
const draft = ".drives-unfinished-copy"

// A run that was killed may have left one.
pub fn remove_draft(delivery: io.Folder) { delivery.remove(draft, durable: false) }

// Returns none if the file was copied, and fails if the delivery can't be written.
pub fn try_copy(drive: io.Folder, delivery: io.Folder, lead: Lead) -> Obstacle? {
  copy_file(drive, delivery, lead) catch e {
    remove_draft(delivery)
    match e {
      Obstacle(obstacle) => return obstacle
      io.Error(failure) => fail failure
    }
  }

  none
}

fn copy_file(drive: io.Folder, delivery: io.Folder, lead: Lead) {
  place = place_of(lead)
  (parent, some(name)) = place.cut_last('/') else panic("a copy goes in its drive's folder")
  if is_taken(delivery, parent, name) { fail Obstacle.place_taken }

  write_draft(open_original(drive, lead.path), delivery, lead.sighting.file.size)
  if digest_at(delivery, draft) != lead.sighting.file.digest { fail Obstacle.changed }

  folder = open_or_make_folder(delivery, parent)
  delivery.rename_new(
    draft,
    name,
    durable: false,
    into: folder,
  ) catch io.Error { reason: :exists, .. } {
    fail Obstacle.place_taken
  }
}

// Whether anything has this name, or a file or a link has the name of a folder above it.
fn is_taken(delivery: io.Folder, parent: Str, name: Str) -> Bool {
  open_folder(delivery, parent).exists(name) catch e {
    match e.reason {
      :missing => false
      :not_folder | :link => true
      else => fail e
    }
  }
}

fn open_original(drive: io.Folder, path: Str) -> io.File {
  open_file(drive, path) catch e {
    if e.reason is :missing | :not_folder | :is_folder | :not_file | :link { fail Obstacle.missing }
    fail Obstacle.unreadable
  }
}

fn write_draft(original: io.File, delivery: io.Folder, recorded_size: Size) {
  metadata = file_details.metadata_of(original) catch _ { fail Obstacle.unreadable }

  // Otherwise a file that has grown could fill the disk, and stop the whole run.
  if metadata.size != recorded_size { fail Obstacle.changed }

  output = delivery.create_new(draft, replacing: none)
  var input = original.reader()
  while (input.fill(1) catch _ { fail Obstacle.unreadable }) > 0 {
    output.add(input.buffered())
    input.skip(input.buffered().size)
  }

  file_details.set_metadata(output, modified: metadata.modified)

  // Otherwise a power cut could leave part of a copy under its name, in the way of every later run.
  output.sync()
}

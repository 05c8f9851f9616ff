// Copies one file from a drive into a delivery. The copy is written as a draft, which is read back
// and only then given its name.
import file_details
import io
import ./deep_paths { open_file, open_folder, open_or_make_folder }
import ./delivery { digest_at, place_of }
import ./wanted { Lead }

// Why a file couldn't be copied.
pub table Obstacle | reason: Str {
  place_taken      | "something else is in its place"
  missing          | "missing"
  unreadable       | "couldn't be read"
  changed          | "changed since it was seen"
}

// This is at the top of the delivery, where no name from a drive can clash with it. Runs share it,
// so only one that holds the delivery's lock may copy.
const draft = ".drives-unfinished-copy"

// A run that was killed may have left one.
pub fn remove_draft(delivery: io.Folder) {
  claim never uses files except [io.Folder.remove]
  claim before io.Folder.remove(folder, path, _) { folder.name == delivery.name and path == draft }

  delivery.remove(draft, durable: false)
}

// Returns none if the file was copied, and fails if the delivery can't be written.
pub fn try_copy(drive: io.Folder, delivery: io.Folder, lead: Lead) -> Obstacle? {
  // It only changes its draft, makes folders, and gives the draft a name that's free.
  claim never uses files except [
    files.read,
    remove_draft,
    write_draft,
    open_or_make_folder,
    io.Folder.rename_new,
  ]
  claim before remove_draft(folder) { folder.name == delivery.name }
  claim before write_draft(_, folder, _) { folder.name == delivery.name and not digest_at called }
  claim before open_or_make_folder(folder, _) { folder.name == delivery.name }

  // The draft only gets a name once it's written, and has read back with the record's digest.
  claim before io.Folder.rename_new(folder, from, _, _, _) {
    folder.name == delivery.name
      and from == draft
      and write_draft returned _
      and any digest_at(read_in, path) returned digest {
        read_in.name == delivery.name and path == draft and digest == lead.sighting.file.digest
      }
  }

  // That name is the copy's place.
  claim before io.Folder.rename_new(_, _, name, _, into) {
    any open_or_make_folder(_, parent) returned folder {
      into?.name == folder.name and parent.bytes + "/".bytes + name.bytes == place_of(lead).bytes
    }
  }

  claim if succeeds { (result is none) == (io.Folder.rename_new returned _) }

  copy_file(drive, delivery, lead) catch e {
    remove_draft(delivery)
    match e {
      Obstacle(obstacle) => return obstacle
      io.Error(failure) => fail failure
    }
  }

  none
}

fn copy_file(drive: io.Folder, delivery: io.Folder, lead: Lead) {
  place = place_of(lead)
  (parent, some(name)) = place.cut_last('/') else panic("a copy goes in its drive's folder")
  if is_taken(delivery, parent, name) { fail Obstacle.place_taken }

  write_draft(open_original(drive, lead.path), delivery, lead.sighting.file.size)
  if digest_at(delivery, draft) != lead.sighting.file.digest { fail Obstacle.changed }

  folder = open_or_make_folder(delivery, parent)
  delivery.rename_new(
    draft,
    name,
    durable: false,
    into: folder,
  ) catch io.Error { reason: :exists, .. } {
    fail Obstacle.place_taken
  }
}

// Whether anything has this name, or a file or a link has the name of a folder above it.
fn is_taken(delivery: io.Folder, parent: Str, name: Str) -> Bool {
  open_folder(delivery, parent).exists(name) catch e {
    match e.reason {
      :missing => false
      :not_folder | :link => true
      else => fail e
    }
  }
}

fn open_original(drive: io.Folder, path: Str) -> io.File {
  open_file(drive, path) catch e {
    if e.reason is :missing | :not_folder | :is_folder | :not_file | :link { fail Obstacle.missing }
    fail Obstacle.unreadable
  }
}

fn write_draft(original: io.File, delivery: io.Folder, recorded_size: Size) {
  // It only writes to a draft that it has just created, and syncs that last.
  claim never uses files except [
    files.read,
    io.Folder.create_new,
    io.File.add,
    file_details.set_metadata,
    io.File.sync,
  ]
  claim before io.Folder.create_new(folder, path, _, _, _) {
    folder.name == delivery.name and path == draft
  }

  claim before io.File.add(file, _) {
    file.name == delivery.name_of(draft) and not io.File.sync called
  }

  claim before file_details.set_metadata<io.File>(file, _, _, _, _, _, _) {
    file.name == delivery.name_of(draft)
  }

  claim before io.File.sync(file) { file.name == delivery.name_of(draft) }
  claim if succeeds { io.File.sync returned _ }

  metadata = file_details.metadata_of(original) catch _ { fail Obstacle.unreadable }

  // Otherwise a file that has grown could fill the disk, and stop the whole run.
  if metadata.size != recorded_size { fail Obstacle.changed }

  output = delivery.create_new(draft, replacing: none)
  var input = original.reader()
  while (input.fill(1) catch _ { fail Obstacle.unreadable }) > 0 {
    output.add(input.buffered())
    input.skip(input.buffered().size)
  }

  file_details.set_metadata(output, modified: metadata.modified)

  // Otherwise a power cut could leave part of a copy under its name, in the way of every later run.
  output.sync()
}

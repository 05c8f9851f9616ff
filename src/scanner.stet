// Reads every file of the drive that's plugged in. It follows no link, and changes nothing.
import file_details
import io
import sha256 { Sha256 }
import system { FileTime }
import unix { Metadata }
import ./gaps { TopName }
import ./scan { File, Scan }

// The folder stopped being the drive that the survey began with.
pub data Unplugged {}

Unplugged is Shown {
  fn text(self) -> LogLine {
    "the drive was unplugged during the survey, so nothing was recorded"
  }
}

// The drive that was at `mount` when it was opened. It's kept open, or else the next drive could
// be given the same device and inode numbers.
pub type OpenDrive { pub readonly mount: Path, top: io.Folder, identity: Metadata }

pub fn OpenDrive.new(mount: Path) -> OpenDrive {
  top = io.Folder.open_to_read(mount)
  OpenDrive { mount, identity: file_details.metadata_of(top), top }
}

fn OpenDrive.fail_if_unplugged(self) {
  now = file_details.metadata(@mount, follow: true) else fail Unplugged {}
  if not now.is_same_file(@identity) { fail Unplugged {} }
}

// Names that agree on all of this are taken to have the same contents.
data LinkKey { device: Int, inode: Int, size: Int, modified: FileTime }

// The files with several links that this scan has read.
type LinkedFiles = Map<LinkKey, File>

// Fails if the top folder can't be listed. Anything below it that can't be read is noted instead.
// A folder at the top whose name is in `skip` isn't opened.
pub fn scan_drive(drive: OpenDrive, skip: Set<TopName> = Set()) -> Scan {
  claim never uses files except [files.read]
  claim if succeeds {
    every name in result.gaps.skipped { skip.has(name) }
  }

  drive.fail_if_unplugged()

  var scan = Scan { time: Clock.now() }, linked = LinkedFiles()
  scan_below(drive.top, "", skip, edit scan, edit linked)

  // A drive that was pulled out midway may have listed its remaining folders as empty.
  drive.fail_if_unplugged()
  scan
}

// Linux takes no path of 4,096 bytes or more, and the library gets around that slowly, by opening
// each folder on the way. So a folder that's this far down becomes the base for those below it.
pub const max_bytes_below_base = 2048

// `prefix` is the path of `base` from the top of the drive, with a slash after it, or is empty.
//
// This doesn't use the library's walks, which leave out a listed name that turns out to be missing.
// A damaged drive can say that of a folder that's still there.
fn scan_below(
  base: io.Folder,
  prefix: Str,
  skip: Set<TopName>,
  edit scan: Scan,
  edit linked: LinkedFiles,
) {
  // Only a name in `skip` is skipped.
  claim every name in scan.gaps.skipped { (old scan.gaps.skipped).has(name) or skip.has(name) }

  var pending = base.list_names().reversed()
  while pending.pop() is some(path) {
    whole = "{prefix}{path}"
    {
      metadata = file_details.metadata_in(base, path) else fail base.error(path, :missing)
      match metadata.kind {
        :file => scan.files[whole] = read_file(base.open(path), edit linked)
        :folder if skip.has(whole) => scan.gaps.skipped.add(whole)
        :folder if path.size > max_bytes_below_base =>
          scan_below(base.subfolder(path), "{whole}/", skip, edit scan, edit linked)
        :folder => for name in base.list_names(path).reversed() { pending.push("{path}/{name}") }
        else => scan.special_count += 1
      }
    } catch e {
      if skip.has(whole) and is_listed_as_folder(base, path) {
        scan.gaps.skipped.add(whole)
      } else {
        scan.gaps.unreadable[whole] = "{e.reason}"
      }
    }
  }
}

// A folder may be so locked or damaged that even looking it up fails. Most file systems still say
// what it is when they list its parent.
fn is_listed_as_folder(parent: io.Folder, name: Str) -> Bool {
  FileInfo.read_folder(parent.handle) is :ok(entries)
    and entries.any(entry => entry.kind is :folder and entry.text() == name)
}

// Each name is opened, even if it needn't be read, so one that's denied is unreadable as a copy
// would be.
fn read_file(file: io.File, edit linked: LinkedFiles) -> File {
  // A read that failed, or during which the file changed, is never kept for another name.
  claim if fails { identical(linked, old linked) }

  (key, found) = file.fail_if_changed(() => {
    metadata = file_details.metadata_of(file)
    key = link_key(metadata)
    if key is some(known) and linked.get(known) is some(earlier) { return (key, earlier) }

    var hash = Sha256.new()
    file.read_with(chunk => hash.add(chunk))
    (key, File { digest: hash.digest(), size: hash.size(), modified: metadata.modified.seconds })
  })

  if key is some(shared_key) { linked[shared_key] = found }
  found
}

fn link_key(metadata: Metadata) -> LinkKey? {
  if metadata.links <= 1 { return none }

  Metadata { device, inode, size, modified, .. } = metadata
  LinkKey { device, inode, size, modified }
}

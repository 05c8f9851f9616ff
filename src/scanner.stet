// Reads every file of the drive that's plugged in. It follows no link, and changes nothing.
import file_details
import io
import sha256 { Sha256 }
import ./scan { File, Scan }

// The folder stopped being the drive that the scan began with.
pub data Unplugged {}

Unplugged is Shown {
  fn text(self) -> LogLine {
    "the drive was unplugged during the survey, so nothing was recorded"
  }
}

// Fails if the top folder can't be listed. Anything below it that can't be read is noted instead.
pub fn scan_drive(mount: Path) -> Scan {
  claim never uses files except [files.read]

  var scan = Scan { time: Clock.now() }
  top = io.Folder.open_to_read(mount)
  identity = file_details.metadata_of(top)
  scan_below(top, "", edit scan)

  // A drive that was pulled out midway may have listed its remaining folders as empty.
  now = file_details.metadata(mount, follow: true) else fail Unplugged {}
  if not now.is_same_file(identity) { fail Unplugged {} }
  scan
}

// Linux takes no path of 4,096 bytes or more, and the library gets around that slowly, by opening
// each folder on the way. So a folder that's this far down becomes the base for those below it.
const max_bytes_below_base = 2048

// `prefix` is the path of `base` from the top of the drive, with a slash after it, or is empty.
//
// This doesn't use the library's walks, which leave out a listed name that turns out to be missing.
// A damaged drive can say that of a folder that's still there.
fn scan_below(base: io.Folder, prefix: Str, edit scan: Scan) {
  var pending = base.list_names().reversed()
  while pending.pop() is some(path) {
    whole = "{prefix}{path}"
    {
      metadata = file_details.metadata_in(base, path) else fail base.error(path, :missing)
      match metadata.kind {
        :file => scan.files[whole] = read_file(base.open(path))
        :folder if path.size > max_bytes_below_base =>
          scan_below(base.subfolder(path), "{whole}/", edit scan)
        :folder => for name in base.list_names(path).reversed() { pending.push("{path}/{name}") }
        else => scan.skipped += 1
      }
    } catch e {
      scan.unreadable[whole] = "{e.reason}"
    }
  }
}

fn read_file(file: io.File) -> File {
  file.fail_if_changed(() => {
    modified = file_details.metadata_of(file).modified.seconds
    var hash = Sha256.new()
    file.read_with(chunk => hash.add(chunk))
    File { digest: hash.digest(), size: hash.size(), modified }
  })
}

// Reads every file of the drive that's plugged in. It follows no link, and changes nothing.
import file_details
import io
import sha256 { Sha256 }
import ./scan { File, Scan }

// The folder stopped being the drive that the scan began with.
pub data Unplugged {}

Unplugged is Shown {
  fn text(self) -> LogLine {
    "the drive was unplugged during the survey, so nothing was recorded"
  }
}

// Fails if the top folder can't be listed. Anything below it that can't be read is noted instead.
pub fn scan_drive(mount: Path) -> Scan {
  claim never uses files except [files.read]

  var scan = Scan { time: Clock.now() }
  top = io.Folder.open_to_read(mount)
  identity = file_details.metadata_of(top)

  // This doesn't use the library's walks, which leave out a listed name that turns out to be
  // missing. A damaged drive can say that of a folder that's still there.
  var pending = top.list_names().reversed()
  while pending.pop() is some(path) {
    visit(top, path, edit scan, edit pending) catch e { scan.unreadable[path] = "{e.reason}" }
  }

  // A drive that was pulled out midway may have listed its remaining folders as empty.
  now = file_details.metadata(mount, follow: true) else fail Unplugged {}
  if not now.is_same_file(identity) { fail Unplugged {} }
  scan
}

fn visit(top: io.Folder, path: Str, edit scan: Scan, edit pending: List<Text>) {
  metadata = file_details.metadata_in(top, path) else fail top.error(path, :missing)
  match metadata.kind {
    :file => scan.files[path] = read_file(top.open(path))
    :folder => for name in top.list_names(path).reversed() { pending.push("{path}/{name}") }
    else => scan.skipped += 1
  }
}

fn read_file(file: io.File) -> File {
  file.fail_if_changed(() => {
    modified = file_details.metadata_of(file).modified.seconds
    var hash = Sha256.new()
    file.read_with(chunk => hash.add(chunk))
    File { digest: hash.digest(), size: hash.size(), modified }
  })
}

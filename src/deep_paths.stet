// Reaches a path below a folder quickly, however deep it is. No link is followed.
import io
import ./scanner { max_bytes_below_base }

pub fn open_file(base: io.Folder, path: Str) -> io.File {
  (first, rest) = split_if_long(path) else return base.open(path)
  open_file(base.subfolder(first), rest)
}

pub fn open_folder(base: io.Folder, path: Str) -> io.Folder {
  (first, rest) = split_if_long(path) else return base.subfolder(path)
  open_folder(base.subfolder(first), rest)
}

pub fn open_or_make_folder(base: io.Folder, path: Str) -> io.Folder {
  claim never uses files except [files.read, io.Folder.make_folders]

  open_folder(base, path) catch io.Error { reason: :missing, .. } {
    (first, rest) = path.cut('/')
    var folder = make_subfolder(base, first)
    if rest is some(names) {
      for name in names.split('/') { folder = make_subfolder(folder, name) }
    }

    folder
  }
}

fn make_subfolder(parent: io.Folder, name: Str) -> io.Folder {
  parent.make_folders(name, durable: false)
  parent.subfolder(name)
}

fn split_if_long(path: Str) -> (Str, Str)? {
  if path.size <= max_bytes_below_base { return none }

  at = try path.first_bytes(max_bytes_below_base).find_last('/')
  (path[..at], path[at + 1..])
}

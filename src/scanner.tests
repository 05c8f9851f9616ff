import codec
import file_details
import io
import sha256
import system { FakeDisk, FileTime }
import ./disks { bytes_read, put_file }
import ./gaps { Gaps }

fn disk_with_drive() -> FakeDisk {
  var disk = FakeDisk.new()
  for path in ["a", "docs/b", "docs/old/c"] { disk.files["usb/{path}"] = copy "abc".bytes }
  disk
}

with Fs, Disk, FileInfo, FileControl = disk_with_drive()

fn scan_at(mount: Path, skip: Set<TopName> = Set()) -> Scan { scan_drive(OpenDrive(mount), skip) }

test "reads each file's size and SHA-256" {
  scan = scan_at("usb")
  expect scan.files.keys() == ["a", "docs/b", "docs/old/c"]
  expect scan.gaps.unreadable.is_empty()
  expect scan.files["docs/b"].size == 3
  expect codec.hex(scan.files["docs/b"].digest)
    == "ba7816bf8f01cfea414140de5dae2223b00361a396177a9cb410ff61f20015ad"
}

test "a large file is read to its end" {
  var contents = List.filled(1_100_001, u8(0))
  contents[contents.size - 1] = 1
  Fs.files["usb/a"] = contents

  file = scan_at("usb").files["a"]
  expect file.size == contents.size and file.digest == sha256.sha256(contents)
}

test "keeps the time that a file was modified, even before 1970" {
  seconds = each(-86_400, 1_500_000_000)
  modified = FileTime { seconds, subsecond_nanos: 0 }
  file_details.set_times("usb/a", modified, FileTime { seconds: 7, subsecond_nanos: 0 })
  expect scan_at("usb").files["a"].modified == seconds
}

test "a file that has changed by the end of its reading is unreadable" {
  // The first look at the open file gives its size before another program added to it.
  before = io.stat("usb/a") else panic("the drive has this file")
  put_file("usb/a", "abcdef")
  file = io.open("usb/a")
  Disk.stat_file.answer_next(:ok(before))

  var linked = LinkedFiles()
  expect read_file(file, edit linked) fails io.Error { reason: :changed, .. }
}

test "links are counted, and not followed" {
  file_details.make_symlink("docs", "usb/link")
  scan = scan_at("usb")
  expect scan.files.size == 3 and scan.special_count == 1
}

test "notes what can't be read, and carries on" {
  file_details.chmod("usb/a", 0)
  file_details.chmod("usb/docs/old", 0)
  scan = scan_at("usb")
  expect scan.files.keys() == ["docs/b"]
  expect scan.gaps.unreadable.keys() == ["a", "docs/old"]
}

test "a folder that can be listed but not entered hides its files" {
  file_details.chmod("usb/docs", 0o400)
  scan = scan_at("usb")
  expect scan.gaps.hides("docs/b") and scan.gaps.hides("docs/old/c")
}

test "a missing folder isn't an empty drive" {
  expect scan_at("absent") fails io.Error { reason: :missing, .. }
}

test "a drive that has been swapped since it was opened isn't read" {
  drive = OpenDrive("usb")
  io.rename("usb", "elsewhere")
  put_file("usb/other", "other")
  expect scan_drive(drive) fails Unplugged {}
  expect bytes_read() == 0
}

test "whichever call fails, no file is taken to be gone" {
  Fs.failing_calls = [each(0..60)]
  scan = scan_at("usb") catch _ { return }
  for path in ["a", "docs/b", "docs/old/c"] { expect scan.files.has(path) != scan.gaps.hides(path) }
}

// The names of a chain of folders, each inside the last. Most such paths are too long for Linux.
type NameSize = Int where 100 <= it <= 255
type Levels = List<NameSize> where 30 <= it.size <= 60

test "however deep a file is, it's found at its whole path for a few calls" (
  levels: Levels,
  is_last_denied: Bool,
) {
  var folder = "tree", expected = Set.of(scan_at("usb").files.keys())
  for name_size in levels {
    for name in ["a", "z"] {
      put_file("usb/{folder}/{name}", "abc")
      expected.add("{folder}/{name}")
    }

    folder.add("/{"n".repeat(name_size)}")
  }

  put_file("usb/{folder}/last", "abc")
  if is_last_denied { Fs.denied.push("usb/{folder}") } else { expected.add("{folder}/last") }

  calls_before = Disk.open.calls.size
  scan = scan_at("usb")
  expect Set.of(scan.files.keys()) == expected
  expect scan.gaps.unreadable.keys() == if is_last_denied { [folder] } else { [] }
  expect Disk.open.calls.size - calls_before <= 3 * expected.size
}

table Top | text: Str {
  lower   | "temp"
  upper   | "Temp"
  longer  | "temp-old"
  starred | "t*"
}

// A folder that's `locked` can't be listed, and a name that's `denied` can't even be looked up.
type Occupant = nothing | file | denied_file | link | empty | folder | locked | denied | deeper
data Slot { occupant: Occupant, is_skipped: Bool }

fn put_on_drive(path: Str, occupant: Occupant) {
  here = io.Folder.open_to_edit(".")
  match occupant {
    :nothing => {}
    :file | :denied_file => put_file(path, "file")
    :link => file_details.make_symlink_below(here, path, "other")
    :empty => here.make_folders(path)
    :folder | :locked | :denied => for name in ["x", "temp/y"] { put_file("{path}/{name}", name) }
    :deeper => {
      (drive, name) = path.cut('/')
      put_file("{drive}/other/{name else ""}/z", "z")
    }
  }

  if occupant is :locked { file_details.set_metadata(here, path, mode: 0) }
  if occupant is :denied | :denied_file { Fs.denied.push(path) }
}

// Returns a scan, and how many times it opened something and how many bytes it read.
fn measured_scan(mount: Path, skip: Set<TopName>) -> (Scan, Int, Int) {
  (opens_before, bytes_before) = (Disk.open.calls.size, bytes_read())
  scan = scan_at(mount, skip)
  (scan, Disk.open.calls.size - opens_before, bytes_read() - bytes_before)
}

test "a scan finds, opens and reads just what it would if the skipped folders weren't there" (
  slots: [Slot; 4],
) {
  for drive in ["with", "without"] { put_file("{drive}/other/a", "a") }

  var skip = Set<TopName>(), skipped = Set<TopName>()
  for at, slot in slots {
    name = Top.all[at].text
    put_on_drive("with/{name}", slot.occupant)
    if slot.is_skipped { skip.add(name) }
    if slot.is_skipped and slot.occupant is :empty | :folder | :locked | :denied {
      skipped.add(name)
    } else {
      put_on_drive("without/{name}", slot.occupant)
    }
  }

  (scan, opens, bytes) = measured_scan("with", skip)
  (plain, plain_opens, plain_bytes) = measured_scan("without", Set())
  expect scan == Scan { ..plain, time: scan.time, gaps: Gaps { ..plain.gaps, skipped } }
  expect opens == plain_opens and bytes == plain_bytes
}

test "whichever call fails, a skipped folder isn't read, and its files aren't taken to be gone" {
  Fs.failing_calls = [each(0..30)]
  scan = scan_at("usb", Set.of(["docs"])) catch _ { return }
  expect bytes_read() <= "abc".size and scan.files.keys().all(path => path == "a")
  expect scan.gaps.hides("docs/b") and scan.gaps.hides("docs/old/c")
}

test "a file with 50 names is read once" {
  for number in 1..50 { file_details.make_hard_link("usb/a", "usb/a{number}") }
  expect scan_at("usb").files.size == 52
  expect bytes_read() == 3 * "abc".size
}

// Two of these differ only in their contents, and all have the same time.
table Original | contents: Str {
  first        | "one"
  second       | "two"
  longer       | "three"
}

table Place | folder: Str | depth: Size {
  top       | ""          | 0
  snapshot  | "monday/"   | 0
  deep      | "deep/"     | 12  // Far enough down to be scanned from another base.
}

data Name { original: Original, place: Place, is_denied: Bool }
type Names = List<Name> where it.size <= 12

test "linked files are recorded as copies would be, and each is read once" (names: Names) {
  for top in ["linked", "copied"] { io.make_folders("./{top}") }
  for original in Original.all { put_file(original.name, original.contents) }

  here = io.Folder.open_to_edit(".")
  for at, name in names {
    folder = name.place.folder + "{"n".repeat(200)}/".repeat(name.place.depth)
    here.make_folders("linked/{folder}".trim_suffix("/"))
    file_details.make_hard_link_in(here, name.original.name, "linked/{folder}{at}")
    put_file("copied/{folder}{at}", name.original.contents)
    if name.is_denied {
      Fs.denied.extend(["linked/{folder}{at}", "copied/{folder}{at}"])
    }
  }

  linked = scan_at("linked")
  readable = Original.all.filter(
    original => names.any(name => name.original == original and not name.is_denied)
  )
  expect bytes_read() == readable.sum(original => original.contents.size)
  expect linked.files.size == names.count(name => not name.is_denied)
  expect linked == Scan { ..scan_at("copied"), time: linked.time }
}

test "whichever call fails, it costs at most one name of a linked file" {
  for name in ["a2", "a3"] { file_details.make_hard_link("usb/a", "usb/{name}") }
  Fs.failing_calls = [each(0..60)]
  scan = scan_at("usb") catch _ { return }
  expect scan.gaps.unreadable.size <= 1
  for path in ["a", "a2", "a3"] { expect scan.files.has(path) != scan.gaps.hides(path) }
  for _, file in scan.files {
    expect file.digest == sha256.sha256("abc") and file.size == 3
  }
}

test "after a read that fails, the next name is read afresh" {
  for name in ["a2", "a3"] { file_details.make_hard_link("usb/a", "usb/{name}") }
  Disk.read_at_yielding.answer_next(:failed(:other))

  scan = scan_at("usb")
  expect scan.gaps.unreadable.keys() == ["a"]
  expect scan.files.keys() == ["a2", "a3", "docs/b", "docs/old/c"]
  expect bytes_read() == 3 * "abc".size
}

// A file system that gives other metadata for some open files, chosen by their real inodes.
type Reporting { by_inode: Map<Int, Metadata> }

Reporting is FileInfo {
  fn stat_of(self, file: system.OpenFile) -> FileInfo.stat_of {
    answer = FileInfo.stat_of(file)
    if answer is :ok(real) and @by_inode.get(real.inode) is some(other) {
      :ok(other)
    } else {
      answer
    }
  }

  forward stat,
    id_of,
    open_parent,
    read_folder,
    read_names,
    read_link_in,
    disk_space,
    get_attribute,
    read_attributes,
    check_access,
    has_writer_in,
    real_path_of,
    take_cause,
    forget_causes,
    are_new_files_private
}

type Difference = none_at_all | device | inode | size | seconds | nanoseconds | one_link

test "a reading is reused only for the same linked file, with the same size and time" {
  // The file system reports docs/b as another name for a, but for one difference.
  put_file("usb/docs/b", "xyz")
  var first = file_details.metadata_of(io.open("usb/a"))
  first.links = 2
  var second = copy first
  difference = each(Difference.all)
  match difference {
    :none_at_all => {}
    :device => second.device += 1
    :inode => second.inode += 1000
    :size => second.size += 1
    :seconds => second.modified.seconds += 1
    :nanoseconds => second.modified.subsecond_nanos += 1
    :one_link => {
      first.links = 1
      second.links = 1
    }
  }

  inode_of_b = file_details.metadata_of(io.open("usb/docs/b")).inode
  by_inode = Map.of_pairs([(first.inode, first), (inode_of_b, second)])
  scan = with FileInfo = Reporting { by_inode } { scan_at("usb") }
  expect scan.files["docs/b"].digest
    == sha256.sha256(if difference is :none_at_all { "abc" } else { "xyz" })
}

test "a later survey reads a linked file again, even if its size and time are the same" {
  file_details.make_hard_link("usb/a", "usb/a2")
  before = file_details.metadata_of(io.open("usb/a"))
  _ = scan_at("usb")

  io.open_to_write("usb/a").write_at(0, "xyz")
  file_details.set_times("usb/a", before.modified, before.accessed)
  expect scan_at("usb").files[each("a", "a2")].digest == sha256.sha256("xyz")
}

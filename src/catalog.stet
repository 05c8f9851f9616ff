// The catalog is a folder with one file for each drive, such as 3.drive. Every change replaces one
// whole file, so readers need no lock, and a change to one drive can't touch another's record.
import bytes
import crc
import io
import ./drive { Drive, DriveNumber }

pub data Catalog { folder: Path }

pub type Problem = no_drives | no_such_drive(Int) | damaged(Text)

Problem is Shown {
  fn text(self) -> LogLine {
    match self {
      :no_drives => "the catalog has no drives yet: survey one, or check --catalog"
      :no_such_drive(number) => "the catalog has no drive {number}"
      :damaged(path) => "{path} is damaged, or was written by a newer version"
    }
  }
}

// Makes the folder if it's missing, and keeps other writers out until the result is dropped.
pub fn Catalog.lock(self) -> io.Lock {
  // A survey's claim about what it writes lets this function off, so it needs its own.
  claim never uses files except [io.make_folders, io.lock]

  io.make_folders(@folder)
  io.lock("{@folder}/")
}

// In rising order.
pub fn Catalog.numbers(self) -> List<DriveNumber> {
  // No record in the folder is passed over.
  claim if succeeds {
    every io.list_names(_) returned names {
      every number: DriveNumber { result.has(number) == names.has("{number}.drive") }
    }
  }

  // Only a missing folder counts as having no records.
  claim if succeeds {
    (last io.list_names(folder) returned _ and folder == @folder)
      or io.list_names failed io.Error { reason: :missing, .. }
  }

  names = io.list_names(@folder) catch io.Error { reason: :missing, .. } { return [] }
  names.filter_map(name => number_in(name)).sorted()
}

pub fn Catalog.next_number(self) -> DriveNumber { Int(@numbers().last() else return 1) + 1 }

// Fails if there are none, since an answer from an empty catalog would pass off a mistyped folder
// as a cupboard that doesn't have the files.
pub fn Catalog.numbers_to_search(self) -> List<DriveNumber> {
  numbers = @numbers()
  if numbers.is_empty() { fail Problem.no_drives }
  numbers
}

// Only one drive is in memory at a time.
pub fn Catalog.each_drive(self, visit: fn(Drive)) {
  for number in @numbers_to_search() { visit(@load(number)) }
}

// Whether the catalog has been listed, and each of its records has been loaded.
pub spec fn has_loaded_all() -> Bool {
  any Catalog.numbers returned numbers {
    every number in numbers {
      any Catalog.load returned drive { drive.number == number }
    }
  }
}

pub fn Catalog.load(self, number: DriveNumber) -> Drive {
  claim if succeeds { result.number == number }
  claim if succeeds {
    last io.read(path, _) returned saved
      and path == @path_of(number)
      and decode(saved) is some(drive)
      and identical(drive, result)
  }

  path = @path_of(number)
  saved = io.read(path) catch io.Error { reason: :missing, .. } {
    fail Problem.no_such_drive(number)
  }

  drive = decode(saved) else fail Problem.damaged("{path}")
  if drive.number != number { fail Problem.damaged("{path}") }
  drive
}

// Fails if that number already has a record.
pub fn Catalog.add(self, drive: Drive) {
  claim never uses files except [io.save_new]
  claim before io.save_new(path, saved, _) {
    path == @path_of(drive.number) and saved == encode(drive)
  }

  claim if succeeds { io.save_new returned _ }

  io.save_new(@path_of(drive.number), encode(drive))
}

pub fn Catalog.replace(self, drive: Drive) {
  // It only writes this drive's own file, and in one piece.
  claim never uses files except [io.save]
  claim before io.save(path, saved, is_durable) {
    path == @path_of(drive.number) and saved == encode(drive) and is_durable
  }

  claim if succeeds { io.save returned _ }

  io.save(@path_of(drive.number), encode(drive))
}

pub fn Catalog.set_label(self, number: DriveNumber, label: Str) {
  // It saves this drive's record with the new label, and changes nothing else.
  claim never uses files except [Catalog.lock, Catalog.load, Catalog.replace]
  claim if succeeds { Catalog.replace returned _ }
  claim before Catalog.replace(_, saved) {
    last Catalog.load returned was
      and identical(saved.files, was.files)
      and identical(saved.history, was.history)
      and saved.origin == was.origin
      and saved.number == number
      and saved.label == label
  }

  claim before Catalog.load(_, _) { Catalog.lock returned _ }

  _lock = @lock()
  var drive = @load(number)
  drive.set_label(label)
  @replace(drive)
}

fn Catalog.path_of(self, number: DriveNumber) -> Path { "{@folder}/{number}.drive" }

fn number_in(name: Str) -> DriveNumber? {
  claim every number: DriveNumber { (result == number) == (name == "{number}.drive") }

  number = try (try name.strip_suffix(".drive")).to_int()
  if name == "{number}.drive" { DriveNumber.of(number) } else { none }
}

// A record ends with a checksum, so that damage isn't read as a different list of files.
fn encode(drive: Drive) -> List<u8> {
  var saved = bytes.encode(drive)
  saved.put_be32(crc.crc32c(0, saved))
  saved
}

fn decode(saved: [u8]) -> Drive? {
  checksum = try saved.be32(saved.size - 4)
  body = saved[..saved.size - 4]
  if crc.crc32c(0, body) == checksum { bytes.try_decode<Drive>(body) } else { none }
}

pub proof fn a_record_reads_back(drive: Drive) { claim decode(encode(drive)) == drive }

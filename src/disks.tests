// Helpers for the tests that run on a fake disk.
import system { FakeDisk }

with Fs, Disk, FileInfo, FileControl = FakeDisk.new()

pub fn put_file(path: Str, contents: Str) { Fs.files[path] = copy contents.bytes }

// The bytes that have been read from files so far.
pub fn bytes_read() -> Int {
  Disk.read_at_yielding.calls.sum(call => if call.result is :ok(count) { count } else { 0 })
}

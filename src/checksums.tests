import ./drive { DriveNumber, Sighting }
import ./samples { day, file_of }

const digest_of_a = "ca978112ca1bbdcafac231b39a23dc4da786eff8147c4e72b9807785afee48bb"
const stale = "0".repeat(64)

fn copy_at(drive: DriveNumber, path: [u8], contents: Str = "a") -> Lead {
  sighting = Sighting { file: file_of(contents), time: day(0), is_confirmed: true }
  Lead { drive, path: system.decode_file_name(path), sighting }
}

test "has one line for each copy, in order of path" {
  copies = [copy_at(2, "a/b"), copy_at(2, "a.b"), copy_at(10, "z"), copy_at(2, "a/b")]
  expect with_copies([], copies)
    == """
      {digest_of_a}  drive-10/z
      {digest_of_a}  drive-2/a.b
      {digest_of_a}  drive-2/a/b

      """.bytes
}

test "writes a name as sha256sum does" {
  expect with_copies([], [copy_at(1, "a\\b\nc\r")])
    == "\\{digest_of_a}  drive-1/a\\\\b\\nc\\r\n".bytes
  expect with_copies([], [copy_at(1, [0xe9, ' '])])
    == concat(["{digest_of_a}  drive-1/", [0xe9], " \n"])
}

test "replaces a copy's earlier lines, and keeps the others as they were written" {
  earlier = """
    {stale} *zebra\r
    {stale}  drive-1/b
    # Checked by hand
    SHA256 (drive-1/c (2)) = {stale}
    {stale} *./drive-1/b\r
    SHA256 (drive-1/b) = {stale}
    {stale}  drive-1/a
    """
  expect with_copies(earlier, [copy_at(1, "b")])
    == """
      # Checked by hand
      {stale}  drive-1/a
      {digest_of_a}  drive-1/b
      SHA256 (drive-1/c (2)) = {stale}
      {stale} *zebra\r

      """.bytes
}

table Piece       | bytes: List<u8> {
  backslash       | ['\\']
  newline         | ['\n']
  carriage_return | ['\r']
  letter_n        | ['n']
  space           | [' ']
  star            | ['*']
  latin1          | [0xe9]
}

test "whatever the names, two runs write what one would" (
  first: List<List<Piece>>,
  second: List<List<Piece>>,
) {
  copies = (first + second).map(name => copy_at(1, name.flat_map(piece => copy piece.bytes)))
  whole = with_copies([], copies)
  expect with_copies(with_copies([], copies[..first.size]), copies[first.size..]) == whole
  expect whole.split('\n').count() == Set.of(copies).size + 1
}

test "no line for another path is lost, whatever is in the file" (earlier: List<u8>) {
  lines = with_copies(earlier, [copy_at(1, "a")]).split('\n').map(line => copy line)
  for line in earlier.split('\n') { expect lines.has(line) }
}

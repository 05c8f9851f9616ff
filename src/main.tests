// Runs the real main on a simulated machine, where each drive is a folder. This file has the
// helpers for that, and the tests that span commands. Those of each command are in commands/.
import codec
import sha256
import server/scenarios {
  CommandResult, main_host, move_clock, read_file_bytes, remove_file, run_command, write_file,
}

// The catalog is in data/drives, and the drives red and blue haven't been surveyed yet.
pub fn with_cupboard(scene: fn()) {
  scenarios.run(main, autostart: false, settings: ["XDG_DATA_HOME=data"], () => {
    write_drive("red", "a b docs/c docs/d")
    write_drive("blue", "p q r s")
    scene()
  })
}

// Each file holds its own name, less its drive's folder.
pub fn write_drive(folder: Str, paths: Str) {
  for path in paths.words() { write_file("{folder}/{path}", path) }
}

// Seven different files, each named x.txt.
pub fn write_seven_files(folder: Str) {
  for number in 1..=7 { write_file("{folder}/{number}/x.txt", "{number}\n") }
}

pub fn deny(path: Str) { main_host().edit_disk(disk => disk.denied.push(path)) }

pub fn files_on_disk() -> Map<Text, List<u8>> {
  var files = Map<Text, List<u8>>()
  main_host().edit_disk(disk => { files = disk.files })
  files
}

// Expects the command to print just `text` and a newline.
pub fn expect_output(command: Str, exit_code: Int, text: Str, input: Str = "") {
  expect run_command(command, input: input) == CommandResult { exit_code, stdout: "{text}\n" }
}

// Expects a survey and its dry run to say that too few of drive 1's bytes were seen.
pub fn expect_too_few_bytes(folder: Str, evidence: Str, scan_lines: Str) {
  before = read_file_bytes("data/drives/1.drive")
  report = """
    Not recorded: the match is uncertain, because half or more of a known drive's bytes weren't seen on it.
      Drive 1: {evidence}
    Say which drive it is, with --as DRIVE, --clone-of DRIVE or --new.
    {scan_lines}
    """

  expect_output("survey {folder}", 3, report)
  expect_output(
    "survey {folder} --dry-run",
    3,
    "{report}\nThis was a dry run, so the catalog is unchanged.",
  )
  expect read_file_bytes("data/drives/1.drive") == before
}

// The rows of a printed plan, as the heading above each and its first two cells.
pub fn printed_rows(output: Str) -> List<(Text, List<Text>)> {
  var heading = "", rows = List<(Text, List<Text>)>()
  for line in output.lines() {
    if line.starts_with("  ") {
      cells =
        line.split_text("  ").map(cell => copy cell.trim()).filter(cell => not cell.is_empty())
      rows.push((heading, cells.first_items(2)))
    } else {
      heading = line
    }
  }

  rows
}

pub fn digest_text(contents: Str) -> Text { "sha256:{codec.hex(sha256.sha256(contents))}" }

test "a damaged record stops a plan, which would otherwise call its files not found"
    with scenarios {
  with_cupboard(() => {
    _ = run_command("survey red")
    _ = run_command("survey blue")
    write_file("data/drives/2.drive", "junk")

    result = run_command(each("plan", "find p", "list", "label 2 blue"), input: "a\np\n")
    expect result.exit_code == 2 and result.stdout == ""
    expect result.stderr.contains("2.drive") and result.stderr.contains("is damaged")
  })
}

test "without XDG_DATA_HOME, the catalog is under the home folder" with scenarios {
  scenarios.run(main, autostart: false, settings: ["HOME=home"], () => {
    write_drive("red", "a")
    expect_output("survey red", 0, "New drive 1.\nRead 1 file, 1 B.")
    expect read_file_bytes("home/.local/share/drives/1.drive") is not none
  })
}

test "a label lasts, and the history shows each survey's changes" with scenarios {
  with_cupboard(() => {
    _ = run_command("survey red")
    expect run_command("label 1 'red Seagate'") == CommandResult {}

    move_clock(24h)
    remove_file("red/a")
    write_file("red/new\nline", "a")
    _ = run_command("survey red")

    move_clock(24h)
    write_file("red/b", "edited")
    write_drive("red", "e")
    _ = run_command("survey red")

    deny("red/docs")
    expect run_command("survey red --as 1").stdout
      .starts_with("Known drive 1 (red Seagate): no changes.")
    expect_output("history 1", 0, """
      Drive 1 (red Seagate)
      Survey 1, 2027-03-01 09:00 UTC (2 days ago): read 4 files
      Survey 2, 2027-03-02 09:00 UTC (1 day ago): read 4 files, 1 added, 0 edited, 1 removed
        removed     a
        added       new�line
      Survey 3, 2027-03-03 09:00 UTC (just now): read 5 files, 1 added, 1 edited, 0 removed
        edited      b
        added       e
      Survey 4, 2027-03-03 09:00 UTC (just now): read 3 files, no changes
        unreadable  docs (access is denied)
      """)
  })
}

test "one long entry doesn't pad the other rows of any table" with scenarios {
  with_cupboard(() => {
    long = "{"n".repeat(200)}/".repeat(15) + "z"
    write_file("usb/{long}", "a")
    write_file("usb/a", "a")
    _ = run_command("survey usb")

    seen = "2027-03-01 09:00 UTC (just now)"
    plan = run_command("plan", input: "a\n/{long}\n").stdout
    expect plan.lines()[3..] == ["  a  /a  seen {seen}", "  /{long}  /{long}  seen {seen}"]

    expect run_command("find '*' --digests").stdout.lines()[..3] == [
      "Drive  Last seen                        State      Size  Path  Digest",
      "1      {seen}  confirmed   1 B  a     {digest_text("a")}",
      "1      {seen}  confirmed   1 B  {long}  {digest_text("a")}",
    ]

    label = "x".repeat(77)
    _ = run_command("survey blue")
    _ = run_command("label 1 {label}")
    expect_output("list", 0, """
      Drive  Files  Unconfirmed  Last surveyed                    Clone of
      1 ({label})      2            0  {seen}
      2          4            0  {seen}
      """)
  })
}

test "mistakes exit with 2" with scenarios {
  with_cupboard(() => {
    for (command, message) in [
      ("list", "the catalog has no drives yet"),
      ("plan", "the catalog has no drives yet"),
      ("plan absent", "no such file or folder"),
      ("plan --collected absent", "no such file or folder"),
      ("survey absent", "no such file or folder"),
      ("survey red --as 9", "the catalog has no drive 9"),
      ("history 9", "the catalog has no drive 9"),
      ("label 9 blue", "the catalog has no drive 9"),
      ("survey red --as 1 --new", "give only one of"),
      ("survey red --catalog red/catalog", "can't be inside"),
      ("survey red --catalog red/docs/catalog --skip docs", "can't be inside"),
    ] {
      result = run_command(command)
      expect result.exit_code == 2 and result.stdout == "" and result.stderr.contains(message)
    }
  })
}

// Runs the real main on a simulated machine, where each drive is a folder. This file has the
// helpers for that, and the tests that span commands. Those of each command are in commands/.
import codec
import io
import sha256
import server/scenarios {
  CommandResult, check_all_or_nothing, check_concurrent, main_host, move_clock, read_file_bytes,
  remove_file, run_command, set_disk_fault, start_command, wait, write_file,
}

// The catalog is in data/drives, and the drives red and blue haven't been surveyed yet.
pub fn with_cupboard(scene: fn()) {
  scenarios.run(main, autostart: false, settings: ["XDG_DATA_HOME=data"], () => {
    write_drive("red", "a b docs/c docs/d")
    write_drive("blue", "p q r s")
    scene()
  })
}

// Each file holds its own name, less its drive's folder.
pub fn write_drive(folder: Str, paths: Str) {
  for path in paths.words() { write_file("{folder}/{path}", path) }
}

// Seven different files, each named x.txt.
pub fn write_seven_files(folder: Str) {
  for number in 1..=7 { write_file("{folder}/{number}/x.txt", "{number}\n") }
}

pub fn deny(path: Str) { main_host().edit_disk(disk => disk.denied.push(path)) }

pub fn files_on_disk() -> Map<Text, List<u8>> {
  var files = Map<Text, List<u8>>()
  main_host().edit_disk(disk => { files = disk.files })
  files
}

// Expects the command to print just `text` and a newline.
pub fn expect_output(command: Str, exit_code: Int, text: Str, input: Str = "") {
  expect run_command(command, input: input) == CommandResult { exit_code, stdout: "{text}\n" }
}

// Expects a survey and its dry run to say that too few of drive 1's bytes were seen.
pub fn expect_too_few_bytes(folder: Str, evidence: Str, scan_lines: Str) {
  before = read_file_bytes("data/drives/1.drive")
  report = """
    Not recorded: the match is uncertain, because half or more of a known drive's bytes weren't seen on it.
      Drive 1: {evidence}
    Say which drive it is, with --as DRIVE, --clone-of DRIVE or --new.
    {scan_lines}
    """

  expect_output("survey {folder}", 3, report)
  expect_output(
    "survey {folder} --dry-run",
    3,
    "{report}\nThis was a dry run, so the catalog is unchanged.",
  )
  expect read_file_bytes("data/drives/1.drive") == before
}

// The rows of a printed plan, as the heading above each and its first two cells.
pub fn printed_rows(output: Str) -> List<(Text, List<Text>)> {
  var heading = "", rows = List<(Text, List<Text>)>()
  for line in output.lines() {
    if line.starts_with("  ") {
      cells =
        line.split_text("  ").map(cell => copy cell.trim()).filter(cell => not cell.is_empty())
      rows.push((heading, cells.first_items(2)))
    } else {
      heading = line
    }
  }

  rows
}

pub fn digest_text(contents: Str) -> Text { "sha256:{codec.hex(sha256.sha256(contents))}" }

test "surveys a new drive, its return and its clone" with scenarios {
  with_cupboard(() => {
    expect_output("survey red", 0, "New drive 1.\nRead 4 files, 14 B.")
    expect_output("survey red", 0, "Known drive 1: no changes.\nRead 4 files, 14 B.")

    write_drive("copy", "a b docs/c docs/d own")
    write_file("red/b", "edited")
    move_clock(48h)
    expect_output(
      "survey red",
      0,
      "Known drive 1: 0 added, 1 edited, 0 removed.\nRead 4 files, 19 B.",
    )

    move_clock(3h)
    expect_output("survey copy", 0, """
      New drive 2: a clone of drive 1 as of its survey 2.
      Either may be the one that was surveyed first, so check how the two are marked.
      Read 5 files, 17 B.
      """)
    expect_output("list", 0, """
      Drive  Files  Unconfirmed  Last surveyed                       Clone of
      1          4            0  2027-03-03 09:00 UTC (3 hours ago)
      2          5            0  2027-03-03 12:00 UTC (just now)     1
      """)
  })
}

test "a damaged record stops a plan, which would otherwise call its files not found"
    with scenarios {
  with_cupboard(() => {
    _ = run_command("survey red")
    _ = run_command("survey blue")
    write_file("data/drives/2.drive", "junk")

    result = run_command(each("plan", "find p", "list", "label 2 blue"), input: "a\np\n")
    expect result.exit_code == 2 and result.stdout == ""
    expect result.stderr.contains("2.drive") and result.stderr.contains("is damaged")
  })
}

test "without XDG_DATA_HOME, the catalog is under the home folder" with scenarios {
  scenarios.run(main, autostart: false, settings: ["HOME=home"], () => {
    write_drive("red", "a")
    expect_output("survey red", 0, "New drive 1.\nRead 1 file, 1 B.")
    expect read_file_bytes("home/.local/share/drives/1.drive") is not none
  })
}

test "a drive whose latest change was undone is taken for a clone, unless --as names it"
    with scenarios {
  with_cupboard(() => {
    write_drive("usb", "aaaa bbbb cccc dddd")
    expect_output("survey usb", 0, "New drive 1.\nRead 4 files, 16 B.")

    write_file("usb/a.lock", "")
    expect_output(
      "survey usb",
      0,
      "Known drive 1: 1 added, 0 edited, 0 removed.\nRead 5 files, 16 B.",
    )

    remove_file("usb/a.lock")
    expect_output("survey usb --dry-run", 0, """
      New drive 2: a clone of drive 1 as of its survey 1.
      Either may be the one that was surveyed first, so check how the two are marked.
      Read 4 files, 16 B.
      This was a dry run, so the catalog is unchanged.
      """)
    expect_output(
      "survey usb --as 1",
      0,
      "Known drive 1: 0 added, 0 edited, 1 removed.\nRead 4 files, 16 B.",
    )
  })
}

test "a drive whose only file was edited is taken for new" with scenarios {
  with_cupboard(() => {
    write_file("usb/vault.hc", "first")
    expect_output("survey usb", 0, "New drive 1.\nRead 1 file, 5 B.")
    write_file("usb/vault.hc", "later")
    expect_output("survey usb", 0, "New drive 2.\nRead 1 file, 5 B.")
  })
}

test "reports a newly unreadable folder" with scenarios {
  with_cupboard(() => {
    _ = run_command("survey red")
    deny("red/docs")
    expect run_command("survey red").exit_code == 3
    expect_output("survey red --as 1", 1, """
      Known drive 1: no changes.
      Read 2 files, 2 B.
      Couldn't read docs: access is denied
      Unconfirmed: 2 files, kept as last seen.
      """)

    for path in ["red/a", "red/b"] { deny(path) }
    expect run_command("survey red").stdout.starts_with("Not recorded: no file could be read.")
    expect run_command("survey red --as 1").stdout.ends_with("4 files, kept as last seen.\n")
  })
}

test "an unreadable folder with less than half of the bytes needs no --as" with scenarios {
  with_cupboard(() => {
    write_drive("red", "exhibit.img")
    _ = run_command("survey red")
    deny("red/docs")
    expect_output("survey red", 1, """
      Known drive 1: no changes.
      Read 3 files, 13 B.
      Couldn't read docs: access is denied
      Unconfirmed: 2 files, kept as last seen.
      """)
  })
}

test "a label lasts, and the history shows each survey's changes" with scenarios {
  with_cupboard(() => {
    _ = run_command("survey red")
    expect run_command("label 1 'red Seagate'") == CommandResult {}

    move_clock(24h)
    remove_file("red/a")
    write_file("red/new\nline", "a")
    _ = run_command("survey red")

    move_clock(24h)
    write_file("red/b", "edited")
    write_drive("red", "e")
    _ = run_command("survey red")

    deny("red/docs")
    expect run_command("survey red --as 1").stdout
      .starts_with("Known drive 1 (red Seagate): no changes.")
    expect_output("history 1", 0, """
      Drive 1 (red Seagate)
      Survey 1, 2027-03-01 09:00 UTC (2 days ago): read 4 files
      Survey 2, 2027-03-02 09:00 UTC (1 day ago): read 4 files, 1 added, 0 edited, 1 removed
        removed     a
        added       new�line
      Survey 3, 2027-03-03 09:00 UTC (just now): read 5 files, 1 added, 1 edited, 0 removed
        edited      b
        added       e
      Survey 4, 2027-03-03 09:00 UTC (just now): read 3 files, no changes
        unreadable  docs (access is denied)
      """)
  })
}

test "one long entry doesn't pad the other rows of any table" with scenarios {
  with_cupboard(() => {
    long = "{"n".repeat(200)}/".repeat(15) + "z"
    write_file("usb/{long}", "a")
    write_file("usb/a", "a")
    _ = run_command("survey usb")

    seen = "2027-03-01 09:00 UTC (just now)"
    plan = run_command("plan", input: "a\n/{long}\n").stdout
    expect plan.lines()[3..] == ["  a  /a  seen {seen}", "  /{long}  /{long}  seen {seen}"]

    expect run_command("find '*' --digests").stdout.lines()[..3] == [
      "Drive  Last seen                        State      Size  Path  Digest",
      "1      {seen}  confirmed   1 B  a     {digest_text("a")}",
      "1      {seen}  confirmed   1 B  {long}  {digest_text("a")}",
    ]

    label = "x".repeat(77)
    _ = run_command("survey blue")
    _ = run_command("label 1 {label}")
    expect_output("list", 0, """
      Drive  Files  Unconfirmed  Last surveyed                    Clone of
      1 ({label})      2            0  {seen}
      2          4            0  {seen}
      """)
  })
}

// What can hold up a survey of usb before it has read the drive, and the path that stalls for it.
table Holdup   | path: Str {
  catalog      | "data/drives"
  other_survey | "blue/p"
  record       | "data/drives/1.drive"
  drive_file   | "usb/b"
}

type Swap = for_another | for_a_clone | removed

test "whatever holds a survey up, it only records the drive that was there when it started"
    with scenarios {
  holdup = each(Holdup.all)
  options = match holdup {
    :record => each("--as 1", "--clone-of 1", "--as 1 --dry-run")
    :other_survey => each("", "--as 1", "--clone-of 1", "--new")
    else => each("", "--as 1", "--clone-of 1", "--new", "--dry-run")
  }

  swap = each(Swap.all)
  with_cupboard(() => {
    write_drive("usb", "a b old/e")
    write_drive("next", if swap is :for_a_clone { "a b old/e" } else { "other" })
    for command in ["survey usb", "survey blue"] { _ = run_command(command) }
    before = read_file_bytes("data/drives/1.drive")

    set_disk_fault(:stalled(holdup.path))
    other = if holdup is :other_survey { some(start_command("survey blue")) } else { none }
    wait(1s)
    process = start_command("survey usb {options}")
    wait(1s)
    main_host().run_function(() => {
      io.rename("usb", "elsewhere")
      if swap is not :removed { io.rename("next", "usb") }
    })

    set_disk_fault(:ok)

    if other is some(long) { expect long.wait_for_exit(1m) == 0 }
    expect process.wait_for_exit(1m) == 2
    expect process.stdout() == "" and process.stderr().contains("unplugged")
    expect read_file_bytes("data/drives/1.drive") == before
    expect read_file_bytes("data/drives/3.drive") is none
  })
}

test "a folder that's listed but then can't be found keeps its files, unconfirmed" with scenarios {
  with_cupboard(() => {
    _ = run_command("survey red")

    set_disk_fault(:stalled("red/b"))
    process = start_command("survey red --as 1")
    wait(1s)
    main_host().run_function(() => io.rename("red/docs", "elsewhere"))
    set_disk_fault(:ok)

    expect process.wait_for_exit(1m) == 1
    expect process.stdout() == """
      Known drive 1: no changes.
      Read 2 files, 2 B.
      Couldn't read docs: no such file or folder
      Unconfirmed: 2 files, kept as last seen.

      """
  })
}

test "mistakes exit with 2" with scenarios {
  with_cupboard(() => {
    for (command, message) in [
      ("list", "the catalog has no drives yet"),
      ("plan", "the catalog has no drives yet"),
      ("plan absent", "no such file or folder"),
      ("plan --collected absent", "no such file or folder"),
      ("survey absent", "no such file or folder"),
      ("survey red --as 9", "the catalog has no drive 9"),
      ("history 9", "the catalog has no drive 9"),
      ("label 9 blue", "the catalog has no drive 9"),
      ("survey red --as 1 --new", "give only one of"),
      ("survey red --catalog red/catalog", "can't be inside"),
      ("survey red --catalog red/docs/catalog --skip docs", "can't be inside"),
    ] {
      result = run_command(command)
      expect result.exit_code == 2 and result.stdout == "" and result.stderr.contains(message)
    }
  })
}

// Drive 1 is red, which has changed since, and blue is unknown.
fn with_one_surveyed(scene: fn()) {
  with_cupboard(() => {
    expect run_command("survey red").exit_code == 0
    write_drive("red", "e")
    scene()
  })
}

table Concurrent | arguments: Str {
  survey_known   | "survey red"
  survey_new     | "survey blue"
  label          | "label 1 red"
  list           | "list"
}

test "two commands at once act as if one ran after the other" (
  first: Concurrent,
  second: Concurrent,
) with scenarios {
  with_one_surveyed(() => check_concurrent(first.arguments, second.arguments, reads: ["list"]))
}

// Disk errors are tried in survey.tests, because one on the drive rightly leaves a third state, in
// which the survey is saved with a file unconfirmed.
test "after a kill or a power cut, a survey is saved whole or not at all" with scenarios {
  // `list` would print ages, which change as the test runs. A dry run compares every file.
  reads: List<Text> = ["survey red --dry-run", "survey blue --dry-run"]
  with_one_surveyed(
    () => check_all_or_nothing(each("survey red", "survey blue"), reads: reads, except: [:error])
  )
}

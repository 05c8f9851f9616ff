// When `survey` isn't sure which drive it has, and how it says so.
import server/scenarios {
  CommandResult, main_host, read_file_bytes, remove_file, run_command, write_file,
}
import ../main {
  deny, expect_output, expect_too_few_bytes, files_on_disk, with_cupboard, write_drive,
  write_seven_files,
}

test "says why a survey wasn't recorded" with scenarios {
  with_cupboard(() => {
    _ = run_command("survey red")
    for path in ["a", "b"] { remove_file("red/{path}") }
    write_drive("red", "x")
    expect_output("survey red", 3, """
      Not recorded: the match is uncertain, because it's only partly like a known drive.
        Drive 1: 2 in common, 0 different, 2 missing, 0 unreadable, 1 only here
      Say which drive it is, with --as DRIVE, --clone-of DRIVE or --new.
      Read 3 files, 13 B.
      """)
    expect_output("survey red --as 1 --dry-run", 0, """
      Known drive 1: 1 added, 0 edited, 2 removed.
      Read 3 files, 13 B.
      This was a dry run, so the catalog is unchanged.
      """)

    for path in ["x", "docs/c", "docs/d"] { remove_file("red/{path}") }
    expect_output("survey red --as 1", 3, """
      Not recorded: there's no file to read. Is the drive plugged in and mounted?
      Read 0 files, 0 B.
      """)
  })
}

test "--clone-of records a clone, and a doubt shows the earlier state that's alike" with scenarios {
  with_cupboard(() => {
    _ = run_command("survey red")
    write_drive("red", "e f g")
    _ = run_command("survey red")
    before = read_file_bytes("data/drives/1.drive")

    write_drive("copy", "a b docs/c docs/d e")
    expect_output("survey copy", 3, """
      Not recorded: the match is uncertain, because it has files from two different versions of a known drive.
        Drive 1 as of its survey 1: 4 in common, 0 different, 0 missing, 0 unreadable, 1 only here
        Drive 1: 5 in common, 0 different, 2 missing, 0 unreadable, 0 only here
      Say which drive it is, with --as DRIVE, --clone-of DRIVE or --new.
      Read 5 files, 15 B.
      """)
    expect run_command("survey copy --clone-of 1").exit_code == 0
    expect_output("history 2", 0, """
      Drive 2, a clone of drive 1 as of its survey 1
      Survey 1, 2027-03-01 09:00 UTC (just now): read 5 files
      """)
    expect read_file_bytes("data/drives/1.drive") == before
  })
}

test "a drive with an identical clone is equally like both" with scenarios {
  with_cupboard(() => {
    for folder in ["usb", "twin"] { write_seven_files(folder) }
    expect_output("survey usb", 0, "New drive 1.\nRead 7 files, 14 B.")
    expect run_command("label 1 'red Seagate'") == CommandResult {}
    expect_output("survey twin --clone-of 1", 0, """
      New drive 2: a clone of drive 1 as of its survey 1.
      Either may be the one that was surveyed first, so check how the two are marked.
      Read 7 files, 14 B.
      """)
    expect_output("survey usb", 3, """
      Not recorded: the match is uncertain, because it's equally like two known drives.
        Drive 1: 7 in common, 0 different, 0 missing, 0 unreadable, 0 only here
        Drive 2: 7 in common, 0 different, 0 missing, 0 unreadable, 0 only here
      Say which drive it is, with --as DRIVE, --clone-of DRIVE or --new.
      Read 7 files, 14 B.
      """)

    result = run_command("survey usb --as 9")
    expect result.exit_code == 2 and result.stdout == "" and result.stderr.contains("no drive 9")
  })
}

test "a drive whose files are all empty is uncertain, and has no evidence" with scenarios {
  with_cupboard(() => {
    _ = run_command("survey red")
    for name in ["a.txt", "b.txt"] { write_file("blank/{name}", "") }
    expect_output("survey blank", 3, """
      Not recorded: the match is uncertain, because its files are all empty, so there's nothing to recognize it by.
      Say which drive it is, with --as DRIVE, --clone-of DRIVE or --new.
      Read 2 files, 0 B.
      """)
  })
}

// A drive with 12 bytes of its maker's files, and these others.
fn write_makers_drive(folder: Str, others: [(Str, Str)]) {
  write_file("{folder}/Maker/start.exe", "exe\n")
  write_file("{folder}/Maker/start.dmg", "dmg\n")
  write_file("{folder}/Maker/warranty.pdf", "pdf\n")
  for (path, contents) in others { write_file("{folder}/{path}", contents) }
}

test "a second drive of the same make isn't taken for the first" with scenarios {
  with_cupboard(() => {
    write_makers_drive("smith", [("laptop-smith.img", "smith".repeat(8))])
    write_makers_drive("jones", [("phone-jones.img", "jones".repeat(6))])
    expect_output("survey smith", 0, "New drive 1.\nRead 4 files, 52 B.")
    expect_too_few_bytes(
      "jones",
      "3 in common, 0 different, 1 missing, 0 unreadable, 1 only here",
      "Read 4 files, 42 B.",
    )

    expect_output("survey jones --new", 0, "New drive 2.\nRead 4 files, 42 B.")
    expect_output("survey smith", 0, "Known drive 1: no changes.\nRead 4 files, 52 B.")
    expect run_command("plan", input: "laptop-smith.img\nphone-jones.img\n").stdout
      .starts_with("Fetch 2 drives for 2 of 2 wanted files.")
  })
}

test "an unreadable folder doesn't pass one drive off as another of the same make" with scenarios {
  with_cupboard(() => {
    write_makers_drive("first", [])
    for number in 0..200 { write_file("first/evidence/{number}", "document {number}") }
    write_makers_drive("second", [("note", "n"), ("evidence/other", "other")])
    deny("second/evidence")

    expect run_command("survey first").exit_code == 0
    expect_too_few_bytes(
      "second",
      "3 in common, 0 different, 0 missing, 200 unreadable, 1 only here",
      "Read 4 files, 13 B.\nCouldn't read evidence: access is denied",
    )
  })
}

test "half of a record's bytes isn't enough, one more is, and --as needs none" with scenarios {
  with_cupboard(() => {
    image = "eleven byte"
    write_makers_drive("first", [("note", "n"), ("disk.img", image), ("copy.img", image)])
    expect_output("survey first", 0, "New drive 1.\nRead 6 files, 35 B.")

    write_makers_drive("half", [("disk.img", "other".repeat(6))])
    expect_too_few_bytes(
      "half",
      "3 in common, 1 different, 1 missing, 0 unreadable, 1 only here",
      "Read 4 files, 42 B.",
    )

    write_makers_drive("over", [("note", "n"), ("disk.img", "later".repeat(6))])
    expect_output(
      "survey over",
      0,
      "Known drive 1: 0 added, 1 edited, 1 removed.\nRead 5 files, 43 B.",
    )

    write_makers_drive("named", [("note", "n"), ("disk.img", "final".repeat(7))])
    expect_output(
      "survey named --as 1",
      0,
      "Known drive 1: 0 added, 1 edited, 0 removed.\nRead 5 files, 48 B.",
    )
  })
}

// A has an exhibit, and its clone B doesn't.
fn write_original_and_clone() {
  for folder in ["A", "B"] {
    for number in 1..=6 { write_file("{folder}/{number}.txt", "{number}\n") }
    for number in 7..=8 { write_file("{folder}/.Trashes/{number}", "{number}\n") }
  }

  write_file("A/exhibit", "exhibit\n")
}

const may_be_known = "Not recorded: the match is uncertain, because it may be a known drive that wasn't fully read last time."

test "an unchanged clone isn't taken for its original once all of it is read" with scenarios {
  with_cupboard(() => {
    write_original_and_clone()
    expect_output("survey A", 0, "New drive 1.\nRead 9 files, 24 B.")
    if each(false, true) {
      deny("B/.Trashes")
      expect run_command("survey B --clone-of 1").exit_code == 1
      main_host().edit_disk(disk => disk.denied = [])
    } else {
      expect_output("survey B --clone-of 1 --skip .Trashes", 0, """
        New drive 2: a clone of drive 1 as of its survey 1.
        Either may be the one that was surveyed first, so check how the two are marked.
        Read 6 files, 12 B.
        Left out the folder .Trashes.
        """)
    }

    before = files_on_disk()
    expect_output("survey B", 3, """
      {may_be_known}
        Drive 1: 8 in common, 0 different, 1 missing, 0 unreadable, 0 only here
        Drive 2: 6 in common, 0 different, 0 missing, 0 unreadable, 2 only here
      Say which drive it is, with --as DRIVE, --clone-of DRIVE or --new.
      Read 8 files, 16 B.
      """)
    expect files_on_disk() == before
    expect_output("survey A", 0, "Known drive 1: no changes.\nRead 9 files, 24 B.")
  })
}

test "an unchanged clone doesn't get a second record once all of it is read" with scenarios {
  with_cupboard(() => {
    write_original_and_clone()
    _ = run_command("survey B")
    expect run_command("survey A").stdout.starts_with("Known drive 1: 1 added")
    expect run_command("survey B --skip .Trashes").stdout.starts_with("New drive 2: a clone")

    result = run_command("survey B")
    expect result.exit_code == 3 and result.stdout.starts_with(may_be_known)
  })
}

test "the doubt names a drive that it may be, even one with nothing in common" with scenarios {
  with_cupboard(() => {
    write_drive("usb", "old/a new/b")
    _ = run_command("survey usb --skip new")
    expect_output("survey usb --skip old", 3, """
      {may_be_known}
        Drive 1: 0 in common, 0 different, 0 missing, 0 unreadable, 1 only here
      Say which drive it is, with --as DRIVE, --clone-of DRIVE or --new.
      Read 1 file, 5 B.
      Left out the folder old.
      """)
  })
}

// What `survey --skip` leaves out, and what it keeps.
import server/scenarios { main_host, move_clock, run_command, write_file }
import ../main {
  deny, expect_output, expect_too_few_bytes, files_on_disk, with_cupboard, write_drive,
}

fn write_housekept_drive(folder: Str, day: Str) {
  write_file("{folder}/board/minutes.pdf", "minutes\n")
  write_file("{folder}/notes.txt", "notes\n")
  write_file("{folder}/board/lost+found/kept.txt", "kept\n")
  write_file("{folder}/lost+found/12345", "found\n")
  for number in 1..=4 {
    write_file("{folder}/.fseventsd/{day}{number}", "{day} {number}\n")
  }
}

test "a survey skips the folders that it's told to, and a later one reads them" with scenarios {
  with_cupboard(() => {
    write_housekept_drive("monday", "mon")
    write_housekept_drive("friday", "fri")
    scan_lines = """
      Read 3 files, 19 B.
      Left out the folder .fseventsd.
      Left out the folder lost+found.
      """

    expect_output(
      "survey monday --skip lost+found --skip .fseventsd --skip lost+found --skip .Trashes",
      0,
      "New drive 1.\n{scan_lines}",
    )
    expect_output(
      "survey friday --skip .fseventsd --skip lost+found",
      0,
      "Known drive 1: no changes.\n{scan_lines}",
    )
    expect_output("find 12345", 1, "No file matches.")
    expect_output("survey friday --skip .fseventsd", 0, """
      Known drive 1: 1 added, 0 edited, 0 removed.
      Read 4 files, 25 B.
      Left out the folder .fseventsd.
      """)
  })
}

test "--skip takes a folder's exact name, and goes with the other options" with scenarios {
  with_cupboard(() => {
    write_file("usb/cache", "a file\n")
    write_file("usb/Temp/a.txt", "a\n")
    write_file("usb/temp-old/b.txt", "bb\n")
    expect_output(
      "survey usb --skip cache --skip temp --skip 'T*'",
      0,
      "New drive 1.\nRead 3 files, 12 B.",
    )

    write_file("green/budget.xlsx", "budget\n")
    write_file("green/System Volume Information/deep/tracking.log", "log\n")
    expect_output("survey green --skip 'System Volume Information' --new --dry-run", 0, """
      New drive 2.
      Read 1 file, 7 B.
      Left out the folder System Volume Information.
      This was a dry run, so the catalog is unchanged.
      """)
  })
}

test "a drive with nothing but a skipped folder is empty, even if it's named" with scenarios {
  with_cupboard(() => {
    write_file("blank/lost+found/12345", "found\n")
    report = """
      Not recorded: there's no file to read. Is the drive plugged in and mounted?
      Read 0 files, 0 B.
      Left out the folder lost+found.
      """

    expect_output("survey blank --skip lost+found", 3, report)
    _ = run_command("survey blank")
    before = files_on_disk()
    for option in ["", "--as 1", "--clone-of 1", "--new"] {
      expect_output("survey blank --skip lost+found {option}", 3, report)
    }

    expect files_on_disk() == before
  })
}

test "a name that no folder at the top could have is refused" with scenarios {
  with_cupboard(() => {
    before = files_on_disk()
    for name in ["", ".", "..", "board/old", "docs/", "/docs", "./docs", "/"] {
      result = run_command("survey red --skip docs --skip '{name}'")
      expect result.exit_code == 2 and result.stdout == "" and result.stderr.contains("top")
    }

    expect files_on_disk() == before
  })
}

test "a locked folder that's skipped brings no complaint or later warning" with scenarios {
  with_cupboard(() => {
    write_drive("red", "lost+found/12345")
    deny("red/lost+found")
    expect_output(
      "survey red --skip lost+found",
      0,
      "New drive 1.\nRead 4 files, 14 B.\nLeft out the folder lost+found.",
    )
    expect_output("find 12345", 1, "No file matches.")
    expect run_command("plan", input: "12345\n").stdout.ends_with("Not found:\n  12345\n")
  })
}

test "skipping a folder loses none of the files that were recorded in it" with scenarios {
  with_cupboard(() => {
    write_drive("red", "exhibit-of-some-size.img docs/old/e")
    _ = run_command("survey red")
    move_clock(48h)
    for path in each([], ["red/docs"], ["red/docs/old"]) { deny(path) }
    expect_output("survey red --skip docs", 0, """
      Known drive 1: no changes.
      Read 3 files, 26 B.
      Left out the folder docs.
      Unconfirmed: 3 files, kept as last seen.
      """)
    expect_output("find old", 0, """
      Drive  Last seen                          State        Size  Path
      1      2027-03-01 09:00 UTC (2 days ago)  unconfirmed  10 B  docs/old/e
      """)

    main_host().edit_disk(disk => disk.denied = [])
    expect_output("survey red", 0, "Known drive 1: no changes.\nRead 6 files, 48 B.")
  })
}

test "skipping most of a record's bytes needs --as" with scenarios {
  with_cupboard(() => {
    _ = run_command("survey red")
    expect_too_few_bytes(
      "red --skip docs",
      "2 in common, 0 different, 0 missing, 0 unreadable, 0 only here",
      "Read 2 files, 2 B.\nLeft out the folder docs.",
    )
    expect run_command("survey red --skip docs --as 1").exit_code == 0
  })
}

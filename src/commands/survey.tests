// What `survey` records and reports, even if it's held up or stopped.
import io
import server/scenarios {
  check_all_or_nothing, check_concurrent, main_host, move_clock, read_file_bytes, remove_file,
  run_command, set_disk_fault, start_command, wait, write_file,
}
import ../main { deny, expect_output, with_cupboard, write_drive }

test "surveys a new drive, its return and its clone" with scenarios {
  with_cupboard(() => {
    expect_output("survey red", 0, "New drive 1.\nRead 4 files, 14 B.")
    expect_output("survey red", 0, "Known drive 1: no changes.\nRead 4 files, 14 B.")

    write_drive("copy", "a b docs/c docs/d own")
    write_file("red/b", "edited")
    move_clock(48h)
    expect_output(
      "survey red",
      0,
      "Known drive 1: 0 added, 1 edited, 0 removed.\nRead 4 files, 19 B.",
    )

    move_clock(3h)
    expect_output("survey copy", 0, """
      New drive 2: a clone of drive 1 as of its survey 2.
      Either may be the one that was surveyed first, so check how the two are marked.
      Read 5 files, 17 B.
      """)
    expect_output("list", 0, """
      Drive  Files  Unconfirmed  Last surveyed                       Clone of
      1          4            0  2027-03-03 09:00 UTC (3 hours ago)
      2          5            0  2027-03-03 12:00 UTC (just now)     1
      """)
  })
}

test "a drive whose latest change was undone is taken for a clone, unless --as names it"
    with scenarios {
  with_cupboard(() => {
    write_drive("usb", "aaaa bbbb cccc dddd")
    expect_output("survey usb", 0, "New drive 1.\nRead 4 files, 16 B.")

    write_file("usb/a.lock", "")
    expect_output(
      "survey usb",
      0,
      "Known drive 1: 1 added, 0 edited, 0 removed.\nRead 5 files, 16 B.",
    )

    remove_file("usb/a.lock")
    expect_output("survey usb --dry-run", 0, """
      New drive 2: a clone of drive 1 as of its survey 1.
      Either may be the one that was surveyed first, so check how the two are marked.
      Read 4 files, 16 B.
      This was a dry run, so the catalog is unchanged.
      """)
    expect_output(
      "survey usb --as 1",
      0,
      "Known drive 1: 0 added, 0 edited, 1 removed.\nRead 4 files, 16 B.",
    )
  })
}

test "a drive whose only file was edited is taken for new" with scenarios {
  with_cupboard(() => {
    write_file("usb/vault.hc", "first")
    expect_output("survey usb", 0, "New drive 1.\nRead 1 file, 5 B.")
    write_file("usb/vault.hc", "later")
    expect_output("survey usb", 0, "New drive 2.\nRead 1 file, 5 B.")
  })
}

test "reports a newly unreadable folder" with scenarios {
  with_cupboard(() => {
    _ = run_command("survey red")
    deny("red/docs")
    expect run_command("survey red").exit_code == 3
    expect_output("survey red --as 1", 1, """
      Known drive 1: no changes.
      Read 2 files, 2 B.
      Couldn't read docs: access is denied
      Unconfirmed: 2 files, kept as last seen.
      """)

    for path in ["red/a", "red/b"] { deny(path) }
    expect run_command("survey red").stdout.starts_with("Not recorded: no file could be read.")
    expect run_command("survey red --as 1").stdout.ends_with("4 files, kept as last seen.\n")
  })
}

test "an unreadable folder with less than half of the bytes needs no --as" with scenarios {
  with_cupboard(() => {
    write_drive("red", "exhibit.img")
    _ = run_command("survey red")
    deny("red/docs")
    expect_output("survey red", 1, """
      Known drive 1: no changes.
      Read 3 files, 13 B.
      Couldn't read docs: access is denied
      Unconfirmed: 2 files, kept as last seen.
      """)
  })
}

test "a folder that's listed but then can't be found keeps its files, unconfirmed" with scenarios {
  with_cupboard(() => {
    _ = run_command("survey red")

    set_disk_fault(:stalled("red/b"))
    process = start_command("survey red --as 1")
    wait(1s)
    main_host().run_function(() => io.rename("red/docs", "elsewhere"))
    set_disk_fault(:ok)

    expect process.wait_for_exit(1m) == 1
    expect process.stdout() == """
      Known drive 1: no changes.
      Read 2 files, 2 B.
      Couldn't read docs: no such file or folder
      Unconfirmed: 2 files, kept as last seen.

      """
  })
}

// What can hold up a survey of usb before it has read the drive, and the path that stalls for it.
table Holdup   | path: Str {
  catalog      | "data/drives"
  other_survey | "blue/p"
  record       | "data/drives/1.drive"
  drive_file   | "usb/b"
}

type Swap = for_another | for_a_clone | removed

test "whatever holds a survey up, it only records the drive that was there when it started"
    with scenarios {
  holdup = each(Holdup.all)
  options = match holdup {
    :record => each("--as 1", "--clone-of 1", "--as 1 --dry-run")
    :other_survey => each("", "--as 1", "--clone-of 1", "--new")
    else => each("", "--as 1", "--clone-of 1", "--new", "--dry-run")
  }

  swap = each(Swap.all)
  with_cupboard(() => {
    write_drive("usb", "a b old/e")
    write_drive("next", if swap is :for_a_clone { "a b old/e" } else { "other" })
    for command in ["survey usb", "survey blue"] { _ = run_command(command) }
    before = read_file_bytes("data/drives/1.drive")

    set_disk_fault(:stalled(holdup.path))
    other = if holdup is :other_survey { some(start_command("survey blue")) } else { none }
    wait(1s)
    process = start_command("survey usb {options}")
    wait(1s)
    main_host().run_function(() => {
      io.rename("usb", "elsewhere")
      if swap is not :removed { io.rename("next", "usb") }
    })

    set_disk_fault(:ok)

    if other is some(long) { expect long.wait_for_exit(1m) == 0 }
    expect process.wait_for_exit(1m) == 2
    expect process.stdout() == "" and process.stderr().contains("unplugged")
    expect read_file_bytes("data/drives/1.drive") == before
    expect read_file_bytes("data/drives/3.drive") is none
  })
}

// Drive 1 is red, which has changed since, and blue is unknown.
fn with_one_surveyed(scene: fn()) {
  with_cupboard(() => {
    expect run_command("survey red").exit_code == 0
    write_drive("red", "e")
    scene()
  })
}

table Concurrent | arguments: Str {
  survey_known   | "survey red"
  survey_new     | "survey blue"
  label          | "label 1 red"
  list           | "list"
}

test "two commands at once act as if one ran after the other" (
  first: Concurrent,
  second: Concurrent,
) with scenarios {
  with_one_surveyed(() => check_concurrent(first.arguments, second.arguments, reads: ["list"]))
}

// Disk errors are tried in survey.tests, because one on the drive rightly leaves a third state, in
// which the survey is saved with a file unconfirmed.
test "after a kill or a power cut, a survey is saved whole or not at all" with scenarios {
  // `list` would print ages, which change as the test runs. A dry run compares every file.
  reads: List<Text> = ["survey red --dry-run", "survey blue --dry-run"]
  with_one_surveyed(
    () => check_all_or_nothing(each("survey red", "survey blue"), reads: reads, except: [:error])
  )
}

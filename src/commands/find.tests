// What `find` prints.
import server/scenarios { main_host, move_clock, remove_file, run_command, write_file }
import ../main { deny, digest_text, expect_output, with_cupboard, write_drive }

test "finds files offline, and says how sure each sighting is" with scenarios {
  with_cupboard(() => {
    write_drive("red", "f g")
    write_drive("blue", "Docs/e")
    _ = run_command("survey red")
    _ = run_command("survey blue")
    move_clock(48h)
    remove_file("red/a")
    deny("red/docs")
    _ = run_command("survey red --as 1")

    warning = "Part of drive 1 couldn't be read, and may hold more files."
    expect_output("find docs", 0, """
      Drive  Last seen                          State        Size  Path
      1      2027-03-01 09:00 UTC (2 days ago)  unconfirmed   6 B  docs/c
      1      2027-03-01 09:00 UTC (2 days ago)  unconfirmed   6 B  docs/d
      2      2027-03-01 09:00 UTC (2 days ago)  confirmed     6 B  Docs/e
      {warning}
        /docs: access is denied
      """)
    expect_output("find a", 1, "No file matches.\n{warning}")
    expect_output("find a --former --digests", 0, """
      Drive  Last seen                          State  Size  Path  Digest
      1      2027-03-01 09:00 UTC (2 days ago)  gone    1 B  a     {digest_text("a")}
      {warning}
      """)
  })
}

test "a search of fully read drives that finds nothing says just that" with scenarios {
  with_cupboard(() => {
    _ = run_command("survey red")
    expect_output("find secret", 1, "No file matches.")
  })
}

test "a search says that part of a drive couldn't be read" with scenarios {
  with_cupboard(() => {
    write_drive("usb", "a.txt secret.pdf Board/minutes.pdf")
    for path in ["usb/secret.pdf", "usb/Board"] { deny(path) }
    expect run_command("survey usb").exit_code == 1

    warning = "Part of drive 1 couldn't be read, and may hold more files."
    expect_output("find secret", 1, "No file matches.\n{warning}\n  /secret.pdf: access is denied")
    expect_output("find minutes", 1, "No file matches.\n{warning}")

    _ = run_command("label 1 'top shelf'")
    expect_output("find a", 0, """
      Drive          Last seen                        State      Size  Path
      1 (top shelf)  2027-03-01 09:00 UTC (just now)  confirmed   5 B  a.txt
      Part of drive 1 (top shelf) couldn't be read, and may hold more files.
        /Board: access is denied
      """)
  })
}

test "finds a file by its whole path, with a backslash, or as a Mac spells it" with scenarios {
  with_cupboard(() => {
    (path, typed) = each(
      ("board/minutes.pdf", "/board/minutes.pdf"),
      (`board\minutes.pdf`, `board\minutes.pdf`),
      ("\u{30cf}\u{309a}\u{30f3}.txt", "\u{30d1}\u{30f3}.txt"),
    )

    write_drive("red", path)
    _ = run_command("survey red")
    expect run_command("plan", input: typed).exit_code == 0
    expect run_command("find '{typed}'").stdout.ends_with("  {path}\n")
  })
}

test "a ? finds a letter that can be spelled with two, and a rare capital's case is ignored"
    with scenarios {
  with_cupboard(() => {
    write_drive("usb", "blåbær.txt sœur.txt Ⓐ.txt straße.txt")
    _ = run_command("survey usb")
    for (pattern, path) in [
      ("bl?b?r", "blåbær.txt"),
      ("s?ur", "sœur.txt"),
      ("ⓐ", "Ⓐ.txt"),
      ("stra?e", "straße.txt"),
      ("blabaer", "blåbær.txt"),
      ("strasse", "straße.txt"),
    ] {
      result = run_command("find '{pattern}'")
      expect result.exit_code == 0
      expect result.stdout.lines().size == 2 and result.stdout.ends_with("  {path}\n")
    }
  })
}

// A scan meets these in this order, which isn't that of their paths.
table Part | path: Str | shown: Str {
  nested   | "x/y"     | "/x/y"
  sibling  | "x.Y"     | "/x.Y"
  odd      | "z\nz"    | "/z\u{fffd}z"
}

data Unread { earlier: List<Part>, latest: List<Part>, has_label: Bool }
type Cupboard = List<Unread> where 1 <= it.size <= 3

test "a search ends with just what each drive's latest survey couldn't read" (drives: Cupboard)
    with scenarios {
  with_cupboard(() => {
    for at, drive in drives {
      write_drive("drive{at}", "own")
      for part in Part.all { write_file("drive{at}/{part.path}", "part") }
      for (parts, option) in [(drive.earlier, "--new"), (drive.latest, "--as {at + 1}")] {
        denied = parts.map(part => "drive{at}/{part.path}")
        main_host().edit_disk(disk => disk.denied = denied)
        expect run_command("survey drive{at} {option}").exit_code == min(parts.size, 1)
      }

      if drive.has_label { _ = run_command("label {at + 1} shelf") }
    }

    searches: List<(Text, List<Part>)> = [
      ("absent", []),
      ("own", []),
      ("/x?y", [:sibling, :nested]),
      ("z --former --digests", [:odd]),
      ("'*'", [:sibling, :nested, :odd]),
    ]

    for (arguments, matched) in searches {
      var warnings = ""
      for at, drive in drives {
        if drive.latest.is_empty() { continue }
        label = if drive.has_label { " (shelf)" } else { "" }
        warnings.add("Part of drive {at + 1}{label} couldn't be read, and may hold more files.\n")
        for part in matched {
          if drive.latest.has(part) { warnings.add("  {part.shown}: access is denied\n") }
        }
      }

      result = run_command("find {arguments}")
      expect result.stdout.ends_with(warnings)

      answer = result.stdout.trim_suffix(warnings)
      has_row = answer != "No file matches.\n"
      expect result.exit_code == if has_row { 0 } else { 1 }
      if has_row {
        expect answer.lines()[1..].all(line => line.contains(" UTC (just now)  "))
      }
    }
  })
}

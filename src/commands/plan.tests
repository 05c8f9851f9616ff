// What `plan` prints.
import server/scenarios { CommandResult, move_clock, remove_file, run_command, write_file }
import ../main { deny, digest_text, expect_output, printed_rows, with_cupboard, write_drive }

test "plans the trips, with each sighting's age and what wasn't found" with scenarios {
  with_cupboard(() => {
    write_drive("red", "f g")
    _ = run_command("survey red")
    _ = run_command("survey blue")
    _ = run_command("label 2 'top shelf'")
    move_clock(48h)
    remove_file("red/a")
    deny("red/docs")
    _ = run_command("survey red --as 1")

    write_file("wanted", "p\r\nc\r\n\r\nabsent\r\n/b\r\na\r\n")
    expect_output("plan wanted", 1, """
      Fetch 2 drives for 3 of 5 wanted files.

      Drive 1:
        c   /docs/c  seen 2027-03-01 09:00 UTC (2 days ago), UNCONFIRMED
        /b  /b       seen 2027-03-03 09:00 UTC (just now)

      Drive 2 (top shelf):
        p  /p  seen 2027-03-01 09:00 UTC (2 days ago)

      Not found:
        absent
        a       gone from drive 1, last seen 2027-03-01 09:00 UTC (2 days ago)
      Part of drive 1 couldn't be read, and may hold more files.
      """)
    expect run_command("plan")
      == CommandResult { stdout: "Fetch 0 drives for 0 of 0 wanted files.\n" }
  })
}

test "a plan points out a name that matches different files" with scenarios {
  with_cupboard(() => {
    write_drive("blue", "old/a")
    _ = run_command("survey red")
    _ = run_command("survey blue")
    expect run_command("plan -", input: "a\np\n") == CommandResult {
      stdout: """
        Fetch 1 drive for 2 of 2 wanted files.

        Drive 2:
          a  /old/a  seen 2027-03-01 09:00 UTC (just now)
          p  /p      seen 2027-03-01 09:00 UTC (just now)

        a also matches files with other contents:
          drive 1  /a  seen 2027-03-01 09:00 UTC (just now)  {digest_text("a")}

        """,
    }

    write_drive("blue", "1/p 2/p 3/p 4/p 5/p 6/p 7/p")
    _ = run_command("survey blue --as 2")
    expect run_command("plan", input: "p").stdout
      .ends_with("and 2 more, which the find command lists\n")
  })
}

test "a long line that isn't found is printed whole, and pads no other" with scenarios {
  with_cupboard(() => {
    minutes = "{"archive-of-the-board/".repeat(5)}minutes.pdf"
    write_drive("red", minutes)
    _ = run_command("survey red")
    expect run_command("plan", input: "secret.pdf\n/old/{minutes}\n") == CommandResult {
      exit_code: 1,
      stdout: "Fetch 0 drives for 0 of 2 wanted files.\n\nNot found:\n  secret.pdf\n  /old/{minutes}\n",
    }
  })
}

test "a plan can leave out what's already collected" with scenarios {
  with_cupboard(() => {
    _ = run_command("survey red")
    _ = run_command("survey blue")
    write_drive("out/drive-1", "a docs/c")
    write_file("out/drive-2/p", "edited")

    write_file("wanted", "c\np\na\nc\n")
    expect_output("plan wanted --collected out", 0, """
      Fetch 1 drive for 1 of 1 wanted file.

      Drive 2:
        p  /p  seen 2027-03-01 09:00 UTC (just now)

      Already collected:
        c  drive-1/docs/c
        a  drive-1/a
      """)
    expect run_command("plan --collected out", input: "b\np\nabsent\n")
      == run_command("plan", input: "b\np\nabsent\n")
  })
}

// Each line of this list asks for one path, and no other line asks for that path.
table Document | line: Str   | path: Str {
  short        | "a"         | "a"
  nested       | "b"         | "old/2019/b"
  partial      | "docs/c"    | "x/docs/c"
  whole        | "/docs/d"   | "docs/d"
  spaced       | "two words" | "two words"
  accented     | "caf\u{e9}" | "cafe\u{301}"
}

test "a printed plan has each wanted file once, on the fewest drives" (drives: [[Bool; 6]; 4])
    with scenarios {
  holders =
    Document.all.map(document => [1, 2, 3, 4].filter(number => drives[number - 1][Int(document)]))
  found = holders.filter(numbers => not numbers.is_empty())
  var fewest = 4
  for bits in 0..16 {
    taken = [1, 2, 3, 4].filter(number => ((bits >> (number - 1)) & 1) == 1)
    if found.all(numbers => numbers.any(number => taken.has(number))) {
      fewest = min(fewest, taken.size)
    }
  }

  with_cupboard(() => {
    for at, has in drives {
      write_file("drive{at}/own", "{at}")
      for document in Document.all {
        if has[Int(document)] { write_file("drive{at}/{document.path}", document.path) }
      }

      expect run_command("survey drive{at} --new").exit_code == 0
    }

    result = run_command("plan", input: Document.all.map(document => document.line).join("\n"))
    expect result.exit_code == if found.size == 6 { 0 } else { 1 }
    expect result.stdout.starts_with(
      "Fetch {fewest.with_noun("drive", "drives")} for {found.size} of 6 wanted files.\n\n"
    )

    rows = printed_rows(result.stdout)
    expect rows.size == 6
    expect Set.of(rows.map(row => copy row.0)).count(heading => heading.starts_with("Drive"))
      == fewest
    for at, document in Document.all {
      if holders[at].is_empty() {
        expect rows.has(("Not found:", [document.line]))
      } else {
        expect holders[at].any(
          number => rows.has(("Drive {number}:", [document.line, "/{document.path}"]))
        )
      }
    }
  })
}

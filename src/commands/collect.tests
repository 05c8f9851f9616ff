// What `collect` copies, reports and refuses, and what it leaves if it's stopped.
import codec
import file_details
import sha256
import server/scenarios {
  check_concurrent, main_host, read_file, remove_file, run_command, write_file,
}
import ../main {
  deny, digest_text, expect_output, files_on_disk, printed_rows, with_cupboard, write_drive,
}

test "collects from one drive after another, and hands over nothing that has changed"
    with scenarios {
  with_cupboard(() => {
    for (path, contents) in [
      ("one/board/minutes.pdf", "minutes\n"),
      ("one/notes.txt", "notes\n"),
      ("one/monday/log.txt", "log\n"),
      ("one/tuesday/log.txt", "log\n"),
      ("one/2019/report.txt", "old report\n"),
      ("one/2020/report.txt", "new report\n"),
      ("two/budget.xlsx", "budget\n"),
      ("two/copy/notes.txt", "notes\n"),
      ("wanted.txt", "minutes.pdf\nnotes.txt\nlog.txt\nreport.txt\nbudget.xlsx\nabsent.txt\n"),
    ] {
      write_file(path, contents)
    }

    expect_output("survey one", 0, "New drive 1.\nRead 6 files, 44 B.")
    expect_output("survey two --new", 0, "New drive 2.\nRead 2 files, 13 B.")

    write_file("one/notes.txt", "NOTES\n")
    write_file("one/monday/log.txt", "bad\n")
    write_file("one/2019/report.txt", "old report, edited\n")
    expect_output("collect 1 one wanted.txt --into out", 1, """
      Collected 2 of 6 wanted files so far.

      Copied:
        minutes.pdf  drive-1/board/minutes.pdf
        log.txt      drive-1/tuesday/log.txt

      Couldn't be copied:
        notes.txt   /notes.txt        changed since it was seen
        report.txt  /2019/report.txt  changed since it was seen

      On other drives:
        budget.xlsx  drive 2

      Not found:
        absent.txt
      """)
    expect_output("collect 2 two wanted.txt --into out", 1, """
      Collected 4 of 6 wanted files so far.

      Copied:
        notes.txt    drive-2/copy/notes.txt
        budget.xlsx  drive-2/budget.xlsx

      Already collected:
        minutes.pdf  drive-1/board/minutes.pdf
        log.txt      drive-1/tuesday/log.txt

      On other drives:
        report.txt  drive 1

      Not found:
        absent.txt
      """)

    minutes = "sha256:7078f4e21e0a27924c80403062ea50cbff7f171f8d579c622524db45f72b6ce3"
    write_file("remaining", "budget.xlsx\nabsent.txt\n{minutes}\n")
    expect_output("plan remaining --collected out", 1, """
      Fetch 0 drives for 0 of 1 wanted file.

      Not found:
        absent.txt

      Already collected:
        {"budget.xlsx".pad_end(71)}  drive-2/budget.xlsx
        {minutes}  drive-1/board/minutes.pdf
      """)

    write_file("out/drive-1/board/minutes.pdf", "MINUTES\n")
    expect_output(
      "collect 1 two - --into out",
      1,
      """
        Collected 1 of 3 wanted files so far.

        Already collected:
          notes.txt  drive-2/copy/notes.txt

        Couldn't be copied:
          minutes.pdf       /board/minutes.pdf  something else is in its place
          /2020/report.txt  /2020/report.txt    missing
        """,
      input: "minutes.pdf\n/2020/report.txt\nnotes.txt\n",
    )

    repeats = "/2020/report.txt\n\n2020/report.txt\n/2020/report.txt\n"
    expect_output(
      "collect 1 one - --into second",
      0,
      """
        Collected 2 of 2 wanted files so far.

        Copied:
          /2020/report.txt  drive-1/2020/report.txt
          2020/report.txt   drive-1/2020/report.txt
        """,
      input: repeats,
    )
  })
}

test "collecting names the other drives, and has a plan's notes and warnings" with scenarios {
  with_cupboard(() => {
    for command in ["survey red", "survey blue", "survey blue --new", "label 2 blue"] {
      _ = run_command(command)
    }

    remove_file("red/a")
    deny("red/docs")
    _ = run_command("survey red --as 1")

    expect_output(
      "collect 1 red - --into out",
      1,
      """
        Collected 0 of 3 wanted files so far.

        Couldn't be copied:
          c  /docs/c  couldn't be read

        On other drives:
          p  drive 2 (blue), drive 3

        Not found:
          a  gone from drive 1, last seen 2027-03-01 09:00 UTC (just now)
        Part of drive 1 couldn't be read, and may hold more files.
        """,
      input: "a\nc\np\n",
    )
    expect_output(
      "collect 1 red - --into out",
      0,
      """
        Collected 1 of 1 wanted file so far.

        Copied:
          b  drive-1/b
        """,
      input: "b",
    )
    expect_output(
      "collect 1 red - --into out",
      0,
      "Collected 0 of 0 wanted files so far.",
      input: "",
    )
  })
}

test "two files whose names differ only in how an accent is encoded are each collected"
    with scenarios {
  with_cupboard(() => {
    (joined, apart) = ("caf\u{e9}.txt", "cafe\u{301}.txt")
    write_file("red/2019/minutes.pdf", "early\n")
    write_file("red/2020/minutes.pdf", "later\n")
    write_file("red/{apart}", "draft\n")
    write_file("red/{joined}", "final\n")
    write_file("red/re\u{301}sume\u{301}.txt", "works\n")
    _ = run_command("survey red")

    expect printed_rows(run_command("plan", input: "/{joined}\n/{apart}\n").stdout)
      == [joined, apart].map(
        name => (copy "Drive 1:", ["/{name}", "/{name}"].map(cell => copy cell))
      )

    notice = """
      minutes.pdf also matches files with other contents:
        drive 1  /2020/minutes.pdf  {digest_text("later\n")}
      """
    expect_output(
      "collect 1 red - --into out",
      0,
      """
        Collected 3 of 3 wanted files so far.

        Copied:
          minutes.pdf  drive-1/2019/minutes.pdf
          /{joined}    drive-1/{joined}
          r\u{e9}sum\u{e9}.txt   drive-1/re\u{301}sume\u{301}.txt

        {notice}
        """,
      input: "minutes.pdf\n/{joined}\nr\u{e9}sum\u{e9}.txt\n",
    )
    expect_output(
      "collect 1 red - --into out",
      0,
      """
        Collected 3 of 3 wanted files so far.

        Copied:
          {apart}  drive-1/{apart}

        Already collected:
          minutes.pdf  drive-1/2019/minutes.pdf
          {joined}     drive-1/{joined}

        {notice}
        """,
      input: "minutes.pdf\n{joined}\n{apart}\n",
    )
    expect read_file("out/drive-1/{joined}") == "final\n"
    expect read_file("out/drive-1/{apart}") == "draft\n"
  })
}

test "a collection that's refused exits with 2, and writes nothing" with scenarios {
  with_cupboard(() => {
    _ = run_command("survey red")
    _ = run_command("survey red --catalog kept/drive-1/catalog")
    before = files_on_disk()
    for (arguments, message) in [
      ("9 red - --into out", "the catalog has no drive 9"),
      ("1 absent - --into out", "no such file or folder"),
      ("1 red/a - --into out", "isn't a folder"),
      ("1 red absent --into out", "no such file or folder"),
      ("1 red -", "--into"),
      ("1 red - --into red", "inside"),
      ("1 red - --into red/out", "inside"),
      ("1 red/docs - --into red", "inside"),
      ("1 red - --into kept --catalog kept/drive-1/catalog", "the catalog can't be inside"),
    ] {
      result = run_command("collect {arguments}", input: "a\n")
      expect result.exit_code == 2 and result.stdout == "" and result.stderr.contains(message)
    }

    expect files_on_disk() == before
    main_host().edit_disk(disk => { expect not disk.is_folder(each("out", "red/out")) })
  })
}

fn checksum_line(place: Str, contents: Str) -> Text {
  "{codec.hex(sha256.sha256(contents))}  {place}\n"
}

test "SHA256SUMS gains the copied and the already collected, and keeps its other lines"
    with scenarios {
  with_cupboard(() => {
    _ = run_command("survey red")
    _ = run_command("survey blue")
    _ = run_command("collect 1 red - --into out", input: "p\n")
    expect read_file("out/SHA256SUMS") is none

    _ = run_command("collect 2 blue - --into out", input: "q\n")
    write_drive("out/drive-2", "p r")
    write_file("red/b", "B")
    _ = run_command("collect 1 red - --into out", input: "p\nc\nb\n/docs/c\n")
    expect read_file("out/SHA256SUMS")
      == checksum_line("drive-1/docs/c", "docs/c")
        + checksum_line("drive-2/p", "p")
        + checksum_line("drive-2/q", "q")
  })
}

test "a link named SHA256SUMS isn't followed" with scenarios {
  with_cupboard(() => {
    _ = run_command("survey red")
    write_file("out/letter", "Dear Sir")
    main_host().run_function(() => file_details.make_symlink("letter", "out/SHA256SUMS"))
    before = files_on_disk()

    result = run_command("collect 1 red - --into out", input: "a\n")
    expect result.exit_code == 2 and result.stderr.contains("symbolic link")
    expect files_on_disk() == before
  })
}

// Both drives are surveyed, one of red's files has changed since, and one of blue's is collected.
fn with_collection_begun(scene: fn()) {
  with_cupboard(() => {
    _ = run_command("survey red")
    _ = run_command("survey blue")
    write_file("red/b", "B")
    expect run_command("collect 2 blue - --into out", input: "p\n").exit_code == 0
    scene()
  })
}

test "two collections into one delivery act as if one ran after the other" with scenarios {
  with_collection_begun(() => {
    write_file("wanted", "a\nb\nq\n")
    check_concurrent(
      "collect 1 red wanted --into out",
      each("collect 1 red wanted --into out", "collect 2 blue wanted --into out"),
    )
  })
}

test "whatever stops a collection, each copy is whole, and running it again finishes the job"
    with scenarios {
  with_collection_begun(() => {
    write_file("wanted", "a\nb\nc\np\n")
    before = files_on_disk()
    var finished = copy before
    for path in ["a", "docs/c"] { finished["out/drive-1/{path}"] = copy path.bytes }
    finished["out/SHA256SUMS"] = concat([
      checksum_line("drive-1/a", "a"),
      checksum_line("drive-1/docs/c", "docs/c"),
      checksum_line("drive-2/p", "p"),
    ])

    simulate(() => { _ = run_command("collect 1 red wanted --into out") })

    stopped = files_on_disk()
    for path, contents in stopped {
      if path.starts_with("out/.") or path == "out/SHA256SUMS" { continue }
      expect finished.get(path) == contents
    }

    expect before.all((path, _) => stopped.has(path))

    // It's as it was, or it lists just the copies that were made. A read error may have left one
    // out.
    made = [("drive-1/a", "a"), ("drive-1/docs/c", "docs/c"), ("drive-2/p", "p")]
      .filter(((place, _)) => stopped.has("out/{place}"))
      .map(((place, contents)) => checksum_line(place, contents))
    expect stopped["out/SHA256SUMS"] == before["out/SHA256SUMS"]
      or stopped["out/SHA256SUMS"] == made.join("").bytes

    expect run_command("collect 1 red wanted --into out").stdout.starts_with("Collected 3 of 4")
    scenarios.power_loss()
    expect files_on_disk() == finished
  })
}

test "a full disk stops a collection with 2" with scenarios {
  with_collection_begun(() => {
    before = files_on_disk()
    main_host().edit_disk(disk => { disk.free_bytes = 0 })
    result = run_command("collect 1 red - --into out", input: "a\n")
    expect result.exit_code == 2 and result.stdout == "" and result.stderr.contains("full")
    expect files_on_disk() == before
  })
}

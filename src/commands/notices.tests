// The notices of other contents that end the reports of `collect` and `plan --collected`.
import server/scenarios { read_file, run_command, write_file }
import ../main {
  deny, digest_text, expect_output, printed_rows, with_cupboard, write_drive, write_seven_files,
}

test "collecting says that it chose between different files, and so does a later plan"
    with scenarios {
  with_cupboard(() => {
    write_file("usb/2019/minutes.pdf", "early\n")
    write_file("usb/2020/minutes.pdf", "later\n")
    _ = run_command("survey usb")

    notice = """
      minutes.pdf also matches files with other contents:
        drive 1  /2020/minutes.pdf  {digest_text("later\n")}
      """
    for heading in ["Copied", "Already collected"] {
      expect_output(
        "collect 1 usb - --into out",
        0,
        """
          Collected 1 of 1 wanted file so far.

          {heading}:
            minutes.pdf  drive-1/2019/minutes.pdf

          {notice}
          """,
        input: "minutes.pdf\n",
      )
    }

    write_file("wanted", "minutes.pdf\nabsent.txt\n/2019/minutes.pdf\n")
    expect_output("plan wanted --collected out", 1, """
      Fetch 0 drives for 0 of 1 wanted file.

      Not found:
        absent.txt

      Already collected:
        minutes.pdf        drive-1/2019/minutes.pdf
        /2019/minutes.pdf  drive-1/2019/minutes.pdf

      {notice}
      """)
  })
}

test "collects by name, path and digest, and a notice gives each contents on its first drive"
    with scenarios {
  with_cupboard(() => {
    write_seven_files("usb")
    for command in ["survey usb", "label 1 'red Seagate'", "survey usb --clone-of 1"] {
      expect run_command(command).exit_code == 0
    }

    seventh = "sha256:10159BAF262B43A92D95DB59DAE1F72C645127301661E0A3CE4E38B295A97C58"
    expect_output(
      "collect 1 usb - --into out",
      0,
      """
        Collected 3 of 3 wanted files so far.

        Copied:
          {"x.txt".pad_end(71)}  drive-1/1/x.txt
          {"./3/x.txt".pad_end(71)}  drive-1/3/x.txt
          {seventh}  drive-1/7/x.txt

        x.txt also matches files with other contents:
          drive 1 (red Seagate)  /2/x.txt  {digest_text("2\n")}
          drive 1 (red Seagate)  /3/x.txt  {digest_text("3\n")}
          drive 1 (red Seagate)  /4/x.txt  {digest_text("4\n")}
          drive 1 (red Seagate)  /5/x.txt  {digest_text("5\n")}
          drive 1 (red Seagate)  /6/x.txt  {digest_text("6\n")}
          and 1 more, which the find command lists
        """,
      input: "x.txt\n./3/x.txt\n{seventh}\n",
    )
  })
}

// Each of three drives may have a file named x in each of three folders, with one of nine contents.
type Version = Int where 1 <= it <= 9
type Versions = [[Version?; 3]; 3]

table Asking | line: Str | folders: List<Int> {
  name       | "x"       | [0, 1, 2]
  partial    | "1/x"     | [1]
  whole      | "/2/x"    | [2]
  absent     | "z"       | []
}

// The notices that have to follow this report's rows of copies, in the list's order.
fn model_notices(report: Str, list: [Asking], versions: Versions) -> Text {
  copies = printed_rows(report).filter(row => row.0 == "Copied:" or row.0 == "Already collected:")
  var text = ""
  for asking in Set.of(list) {
    (_, cells) = copies.first_where(row => row.1[0] == asking.line) else continue
    var seen: List<Text> = [read_file("out/{cells[1]}") else panic("a reported copy exists")]
    var rows = List<Text>()
    for drive, folders in versions {
      for folder in asking.folders {
        version = folders[folder] else continue
        if seen.has("{version}") { continue }
        seen.push("{version}")
        rows.push("  drive {drive + 1}  /{folder}/x  {digest_text("{version}")}\n")
      }
    }

    if rows.is_empty() { continue }
    text.add("\n{asking.line} also matches files with other contents:\n")
    text.add(rows.first_items(5).join(""))
    if rows.size > 5 {
      text.add("  and {rows.size - 5} more, which the find command lists\n")
    }
  }

  text
}

fn expect_notices(versions: Versions, list: [Asking], trips: [Int]) {
  with_cupboard(() => {
    for drive, folders in versions {
      write_drive("usb{drive + 1}", "own locked/own")
      for folder, version in folders {
        if version is some(number) { write_file("usb{drive + 1}/{folder}/x", "{number}") }
      }

      // This brings a warning for a line that isn't found, which the notices have to follow.
      deny("usb{drive + 1}/locked")
      _ = run_command("survey usb{drive + 1} --new")
    }

    write_file("wanted", list.map(asking => asking.line).join("\n"))
    for trip in trips {
      for command in ["collect {trip} usb{trip} wanted --into out", "plan wanted --collected out"] {
        report = run_command(command).stdout
        notices = model_notices(report, list, versions)
        expect report.ends_with(notices)

        // A plan has notices of its own, for the lines that are still to fetch.
        rest = report.trim_suffix(notices).lines()
        expect rest.all(line => not line.contains("sha256:") or line.contains("  seen "))
      }
    }
  })
}

type Trip = Int where 1 <= it <= 3

test "each line that's reported as collected has a notice of just the other contents it matches" (
  versions: Versions,
  list: List<Asking>,
  trips: [Trip; 2],
) with scenarios {
  expect_notices(versions, list, [trips[0], trips[1]])
}

test "a collected line's notice lists five other contents, and counts the rest" with scenarios {
  last: [Version?; 3] = each([none, none, none], [7, none, none], [7, 8, 9])
  expect_notices([[1, 2, 3], [4, 5, 6], last], [:whole, :absent, :name], [2, 1])
}

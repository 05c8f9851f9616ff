import codec
import file_details
import sha256
import system { FakeDisk }
import ./delivery { place_of }
import ./disks { bytes_read, put_file }
import ./drive { Drive }
import ./samples { drive_of, file_of }

with Fs, Disk, FileInfo, FileControl = FakeDisk.new()

fn cupboard_of(drives: [Drive]) -> Catalog {
  catalog = Catalog { folder: "catalog" }
  for folder in ["catalog", "usb"] { io.make_folders("./{folder}") }
  for drive in drives { catalog.add(drive) }
  catalog
}

fn outcomes_for(lines: Str, catalog: Catalog, number: DriveNumber = 1) -> List<Text> {
  collect(catalog, number, "usb", lines.words().map(line => copy line), "out").entries
    .map(entry => match entry.outcome {
      :copied(lead) => "copied {place_of(lead)}"
      :already_collected(lead) => "had {place_of(lead)}"
      :not_copied(lead, obstacle) => "{obstacle.name} {lead.path}"
      :on_other_drives => "elsewhere"
      :not_found => "not found"
    })
}

test "tries a confirmed match first, and then those with its contents in order of path" {
  catalog = cupboard_of([drive_of(1, ["d/a=1 y/a=1", "!d y/a=1 x/a=1 e/a=2"])])
  for (path, contents) in [("d/a", "1"), ("x/a", "1"), ("e/a", "2")] {
    put_file("usb/{path}", contents)
  }

  expect outcomes_for("a", catalog) == ["copied drive-1/d/a"]

  io.remove_tree("out")
  put_file("usb/y/a", "1")
  expect outcomes_for("a", catalog) == ["copied drive-1/y/a"]
}

test "reads only the files that it tries, and each of those once" {
  // Each file is far larger than the record, which is read too.
  large = "x".repeat(10_000)
  catalog = cupboard_of([drive_of(1, ["x/a={large} y/a={large} b={large} c={large} d={large}"])])
  for path in ["usb/x/a", "usb/y/a", "usb/c", "usb/d", "out/drive-1/c"] { put_file(path, large) }
  put_file("usb/b", "y".repeat(large.size))

  expect outcomes_for("a /x/a b /b c /c", catalog)
    == ["copied drive-1/x/a", "changed b", "had drive-1/c"].flat_map(outcome => [
      copy outcome,
      copy outcome,
    ])

  expect bytes_read() / large.size == 5  // x/a and b, their drafts, and the copy of c
}

test "a link in the draft's place is removed, and nothing is written through it" {
  catalog = cupboard_of([drive_of(1, ["a=1"])])
  put_file("usb/a", "1")
  put_file("out/letter", "Dear Sir")
  if each(false, true) {
    file_details.make_symlink("letter", "out/.drives-unfinished-copy")
  } else {
    file_details.make_hard_link("out/letter", "out/.drives-unfinished-copy")
  }

  expect outcomes_for("a", catalog) == ["copied drive-1/a"]
  expect io.list_names("out") == ["SHA256SUMS", "drive-1", "letter"]
  expect io.read_text("out/letter") == "Dear Sir"
}

// A scan lists d/a before d.e/a, which is the other way around in order of path.
const paths: List<Text> = ["a", "d/a", "d/b", "d.e/a"]

table Contents | text: Str {
  one          | "1"
  two          | "2"
}

type Files = [Contents?; 4]  // what's at each of `paths`

data Sample { surveyed: Files, is_d_unconfirmed: Bool, delivered: Files }

fn record_of(number: DriveNumber, sample: Sample) -> Drive {
  var words = List<Text>()
  for at, path in paths {
    if sample.surveyed[at] is some(contents) { words.push("{path}={contents.text}") }
  }

  later = words.filter(word => not word.starts_with("d/")).join(" ") + " !d"
  drive_of(number, [words.join(" "), if sample.is_d_unconfirmed { later } else { words.join(" ") }])
}

table Line | text: Text {
  name     | "a"
  other    | "b"
  top      | "/a"
  nested   | "d/a"
  digest   | "sha256:{codec.hex(file_of("1").digest)}"
  absent   | "z"
}

fn model_matches(line: Line, sample: Sample) -> List<Int> {
  [0, 1, 2, 3].filter(
    at => sample.surveyed[at] is some(contents) and match line {
      :name => at != 2
      :other => at == 2
      :top => at == 0
      :nested => at == 1
      :digest => contents is :one
      :absent => false
    }
  )
}

// The first outcome that fits, of those in README.md's table under "Collecting". Drive 2 is the one
// that's plugged in.
fn model_outcome(line: Line, samples: [Sample], plugged_in: Files) -> Text {
  for index, sample in samples {
    for at in model_matches(line, sample).sorted_by(at => paths[at][..]) {
      if sample.delivered[at] == sample.surveyed[at] { return "had drive-{index + 1}/{paths[at]}" }
    }
  }

  own = samples[1]
  matches = model_matches(line, own)
  first = matches.filter(at => not (own.is_d_unconfirmed and paths[at].starts_with("d/"))).first()
    else matches.first()
    else return if samples.any(sample => model_matches(line, sample) != []) {
      "elsewhere"
    } else {
      "not found"
    }

  alike =
    matches.filter(at => own.surveyed[at] == own.surveyed[first]).sorted_by(at => paths[at][..])
  for at in [first] + alike {
    if own.delivered[at] is none and plugged_in[at] == own.surveyed[at] {
      return "copied drive-2/{paths[at]}"
    }
  }

  if own.delivered[first] is not none { return "place_taken {paths[first]}" }
  if plugged_in[first] is none { "missing {paths[first]}" } else { "changed {paths[first]}" }
}

test "each line and each file ends up as a plain model says" (
  samples: [Sample; 3],
  plugged_in: Files,
  lines: List<Line>,
) {
  catalog = cupboard_of(List.filled_by(3, index => record_of(index + 1, samples[index])))
  for at, path in paths {
    if plugged_in[at] is some(contents) { put_file("usb/{path}", contents.text) }
    for index, sample in samples {
      if sample.delivered[at] is some(contents) {
        put_file("out/drive-{index + 1}/{path}", contents.text)
      }
    }
  }

  var files = copy Fs.files
  expected = Set.of(lines).map(line => model_outcome(line, samples, plugged_in))
  expect outcomes_for(lines.map(line => line.text).join(" "), catalog, 2) == expected

  var places = Set<Text>()
  for outcome in expected {
    if outcome.strip_prefix("had ") is some(place) { places.add(place) }
    if outcome.strip_prefix("copied drive-2/") is some(path) {
      places.add("drive-2/{path}")
      files["out/drive-2/{path}"] = files["usb/{path}"]
    }
  }

  for place in places.keys().sorted() {
    digest = codec.hex(sha256.sha256(files["out/{place}"]))
    files.get_or_insert("out/SHA256SUMS", []).extend("{digest}  {place}\n")
  }

  expect Fs.files == files
}

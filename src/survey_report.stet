// Tells the operator what a survey found, and what to do if it wasn't recorded.
import system
import ./display
import ./likeness { Likeness }
import ./scan { Scan }
import ./survey { Outcome }

pub fn survey_report(outcome: Outcome) -> Text {
  var lines = verdict_lines(outcome) + scan_lines(outcome.scan)
  if outcome.record is some(drive) and drive.unconfirmed_count() > 0 {
    lines.push("Unconfirmed: {display.files(drive.unconfirmed_count())}, kept as last seen.")
  }

  lines.join("\n")
}

fn verdict_lines(outcome: Outcome) -> List<Text> {
  if outcome.verdict is :uncertain(doubt) {
    var lines: List<Text> = ["Not recorded: the match is uncertain, because {doubt.message}."]
    for likeness in outcome.evidence.sorted_by(likeness => likeness.distance) {
      lines.push("  {evidence_line(likeness)}")
    }

    return lines + ["Say which drive it is, with --as DRIVE, --clone-of DRIVE or --new."]
  }

  drive = outcome.record else return empty_lines(outcome.scan)

  match outcome.verdict {
    :known(_) => [
      "Known drive {display.drive_name(drive.number, drive.label)}: {display.changes(drive.latest())}.",
    ]
    :clone(origin) => [
      "New drive {drive.number}: {display.clone_of(origin)}.",
      "Either may be the one that was surveyed first, so check how the two are marked.",
    ]
    else => ["New drive {drive.number}."]
  }
}

fn empty_lines(scan: Scan) -> List<Text> {
  if scan.gaps.unreadable.is_empty() {
    return ["Not recorded: there's no file to read. Is the drive plugged in and mounted?"]
  }

  [
    "Not recorded: no file could be read.",
    "If all of a known drive's files are unreadable, --as DRIVE marks them unconfirmed.",
  ]
}

fn evidence_line(likeness: Likeness) -> Text {
  state = if likeness.is_latest { "" } else { " as of its survey {likeness.survey + 1}" }
  "Drive {likeness.drive}{state}: {likeness.kept} in common, {likeness.edited} different, "
    + "{likeness.vanished} missing, {likeness.unreadable} unreadable, {likeness.gained} only here"
}

fn scan_lines(scan: Scan) -> List<Text> {
  var total = 0
  for _, file in scan.files { total += file.size }

  var lines: List<Text> = ["Read {display.files(scan.files.size)}, {display.size(total)}."]
  for name in scan.gaps.skipped.keys().sorted_by(name => system.raw_name_bytes(name)) {
    lines.push("Left out the folder {display.safe(name)}.")
  }

  if scan.special_count > 0 {
    lines.push(
      "Skipped {scan.special_count.with_noun("link or special file", "links or special files")}."
    )
  }

  for path, reason in scan.gaps.unreadable {
    lines.push("Couldn't read {display.safe(path)}: {reason}")
  }

  lines
}

// The wording that several reports share.
import codec
import printf
import time
import ./drive { DriveNumber, Origin, Survey }
import ./scan { Digest }

// As in "2027-01-09 07:02 UTC (3 days ago)". The clock is read here, after the record was, so that
// a survey that another run has just saved doesn't seem to be in the future.
pub fn when(moment: Moment) -> Text { when_as_of(moment, Clock.now()) }

pub fn when_as_of(moment: Moment, now: Moment) -> Text {
  clock = time.time_of_day(moment)
  "{time.date(moment)} {clock.hour.zero_pad(2)}:{clock.minute.zero_pad(2)} UTC ({age(now - moment)})"
}

fn age(elapsed: Duration) -> Text {
  if elapsed < 0s { return "later than this machine's clock" }
  if elapsed < 1m { return "just now" }

  minutes = elapsed.seconds() / 60
  if elapsed < 1h { return "{minutes.with_noun("minute", "minutes")} ago" }
  if elapsed < 24h { return "{(minutes / 60).with_noun("hour", "hours")} ago" }
  "{(minutes / (24 * 60)).with_noun("day", "days")} ago"
}

pub fn size(bytes: Int) -> Text { printf.format_size(bytes, :decimal) }

// In the form that a list of wanted files takes.
pub fn digest(digest: Digest) -> Text { "sha256:{codec.hex(digest)}" }

pub fn files(count: Int) -> Text { count.with_noun("file", "files") }

// As in "3 (blue Seagate)".
pub fn drive_name(number: DriveNumber, label: Str) -> Text {
  if label.is_empty() { "{number}" } else { "{number} ({safe(label)})" }
}

pub fn clone_of(origin: Origin) -> Text {
  "a clone of drive {origin.drive} as of its survey {origin.survey + 1}"
}

// As in "2 added, 0 edited, 1 removed".
pub fn changes(survey: Survey) -> Text {
  if survey.changes.is_empty() { return "no changes" }

  added = survey.changes.count(change => change.was is none)
  removed = survey.changes.count(change => change.now is none)
  "{added} added, {survey.changes.size - added - removed} edited, {removed} removed"
}

// `name` is the drive's, as `drive_name` gives it.
pub fn unread_warning(name: Str) -> Text {
  "Part of drive {name} couldn't be read, and may hold more files.\n"
}

// From the top of its drive, in the form that a list of wanted files takes.
pub fn whole_path(path: Str) -> Text {
  claim result == "/{safe(path)}"

  "/{safe(path)}"
}

// Other people named these files, so a name mustn't be able to start a line or move the cursor.
pub fn safe(name: Str) -> Text {
  // No character is dropped, and only those that are unsafe to print are replaced.
  spec before = name.chars.remaining()
  claim result.chars.remaining().size == before.size
  claim every at, char in result.chars.remaining() {
    char == before[at] or before[at].is_unsafe_to_print()
  }

  printf.replace_control_chars(name)
}

test "an age is rounded down to its largest unit" {
  expect [age(59s), age(1m), age(59m), age(1h), age(23h), age(47h)]
    == ["just now", "1 minute ago", "59 minutes ago", "1 hour ago", "23 hours ago", "1 day ago"]
  expect age(0s - 1s) == "later than this machine's clock"
}

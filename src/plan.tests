import ./drive { Drive }
import ./samples { Word, drive_from, drive_of }
import ./search { Search }

fn plan_for(lines: Str, drives: [Drive]) -> Plan {
  var search = Search.new(lines.words().map(line => copy line))
  for drive in drives { search.add_drive(drive) }
  plan(search.wanted)
}

fn summary(lines: Str, drives: [Drive]) -> Text {
  found = plan_for(lines, drives)
  (found.picks.map(pick => "{pick.line}:{pick.lead.drive}") + found.not_found).join(" ")
}

test "takes one drive that has everything over two that were seen later" {
  drives = [drive_of(1, ["a", "a"]), drive_of(2, ["a b"]), drive_of(3, ["b", "b"])]
  expect summary("a x b", drives) == "a:2 b:2 x"
}

test "takes the fresher of two drives that would do, and the fresher copy on those taken" {
  expect summary("a", [drive_of(1, ["a"]), drive_of(2, ["a", "a"])]) == "a:2"
  expect summary("a b c", [drive_of(1, ["a b"]), drive_of(2, ["b c", "b c"])]) == "a:1 b:2 c:2"
}

test "uses an unconfirmed copy only if there's no other" {
  drives = [drive_of(1, ["a d/b d/c", "a !d"]), drive_of(2, ["d/b"])]
  expect summary("a b c", drives) == "a:1 b:2 c:1"
}

// The drives that could supply a name, worked out from their records.
fn holders_of(name: Str, drives: [Drive]) -> List<Int> {
  var confirmed = List<Int>(), unconfirmed = List<Int>()
  for drive in drives {
    for path, sighting in drive.files {
      if path.split('/').last() != name { continue }
      if sighting.is_confirmed {
        confirmed.push(drive.number)
      } else {
        unconfirmed.push(drive.number)
      }
    }
  }

  if confirmed.is_empty() { unconfirmed } else { confirmed }
}

test "no smaller set of drives would do" (histories: [(List<Word>, List<Word>); 5]) {
  drives = List.filled_by(5, at => drive_from(at + 1, histories[at].0, [histories[at].1]))
  lines = "a b c e x y dd absent"
  found = plan_for(lines, drives)
  expect found.not_found
    == lines.words().filter(name => holders_of(name, drives) == []).map(name => copy name)
  for pick in found.picks { expect holders_of(pick.line, drives).has(pick.lead.drive) }

  needs = found.picks.map(pick => holders_of(pick.line, drives))
  var fewest = 5
  for bits in 0..32 {
    taken = [1, 2, 3, 4, 5].filter(number => ((bits >> (number - 1)) & 1) == 1)
    if needs.all(need => need.any(number => taken.has(number))) { fewest = min(fewest, taken.size) }
  }

  expect found.is_fewest and Set.of(found.picks.map(pick => pick.lead.drive)).size == fewest
}

// Decides which drive a scan is of. A wrong "known" changes another drive's record, whereas a wrong
// "uncertain" only costs a question, so every doubt is settled that way.
import ./drive { DriveNumber, Origin }
import ./likeness { Likeness, Specimen }

pub type Verdict = empty | new | known(DriveNumber) | clone(Origin) | uncertain(Doubt)

// In the order that they're raised.
pub table Doubt | message: Str {
  no_contents   | "its files are all empty, so there's nothing to recognize it by"
  partial       | "it's only partly like a known drive"
  tie           | "it's equally like two known drives"
  mixed         | "it has files from two different versions of a known drive"
  many_vanished | "it's like a known drive, but lacks many of that drive's files"
  older_files   | "it's like a known drive, but has older versions of some files"
  few_bytes     | "half or more of a known drive's bytes weren't seen on it"
  may_be_known  | "it may be a known drive that wasn't fully read last time"
}

// `likenesses` compares the specimen with every known drive. This only goes by counts of files,
// which is the first step of `decision.identify`.
pub fn recognize(specimen: Specimen, likenesses: [Likeness]) -> Verdict {
  claim (result is :empty) == specimen.scan.files.is_empty()

  // A record is only continued by a scan that has most of its contents and has lost few of them,
  // and only if every other related drive is further away.
  claim if result is :known(number) {
    any chosen in likenesses {
      chosen.drive == number
        and chosen.is_latest
        and is_safe_to_continue(chosen)
        and every other in likenesses {
          if other.is_latest and other.drive != number and is_related(other) {
            other.distance > chosen.distance
          }
        }
    }
  }

  // A drive is new if, and only if, it has contents and no known drive is related to it.
  claim (result is :new)
    == (not specimen.scan.files.is_empty()
      and not specimen.contents.is_empty()
      and every other in likenesses { not is_related(other) })

  // A drive that matches fully is recognized, if it's the only one at no distance.
  claim every number: DriveNumber {
    if not specimen.contents.is_empty() and is_only_full_match(number, specimen, likenesses) {
      result == :known(number)
    }
  }

  if specimen.scan.files.is_empty() { return :empty }
  if specimen.contents.is_empty() { return :uncertain(:no_contents) }

  related = likenesses.filter(likeness => is_related(likeness))
  best = related.min_by(likeness => (likeness.distance, not likeness.is_latest)) else return :new
  prove every other in related {
    if specimen.is_all_in(best) and specimen.has_all_of(other) { not points_to_rival(best, other) }
  } by {
    nothing_is_beyond(specimen, best, other)
  }

  if not is_mostly_same(best) { return :uncertain(:partial) }
  if related.any(other => is_tie(best, other)) { return :uncertain(:tie) }
  if related.any(other => points_to_rival(best, other)) { return :uncertain(:mixed) }

  if not best.is_latest {
    if best.has_later_additions { return :uncertain(:mixed) }

    // The drive has moved on since that survey and this one hasn't followed, so there are two.
    return :clone(Origin { drive: best.drive, survey: best.survey })
  }

  if has_lost_many(best) { return :uncertain(:many_vanished) }
  if best.older > 0 { return :uncertain(:older_files) }
  :known(best.drive)
}

// Whether just this drive's latest state is at no distance, and nothing about it differs.
pub spec fn is_only_full_match(
  number: DriveNumber,
  specimen: Specimen,
  likenesses: [Likeness],
) -> Bool {
  (any own in likenesses { own.is_latest and own.distance == 0 })
    and (every other in likenesses {
      if other.is_latest { specimen.has_all_of(other) }
    })
    and every own in likenesses {
      if own.is_latest and own.distance == 0 {
        own.drive == number and is_full_match(own, specimen)
      }
    }
}

spec fn is_full_match(own: Likeness, specimen: Specimen) -> Bool {
  own.kept > 0
    and own.gained + own.edited + own.vanished + own.older == 0
    and specimen.is_all_in(own)
}

spec fn is_safe_to_continue(likeness: Likeness) -> Bool {
  kept = likeness.kept
  kept > likeness.edited + likeness.vanished
    and kept >= likeness.gained
    and (likeness.vanished <= 1 or 9 * likeness.vanished <= kept + likeness.edited)
    and likeness.older == 0
}

// Whether a quarter of the smaller side is in the other, or may be in its unreadable parts. Drives
// that have less in common, such as a maker's manual, are taken to be different.
pub fn is_related(likeness: Likeness) -> Bool {
  overlap = likeness.kept + likeness.unreadable
  overlap > 0 and 3 * overlap >= min(likeness.gained, likeness.edited + likeness.vanished)
}

fn is_mostly_same(likeness: Likeness) -> Bool {
  shared = likeness.kept
  shared > likeness.edited + likeness.vanished and shared >= likeness.gained
}

fn has_lost_many(likeness: Likeness) -> Bool {
  expected = likeness.kept + likeness.edited + likeness.vanished
  likeness.vanished > max(1, expected / 10)
}

fn is_tie(best: Likeness, other: Likeness) -> Bool {
  best.is_latest
    and other.is_latest
    and other.drive != best.drive
    and other.distance == best.distance
}

// Whether the scan has a path or contents that a plausible rival has and the best match lacks.
fn points_to_rival(best: Likeness, rival: Likeness) -> Bool {
  rival.is_latest
    and is_mostly_same(rival)
    and not (best.shared.has_all(rival.shared) and best.paths.has_all(rival.paths))
}

proof fn nothing_is_beyond(specimen: Specimen, best: Likeness, other: Likeness) {
  require specimen.is_all_in(best), specimen.has_all_of(other)
  claim best.shared.has_all(other.shared) and best.paths.has_all(other.paths)
}

// Why the search of cover.stet passes over no smaller set of drives.
part of cover

// Whether adding `rest` would meet the open needs, with no drive that has been ruled out.
spec fn would_finish(rest: [Size], needs: [Need], open: [Size], is_ruled_out: [Bool]) -> Bool {
  (every index in open { index < needs.size and meets(rest, needs[index]) })
    and every drive in rest { not is_set(is_ruled_out, drive) }
}

spec fn is_set(flags: [Bool], drive: Int) -> Bool { 0 <= drive < flags.size and flags[drive] }

// Whether every way to finish takes this many more drives, or more.
spec fn takes_at_least(count: Int, needs: [Need], open: [Size], is_ruled_out: [Bool]) -> Bool {
  every rest: List<Size> {
    if would_finish(rest, needs, open, is_ruled_out) { rest.size >= count }
  }
}

// A way to finish that has this drive is the drive, and a way to finish what the drive leaves open.
proof fn take_out(
  rest: List<Size>,
  drive: Size,
  count: Int,
  needs: [Need],
  open: [Size],
  left_open: [Size],
  is_ruled_out: [Bool],
) {
  require would_finish(rest, needs, open, is_ruled_out), rest.has(drive)
  require every index in left_open { open.has(index) and not needs[index].has(drive) }
  require takes_at_least(count, needs, left_open, is_ruled_out)
  claim rest.size > count

  others = rest.filter(other => other != drive)
  prove would_finish(others, needs, left_open, is_ruled_out)
  prove others.size < rest.size
}

spec fn is_one_family(need: Need, families: UnionFind) -> Bool {
  every drive in need {
    families.smallest_in_set(drive) == families.smallest_in_set(need[0])
  }
}

spec fn is_used(drive: Size, group: [Need]) -> Bool {
  any need in group { need.has(drive) }
}

spec fn is_used_by_any(drive: Size, groups: [List<Need>]) -> Bool {
  any group in groups { is_used(drive, group) }
}

spec fn share_no_drive(a: [Need], b: [Need]) -> Bool {
  every drive: Size { not (is_used(drive, a) and is_used(drive, b)) }
}

spec fn are_independent(groups: [List<Need>]) -> Bool {
  every j in 0..groups.size {
    every i in 0..j { share_no_drive(groups[i], groups[j]) }
  }
}

spec fn is_least(count: Int, group: [Need]) -> Bool {
  every other: List<Size> {
    if meets_every(other, group) { other.size >= count }
  }
}

// Whether every way to meet all the needs has this many drives for these groups, or more.
spec fn spends_at_least(count: Int, groups: [List<Need>], needs: [Need]) -> Bool {
  every other: List<Size> {
    if meets_every(other, needs) { other.count(drive => is_used_by_any(drive, groups)) >= count }
  }
}

// No drive can serve two groups, so the next group's drives come on top of those before it.
proof fn groups_add_up(before: Int, count: Int, groups: [List<Need>], at: Size, needs: [Need]) {
  require at < groups.size, are_independent(groups), every need in groups[at] { needs.has(need) }
  require spends_at_least(before, groups[..at], needs), is_least(count, groups[at])
  claim spends_at_least(before + count, groups[..at + 1], needs)

  prove every other: List<Size> {
    if meets_every(other, needs) {
      other.count(drive => is_used_by_any(drive, groups[..at + 1])) >= before + count
    }
  } by {
    own = other.filter(drive => is_used(drive, groups[at]))
    prove meets_every(own, groups[at])
  }
}

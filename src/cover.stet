// Chooses the fewest drives that between them meet every need. A need lists the drives that would
// do for one file. Drives are counted from 0 here, and a lower one is tried first.
//
// This is set cover, for which no fast method is always right. So it starts from a greedy answer,
// and searches for a smaller one until it has ruled that out or has used up its steps.
part proofs/cover

import graph { UnionFind }

// In rising order, without repeats.
pub type Need = List<Size> where it.size > 0

pub data Cover {
  drives: List<Size>,
  is_fewest: Bool,  // false if the search was cut short
}

// A few seconds' work.
const default_steps = 2_000_000_000

pub fn fewest_drives(needs: [Need], steps: Int = default_steps) -> Cover {
  claim meets_every(result.drives, needs)
  claim if result.is_fewest {
    every other: List<Size> {
      if meets_every(other, needs) { other.size >= result.drives.size }
    }
  }

  drive_count = (needs.flat_map(need => copy need).max() else -1) + 1
  var cover = Cover { drives: [], is_fewest: true }, steps_left = steps
  groups = independent_groups(needs)
  for at, group in groups {
    invariant every done in groups[..at] { meets_every(cover.drives, done) }
    invariant if cover.is_fewest { spends_at_least(cover.drives.size, groups[..at], needs) }

    var search = Search {
      best: greedy_cover(group, drive_count),
      is_ruled_out: List.filled(drive_count, false),
      steps_left,
    }

    search.extend(group, List.filled_by(group.size, index => index))
    prove if cover.is_fewest and not search.was_cut_short {
      spends_at_least(cover.drives.size + search.best.size, groups[..at + 1], needs)
    } by {
      groups_add_up(cover.drives.size, search.best.size, groups, at, needs)
    }

    cover.drives.append(search.best)
    cover.is_fewest = cover.is_fewest and not search.was_cut_short
    steps_left = search.steps_left
  }

  cover
}

pub spec fn meets_every(drives: [Size], needs: [Need]) -> Bool {
  every need in needs { meets(drives, need) }
}

pub spec fn meets(drives: [Size], need: [Size]) -> Bool {
  any drive in need { drives.has(drive) }
}

// Needs that share no drive, as with unrelated families of clones, can be solved apart. The small
// groups come first, so that one hard group can't use up their steps, and so do the narrow needs
// in each group, which makes `lower_bound` tighter.
fn independent_groups(needs: [Need]) -> List<List<Need>> {
  claim every need in needs {
    any group in result { group.has(need) }
  }

  claim every group in result {
    every need in group { needs.has(need) }
  }

  claim are_independent(result)

  var families = UnionFind.new()
  for at, need in needs {
    invariant every done in needs[..at] { is_one_family(done, families) }

    for place, drive in need {
      invariant every done in needs[..at] { is_one_family(done, families) }
      invariant every other in need[..place] {
        families.smallest_in_set(other) == families.smallest_in_set(need[0])
      }

      _ = families.union(need[0], drive)
    }
  }

  spec joined = families
  var groups = Map<Size, List<Need>>()
  narrowest_first = Set.of(needs).keys().sorted_by(need => need.size)
  prove every need in narrowest_first { needs.has(need) }
  prove every need in needs { narrowest_first.has(need) }
  for at, need in narrowest_first {
    invariant every drive: Size {
      families.smallest_in_set(drive) == joined.smallest_in_set(drive)
    }

    invariant every done in narrowest_first[..at] {
      groups.get(joined.smallest_in_set(done[0])) is some(group) and group.has(done)
    }

    invariant every family, group in groups {
      every member in group {
        needs.has(member) and joined.smallest_in_set(member[0]) == family
      }
    }

    groups.get_or_insert(families.find(need[0]), []).push(need)
  }

  prove every family, group in groups {
    every drive: Size {
      if is_used(drive, group) { joined.smallest_in_set(drive) == family }
    }
  }

  prove are_independent(groups.values())
  groups.values().sorted_by(group => group.size)
}

fn greedy_cover(needs: [Need], drive_count: Size) -> List<Size> {
  claim meets_every(result, needs)

  var chosen = List<Size>(), open = copy needs
  while not open.is_empty() {
    invariant every need in needs { open.has(need) or meets(chosen, need) }

    var counts = List.filled(drive_count, 0)
    for need in open {
      for drive in need { counts[drive] += 1 }
    }

    best = counts.find_min_by(count => -count) else panic("an open need has a drive")
    chosen.push(best)
    open.retain(need => not need.has(best))
  }

  without_spares(chosen, needs, drive_count)
}

// Later choices can leave an earlier one with nothing that only it has.
fn without_spares(chosen: [Size], needs: [Need], drive_count: Size) -> List<Size> {
  proved require meets_every(chosen, needs)
  claim meets_every(result, needs)

  var is_kept = List.filled(drive_count, false)
  for drive in chosen { is_kept[drive] = true }
  for drive in chosen {
    invariant every other, kept in is_kept { chosen.has(other) or not kept }
    invariant every need in needs {
      any other in need { is_set(is_kept, other) }
    }

    is_kept[drive] = false
    is_kept[drive] = needs.any(need => not need.any(other => is_kept[other]))
  }

  chosen.filter(drive => is_kept[drive])
}

type Search {
  best: List<Size>,
  chosen: List<Size> = [],
  is_ruled_out: List<Bool>,  // every cover with this drive and those chosen has been tried
  steps_left: Int,
  was_cut_short: Bool = false,
}

// Tries the ways to add to the chosen drives. `open` has the indexes of the needs they don't meet.
fn Search.extend(edit self, needs: [Need], open: [Size]) {
  proved require every index in open { index < needs.size }
  proved require every index, need in needs { open.has(index) or meets(@chosen, need) }
  proved require meets_every(@best, needs)
  claim meets_every(@best, needs) and @best.size <= (old @best).size
  claim @chosen == old @chosen and @is_ruled_out == old @is_ruled_out
  claim @was_cut_short or not old @was_cut_short

  // Unless the search was cut short, no way to go on from the chosen drives beats the best.
  claim @was_cut_short or takes_at_least(@best.size - @chosen.size, needs, open, @is_ruled_out)

  if open.is_empty() {
    if @chosen.size < @best.size { @best = @chosen }
    return
  }

  @steps_left -= @is_ruled_out.size + open.sum(index => needs[index].size)
  if @chosen.size + @lower_bound(needs, open) >= @best.size { return }
  if @steps_left < 0 {
    @was_cut_short = true
    return
  }

  candidates = @candidates(needs, open)
  spec at_first = @is_ruled_out
  for at, drive in candidates {
    invariant meets_every(@best, needs) and @best.size <= (old @best).size
    invariant @chosen == old @chosen and (@was_cut_short or not old @was_cut_short)
    invariant every other, is_out in @is_ruled_out {
      is_out == (at_first[other] or candidates[..at].has(other))
    }

    // No way to finish that has one of the candidates tried so far beats the best.
    invariant @was_cut_short or every rest: List<Size> {
      if would_finish(rest, needs, open, at_first) and meets(rest, candidates[..at]) {
        @chosen.size + rest.size >= @best.size
      }
    }

    left_open = open.filter(index => not needs[index].has(drive))
    @chosen.push(drive)
    @extend(needs, left_open)
    _ = @chosen.pop()
    prove every rest: List<Size> {
      if not @was_cut_short
          and would_finish(rest, needs, open, at_first)
          and not meets(rest, candidates[..at])
          and rest.has(drive) {
        @chosen.size + rest.size >= @best.size
      }
    } by {
      take_out(rest, drive, @best.size - @chosen.size - 1, needs, open, left_open, @is_ruled_out)
    }

    @is_ruled_out[drive] = true
  }

  for at, drive in candidates {
    invariant every other, is_out in @is_ruled_out {
      is_out == (at_first[other] or candidates.has(other) and not candidates[..at].has(other))
    }

    @is_ruled_out[drive] = false
  }
}

// Counts needs that have no drive in common, since each of those takes a drive of its own.
fn Search.lower_bound(self, needs: [Need], open: [Size]) -> Int {
  claim takes_at_least(result, needs, open, @is_ruled_out)

  var is_taken = List.filled(@is_ruled_out.size, false), count = 0
  for index in open {
    // Any way to finish has a different taken drive for each need that's been counted.
    invariant every rest: List<Size> {
      if would_finish(rest, needs, open, @is_ruled_out) {
        rest.count(drive => is_set(is_taken, drive)) >= count
      }
    }

    if needs[index].any(drive => is_taken[drive]) { continue }
    count += 1
    spec before = is_taken
    for at, drive in needs[index] {
      invariant every other, taken in is_taken {
        taken == (before[other] or needs[index][..at].has(other) and not @is_ruled_out[other])
      }

      is_taken[drive] = not @is_ruled_out[drive]
    }
  }

  count
}

// Returns the drives that are left for the need that has the fewest, with the most useful first.
fn Search.candidates(self, needs: [Need], open: [Size]) -> List<Size> {
  claim every drive in result { not is_set(@is_ruled_out, drive) }

  // There's no way to finish without one of them.
  claim every rest: List<Size> {
    if would_finish(rest, needs, open, @is_ruled_out) { meets(rest, result) }
  }

  var counts = List.filled(@is_ruled_out.size, 0)
  for index in open {
    for drive in needs[index] { counts[drive] += 1 }
  }

  narrowest = open.min_by(index => needs[index].count(drive => not @is_ruled_out[drive]))
    else panic("a need is open")
  needs[narrowest].filter(drive => not @is_ruled_out[drive]).sorted_by(drive => -counts[drive])
}

// Chooses the fewest drives that between them meet every need. A need lists the drives that would
// do for one file. Drives are counted from 0 here, and a lower one is tried first.
//
// This is set cover, for which no fast method is always right. So it starts from a greedy answer,
// and searches for a smaller one until it has ruled that out or has used up its steps.
import graph { UnionFind }

// In rising order, without repeats.
pub type Need = List<Size> where it.size > 0

pub data Cover {
  drives: List<Size>,
  is_fewest: Bool,  // false if the search was cut short
}

// A few seconds' work.
const default_steps = 2_000_000_000

pub fn fewest_drives(needs: [Need], steps: Int = default_steps) -> Cover {
  drive_count = (needs.flat_map(need => copy need).max() else -1) + 1
  var cover = Cover { drives: [], is_fewest: true }, steps_left = steps
  for group in independent_groups(needs) {
    var search = Search {
      best: greedy_cover(group, drive_count),
      is_ruled_out: List.filled(drive_count, false),
      steps_left,
    }

    search.extend(group, List.filled_by(group.size, index => index))
    cover.drives.append(search.best)
    cover.is_fewest = cover.is_fewest and not search.was_cut_short
    steps_left = search.steps_left
  }

  cover
}

// Needs that share no drive, as with unrelated families of clones, can be solved apart. The small
// groups come first, so that one hard group can't use up their steps, and so do the narrow needs
// in each group, which makes `lower_bound` tighter.
fn independent_groups(needs: [Need]) -> List<List<Need>> {
  var families = UnionFind.new()
  for need in needs {
    for drive in need { _ = families.union(need[0], drive) }
  }

  var groups = Map<Size, List<Need>>()
  for need in Set.of(needs).keys().sorted_by(need => need.size) {
    groups.get_or_insert(families.find(need[0]), []).push(need)
  }

  groups.values().sorted_by(group => group.size)
}

fn greedy_cover(needs: [Need], drive_count: Size) -> List<Size> {
  var chosen = List<Size>(), open = copy needs
  while not open.is_empty() {
    var counts = List.filled(drive_count, 0)
    for need in open {
      for drive in need { counts[drive] += 1 }
    }

    best = counts.find_min_by(count => -count) else panic("an open need has a drive")
    chosen.push(best)
    open.retain(need => not need.has(best))
  }

  without_spares(chosen, needs, drive_count)
}

// Later choices can leave an earlier one with nothing that only it has.
fn without_spares(chosen: [Size], needs: [Need], drive_count: Size) -> List<Size> {
  var is_kept = List.filled(drive_count, false)
  for drive in chosen { is_kept[drive] = true }
  for drive in chosen {
    is_kept[drive] = false
    is_kept[drive] = needs.any(need => not need.any(other => is_kept[other]))
  }

  chosen.filter(drive => is_kept[drive])
}

type Search {
  best: List<Size>,
  chosen: List<Size> = [],
  is_ruled_out: List<Bool>,  // every cover with this drive and those chosen has been tried
  steps_left: Int,
  was_cut_short: Bool = false,
}

// Tries the ways to add to the chosen drives. `open` has the indexes of the needs they don't meet.
fn Search.extend(edit self, needs: [Need], open: [Size]) {
  if open.is_empty() {
    if @chosen.size < @best.size { @best = @chosen }
    return
  }

  @steps_left -= @is_ruled_out.size + open.sum(index => needs[index].size)
  if @chosen.size + @lower_bound(needs, open) >= @best.size { return }
  if @steps_left < 0 {
    @was_cut_short = true
    return
  }

  candidates = @candidates(needs, open)
  for drive in candidates {
    @chosen.push(drive)
    @extend(needs, open.filter(index => not needs[index].has(drive)))
    _ = @chosen.pop()
    @is_ruled_out[drive] = true
  }

  for drive in candidates { @is_ruled_out[drive] = false }
}

// Counts needs that have no drive in common, since each of those takes a drive of its own.
fn Search.lower_bound(self, needs: [Need], open: [Size]) -> Int {
  var is_taken = List.filled(@is_ruled_out.size, false), count = 0
  for index in open {
    if needs[index].any(drive => is_taken[drive]) { continue }
    count += 1
    for drive in needs[index] { is_taken[drive] = not @is_ruled_out[drive] }
  }

  count
}

// Returns the drives that are left for the need that has the fewest, with the most useful first.
fn Search.candidates(self, needs: [Need], open: [Size]) -> List<Size> {
  var counts = List.filled(@is_ruled_out.size, 0)
  for index in open {
    for drive in needs[index] { counts[drive] += 1 }
  }

  narrowest = open.min_by(index => needs[index].count(drive => not @is_ruled_out[drive]))
    else panic("a need is open")
  needs[narrowest].filter(drive => not @is_ruled_out[drive]).sorted_by(drive => -counts[drive])
}

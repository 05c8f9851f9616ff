import random

fn meets_all(drives: [Size], needs: [Need]) -> Bool {
  needs.all(need => need.any(drive => drives.has(drive)))
}

// Tries every set of drives.
fn fewest_by_brute_force(needs: [Need], drive_count: Size) -> Int {
  all_drives: List<Size> = List.filled_by(drive_count, drive => drive)
  var fewest = drive_count
  for bits in 0..1 << drive_count {
    drives = all_drives.filter(drive => ((bits >> drive) & 1) == 1)
    if drives.size < fewest and meets_all(drives, needs) { fewest = drives.size }
  }

  fewest
}

fn random_needs(seed: Int, count: Size, drive_count: Size, copies: Size) -> List<Need> {
  var rng = random.new(seed), needs = List<Need>()
  for _ in 0..count {
    var drives = Set<Size>()
    for _ in 0..copies { drives.add(rng.below(drive_count)) }
    needs.push(drives.keys().sorted())
  }

  needs
}

expect fewest_drives([]) == Cover { drives: [], is_fewest: true }
expect fewest_drives([[0, 1, 2]]).drives == [0]

test "passes over the largest drive when two others do it all" {
  needs: List<Need> = [[0, 1], [0, 1, 3], [0, 2], [0, 2, 4], [1, 5], [2, 6]]
  expect fewest_drives(needs).drives.sorted() == [1, 2]
}

test "finds as few drives as trying every set does" {
  var times_greedy_lost = 0
  for seed in 0..600 {
    needs = random_needs(seed, 1 + seed % 30, 9, 2 + seed % 3)
    fewest = fewest_by_brute_force(needs, 9)
    cover = fewest_drives(needs)
    expect cover.is_fewest and meets_all(cover.drives, needs) and cover.drives.size == fewest

    // A search that's cut short still meets every need, and doesn't claim too much.
    for steps in [0, 100, 400] {
      hurried = fewest_drives(needs, steps)
      expect meets_all(hurried.drives, needs)
      expect hurried.drives.size == fewest or not hurried.is_fewest
      if steps == 0 and hurried.drives.size > fewest { times_greedy_lost += 1 }
    }
  }

  expect times_greedy_lost > 10
}

test "many separate families are solved exactly" {
  var needs = List<Need>()
  for first in 0..300 by 3 {
    needs.append([[first, first + 1], [first + 1, first + 2], [first, first + 2]])
  }

  cover = fewest_drives(needs, steps: 1_000_000)
  expect cover.is_fewest and cover.drives.size == 200
}

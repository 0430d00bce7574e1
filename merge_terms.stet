// The terms that the claims about merges are written in. None of this is compiled.

part of myers

// Where a region ends in the base, in ours and in theirs.
spec fn region_end<T>(region: Region<T>) -> (Int, Int, Int) {
  (
    region.base_at + region.base.size,
    region.ours_at + region.ours.size,
    region.theirs_at + region.theirs.size,
  )
}

spec fn regions_end<T>(regions: [Region<T>]) -> (Int, Int, Int) {
  if regions.is_empty() { (0, 0, 0) } else { region_end(regions[regions.size - 1]) }
}

// A region holds the items that are at its positions, and has at least one.
spec fn is_true_region<T>(region: Region<T>, base: [T], ours: [T], theirs: [T]) -> Bool {
  (x, y, z) = region_end(region)
  x <= base.size
    and y <= ours.size
    and z <= theirs.size
    and identical(region.base, base[region.base_at..x])
    and identical(region.ours, ours[region.ours_at..y])
    and identical(region.theirs, theirs[region.theirs_at..z])
    and region.base.size + region.ours.size + region.theirs.size > 0
}

// Whether the regions cover base[..x], ours[..y] and theirs[..z] once, in order.
pub spec fn covers<T>(
  regions: [Region<T>],
  base: [T],
  ours: [T],
  theirs: [T],
  x: Int,
  y: Int,
  z: Int,
) -> Bool {
  regions_end(regions) == (x, y, z) and every at, region in regions {
    is_true_region(region, base, ours, theirs)
      and (region.base_at, region.ours_at, region.theirs_at)
        == if at == 0 { (0, 0, 0) } else { region_end(regions[at - 1]) }
  }
}

// Whether the run keeps item x of the base as item y of its side.
spec fn keeps_as<T>(run: Run<T>, x: Int, y: Int) -> Bool {
  run.action is :keep
    and run.before_at <= x < run_end(run).0
    and y - x == run.after_at - run.before_at
}

// Whether a script does.
spec fn has_pair<T>(runs: [Run<T>], x: Int, y: Int) -> Bool {
  any run in runs { keeps_as(run, x, y) }
}

// Whether a script keeps item x of the base.
spec fn is_kept<T>(runs: [Run<T>], x: Int) -> Bool {
  any run in runs { run.action is :keep and run.before_at <= x < run_end(run).0 }
}

// Whether a script keeps the base's items in x..x_end as its side's in y..y_end, with no edit among
// them.
spec fn keeps<T>(runs: [Run<T>], x: Int, y: Int, x_end: Int, y_end: Int) -> Bool {
  x_end - x == y_end - y
    and (x == x_end or any run in runs { keeps_as(run, x, y) and x_end <= run_end(run).0 })
}

// Whether a script deletes any of the base's items in x..x_end, or inserts among or next to them.
internal spec fn changes<T>(runs: [Run<T>], x: Int, x_end: Int) -> Bool {
  any run in runs {
    run.action is not :keep and x <= run.before_at and run_end(run).0 <= x_end
  }
}

// Whether a script inserts all of its side's items in y..y_end.
spec fn inserts<T>(runs: [Run<T>], y: Int, y_end: Int) -> Bool {
  every run in runs {
    run.action is not :keep or max(y, run.after_at) >= min(y_end, run_end(run).1)
  }
}

// Whether two scripts keep the same pairs for the base's items in x..x_end.
spec fn keep_the_same<T>(runs: [Run<T>], others: [Run<T>], x: Int, x_end: Int) -> Bool {
  every a in x..x_end {
    every b: Int { has_pair(runs, a, b) == has_pair(others, a, b) }
  }
}

// Where the two sequences end.
spec fn placements_end(placements: [Placement]) -> (Int, Int) {
  if placements.is_empty() { (0, 0) } else { match_end(placements[placements.size - 1].diffed) }
}

spec fn is_unmoved(placements: [Placement], at: Int) -> Bool {
  0 <= at < placements.size and placements[at].diffed == placements[at].earliest
}

// Whether the diff keeps item x of the base, and keeping the earliest items doesn't move its pair.
// The item is fixed if that's true of both sides.
spec fn stays(placements: [Placement], x: Int) -> Bool {
  any at, each in placements {
    is_unmoved(placements, at) and each.diffed.before_at <= x < match_end(each.diffed).0
  }
}

// Whether the base's items in x..x_end have such an item on each side, or else its start or end.
spec fn encloses(placements: [Placement], x: Int, x_end: Int) -> Bool {
  x <= x_end
    and (x == 0 or stays(placements, x - 1))
    and (x_end == placements_end(placements).0 or stays(placements, x_end))
}

// Whether they lie between fixed items, so that they're one part of a merge or several in a row.
internal spec fn is_part(ours: [Placement], theirs: [Placement], x: Int, x_end: Int) -> Bool {
  encloses(ours, x, x_end) and encloses(theirs, x, x_end)
}

// Whether a script keeps just what a diff does in a part, and the item on each side of it.
spec fn is_as_diffed<T>(runs: [Run<T>], diffed: [Run<T>], x: Int, x_end: Int) -> Bool {
  keep_the_same(runs, diffed, x - 1, x_end + 1)
    and 0 <= x <= x_end <= end_of(diffed).0
    and (x == 0 or is_kept(diffed, x - 1))
    and (x_end == end_of(diffed).0 or is_kept(diffed, x_end))
}

// Whether a region has any of the base's items in x..x_end, or is among or next to them.
spec fn touches<T>(region: Region<T>, x: Int, x_end: Int) -> Bool {
  region.base_at <= x_end and x <= region_end(region).0
}

// Whether all that a region has of this part is either kept by both diffs, and so merged as ours,
// or inserted by their diff and merged as theirs.
internal spec fn follows_their_diff<T>(
  region: Region<T>,
  our_diff: [Run<T>],
  their_diff: [Run<T>],
  x: Int,
  x_end: Int,
) -> Bool {
  if region.kind is :unchanged {
    every at in max(x, region.base_at)..min(x_end, region_end(region).0) {
      has_pair(our_diff, at, at - region.base_at + region.ours_at)
        and has_pair(their_diff, at, at - region.base_at + region.theirs_at)
    }
  } else {
    not touches(region, x, x_end)
      or (region.kind is :theirs and inserts(their_diff, region.theirs_at, region_end(region).2))
  }
}

// Whether the two sides have equally many items, equal pair by pair.
spec fn is_alike<T>(region: Region<T>, equal: Equality<T>) -> Bool {
  region.ours.size == region.theirs.size
    and every at, item in region.ours { equal(item, region.theirs[at]) }
}

// Whether a region's kind is true of what the two scripts do there. If it was split off a conflict,
// the changes are that conflict's.
spec fn is_judged<T>(
  region: Region<T>,
  is_split: Bool,
  our_runs: [Run<T>],
  their_runs: [Run<T>],
  equal: Equality<T>,
) -> Bool {
  (x, y, z) = (region.base_at, region.ours_at, region.theirs_at)
  (x_end, y_end, z_end) = region_end(region)
  (we_keep, they_keep) =
    (keeps(our_runs, x, y, x_end, y_end), keeps(their_runs, x, z, x_end, z_end))
  (we_change, they_change) = (changes(our_runs, x, x_end), changes(their_runs, x, x_end))
  (region.kind is :unchanged or none_kept_by_both(our_runs, their_runs, x, x_end))
    and match region.kind {
      :unchanged => we_keep and they_keep
      :ours => we_change and they_keep and inserts(our_runs, y, y_end)
      :theirs => they_change and we_keep and inserts(their_runs, z, z_end)
      :shared => is_alike(region, equal) and (is_split or (we_change and they_change))
      :conflict => we_change and they_change and not is_alike(region, equal)
    }
}

pub spec fn are_judged<T>(
  regions: [Region<T>],
  our_runs: [Run<T>],
  their_runs: [Run<T>],
  equal: Equality<T>,
) -> Bool {
  every at, region in regions {
    is_judged(region, is_split_off(regions, at), our_runs, their_runs, equal)
  }
}

spec fn none_kept_by_both<T>(our_runs: [Run<T>], their_runs: [Run<T>], x: Int, x_end: Int) -> Bool {
  every at in x..x_end { not (is_kept(our_runs, at) and is_kept(their_runs, at)) }
}

// Whether unchanged regions take turns with the others, apart from those split off a conflict.
pub spec fn take_turns<T>(regions: [Region<T>]) -> Bool {
  every at in 1..regions.size {
    (regions[at - 1].kind is :unchanged) != (regions[at].kind is :unchanged)
      or is_split_from(regions[at - 1], regions[at])
      or is_split_from(regions[at], regions[at - 1])
  }
}

spec fn is_split_off<T>(regions: [Region<T>], at: Int) -> Bool {
  (0 < at < regions.size and is_split_from(regions[at], regions[at - 1]))
    or (0 <= at < regions.size - 1 and is_split_from(regions[at], regions[at + 1]))
}

// Whether a region is the shared items that were split off this neighbor.
spec fn is_split_from<T>(region: Region<T>, neighbor: Region<T>) -> Bool {
  region.kind is :shared and region.base.is_empty() and neighbor.kind is :conflict
}

// Whether each edit of ours is in one shared region with any of theirs that's in the same place.
pub spec fn are_shared_once<T>(
  regions: [Region<T>],
  our_runs: [Run<T>],
  their_runs: [Run<T>],
) -> Bool {
  every our_run in our_runs {
    every their_run in their_runs {
      if edit_same_place(our_run, their_run) { share_a_region(regions, our_run, their_run) }
    }
  }
}

// Whether two runs are insertions or deletions that overlap or touch in the base.
spec fn edit_same_place<T>(our_run: Run<T>, their_run: Run<T>) -> Bool {
  our_run.action is not :keep
    and their_run.action is not :keep
    and max(our_run.before_at, their_run.before_at) <= min(run_end(our_run).0, run_end(their_run).0)
}

spec fn share_a_region<T>(regions: [Region<T>], our_run: Run<T>, their_run: Run<T>) -> Bool {
  any region in regions {
    (x_end, y_end, z_end) = region_end(region)
    region.kind is :shared
      and is_within(our_run, region.base_at, region.ours_at, x_end, y_end)
      and is_within(their_run, region.base_at, region.theirs_at, x_end, z_end)
  }
}

// Whether all of a run is in x..x_end of the base, and in y..y_end of its side.
spec fn is_within<T>(run: Run<T>, x: Int, y: Int, x_end: Int, y_end: Int) -> Bool {
  x <= run.before_at and y <= run.after_at and run_end(run).0 <= x_end and run_end(run).1 <= y_end
}

pub spec fn conflicts_in<T>(regions: [Region<T>]) -> Int {
  regions.count(region => region.kind is :conflict)
}

// The merged sequence, where each conflict takes the next of the choices.
pub spec fn joined<T>(regions: [Region<T>], choices: [Choice<T>]) -> [T] {
  decreases regions.size

  last = regions.last() else return []
  earlier = regions[..regions.size - 1]
  joined(earlier, choices) + region_output(last, choices.get(conflicts_in(earlier)))
}

spec fn region_output<T>(region: Region<T>, choice: Choice<T>?) -> [T] {
  if region.kind is :theirs { return region.theirs }
  if region.kind is not :conflict { return region.ours }
  match choice {
    some(:ours) => region.ours
    some(:theirs) => region.theirs
    some(:items(items)) => items
    none => []
  }
}

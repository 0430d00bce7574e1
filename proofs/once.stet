// Why edits that both sides made in the same place are merged once.

part of myers

pub proof fn shares_once<T>(
  regions: [Region<T>],
  base: [T],
  ours: [T],
  theirs: [T],
  our_runs: [Run<T>],
  their_runs: [Run<T>],
  equal: Equality<T>,
) {
  require covers(regions, base, ours, theirs, base.size, ours.size, theirs.size)
  require are_judged(regions, our_runs, their_runs, equal)
  require take_turns(regions), conflicts_in(regions) == 0
  require is_side(our_runs, base.size, ours.size), is_side(their_runs, base.size, theirs.size)
  claim are_shared_once(regions, our_runs, their_runs)

  prove every i, our_run in our_runs {
    every j, their_run in their_runs {
      if edit_same_place(our_run, their_run) { share_a_region(regions, our_run, their_run) }
    }
  } by {
    in_one_region(regions, base, ours, theirs, our_runs, their_runs, equal, i, j)
  }
}

// No unchanged region can come between the two edits, so both are in the region that's just before
// the next unchanged one.
proof fn in_one_region<T>(
  regions: [Region<T>],
  base: [T],
  ours: [T],
  theirs: [T],
  our_runs: [Run<T>],
  their_runs: [Run<T>],
  equal: Equality<T>,
  i: Int,
  j: Int,
) {
  require covers(regions, base, ours, theirs, base.size, ours.size, theirs.size)
  require are_judged(regions, our_runs, their_runs, equal)
  require take_turns(regions), conflicts_in(regions) == 0
  require is_side(our_runs, base.size, ours.size), is_side(their_runs, base.size, theirs.size)
  require 0 <= i < our_runs.size, 0 <= j < their_runs.size
  claim if edit_same_place(our_runs[i], their_runs[j]) {
    share_a_region(regions, our_runs[i], their_runs[j])
  }

  if edit_same_place(our_runs[i], their_runs[j]) {
    spec place = max(our_runs[i].before_at, their_runs[j].before_at)
    prove every region in regions {
      if region.kind is :unchanged | :theirs {
        is_outside(our_runs[i], region.base_at, region.ours_at, region.base.size)
      }
    } by {
      edit_is_not_kept(our_runs, i, region.base_at, region.ours_at, region.base.size)
    }

    prove every region in regions {
      if region.kind is :unchanged | :ours {
        is_outside(their_runs[j], region.base_at, region.theirs_at, region.base.size)
      }
    } by {
      // Their edit is outside what they keep, just as ours is.
      edit_is_not_kept(their_runs, j, region.base_at, region.theirs_at, region.base.size)
    }

    spec next = regions.find_where(region => region.kind is :unchanged and region.base_at >= place)
      else regions.size
    prove every region in regions {
      if region.kind is :unchanged {
        region.base.size > 0 and region.base.size == region.ours.size == region.theirs.size
      }
    }

    spec home = regions[next - 1]

    // Both edits end by the end of that region, and start after the unchanged one before it.
    prove max(run_end(our_runs[i]).0, run_end(their_runs[j]).0) <= region_end(home).0
      and run_end(our_runs[i]).1 <= region_end(home).1
      and run_end(their_runs[j]).1 <= region_end(home).2
    prove next == 1 or (regions[next - 2].kind is :unchanged and regions[next - 2].base_at < place)

    // Both sides changed that region, and there are no conflicts.
    prove home.kind is :shared
  }
}

// Whether a run is all before or all after the `size` pairs from (x, y) on, if there are any.
spec fn is_outside<T>(run: Run<T>, x: Int, y: Int, size: Int) -> Bool {
  size == 0
    or (run_end(run).0 <= x and run_end(run).1 <= y)
    or (x + size <= run.before_at and y + size <= run.after_at)
}

proof fn edit_is_not_kept<T>(runs: [Run<T>], at: Int, x: Int, y: Int, size: Int) {
  require is_chain(runs), 0 <= at < runs.size, runs[at].action is not :keep
  claim if keeps(runs, x, y, x + size, y + size) { is_outside(runs[at], x, y, size) }
}

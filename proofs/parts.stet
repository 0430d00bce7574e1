// Why a part of a merge where only they have edits gets just what their diff does.

part of myers

pub proof fn gives_their_part<T>(
  regions: [Region<T>],
  base: [T],
  ours: [T],
  theirs: [T],
  our_runs: [Run<T>],
  their_runs: [Run<T>],
  our_diff: [Run<T>],
  their_diff: [Run<T>],
  equal: Equality<T>,
  x: Int,
  x_end: Int,
) {
  require covers(regions, base, ours, theirs, base.size, ours.size, theirs.size)
  require are_judged(regions, our_runs, their_runs, equal), take_turns(regions)
  require is_side(our_runs, base.size, ours.size), is_side(their_runs, base.size, theirs.size)
  require is_side(our_diff, base.size, ours.size), is_side(their_diff, base.size, theirs.size)
  require is_as_diffed(our_runs, our_diff, x, x_end), not changes(our_diff, x, x_end)
  require is_as_diffed(their_runs, their_diff, x, x_end)
  claim every region in regions { follows_their_diff(region, our_diff, their_diff, x, x_end) }

  stays_unedited(our_runs, our_diff, base.size, ours.size, x, x_end)

  // Both scripts keep the fixed item on each side of the part.
  keeps_the_bounds(our_runs, our_diff, x, x_end)
  keeps_the_bounds(their_runs, their_diff, x, x_end)

  // A changed region can't have a fixed item, so if it touches the part, it's inside it.
  prove every region in regions {
    if region.kind is not :unchanged and touches(region, x, x_end) {
      x <= region.base_at and region_end(region).0 <= x_end
    }
  }

  prove every region in regions {
    if touches(region, x, x_end) { region.kind is not :ours | :conflict }
  }

  prove every region in regions {
    if touches(region, x, x_end) { region.kind is :unchanged | :theirs }
  }

  prove every region in regions {
    if region.kind is :unchanged {
      region.base.size > 0 and every a in region.base_at..region_end(region).0 {
        has_pair(our_runs, a, a - region.base_at + region.ours_at)
          and has_pair(their_runs, a, a - region.base_at + region.theirs_at)
      }
    }
  }

  prove every at, region in regions {
    if region.kind is :theirs and touches(region, x, x_end) {
      inserts(their_diff, region.theirs_at, region_end(region).2)
    }
  } by {
    if region.kind is :theirs and touches(region, x, x_end) {
      spec end = region_end(region)

      // Its neighbors are unchanged, so their script has a pair on each side of it.
      prove (at == 0 or regions[at - 1].kind is :unchanged)
        and (at == regions.size - 1 or regions[at + 1].kind is :unchanged)

      inserts_the_same(their_runs, their_diff, region.base_at, region.theirs_at, end.0, end.2)
    }
  }
}

proof fn keeps_the_bounds<T>(runs: [Run<T>], diffed: [Run<T>], x: Int, x_end: Int) {
  require is_as_diffed(runs, diffed, x, x_end)
  claim (x == 0 or is_kept(runs, x - 1)) and (x_end == end_of(diffed).0 or is_kept(runs, x_end))

  if kept_at(diffed, x - 1) is some(y) { prove has_pair(runs, x - 1, y) }
  if kept_at(diffed, x_end) is some(y) { prove has_pair(runs, x_end, y) }
}

// A script that has all the pairs on one diagonal leaves no room for an edit among them.
proof fn stays_unedited<T>(
  runs: [Run<T>],
  diffed: [Run<T>],
  base_size: Int,
  size: Int,
  x: Int,
  x_end: Int,
) {
  require is_side(runs, base_size, size), is_side(diffed, base_size, size)
  require is_as_diffed(runs, diffed, x, x_end), not changes(diffed, x, x_end)
  claim not changes(runs, x, x_end)

  spec y = side_start(diffed, x)
  unedited_is_kept(diffed, x, y, x_end, side_end(diffed, x_end))
  chain_is_ordered(runs)
  if runs.find_where(
    run => run.action is not :keep and x <= run.before_at and run_end(run).0 <= x_end
  ) is some(at) {
    spec a = runs[at].before_at
    spec b = a - x + y
    prove (a, b) == (0, 0) or (has_pair(diffed, a - 1, b - 1) and has_pair(runs, a - 1, b - 1))
    prove (a, b) == (base_size, size) or (has_pair(diffed, a, b) and has_pair(runs, a, b))

    // So the edit would be empty.
    prove b <= runs[at].after_at and run_end(runs[at]).0 <= a and run_end(runs[at]).1 <= b
  }
}

// Between two of its pairs, a script can only keep the side's items as the base's that are there.
proof fn inserts_the_same<T>(
  runs: [Run<T>],
  diffed: [Run<T>],
  x: Int,
  y: Int,
  x_end: Int,
  y_end: Int,
) {
  require is_chain(diffed), is_tidy(diffed), keep_the_same(runs, diffed, x - 1, x_end + 1)
  require inserts(runs, y, y_end), x <= x_end
  require x == 0 or has_pair(runs, x - 1, y - 1)
  require x_end == end_of(diffed).0 or has_pair(runs, x_end, y_end)
  claim inserts(diffed, y, y_end)

  chain_is_ordered(diffed)
  prove x == 0 or has_pair(diffed, x - 1, y - 1)
  if diffed.find_where(
    run => run.action is :keep and max(y, run.after_at) < min(y_end, run_end(run).1)
  ) is some(at) {
    spec b = max(y, diffed[at].after_at)
    spec a = b - diffed[at].after_at + diffed[at].before_at
    prove keeps_as(diffed[at], a, b) and x <= a < x_end

    // Then the other script would keep an item that it inserts.
    prove has_pair(diffed, a, b) and has_pair(runs, a, b)
  }
}

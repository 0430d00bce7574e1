// Why a merge's regions are right.

part of myers

// What the walk needs of a side's script, which is for sequences of these sizes.
spec fn is_side<T>(runs: [Run<T>], base_size: Int, size: Int) -> Bool {
  is_tidy(runs)
    and is_chain(runs)
    and end_of(runs) == (base_size, size)
    and every run in runs { run_end(run).0 <= base_size and run_end(run).1 <= size }
}

// Where the run at this index starts in the base. Past the last one, that's the base's end.
spec fn start_at<T>(runs: [Run<T>], at: Int) -> Int {
  if 0 <= at < runs.size { runs[at].before_at } else { end_of(runs).0 }
}

// A stretch starts where the script does, or just after an item that the run at `first` keeps.
spec fn is_stretch_start<T>(runs: [Run<T>], first: Int, x: Int, y: Int) -> Bool {
  (first, x, y) == (0, 0, 0) or (0 <= first < runs.size and keeps_as(runs[first], x - 1, y - 1))
}

// It ends where the script does, or just before an item that the run at `last` keeps.
spec fn is_stretch_end<T>(runs: [Run<T>], last: Int, x: Int, y: Int) -> Bool {
  (last == runs.size and (x, y) == end_of(runs))
    or (0 <= last < runs.size and keeps_as(runs[last], x, y))
}

// Whether these are the two ends of a stretch. It has no item that both sides keep, and if it's
// between two unchanged regions, some script has gone on to another run.
spec fn is_stretch<T>(our_runs: [Run<T>], their_runs: [Run<T>], first: Edge, last: Edge) -> Bool {
  (start, end) = (first.place, last.place)
  start.base <= end.base
    and first.our_at <= last.our_at
    and first.their_at <= last.their_at
    and is_stretch_start(our_runs, first.our_at, start.base, start.ours)
    and is_stretch_start(their_runs, first.their_at, start.base, start.theirs)
    and is_stretch_end(our_runs, last.our_at, end.base, end.ours)
    and is_stretch_end(their_runs, last.their_at, end.base, end.theirs)
    and none_kept_by_both(our_runs, their_runs, start.base, end.base)
    and (last.our_at == our_runs.size) == (last.their_at == their_runs.size)
    and (start.base == 0 or first.our_at < last.our_at or first.their_at < last.their_at)
}

// What one side has in a stretch, given whether it has any edits there.
spec fn is_side_of_stretch(changed: Bool, x: Int, y: Int, x_end: Int, y_end: Int) -> Bool {
  x <= x_end
    and y <= y_end
    and if changed { x < x_end or y < y_end } else { x_end - x == y_end - y }
}

// What its script does there.
spec fn is_what_it_does<T>(
  runs: [Run<T>],
  changed: Bool,
  x: Int,
  y: Int,
  x_end: Int,
  y_end: Int,
) -> Bool {
  if changed {
    changes(runs, x, x_end)
      and (inserts(runs, y, y_end) or any at in x..x_end { is_kept(runs, at) })
  } else {
    keeps(runs, x, y, x_end, y_end)
  }
}

proof fn side_of_stretch<T>(
  runs: [Run<T>],
  first: Int,
  last: Int,
  x: Int,
  y: Int,
  x_end: Int,
  y_end: Int,
) {
  spec changed = any at in first..last { runs[at].action is not :keep }

  require is_tidy(runs), is_chain(runs), first <= last, x <= x_end
  require is_stretch_start(runs, first, x, y), is_stretch_end(runs, last, x_end, y_end)

  claim is_side_of_stretch(changed, x, y, x_end, y_end)
  claim is_what_it_does(runs, changed, x, y, x_end, y_end)

  // There's an edit between any two kept runs.
  claim changed or x == 0 or last == first or last == runs.size

  chain_is_ordered(runs)

  // A run that keeps one of the side's items here also keeps one of the base's.
  prove every run in runs {
    if run.action is :keep and max(y, run.after_at) < min(y_end, run_end(run).1) {
      max(x, run.before_at) < min(x_end, run_end(run).0) and is_kept(runs, max(x, run.before_at))
    }
  }
}

spec fn Versions.has_place(self, place: Place) -> Bool {
  place.base <= @base.size and place.ours <= @ours.size and place.theirs <= @theirs.size
}

spec fn Versions.has_covered(self, regions: [Region<T>], end: Place) -> Bool {
  covers(regions, @base, @ours, @theirs, end.base, end.ours, end.theirs)
}

// Whether a region is a stretch from `start` to `end`, or some of it, and has the right kind.
spec fn is_of_stretch<T>(
  region: Region<T>,
  is_split: Bool,
  start: Place,
  end: Place,
  we_changed: Bool,
  they_changed: Bool,
  equal: Equality<T>,
) -> Bool {
  has_base = region.base_at == start.base and region_end(region).0 == end.base
  is_whole = (region.base_at, region.ours_at, region.theirs_at)
      == (start.base, start.ours, start.theirs)
    and region_end(region) == (end.base, end.ours, end.theirs)
  match region.kind {
    :unchanged => false
    :ours => we_changed and not they_changed and is_whole
    :theirs => they_changed and not we_changed and is_whole
    :shared => we_changed
      and they_changed
      and (has_base or (is_split and region.base.is_empty()))
      and is_alike(region, equal)
    :conflict => we_changed and they_changed and has_base and not is_alike(region, equal)
  }
}

// Whether the regions are the earlier ones, and then those of a stretch.
spec fn is_with_stretch<T>(
  earlier: [Region<T>],
  regions: [Region<T>],
  start: Place,
  end: Place,
  we_changed: Bool,
  they_changed: Bool,
  equal: Equality<T>,
) -> Bool {
  regions.size >= earlier.size
    and (regions.size > earlier.size) == (we_changed or they_changed)
    and identical(regions[..earlier.size], earlier)
    and take_turns(regions)
    and every at in earlier.size..regions.size {
      is_of_stretch(
        regions[at],
        is_split_off(regions, at),
        start,
        end,
        we_changed,
        they_changed,
        equal,
      )
    }
}

// A stretch can only come first, or after an unchanged region.
spec fn can_take_stretch<T>(regions: [Region<T>]) -> Bool {
  take_turns(regions) and (regions.is_empty() or regions[regions.size - 1].kind is :unchanged)
}

proof fn one_more_stretch<T>(
  our_runs: [Run<T>],
  their_runs: [Run<T>],
  earlier: [Region<T>],
  regions: [Region<T>],
  start: Place,
  end: Place,
  we_changed: Bool,
  they_changed: Bool,
  equal: Equality<T>,
) {
  require are_judged(earlier, our_runs, their_runs, equal)
  require is_with_stretch(earlier, regions, start, end, we_changed, they_changed, equal)
  require is_what_it_does(our_runs, we_changed, start.base, start.ours, end.base, end.ours)
  require is_what_it_does(their_runs, they_changed, start.base, start.theirs, end.base, end.theirs)
  require none_kept_by_both(our_runs, their_runs, start.base, end.base)
  claim are_judged(regions, our_runs, their_runs, equal)
}

// Why a merge's regions are right.

part of myers

// Each run ends by the start of every later one.
spec fn is_ordered<T>(runs: [Run<T>]) -> Bool {
  every j, later in runs {
    every i in 0..j {
      run_end(runs[i]).0 <= later.before_at and run_end(runs[i]).1 <= later.after_at
    }
  }
}

proof fn chain_is_ordered<T>(runs: [Run<T>]) {
  require is_chain(runs)
  decreases runs.size
  claim is_ordered(runs)

  if not runs.is_empty() { chain_is_ordered(runs[..runs.size - 1]) }
}

// What the walk needs of a side's script, which is for sequences of these sizes.
spec fn is_side<T>(runs: [Run<T>], base_size: Int, size: Int) -> Bool {
  is_tidy(runs)
    and is_chain(runs)
    and end_of(runs) == (base_size, size)
    and every run in runs { run_end(run).0 <= base_size and run_end(run).1 <= size }
}

// Where the run at this index starts in the base. Past the last one, that's the base's end.
spec fn start_at<T>(runs: [Run<T>], at: Int) -> Int {
  if 0 <= at < runs.size { runs[at].before_at } else { end_of(runs).0 }
}

// Whether the run keeps item x of the base as item y of its side.
spec fn keeps_as<T>(run: Run<T>, x: Int, y: Int) -> Bool {
  run.action is :keep
    and run.before_at <= x < run_end(run).0
    and y - x == run.after_at - run.before_at
}

// A stretch starts where the script does, or just after an item that the run at `first` keeps.
spec fn is_stretch_start<T>(runs: [Run<T>], first: Int, x: Int, y: Int) -> Bool {
  (first, x, y) == (0, 0, 0) or (0 <= first < runs.size and keeps_as(runs[first], x - 1, y - 1))
}

// It ends where the script does, or just before an item that the run at `last` keeps.
spec fn is_stretch_end<T>(runs: [Run<T>], last: Int, x: Int, y: Int) -> Bool {
  (last == runs.size and (x, y) == end_of(runs))
    or (0 <= last < runs.size and keeps_as(runs[last], x, y))
}

// What one side has in a stretch, given whether it has any edits there.
spec fn is_side_of_stretch(changed: Bool, x: Int, y: Int, x_end: Int, y_end: Int) -> Bool {
  x <= x_end
    and y <= y_end
    and if changed { x < x_end or y < y_end } else { x_end - x == y_end - y }
}

proof fn side_of_stretch<T>(
  runs: [Run<T>],
  first: Int,
  last: Int,
  x: Int,
  y: Int,
  x_end: Int,
  y_end: Int,
) {
  spec changed = any at in first..last { runs[at].action is not :keep }

  require is_tidy(runs), is_chain(runs), first <= last, x <= x_end
  require is_stretch_start(runs, first, x, y), is_stretch_end(runs, last, x_end, y_end)

  claim is_side_of_stretch(changed, x, y, x_end, y_end)

  // With no edits, it's all in one run.
  claim changed or x == x_end or (keeps_as(runs[first], x, y) and x_end <= run_end(runs[first]).0)

  chain_is_ordered(runs)
  prove if first + 1 < last {
    runs[first].action is not :keep or runs[first + 1].action is not :keep
  }
}

spec fn Versions.has_place(self, place: Place) -> Bool {
  place.base <= @base.size and place.ours <= @ours.size and place.theirs <= @theirs.size
}

spec fn Versions.has_covered(self, regions: [Region<T>], end: Place) -> Bool {
  covers(regions, @base, @ours, @theirs, end.base, end.ours, end.theirs)
}

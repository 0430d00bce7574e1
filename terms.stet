// The terms that the claims about scripts and hunks are written in. None of this is compiled.

part of myers

// Where a run ends in each sequence.
spec fn run_end<T>(run: Run<T>) -> (Int, Int) {
  match run.action {
    :keep => (run.before_at + run.items.size, run.after_at + run.items.size)
    :delete => (run.before_at + run.items.size, run.after_at)
    :insert => (run.before_at, run.after_at + run.items.size)
  }
}

spec fn end_of<T>(runs: [Run<T>]) -> (Int, Int) {
  if runs.is_empty() { (0, 0) } else { run_end(runs[runs.size - 1]) }
}

// The first run starts at the start of both sequences, and each other where the one before it ends.
spec fn is_chain<T>(runs: [Run<T>]) -> Bool {
  every at, run in runs {
    (run.before_at, run.after_at) == if at == 0 { (0, 0) } else { run_end(runs[at - 1]) }
  }
}

// No run is empty, neighbors have different actions, and no deletion follows an insertion.
pub spec fn is_tidy<T>(runs: [Run<T>]) -> Bool {
  every at, run in runs {
    not run.items.is_empty()
      and (at == 0 or runs[at - 1].action != run.action)
      and (at == 0 or not (runs[at - 1].action is :insert and run.action is :delete))
  }
}

// A run holds the items that are at its position, and only keeps items that match.
spec fn is_true_run<T>(run: Run<T>, before: [T], after: [T], equal: Equality<T>) -> Bool {
  (x, y) = run_end(run)
  x <= before.size
    and y <= after.size
    and identical(
      run.items,
      if run.action is :insert { after[run.after_at..y] } else { before[run.before_at..x] },
    )
    and (run.action is not :keep
      or is_diagonal(before, after, equal, run.before_at, run.after_at, run.items.size))
}

// Whether the runs turn before[..x] into after[..y].
pub spec fn is_script<T>(
  runs: [Run<T>],
  before: [T],
  after: [T],
  equal: Equality<T>,
  x: Int,
  y: Int,
) -> Bool {
  is_chain(runs)
    and end_of(runs) == (x, y)
    and every run in runs { is_true_run(run, before, after, equal) }
}

pub spec fn edits_in<T>(runs: [Run<T>]) -> Int {
  runs.sum(run => if run.action is :keep { 0 } else { run.items.size })
}

// What applying some runs adds to the result.
pub spec fn output<T>(before: [T], runs: [Run<T>]) -> [T] {
  runs.flat_map(run => run_output(before, run))
}

spec fn run_output<T>(before: [T], run: Run<T>) -> [T] {
  match run.action {
    :keep => part_of(before, run.before_at, run.before_at + run.items.size)
    :delete => []
    :insert => run.items
  }
}

spec fn part_of<T>(items: [T], start: Int, end: Int) -> [T] {
  if 0 <= start <= end <= items.size { items[start..end] } else { [] }
}

// Each item is one that the equality accepts in place of the wanted item, or is that very item.
pub spec fn is_as_good<T>(items: [T], wanted: [T], equal: Equality<T>) -> Bool {
  items.size == wanted.size
    and every at, item in items { equal(item, wanted[at]) or identical(item, wanted[at]) }
}

// Where the last hunk ends in the first sequence.
spec fn hunks_end<T>(hunks: [Hunk<T>]) -> Int {
  if hunks.last() is some(last) { last.before_at + last.before_size } else { 0 }
}

// The hunks are for a sequence of this size, and are in order with a gap between each two.
pub spec fn can_apply<T>(hunks: [Hunk<T>], size: Int) -> Bool {
  every at, hunk in hunks {
    hunk.source_size == size
      and (at == 0 or hunks[at - 1].before_at + hunks[at - 1].before_size < hunk.before_at)
  }
}

// What before[..end] becomes when each hunk's part of it is replaced by that hunk's output.
pub spec fn patched<T>(before: [T], hunks: [Hunk<T>], end: Int) -> [T] {
  decreases hunks.size

  last = hunks.last() else return part_of(before, 0, end)
  patched(before, hunks[..hunks.size - 1], last.before_at)
    + output(before, last.runs)
    + part_of(before, hunks_end(hunks), end)
}

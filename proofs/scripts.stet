// What follows from being a script, however it was found.

part of myers

// Applying a script gives the second sequence.
pub proof fn gives_after<T>(
  runs: [Run<T>],
  before: [T],
  after: [T],
  equal: Equality<T>,
  x: Int,
  y: Int,
) {
  require is_script(runs, before, after, equal, x, y)
  decreases runs.size
  claim 0 <= y <= after.size and is_as_good(output(before, runs), after[..y], equal)

  if runs.last() is some(last) {
    earlier = runs[..runs.size - 1]
    gives_after(earlier, before, after, equal, last.before_at, last.after_at)
  }
}

// No script beats the table.
pub proof fn has_enough_edits<T>(
  runs: [Run<T>],
  before: [T],
  after: [T],
  equal: Equality<T>,
  x: Int,
  y: Int,
) {
  require is_script(runs, before, after, equal, x, y)
  decreases runs.size
  claim edits_in(runs) >= x + y - 2 * lcs(before, after, equal, 0, 0, x, y)

  if runs.last() is some(last) {
    has_enough_edits(runs[..runs.size - 1], before, after, equal, last.before_at, last.after_at)
    cut(before, after, equal, 0, 0, last.before_at, last.after_at, x, y)
    if last.action is :keep {
      common_suffix(before, after, equal, 0, 0, x, y, last.items.size)
    }
  }
}

// Each run ends by the start of every later one.
spec fn is_ordered<T>(runs: [Run<T>]) -> Bool {
  every j, later in runs {
    every i in 0..j {
      run_end(runs[i]).0 <= later.before_at and run_end(runs[i]).1 <= later.after_at
    }
  }
}

proof fn chain_is_ordered<T>(runs: [Run<T>]) {
  require is_chain(runs)
  decreases runs.size
  claim is_ordered(runs)

  if not runs.is_empty() { chain_is_ordered(runs[..runs.size - 1]) }
}

// A script doesn't keep the items that one of its runs deletes.
proof fn only_kept_runs_keep<T>(runs: [Run<T>], at: Int) {
  require is_chain(runs), 0 <= at < runs.size
  claim runs[at].action is :keep
    or every x in runs[at].before_at..run_end(runs[at]).0 { not is_kept(runs, x) }
}

// A script with no edits is at most one run, which is kept.
proof fn has_no_changes<T>(runs: [Run<T>]) {
  require is_tidy(runs), edits_in(runs) == 0
  claim every run in runs { run.action is :keep }
  claim runs.size <= 1
}

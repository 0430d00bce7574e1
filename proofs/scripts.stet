// What follows from being a script, however it was found.

part of myers

// Applying a script gives the second sequence.
pub proof fn gives_after<T>(
  runs: [Run<T>],
  before: [T],
  after: [T],
  equal: Equality<T>,
  x: Int,
  y: Int,
) {
  require is_script(runs, before, after, equal, x, y)
  decreases runs.size
  claim 0 <= y <= after.size and is_as_good(output(before, runs), after[..y], equal)

  if runs.last() is some(last) {
    earlier = runs[..runs.size - 1]
    gives_after(earlier, before, after, equal, last.before_at, last.after_at)
  }
}

// No script beats the table.
pub proof fn has_enough_edits<T>(
  runs: [Run<T>],
  before: [T],
  after: [T],
  equal: Equality<T>,
  x: Int,
  y: Int,
) {
  require is_script(runs, before, after, equal, x, y)
  decreases runs.size
  claim edits_in(runs) >= x + y - 2 * lcs(before, after, equal, 0, 0, x, y)

  if runs.last() is some(last) {
    has_enough_edits(runs[..runs.size - 1], before, after, equal, last.before_at, last.after_at)
    cut(before, after, equal, 0, 0, last.before_at, last.after_at, x, y)
    if last.action is :keep {
      common_suffix(before, after, equal, 0, 0, x, y, last.items.size)
    }
  }
}

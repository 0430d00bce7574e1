// What follows from the pairs of items that a script keeps, however it was found.

part of myers

// Whether a match pairs item x of the base with item y of its side.
spec fn holds(each: Match, x: Int, y: Int) -> Bool {
  each.before_at <= x < match_end(each).0 and y - x == each.after_at - each.before_at
}

spec fn any_holds(matches: [Match], x: Int, y: Int) -> Bool {
  any each in matches { holds(each, x, y) }
}

spec fn hold_the_same(matches: [Match], others: [Match]) -> Bool {
  every x: Int {
    every y: Int { any_holds(matches, x, y) == any_holds(others, x, y) }
  }
}

// Whether a script keeps the pairs in these matches, and no others.
spec fn keeps_just<T>(runs: [Run<T>], matches: [Match]) -> Bool {
  every x: Int {
    every y: Int { has_pair(runs, x, y) == any_holds(matches, x, y) }
  }
}

proof fn still_the_same(found: [Match], next: [Match], matches: [Match], at: Int) {
  require 0 <= at < matches.size, hold_the_same(found, matches[..at])
  require is_with_match(found, next, matches[at].before_at, matches[at].after_at, matches[at].size)
  claim hold_the_same(next, matches[..at + 1])
}

proof fn keeps_its_matches<T>(runs: [Run<T>]) {
  claim keeps_just(runs, matches_in(runs))

  prove every x: Int {
    every y: Int { has_pair(runs, x, y) == any_holds(matches_in(runs), x, y) }
  }
}

// No other run keeps a run's items of the base, or carries on where a kept one ends.
proof fn pairs_of_run<T>(runs: [Run<T>], at: Int) {
  require is_chain(runs), is_tidy(runs), 0 <= at < runs.size
  claim every x in runs[at].before_at..run_end(runs[at]).0 {
    every y: Int { has_pair(runs, x, y) == keeps_as(runs[at], x, y) }
  }

  claim if runs[at].action is :keep { not has_pair(runs, run_end(runs[at]).0, run_end(runs[at]).1) }

  chain_is_ordered(runs)
}

// Where a side has an item of the base that its script keeps.
spec fn kept_at<T>(runs: [Run<T>], x: Int) -> Int? {
  claim (result is not none) == is_kept(runs, x)
  claim if result is some(y) { has_pair(runs, x, y) }

  at = try runs.find_where(run => run.action is :keep and run.before_at <= x < run_end(run).0)
  x - runs[at].before_at + runs[at].after_at
}

// Where a part starts in a side, and where it ends.
spec fn side_start<T>(runs: [Run<T>], x: Int) -> Int { (kept_at(runs, x - 1) else -1) + 1 }

spec fn side_end<T>(runs: [Run<T>], x_end: Int) -> Int { kept_at(runs, x_end) else end_of(runs).1 }

// With no edits between two of its pairs, a script keeps all that's between them.
proof fn unedited_is_kept<T>(runs: [Run<T>], x: Int, y: Int, x_end: Int, y_end: Int) {
  require is_tidy(runs), is_chain(runs), x <= x_end, not changes(runs, x, x_end)
  require (x, y) == (0, 0) or has_pair(runs, x - 1, y - 1)
  require (x_end, y_end) == end_of(runs) or has_pair(runs, x_end, y_end)
  claim x_end - x == y_end - y and every a in x..x_end { has_pair(runs, a, a - x + y) }
  claim keeps(runs, x, y, x_end, y_end)

  spec first = runs.find_where(run => keeps_as(run, x - 1, y - 1)) else 0
  spec last = runs.find_where(run => keeps_as(run, x_end, y_end)) else runs.size
  side_of_stretch(runs, first, last, x, y, x_end, y_end)
}

// A script's pairs decide its runs.
proof fn same_pairs_same_runs<T>(
  runs: [Run<T>],
  others: [Run<T>],
  base: [T],
  side: [T],
  equal: Equality<T>,
  x: Size,
  y: Size,
) {
  require is_tidy(runs), is_script(runs, base, side, equal, x, y)
  require is_tidy(others), is_script(others, base, side, equal, x, y)
  require keep_the_same(runs, others, 0, x)
  claim identical(runs, others)

  same_runs_up_to(runs, others, x, y, min(runs.size, others.size))
}

proof fn same_runs_up_to<T>(runs: [Run<T>], others: [Run<T>], x: Size, y: Size, count: Int) {
  require is_side(runs, x, y), is_side(others, x, y), keep_the_same(runs, others, 0, x)
  require 0 <= count <= min(runs.size, others.size)
  decreases count
  claim every at in 0..count {
    runs[at].action == others[at].action and run_end(runs[at]) == run_end(others[at])
  }

  if count > 0 {
    same_runs_up_to(runs, others, x, y, count - 1)
    goes_as_far(runs, others, x, y, count - 1)
    goes_as_far(others, runs, x, y, count - 1)
  }
}

// Neither of two runs that start together can pass the other's end.
proof fn goes_as_far<T>(runs: [Run<T>], others: [Run<T>], x: Size, y: Size, at: Int) {
  require is_side(runs, x, y), is_side(others, x, y), keep_the_same(runs, others, 0, x)
  require 0 <= at < min(runs.size, others.size)
  require (runs[at].before_at, runs[at].after_at) == (others[at].before_at, others[at].after_at)
  claim if runs[at].action is :keep { others[at].action is :keep }
  claim if runs[at].action is :insert { others[at].action is not :delete }
  claim if runs[at].action == others[at].action { others[at].items.size <= runs[at].items.size }

  chain_is_ordered(others)
  pairs_of_run(runs, at)
  spec run = runs[at]

  // The other script has the first pair of this one's next kept run.
  spec next = if run.action is :keep {
    at
  } else if at + 1 < runs.size and runs[at + 1].action is :insert {
    at + 2
  } else {
    at + 1
  }

  if next < runs.size {
    prove has_pair(others, runs[next].before_at, runs[next].after_at)
  }
}

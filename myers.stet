// Shortest diffs between sequences of any type, by the linear-space form of the Myers algorithm.
//
//     script = myers.diff(before, after, (a, b) => a.id == b.id)
//     for run in script.runs { draw(run.action, run.items) }
//     for hunk in script.hunks(3) { draw_hunk(hunk) }  // with 3 items of context

pub module

part hunks

import ./search

pub type Action = keep | delete | insert

// Consecutive items that a script treats alike. They're borrowed from the second sequence if
// they're inserted, and otherwise from the first. The two positions count the items of each
// sequence that come before the run.
pub data Run<T> { action: Action, before_at: Size, after_at: Size, items: [T] }

// Where the run ends in the first sequence. An insertion takes up no room there.
pub fn Run.before_end(self) -> Size {
  @before_at + if @action is :insert { 0 } else { @items.size }
}

// Where the run ends in the second sequence. A deletion takes up no room there.
pub fn Run.after_end(self) -> Size {
  @after_at + if @action is :delete { 0 } else { @items.size }
}

// The runs cover both sequences, in order. None is empty, neighbors have different actions, and
// where items are replaced, the deletion comes before the insertion.
pub type Script<T> { pub readonly runs: List<Run<T>>, before_size: Size }

// A script or a hunk was applied to a sequence that can't be the one that it was made from.
pub data WrongSize { expected: Size, actual: Size }

WrongSize is Shown {
  fn text(self) -> Text {
    "the diff is for a sequence of size {@expected}, and not {@actual}"
  }
}

// Returns a script with the fewest insertions and deletions that turns `before` into `after`.
// `equal` is given an item of `before` and then one of `after`. It can be any test at all, and
// needn't be symmetric or transitive.
pub fn diff<T>(before: [T], after: [T], equal: pure fn(T, T) -> Bool) -> Script<T> {
  var runs = List<Run<T>>(), x: Size = 0, y: Size = 0
  for found in search.matches(before, after, equal) {
    add_run(edit runs, :delete, x, y, before[x..found.before_at])
    add_run(edit runs, :insert, found.before_at, y, after[y..found.after_at])
    x = found.before_at + found.size
    y = found.after_at + found.size
    add_run(edit runs, :keep, found.before_at, found.after_at, before[found.before_at..x])
  }

  add_run(edit runs, :delete, x, y, before[x..])
  add_run(edit runs, :insert, before.size, y, after[y..])
  Script { runs, before_size: before.size }
}

fn add_run<T>(
  edit runs: List<Run<T>>,
  action: Action,
  before_at: Size,
  after_at: Size,
  items: [T],
) {
  from items

  if not items.is_empty() { runs.push(Run { action, before_at, after_at, items }) }
}

// The number of items that are inserted or deleted. It's 0 if the two sequences are equal.
pub fn Script.edit_count(self) -> Int {
  @runs.sum(run => if run.action is :keep { 0 } else { run.items.size })
}

// Returns the second sequence, given the first. Kept items are copied from `before`, so they keep
// whatever the equality ignored. It goes by position, and only checks the size of `before`.
pub fn Script.apply<T: Copy>(self, before: [T]) -> List<T> fails WrongSize {
  if before.size != @before_size {
    fail WrongSize { expected: @before_size, actual: before.size }
  }

  var out = List<T>()
  add_output(edit out, before, @runs)
  out
}

fn add_output<T: Copy>(edit out: List<T>, before: [T], runs: [Run<T>]) {
  from before, runs

  for run in runs {
    match run.action {
      :keep => out.extend(before[run.before_at..run.before_end()])
      :delete => {}
      :insert => out.extend(run.items)
    }
  }
}

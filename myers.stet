// Shortest diffs between sequences of any type, by the linear-space form of the Myers algorithm.
//
//     script = myers.diff(before, after, (a, b) => a.id == b.id)
//     for run in script.runs { draw(run.action, run.items) }
//     for hunk in script.hunks(3) { draw_hunk(hunk) }  // with 3 items of context

pub module

part hunks
part headings
part merge
part sides
part terms
part merge_terms
part proofs/scripts
part proofs/pairs
part proofs/hunks
part proofs/headings
part proofs/merge
part proofs/sides
part proofs/one_sided
part proofs/once
part proofs/parts

import ./lcs { Equality, common_suffix, cut, is_diagonal, lcs }
import ./matching {
  Match, add_match, are_matches, common, is_match, is_with_match, match_end, matches_end, total,
}
import ./plain
import ./search

pub type Action = keep | delete | insert

// Consecutive items that a script treats alike. They're borrowed from the second sequence if
// they're inserted, and otherwise from the first. The two positions count the items of each
// sequence that come before the run.
pub data Run<T> { action: Action, before_at: Size, after_at: Size, items: [T] }

// Where the run ends in the first sequence. An insertion takes up no room there.
pub fn Run.before_end(self) -> Size {
  @before_at + if @action is :insert { 0 } else { @items.size }
}

// Where the run ends in the second sequence. A deletion takes up no room there.
pub fn Run.after_end(self) -> Size {
  @after_at + if @action is :delete { 0 } else { @items.size }
}

// The runs cover both sequences, in order. None is empty, neighbors have different actions, and
// where items are replaced, the deletion comes before the insertion.
pub type Script<T> { pub readonly runs: List<Run<T>>, before: [T] }
  claim is_tidy(@runs) and is_chain(@runs) and end_of(@runs).0 == @before.size
  claim every run in @runs { run_end(run).0 <= @before.size and run_end(run).1 <= 1 << 56 }
  claim edits_in(@runs) <= 1 << 57  // These two limits are from Size.

// A script or a hunk was applied to a sequence that can't be the one that it was made from.
pub data WrongSize { expected: Size, actual: Size }

WrongSize is Shown {
  fn text(self) -> Text {
    "the diff is for a sequence of size {@expected}, and not {@actual}"
  }
}

// Returns a script with the fewest insertions and deletions that turns `before` into `after`.
// `equal` is given an item of `before` and then one of `after`. It can be any test at all, and
// needn't be symmetric or transitive.
pub fn diff<T>(before: [T], after: [T], equal: pure fn(T, T) -> Bool) -> Script<T> {
  spec longest = lcs(before, after, equal, 0, 0, before.size, after.size)

  claim terminates
  claim never panics except ["deep recursion"]
  claim identical(result.before, before)
  claim is_script(result.runs, before, after, equal, before.size, after.size)
  claim edits_in(result.runs) == before.size + after.size - 2 * longest
  tested claim same as plain_diff

  script_from(before, after, equal, search.matches(before, after, equal))
}

// This decides which of the equally short scripts diff has to give.
fn plain_diff<T>(before: [T], after: [T], equal: Equality<T>) -> Script<T> {
  spec longest = lcs(before, after, equal, 0, 0, before.size, after.size)

  claim terminates
  claim never panics except ["deep recursion"]
  claim identical(result.before, before)
  claim is_script(result.runs, before, after, equal, before.size, after.size)
  claim edits_in(result.runs) == before.size + after.size - 2 * longest

  script_from(before, after, equal, plain.matches(before, after, equal))
}

// The script that keeps these matches.
fn script_from<T>(before: [T], after: [T], equal: Equality<T>, matches: [Match]) -> Script<T> {
  proved require are_matches(before, after, equal, matches, before.size, after.size)
  from before, after
  claim identical(result.before, before)
  claim is_script(result.runs, before, after, equal, before.size, after.size)
  claim edits_in(result.runs) == before.size + after.size - 2 * total(matches)
  claim matches_in(result.runs) == matches

  var runs = List<Run<T>>(), x: Size = 0, y: Size = 0
  runs.reserve_exact(3 * matches.size + 2)
  for at, found in matches {
    invariant x <= before.size and y <= after.size
    invariant if at == 0 { runs.is_empty() } else { (x, y) == match_end(matches[at - 1]) }
    invariant runs.is_empty() or runs[runs.size - 1].action is :keep
    invariant is_tidy(runs) and is_script(runs, before, after, equal, x, y)
    invariant edits_in(runs) == x + y - 2 * total(matches[..at])
    invariant matches_in(runs) == matches[..at]

    add_run(edit runs, :delete, x, y, before[x..found.before_at])
    add_run(edit runs, :insert, found.before_at, y, after[y..found.after_at])
    x = found.before_end()
    y = found.after_end()
    add_run(edit runs, :keep, found.before_at, found.after_at, before[found.before_at..x])
  }

  add_run(edit runs, :delete, x, y, before[x..])
  add_run(edit runs, :insert, before.size, y, after[y..])
  prove edits_in(runs) == before.size + after.size - 2 * total(matches) and total(matches) >= 0
  Script { runs, before }
}

fn add_run<T>(
  edit runs: List<Run<T>>,
  action: Action,
  before_at: Size,
  after_at: Size,
  items: [T],
) {
  from items

  if not items.is_empty() { runs.push(Run { action, before_at, after_at, items }) }
}

// The number of items that are inserted or deleted. It's 0 if the two sequences are equal.
pub fn Script.edit_count(self) -> Int {
  claim never panics
  claim result == edits_in(@runs)

  @runs.sum(run => if run.action is :keep { 0 } else { run.items.size })
}

// Returns the second sequence, given the first. Kept items are copied from `before`, so they keep
// whatever the equality ignored. It goes by position, and only checks the size of `before`.
pub fn Script.apply<T: Copy>(self, before: [T]) -> List<T> fails WrongSize {
  claim never panics
  claim fails == (before.size != @before.size)
  claim if succeeds { identical(result, output(before, @runs)) }

  if before.size != @before.size {
    fail WrongSize { expected: @before.size, actual: before.size }
  }

  var out = List<T>()
  if @runs.last() is some(last) { out.reserve_exact(last.after_end()) }
  add_output(edit out, before, @runs)
  out
}

fn add_output<T: Copy>(edit out: List<T>, before: [T], runs: [Run<T>]) {
  from before, runs
  claim identical(out, old out + output(before, runs))

  for run in runs {
    match run.action {
      :keep => out.extend(before[run.before_at..run.before_end()])
      :delete => {}
      :insert => out.extend(run.items)
    }
  }
}

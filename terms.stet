// The terms that the claims about scripts and hunks are written in. None of this is compiled.

part of myers

// Where a run ends in each sequence.
spec fn run_end<T>(run: Run<T>) -> (Int, Int) {
  match run.action {
    :keep => (run.before_at + run.items.size, run.after_at + run.items.size)
    :delete => (run.before_at + run.items.size, run.after_at)
    :insert => (run.before_at, run.after_at + run.items.size)
  }
}

spec fn end_of<T>(runs: [Run<T>]) -> (Int, Int) {
  if runs.is_empty() { (0, 0) } else { run_end(runs[runs.size - 1]) }
}

// The first run starts at the start of both sequences, and each other where the one before it ends.
spec fn is_chain<T>(runs: [Run<T>]) -> Bool {
  every at, run in runs {
    (run.before_at, run.after_at) == if at == 0 { (0, 0) } else { run_end(runs[at - 1]) }
  }
}

// No run is empty, neighbors have different actions, and no deletion follows an insertion.
pub spec fn is_tidy<T>(runs: [Run<T>]) -> Bool {
  every at, run in runs {
    not run.items.is_empty()
      and (at == 0 or runs[at - 1].action != run.action)
      and (at == 0 or not (runs[at - 1].action is :insert and run.action is :delete))
  }
}

// A run holds the items that are at its position, and only keeps items that match.
spec fn is_true_run<T>(run: Run<T>, before: [T], after: [T], equal: Equality<T>) -> Bool {
  (x, y) = run_end(run)
  x <= before.size
    and y <= after.size
    and identical(
      run.items,
      if run.action is :insert { after[run.after_at..y] } else { before[run.before_at..x] },
    )
    and (run.action is not :keep
      or is_diagonal(before, after, equal, run.before_at, run.after_at, run.items.size))
}

// Whether the runs turn before[..x] into after[..y].
pub spec fn is_script<T>(
  runs: [Run<T>],
  before: [T],
  after: [T],
  equal: Equality<T>,
  x: Int,
  y: Int,
) -> Bool {
  is_chain(runs)
    and end_of(runs) == (x, y)
    and every run in runs { is_true_run(run, before, after, equal) }
}

pub spec fn edits_in<T>(runs: [Run<T>]) -> Int {
  runs.sum(run => if run.action is :keep { 0 } else { run.items.size })
}

// The stretches that the runs keep.
spec fn matches_in<T>(runs: [Run<T>]) -> [Match] {
  runs
    .filter(run => run.action is :keep)
    .map(run => Match { before_at: run.before_at, after_at: run.after_at, size: run.items.size })
}

// What applying some runs adds to the result.
pub spec fn output<T>(before: [T], runs: [Run<T>]) -> [T] {
  runs.flat_map(run => run_output(before, run))
}

spec fn run_output<T>(before: [T], run: Run<T>) -> [T] {
  match run.action {
    :keep => part_of(before, run.before_at, run.before_at + run.items.size)
    :delete => []
    :insert => run.items
  }
}

spec fn part_of<T>(items: [T], start: Int, end: Int) -> [T] {
  if 0 <= start <= end <= items.size { items[start..end] } else { [] }
}

// Each item is one that the equality accepts in place of the wanted item, or is that very item.
pub spec fn is_as_good<T>(items: [T], wanted: [T], equal: Equality<T>) -> Bool {
  items.size == wanted.size
    and every at, item in items { equal(item, wanted[at]) or identical(item, wanted[at]) }
}

// Where the last hunk ends in the first sequence.
spec fn hunks_end<T>(hunks: [Hunk<T>]) -> Int {
  if hunks.last() is some(last) { last.before_at + last.before_size } else { 0 }
}

// The hunks are for a sequence of this size, and are in order with a gap between each two.
pub spec fn can_apply<T>(hunks: [Hunk<T>], size: Int) -> Bool {
  every at, hunk in hunks {
    hunk.source_size == size
      and (at == 0 or hunks[at - 1].before_at + hunks[at - 1].before_size < hunk.before_at)
  }
}

// What before[..end] becomes when each hunk's part of it is replaced by that hunk's output.
pub spec fn patched<T>(before: [T], hunks: [Hunk<T>], end: Int) -> [T] {
  decreases hunks.size

  last = hunks.last() else return part_of(before, 0, end)
  patched(before, hunks[..hunks.size - 1], last.before_at)
    + output(before, last.runs)
    + part_of(before, hunks_end(hunks), end)
}

// A lead is the context that's asked for before a change. These are a rule's leads, one for each
// run that a change could start with.
spec fn leads_by<T>(runs: [Run<T>], lead_of: LeadRule<T>) -> [Int] {
  range_list(0, runs.size)
    .map(at => if 0 < at < runs.size { lead_of(runs[at - 1], runs[at]) } else { 0 })
}

// No run comes before the first, or after the last, so there's no lead there.
spec fn lead_at(leads: [Int], at: Int) -> Int {
  if 0 < at < leads.size { leads[at] } else { 0 }
}

// Whether a run is kept, and has no change on one side or has more items than two contexts take.
spec fn is_break<T>(runs: [Run<T>], at: Int, context: Int, leads: [Int]) -> Bool {
  runs.get(at) is some(run)
    and run.action is :keep
    and (at == 0 or at == runs.size - 1 or run.items.size > context + lead_at(leads, at + 1))
}

// Whether first..end are all the runs from one break to the next.
spec fn is_group<T>(runs: [Run<T>], first: Int, end: Int, context: Int, leads: [Int]) -> Bool {
  (first == 0 or is_break(runs, first - 1, context, leads))
    and (end == runs.size or is_break(runs, end, context, leads))
    and every at in first..end { not is_break(runs, at, context, leads) }
}

// Whether a hunk shows one group, with its lead before it and `context` after it.
spec fn shows_group<T>(runs: [Run<T>], hunk: Hunk<T>, context: Int, leads: [Int]) -> Bool {
  opaque

  any first in 0..runs.size {
    any end in first + 1..=runs.size {
      is_group(runs, first, end, context, leads)
        and shows_runs(runs, hunk, first, end, lead_at(leads, first), context)
    }
  }
}

// Whether each hunk does.
spec fn are_grouped<T>(runs: [Run<T>], hunks: [Hunk<T>], context: Int, leads: [Int]) -> Bool {
  every hunk in hunks { shows_group(runs, hunk, context, leads) }
}

// The leads of hunks that have no headings.
spec fn usual_leads<T>(runs: [Run<T>], context: Context) -> [Int] {
  leads_by(runs, (_, _) => context)
}

// Whether the hunks have just the usual context on each side of their changes.
pub spec fn have_context<T>(runs: [Run<T>], hunks: [Hunk<T>], context: Context) -> Bool {
  are_grouped(runs, hunks, context, usual_leads(runs, context))
}

// Whether a hunk is the runs in first..end, with `lead` items of the run before them and `context`
// of the one after, or all that those have.
spec fn shows_runs<T>(
  runs: [Run<T>],
  hunk: Hunk<T>,
  first: Int,
  end: Int,
  lead: Int,
  context: Int,
) -> Bool {
  require 0 <= first < end <= runs.size

  (above, below) = shown_context(runs, first, end, lead, context)
  own = hunk.runs
  (start, stop) = (min(above, 1), own.size - min(below, 1))
  lead >= 0
    and context >= 0
    and stop - start == end - first
    and identical(own[start..stop], runs[first..end])
    and (above == 0
      or is_kept_slice(own[0], runs[first - 1], runs[first - 1].items.size - above, above))
    and (below == 0 or is_kept_slice(own[stop], runs[end], 0, below))
    and (hunk.before_at, hunk.after_at)
      == (runs[first].before_at - above, runs[first].after_at - above)
    and hunk_end(hunk) == (run_end(runs[end - 1]).0 + below, run_end(runs[end - 1]).1 + below)
}

// How many kept items are shown above the runs in first..end, and how many below them.
spec fn shown_context<T>(
  runs: [Run<T>],
  first: Int,
  end: Int,
  lead: Int,
  context: Int,
) -> (Int, Int) {
  require 0 <= first < end <= runs.size

  (
    if first == 0 { 0 } else { min(lead, runs[first - 1].items.size) },
    if end == runs.size { 0 } else { min(context, runs[end].items.size) },
  )
}

// Whether it's `size` items of a kept run, from `offset` on.
spec fn is_kept_slice<T>(slice: Run<T>, run: Run<T>, offset: Int, size: Int) -> Bool {
  slice.action is :keep
    and (slice.before_at, slice.after_at) == (run.before_at + offset, run.after_at + offset)
    and identical(slice.items, part_of(run.items, offset, offset + size))
}

// Where a hunk ends in each sequence.
spec fn hunk_end<T>(hunk: Hunk<T>) -> (Int, Int) {
  (hunk.before_at + hunk.before_size, hunk.after_at + hunk.after_size)
}

// Whether each deletion and insertion is in some hunk.
spec fn shows_changes<T>(hunks: [Hunk<T>], runs: [Run<T>]) -> Bool {
  every run in runs { run.action is :keep or is_shown(hunks, run) }
}

spec fn is_shown<T>(hunks: [Hunk<T>], run: Run<T>) -> Bool {
  any hunk in hunks { has_run(hunk, run) }
}

spec fn has_run<T>(hunk: Hunk<T>, run: Run<T>) -> Bool {
  any own in hunk.runs { identical(own, run) }
}

// Whether each hunk starts past the end of every earlier one, in both sequences.
spec fn are_apart<T>(hunks: [Hunk<T>]) -> Bool {
  every j, later in hunks {
    every i in 0..j {
      hunk_end(hunks[i]).0 < later.before_at and hunk_end(hunks[i]).1 < later.after_at
    }
  }
}

// Whether a hunk's runs follow on from each other, turn its part of the first sequence into its
// part of the second, and hold the items that are at their positions.
pub spec fn is_true_hunk<T>(hunk: Hunk<T>, before: [T], after: [T], equal: Equality<T>) -> Bool {
  runs = hunk.runs
  not runs.is_empty() and run_end(runs[runs.size - 1]) == hunk_end(hunk) and every at, run in runs {
    is_true_run(run, before, after, equal)
      and not run.items.is_empty()
      and (run.before_at, run.after_at)
        == if at == 0 { (hunk.before_at, hunk.after_at) } else { run_end(runs[at - 1]) }
  }
}

// Whether the kept and deleted runs hold the first sequence's items at their positions.
spec fn are_from<T>(runs: [Run<T>], before: [T]) -> Bool {
  every run in runs {
    run.action is :insert or identical(run.items, part_of(before, run.before_at, run_end(run).0))
  }
}

// An insertion that follows a deletion is part of the same change.
spec fn starts_change<T>(runs: [Run<T>], at: Int) -> Bool {
  0 <= at < runs.size and runs[at].action is not :keep and (at == 0 or runs[at - 1].action is :keep)
}

// Where the first sequence has the heading of the change that starts with this run.
spec fn heading_of<T>(before: [T], change: Run<T>, is_heading: HeadingTest<T>) -> Int? {
  x = change.before_at
  if change.action is :delete and x < before.size and is_heading(before[x]) { return x }
  part_of(before, 0, x).find_last_where(is_heading)
}

// A change's lead is the usual context, or reaches back to its heading if that's further.
pub spec fn heading_lead<T>(
  before: [T],
  change: Run<T>,
  context: Context,
  is_heading: HeadingTest<T>,
) -> Context {
  heading = heading_of(before, change, is_heading) else return context
  max(context, change.before_at - heading)
}

spec fn heading_leads<T>(script: Script<T>, context: Context, is_heading: HeadingTest<T>) -> [Int] {
  script.runs.map(change => heading_lead(script.before, change, context, is_heading))
}

// Whether the hunks have just those leads before their changes, and the usual context after.
pub spec fn are_headed<T>(
  script: Script<T>,
  hunks: [Hunk<T>],
  context: Context,
  is_heading: HeadingTest<T>,
) -> Bool {
  are_grouped(script.runs, hunks, context, heading_leads(script, context, is_heading))
}

// Whether each change that has a heading is in a hunk that starts at that heading or before it.
pub spec fn shows_headings<T>(
  hunks: [Hunk<T>],
  runs: [Run<T>],
  before: [T],
  is_heading: HeadingTest<T>,
) -> Bool {
  every at, run in runs {
    if starts_change(runs, at) and heading_of(before, run, is_heading) is some(heading) {
      any hunk in hunks { hunk.before_at <= heading and has_run(hunk, run) }
    }
  }
}

// Why the hunks do what the script does.

part of myers

// Whether a hunk stands for the script's runs in first..end, and for the context around them.
spec fn is_hunk<T>(
  script: Script<T>,
  hunk: Hunk<T>,
  first: Int,
  end: Int,
  wanted: Int,
  context: Int,
) -> Bool {
  require 0 <= first < end <= script.runs.size

  start = script.runs[first].before_at
  stop = run_end(script.runs[end - 1]).0
  lead = if first == 0 { 0 } else { min(wanted, script.runs[first - 1].items.size) }
  trail = if end == script.runs.size { 0 } else { min(context, script.runs[end].items.size) }
  hunk.source_size == script.before.size
    and hunk.before_at == start - lead
    and hunk.before_at + hunk.before_size == stop + trail
    and identical(
      output(script.before, hunk.runs),
      part_of(script.before, start - lead, start)
        + output(script.before, script.runs[first..end])
        + part_of(script.before, stop, stop + trail),
    )
}

// Past the last hunk, the first sequence is copied as it is.
proof fn past_the_hunks<T>(before: [T], hunks: [Hunk<T>], near: Int, far: Int) {
  require hunks_end(hunks) <= near <= far <= before.size
  claim identical(patched(before, hunks, far), patched(before, hunks, near) + before[near..far])
}

// The script's output up to the end of the kept run that follows is what the hunks give there.
proof fn one_more_hunk<T>(
  script: Script<T>,
  hunks: [Hunk<T>],
  hunk: Hunk<T>,
  first: Int,
  end: Int,
  lead: Int,
  context: Int,
) {
  spec before = script.before
  spec runs = script.runs
  spec through = min(end + 1, runs.size)

  require 0 <= first < end <= runs.size, lead >= 0, context >= 0
  require is_hunk(script, hunk, first, end, lead, context)
  require end == runs.size or runs[end].action is :keep
  require hunks_end(hunks) <= hunk.before_at
  require identical(patched(before, hunks, runs[first].before_at), output(before, runs[..first]))

  claim identical(
    patched(before, hunks + [hunk], run_end(runs[through - 1]).0),
    output(before, runs[..through]),
  )

  past_the_hunks(before, hunks, hunk.before_at, runs[first].before_at)
}

// Whether the hunks all end before the context of a change that starts with this run.
spec fn end_before<T>(hunks: [Hunk<T>], run: Run<T>, lead: Int) -> Bool {
  every hunk in hunks {
    hunk_end(hunk).0 < run.before_at - lead and hunk_end(hunk).1 < run.after_at - lead
  }
}

// The hunk for the next group of runs shows all of its changes, and is apart from the others.
proof fn one_more_group<T>(
  script: Script<T>,
  hunks: [Hunk<T>],
  hunk: Hunk<T>,
  first: Int,
  end: Int,
  context: Int,
  lead_of: LeadRule<T>,
) {
  spec runs = script.runs

  require 0 <= first < end <= runs.size,
    is_group(runs, first, end, context, lead_of),
    shows_runs(runs, hunk, first, end, lead_at(runs, first, lead_of), context)
  require shows_changes(hunks, runs[..first]),
    are_apart(hunks),
    end_before(hunks, runs[first], lead_at(runs, first, lead_of))

  claim is_hunk_of(runs, hunk, context, lead_of) and are_apart(hunks + [hunk])
  claim shows_changes(hunks + [hunk], runs[..min(end + 1, runs.size)])
  claim end + 1 >= runs.size
    or end_before(hunks + [hunk], runs[end + 1], lead_at(runs, end + 1, lead_of))
}

// A hunk of a script is true of the two sequences.
pub proof fn hunk_is_true<T>(
  runs: [Run<T>],
  hunk: Hunk<T>,
  context: Int,
  lead_of: LeadRule<T>,
  before: [T],
  after: [T],
  equal: Equality<T>,
) {
  require is_tidy(runs),
    is_script(runs, before, after, equal, before.size, after.size),
    is_hunk_of(runs, hunk, context, lead_of)
  claim is_true_hunk(hunk, before, after, equal)

  prove every first in 0..runs.size {
    every end in first + 1..=runs.size {
      if is_group(runs, first, end, context, lead_of)
          and shows_runs(runs, hunk, first, end, lead_at(runs, first, lead_of), context) {
        is_true_hunk(hunk, before, after, equal)
      }
    }
  } by {
    if is_group(runs, first, end, context, lead_of)
        and shows_runs(runs, hunk, first, end, lead_at(runs, first, lead_of), context) {
      group_is_true(runs, hunk, first, end, context, lead_of, before, after, equal)
    }
  }
}

proof fn group_is_true<T>(
  runs: [Run<T>],
  hunk: Hunk<T>,
  first: Int,
  end: Int,
  context: Int,
  lead_of: LeadRule<T>,
  before: [T],
  after: [T],
  equal: Equality<T>,
) {
  require is_tidy(runs),
    is_script(runs, before, after, equal, before.size, after.size),
    0 <= first < end <= runs.size
  require is_group(runs, first, end, context, lead_of),
    shows_runs(runs, hunk, first, end, lead_at(runs, first, lead_of), context)
  claim is_true_hunk(hunk, before, after, equal)
}

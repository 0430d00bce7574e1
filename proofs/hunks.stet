// Why the hunks do what the script does.

part of myers

// Whether applying a hunk does what the script's runs in first..end do, and copies their context.
spec fn applies_as_runs<T>(
  script: Script<T>,
  hunk: Hunk<T>,
  first: Int,
  end: Int,
  lead: Int,
  context: Int,
) -> Bool {
  require 0 <= first < end <= script.runs.size

  start = script.runs[first].before_at
  stop = run_end(script.runs[end - 1]).0
  (above, below) = shown_context(script.runs, first, end, lead, context)
  hunk.source_size == script.before.size
    and hunk.before_at == start - above
    and hunk.before_at + hunk.before_size == stop + below
    and identical(
      output(script.before, hunk.runs),
      part_of(script.before, start - above, start)
        + output(script.before, script.runs[first..end])
        + part_of(script.before, stop, stop + below),
    )
}

// Past the last hunk, the first sequence is copied as it is.
proof fn past_the_hunks<T>(before: [T], hunks: [Hunk<T>], near: Int, far: Int) {
  require hunks_end(hunks) <= near <= far <= before.size
  claim identical(patched(before, hunks, far), patched(before, hunks, near) + before[near..far])
}

// The script's output up to the end of the kept run that follows is what the hunks give there.
proof fn one_more_hunk<T>(
  script: Script<T>,
  hunks: [Hunk<T>],
  hunk: Hunk<T>,
  first: Int,
  end: Int,
  lead: Int,
  context: Int,
) {
  spec before = script.before
  spec runs = script.runs
  spec through = min(end + 1, runs.size)

  require 0 <= first < end <= runs.size, lead >= 0, context >= 0
  require applies_as_runs(script, hunk, first, end, lead, context)
  require end == runs.size or runs[end].action is :keep
  require hunks_end(hunks) <= hunk.before_at
  require identical(patched(before, hunks, runs[first].before_at), output(before, runs[..first]))

  claim identical(
    patched(before, hunks + [hunk], run_end(runs[through - 1]).0),
    output(before, runs[..through]),
  )

  past_the_hunks(before, hunks, hunk.before_at, runs[first].before_at)
}

// Whether the hunks all end before the context of a change that starts with this run.
spec fn end_before<T>(hunks: [Hunk<T>], run: Run<T>, lead: Int) -> Bool {
  every hunk in hunks {
    hunk_end(hunk).0 < run.before_at - lead and hunk_end(hunk).1 < run.after_at - lead
  }
}

// The hunk for the next group of runs shows all of its changes, and is apart from the others.
proof fn one_more_group<T>(
  script: Script<T>,
  hunks: [Hunk<T>],
  hunk: Hunk<T>,
  first: Int,
  end: Int,
  context: Int,
  leads: [Int],
) {
  spec runs = script.runs

  require 0 <= first < end <= runs.size,
    is_group(runs, first, end, context, leads),
    shows_runs(runs, hunk, first, end, lead_at(leads, first), context)
  require shows_changes(hunks, runs[..first]),
    are_apart(hunks),
    end_before(hunks, runs[first], lead_at(leads, first))

  claim shows_group(runs, hunk, context, leads) and are_apart(hunks + [hunk])
  claim shows_changes(hunks + [hunk], runs[..min(end + 1, runs.size)])
  claim end + 1 >= runs.size or end_before(hunks + [hunk], runs[end + 1], lead_at(leads, end + 1))
}

// The hunks that have the usual context are true of the two sequences.
pub proof fn usual_hunks_are_true<T>(
  script: Script<T>,
  hunks: [Hunk<T>],
  context: Context,
  after: [T],
  equal: Equality<T>,
) {
  spec leads = usual_leads(script.runs, context)

  require is_script(script.runs, script.before, after, equal, script.before.size, after.size)
  require have_context(script.runs, hunks, context)

  claim every hunk in hunks { is_true_hunk(hunk, script.before, after, equal) } by {
    hunk_is_true(script.runs, hunk, context, leads, script.before, after, equal)
  }
}

// So is any hunk of a script, whatever its lead.
proof fn hunk_is_true<T>(
  runs: [Run<T>],
  hunk: Hunk<T>,
  context: Int,
  leads: [Int],
  before: [T],
  after: [T],
  equal: Equality<T>,
) {
  require is_tidy(runs),
    is_script(runs, before, after, equal, before.size, after.size),
    shows_group(runs, hunk, context, leads)
  claim is_true_hunk(hunk, before, after, equal)

  prove every first in 0..runs.size {
    every end in first + 1..=runs.size {
      if is_group(runs, first, end, context, leads)
          and shows_runs(runs, hunk, first, end, lead_at(leads, first), context) {
        is_true_hunk(hunk, before, after, equal)
      }
    }
  } by {
    if is_group(runs, first, end, context, leads)
        and shows_runs(runs, hunk, first, end, lead_at(leads, first), context) {
      group_is_true(runs, hunk, first, end, context, leads, before, after, equal)
    }
  }
}

proof fn group_is_true<T>(
  runs: [Run<T>],
  hunk: Hunk<T>,
  first: Int,
  end: Int,
  context: Int,
  leads: [Int],
  before: [T],
  after: [T],
  equal: Equality<T>,
) {
  require is_tidy(runs),
    is_script(runs, before, after, equal, before.size, after.size),
    0 <= first < end <= runs.size
  require is_group(runs, first, end, context, leads),
    shows_runs(runs, hunk, first, end, lead_at(leads, first), context)
  claim is_true_hunk(hunk, before, after, equal)
}

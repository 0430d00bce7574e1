// Why it's enough to look for a heading in the kept run before each change.

part of myers

// Whether two lists of leads show as much of any kept run that's just before the run at this index.
spec fn shows_as_much<T>(runs: [Run<T>], at: Int, leads: [Int], others: [Int]) -> Bool {
  kept = runs.get(at - 1) else return true
  kept.action is not :keep
    or min(kept.items.size, lead_at(leads, at)) == min(kept.items.size, lead_at(others, at))
}

// Asking for more than the whole of a kept run makes no difference to a hunk.
proof fn still_shows_group<T>(
  runs: [Run<T>],
  hunk: Hunk<T>,
  context: Context,
  leads: [Int],
  others: [Int],
) {
  require every at in 1..runs.size { shows_as_much(runs, at, leads, others) }
  require shows_group(runs, hunk, context, leads)
  claim shows_group(runs, hunk, context, others)
}

// `reach` only stops short of a heading where it takes the whole kept run.
proof fn reaches_far_enough<T>(
  before: [T],
  kept: Run<T>,
  change: Run<T>,
  first_heading: Int,
  context: Context,
  is_heading: HeadingTest<T>,
) {
  spec size = kept.items.size

  require before.find_where(is_heading) == first_heading, kept.action is :keep
  require are_from([kept, change], before), run_end(kept).0 == change.before_at
  require not change.items.is_empty(), run_end(change).0 <= before.size

  claim min(size, max(context, reach(kept, change, first_heading, is_heading)))
    == min(size, heading_lead(before, change, context, is_heading))
}

// So the hunks are those that searching all the way back from each change would give.
proof fn finds_headings<T>(
  script: Script<T>,
  hunks: [Hunk<T>],
  context: Context,
  is_heading: HeadingTest<T>,
) {
  spec runs = script.runs
  spec wanted = heading_leads(script, context, is_heading)
  spec leads = if script.before.find_where(is_heading) is some(first_heading) {
    leads_by(runs, (kept, change) => max(context, reach(kept, change, first_heading, is_heading)))
  } else {
    usual_leads(runs, context)
  }

  require are_from(runs, script.before), are_grouped(runs, hunks, context, leads)

  claim are_headed(script, hunks, context, is_heading)

  prove every at in 1..runs.size { shows_as_much(runs, at, leads, wanted) } by {
    if script.before.find_where(is_heading) is some(first_heading)
        and runs[at - 1].action is :keep {
      reaches_far_enough(script.before, runs[at - 1], runs[at], first_heading, context, is_heading)
    }
  }

  prove every hunk in hunks { shows_group(runs, hunk, context, wanted) } by {
    still_shows_group(runs, hunk, context, leads, wanted)
  }
}

// Those hunks are true of the two sequences.
pub proof fn headed_hunks_are_true<T>(
  script: Script<T>,
  hunks: [Hunk<T>],
  context: Context,
  is_heading: HeadingTest<T>,
  after: [T],
  equal: Equality<T>,
) {
  spec leads = heading_leads(script, context, is_heading)

  require is_script(script.runs, script.before, after, equal, script.before.size, after.size)
  require are_headed(script, hunks, context, is_heading)

  claim every hunk in hunks { is_true_hunk(hunk, script.before, after, equal) } by {
    hunk_is_true(script.runs, hunk, context, leads, script.before, after, equal)
  }
}

// A change's heading is never before that of the first change in its hunk.
proof fn group_has_heading<T>(
  script: Script<T>,
  first: Int,
  at: Int,
  context: Context,
  is_heading: HeadingTest<T>,
) {
  spec runs = script.runs

  require 0 <= first <= at < runs.size, starts_change(runs, at)

  claim if heading_of(script.before, runs[at], is_heading) is some(heading) {
    runs[first].before_at - heading_lead(script.before, runs[first], context, is_heading) <= heading
  }

  prove every i in first..runs.size { runs[first].before_at <= runs[i].before_at }
}

// Whichever hunk has a change has its heading too.
proof fn hunk_has_heading<T>(
  script: Script<T>,
  hunk: Hunk<T>,
  at: Int,
  heading: Int,
  context: Context,
  is_heading: HeadingTest<T>,
) {
  spec runs = script.runs
  spec leads = heading_leads(script, context, is_heading)

  require starts_change(runs, at), heading_of(script.before, runs[at], is_heading) == heading
  require shows_group(runs, hunk, context, leads), has_run(hunk, runs[at])

  claim hunk.before_at <= heading

  prove every first in 0..runs.size {
    every end in first + 1..=runs.size {
      if is_group(runs, first, end, context, leads)
          and shows_runs(runs, hunk, first, end, lead_at(leads, first), context) {
        hunk.before_at <= heading
      }
    }
  } by {
    if is_group(runs, first, end, context, leads)
        and shows_runs(runs, hunk, first, end, lead_at(leads, first), context) {
      // No later run has this one's positions, so the hunk can't start after it.
      prove every i in at + 1..runs.size {
        runs[at].before_at + runs[at].after_at < runs[i].before_at + runs[i].after_at
      }

      group_has_heading(script, first, at, context, is_heading)
    }
  }
}

// Every change is in some hunk, so it's shown with its heading.
proof fn has_headings<T>(
  script: Script<T>,
  hunks: [Hunk<T>],
  context: Context,
  is_heading: HeadingTest<T>,
) {
  spec runs = script.runs

  require are_headed(script, hunks, context, is_heading), shows_changes(hunks, runs)

  claim shows_headings(hunks, runs, script.before, is_heading)

  prove every at, run in runs {
    every hunk in hunks {
      if starts_change(runs, at)
          and has_run(hunk, run)
          and heading_of(script.before, run, is_heading) is some(heading) {
        hunk.before_at <= heading
      }
    }
  } by {
    if starts_change(runs, at)
        and has_run(hunk, run)
        and heading_of(script.before, run, is_heading) is some(heading) {
      hunk_has_heading(script, hunk, at, heading, context, is_heading)
    }
  }
}

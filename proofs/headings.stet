// Why it's enough to look for a heading in the kept run before each change.

part of myers

// Whether two rules show as much of each kept run that comes before a change.
spec fn lead_alike<T>(runs: [Run<T>], one: LeadRule<T>, other: LeadRule<T>) -> Bool {
  every at in 1..runs.size {
    size = runs[at - 1].items.size
    runs[at - 1].action is not :keep
      or min(size, lead_at(runs, at, one)) == min(size, lead_at(runs, at, other))
  }
}

// Asking for more than the whole of a kept run makes no difference to the hunks.
proof fn same_hunk<T>(
  runs: [Run<T>],
  hunk: Hunk<T>,
  context: Context,
  one: LeadRule<T>,
  other: LeadRule<T>,
) {
  require lead_alike(runs, one, other), is_hunk_of(runs, hunk, context, one)
  claim is_hunk_of(runs, hunk, context, other)
}

// The hunks are those that searching all the way back from each change would give, since `reach`
// only stops short of a heading where it takes the whole kept run.
proof fn finds_headings<T>(
  script: Script<T>,
  hunks: [Hunk<T>],
  context: Context,
  is_heading: HeadingTest<T>,
) {
  spec runs = script.runs
  spec before = script.before

  require are_from(runs, before)
  require every hunk in hunks {
    if before.find_where(is_heading) is some(first_heading) {
      is_hunk_of(
        runs,
        hunk,
        context,
        (kept, change) => max(context, reach(kept, change, first_heading, is_heading)),
      )
    } else {
      is_hunk_of(runs, hunk, context, (_, _) => context)
    }
  }

  claim are_headed(script, hunks, context, is_heading)

  if before.find_where(is_heading) is some(first_heading) {
    same_hunks(
      script,
      hunks,
      context,
      is_heading,
      (kept, change) => max(context, reach(kept, change, first_heading, is_heading)),
    )
  } else {
    same_hunks(script, hunks, context, is_heading, (_, _) => context)
  }
}

// Any rule that shows as much of each kept run as `heading_lead` does gives the right hunks.
proof fn same_hunks<T>(
  script: Script<T>,
  hunks: [Hunk<T>],
  context: Context,
  is_heading: HeadingTest<T>,
  lead_of: LeadRule<T>,
) {
  require lead_alike(
    script.runs,
    lead_of,
    (_, change) => heading_lead(script.before, change, context, is_heading),
  )
  require every hunk in hunks { is_hunk_of(script.runs, hunk, context, lead_of) }
  claim are_headed(script, hunks, context, is_heading)

  prove every hunk in hunks {
    is_hunk_of(
      script.runs,
      hunk,
      context,
      (_, change) => heading_lead(script.before, change, context, is_heading),
    )
  } by {
    same_hunk(
      script.runs,
      hunk,
      context,
      lead_of,
      (_, change) => heading_lead(script.before, change, context, is_heading),
    )
  }
}

// A change's heading is never before that of the first change in its hunk.
proof fn group_has_heading<T>(
  script: Script<T>,
  first: Int,
  at: Int,
  context: Context,
  is_heading: HeadingTest<T>,
) {
  spec runs = script.runs

  require 0 <= first <= at < runs.size, starts_change(runs, at)

  claim if heading_of(script.before, runs[at], is_heading) is some(heading) {
    runs[first].before_at - heading_lead(script.before, runs[first], context, is_heading) <= heading
  }

  prove every i in first..runs.size { runs[first].before_at <= runs[i].before_at }
}

// Whichever hunk has a change has its heading too.
proof fn hunk_has_heading<T>(
  script: Script<T>,
  hunk: Hunk<T>,
  at: Int,
  heading: Int,
  context: Context,
  is_heading: HeadingTest<T>,
  lead_of: LeadRule<T>,
) {
  spec runs = script.runs

  require starts_change(runs, at), heading_of(script.before, runs[at], is_heading) == heading
  require is_hunk_of(runs, hunk, context, lead_of), has_run(hunk, runs[at])
  require every i in 1..runs.size {
    lead_at(runs, i, lead_of) == heading_lead(script.before, runs[i], context, is_heading)
  }

  claim hunk.before_at <= heading

  prove every first in 0..runs.size {
    every end in first + 1..=runs.size {
      if is_group(runs, first, end, context, lead_of)
          and shows_runs(runs, hunk, first, end, lead_at(runs, first, lead_of), context) {
        hunk.before_at <= heading
      }
    }
  } by {
    if is_group(runs, first, end, context, lead_of)
        and shows_runs(runs, hunk, first, end, lead_at(runs, first, lead_of), context) {
      // No later run has this one's positions, so the hunk can't start after it.
      prove every i in at + 1..runs.size {
        runs[at].before_at + runs[at].after_at < runs[i].before_at + runs[i].after_at
      }

      group_has_heading(script, first, at, context, is_heading)
    }
  }
}

// Every change is in some hunk, so it's shown with its heading.
proof fn has_headings<T>(
  script: Script<T>,
  hunks: [Hunk<T>],
  context: Context,
  is_heading: HeadingTest<T>,
) {
  spec runs = script.runs

  require are_headed(script, hunks, context, is_heading), shows_changes(hunks, runs)

  claim shows_headings(hunks, runs, script.before, is_heading)

  prove every at, run in runs {
    every hunk in hunks {
      if starts_change(runs, at)
          and has_run(hunk, run)
          and heading_of(script.before, run, is_heading) is some(heading) {
        hunk.before_at <= heading
      }
    }
  } by {
    if starts_change(runs, at)
        and has_run(hunk, run)
        and heading_of(script.before, run, is_heading) is some(heading) {
      hunk_has_heading(
        script,
        hunk,
        at,
        heading,
        context,
        is_heading,
        (_, change) => heading_lead(script.before, change, context, is_heading),
      )
    }
  }
}

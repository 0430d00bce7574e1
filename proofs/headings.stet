// Why it's enough to look for a heading in the kept run before each change.

part of myers

// Whether two rules show as much of each kept run that comes before a change.
spec fn lead_alike<T>(runs: [Run<T>], one: LeadRule<T>, other: LeadRule<T>) -> Bool {
  every at in 1..runs.size {
    size = runs[at - 1].items.size
    runs[at - 1].action is not :keep
      or min(size, lead_at(runs, at, one)) == min(size, lead_at(runs, at, other))
  }
}

// Asking for more than the whole of a kept run makes no difference to the hunks.
proof fn same_hunk<T>(
  runs: [Run<T>],
  hunk: Hunk<T>,
  context: Context,
  one: LeadRule<T>,
  other: LeadRule<T>,
) {
  require lead_alike(runs, one, other), is_hunk_of(runs, hunk, context, one)
  claim is_hunk_of(runs, hunk, context, other)

  prove every at in 0..runs.size {
    is_break(runs, at, context, one) == is_break(runs, at, context, other)
  }
}

// Within a kept run, `reach` goes back just as far as the heading.
proof fn reaches_heading<T>(
  before: [T],
  kept: Run<T>,
  change: Run<T>,
  context: Context,
  first_heading: Size,
  is_heading: HeadingTest<T>,
) {
  spec size = kept.items.size

  require before.find_where(is_heading) == first_heading
  require kept.before_at <= change.before_at <= before.size
  require identical(kept.items, before[kept.before_at..change.before_at])
  require change.action is not :delete
    or (change.before_at < before.size
      and change.items.size > 0
      and identical(change.items[0], before[change.before_at]))

  claim min(size, max(context, reach(kept, change, first_heading, is_heading)))
    == min(size, heading_lead(before, change, context, is_heading))

  if kept.items.find_last_where(is_heading) is some(at) {
    prove is_heading(before[kept.before_at + at])
  }

  if before[..change.before_at].find_last_where(is_heading) is some(at) {
    prove at < kept.before_at or is_heading(kept.items[at - kept.before_at])
  }
}

// The hunks are those that searching all the way back from each change would give.
proof fn finds_headings<T>(
  script: Script<T>,
  hunks: [Hunk<T>],
  context: Context,
  is_heading: HeadingTest<T>,
) {
  spec runs = script.runs
  spec before = script.before

  require are_from(runs, before)
  require every hunk in hunks {
    if before.find_where(is_heading) is some(first_heading) {
      is_hunk_of(
        runs,
        hunk,
        context,
        (kept, change) => max(context, reach(kept, change, first_heading, is_heading)),
      )
    } else {
      is_hunk_of(runs, hunk, context, (_, _) => context)
    }
  }

  claim are_headed(script, hunks, context, is_heading)

  if before.find_where(is_heading) is some(first_heading) {
    prove every at in 1..runs.size {
      size = runs[at - 1].items.size
      runs[at - 1].action is not :keep
        or min(size, max(context, reach(runs[at - 1], runs[at], first_heading, is_heading)))
          == min(size, heading_lead(before, runs[at], context, is_heading))
    } by {
      if runs[at - 1].action is :keep {
        reaches_heading(before, runs[at - 1], runs[at], context, first_heading, is_heading)
      }
    }

    same_hunks(
      script,
      hunks,
      context,
      is_heading,
      (kept, change) => max(context, reach(kept, change, first_heading, is_heading)),
    )
  } else {
    same_hunks(script, hunks, context, is_heading, (_, _) => context)
  }
}

proof fn same_hunks<T>(
  script: Script<T>,
  hunks: [Hunk<T>],
  context: Context,
  is_heading: HeadingTest<T>,
  lead_of: LeadRule<T>,
) {
  require lead_alike(
    script.runs,
    lead_of,
    (_, change) => heading_lead(script.before, change, context, is_heading),
  )
  require every hunk in hunks { is_hunk_of(script.runs, hunk, context, lead_of) }
  claim are_headed(script, hunks, context, is_heading)

  prove every hunk in hunks {
    is_hunk_of(
      script.runs,
      hunk,
      context,
      (_, change) => heading_lead(script.before, change, context, is_heading),
    )
  } by {
    same_hunk(
      script.runs,
      hunk,
      context,
      lead_of,
      (_, change) => heading_lead(script.before, change, context, is_heading),
    )
  }
}

// A change's heading is never before that of the first change in its hunk.
proof fn group_has_heading<T>(
  script: Script<T>,
  first: Int,
  at: Int,
  context: Context,
  is_heading: HeadingTest<T>,
) {
  spec runs = script.runs

  require 0 <= first <= at < runs.size, starts_change(runs, at)

  claim if heading_of(script.before, runs[at], is_heading) is some(heading) {
    runs[first].before_at - heading_lead(script.before, runs[first], context, is_heading) <= heading
  }

  prove every i in first..runs.size { runs[first].before_at <= runs[i].before_at }
  prove first == at or runs[first].before_at < runs[at].before_at
}

// Whichever hunk has a change has its heading too.
proof fn hunk_has_heading<T>(
  script: Script<T>,
  hunk: Hunk<T>,
  at: Int,
  heading: Int,
  context: Context,
  is_heading: HeadingTest<T>,
  lead_of: LeadRule<T>,
) {
  spec runs = script.runs

  require starts_change(runs, at), heading_of(script.before, runs[at], is_heading) == heading
  require is_hunk_of(runs, hunk, context, lead_of), has_run(hunk, runs[at])
  require every i in 1..runs.size {
    lead_at(runs, i, lead_of) == heading_lead(script.before, runs[i], context, is_heading)
  }

  claim hunk.before_at <= heading

  prove every first in 0..runs.size {
    every end in first + 1..=runs.size {
      if is_group(runs, first, end, context, lead_of)
          and shows_runs(runs, hunk, first, end, lead_at(runs, first, lead_of), context) {
        hunk.before_at <= heading
      }
    }
  } by {
    if is_group(runs, first, end, context, lead_of)
        and shows_runs(runs, hunk, first, end, lead_at(runs, first, lead_of), context) {
      prove any i in first..end { identical(runs[i], runs[at]) }
      prove every i in at + 1..runs.size {
        runs[at].before_at + runs[at].after_at < runs[i].before_at + runs[i].after_at
      }

      group_has_heading(script, first, at, context, is_heading)
    }
  }
}

proof fn has_headings<T>(
  script: Script<T>,
  hunks: [Hunk<T>],
  context: Context,
  is_heading: HeadingTest<T>,
) {
  spec runs = script.runs

  require are_headed(script, hunks, context, is_heading), shows_changes(hunks, runs)

  claim shows_headings(hunks, runs, script.before, is_heading)

  prove every at, run in runs {
    every hunk in hunks {
      if starts_change(runs, at)
          and has_run(hunk, run)
          and heading_of(script.before, run, is_heading) is some(heading) {
        hunk.before_at <= heading
      }
    }
  } by {
    if starts_change(runs, at)
        and has_run(hunk, run)
        and heading_of(script.before, run, is_heading) is some(heading) {
      hunk_has_heading(
        script,
        hunk,
        at,
        heading,
        context,
        is_heading,
        (_, change) => heading_lead(script.before, change, context, is_heading),
      )
    }
  }
}

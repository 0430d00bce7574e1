// Why a merge in which only one side has edits gives that side's sequence.

part of myers

pub proof fn gives_ours<T>(
  regions: [Region<T>],
  base: [T],
  ours: [T],
  theirs: [T],
  our_runs: [Run<T>],
  their_runs: [Run<T>],
  equal: Equality<T>,
) {
  require covers(regions, base, ours, theirs, base.size, ours.size, theirs.size)
  require are_judged(regions, our_runs, their_runs, equal)
  require is_tidy(their_runs), edits_in(their_runs) == 0
  claim conflicts_in(regions) == 0 and identical(joined(regions, []), ours)

  joins_to(regions, ours, false)
}

// Regions that follow on from each other in our sequence, or else in theirs, and each give their
// part of `whole`, join up to it.
proof fn joins_to<T>(regions: [Region<T>], whole: [T], by_theirs: Bool) {
  spec end = if by_theirs { regions_end(regions).2 } else { regions_end(regions).1 }

  require every at, region in regions {
    start = if by_theirs { region.theirs_at } else { region.ours_at }
    stop = if by_theirs { region_end(region).2 } else { region_end(region).1 }
    reached = if at == 0 { (0, 0, 0) } else { region_end(regions[at - 1]) }
    start == (if by_theirs { reached.2 } else { reached.1 })
      and stop <= whole.size
      and identical(region_output(region, none), whole[start..stop])
  }

  decreases regions.size

  claim end <= whole.size and identical(joined(regions, []), whole[..end])

  if not regions.is_empty() { joins_to(regions[..regions.size - 1], whole, by_theirs) }
}

// Applying a script gives the base's items where it keeps them, and the side's everywhere else.
proof fn output_by_item<T>(
  runs: [Run<T>],
  base: [T],
  side: [T],
  equal: Equality<T>,
  x: Int,
  y: Int,
) {
  spec out = output(base, runs)

  require is_script(runs, base, side, equal, x, y)
  decreases runs.size

  claim out.size == y
  claim every run in runs {
    run_end(run).1 <= y
      and (run.action is not :keep or identical(out[run.after_at..run_end(run).1], run.items))
  }

  claim every at in 0..y {
    if inserts(runs, at, at + 1) { identical(out[at], side[at]) }
  }

  if runs.last() is some(last) {
    output_by_item(runs[..runs.size - 1], base, side, equal, last.before_at, last.after_at)
  }
}

pub proof fn gives_theirs<T>(
  regions: [Region<T>],
  base: [T],
  theirs: [T],
  our_runs: [Run<T>],
  their_runs: [Run<T>],
  equal: Equality<T>,
) {
  spec out = output(base, their_runs)

  require covers(regions, base, base, theirs, base.size, base.size, theirs.size)
  require are_judged(regions, our_runs, their_runs, equal)
  require is_tidy(our_runs), is_chain(our_runs), edits_in(our_runs) == 0
  require is_script(their_runs, base, theirs, equal, base.size, theirs.size)

  claim conflicts_in(regions) == 0 and identical(joined(regions, []), out)

  has_no_changes(our_runs)
  output_by_item(their_runs, base, theirs, equal, base.size, theirs.size)

  // A region of theirs holds only inserted items, and an unchanged one holds the base's.
  prove every region in regions { region.kind is :unchanged | :theirs }
  prove every region in regions {
    if region.kind is :unchanged {
      identical(region.ours, out[region.theirs_at..region_end(region).2])
    }
  }

  joins_to(regions, out, true)
}

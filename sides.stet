// Decides what each side of a merge changed.
//
// Which of several repeats a diff keeps depends on its other edits, however far away they are. So
// two diffs can put the same change in different places, and a merge of those would apply it twice.

part of myers

// Our script and theirs. If either has no edits, no change can be shared, so both diffs are used
// as they are.
internal fn side_scripts<T>(
  base: [T],
  ours: [T],
  theirs: [T],
  equal: Equality<T>,
) -> (Script<T>, Script<T>) {
  spec our_diff = diff(base, ours, equal).runs
  spec their_diff = diff(base, theirs, equal).runs

  claim terminates
  claim never panics except ["deep recursion"]
  claim is_script(result.0.runs, base, ours, equal, base.size, ours.size)
  claim is_script(result.1.runs, base, theirs, equal, base.size, theirs.size)
  claim edits_in(result.0.runs) == edits_in(our_diff)
  claim edits_in(result.1.runs) == edits_in(their_diff)
  claim if edits_in(our_diff) == 0 or edits_in(their_diff) == 0 {
    identical(result.0.runs, our_diff) and identical(result.1.runs, their_diff)
  }

  (our_script, their_script) = (diff(base, ours, equal), diff(base, theirs, equal))
  if our_script.edit_count() == 0 or their_script.edit_count() == 0 {
    return (our_script, their_script)
  }

  (
    keep_earliest(base, ours, equal, our_script.runs),
    keep_earliest(base, theirs, equal, their_script.runs),
  )
}

// The script that keeps as many items as these runs do, but the earliest that it can. Each kept
// pair moves to the first base item that matches its side's, and then to the first of the side's
// that matches that. No item is passed over twice, so the time is linear.
fn keep_earliest<T>(base: [T], side: [T], equal: Equality<T>, runs: [Run<T>]) -> Script<T> {
  proved require is_script(runs, base, side, equal, base.size, side.size)
  from base, side
  claim terminates
  claim never panics
  claim is_script(result.runs, base, side, equal, base.size, side.size)
  claim edits_in(result.runs) == edits_in(runs)

  var found = List<plain.Match>()
  var x: Size = 0, y: Size = 0  // These are just past the last pair, as it now stands.
  for at, run in runs {
    spec reached = end_of(runs[..at])

    invariant x <= reached.0 and y <= reached.1
    invariant plain.are_matches(base, side, equal, found, x, y)
    invariant edits_in(runs[..at]) == reached.0 + reached.1 - 2 * plain.total(found)

    if run.action is not :keep { continue }

    spec earlier = plain.total(found)
    var done: Size = 0
    while done < run.items.size {
      invariant done <= run.items.size and x <= run.before_at + done and y <= run.after_at + done
      invariant plain.are_matches(base, side, equal, found, x, y)
      invariant plain.total(found) == earlier + done
      decreases run.items.size - done

      (old_x, old_y) = (run.before_at + done, run.after_at + done)
      x += base[x..old_x].find_where(item => equal(item, side[old_y])) else (old_x - x)
      y += side[y..old_y].find_where(item => equal(base[x], item)) else (old_y - y)

      // If a pair stays where it was, so does the rest of its run.
      size = if x == old_x and y == old_y { run.items.size - done } else { 1 }
      search.add_match(edit found, x, y, size)
      x += size
      y += size
      done += size
    }
  }

  script_from(base, side, equal, found)
}

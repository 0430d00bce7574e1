// Decides what each side of a merge changed, by the rule in README.md.
//
// Which of several repeats a diff keeps depends on its other edits, however far away they are. So
// two diffs can put the same change in different places, and a merge of those would apply it twice.
// Keeping the earliest items brings them together. But it can also swap a kept item for an inserted
// one that only the equality takes for it, so it's done just in the parts where both have edits.
//
// The parts lie between the fixed items, which are the base items that both diffs keep in pairs
// that wouldn't move.

part of myers

// The two places for a match: where a side's diff has it, and where it would move to if the side
// kept the earliest items that it can.
internal type Placement { diffed: Match, earliest: Match }
  claim @earliest.size == @diffed.size
  claim @earliest.before_at <= @diffed.before_at and @earliest.after_at <= @diffed.after_at

fn Placement.has_moved(self) -> Bool { @earliest != @diffed }

// Our script and theirs.
internal fn side_scripts<T>(
  base: [T],
  ours: [T],
  theirs: [T],
  equal: Equality<T>,
) -> (Script<T>, Script<T>) {
  spec our_diff = diff(base, ours, equal).runs
  spec their_diff = diff(base, theirs, equal).runs
  spec our_pairs = placements_of(base, ours, equal, our_diff)
  spec their_pairs = placements_of(base, theirs, equal, their_diff)

  claim terminates
  claim never panics except ["deep recursion"]
  claim is_script(result.0.runs, base, ours, equal, base.size, ours.size)
  claim is_script(result.1.runs, base, theirs, equal, base.size, theirs.size)
  claim edits_in(result.0.runs) == edits_in(our_diff)
  claim edits_in(result.1.runs) == edits_in(their_diff)
  claim if edits_in(our_diff) == 0 or edits_in(their_diff) == 0 {
    identical(result.0.runs, our_diff) and identical(result.1.runs, their_diff)
  }

  // In a part where at most one has edits, both are used just as they are.
  claim every x: Int {
    every x_end: Int {
      if is_part(our_pairs, their_pairs, x, x_end)
          and not (changes(our_diff, x, x_end) and changes(their_diff, x, x_end)) {
        is_as_diffed(result.0.runs, our_diff, x, x_end)
          and is_as_diffed(result.1.runs, their_diff, x, x_end)
      }
    }
  }

  our_placements = placements_of(base, ours, equal, diff(base, ours, equal).runs)
  their_placements = placements_of(base, theirs, equal, diff(base, theirs, equal).runs)
  our_script = side_script(base, ours, equal, our_placements, their_placements)
  their_script = side_script(base, theirs, equal, their_placements, our_placements)

  proof follows_diff(base, ours, equal, our_script, our_diff, their_diff, our_pairs, their_pairs)
  proof follows_diff(
    base, theirs, equal, their_script, their_diff, our_diff, their_pairs, our_pairs,
  )
  (our_script, their_script)
}

// Returns both places for all the pairs that a diff keeps, in order. An empty placement comes last,
// to mark the end of the sequences. No item is passed over twice, so the time is linear.
internal fn placements_of<T>(
  base: [T],
  side: [T],
  equal: Equality<T>,
  runs: [Run<T>],
) -> List<Placement> {
  proved require is_script(runs, base, side, equal, base.size, side.size) and is_tidy(runs)
  claim terminates
  claim never panics
  claim are_placements_of(result, runs) and are_placed(base, side, equal, result)
  claim edits_in(runs) == base.size + side.size - 2 * pair_count(result)

  var placements = List<Placement>()
  var x: Size = 0, y: Size = 0  // These are just past the last pair, as it now stands.
  for at, run in runs {
    spec reached = end_of(runs[..at])

    invariant have_placed(base, side, equal, runs, placements, reached.0, reached.1, x, y)
    invariant edits_in(runs[..at]) == reached.0 + reached.1 - 2 * pair_count(placements)

    proof pairs_of_run(runs, at)
    if run.action is not :keep { continue }

    spec earlier = pair_count(placements)
    var done: Size = 0
    while done < run.items.size {
      spec next = (run.before_at + done, run.after_at + done)

      invariant done <= run.items.size and pair_count(placements) == earlier + done
      invariant have_placed(base, side, equal, runs, placements, next.0, next.1, x, y)
      decreases run.items.size - done

      // The pair's base item becomes the first that it can be, and then its side item does.
      (old_x, old_y) = (run.before_at + done, run.after_at + done)
      x += base[x..old_x].find_where(item => equal(item, side[old_y])) else (old_x - x)
      y += side[y..old_y].find_where(item => equal(base[x], item)) else (old_y - y)

      // If a pair stays where it was, so does the rest of its run.
      size = if x == old_x and y == old_y { run.items.size - done } else { 1 }
      placement = Placement {
        diffed: Match { before_at: old_x, after_at: old_y, size },
        earliest: Match { before_at: x, after_at: y, size },
      }

      spec was = placements
      add_placement(edit placements, placement)
      proof one_more_placement(base, side, equal, runs, was, placements, placement)
      x += size
      y += size
      done += size
    }
  }

  end = Match { before_at: base.size, after_at: side.size, size: 0 }
  placements.push(Placement { diffed: end, earliest: end })
  placements
}

// Pairs that move together share a placement, so millions of repeats take no more room than one.
fn add_placement(edit placements: List<Placement>, next: Placement) {
  proved require match_end(next.diffed).0 <= 1 << 48
  claim never panics
  claim is_with_placement(old placements, placements, next)
  claim pair_count(placements) == pair_count(old placements) + next.diffed.size

  if edit placements.last() is some(last)
      and last.diffed.runs_into(next.diffed)
      and last.earliest.runs_into(next.earliest) {
    size = last.diffed.size + next.diffed.size
    last = Placement {
      diffed: Match { ..last.diffed, size },
      earliest: Match { ..last.earliest, size },
    }
  } else {
    placements.push(next)
  }
}

// The script that a side has in the merge, given its own placements and the other side's.
fn side_script<T>(
  base: [T],
  side: [T],
  equal: Equality<T>,
  own: [Placement],
  other: [Placement],
) -> Script<T> {
  proved require are_placed(base, side, equal, own) and are_for_one_base(own, other)
  from base, side
  claim terminates
  claim never panics
  claim is_script(result.runs, base, side, equal, base.size, side.size)
  claim edits_in(result.runs) == base.size + side.size - 2 * pair_count(own)
  claim keeps_the_chosen(result.runs, own, other)

  chosen = choose_places(own, other)
  script = script_from(base, side, equal, tidied(base, side, equal, chosen))
  proof keeps_its_matches(script.runs)
  proof holds_the_chosen(own, other, chosen)
  script
}

// Returns each of a side's matches in its earliest place if both sides have edits in its part, and
// otherwise as diffed.
//
// That's only a choice for those that have moved. No fixed item lies between two unmoved matches,
// so the ones that moved there are all in one part. This side has edits in it, or they'd have had
// nowhere to move to. So it's enough to ask, for each such gap, whether the other side has any.
fn choose_places(own: [Placement], other: [Placement]) -> List<Match> {
  proved require are_for_one_base(own, other)
  claim terminates
  claim never panics
  claim result.size == own.size and are_chosen(own, other, result)
  claim are_in_order(result) and total(result) == pair_count(own)

  var chosen = List<Match>(), other_at: Size = 0
  var start: Size = 0  // Where the last unmoved match ends in the base.
  chosen.reserve_exact(own.size)
  for at, placement in own {
    invariant chosen.size <= at and chosen.size == group_first(own, at)
    invariant start == gap_start(own, at) and are_chosen(own, other, chosen)
    invariant every i in 0..other_at { match_end(other[i].diffed).0 < start }

    if placement.has_moved() { continue }

    // Only the first of the other side's matches that reaches this one could span the gap.
    end = placement.diffed.before_at
    while other[other_at].diffed.before_end() < end {
      invariant every i in 0..other_at { match_end(other[i].diffed).0 < end }
      decreases other.size - other_at

      other_at += 1
    }

    both_have_edits = not is_unedited_part(other, other_at, start, end)
    for at_moved in chosen.size..at {
      invariant chosen.size == at_moved and are_chosen(own, other, chosen)

      chosen.push(if both_have_edits { own[at_moved].earliest } else { own[at_moved].diffed })
    }

    chosen.push(placement.diffed)
    start = placement.diffed.before_end()
  }

  proof chosen_in_order(own, other, chosen)
  proof same_total(own, chosen)
  chosen
}

// Whether the other side has no edits in the part that has start..end of the base, which is a gap
// between two of this side's unmoved matches.
//
// If it has none, it keeps the whole part and the fixed item on each side in one run. That run is
// unmoved from the first of those items on, so one unmoved match spans the gap. And if one does,
// the items next to the gap are unmoved on both sides. So they're fixed, the gap is a whole part,
// and the other side keeps all of it. A part can also start or end with the sequences.
fn is_unedited_part(other: [Placement], at: Size, start: Size, end: Size) -> Bool {
  (kept, end_mark) = (other[at].diffed, other[other.size - 1].diffed)
  is_fixed_before = kept.before_at < start or (kept.before_at == 0 and kept.after_at == 0)
  is_fixed_after = end < kept.before_end() or kept.runs_into(end_mark)
  not other[at].has_moved() and is_fixed_before and is_fixed_after
}

// Leaves out the matches that are empty, and joins those that continue each other.
fn tidied<T>(base: [T], side: [T], equal: Equality<T>, matches: [Match]) -> List<Match> {
  proved require are_in_order(matches)
  proved require every each in matches { is_match(base, side, equal, each, base.size, side.size) }
  claim terminates
  claim never panics
  claim are_matches(base, side, equal, result, base.size, side.size)
  claim total(result) == total(matches) and hold_the_same(result, matches)

  var found = List<Match>()
  found.reserve_exact(matches.size)
  for at, each in matches {
    spec reached = matches_end(matches[..at])

    invariant are_matches(base, side, equal, found, reached.0, reached.1)
    invariant total(found) == total(matches[..at]) and hold_the_same(found, matches[..at])

    spec was = found
    add_match(base, side, equal, edit found, each)
    proof still_the_same(was, found, matches, at)
  }

  found
}

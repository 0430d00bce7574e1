// Why each side's script in a merge is a shortest one, and follows its diff in each part where only
// one side has edits. The terms and lemmas are in the order of the steps in sides.stet.

part of myers

spec fn ends_before(each: Match, later: Match) -> Bool {
  match_end(each).0 <= later.before_at and match_end(each).1 <= later.after_at
}

// Unlike those of `are_matches`, these may be empty or continue each other.
spec fn are_in_order(matches: [Match]) -> Bool {
  every j, later in matches {
    every i in 0..j { ends_before(matches[i], later) }
  }
}

spec fn are_both_in_order(placements: [Placement]) -> Bool {
  every j, later in placements {
    every i in 0..j {
      ends_before(placements[i].diffed, later.diffed)
        and ends_before(placements[i].earliest, later.earliest)
    }
  }
}

spec fn pair_count(placements: [Placement]) -> Int { placements.sum(each => each.diffed.size) }

// Whether one of them, as diffed, pairs item x of the base with item y of its side.
spec fn diffed_holds(placements: [Placement], x: Int, y: Int) -> Bool {
  any each in placements { holds(each.diffed, x, y) }
}

// Whether the items match in both places.
spec fn are_placed<T>(base: [T], side: [T], equal: Equality<T>, placements: [Placement]) -> Bool {
  every each in placements {
    is_match(base, side, equal, each.diffed, base.size, side.size)
      and is_match(base, side, equal, each.earliest, base.size, side.size)
  }
}

// Whether they have a script's pairs for base[..end], and each unmoved match finishes its run.
spec fn have_pairs_of<T>(placements: [Placement], runs: [Run<T>], end: Int) -> Bool {
  (every x: Int {
    every y: Int {
      diffed_holds(placements, x, y) == (x < end and has_pair(runs, x, y))
    }
  })
    and every each in placements {
      (x, y) = match_end(each.diffed)
      if each.earliest == each.diffed { not has_pair(runs, x, y) }
    }
}

// Whether they're right for all of a diff's pairs before (old_x, old_y), and their earliest places
// end by (x, y).
spec fn have_placed<T>(
  base: [T],
  side: [T],
  equal: Equality<T>,
  runs: [Run<T>],
  placements: [Placement],
  old_x: Int,
  old_y: Int,
  x: Int,
  y: Int,
) -> Bool {
  x <= old_x
    and y <= old_y
    and are_both_in_order(placements)
    and have_pairs_of(placements, runs, old_x)
    and every each in placements {
      each.diffed.size > 0
        and is_match(base, side, equal, each.diffed, old_x, old_y)
        and is_match(base, side, equal, each.earliest, x, y)
    }
}

// Whether `next` also has the pairs of `added`, in a new placement or at the end of the last.
spec fn is_with_placement(placements: [Placement], next: [Placement], added: Placement) -> Bool {
  last = next.size - 1
  last >= 0
    and last <= placements.size <= next.size
    and (every at in 0..last { next[at] == placements[at] })
    and if last == placements.size {
      next[last] == added
    } else {
      is_joined(placements[last].diffed, added.diffed, next[last].diffed)
        and is_joined(placements[last].earliest, added.earliest, next[last].earliest)
    }
}

spec fn is_joined(first: Match, second: Match, whole: Match) -> Bool {
  match_end(first) == (second.before_at, second.after_at)
    and (whole.before_at, whole.after_at) == (first.before_at, first.after_at)
    and whole.size == first.size + second.size
}

proof fn one_more_placement<T>(
  base: [T],
  side: [T],
  equal: Equality<T>,
  runs: [Run<T>],
  was: [Placement],
  next: [Placement],
  added: Placement,
) {
  spec (old_x, old_y) = (added.diffed.before_at, added.diffed.after_at)
  spec (x, y) = (added.earliest.before_at, added.earliest.after_at)
  spec size = added.diffed.size

  require have_placed(base, side, equal, runs, was, old_x, old_y, x, y)
  require is_with_placement(was, next, added), size > 0
  require is_diagonal(base, side, equal, old_x, old_y, size)
  require is_diagonal(base, side, equal, x, y, size)
  require every a in old_x..old_x + size {
    every b: Int { has_pair(runs, a, b) == (b - a == old_y - old_x) }
  }

  require if added.earliest == added.diffed { not has_pair(runs, x + size, y + size) }

  claim have_placed(base, side, equal, runs, next, old_x + size, old_y + size, x + size, y + size)
}

// Whether they're in order, and only the last is empty, which marks the end and hasn't moved.
spec fn are_complete(placements: [Placement]) -> Bool {
  are_both_in_order(placements)
    and is_unmoved(placements, placements.size - 1)
    and every at, each in placements { (each.diffed.size == 0) == (at == placements.size - 1) }
}

spec fn are_placements_of<T>(placements: [Placement], runs: [Run<T>]) -> Bool {
  (x, y) = placements_end(placements)
  are_complete(placements) and is_side(runs, x, y) and have_pairs_of(placements, runs, x)
}

spec fn are_for_one_base(own: [Placement], other: [Placement]) -> Bool {
  are_complete(own) and are_complete(other) and placements_end(own).0 == placements_end(other).0
}

// A group is an unmoved match, and the moved ones that are just before it.
spec fn group_first(own: [Placement], at: Int) -> Int {
  decreases at
  claim 0 <= result <= max(at, 0) and (result == 0 or is_unmoved(own, result - 1))
  claim every i in result..at { not is_unmoved(own, i) }

  if at <= 0 { 0 } else if is_unmoved(own, at - 1) { at } else { group_first(own, at - 1) }
}

spec fn group_last(own: [Placement], at: Int) -> Int {
  decreases own.size - at
  claim at <= result <= max(at, own.size - 1)
    and (result >= own.size - 1 or is_unmoved(own, result))
  claim every i in at..result { not is_unmoved(own, i) }

  if at >= own.size - 1 or is_unmoved(own, at) { at } else { group_last(own, at + 1) }
}

// Its gap is the base's items between its unmoved match and the previous one.
spec fn gap_start(own: [Placement], at: Int) -> Int {
  first = group_first(own, at)
  if first == 0 { 0 } else { match_end(own[first - 1].diffed).0 }
}

spec fn gap_end(own: [Placement], at: Int) -> Int {
  if 0 <= at < own.size { own[group_last(own, at)].diffed.before_at } else { 0 }
}

// Whether one unmoved match has the base's items in start..end, and one more on each side or else
// the start or the end of both sequences.
spec fn is_spanned(placements: [Placement], start: Int, end: Int) -> Bool {
  any at in 0..placements.size { is_spanned_by(placements, at, start, end) }
}

spec fn is_spanned_by(placements: [Placement], at: Int, start: Int, end: Int) -> Bool {
  if not is_unmoved(placements, at) { return false }
  kept = placements[at].diffed
  (kept.before_at < start or (kept.before_at, kept.after_at) == (0, 0))
    and (end < match_end(kept).0 or match_end(kept) == placements_end(placements))
}

// A match is as diffed if the other side spans its gap, and otherwise in its earliest place.
spec fn chosen_at(own: [Placement], other: [Placement], at: Int) -> Match {
  require 0 <= at < own.size

  if is_spanned(other, gap_start(own, at), gap_end(own, at)) {
    own[at].diffed
  } else {
    own[at].earliest
  }
}

spec fn are_chosen(own: [Placement], other: [Placement], chosen: [Match]) -> Bool {
  chosen.size <= own.size and every at, each in chosen { each == chosen_at(own, other, at) }
}

spec fn chosen_holds(own: [Placement], other: [Placement], x: Int, y: Int) -> Bool {
  any at in 0..own.size { holds(chosen_at(own, other, at), x, y) }
}

// Whether a script keeps the pairs of the chosen matches, and no others.
spec fn keeps_the_chosen<T>(runs: [Run<T>], own: [Placement], other: [Placement]) -> Bool {
  every x: Int {
    every y: Int { has_pair(runs, x, y) == chosen_holds(own, other, x, y) }
  }
}

// Two matches get the same choice, unless there's an unmoved one between them.
proof fn chosen_in_order(own: [Placement], other: [Placement], chosen: [Match]) {
  require are_complete(own), are_chosen(own, other, chosen)
  claim are_in_order(chosen)
}

proof fn same_total(own: [Placement], chosen: [Match]) {
  require chosen.size == own.size, every at, each in chosen { each.size == own[at].diffed.size }
  decreases chosen.size
  claim total(chosen) == pair_count(own)

  if not chosen.is_empty() { same_total(own[..own.size - 1], chosen[..chosen.size - 1]) }
}

proof fn holds_the_chosen(own: [Placement], other: [Placement], chosen: [Match]) {
  require chosen.size == own.size, are_chosen(own, other, chosen)
  claim every x: Int {
    every y: Int { any_holds(chosen, x, y) == chosen_holds(own, other, x, y) }
  }
}

// A script that keeps the chosen matches follows its diff wherever the rule says that it should.
proof fn follows_diff<T>(
  base: [T],
  side: [T],
  equal: Equality<T>,
  script: Script<T>,
  own_diff: [Run<T>],
  other_diff: [Run<T>],
  own: [Placement],
  other: [Placement],
) {
  spec runs = script.runs

  require is_script(runs, base, side, equal, base.size, side.size)
  require is_script(own_diff, base, side, equal, base.size, side.size)
  require are_placements_of(own, own_diff), are_placements_of(other, other_diff)
  require are_for_one_base(own, other), keeps_the_chosen(runs, own, other)

  claim if edits_in(own_diff) == 0 or edits_in(other_diff) == 0 { identical(runs, own_diff) }
  claim every x: Int {
    every x_end: Int {
      if is_part(own, other, x, x_end)
          and not (changes(own_diff, x, x_end) and changes(other_diff, x, x_end)) {
        is_as_diffed(runs, own_diff, x, x_end)
      }
    }
  } by {
    if is_part(own, other, x, x_end)
        and not (changes(own_diff, x, x_end) and changes(other_diff, x, x_end)) {
      part_is_as_diffed(runs, own_diff, other_diff, own, other, x, x_end)
    }
  }

  // The whole base is then such a part.
  if edits_in(own_diff) == 0 or edits_in(other_diff) == 0 {
    has_no_changes(if edits_in(own_diff) == 0 { own_diff } else { other_diff })
    part_is_as_diffed(runs, own_diff, other_diff, own, other, 0, base.size)
    same_pairs_same_runs(runs, own_diff, base, side, equal, base.size, side.size)
  }
}

proof fn part_is_as_diffed<T>(
  runs: [Run<T>],
  own_diff: [Run<T>],
  other_diff: [Run<T>],
  own: [Placement],
  other: [Placement],
  x: Int,
  x_end: Int,
) {
  require are_placements_of(own, own_diff), are_placements_of(other, other_diff)
  require keeps_the_chosen(runs, own, other), is_part(own, other, x, x_end)
  require not changes(own_diff, x, x_end) or not changes(other_diff, x, x_end)
  claim is_as_diffed(runs, own_diff, x, x_end)

  if changes(own_diff, x, x_end) {
    unedited_is_spanned(other, other_diff, x, x_end)
  } else {
    // With no edits there, none of its own pairs has moved.
    unedited_is_spanned(own, own_diff, x, x_end)
  }

  spanned_is_as_diffed(own, other, x, x_end)

  // The diff keeps the fixed item on each side.
  stays_is_kept(own, own_diff, x - 1)
  stays_is_kept(own, own_diff, x_end)
}

// A side that has no edits in a part has one unmoved match for all of it.
proof fn unedited_is_spanned<T>(own: [Placement], runs: [Run<T>], x: Int, x_end: Int) {
  require are_placements_of(own, runs), encloses(own, x, x_end), not changes(runs, x, x_end)
  claim is_spanned(own, x, x_end)

  stays_is_kept(own, runs, x - 1)
  stays_is_kept(own, runs, x_end)
  spec y = side_start(runs, x)
  unedited_is_kept(runs, x, y, x_end, side_end(runs, x_end))
  if x == 0 {
    prove placements_end(own) == (0, 0) or (has_pair(runs, 0, 0) and diffed_holds(own, 0, 0))
  } else {
    prove diffed_holds(own, x - 1, y - 1)
  }
}

proof fn stays_is_kept<T>(own: [Placement], runs: [Run<T>], x: Int) {
  require are_placements_of(own, runs)
  claim if stays(own, x) { is_kept(runs, x) }

  prove every each in own {
    if each.diffed.before_at <= x < match_end(each.diffed).0 { is_kept(runs, x) }
  } by {
    if each.diffed.before_at <= x < match_end(each.diffed).0 {
      spec y = x - each.diffed.before_at + each.diffed.after_at
      prove holds(each.diffed, x, y) and diffed_holds(own, x, y) and has_pair(runs, x, y)
    }
  }
}

// If either side spans a part, the choice changes no pair in it.
proof fn spanned_is_as_diffed(own: [Placement], other: [Placement], x: Int, x_end: Int) {
  require are_complete(own), encloses(own, x, x_end)
  require is_spanned(own, x, x_end) or is_spanned(other, x, x_end)
  claim every a in x - 1..=x_end {
    every b: Int { chosen_holds(own, other, a, b) == diffed_holds(own, a, b) }
  }

  // No pair moves past an unmoved one, so a match that has moved is all inside the part or outside.
  prove every at in 0..own.size {
    chosen_at(own, other, at) == own[at].diffed
      or (is_clear_of(chosen_at(own, other, at), x, x_end)
        and is_clear_of(own[at].diffed, x, x_end))
  }
}

// Whether a match has none of the base's items in x..x_end, nor the one on either side.
spec fn is_clear_of(each: Match, x: Int, x_end: Int) -> Bool {
  match_end(each).0 < x or x_end < each.before_at
}

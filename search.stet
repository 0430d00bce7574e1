// Finds the longest common subsequence that plain.stet does, by cutting the grid at the same
// points. Read that file first.
//
// The first cut costs as much as all the others together, and its search has already seen the whole
// grid. So the others use what it found (anchors.stet), and cost very little.

part proofs/search

import ./anchors { Anchor, are_anchors, find_anchors, is_anchor }
import ./lcs {
  Equality, common_prefix, common_suffix, is_diagonal, is_pair, lcs, sliced, two_edits,
}
import ./matching { Match, add_match, are_matches, common, matches_end, total }
import ./meeting { Point, Searches, middle_is_on_the_way }
import ./paths { Count, Tuning, can_count }
import ./plain
import ./proofs/legs {
  about_anchor, about_leg, all_match, anchors_fit, are_inside, is_leg, keep_first, keep_last,
  leg_alone, through_anchor,
}
import ./proofs/shortest { edits_at, leads, leads_on }

// The search's state as it goes along a shortest path, one leg at a time. `whole` is the end of
// that path, and `found` has the matches so far.
type Progress { searches: Searches, found: List<Match> = [], whole: ProofOnly<Point> }

// Returns the stretches of a longest common subsequence.
pub fn matches<T>(
  before: [T],
  after: [T],
  equal: Equality<T>,
  tuning: Tuning = Tuning {},
) -> List<Match> {
  // The proved claims are on the two functions that it calls. If they were here, tests would try
  // them too, and would run out of steps on the table's rule before they came to this one.
  tested claim same as plain.matches

  most_kept = min(before.size, after.size)
  if most_kept < tuning.short or most_kept > Count.max_value() {
    return plain.matches(before, after, equal)
  }

  fast_matches(before, after, equal, tuning)
}

fn fast_matches<T>(before: [T], after: [T], equal: Equality<T>, tuning: Tuning) -> List<Match> {
  proved require can_count(before, after)
  claim terminates
  claim never panics except ["deep recursion"]
  claim are_matches(before, after, equal, result, before.size, after.size)
  claim total(result) == lcs(before, after, equal, 0, 0, before.size, after.size)

  prefix = common(before, after, equal, :forward, 0, 0, before.size, after.size)
  suffix = common(before, after, equal, :backward, prefix, prefix, before.size, after.size)
  (x, y) = (before.size - suffix, after.size - suffix)
  proof common_prefix(before, after, equal, 0, 0, before.size, after.size, prefix)
  proof common_suffix(before, after, equal, prefix, prefix, before.size, after.size, suffix)
  proof sliced(before, after, equal, prefix, prefix, x, y, 0, 0, x - prefix, y - prefix)
  (old_items, new_items) = (before[prefix..x], after[prefix..y])
  inner = trimmed_matches(old_items, new_items, equal, tuning)

  var found = List<Match>()
  found.reserve_exact(inner.size + 2)
  add_match(before, after, equal, edit found, Match { before_at: 0, after_at: 0, size: prefix })
  for at, each in inner {
    spec reached = matches_end(inner[..at])

    invariant are_matches(before, after, equal, found, prefix + reached.0, prefix + reached.1)
    invariant total(found) == prefix + total(inner[..at])

    proof shifted(before, after, equal, prefix, x, y, each)
    moved = Match { ..each, before_at: prefix + each.before_at, after_at: prefix + each.after_at }
    add_match(before, after, equal, edit found, moved)
  }

  add_match(before, after, equal, edit found, Match { before_at: x, after_at: y, size: suffix })
  found
}

// The same, for sequences that have no common start or end.
fn trimmed_matches<T>(before: [T], after: [T], equal: Equality<T>, tuning: Tuning) -> List<Match> {
  proved require can_count(before, after)
  proved require not is_pair(before, after, equal, 0, 0)
    and not is_pair(before, after, equal, before.size - 1, after.size - 1)
  claim terminates
  claim never panics except ["deep recursion"]
  claim are_matches(before, after, equal, result, before.size, after.size)
  claim total(result) == lcs(before, after, equal, 0, 0, before.size, after.size)

  if before.is_empty() or after.is_empty() { return [] }

  var searches = Searches.new(tuning)
  crossing = searches.meet(before, after, equal)
  middle = searches.middle(crossing)
  anchors = find_anchors(before, after, equal, searches, crossing, tuning)
  proof middle_is_on_the_way(before, after, equal, searches, crossing, middle)
  proof two_edits(before, after, equal, 0, 0, before.size, after.size)

  var progress = Progress { searches, whole: proof_only(crossing.end) }
  progress.add_leg(before, after, equal, Point {}, middle, anchors)
  progress.add_leg(before, after, equal, middle, crossing.end, anchors)
  take progress.found
}

// Adds the matches between two points of a shortest path. The anchors are in order, and include
// all that are between the points.
fn Progress.add_leg<T>(
  edit self,
  before: [T],
  after: [T],
  equal: Equality<T>,
  start: Point,
  end: Point,
  nearby: [Anchor],
) {
  decreases edits_at(end) - edits_at(start)
  proved require can_count(before, after) and are_anchors(before, after, equal, @whole, nearby)
  proved require is_leg(before, after, equal, @whole, start, end)
    and edits_at(start) < edits_at(end)
  proved require has_reached(before, after, equal, @found, start)
  claim terminates
  claim never panics except ["deep recursion"]
  claim has_reached(before, after, equal, @found, end) and @whole == old @whole

  if start.kept == end.kept { return }

  (first, last, anchors) = @trim(before, after, equal, start, end, nearby)
  add_match(before, after, equal, edit @found, match_between(start, first))
  proof anchors_fit(before, after, equal, @whole, first, last, anchors)
  if anchors.sum(anchor => anchor.size) == last.kept - first.kept {
    @add_anchors(before, after, equal, first, last, anchors)
  } else {
    proof two_edits(before, after, equal, first.x(), first.y(), last.x(), last.y())
    middle = @midpoint(before, after, equal, first, last, anchors)

    // allow(deep-input): each level halves the number of edits, so there are fewer than 64.
    @add_leg(before, after, equal, first, middle, anchors)
    @add_leg(before, after, equal, middle, last, anchors)
  }

  add_match(before, after, equal, edit @found, match_between(last, end))
}

// What a path keeps between two points of one diagonal.
inline fn match_between(start: Point, end: Point) -> Match {
  Match { before_at: start.x(), after_at: start.y(), size: end.kept - start.kept }
}

// Returns the points where a leg's common start ends and its common end starts, and the anchors
// that are between those. Neither has to be compared again where it's an anchor.
inline fn Progress.trim<T>(
  self,
  before: [T],
  after: [T],
  equal: Equality<T>,
  start: Point,
  end: Point,
  nearby: [Anchor],
) -> (Point, Point, [Anchor]) {
  proved require can_count(before, after) and are_anchors(before, after, equal, @whole, nearby)
  proved require is_leg(before, after, equal, @whole, start, end)
    and edits_at(start) < edits_at(end)
  from nearby
  claim never panics
  claim slides_to(before, after, equal, start, result.0)
  claim slides_to(before, after, equal, result.1, end)
  claim is_leg(before, after, equal, @whole, result.0, result.1)
  claim is_trimmed(before, after, equal, result.0, result.1)
  claim are_inside(before, after, equal, @whole, result.0, result.1, result.2)

  var first = start, last = end
  var low = nearby.partition_point(anchor => anchor.edits() < start.edits())
  var high = nearby.partition_point(anchor => anchor.edits() <= end.edits())
  if low < high and nearby[low].edits() == start.edits() {
    proof past_anchor(before, after, equal, @whole, start, end, nearby[low])
    first.kept = max(first.kept, nearby[low].end().kept)
    low += 1
  }

  prefix = common(before, after, equal, :forward, first.x(), first.y(), end.x(), end.y())
  proof keep_first(before, after, equal, @whole, first, end, prefix)
  first.kept += prefix

  if low < high and nearby[high - 1].edits() == end.edits() {
    proof short_of_anchor(before, after, equal, @whole, first, end, nearby[high - 1])
    last.kept = min(last.kept, nearby[high - 1].start.kept)
    high -= 1
  }

  suffix = common(before, after, equal, :backward, first.x(), first.y(), last.x(), last.y())
  proof keep_last(before, after, equal, @whole, first, last, suffix)
  last.kept -= suffix

  prove is_diagonal(before, after, equal, start.x(), start.y(), first.kept - start.kept)
  prove is_diagonal(before, after, equal, last.x(), last.y(), end.kept - last.kept)
  (first, last, nearby[low..high])
}

// Adds the matches of a leg that keeps nothing but its anchors, and so needs no search.
inline fn Progress.add_anchors<T>(
  edit self,
  before: [T],
  after: [T],
  equal: Equality<T>,
  first: Point,
  last: Point,
  anchors: [Anchor],
) {
  proved require is_leg(before, after, equal, @whole, first, last)
  proved require are_inside(before, after, equal, @whole, first, last, anchors)
  proved require anchors.sum(anchor => anchor.size) == last.kept - first.kept
  proved require has_reached(before, after, equal, @found, first)
  claim never panics
  claim has_reached(before, after, equal, @found, last) and @whole == old @whole

  for index, anchor in anchors {
    spec reached = if index == 0 { first } else { anchor_end(anchors[index - 1]) }

    invariant are_matches(
      before,
      after,
      equal,
      @found,
      reached.deletes + reached.kept,
      reached.inserts + reached.kept,
    )
    invariant total(@found) == first.kept + anchors[..index].sum(each => each.size)

    proof next_anchor(before, after, equal, @whole, reached, last, anchor)
    add_match(before, after, equal, edit @found, match_between(anchor.start, anchor.end()))
  }
}

// The point at which the plain search would cut. Every shortest path goes through the anchors, so
// only the gap between two of them has to be searched.
fn Progress.midpoint<T>(
  edit self,
  before: [T],
  after: [T],
  equal: Equality<T>,
  first: Point,
  last: Point,
  anchors: [Anchor],
) -> Point {
  proved require can_count(before, after) and is_leg(before, after, equal, @whole, first, last)
  proved require are_inside(before, after, equal, @whole, first, last, anchors)
  claim terminates
  claim never panics
  claim is_leg(before, after, equal, @whole, first, result)
    and is_leg(before, after, equal, @whole, result, last)
  claim edits_at(result) == (edits_at(first) + edits_at(last) + 1) / 2
  claim @found == old @found and @whole == old @whole

  edits = (first.edits() + last.edits() + 1) / 2
  next = anchors.partition_point(anchor => anchor.edits() <= edits)
  proof if next > 0 {
    next_anchor(before, after, equal, @whole, first, last, anchors[next - 1])
  }

  start = if next > 0 { anchors[next - 1].end() } else { first }
  proof if next < anchors.size {
    next_anchor(before, after, equal, @whole, start, last, anchors[next])
  }

  end = if next < anchors.size { anchors[next].start } else { last }
  size = end.minus(start)
  proof leg_alone(before, after, equal, @whole, start, end, size, size)
  offset = @searches.meet_after(
    before[start.x()..end.x()],
    after[start.y()..end.y()],
    equal,
    size,
    edits - start.edits(),
  )

  proof leg_alone(before, after, equal, @whole, start, end, size, offset)
  middle = start.plus(offset)
  proof within_gap(before, after, equal, @whole, first, start, middle, end, last)
  middle
}

// Finds the longest common subsequence that plain.stet does, by cutting the grid at the same
// points. Read that file first.
//
// The first cut costs as much as all the others together, and its search has already seen the whole
// grid. So the others use what it found (anchors.stet), and cost very little.

part proofs/search

import ./anchors { Anchor, are_anchors, edits_to, find_anchors, is_anchor }
import ./corners { Direction }
import ./lcs {
  Equality, common_prefix, common_suffix, is_diagonal, is_pair, lcs, sliced, two_edits,
}
import ./meeting { Point, Searches, middle_is_on_the_way }
import ./paths { Count, Tuning, can_count, slide }
import ./plain { Match, are_matches, is_with_match, still_matches, total }
import ./proofs/legs {
  about_anchor, about_leg, all_match, anchors_fit, are_inside, edits_at, is_leg, keep_first,
  keep_last, leg_alone, through_anchor,
}
import ./proofs/shortest { leads, leads_on }

// `whole` is the end of a shortest path through the grid that it's working on.
type Diff { searches: Searches, found: List<Match> = [], whole: ProofOnly<Point> }

// Returns the stretches of a longest common subsequence.
pub fn matches<T>(
  before: [T],
  after: [T],
  equal: Equality<T>,
  tuning: Tuning = Tuning {},
) -> List<Match> {
  // The proved claims are on the two functions that it calls. If they were here, tests would try
  // them too, and would run out of steps on the table's rule before they came to this one.
  tested claim same as plain.matches

  most_kept = min(before.size, after.size)
  if most_kept < tuning.short or most_kept > Count.max_value() {
    return plain.matches(before, after, equal)
  }

  fast_matches(before, after, equal, tuning)
}

fn fast_matches<T>(before: [T], after: [T], equal: Equality<T>, tuning: Tuning) -> List<Match> {
  proved require can_count(before, after)
  claim terminates
  claim never panics except ["deep recursion"]
  claim are_matches(before, after, equal, result, before.size, after.size)
  claim total(result) == lcs(before, after, equal, 0, 0, before.size, after.size)

  prefix = common(before, after, equal, :forward, 0, 0, before.size, after.size)
  suffix = common(before, after, equal, :backward, prefix, prefix, before.size, after.size)
  (x, y) = (before.size - suffix, after.size - suffix)
  proof common_prefix(before, after, equal, 0, 0, before.size, after.size, prefix)
  proof common_suffix(before, after, equal, prefix, prefix, before.size, after.size, suffix)
  proof sliced(before, after, equal, prefix, prefix, x, y, 0, 0, x - prefix, y - prefix)
  (old_items, new_items) = (before[prefix..x], after[prefix..y])
  inner = trimmed_matches(old_items, new_items, equal, tuning)

  var found = List<Match>()
  found.reserve_exact(inner.size + 2)
  add_match(edit found, 0, 0, prefix)
  for at, each in inner {
    spec reached = end_of_matches(inner[..at])

    invariant are_matches(before, after, equal, found, prefix + reached.0, prefix + reached.1)
    invariant total(found) == prefix + total(inner[..at])

    proof shifted(before, after, equal, prefix, x, y, each)
    add_match(edit found, prefix + each.before_at, prefix + each.after_at, each.size)
  }

  spec earlier = found
  add_match(edit found, x, y, suffix)
  proof still_matches(before, after, equal, earlier, found, x, y, suffix)
  found
}

// The same, for sequences that have no common start or end.
fn trimmed_matches<T>(before: [T], after: [T], equal: Equality<T>, tuning: Tuning) -> List<Match> {
  proved require can_count(before, after)
  proved require not is_pair(before, after, equal, 0, 0)
    and not is_pair(before, after, equal, before.size - 1, after.size - 1)
  claim terminates
  claim never panics except ["deep recursion"]
  claim are_matches(before, after, equal, result, before.size, after.size)
  claim total(result) == lcs(before, after, equal, 0, 0, before.size, after.size)

  if before.is_empty() or after.is_empty() { return [] }

  var searches = Searches.new(tuning)
  crossing = searches.meet(before, after, equal)
  middle = searches.middle(crossing)
  anchors = find_anchors(before, after, equal, searches, crossing, tuning)
  proof middle_is_on_the_way(before, after, equal, searches, crossing, middle)
  proof two_edits(before, after, equal, 0, 0, before.size, after.size)

  var diff = Diff { searches, whole: proof_only(crossing.end) }
  diff.add_matches(before, after, equal, Point {}, middle, anchors)
  diff.add_matches(before, after, equal, middle, crossing.end, anchors)
  take diff.found
}

// Adds the matches between two points of a shortest path. The anchors are in order, and include
// all that are between the points.
fn Diff.add_matches<T>(
  edit self,
  before: [T],
  after: [T],
  equal: Equality<T>,
  start: Point,
  end: Point,
  nearby: [Anchor],
) {
  decreases edits_at(end) - edits_at(start)
  proved require can_count(before, after) and are_anchors(before, after, equal, @whole, nearby)
  proved require is_leg(before, after, equal, @whole, start, end)
    and edits_at(start) < edits_at(end)
  proved require has_reached(before, after, equal, @found, start)
  claim terminates
  claim never panics except ["deep recursion"]
  claim has_reached(before, after, equal, @found, end) and @whole == old @whole

  if start.kept == end.kept { return }

  // A common start or end needn't be compared again where it's an anchor.
  var first = start, last = end
  var low = nearby.partition_point(anchor => anchor.edits() < start.edits())
  var high = nearby.partition_point(anchor => anchor.edits() <= end.edits())
  if low < high and nearby[low].edits() == start.edits() {
    proof past_anchor(before, after, equal, @whole, start, end, nearby[low])
    first.kept = max(first.kept, nearby[low].end().kept)
    low += 1
  }

  prefix = common(before, after, equal, :forward, first.x(), first.y(), end.x(), end.y())
  proof keep_first(before, after, equal, @whole, first, end, prefix)
  first.kept += prefix

  if low < high and nearby[high - 1].edits() == end.edits() {
    proof short_of_anchor(before, after, equal, @whole, first, end, nearby[high - 1])
    last.kept = min(last.kept, nearby[high - 1].start.kept)
    high -= 1
  }

  suffix = common(before, after, equal, :backward, first.x(), first.y(), last.x(), last.y())
  proof keep_last(before, after, equal, @whole, first, last, suffix)
  last.kept -= suffix

  prove is_diagonal(before, after, equal, start.x(), start.y(), first.kept - start.kept)
  prove is_diagonal(before, after, equal, last.x(), last.y(), end.kept - last.kept)
  add_match(edit @found, start.x(), start.y(), first.kept - start.kept)
  proof still_matches(
    before,
    after,
    equal,
    old @found,
    @found,
    start.x(),
    start.y(),
    first.kept - start.kept,
  )
  anchors = nearby[low..high]
  prove are_inside(before, after, equal, @whole, first, last, anchors)
  proof anchors_fit(before, after, equal, @whole, first, last, anchors)
  if anchors.sum(anchor => anchor.size) == last.kept - first.kept {
    for index, anchor in anchors {
      spec reached = if index == 0 { first } else { end_of(anchors[index - 1]) }

      invariant @whole == old @whole and is_leg(before, after, equal, @whole, reached, last)
      invariant are_matches(
        before,
        after,
        equal,
        @found,
        reached.deletes + reached.kept,
        reached.inserts + reached.kept,
      )
      invariant total(@found) == first.kept + anchors[..index].sum(each => each.size)

      spec earlier = @found
      proof next_anchor(before, after, equal, @whole, reached, last, anchor)
      add_match(edit @found, anchor.start.x(), anchor.start.y(), anchor.size)
      proof still_matches(
        before,
        after,
        equal,
        earlier,
        @found,
        anchor.start.x(),
        anchor.start.y(),
        anchor.size,
      )
    }
  } else {
    proof about_leg(before, after, equal, @whole, first, last)
    proof two_edits(before, after, equal, first.x(), first.y(), last.x(), last.y())
    middle = @midpoint(before, after, equal, first, last, anchors)

    // allow(deep-input): each level halves the number of edits, so there are fewer than 64.
    @add_matches(before, after, equal, first, middle, anchors)
    @add_matches(before, after, equal, middle, last, anchors)
  }

  spec earlier = @found
  add_match(edit @found, last.x(), last.y(), end.kept - last.kept)
  proof still_matches(
    before,
    after,
    equal,
    earlier,
    @found,
    last.x(),
    last.y(),
    end.kept - last.kept,
  )
}

// How many items match at the start or the end of the part of the grid from (x0, y0) to (x, y).
internal inline fn common<T>(
  before: [T],
  after: [T],
  equal: Equality<T>,
  direction: Direction,
  x0: Size,
  y0: Size,
  x: Size,
  y: Size,
) -> Size {
  spec room = min(x - x0, y - y0)

  proved require x0 <= x <= before.size and y0 <= y <= after.size
  claim never panics
  claim result <= room
  claim match direction {
    :forward => is_diagonal(before, after, equal, x0, y0, result)
      and (result == room or not is_pair(before, after, equal, x0 + result, y0 + result))
    :backward => is_diagonal(before, after, equal, x - result, y - result, result)
      and (result == room or not is_pair(before, after, equal, x - result - 1, y - result - 1))
  }

  slide(before[x0..x], after[y0..y], equal, direction, 0, 0, 0)
}

// The point at which the plain search would cut. Every shortest path goes through the anchors, so
// only the gap between two of them has to be searched.
fn Diff.midpoint<T>(
  edit self,
  before: [T],
  after: [T],
  equal: Equality<T>,
  first: Point,
  last: Point,
  anchors: [Anchor],
) -> Point {
  proved require can_count(before, after) and is_leg(before, after, equal, @whole, first, last)
  proved require are_inside(before, after, equal, @whole, first, last, anchors)
  claim terminates
  claim never panics
  claim is_leg(before, after, equal, @whole, first, result)
    and is_leg(before, after, equal, @whole, result, last)
  claim edits_at(result) == (edits_at(first) + edits_at(last) + 1) / 2
  claim @found == old @found and @whole == old @whole

  edits = (first.edits() + last.edits() + 1) / 2
  next = anchors.partition_point(anchor => anchor.edits() <= edits)
  proof if next > 0 {
    next_anchor(before, after, equal, @whole, first, last, anchors[next - 1])
  }

  start = if next > 0 { anchors[next - 1].end() } else { first }
  proof if next < anchors.size {
    next_anchor(before, after, equal, @whole, start, last, anchors[next])
  }

  end = if next < anchors.size { anchors[next].start } else { last }
  size = end.minus(start)
  proof leg_alone(before, after, equal, @whole, start, end, size, size)
  offset = @searches.meet_after(
    before[start.x()..end.x()],
    after[start.y()..end.y()],
    equal,
    size,
    edits - start.edits(),
  )

  proof leg_alone(before, after, equal, @whole, start, end, size, offset)
  middle = start.plus(offset)
  proof within_gap(before, after, equal, @whole, first, start, middle, end, last)
  middle
}

// Adds a stretch of matching items, or makes the last one longer if this continues it. None is
// known to, since each cut is as far along its diagonal as it can be, but that isn't proved.
internal fn add_match(edit found: List<Match>, x: Size, y: Size, size: Size) {
  proved require max(x, y) + size <= 1 << 48
  proved require every each in found {
    each.before_at + each.size <= x and each.after_at + each.size <= y
  }

  claim never panics
  claim is_with_match(old found, found, x, y, size)
  claim total(found) == total(old found) + size

  if size == 0 { return }
  if edit found.last() is some(last)
      and last.before_at + last.size == x
      and last.after_at + last.size == y {
    last.size += size
  } else {
    found.push(Match { before_at: x, after_at: y, size })
  }
}

// Finds the longest common subsequence that plain.stet does, by cutting the grid at the same
// points, but with less work for each cut. Read that file first.

import ./lcs { Equality }
import ./meeting { Point, Searches }
import ./paths { Count, slide }
import ./plain { Match }

type Diff { searches: Searches = Searches.new(), found: List<Match> = [] }

// Returns the stretches of a longest common subsequence.
pub fn matches<T>(before: [T], after: [T], equal: Equality<T>) -> List<Match> {
  tested claim same as plain.matches

  if min(before.size, after.size) > Count.max_value() { return plain.matches(before, after, equal) }

  prefix = slide(before, after, equal, :forward, 0, 0, 0)
  suffix = slide(before[prefix..], after[prefix..], equal, :backward, 0, 0, 0)
  old_items = before[prefix..before.size - suffix]
  new_items = after[prefix..after.size - suffix]
  first = Point { kept: prefix }
  var last = first.plus(Point { deletes: old_items.size, inserts: new_items.size })

  var diff = Diff {}
  diff.add_match(Point {}, prefix)
  if not old_items.is_empty() and not new_items.is_empty() {
    meeting = diff.searches.meet(old_items, new_items, equal)
    middle = first.plus(meeting.middle)
    last = first.plus(meeting.end)
    diff.add_matches(before, after, equal, first, middle)
    diff.add_matches(before, after, equal, middle, last)
  }

  diff.add_match(last, suffix)
  take diff.found
}

// Adds the matches between two points of a shortest path.
fn Diff.add_matches<T>(
  edit self,
  before: [T],
  after: [T],
  equal: Equality<T>,
  start: Point,
  end: Point,
) {
  if start.kept == end.kept { return }

  var first = start, last = end
  first.kept += slide(
    before[first.x()..end.x()],
    after[first.y()..end.y()],
    equal,
    :forward,
    0,
    0,
    0,
  )
  last.kept -= slide(
    before[first.x()..end.x()],
    after[first.y()..end.y()],
    equal,
    :backward,
    0,
    0,
    0,
  )

  @add_match(start, first.kept - start.kept)
  if first.kept < last.kept {
    size = last.minus(first)
    middle = first.plus(
      @searches.meet_after(
        before[first.x()..last.x()],
        after[first.y()..last.y()],
        equal,
        size,
        (size.edits() + 1) / 2,
      )
    )

    // allow(deep-input): each level halves the number of edits, so there are fewer than 64.
    @add_matches(before, after, equal, first, middle)
    @add_matches(before, after, equal, middle, last)
  }

  @add_match(last, end.kept - last.kept)
}

fn Diff.add_match(edit self, start: Point, size: Size) {
  if size == 0 { return }
  if edit @found.last() is some(last)
      and last.before_at + last.size == start.x()
      and last.after_at + last.size == start.y() {
    last.size += size
  } else {
    @found.push(Match { before_at: start.x(), after_at: start.y(), size })
  }
}

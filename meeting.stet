// Runs the searches from two opposite corners until they meet on a shortest path.

import ./lcs { Equality }
import ./paths { Limits, Search }

// A place in the grid, by what a shortest path has done on the way there.
pub data Point { deletes: Size = 0, inserts: Size = 0, kept: Size = 0 }

pub inline fn Point.x(self) -> Size { @deletes + @kept }
pub inline fn Point.y(self) -> Size { @inserts + @kept }
pub inline fn Point.edits(self) -> Size { @deletes + @inserts }

pub inline fn Point.plus(self, other: Point) -> Point {
  Point {
    deletes: @deletes + other.deletes,
    inserts: @inserts + other.inserts,
    kept: @kept + other.kept,
  }
}

pub inline fn Point.minus(self, other: Point) -> Point {
  Point {
    deletes: @deletes - other.deletes,
    inserts: @inserts - other.inserts,
    kept: @kept - other.kept,
  }
}

// Where the searches met, and the far corner. Of the shortest paths, `middle` is on one that has
// made the fewest insertions by then, and is as far along its diagonal as it can be.
pub data Meeting { middle: Point, end: Point }

// One pair serves a whole diff, so that their memory is used again.
pub type Searches { pub readonly forward: Search, pub readonly backward: Search }

pub fn Searches.new(budget: Size) -> Searches {
  Searches { forward: Search.new(:forward, budget), backward: Search.new(:backward, budget) }
}

// Meets after half of a shortest path's edits, rounded up, without knowing how many it has.
pub fn Searches.meet<T>(edit self, before: [T], after: [T], equal: Equality<T>) -> Meeting {
  limits = Limits { deletes: before.size, inserts: after.size }
  @forward.start(before, after, equal)
  @backward.start(before, after, equal)
  loop {
    if @meeting(before.size, after.size) is some(meeting) { return meeting }
    if @forward.edits() == @backward.edits() {
      @forward.step(before, after, equal, limits)
    } else {
      @backward.step(before, after, equal, limits)
    }
  }
}

// Meets after `ahead` edits. Knowing the far corner rules out many paths, and says when to look.
pub fn Searches.meet_after<T>(
  edit self,
  before: [T],
  after: [T],
  equal: Equality<T>,
  end: Point,
  ahead: Size,
) -> Point {
  if end.kept == 0 {
    deletes = min(ahead, end.deletes)
    return Point { deletes, inserts: ahead - deletes }
  }

  limits = Limits { deletes: end.deletes, inserts: end.inserts }
  @forward.start(before, after, equal)
  @backward.start(before, after, equal)
  @forward.advance_to(before, after, equal, limits, ahead)
  @backward.advance_to(before, after, equal, limits, end.edits() - ahead)
  meeting = @meeting(before.size, after.size) else panic("a shortest path has that many edits")
  meeting.middle
}

// Looks for a forward path and a backward one that together cross the grid.
inline fn Searches.meeting(self, width: Size, height: Size) -> Meeting? {
  // A whole path keeps or edits each item of both sequences, so its number of edits decides how
  // many items it keeps, deletes and inserts.
  unedited = width + height - @forward.edits() - @backward.edits()
  kept = unedited / 2
  if unedited % 2 != 0
      or kept > min(width, height)
      or kept > @forward.most_kept + @backward.most_kept {
    return none
  }

  end = Point { deletes: width - kept, inserts: height - kept, kept }
  ahead = @forward.frontier()
  behind = @backward.frontier()
  low = max(ahead.first, end.inserts + 1 - behind.end())
  for inserts in low..min(ahead.end(), end.inserts + 1 - behind.first) {
    if ahead.kept(inserts) + behind.kept(end.inserts - inserts) >= kept {
      middle = Point { deletes: ahead.edits - inserts, inserts, kept: ahead.kept(inserts) }
      return Meeting { middle, end }
    }
  }

  none
}

// Runs the searches from two opposite corners until they meet on a shortest path.

import ./lcs { Equality }
import ./paths { Limits, Search, Tuning }

// A place in the grid, by what a shortest path has done on the way there.
pub data Point { deletes: Size = 0, inserts: Size = 0, kept: Size = 0 }

pub inline fn Point.x(self) -> Size { @deletes + @kept }
pub inline fn Point.y(self) -> Size { @inserts + @kept }
pub inline fn Point.edits(self) -> Size { @deletes + @inserts }

pub inline fn Point.plus(self, other: Point) -> Point {
  Point {
    deletes: @deletes + other.deletes,
    inserts: @inserts + other.inserts,
    kept: @kept + other.kept,
  }
}

pub inline fn Point.minus(self, other: Point) -> Point {
  Point {
    deletes: @deletes - other.deletes,
    inserts: @inserts - other.inserts,
    kept: @kept - other.kept,
  }
}

// The forward paths that reach a backward one make from `low` to `high` insertions, and together
// they end at `end`.
pub data Crossing { low: Size, high: Size, end: Point }

// One pair serves a whole diff, so that their memory is used again.
pub type Searches { pub readonly forward: Search, pub readonly backward: Search }

pub fn Searches.new(tuning: Tuning) -> Searches {
  Searches { forward: Search.new(:forward, tuning), backward: Search.new(:backward, tuning) }
}

// Meets after half of a shortest path's edits, rounded up, without knowing how many it has.
pub fn Searches.meet<T>(edit self, before: [T], after: [T], equal: Equality<T>) -> Crossing {
  @forward.start(before, after, equal)
  @backward.start(before, after, equal)
  var ahead = Limits { deletes: before.size, inserts: after.size }, behind = ahead, may_leap = true
  loop {
    if @crossing(before.size, after.size) is some(crossing) { return crossing }

    // Paths can only cross after every other edit, so a leap has to start at one of those.
    unedited = before.size + after.size - @forward.edits() - @backward.edits()
    steps = min(@forward.leap_size(), unedited / 2)
    if steps > 1 and unedited % 2 == 0 and may_leap {
      @forward.leap(before, after, equal, ahead, steps)
      @backward.leap(before, after, equal, behind, steps)

      // If they met during the leap, it's made again by steps, for the paths that lead to a
      // crossing.
      if @crossing(before.size, after.size) is some(Crossing { low, high, end }) {
        ahead = Limits { deletes: @forward.edits() - low, inserts: high }
        behind = Limits {
          deletes: end.deletes - @forward.edits() + high,
          inserts: end.inserts - low,
        }

        may_leap = false
        @forward.undo()
        @backward.undo()
      }
    } else if @forward.edits() == @backward.edits() {
      @forward.step(before, after, equal, ahead)
    } else {
      @backward.step(before, after, equal, behind)
    }
  }
}

// Meets after `ahead` edits. Knowing the far corner rules out many paths, and says when to look.
pub fn Searches.meet_after<T>(
  edit self,
  before: [T],
  after: [T],
  equal: Equality<T>,
  end: Point,
  ahead: Size,
) -> Point {
  if end.kept == 0 {
    deletes = min(ahead, end.deletes)
    return Point { deletes, inserts: ahead - deletes }
  }

  limits = Limits { deletes: end.deletes, inserts: end.inserts }
  @forward.start(before, after, equal)
  @backward.start(before, after, equal)
  @forward.advance_to(before, after, equal, limits, ahead)
  @backward.advance_to(before, after, equal, limits, end.edits() - ahead)
  crossing = @crossing(before.size, after.size) else panic("a shortest path has that many edits")
  @middle(crossing)
}

// Where to cut the grid, which is at the end of the crossing path with the fewest insertions.
pub inline fn Searches.middle(self, crossing: Crossing) -> Point {
  ahead = @forward.frontier()
  inserts = crossing.low
  Point { deletes: ahead.edits - inserts, inserts, kept: ahead.kept(inserts) }
}

// Looks for forward paths and backward ones that together cross the grid.
inline fn Searches.crossing(self, width: Size, height: Size) -> Crossing? {
  // A whole path keeps or edits each item of both sequences, so its number of edits decides how
  // many items it keeps, deletes and inserts.
  unedited = width + height - @forward.edits() - @backward.edits()
  kept = unedited / 2
  if unedited % 2 != 0
      or kept > min(width, height)
      or kept > @forward.most_kept + @backward.most_kept {
    return none
  }

  end = Point { deletes: width - kept, inserts: height - kept, kept }
  ahead = @forward.frontier()
  behind = @backward.frontier()
  var low = max(ahead.first, end.inserts + 1 - behind.end())
  var high = min(ahead.end() - 1, end.inserts - behind.first)
  while low <= high and ahead.kept(low) + behind.kept(end.inserts - low) < kept { low += 1 }
  if low > high { return none }
  while ahead.kept(high) + behind.kept(end.inserts - high) < kept { high -= 1 }
  Crossing { low, high, end }
}

// Runs the searches from two opposite corners until they meet on a shortest path.

part proofs/meeting

import ./lcs { Equality, cut, lcs }
import ./paths {
  Frontier, Limits, Search, Tuning, can_count, latest_is_right, tighter_limits, undone_is_sound,
}
import ./proofs/furthest { more_edits, reaches }
import ./proofs/shortest {
  is_end, is_live, is_on_the_way, is_span, on_diagonal, one_is_live, some_live,
}

// A place in the grid, by what a shortest path has done on the way there.
pub data Point { deletes: Size = 0, inserts: Size = 0, kept: Size = 0 }

pub inline fn Point.x(self) -> Size { @deletes + @kept }
pub inline fn Point.y(self) -> Size { @inserts + @kept }
pub inline fn Point.edits(self) -> Size { @deletes + @inserts }

pub inline fn Point.plus(self, other: Point) -> Point {
  Point {
    deletes: @deletes + other.deletes,
    inserts: @inserts + other.inserts,
    kept: @kept + other.kept,
  }
}

pub inline fn Point.minus(self, other: Point) -> Point {
  Point {
    deletes: @deletes - other.deletes,
    inserts: @inserts - other.inserts,
    kept: @kept - other.kept,
  }
}

// The forward paths that reach a backward one make from `low` to `high` insertions, and together
// they end at `end`.
pub data Crossing { low: Size, high: Size, end: Point }

// The limits that allow just those forward paths, given their edits.
pub inline fn Crossing.ahead(self, edits: Size) -> Limits {
  Limits { deletes: edits - @low, inserts: @high }
}

// The limits that allow just the backward paths that they reach.
pub inline fn Crossing.behind(self, edits: Size) -> Limits {
  Limits { deletes: @end.deletes - edits + @high, inserts: @end.inserts - @low }
}

// One pair serves a whole diff, so that their memory is used again.
pub type Searches { pub readonly forward: Search, pub readonly backward: Search }
  claim @forward.direction is :forward and @backward.direction is :backward

pub fn Searches.new(tuning: Tuning) -> Searches {
  Searches { forward: Search.new(:forward, tuning), backward: Search.new(:backward, tuning) }
}

// Meets after half of a shortest path's edits, rounded up, without knowing how many it has.
internal fn Searches.meet<T>(edit self, before: [T], after: [T], equal: Equality<T>) -> Crossing {
  spec longest = lcs(before, after, equal, 0, 0, before.size, after.size)
  spec fewest = before.size + after.size - 2 * longest
  spec half = (fewest + 1) / 2
  spec end = Point { deletes: before.size - longest, inserts: after.size - longest, kept: longest }

  proved require can_count(before, after)
  claim never panics
  claim terminates
  claim @have_met(before, after, equal, result) and @forward.edits() == half

  spec all = Limits { deletes: before.size, inserts: after.size }
  @forward.start(before, after, equal)
  @backward.start(before, after, equal)
  var ahead = Limits { deletes: before.size, inserts: after.size }, behind = ahead, may_leap = true
  loop {
    // The prover can find this, but it says why the loop works.
    invariant @forward.is_sound(before, after, equal, ahead)
      and @backward.is_sound(before, after, equal, behind)
    invariant @backward.edits() <= @forward.edits() <= @backward.edits() + 1
    invariant @forward.edits() + @backward.edits() <= fewest
    invariant allows_all(before, after, equal, end, half, ahead, behind)
    invariant if may_leap { ahead == all and behind == all }
    decreases (if may_leap { 1 } else { 0 }, fewest - @forward.edits() - @backward.edits())

    found = @crossing(before.size, after.size)
    proof first_crossing(before, after, equal, end, self, ahead, behind, found)
    if found is some(crossing) { return crossing }

    proof one_is_live(before, after, equal, end, half)

    // Paths can only cross after every other edit, so a leap has to start at one of those.
    unedited = before.size + after.size - @forward.edits() - @backward.edits()
    steps = min(@forward.leap_size(), unedited / 2)
    if steps > 1 and unedited % 2 == 0 and may_leap {
      spec early = self
      @forward.leap(before, after, equal, ahead, steps)
      @backward.leap(before, after, equal, behind, steps)
      proof latest_is_right(@forward, before, after, equal, all)
      proof latest_is_right(@backward, before, after, equal, all)

      // If they met during the leap, it's made again by steps, for the paths that lead to a
      // crossing.
      passed = @crossing(before.size, after.size)
      proof if @forward.edits() + @backward.edits() < fewest {
        first_crossing(before, after, equal, end, self, all, all, passed)
      } else {
        late_crossing(before, after, equal, end, self, all, half, passed)
      }

      if passed is some(crossing) {
        spec late = self
        ahead = crossing.ahead(@forward.edits())
        behind = crossing.behind(@forward.edits())
        may_leap = false
        @forward.undo()
        @backward.undo()
        proof {
          undone_is_sound(early.forward, late.forward, @forward, before, after, equal, all)
          undone_is_sound(early.backward, late.backward, @backward, before, after, equal, all)
          tighter_limits(@forward, before, after, equal, all, ahead)
          tighter_limits(@backward, before, after, equal, all, behind)
        }
      }
    } else if @forward.edits() == @backward.edits() {
      @forward.step(before, after, equal, ahead)
    } else {
      @backward.step(before, after, equal, behind)
    }
  }
}

// Meets after `ahead` edits. Knowing the far corner rules out many paths, and says when to look.
internal fn Searches.meet_after<T>(
  edit self,
  before: [T],
  after: [T],
  equal: Equality<T>,
  end: Point,
  ahead: Size,
) -> Point {
  proved require can_count(before, after) and is_end(before, after, equal, end)
  proved require ahead <= end.deletes + end.inserts
  claim never panics
  claim terminates
  claim is_on_the_way(before, after, equal, end, result)
    and result.deletes + result.inserts == ahead

  if end.kept == 0 {
    deletes = min(ahead, end.deletes)
    return Point { deletes, inserts: ahead - deletes }
  }

  limits = Limits { deletes: end.deletes, inserts: end.inserts }
  @forward.start(before, after, equal)
  @backward.start(before, after, equal)
  @forward.advance_to(before, after, equal, limits, ahead)
  @backward.advance_to(before, after, equal, limits, end.edits() - ahead)
  found = @crossing(before.size, after.size)
  proof first_crossing(before, after, equal, end, self, limits, limits, found)
  crossing = found else panic("a shortest path has that many edits")
  middle = @middle(crossing)
  proof middle_is_on_the_way(before, after, equal, self, crossing, middle)
  middle
}

// Where to cut the grid, which is at the end of the crossing path with the fewest insertions.
pub inline fn Searches.middle(self, crossing: Crossing) -> Point {
  ahead = @forward.frontier()
  inserts = crossing.low
  Point { deletes: ahead.edits - inserts, inserts, kept: ahead.kept(inserts) }
}

// Looks for forward paths and backward ones that together cross the grid.
inline fn Searches.crossing(self, width: Size, height: Size) -> Crossing? {
  proved require @forward.is_readable(width, height) and @backward.is_readable(width, height)
  proved require @forward.edits() + @backward.edits() <= width + height
  claim never panics
  claim terminates
  claim is_crossing(@forward.current(), @backward.current(), width, height, result)

  // A whole path keeps or edits each item of both sequences, so its number of edits decides how
  // many items it keeps, deletes and inserts.
  unedited = width + height - @forward.edits() - @backward.edits()
  kept = unedited / 2
  if unedited % 2 != 0
      or kept > min(width, height)
      or kept > @forward.most_kept + @backward.most_kept {
    return none
  }

  end = Point { deletes: width - kept, inserts: height - kept, kept }
  ahead = @forward.frontier()
  behind = @backward.frontier()
  var low = max(ahead.first, end.inserts + 1 - behind.end())
  var high = min(ahead.end() - 1, end.inserts - behind.first)
  while low <= high and ahead.kept(low) + behind.kept(end.inserts - low) < kept {
    invariant every i in 0..low { not crosses(ahead, behind, width, height, i) }

    low += 1
  }

  if low > high { return none }
  while ahead.kept(high) + behind.kept(end.inserts - high) < kept {
    invariant low <= high
      and every i in high + 1..=ahead.edits { not crosses(ahead, behind, width, height, i) }

    high -= 1
  }

  Crossing { low, high, end }
}

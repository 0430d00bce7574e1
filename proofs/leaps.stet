// Why a leap gives the counts that steps would, and why it can be undone.

part of paths

// The count at some place along a line of the table.
spec fn cell<T: Exact>(
  a: [T],
  b: [T],
  equal: Equality<T>,
  direction: Direction,
  axis: Axis,
  line: Int,
  at: Int,
) -> Int {
  match axis {
    :rows => furthest(a, b, equal, direction, line, at)
    :columns => furthest(a, b, equal, direction, at, line)
  }
}

// Whether the item that a line is stuck at matches one of the other sequence's.
spec fn is_line_pair<T: Exact>(
  a: [T],
  b: [T],
  equal: Equality<T>,
  direction: Direction,
  axis: Axis,
  fixed: Int,
  other: Int,
) -> Bool {
  match axis {
    :rows => is_next_pair(a, b, equal, direction, fixed, other)
    :columns => is_next_pair(a, b, equal, direction, other, fixed)
  }
}

spec fn is_leap<T: Exact>(
  a: [T],
  b: [T],
  equal: Equality<T>,
  direction: Direction,
  leap: Leap,
) -> Bool {
  can_count(a, b)
    and leap.limits.deletes <= a.size
    and leap.limits.inserts <= b.size
    and is_frontier(a, b, equal, direction, leap.source, leap.limits)
    and 0 < leap.edits - leap.source.edits <= longest_leap
}

// Whether the source has the count that a line starts from.
spec fn Leap.has_line(self, axis: Axis, line: Int) -> Bool {
  line <= @edits and match axis {
    :rows => @source.edits - @source.first - @source.counts.size < line <= @limits.deletes
    :columns => @source.first <= line <= @limits.inserts
  }
}

// The part of a line that a leap fills in.
spec fn Leap.line_start(self, line: Int) -> Int { max(0, @source.edits + 1 - line) }

spec fn Leap.line_end(self, axis: Axis, line: Int) -> Int {
  min(@edits - line, if axis is :rows { @limits.inserts } else { @limits.deletes }) + 1
}

// Whether the rises give a line's counts, between `from` and the last of them.
spec fn are_rises<T: Exact>(
  a: [T],
  b: [T],
  equal: Equality<T>,
  direction: Direction,
  axis: Axis,
  line: Int,
  from: Int,
  rises: [Rise],
) -> Bool {
  opaque

  claim if result { rises.size > 0 and rises[0].at == 0 }

  rises.size > 0
    and rises[0].at == 0
    and (every rise in rises {
      rise.kept <= cell(a, b, equal, direction, axis, line, max(rise.at, from))
    })
    and every i in 1..rises.size {
      cell(a, b, equal, direction, axis, line, rises[i].at - 1) <= rises[i - 1].kept
    }
}

// Whether the rises say all that a line needs to know of the one above it.
spec fn is_above<T: Exact>(
  a: [T],
  b: [T],
  equal: Equality<T>,
  direction: Direction,
  axis: Axis,
  leap: Leap,
  line: Int,
  rises: [Rise],
) -> Bool {
  start = leap.line_start(line)
  end = leap.line_end(axis, line)
  last = rises.last() else return line == 0 or start >= end
  are_rises(a, b, equal, direction, axis, line - 1, start, rises)
    and cell(a, b, equal, direction, axis, line - 1, end - 1) <= last.kept
}

proof fn along_line<T: Exact>(
  a: [T],
  b: [T],
  equal: Equality<T>,
  direction: Direction,
  axis: Axis,
  line: Int,
  near: Int,
  far: Int,
) {
  require near <= far
  claim cell(a, b, equal, direction, axis, line, near)
    <= cell(a, b, equal, direction, axis, line, far)
}

// A path slides from the better of its two neighbors.
proof fn next_cell<T: Exact>(
  a: [T],
  b: [T],
  equal: Equality<T>,
  direction: Direction,
  axis: Axis,
  line: Int,
  at: Int,
) {
  spec kept = max(
    cell(a, b, equal, direction, axis, line - 1, at),
    cell(a, b, equal, direction, axis, line, at - 1),
  )
  spec count = cell(a, b, equal, direction, axis, line, at)

  require line >= 0, at >= 0

  claim count >= kept
    and (count > kept) == is_line_pair(a, b, equal, direction, axis, line + kept, at + kept)
  claim count
    == if axis is :rows {
      slid(a, b, equal, direction, line, at, kept)
    } else {
      slid(a, b, equal, direction, at, line, kept)
    }
}

proof fn past_rise<T: Exact>(
  a: [T],
  b: [T],
  equal: Equality<T>,
  direction: Direction,
  axis: Axis,
  line: Int,
  from: Int,
  rises: [Rise],
  index: Int,
  at: Int,
) {
  require are_rises(a, b, equal, direction, axis, line, from, rises),
    0 <= index < rises.size,
    from <= at
  claim if rises[index].at <= at {
    rises[index].kept <= cell(a, b, equal, direction, axis, line, at)
  }
}

// The line above stays level until its next rise.
proof fn until_rise<T: Exact>(
  a: [T],
  b: [T],
  equal: Equality<T>,
  direction: Direction,
  axis: Axis,
  leap: Leap,
  line: Int,
  rises: [Rise],
  next: Int,
  stop: Int,
) {
  spec end = leap.line_end(axis, line)

  require is_above(a, b, equal, direction, axis, leap, line, rises), leap.line_start(line) < end
  require min(1, rises.size) <= next <= rises.size
  require stop <= if next < rises.size { rises[next].at } else { end }

  claim cell(a, b, equal, direction, axis, line - 1, stop - 1)
    <= if next == 0 { 0 } else { rises[next - 1].kept }

  if next < rises.size {
    along_line(a, b, equal, direction, axis, line - 1, stop - 1, rises[next].at - 1)
  } else {
    along_line(a, b, equal, direction, axis, line - 1, stop - 1, end - 1)
  }
}

proof fn one_more_rise<T: Exact>(
  a: [T],
  b: [T],
  equal: Equality<T>,
  direction: Direction,
  axis: Axis,
  line: Int,
  from: Int,
  rises: [Rise],
  at: Size,
  kept: Size,
) {
  require are_rises(a, b, equal, direction, axis, line, from, rises), from <= at
  require cell(a, b, equal, direction, axis, line, at - 1) <= rises[rises.size - 1].kept,
    kept <= cell(a, b, equal, direction, axis, line, at)
  claim are_rises(a, b, equal, direction, axis, line, from, rises + [Rise { at, kept }])
}

// While the line above is no higher, a line's count stays the same until its item finds a match.
proof fn flat_stretch<T: Exact>(
  a: [T],
  b: [T],
  equal: Equality<T>,
  direction: Direction,
  axis: Axis,
  line: Int,
  at: Int,
  found: Int,
  stop: Int,
  kept: Int,
) {
  require line >= 0, 0 <= at <= found <= stop, at < stop
  require cell(a, b, equal, direction, axis, line, at - 1)
    <= kept
    <= max(
      cell(a, b, equal, direction, axis, line, at - 1),
      cell(a, b, equal, direction, axis, line - 1, at),
    )
  require cell(a, b, equal, direction, axis, line - 1, stop - 1) <= kept
  require every i in at + kept..found + kept {
    not is_line_pair(a, b, equal, direction, axis, line + kept, i)
  }

  decreases found - at

  claim if found > at { cell(a, b, equal, direction, axis, line, found - 1) == kept }
  claim if found < stop {
    max(
      cell(a, b, equal, direction, axis, line - 1, found),
      cell(a, b, equal, direction, axis, line, found - 1),
    ) == kept
  }

  if found < stop {
    along_line(a, b, equal, direction, axis, line - 1, found, stop - 1)
  }

  if found > at {
    flat_stretch(a, b, equal, direction, axis, line, at, found - 1, stop, kept)
  }
}

// Whether it's `later` without that one's latest frontier.
pub spec fn Search.is_undone(self, later: Search) -> Bool {
  opaque

  @is_laid_out()
    and @direction == later.direction
    and @most_kept == later.most_kept
    and @past() + [@current()] == later.past()
}

// A search that has leaped and then undone that is as good as it was.
pub proof fn undone_is_sound<T: Exact>(
  previous: Search,
  later: Search,
  search: Search,
  a: [T],
  b: [T],
  equal: Equality<T>,
  limits: Limits,
) {
  require later.is_sound(a, b, equal, limits), later.follows(previous), search.is_undone(later)
  claim search.is_sound(a, b, equal, limits)
  claim search.direction == previous.direction and search.edits() == previous.edits()
}

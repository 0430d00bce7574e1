// Gives a wide frontier many more edits at once, with the same result as that many steps.
//
// Picture the counts as a table, with a row for each number of deletions and a column for each
// number of insertions. A step fills in a diagonal of it, in which each path compares a different
// pair of items. But a path that has too many insertions is stuck at one item of `before`, so its
// count stays the same for a long way along its row. A leap fills in those rows, by comparing that
// one item with a slice of `after`, which is over twice as fast. For paths that have too many
// deletions, it fills in columns.

part of paths

// Whether a line of the table is a row or a column.
type Axis = rows | columns

// From `at` along a line until its next rise, the paths keep this many items.
data Rise { at: Size, kept: Size }

// A leap goes from `source` to the frontier that has `edits` edits.
data Leap { source: Frontier, edits: Size, limits: Limits }

const longest_leap = 512

// How many edits are best made at once. The last leap goes too far, so this is a small share.
pub inline fn Search.leap_size(self) -> Size {
  claim 1 <= result <= longest_leap

  if @latest.size < @tuning.wide or @edits() < @next_leap { return 1 }
  max(2, min(@latest.size / 16, longest_leap))
}

internal fn Search.leap<T>(
  edit self,
  before: [T],
  after: [T],
  equal: Equality<T>,
  limits: Limits,
  steps: Size,
) {
  proved require @is_sound(before, after, equal, limits)
  proved require 0 < steps <= min(longest_leap, limits.deletes + limits.inserts - @edits())
  claim never panics
  claim terminates
  claim @is_sound(before, after, equal, limits) and @follows(old self)
  claim @edits() == (old self).edits() + steps

  previous = @add_frontier(limits, steps)
  spec prepared = self
  Entry { edits, first, size, at } = @latest
  counts = copy @cells[previous.at..][..previous.size]
  source = Frontier { edits: previous.edits, first: previous.first, counts }
  leap = Leap { source, edits, limits }

  // Any split gives the same counts. It's quickest at the path that's ahead.
  leader = source.first + (counts.find_max_by(count => count) else 0)
  split = (leader + steps / 2 - first).clamp(0, size)
  edit ends = @cells[at..][..size]
  rises = match @direction {
    :forward => {
      leap.fill(before, after, equal, :forward, :columns, first, edit ends[..split])
        + leap.fill(before, after, equal, :forward, :rows, first + split, edit ends[split..])
    }
    :backward => {
      leap.fill(before, after, equal, :backward, :columns, first, edit ends[..split])
        + leap.fill(before, after, equal, :backward, :rows, first + split, edit ends[split..])
    }
  }

  @most_kept = max(@most_kept, @frontier().counts.max() else 0)
  if i128(rises) * @tuning.flat > size * steps { @next_leap = 2 * edits }
  proof filled_is_sound(old self, prepared, self, before, after, equal, limits)
}

// Takes back the last step or leap.
internal fn Search.undo(edit self) {
  proved require @is_laid_out() and @remembered() > 0
  claim never panics
  claim @is_undone(old self)

  @latest = @earlier.pop() else panic("there's a step to undo")
  @cells.truncate(@latest.at + @latest.size + 1)
}

// Works out part of the new frontier, whose paths have `first` insertions and up, by filling in the
// lines that end there and those that lead to them. Returns how often their counts rose.
inline fn Leap.fill<T>(
  self,
  before: [T],
  after: [T],
  equal: Equality<T>,
  direction: Direction,
  axis: Axis,
  first: Size,
  edit ends: [Count],
) -> Int {
  proved require is_leap(before, after, equal, direction, self)
  proved require max(0, @edits - @limits.deletes) <= first
  proved require first + ends.size <= min(@edits, @limits.inserts) + 1
  claim never panics
  claim terminates
  claim 0 <= result <= 1 << 60
  claim every i, count in ends {
    count == furthest(before, after, equal, direction, @edits - first - i, first + i)
  }

  if ends.is_empty() { return 0 }

  (first_line, last_line) = match axis {
    :rows => (@source.edits + 1 - @source.end(), @edits - first)
    :columns => (@source.first, first + ends.size - 1)
  }

  var above = List<Rise>(), rises = List<Rise>(), all_rises = 0
  for line in first_line..last_line + 1 {
    // The prover can find this one, but it says what each line passes to the next.
    invariant is_above(before, after, equal, direction, axis, self, line, above)
    invariant 0 <= all_rises <= 2 * longest_leap * line
    invariant every i, count in ends {
      if line > (if axis is :rows { @edits - first - i } else { first + i }) {
        count == furthest(before, after, equal, direction, @edits - first - i, first + i)
      }
    }

    kept = @fill_line(before, after, equal, direction, axis, line, above, edit rises)
    index = (if axis is :rows { @edits - line } else { line }) - first
    if 0 <= index < ends.size { ends[index] = Count(kept) }
    all_rises += rises.size - 1
    swap(edit above, edit rises)
  }

  all_rises
}

// Works out where a line's counts rise, given the line above it. Returns the last count.
inline fn Leap.fill_line<T>(
  self,
  before: [T],
  after: [T],
  equal: Equality<T>,
  direction: Direction,
  axis: Axis,
  line: Size,
  above: [Rise],
  edit rises: List<Rise>,
) -> Size {
  proved require is_leap(before, after, equal, direction, self) and @has_line(axis, line)
  proved require is_above(before, after, equal, direction, axis, self, line, above)
  claim never panics
  claim terminates
  claim is_above(before, after, equal, direction, axis, self, line + 1, rises)
  claim 0 < rises.size <= 2 * longest_leap + 1
  claim if @line_start(line) <= @line_end(axis, line) {
    result == cell(before, after, equal, direction, axis, line, @line_end(axis, line) - 1)
  }

  var at: Size = max(0, @source.edits + 1 - line), next: Size = 0
  inserts = if axis is :rows { @source.edits - line } else { line }
  var kept = @source.kept(inserts)
  end = min(@edits - line, if axis is :rows { @limits.inserts } else { @limits.deletes }) + 1
  rises.clear()
  rises.push(Rise { at: 0, kept })

  spec start = at
  spec from = max(0, start - 1)
  while at < end {
    invariant start <= at <= max(start, end) and 0 < rises.size <= 2 * (at - start) + 1
    invariant kept == cell(before, after, equal, direction, axis, line, at - 1)
    invariant next <= above.size and (next == 0 or above[next - 1].kept <= kept)
    invariant are_rises(before, after, equal, direction, axis, line, from, rises)
    invariant rises[rises.size - 1].kept == kept
    decreases end - at

    // A path keeps at least as much as its neighbor in the line above.
    spec left = kept
    while next < above.size and (above[next].at <= at or above[next].kept <= kept) {
      invariant next <= above.size and (next == 0 or above[next - 1].kept <= kept)
      invariant left <= kept <= max(left, cell(before, after, equal, direction, axis, line - 1, at))

      proof past_rise(before, after, equal, direction, axis, line - 1, start, above, next, at)
      kept = max(kept, above[next].kept)
      next += 1
    }

    proof next_cell(before, after, equal, direction, axis, line, at)
    proof one_more_rise(before, after, equal, direction, axis, line, from, rises, at, kept)
    rises.push(Rise { at, kept })
    stop = if next < above.size { min(above[next].at, end) } else { end }
    found = first_match(before, after, equal, direction, axis, line + kept, at + kept, stop + kept)
    proof until_rise(before, after, equal, direction, axis, self, line, above, next, stop)
    proof flat_stretch(before, after, equal, direction, axis, line, at, found - kept, stop, kept)
    at = found - kept
    if at < stop {
      proof next_cell(before, after, equal, direction, axis, line, at)
      (x, y) = if axis is :rows { (line, at) } else { (at, line) }
      proof within_slide(before, after, equal, direction, x, y, kept, kept + 1)
      kept = slide(before, after, equal, direction, x, y, kept + 1)
      proof one_more_rise(before, after, equal, direction, axis, line, from, rises, at, kept)
      rises.push(Rise { at, kept })
      at += 1
    }
  }

  proof along_line(
    before,
    after,
    equal,
    direction,
    axis,
    line,
    @line_end(axis, line + 1) - 1,
    at - 1,
  )
  kept
}

// The first of the items in start..end of one sequence that matches the other's item at `fixed`, or
// else `end`. They're all counted from the search's corner, and may be past the grid's edge.
inline fn first_match<T>(
  before: [T],
  after: [T],
  equal: Equality<T>,
  direction: Direction,
  axis: Axis,
  fixed: Size,
  start: Size,
  end: Size,
) -> Size {
  proved require start <= end
  claim never panics
  claim start <= result <= end
  claim every i in start..result {
    not is_line_pair(before, after, equal, direction, axis, fixed, i)
  }

  claim result == end or is_line_pair(before, after, equal, direction, axis, fixed, result)

  if axis is :rows {
    if fixed >= before.size { return end }
    item = before[direction.index(fixed, before.size)]
    find_from(direction, after, start, end, other => equal(item, other))
  } else {
    if fixed >= after.size { return end }
    item = after[direction.index(fixed, after.size)]
    find_from(direction, before, start, end, other => equal(other, item))
  }
}

inline fn find_from<T>(
  direction: Direction,
  items: [T],
  start: Size,
  end: Size,
  test: pure fn(T) -> Bool,
) -> Size {
  stop = min(end, items.size)
  match direction {
    :forward => for i in start..stop {
      if test(items[i]) { return i }
    }
    :backward => for i in reverse items.size - stop..items.size - start {
      if test(items[i]) { return items.size - 1 - i }
    }
  }

  end
}

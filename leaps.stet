// Gives a wide frontier many more edits at once, with the same result as that many steps.
//
// Picture the counts as a table, with a row for each number of deletions and a column for each
// number of insertions. A step fills in a diagonal of it, in which each path compares a different
// pair of items. But a path that has too many insertions is stuck at one item of `before`, so its
// count stays the same for a long way along its row. A leap fills in those rows, by comparing that
// one item with a slice of `after`, which is over twice as fast. For paths that have too many
// deletions, it fills in columns.

part of paths

// Whether a line of the table is a row or a column.
type Axis = rows | columns

// From `at` along a line until its next rise, the paths keep this many items.
data Rise { at: Size, kept: Size }

// A leap goes from `source` to the frontier that has `edits` edits.
data Leap { source: Frontier, edits: Size, limits: Limits }

// How many edits are best made at once. The last leap goes too far, so this is a small share.
pub inline fn Search.leap_size(self) -> Size {
  if @latest.size < @tuning.wide or @edits() < @next_leap { return 1 }
  max(2, min(@latest.size / 16, 512))
}

pub fn Search.leap<T>(
  edit self,
  before: [T],
  after: [T],
  equal: Equality<T>,
  limits: Limits,
  steps: Size,
) {
  previous = @add_frontier(limits, steps)
  Entry { edits, first, size, at } = @latest
  counts = copy @cells[previous.at..][..previous.size]
  source = Frontier { edits: previous.edits, first: previous.first, counts }
  leap = Leap { source, edits, limits }

  // Any split gives the same counts. It's quickest at the path that's ahead.
  leader = source.first + (counts.find_max_by(count => count) else 0)
  split = (leader + steps / 2 - first).clamp(0, size)
  edit ends = @cells[at..][..size]
  rises = match @direction {
    :forward => {
      leap.fill(before, after, equal, :forward, :columns, first, edit ends[..split])
        + leap.fill(before, after, equal, :forward, :rows, first + split, edit ends[split..])
    }
    :backward => {
      leap.fill(before, after, equal, :backward, :columns, first, edit ends[..split])
        + leap.fill(before, after, equal, :backward, :rows, first + split, edit ends[split..])
    }
  }

  @most_kept = max(@most_kept, @frontier().counts.max() else 0)
  if rises * Int(@tuning.flat) > size * steps { @next_leap = 2 * edits }
}

// Takes back the last step or leap.
pub fn Search.undo(edit self) {
  @latest = @earlier.pop() else panic("there's a step to undo")
  @cells.truncate(@latest.at + @latest.size + 1)
}

// Works out part of the new frontier, whose paths have `first` insertions and up, by filling in the
// lines that end there and those that lead to them. Returns how often their counts rose.
inline fn Leap.fill<T>(
  self,
  before: [T],
  after: [T],
  equal: Equality<T>,
  direction: Direction,
  axis: Axis,
  first: Size,
  edit ends: [Count],
) -> Int {
  if ends.is_empty() { return 0 }

  (first_line, last_line, limit) = match axis {
    :rows => (@source.edits + 1 - @source.end(), @edits - first, @limits.inserts)
    :columns => (@source.first, first + ends.size - 1, @limits.deletes)
  }

  var above = List<Rise>(), rises = List<Rise>(), all_rises = 0
  for line in first_line..=last_line {
    var at: Size = max(0, @source.edits + 1 - line), next: Size = 0
    var kept = @source.kept(if axis is :rows { @source.edits - line } else { line })
    end = min(@edits - line, limit) + 1
    rises.clear()
    rises.push(Rise { at: 0, kept })
    while at < end {
      // A path keeps at least as much as its neighbor in the line above.
      while next < above.size and (above[next].at <= at or above[next].kept <= kept) {
        kept = max(kept, above[next].kept)
        next += 1
      }

      rises.push(Rise { at, kept })
      stop = if next < above.size { min(above[next].at, end) } else { end }
      found =
        first_match(before, after, equal, direction, axis, line + kept, at + kept, stop + kept)
      at = found - kept
      if at < stop {
        (deletes, inserts) = if axis is :rows { (line, at) } else { (at, line) }
        kept = slide(before, after, equal, direction, deletes, inserts, kept + 1)
        rises.push(Rise { at, kept })
        at += 1
      }
    }

    index = (if axis is :rows { @edits - line } else { line }) - first
    if 0 <= index < ends.size { ends[index] = Count(kept) }
    all_rises += rises.size - 1
    swap(edit above, edit rises)
  }

  all_rises
}

// The first of the items in start..end of one sequence that matches the other's item at `fixed`, or
// else `end`. They're all counted from the search's corner, and may be past the grid's edge.
inline fn first_match<T>(
  before: [T],
  after: [T],
  equal: Equality<T>,
  direction: Direction,
  axis: Axis,
  fixed: Size,
  start: Size,
  end: Size,
) -> Size {
  if axis is :rows {
    if fixed >= before.size { return end }
    item = before[direction.index(fixed, before.size)]
    find_from(direction, after, start, end, other => equal(item, other))
  } else {
    if fixed >= after.size { return end }
    item = after[direction.index(fixed, after.size)]
    find_from(direction, before, start, end, other => equal(other, item))
  }
}

inline fn find_from<T>(
  direction: Direction,
  items: [T],
  start: Size,
  end: Size,
  test: pure fn(T) -> Bool,
) -> Size {
  stop = min(end, items.size)
  match direction {
    :forward => for i in start..stop {
      if test(items[i]) { return i }
    }
    :backward => for i in reverse items.size - stop..items.size - start {
      if test(items[i]) { return items.size - 1 - i }
    }
  }

  end
}

// What a search holds, and why its steps keep that true.

part of paths

// Whether no path can keep more than a Count holds.
pub spec fn can_count<T: Exact>(a: [T], b: [T]) -> Bool { min(a.size, b.size) <= Count.max_value() }

// Whether each path has slid from its start to its end, and none that moved keeps more than `most`.
spec fn have_slid<T: Exact>(
  a: [T],
  b: [T],
  equal: Equality<T>,
  direction: Direction,
  deletes: Int,
  inserts: Int,
  starts: [Count],
  ends: [Count],
  most: Int,
) -> Bool {
  ends.size == starts.size and every i in 0..ends.size {
    ends[i] == slid(a, b, equal, direction, deletes - i, inserts + i, starts[i])
      and ends[i] <= max(starts[i], most)
  }
}

pub spec fn Limits.is_within(self, other: Limits) -> Bool {
  @deletes <= other.deletes and @inserts <= other.inserts
}

// Whether it has every path that's within the limits.
pub spec fn Frontier.covers(self, limits: Limits) -> Bool {
  @first <= max(0, @edits - limits.deletes)
    and min(@edits, limits.inserts) < @first + @counts.size <= @edits + 1
}

// Whether its paths have no more edits than the grid has room for.
pub spec fn Frontier.is_inside(self, width: Int, height: Int) -> Bool {
  @counts.size > 0 and @edits - @first <= width and @first + @counts.size <= height + 1
}

// Whether it has the paths that are within the limits, and all its counts are right.
pub spec fn is_frontier<T: Exact>(
  a: [T],
  b: [T],
  equal: Equality<T>,
  direction: Direction,
  frontier: Frontier,
  limits: Limits,
) -> Bool {
  frontier.covers(limits)
    and frontier.is_inside(a.size, b.size)
    and has_right_counts(a, b, equal, direction, frontier)
}

pub spec fn has_right_counts<T: Exact>(
  a: [T],
  b: [T],
  equal: Equality<T>,
  direction: Direction,
  frontier: Frontier,
) -> Bool {
  opaque

  every i, count in frontier.counts {
    count
      == furthest(a, b, equal, direction, frontier.edits - frontier.first - i, frontier.first + i)
  }
}

// What Frontier.kept returns.
pub spec fn Frontier.count(self, inserts: Int) -> Int {
  if 0 <= inserts - @first < @counts.size { @counts[inserts - @first] } else { 0 }
}

pub spec fn Frontier.is_at_most(self, most: Int) -> Bool {
  every count in @counts { count <= most }
}

// A path that's within the limits has its count, and so does one with too few edits to exist.
pub proof fn kept_is_furthest<T: Exact>(
  a: [T],
  b: [T],
  equal: Equality<T>,
  direction: Direction,
  frontier: Frontier,
  limits: Limits,
  inserts: Int,
) {
  require is_frontier(a, b, equal, direction, frontier, limits)
  require frontier.edits - limits.deletes <= inserts <= limits.inserts
    or frontier.first <= inserts < frontier.first + frontier.counts.size
  claim frontier.count(inserts)
    == furthest(a, b, equal, direction, frontier.edits - inserts, inserts)
}

pub spec fn Search.current(self) -> Frontier { frontier_in(@cells, @latest) }

// The earlier frontiers that it remembers.
pub spec fn Search.past(self) -> [Frontier] {
  opaque

  claim result.size == @earlier.size

  @earlier.map(entry => frontier_in(@cells, entry))
}

// The edits of the first frontier.
pub spec fn Search.origin(self) -> Int {
  if @earlier.is_empty() { @latest.edits } else { @earlier[0].edits }
}

// What a search promises: each frontier that it remembers is right, and is wide enough for the
// limits.
pub spec fn Search.is_sound<T: Exact>(
  self,
  a: [T],
  b: [T],
  equal: Equality<T>,
  limits: Limits,
) -> Bool {
  opaque

  can_count(a, b)
    and limits.deletes <= a.size
    and limits.inserts <= b.size
    and @is_laid_out()
    and is_frontier(a, b, equal, @direction, @current(), limits)
    and @current().is_at_most(@most_kept)
    and every frontier in @past() {
      is_frontier(a, b, equal, @direction, frontier, limits) and frontier.is_at_most(@most_kept)
    }
}

// What it takes to look at the latest frontier, whatever the items are.
pub spec fn Search.is_readable(self, width: Int, height: Int) -> Bool {
  frontier = @current()
  @is_laid_out()
    and max(width, height) <= 1 << 48
    and frontier.is_inside(width, height)
    and frontier.first + frontier.counts.size <= frontier.edits + 1
    and frontier.is_at_most(@most_kept)
}

pub proof fn latest_is_right<T: Exact>(
  search: Search,
  a: [T],
  b: [T],
  equal: Equality<T>,
  limits: Limits,
) {
  require search.is_sound(a, b, equal, limits)
  claim can_count(a, b) and limits.deletes <= a.size and limits.inserts <= b.size
  claim search.is_laid_out() and is_stored(search.cells, search.latest)
  claim is_frontier(a, b, equal, search.direction, search.current(), limits)
  claim search.current().is_at_most(search.most_kept)
}

// The edits of an earlier frontier, or after those, of the latest.
pub spec fn Search.recalled_edits(self, index: Int) -> Int {
  if 0 <= index < @earlier.size { @earlier[index].edits } else { @latest.edits }
}

pub proof fn earlier_is_right<T: Exact>(
  search: Search,
  a: [T],
  b: [T],
  equal: Equality<T>,
  limits: Limits,
  index: Int,
) {
  require search.is_sound(a, b, equal, limits), 0 <= index < search.past().size
  claim is_frontier(a, b, equal, search.direction, search.past()[index], limits)
  claim search.past()[index].edits
    == search.recalled_edits(index)
    < search.recalled_edits(index + 1)
}

pub proof fn tighter_limits<T: Exact>(
  search: Search,
  a: [T],
  b: [T],
  equal: Equality<T>,
  limits: Limits,
  tighter: Limits,
) {
  require search.is_sound(a, b, equal, limits), tighter.is_within(limits)
  claim search.is_sound(a, b, equal, tighter)
}

// Whether it only has those of a frontier's paths that are within the limits.
pub spec fn Search.is_resumed(self, frontier: Frontier, limits: Limits) -> Bool {
  opaque

  own = @current()
  @is_laid_out()
    and @earlier.is_empty()
    and own.is_at_most(@most_kept)
    and own.covers(limits)
    and own.edits == frontier.edits
    and frontier.first <= own.first < own.first + own.counts.size
    and own.first + own.counts.size <= frontier.first + frontier.counts.size
    and every i, count in own.counts { count == frontier.count(own.first + i) }
}

pub proof fn resumed_is_sound<T: Exact>(
  search: Search,
  a: [T],
  b: [T],
  equal: Equality<T>,
  frontier: Frontier,
  limits: Limits,
) {
  require can_count(a, b), limits.deletes <= a.size, limits.inserts <= b.size
  require search.is_resumed(frontier, limits)
  require is_frontier(a, b, equal, search.direction, frontier, limits)
  claim search.is_sound(a, b, equal, limits)
}

// A search is sound again once the right counts are in the frontier that it made room for.
proof fn filled_is_sound<T: Exact>(
  previous: Search,
  prepared: Search,
  search: Search,
  a: [T],
  b: [T],
  equal: Equality<T>,
  limits: Limits,
) {
  spec entry = search.latest

  require previous.is_sound(a, b, equal, limits), prepared.follows(previous)
  require search.direction == previous.direction, search.most_kept >= previous.most_kept
  require search.earlier == prepared.earlier, entry == prepared.latest
  require search.cells.size == prepared.cells.size, entry.at + entry.size < search.cells.size
  require search.cells[..entry.at] == prepared.cells[..entry.at]
  require search.cells[entry.at + entry.size] == prepared.cells[entry.at + entry.size]
  require entry.size > 0, entry.first == max(0, entry.edits - limits.deletes)
  require entry.first + entry.size == min(entry.edits, limits.inserts) + 1
  require every i in 0..entry.size {
    search.cells[entry.at + i]
        == furthest(a, b, equal, search.direction, entry.edits - entry.first - i, entry.first + i)
      and search.cells[entry.at + i] <= search.most_kept
  }

  claim search.is_sound(a, b, equal, limits) and search.follows(previous)

  still_follows(previous, prepared, search)
}

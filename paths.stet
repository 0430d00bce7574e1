// The search from one corner of the grid, which is where nearly all the time goes.
//
// As in plain.stet, a path is identified by how many deletions and insertions it makes. Here one
// that's at the grid's edge keeps its count, since no shortest path can come of it either way.

part leaps, proofs/paths, proofs/cells, proofs/leaps

import ./corners { Direction, is_next_pair }
import ./lcs { Equality }
import ./proofs/furthest { arrival, furthest, slid, within_slide }

// How many items a path keeps. It's narrow so that a vector holds many.
pub type Count = u32

// The most deletions and insertions that a path is allowed.
pub data Limits { deletes: Size, inserts: Size }

// The paths that make some number of edits. The one with `first + i` insertions keeps `counts[i]`.
pub data Frontier { edits: Size, first: Size, counts: [Count] }

pub inline fn Frontier.end(self) -> Size { @first + @counts.size }

// It's 0 if there's no such path.
pub inline fn Frontier.kept(self, inserts: Int) -> Size { @counts.get(inserts - @first) else 0 }

// These only affect time and memory. Tests make them small, so that short sequences act as long.
pub data Tuning {
  // The plain search is quicker if a sequence has fewer items than this.
  short: Size = 64,
  // A search thins its frontiers when they take more cells than this.
  budget: Size where it <= usual_budget = usual_budget,
  // A frontier with this many paths is worth leaping from.
  wide: Size = 512,
  // But steps are quicker if a line's counts rise more often than once in this many edits.
  flat: u8 = 8,
}

// This many cells take 512 KB, and hold all the frontiers of 500 edits.
const usual_budget = 1 << 17

// Where a frontier is in a search's `cells`.
data Entry { edits: Size, first: Size, size: Size, at: Size }

// A search remembers all its frontiers while they fit in its budget, and after that a few dozen
// that are evenly spaced. So its memory is linear in the number of edits.
pub type Search {
  pub readonly direction: Direction,
  pub readonly most_kept: Size = 0,  // No path so far keeps more.
  tuning: Tuning,
  budget: Size,         // This grows if even the thinned frontiers nearly fill it.
  next_leap: Size = 0,  // It only steps until it has made this many edits.
  earlier: List<Entry> = [],
  latest: Entry = Entry { edits: 0, first: 0, size: 0, at: 1 },
  // The frontiers' counts, in order. There's a 0 on each side of each, for the paths that it lacks.
  cells: List<Count> = [],
}

// The most frontiers that are left when they're thinned, apart from the latest.
const landmarks = 48

pub fn Search.new(direction: Direction, tuning: Tuning) -> Search {
  claim result.direction == direction

  Search { direction, tuning, budget: tuning.budget }
}

pub inline fn Search.edits(self) -> Size { @latest.edits }

pub inline fn Search.frontier(self) -> Frontier { @frontier_at(@latest) }

// How many earlier frontiers it remembers. The first is always one of them.
pub inline fn Search.remembered(self) -> Size { @earlier.size }

internal inline fn Search.recall(self, index: Size) -> Frontier {
  proved require @is_laid_out() and index < @remembered()
  claim never panics
  claim result == @past()[index]

  @frontier_at(@earlier[index])
}

inline fn Search.frontier_at(self, entry: Entry) -> Frontier {
  Frontier { edits: entry.edits, first: entry.first, counts: @cells[entry.at..][..entry.size] }
}

// Begins again, with the path that makes no edits.
internal fn Search.start<T>(edit self, before: [T], after: [T], equal: Equality<T>) {
  spec all = Limits { deletes: before.size, inserts: after.size }

  proved require can_count(before, after)
  claim never panics
  claim @is_sound(before, after, equal, all) and @direction == old @direction and @edits() == 0

  @most_kept = slide(before, after, equal, @direction, 0, 0, 0)
  @restart(Frontier { edits: 0, first: 0, counts: [Count(@most_kept)] })
}

// Begins again, from those of a frontier's paths that are within the limits.
internal fn Search.resume(edit self, frontier: Frontier, limits: Limits) {
  proved require frontier.covers(limits) and frontier.edits <= limits.deletes + limits.inserts
  proved require limits.deletes <= 1 << 48 and limits.inserts <= 1 << 48
  claim never panics
  claim @is_resumed(frontier, limits) and @direction == old @direction
  claim @edits() == frontier.edits and @origin() == frontier.edits

  first = max(frontier.first, frontier.edits - limits.deletes)
  end = min(frontier.end(), limits.inserts + 1)
  counts = frontier.counts[first - frontier.first..end - frontier.first]
  @most_kept = counts.max() else 0
  @restart(Frontier { edits: frontier.edits, first, counts })
}

inline fn Search.restart(edit self, frontier: Frontier) {
  claim @is_laid_out() and @current() == frontier and @earlier.is_empty()
  claim @direction == old @direction and @most_kept == old @most_kept

  @next_leap = 0
  @earlier.clear()
  @latest = Entry {
    edits: frontier.edits,
    first: frontier.first,
    size: frontier.counts.size,
    at: 1,
  }

  @cells.clear()
  @cells.push(0)
  @cells.extend(frontier.counts)
  @cells.push(0)
}

// Goes on until the paths have made this many edits.
internal fn Search.advance_to<T>(
  edit self,
  before: [T],
  after: [T],
  equal: Equality<T>,
  limits: Limits,
  edits: Size,
) {
  proved require @is_sound(before, after, equal, limits)
  proved require @edits() <= edits <= limits.deletes + limits.inserts
  claim never panics
  claim terminates
  claim @is_sound(before, after, equal, limits) and @direction == old @direction
  claim @edits() == edits

  while @edits() < edits {
    decreases edits - @edits()

    steps = min(@leap_size(), edits - @edits())
    if steps > 1 {
      @leap(before, after, equal, limits, steps)
    } else {
      @step(before, after, equal, limits)
    }
  }
}

// Gives each path one more edit.
internal fn Search.step<T>(edit self, before: [T], after: [T], equal: Equality<T>, limits: Limits) {
  proved require @is_sound(before, after, equal, limits)
  proved require @edits() < limits.deletes + limits.inserts
  claim never panics
  claim terminates
  claim @is_sound(before, after, equal, limits) and @direction == old @direction
  claim @edits() == (old self).edits() + 1 and @origin() == (old self).origin()

  previous = @add_frontier(limits, 1)
  spec prepared = self
  Entry { edits, first, size, at } = @latest
  from_at = previous.at + first - previous.first - 1
  take_better(@cells[..at][from_at..from_at + size + 1], edit @cells[at..][..size])

  // Each path now keeps what it did when it made its last edit, and has only to slide from there.
  prove every i in 0..size {
    @cells[at + i] == arrival(before, after, equal, @direction, edits - first - i, first + i)
  }

  edit counts = @cells[at..at + size]

  // The loop is built once for each direction.
  most_kept = match @direction {
    :forward => slide_forward(before, after, equal, edits - first, first, edit counts)
    :backward => slide_backward(before, after, equal, edits - first, first, edit counts)
  }

  @most_kept = max(@most_kept, most_kept)

  proof filled_is_sound(old self, prepared, self, before, after, equal, limits)
}

// Makes room for the frontier that has some more edits, and returns the one before it.
inline fn Search.add_frontier(edit self, limits: Limits, steps: Size) -> Entry {
  proved require @is_laid_out() and @current().covers(limits)
  proved require 0 < steps <= limits.deletes + limits.inserts - @edits()
  proved require limits.deletes <= 1 << 48 and limits.inserts <= 1 << 48
  claim never panics
  claim terminates
  claim @follows(old self) and @most_kept == old @most_kept
  claim is_stored(@cells, result) and precedes(result, @latest)
  claim frontier_in(@cells, result) == (old self).current()
  claim @latest.edits == old @latest.edits + steps and @latest.at + @latest.size + 1 == @cells.size
  claim @latest.first == max(0, @latest.edits - limits.deletes)
  claim @latest.first + @latest.size == min(@latest.edits, limits.inserts) + 1

  if @cells.size > @budget { @thin() }

  spec thinned = self
  previous = @latest
  edits = previous.edits + steps
  first = max(previous.first, edits - limits.deletes)
  size = min(previous.first + previous.size + steps, limits.inserts + 1) - first

  // A search that gets this far may well fill its budget, and growing by stages would copy it
  // often.
  if previous.edits == 16 { @cells.reserve(max(0, @budget - @cells.size)) }
  @earlier.push(previous)
  @latest = Entry { edits, first, size, at: @cells.size }
  @cells.grow_by(size + 1, 0)
  proof one_more_entry(old self, thinned, self)
  previous
}

// Keeps the first frontier in each stride of edits. Strides only double, so the spacing stays even.
fn Search.thin(edit self) {
  proved require @is_laid_out() and @edits() <= 1 << 49
  claim never panics
  claim terminates
  claim @is_thinned(old self)

  start = (@earlier.first() else @latest).edits
  var stride = 1
  while stride * landmarks < @edits() - start {
    decreases (1 << 50) - stride

    stride *= 2
  }

  proof fewer_entries(@earlier, start, stride)
  @earlier.dedup_by(entry => (entry.edits - start) / stride)

  spec chosen = @earlier
  spec source = @cells
  prove every entry in chosen { is_stored(source, entry) and precedes(entry, @latest) }
  var at: Size = 1
  for index, edit entry in @earlier {
    invariant @earlier.size == chosen.size and @earlier[index..] == chosen[index..]
    invariant are_moved(source, chosen[..index], @cells, @earlier[..index], at)
    invariant is_waiting(source, @cells, at, chosen.get(index) else @latest)

    spec (cells, free, moved) = (@cells, at, @earlier[..index])
    move_entry(edit @cells, edit entry, edit at)
    proof one_more_moved(source, chosen[..index], cells, moved, free, chosen[index], @cells, entry)
  }

  spec (cells, free, last) = (@cells, at, @latest)
  move_entry(edit @cells, edit @latest, edit at)
  proof one_more_moved(source, chosen, cells, @earlier, free, last, @cells, @latest)
  spec packed = @cells
  @cells.truncate(at)
  @budget = max(@budget, at + at / 2)
  proof all_moved(old self, chosen, packed, self)
}

fn move_entry(edit cells: [Count], edit entry: Entry, edit at: Size) {
  proved require at <= entry.at and entry.at + entry.size < cells.size
  claim never panics
  claim is_move(old cells, old entry, cells, entry)
  claim entry.at == old at and at == entry.at + entry.size + 1

  if entry.at != at { cells.copy_items(entry.at, at, entry.size + 1) }
  entry.at = at
  at += entry.size + 1
}

// A path gets its last edit by an insertion or by a deletion, whichever has kept more.
simd fn take_better(previous: [Count], edit counts: [Count]) {
  require previous.size == counts.size + 1
  claim every i in 0..counts.size { counts[i] == max(previous[i], previous[i + 1]) }

  for i in 0..counts.size { counts[i] = max(previous[i], previous[i + 1]) }
}

fn slide_forward<T>(
  before: [T],
  after: [T],
  equal: Equality<T>,
  deletes: Size,
  inserts: Size,
  edit counts: [Count],
) -> Size {
  proved require can_count(before, after) and deletes <= before.size
  proved require counts.size <= deletes + 1 and inserts + counts.size <= after.size + 1
  claim never panics
  claim terminates
  claim have_slid(before, after, equal, :forward, deletes, inserts, old counts, counts, result)

  slide_all(before, after, equal, :forward, deletes, inserts, edit counts)
}

fn slide_backward<T>(
  before: [T],
  after: [T],
  equal: Equality<T>,
  deletes: Size,
  inserts: Size,
  edit counts: [Count],
) -> Size {
  proved require can_count(before, after) and deletes <= before.size
  proved require counts.size <= deletes + 1 and inserts + counts.size <= after.size + 1
  claim never panics
  claim terminates
  claim have_slid(before, after, equal, :backward, deletes, inserts, old counts, counts, result)

  slide_all(before, after, equal, :backward, deletes, inserts, edit counts)
}

// Slides each path of a frontier, given the edits of the first. Returns the most that's kept by any
// that moved.
inline fn slide_all<T>(
  before: [T],
  after: [T],
  equal: Equality<T>,
  direction: Direction,
  deletes: Size,
  inserts: Size,
  edit counts: [Count],
) -> Size {
  require counts.size <= deletes + 1
  proved require can_count(before, after) and deletes <= before.size
  proved require counts.size <= deletes + 1 and inserts + counts.size <= after.size + 1
  claim never panics
  claim terminates
  claim have_slid(before, after, equal, direction, deletes, inserts, old counts, counts, result)

  var most_kept: Size = 0, at: Size = 0
  loop {
    invariant at <= counts.size and every i in at..counts.size { counts[i] == (old counts)[i] }
    invariant every i in 0..at {
      counts[i] == slid(before, after, equal, direction, deletes - i, inserts + i, (old counts)[i])
        and counts[i] <= max((old counts)[i], most_kept)
    }

    decreases counts.size - at

    i = skip_stuck(before, after, equal, direction, deletes, inserts, counts, at)
    if i >= counts.size { return most_kept }
    kept = slide(before, after, equal, direction, deletes - i, inserts + i, counts[i])
    counts[i] = max(counts[i], Count(kept))
    most_kept = max(most_kept, kept)
    at = i + 1
  }
}

const group = 8

// Skips paths that have come to two items that don't match. Nearly all have, so this is the hot
// loop.
inline fn skip_stuck<T>(
  before: [T],
  after: [T],
  equal: Equality<T>,
  direction: Direction,
  deletes: Size,
  inserts: Size,
  counts: [Count],
  start: Size,
) -> Size {
  require counts.size <= deletes + 1
  proved require deletes <= before.size and inserts + counts.size <= after.size + 1
  proved require start <= counts.size
  claim never panics
  claim terminates
  claim start <= result <= counts.size
  claim every i in start..result {
    slid(before, after, equal, direction, deletes - i, inserts + i, counts[i]) == counts[i]
  }

  // A group of paths is unrolled, and needs just one test for the grid's edges in each.
  var at = start
  while at + group <= counts.size {
    olds = direction.rest(before, deletes - at - (group - 1))
    news = direction.rest(after, inserts + at)
    room = min(olds.size, news.size) - (group - 1)
    for i in 0..group {
      kept = Int(counts[at + i])
      if kept >= room { return at + i }
      x = direction.index(kept + (group - 1 - i), olds.size)
      y = direction.index(kept + i, news.size)
      if equal(olds[x], news[y]) { return at + i }
    }

    at += group
  }

  for i in at..counts.size {
    x = deletes - i + Int(counts[i])
    y = inserts + i + Int(counts[i])
    if x < before.size
        and y < after.size
        and equal(before[direction.index(x, before.size)], after[direction.index(y, after.size)]) {
      return i
    }
  }

  counts.size
}

// Follows a path along its diagonal for as long as the items match, and returns how many items it
// has then kept in all.
internal inline fn slide<T>(
  before: [T],
  after: [T],
  equal: Equality<T>,
  direction: Direction,
  deletes: Size,
  inserts: Size,
  kept: Size,
) -> Size {
  spec end = slid(before, after, equal, direction, deletes, inserts, kept)

  proved require deletes <= before.size, inserts <= after.size
  claim never panics
  claim result == min(end, min(before.size - deletes, after.size - inserts))
  claim every i in kept..result {
    is_next_pair(before, after, equal, direction, deletes + i, inserts + i)
  }

  room = min(before.size - deletes, after.size - inserts)
  for count in kept..room {
    x = direction.index(deletes + count, before.size)
    y = direction.index(inserts + count, after.size)
    if not equal(before[x], after[y]) { return count }
  }

  room
}

// Follows a path back toward its corner for as long as the items match, and returns how many items
// it had then kept.
internal inline fn slide_back<T>(
  before: [T],
  after: [T],
  equal: Equality<T>,
  direction: Direction,
  deletes: Size,
  inserts: Size,
  kept: Size,
) -> Size {
  proved require deletes + kept <= before.size, inserts + kept <= after.size
  claim never panics
  claim result <= kept
  claim every i in result..kept {
    is_next_pair(before, after, equal, direction, deletes + i, inserts + i)
  }

  claim result == 0
    or not is_next_pair(before, after, equal, direction, deletes + result - 1, inserts + result - 1)

  for count in reverse 0..kept {
    x = direction.index(deletes + count, before.size)
    y = direction.index(inserts + count, after.size)
    if not equal(before[x], after[y]) { return count + 1 }
  }

  0
}

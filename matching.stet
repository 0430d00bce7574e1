// Matches, which are what a search finds and what a script keeps. The fast search and the merge
// share this code. plain.stet only uses the type and the terms for claims, and has its own steps.

import ./corners { Direction }
import ./lcs { Equality, is_diagonal, is_pair }
import ./paths { slide }

// A stretch of items that the two sequences have in common.
pub data Match { before_at: Size, after_at: Size, size: Size }

pub inline fn Match.before_end(self) -> Int { @before_at + @size }
pub inline fn Match.after_end(self) -> Int { @after_at + @size }

// Whether it ends just where another match starts.
pub inline fn Match.runs_into(self, next: Match) -> Bool {
  @before_end() == next.before_at and @after_end() == next.after_at
}

// Adds a match, which may be empty, or makes the last one longer if this continues it. Only the
// claims use the sequences.
internal fn add_match<T>(
  before: [T],
  after: [T],
  equal: Equality<T>,
  edit found: List<Match>,
  next: Match,
) {
  spec end = match_end(next)

  proved require are_matches(before, after, equal, found, next.before_at, next.after_at)
  proved require is_match(before, after, equal, next, before.size, after.size)
  claim never panics
  claim is_with_match(old found, found, next.before_at, next.after_at, next.size)
  claim are_matches(before, after, equal, found, end.0, end.1)
  claim total(found) == total(old found) + next.size

  if next.size == 0 { return }
  if edit found.last() is some(last) and last.runs_into(next) {
    last.size += next.size
  } else {
    found.push(next)
  }
}

// How many items match at the start or the end of the part of the grid from (x0, y0) to (x, y).
internal inline fn common<T>(
  before: [T],
  after: [T],
  equal: Equality<T>,
  direction: Direction,
  x0: Size,
  y0: Size,
  x: Size,
  y: Size,
) -> Size {
  spec room = min(x - x0, y - y0)

  proved require x0 <= x <= before.size and y0 <= y <= after.size
  claim never panics
  claim result <= room
  claim match direction {
    :forward => is_diagonal(before, after, equal, x0, y0, result)
      and (result == room or not is_pair(before, after, equal, x0 + result, y0 + result))
    :backward => is_diagonal(before, after, equal, x - result, y - result, result)
      and (result == room or not is_pair(before, after, equal, x - result - 1, y - result - 1))
  }

  slide(before[x0..x], after[y0..y], equal, direction, 0, 0, 0)
}

// The rest is for claims, and isn't compiled.

// Where a match ends in each sequence.
pub spec fn match_end(each: Match) -> (Int, Int) {
  (each.before_at + each.size, each.after_at + each.size)
}

pub spec fn matches_end(found: [Match]) -> (Int, Int) {
  if found.is_empty() { (0, 0) } else { match_end(found[found.size - 1]) }
}

pub spec fn total(found: [Match]) -> Int { found.sum(each => each.size) }

// Whether its items do match, and it ends by (x, y).
pub spec fn is_match<T: Exact>(
  before: [T],
  after: [T],
  equal: Equality<T>,
  each: Match,
  x: Int,
  y: Int,
) -> Bool {
  match_end(each).0 <= x
    and match_end(each).1 <= y
    and is_diagonal(before, after, equal, each.before_at, each.after_at, each.size)
}

// Whether these are stretches of matching items, in order, that end by (x, y). None is empty, and
// none continues the one before it.
pub spec fn are_matches<T: Exact>(
  before: [T],
  after: [T],
  equal: Equality<T>,
  found: [Match],
  x: Int,
  y: Int,
) -> Bool {
  every at, each in found {
    each.size > 0
      and is_match(before, after, equal, each, x, y)
      and (at == 0 or is_past(each, found[at - 1]))
  }
}

spec fn is_past(next: Match, previous: Match) -> Bool {
  deleted = next.before_at - match_end(previous).0
  inserted = next.after_at - match_end(previous).1
  deleted >= 0 and inserted >= 0 and deleted + inserted > 0
}

// Whether `next` is `found` with one more match, which is joined to the last if it continues that.
pub spec fn is_with_match(found: [Match], next: [Match], x: Size, y: Size, size: Size) -> Bool {
  if size == 0 { return next == found }
  if found.last() is some(last) and match_end(last) == (x, y) {
    last.size + size <= 1 << 56
      and next == found.with_item_at(found.size - 1, Match { ..last, size: last.size + size })
  } else {
    next == found + [Match { before_at: x, after_at: y, size }]
  }
}

// Finds a longest common subsequence by the linear-space method in section 4b of Eugene Myers, "An
// O(ND) Difference Algorithm and Its Variations" (1986).
//
// A script is a path through a grid that has `before` along its top and `after` down its side. A
// deletion moves right, an insertion moves down, and keeping an item moves diagonally. Searches
// from two opposite corners meet halfway along a shortest path, and then each half is solved in the
// same way.
//
// The paper identifies a path by its diagonal. Here it's identified by how many deletions and
// insertions it makes, so that paths that would leave the grid are never tried. That keeps a short
// sequence quick to compare with a long one.
//
// This is the plain version, which decides what the answers are. search.stet gives the same ones
// faster.

part proofs/plain

import ./corners { Direction, best, best_step, is_next_pair }
import ./lcs {
  Equality, common_prefix, common_suffix, cut, cut_at_waypoint, is_diagonal, lcs, sliced, two_edits,
  waypoint,
}
import ./matching { Match, are_matches, is_with_match, total }

// A place in the grid, after x items of `before` and y items of `after`.
data Point { x: Size, y: Size }

// A frontier describes the paths from one corner that make some number of edits. Item i is the most
// that such a path can keep if i of its edits are insertions. One pair serves the whole search.
type Frontiers { forward: List<Size> = [], backward: List<Size> = [] }

// Returns the stretches of a longest common subsequence.
pub fn matches<T>(before: [T], after: [T], equal: Equality<T>) -> List<Match> {
  claim are_matches(before, after, equal, result, before.size, after.size)
  claim total(result) == lcs(before, after, equal, 0, 0, before.size, after.size)

  var found = List<Match>(), frontiers = Frontiers {}
  end = Point { x: before.size, y: after.size }
  add_matches(before, after, equal, Point { x: 0, y: 0 }, end, edit frontiers, edit found)
  found
}

// Adds the matches between two points.
fn add_matches<T>(
  before: [T],
  after: [T],
  equal: Equality<T>,
  start: Point,
  end: Point,
  edit frontiers: Frontiers,
  edit found: List<Match>,
) {
  spec longest = lcs(before, after, equal, start.x, start.y, end.x, end.y)

  decreases end.x - start.x + end.y - start.y - 2 * longest
  proved require start.x <= end.x <= before.size, start.y <= end.y <= after.size
  proved require are_matches(before, after, equal, found, start.x, start.y)
  claim terminates
  claim are_matches(before, after, equal, found, end.x, end.y)
  claim total(found) == total(old found) + longest

  prefix = slide(before[start.x..end.x], after[start.y..end.y], equal, :forward, 0, 0, 0)
  first = Point { x: start.x + prefix, y: start.y + prefix }
  suffix = slide(before[first.x..end.x], after[first.y..end.y], equal, :backward, 0, 0, 0)
  last = Point { x: end.x - suffix, y: end.y - suffix }

  proof common_prefix(before, after, equal, start.x, start.y, end.x, end.y, prefix)
  proof common_suffix(before, after, equal, first.x, first.y, end.x, end.y, suffix)

  spec at_start = found
  add_match(edit found, start, prefix)
  proof still_matches(before, after, equal, at_start, found, start.x, start.y, prefix)
  if first.x < last.x and first.y < last.y {
    offset = midpoint(before[first.x..last.x], after[first.y..last.y], equal, edit frontiers)
    middle = Point { x: first.x + offset.x, y: first.y + offset.y }
    proof {
      spec width = last.x - first.x
      spec height = last.y - first.y
      two_edits(before, after, equal, first.x, first.y, last.x, last.y)
      sliced(before, after, equal, first.x, first.y, last.x, last.y, 0, 0, width, height)
      sliced(before, after, equal, first.x, first.y, last.x, last.y, 0, 0, offset.x, offset.y)
      sliced(
        before, after, equal, first.x, first.y, last.x, last.y, offset.x, offset.y, width, height,
      )
    }

    // allow(deep-input): each level halves the number of edits, so there are fewer than 64.
    add_matches(before, after, equal, first, middle, edit frontiers, edit found)
    add_matches(before, after, equal, middle, last, edit frontiers, edit found)
  }

  add_match(edit found, last, suffix)
}

fn add_match(edit found: List<Match>, start: Point, size: Size) {
  claim is_with_match(old found, found, start.x, start.y, size)
  claim total(found) == total(old found) + size

  if size == 0 { return }
  if edit found.last() is some(last) and end_point(last) == start {
    last.size += size
  } else {
    found.push(Match { before_at: start.x, after_at: start.y, size })
  }
}

fn end_point(each: Match) -> Point {
  Point { x: each.before_at + each.size, y: each.after_at + each.size }
}

// Returns a point on a shortest path that has half of the path's edits before it, rounded up.
fn midpoint<T>(before: [T], after: [T], equal: Equality<T>, edit frontiers: Frontiers) -> Point {
  spec longest = lcs(before, after, equal, 0, 0, before.size, after.size)
  spec fewest = before.size + after.size - 2 * longest

  claim is_cut(before, after, equal, result, (fewest + 1) / 2)

  frontiers.forward.clear()
  frontiers.backward.clear()
  advance(before, after, equal, :forward, 0, edit frontiers.forward)
  advance(before, after, equal, :backward, 0, edit frontiers.backward)

  var ahead: Size = 0, behind: Size = 0  // The edits that each search has made.
  loop {
    invariant behind <= ahead <= behind + 1 and ahead + behind <= fewest

    // The prover can find these two, but they say why the loop works.
    invariant is_frontier(before, after, equal, :forward, ahead, frontiers.forward)
    invariant is_frontier(before, after, equal, :backward, behind, frontiers.backward)
    decreases fewest - ahead - behind

    if meeting(frontiers, ahead, behind, before.size, after.size) is some(point) {
      proof meeting_is_a_cut(before, after, equal, frontiers, ahead, behind, point)
      return point
    }

    proof if ahead + behind == fewest {
      searches_meet(before, after, equal, frontiers, ahead, behind)
    }

    if ahead == behind {
      ahead += 1
      advance(before, after, equal, :forward, ahead, edit frontiers.forward)
    } else {
      behind += 1
      advance(before, after, equal, :backward, behind, edit frontiers.backward)
    }
  }
}

// Looks for a forward path and a backward one that together cross the grid, and returns the end of
// the forward one.
fn meeting(frontiers: Frontiers, ahead: Size, behind: Size, width: Size, height: Size) -> Point? {
  proved require frontiers.forward.size == min(ahead, height) + 1
  proved require frontiers.backward.size == min(behind, height) + 1
  proved require ahead + behind <= width + height
  claim if result is some(point) {
    meets(frontiers, ahead, behind, width, height, point.y - (point.x + point.y - ahead) / 2)
      and point.x + point.y - ahead
        == 2 * frontiers.forward[point.y - (point.x + point.y - ahead) / 2]
  }

  claim if result is none {
    every inserts in 0..=ahead { not meets(frontiers, ahead, behind, width, height, inserts) }
  }

  // A whole path keeps or edits each item of both sequences, so its number of edits decides how
  // many items it keeps, deletes and inserts.
  unedited = width + height - ahead - behind
  kept = unedited / 2
  if unedited % 2 != 0 or kept > min(width, height) { return none }
  all_deletes = width - kept
  all_inserts = height - kept

  for inserts in max(0, ahead - all_deletes)..min(ahead, all_inserts) + 1 {
    count = frontiers.forward[inserts]
    if count + frontiers.backward[all_inserts - inserts] >= kept {
      return Point { x: ahead - inserts + count, y: inserts + count }
    }
  }

  none
}

// Turns the frontier for one edit fewer into the frontier for `edits`. The one for 0 edits is made
// from an empty list.
fn advance<T>(
  before: [T],
  after: [T],
  equal: Equality<T>,
  direction: Direction,
  edits: Size,
  edit frontier: List<Size>,
) {
  proved require is_frontier(before, after, equal, direction, edits - 1, frontier)
  claim is_frontier(before, after, equal, direction, edits, frontier)

  if edits <= after.size { frontier.push(0) }

  // Nearly all the time is spent here, so the loop is built once for each direction. It's about
  // half as fast if this function is marked inline too.
  match direction {
    :forward => extend_paths(before, after, equal, :forward, edits, edit frontier)
    :backward => extend_paths(before, after, equal, :backward, edits, edit frontier)
  }
}

inline fn extend_paths<T>(
  before: [T],
  after: [T],
  equal: Equality<T>,
  direction: Direction,
  edits: Size,
  edit frontier: [Size],
) {
  require frontier.size <= min(edits, after.size) + 1
  proved require frontier.size == min(edits, after.size) + 1
  proved require is_frontier(
    before,
    after,
    equal,
    direction,
    edits - 1,
    frontier[..min(edits, frontier.size)],
  )
  proved require edits > after.size or frontier[edits] == 0
  claim is_frontier(before, after, equal, direction, edits, frontier)

  // Going down the list leaves each item's predecessor as it was until the item has used it.
  for inserts in reverse max(0, edits - before.size)..frontier.size {
    // The items from here on already describe the new frontier.
    invariant every i in inserts..frontier.size {
      is_furthest(before, after, equal, direction, edits - i, i, frontier[i])
    }

    by_deleting = frontier[inserts]
    by_inserting = if inserts > 0 { frontier[inserts - 1] } else { 0 }
    kept = max(by_deleting, by_inserting)
    frontier[inserts] = slide(before, after, equal, direction, edits - inserts, inserts, kept)
    proof one_more_edit(
      before,
      after,
      equal,
      direction,
      edits - inserts,
      inserts,
      by_deleting,
      by_inserting,
      frontier[inserts],
    )
  }
}

// Follows a path along its diagonal for as long as the items match, and returns how many items it
// has then kept in all. If its last edit took it over the grid's edge, it gives up a kept item.
inline fn slide<T>(
  before: [T],
  after: [T],
  equal: Equality<T>,
  direction: Direction,
  deletes: Size,
  inserts: Size,
  kept: Size,
) -> Size {
  proved require deletes <= before.size, inserts <= after.size
  claim is_slide(before, after, equal, direction, deletes, inserts, kept, result)

  room = min(before.size - deletes, after.size - inserts)
  for count in kept..room {
    x = index_from(direction, deletes + count, before.size)
    y = index_from(direction, inserts + count, after.size)
    if not equal(before[x], after[y]) { return count }
  }

  room
}

// The index of the item that a search comes to after it has passed some others.
inline fn index_from(direction: Direction, passed: Int, size: Size) -> Int {
  match direction {
    :forward => passed
    :backward => size - 1 - passed
  }
}

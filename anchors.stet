// Finds stretches of items that every shortest script keeps.
//
// Two searches that have met say which of their latest paths are on a shortest path. From those, a
// trace goes back through each search's frontiers, one edit at a time. Where just one path of a
// frontier is left, every shortest path goes along its diagonal.

part proofs/anchors

import ./corners { Direction, is_next_pair }
import ./lcs { Equality }
import ./meeting { Crossing, Point, Searches }
import ./paths {
  Frontier, Limits, Search, Tuning, can_count, earlier_is_right, is_frontier, kept_is_furthest,
  latest_is_right, resumed_is_sound, slide_back, tighter_limits,
}
import ./proofs/furthest { arrival, furthest }
import ./proofs/shortest {
  before_departure, departure, edits_at, is_end, is_live, is_span, least, live_before,
}

// Every shortest path comes to `start`, and then keeps `size` items.
pub data Anchor { start: Point, size: Size }

pub inline fn Anchor.edits(self) -> Size { @start.edits() }
pub inline fn Anchor.end(self) -> Point { Point { ..@start, kept: @start.kept + @size } }

// No path keeps this many items.
const too_many = 1 << 56

// The paths with some number of edits that are on a shortest path. They're counted from the corner
// of the search that's being traced.
type Trace {
  edits: Size,
  low: Size,  // They make from `low` to `high` insertions.
  high: Size,
  // By its insertions, how many items each has to keep before its next edit if it's to stay on a
  // shortest path. That's `too_many` for one that can't.
  needs: List<Size>,
  widest: Size,  // The trace gives up if it has more paths than this, as it would then be slow.
  tuning: Tuning,
  anchors: List<Anchor> = [],
  end: ProofOnly<Point>,
  first_edits: ProofOnly<Size>,  // The edits that it began with.
}

inline fn Trace.limits(self) -> Limits { Limits { deletes: @edits - @low, inserts: @high } }

// Returns anchors in order, given two searches that have met. It may not find them all.
internal fn find_anchors<T>(
  before: [T],
  after: [T],
  equal: Equality<T>,
  searches: Searches,
  crossing: Crossing,
  tuning: Tuning,
) -> List<Anchor> {
  proved require searches.have_met(before, after, equal, crossing)
  claim never panics except ["deep recursion"]
  claim terminates
  claim are_anchors(before, after, equal, crossing.end, result)

  end = crossing.end
  if end.kept == 0 { return [] }

  edits = searches.forward.edits()
  ahead = crossing.ahead(edits)
  behind = crossing.behind(edits)
  var anchors =
    trace_search(before, after, equal, searches.forward, searches.backward, end, ahead, tuning)
  anchors.reverse()
  later =
    trace_search(before, after, equal, searches.backward, searches.forward, end, behind, tuning)
  for index, anchor in later {
    invariant every each in anchors {
      edits_at(each.start)
        < if index < later.size {
          end.deletes + end.inserts - edits_at(later[index].start)
        } else {
          1 << 60
        }
    }

    proof opposite_anchor(before, after, equal, end, anchor)
    anchors.push(Anchor { start: end.minus(anchor.end()), size: anchor.size })
  }

  anchors
}

// Returns the anchors that a search has passed, latest first. The limits allow just those of its
// latest paths that have crossed the other's.
fn trace_search<T>(
  before: [T],
  after: [T],
  equal: Equality<T>,
  search: Search,
  other: Search,
  end: Point,
  limits: Limits,
  tuning: Tuning,
) -> List<Anchor> {
  spec edits = search.current().edits
  spec others = Limits {
    deletes: end.deletes - edits + limits.inserts,
    inserts: end.inserts - edits + limits.deletes,
  }

  proved require is_end(before, after, equal, end)
    and other.direction == search.direction.opposite()
  proved require is_span(
    before,
    after,
    equal,
    search.direction,
    end,
    edits,
    edits - limits.deletes,
    limits.inserts,
  )
  proved require edits + other.current().edits == end.deletes + end.inserts
  proved require search.is_sound(before, after, equal, limits)
    and other.is_sound(before, after, equal, others)
  claim never panics except ["deep recursion"]
  claim terminates
  claim are_traced(before, after, equal, search.direction, end, result, -1, edits)

  own = search.frontier()
  opposite = other.frontier()
  low = own.edits - limits.deletes
  high = limits.inserts
  var needs = List<Size>.filled(high + 1, too_many)
  for inserts in low..high + 1 {
    proof before_departure(before, after, equal, search.direction, end, edits - inserts, inserts, 0)
    needs[inserts] = need_within(end.kept - opposite.kept(end.inserts - inserts), own.kept(inserts))
  }

  var paths = Trace {
    edits: own.edits,
    low,
    high,
    needs,
    widest: 128 + end.edits() / 32,
    tuning,
    end: proof_only(end),
    first_edits: proof_only(own.edits),
  }

  paths.follow(before, after, equal, search)
  take paths.anchors
}

inline fn need_within(need: Size, kept: Size) -> Size {
  if need <= kept { need } else { too_many }
}

inline fn Trace.narrow(edit self) {
  proved require @high < @needs.size and any i in @low..=@high { @needs[i] != too_many }
  claim never panics
  claim terminates
  claim self == Trace { ..old self, low: @low, high: @high }
    and old @low <= @low <= @high <= old @high
  claim @needs[@low] != too_many and @needs[@high] != too_many
  claim every i in old @low..=old @high { @needs[i] == too_many or @low <= i <= @high }

  while @needs[@low] == too_many { @low += 1 }
  while @needs[@high] == too_many { @high -= 1 }
}

// Goes back from a search's latest frontier to its first.
fn Trace.follow<T>(edit self, before: [T], after: [T], equal: Equality<T>, search: Search) {
  spec whole = (old self).spec_limits()

  decreases @edits
  proved require @is_right(before, after, equal, search.direction)
    and @edits == search.current().edits
  proved require search.is_sound(before, after, equal, whole)
  claim never panics except ["deep recursion"]
  claim terminates
  claim @is_right(before, after, equal, search.direction) and @continues(old self)
  claim @edits == search.origin() or @high - @low > @widest

  var replay = Search.new(search.direction, @tuning)
  for index in reverse 0..search.remembered() {
    invariant @is_right(before, after, equal, search.direction) and @continues(old self)
    invariant @edits == search.recalled_edits(index) or @high - @low > @widest

    if @high - @low > @widest { return }
    frontier = search.recall(index)
    proof earlier_is_right(search, before, after, equal, whole, index)
    if frontier.edits + 1 == @edits {
      @step_back(before, after, equal, search.direction, frontier)
    } else {
      // The frontiers since this one were forgotten. Only the paths that could lead to the trace's
      // are worked out again.
      limits = @limits()
      replay.resume(frontier, limits)
      proof resumed_is_sound(replay, before, after, equal, frontier, limits)
      while replay.edits() < @edits - 1 {
        decreases @edits - replay.edits()

        replay.step(before, after, equal, limits)
      }

      @step_back(before, after, equal, search.direction, replay.frontier())
      proof tighter_limits(replay, before, after, equal, limits, @spec_limits())

      // allow(deep-input): a replay covers a small fraction of its search's edits.
      @follow(before, after, equal, replay)
    }
  }
}

// Takes the last edit off the paths, given the frontier that has one fewer.
fn Trace.step_back<T>(
  edit self,
  before: [T],
  after: [T],
  equal: Equality<T>,
  direction: Direction,
  previous: Frontier,
) {
  spec limits = (old self).spec_limits()

  proved require @is_right(before, after, equal, direction) and previous.edits + 1 == @edits
  proved require is_frontier(before, after, equal, direction, previous, limits)
  claim never panics
  claim terminates
  claim @is_right(before, after, equal, direction)
    and @continues(old self)
    and @edits == previous.edits

  var by_inserting = previous.kept(@low - 1), neighbor: Size = too_many
  for inserts in @low..@high + 1 {
    invariant by_inserting
      == furthest(before, after, equal, direction, @edits - inserts, inserts - 1)
    invariant neighbor
      == need_to_stay(before, after, equal, direction, @end, @edits - inserts + 1, inserts - 1)
    invariant every i in max(0, @low - 1)..inserts - 1 {
      @needs[i] == need_to_leave(before, after, equal, direction, @end, @edits - 1 - i, i)
    }

    proof kept_is_furthest(before, after, equal, direction, previous, limits, inserts)
    by_deleting = previous.kept(inserts)
    most = max(by_deleting, by_inserting)  // No path keeps more before it gets to this diagonal.
    var need = @needs[inserts]
    prove need == (old self).need(before, after, equal, direction, inserts)
    proof before_departure(before, after, equal, direction, @end, @edits - inserts, inserts, 0)
    proof if need != too_many {
      live_before(before, after, equal, direction, @end, @edits - inserts, inserts)
    }

    if @low == @high and most < need {
      start = Point { deletes: @edits - inserts, inserts, kept: most }

      // Every shortest path is here by `most`, and none can leave before `need`.
      prove is_anchor(before, after, equal, direction, @end, Anchor { start, size: need - most })
      @anchors.push(Anchor { start, size: need - most })
    }

    // The search has already found that the items from `most` on match.
    if need != too_many {
      spec from = min(need, most)
      need = slide_back(before, after, equal, direction, @edits - inserts, inserts, min(need, most))
      proof slid_back(before, after, equal, direction, @end, @edits - inserts, inserts, from, need)
    }

    if inserts > 0 {
      proof earlier_need(before, after, equal, direction, @end, @edits - inserts, inserts - 1)
      @needs[inserts - 1] = need_within(min(need, neighbor), by_inserting)
    }

    (by_inserting, neighbor) = (by_deleting, need)
  }

  proof if @high < @edits {
    earlier_need(before, after, equal, direction, @end, @edits - 1 - @high, @high)
  }

  @needs[@high] = need_within(neighbor, by_inserting)
  proof earlier_span(before, after, equal, direction, @end, @edits, @low, @high)
  @edits -= 1
  @low = max(@low - 1, previous.first)
  @high = min(@high, previous.end() - 1)
  spec wide = self
  proof some_need(wide, before, after, equal, direction, old @low)
  @narrow()
  proof narrowed(wide, self, before, after, equal, direction)
}

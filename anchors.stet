// Finds stretches of items that every shortest script keeps.
//
// Two searches that have met say which of their latest paths are on a shortest path. From those, a
// trace goes back through each search's frontiers, one edit at a time. Where just one path of a
// frontier is left, every shortest path goes along its diagonal.

import ./corners { Direction }
import ./lcs { Equality }
import ./meeting { Point, Searches }
import ./paths { Frontier, Limits, Search, Tuning, slide_back }

// Every shortest path comes to `start`, and then keeps `size` items.
pub data Anchor { start: Point, size: Size }

pub inline fn Anchor.edits(self) -> Size { @start.edits() }
pub inline fn Anchor.end(self) -> Point { Point { ..@start, kept: @start.kept + @size } }

// No path keeps this many items.
const too_many = 1 << 56

// The paths with some number of edits that are on a shortest path. They're counted from the corner
// of the search that's being traced.
type Trace {
  edits: Size,
  low: Size,  // They make from `low` to `high` insertions.
  high: Size,
  // By its insertions, how many items each has to keep before its next edit if it's to stay on a
  // shortest path. That's `too_many` for one that can't.
  needs: List<Size>,
  widest: Size,  // The trace gives up if it has more paths than this, as it would then be slow.
  tuning: Tuning,
  anchors: List<Anchor> = [],
}

// Returns anchors in order, given two searches that have met. It may not find them all.
pub fn find_anchors<T>(
  before: [T],
  after: [T],
  equal: Equality<T>,
  searches: Searches,
  end: Point,
  tuning: Tuning,
) -> List<Anchor> {
  if end.kept == 0 { return [] }

  var anchors = trace_search(before, after, equal, searches.forward, searches.backward, end, tuning)
  anchors.reverse()
  for anchor in trace_search(
    before, after, equal, searches.backward, searches.forward, end, tuning,
  ) {
    anchors.push(Anchor { start: end.minus(anchor.end()), size: anchor.size })
  }

  anchors
}

// Returns the anchors that a search has passed, latest first.
fn trace_search<T>(
  before: [T],
  after: [T],
  equal: Equality<T>,
  search: Search,
  other: Search,
  end: Point,
  tuning: Tuning,
) -> List<Anchor> {
  own = search.frontier()
  opposite = other.frontier()
  low = max(own.first, end.inserts + 1 - opposite.end())
  high = min(own.end() - 1, end.inserts - opposite.first)
  var needs = List<Size>.filled(high + 1, too_many)
  for inserts in low..=high {
    needs[inserts] = need_within(end.kept - opposite.kept(end.inserts - inserts), own.kept(inserts))
  }

  var paths = Trace { edits: own.edits, low, high, needs, widest: 128 + end.edits() / 32, tuning }
  paths.narrow()
  paths.follow(before, after, equal, search)
  take paths.anchors
}

inline fn need_within(need: Size, kept: Size) -> Size {
  if need <= kept { need } else { too_many }
}

inline fn Trace.narrow(edit self) {
  while @needs[@low] == too_many { @low += 1 }
  while @needs[@high] == too_many { @high -= 1 }
}

// Goes back from a search's latest frontier to its first.
fn Trace.follow<T>(edit self, before: [T], after: [T], equal: Equality<T>, search: Search) {
  var replay = Search.new(search.direction, @tuning)
  for index in reverse 0..search.remembered() {
    if @high - @low > @widest { return }
    frontier = search.recall(index)
    if frontier.edits + 1 == @edits {
      @step_back(before, after, equal, search.direction, frontier)
    } else {
      // The frontiers since this one were forgotten. Only the paths that could lead to the trace's
      // are worked out again.
      limits = Limits { deletes: @edits - @low, inserts: @high }
      replay.resume(frontier, limits)
      while replay.edits() < @edits - 1 { replay.step(before, after, equal, limits) }
      @step_back(before, after, equal, search.direction, replay.frontier())

      // allow(may-not-terminate): a replay covers a small fraction of its search's edits.
      @follow(before, after, equal, replay)
    }
  }
}

// Takes the last edit off the paths, given the frontier that has one fewer.
fn Trace.step_back<T>(
  edit self,
  before: [T],
  after: [T],
  equal: Equality<T>,
  direction: Direction,
  previous: Frontier,
) {
  var by_inserting = previous.kept(@low - 1), neighbor: Size = too_many
  for inserts in @low..=@high {
    by_deleting = previous.kept(inserts)
    arrival = max(by_deleting, by_inserting)  // No path keeps more before it gets to this diagonal.
    var need = @needs[inserts]
    if @low == @high and arrival < need {
      start = Point { deletes: @edits - inserts, inserts, kept: arrival }
      @anchors.push(Anchor { start, size: need - arrival })
    }

    // The search has already found that the items from `arrival` on match.
    if need != too_many {
      need =
        slide_back(before, after, equal, direction, @edits - inserts, inserts, min(need, arrival))
    }

    if inserts > 0 {
      @needs[inserts - 1] = need_within(min(need, neighbor), by_inserting)
    }

    (by_inserting, neighbor) = (by_deleting, need)
  }

  @needs[@high] = need_within(neighbor, by_inserting)
  @edits -= 1
  @low = max(@low - 1, previous.first)
  @high = min(@high, previous.end() - 1)
  @narrow()
}

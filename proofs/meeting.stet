// Why the searches meet on a shortest path, and on every one.

part of meeting

// Whether the forward path with this many insertions reaches the backward path on its diagonal.
spec fn crosses(ahead: Frontier, behind: Frontier, width: Int, height: Int, inserts: Int) -> Bool {
  unedited = width + height - ahead.edits - behind.edits
  kept = unedited / 2
  other = height - kept - inserts
  2 * kept == unedited
    and 0 <= kept <= min(width, height)
    and ahead.first <= inserts < ahead.first + ahead.counts.size
    and behind.first <= other < behind.first + behind.counts.size
    and ahead.count(inserts) + behind.count(other) >= kept
}

// Whether `found` goes from the first path that crosses to the last, or is none if none does.
spec fn is_crossing(
  ahead: Frontier,
  behind: Frontier,
  width: Int,
  height: Int,
  found: Crossing?,
) -> Bool {
  Crossing { low, high, end } = found
    else return every i in 0..=ahead.edits { not crosses(ahead, behind, width, height, i) }

  end.deletes + end.kept == width
    and end.inserts + end.kept == height
    and end.deletes + end.inserts == ahead.edits + behind.edits
    and low <= high
    and crosses(ahead, behind, width, height, low)
    and crosses(ahead, behind, width, height, high)
    and every i in 0..=ahead.edits {
      if crosses(ahead, behind, width, height, i) { low <= i <= high }
    }
}

// Whether the limits allow every shortest path, if it's cut in two after this many edits.
spec fn allows_all<T: Exact>(
  a: [T],
  b: [T],
  equal: Equality<T>,
  end: Point,
  edits: Int,
  ahead: Limits,
  behind: Limits,
) -> Bool {
  every i in 0..=edits {
    if is_live(a, b, equal, :forward, end, edits - i, i) {
      edits - i <= ahead.deletes
        and i <= ahead.inserts
        and end.deletes - edits + i <= behind.deletes
        and end.inserts - i <= behind.inserts
    }
  }
}

// Whether the crossing has every shortest path, and each search is sound for all of those.
pub spec fn Searches.have_met<T: Exact>(
  self,
  a: [T],
  b: [T],
  equal: Equality<T>,
  crossing: Crossing,
) -> Bool {
  Crossing { low, high, end } = crossing
  edits = @forward.current().edits
  is_end(a, b, equal, end)
    and edits + @backward.current().edits == end.deletes + end.inserts
    and is_span(a, b, equal, :forward, end, edits, low, high)
    and @forward.is_sound(a, b, equal, Limits { deletes: edits - low, inserts: high })
    and @backward.is_sound(a, b, equal, Limits {
      deletes: end.deletes - edits + high,
      inserts: end.inserts - low,
    })
}

// Two paths that cross make a whole one, so they have at least as many edits as a shortest path.
proof fn crossing_is_a_path<T: Exact>(
  a: [T],
  b: [T],
  equal: Equality<T>,
  end: Point,
  searches: Searches,
  ahead: Limits,
  behind: Limits,
  inserts: Int,
) {
  spec front = searches.forward.current()
  spec back = searches.backward.current()

  require is_end(a, b, equal, end), crosses(front, back, a.size, b.size, inserts)
  require searches.forward.is_sound(a, b, equal, ahead),
    searches.backward.is_sound(a, b, equal, behind)

  claim front.edits + back.edits >= end.deletes + end.inserts
  claim if front.edits + back.edits == end.deletes + end.inserts {
    is_live(a, b, equal, :forward, end, front.edits - inserts, inserts)
  }

  kept = (a.size + b.size - front.edits - back.edits) / 2
  other = b.size - kept - inserts
  count = min(kept, front.count(inserts))
  reaches(a, b, equal, :forward, front.edits - inserts, inserts, count)
  reaches(a, b, equal, :backward, back.edits - other, other, kept - count)
  cut(a, b, equal, 0, 0, front.edits - inserts + count, inserts + count, a.size, b.size)
}

// A shortest path that's cut in two still crosses if each half is given `extra` more edits, and
// `more_inserts` of the first half's are insertions.
proof fn live_crosses<T: Exact>(
  a: [T],
  b: [T],
  equal: Equality<T>,
  end: Point,
  searches: Searches,
  ahead: Limits,
  behind: Limits,
  deletes: Int,
  inserts: Int,
  extra: Int,
  more_inserts: Int,
) {
  spec front = searches.forward.current()
  spec back = searches.backward.current()
  spec own = inserts + more_inserts
  spec other = end.inserts + extra - own

  require is_end(a, b, equal, end), is_live(a, b, equal, :forward, end, deletes, inserts)
  require searches.forward.is_sound(a, b, equal, ahead),
    searches.backward.is_sound(a, b, equal, behind)
  require 0 <= more_inserts <= extra <= end.kept, front.edits == deletes + inserts + extra
  require front.edits + back.edits == end.deletes + end.inserts + 2 * extra
  require front.edits - ahead.deletes <= own <= ahead.inserts
  require back.edits - behind.deletes <= other <= behind.inserts

  claim crosses(front, back, a.size, b.size, own)

  more_edits(a, b, equal, :forward, deletes, inserts, front.edits - own, own)
  more_edits(
    a,
    b,
    equal,
    :backward,
    end.deletes - deletes,
    end.inserts - inserts,
    back.edits - other,
    other,
  )
}

// The searches cross as soon as they've made a shortest path's edits, and not before.
proof fn first_crossing<T: Exact>(
  a: [T],
  b: [T],
  equal: Equality<T>,
  end: Point,
  searches: Searches,
  ahead: Limits,
  behind: Limits,
  found: Crossing?,
) {
  spec front = searches.forward.current()
  spec back = searches.backward.current()
  spec left = end.deletes + end.inserts - front.edits - back.edits

  require is_end(a, b, equal, end), is_crossing(front, back, a.size, b.size, found), left >= 0
  require searches.forward.is_sound(a, b, equal, ahead),
    searches.backward.is_sound(a, b, equal, behind)
  require left > 0 or allows_all(a, b, equal, end, front.edits, ahead, behind)

  claim (found is none) == (left > 0)
  claim if found is some(crossing) {
    crossing.end == end and searches.have_met(a, b, equal, crossing)
  }

  if left == 0 {
    prove every i in 0..=front.edits {
      if is_live(a, b, equal, :forward, end, front.edits - i, i) {
        crosses(front, back, a.size, b.size, i)
      }
    }

    one_is_live(a, b, equal, end, front.edits)
  }

  if found is some(crossing) {
    crossing_is_a_path(a, b, equal, end, searches, ahead, behind, crossing.low)
  }
}

// If a leap goes past the meeting, the paths that cross after it include every shortest one.
proof fn late_crossing<T: Exact>(
  a: [T],
  b: [T],
  equal: Equality<T>,
  end: Point,
  searches: Searches,
  all: Limits,
  edits: Int,
  found: Crossing?,
) {
  spec front = searches.forward.current()
  spec back = searches.backward.current()
  spec extra = front.edits - edits

  require is_end(a, b, equal, end), is_crossing(front, back, a.size, b.size, found)
  require all.deletes == a.size, all.inserts == b.size
  require searches.forward.is_sound(a, b, equal, all), searches.backward.is_sound(a, b, equal, all)
  require 0 <= edits <= end.deletes + end.inserts, 0 <= extra <= end.kept
  require front.edits + back.edits == end.deletes + end.inserts + 2 * extra

  claim found is some(crossing)
    and allows_all(
      a,
      b,
      equal,
      end,
      edits,
      crossing.ahead(front.edits),
      crossing.behind(front.edits),
    )

  prove every i in 0..=edits {
    if is_live(a, b, equal, :forward, end, edits - i, i) {
      crosses(front, back, a.size, b.size, i) and crosses(front, back, a.size, b.size, i + extra)
    }
  } by {
    live_crosses(a, b, equal, end, searches, all, all, edits - i, i, extra, 0)
    live_crosses(a, b, equal, end, searches, all, all, edits - i, i, extra, extra)
  }

  one_is_live(a, b, equal, end, edits)
}

pub proof fn middle_is_on_the_way<T: Exact>(
  a: [T],
  b: [T],
  equal: Equality<T>,
  searches: Searches,
  crossing: Crossing,
  middle: Point,
) {
  spec front = searches.forward.current()

  require searches.have_met(a, b, equal, crossing)
  require middle.deletes == front.edits - crossing.low, middle.inserts == crossing.low
  require middle.kept == front.count(crossing.low)

  claim is_on_the_way(a, b, equal, crossing.end, middle)

  on_diagonal(a, b, equal, crossing.end, middle)
}

// Why every shortest path goes through the anchors that a trace finds.

part of anchors

// Whether it's on the only live diagonal that has its edits, after any path could have arrived
// there and before any could leave.
pub spec fn is_anchor<T: Exact>(
  a: [T],
  b: [T],
  equal: Equality<T>,
  direction: Direction,
  end: Point,
  anchor: Anchor,
) -> Bool {
  opaque

  Point { deletes, inserts, kept } = anchor.start
  anchor.size > 0
    and is_span(a, b, equal, direction, end, deletes + inserts, inserts, inserts)
    and arrival(a, b, equal, direction, deletes, inserts) <= kept
    and kept + anchor.size <= departure(a, b, equal, direction, end, deletes, inserts)
}

// Whether they're all anchors, and are in order.
pub spec fn are_anchors<T: Exact>(
  a: [T],
  b: [T],
  equal: Equality<T>,
  end: Point,
  anchors: [Anchor],
) -> Bool {
  (every anchor in anchors { is_anchor(a, b, equal, :forward, end, anchor) })
    and every j in 0..anchors.size {
      every i in 0..j { edits_at(anchors[i].start) < edits_at(anchors[j].start) }
    }
}

// The same for a trace, which finds the latest first. Their edits are between the two limits.
spec fn are_traced<T: Exact>(
  a: [T],
  b: [T],
  equal: Equality<T>,
  direction: Direction,
  end: Point,
  anchors: [Anchor],
  low: Int,
  high: Int,
) -> Bool {
  (every anchor in anchors {
    is_anchor(a, b, equal, direction, end, anchor) and low < edits_at(anchor.start) < high
  })
    and every j in 0..anchors.size {
      every i in 0..j { edits_at(anchors[i].start) > edits_at(anchors[j].start) }
    }
}

// What a path has to keep to be on a shortest path at all.
spec fn need_to_stay<T: Exact>(
  a: [T],
  b: [T],
  equal: Equality<T>,
  direction: Direction,
  end: Point,
  deletes: Int,
  inserts: Int,
) -> Int {
  if is_live(a, b, equal, direction, end, deletes, inserts) {
    least(a, b, equal, direction, end, deletes, inserts)
  } else {
    too_many
  }
}

// What it has to keep before its next edit.
spec fn need_to_leave<T: Exact>(
  a: [T],
  b: [T],
  equal: Equality<T>,
  direction: Direction,
  end: Point,
  deletes: Int,
  inserts: Int,
) -> Int {
  opaque

  if is_live(a, b, equal, direction, end, deletes, inserts) {
    departure(a, b, equal, direction, end, deletes, inserts)
  } else {
    too_many
  }
}

spec fn Trace.spec_limits(self) -> Limits {
  Limits { deletes: max(0, @edits - @low), inserts: @high }
}

// A trace begins with the lesser need, so it finds no anchor where the searches met.
spec fn Trace.need<T: Exact>(
  self,
  a: [T],
  b: [T],
  equal: Equality<T>,
  direction: Direction,
  inserts: Int,
) -> Int {
  if @edits == @first_edits {
    need_to_stay(a, b, equal, direction, @end, @edits - inserts, inserts)
  } else {
    need_to_leave(a, b, equal, direction, @end, @edits - inserts, inserts)
  }
}

spec fn Trace.has_needs<T: Exact>(
  self,
  a: [T],
  b: [T],
  equal: Equality<T>,
  direction: Direction,
) -> Bool {
  @high < @needs.size and every i in @low..=@high { @needs[i] == @need(a, b, equal, direction, i) }
}

spec fn Trace.is_right<T: Exact>(
  self,
  a: [T],
  b: [T],
  equal: Equality<T>,
  direction: Direction,
) -> Bool {
  opaque

  claim if result {
    @low <= @high <= @edits
      and @edits - @low <= a.size
      and @high <= b.size
      and are_traced(a, b, equal, direction, @end, @anchors, @edits, @first_edits)
  }

  can_count(a, b)
    and is_end(a, b, equal, @end)
    and @edits <= @first_edits
    and is_span(a, b, equal, direction, @end, @edits, @low, @high)
    and @has_needs(a, b, equal, direction)
    and are_traced(a, b, equal, direction, @end, @anchors, @edits, @first_edits)
}

// Whether it's the same trace, at least as far back.
spec fn Trace.continues(self, earlier: Trace) -> Bool {
  @end == earlier.end
    and @first_edits == earlier.first_edits
    and @widest == earlier.widest
    and @edits <= earlier.edits
    and @spec_limits().is_within(earlier.spec_limits())
}

// Going back over items that match ends where a path can first be on the diagonal.
proof fn slid_back<T: Exact>(
  a: [T],
  b: [T],
  equal: Equality<T>,
  direction: Direction,
  end: Point,
  deletes: Int,
  inserts: Int,
  from: Int,
  kept: Int,
) {
  require is_end(a, b, equal, end), is_live(a, b, equal, direction, end, deletes, inserts)
  require least(a, b, equal, direction, end, deletes, inserts)
      <= from
      <= departure(a, b, equal, direction, end, deletes, inserts),
    0 <= kept <= from
  require every i in kept..from {
    is_next_pair(a, b, equal, direction, deletes + i, inserts + i)
  }

  require kept == 0
    or not is_next_pair(a, b, equal, direction, deletes + kept - 1, inserts + kept - 1)
  claim kept == least(a, b, equal, direction, end, deletes, inserts)

  before_departure(a, b, equal, direction, end, deletes, inserts, kept - 1)
}

// A diagonal is live if its path keeps enough for one of the two that its next edit can lead to.
proof fn earlier_need<T: Exact>(
  a: [T],
  b: [T],
  equal: Equality<T>,
  direction: Direction,
  end: Point,
  deletes: Int,
  inserts: Int,
) {
  spec need = min(
    need_to_stay(a, b, equal, direction, end, deletes + 1, inserts),
    need_to_stay(a, b, equal, direction, end, deletes, inserts + 1),
  )

  require can_count(a, b), is_end(a, b, equal, end), deletes >= 0, inserts >= 0
  require deletes + inserts < end.deletes + end.inserts

  claim is_live(a, b, equal, direction, end, deletes, inserts)
    == (need <= furthest(a, b, equal, direction, deletes, inserts))
  claim need_to_leave(a, b, equal, direction, end, deletes, inserts)
    == if is_live(a, b, equal, direction, end, deletes, inserts) { need } else { too_many }

  if is_live(a, b, equal, direction, end, deletes, inserts) {
    live_before(a, b, equal, direction, end, deletes, inserts)
  }
}

// So with one edit fewer, the live diagonals are next to those of this span.
proof fn earlier_span<T: Exact>(
  a: [T],
  b: [T],
  equal: Equality<T>,
  direction: Direction,
  end: Point,
  edits: Int,
  low: Int,
  high: Int,
) {
  require can_count(a, b),
    is_end(a, b, equal, end),
    edits > 0,
    is_span(a, b, equal, direction, end, edits, low, high)
  claim is_live(a, b, equal, direction, end, edits - 1 - low, low)
    or is_live(a, b, equal, direction, end, edits - low, low - 1)
  claim every i in 0..edits {
    if is_live(a, b, equal, direction, end, edits - 1 - i, i) { low - 1 <= i <= high }
  } by {
    earlier_need(a, b, equal, direction, end, edits - 1 - i, i)
  }

  live_before(a, b, equal, direction, end, edits - low, low)
}

proof fn some_need<T: Exact>(
  trace: Trace,
  a: [T],
  b: [T],
  equal: Equality<T>,
  direction: Direction,
  near: Int,
) {
  spec inserts = if is_live(a, b, equal, direction, trace.end, trace.edits - near, near) {
    near
  } else {
    near - 1
  }

  require can_count(a, b), is_end(a, b, equal, trace.end), trace.has_needs(a, b, equal, direction)
  require is_live(a, b, equal, direction, trace.end, trace.edits - inserts, inserts),
    trace.low <= inserts <= trace.high

  claim any i in trace.low..=trace.high { trace.needs[i] != too_many }
}

proof fn narrowed<T: Exact>(
  wide: Trace,
  trace: Trace,
  a: [T],
  b: [T],
  equal: Equality<T>,
  direction: Direction,
) {
  require can_count(a, b),
    is_end(a, b, equal, wide.end),
    wide.edits < wide.first_edits,
    wide.has_needs(a, b, equal, direction)
  require are_traced(a, b, equal, direction, wide.end, wide.anchors, wide.edits, wide.first_edits)
  require every i in 0..=wide.edits {
    if is_live(a, b, equal, direction, wide.end, wide.edits - i, i) { wide.low <= i <= wide.high }
  }

  require trace == Trace { ..wide, low: trace.low, high: trace.high }
  require wide.low <= trace.low <= trace.high <= wide.high
  require wide.needs[trace.low] != too_many, wide.needs[trace.high] != too_many
  require every i in wide.low..=wide.high {
    wide.needs[i] == too_many or trace.low <= i <= trace.high
  }

  claim trace.is_right(a, b, equal, direction)
}

// An anchor of the backward search is one of the forward search's too.
proof fn opposite_anchor<T: Exact>(a: [T], b: [T], equal: Equality<T>, end: Point, anchor: Anchor) {
  spec start = anchor.start

  require is_anchor(a, b, equal, :backward, end, anchor)

  claim start.deletes <= end.deletes
    and start.inserts <= end.inserts
    and start.kept + anchor.size <= end.kept
  claim is_anchor(a, b, equal, :forward, end, Anchor {
    start: Point {
      deletes: end.deletes - start.deletes,
      inserts: end.inserts - start.inserts,
      kept: end.kept - start.kept - anchor.size,
    },
    size: anchor.size,
  })
}

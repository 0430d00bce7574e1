// Why each side's script in a merge is a shortest one, and which pairs it keeps.

part of myers

spec fn are_in_order(pieces: [Match]) -> Bool {
  every j, later in pieces {
    every i in 0..j {
      match_end(pieces[i]).0 <= later.before_at and match_end(pieces[i]).1 <= later.after_at
    }
  }
}

// Whether these are stretches of matching items, in order, that end by (x, y).
spec fn are_pieces<T>(
  base: [T],
  side: [T],
  equal: Equality<T>,
  pieces: [Match],
  x: Int,
  y: Int,
) -> Bool {
  are_in_order(pieces) and every piece in pieces {
    match_end(piece).0 <= x
      and match_end(piece).1 <= y
      and is_diagonal(base, side, equal, piece.before_at, piece.after_at, piece.size)
  }
}

// Whether `next` also has `size` pairs from (x, y) on, in a new match or at the end of the last.
spec fn is_with_piece(pieces: [Match], next: [Match], x: Int, y: Int, size: Int) -> Bool {
  last = next.size - 1
  last >= 0
    and last <= pieces.size <= next.size
    and (every at in 0..last { next[at] == pieces[at] })
    and match_end(next[last]) == (x + size, y + size)
    and if last == pieces.size {
      next[last].size == size
    } else {
      match_end(pieces[last]) == (x, y) and next[last].size == pieces[last].size + size
    }
}

proof fn still_pieces<T>(
  base: [T],
  side: [T],
  equal: Equality<T>,
  pieces: [Match],
  next: [Match],
  x: Size,
  y: Size,
  size: Size,
) {
  require are_pieces(base, side, equal, pieces, x, y), is_with_piece(pieces, next, x, y, size)
  require is_diagonal(base, side, equal, x, y, size)
  claim are_pieces(base, side, equal, next, x + size, y + size)
}

// The two lists have the same pairs at each index, and none has moved forward.
spec fn Pairing.is_aligned(self) -> Bool {
  @diffed.size == @earliest.size and every at, piece in @diffed {
    @earliest[at].size == piece.size
      and @earliest[at].before_at <= piece.before_at
      and @earliest[at].after_at <= piece.after_at
  }
}

// Whether it has a script's pairs for base[..end], and each unmoved match finishes its run.
spec fn Pairing.has_read<T>(self, runs: [Run<T>], end: Int) -> Bool {
  (every x: Int {
    every y: Int {
      any_holds(@diffed, x, y) == (x < end and has_pair(runs, x, y))
    }
  })
    and every at, piece in @diffed {
      if @is_unmoved(at) { not has_pair(runs, match_end(piece).0, match_end(piece).1) }
    }
}

proof fn reads_on<T>(
  was: Pairing,
  next: Pairing,
  runs: [Run<T>],
  old_x: Size,
  old_y: Size,
  x: Size,
  y: Size,
  size: Size,
) {
  require was.is_aligned(), was.has_read(runs, old_x), next.diffed.size == next.earliest.size
  require is_with_piece(was.diffed, next.diffed, old_x, old_y, size)
  require is_with_piece(was.earliest, next.earliest, x, y, size), x <= old_x, y <= old_y
  require every a in old_x..old_x + size {
    every b: Int { has_pair(runs, a, b) == (b - a == old_y - old_x) }
  }

  require if x == old_x and y == old_y { not has_pair(runs, x + size, y + size) }
  claim next.is_aligned() and next.has_read(runs, old_x + size)
}

spec fn Pairing.is_whole(self) -> Bool {
  @is_aligned()
    and are_in_order(@diffed)
    and are_in_order(@earliest)
    and @is_unmoved(@diffed.size - 1)
    and every at, piece in @diffed { (piece.size == 0) == (at == @diffed.size - 1) }
}

spec fn Pairing.is_of<T>(self, runs: [Run<T>]) -> Bool {
  @is_whole() and is_side(runs, @end().0, @end().1) and @has_read(runs, @end().0)
}

// A group is an unmoved match, and the moved ones that are just before it.
spec fn Pairing.group_first(self, at: Int) -> Int {
  decreases at
  claim 0 <= result <= max(at, 0) and (result == 0 or @is_unmoved(result - 1))
  claim every i in result..at { not @is_unmoved(i) }

  if at <= 0 { 0 } else if @is_unmoved(at - 1) { at } else { @group_first(at - 1) }
}

spec fn Pairing.group_last(self, at: Int) -> Int {
  decreases @diffed.size - at
  claim at <= result <= max(at, @diffed.size - 1)
    and (result >= @diffed.size - 1 or @is_unmoved(result))
  claim every i in at..result { not @is_unmoved(i) }

  if at >= @diffed.size - 1 or @is_unmoved(at) { at } else { @group_last(at + 1) }
}

// Its gap is the base's items between its unmoved match and the previous one.
spec fn Pairing.gap_start(self, at: Int) -> Int {
  if @group_first(at) == 0 { 0 } else { match_end(@diffed[@group_first(at) - 1]).0 }
}

spec fn Pairing.gap_end(self, at: Int) -> Int {
  if 0 <= at < @diffed.size { @diffed[@group_last(at)].before_at } else { 0 }
}

// Whether one unmoved match spans these items of the base.
spec fn Pairing.is_quiet(self, start: Int, end: Int) -> Bool {
  any at in 0..@diffed.size { @is_quiet_by(at, start, end) }
}

spec fn Pairing.is_quiet_by(self, at: Int, start: Int, end: Int) -> Bool {
  @is_unmoved(at)
    and (@diffed[at].before_at < start or (@diffed[at].before_at, @diffed[at].after_at) == (0, 0))
    and (end < match_end(@diffed[at]).0 or match_end(@diffed[at]) == @end())
}

// Whether each match is as diffed if the other side has no edits around its gap, and else earliest.
spec fn Pairing.has_chosen(self, other: Pairing, chosen: [Match]) -> Bool {
  chosen.size <= min(@diffed.size, @earliest.size) and every at, piece in chosen {
    piece == if other.is_quiet(@gap_start(at), @gap_end(at)) { @diffed[at] } else { @earliest[at] }
  }
}

// Two matches are from the same list, unless there's an unmoved one between them.
proof fn chosen_in_order(own: Pairing, other: Pairing, chosen: [Match]) {
  require own.is_whole(), own.has_chosen(other, chosen)
  claim are_in_order(chosen)
}

proof fn same_total(pieces: [Match], others: [Match]) {
  require pieces.size == others.size, every at, piece in pieces { piece.size == others[at].size }
  decreases pieces.size
  claim total(pieces) == total(others)

  if not pieces.is_empty() {
    same_total(pieces[..pieces.size - 1], others[..pieces.size - 1])
  }
}

proof fn unedited_is_quiet<T>(own: Pairing, runs: [Run<T>], x: Int, x_end: Int) {
  require own.is_of(runs), own.encloses(x, x_end), not changes(runs, x, x_end)
  claim own.is_quiet(x, x_end)

  stays_is_kept(own, runs, x - 1)
  stays_is_kept(own, runs, x_end)
  spec y = side_start(runs, x)
  unedited_is_kept(runs, x, y, x_end, side_end(runs, x_end))
  if x == 0 {
    prove own.end() == (0, 0) or (has_pair(runs, 0, 0) and any_holds(own.diffed, 0, 0))
  } else {
    prove any_holds(own.diffed, x - 1, y - 1)
  }
}

proof fn stays_is_kept<T>(own: Pairing, runs: [Run<T>], x: Int) {
  require own.is_of(runs)
  claim if own.stays(x) { is_kept(runs, x) }

  prove every piece in own.diffed {
    if piece.before_at <= x < match_end(piece).0 { is_kept(runs, x) }
  } by {
    if piece.before_at <= x < match_end(piece).0 {
      spec y = x - piece.before_at + piece.after_at
      prove holds(piece, x, y) and any_holds(own.diffed, x, y) and has_pair(runs, x, y)
    }
  }
}

proof fn quiet_is_as_diffed(own: Pairing, other: Pairing, chosen: [Match], x: Int, x_end: Int) {
  require own.is_whole(), own.has_chosen(other, chosen), chosen.size == own.diffed.size
  require own.encloses(x, x_end), own.is_quiet(x, x_end) or other.is_quiet(x, x_end)
  claim every a in x - 1..=x_end {
    every b: Int { any_holds(chosen, a, b) == any_holds(own.diffed, a, b) }
  }

  prove every at, piece in chosen {
    piece == own.diffed[at]
      or (is_clear_of(piece, x, x_end) and is_clear_of(own.diffed[at], x, x_end))
  } by {
    if not own.is_unmoved(at) { moved_in_or_out(own, at, x, x_end) }
  }
}

// Whether a match has none of the base's items in x..x_end, nor the one on either side.
spec fn is_clear_of(piece: Match, x: Int, x_end: Int) -> Bool {
  match_end(piece).0 < x or x_end < piece.before_at
}

// No pair moves past an unmoved one.
proof fn moved_in_or_out(own: Pairing, at: Int, x: Int, x_end: Int) {
  require own.is_whole(), own.encloses(x, x_end), 0 <= at < own.diffed.size, not own.is_unmoved(at)
  claim (is_clear_of(own.diffed[at], x, x_end) and is_clear_of(own.earliest[at], x, x_end))
    or (x <= own.gap_start(at) and own.gap_end(at) <= x_end and not own.is_quiet(x, x_end))
}

proof fn parts_are_as_diffed<T>(
  own: Pairing,
  other: Pairing,
  own_diff: [Run<T>],
  other_diff: [Run<T>],
  chosen: [Match],
  runs: [Run<T>],
) {
  require own.is_of(own_diff), other.is_of(other_diff), keeps_just(runs, chosen)
  require own.has_chosen(other, chosen), chosen.size == own.diffed.size
  claim every x: Int {
    every x_end: Int {
      if is_part(own, other, x, x_end)
          and not (changes(own_diff, x, x_end) and changes(other_diff, x, x_end)) {
        is_as_diffed(runs, own_diff, x, x_end)
      }
    }
  } by {
    if is_part(own, other, x, x_end)
        and not (changes(own_diff, x, x_end) and changes(other_diff, x, x_end)) {
      part_is_as_diffed(own, other, own_diff, other_diff, chosen, runs, x, x_end)
    }
  }
}

proof fn part_is_as_diffed<T>(
  own: Pairing,
  other: Pairing,
  own_diff: [Run<T>],
  other_diff: [Run<T>],
  chosen: [Match],
  runs: [Run<T>],
  x: Int,
  x_end: Int,
) {
  require own.is_of(own_diff), other.is_of(other_diff), keeps_just(runs, chosen)
  require own.has_chosen(other, chosen), chosen.size == own.diffed.size
  require own.encloses(x, x_end), other.encloses(x, x_end)
  require not changes(own_diff, x, x_end) or not changes(other_diff, x, x_end)
  claim is_as_diffed(runs, own_diff, x, x_end)

  if changes(own_diff, x, x_end) {
    unedited_is_quiet(other, other_diff, x, x_end)
  } else {
    // With no edits there, none of its own pairs has moved.
    unedited_is_quiet(own, own_diff, x, x_end)
  }

  quiet_is_as_diffed(own, other, chosen, x, x_end)

  // The diff keeps the fixed item on each side.
  stays_is_kept(own, own_diff, x - 1)
  stays_is_kept(own, own_diff, x_end)
}

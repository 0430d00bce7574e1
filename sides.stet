// Decides what each side of a merge changed.
//
// Which of several repeats a diff keeps depends on its other edits, however far away they are. So
// two diffs can put the same change in different places, and a merge of those would apply it twice.
// Keeping the earliest items brings them together. But it can also swap a kept item for an inserted
// one that only the equality takes for it, so it's done just in the parts where both have edits.

part of myers

// A side's kept pairs, as its diff has them and once it keeps the earliest items that it can. The
// two matches at an index are the same pairs, so those have moved just if the matches differ. The
// last match is empty, and marks the end of both sequences.
internal data Pairing { diffed: List<Match>, earliest: List<Match> }

// Our script and theirs.
internal fn side_scripts<T>(
  base: [T],
  ours: [T],
  theirs: [T],
  equal: Equality<T>,
) -> (Script<T>, Script<T>) {
  spec our_diff = diff(base, ours, equal).runs
  spec their_diff = diff(base, theirs, equal).runs
  spec our_pairs = keep_earliest(base, ours, equal, our_diff)
  spec their_pairs = keep_earliest(base, theirs, equal, their_diff)

  claim terminates
  claim never panics except ["deep recursion"]
  claim is_script(result.0.runs, base, ours, equal, base.size, ours.size)
  claim is_script(result.1.runs, base, theirs, equal, base.size, theirs.size)
  claim edits_in(result.0.runs) == edits_in(our_diff)
  claim edits_in(result.1.runs) == edits_in(their_diff)
  claim if edits_in(our_diff) == 0 or edits_in(their_diff) == 0 {
    identical(result.0.runs, our_diff) and identical(result.1.runs, their_diff)
  }

  // In a part where at most one has edits, both are used just as they are.
  claim every x: Int {
    every x_end: Int {
      if is_part(our_pairs, their_pairs, x, x_end)
          and not (changes(our_diff, x, x_end) and changes(their_diff, x, x_end)) {
        is_as_diffed(result.0.runs, our_diff, x, x_end)
          and is_as_diffed(result.1.runs, their_diff, x, x_end)
      }
    }
  }

  our_pairing = keep_earliest(base, ours, equal, diff(base, ours, equal).runs)
  their_pairing = keep_earliest(base, theirs, equal, diff(base, theirs, equal).runs)
  our_script = script_from_pieces(base, ours, equal, our_pairing.choose(their_pairing))
  their_script = script_from_pieces(base, theirs, equal, their_pairing.choose(our_pairing))
  proof parts_are_as_diffed(
    our_pairing,
    their_pairing,
    our_diff,
    their_diff,
    our_pairing.choose(their_pairing),
    our_script.runs,
  )
  proof parts_are_as_diffed(
    their_pairing,
    our_pairing,
    their_diff,
    our_diff,
    their_pairing.choose(our_pairing),
    their_script.runs,
  )
  proof if edits_in(our_diff) == 0 or edits_in(their_diff) == 0 {
    has_no_changes(if edits_in(our_diff) == 0 { our_diff } else { their_diff })
    prove is_part(our_pairing, their_pairing, 0, base.size)
    prove is_as_diffed(our_script.runs, our_diff, 0, base.size)
    prove is_as_diffed(their_script.runs, their_diff, 0, base.size)
    same_pairs_same_runs(our_script.runs, our_diff, base, ours, equal, base.size, ours.size)
    same_pairs_same_runs(their_script.runs, their_diff, base, theirs, equal, base.size, theirs.size)
  }

  (our_script, their_script)
}

// Moves each pair that these runs keep to the first base item that matches its side's, and then to
// the first of the side's that matches that. No item is passed over twice, so the time is linear.
internal fn keep_earliest<T>(base: [T], side: [T], equal: Equality<T>, runs: [Run<T>]) -> Pairing {
  proved require is_script(runs, base, side, equal, base.size, side.size) and is_tidy(runs)
  claim terminates
  claim never panics
  claim result.is_of(runs)
  claim are_pieces(base, side, equal, result.diffed, base.size, side.size)
  claim are_pieces(base, side, equal, result.earliest, base.size, side.size)
  claim edits_in(runs) == base.size + side.size - 2 * total(result.diffed)

  var pairing = Pairing { diffed: [], earliest: [] }
  var x: Size = 0, y: Size = 0  // These are just past the last pair, as it now stands.
  for at, run in runs {
    spec reached = end_of(runs[..at])

    invariant x <= reached.0 and y <= reached.1 and pairing.is_aligned()
    invariant are_pieces(base, side, equal, pairing.diffed, reached.0, reached.1)
    invariant are_pieces(base, side, equal, pairing.earliest, x, y)
    invariant pairing.has_read(runs, reached.0)
    invariant every piece in pairing.diffed { piece.size > 0 }
    invariant edits_in(runs[..at]) == reached.0 + reached.1 - 2 * total(pairing.diffed)

    proof pairs_of_run(runs, at)
    if run.action is not :keep { continue }

    spec earlier = total(pairing.diffed)
    var done: Size = 0
    while done < run.items.size {
      invariant done <= run.items.size and x <= run.before_at + done and y <= run.after_at + done
      invariant pairing.is_aligned()
      invariant are_pieces(
        base,
        side,
        equal,
        pairing.diffed,
        run.before_at + done,
        run.after_at + done,
      )
      invariant are_pieces(base, side, equal, pairing.earliest, x, y)
      invariant pairing.has_read(runs, run.before_at + done)
      invariant every piece in pairing.diffed { piece.size > 0 }
      invariant total(pairing.diffed) == earlier + done
      decreases run.items.size - done

      (old_x, old_y) = (run.before_at + done, run.after_at + done)
      x += base[x..old_x].find_where(item => equal(item, side[old_y])) else (old_x - x)
      y += side[y..old_y].find_where(item => equal(base[x], item)) else (old_y - y)

      // If a pair stays where it was, so does the rest of its run.
      size = if x == old_x and y == old_y { run.items.size - done } else { 1 }
      spec was = pairing
      pairing.add(old_x, old_y, x, y, size)
      proof still_pieces(base, side, equal, was.diffed, pairing.diffed, old_x, old_y, size)
      proof still_pieces(base, side, equal, was.earliest, pairing.earliest, x, y, size)
      proof reads_on(was, pairing, runs, old_x, old_y, x, y, size)
      x += size
      y += size
      done += size
    }
  }

  end = Match { before_at: base.size, after_at: side.size, size: 0 }
  pairing.diffed.push(end)
  pairing.earliest.push(end)
  pairing
}

// Pairs that move together share a match, so millions of repeats take no more room than one.
fn Pairing.add(edit self, old_x: Size, old_y: Size, x: Size, y: Size, size: Size) {
  proved require @is_aligned() and old_x + size <= 1 << 48
  claim never panics
  claim @diffed.size == @earliest.size
  claim is_with_piece(old @diffed, @diffed, old_x, old_y, size)
  claim is_with_piece(old @earliest, @earliest, x, y, size)
  claim total(@diffed) == total(old @diffed) + size

  last = @diffed.size - 1
  diffed = Match { before_at: old_x, after_at: old_y, size }
  earliest = Match { before_at: x, after_at: y, size }
  if last >= 0 and @diffed[last].runs_into(diffed) and @earliest[last].runs_into(earliest) {
    @diffed[last].size += size
    @earliest[last].size += size
  } else {
    @diffed.push(diffed)
    @earliest.push(earliest)
  }
}

// The matches that this side keeps in the merge. Those that moved between two unmoved ones are all
// in one part, in which this side has edits. They stay as diffed if the other side has none there.
fn Pairing.choose(self, other: Pairing) -> List<Match> {
  proved require @is_whole() and other.is_whole() and @end().0 == other.end().0
  claim terminates
  claim never panics
  claim result.size == @diffed.size and @has_chosen(other, result)
  claim every at, piece in result { piece == @diffed[at] or piece == @earliest[at] }
  claim are_in_order(result) and total(result) == total(@diffed)

  var chosen = List<Match>(), other_at: Size = 0
  var start: Size = 0  // Where the last unmoved match ends in the base.
  chosen.reserve_exact(@diffed.size)
  for at, piece in @diffed {
    invariant chosen.size <= at and chosen.size == @group_first(at) and start == @gap_start(at)
    invariant @has_chosen(other, chosen)
    invariant every i in 0..other_at { match_end(other.diffed[i]).0 < start }

    if piece != @earliest[at] { continue }

    while other.diffed[other_at].before_end() < piece.before_at {
      invariant every i in 0..other_at { match_end(other.diffed[i]).0 < piece.before_at }
      decreases other.diffed.size - other_at

      other_at += 1
    }

    // Only the first of the other side's matches that reaches this one could span the gap.
    source = if other.spans(other_at, start, piece.before_at) {
      @diffed[..at]
    } else {
      @earliest[..at]
    }

    chosen.extend(source[chosen.size..])
    chosen.push(piece)
    start = piece.before_end()
  }

  proof chosen_in_order(self, other, chosen)
  proof same_total(chosen, @diffed)
  chosen
}

// Whether this match is unmoved, and has the base's items in start..end and one more on each side.
// The start or the end of both sequences will do in place of that one.
fn Pairing.spans(self, at: Size, start: Size, end: Size) -> Bool {
  (piece, last) = (@diffed[at], @diffed[@diffed.size - 1])
  piece == @earliest[at]
    and (piece.before_at < start or (piece.before_at == 0 and piece.after_at == 0))
    and (end < piece.before_end() or piece.runs_into(last))
}

// The script that keeps these matches, which may be empty or continue each other.
fn script_from_pieces<T>(base: [T], side: [T], equal: Equality<T>, pieces: [Match]) -> Script<T> {
  proved require are_pieces(base, side, equal, pieces, base.size, side.size)
  from base, side
  claim terminates
  claim never panics
  claim is_script(result.runs, base, side, equal, base.size, side.size)
  claim edits_in(result.runs) == base.size + side.size - 2 * total(pieces)
  claim keeps_just(result.runs, pieces)

  var found = List<Match>()
  found.reserve_exact(pieces.size)
  for at, piece in pieces {
    spec reached = matches_end(pieces[..at])

    invariant are_matches(base, side, equal, found, reached.0, reached.1)
    invariant total(found) == total(pieces[..at])
    invariant hold_the_same(found, pieces[..at])

    spec was = found
    add_match(base, side, equal, edit found, piece)
    proof still_the_same(was, found, pieces, at)
  }

  script = script_from(base, side, equal, found)
  proof keeps_its_matches(script.runs)
  script
}

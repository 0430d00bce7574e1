// Decides what each side of a merge changed.
//
// Which of several repeats a diff keeps depends on its other edits, however far away they are. So
// two diffs can put the same change in different places, and a merge of those would apply it twice.
// Keeping the earliest items brings them together. But it can also swap a kept item for an inserted
// one that only the equality takes for it, so it's done just in the parts where both have edits.

part of myers

// A side's kept pairs, as its diff has them and once it keeps the earliest items that it can. The
// two matches at an index are the same pairs, so those have moved just if the matches differ. The
// last match is empty, and marks the end of both sequences.
data Pairing { diffed: List<plain.Match>, earliest: List<plain.Match> }

// Our script and theirs.
internal fn side_scripts<T>(
  base: [T],
  ours: [T],
  theirs: [T],
  equal: Equality<T>,
) -> (Script<T>, Script<T>) {
  spec our_diff = diff(base, ours, equal).runs
  spec their_diff = diff(base, theirs, equal).runs

  claim terminates
  claim never panics except ["deep recursion"]
  claim is_script(result.0.runs, base, ours, equal, base.size, ours.size)
  claim is_script(result.1.runs, base, theirs, equal, base.size, theirs.size)
  claim edits_in(result.0.runs) == edits_in(our_diff)
  claim edits_in(result.1.runs) == edits_in(their_diff)
  claim if edits_in(our_diff) == 0 or edits_in(their_diff) == 0 {
    identical(result.0.runs, our_diff) and identical(result.1.runs, their_diff)
  }

  our_pairing = keep_earliest(base, ours, equal, diff(base, ours, equal).runs)
  their_pairing = keep_earliest(base, theirs, equal, diff(base, theirs, equal).runs)
  (
    script_from_pieces(base, ours, equal, our_pairing.choose(their_pairing)),
    script_from_pieces(base, theirs, equal, their_pairing.choose(our_pairing)),
  )
}

// Moves each pair that these runs keep to the first base item that matches its side's, and then to
// the first of the side's that matches that. No item is passed over twice, so the time is linear.
fn keep_earliest<T>(base: [T], side: [T], equal: Equality<T>, runs: [Run<T>]) -> Pairing {
  var pairing = Pairing { diffed: [], earliest: [] }
  var x: Size = 0, y: Size = 0  // These are just past the last pair, as it now stands.
  for run in runs {
    if run.action is not :keep { continue }

    var done: Size = 0
    while done < run.items.size {
      decreases run.items.size - done

      (old_x, old_y) = (run.before_at + done, run.after_at + done)
      x += base[x..old_x].find_where(item => equal(item, side[old_y])) else (old_x - x)
      y += side[y..old_y].find_where(item => equal(base[x], item)) else (old_y - y)

      // If a pair stays where it was, so does the rest of its run.
      size = if x == old_x and y == old_y { run.items.size - done } else { 1 }
      pairing.add(old_x, old_y, x, y, size)
      x += size
      y += size
      done += size
    }
  }

  end = plain.Match { before_at: base.size, after_at: side.size, size: 0 }
  pairing.diffed.push(end)
  pairing.earliest.push(end)
  pairing
}

// Pairs that move together share a match, so millions of repeats take no more room than one.
fn Pairing.add(edit self, old_x: Size, old_y: Size, x: Size, y: Size, size: Size) {
  last = @diffed.size - 1
  if last >= 0 and ends_at(@diffed[last], old_x, old_y) and ends_at(@earliest[last], x, y) {
    @diffed[last].size += size
    @earliest[last].size += size
  } else {
    @diffed.push(plain.Match { before_at: old_x, after_at: old_y, size })
    @earliest.push(plain.Match { before_at: x, after_at: y, size })
  }
}

fn ends_at(piece: plain.Match, x: Size, y: Size) -> Bool {
  piece.before_at + piece.size == x and piece.after_at + piece.size == y
}

// The matches that this side keeps in the merge. Those that moved between two unmoved ones are all
// in one part, in which this side has edits. They stay as diffed if the other side has none there.
fn Pairing.choose(self, other: Pairing) -> List<plain.Match> {
  var chosen = List<plain.Match>(), other_at: Size = 0
  var start: Size = 0  // Where the last unmoved match ends in the base.
  chosen.reserve_exact(@diffed.size)
  for at, piece in @diffed {
    if piece != @earliest[at] { continue }

    while other.diffed[other_at].before_at + other.diffed[other_at].size < piece.before_at {
      other_at += 1
    }

    source = if other.spans(other_at, start, piece.before_at) {
      @diffed[..at]
    } else {
      @earliest[..at]
    }

    chosen.extend(source[chosen.size..])
    chosen.push(piece)
    start = piece.before_at + piece.size
  }

  chosen
}

// Whether this match is unmoved, and has the base's items in start..end and one more on each side.
// The start or the end of both sequences will do in place of that one.
fn Pairing.spans(self, at: Size, start: Size, end: Size) -> Bool {
  (piece, last) = (@diffed[at], @diffed[@diffed.size - 1])
  piece == @earliest[at]
    and (piece.before_at < start or (piece.before_at == 0 and piece.after_at == 0))
    and (end < piece.before_at + piece.size or ends_at(piece, last.before_at, last.after_at))
}

// The script that keeps these matches, which may be empty or continue each other.
fn script_from_pieces<T>(
  base: [T],
  side: [T],
  equal: Equality<T>,
  pieces: [plain.Match],
) -> Script<T> {
  from base, side

  var found = List<plain.Match>()
  found.reserve_exact(pieces.size)
  for piece in pieces {
    search.add_match(edit found, piece.before_at, piece.after_at, piece.size)
  }

  script_from(base, side, equal, found)
}

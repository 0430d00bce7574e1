// Why a search's frontiers stay as they were, however it moves them about in its cells.

part of paths

spec fn frontier_in(cells: [Count], entry: Entry) -> Frontier {
  counts = if entry.at + entry.size <= cells.size {
    cells[entry.at..entry.at + entry.size]
  } else {
    []
  }

  Frontier { edits: entry.edits, first: entry.first, counts }
}

// Whether an entry is in the cells, with a 0 on each side.
spec fn is_stored(cells: [Count], entry: Entry) -> Bool {
  0 < entry.at
    and entry.at + entry.size < cells.size
    and cells[entry.at - 1] == 0
    and cells[entry.at + entry.size] == 0
}

spec fn precedes(entry: Entry, next: Entry) -> Bool {
  entry.edits < next.edits and entry.at + entry.size < next.at
}

spec fn are_in_order(entries: [Entry]) -> Bool {
  every j in 0..entries.size {
    every i in 0..j { precedes(entries[i], entries[j]) }
  }
}

pub spec fn Search.is_laid_out(self) -> Bool {
  opaque

  claim if result {
    is_stored(@cells, @latest) and @latest.at + @latest.size + 1 == @cells.size
  }

  is_stored(@cells, @latest)
    and @cells[0] == 0
    and @latest.at + @latest.size + 1 == @cells.size
    and are_in_order(@earlier)
    and every entry in @earlier { is_stored(@cells, entry) and precedes(entry, @latest) }
}

// Whether it has the same latest frontier as `whole`, and some of its earlier ones.
spec fn Search.is_thinned(self, whole: Search) -> Bool {
  @is_laid_out()
    and @direction == whole.direction
    and @most_kept == whole.most_kept
    and @origin() == whole.origin()
    and @current() == whole.current()
    and every frontier in @past() { whole.past().has(frontier) }
}

// Whether its past is the latest frontier of `previous`, and some of that one's past.
pub spec fn Search.follows(self, previous: Search) -> Bool {
  opaque

  claim if result {
    @is_laid_out()
      and @direction == previous.direction
      and @origin() == previous.origin()
      and @earlier.size > 0
      and @past()[@earlier.size - 1] == previous.current()
  }

  @is_laid_out()
    and @direction == previous.direction
    and @origin() == previous.origin()
    and @earlier.size > 0
    and @past()[@earlier.size - 1] == previous.current()
    and every frontier in @past() {
      frontier == previous.current() or previous.past().has(frontier)
    }
}

proof fn one_more_entry(previous: Search, thinned: Search, search: Search) {
  spec end = thinned.cells.size

  require thinned.is_thinned(previous), search.direction == thinned.direction
  require search.earlier == thinned.earlier + [thinned.latest]
  require search.latest.at == end, search.latest.edits > thinned.latest.edits
  require search.cells.size == end + search.latest.size + 1
  require search.cells[..end] == thinned.cells, search.cells[search.cells.size - 1] == 0

  claim search.follows(previous)
  claim is_stored(search.cells, thinned.latest)
  claim frontier_in(search.cells, thinned.latest) == previous.current()
}

// Filling in the latest frontier leaves the others alone.
proof fn still_follows(previous: Search, prepared: Search, search: Search) {
  spec entry = search.latest

  require prepared.follows(previous), search.direction == prepared.direction
  require search.earlier == prepared.earlier, entry == prepared.latest
  require search.cells.size == prepared.cells.size
  require search.cells[..entry.at] == prepared.cells[..entry.at]
  require search.cells[entry.at + entry.size] == prepared.cells[entry.at + entry.size]

  claim search.follows(previous)
}

// Thinning keeps the first entry, and keeps the order.
proof fn fewer_entries(entries: [Entry], start: Size, stride: Int) {
  spec chosen = entries.deduped_by(entry => (entry.edits - start) / stride)

  require stride > 0, are_in_order(entries)
  decreases entries.size

  claim are_in_order(chosen) and every entry in chosen { entries.has(entry) }
  claim entries.is_empty() or chosen[0] == entries[0]

  if entries.last() is some(last) {
    others = entries[..entries.size - 1]
    fewer_entries(others, start, stride)
  }
}

// Whether an entry has been moved toward the start, with the 0 that follows it.
spec fn is_move(cells: [Count], entry: Entry, changed: [Count], moved: Entry) -> Bool {
  end = entry.at + entry.size + 1
  moved == Entry { ..entry, at: moved.at }
    and moved.at <= entry.at
    and end <= cells.size
    and changed.size == cells.size
    and changed[..moved.at] == cells[..moved.at]
    and changed[moved.at..moved.at + entry.size + 1] == cells[entry.at..end]
    and changed[end..] == cells[end..]
}

// Whether the chosen entries of `source` are now the moved ones, which end before `free`.
spec fn are_moved(
  source: [Count],
  chosen: [Entry],
  cells: [Count],
  moved: [Entry],
  free: Int,
) -> Bool {
  opaque

  0 < free <= cells.size
    and cells[0] == 0
    and cells[free - 1] == 0
    and moved.size == chosen.size
    and are_in_order(moved)
    and every i, entry in moved {
      is_stored(cells, entry)
        and entry.at + entry.size < free
        and frontier_in(cells, entry) == frontier_in(source, chosen[i])
    }
}

// Whether an entry and all that follows it are still where they were.
spec fn is_waiting(source: [Count], cells: [Count], free: Int, entry: Entry) -> Bool {
  free <= entry.at <= cells.size
    and cells.size == source.size
    and cells[entry.at..] == source[entry.at..]
}

proof fn one_more_moved(
  source: [Count],
  chosen: [Entry],
  cells: [Count],
  moved: [Entry],
  free: Int,
  entry: Entry,
  changed: [Count],
  next: Entry,
) {
  require are_moved(source, chosen, cells, moved, free), is_waiting(source, cells, free, entry)
  require is_stored(source, entry), every each in chosen { each.edits < entry.edits }
  require is_move(cells, entry, changed, next), next.at == free, source.size <= Size.max_items()
  claim are_moved(source, chosen + [entry], changed, moved + [next], free + entry.size + 1)
}

proof fn all_moved(whole: Search, chosen: [Entry], packed: [Count], search: Search) {
  spec end = search.latest.at + search.latest.size + 1
  spec moved = search.earlier + [search.latest]

  require are_moved(whole.cells, chosen + [whole.latest], packed, moved, end)
  require end <= packed.size, search.cells == packed[..end]
  require every entry in chosen { whole.earlier.has(entry) }
  require chosen.first() == whole.earlier.first()
  require search.direction == whole.direction, search.most_kept == whole.most_kept

  claim search.is_thinned(whole)
}

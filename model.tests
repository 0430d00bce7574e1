// The slow, plain versions that the tests compare the package with. Nothing here calls the package.

import ./myers { Action }

// The length of a longest common subsequence, by the textbook's table.
pub fn table_lcs<T>(before: [T], after: [T], equal: fn(T, T) -> Bool) -> Int {
  var lengths = List.filled(before.size + 1, List.filled(after.size + 1, 0))
  for x in 0..before.size {
    for y in 0..after.size {
      lengths[x + 1][y + 1] = if equal(before[x], after[y]) {
        lengths[x][y] + 1
      } else {
        max(lengths[x][y + 1], lengths[x + 1][y])
      }
    }
  }

  lengths[before.size][after.size]
}

expect table_lcs("abcabba".bytes, "cbabac".bytes, (a, b) => a == b) == 4

// One item of a script.
pub data Row { action: Action, x: Int, y: Int, item: u8 }

// Whether each row is on the way from some change's heading to that change.
fn heading_rows(rows: [Row], is_heading: fn(u8) -> Bool) -> List<Bool> {
  var marks = List.filled(rows.size, false)
  for at, row in rows {
    starts_change = row.action is not :keep and (at == 0 or rows[at - 1].action is :keep)
    if not starts_change { continue }

    heading = rows[..at + 1].find_last_where(
      other => other.action is not :insert and is_heading(other.item)
    )
    for between in (heading else at)..at { marks[between] = true }
  }

  marks
}

// A row is shown if it's within `context` rows of a change or on the way from its heading, and
// neighboring rows are shown together.
pub fn plain_hunks(rows: [Row], context: Int, is_heading: fn(u8) -> Bool) -> List<List<Row>> {
  is_on_the_way = heading_rows(rows, is_heading)
  var hunks = List<List<Row>>(), was_shown = false
  for at, row in rows {
    nearby = rows[max(0, at - context)..min(rows.size, at + context + 1)]
    is_shown = is_on_the_way[at] or nearby.any(other => other.action is not :keep)
    if is_shown and not was_shown { hunks.push([]) }
    if is_shown { hunks[hunks.size - 1].push(row) }
    was_shown = is_shown
  }

  hunks
}

// One side of a merge, and where it has each item of the base that its script keeps.
pub data Side { items: [u8], kept_at: List<Int?> }

// A region, by where it starts and ends in the base, in ours and in theirs.
pub data PlainRegion { kind: Text, start: (Int, Int, Int), end: (Int, Int, Int) }

// Whether a side deletes any of the base's items in x..x_end, or inserted any of its own in
// y..y_end.
fn Side.changes(self, x: Int, x_end: Int, y: Int, y_end: Int) -> Bool {
  @kept_at[x..x_end].has(none) or any at in y..y_end { not @kept_at.has(at) }
}

// The kept pairs in order, each by its place in the base and in the side.
fn Side.pairs(self) -> List<(Int, Int)> {
  var pairs = List<(Int, Int)>()
  for x, kept in @kept_at {
    if kept is some(y) { pairs.push((x, y)) }
  }

  pairs
}

// The side once each of its kept pairs, in order, has become the earliest that it can.
fn Side.earliest(self, base: [u8], equal: fn(u8, u8) -> Bool) -> Side {
  var kept_at: List<Int?> = base.map(_ => none), x = 0, y = 0
  for kept in @kept_at {
    was_at = kept else continue
    while not equal(base[x], @items[was_at]) { x += 1 }
    while not equal(base[x], @items[y]) { y += 1 }
    kept_at[x] = y
    x += 1
    y += 1
  }

  Side { items: @items, kept_at }
}

// Where the side has each item of the base whose pair isn't moved by keeping the earliest.
fn Side.unmoved_at(self, earliest: Side) -> List<Int?> {
  var found: List<Int?> = @kept_at.map(_ => none)
  new_pairs = earliest.pairs()
  for at, pair in @pairs() {
    if pair == new_pairs[at] { found[pair.0] = pair.1 }
  }

  found
}

// A merge's regions, given what each side's script keeps.
pub fn plain_merge(
  base: [u8],
  ours: Side,
  theirs: Side,
  equal: fn(u8, u8) -> Bool,
) -> List<PlainRegion> {
  (our_earliest, their_earliest) = (ours.earliest(base, equal), theirs.earliest(base, equal))

  // Each part ends at a fixed item, apart from the last.
  var our_ends = ours.unmoved_at(our_earliest), their_ends = theirs.unmoved_at(their_earliest)
  our_ends.push(ours.items.size)
  their_ends.push(theirs.items.size)

  var our_side = copy ours, their_side = copy theirs, start = (0, 0, 0)
  for x in 0..=base.size {
    y = our_ends[x] else continue
    z = their_ends[x] else continue
    if ours.changes(start.0, x, start.1, y) and theirs.changes(start.0, x, start.2, z) {
      for at in start.0..x {
        our_side.kept_at[at] = our_earliest.kept_at[at]
        their_side.kept_at[at] = their_earliest.kept_at[at]
      }
    }

    start = (x + 1, y + 1, z + 1)
  }

  plain_regions(our_side, their_side, equal)
}

// Finds the regions one base item at a time.
fn plain_regions(ours: Side, theirs: Side, equal: fn(u8, u8) -> Bool) -> List<PlainRegion> {
  var regions = List<PlainRegion>(), done = (0, 0, 0)
  for x in 0..ours.kept_at.size {
    y = ours.kept_at[x] else continue
    z = theirs.kept_at[x] else continue
    regions.append(plain_stretch(ours, theirs, equal, done, (x, y, z)))
    done = (x + 1, y + 1, z + 1)
    if edit regions.last() is some(last) and last.kind == "unchanged" {
      last.end = done
    } else {
      regions.push(PlainRegion { kind: "unchanged", start: (x, y, z), end: done })
    }
  }

  end = (ours.kept_at.size, ours.items.size, theirs.items.size)
  regions + plain_stretch(ours, theirs, equal, done, end)
}

fn plain_stretch(
  ours: Side,
  theirs: Side,
  equal: fn(u8, u8) -> Bool,
  start: (Int, Int, Int),
  end: (Int, Int, Int),
) -> List<PlainRegion> {
  if start == end { return [] }
  if not theirs.changes(start.0, end.0, start.2, end.2) {
    return [PlainRegion { kind: "ours", start, end }]
  }

  if not ours.changes(start.0, end.0, start.1, end.1) {
    return [PlainRegion { kind: "theirs", start, end }]
  }

  (a, b) = (ours.items[start.1..end.1], theirs.items[start.2..end.2])
  if a.size == b.size and every i in 0..a.size { equal(a[i], b[i]) } {
    return [PlainRegion { kind: "shared", start, end }]
  }

  var first = start, last = end
  while first.1 < last.1
      and first.2 < last.2
      and equal(ours.items[first.1], theirs.items[first.2]) {
    first = (first.0, first.1 + 1, first.2 + 1)
  }

  while first.1 < last.1
      and first.2 < last.2
      and equal(ours.items[last.1 - 1], theirs.items[last.2 - 1]) {
    last = (last.0, last.1 - 1, last.2 - 1)
  }

  [
    PlainRegion { kind: "shared", start, end: first },
    PlainRegion { kind: "conflict", start: first, end: last },
    PlainRegion { kind: "shared", start: last, end },
  ].filter(region => region.start != region.end)
}

// The slow, plain versions and the inputs that the other tests share. Nothing here calls the
// package.

import random

// With so few values, generated sequences have many ways to line up.
pub type Digit = u8 where it <= 3

// The length of a longest common subsequence, by the textbook's table.
pub fn table_lcs<T>(before: [T], after: [T], equal: fn(T, T) -> Bool) -> Int {
  var lengths = List.filled(before.size + 1, List.filled(after.size + 1, 0))
  for x in 0..before.size {
    for y in 0..after.size {
      lengths[x + 1][y + 1] = if equal(before[x], after[y]) {
        lengths[x][y] + 1
      } else {
        max(lengths[x][y + 1], lengths[x + 1][y])
      }
    }
  }

  lengths[before.size][after.size]
}

// Any relation between digits, with a bit for each pair. Most aren't symmetric, transitive or
// reflexive.
pub fn related(relation: u16, a: Digit, b: Digit) -> Bool { (relation >> (a * 4 + b)) & 1 == 1 }

// Every word of up to `longest` letters.
pub fn all_words(letters: [u8], longest: Size) -> List<List<u8>> {
  var words: List<List<u8>> = [[]], at = 0
  while words[at].size < longest {
    for letter in letters { words.push(words[at] + [letter]) }
    at += 1
  }

  words
}

// A sequence of up to `longest` items, and what it becomes when blocks are inserted, deleted,
// replaced, moved and repeated. The seed also decides how often items recur, from always to never.
pub fn edited_pair(seed: u32, longest: Size) -> (List<Int>, List<Int>) {
  var rng = random.new(seed)
  recurring = rng.below(6)
  before = any_items(edit rng, rng.below(longest + 1), recurring)
  largest = 1 + rng.below(20)

  var after = copy before
  for _ in 0..rng.below(2 + longest / 16) {
    start = rng.below(after.size + 1)
    end = min(after.size, start + 1 + rng.below(largest))
    block = copy after[start..end]
    kind = rng.below(6)
    if kind < 3 { after.remove_range(start, end) }
    at = if kind is 2 | 3 { rng.below(after.size + 1) } else { start }
    match kind {
      0 => {}
      1 | 5 => after.replace_range(at, at, any_items(edit rng, 1 + rng.below(largest), recurring))
      else => after.replace_range(at, at, block)
    }
  }

  (before, after)
}

// Of every five items, about `recurring` are from a set of three.
fn any_items(edit rng: random.Rng, size: Size, recurring: Int) -> List<Int> {
  List.filled_by(size, _ => rng.below(if rng.below(5) < recurring { 3 } else { 1 << 30 }))
}

// The equality has to be pure, so it can't count its own calls, but a test records a port's.
pub port Judge {
  same(a: Int, b: Int) pure -> Bool
}

pub data PlainJudge {}

pub PlainJudge is Judge {
  fn same(self, a: Int, b: Int) -> Bool { a == b }
}

// A sequence whose items repeat with some period, and what it becomes with `changes` insertions and
// as many deletions. Many diagonals then have long stretches that match, which is the hard case.
pub fn repeating_pair(
  seed: u32,
  size: Size,
  period: Size,
  changes: Size,
) -> (List<Int>, List<Int>) {
  var rng = random.new(seed)
  before = List.filled_by(size, i => i % period)
  var after = copy before
  for _ in 0..changes { after.insert(rng.below(after.size), rng.below(period + 1)) }
  for _ in 0..changes { _ = after.remove(rng.below(after.size)) }
  (before, after)
}

// One side of a merge, and where it has each item of the base that its script keeps.
pub data Side { items: [u8], kept_at: List<Int?> }

// A region, by where it starts and ends in the base, in ours and in theirs.
pub data PlainRegion { kind: Text, start: (Int, Int, Int), end: (Int, Int, Int) }

// Whether a side deletes any of the base's items in x..x_end, or inserted any of its own in
// y..y_end.
fn Side.changes(self, x: Int, x_end: Int, y: Int, y_end: Int) -> Bool {
  @kept_at[x..x_end].has(none) or any at in y..y_end { not @kept_at.has(at) }
}

// The kept pairs in order, each by its place in the base and in the side.
fn Side.pairs(self) -> List<(Int, Int)> {
  var pairs = List<(Int, Int)>()
  for x, kept in @kept_at {
    if kept is some(y) { pairs.push((x, y)) }
  }

  pairs
}

// The side once each of its kept pairs, in order, has become the earliest that it can.
fn Side.earliest(self, base: [u8], equal: fn(u8, u8) -> Bool) -> Side {
  var kept_at: List<Int?> = base.map(_ => none), x = 0, y = 0
  for kept in @kept_at {
    was_at = kept else continue
    while not equal(base[x], @items[was_at]) { x += 1 }
    while not equal(base[x], @items[y]) { y += 1 }
    kept_at[x] = y
    x += 1
    y += 1
  }

  Side { items: @items, kept_at }
}

// Where the side has each item of the base whose pair isn't moved by keeping the earliest.
fn Side.unmoved_at(self, earliest: Side) -> List<Int?> {
  var found: List<Int?> = @kept_at.map(_ => none)
  new_pairs = earliest.pairs()
  for at, pair in @pairs() {
    if pair == new_pairs[at] { found[pair.0] = pair.1 }
  }

  found
}

// A merge's regions, given what each side's script keeps.
pub fn plain_merge(
  base: [u8],
  ours: Side,
  theirs: Side,
  equal: fn(u8, u8) -> Bool,
) -> List<PlainRegion> {
  (our_earliest, their_earliest) = (ours.earliest(base, equal), theirs.earliest(base, equal))

  // Each part ends at a fixed item, apart from the last.
  var our_ends = ours.unmoved_at(our_earliest), their_ends = theirs.unmoved_at(their_earliest)
  our_ends.push(ours.items.size)
  their_ends.push(theirs.items.size)

  var our_side = copy ours, their_side = copy theirs, start = (0, 0, 0)
  for x in 0..=base.size {
    y = our_ends[x] else continue
    z = their_ends[x] else continue
    if ours.changes(start.0, x, start.1, y) and theirs.changes(start.0, x, start.2, z) {
      for at in start.0..x {
        our_side.kept_at[at] = our_earliest.kept_at[at]
        their_side.kept_at[at] = their_earliest.kept_at[at]
      }
    }

    start = (x + 1, y + 1, z + 1)
  }

  plain_regions(our_side, their_side, equal)
}

// Finds the regions one base item at a time.
fn plain_regions(ours: Side, theirs: Side, equal: fn(u8, u8) -> Bool) -> List<PlainRegion> {
  var regions = List<PlainRegion>(), done = (0, 0, 0)
  for x in 0..ours.kept_at.size {
    y = ours.kept_at[x] else continue
    z = theirs.kept_at[x] else continue
    regions.append(plain_stretch(ours, theirs, equal, done, (x, y, z)))
    done = (x + 1, y + 1, z + 1)
    if edit regions.last() is some(last) and last.kind == "unchanged" {
      last.end = done
    } else {
      regions.push(PlainRegion { kind: "unchanged", start: (x, y, z), end: done })
    }
  }

  end = (ours.kept_at.size, ours.items.size, theirs.items.size)
  regions + plain_stretch(ours, theirs, equal, done, end)
}

fn plain_stretch(
  ours: Side,
  theirs: Side,
  equal: fn(u8, u8) -> Bool,
  start: (Int, Int, Int),
  end: (Int, Int, Int),
) -> List<PlainRegion> {
  if start == end { return [] }
  if not theirs.changes(start.0, end.0, start.2, end.2) {
    return [PlainRegion { kind: "ours", start, end }]
  }

  if not ours.changes(start.0, end.0, start.1, end.1) {
    return [PlainRegion { kind: "theirs", start, end }]
  }

  (a, b) = (ours.items[start.1..end.1], theirs.items[start.2..end.2])
  if a.size == b.size and every i in 0..a.size { equal(a[i], b[i]) } {
    return [PlainRegion { kind: "shared", start, end }]
  }

  var first = start, last = end
  while first.1 < last.1
      and first.2 < last.2
      and equal(ours.items[first.1], theirs.items[first.2]) {
    first = (first.0, first.1 + 1, first.2 + 1)
  }

  while first.1 < last.1
      and first.2 < last.2
      and equal(ours.items[last.1 - 1], theirs.items[last.2 - 1]) {
    last = (last.0, last.1 - 1, last.2 - 1)
  }

  [
    PlainRegion { kind: "shared", start, end: first },
    PlainRegion { kind: "conflict", start: first, end: last },
    PlainRegion { kind: "shared", start: last, end },
  ].filter(region => region.start != region.end)
}

expect table_lcs("abcabba".bytes, "cbabac".bytes, (a, b) => a == b) == 4
expect all_words("ab", 3).size == 15

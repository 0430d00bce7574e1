// The sequences, items and equalities that the tests share. Nothing here calls the package.

import random

// With so few values, generated sequences have many ways to line up.
pub type Digit = u8 where it <= 3

// Any relation between digits, with a bit for each pair. Most aren't symmetric, transitive or
// reflexive.
pub fn related(relation: u16, a: Digit, b: Digit) -> Bool { (relation >> (a * 4 + b)) & 1 == 1 }

// Every word of up to `longest` letters.
pub fn all_words(letters: [u8], longest: Size) -> List<List<u8>> {
  var words: List<List<u8>> = [[]], at = 0
  while words[at].size < longest {
    for letter in letters { words.push(words[at] + [letter]) }
    at += 1
  }

  words
}

pub fn count_from(first: Int, size: Size) -> List<Int> { List.filled_by(size, i => first + i) }

// Two sequences that follow a pattern of kept, deleted and inserted items, all of them different.
pub fn pair_from(pattern: [u8]) -> (List<u8>, List<u8>) {
  var before = List<u8>(), after = List<u8>()
  for at, mark in pattern {
    if mark != '+' { before.push(u8(at)) }
    if mark != '-' { after.push(u8(at)) }
  }

  (before, after)
}

// A sequence of up to `longest` items, and what it becomes when blocks are inserted, deleted,
// replaced, moved and repeated. The seed also decides how often items recur, from always to never.
pub fn edited_pair(seed: u32, longest: Size) -> (List<Int>, List<Int>) {
  var rng = random.new(seed)
  recurring = rng.below(6)
  before = any_items(edit rng, rng.below(longest + 1), recurring)
  largest = 1 + rng.below(20)

  var after = copy before
  for _ in 0..rng.below(2 + longest / 16) {
    start = rng.below(after.size + 1)
    end = min(after.size, start + 1 + rng.below(largest))
    block = copy after[start..end]
    kind = rng.below(6)
    if kind < 3 { after.remove_range(start, end) }
    at = if kind is 2 | 3 { rng.below(after.size + 1) } else { start }
    match kind {
      0 => {}
      1 | 5 => after.replace_range(at, at, any_items(edit rng, 1 + rng.below(largest), recurring))
      else => after.replace_range(at, at, block)
    }
  }

  (before, after)
}

// Of every five items, about `recurring` are from a set of three.
fn any_items(edit rng: random.Rng, size: Size, recurring: Int) -> List<Int> {
  List.filled_by(size, _ => rng.below(if rng.below(5) < recurring { 3 } else { 1 << 30 }))
}

// A sequence whose items repeat with some period, and what it becomes with `changes` insertions and
// as many deletions. Many diagonals then have long stretches that match, which is the hard case.
pub fn repeating_pair(
  seed: u32,
  size: Size,
  period: Size,
  changes: Size,
) -> (List<Int>, List<Int>) {
  var rng = random.new(seed)
  before = List.filled_by(size, i => i % period)
  var after = copy before
  for _ in 0..changes { after.insert(rng.below(after.size), rng.below(period + 1)) }
  for _ in 0..changes { _ = after.remove(rng.below(after.size)) }
  (before, after)
}

// Deletes, replaces or inserts before about one item in `one_in`. There are `kinds` of new item,
// which start at `first_new`.
pub fn edited(
  edit rng: random.Rng,
  items: [u8],
  one_in: Int,
  first_new: u8,
  kinds: Int,
) -> List<u8> {
  items.flat_map(item => match rng.below(3 * one_in) {
    0 => []
    1 => [first_new + u8(rng.below(kinds))]
    2 => [first_new + u8(rng.below(kinds)), item]
    else => [item]
  })
}

// An item that can't be copied.
pub unique type Ticket { pub id: Int }

// An item that has to stay on one thread.
pub type Gauge { pub id: Int, counter: Counter }
shared type Counter { count: Int }

pub fn Gauge.new(id: Int) -> Gauge { Gauge { id, counter: Counter { count: 0 } } }

pub fn is_same_letter(a: u8, b: u8) -> Bool { a.lower_ascii() == b.lower_ascii() }

pub fn have_same_ten(a: u8, b: u8) -> Bool { a / 10 == b / 10 }

// The equality has to be pure, so it can't count its own calls, but a test records a port's.
pub port Judge {
  same(a: Int, b: Int) pure -> Bool
}

pub data PlainJudge {}

pub PlainJudge is Judge {
  fn same(self, a: Int, b: Int) -> Bool { a == b }
}

expect all_words("ab", 3).size == 15

import random
import ./model { Digit, all_words, edited_pair, related }

fn expect_plain<T>(before: [T], after: [T], equal: fn(T, T) -> Bool) {
  expected = plain.matches(before, after, equal)
  expect matches(before, after, equal) == expected
  expect matches(before, after, equal, Tuning { short: 0 }) == expected
  expect matches(before, after, equal, Tuning { short: 0, budget: 0 }) == expected
  expect matches(before, after, equal, Tuning { short: 0, budget: 0, wide: 2, flat: 0 }) == expected
}

test "every pair of short words gets the plain version's matches" {
  for words in [all_words("ab", 6), all_words("abc", 4)] {
    for before in words {
      for after in words { expect_plain(before, after, (a, b) => a == b) }
    }
  }
}

test "any relation gets the plain version's matches" (
  before: List<Digit>,
  after: List<Digit>,
  relation: u16,
) {
  expect_plain(before, after, (a, b) => related(relation, a, b))
}

test "unrelated and lopsided sequences get the plain version's matches" (seed: u32) {
  var rng = random.new(seed)
  values = 2 + rng.below(60)
  before = List.filled_by(rng.below(200), _ => rng.below(values))
  after = List.filled_by(rng.below(200), _ => rng.below(values))
  expect_plain(before, after, (a, b) => a == b)
}

test "edited sequences get the plain version's matches" (seed: u32) {
  (before, after) = edited_pair(seed, 400)
  expect_plain(before, after, (a, b) => a == b)
  expect_plain(before, after, (a, b) => a - b is 0..=1)  // This isn't symmetric or transitive.
}

// There are then too many shortest paths to trace, so the block and what's beyond have no anchors.
test "a large block with nothing in common gets the plain version's matches" (seed: u32) {
  (start, new_start) = edited_pair(seed, 100)
  (end, new_end) = edited_pair(~seed, 400)
  before = start + List.filled(200, -1) + end
  after = new_start + List.filled(200, -2) + new_end
  expect_plain(before, after, (a, b) => a == b)
}

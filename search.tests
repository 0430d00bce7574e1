import random
import ./inputs { Digit, Judge, PlainJudge, all_words, edited_pair, related, repeating_pair }

// Each of these takes a short sequence down paths that usually only a long one goes.
const tunings: List<Tuning> = [
  Tuning {},
  Tuning { short: 0 },
  Tuning { short: 0, budget: 0 },  // It forgets frontiers, and has to replay them.
  Tuning { short: 0, budget: 0, wide: 2, flat: 0 },  // It leaps all the way.
  Tuning { short: 0, budget: 0, wide: 2, flat: 255 },  // It goes back to steps after each leap.
  Tuning { short: 0, budget: 200, wide: 8, flat: 3 },  // It does that wherever many items match.
]

fn expect_plain<T>(before: [T], after: [T], equal: fn(T, T) -> Bool) {
  expected = plain.matches(before, after, equal)
  for tuning in tunings { expect matches(before, after, equal, tuning) == expected }
}

test "every pair of short words gets the plain version's matches" {
  set_time_limit(120s)
  for words in [all_words("ab", 6), all_words("abc", 4)] {
    for before in words {
      for after in words { expect_plain(before, after, (a, b) => a == b) }
    }
  }
}

test "any relation gets the plain version's matches" (
  before: List<Digit>,
  after: List<Digit>,
  relation: u16,
) {
  expect_plain(before, after, (a, b) => related(relation, a, b))
}

test "unrelated and lopsided sequences get the plain version's matches" (seed: u32) {
  var rng = random.new(seed)
  values = 2 + rng.below(60)
  before = List.filled_by(rng.below(200), _ => rng.below(values))
  after = List.filled_by(rng.below(200), _ => rng.below(values))
  expect_plain(before, after, (a, b) => a == b)
}

test "edited sequences get the plain version's matches" (seed: u32) {
  (before, after) = edited_pair(seed, 400)
  expect_plain(before, after, (a, b) => a == b)
  expect_plain(before, after, (a, b) => a - b is 0..=1)  // This isn't symmetric or transitive.
}

// There are then too many shortest paths to trace, so the block and what's beyond have no anchors.
test "a large block with nothing in common gets the plain version's matches" (seed: u32) {
  (start, new_start) = edited_pair(seed, 100)
  (end, new_end) = edited_pair(~seed, 400)
  before = start + List.filled(200, -1) + end
  after = new_start + List.filled(200, -2) + new_end
  expect_plain(before, after, (a, b) => a == b)
}

// A leap makes more than two edits once a frontier has 48 paths.
test "any tuning gets the plain version's matches" (seed: u32, budget: u16, wide: u8, flat: u8) {
  (before, after) = edited_pair(seed, 600)
  tuning = Tuning { short: 0, budget: budget % 4096, wide: wide % 64, flat: flat % 16 }
  expect matches(before, after, (a, b) => a == b, tuning)
    == plain.matches(before, after, (a, b) => a == b)
}

with Judge = PlainJudge {}

// A replay works out part of a search again, and so does a leap that goes too far.
test "leaps and replays keep to the combined length times the edits, and near the plain cost" (
  seed: u32,
) {
  period = [1, 2, 3, 5, 40][seed % 5]
  (before, after) = repeating_pair(seed, 400, period, 60)
  kept = plain.matches(before, after, (a, b) => Judge.same(a, b)).sum(each => each.size)
  plain_cost = Judge.same.calls.size
  length = before.size + after.size
  for tuning in tunings {
    earlier = Judge.same.calls.size
    _ = matches(before, after, (a, b) => Judge.same(a, b), tuning)
    cost = Judge.same.calls.size - earlier
    expect cost <= length * (length - 2 * kept + 1) and cost <= 2 * plain_cost
  }
}

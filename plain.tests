import random
import ./inputs { Digit, all_words, related }
import ./model { table_lcs }

fn expect_longest<T>(before: [T], after: [T], equal: fn(T, T) -> Bool) {
  found = matches(before, after, equal)
  expect found.sum(each => each.size) == table_lcs(before, after, equal)

  var x = 0, y = 0
  for at, each in found {
    expect each.size > 0 and each.before_at >= x and each.after_at >= y
    expect at == 0 or each.before_at > x or each.after_at > y
    x = each.before_at + each.size
    y = each.after_at + each.size
    expect every back in 1..=each.size { equal(before[x - back], after[y - back]) }
  }
}

test "every pair of short words agrees with the table" {
  for words in [all_words("ab", 6), all_words("abc", 4)] {
    for before in words {
      for after in words { expect_longest(before, after, (a, b) => a == b) }
    }
  }
}

test "any relation agrees with the table" (before: List<Digit>, after: List<Digit>, relation: u16) {
  expect_longest(before, after, (a, b) => related(relation, a, b))
}

test "longer and lopsided sequences agree with the table" (seed: u32) {
  var rng = random.new(seed)
  values = 2 + rng.below(30)
  before = List.filled_by(rng.below(120), _ => rng.below(values))
  after = List.filled_by(rng.below(120), _ => rng.below(values))
  expect_longest(before, after, (a, b) => a == b)
}

test "the frontiers hold one number for each edit, and one to start from" {
  before = List.filled(200, 0)
  after = List.filled(300, 1)
  var frontiers = Frontiers {}
  _ = midpoint(before, after, (a, b) => a == b, edit frontiers)
  expect frontiers.forward.size == 251 and frontiers.backward.size == 251
}

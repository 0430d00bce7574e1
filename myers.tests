import random
import ./helpers { comparisons, diff_bytes, shown }
import ./inputs {
  Digit, Gauge, Judge, PlainJudge, Ticket, all_words, count_from, edited_pair, related,
  repeating_pair,
}
import ./model { table_lcs }

fn script_of(before: Str, after: Str) -> Text { shown(diff_bytes(before, after).runs) }

test script_of {
  "", ""              => ""
  "abc", "abc"        => "=abc"
  "", "abc"           => "+abc"
  "abc", ""           => "-abc"
  "abc", "xy"         => "-abc +xy"
  "kitten", "sitting" => "-k +s =itt -e +i =n +g"
}

// Users would see their diffs move if the choice among equally short scripts changed.
test "ties are always broken the same way" {
  expect script_of("aa", "aaa") == "=aa +a"
  expect script_of("xaa", "ya") == "-xa +y =a"
  expect script_of("ab", "ba") == "-a =b +a"
  expect script_of("abcabba", "cbabac") == "-ab =c -a =b +a =ba +c"
}

// The two searches are only compared with each other, so this holds them both to README.md's words.
test "a common start is kept first, and then a common end" (seed: u32) {
  (before, after) = edited_pair(seed, each(20, 400))
  room = min(before.size, after.size)
  var start = 0, end = 0
  while start < room and before[start] == after[start] { start += 1 }
  while start + end < room and before[before.size - 1 - end] == after[after.size - 1 - end] {
    end += 1
  }

  rows = diff(before, after, (a, b) => a == b).runs.flat_map(run => run.items.map(_ => run.action))
  expect rows.first_items(start) == List.filled(start, Action.keep)
  expect rows.last_items(end) == List.filled(end, Action.keep)
}

// The tested claim on diff says this too, but a test gives up on diff's claims for a long input.
test "long sequences get the plain version's script" (seed: u32) {
  (before, after) = edited_pair(seed, 400)
  expect diff(before, after, (a, b) => a == b).runs
    == plain_diff(before, after, (a, b) => a == b).runs
}

fn expect_shortest_script(before: [u8], after: [u8], equal: fn(u8, u8) -> Bool) {
  script = diff(before, after, equal)
  expect script.edit_count() == before.size + after.size - 2 * table_lcs(before, after, equal)
  expect script.runs == diff(before, after, equal).runs

  applied = script.apply(before)
  expect applied.size == after.size

  var x = 0, y = 0
  for at, run in script.runs {
    size = run.items.size
    expect size > 0 and run.before_at == x and run.after_at == y
    if script.runs.get(at - 1) is some(previous) {
      expect previous.action != run.action
      expect not (previous.action is :insert and run.action is :delete)
    }

    expect run.items == if run.action is :insert { after[y..y + size] } else { before[x..x + size] }
    if run.action is :keep {
      expect every i in 0..size { equal(before[x + i], after[y + i]) }
    }

    if run.action is not :insert { x += size }
    if run.action is not :delete {
      expect applied[y..y + size] == run.items
      y += size
    }

    expect run.before_end() == x and run.after_end() == y
  }

  expect x == before.size and y == after.size
}

test "every pair of short words gets a shortest script" {
  words = all_words("abc", 4)
  for before in words {
    for after in words { expect_shortest_script(before, after, (a, b) => a == b) }
  }
}

test "any relation gets a shortest script" (
  before: List<Digit>,
  after: List<Digit>,
  relation: u16,
) {
  expect_shortest_script(before, after, (a, b) => related(relation, a, b))
}

test "kept items come from the first sequence" {
  before = ["Red", "Green", "Blue"]
  after = ["RED", "pink", "BLUE"]
  script = diff(before, after, (a, b) => a.equals_no_case_ascii(b))
  expect script.edit_count() == 2
  expect script.apply(before) == ["Red", "pink", "Blue"]
}

test "an item that isn't equal to itself is replaced" {
  numbers = [1.0, 0.0 / 0.0]
  script = diff(numbers, numbers, (a, b) => a == b)
  expect script.runs.map(run => run.action) == [:keep, :delete, :insert]
  expect script.apply(numbers)[1].is_nan()
}

test "an equality can accept everything, or nothing" {
  expect shown(diff("abc".bytes, "xy".bytes, (_, _) => true).runs) == "=ab -c"
  expect shown(diff("ab".bytes, "ab".bytes, (_, _) => false).runs) == "-ab +ab"
}

test "items that can't be copied can be compared" {
  before = [Ticket { id: 1 }, Ticket { id: 2 }]
  after = [Ticket { id: 2 }]
  expect diff(before, after, (a, b) => a.id == b.id).runs[0].items[0].id == 1
}

// This wouldn't compile if the search used several cores.
test "items that have to stay on one thread can be compared" {
  gauges = [Gauge(1)]
  expect diff(gauges, gauges, (a, b) => a.id == b.id).edit_count() == 0
}

test "a script is applied by position, whatever the items are" {
  expect diff_bytes("abc", "abd").apply("xyz") == "xyd".bytes
}

test "a script refuses a sequence of another size" {
  script = diff_bytes("abc", "abd")
  expect script.apply("ab") fails WrongSize { expected: 3, actual: 2 }
  expect script.apply("abcd") fails WrongSize { expected: 3, actual: 4 }
  expect "{WrongSize { expected: 3, actual: 2 }}"
    == "the diff is for a sequence of size 3, and not 2"
}

with Judge = PlainJudge {}

// Items that repeat are the hard case, since many diagonals then have long stretches that match.
test "comparisons grow with the combined length times the edits" (seed: u32) {
  var rng = random.new(seed)
  period = 1 + rng.below(5)
  before = List.filled_by(2000, i => i % period)
  var after = copy before
  for _ in 0..rng.below(12) { after.insert(rng.below(after.size), rng.below(period + 1)) }
  for _ in 0..rng.below(12) { _ = after.remove(rng.below(after.size)) }

  edits = diff(before, after, (a, b) => a == b).edit_count()
  expect comparisons(before, after) <= (before.size + after.size) * (edits + 1)
}

// A test can't record much over a million calls, so these are only just large enough.
test "so do those of a diff that has enough edits to leap and replay" {
  set_time_limit(120s)
  (period, size, changes) = each((40, 3000, 700), (7, 2200, 850))
  (before, after) = repeating_pair(1, size, period, changes)
  edits = diff(before, after, (a, b) => a == b).edit_count()
  expect edits > 1100  // Each search leaps once it has made 512.
  expect comparisons(before, after) <= (before.size + after.size) * edits / 4
}

test "equal sequences take one comparison for each item" {
  expect comparisons(count_from(0, 1000), count_from(0, 1000)) == 1000
}

test "unrelated sequences take about as many comparisons as the table, even if one is short" {
  (width, height) = each((300, 300), (20_000, 5), (5, 20_000), (1000, 70), (70, 1000))
  expect comparisons(count_from(0, width), count_from(width, height)) <= 3 * width * height
}

// A table for these would have a trillion cells.
test "a million items with a few changes" {
  before = count_from(0, 1_000_000)
  var after = copy before
  for at in 0..after.size by 100_000 { after[at] = -1 }

  script = diff(before, after, (a, b) => a == b)
  expect script.edit_count() == 20
  expect script.apply(before) == after and apply_hunks(before, script.hunks(3)) == after
}

test "a long sequence with a few changes takes a few comparisons for each item" {
  before = count_from(0, 50_000)
  var after = copy before
  for at in 0..after.size by 5000 { after[at] = -1 }
  expect comparisons(before, after) <= 10 * before.size
}

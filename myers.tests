import random
import sim
import tasks
import ./model {
  Digit, Judge, PlainJudge, all_words, edited_pair, related, repeating_pair, table_lcs,
}

fn diff_bytes(before: Str, after: Str) -> Script<u8> {
  diff(before.bytes, after.bytes, (a, b) => a == b)
}

fn shown(runs: [Run<u8>]) -> Text {
  runs.map(run => "{["=", "-", "+"][Int(run.action)]}{run.items.utf8_lossy()}").join(" ")
}

fn script_of(before: Str, after: Str) -> Text { shown(diff_bytes(before, after).runs) }

test script_of {
  "", ""              => ""
  "abc", "abc"        => "=abc"
  "", "abc"           => "+abc"
  "abc", ""           => "-abc"
  "abc", "xy"         => "-abc +xy"
  "kitten", "sitting" => "-k +s =itt -e +i =n +g"
}

// Users would see their diffs move if the choice among equally short scripts changed.
test "ties are always broken the same way" {
  expect script_of("aa", "aaa") == "=aa +a"
  expect script_of("xaa", "ya") == "-xa +y =a"
  expect script_of("ab", "ba") == "-a =b +a"
  expect script_of("abcabba", "cbabac") == "-ab =c -a =b +a =ba +c"
}

// The two searches are only compared with each other, so this holds them both to README.md's words.
test "a common start is kept first, and then a common end" (seed: u32) {
  (before, after) = edited_pair(seed, each(20, 400))
  room = min(before.size, after.size)
  var start = 0, end = 0
  while start < room and before[start] == after[start] { start += 1 }
  while start + end < room and before[before.size - 1 - end] == after[after.size - 1 - end] {
    end += 1
  }

  rows = diff(before, after, (a, b) => a == b).runs.flat_map(run => run.items.map(_ => run.action))
  expect rows.first_items(start) == List.filled(start, Action.keep)
  expect rows.last_items(end) == List.filled(end, Action.keep)
}

// The tested claim on diff says this too, but a test gives up on diff's claims for a long input.
test "long sequences get the plain version's script" (seed: u32) {
  (before, after) = edited_pair(seed, 400)
  expect diff(before, after, (a, b) => a == b).runs
    == plain_diff(before, after, (a, b) => a == b).runs
}

fn expect_shortest_script(before: [u8], after: [u8], equal: fn(u8, u8) -> Bool) {
  script = diff(before, after, equal)
  expect script.edit_count() == before.size + after.size - 2 * table_lcs(before, after, equal)
  expect script.runs == diff(before, after, equal).runs

  applied = script.apply(before)
  expect applied.size == after.size

  var x = 0, y = 0
  for at, run in script.runs {
    size = run.items.size
    expect size > 0 and run.before_at == x and run.after_at == y
    if script.runs.get(at - 1) is some(previous) {
      expect previous.action != run.action
      expect not (previous.action is :insert and run.action is :delete)
    }

    expect run.items == if run.action is :insert { after[y..y + size] } else { before[x..x + size] }
    if run.action is :keep {
      expect every i in 0..size { equal(before[x + i], after[y + i]) }
    }

    if run.action is not :insert { x += size }
    if run.action is not :delete {
      expect applied[y..y + size] == run.items
      y += size
    }

    expect run.before_end() == x and run.after_end() == y
  }

  expect x == before.size and y == after.size
}

test "every pair of short words gets a shortest script" {
  words = all_words("abc", 4)
  for before in words {
    for after in words { expect_shortest_script(before, after, (a, b) => a == b) }
  }
}

test "any relation gets a shortest script" (
  before: List<Digit>,
  after: List<Digit>,
  relation: u16,
) {
  expect_shortest_script(before, after, (a, b) => related(relation, a, b))
}

test "kept items come from the first sequence" {
  before = ["Red", "Green", "Blue"]
  after = ["RED", "pink", "BLUE"]
  script = diff(before, after, (a, b) => a.equals_no_case_ascii(b))
  expect script.edit_count() == 2
  expect script.apply(before) == ["Red", "pink", "Blue"]
}

test "an item that isn't equal to itself is replaced" {
  numbers = [1.0, 0.0 / 0.0]
  script = diff(numbers, numbers, (a, b) => a == b)
  expect script.runs.map(run => run.action) == [:keep, :delete, :insert]
  expect script.apply(numbers)[1].is_nan()
}

test "an equality can accept everything, or nothing" {
  expect shown(diff("abc".bytes, "xy".bytes, (_, _) => true).runs) == "=ab -c"
  expect shown(diff("ab".bytes, "ab".bytes, (_, _) => false).runs) == "-ab +ab"
}

unique type Ticket { id: Int }

test "items that can't be copied can be compared" {
  before = [Ticket { id: 1 }, Ticket { id: 2 }]
  after = [Ticket { id: 2 }]
  expect diff(before, after, (a, b) => a.id == b.id).runs[0].items[0].id == 1
}

shared type Counter { count: Int }
type Gauge { id: Int, counter: Counter }

// This wouldn't compile if the search used several cores.
test "items that have to stay on one thread can be compared" {
  gauges = [Gauge { id: 1, counter: Counter { count: 0 } }]
  expect diff(gauges, gauges, (a, b) => a.id == b.id).edit_count() == 0
}

test "a script is applied by position, whatever the items are" {
  expect diff_bytes("abc", "abd").apply("xyz") == "xyd".bytes
}

test "a script refuses a sequence of another size" {
  script = diff_bytes("abc", "abd")
  expect script.apply("ab") fails WrongSize { expected: 3, actual: 2 }
  expect script.apply("abcd") fails WrongSize { expected: 3, actual: 4 }
  expect "{WrongSize { expected: 3, actual: 2 }}"
    == "the diff is for a sequence of size 3, and not 2"
}

fn hunks_of(before: Str, after: Str, context: Context) -> Text {
  diff_bytes(before, after).hunks(context).map(hunk => shown(hunk.runs)).join(" | ")
}

test hunks_of {
  "", "", 3                       => ""
  "abc", "abc", 3                 => ""
  "", "abc", 3                    => "+abc"
  "abcdefg", "abcXefg", 0         => "-d +X"
  "abcdefg", "abcXefg", 2         => "=bc -d +X =ef"
  "abcdefg", "abcXefg", 9         => "=abc -d +X =efg"
  "XabcY", "abc", 2               => "-X =abc -Y"   // The contexts overlap.
  "XabcdY", "abcd", 2             => "-X =abcd -Y"  // They touch.
  "XabcdeY", "abcde", 2           => "-X =ab | =de -Y"
  "aXbYc", "abc", Int.max_value() => "=a -X =b -Y =c"
}

test "a negative context panics" {
  sim.allow_panics(1)
  context = each(-1, Int.min_value())
  expect tasks.isolated(() => diff_bytes("ab", "b").hunks(context).size) fails tasks.StopReport {
    reason: :panic,
    ..,
  }
}

// One item of a script.
data Row { action: Action, x: Int, y: Int, item: u8 }

fn rows_of(runs: [Run<u8>]) -> List<Row> {
  runs.flat_map(run => List.filled_by(run.items.size, i => Row {
    action: run.action,
    x: run.before_at + if run.action is :insert { 0 } else { i },
    y: run.after_at + if run.action is :delete { 0 } else { i },
    item: run.items[i],
  }))
}

// Whether each row is on the way from some change's heading to that change.
fn heading_rows(rows: [Row], is_heading: fn(u8) -> Bool) -> List<Bool> {
  var marks = List.filled(rows.size, false)
  for at, row in rows {
    starts_change = row.action is not :keep and (at == 0 or rows[at - 1].action is :keep)
    if not starts_change { continue }

    heading = rows[..at + 1].find_last_where(
      other => other.action is not :insert and is_heading(other.item)
    )
    for between in (heading else at)..at { marks[between] = true }
  }

  marks
}

// A row is shown if it's within `context` rows of a change or on the way from its heading, and
// neighboring rows are shown together.
fn plain_hunks(rows: [Row], context: Int, is_heading: fn(u8) -> Bool) -> List<List<Row>> {
  is_on_the_way = heading_rows(rows, is_heading)
  var hunks = List<List<Row>>(), was_shown = false
  for at, row in rows {
    nearby = rows[max(0, at - context)..min(rows.size, at + context + 1)]
    is_shown = is_on_the_way[at] or nearby.any(other => other.action is not :keep)
    if is_shown and not was_shown { hunks.push([]) }
    if is_shown { hunks[hunks.size - 1].push(row) }
    was_shown = is_shown
  }

  hunks
}

fn expect_plain_hunks(before: [u8], after: [u8], context: Context) {
  script = diff(before, after, (a, b) => a == b)
  hunks = script.hunks(context)
  expect_rows(hunks, plain_hunks(rows_of(script.runs), context, _ => false))
  expect apply_hunks(before, hunks) == after
}

fn expect_rows(hunks: [Hunk<u8>], expected: [List<Row>]) {
  expect hunks.map(hunk => rows_of(hunk.runs)) == expected
  for hunk in hunks {
    rows = rows_of(hunk.runs)
    expect hunk.runs.all(run => not run.items.is_empty())
    expect hunk.before_at == rows[0].x and hunk.after_at == rows[0].y
    expect hunk.before_size == rows.count(row => row.action is not :insert)
    expect hunk.after_size == rows.count(row => row.action is not :delete)
  }
}

// Two sequences that follow a pattern of kept, deleted and inserted items, all of them different.
fn pair_from(pattern: [u8]) -> (List<u8>, List<u8>) {
  var before = List<u8>(), after = List<u8>()
  for at, mark in pattern {
    if mark != '+' { before.push(u8(at)) }
    if mark != '-' { after.push(u8(at)) }
  }

  (before, after)
}

test "every short pattern of changes has the hunks of the plain version" {
  for pattern in all_words("=-+", 7) {
    (before, after) = pair_from(pattern)
    for context in 0..=3 { expect_plain_hunks(before, after, context) }
  }
}

test "any script has the hunks of the plain version" (
  before: List<Digit>,
  after: List<Digit>,
  context: Digit,
) {
  expect_plain_hunks(before, after, context)
}

test "all the hunks give what the script does, for any relation" (
  before: List<Digit>,
  after: List<Digit>,
  relation: u16,
  context: Context,
) {
  script = diff(before, after, (a, b) => related(relation, a, b))
  expect apply_hunks(before, script.hunks(context)) == script.apply(before)
}

test "hunks are applied by position, whatever the items are" {
  expect apply_hunks("xyz".bytes, diff_bytes("abc", "abd").hunks(1)) == "xyd".bytes
}

test "an empty list of hunks gives back a sequence of any size" {
  expect apply_hunks("wxyz".bytes, diff_bytes("abc", "abd").hunks(1)[..0]) == "wxyz".bytes
}

test "a hunk that's left out leaves its items as they were" {
  before = "a12345b12345c"
  hunks = diff_bytes(before, "12345BB12345CCC").hunks(each(0..=2))
  expect apply_hunks(before.bytes, hunks[..0]) == before.bytes
  expect apply_hunks(before.bytes, hunks[1..2]) == "a12345BB12345c".bytes
  expect apply_hunks(before.bytes, [hunks[0], hunks[2]]) == "12345b12345CCC".bytes
}

test "hunks from different scripts can be applied together, unless they touch" {
  before = "abcdefgh"
  (ours, theirs) = (diff_bytes(before, "XYabDefgh"), diff_bytes(before, "abcdeFghZ"))
  mixed = ours.hunks(0) + theirs.hunks(0)
  expect apply_hunks(before.bytes, mixed) == "XYabDeFghZ".bytes
  expect apply_hunks(before.bytes, theirs.hunks(0) + ours.hunks(0)) fails OutOfOrder { index: 2 }

  // Both contexts have the e.
  expect apply_hunks(before.bytes, ours.hunks(1) + theirs.hunks(1)) fails OutOfOrder { index: 1 }

  // One ends where the other starts.
  next = diff_bytes(before, "abcdEfgh")
  expect apply_hunks(before.bytes, ours.hunks(0) + next.hunks(0)) fails OutOfOrder { index: 2 }

  // It's for another sequence.
  longer = diff_bytes("abcdefghi", "abcdefgh")
  expect apply_hunks(before.bytes, ours.hunks(0) + longer.hunks(0)) fails WrongSize {
    expected: 9,
    actual: 8,
  }
}

test "hunks from different scripts can apply a shared change twice" {
  (ours, theirs) = (diff_bytes("ab-cd", "Xb-F-cd"), diff_bytes("ab-cd", "ab-F-cd"))
  expect apply_hunks("ab-cd".bytes, ours.hunks(0) + theirs.hunks(0)) == "Xb-F-F-cd".bytes
}

// A script's hunk, with the part of its second sequence that it stands for.
data Patch { hunk: Hunk<u8>, items: [u8] }

test "any choice of two scripts' hunks replaces just their items, or is refused" (seed: u32) {
  var rng = random.new(seed)
  before = List.filled_by(30, i => u8(i))
  ours = before.flat_map(item => with_any_edit(edit rng, item))
  theirs = before.flat_map(item => with_any_edit(edit rng, item))
  our_script = diff(before, ours, (a, b) => a == b)
  their_script = diff(before, theirs, (a, b) => a == b)
  patches = our_script.hunks(rng.below(2))
      .map(hunk => Patch { hunk, items: ours[hunk.after_at..][..hunk.after_size] })
    + their_script.hunks(rng.below(2))
      .map(hunk => Patch { hunk, items: theirs[hunk.after_at..][..hunk.after_size] })
  chosen = patches.filter(_ => rng.below(3) > 0).sorted_by(patch => patch.hunk.before_at)
  hunks = chosen.map(patch => patch.hunk)

  for index in 1..hunks.size {
    if hunks[index].before_at <= hunks[index - 1].before_at + hunks[index - 1].before_size {
      expect apply_hunks(before, hunks) fails refusal
        and refusal is OutOfOrder(found)
        and found.index == index
      return
    }
  }

  var expected = copy before
  for patch in reverse chosen {
    start = patch.hunk.before_at
    expected.replace_range(start, start + patch.hunk.before_size, patch.items)
  }

  expect apply_hunks(before, hunks) == expected
}

fn with_any_edit(edit rng: random.Rng, item: u8) -> List<u8> {
  match rng.below(30) {
    0 => []
    1 => [item + 100]
    2 => [item + 200, item]
    else => [item]
  }
}

test "hunks are refused if they're swapped, repeated or for another size" {
  hunks = diff_bytes("ab", "XabY").hunks(0)
  expect apply_hunks("ab".bytes, hunks.reversed()) fails OutOfOrder { index: 1 }
  expect apply_hunks("ab".bytes, [hunks[0], hunks[0]]) fails OutOfOrder { index: 1 }
  expect apply_hunks("a".bytes, hunks) fails WrongSize { expected: 2, actual: 1 }
  expect apply_hunks("abc".bytes, hunks) fails WrongSize { expected: 2, actual: 3 }
  expect "{OutOfOrder { index: 1 }}" == "hunk 1 doesn't come after the hunk before it"
}

with Judge = PlainJudge {}

fn comparisons(before: [Int], after: [Int]) -> Int {
  earlier = Judge.same.calls.size
  _ = diff(before, after, (a, b) => Judge.same(a, b))
  Judge.same.calls.size - earlier
}

fn count_from(first: Int, size: Size) -> List<Int> { List.filled_by(size, i => first + i) }

// Items that repeat are the hard case, since many diagonals then have long stretches that match.
test "comparisons grow with the combined length times the edits" (seed: u32) {
  var rng = random.new(seed)
  period = 1 + rng.below(5)
  before = List.filled_by(2000, i => i % period)
  var after = copy before
  for _ in 0..rng.below(12) { after.insert(rng.below(after.size), rng.below(period + 1)) }
  for _ in 0..rng.below(12) { _ = after.remove(rng.below(after.size)) }

  edits = diff(before, after, (a, b) => a == b).edit_count()
  expect comparisons(before, after) <= (before.size + after.size) * (edits + 1)
}

// A test can't record much over a million calls, so these are only just large enough.
test "so do those of a diff that has enough edits to leap and replay" {
  set_time_limit(120s)
  (period, size, changes) = each((40, 3000, 700), (7, 2200, 850))
  (before, after) = repeating_pair(1, size, period, changes)
  edits = diff(before, after, (a, b) => a == b).edit_count()
  expect edits > 1100  // Each search leaps once it has made 512.
  expect comparisons(before, after) <= (before.size + after.size) * edits / 4
}

test "equal sequences take one comparison for each item" {
  expect comparisons(count_from(0, 1000), count_from(0, 1000)) == 1000
}

test "unrelated sequences take about as many comparisons as the table, even if one is short" {
  (width, height) = each((300, 300), (20_000, 5), (5, 20_000), (1000, 70), (70, 1000))
  expect comparisons(count_from(0, width), count_from(width, height)) <= 3 * width * height
}

// A table for these would have a trillion cells.
test "a million items with a few changes" {
  before = count_from(0, 1_000_000)
  var after = copy before
  for at in 0..after.size by 100_000 { after[at] = -1 }

  script = diff(before, after, (a, b) => a == b)
  expect script.edit_count() == 20
  expect script.apply(before) == after and apply_hunks(before, script.hunks(3)) == after
}

test "a long sequence with a few changes takes a few comparisons for each item" {
  before = count_from(0, 50_000)
  var after = copy before
  for at in 0..after.size by 5000 { after[at] = -1 }
  expect comparisons(before, after) <= 10 * before.size
}

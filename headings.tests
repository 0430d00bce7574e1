import sim
import tasks
import ./helpers { diff_bytes, expect_rows, rows_of, shown }
import ./inputs {
  Digit, Gauge, Judge, PlainJudge, Ticket, all_words, count_from, edited_pair, is_same_letter,
  pair_from, related,
}
import ./model { plain_hunks }

fn is_capital(item: u8) -> Bool { item is 'A'..='Z' }

// Each hunk's positions, sizes and runs.
fn described(hunks: [Hunk<u8>]) -> Text {
  hunks
    .map(hunk => {
      "{hunk.before_at},{hunk.after_at} {hunk.before_size},{hunk.after_size} {shown(hunk.runs)}"
    })
    .join(" | ")
}

fn headed(before: Str, after: Str, context: Context) -> Text {
  described(diff_bytes(before, after).hunks_with_headings(context, is_capital))
}

test "the context reaches back to the nearest heading" {
  expect headed("abCdefghi", "abCdef1hi", 1) == "2,2 6,6 =Cdef -g +1 =h"
  expect headed("abCdefghi", "abCdef1hi", 0) == "2,2 5,5 =Cdef -g +1"
  expect headed("AbCdef", "AbCde", 0) == "2,2 4,3 =Cde -f"
}

test "the context is as usual if the heading is within it, or there's none" {
  expect headed("abcDefgh", "abcD1fgh", 3) == "1,1 7,7 =bcD -e +1 =fgh"
  expect headed("abcdEf", "abc1Ef", 1) == "2,2 3,3 =c -d +1 =E"
  expect headed("aBcDe", "aB1D2", Int.max_value()) == "0,0 5,5 =aB -c +1 =D -e +2"
}

test "a change's own heading is only the first item that it deletes" {
  expect headed("AbcDef", "AbcXef", 1) == "2,2 3,3 =c -D +X =e"
  expect headed("AbcDef", "AbcXef", 0) == "3,3 1,1 -D +X"
  expect headed("AbcDef", "Abef", 0) == "0,0 4,2 =Ab -cD"
}

test "an inserted item is never a heading, and nor is the item after it" {
  expect headed("AbcDe", "AbcXyDe", 0) == "0,0 3,5 =Abc +Xy"
  expect headed("abcd", "aXbc", 0) == "1,1 0,1 +X | 3,4 1,0 -d"
}

test "changes share a hunk if the way to a heading overlaps or touches the hunk before" {
  expect headed("Abcdefgh", "A1cde2g3", 0) == "0,0 8,8 =A -b +1 =cde -f +2 =g -h +3"
  expect headed("abCdefg", "aef", 0) == "1,1 6,2 -bCd =ef -g"
  expect headed("AbcDef", "AcDe", 1) == "0,0 6,4 =A -b =cDe -f"
  expect headed("AbcDef", "AcDe", 0) == "0,0 2,1 =A -b | 3,2 3,2 =De -f"
  expect headed("Abc", "1Ab", 0) == "0,0 3,3 +1 =Ab -c"
}

test "a hunk with a heading can be applied by itself" {
  before = "AbcdefghIjklmn"
  hunks = diff_bytes(before, "Abc1defghIjkmn").hunks_with_headings(1, is_capital)
  expect described(hunks) == "0,0 4,5 =Abc +1 =d | 8,9 5,4 =Ijk -l =m"
  expect apply_hunks(before.bytes, hunks[1..]) == "AbcdefghIjkmn".bytes
}

test "a kept item is a heading or not as it is in the first sequence" {
  script = diff("abCdef".bytes, "aBcdE1".bytes, is_same_letter)
  expect described(script.hunks_with_headings(0, is_capital)) == "2,2 4,4 =Cde -f +1"
}

test "sequences with no edits have no hunks, whatever their headings" {
  script = diff("Ab".bytes, "aB".bytes, is_same_letter)
  expect script.hunks_with_headings(0, is_capital).is_empty()
  expect headed("", "", 3) == ""
}

test "a negative context panics with headings too" {
  sim.allow_panics(1)
  context = each(-1, Int.min_value())
  expect tasks.isolated(() => {
    diff_bytes("Ab", "A").hunks_with_headings(context, is_capital).size
  }) fails tasks.StopReport { reason: :panic, .. }
}

test "items that can't be copied, or have to stay on one thread, can be headings" {
  tickets = [Ticket { id: 1 }, Ticket { id: 2 }]
  ticket_script = diff(tickets, tickets[..1], (a, b) => a.id == b.id)
  expect ticket_script.hunks_with_headings(0, ticket => ticket.id == 1)[0].before_size == 2

  gauges = List.filled_by(2, id => Gauge(id))
  gauge_script = diff(gauges, gauges[..1], (a, b) => a.id == b.id)
  expect gauge_script.hunks_with_headings(0, gauge => gauge.id == 0)[0].before_size == 2
}

test "a million items with a change under each of a thousand headings" {
  set_time_limit(120s)
  before = count_from(0, 1_000_000)
  after = before.filter(item => item % 1000 != 500)
  hunks = diff(before, after, (a, b) => a == b).hunks_with_headings(3, item => item % 1000 == 0)
  expect hunks.size == 1000
  expect hunks.all(hunk => hunk.before_size == 504 and hunk.after_size == 503)
  expect hunks[999].before_at == 999_000 and hunks[999].after_at == 998_001
}

fn expect_plain_headings(script: Script<u8>, context: Context, is_heading: fn(u8) -> Bool) {
  hunks = script.hunks_with_headings(context, is_heading)
  expect_rows(hunks, plain_hunks(rows_of(script.runs), context, is_heading))
  expect apply_hunks(script.before, hunks) == script.apply(script.before)
}

test "every short pattern of changes and headings has the hunks of the plain version" {
  context = each(0..=2)
  for pattern in all_words("=-+", 5) {
    (before, after) = pair_from(pattern)
    script = diff(before, after, (a, b) => a == b)
    for headings in 0..1 << pattern.size {
      expect_plain_headings(script, context, item => (headings >> item) & 1 == 1)
    }
  }
}

test "so do longer sequences, whether their headings are many or few" (seed: u32, context: Digit) {
  pair = edited_pair(seed, 200)
  (before, after) = (pair.0.map(item => u8.wrap(item)), pair.1.map(item => u8.wrap(item)))
  script = diff(before, after, (a, b) => a == b)
  for period in [2, 10, 100] {
    expect_plain_headings(script, context, item => item % period == period - 1)
  }
}

test "so does any relation, with any headings" (
  before: List<Digit>,
  after: List<Digit>,
  relation: u16,
  headings: u8,
  context: Digit,
) {
  script = diff<u8>(before, after, (a, b) => related(relation, a, b))
  expect_plain_headings(script, context, item => (headings >> item) & 1 == 1)
}

test "a test that accepts no item gives the usual hunks" (seed: u32, context: Context) {
  (before, after) = edited_pair(seed, 100)
  script = diff(before, after, (a, b) => a == b)
  expect script.hunks_with_headings(context, _ => false) == script.hunks(context)
}

with Judge = PlainJudge {}

// Searching back from each change would be quadratic where the heading is far away or missing.
test "the test is only given items of the first sequence, and each at most twice" {
  heading = each(0, 1000, 1999, 2000)
  before = count_from(0, 2000)
  after = before.map(item => if item % 20 == 7 { -1 } else { item }) + [-2]
  _ = diff(before, after, (a, b) => a == b)
    .hunks_with_headings(1, item => Judge.same(item, heading))

  var times = List.filled(before.size, 0)
  for call in Judge.same.calls {
    expect call.args.a >= 0
    times[call.args.a] += 1
  }

  expect times.max() is some(1 | 2)
}

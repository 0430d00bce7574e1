// Measures how much memory one whole diff or merge takes, and fails if that isn't linear in its
// edits. The argument chooses the input, since a process's peak only counts the largest.
import myers
import random
import unix

// The searches' budgets, and room for a system that hands out memory in huge pages.
const fixed_bytes = 8 << 20
const bytes_per_edit = 300

data UnknownShape {}
data TooMuchMemory { used: Int, allowed: Int }

fn input(shape: Str) -> (List<Int>, List<Int>) {
  var rng = random.new(1)
  match shape {
    // These leap, and have too many shortest paths to trace.
    "unrelated" => (List.filled(30_000, 0), List.filled(30_000, 1))
    // These only step, and have many short matches.
    "random" =>
      (List.filled_by(30_000, _ => rng.below(4)), List.filled_by(30_000, _ => rng.below(4)))
    // These leap, and are traced by replays from end to end.
    "edited" => (
      List.filled_by(300_000, i => i),
      List.filled_by(300_000, i => if i % 15 == 7 { -1 } else { i }),
    )
    "lopsided" => (List.filled_by(300_000, i => i), List.filled_by(100, i => 3000 * i + 1))
    // Long sequences with few edits take next to nothing.
    "similar" => (
      List.filled_by(4_000_000, i => i),
      List.filled_by(4_000_000, i => if i % 40_000 == 7 { -1 } else { i }),
    )
    else => fail UnknownShape {}
  }
}

fn peak_bytes() -> Int {
  :ok(_, _, bytes) = Process.resource_usage() else panic("a process can read its own usage")
  bytes
}

fn check_memory(shape: Str, edits: Int, used: Int) {
  Console.print("{shape}: {edits} edits in {used >> 10} KB")

  allowed = fixed_bytes + bytes_per_edit * edits
  if used > allowed { fail TooMuchMemory { used, allowed } }
}

// A copy of any of these sequences would take more than is allowed.
fn measure_merge() {
  base = List.filled_by(4_000_000, i => i)
  ours = base.map(i => if i % 800 == 7 { -1 } else { i })
  theirs = base.map(i => if i % 800 == 407 { -2 } else { i })
  start = peak_bytes()
  merge = myers.merge(base, ours, theirs, (a, b) => a == b)
  used = peak_bytes() - start
  if merge.merged() != base.map(i => min(ours[i], theirs[i])) {
    panic("the merge doesn't have both sides' changes")
  }

  replaced = ours.count(item => item < 0) + theirs.count(item => item < 0)
  check_memory("merge", 2 * replaced, used)
}

// Our diff deletes the first 1, so the merge moves each of the millions that we keep.
fn measure_repeats() {
  base = List.filled_by(4_000_000, i => min(i, 1))
  ours = List.filled_by(base.size - 1, i => if i == 0 { 9 } else { 1 })
  start = peak_bytes()
  merge = myers.merge(base, ours, base[..base.size - 1], (a, b) => a == b)
  used = peak_bytes() - start
  if merge.merged() != ours {
    panic("the merge doesn't have the shared deletion just once")
  }

  check_memory("repeats", 4, used)
}

// Half of the changes have no heading. The rest share one, so their hunk has millions of items.
fn measure_headings() {
  before = List.filled_by(4_000_000, i => i)
  after = before.map(i => if i % 800 == 7 { -1 } else { i })
  start = peak_bytes()
  script = myers.diff(before, after, (a, b) => a == b)
  hunks = script.hunks_with_headings(3, item => item == 2_000_000)
  used = peak_bytes() - start
  if hunks.size != 2501 or myers.apply_hunks(before, hunks) != after {
    panic("the hunks with headings are wrong")
  }

  check_memory("headings", script.edit_count(), used)
}

fn main() {
  shape = Env.args().first()?.utf8() else fail UnknownShape {}
  if shape == "merge" { return measure_merge() }
  if shape == "repeats" { return measure_repeats() }
  if shape == "headings" { return measure_headings() }

  (before, after) = input(shape)
  start = peak_bytes()
  script = myers.diff(before, after, (a, b) => a == b)
  used = peak_bytes() - start
  if script.apply(before) != after or myers.apply_hunks(before, script.hunks(3)) != after {
    panic("the diff doesn't give the second sequence")
  }

  check_memory(shape, script.edit_count(), used)
}

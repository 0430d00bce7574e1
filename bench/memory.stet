// Measures how much memory one whole diff or merge takes, and fails if that isn't linear in its
// edits. The argument chooses the input, since a process's peak only counts the largest.
import myers
import random
import unix

// The searches' budgets, and room for a system that hands out memory in huge pages.
const fixed_bytes = 8 << 20
const bytes_per_edit = 300

data UnknownShape {}
data TooMuchMemory { used: Int, allowed: Int }

data Usage { edits: Int, bytes: Int }

fn measure(shape: Str) -> Usage {
  var rng = random.new(1)
  match shape {
    // These leap, and have too many shortest paths to trace.
    "unrelated" => measure_diff(List.filled(30_000, 0), List.filled(30_000, 1))
    // These only step, and have many short matches.
    "random" => measure_diff(
      List.filled_by(30_000, _ => rng.below(4)),
      List.filled_by(30_000, _ => rng.below(4)),
    )
    // These leap, and are traced by replays from end to end.
    "edited" => measure_diff(count_to(300_000), replaced(300_000, 15, 7, -1))
    "lopsided" => measure_diff(count_to(300_000), List.filled_by(100, i => 3000 * i + 1))
    // Long sequences with few edits take next to nothing.
    "similar" => measure_diff(count_to(4_000_000), replaced(4_000_000, 40_000, 7, -1))
    "merge" => measure_merge()
    "repeats" => measure_repeats()
    "headings" => measure_headings()
    else => fail UnknownShape {}
  }
}

fn count_to(size: Size) -> List<Int> { List.filled_by(size, i => i) }

// The same, with `item` at this offset in each period.
fn replaced(size: Size, period: Size, offset: Size, item: Int) -> List<Int> {
  List.filled_by(size, i => if i % period == offset { item } else { i })
}

// Returns what some work gives, and how many bytes it adds to the process's peak.
fn with_bytes<R>(work: fn() -> R) -> (R, Int) {
  start = peak_bytes()
  answer = work()
  (answer, peak_bytes() - start)
}

fn peak_bytes() -> Int {
  :ok(_, _, bytes) = Process.resource_usage() else panic("a process can read its own usage")
  bytes
}

fn are_equal(a: Int, b: Int) -> Bool { a == b }

fn measure_diff(before: [Int], after: [Int]) -> Usage {
  (script, bytes) = with_bytes(() => myers.diff(before, after, are_equal))
  if script.apply(before) != after or myers.apply_hunks(before, script.hunks(3)) != after {
    panic("the diff doesn't give the second sequence")
  }

  Usage { edits: script.edit_count(), bytes }
}

// A copy of any of these sequences would take more than is allowed.
fn measure_merge() -> Usage {
  base = count_to(4_000_000)
  (ours, theirs) = (replaced(base.size, 800, 7, -1), replaced(base.size, 800, 407, -2))
  (merge, bytes) = with_bytes(() => myers.merge(base, ours, theirs, are_equal))
  if merge.merged() != base.map(i => min(ours[i], theirs[i])) {
    panic("the merge doesn't have both sides' changes")
  }

  Usage { edits: 2 * (ours.count(item => item < 0) + theirs.count(item => item < 0)), bytes }
}

// Our diff deletes the first 1, so the merge moves each of the millions that we keep.
fn measure_repeats() -> Usage {
  base = List.filled_by(4_000_000, i => min(i, 1))
  ours = List.filled_by(base.size - 1, i => if i == 0 { 9 } else { 1 })
  (merge, bytes) = with_bytes(() => myers.merge(base, ours, base[..base.size - 1], are_equal))
  if merge.merged() != ours {
    panic("the merge doesn't have the shared deletion just once")
  }

  Usage { edits: 4, bytes }
}

// Half of the changes have no heading. The rest share one, so their hunk has millions of items.
fn measure_headings() -> Usage {
  (before, after) = (count_to(4_000_000), replaced(4_000_000, 800, 7, -1))
  (script, diff_bytes) = with_bytes(() => myers.diff(before, after, are_equal))
  (hunks, hunk_bytes) = with_bytes(() => script.hunks_with_headings(3, item => item == 2_000_000))
  if hunks.size != 2501 or myers.apply_hunks(before, hunks) != after {
    panic("the hunks with headings are wrong")
  }

  Usage { edits: script.edit_count(), bytes: diff_bytes + hunk_bytes }
}

fn main() {
  shape = Env.args().first()?.utf8() else fail UnknownShape {}
  Usage { edits, bytes } = measure(shape)
  Console.print("{shape}: {edits} edits in {bytes >> 10} KB")

  allowed = fixed_bytes + bytes_per_edit * edits
  if bytes > allowed { fail TooMuchMemory { used: bytes, allowed } }
}

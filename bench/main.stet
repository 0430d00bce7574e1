// Times the package on large sequences of several shapes, and checks each answer.
import myers
import random

fn numbers(size: Size, values: Int, seed: Int) -> List<Int> {
  var rng = random.new(seed)
  List.filled_by(size, _ => rng.below(values))
}

fn count_from(first: Int, size: Size) -> List<Int> { List.filled_by(size, i => first + i) }

// Replaces evenly spaced items with a number that no other sequence has.
fn with_changes(items: [Int], changes: Size) -> List<Int> {
  var changed = copy items
  for i in 0..changes { changed[(2 * i + 1) * items.size / (2 * changes)] = -1 }
  changed
}

fn measure(title: Str, before: [Int], after: [Int]) {
  start = Clock.monotonic()
  script = myers.diff(before, after, (a, b) => a == b)
  elapsed = Clock.monotonic() - start
  if script.apply(before) != after or myers.apply_hunks(before, script.hunks(3)) != after {
    panic("the diff doesn't give the second sequence")
  }

  Console.print("{title}: {script.edit_count()} edits in {elapsed.ms()} ms")
}

// Times finding the regions, and then settles every conflict by ours.
fn measure_merge(title: Str, base: [Int], ours: [Int], theirs: [Int], expected: [Int]) {
  start = Clock.monotonic()
  merge = myers.merge(base, ours, theirs, (a, b) => a == b)
  elapsed = Clock.monotonic() - start
  if merge.settled(List.filled(merge.conflict_count(), :ours)) != expected {
    panic("the merge doesn't give the expected sequence")
  }

  Console.print("{title}: {merge.regions.size} regions in {elapsed.ms()} ms")
}

fn main() {
  long = count_from(0, 1_000_000)
  measure("a million items, equal", long, long)
  measure("a million items, 100 replaced", long, with_changes(long, 100))
  measure("a million items, 10,000 replaced", long, with_changes(long, 10_000))
  measure("a million items against 10 others", long, count_from(-10, 10))
  measure("10 items against a million others", count_from(-10, 10), long)
  measure("20,000 items, nothing in common", long[..20_000], long[20_000..40_000])
  measure("20,000 random items of 4 kinds", numbers(20_000, 4, 1), numbers(20_000, 4, 2))

  ours = long.map(i => if i % 10_000 == 0 { -1 } else { i })
  theirs = long.map(i => if i % 10_000 == 5000 { -2 } else { i })
  both = long.map(i => min(ours[i], theirs[i]))
  measure_merge("merging a million items, 100 replaced on each side", long, ours, theirs, both)
  measure_merge("merging a million new items, one unlike", [], long, with_changes(long, 1), long)
}

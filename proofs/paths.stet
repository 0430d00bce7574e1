// What a search holds, and why its steps keep that true.

part of paths

// Whether no path can keep more than a Count holds.
pub spec fn can_count<T: Exact>(a: [T], b: [T]) -> Bool { min(a.size, b.size) <= Count.max_value() }

// Whether each path has slid from its start to its end, and none that moved keeps more than `most`.
spec fn have_slid<T: Exact>(
  a: [T],
  b: [T],
  equal: Equality<T>,
  direction: Direction,
  deletes: Int,
  inserts: Int,
  starts: [Count],
  ends: [Count],
  most: Int,
) -> Bool {
  ends.size == starts.size and every i in 0..ends.size {
    ends[i] == slid(a, b, equal, direction, deletes - i, inserts + i, starts[i])
      and ends[i] <= max(starts[i], most)
  }
}

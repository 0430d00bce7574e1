// This file is only here for its proofs. It has no "pub module" line, so the package's users can't
// import it.
import ./myers

// A claim about a function that takes a closure is proved for the closures that it's given. This
// one stands for any equality, since `pairs` can be any relation at all.
pub fn diff_by_any_relation(
  before: [Int],
  after: [Int],
  pairs: Set<(Int, Int)>,
) -> myers.Script<Int> {
  myers.diff(before, after, (a, b) => pairs.has((a, b)))
}

// The package's promises, as claims on functions that make the calls that a user would. This file
// has no "pub module" line, so the package's users can't import it.
import ./lcs { Equality, lcs }
import ./myers { Run, diff, edits_in, is_as_good, is_script }

// Applying the script to the first sequence gives the second.
fn apply_script(before: [Int], after: [Int], equal: Equality<Int>) -> List<Int> {
  claim succeeds and is_as_good(result, after, equal)

  script = diff(before, after, equal)
  proof myers.gives_after(script.runs, before, after, equal, before.size, after.size)
  script.apply(before)
}

// Applying all the hunks gives exactly what the script does, whatever the context.
fn apply_both(before: [Int], after: [Int], equal: Equality<Int>, context: myers.Context) -> Bool {
  claim succeeds and result

  script = diff(before, after, equal)
  myers.apply_hunks(before, script.hunks(context)) == script.apply(before)
}

// The count agrees with the table, and no other script has fewer edits.
fn count_edits(before: [Int], after: [Int], equal: Equality<Int>, other: [Run<Int>]) -> Int {
  claim result
    == before.size + after.size - 2 * lcs(before, after, equal, 0, 0, before.size, after.size)
  claim if is_script(other, before, after, equal, before.size, after.size) {
    result <= edits_in(other)
  }

  proof if is_script(other, before, after, equal, before.size, after.size) {
    myers.has_enough_edits(other, before, after, equal, before.size, after.size)
  }

  diff(before, after, equal).edit_count()
}

// A claim about a function that takes a closure is proved for the closures that it's given. The
// ones here stand for every equality, since `pairs` can be any relation at all.
pub fn with_any_relation(
  before: [Int],
  after: [Int],
  pairs: Set<(Int, Int)>,
  other: [Run<Int>],
  context: myers.Context,
) {
  _ = apply_script(before, after, (a, b) => pairs.has((a, b)))
  _ = apply_both(before, after, (a, b) => pairs.has((a, b)), context)
  _ = count_edits(before, after, (a, b) => pairs.has((a, b)), other)
}

// The package's promises, as claims on functions that make the calls that a user would. This file
// has no "pub module" line, so the package's users can't import it.
import ./lcs { Equality, lcs }
import ./myers {
  Run, conflicts_in, covers, diff, edits_in, is_as_good, is_script, is_true_hunk, merge,
}

// Applying the script to the first sequence gives the second.
fn apply_script(before: [Int], after: [Int], equal: Equality<Int>) -> List<Int> {
  claim succeeds and is_as_good(result, after, equal)

  script = diff(before, after, equal)
  proof myers.gives_after(script.runs, before, after, equal, before.size, after.size)
  script.apply(before)
}

// Applying all the hunks gives exactly what the script does, whatever the context.
fn apply_both(before: [Int], after: [Int], equal: Equality<Int>, context: myers.Context) -> Bool {
  claim succeeds and result

  script = diff(before, after, equal)
  myers.apply_hunks(before, script.hunks(context)) == script.apply(before)
}

// Each hunk says where it is in both sequences, and its runs hold the items that are there.
fn make_hunks(before: [Int], after: [Int], equal: Equality<Int>, context: myers.Context) {
  claim every hunk in diff(before, after, equal).hunks(context) {
    is_true_hunk(hunk, before, after, equal)
  }

  script = diff(before, after, equal)
  hunks = script.hunks(context)
  proof myers.usual_hunks_are_true(script, hunks, context, after, equal)
}

// Applying all the hunks with headings gives what the script does too, whatever the headings.
fn apply_headed(
  before: [Int],
  after: [Int],
  equal: Equality<Int>,
  context: myers.Context,
  is_heading: pure fn(Int) -> Bool,
) -> Bool {
  claim succeeds and result

  script = diff(before, after, equal)
  myers.apply_hunks(before, script.hunks_with_headings(context, is_heading)) == script.apply(before)
}

// Each change is shown with its heading, in a hunk that leaves out nothing between them.
fn make_headed(
  before: [Int],
  after: [Int],
  equal: Equality<Int>,
  context: myers.Context,
  is_heading: pure fn(Int) -> Bool,
) {
  spec found = diff(before, after, equal)
  spec headed = found.hunks_with_headings(context, is_heading)

  claim myers.shows_headings(headed, found.runs, before, is_heading)
  claim myers.are_headed(found, headed, context, is_heading)
  claim every hunk in headed { is_true_hunk(hunk, before, after, equal) }

  script = diff(before, after, equal)
  hunks = script.hunks_with_headings(context, is_heading)
  proof myers.headed_hunks_are_true(script, hunks, context, is_heading, after, equal)
}

// The count agrees with the table, and no other script has fewer edits.
fn count_edits(before: [Int], after: [Int], equal: Equality<Int>, other: [Run<Int>]) -> Int {
  claim result
    == before.size + after.size - 2 * lcs(before, after, equal, 0, 0, before.size, after.size)
  claim if is_script(other, before, after, equal, before.size, after.size) {
    result <= edits_in(other)
  }

  proof if is_script(other, before, after, equal, before.size, after.size) {
    myers.has_enough_edits(other, before, after, equal, before.size, after.size)
  }

  diff(before, after, equal).edit_count()
}

// A merge's regions cover the three sequences, and it takes exactly one choice for each conflict.
fn settle_merge(
  base: [Int],
  ours: [Int],
  theirs: [Int],
  equal: Equality<Int>,
  choices: [myers.Choice<Int>],
) {
  spec regions = merge(base, ours, theirs, equal).regions

  claim covers(regions, base, ours, theirs, base.size, ours.size, theirs.size)
  claim succeeds == (choices.size == conflicts_in(regions))

  found = merge(base, ours, theirs, equal)
  _ = if choices.is_empty() { found.merged() } else { found.settled(choices) }
}

// Unless there's a conflict, edits that both sides made in the same place are in one shared region.
// The merged sequence has only our items for that, so they're never applied twice.
fn merge_once(base: [Int], ours: [Int], theirs: [Int], equal: Equality<Int>) -> List<Int> {
  spec regions = merge(base, ours, theirs, equal).regions
  spec scripts = myers.side_scripts(base, ours, theirs, equal)

  claim if succeeds {
    myers.are_shared_once(regions, scripts.0.runs, scripts.1.runs)
  }

  claim if succeeds { identical(result, myers.joined(regions, [])) }

  found = merge(base, ours, theirs, equal)
  (our_script, their_script) = myers.side_scripts(base, ours, theirs, equal)
  proof if conflicts_in(found.regions) == 0 {
    myers.shares_once(found.regions, base, ours, theirs, our_script.runs, their_script.runs, equal)
  }

  found.merged()
}

// In a part where we have no edits, their inserted items are in regions of theirs, and the kept
// ones are unchanged. So the first are merged exactly as they wrote them, and the rest are exactly
// ours.
fn merge_their_part(
  base: [Int],
  ours: [Int],
  theirs: [Int],
  equal: Equality<Int>,
  x: Int,
  x_end: Int,
) {
  spec our_diff = diff(base, ours, equal).runs
  spec their_diff = diff(base, theirs, equal).runs
  spec our_pairs = myers.placements_of(base, ours, equal, our_diff)
  spec their_pairs = myers.placements_of(base, theirs, equal, their_diff)
  spec is_theirs =
    myers.is_part(our_pairs, their_pairs, x, x_end) and not myers.changes(our_diff, x, x_end)

  claim if is_theirs {
    every region in merge(base, ours, theirs, equal).regions {
      myers.follows_their_diff(region, our_diff, their_diff, x, x_end)
    }
  }

  found = merge(base, ours, theirs, equal)
  (our_script, their_script) = myers.side_scripts(base, ours, theirs, equal)
  proof if is_theirs {
    myers.gives_their_part(
      found.regions, base, ours, theirs, our_script.runs, their_script.runs, our_diff, their_diff,
      equal, x, x_end,
    )
  }
}

// If their script has no edits, the merge is exactly ours.
fn merge_only_ours(base: [Int], ours: [Int], theirs: [Int], equal: Equality<Int>) -> List<Int> {
  claim if diff(base, theirs, equal).edit_count() == 0 { succeeds and result == ours }

  found = merge(base, ours, theirs, equal)
  (our_script, their_script) = myers.side_scripts(base, ours, theirs, equal)
  their_edits = diff(base, theirs, equal).edit_count()
  proof if their_edits == 0 {
    myers.gives_ours(found.regions, base, ours, theirs, our_script.runs, their_script.runs, equal)
  }

  found.merged()
}

// If ours is the base itself and has no edits, the merge is exactly what their script gives.
fn merge_only_theirs(base: [Int], theirs: [Int], equal: Equality<Int>) -> Bool {
  claim if diff(base, base, equal).edit_count() == 0 { succeeds and result }

  found = merge(base, base, theirs, equal)
  our_script = diff(base, base, equal)
  their_script = diff(base, theirs, equal)
  proof if edits_in(our_script.runs) == 0 {
    myers.gives_theirs(found.regions, base, theirs, our_script.runs, their_script.runs, equal)
  }

  found.merged() == their_script.apply(base)
}

// A claim about a function that takes a closure is proved for the closures that it's given. These
// stand for every equality and every test for headings, since the two sets can be any at all.
pub fn with_any_relation(
  pairs: Set<(Int, Int)>,
  headings: Set<Int>,
  diffing: DiffInputs,
  merging: MergeInputs,
) {
  make_all_calls((a, b) => pairs.has((a, b)), item => headings.has(item), diffing, merging)
}

// `other` is a script to compare the diff's with.
pub data DiffInputs { before: [Int], after: [Int], other: [Run<Int>], context: myers.Context }

// x..x_end is a part of the base.
pub data MergeInputs {
  base: [Int],
  ours: [Int],
  theirs: [Int],
  choices: [myers.Choice<Int>],
  x: Int,
  x_end: Int,
}

// They share one equality, so that the search is only proved once.
fn make_all_calls(
  equal: Equality<Int>,
  is_heading: pure fn(Int) -> Bool,
  diffing: DiffInputs,
  merging: MergeInputs,
) {
  DiffInputs { before, after, other, context } = diffing
  _ = apply_script(before, after, equal)
  _ = apply_both(before, after, equal, context)
  make_hunks(before, after, equal, context)
  _ = apply_headed(before, after, equal, context, is_heading)
  make_headed(before, after, equal, context, is_heading)
  _ = count_edits(before, after, equal, other)

  MergeInputs { base, ours, theirs, choices, x, x_end } = merging
  settle_merge(base, ours, theirs, equal, choices) catch _ {}
  _ = merge_once(base, ours, theirs, equal) catch _ {}
  merge_their_part(base, ours, theirs, equal, x, x_end)
  _ = merge_only_ours(base, ours, theirs, equal) catch _ {}
  _ = merge_only_theirs(base, theirs, equal) catch _ {}
}

// A merge's regions, and the sequence that they give. sides.tests has the cases with repeats.

import random
import ./helpers { comparisons, merge_bytes, merge_letters, merged_text, regions_of }
import ./inputs { Digit, Gauge, Judge, PlainJudge, Ticket, all_words, count_from, edited, related }
import ./model { PlainRegion, Side, plain_merge }

with Judge = PlainJudge {}

// --- Regions ---

test "changes that are apart belong to the side that made them" {
  expect regions_of("abcde", "aXXcde", "abcdY") == [
    "unchanged 0,0,0 a/a/a",
    "ours 1,1,1 b/XX/b",
    "unchanged 2,3,2 cd/cd/cd",
    "theirs 4,5,4 e/e/Y",
  ]
  expect merge_bytes("abcde", "aXXcde", "abcdY").conflict_count() == 0
}

test "changes that touch are judged together" {
  expect regions_of("abcd", "aXcd", "abYd")
    == ["unchanged 0,0,0 a/a/a", "conflict 1,1,1 bc/Xc/bY", "unchanged 3,3,3 d/d/d"]
}

test "a change that both sides made is shared, even if it leaves no items" {
  expect regions_of("abcde", "aXcd", "aXcde") == [
    "unchanged 0,0,0 a/a/a",
    "shared 1,1,1 b/X/X",
    "unchanged 2,2,2 cd/cd/cd",
    "ours 4,4,4 e//e",
  ]
  expect regions_of("abc", "ac", "ac")
    == ["unchanged 0,0,0 a/a/a", "shared 1,1,1 b//", "unchanged 2,1,1 c/c/c"]
}

test "three empty sequences have no regions" { expect regions_of("", "", "").is_empty() }

test "a conflict's common start is split off first, and then its common end" {
  expect regions_of("abc", "aPQSc", "aPRSc") == [
    "unchanged 0,0,0 a/a/a",
    "shared 1,1,1 /P/P",
    "conflict 1,2,2 b/Q/R",
    "shared 2,3,3 /S/S",
    "unchanged 2,4,4 c/c/c",
  ]
  expect regions_of("ab", "aPb", "aPPb")
    == ["unchanged 0,0,0 a/a/a", "shared 1,1,1 /P/P", "conflict 1,2,2 //P", "unchanged 1,2,3 b/b/b"]
}

test "one change that spans two of the other side's makes one conflict" {
  expect regions_of("abcdefghi", "agXi", "aYcdeZgWi") == [
    "unchanged 0,0,0 a/a/a",
    "conflict 1,1,1 bcdef//YcdeZ",
    "unchanged 6,1,6 g/g/g",
    "conflict 7,2,7 h/X/W",
    "unchanged 8,3,8 i/i/i",
  ]
  expect merge_bytes("abcdefghi", "agXi", "aYcdeZgWi").conflict_count() == 2
}

// --- The merged sequence, and settling conflicts ---

test merged_text {
  "abcde", "aXXcde", "abcdY" => "aXXcdY"
  "abcde", "aXcd", "aXcde"   => "aXcd"
  "abc", "ac", "ac"          => "ac"
  "", "", ""                 => ""
}

test "accepted hunks are carried onto a sequence that has changed since" {
  base = "abcdefghij"
  proposal = diff(base.bytes, "aXcdefghYj".bytes, (a, b) => a == b)
  hunks = proposal.hunks(1)
  expect hunks.size == 2

  theirs = apply_hunks(base.bytes, hunks[1..]).utf8_lossy()
  expect theirs == "abcdefghYj"
  expect merged_text(base, "Zabcdefghij", theirs) == "ZabcdefghYj"
}

test "there's no merged sequence while there are conflicts" {
  expect merged_text("abcd", "aXcd", "abYd") fails Conflicts { count: 1, first_base_at: 1 }
  expect merged_text("abcdefghi", "agXi", "aYcdeZgWi") fails Conflicts {
    count: 2,
    first_base_at: 1,
  }

  expect merged_text("abc", "XXabP", "XXabQ") fails Conflicts { count: 1, first_base_at: 2 }
  expect "{Conflicts { count: 2, first_base_at: 1 }}"
    == "the merge has 2 conflicts, starting at 1 in the base"
}

test "a conflict is settled by ours, by theirs or by any items" {
  found = merge_bytes("abcd", "aXcd", "abYd")
  expect found.settled([:ours]) == "aXcd".bytes
  expect found.settled([:theirs]) == "abYd".bytes
  expect found.settled([:items(['X', 'Y'])]) == "aXYd".bytes
  expect found.settled([:items([])]) == "ad".bytes
}

test "each conflict takes exactly one choice" {
  found = merge_bytes("abcdefghi", "agXi", "aYcdeZgWi")
  expect found.settled([:ours, :theirs]) == "agWi".bytes
  expect found.settled([:ours]) fails WrongChoiceCount { expected: 2, actual: 1 }
  expect found.settled([:ours, :ours, :ours]) fails WrongChoiceCount { expected: 2, actual: 3 }
  expect merge_bytes("ab", "Xab", "abY").settled([]) == "XabY".bytes
  expect "{WrongChoiceCount { expected: 2, actual: 1 }}" == "the merge needs 2 choices, and not 1"
}

test "a failure's message counts one conflict or choice, or none" {
  found = merge_bytes("abc", "aXc", "aYc")
  expect found.merged() fails conflicts
    and "{conflicts}" == "the merge has 1 conflict, starting at 1 in the base"
  expect found.settled([]) fails too_few and "{too_few}" == "the merge needs 1 choice, and not 0"
  expect merge_bytes("ab", "Xab", "abY").settled([:ours]) fails too_many
    and "{too_many}" == "the merge needs 0 choices, and not 1"
}

// --- Other equalities and types of item ---

fn is_same_or_next(a: Int, b: Int) -> Bool { b == a or b == a + 1 }

test "the equality gets our item and then theirs" {
  expect merge([10], [20], [21], is_same_or_next).regions.map(region => region.kind) == [:shared]
  expect merge([10], [21], [20], is_same_or_next).regions.map(region => region.kind) == [:conflict]
}

test "our items are used wherever the equality can't tell them from theirs" {
  found = merge_letters("abcd", "AbXd", "aBxdE")
  expect found.merged() == "AbXdE".bytes
  expect merge([10], [20], [21], is_same_or_next).merged() == [20]
}

test "an item that isn't equal to itself is a conflict" {
  numbers = [0.0 / 0.0]
  expect merge(numbers, numbers, numbers, (a, b) => a == b).conflict_count() == 1
}

test "items that can't be copied, or have to stay on one thread, have regions" {
  (none_left, tickets) = (List<Ticket>(), [Ticket { id: 1 }, Ticket { id: 2 }])
  found = merge(tickets, tickets[1..], none_left, (a, b) => a.id == b.id)
  expect found.conflict_count() == 1 and found.regions[0].ours[0].id == 2

  gauges = [Gauge(1)]
  expect merge(gauges, gauges, gauges, (a, b) => a.id == b.id).regions[0].kind is :unchanged
}

// --- Generated merges ---

fn side_of(base: [u8], items: [u8], equal: fn(u8, u8) -> Bool) -> Side {
  var kept_at: List<Int?> = base.map(_ => none)
  for run in diff(base, items, equal).runs {
    if run.action is not :keep { continue }
    for i in 0..run.items.size { kept_at[run.before_at + i] = run.after_at + i }
  }

  Side { items, kept_at }
}

fn expect_plain_merge(base: [u8], ours: [u8], theirs: [u8], equal: fn(u8, u8) -> Bool) {
  found = merge(base, ours, theirs, equal)
  wanted = plain_merge(base, side_of(base, ours, equal), side_of(base, theirs, equal), equal)
  expect found.regions.size == wanted.size

  // The conflicts take each kind of choice in turn.
  var choices = List<Choice<u8>>(), items = List<u8>()
  for at, region in found.regions {
    PlainRegion { kind, start, end } = wanted[at]
    expect region.kind.name == kind and (region.base_at, region.ours_at, region.theirs_at) == start
    expect region.base == base[start.0..end.0]
    expect region.ours == ours[start.1..end.1] and region.theirs == theirs[start.2..end.2]

    if kind == "conflict" {
      turn = (choices.size + base.size) % 3
      choices.push([Choice<u8>.ours, :theirs, :items([255])][turn])
      items.extend([region.ours, region.theirs, [255]][turn])
    } else {
      items.extend(if kind == "theirs" { region.theirs } else { region.ours })
    }
  }

  expect found.conflict_count() == choices.size and found.settled(choices) == items
  if wanted.first_where(region => region.kind == "conflict") is some(first) {
    expect found.merged() fails refusal
      and refusal == Conflicts { count: choices.size, first_base_at: first.start.0 }
  } else {
    expect found.merged() == items
  }
}

test "every three short words have the regions of the plain version" {
  set_time_limit(120s)
  words = all_words("ab", 3) + all_words("abc", 2).filter(word => word.has('c'))
  for base in words {
    for ours in words {
      for theirs in words { expect_plain_merge(base, ours, theirs, (a, b) => a == b) }
    }
  }
}

test "any relation gives the regions of the plain version" (
  base: List<Digit>,
  ours: List<Digit>,
  theirs: List<Digit>,
  relation: u16,
) {
  expect_plain_merge(base, ours, theirs, (a, b) => related(relation, a, b))
}

// Unrelated sequences are mostly one conflict, but these have many regions of every kind.
test "edited versions have the regions of the plain version" (seed: u32, relation: u16) {
  var rng = random.new(seed)
  base = List.filled_by(rng.below(40), _ => u8(rng.below(4)))
  ours = edited(edit rng, base, one_in: 4, first_new: 0, kinds: 4)
  theirs =
    edited(edit rng, if rng.below(2) == 0 { base } else { ours }, one_in: 4, first_new: 0, kinds: 4)
  expect_plain_merge(base, ours, theirs, (a, b) => a == b)
  expect_plain_merge(base, ours, theirs, (a, b) => a == b or related(relation, a, b))
}

// This says what a user would miss, and knows nothing of regions.
test "a clean merge has both sides' insertions, and neither's deletions" (seed: u32) {
  var rng = random.new(seed)
  base = List.filled_by(12, i => u8(i))
  ours = edited(edit rng, base, one_in: 4, first_new: 100, kinds: 3)
  theirs = edited(edit rng, base, one_in: 4, first_new: 200, kinds: 3)
  merged = merge(base, ours, theirs, (a, b) => a == b).merged() catch _ { return }

  expect merged.filter(item => item < 100)
    == base.filter(item => ours.has(item) and theirs.has(item))
  expect merged.filter(item => item < 200) == ours.filter(item => item >= 100 or theirs.has(item))
  expect merged.filter(item => item is not 100..=199)
    == theirs.filter(item => item >= 200 or ours.has(item))
}

// --- Time ---

// Replaces every 50th item with a block that has `middle` among 20 others.
fn with_blocks(items: [Int], middle: Int) -> List<Int> {
  block = List.filled_by(21, i => if i == 10 { middle } else { -1 })
  items.flat_map(item => if item % 50 == 7 { copy block } else { [item] })
}

test "beyond its two diffs, a merge only compares each edit, and the items that both sides changed" {
  base = count_from(0, 500)
  (ours, theirs) = (with_blocks(base, -2), with_blocks(base, each(-2, -3)))
  in_diffs = comparisons(base, ours) + comparisons(base, theirs)
  edits = 2 * 10 * (1 + 21)

  earlier = Judge.same.calls.size
  _ = merge(base, ours, theirs, (a, b) => Judge.same(a, b))
  expect Judge.same.calls.size - earlier <= in_diffs + edits + 10 * 22  // A middle may count twice.
}

test "a million items with a hundred changes on each side" {
  base = List.filled_by(1_000_000, i => i)
  ours = base.map(i => if i % 10_000 == 0 { -1 } else { i })
  theirs = base.map(i => if i % 10_000 == 5000 { -2 } else { i })

  found = merge(base, ours, theirs, (a, b) => a == b)
  expect found.regions.map(region => region.kind)
    == List.filled_by(400, i => [RegionKind.ours, :unchanged, :theirs, :unchanged][i % 4])
  expect found.merged() == base.map(i => min(ours[i], theirs[i]))
}

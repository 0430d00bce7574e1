// What each side of a merge is taken to have changed, where items repeat or the equality is loose.

import random
import ./helpers { comparisons, merge_bytes, merge_letters, merged_text, regions_of, shown_regions }
import ./inputs { Digit, Judge, PlainJudge, edited, have_same_ten }

with Judge = PlainJudge {}

// --- Repeats, where both sides have edits ---

test "an insertion that both sides made among repeats is merged once" {
  expect merged_text("ab-cd", "Xb-F-cd", "ab-F-cd") == "Xb-F-cd"
  expect regions_of("ab-cd", "Xb-F-cd", "ab-F-cd") == [
    "ours 0,0,0 a/X/a",
    "unchanged 1,1,1 b-/b-/b-",
    "shared 3,3,3 /F-/F-",
    "unchanged 3,5,5 cd/cd/cd",
  ]
  expect merged_text("ab-cd", "ab-F-cY", "Xb-F-cd") == "Xb-F-cY"
}

test "a deletion that both sides made among repeats is merged once" {
  expect merged_text("ab---cd", "Xb--cd", "ab--cY") == "Xb--cY"
  expect regions_of("ab---cd", "Xb--cd", "ab--cY").filter(region => region.starts_with("shared"))
    == ["shared 4,4,4 -//"]
  expect merged_text("ab-F-F-F-cd", "Xb-F-F-cd", "ab-F-F-cd") == "Xb-F-F-cd"
}

test "an insertion that both sides made among repeats is no conflict" {
  expect merged_text("ab--cd", "Xb--F--cY", "ab--F--cd") == "Xb--F--cY"
}

test "a shared insertion among repeats has our items" {
  expect merge_letters("ab-cd", "Xb-F-cd", "ab-f-cd").merged() == "Xb-F-cd".bytes
}

test "keeping an earlier item can split a side's change in two" {
  expect regions_of("ab-cd", "aB-F-cd", "ab-F-cd") == [
    "unchanged 0,0,0 a/a/a",
    "ours 1,1,1 b/B/b",
    "unchanged 2,2,2 -/-/-",
    "shared 3,3,3 /F-/F-",
    "unchanged 3,5,5 cd/cd/cd",
  ]
  expect merged_text("ab-cd", "aB-F-cd", "ab-F-cd") == "aB-F-cd"
}

test "different changes that meet once the earliest items are kept are a conflict" {
  expect regions_of("ab-cd", "Xb-F-cd", "ab-F-G-cd") == [
    "ours 0,0,0 a/X/a",
    "unchanged 1,1,1 b-/b-/b-",
    "shared 3,3,3 /F-/F-",
    "conflict 3,5,5 //G-",
    "unchanged 3,5,7 cd/cd/cd",
  ]
  expect regions_of("ab-cd", "Xb-F-cd", "ab-Yd") == [
    "ours 0,0,0 a/X/a",
    "unchanged 1,1,1 b-/b-/b-",
    "conflict 3,3,3 c/F-c/Y",
    "unchanged 4,6,4 d/d/d",
  ]
}

test "the same insertion in different places is two changes" {
  expect merged_text("abcd", "aFbcd", "abcFd") == "aFbcFd"
}

test "both sides delete one of a million repeats" {
  base = List.filled_by(1_000_002, i => if i == 0 { 0 } else if i <= 1_000_000 { 1 } else { 2 })
  theirs = base[..1] + base[2..]
  ours = theirs.map(item => if item == 0 { 9 } else { item })

  found = merge(base, ours, theirs, (a, b) => a == b)
  expect found.regions.map(
    region => (region.kind, region.base_at, region.ours_at, region.theirs_at)
  )
    == [
      (:ours, 0, 0, 0),
      (:unchanged, 1, 1, 1),
      (:shared, 1_000_000, 1_000_000, 1_000_000),
      (:unchanged, 1_000_001, 1_000_000, 1_000_000),
    ]
  expect found.merged() == ours
}

// Each diff keeps the last 300 zeros, and the merge moves every one of them back by 100.
test "keeping the earliest of many repeats takes a linear number of comparisons" {
  (more, fewer) = (List.filled(400, 0), List.filled(300, 0))
  (before, after) = if each(true, false) { (more, fewer) } else { (fewer, more) }
  (base, ours, theirs) = ([1] + before, [2] + after, [3] + after)
  in_diffs = comparisons(base, ours) + comparisons(base, theirs)

  earlier = Judge.same.calls.size
  found = merge(base, ours, theirs, (a, b) => Judge.same(a, b))
  expect Judge.same.calls.size - earlier <= in_diffs + 2 * base.size + ours.size + theirs.size
  expect found.regions.map(region => region.kind) == [:conflict, :unchanged, :shared]
}

// --- Parts where only one side has edits, which matter most with a loose equality ---

test "an insertion isn't split in a part that only its side edited" {
  expect regions_of("a-b", "a-xbyb", "z-b")
    == ["theirs 0,0,0 a/a/z", "unchanged 1,1,1 -/-/-", "ours 2,2,2 /xby/", "unchanged 2,5,2 b/b/b"]
  expect merged_text("a-b", "a-xbyb", "z-b") == "z-xbyb"
}

// If the "B" were kept as the base's "b", the first would give "Xbb".
test "if either side has no edits, the other keeps what its diff does" {
  expect merge_letters("ab", "ab", "XBb").merged() == "XBb".bytes
  expect regions_of("ab", "ab", "Xbb") == ["theirs 0,0,0 a/a/Xb", "unchanged 1,1,2 b/b/b"]
  expect regions_of("ab", "Xbb", "ab") == ["ours 0,0,0 a/Xb/a", "unchanged 1,2,1 b/b/b"]
}

// Items in the same ten are equal, so a side can differ from the base and have no edits.
test "if only one side has edits, the merge is that side's" (base: List<Digit>, other: List<u8>) {
  tens = base.map(digit => digit * 10)
  (alike, side) = (tens.map(item => item + 1), other.map(item => item % 40))
  expect merge(tens, side, alike, have_same_ten).merged() == side
  expect merge(tens, tens, side, have_same_ten).merged()
    == diff(tens, side, have_same_ten).apply(tens)
}

test "a line that only they added keeps its indentation" {
  base: List<Text> = ["# v1", "def send(mail):", "    check(mail)", "    return True"]
  added: List<Text> = [
    "    if mail.sent:",
    "        log(mail)",
    "        return True",
    "    post(mail)",
  ]
  (ours, theirs) = (["# v2"] + base[1..], base[..3] + added + base[3..])
  expect merge(base, ours, theirs, (a, b) => a.trim() == b.trim()).merged()
    == ["# v2"] + theirs[1..]
}

test "a distant edit of ours doesn't change what they inserted" {
  found = merge_letters("a-b", "z-b", "a-xByb")
  expect found.merged() == "z-xByb".bytes
  expect shown_regions(found)
    == ["ours 0,0,0 a/z/a", "unchanged 1,1,1 -/-/-", "theirs 2,2,2 //xBy", "unchanged 2,2,5 b/b/b"]
}

test "an edit of ours that the equality ignores stays on its item" {
  expect merge_letters("a-b", "z-B", "a-xbyb").merged() == "z-xbyB".bytes
  expect merge_letters("a-xbyb", "z-xbyB", "a-b").merged() == "z-B".bytes
}

test "a shared change in another part doesn't change what they inserted" {
  found = merge_letters("ab-cd=e", "Xb-F-cd=e", "ab-F-cd=yEze")
  expect found.merged() == "Xb-F-cd=yEze".bytes
  expect shown_regions(found) == [
    "ours 0,0,0 a/X/a",
    "unchanged 1,1,1 b-/b-/b-",
    "shared 3,3,3 /F-/F-",
    "unchanged 3,5,5 cd=/cd=/cd=",
    "theirs 6,8,8 //yEz",
    "unchanged 6,8,11 e/e/e",
  ]
}

test "a conflict in another part doesn't move an edit of ours" {
  found = merge_letters("a-b", "p-B", "q-xbyb")
  expect found.conflict_count() == 1 and shown_regions(found)[0] == "conflict 0,0,0 a/p/q"
  expect found.settled([:ours]) == "p-xbyB".bytes
  expect found.settled([:theirs]) == "q-xbyB".bytes
}

test "what they insert before a million repeats is merged as they wrote it" {
  tens = List.filled(1_000_000, u8(10))
  (base, ours, theirs) = ([0, 50] + tens, [90, 50] + tens, [0, 50, 70, 11, 80] + tens)
  found = merge(base, ours, theirs, have_same_ten)
  expect found.regions.size == 4
  expect found.merged() == [90, 50, 70, 11, 80] + tens
}

// --- The limits that README.md lists ---

test "removing different ones of the same repeats counts as one change" {
  expect merged_text("a---b", "a--b", "a--b") == "a--b"
}

test "replacing different ones of the same repeats adds an item" {
  expect merged_text("00000000", "01000000", "00000010") == "010000010"
}

test "a change that both sides made is doubled if one script doesn't do what its author did" {
  expect merged_text("A--B--", "A--B--C--", "B--C--") == "B--C--C--"
}

test "the same rewrite can be a conflict if the two diffs keep different items" {
  expect merged_text("-bdaabad", "X-adaa", "-adaa") fails Conflicts { .. }
}

test "settling a needless conflict can give what neither side wrote" {
  found = merge_bytes("-bdaabad", "X-adaa", "-adaa")
  expect found.conflict_count() == 2
  expect found.settled([:ours, :ours]) == "X-adaa".bytes
  expect found.settled([:theirs, :theirs]) == "X-adada".bytes
}

test "an item that both sides move can appear twice" {
  expect merged_text("1234567", "4123567", "1235674") == "41235674"
}

test "if they move or delete an item, an edit of ours that the equality ignores is lost" {
  expect merge_letters("abc", "Abc", "bca").merged() == "bca".bytes
  expect merge_letters("abc", "Abc", "bc").merged() == "bc".bytes
}

// --- Generated sections of repeats. These tests know who edited each, and nothing of parts ---

data Section { base: List<u8>, ours: List<u8>, theirs: List<u8> }

// Five sections, in which a side makes the section's edit or none. We leave about one in
// `we_skip_one_in` alone, and there they edit further if `they_edit_more`. Seven items that occur
// nowhere else lie between each two, so no shortest script can mistake one section for another.
fn any_sections(seed: u32, we_skip_one_in: Int, they_edit_more: Bool) -> List<Section> {
  var rng = random.new(seed)
  List.filled_by(5, at => {
    (before, after) = edited_repeats(edit rng)
    (we_edit, they_edit) = (rng.below(we_skip_one_in) > 0, rng.below(3) > 0)
    their_edit = if they_edit_more and not we_edit {
      edited(edit rng, after, one_in: 4, first_new: 0, kinds: 4)
    } else {
      after
    }

    ending = List.filled_by(if at < 4 { 7 } else { 0 }, i => u8(10 * (at + 1) + i))
    Section {
      base: before + ending,
      ours: (if we_edit { after } else { before }) + ending,
      theirs: (if they_edit { their_edit } else { before }) + ending,
    }
  })
}

// Up to six items that repeat, before and after some are inserted or some are deleted.
fn edited_repeats(edit rng: random.Rng) -> (List<u8>, List<u8>) {
  kinds = 1 + rng.below(3)
  more = List.filled_by(rng.below(7), _ => u8(rng.below(kinds)))
  fewer = more.filter(_ => rng.below(3) > 0)
  if rng.below(2) == 0 { (fewer, more) } else { (more, fewer) }
}

fn whole_of(sections: [Section]) -> Section {
  Section {
    base: sections.flat_map(section => copy section.base),
    ours: sections.flat_map(section => copy section.ours),
    theirs: sections.flat_map(section => copy section.theirs),
  }
}

// The equality only sees the kind, so a test can tell just which item was merged.
data Marked { kind: u8, owner: Char, at: Int }

fn marked(kinds: [u8], owner: Char) -> List<Marked> {
  List.filled_by(kinds.size, at => Marked { kind: kinds[at], owner, at })
}

fn have_same_kind(a: Marked, b: Marked) -> Bool { a.kind == b.kind }

test "each change is merged once, whoever made it and whatever else they changed" (seed: u32) {
  sections = any_sections(seed, we_skip_one_in: 3, they_edit_more: false)
  whole = whole_of(sections)
  wanted = sections.flat_map(each => if each.ours == each.base { each.theirs } else { each.ours })
  expect merge(whole.base, whole.ours, whole.theirs, (a, b) => a == b).merged() == wanted
}

// This only knows what a user sees in their diff.
test "where only they edit, their inserted items are theirs and the kept ones ours" (seed: u32) {
  sections = any_sections(seed, we_skip_one_in: 2, they_edit_more: true)
  whole = whole_of(sections)
  (base, ours, theirs) =
    (marked(whole.base, 'b'), marked(whole.ours, 'o'), marked(whole.theirs, 't'))
  applied = diff(base, theirs, have_same_kind).apply(base)

  var wanted = List<Marked>(), x = 0, y = 0, z = 0
  for section in sections {
    if section.ours == section.base {
      for item in applied[z..][..section.theirs.size] {
        wanted.push(if item.owner == 'b' { ours[y + item.at - x] } else { item })
      }
    } else {
      wanted += ours[y..][..section.ours.size]
    }

    (x, y, z) = (x + section.base.size, y + section.ours.size, z + section.theirs.size)
  }

  expect merge(base, ours, theirs, have_same_kind).merged() == wanted
}

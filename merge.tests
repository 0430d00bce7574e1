import random
import ./helpers { comparisons }
import ./inputs {
  Digit, Gauge, Judge, PlainJudge, Ticket, all_words, count_from, edited, have_same_ten,
  is_same_letter, related,
}
import ./model { PlainRegion, Side, plain_merge }

fn merge_bytes(base: Str, ours: Str, theirs: Str) -> Merge<u8> {
  merge(base.bytes, ours.bytes, theirs.bytes, (a, b) => a == b)
}

fn regions_of(base: Str, ours: Str, theirs: Str) -> List<Text> {
  shown_regions(merge_bytes(base, ours, theirs))
}

// A region is shown by its kind, its three positions and its three lists of items.
fn shown_regions(found: Merge<u8>) -> List<Text> {
  found.regions.map(region => {
    items = [region.base, region.ours, region.theirs].map(each => each.utf8_lossy()).join("/")
    "{region.kind.name} {region.base_at},{region.ours_at},{region.theirs_at} {items}"
  })
}

test "changes that are apart belong to the side that made them" {
  expect regions_of("abcde", "aXXcde", "abcdY") == [
    "unchanged 0,0,0 a/a/a",
    "ours 1,1,1 b/XX/b",
    "unchanged 2,3,2 cd/cd/cd",
    "theirs 4,5,4 e/e/Y",
  ]
  expect merge_bytes("abcde", "aXXcde", "abcdY").conflict_count() == 0
}

test "changes that touch are judged together" {
  expect regions_of("abcd", "aXcd", "abYd")
    == ["unchanged 0,0,0 a/a/a", "conflict 1,1,1 bc/Xc/bY", "unchanged 3,3,3 d/d/d"]
}

test "a change that both sides made is shared, even if it leaves no items" {
  expect regions_of("abcde", "aXcd", "aXcde") == [
    "unchanged 0,0,0 a/a/a",
    "shared 1,1,1 b/X/X",
    "unchanged 2,2,2 cd/cd/cd",
    "ours 4,4,4 e//e",
  ]
  expect regions_of("abc", "ac", "ac")
    == ["unchanged 0,0,0 a/a/a", "shared 1,1,1 b//", "unchanged 2,1,1 c/c/c"]
}

test "three empty sequences have no regions" { expect regions_of("", "", "").is_empty() }

test "a conflict's common start is split off first, and then its common end" {
  expect regions_of("abc", "aPQSc", "aPRSc") == [
    "unchanged 0,0,0 a/a/a",
    "shared 1,1,1 /P/P",
    "conflict 1,2,2 b/Q/R",
    "shared 2,3,3 /S/S",
    "unchanged 2,4,4 c/c/c",
  ]
  expect regions_of("ab", "aPb", "aPPb")
    == ["unchanged 0,0,0 a/a/a", "shared 1,1,1 /P/P", "conflict 1,2,2 //P", "unchanged 1,2,3 b/b/b"]
}

test "one change that spans two of the other side's makes one conflict" {
  expect regions_of("abcdefghi", "agXi", "aYcdeZgWi") == [
    "unchanged 0,0,0 a/a/a",
    "conflict 1,1,1 bcdef//YcdeZ",
    "unchanged 6,1,6 g/g/g",
    "conflict 7,2,7 h/X/W",
    "unchanged 8,3,8 i/i/i",
  ]
  expect merge_bytes("abcdefghi", "agXi", "aYcdeZgWi").conflict_count() == 2
}

fn is_same_or_next(a: Int, b: Int) -> Bool { b == a or b == a + 1 }

test "the equality gets our item and then theirs" {
  expect merge([10], [20], [21], is_same_or_next).regions.map(region => region.kind) == [:shared]
  expect merge([10], [21], [20], is_same_or_next).regions.map(region => region.kind) == [:conflict]
}

test "an item that isn't equal to itself is a conflict" {
  numbers = [0.0 / 0.0]
  expect merge(numbers, numbers, numbers, (a, b) => a == b).conflict_count() == 1
}

fn merged_text(base: Str, ours: Str, theirs: Str) -> Text {
  merge_bytes(base, ours, theirs).merged().utf8_lossy()
}

test merged_text {
  "abcde", "aXXcde", "abcdY" => "aXXcdY"
  "abcde", "aXcd", "aXcde"   => "aXcd"
  "abc", "ac", "ac"          => "ac"
  "", "", ""                 => ""
}

test "there's no merged sequence while there are conflicts" {
  expect merged_text("abcd", "aXcd", "abYd") fails Conflicts { count: 1, first_base_at: 1 }
  expect merged_text("abcdefghi", "agXi", "aYcdeZgWi") fails Conflicts {
    count: 2,
    first_base_at: 1,
  }

  expect merged_text("abc", "XXabP", "XXabQ") fails Conflicts { count: 1, first_base_at: 2 }
  expect "{Conflicts { count: 2, first_base_at: 1 }}"
    == "the merge has 2 conflicts, starting at 1 in the base"
}

test "a conflict is settled by ours, by theirs or by any items" {
  found = merge_bytes("abcd", "aXcd", "abYd")
  expect found.settled([:ours]) == "aXcd".bytes
  expect found.settled([:theirs]) == "abYd".bytes
  expect found.settled([:items(['X', 'Y'])]) == "aXYd".bytes
  expect found.settled([:items([])]) == "ad".bytes
}

test "each conflict takes exactly one choice" {
  found = merge_bytes("abcdefghi", "agXi", "aYcdeZgWi")
  expect found.settled([:ours, :theirs]) == "agWi".bytes
  expect found.settled([:ours]) fails WrongChoiceCount { expected: 2, actual: 1 }
  expect found.settled([:ours, :ours, :ours]) fails WrongChoiceCount { expected: 2, actual: 3 }
  expect merge_bytes("ab", "Xab", "abY").settled([]) == "XabY".bytes
  expect "{WrongChoiceCount { expected: 2, actual: 1 }}" == "the merge needs 2 choices, and not 1"
}

test "a failure's message counts one conflict or choice, or none" {
  found = merge_bytes("abc", "aXc", "aYc")
  expect found.merged() fails conflicts
    and "{conflicts}" == "the merge has 1 conflict, starting at 1 in the base"
  expect found.settled([]) fails too_few and "{too_few}" == "the merge needs 1 choice, and not 0"
  expect merge_bytes("ab", "Xab", "abY").settled([:ours]) fails too_many
    and "{too_many}" == "the merge needs 0 choices, and not 1"
}

test "our items are used wherever the equality can't tell them from theirs" {
  found = merge("abcd".bytes, "AbXd".bytes, "aBxdE".bytes, is_same_letter)
  expect found.merged() == "AbXdE".bytes
  expect merge([10], [20], [21], is_same_or_next).merged() == [20]
}

test "accepted hunks are carried onto a sequence that has changed since" {
  base = "abcdefghij"
  proposal = diff(base.bytes, "aXcdefghYj".bytes, (a, b) => a == b)
  hunks = proposal.hunks(1)
  expect hunks.size == 2

  theirs = apply_hunks(base.bytes, hunks[1..]).utf8_lossy()
  expect theirs == "abcdefghYj"
  expect merged_text(base, "Zabcdefghij", theirs) == "ZabcdefghYj"
}

test "a million items with a hundred changes on each side" {
  base = List.filled_by(1_000_000, i => i)
  ours = base.map(i => if i % 10_000 == 0 { -1 } else { i })
  theirs = base.map(i => if i % 10_000 == 5000 { -2 } else { i })

  found = merge(base, ours, theirs, (a, b) => a == b)
  expect found.regions.map(region => region.kind)
    == List.filled_by(400, i => [RegionKind.ours, :unchanged, :theirs, :unchanged][i % 4])
  expect found.merged() == base.map(i => min(ours[i], theirs[i]))
}

test "an insertion that both sides made among repeats is merged once" {
  expect merged_text("ab-cd", "Xb-F-cd", "ab-F-cd") == "Xb-F-cd"
  expect regions_of("ab-cd", "Xb-F-cd", "ab-F-cd") == [
    "ours 0,0,0 a/X/a",
    "unchanged 1,1,1 b-/b-/b-",
    "shared 3,3,3 /F-/F-",
    "unchanged 3,5,5 cd/cd/cd",
  ]
  expect merged_text("ab-cd", "ab-F-cY", "Xb-F-cd") == "Xb-F-cY"
}

test "a deletion that both sides made among repeats is merged once" {
  expect merged_text("ab---cd", "Xb--cd", "ab--cY") == "Xb--cY"
  expect regions_of("ab---cd", "Xb--cd", "ab--cY").filter(region => region.starts_with("shared"))
    == ["shared 4,4,4 -//"]
  expect merged_text("ab-F-F-F-cd", "Xb-F-F-cd", "ab-F-F-cd") == "Xb-F-F-cd"
}

test "an insertion that both sides made among repeats is no conflict" {
  expect merged_text("ab--cd", "Xb--F--cY", "ab--F--cd") == "Xb--F--cY"
}

test "keeping an earlier item can split a side's change in two" {
  expect regions_of("ab-cd", "aB-F-cd", "ab-F-cd") == [
    "unchanged 0,0,0 a/a/a",
    "ours 1,1,1 b/B/b",
    "unchanged 2,2,2 -/-/-",
    "shared 3,3,3 /F-/F-",
    "unchanged 3,5,5 cd/cd/cd",
  ]
  expect merged_text("ab-cd", "aB-F-cd", "ab-F-cd") == "aB-F-cd"
}

test "different changes that meet once the earliest items are kept are a conflict" {
  expect regions_of("ab-cd", "Xb-F-cd", "ab-F-G-cd") == [
    "ours 0,0,0 a/X/a",
    "unchanged 1,1,1 b-/b-/b-",
    "shared 3,3,3 /F-/F-",
    "conflict 3,5,5 //G-",
    "unchanged 3,5,7 cd/cd/cd",
  ]
  expect regions_of("ab-cd", "Xb-F-cd", "ab-Yd") == [
    "ours 0,0,0 a/X/a",
    "unchanged 1,1,1 b-/b-/b-",
    "conflict 3,3,3 c/F-c/Y",
    "unchanged 4,6,4 d/d/d",
  ]
}

test "the same insertion in different places is two changes" {
  expect merged_text("abcd", "aFbcd", "abcFd") == "aFbcFd"
}

test "removing different ones of the same repeats counts as one change" {
  expect merged_text("a---b", "a--b", "a--b") == "a--b"
}

test "replacing different ones of the same repeats adds an item" {
  expect merged_text("00000000", "01000000", "00000010") == "010000010"
}

test "a change that both sides made is doubled if one script doesn't do what its author did" {
  expect merged_text("A--B--", "A--B--C--", "B--C--") == "B--C--C--"
}

test "an item that both sides move can appear twice" {
  expect merged_text("1234567", "4123567", "1235674") == "41235674"
}

test "if they move or delete an item, an edit of ours that the equality ignores is lost" {
  expect merge_letters("abc", "Abc", "bca").merged() == "bca".bytes
  expect merge_letters("abc", "Abc", "bc").merged() == "bc".bytes
}

test "settling a needless conflict can give what neither side wrote" {
  found = merge_bytes("-bdaabad", "X-adaa", "-adaa")
  expect found.conflict_count() == 2
  expect found.settled([:ours, :ours]) == "X-adaa".bytes
  expect found.settled([:theirs, :theirs]) == "X-adada".bytes
}

test "the same rewrite can be a conflict if the two diffs keep different items" {
  expect merged_text("-bdaabad", "X-adaa", "-adaa") fails Conflicts { .. }
}

test "a shared insertion among repeats has our items" {
  expect merge("ab-cd".bytes, "Xb-F-cd".bytes, "ab-f-cd".bytes, is_same_letter).merged()
    == "Xb-F-cd".bytes
}

// If the "B" were kept as the base's "b", the first would give "Xbb".
test "if either side has no edits, the other keeps what its diff does" {
  expect merge("ab".bytes, "ab".bytes, "XBb".bytes, is_same_letter).merged() == "XBb".bytes
  expect regions_of("ab", "ab", "Xbb") == ["theirs 0,0,0 a/a/Xb", "unchanged 1,1,2 b/b/b"]
  expect regions_of("ab", "Xbb", "ab") == ["ours 0,0,0 a/Xb/a", "unchanged 1,2,1 b/b/b"]
}

test "both sides delete one of a million repeats" {
  base = List.filled_by(1_000_002, i => if i == 0 { 0 } else if i <= 1_000_000 { 1 } else { 2 })
  theirs = base[..1] + base[2..]
  ours = theirs.map(item => if item == 0 { 9 } else { item })

  found = merge(base, ours, theirs, (a, b) => a == b)
  expect found.regions.map(
    region => (region.kind, region.base_at, region.ours_at, region.theirs_at)
  )
    == [
      (:ours, 0, 0, 0),
      (:unchanged, 1, 1, 1),
      (:shared, 1_000_000, 1_000_000, 1_000_000),
      (:unchanged, 1_000_001, 1_000_000, 1_000_000),
    ]
  expect found.merged() == ours
}

test "a line that only they added keeps its indentation" {
  base: List<Text> = ["# v1", "def send(mail):", "    check(mail)", "    return True"]
  added: List<Text> = [
    "    if mail.sent:",
    "        log(mail)",
    "        return True",
    "    post(mail)",
  ]
  (ours, theirs) = (["# v2"] + base[1..], base[..3] + added + base[3..])
  expect merge(base, ours, theirs, (a, b) => a.trim() == b.trim()).merged()
    == ["# v2"] + theirs[1..]
}

fn merge_letters(base: Str, ours: Str, theirs: Str) -> Merge<u8> {
  merge(base.bytes, ours.bytes, theirs.bytes, is_same_letter)
}

test "a distant edit of ours doesn't change what they inserted" {
  found = merge_letters("a-b", "z-b", "a-xByb")
  expect found.merged() == "z-xByb".bytes
  expect shown_regions(found)
    == ["ours 0,0,0 a/z/a", "unchanged 1,1,1 -/-/-", "theirs 2,2,2 //xBy", "unchanged 2,2,5 b/b/b"]
}

test "an edit of ours that the equality ignores stays on its item" {
  expect merge_letters("a-b", "z-B", "a-xbyb").merged() == "z-xbyB".bytes
  expect merge_letters("a-xbyb", "z-xbyB", "a-b").merged() == "z-B".bytes
}

test "a shared change in another part doesn't change what they inserted" {
  found = merge_letters("ab-cd=e", "Xb-F-cd=e", "ab-F-cd=yEze")
  expect found.merged() == "Xb-F-cd=yEze".bytes
  expect shown_regions(found) == [
    "ours 0,0,0 a/X/a",
    "unchanged 1,1,1 b-/b-/b-",
    "shared 3,3,3 /F-/F-",
    "unchanged 3,5,5 cd=/cd=/cd=",
    "theirs 6,8,8 //yEz",
    "unchanged 6,8,11 e/e/e",
  ]
}

test "a conflict in another part doesn't move an edit of ours" {
  found = merge_letters("a-b", "p-B", "q-xbyb")
  expect found.conflict_count() == 1 and shown_regions(found)[0] == "conflict 0,0,0 a/p/q"
  expect found.settled([:ours]) == "p-xbyB".bytes
  expect found.settled([:theirs]) == "q-xbyB".bytes
}

test "an insertion isn't split in a part that only its side edited" {
  expect regions_of("a-b", "a-xbyb", "z-b")
    == ["theirs 0,0,0 a/a/z", "unchanged 1,1,1 -/-/-", "ours 2,2,2 /xby/", "unchanged 2,5,2 b/b/b"]
  expect merged_text("a-b", "a-xbyb", "z-b") == "z-xbyb"
}

test "what they insert before a million repeats is merged as they wrote it" {
  tens = List.filled(1_000_000, u8(10))
  (base, ours, theirs) = ([0, 50] + tens, [90, 50] + tens, [0, 50, 70, 11, 80] + tens)
  found = merge(base, ours, theirs, have_same_ten)
  expect found.regions.size == 4
  expect found.merged() == [90, 50, 70, 11, 80] + tens
}

fn side_of(base: [u8], items: [u8], equal: fn(u8, u8) -> Bool) -> Side {
  var kept_at: List<Int?> = base.map(_ => none)
  for run in diff(base, items, equal).runs {
    if run.action is not :keep { continue }
    for i in 0..run.items.size { kept_at[run.before_at + i] = run.after_at + i }
  }

  Side { items, kept_at }
}

fn expect_plain_merge(base: [u8], ours: [u8], theirs: [u8], equal: fn(u8, u8) -> Bool) {
  found = merge(base, ours, theirs, equal)
  wanted = plain_merge(base, side_of(base, ours, equal), side_of(base, theirs, equal), equal)
  expect found.regions.size == wanted.size

  // The conflicts take each kind of choice in turn.
  var choices = List<Choice<u8>>(), items = List<u8>()
  for at, region in found.regions {
    PlainRegion { kind, start, end } = wanted[at]
    expect region.kind.name == kind and (region.base_at, region.ours_at, region.theirs_at) == start
    expect region.base == base[start.0..end.0]
    expect region.ours == ours[start.1..end.1] and region.theirs == theirs[start.2..end.2]

    if kind == "conflict" {
      turn = (choices.size + base.size) % 3
      choices.push([Choice<u8>.ours, :theirs, :items([255])][turn])
      items.extend([region.ours, region.theirs, [255]][turn])
    } else {
      items.extend(if kind == "theirs" { region.theirs } else { region.ours })
    }
  }

  expect found.conflict_count() == choices.size and found.settled(choices) == items
  if wanted.first_where(region => region.kind == "conflict") is some(first) {
    expect found.merged() fails refusal
      and refusal == Conflicts { count: choices.size, first_base_at: first.start.0 }
  } else {
    expect found.merged() == items
  }
}

test "every three short words have the regions of the plain version" {
  set_time_limit(120s)
  words = all_words("ab", 3) + all_words("abc", 2).filter(word => word.has('c'))
  for base in words {
    for ours in words {
      for theirs in words { expect_plain_merge(base, ours, theirs, (a, b) => a == b) }
    }
  }
}

test "any relation gives the regions of the plain version" (
  base: List<Digit>,
  ours: List<Digit>,
  theirs: List<Digit>,
  relation: u16,
) {
  expect_plain_merge(base, ours, theirs, (a, b) => related(relation, a, b))
}

// Unrelated sequences are mostly one conflict, but these have many regions of every kind.
test "edited versions have the regions of the plain version" (seed: u32, relation: u16) {
  var rng = random.new(seed)
  base = List.filled_by(rng.below(40), _ => u8(rng.below(4)))
  ours = edited(edit rng, base, one_in: 4, first_new: 0, kinds: 4)
  theirs =
    edited(edit rng, if rng.below(2) == 0 { base } else { ours }, one_in: 4, first_new: 0, kinds: 4)
  expect_plain_merge(base, ours, theirs, (a, b) => a == b)
  expect_plain_merge(base, ours, theirs, (a, b) => a == b or related(relation, a, b))
}

// This says what a user would miss, and knows nothing of regions.
test "a clean merge has both sides' insertions, and neither's deletions" (seed: u32) {
  var rng = random.new(seed)
  base = List.filled_by(12, i => u8(i))
  ours = edited(edit rng, base, one_in: 4, first_new: 100, kinds: 3)
  theirs = edited(edit rng, base, one_in: 4, first_new: 200, kinds: 3)
  merged = merge(base, ours, theirs, (a, b) => a == b).merged() catch _ { return }

  expect merged.filter(item => item < 100)
    == base.filter(item => ours.has(item) and theirs.has(item))
  expect merged.filter(item => item < 200) == ours.filter(item => item >= 100 or theirs.has(item))
  expect merged.filter(item => item is not 100..=199)
    == theirs.filter(item => item >= 200 or ours.has(item))
}

// Up to six items that repeat, before and after some are inserted or some are deleted.
fn edited_repeats(edit rng: random.Rng) -> (List<u8>, List<u8>) {
  kinds = 1 + rng.below(3)
  more = List.filled_by(rng.below(7), _ => u8(rng.below(kinds)))
  fewer = more.filter(_ => rng.below(3) > 0)
  if rng.below(2) == 0 { (fewer, more) } else { (more, fewer) }
}

fn ending_of(section: Int) -> List<u8> {
  List.filled_by(if section < 5 { 7 } else { 0 }, i => u8(10 * section + i))
}

// This knows who edited each section, and nothing of scripts. Seven items that occur nowhere else
// lie between each two, so no shortest script can mistake one section for another.
test "each change is merged once, whoever made it and whatever else they changed" (seed: u32) {
  var rng = random.new(seed)
  var base = List<u8>(), ours = List<u8>(), theirs = List<u8>(), wanted = List<u8>()
  for section in 1..=5 {
    (before, after) = edited_repeats(edit rng)
    (we_edit, they_edit) = (rng.below(3) > 0, rng.below(3) > 0)
    ending = ending_of(section)
    base += before + ending
    ours += (if we_edit { after } else { before }) + ending
    theirs += (if they_edit { after } else { before }) + ending
    wanted += (if we_edit or they_edit { after } else { before }) + ending
  }

  expect merge(base, ours, theirs, (a, b) => a == b).merged() == wanted
}

// The equality only sees the kind, so a test can tell just which item was merged.
data Marked { kind: u8, owner: Char, at: Int }

fn marked(kinds: [u8], owner: Char) -> List<Marked> {
  List.filled_by(kinds.size, at => Marked { kind: kinds[at], owner, at })
}

fn have_same_kind(a: Marked, b: Marked) -> Bool { a.kind == b.kind }

// This has the same sections, and only knows what a user sees in their diff.
test "where only they edit, their inserted items are theirs and the kept ones ours" (seed: u32) {
  var rng = random.new(seed)
  var base = List<u8>(), ours = List<u8>(), theirs = List<u8>()
  var starts: List<(Int, Int, Int)> = [(0, 0, 0)]
  for section in 1..=5 {
    (before, after) = edited_repeats(edit rng)
    (we_edit, they_edit) = (rng.below(2) == 0, rng.below(3) > 0)
    their_edit = if we_edit {
      after
    } else {
      edited(edit rng, after, one_in: 4, first_new: 0, kinds: 4)
    }

    base += before + ending_of(section)
    ours += (if we_edit { after } else { before }) + ending_of(section)
    theirs += (if they_edit { their_edit } else { before }) + ending_of(section)
    starts.push((base.size, ours.size, theirs.size))
  }

  (base_items, our_items, their_items) = (marked(base, 'b'), marked(ours, 'o'), marked(theirs, 't'))
  applied = diff(base_items, their_items, have_same_kind).apply(base_items)
  var wanted = List<Marked>()
  for section in 1..=5 {
    ((x, y, z), (x_end, y_end, z_end)) = (starts[section - 1], starts[section])
    if ours[y..y_end] == base[x..x_end] {
      wanted += applied[z..z_end].map(item => if item.owner == 'b' {
        our_items[y + item.at - x]
      } else {
        item
      })
    } else {
      wanted += our_items[y..y_end]
    }
  }

  expect merge(base_items, our_items, their_items, have_same_kind).merged() == wanted
}

// Items in the same ten are equal, so a side can differ from the base and have no edits.
test "if only one side has edits, the merge is that side's" (base: List<Digit>, other: List<u8>) {
  tens = base.map(digit => digit * 10)
  (alike, side) = (tens.map(item => item + 1), other.map(item => item % 40))
  expect merge(tens, side, alike, have_same_ten).merged() == side
  expect merge(tens, tens, side, have_same_ten).merged()
    == diff(tens, side, have_same_ten).apply(tens)
}

test "items that can't be copied, or have to stay on one thread, have regions" {
  (none_left, tickets) = (List<Ticket>(), [Ticket { id: 1 }, Ticket { id: 2 }])
  found = merge(tickets, tickets[1..], none_left, (a, b) => a.id == b.id)
  expect found.conflict_count() == 1 and found.regions[0].ours[0].id == 2

  gauges = [Gauge(1)]
  expect merge(gauges, gauges, gauges, (a, b) => a.id == b.id).regions[0].kind is :unchanged
}

with Judge = PlainJudge {}

// Replaces every 50th item with a block that has `middle` among 20 others.
fn with_blocks(items: [Int], middle: Int) -> List<Int> {
  block = List.filled_by(21, i => if i == 10 { middle } else { -1 })
  items.flat_map(item => if item % 50 == 7 { copy block } else { [item] })
}

test "beyond its two diffs, a merge only compares each edit, and the items that both sides changed" {
  base = count_from(0, 500)
  (ours, theirs) = (with_blocks(base, -2), with_blocks(base, each(-2, -3)))
  in_diffs = comparisons(base, ours) + comparisons(base, theirs)
  edits = 2 * 10 * (1 + 21)

  earlier = Judge.same.calls.size
  _ = merge(base, ours, theirs, (a, b) => Judge.same(a, b))
  expect Judge.same.calls.size - earlier <= in_diffs + edits + 10 * 22  // A middle may count twice.
}

// Each diff keeps the last 300 zeros, and the merge moves every one of them back by 100.
test "keeping the earliest of many repeats takes a linear number of comparisons" {
  (more, fewer) = (List.filled(400, 0), List.filled(300, 0))
  (before, after) = if each(true, false) { (more, fewer) } else { (fewer, more) }
  (base, ours, theirs) = ([1] + before, [2] + after, [3] + after)
  in_diffs = comparisons(base, ours) + comparisons(base, theirs)

  earlier = Judge.same.calls.size
  found = merge(base, ours, theirs, (a, b) => Judge.same(a, b))
  expect Judge.same.calls.size - earlier <= in_diffs + 2 * base.size + ours.size + theirs.size
  expect found.regions.map(region => region.kind) == [:conflict, :unchanged, :shared]
}

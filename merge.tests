fn merge_bytes(base: Str, ours: Str, theirs: Str) -> Merge<u8> {
  merge(base.bytes, ours.bytes, theirs.bytes, (a, b) => a == b)
}

// A region is shown by its kind, its three positions and its three lists of items.
fn regions_of(base: Str, ours: Str, theirs: Str) -> List<Text> {
  merge_bytes(base, ours, theirs).regions.map(region => {
    items = [region.base, region.ours, region.theirs].map(each => each.utf8_lossy()).join("/")
    "{region.kind.name} {region.base_at},{region.ours_at},{region.theirs_at} {items}"
  })
}

test "changes that are apart belong to the side that made them" {
  expect regions_of("abcde", "aXXcde", "abcdY") == [
    "unchanged 0,0,0 a/a/a",
    "ours 1,1,1 b/XX/b",
    "unchanged 2,3,2 cd/cd/cd",
    "theirs 4,5,4 e/e/Y",
  ]
  expect merge_bytes("abcde", "aXXcde", "abcdY").conflict_count() == 0
}

test "changes that touch are judged together" {
  expect regions_of("abcd", "aXcd", "abYd")
    == ["unchanged 0,0,0 a/a/a", "conflict 1,1,1 bc/Xc/bY", "unchanged 3,3,3 d/d/d"]
}

test "a change that both sides made is shared, even if it leaves no items" {
  expect regions_of("abcde", "aXcd", "aXcde") == [
    "unchanged 0,0,0 a/a/a",
    "shared 1,1,1 b/X/X",
    "unchanged 2,2,2 cd/cd/cd",
    "ours 4,4,4 e//e",
  ]
  expect regions_of("abc", "ac", "ac")
    == ["unchanged 0,0,0 a/a/a", "shared 1,1,1 b//", "unchanged 2,1,1 c/c/c"]
}

test "three empty sequences have no regions" { expect regions_of("", "", "").is_empty() }

test "a conflict's common start is split off first, and then its common end" {
  expect regions_of("abc", "aPQSc", "aPRSc") == [
    "unchanged 0,0,0 a/a/a",
    "shared 1,1,1 /P/P",
    "conflict 1,2,2 b/Q/R",
    "shared 2,3,3 /S/S",
    "unchanged 2,4,4 c/c/c",
  ]
  expect regions_of("ab", "aPb", "aPPb")
    == ["unchanged 0,0,0 a/a/a", "shared 1,1,1 /P/P", "conflict 1,2,2 //P", "unchanged 1,2,3 b/b/b"]
}

test "one change that spans two of the other side's makes one conflict" {
  expect regions_of("abcdefghi", "agXi", "aYcdeZgWi") == [
    "unchanged 0,0,0 a/a/a",
    "conflict 1,1,1 bcdef//YcdeZ",
    "unchanged 6,1,6 g/g/g",
    "conflict 7,2,7 h/X/W",
    "unchanged 8,3,8 i/i/i",
  ]
  expect merge_bytes("abcdefghi", "agXi", "aYcdeZgWi").conflict_count() == 2
}

fn is_same_or_next(a: Int, b: Int) -> Bool { b == a or b == a + 1 }

test "the equality gets our item and then theirs" {
  expect merge([10], [20], [21], is_same_or_next).regions.map(region => region.kind) == [:shared]
  expect merge([10], [21], [20], is_same_or_next).regions.map(region => region.kind) == [:conflict]
}

test "an item that isn't equal to itself is a conflict" {
  numbers = [0.0 / 0.0]
  expect merge(numbers, numbers, numbers, (a, b) => a == b).conflict_count() == 1
}

fn merged_text(base: Str, ours: Str, theirs: Str) -> Text {
  merge_bytes(base, ours, theirs).merged().utf8_lossy()
}

test merged_text {
  "abcde", "aXXcde", "abcdY" => "aXXcdY"
  "abcde", "aXcd", "aXcde"   => "aXcd"
  "abc", "ac", "ac"          => "ac"
  "", "", ""                 => ""
}

test "there's no merged sequence while there are conflicts" {
  expect merged_text("abcd", "aXcd", "abYd") fails Conflicts { count: 1, first_base_at: 1 }
  expect merged_text("abcdefghi", "agXi", "aYcdeZgWi") fails Conflicts {
    count: 2,
    first_base_at: 1,
  }

  expect merged_text("abc", "XXabP", "XXabQ") fails Conflicts { count: 1, first_base_at: 2 }
  expect "{Conflicts { count: 2, first_base_at: 1 }}"
    == "the merge has 2 conflicts, starting at 1 in the base"
}

test "a conflict is settled by ours, by theirs or by any items" {
  found = merge_bytes("abcd", "aXcd", "abYd")
  expect found.settled([:ours]) == "aXcd".bytes
  expect found.settled([:theirs]) == "abYd".bytes
  expect found.settled([:items(['X', 'Y'])]) == "aXYd".bytes
  expect found.settled([:items([])]) == "ad".bytes
}

test "each conflict takes exactly one choice" {
  found = merge_bytes("abcdefghi", "agXi", "aYcdeZgWi")
  expect found.settled([:ours, :theirs]) == "agWi".bytes
  expect found.settled([:ours]) fails WrongChoiceCount { expected: 2, actual: 1 }
  expect found.settled([:ours, :ours, :ours]) fails WrongChoiceCount { expected: 2, actual: 3 }
  expect merge_bytes("ab", "Xab", "abY").settled([]) == "XabY".bytes
  expect "{WrongChoiceCount { expected: 2, actual: 1 }}" == "the merge needs 2 choices, and not 1"
}

test "our items are used wherever the equality can't tell them from theirs" {
  found =
    merge("abcd".bytes, "AbXd".bytes, "aBxdE".bytes, (a, b) => a.lower_ascii() == b.lower_ascii())
  expect found.merged() == "AbXdE".bytes
  expect merge([10], [20], [21], is_same_or_next).merged() == [20]
}

test "accepted hunks are carried onto a sequence that has changed since" {
  base = "abcdefghij"
  proposal = diff(base.bytes, "aXcdefghYj".bytes, (a, b) => a == b)
  hunks = proposal.hunks(1)
  expect hunks.size == 2

  theirs = apply_hunks(base.bytes, hunks[1..]).utf8_lossy()
  expect theirs == "abcdefghYj"
  expect merged_text(base, "Zabcdefghij", theirs) == "ZabcdefghYj"
}

test "a million items with a hundred changes on each side" {
  base = List.filled_by(1_000_000, i => i)
  ours = base.map(i => if i % 10_000 == 0 { -1 } else { i })
  theirs = base.map(i => if i % 10_000 == 5000 { -2 } else { i })

  found = merge(base, ours, theirs, (a, b) => a == b)
  expect found.regions.map(region => region.kind)
    == List.filled_by(400, i => [RegionKind.ours, :unchanged, :theirs, :unchanged][i % 4])
  expect found.merged() == base.map(i => min(ours[i], theirs[i]))
}

import random
import sim
import tasks
import ./helpers { diff_bytes, expect_rows, rows_of, shown }
import ./inputs { Digit, all_words, edited, pair_from, related }
import ./model { plain_hunks }

fn hunks_of(before: Str, after: Str, context: Context) -> Text {
  diff_bytes(before, after).hunks(context).map(hunk => shown(hunk.runs)).join(" | ")
}

test hunks_of {
  "", "", 3                       => ""
  "abc", "abc", 3                 => ""
  "", "abc", 3                    => "+abc"
  "abcdefg", "abcXefg", 0         => "-d +X"
  "abcdefg", "abcXefg", 2         => "=bc -d +X =ef"
  "abcdefg", "abcXefg", 9         => "=abc -d +X =efg"
  "XabcY", "abc", 2               => "-X =abc -Y"   // The contexts overlap.
  "XabcdY", "abcd", 2             => "-X =abcd -Y"  // They touch.
  "XabcdeY", "abcde", 2           => "-X =ab | =de -Y"
  "aXbYc", "abc", Int.max_value() => "=a -X =b -Y =c"
}

test "a negative context panics" {
  sim.allow_panics(1)
  context = each(-1, Int.min_value())
  expect tasks.isolated(() => diff_bytes("ab", "b").hunks(context).size) fails tasks.StopReport {
    reason: :panic,
    ..,
  }
}

fn expect_plain_hunks(before: [u8], after: [u8], context: Context) {
  script = diff(before, after, (a, b) => a == b)
  hunks = script.hunks(context)
  expect_rows(hunks, plain_hunks(rows_of(script.runs), context, _ => false))
  expect apply_hunks(before, hunks) == after
}

test "every short pattern of changes has the hunks of the plain version" {
  for pattern in all_words("=-+", 7) {
    (before, after) = pair_from(pattern)
    for context in 0..=3 { expect_plain_hunks(before, after, context) }
  }
}

test "any script has the hunks of the plain version" (
  before: List<Digit>,
  after: List<Digit>,
  context: Digit,
) {
  expect_plain_hunks(before, after, context)
}

test "all the hunks give what the script does, for any relation" (
  before: List<Digit>,
  after: List<Digit>,
  relation: u16,
  context: Context,
) {
  script = diff(before, after, (a, b) => related(relation, a, b))
  expect apply_hunks(before, script.hunks(context)) == script.apply(before)
}

test "hunks are applied by position, whatever the items are" {
  expect apply_hunks("xyz".bytes, diff_bytes("abc", "abd").hunks(1)) == "xyd".bytes
}

test "an empty list of hunks gives back a sequence of any size" {
  expect apply_hunks("wxyz".bytes, diff_bytes("abc", "abd").hunks(1)[..0]) == "wxyz".bytes
}

test "a hunk that's left out leaves its items as they were" {
  before = "a12345b12345c"
  hunks = diff_bytes(before, "12345BB12345CCC").hunks(each(0..=2))
  expect apply_hunks(before.bytes, hunks[..0]) == before.bytes
  expect apply_hunks(before.bytes, hunks[1..2]) == "a12345BB12345c".bytes
  expect apply_hunks(before.bytes, [hunks[0], hunks[2]]) == "12345b12345CCC".bytes
}

test "hunks from different scripts can be applied together, unless they touch" {
  before = "abcdefgh"
  (ours, theirs) = (diff_bytes(before, "XYabDefgh"), diff_bytes(before, "abcdeFghZ"))
  mixed = ours.hunks(0) + theirs.hunks(0)
  expect apply_hunks(before.bytes, mixed) == "XYabDeFghZ".bytes
  expect apply_hunks(before.bytes, theirs.hunks(0) + ours.hunks(0)) fails OutOfOrder { index: 2 }

  // Both contexts have the e.
  expect apply_hunks(before.bytes, ours.hunks(1) + theirs.hunks(1)) fails OutOfOrder { index: 1 }

  // One ends where the other starts.
  next = diff_bytes(before, "abcdEfgh")
  expect apply_hunks(before.bytes, ours.hunks(0) + next.hunks(0)) fails OutOfOrder { index: 2 }

  // It's for another sequence.
  longer = diff_bytes("abcdefghi", "abcdefgh")
  expect apply_hunks(before.bytes, ours.hunks(0) + longer.hunks(0)) fails WrongSize {
    expected: 9,
    actual: 8,
  }
}

test "hunks from different scripts can apply a shared change twice" {
  (ours, theirs) = (diff_bytes("ab-cd", "Xb-F-cd"), diff_bytes("ab-cd", "ab-F-cd"))
  expect apply_hunks("ab-cd".bytes, ours.hunks(0) + theirs.hunks(0)) == "Xb-F-F-cd".bytes
}

// A script's hunk, with the part of its second sequence that it stands for.
data Patch { hunk: Hunk<u8>, items: [u8] }

test "any choice of two scripts' hunks replaces just their items, or is refused" (seed: u32) {
  var rng = random.new(seed)
  before = List.filled_by(30, i => u8(i))
  ours = edited(edit rng, before, one_in: 10, first_new: 100, kinds: 100)
  theirs = edited(edit rng, before, one_in: 10, first_new: 100, kinds: 100)
  our_script = diff(before, ours, (a, b) => a == b)
  their_script = diff(before, theirs, (a, b) => a == b)
  patches = our_script.hunks(rng.below(2))
      .map(hunk => Patch { hunk, items: ours[hunk.after_at..][..hunk.after_size] })
    + their_script.hunks(rng.below(2))
      .map(hunk => Patch { hunk, items: theirs[hunk.after_at..][..hunk.after_size] })
  chosen = patches.filter(_ => rng.below(3) > 0).sorted_by(patch => patch.hunk.before_at)
  hunks = chosen.map(patch => patch.hunk)

  for index in 1..hunks.size {
    if hunks[index].before_at <= hunks[index - 1].before_at + hunks[index - 1].before_size {
      expect apply_hunks(before, hunks) fails refusal
        and refusal is OutOfOrder(found)
        and found.index == index
      return
    }
  }

  var expected = copy before
  for patch in reverse chosen {
    start = patch.hunk.before_at
    expected.replace_range(start, start + patch.hunk.before_size, patch.items)
  }

  expect apply_hunks(before, hunks) == expected
}

test "hunks are refused if they're swapped, repeated or for another size" {
  hunks = diff_bytes("ab", "XabY").hunks(0)
  expect apply_hunks("ab".bytes, hunks.reversed()) fails OutOfOrder { index: 1 }
  expect apply_hunks("ab".bytes, [hunks[0], hunks[0]]) fails OutOfOrder { index: 1 }
  expect apply_hunks("a".bytes, hunks) fails WrongSize { expected: 2, actual: 1 }
  expect apply_hunks("abc".bytes, hunks) fails WrongSize { expected: 2, actual: 3 }
  expect "{OutOfOrder { index: 1 }}" == "hunk 1 doesn't come after the hunk before it"
}

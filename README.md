# myers
This Stet package compares two sequences of any type, and finds the fewest deletions and insertions that turn the first into the second. You decide when two items are equal, so it can ignore case or compare only ids. A review tool can use it to show changed lines, and a list view to work out which rows to update. It can also merge two edited versions of one sequence.

## Making a diff
Add the package to your program with `stet add PATH/TO/THIS/FOLDER libs/myers`. Then give `diff` two sequences and an equality. It returns a *script*, which says what to keep, delete and insert. A script's changes can be grouped into *hunks*, which have some kept items around them as context.

```stet
import libs/myers

fn main() {
  before = ["Red", "Green", "Blue", "Gray"]
  after = ["RED", "Pink", "BLUE", "GRAY"]
  script = myers.diff(before, after, (a, b) => a.equals_no_case_ascii(b))

  for hunk in script.hunks(1) {
    for run in hunk.runs { Console.print("{run.action.name} {run.items}") }
  }

  Console.print("{script.apply(before)}")
}
```

It prints the one hunk, and then the result of applying the script:

```text
keep ["Red"]
delete ["Green"]
insert ["Pink"]
keep ["Blue"]
["Red", "Pink", "Blue", "Gray"]
```

demo/main.stet has a small review tool and a list view. Build it with `stet build demo/main.stet -o tmp/demo`.

| Call | What it gives |
|-|-|
| `diff(before, after, equal)` | A shortest script. `equal` gets an item of `before` and then one of `after`. It has to be pure, but needn't be symmetric or transitive. |
| `script.runs` | The runs, in order. Each has an `action` (`:keep`, `:delete` or `:insert`), its `items`, and its position in each sequence, from 0: `before_at` to `before_end()`, and `after_at` to `after_end()`. |
| `script.edit_count()` | The number of *edits*, which are the items that are inserted or deleted. |
| `script.apply(before)` | The second sequence, as a new list. |
| `script.hunks(context)` | The hunks, each with `runs`, `before_at`, `before_size`, `after_at` and `after_size`. |
| `script.hunks_with_headings(context, is_heading)` | Hunks that also show each change's heading. |
| `apply_hunks(before, hunks)` | The first sequence with just those hunks applied, such as the ones that a reviewer accepted. It fails with `OutOfOrder` if they're swapped or repeated, or if two from different scripts overlap or touch, context included. |

- **A script borrows both sequences,** so no item is copied until you apply it, and it can't outlive them. Hunks borrow their script too, so a function has to return the script, and leave `hunks` to its caller.
- **Kept items come from the first sequence,** so they keep whatever the equality ignored. The item that matched `run.items[i]` is `after[run.after_at + i]`.
- **Ties are always broken the same way.** A common start is kept first, and then a common end. Where items are replaced, the deletion comes before the insertion.
- **A hunk shows `context` kept items on each side,** or all that there are. Changes share a hunk just if their contexts would overlap or touch, so that at most twice the context lies between them. A negative context is the caller's mistake, and panics at the call.
- **Applying goes by position.** A sequence of another size fails with `WrongSize`, but the items aren't compared again. Hunks from different scripts can also apply a shared change twice. So if the sequence has changed, or there are two scripts, merge instead.

## Headings
To show which function or chapter each change is in, give a test that says whether an item is a heading:

```stet
import libs/myers

fn main() {
  before = ["# Tea", "Boil.", "# Pancakes", "2 eggs", "flour", "milk", "salt", "Whisk.", "Fry."]
  after = ["# Tea", "Boil.", "# Pancakes", "2 eggs", "flour", "milk", "Whisk.", "Fry."]
  script = myers.diff(before, after, (a, b) => a == b)

  for hunk in script.hunks_with_headings(1, line => line.starts_with("#")) {
    for run in hunk.runs { Console.print("{run.action.name} {run.items.join(", ")}") }
  }
}
```

```text
keep # Pancakes, 2 eggs, flour, milk
delete salt
keep Whisk.
```

- A *change* is a deletion, an insertion, or a deletion with the insertion that replaces it. **Its heading is the nearest item before it in the first sequence that your test accepts.** But if the first item that it deletes is a heading, that one is its heading.
- The context before a change reaches back just to its heading, and includes it. If the heading is nearer than `context`, or there's none, the change gets the usual context. The context after it is as usual.
- Contexts that would overlap or touch still share a hunk, so **all the changes under one heading are in one hunk,** however far apart they are, and are applied or left out together.
- Your test has to be pure. It's only given items of the first sequence, each at most twice, so an inserted item is never a heading.

## Merging
A merge takes a base and two versions of it, ours and theirs. To carry accepted hunks onto a file that has changed since, apply them to the base that they were made from, and merge that with the file:

```stet
import libs/myers

fn same_line(a: Str, b: Str) -> Bool { a.equals_no_case_ascii(b) }

fn main() {
  base = ["2 eggs", "flour", "milk", "salt", "Whisk.", "Fry."]
  proposal = ["3 eggs", "flour", "milk", "salt", "WHISK.", "Fry.", "Serve."]
  current = ["Pancakes", "2 eggs", "Flour", "milk", "salt", "Whisk.", "Fry."]

  // The reviewer accepts only the second hunk, which adds "Serve.".
  script = myers.diff(base, proposal, same_line)
  accepted = myers.apply_hunks(base, script.hunks(1)[1..])

  merge = myers.merge(base, current, accepted, same_line)
  lines = merge.merged() catch conflicts {
    Log.line("{conflicts}")
    return
  }

  Console.print(lines.join(" / "))
}
```

```text
Pancakes / 2 eggs / Flour / milk / salt / Whisk. / Fry. / Serve.
```

**Their differences that the equality ignores aren't carried over,** like "WHISK." here. Ours stay in any item that both sides keep, like "Flour".

| Call | What it gives |
|-|-|
| `merge(base, ours, theirs, equal)` | A merge, in which each side's changes come from `diff(base, side, equal)`. Where the sides are compared with each other, `equal` gets our item first. It borrows the three sequences, copies no item, and can't outlive them. |
| `merge.regions` | The regions, in order. Each has a `kind`, its items in `base`, `ours` and `theirs`, and its positions from 0 in `base_at`, `ours_at` and `theirs_at`. |
| `merge.conflict_count()` | The number of regions that are conflicts. |
| `merge.merged()` | The merged sequence, as a new list. If there are conflicts, it fails with `Conflicts`, which has their `count` and `first_base_at`. |
| `merge.settled(choices)` | The merged sequence, given a choice for each conflict, in order: `:ours`, `:theirs` or `:items(list)`. With too few or too many, it fails with `WrongChoiceCount`. |

| Kind of region | Who changed it | Whose items are merged |
|-|-|-|
| `:unchanged` | Neither side | Ours |
| `:ours` | Only we did | Ours |
| `:theirs` | Only they did | Theirs |
| `:shared` | Both, and their items are equal pair by pair. There may be none | Ours |
| `:conflict` | Both, and their items differ | You choose |

### Limits of a merge
Here each letter, digit or dash is an item, and the sequences are in the order base, ours, theirs.
- **A shortest script isn't always what its author did, so a merge with no conflict can still double, drop or misplace a change.** With "A--B--", "A--B--C--" and "B--C--", both sides added "C--". But their script replaces A with B and B with C, so the merge is "B--C--C--".
- **If each side meant to add or remove a different one of the same repeats, that counts as one shared change.** If we remove the first dash of "a---b" and they remove the last, the merge is "a--b". Replacing one counts as removing it, so "00000000", "01000000" and "00000010" merge to "010000010", which is an item longer.
- A merge doesn't choose between equally short scripts that keep different items. So now and then a stretch that both sides rewrote alike is still a conflict, as with "-bdaabad", "X-adaa" and "-adaa". Settling such a needless conflict can give what neither side wrote.
- It doesn't recognize moves, so a row that both sides move can appear twice.
- If they move or delete an item, any edit of ours to it that the equality ignores is lost.

## Speed
The search is the linear-space form of the Myers algorithm. Its time grows with the combined length times the number of edits. It never settles for a longer script to save time, so limit the size of input that you don't trust. Finding hunks with headings takes time linear in the two lengths. Finding a merge's regions takes the time of its two diffs, and then time linear in the three lengths.

Working memory is at most a few hundred bytes for each edit, on top of about 1 MB that's only touched as it's needed. A diff runs on your own thread, so to use more cores, compare several pairs at once with `parallel.map`.

The first four times are from bench/load.stet, and include the hunks or applying the script. The rest are for integers, as in bench/main.stet.

| Work | Edits | Time |
|-|-:|-:|
| 2,000 source files of 100 to 5,000 lines | 675,000 | 0.4 s |
| Two files of 100,000 lines | 54,000 | 0.6 s |
| A rewritten file of 10,000 lines | 17,000 | 0.26 s |
| 100 refreshes of a list of 50,000 rows | 67,000 | 0.2 s |
| A million items, 100 replaced | 200 | 2 ms |
| Finding that script's hunks with headings | 200 | under 1 ms |
| A million items, 10,000 replaced | 20,000 | 110 ms |
| A million items against 10 others | 1,000,010 | 65 ms |
| 20,000 items each, nothing in common | 40,000 | 230 ms |
| Merging a million items, 100 replaced on each side | 400 | 5 ms |

## What's proved
These promises are proved of the code that you call, with its fast search.

**Scripts**
- Applying a script to the first sequence gives the second: each item is the second's own, or one that the equality accepts in its place.
- No script has fewer edits, and their number agrees with the slow table-based method.
- The runs follow on from each other, cover both sequences, and hold the items at their positions. None is empty, neighbors have different actions, and no deletion directly follows an insertion.

**Hunks,** for any context from 0 up, and with any test for headings or none
- Applying them all gives exactly what the script does.
- Each change is in a hunk, together with any heading that it has and everything between them. No item of either sequence is in two hunks.
- A hunk has just the context, and just the changes, that the rules above give it. Its positions and sizes are right for both sequences, and its runs hold the items that are there.
- If the test accepts no item of the first sequence, the hunks are exactly those of `hunks`.
- `apply_hunks` succeeds just if the hunks, from whatever scripts, are for a sequence of that size, are in order and don't touch. It then replaces each one's items and leaves the rest.

**Merges,** which work from one script for each side
- Each script turns the base into its side with the fewest edits. If either side has no edits, they're the two that `diff` gives.
- The regions cover each of the three sequences once, in order, and hold the items at their positions. None is empty in all three.
- Each region's kind is true of the two scripts, as the table of kinds says. Unchanged regions take turns with the others, and no other has a base item that both sides keep. Shared items that are split off a conflict are equal pair by pair, but otherwise count as part of it here.
- `merged` fails just if there's a conflict, and `settled` just if there isn't exactly one choice for each. Otherwise you get the items that the table of kinds names.
- If there's no conflict, an edit of ours and one of theirs that overlap or touch lie wholly in one shared region, whose items are merged once.
- In a part of the base (see the last section) where only one diff has edits, each script keeps just the pairs that its diff does. If that diff is theirs, each item that it inserts is merged exactly as they wrote it, and each that it keeps is exactly ours. Finding which items are fixed, and so where the parts are, is only tested.
- If their script has no edits, you get exactly ours. If ours is the base itself and has no edits, you get exactly what applying their script gives.

**Ending and panics**
- `diff` and `merge` end, and don't panic unless the equality does, or the stack or memory runs out.
- `edit_count`, `apply`, `apply_hunks`, `conflict_count`, `merged` and `settled` never panic. Nor do `hunks` and `hunks_with_headings`, unless the context is negative or your test panics.

**Where the proofs stop**
- In a merge, a side's changes are those of its script. So **it isn't proved that a change which both authors made is merged once,** and the limits of a merge show that it isn't always.
- The proofs are checked for sequences of Int, of any length, with any relation as the equality and any set of items as the headings. Other types run the same generic code. A claim on your own function that calls `diff` or `merge` has the proofs that it rests on checked for your type. That takes a minute or so, and needs an equality that can't panic. slow/claims.sh has an example.
- The stack's depth isn't proved, so a program under `must not panic` can't call `diff` or `merge`. One under `must only panic explicitly` can.

proved.stet and the claims on the calls state these promises, and proofs/ has the reasons.

## What's only tested
- **The choice among equally short scripts** is checked on examples, and keeping a common start and end on generated edits. `diff` is also compared with the plain search in plain.stet on every pair of short words, on generated edits and relations, and on the benchmark's load. Small limits make short sequences go through the code that long ones do.
- **The finer rules of merging** are checked against a plain version, on every three short words and on generated edits and relations. Only those tests show that the earliest items are kept where both sides have edits, that a stretch makes at most one conflict, and how much is split off it.
- **Edits that are far apart** are checked on generated repeats, with unchanged items that don't repeat between them. The same insertion or deletion is then merged once, and our edits elsewhere don't change which items are merged where only they have edits.
- **Time** is checked by counting comparisons, including for repeating items with over a thousand edits, and for what a merge compares beyond its two diffs. So is which items a test for headings is given, and how often.
- **Memory** is measured for diffs of up to four million items or 300,000 edits, for hunks with headings, and for two merges of four million items (test/memory.sh). Each is allowed 8 MB, and 300 bytes for each edit.
- **Failures** are checked on examples, for which one `apply_hunks` reports and for the numbers in each.
- **Using the package** is checked by adding it to a program (test/install.sh), by resting a claim there on `diff`, `hunks_with_headings` and `merge` (slow/claims.sh), and by running this page's three examples (test/readme.sh).

## The finer rules of merging
### Which items each side changed
Among repeating items, the sequences can't always show which one was edited. So **where both sides have edits, each keeps as many items as its diff does, but the earliest that it can.** A diff's kept pairs are taken in order:
1. The pair's base item becomes the first one, after the previous pair as it now stands, that the equality accepts with the pair's side item.
2. Its side item then becomes the first one, after that previous pair, that the equality accepts with the new base item.

A base item is **fixed** if both diffs keep it, and those steps move neither of its two pairs. The fixed items cut the sequences into **parts**, including any before the first or after the last.
- In a part where both diffs have edits, each side keeps the earliest items, and all else is its changes. So "ab-cd", "Xb-F-cd" and "ab-F-cd" merge to "Xb-F-cd", since both sides keep their first dash and insert "F-" after it.
- In a part where only one has edits, both are used just as they are. So ignoring case, "a-b", "z-b" and "a-xByb" merge to "z-xByb".

### Where the regions end
An unchanged region is a longest stretch of base items that both sides keep, with no insertion among them. All that lies between two of those, or before the first or after the last, is judged as one stretch, so changes that overlap or touch are judged together.

The items that the sides have alike at a conflict's start, and then those left alike at its end, are split off as shared regions with no base items. The conflict keeps all the base items, and stays even if one side then has none.

# myers
Shortest diffs between sequences of any type, by the linear-space form of the Myers algorithm. You supply two sequences and an equality, and get a script of what to keep, delete and insert. Its changes can be grouped into hunks with context and headings, and two edited versions of one sequence can be merged.

Add the package to your program with `stet add PATH/TO/THIS/FOLDER libs/myers`, and then:

```stet
import libs/myers

fn main() {
  before = ["Red", "Green", "Blue", "Gray"]
  after = ["RED", "Pink", "BLUE", "GRAY"]
  script = myers.diff(before, after, (a, b) => a.equals_no_case_ascii(b))

  // This prints keep ["Red"], delete ["Green"], insert ["Pink"] and keep ["Blue"].
  for hunk in script.hunks(1) {
    for run in hunk.runs { Console.print("{run.action.name} {run.items}") }
  }

  Console.print("{script.apply(before)}")  // ["Red", "Pink", "Blue", "Gray"]
}
```

demo/main.stet has a review tool that prints changed lines, and a list view that works out which rows to update. Build it with `stet build demo/main.stet -o tmp/demo`.

## Calls
| Call | What it gives |
|-|-|
| `diff(before, after, equal)` | A shortest script. `equal` gets an item of `before` and then one of `after`. It has to be pure, but needn't be symmetric or transitive. |
| `script.runs` | The runs, in order. Each has an `action` (`:keep`, `:delete` or `:insert`), its `items`, and its position in each sequence, from 0: `before_at` to `before_end()`, and `after_at` to `after_end()`. |
| `script.edit_count()` | The number of items that are inserted or deleted. |
| `script.apply(before)` | The second sequence, as a new list. |
| `script.hunks(context)` | The changes, with up to `context` kept items on each side. Changes share a hunk if their contexts would overlap or touch. A negative context panics. Each hunk has `runs`, `before_at`, `before_size`, `after_at` and `after_size`. |
| `script.hunks_with_headings(context, is_heading)` | The same sort of hunks, but the context before each change reaches back to its heading, as below. |
| `apply_hunks(before, hunks)` | The first sequence with those hunks applied. Pass them all, or just the ones that a reviewer accepted. It fails with `OutOfOrder` if they're swapped or repeated, or if two from different scripts overlap or touch, context included. |

- **A script borrows both sequences,** so no item is copied until you apply it, and it can't outlive them. Hunks borrow their script too, so a function has to return the script, and leave `hunks` to its caller.
- **Kept items come from the first sequence,** so they keep whatever the equality ignored. The item that matched `run.items[i]` is `after[run.after_at + i]`.
- **Applying goes by position.** A sequence of another size fails with `WrongSize`, but the items aren't compared again, so for a sequence that has changed since, merge instead.
- **Hunks from different scripts can apply a shared change twice,** so merge instead.
- **Ties are always broken the same way.** A common start is kept first, and then a common end. Where items are replaced, the deletion comes before the insertion.

## Headings
To show which function or chapter each change is in, give a test that says whether an item is a heading:

```stet
import libs/myers

fn main() {
  before = ["# Tea", "Boil.", "# Pancakes", "2 eggs", "flour", "milk", "salt", "Whisk.", "Fry."]
  after = ["# Tea", "Boil.", "# Pancakes", "2 eggs", "flour", "milk", "Whisk.", "Fry."]
  script = myers.diff(before, after, (a, b) => a == b)

  // This prints keep # Pancakes, 2 eggs, flour, milk / delete salt / keep Whisk.
  for hunk in script.hunks_with_headings(1, line => line.starts_with("#")) {
    Console.print(hunk.runs.map(run => "{run.action.name} {run.items.join(", ")}").join(" / "))
  }
}
```

- A change is a deletion, an insertion, or a deletion with the insertion that replaces it. **Its heading is the nearest item before it in the first sequence that your test accepts.** But if the first item that it deletes is a heading, that one is its heading.
- The context before a change reaches back to its heading, and includes it. If the heading is nearer than `context`, or there's none, the change gets the usual context. The context after it is as usual.
- Hunks that would overlap or touch are still merged, so **all the changes under one heading share a hunk,** however far apart they are, and are applied or left out together.
- Your test has to be pure. It's only given items of the first sequence, so an inserted item is never a heading.

## Merging
A merge takes a base and two versions of it, ours and theirs. To carry accepted hunks onto a file that has changed since, apply them to the base that they were made from, and merge that with the file:

```stet
import libs/myers

fn same_line(a: Str, b: Str) -> Bool { a.equals_no_case_ascii(b) }

fn main() {
  base = ["2 eggs", "flour", "milk", "salt", "Whisk.", "Fry."]
  proposal = ["3 eggs", "flour", "milk", "salt", "WHISK.", "Fry.", "Serve."]
  current = ["Pancakes", "2 eggs", "Flour", "milk", "salt", "Whisk.", "Fry."]

  // The reviewer accepts only the second hunk, which adds "Serve.".
  script = myers.diff(base, proposal, same_line)
  accepted = myers.apply_hunks(base, script.hunks(1)[1..])

  merge = myers.merge(base, current, accepted, same_line)
  lines = merge.merged() catch conflicts {
    Log.line("{conflicts}")
    return
  }

  // This prints Pancakes / 2 eggs / Flour / milk / salt / Whisk. / Fry. / Serve.
  Console.print(lines.join(" / "))
}
```

**Their differences that the equality ignores aren't carried over,** like "WHISK." here. Ours stay in any item that both sides keep, like "Flour".

| Call | What it gives |
|-|-|
| `merge(base, ours, theirs, equal)` | A merge, in which each side's changes come from `diff(base, side, equal)`, by the rule below. Where the sides are compared with each other, `equal` gets our item first. It borrows the three sequences, copies no item, and can't outlive them. |
| `merge.regions` | The regions, in order. Each has a `kind`, its items in `base`, `ours` and `theirs`, and its positions from 0 in `base_at`, `ours_at` and `theirs_at`. None is empty in all three. |
| `merge.conflict_count()` | The number of regions that are conflicts. |
| `merge.merged()` | The merged sequence, as a new list. If there are conflicts, it fails with `Conflicts`, which has their `count` and `first_base_at`. |
| `merge.settled(choices)` | The merged sequence, given a choice for each conflict, in order: `:ours`, `:theirs` or `:items(list)`. With too few or too many, it fails with `WrongChoiceCount`. |

Among repeating items, the sequences can't always show which one was edited. So **where both sides have edits, each keeps as many items as its script does, but the earliest that it can.** The script's kept pairs are taken in order:
1. The pair's base item becomes the first one, after the previous pair as it now stands, that the equality accepts with the pair's side item.
2. Its side item then becomes the first one, after that previous pair, that the equality accepts with the new base item.

A base item is **fixed** if both scripts keep it, and those steps move neither of its two pairs. The fixed items cut the sequences into parts, including any before the first or after the last.
- **In a part where only one script has edits, both are used just as they are.** If that's theirs, each item that it inserts is merged exactly as they wrote it, and each that it keeps is exactly ours. Ignoring case, "a-b", "z-b" and "a-xByb" merge to "z-xByb".
- Where both have edits, each side keeps the earliest items, and all else is its changes.

With a letter or dash for each item, the base "ab-cd", ours "Xb-F-cd" and theirs "ab-F-cd" merge to "Xb-F-cd", since both sides keep their first dash and insert "F-" after it. The rule has limits:
- **If each side meant to add or remove a different one of the same repeats, that counts as one shared change.** If we remove the first dash of "a---b" and they remove the last, the merge is "a--b". Replacing one counts as removing it, so "00000000", "01000000" and "00000010" merge to "010000010", which is an item longer.
- **A shortest script isn't always what its author did, so a merge with no conflict can still double, drop or misplace a change.** With "A--B--", "A--B--C--" and "B--C--", both sides added "C--". But their script replaces A with B and B with C, so the merge is "B--C--C--".
- It doesn't choose between equally short scripts that keep different items. So now and then a stretch that both sides rewrote alike is still a conflict, as with "-bdaabad", "X-adaa" and "-adaa". Settling such a needless conflict can give what neither side wrote.
- A merge doesn't recognize moves. A row that both sides move can appear twice.
- If they move or delete an item, any edit of ours to it that the equality ignores is lost.

An `:unchanged` region is a longest stretch of base items that both sides keep, with no insertion among them. All that lies between two of those, or before the first or after the last, is judged as one stretch, so changes that overlap or touch are judged together:

| Kind | Who changed the stretch | Whose items are merged |
|-|-|-|
| `:unchanged` | Neither side | Ours |
| `:ours` | Only we did | Ours |
| `:theirs` | Only they did | Theirs |
| `:shared` | Both, and their items are equal pair by pair. There may be none | Ours |
| `:conflict` | Both, and their items differ | You choose |

The items that the sides have alike at a conflict's start, and then those left alike at its end, are split off as shared regions with no base items. The conflict keeps all the base items, and stays even if one side then has none.

## Speed
Time grows with the combined length times the number of edits. Working memory is at most a few hundred bytes for each edit, on top of about 1 MB that's only touched as it's needed. It never settles for a longer script to save time, so limit the size of input that you don't trust. A diff runs on your own thread, so its items can be of any type. To use more cores, compare several pairs at once with `parallel.map`.

These times are from bench/load.stet, and include the hunks or applying the script:

| Work | Edits | Time |
|-|-:|-:|
| 2,000 source files of 100 to 5,000 lines | 675,000 | 0.4 s |
| Two files of 100,000 lines | 54,000 | 0.6 s |
| A rewritten file of 10,000 lines | 17,000 | 0.26 s |
| 100 refreshes of a list of 50,000 rows | 67,000 | 0.2 s |

These are from bench/main.stet, on integers:

| Sequences | Edits | Time |
|-|-:|-:|
| A million items, 100 replaced | 200 | 2 ms |
| A million items, 10,000 replaced | 20,000 | 110 ms |
| A million items against 10 others | 1,000,010 | 65 ms |
| 20,000 items each, nothing in common | 40,000 | 230 ms |

Finding hunks with headings gives your test each item at most twice, and takes time linear in the two lengths. For a million integers with 100 replaced, it's under 1 ms.

Finding a merge's regions takes the time of its two diffs, and then time linear in the three lengths. For a million items with 100 replaced on each side, it's 5 ms in all.

## What's proved
All of this is proved of `diff` and `merge` themselves, with the fast search.

Of a script:
- Applying it to the first sequence gives the second: each item is the second's own, or one that the equality accepts in its place.
- The number of edits agrees with the table-based method, and no script has fewer.
- The runs follow on from each other, cover both sequences, and hold the items at their positions. None is empty, neighbors have different actions, and no deletion directly follows an insertion.
- `diff` ends. It doesn't panic unless the equality does, or the stack or memory runs out.

Of its hunks, for any context from 0 up:
- Applying them all gives exactly what the script does.
- Each change is in a hunk. Two neighboring changes share one just if at most twice the context lies between them.
- A hunk shows as many kept items on each side as the context, or all that there are.
- Its positions and sizes are right for both sequences, and its runs hold the items that are there. No item of either sequence is in two hunks.

Of its hunks with headings, for any context from 0 up and any test:
- Applying them all gives exactly what the script does.
- Each change is in a hunk. If it has a heading, that hunk has the heading and everything between them.
- Before its first change, a hunk shows the usual context, or reaches back just to the heading if that's further. After its last, it shows the usual context. Two neighboring changes share a hunk just if those contexts would overlap or touch.
- A hunk's positions, sizes and runs are right, as above, and no item of either sequence is in two hunks.
- If the test accepts no item of the first sequence, they're exactly what `hunks` gives.

Of a merge, which works from one script for each side:
- Each script turns the base into its side, with the fewest edits. If either side has no edits, they're the two scripts that `diff` gives. And in a part where only one diff has edits, each keeps just the pairs that its diff does.
- The regions cover each of the three sequences once, in order, and hold the items at their positions. None is empty in all three.
- Both scripts keep an unchanged region, with no edit inside it. No two are neighbors, and no other region has a base item that both keep.
- In a region of ours or of theirs, that side made a change and the other made none. It has only unchanged regions as neighbors.
- In a shared region, the sides' items are equal pair by pair. Both sides made a change there, or else it has no base items and is next to a conflict.
- In a conflict, the sides' items differ. Both sides made a change there, or in the shared items that were split off it.
- In a merge with no conflicts, an edit of ours and one of theirs that overlap or touch lie wholly in one shared region, whose items are merged once.
- `merged` fails just if there's a conflict, and `settled` just if there isn't exactly one choice for each. Otherwise you get their items for a region of theirs, your choice for a conflict, and our items for the rest.
- In a part where only their diff has edits, each item that it inserts is merged exactly as they wrote it, and each that it keeps is exactly ours. Finding which items are fixed, and so where the parts are, is only tested.
- If their script has no edits, you get exactly ours. If ours is the base itself and has no edits, you get exactly what applying their script gives.
- `merge` ends, and doesn't panic unless the equality does, or the stack or memory runs out. `conflict_count`, `merged` and `settled` never panic.

Of the other calls:
- `apply_hunks` takes any hunks, even from different scripts. It succeeds just if they're for a sequence of that size, are in order and don't touch, and then it replaces each one's items and leaves the rest.
- `edit_count`, `apply` and `apply_hunks` never panic. Nor does `hunks`, unless the context is negative. That's the caller's mistake, and panics at the call. The same goes for `hunks_with_headings`, unless your test panics.

Where the proofs stop:
- In a merge, a side's changes and edits mean those of its script, which may not be what its author did. So **it isn't proved that a change which both authors made is merged once.** That needs both scripts to put it in the same place, and they don't always, as the limits under "Merging" show.
- They're checked for sequences of Int, of any length, with any relation as the equality and any set of items as the headings. Other types run the same generic code. A claim on your own function that calls `diff` or `merge` has them checked for your type, but only those that it rests on. That takes a minute or so, and needs an equality that can't panic. slow/claims.sh has an example.
- They don't say which of the equally short scripts you get, or how much time, memory or stack any call takes. Since the stack's depth isn't proved, a program under `must not panic` can't call `diff` or `merge`. One under `must only panic explicitly` can.

proved.stet and the claims on the calls state these promises, in the terms of terms.stet, merge_terms.stet and lcs.stet. proofs/ has the reasons.

## What's only tested
- The choice among equally short scripts. It's checked on examples, and keeping a common start and end on generated edits. `diff` is also compared with the plain search in plain.stet on every pair of short words, on generated edits and relations, and on the benchmark's load. Small limits make short sequences leap, go back to steps and replay, as long ones do.
- That our edits elsewhere don't change which items are merged where only they have edits, if unchanged items that don't repeat lie between. It's checked on generated repeats, with a mark on each item that the equality ignores.
- Which items of a merge are fixed, that each side keeps the earliest items just in the parts where both have edits, that a stretch which both sides changed makes at most one conflict, and how much is split off it. Merges are compared with a plain version that goes item by item, on every three short words and on generated edits and relations.
- That the same insertion or deletion among repeats is merged once, if unchanged items that don't repeat separate it from the sides' other changes.
- Time, by counting comparisons. That includes repeating items with over a thousand edits, which is enough to leap and replay, and what a merge compares beyond its two diffs.
- That a test for headings is only given items of the first sequence, and each at most twice.
- Memory, by measuring whole diffs of up to four million items or 300,000 edits, hunks with headings for four million, and two merges of four million, one of them all repeats (test/memory.sh). Each is allowed 8 MB, and 300 bytes for each edit.
- Which failure `apply_hunks` reports, and the numbers in a failure.
- That the package compiles once it's added to a program (test/install.sh), and that a claim there can rest on `diff`, `hunks_with_headings` or `merge` (slow/claims.sh). test/readme.sh runs the examples of headings and a merge above.

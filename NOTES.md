# Notes

## Open questions
None.

## Rules that must always hold
1. Applying the script to the first sequence gives the second, as judged by my equality.
2. Applying all the hunks does the same, whatever context and headings I chose.
3. No script has fewer insertions and deletions than the one I get.
4. Each hunk shows as much context as I asked for, where there is that much, and more only to reach a heading. No item of either sequence is in two hunks.
5. Similar sequences are compared quickly, however long they are: time grows with the combined length times the number of edits.
6. Working memory grows no faster than the combined length.
7. The same inputs always give me the same script.
8. I can compare items of any type, even one that has to stay on one thread, such as an open file. I can find a merge's regions for any of them too, and that copies no item.
9. In a merge, nothing is lost, doubled or invented. The regions cover each of the three sequences once, in order. Wherever a side has a change, the merged sequence has that side's items, or ours that equal them, or I'm told of a conflict.
10. I get a conflict only where both sides made changes, and their items there differ.
11. If their script has no edits, a merge gives me exactly ours. If ours is the base itself and has no edits, it gives exactly what applying their script does.
12. No conflict is ever settled without my say.
13. Finding a merge's regions takes the time of its two diffs, plus time linear in the three lengths, and its memory is linear.
14. An insertion or deletion that both sides made in the same place is merged once, or I'm told of a conflict. It's never applied twice. Its place is where it falls when each side keeps the earliest items that it can, by the rule in README.md.
15. In a merge, neither side has more insertions and deletions than its shortest script.
16. If I ask for hunks with headings, a change that has a heading is shown in a hunk with that heading and everything between them. Its heading is the first item that it deletes, if my test accepts that, or else the nearest item before it in the first sequence that my test accepts.
17. With a test that accepts no item, I get exactly the hunks that I get without a test.
18. My test for headings is given only items of the first sequence. Finding those hunks works for items of any type, copies none, and takes time linear in the two lengths at most.
19. In a part of a merge where only their script has edits, each item that it inserts is merged exactly as they wrote it, and each that it keeps is exactly ours. README.md says how the fixed items cut the sequences into parts.

## Other rules
- Applying an empty list of hunks gives the sequence back, whatever its size.
- A negative context is the caller's mistake, and panics. There's no largest one.
- Hunks from different scripts for one sequence can be applied together, if they're in order and don't touch.
- My test for headings may be given an item twice or never, and in any order.
- A context that reaches back to a heading merges hunks as any other does, even where they only touch.

The owner has decided these:
- Hunks that only touch are merged, as in `diff -u`: changes share a hunk if at most twice the context lies between them.
- An item that's unequal to itself, such as a NaN, is deleted and inserted, so the result holds the second sequence's own item.
- Applying goes by position and checks only the size, so the script from "abc" to "abd" turns "xyz" into "xyd". Merging serves a sequence that has changed.
- The limits of merging that README.md lists stay as built, and so does applying hunks from different scripts. REVIEWS.md has examples.
- Hunks needn't outlive their script, nor a merge its sequences.
- The stack's depth needn't be proved, so a program under `must not panic` can't call `diff` or `merge`.

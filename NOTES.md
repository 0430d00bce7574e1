# Notes

## Open questions
None.

## Rules that must always hold
1. Applying the script to the first sequence gives the second, as judged by my equality. So does applying all its hunks, whatever context and headings I chose.
2. No script has fewer insertions and deletions than the one I get, or than the one that a merge uses for each side.
3. The same inputs always give me the same script.
4. Each hunk shows as much context as I asked for, where there is that much, and more only to reach a heading. So with a test that accepts no item, I get exactly the hunks that I get without a test. No item of either sequence is in two hunks.
5. If I ask for hunks with headings, a change that has a heading is shown in a hunk with that heading and everything between them. Its heading is the first item that it deletes, if my test accepts that, or else the nearest item before it in the first sequence that my test accepts. My test is given only items of that sequence.
6. In a merge, nothing is lost, doubled or invented. The regions cover each of the three sequences once, in order. Wherever a side has a change, the merged sequence has that side's items, or ours that equal them, or I'm told of a conflict.
7. An insertion or deletion that both sides made in the same place is merged once, or I'm told of a conflict. It's never applied twice. Its place is where it falls when each side keeps the earliest items that it can, by the rule in README.md.
8. In a part of a merge where only their script has edits, each item that it inserts is merged exactly as they wrote it, and each that it keeps is exactly ours. If ours is the base itself and has no edits, I get exactly what applying their script gives, and if their script has no edits, exactly ours. README.md says how the fixed items cut the sequences into parts.
9. I get a conflict only where both sides made changes, and their items there differ. None is ever settled without my say.
10. I can find a script, its hunks or a merge's regions for long sequences of any type, even one that has to stay on one thread, such as an open file. That copies no item, and its working memory grows no faster than the combined length. A diff's time grows with the combined length times the number of edits, so similar sequences are compared quickly. Hunks with headings and a merge's regions add at most linear time to that of their diffs.

## Other rules
- An item that's unequal to itself, such as a NaN, is deleted and inserted, so the result holds the second sequence's own item.
- Applying an empty list of hunks gives the sequence back, whatever its size.
- There's no largest context.
- My test for headings may be given the items in any order, and may never be given some.

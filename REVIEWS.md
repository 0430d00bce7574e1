# Reviews

## 2027-01-06
One bug, in merging. None was found in scripts, hunks or headings. Below, each character is an item, and sequences are in the order base, ours, theirs.

### Bug: a clean merge can double a function that both sides added
Take each letter as a function's first line, and the dashes as lines that the functions have alike.

| Input | What the sides did | Right answer | It gives, with no conflict |
|-|-|-|-|
| "A--B--", "A--B--C--", "B--C--" | Both add C after B, and they delete A | "B--C--", or a conflict | "B--C--C--", with C twice |
| "A--B--", "N--A--", "N--B--" | Both add N, we delete B, and they delete A | "N--", or a conflict | "N--A--", without their deletion |
| "A-x-B-x-", "B-x-C-x-", "A-x-B-y-" | We delete A and add C, and they edit B | "B-y-C-x-", or a conflict | "B-x-C-y-", with their edit in C |

The first also happens with real lines, where each function is `fn a() {`, `  todo()`, `}` and a blank line. Both sides end with B and one C, and rule 9 of NOTES.md begins "nothing is lost, doubled or invented". It's the harm that the ticket "A change that both sides made is merged twice" was about, but here the other edit is nearby. In 40,000 generated merges of five functions with varied bodies, 18 were clean and wrong, and 15 of those had lines doubled.

**The owner may have to change a rule.** These answers follow README.md's rule for a side's changes, and break no claim. Rule 15 stands in the way of the clean answers, though not of a conflict. `git merge-file` gives the same three answers, and was also wrong in all 18.

### For the owner to decide
These come from gaps that README.md or the claims leave, and could hurt a user.
1. **Replacing different ones of the same repeats adds an item.** "00000000", "01000000" and "00000010" merge to "010000010", with no conflict. That's nine items where all three have eight, and their 1 has moved. Git gives "01000010". It follows from keeping the earliest items, but the limit that was accepted only spoke of adding or removing.
2. **With an equality on ids, their move of a row undoes our edit to it.** The base has rows 1, 2, 3. We retitle row 1, and they move it to the end. The merge is clean, and row 1 has its old title. If they delete the row, that's no conflict either. And as README.md says, a title that they change in place is dropped.
3. **Settling a needless conflict can give what neither side wrote.** README.md's "-bdaabad", "X-adaa" and "-adaa" has two conflicts. Settling both by theirs gives "X-adada", though both sides have "-adaa".
4. **Hunks from two scripts can apply a shared change twice.** Take the hunks from "ab-cd" to "Xb-F-cd", and then those to "ab-F-cd", with context 0. `apply_hunks` accepts them together, and gives "Xb-F-F-cd". A merge gets this right.

### What was tried
All of it was run from a separate program that added the package.
- 30,000 generated pairs of up to 12,000 items, many full of ties. Edit counts, hunks and hunks with headings agreed with independent models, for contexts from 0 to the largest Int.
- 13 shapes of a million items, such as repeating, moved and lopsided, each way round and merged. No diff took 2 s, and memory was within README.md's bound.
- Over a million merges where both sides rewrote one stretch alike, and 48,000 of source files with edits far apart. None was clean and wrong. Under 1 in 1,000 had a needless conflict.
- Empty sequences, NaNs, equalities that accept all or nothing, swapped and repeated hunks, README.md's first example, and a caller under `must only panic explicitly`.

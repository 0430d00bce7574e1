# Reviews

## 2027-01-06
One bug, in merging. None was found in scripts, hunks or headings. Below, each character is an item, and sequences are in the order base, ours, theirs.

### Bug: a clean merge can double a function that both sides added
Take each letter as a function's first line, and the dashes as lines that the functions have alike.

| Input | What the sides did | Right answer | It gives, with no conflict |
|-|-|-|-|
| "A--B--", "A--B--C--", "B--C--" | Both add C after B, and they delete A | "B--C--", or a conflict | "B--C--C--", with C twice |
| "A--B--", "N--A--", "N--B--" | Both add N, we delete B, and they delete A | "N--", or a conflict | "N--A--", without their deletion |
| "A-x-B-x-", "B-x-C-x-", "A-x-B-y-" | We delete A and add C, and they edit B | "B-y-C-x-", or a conflict | "B-x-C-y-", with their edit in C |

The first also happens with real lines, where each function is `fn a() {`, `  todo()`, `}` and a blank line. Both sides end with B and one C, and rule 9 of NOTES.md begins "nothing is lost, doubled or invented". It's the harm that the ticket "A change that both sides made is merged twice" was about, but here the other edit is nearby. In 40,000 generated merges of five functions with varied bodies, 18 were clean and wrong, and 15 of those had lines doubled.

**Decided: this stays as built.** These answers follow README.md's rule for a side's changes, and break no claim. Rule 15 stands in the way of the clean answers, though not of a conflict. `git merge-file` gives the same three answers, and was also wrong in all 18.

### Decided: these stay as built
These come from gaps that README.md or the claims leave, and could hurt a user.
1. **Replacing different ones of the same repeats adds an item.** "00000000", "01000000" and "00000010" merge to "010000010", with no conflict. That's nine items where all three have eight, and their 1 has moved. Git gives "01000010". It follows from keeping the earliest items, but the limit that was accepted only spoke of adding or removing.
2. **With an equality on ids, their move of a row undoes our edit to it.** The base has rows 1, 2, 3. We retitle row 1, and they move it to the end. The merge is clean, and row 1 has its old title. If they delete the row, that's no conflict either. And as README.md says, a title that they change in place is dropped.
3. **Settling a needless conflict can give what neither side wrote.** README.md's "-bdaabad", "X-adaa" and "-adaa" has two conflicts. Settling both by theirs gives "X-adada", though both sides have "-adaa".
4. **Hunks from two scripts can apply a shared change twice.** Take the hunks from "ab-cd" to "Xb-F-cd", and then those to "ab-F-cd", with context 0. `apply_hunks` accepts them together, and gives "Xb-F-F-cd". A merge gets this right.

### What was tried
All of it was run from a separate program that added the package.
- 30,000 generated pairs of up to 12,000 items, many full of ties. Edit counts, hunks and hunks with headings agreed with independent models, for contexts from 0 to the largest Int.
- 13 shapes of a million items, such as repeating, moved and lopsided, each way round and merged. No diff took 2 s, and memory was within README.md's bound.
- Over a million merges where both sides rewrote one stretch alike, and 48,000 of source files with edits far apart. None was clean and wrong. Under 1 in 1,000 had a needless conflict.
- Empty sequences, NaNs, equalities that accept all or nothing, swapped and repeated hunks, README.md's first example, and a caller under `must only panic explicitly`.

## 2027-01-06, second review
This looked where the first didn't. It found one more bug, also in merging. Sequences are in the order base, ours, theirs.

### Bug: with a loose equality, a clean merge changes a line that only they added
The equality is `a.trim() == b.trim()`, which ignores indentation. We change only the first line, and they only insert four lines.

```
Base                 Theirs                   Merged, with no conflict
# v1 (ours: # v2)    # v1                     # v2
def send(mail):      def send(mail):          def send(mail):
    check(mail)          check(mail)              check(mail)
    return True          if mail.sent:            if mail.sent:
                             log(mail)                log(mail)
                             return True          return True
                         post(mail)               post(mail)
                         return True              return True
```

The right answer is theirs with "# v2" at the top. But their new `return True` has lost its indentation, so the merged program never posts the mail. `diff` shows that line as inserted, and neither side re-indented anything. The merge is right if we leave the first line alone, or if the sides are swapped.

It can move an edit of ours too. Take each character as an item, and an equality that ignores case. In "a-b", "z-B", "a-xbyb", we capitalize the last item, and they insert "xby" before it. The right answer is "z-xbyB", but it gives "z-xByb", with our edit on their new item. Without our distant "z", it gives "a-xbyB".

I merged 209 real edits from this repository's history, each with a change of ours to a line put above the file, ignoring indentation. All 209 merge exactly without that change. With it, 8 came out wrongly indented.

**Fixed.** The owner changed the rule, so the earliest items are only kept in a part where both sides have edits.

### Decided: these stay as built
1. **Their edit can land in a function that we added.** With ordinary equality, "B-x-", "N-x-C-x-" and "B-y-" merge cleanly to "N-y-C-x-". We added N and renamed B to C, so their edit to B belongs in C. The sequences can't show that, and README.md's limits allow it. But unlike in the first review's bug, `git merge-file` gives the answer that was meant, "N-x-C-y-".
2. **A row that both sides move is doubled.** In "1234567", "4123567" and "1235674", we move row 4 to the start, and they move it to the end. The merge is "41235674", with no conflict, so a list of unique ids has one twice. Git does the same.

### What was tried
All but the demo was run from a separate program that added the package.
- JavaScript, Wasm and Python builds of a caller, on 1,500 generated cases, with sizes around 64, 512 and 1,024, and up to 70,000. Their scripts, hunks with headings and merges were the same, and the counts agreed with an independent method.
- 13 types of item, including bytes, floats, optionals, trees, and records that are empty, borrow text or take 16 KB. Also 200 diffs at once by `parallel.map`, applying a script over its own source, `stet release` of a caller, and the demo. All were right.
- README.md's way of carrying a hunk, for 1,830 hunks of real edits, onto a file that had the other hunks, and onto one that had them all. None was clean and wrong, and swapping the sides changed nothing. Only context 0 gave conflicts.
- 257,000 merges of two separate edits within 12 lines of real source. 48 were clean but not what was meant, and git was right on 33 of those. When both sides also made the second edit, 169 were, and git was wrong on 165 of them too.
- Time, each way round. A million items against 63 to 2,000 took at most 1.6 s. Appended, filtered and reversed lists grew as SPEC.md allows, up to 7 s for 100,000 reversed. A merge with 100,000 separate deletions took about 340 bytes for each.

# Notes

## Open questions
- SPEC.md merges hunks "where they overlap". Should two hunks that only touch be merged too? Here they are, as in `diff -u`: changes share a hunk if at most twice the context lies between them.
- An item that isn't equal to itself, such as a NaN, can't be given back "as judged by the supplied equality". Here it's deleted and inserted like any other unmatched item, so the result holds the second sequence's own item.
- Should applying refuse a sequence that has changed but has the same size? Here only the size is checked, so the script from "abc" to "abd" turns "xyz" into "xyd" with no failure. To refuse it, `apply` and `apply_hunks` would have to take an equality and compare every item.
- Should hunks be able to outlive their script? Here they borrow it, so a review tool that gathers many files' hunks has to keep each script too. Otherwise `hunks` would have to be rewritten to take the script, which would be copied if it's used again.
- Does a program under `must not panic` need to call `diff`? Here it can't, since the search recurses, and the depth is only argued to be small: it grows with the logarithm of the edits. That would have to be proved, or the recursion made into loops.

## Rules that must always hold
1. Applying the script to the first sequence gives the second, as judged by my equality.
2. Applying all the hunks does the same, whatever context I chose.
3. No script has fewer insertions and deletions than the one I get.
4. Each hunk shows as much context as I asked for, where there is that much, and no item of either sequence is in two hunks.
5. Similar sequences are compared quickly, however long they are: time grows with the combined length times the number of edits.
6. Working memory grows no faster than the combined length.
7. The same inputs always give me the same script.
8. I can compare items of any type, even one that has to stay on one thread, such as an open file.

## Other rules
- Applying an empty list of hunks gives the sequence back, whatever its size.
- A negative context is the caller's mistake, and panics. There's no largest one.
- Hunks from different scripts for one sequence can be applied together, if they're in order and don't touch.

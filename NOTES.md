# Notes

## Open questions
- **Is a fold that's read from its other end the same fold?** SPEC.md only merges rotated and
  mirrored folds, so it's a different one here. Bead 1 is always bead 1, as in a real protein. A
  sequence can therefore tie with its own fold run backwards, even if it doesn't read the same both
  ways, and then it isn't stable. `HHHPPHPH` is one. If the two counted once, 25 more sequences
  would be stable, beside the 754 that are now.
- **Is a chain of one or two beads stable?** It has just one fold, and so exactly one best fold,
  though with no contacts. It's called stable. Asking for a contact as well would only change
  those six sequences.
- **What's the shape of a sequence with several best folds?** It has none. So a mutation keeps a
  shape only if the mutant is stable in that same fold, and a tie that includes the old fold doesn't
  count. A path never passes through such a sequence. If such a tie did count, 7,090 of the 8,257
  changes that now lose stability would keep the shape, as `HHHH` to `PHHH` would.

## Rules that must always hold
1. No two beads of a fold are on the same point, and each bead is one grid step from the last.
2. Every fold is listed, and only once, however it's rotated or mirrored.
3. A fold's score is its number of contacts between sticky beads that aren't consecutive, and no
   fold scores more than one that's called best.
4. My sequence is called stable only when it has exactly one best fold.
5. Every single-bead change is tried, and I'm told that it keeps the shape only if it does.
6. Each step in a mutation path changes exactly one bead, and leaves the shape unchanged.
7. A drawing shows the fold that it names: every bead, bond and contact, and nothing else.

## Other rules
- A sequence may be typed in either case, and is printed in capitals.
- A single bead's fold has no steps, and is named `-`.
- Folds are listed by their steps, in the order R, U, L, D. `stable` puts the shape with the most
  sequences first, breaks ties by the order of the folds, and lists each shape's sequences
  alphabetically.
- `mutate` accepts a sequence that isn't stable, and says which changes make it stable.
- Of several shortest paths, the one that changes the lowest-numbered bead first is shown.
- Drawings are set side by side within 80 columns. They only mark the contacts that score, so
  `folds --draw`, whose beads are all plain, marks none.

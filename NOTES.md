# Notes

## Open questions
None.

## Rules that must always hold
1. No two beads of a fold are on the same point, and each bead is one grid step from the last.
2. Every fold is listed, and only once, however it's rotated or mirrored.
3. A fold's score is its number of contacts between sticky beads that aren't consecutive, and no
   fold scores more than one that's called best.
4. My sequence is called stable only when it has exactly one best fold.
5. Every single-bead change is tried, and I'm told that it keeps the shape only if it does.
6. Each step that `paths` shows changes exactly one bead, and leaves the shape unchanged.
7. A drawing shows the fold that it names: every bead, bond and contact, and nothing else.
8. Each step that `evolve` shows changes exactly one bead, and a sequence is given a shape only if
   that's its one best fold.
9. No path to my target has fewer unstable sequences than the one that `evolve` shows me, or as few
   and fewer steps.
10. With `evolve --all`, every new shape is listed once, and its row agrees with the path that I get
    by asking for that shape.
11. The contacts that I'm told of are those of the fold that I named, however I rotated or mirrored
    it.
12. The folds that are said to beat mine are just those with more contacts.
13. A name that I write as the help says is taken as the fold that I drew.
14. If my name is the wrong length, I'm told the length that would be accepted.

## Other rules
- A fold that's read from its other end is a different fold. So a sequence can tie with its own fold
  run backwards, as `HHHPPHPH` does, and then it isn't stable.
- Chains of one or two beads are stable, though they have no contacts.
- A sequence with tied best folds has no shape. So a mutant loses the shape even if the old fold is
  among those that tie.
- A sequence may be typed in either case, and is printed in capitals.
- A single bead's fold has no steps, and is named `-`.
- The main help, and that of `score` and of `evolve`, end by saying how to name a fold. The other
  commands' help doesn't. The program never guesses or warns that a name starts from the wrong end.
- Folds are listed by their steps, in the order R, U, L, D. `stable` puts the shape with the most
  sequences first, breaks ties by the order of the folds, and lists each shape's sequences
  alphabetically.
- `score SEQUENCE FOLD` takes any fold of that many beads. It gives that fold's contacts, and then
  how many folds beat it and the best score. If none does, it says that the sequence is stable in
  that shape, or else how many other folds tie with it. It names and draws no other fold, and exits
  with 0 however well the student did.
- `score` exits with 2 if FOLD isn't a name, is for another number of beads, puts two beads on one
  point, or comes with `--all`. A refusal says why on standard error, and prints nothing else.
- If a name is for another number of beads, `score` and `evolve` say how many letters the sequence
  needs, or that one bead's fold is named `-`. They say that even if the name also puts two beads on
  one point, but not if it's empty, has other letters or comes with `--all`.
- `mutate` accepts a sequence that isn't stable, and says which changes make it stable.
- Of several paths that are otherwise as good, `paths` and `evolve` show the one that changes the
  lowest-numbered bead first, then second, and so on.
- `evolve` starts from any sequence, and may change a bead more than once. A path's two ends don't
  count among its unstable sequences. If FROM is already at TO, the path has 0 steps.
- A fold's name may be typed in either case, rotated or mirrored, and is printed and drawn as
  `folds` lists it.
- The path to a shape is the best of those to all the sequences that are stable in it.
- `evolve FROM TO` words each step's effect as `mutate` does, and gives an unstable sequence's shape
  as "none". It draws the first stable sequence, and each later one whose shape differs from the
  last one drawn. With nothing to draw, there's no legend.
- `evolve FROM` considers each shape that some sequence is stable in, except FROM's own. Its rows go
  by fewest unstable sequences, then fewest steps, then the order of the folds. Without `--all`, it
  only shows those that tie for fewest unstable sequences, and says how many more there are. Its
  first line describes the rows that are shown. Having no shape to consider isn't a failure.
- `evolve` exits with 1 if TO names a fold that no sequence is stable in. It exits with 2 if TO is
  neither a sequence nor a name, is for another number of beads, puts two beads on one point, or
  comes with `--all`. A refusal says why on standard error, and prints nothing else.
- `evolve` answers within a couple of seconds at 14 beads.
- Answers fit in 80 columns. The help and the refusals needn't.
- Drawings are set side by side within 80 columns. They only mark the contacts that score, so
  `folds --draw`, whose beads are all plain, marks none.

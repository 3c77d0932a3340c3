# Notes

## Rules that must always hold
1. No two beads of a fold are on the same point, and each bead is one grid step from the last.
2. Every fold is listed, and only once, however it's rotated or mirrored.
3. A fold's score is its number of contacts between sticky beads that aren't consecutive. No fold
   scores more than one that's called best, and the folds that are said to beat mine are just those
   that score more.
4. A sequence is called stable only when it has exactly one best fold, and only that fold is ever
   given as its shape.
5. Every single-bead change is tried, and I'm told that it keeps the shape only if it does.
6. Each step that `paths` or `evolve` shows changes exactly one bead. In `paths`, it also leaves the
   shape unchanged.
7. No path to my target has fewer unstable sequences than the one that `evolve` shows me, or as few
   and fewer steps.
8. With `evolve --all`, every new shape is listed once, and its row agrees with the path that I get
   by asking for that shape.
9. A drawing shows the fold that it names: every bead, bond and contact, and nothing else.
10. A name that I write as the help says is taken as the fold that I drew, however I rotated or
    mirrored it, and the contacts that I'm told of are that fold's.
11. If my name is the wrong length, I'm told the length that would be accepted.

## Other rules
Stability:
- Chains of one or two beads are stable, though they have no contacts.
- A sequence can tie with its own fold run backwards, as `HHHPPHPH` does, and then it isn't stable.
- A mutant with tied best folds loses the shape, even if the old fold is among those that tie.

`folds`, `stable`, `score`, `mutate` and `paths`:
- Folds are listed by their steps, in the order R, U, L, D. In `stable`, shapes with equally many
  sequences go in that order too, and each shape's sequences are in alphabetical order.
- `score SEQUENCE FOLD` exits with 0 however well the student did.
- `mutate` accepts a sequence that isn't stable, and says which changes make it stable.
- Of several shortest paths, `paths` shows the one that changes the lowest-numbered bead first, then
  second, and so on.

`evolve`:
- A path may change a bead more than once. If FROM is already at TO, the path has 0 steps.
- `evolve FROM TO` words each step's effect as `mutate` does. It draws the first stable sequence,
  and each later one whose shape differs from the last one drawn. With nothing to draw, there's no
  legend.
- `evolve FROM` considers each shape that some sequence is stable in, except FROM's own. Its rows go
  by fewest unstable sequences, then fewest steps, then the order of the folds. Its first line
  describes the rows that are shown, and it says how many more `--all` would show. Having no shape
  to consider isn't a failure.
- It answers within a couple of seconds at 14 beads.

Names and refusals:
- A single bead's fold has no steps, and is named `-`.
- Only the main help, and that of `score` and of `evolve`, end by saying how to name a fold.
- `score`'s FOLD or `evolve`'s TO is a mistake in the command line if it comes with `--all`, isn't a
  name (or for TO, a sequence), is for another number of beads, or puts two beads on one point. The
  refusal gives the first of those that applies. An empty word isn't a name.
- A refusal says why on standard error, and prints nothing else.

Layout:
- Answers fit in 80 columns, and drawings are set side by side within them. The help and the
  refusals may be wider.
- Drawings only mark the contacts that score, so `folds --draw`, whose beads are all plain, marks
  none.

# Reviews

## 2027-01-09, at 5319632
No bug was found.

### What was tried
The built program was compared with a new solver that shares no code with test/. Each drawing was
read back into beads, bonds and contacts, and checked against its caption. Nothing differed.
- `folds` and `stable` at every length, with `--draw` too (up to 11 beads for `folds`).
- `score`, `mutate` and `paths` on 1,417 sequences: all of up to 8 beads, all 754 stable ones, and
  about 30 more of each longer length. For each, `score` was also given a best fold and a random
  one, rotated or mirrored, in mixed case.
- `evolve` from 236 sequences of 1 to 14 beads: alone, with `--all`, and to a shape, to FROM itself
  and to the farthest sequence.

These also behaved as the spec, README.md and NOTES.md say:
- The 16 given cases, and about 60 odd command lines: empty, swapped, extra or huge arguments, `-`
  and `--`, bytes that aren't UTF-8, control characters, folds that cross, and lengths out of range.
- Output to a full disk, a closed or read-only descriptor, and a file that hits its size limit.
- The largest answers. `folds 14 --draw` and `score PPPPPPPPPPPPPP --all` draw all 110,188 folds, in
  half a second and about 200 MB. No line of an answer was over 80 columns.

### For the owner to decide
**An unbeaten fold that ties isn't answered in the ticket's words.** This is the open question in
NOTES.md. `score HPPHH RULL` prints "No fold beats it, but 1 fold ties with it, so HPPHH isn't
stable." The ticket asks for "No fold beats it, so HPPHH is stable in this shape.", which SPEC.md
rules out, so the program seems right to refuse it. But the ticket also wants such a student told
that they've solved it, and a line that ends in "isn't stable" may read as a wrong answer. It's the
usual case: 32,012 of the 32,766 sequences have tied best folds.

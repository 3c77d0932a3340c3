# Reviews

## 2027-01-09, at 5319632
No bug was found.

### What was tried
The built program was compared with a new solver that shares no code with test/. Each drawing was
read back into beads, bonds and contacts, and checked against its caption. Nothing differed.
- `folds` and `stable` at every length, with `--draw` too (up to 11 beads for `folds`).
- `score`, `mutate` and `paths` on 1,417 sequences: all of up to 8 beads, all 754 stable ones, and
  about 30 more of each longer length. For each, `score` was also given a best fold and a random
  one, rotated or mirrored, in mixed case.
- `evolve` from 236 sequences of 1 to 14 beads: alone, with `--all`, and to a shape, to FROM itself
  and to the farthest sequence.

These also behaved as the spec, README.md and NOTES.md say:
- The 16 given cases, and about 60 odd command lines: empty, swapped, extra or huge arguments, `-`
  and `--`, bytes that aren't UTF-8, control characters, folds that cross, and lengths out of range.
- Output to a full disk, a closed or read-only descriptor, and a file that hits its size limit.
- The largest answers. `folds 14 --draw` and `score PPPPPPPPPPPPPP --all` draw all 110,188 folds, in
  half a second and about 200 MB. No line of an answer was over 80 columns.

### For the owner to decide
**An unbeaten fold that ties isn't answered in the ticket's words.** This is the open question in
NOTES.md. `score HPPHH RULL` prints "No fold beats it, but 1 fold ties with it, so HPPHH isn't
stable." The ticket asks for "No fold beats it, so HPPHH is stable in this shape.", which SPEC.md
rules out, so the program seems right to refuse it. But the ticket also wants such a student told
that they've solved it, and a line that ends in "isn't stable" may read as a wrong answer. It's the
usual case: 32,012 of the 32,766 sequences have tied best folds.

## 2027-01-09, at 6a59319
No bug was found. This review looked where the one above didn't.

### What was tried
The built program was compared with another new solver, drawings included. Nothing differed, and no
line of an answer was over 80 columns.
- `paths FROM TO` on 5,268 pairs: every pair that shares a shape, and about 1,500 random ones. Each
  refusal gave the right reason, including the 73 where the shape is the same but no path keeps it.
- `evolve --all` from all 754 stable sequences, and then the path to one shape from each that has a
  new shape to reach. In 668 of those paths, a bead changes more than once.
- `score` with every string of R, U, L and D of the right length, for one sequence of each length
  from 2 to 8. That's 21,844 names, of which 18,456 put two beads on one point and were refused.
- Every drawing of `folds --draw` at 12, 13 and 14 beads.

These also behaved as they should:
- A 3.5 MB answer sent to a reader that waits 150 seconds, to a terminal, to a socket, and to a pipe
  and a terminal that don't block. It arrived whole, also after a suspend or a resize signal.
  SIGINT, SIGTERM and SIGHUP end the program while it waits for its reader.
- A closed standard input, a closed or full standard error, and other locales and terminal settings.
- About 90 command lines: each command's help, options that are repeated, misplaced or given a
  value, numbers such as `+3`, `010` and 2^64 + 3, and letters that only look like H, P or R.
- Every example in README.md. On one core, the 14-bead `evolve` runs that were timed took under a
  second.

### For the owner to decide
The question above about ties is still open. There's one more, which breaks no rule.

**The help doesn't say how to name a fold.** `score --help` shows `[FOLD]`, as the ticket asks, but
only README.md says that a name is the steps from bead 1. A student who writes a letter for each
bead, as in `score HPPH RULL`, is told "FOLD is for another number of beads than SEQUENCE has (see
--help)", and the help has nothing on it. One who starts from the last bead gets no warning, since
that's another fold by your rule: `score HHPPHPPPPHP RUURDDRDLL` is the winning shape read backwards,
and is told that 852 folds beat it. The drawing does show which end is bead 1. Should the help say
that FOLD has a letter for each step, starting at bead 1?

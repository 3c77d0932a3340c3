#!/usr/bin/env python3
"""Runs each command of the built program on 14 beads, and compares it with a separate solver."""
import collections

from support.pages import run
from support.solver import STEPS, find_folds, find_shapes, mutants

BEADS = 14


def is_sequence(word):
    return len(word) == BEADS and set(word) <= set("HP")


def is_fold(word):
    return len(word) == BEADS - 1 and set(word) <= set(STEPS)


folds = find_folds(BEADS)
shapes = find_shapes(BEADS, folds)
assert (len(folds), len(shapes), len(set(shapes.values()))) == (110188, 386, 130)

for command in ["folds 14", "folds 14 --draw", f"score {'P' * BEADS} --all"]:
    assert sorted(filter(is_fold, run(*command.split()).split())) == sorted(folds), command

listed = [tuple(line.split()) for line in run("stable", "14").splitlines()[1:] if line]
assert sorted(listed) == sorted(shapes.items())
assert sorted(filter(is_sequence, run("stable", "14", "--draw").split())) == sorted(shapes)

for sequence in ["H" * BEADS, "HPHPPHHPHPPHPH", "HPPPHPPHHHHHHH"]:
    scores = {name: sum(sequence[i] == sequence[j] == "H" for i, j in c) for name, c in folds.items()}
    most = max(scores.values())
    report = run("score", sequence, "--all")
    assert report.splitlines()[0].endswith(f"with {most} contacts.")
    assert ("is stable" in report) == (sequence in shapes)
    assert sorted(filter(is_fold, report.split())) == sorted(n for n in folds if scores[n] == most)

# This sequence has mutants of all three kinds.
start = "PHPPHHPHPPPPHP"
rows = [line.split(maxsplit=7) for line in run("mutate", start).splitlines()[3 : 3 + BEADS]]
effects = {shapes[start]: "keeps the shape", None: "loses stability"}
expected = [(m, effects.get(shapes.get(m), "changes the shape")) for m in mutants(start)]
assert [(row[4], row[7]) for row in rows] == expected
assert len({effect for _, effect in expected}) == 3

# This one is in the largest network.
start = "HPPPHPPHHHHHHH"
distances, queue = {start: 0}, collections.deque([start])
while queue:
    sequence = queue.popleft()
    for mutant in mutants(sequence):
        if shapes.get(mutant) == shapes[start] and mutant not in distances:
            distances[mutant] = distances[sequence] + 1
            queue.append(mutant)

# Each line of the tree is one change from the line that it hangs from.
ancestors, depths = [], []
for line in run("paths", start).split("\n\n")[1].splitlines():
    sequence = next(filter(is_sequence, line.split()))
    depth = line.index(sequence) // 3
    ancestors[depth:] = [sequence]
    assert depth == 0 or sequence in mutants(ancestors[depth - 1])
    depths.append((sequence, depth))
assert sorted(depths) == sorted(distances.items())

goal = max(distances, key=distances.get)
path = [line.split()[0] for line in run("paths", start, goal).split("\n\n")[1].splitlines()]
assert (path[0], path[-1], len(path)) == (start, goal, distances[goal] + 1)
assert all(b in mutants(a) and shapes[b] == shapes[start] for a, b in zip(path, path[1:]))

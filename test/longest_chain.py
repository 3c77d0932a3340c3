#!/usr/bin/env python3
"""Checks what the other scripts don't at 14 beads: the solver's own counts, and the extreme inputs."""
from support.mutate import check_mutate
from support.pages import effect
from support.paths import check_paths
from support.score import check_score_all
from support.solver import find_folds, mutants, shape, solve

# listings.py holds the program to the solver, and this holds the solver to fixed counts.
stable_sequences, shapes = solve(14)
assert (len(find_folds(14)), len(stable_sequences), len(shapes)) == (110188, 386, 130)

# Every fold ties for the first of these, and the second has the most contacts.
for sequence in "P" * 14, "H" * 14, "HPHPPHHPHPPHPH", "HPPPHPPHHHHHHH":
    check_score_all(sequence)

# This sequence has mutants that keep its shape, change it and lose it.
start = "PHPPHHPHPPPPHP"
assert len({effect(shape(start), shape(mutant)) for mutant in mutants(start)}) == 3
check_mutate(start)

# This one is in the largest network.
check_paths("HPPPHPPHHHHHHH")

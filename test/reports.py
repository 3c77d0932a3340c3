#!/usr/bin/env python3
"""Compares all that `score`, `mutate` and `paths` print with the solver.

It tries every sequence of up to 8 beads, and some of each longer length.
"""
from support.inputs import LONGER, sequences
from support.mutate import check_mutate
from support.paths import check_paths
from support.score import check_score, check_score_all
from support.solver import shape

for sequence in sequences(range(1, 9)) + LONGER:
    check_score(sequence)
    check_score_all(sequence)
    check_mutate(sequence)
    if shape(sequence):
        check_paths(sequence)

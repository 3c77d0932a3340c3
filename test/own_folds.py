#!/usr/bin/env python3
"""Compares all that `score SEQUENCE FOLD` prints with the solver.

It tries every fold of every sequence of up to 6 beads. For some sequences of each longer length, it
tries a fold with each score that they can have. Names are typed in a random case and position.
"""
import random

from support.inputs import LONGER, retype, sequences
from support.pages import LEGEND, check_page, fold_panel, noun
from support.solver import folds_by_score


def standing(sequence, score, names):
    if better := sum(len(names[other]) for other in names if other > score):
        beat = noun(better, "fold beats", "folds beat")
        return f"{beat} it, and the best score is {noun(max(names), 'contact')}."
    if others := len(names[score]) - 1:
        tie = noun(others, "fold ties", "folds tie")
        return f"No fold beats it, but {tie} with it, so {sequence} isn't stable."
    return f"No fold beats it, so {sequence} is stable in this shape."


def check_fold(sequence, name, score, names, rng):
    lines = [f"{sequence} has {noun(score, 'contact')} in {name}.", standing(sequence, score, names)]
    lines += ["", *fold_panel(name, sequence)]
    check_page(f"score {sequence} {retype(name, rng)}", "\n".join(lines) + "\n" + LEGEND)


def check_sequence(sequence, most_folds):
    """Tries up to this many folds with each score."""
    rng = random.Random(sequence)
    names = folds_by_score(sequence)
    for score, tied in names.items():
        for name in rng.sample(tied, min(most_folds, len(tied))):
            check_fold(sequence, name, score, names, rng)


for sequence in sequences(range(1, 7)):
    check_sequence(sequence, most_folds=36)  # Six beads have 36 folds.
for sequence in ["HHHPPHP", "HPPHPPH", "HPHPHPHH", "HHHPPHPH", *LONGER, "H" * 14]:
    check_sequence(sequence, most_folds=1)

# This has the longest line of words, since every fold ties, and the widest drawing.
check_fold("P" * 14, "R" * 13, 0, folds_by_score("P" * 14), random.Random(0))

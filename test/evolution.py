#!/usr/bin/env python3
"""Compares all that `evolve` prints with the solver.

It starts from every sequence of up to 6 beads, and from one or two of each longer length.
"""
import os

from support.evolve import check_start
from support.inputs import LONGER, sequences
from support.pages import run


def check_speed():
    """It should take a couple of seconds at most. Other scripts are running, so this counts the
    processor's time, and leaves room for a slower machine."""
    for target in "--all", "H" * 14, "RUURDRDLDDLUL":
        before = os.times().children_user
        run("evolve", "P" * 14, target)
        assert os.times().children_user - before < 4, target


for start in sequences(range(1, 7)):
    check_start(start, most_targets=8)
for start in ["HHHPPHP", "PPPPPPP", "HPHPHPHH", "HHHPPHPH", *LONGER[::2], "P" * 14]:
    check_start(start, most_targets=2)
check_speed()

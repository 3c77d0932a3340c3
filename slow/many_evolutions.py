#!/usr/bin/env python3
"""Compares `evolve` with the solver, from every sequence of up to 10 beads, and from 40 of each
longer length, of which half are stable.

It takes about five minutes on four cores, so the gate doesn't run it. After `stet build`, run

    PROGRAM=tmp/main slow/many_evolutions.py
"""
import multiprocessing
import pathlib
import random
import sys

sys.path.insert(0, str(pathlib.Path(__file__).resolve().parent.parent / "test"))
from support.evolve import check_start
from support.inputs import sequences
from support.solver import solve

for beads in range(1, 15):
    # The workers are forked after this length is solved, so they share its answers.
    stable = sorted(solve(beads)[0])
    starts = sequences([beads])
    if beads > 10:
        rng = random.Random(beads)
        starts = rng.sample(stable, 20) + rng.sample(sorted(set(starts) - set(stable)), 20)
    with multiprocessing.get_context("fork").Pool() as pool:
        pool.starmap(check_start, [(start, 8) for start in starts])
    print(f"{beads} beads: {len(starts):,} starts agree", flush=True)

#!/usr/bin/env python3
"""Compares `score`, `mutate` and `paths` with the solver, on all 32,766 sequences.

It takes about half an hour on four cores, so the gate doesn't run it. After `stet build`, run

    PROGRAM=tmp/main slow/every_sequence.py
"""
import multiprocessing
import os
import pathlib
import re
import subprocess
import sys

sys.path.insert(0, str(pathlib.Path(__file__).resolve().parent.parent / "test"))
from support.inputs import sequences
from support.mutate import check_mutate
from support.pages import run
from support.paths import check_paths
from support.score import check_score
from support.solver import best, shape, shortest_paths


def check_refusal(operands, reason):
    command = [os.environ["PROGRAM"], "paths", *operands]
    result = subprocess.run(command, capture_output=True, encoding="utf-8")
    assert (result.returncode, result.stdout, result.stderr) == (1, "", f"chains: {reason}\n"), result


def check_refusals(start, stable):
    """Tries each sequence of the same shape that's out of reach, and one of another shape."""
    paths = shortest_paths(start)
    for goal in stable:
        if shape(goal) == shape(start) and goal not in paths:
            reason = f"{start} and {goal} have the same shape, but every path between them leaves it"
            check_refusal([start, goal], reason)

    if goal := next((other for other in stable if shape(other) != shape(start)), None):
        reason = f"{start} and {goal} have different shapes, {shape(start)} and {shape(goal)}"
        check_refusal([start, goal], reason)


def check(sequence, stable):
    check_score(sequence)

    # There are too many tied folds to compare each drawing, so this only reads their names.
    assert re.findall("[RULD]+|-", run("score", sequence, "--all")) == best(sequence)[1], sequence

    check_mutate(sequence)
    if shape(sequence):
        check_paths(sequence)
        check_refusals(sequence, stable)
    else:
        check_refusal([sequence], f"{sequence} isn't stable, so it has no shape to keep")


for beads in range(1, 15):
    # The workers are forked after this has solved every sequence, so they share its answers.
    everything = sequences([beads])
    for sequence in everything:
        best(sequence)
    stable = [sequence for sequence in everything if shape(sequence)]
    with multiprocessing.get_context("fork").Pool() as pool:
        pool.starmap(check, [(sequence, stable) for sequence in everything], chunksize=16)
    print(f"{beads} beads: {len(everything):,} sequences agree, and {len(stable)} are stable", flush=True)

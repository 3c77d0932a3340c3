#!/usr/bin/env python3
"""Compares all that `folds` and `stable` print with the solver, at every length."""
from support.pages import check_page, fold_panel, noun
from support.solver import find_folds, find_shapes


def check_folds(beads, folds):
    heading = f"A chain of {noun(beads, 'bead')} has {noun(len(folds), 'distinct fold')}.\n"
    check_page(f"folds {beads}", heading + "\n" + "".join(f"{name}\n" for name in folds))

    panels = [fold_panel(name, "P" * beads) for name in folds]
    check_page(f"folds {beads} --draw", heading, panels, after="")


def check_stable(beads, folds):
    shapes = find_shapes(beads, folds)
    chain = f"A chain of {noun(beads, 'bead')}"
    if not shapes:
        for option in "", "--draw":
            check_page(f"stable {beads} {option}", f"{chain} has no stable sequences.\n")
        return

    # The largest family is first, and those of one size are in the order of their folds.
    stable_folds = set(shapes.values())
    names = [name for name in folds if name in stable_folds]
    families = [(name, sorted(s for s in shapes if shapes[s] == name)) for name in names]
    families.sort(key=lambda family: -len(family[1]))

    heading = f"{chain} has {noun(len(shapes), 'stable sequence')}, in {noun(len(names), 'shape')}.\n"
    listing = "".join("\n" + "".join(f"{s}  {name}\n" for s in members) for name, members in families)
    check_page(f"stable {beads}", heading + listing)

    panels = [[*fold_panel(name, members[0]), *members] for name, members in families]
    note = "\nEach shape is drawn with the first of its sequences.\n"
    check_page(f"stable {beads} --draw", heading + note, panels)


for beads in range(1, 15):
    folds = find_folds(beads)
    check_folds(beads, folds)
    check_stable(beads, folds)

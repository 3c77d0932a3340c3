#!/usr/bin/env python3
"""Compares all that `score`, `mutate` and `paths` print with the solver.

It tries every sequence of up to 8 beads, and some of each longer length.
"""
import collections

from support.inputs import LONGER, sequences
from support.pages import LEGEND, check_page, effect, fold_panel, noun, stable_panel
from support.solver import best, mutants, shape, shortest_paths

EFFECTS = {
    "keeps the shape": "keep the shape",
    "changes the shape": "change the shape",
    "loses stability": "lose stability",
    "becomes stable": "become stable",
    "stays unstable": "stay unstable",
}


def verdict(sequence):
    most, names = best(sequence)
    if shape(sequence):
        return f"{sequence} is stable: it has one best fold, with {noun(most, 'contact')}.\n"
    return f"{sequence} isn't stable: {len(names):,} folds tie for best, with {noun(most, 'contact')}.\n"


def score_panels(sequence, names):
    return [fold_panel(name, sequence) for name in names]


def check_score(sequence):
    _, names = best(sequence)
    note = "\nThose are the first 6. Add --all to see the rest.\n" if len(names) > 6 else ""
    check_page(f"score {sequence}", verdict(sequence), score_panels(sequence, names[:6]), LEGEND + note)


def check_score_all(sequence):
    check_page(f"score {sequence} --all", verdict(sequence), score_panels(sequence, best(sequence)[1]))


def check_mutate(sequence):
    width = max(len(sequence), len("Mutant"))
    text = verdict(sequence) + f"\nBead  Change  {'Mutant':{width}}  Contacts  Best folds  Effect\n"
    panels = [["Original", *stable_panel(sequence)]] if shape(sequence) else []
    counts = collections.Counter()
    for i, mutant in enumerate(mutants(sequence)):
        most, names = best(mutant)
        words = effect(shape(sequence), shape(mutant))
        counts[words] += 1
        text += f"{i + 1:4}  {sequence[i]} → {mutant[i]}   {mutant:{width}}"
        text += f"  {most:8}  {len(names):10,}  {words}\n"
        if shape(mutant) not in (None, shape(sequence)):
            panels.append([f"Bead {i + 1} changed", *stable_panel(mutant)])

    totals = [noun(counts[one], one, many) for one, many in EFFECTS.items() if counts[one]]
    text += f"\nOf {noun(len(sequence), 'change')}: {', '.join(totals)}.\n"
    check_page(f"mutate {sequence}", text, panels)


def step_line(bead, mutant):
    return f"{mutant}  bead {bead + 1}: {'P → H' if mutant[bead] == 'H' else 'H → P'}\n"


def tree(paths):
    """Each line has a bar at a depth just when a later line branches off there."""
    text, paths = "", sorted(path for path in paths if path)
    for at, path in enumerate(paths):
        for depth in range(len(path)):
            has_later = any(p[:depth] == path[:depth] and p[depth] != path[depth] for p in paths[at:])
            if depth < len(path) - 1:
                text += "│  " if has_later else "   "
            else:
                text += "├─ " if has_later else "└─ "
        text += step_line(*path[-1])
    return text


def check_paths(start):
    paths = shortest_paths(start)
    if len(paths) == 1:
        text = f"No single-bead change of {start} keeps its shape.\n"
    else:
        text = f"{start} can reach {noun(len(paths) - 1, 'other sequence')} without changing shape.\n"
        text += f"\n{start}\n{tree(paths.values())}"
    check_page(f"paths {start}", text, [stable_panel(start)])

    for goal, path in paths.items():
        text = f"{start} reaches {goal} in {noun(len(path), 'step')}, without changing shape.\n"
        text += f"\n{start}\n" + "".join(step_line(*step) for step in path)
        panels = [stable_panel(start)] + [stable_panel(mutant) for _, mutant in path]
        check_page(f"paths {start} {goal}", text, panels)


if __name__ == "__main__":
    for sequence in sequences(range(1, 9)) + LONGER:
        check_score(sequence)
        check_score_all(sequence)
        check_mutate(sequence)
        if shape(sequence):
            check_paths(sequence)

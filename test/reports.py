#!/usr/bin/env python3
"""Compares all that `score`, `mutate` and `paths` print with the solver.

It tries every sequence of up to 8 beads, and some of each longer length.
"""
import collections
import functools
import itertools

from pages import LEGEND, check_page, picture
from solver import find_folds, mutants, noun, run

# Each longer length has a stable sequence, and one that a single change makes stable.
LONGER = """
    HHHPHPPHP       HHPHHPPHP
    HPPHPPHPPH      HHHHPPHPPH
    HHHPHPHPPHP     HHHHPHHPHPH
    HPPHPPPPHPPH    HHHPHPHHHPPH
    HHPHPPHPHPPHP   HPPHPHPHPHPPH
    HPPHPHPPHPHPPH  HHHPPHPPHPPPHH
""".split()

EFFECTS = {
    "keeps the shape": "keep the shape",
    "changes the shape": "change the shape",
    "loses stability": "lose stability",
    "becomes stable": "become stable",
    "stays unstable": "stay unstable",
}


@functools.cache
def folds_by_contacts(beads):
    """Folds with the same contacts score alike. Each is kept with its place in the listing."""
    groups = collections.defaultdict(list)
    for at, (name, contacts) in enumerate(find_folds(beads).items()):
        groups[frozenset(contacts)].append((at, name))
    return groups


@functools.cache
def best(sequence):
    """Returns the highest score, and the names of the folds that reach it."""
    groups = folds_by_contacts(len(sequence))
    sticky = set(itertools.combinations([i for i, bead in enumerate(sequence) if bead == "H"], 2))
    scores = [len(sticky & contacts) for contacts in groups]
    most = max(scores)
    tied = [fold for group, score in zip(groups.values(), scores) if score == most for fold in group]
    return most, [name for _, name in sorted(tied)]


def shape(sequence):
    _, names = best(sequence)
    return names[0] if len(names) == 1 else None


def verdict(sequence):
    most, names = best(sequence)
    if shape(sequence):
        return f"{sequence} is stable: it has one best fold, with {noun(most, 'contact')}.\n\n"
    return f"{sequence} isn't stable: {len(names):,} folds tie for best, with {noun(most, 'contact')}.\n\n"


def stable_panel(sequence):
    return [sequence, shape(sequence), *picture(shape(sequence), sequence)]


def score_panels(sequence, names):
    return [[name, *picture(name, sequence)] for name in names]


def check_score(sequence):
    _, names = best(sequence)
    note = "\nThose are the first 6. Add --all to see the rest.\n" if len(names) > 6 else ""
    check_page(f"score {sequence}", verdict(sequence), score_panels(sequence, names[:6]), LEGEND + note)


def check_score_all(sequence):
    check_page(f"score {sequence} --all", verdict(sequence), score_panels(sequence, best(sequence)[1]))


def effect(before, after):
    if not before:
        return "becomes stable" if after else "stays unstable"
    if not after:
        return "loses stability"
    return "keeps the shape" if before == after else "changes the shape"


def check_mutate(sequence):
    width = max(len(sequence), len("Mutant"))
    text = verdict(sequence) + f"Bead  Change  {'Mutant':{width}}  Contacts  Best folds  Effect\n"
    panels = [["Original", *stable_panel(sequence)]] if shape(sequence) else []
    counts = collections.Counter()
    for i, mutant in enumerate(mutants(sequence)):
        most, names = best(mutant)
        words = effect(shape(sequence), shape(mutant))
        counts[words] += 1
        text += f"{i + 1:4}  {sequence[i]} → {mutant[i]}   {mutant:{width}}"
        text += f"  {most:8}  {len(names):10,}  {words}\n"
        if shape(mutant) not in (None, shape(sequence)):
            panels.append([f"Bead {i + 1} changed", *stable_panel(mutant)])

    totals = [noun(counts[one], one, many) for one, many in EFFECTS.items() if counts[one]]
    text += f"\nOf {noun(len(sequence), 'change')}: {', '.join(totals)}.\n"
    if panels:
        check_page(f"mutate {sequence}", text + "\n", panels)
    else:
        assert run("mutate", sequence) == text, sequence


def shortest_paths(start):
    """Of several shortest paths, this keeps the one that changes the lowest-numbered bead first."""
    paths, frontier = {start: []}, [start]
    while frontier:
        steps = [
            (paths[sequence] + [(bead, mutant)], mutant)
            for sequence in frontier
            for bead, mutant in enumerate(mutants(sequence))
            if mutant not in paths and shape(mutant) == shape(start)
        ]
        for path, mutant in sorted(steps):
            paths.setdefault(mutant, path)
        frontier = {mutant for _, mutant in steps}
    return paths


def step_line(bead, mutant):
    return f"{mutant}  bead {bead + 1}: {'P → H' if mutant[bead] == 'H' else 'H → P'}\n"


def tree(paths):
    """Each line has a bar at a depth just when a later line branches off there."""
    text, paths = "", sorted(path for path in paths if path)
    for at, path in enumerate(paths):
        for depth in range(len(path)):
            has_later = any(p[:depth] == path[:depth] and p[depth] != path[depth] for p in paths[at:])
            if depth < len(path) - 1:
                text += "│  " if has_later else "   "
            else:
                text += "├─ " if has_later else "└─ "
        text += step_line(*path[-1])
    return text


def check_paths(start):
    paths = shortest_paths(start)
    if len(paths) == 1:
        text = f"No single-bead change of {start} keeps its shape.\n"
    else:
        text = f"{start} can reach {noun(len(paths) - 1, 'other sequence')} without changing shape.\n"
        text += f"\n{start}\n{tree(paths.values())}"
    check_page(f"paths {start}", text + "\n", [stable_panel(start)])

    for goal, path in paths.items():
        text = f"{start} reaches {goal} in {noun(len(path), 'step')}, without changing shape.\n"
        text += f"\n{start}\n" + "".join(step_line(*step) for step in path)
        panels = [stable_panel(start)] + [stable_panel(mutant) for _, mutant in path]
        check_page(f"paths {start} {goal}", text + "\n", panels)


def sequences(sizes):
    return ["".join(beads) for size in sizes for beads in itertools.product("HP", repeat=size)]


if __name__ == "__main__":
    for sequence in sequences(range(1, 9)) + LONGER:
        check_score(sequence)
        check_score_all(sequence)
        check_mutate(sequence)
        if shape(sequence):
            check_paths(sequence)

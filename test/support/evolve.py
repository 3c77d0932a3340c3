"""Checks all that `evolve` prints."""
import random

from .inputs import retype, sequences
from .pages import LEGEND, check_page, effect, noun, stable_panel
from .solver import best_paths, shape, solve


def via(count, bound=""):
    return f"via {bound}{noun(count, 'unstable sequence')}" if count else "via no unstable sequences"


def table(rows, alignments):
    widths = [max(len(str(cell)) for cell in column) for column in zip(*rows)]
    cells = [[f"{c:{a}{w}}" for c, a, w in zip(row, alignments, widths)] for row in rows]
    return "".join("  ".join(row).rstrip() + "\n" for row in cells)


def check_path(start, target, typed):
    unstable, steps, beads, path = best_paths(start)[target]
    rows = [["Step", "Bead", "Change", "Sequence", "Shape", "Effect"]]
    rows.append([0, "", "", start, shape(start) or "none", "start"])
    for step, (bead, before, after) in enumerate(zip(beads, path, path[1:]), 1):
        words = effect(shape(before), shape(after))
        rows.append([step, bead + 1, f"{before[bead]} → {after[bead]}", after, shape(after) or "none", words])

    stable = [(step, sequence) for step, sequence in enumerate(path) if shape(sequence)]
    panels = [
        [f"Step {step}", *stable_panel(sequence)]
        for at, (step, sequence) in enumerate(stable)
        if at == 0 or shape(sequence) != shape(stable[at - 1][1])
    ]
    text = f"{start} reaches {target} in {noun(steps, 'step')}, {via(unstable)}.\n\n"
    check_page(f"evolve {start} {typed}", text + table(rows, ">><<<<"), panels)


def check_new_shapes(start):
    paths = best_paths(start)
    names = [name for name in solve(len(start))[1] if name != shape(start)]
    names.sort(key=lambda name: paths[name][:2])
    easiest = [name for name in names if paths[name][0] == paths[names[0]][0]]
    for command, shown in (f"evolve {start}", easiest), (f"evolve {start} --all", names):
        if not names:
            check_page(command, f"{start} has no new shape to reach.\n")
            continue
        most = max(paths[name][0] for name in shown)
        text = f"{start} can reach {noun(len(shown), 'new shape')}, {via(most, 'at most ')}.\n\n"
        rows = [[name, *paths[name][:2], paths[name][3][-1]] for name in shown]
        text += table([["Shape", "Unstable", "Steps", "Arrives as"], *rows], "<>><")
        hidden = len(names) - len(shown)
        note = f"\nAdd --all to see {noun(hidden, 'more shape')}.\n" if hidden else ""
        check_page(command, text, [stable_panel(row[-1]) for row in rows], LEGEND + note)


def check_start(start, most_targets):
    """Tries the start alone, and with up to this many shapes and as many sequences."""
    check_new_shapes(start)
    rng = random.Random(start)
    names = solve(len(start))[1]
    for name in rng.sample(names, min(most_targets, len(names))):
        check_path(start, name, retype(name, rng))

    goals = sequences([len(start)])
    for goal in rng.sample(goals, min(most_targets, len(goals))):
        check_path(start, goal, goal)

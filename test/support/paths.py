"""Checks all that `paths` prints for a stable sequence, alone and with each that it can reach."""
from .pages import check_page, noun, stable_panel
from .solver import shortest_paths


def step_line(bead, mutant):
    return f"{mutant}  bead {bead + 1}: {'P → H' if mutant[bead] == 'H' else 'H → P'}\n"


def tree(paths):
    """Each line has a bar at a depth just when a later line branches off there."""
    text, paths = "", sorted(path for path in paths if path)
    for at, path in enumerate(paths):
        for depth in range(len(path)):
            has_later = any(p[:depth] == path[:depth] and p[depth] != path[depth] for p in paths[at:])
            if depth < len(path) - 1:
                text += "│  " if has_later else "   "
            else:
                text += "├─ " if has_later else "└─ "
        text += step_line(*path[-1])
    return text


def check_paths(start):
    paths = shortest_paths(start)
    if len(paths) == 1:
        text = f"No single-bead change of {start} keeps its shape.\n"
    else:
        text = f"{start} can reach {noun(len(paths) - 1, 'other sequence')} without changing shape.\n"
        text += f"\n{start}\n{tree(paths.values())}"
    check_page(f"paths {start}", text, [stable_panel(start)])

    for goal, path in paths.items():
        text = f"{start} reaches {goal} in {noun(len(path), 'step')}, without changing shape.\n"
        text += f"\n{start}\n" + "".join(step_line(*step) for step in path)
        panels = [stable_panel(start)] + [stable_panel(mutant) for _, mutant in path]
        check_page(f"paths {start} {goal}", text, panels)

"""Builds the pieces that several commands' pages have, and checks a page that the program prints."""
import os
import re
import subprocess

from .solver import STEPS, best, shape

LEGEND = "\n● sticky (H)   ○ plain (P)   ── bond   ·· contact\n"


def noun(count, singular, plural=None):
    return f"{count:,} {singular if count == 1 else plural or singular + 's'}"


def verdict(sequence):
    most, names = best(sequence)
    if shape(sequence):
        return f"{sequence} is stable: it has one best fold, with {noun(most, 'contact')}.\n"
    return f"{sequence} isn't stable: {len(names):,} folds tie for best, with {noun(most, 'contact')}.\n"


def effect(before, after):
    if not before:
        return "becomes stable" if after else "stays unstable"
    if not after:
        return "loses stability"
    return "keeps the shape" if before == after else "changes the shape"


def picture(name, sequence):
    """Returns the lines of a drawing, by looking to the right of each bead and below it."""
    points = [0j]
    for letter in name.strip("-"):
        points.append(points[-1] + STEPS[letter])
    beads = {(int(point.real), int(point.imag)): i for i, point in enumerate(points)}

    def link(bead, other, bond, contact):
        if other is None:
            return " "
        if abs(bead - other) == 1:
            return bond
        return contact if sequence[bead] == sequence[other] == "H" else " "

    left, top = min(x for x, _ in beads), max(y for _, y in beads)
    lines = [""] * (2 * (top - min(y for _, y in beads)) + 2)
    for (x, y), i in sorted(beads.items()):
        row, column = 2 * (top - y), 5 * (x - left)
        label = f"{'●' if sequence[i] == 'H' else '○'}{i + 1}"
        lines[row] = lines[row].ljust(column) + label.ljust(5, link(i, beads.get((x + 1, y)), "─", "·"))
        lines[row + 1] = lines[row + 1].ljust(column) + link(i, beads.get((x, y - 1)), "│", ":")
    return [line.rstrip() for line in lines[:-1]]


def fold_panel(name, sequence):
    return [name, *picture(name, sequence)]


def stable_panel(sequence):
    return [sequence, *fold_panel(shape(sequence), sequence)]


def run(*arguments):
    command = [os.environ["PROGRAM"], *arguments]
    return subprocess.run(command, check=True, capture_output=True, encoding="utf-8").stdout


def read_panels(gallery):
    """Cuts a gallery into panels, at the columns where their captions start."""
    for row in gallery.split("\n\n"):
        lines = row.splitlines()
        starts = [0] + [gap.end() for gap in re.finditer(" {4,}", lines[0])]
        for start, end in zip(starts, starts[1:] + [None]):
            yield "\n".join(line[start:end].rstrip() for line in lines).rstrip().split("\n")


def check_page(command, text, panels=(), after=LEGEND):
    """The page is just the text, or if there are panels, the text, a blank line, those and `after`."""
    page = run(*command.split())
    assert all(len(line) <= 80 for line in page.splitlines()), f"{command} is too wide:\n{page[:3000]}"
    if not panels:
        assert page == text, f"{command} should print\n{text[:3000]}\nbut prints\n{page[:3000]}"
        return

    before = text + "\n"
    assert page.startswith(before), f"{command} should start with\n{before}\nbut prints\n{page[:3000]}"
    assert page.endswith(after), f"{command} should end with\n{after}\nbut prints\n{page[-3000:]}"

    drawn = list(read_panels(page[len(before) : len(page) - len(after)]))
    for actual, expected in zip(drawn, panels):
        assert actual == expected, "\n".join([f"{command} should draw", *expected, "but draws", *actual])
    assert len(drawn) == len(panels), f"{command} has {len(drawn)} drawings, and not {len(panels)}"

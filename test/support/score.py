"""Checks all that `score SEQUENCE` prints."""
from .pages import LEGEND, check_page, fold_panel, verdict
from .solver import best


def score_panels(sequence, names):
    return [fold_panel(name, sequence) for name in names]


def check_score(sequence):
    _, names = best(sequence)
    note = "\nThose are the first 6. Add --all to see the rest.\n" if len(names) > 6 else ""
    check_page(f"score {sequence}", verdict(sequence), score_panels(sequence, names[:6]), LEGEND + note)


def check_score_all(sequence):
    check_page(f"score {sequence} --all", verdict(sequence), score_panels(sequence, best(sequence)[1]))

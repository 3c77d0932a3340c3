"""Checks all that `mutate` prints."""
import collections

from .pages import check_page, effect, noun, stable_panel, verdict
from .solver import best, mutants, shape

EFFECTS = {
    "keeps the shape": "keep the shape",
    "changes the shape": "change the shape",
    "loses stability": "lose stability",
    "becomes stable": "become stable",
    "stays unstable": "stay unstable",
}


def check_mutate(sequence):
    width = max(len(sequence), len("Mutant"))
    text = verdict(sequence) + f"\nBead  Change  {'Mutant':{width}}  Contacts  Best folds  Effect\n"
    panels = [["Original", *stable_panel(sequence)]] if shape(sequence) else []
    counts = collections.Counter()
    for i, mutant in enumerate(mutants(sequence)):
        most, names = best(mutant)
        words = effect(shape(sequence), shape(mutant))
        counts[words] += 1
        text += f"{i + 1:4}  {sequence[i]} → {mutant[i]}   {mutant:{width}}"
        text += f"  {most:8}  {len(names):10,}  {words}\n"
        if shape(mutant) not in (None, shape(sequence)):
            panels.append([f"Bead {i + 1} changed", *stable_panel(mutant)])

    totals = [noun(counts[one], one, many) for one, many in EFFECTS.items() if counts[one]]
    text += f"\nOf {noun(len(sequence), 'change')}: {', '.join(totals)}.\n"
    check_page(f"mutate {sequence}", text, panels)

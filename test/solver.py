"""A solver that shares no code with the program, for the scripts that check it."""
import os
import subprocess

STEPS = {"R": 1, "U": 1j, "L": -1, "D": -1j}
MIRROR = str.maketrans("UD", "DU")


def run(*arguments):
    command = [os.environ["PROGRAM"], *arguments]
    return subprocess.run(command, check=True, capture_output=True, encoding="utf-8").stdout


def walks(beads, name, points, contacts):
    """Yields the name and the contacts of each way to finish a walk."""
    if len(points) == beads:
        yield name, contacts
        return
    for letter, step in STEPS.items():
        point = points[-1] + step
        if point not in points:
            new = [(i, len(points)) for i, p in enumerate(points[:-1]) if abs(p - point) == 1]
            yield from walks(beads, name + letter, points + [point], contacts + tuple(new))


def find_folds(beads):
    """Maps the name of each fold to its contacts, in the order R, U, L, D."""
    if beads == 1:
        return {"-": ()}

    # Fixing the first step removes the rotations, and of each pair of mirror images, one is kept.
    return {name: c for name, c in walks(beads, "R", [0, 1], ()) if name >= name.translate(MIRROR)}


def find_shapes(beads, folds):
    """Maps each stable sequence to its fold. A number holds a set of sequences, a bit for each."""
    sequences = [f"{n:0{beads}b}".translate(str.maketrans("10", "HP")) for n in range(2**beads)]
    sticky = [sum(1 << n for n, s in enumerate(sequences) if s[i] == "H") for i in range(beads)]

    def levels(contacts):
        """Item k holds the sequences that score k or more."""
        at_least = [2 ** len(sequences) - 1] + [0] * len(contacts)
        for i, j in contacts:
            for k in range(len(contacts), 0, -1):
                at_least[k] |= at_least[k - 1] & sticky[i] & sticky[j]
        return at_least

    once, twice = [0] * beads, [0] * beads
    for contacts in folds.values():
        for k, reached in enumerate(levels(contacts)):
            twice[k] |= once[k] & reached
            once[k] |= reached

    # A fold wins alone if it reaches a score that no other fold does.
    return {
        sequences[n]: name
        for name, contacts in folds.items()
        for k, reached in enumerate(levels(contacts))
        if (alone := reached & ~twice[k])
        for n in range(len(sequences))
        if alone >> n & 1
    }


def mutants(sequence):
    return [sequence[:i] + "HP"[bead == "H"] + sequence[i + 1 :] for i, bead in enumerate(sequence)]


def noun(count, singular, plural=None):
    return f"{count:,} {singular if count == 1 else plural or singular + 's'}"

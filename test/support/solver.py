"""A solver that shares no code with the program, for the scripts that check it."""
import collections
import functools
import heapq
import itertools

STEPS = {"R": 1, "U": 1j, "L": -1, "D": -1j}
MIRROR = str.maketrans("UD", "DU")


def walks(beads, name, points, contacts):
    """Yields the name and the contacts of each way to finish a walk."""
    if len(points) == beads:
        yield name, contacts
        return
    for letter, step in STEPS.items():
        point = points[-1] + step
        if point not in points:
            new = [(i, len(points)) for i, p in enumerate(points[:-1]) if abs(p - point) == 1]
            yield from walks(beads, name + letter, points + [point], contacts + tuple(new))


@functools.cache
def find_folds(beads):
    """Maps the name of each fold to its contacts, in the order R, U, L, D."""
    if beads == 1:
        return {"-": ()}

    # Fixing the first step removes the rotations, and of each pair of mirror images, one is kept.
    return {name: c for name, c in walks(beads, "R", [0, 1], ()) if name >= name.translate(MIRROR)}


def find_shapes(beads, folds):
    """Maps each stable sequence to its fold. A number holds a set of sequences, a bit for each."""
    sequences = [f"{n:0{beads}b}".translate(str.maketrans("10", "HP")) for n in range(2**beads)]
    sticky = [sum(1 << n for n, s in enumerate(sequences) if s[i] == "H") for i in range(beads)]

    def levels(contacts):
        """Item k holds the sequences that score k or more."""
        at_least = [2 ** len(sequences) - 1] + [0] * len(contacts)
        for i, j in contacts:
            for k in range(len(contacts), 0, -1):
                at_least[k] |= at_least[k - 1] & sticky[i] & sticky[j]
        return at_least

    once, twice = [0] * beads, [0] * beads
    for contacts in folds.values():
        for k, reached in enumerate(levels(contacts)):
            twice[k] |= once[k] & reached
            once[k] |= reached

    # A fold wins alone if it reaches a score that no other fold does.
    return {
        sequences[n]: name
        for name, contacts in folds.items()
        for k, reached in enumerate(levels(contacts))
        if (alone := reached & ~twice[k])
        for n in range(len(sequences))
        if alone >> n & 1
    }


def mutants(sequence):
    return [sequence[:i] + "HP"[bead == "H"] + sequence[i + 1 :] for i, bead in enumerate(sequence)]


@functools.cache
def folds_by_contacts(beads):
    """Folds with the same contacts score alike. Each is kept with its place in the listing."""
    groups = collections.defaultdict(list)
    for at, (name, contacts) in enumerate(find_folds(beads).items()):
        groups[frozenset(contacts)].append((at, name))
    return groups


def folds_by_score(sequence):
    """Maps each score that the sequence can have to the names of the folds that give it."""
    names = collections.defaultdict(list)
    for contacts, group in folds_by_contacts(len(sequence)).items():
        score = sum(sequence[i] == sequence[j] == "H" for i, j in contacts)
        names[score] += [name for _, name in group]
    return names


@functools.cache
def best(sequence):
    """Returns the highest score, and the names of the folds that reach it."""
    groups = folds_by_contacts(len(sequence))
    sticky = set(itertools.combinations([i for i, bead in enumerate(sequence) if bead == "H"], 2))
    scores = [len(sticky & contacts) for contacts in groups]
    most = max(scores)
    tied = [fold for group, score in zip(groups.values(), scores) if score == most for fold in group]
    return most, [name for _, name in sorted(tied)]


@functools.cache
def solve(beads):
    """Returns the shape of each stable sequence, and those shapes in the order of the folds."""
    folds = find_folds(beads)
    shapes = find_shapes(beads, folds)
    stable_folds = set(shapes.values())
    return shapes, [name for name in folds if name in stable_folds]


def shape(sequence):
    """Returns the name of the one best fold, or None if the sequence isn't stable."""
    return solve(len(sequence))[0].get(sequence)


def shortest_paths(start):
    """Of several shortest paths, this keeps the one that changes the lowest-numbered bead first."""
    paths, frontier = {start: []}, [start]
    while frontier:
        steps = [
            (paths[sequence] + [(bead, mutant)], mutant)
            for sequence in frontier
            for bead, mutant in enumerate(mutants(sequence))
            if mutant not in paths and shape(mutant) == shape(start)
        ]
        for path, mutant in sorted(steps):
            paths.setdefault(mutant, path)
        frontier = {mutant for _, mutant in steps}
    return paths


@functools.lru_cache(1)
def best_paths(start):
    """Maps each sequence and each shape to (unstable sequences, steps, beads, sequences)."""
    paths, waiting = {}, [(0, 0, (), (start,))]
    while waiting:
        _, steps, beads, path = best = heapq.heappop(waiting)
        if path[-1] in paths:
            continue
        paths[path[-1]] = best
        if shape(path[-1]):
            paths.setdefault(shape(path[-1]), best)
        unstable = sum(not shape(sequence) for sequence in path[1:])
        for bead, mutant in enumerate(mutants(path[-1])):
            if mutant not in paths:
                heapq.heappush(waiting, (unstable, steps + 1, (*beads, bead), (*path, mutant)))
    return paths

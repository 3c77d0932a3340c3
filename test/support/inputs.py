"""The sequences that the scripts try, and the ways to type a fold's name."""
import itertools

# Each longer length has a stable sequence, and one that a single change makes stable.
LONGER = """
    HHHPHPPHP       HHPHHPPHP
    HPPHPPHPPH      HHHHPPHPPH
    HHHPHPHPPHP     HHHHPHHPHPH
    HPPHPPPPHPPH    HHHPHPHHHPPH
    HHPHPPHPHPPHP   HPPHPHPHPHPPH
    HPPHPHPPHPHPPH  HHHPPHPPHPPPHH
""".split()

# The letters that R, U, L and D become, in each rotation and reflection.
PLACINGS = ["RULD", "ULDR", "LDRU", "DRUL", "RDLU", "DLUR", "LURD", "URDL"]


def sequences(sizes):
    return ["".join(beads) for size in sizes for beads in itertools.product("HP", repeat=size)]


def retype(name, rng):
    """Returns the same fold's name, in a random case and position."""
    letters = rng.choice([str.upper, str.lower])(rng.choice(PLACINGS))
    return name.translate(str.maketrans("RULD", letters))

#!/usr/bin/env python3
"""Writes rates of every size and sign in a grid file, and compares what the built program makes of
each with its exact value."""
import random
from fractions import Fraction

from program import GRID, run, write_grid

LARGEST_FLOAT32 = 2**128 - 2**104


def rate_told_for(text):
    """Returns the rate that's printed for a grid with this rate everywhere, or else the message."""
    write_grid([1], [[[text]]] * 2)
    done = run("station", "0", "0", "20", "99%")
    assert done.returncode == (0 if done.stdout else 1), (text, done)
    return Fraction(done.stdout.splitlines()[2].split()[2]) if done.stdout else done.stderr


def check(text):
    exact, told = Fraction(text), rate_told_for(text)
    if not 0 <= exact <= LARGEST_FLOAT32:
        assert told == f"rainfade: {GRID}: line 4: a rate is negative or not finite\n", (text, told)
    elif exact > 10_000 + Fraction(1, 2**11):  # Any nearer, and its 32-bit float is 10,000.
        assert told == "rainfade: the cell in row 1, column 1 has a rate above 10000 mm/h\n", text
    elif (exact * 1000).denominator == 1:
        assert told == exact, (text, told)
    else:
        assert abs(told - exact) <= Fraction(1, 2000) + exact / 2**24, (text, told)


rng = random.Random(1)

# These are on both sides of each limit of a float and a double.
for exponent in [-999, -326, -320, -308, -47, -40, -4, -2, 0, 2, 4, 37, 39, 307, 309, 999]:
    for sign in ["", "+", "-"]:
        check(f"{sign}0e{exponent}")
        check(f"{sign}{rng.uniform(1, 9):.6f}e{exponent}")
        check(f"{sign}0.{'0' * abs(exponent)}{rng.randrange(1, 1000)}")

for _ in range(100):
    check(f"{rng.uniform(0, 10_000):.3f}")
    check(f"{10 ** rng.uniform(-4, 4):.{rng.randrange(9)}f}")
for text in ["9999.999", "10000", "10000.0004", "10000.0005", "10000.001", "5000.0006", "5.", ".5"]:
    check(text)

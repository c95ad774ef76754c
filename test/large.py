#!/usr/bin/env python3
"""Loads a grid as fine as ITU-R P.837's, an eighth of a degree, and asks about 100,000 stations.
Loading it again for each one would take days."""
import math
import os
from decimal import Decimal

from program import GRID, run_batch, write_grid

ROWS, COLUMNS, STATIONS = 1441, 2880, 100_000


def figures_for(columns, values, *options):
    """Returns each station's figures. The time limit is the owner's, for stations with margins."""
    rows = [[i % 181 - 90, i / 8 - 180, 20, *own] for i, own in enumerate(values)]
    figures, problems = run_batch(f"latitude,longitude,ghz,{columns}", rows, *options, timeout=60)
    assert not problems, problems[0]
    return figures


# At 0.01%, a cell's rate is 50 mm/h plus a hundredth of its column.
cells = [[0.125, 2.5, 12.75, f"{50 + column / 100:.2f}", 140.5] for column in range(COLUMNS)]
write_grid([5, 1, 0.1, 0.01, 0.001], [cells] * ROWS)

answers = figures_for("availability", [["99.99%"]] * STATIONS)
assert [rate for rate, _ in answers] == [f"{50 + i % COLUMNS / 100:.3f}" for i in range(STATIONS)]

# Each station holds just the margin that it was given.
holdings = [["99.99%", margin] for _, margin in answers]
audited = figures_for("availability,margin", holdings)
assert audited == [[*answer, "99.99%", "yes", "53", "0.00"] for answer in answers]

# In steps of 0.5 dB, that margin is short unless it's a whole number of them.
stepped = figures_for("availability,margin", holdings, "--step", "0.5")
for (rate, held), row in zip(answers, stepped, strict=True):
    needed = Decimal(math.ceil(Decimal(held) * 2)) / 2
    assert [*row[:2], row[5]] == [rate, f"{needed:.2f}", f"{Decimal(held) - needed:.2f}"], row
    assert (row[2] == "99.99%") == (Decimal(held) == needed), row
os.remove(GRID)

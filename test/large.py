#!/usr/bin/env python3
"""Loads a grid as fine as ITU-R P.837's, an eighth of a degree, and asks about 100,000 stations.
Loading it again for each one would take days."""
import math
import os
import subprocess
from decimal import Decimal

ROWS, COLUMNS, STATIONS = 1441, 2880, 100_000

# At 0.01%, a cell's rate is 50 mm/h plus a hundredth of its column.
row = "".join(f"0.125 2.5 12.75 {50 + column / 100:.2f} 140.5\n" for column in range(COLUMNS))
with open("large.grid", "w") as file:
    file.write(f"rows {ROWS}\ncolumns {COLUMNS}\npercents 5 1 0.1 0.01 0.001\n")
    file.writelines([row] * ROWS)
    file.write("end\n")



def batch(columns, values, *options):
    """Returns each station's figures. The time limit is the owner's, for stations with margins."""
    lines = [f"name,latitude,longitude,ghz,{columns}"]
    lines += [f"{i},{i % 181 - 90},{i / 8 - 180},20,{value}" for i, value in enumerate(values)]
    command = [os.environ["PROGRAM"], "--grids", ".", "--grid", "large.grid", *options, "batch"]
    table = "\n".join(lines) + "\n"
    output = subprocess.check_output(command, input=table, text=True, timeout=60)
    return [line.split(",")[1:] for line in output.splitlines()[1:]]


answers = batch("availability", ["99.99%"] * STATIONS)
assert [rate for rate, _ in answers] == [f"{50 + i % COLUMNS / 100:.3f}" for i in range(STATIONS)]

# Each station holds just the margin that it was given.
audited = batch("availability,margin", [f"99.99%,{margin}" for _, margin in answers])
assert audited == [[*answer, "99.99%", "yes", "53", "0.00"] for answer in answers]

# In steps of 0.5 dB, that margin is short unless it's a whole number of them.
stepped = batch("availability,margin", [f"99.99%,{held}" for _, held in answers], "--step", "0.5")
for (rate, held), row in zip(answers, stepped, strict=True):
    needed = Decimal(math.ceil(Decimal(held) * 2)) / 2
    assert [*row[:2], row[5]] == [rate, f"{needed:.2f}", f"{Decimal(held) - needed:.2f}"], row
    assert (row[2] == "99.99%") == (Decimal(held) == needed), row
os.remove("large.grid")

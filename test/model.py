#!/usr/bin/env python3
"""Compares the built program with a plain model on random grids, and checks the rules in NOTES.md
on what it prints."""
import math
import os
import random
import subprocess

PERCENTS = [5, 1, 0.3, 0.1, 0.02, 0.005]
K, ALPHA = 0.093875, 1.01989  # ITU-R P.838-3 at 20 GHz, for circular polarization


def run(grid, stations, percents=PERCENTS):
    """Returns a (rate, margin) for each (latitude, longitude, basis points, elevation)."""
    with open("random.grid", "w") as file:
        print(f"rows {len(grid)}\ncolumns {len(grid[0])}\npercents", *percents, file=file)
        for row in grid:
            for cell in row:
                print(*cell, file=file)
        print("end", file=file)
    lines = ["name,latitude,longitude,ghz,availability,elevation"]
    lines += [f"x,{lat},{lon},20,{points / 100}%,{up}" for lat, lon, points, up in stations]
    command = [os.environ["PROGRAM"], "--grids", ".", "--grid", "random.grid", "batch"]
    output = subprocess.check_output(command, input="\n".join(lines), text=True)
    answers = [tuple(map(float, line.split(",")[1:])) for line in output.splitlines()[1:]]
    assert len(answers) == len(stations)
    return answers


def near_cells(grid, lat, lon):
    """Weighs every cell by its distance, going the short way round, so no index has to wrap."""
    row_gap, column_gap = 180 / (len(grid) - 1), 360 / len(grid[0])
    for r, row in enumerate(grid):
        for c, cell in enumerate(row):
            down = abs(lat - (90 - r * row_gap)) / row_gap
            across = abs(math.remainder(lon - (c * column_gap - 180), 360)) / column_gap
            if down < 1 and across < 1:
                yield (1 - down) * (1 - across), cell


def invert(values, points):
    outage = (10000 - points) / 100
    for i in range(1, len(PERCENTS)):
        if PERCENTS[i - 1] > outage >= PERCENTS[i]:
            along = math.log(outage / PERCENTS[i - 1]) / math.log(PERCENTS[i] / PERCENTS[i - 1])
            return values[i - 1] + along * (values[i] - values[i - 1])
    return values[0]


def fade(rate, lat, elevation):
    """Adds up the loss along the path, in small steps."""
    heaviness = max(rate / 10, 1)
    height = min(4.8, max(0.8, 7.8 - abs(lat) / 10)) + math.log10(heaviness)
    step = height / math.sin(math.radians(elevation)) / 200
    grounds = [(i + 0.5) * step * math.cos(math.radians(elevation)) for i in range(200)]
    return sum(K * (rate * heaviness ** (-km / 22)) ** ALPHA * step for km in grounds)


def check_station(grid, station, rate, margin):
    lat, lon, points, elevation = station
    cells = list(near_cells(grid, lat, lon))
    rain = [sum(weight * cell[i] for weight, cell in cells) for i in range(len(PERCENTS))]
    assert abs(rate - invert(rain, points)) < 0.004, (station, rate)

    around = [invert(cell, points) for _, cell in cells]
    assert min(around) - 0.0001 <= rate <= max(around) + 0.0011, (station, rate, around)

    # The margin is the deepest fade of the printed rate and of each whole mm/h below it.
    expected = max(fade(lighter, lat, elevation) for lighter in [*range(math.ceil(rate)), rate])
    assert expected * 0.9998 <= margin <= expected * 1.0002 + 0.01, (station, margin, expected)


def check_other_percents(stations, answers):
    """Puts each station on a cell that lists only its rate, and expects the same answers."""
    row = [[rate] for rate, _ in answers]
    moved = [
        (lat, round(column * 360 / len(row) - 180, 6), 9999, elevation)
        for column, (lat, _, _, elevation) in enumerate(stations)
    ]
    assert run([row, row], moved, [0.01]) == answers


rng = random.Random(1)
for rows, columns in [(2, 2), (3, 4), (8, 7), (19, 36)]:
    grid = [
        [sorted(round(200 * rng.random() ** 3, 3) for _ in PERCENTS) for _ in range(columns)]
        for _ in range(rows)
    ]
    stations = [
        (
            round(rng.choice([90, -90, rng.uniform(-90, 90), rng.uniform(-90, 90)]), 6),
            round(rng.choice([180, -180, rng.uniform(175, 185), rng.uniform(-720, 720)]), 6),
            rng.choice([rng.randrange(10000), rng.randrange(9500, 10000), rng.randrange(9980, 10000)]),
            rng.choice([5, 30, 90]),
        )
        for _ in range(500)
    ]
    answers = run(grid, stations)
    for station, answer in zip(stations, answers):
        check_station(grid, station, *answer)
    check_other_percents(stations, answers)

    # At 5 degrees, a heavier storm can fade less than a lighter one.
    margins = [margin for _, margin in run(grid, [(12, 179.5, points, 5) for points in range(10000)])]
    assert margins == sorted(margins) and margins[0] < margins[-1]

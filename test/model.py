#!/usr/bin/env python3
"""Compares the built program with a plain model on random grids, and checks the rules in NOTES.md
on what it prints."""
import itertools
import math
import random

from program import random_grid, run_batch, write_grid

USUAL_PERCENTS = [5, 1, 0.3, 0.1, 0.02, 0.005]
REFUSED = ["", ""]

# Tables 1 to 4 of ITU-R P.838-3, as their a, b and c columns, m and c. They're the program's own
# constants again, so they catch a later slip there, but not one that was made in reading them.
FITS = {
    "log_k_h": ([-5.3398, -0.35351, -0.23789, -0.94158], [-0.10008, 1.2697, 0.86036, 0.64552],
                [1.13098, 0.454, 0.15354, 0.16817], -0.18961, 0.71147),
    "log_k_v": ([-3.80595, -3.44965, -0.39902, 0.50167], [0.56934, -0.22911, 0.73042, 1.07319],
                [0.81061, 0.51059, 0.11899, 0.27195], -0.16398, 0.63297),
    "alpha_h": ([-0.14318, 0.29591, 0.32177, -5.3761, 16.1721],
                [1.82442, 0.77564, 0.63773, -0.9623, -3.2998],
                [-0.55187, 0.19822, 0.13164, 1.47828, 3.4399], 0.67849, -1.95537),
    "alpha_v": ([-0.07771, 0.56727, -0.20238, -48.2991, 48.5833],
                [2.3384, 0.95545, 1.1452, 0.791669, 0.791459],
                [-0.76284, 0.54039, 0.26809, 0.116226, 0.116479], -0.053739, 0.83433),
}


def power_law(ghz):
    """Returns k and alpha for circular polarization."""
    x = math.log10(ghz)
    log_k_h, log_k_v, alpha_h, alpha_v = (
        sum(a * math.exp(-(((x - b) / c) ** 2)) for a, b, c in zip(*columns)) + slope * x + offset
        for *columns, slope, offset in FITS.values()
    )
    k_h, k_v = 10**log_k_h, 10**log_k_v
    return (k_h + k_v) / 2, (k_h * alpha_h + k_v * alpha_v) / (k_h + k_v)


def ask_about(grid, percents, stations):
    """Returns the Batch for these stations, each a (latitude, longitude, GHz, basis points,
    elevation)."""
    write_grid(percents, grid)
    rows = [(lat, lon, ghz, f"{points / 100}%", up) for lat, lon, ghz, points, up in stations]
    return run_batch("latitude,longitude,ghz,availability,elevation", rows)


def answers_for(grid, percents, stations):
    """Returns a (rate, margin) for each station, or None if it was refused."""
    figures, problems = ask_about(grid, percents, stations)
    answers = [None if row == REFUSED else tuple(map(float, row)) for row in figures]

    # A station is refused just when its target is stricter than the grid reaches.
    refused = [(10000 - points) / 100 < percents[-1] for _, _, _, points, _ in stations]
    assert [answer is None for answer in answers] == refused, problems
    return answers


def near_cells(grid, lat, lon):
    """Weighs every cell by its distance, going the short way round, so no index has to wrap."""
    row_gap, column_gap = 180 / (len(grid) - 1), 360 / len(grid[0])
    for r, row in enumerate(grid):
        for c, cell in enumerate(row):
            down = abs(lat - (90 - r * row_gap)) / row_gap
            across = abs(math.remainder(lon - (c * column_gap - 180), 360)) / column_gap
            # Float error can put a cell that's a whole gap away just inside it.
            if down < 1 - 1e-12 and across < 1 - 1e-12:
                yield (1 - down) * (1 - across), cell


def invert(percents, values, points):
    outage = (10000 - points) / 100
    for i in range(1, len(percents)):
        if percents[i - 1] > outage >= percents[i]:
            shares = [percents[i - 1], outage, percents[i]]
            start, at, end = (round(math.log10(share), 6) for share in shares)
            along = (at - start) / (end - start)
            return values[i - 1] + along * (values[i] - values[i - 1])
    return values[0]


def fade(rate, lat, law, elevation):
    """Adds up the loss along the path, in small steps."""
    k, alpha = law
    heaviness = max(rate / 10, 1)
    height = min(4.8, max(0.8, 7.8 - abs(lat) / 10)) + math.log10(heaviness)
    step = height / math.sin(math.radians(elevation)) / 200
    grounds = [(i + 0.5) * step * math.cos(math.radians(elevation)) for i in range(200)]
    return sum(k * (rate * heaviness ** (-km / 22)) ** alpha * step for km in grounds)


def check_answer(grid, percents, station, rate, margin):
    lat, lon, ghz, points, elevation = station
    cells = list(near_cells(grid, lat, lon))
    rain = [sum(weight * cell[i] for weight, cell in cells) for i in range(len(percents))]
    assert abs(rate - invert(percents, rain, points)) < 0.004, (station, rate)

    around = [invert(percents, cell, points) for _, cell in cells]
    assert min(around) - 0.0001 <= rate <= max(around) + 0.0011, (station, rate, around)

    # The margin is the deepest fade of the printed rate and of each whole mm/h below it.
    law = power_law(ghz)
    expected = max(fade(r, lat, law, elevation) for r in [*range(math.ceil(rate)), rate])
    assert expected * 0.9998 <= margin <= expected * 1.0002 + 0.01, (station, margin, expected)

    # It covers the rain of each percentage that's at least as common as the outage.
    for percent, common in zip(percents, rain):
        if percent >= (10000 - points) / 100:
            assert fade(common, lat, law, elevation) * 0.9998 <= margin, (station, percent, margin)


def check_other_percents(answered):
    """Puts each station on a cell that lists only its rate, and expects the same answers."""
    # With 500 columns, each is at a whole millionth of a degree, so a station can be exactly on it.
    row = [[rate] for _, (rate, _) in answered] + [[0]] * (500 - len(answered))
    moved = [
        (lat, round(column * 360 / len(row) - 180, 6), ghz, 9999, elevation)
        for column, ((lat, _, ghz, _, elevation), _) in enumerate(answered)
    ]
    assert answers_for([row, row], [0.01], moved) == [answer for _, answer in answered]


def check_bad_cells(rows, columns):
    """Spoils each cell in turn, for stations on, between and a millionth off the rows and columns.
    It has to refuse those that it has weight for, by name, and change nothing for the rest."""
    def near(gap, count):
        halves = [i * gap / 2 for i in range(2 * count + 1)]
        return [at + off for at in halves for off in [0, -1e-6, 1e-6, 4e-7]]

    lats = [90 - down for down in near(180 / (rows - 1), rows - 1) if 0 <= down <= 180]
    lons = [across - 180 for across in near(360 / columns, columns)]
    stations = [(lat, lon, 20, 9950, 30) for lat in lats for lon in lons]
    grid = [[[1 + r, 20 + 9 * c] for c in range(columns)] for r in range(rows)]
    whole = ask_about(grid, [1, 0.1], stations).figures
    for r, c in itertools.product(range(rows), range(columns)):
        good, grid[r][c] = grid[r][c], rng.choice([[1, 99999], [5, 4]])
        refused = [
            i for i, (lat, lon, *_) in enumerate(stations)
            if any(cell is grid[r][c] for _, cell in near_cells(grid, round(lat, 6), round(lon, 6)))
        ]
        figures, problems = ask_about(grid, [1, 0.1], stations)
        expected = [REFUSED if i in refused else row for i, row in enumerate(whole)]
        assert figures == expected, (rows, columns, r, c)
        assert [line.split(" has ")[0] for line in problems] == [
            f"rainfade: line {i + 2}: the cell in row {r + 1}, column {c + 1}" for i in refused
        ], (rows, columns, r, c)
        grid[r][c] = good


def random_link():
    """Returns a frequency and an elevation. The model only dips on paths below 6 degrees."""
    anywhere = round(10 ** rng.uniform(0, 3), 3)
    ghz = rng.choice([20, rng.choice([1, 1000]), anywhere, anywhere, anywhere])
    elevation = rng.choice([rng.choice([5, 30, 90]), rng.uniform(5, 6), rng.uniform(5, 90)])
    return ghz, round(elevation, 3)


def random_station(percents):
    lat = rng.choice([90, -90, rng.uniform(-90, 90), rng.uniform(-90, 90), rng.uniform(-30, 30)])
    lon = rng.choice([180, -180, rng.uniform(175, 185), rng.uniform(-720, 720)])
    near_listed = round(10000 - 100 * rng.choice(percents)) + rng.choice([-1, 0, 1])
    points = rng.choice([
        rng.randrange(10000),
        rng.randrange(9500, 10000),
        rng.randrange(9980, 10001),
        min(max(near_listed, 0), 10000),
    ])
    ghz, elevation = random_link()
    return round(lat, 6), round(lon, 6), ghz, points, elevation


def random_percents():
    """Returns up to 12, with two significant digits each."""
    drawn = {float(f"{10 ** rng.uniform(-3, 1.9):.2g}") for _ in range(rng.randrange(1, 12))}
    return sorted(drawn | {rng.choice([0.05, 0.01, 0.001])}, reverse=True)


def check_grid(rows, columns, percents, station_count):
    grid = random_grid(rng, rows, columns, percents)
    stations = [random_station(percents) for _ in range(station_count)]
    answered = [pair for pair in zip(stations, answers_for(grid, percents, stations)) if pair[1]]
    for station, answer in answered:
        check_answer(grid, percents, station, *answer)
    check_other_percents(answered)

    # At 5 degrees, a heavier storm can fade less than a lighter one.
    for ghz, elevation in [(20, 5), random_link()]:
        every_target = [(12, 179.5, ghz, points, elevation) for points in range(10001)]
        margins = [answer[1] for answer in answers_for(grid, percents, every_target) if answer]
        assert margins == sorted(margins), (percents, ghz, elevation)
        if (ghz, elevation) == (20, 5) and percents == USUAL_PERCENTS:
            assert margins[0] < margins[-1]


# These come from table 5, which rounds k to five decimal places and alpha to four.
assert abs(power_law(20)[0] - 0.093875) < 0.5e-5 and abs(power_law(20)[1] - 1.01989) < 0.5e-4

rng = random.Random(1)
for rows, columns in [(2, 2), (3, 4), (8, 7), (19, 36)]:
    check_grid(rows, columns, USUAL_PERCENTS, 500)
odd_percents = [[0.01], [100], [100, 1e-9], [0.11, 0.1, 0.09]]
for percents in odd_percents + [random_percents() for _ in range(12)]:
    check_grid(rng.randrange(2, 20), rng.randrange(2, 20), percents, 200)

# With 8 rows or 7 columns, most of them lie between two millionths of a degree.
for rows, columns in [(2, 2), (3, 4), (8, 2), (2, 7)]:
    check_bad_cells(rows, columns)

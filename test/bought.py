#!/usr/bin/env python3
"""Asks the built program for every target's margin on random grids, and works out from those alone
what each margin should buy, with and without a step. model.py checks the targets' margins
themselves."""
import itertools
import math
import random
from decimal import Decimal
from fractions import Fraction

from program import random_grid, run, run_batch, write_grid


def figures_for(station, options, columns, rows):
    """Returns each row's figures, from a batch whose rows are all at one station."""
    columns = f"latitude,longitude,ghz,elevation,{columns}"
    return run_batch(columns, [[*station, *row] for row in rows], *options).figures


def two_places(hundredths):
    return f"{Decimal(hundredths).scaleb(-2):f}"


def read_margin(text):
    """Returns hundredths of a dB, or None if it's out of range."""
    return math.floor(Fraction(text) * 100) if 0 <= Fraction(text) <= 100000 else None


def buys(needs, held):
    """Returns the strictest target that's met, by trying them all, and its three figures."""
    met = [target for target, need in needs.items() if need <= held]
    if not met:
        return None, ["", "", ""]
    best = max(met)
    minutes = math.ceil(Fraction("365.25") * 24 * 60 * (10000 - best) / 10000)
    return best, [f"{two_places(best)}%", "yes" if best == max(needs) else "no", str(minutes)]


def random_margin(near):
    """Returns text for a margin on, or just either side of, some hundredths of a dB."""
    places = rng.choice([2, 3, 5, 17, 40])
    units = near * 10 ** (places - 2) + rng.choice([-1, 0, 1])
    exponent = rng.choice([0, 0, 0, rng.randrange(-50, 50)])
    digits = f"{Decimal(f'{units}e{-places - exponent}'):f}"
    return f"{digits}e{exponent}" if exponent else digits


def check_command(station, options, needs, margin):
    lat, lon, ghz, elevation = station
    done = run(*options, "--elevation", elevation, "availability", "--", lat, lon, ghz, margin)
    held = read_margin(margin)
    if held is None:
        assert (done.returncode, done.stdout) == (2, ""), margin
        return
    best, (percent, at_least, minutes) = buys(needs, held)
    if best is None:
        assert (done.returncode, done.stdout) == (1, ""), margin
        assert f" {two_places(min(needs.values()))} dB" in done.stderr, done.stderr
        return
    low, high = ("at least ", "at most ") if at_least == "yes" else ("", "")
    assert done.returncode == 0 and done.stdout.splitlines() == [
        f"margin held: {two_places(held)} dB",
        f"link: {ghz} GHz at {elevation} degrees of elevation",
        f"availability: {low}{percent}",
        f"outage: {high}{minutes} minutes a year",
    ], (station, margin, done)


def every_target(station, options):
    targets = [[f"{two_places(target)}%"] for target in range(10001)]
    return figures_for(station, options, "availability", targets)


def check_purchases(station, options):
    answers = every_target(station, options)
    needs = {target: read_margin(margin) for target, (_, margin) in enumerate(answers) if margin}

    levels = sorted(set(needs.values()))
    near = [0, 10_000_000, levels[0], levels[-1]] * 5 + rng.choices(levels, k=100)
    margins = [random_margin(level) for level in near]
    margins += [two_places(rng.randrange(levels[-1] + 1)) for _ in range(50)]  # Between steps too.
    for margin in margins[:24]:
        check_command(station, options, needs, margin)

    expected, audit_rows, audited = [], [], []
    for margin in margins:
        held = read_margin(margin)
        best, figures = (None, [""] * 3) if held is None else buys(needs, held)
        expected.append(figures)
        for target in [best or 0, (best or 0) + 1, max(needs) + 1, rng.randrange(9500, 10001)]:
            audit_rows.append([f"{two_places(target)}%", margin])
            if held is None:
                audited.append([""] * 6)
                continue
            spare = two_places(held - needs[target]) if target in needs else ""
            audited.append([*answers[target], *figures, spare])
            if spare:
                assert (spare[0] != "-") == (best is not None and best >= target), (station, margin)

    margin_rows = [[margin] for margin in margins]
    assert figures_for(station, options, "margin", margin_rows) == expected, station
    assert figures_for(station, options, "availability,margin", audit_rows) == audited, station


def check_step(station, step):
    """Expects the same rates, and the first multiple of the step that covers each plain margin."""
    def stepped(margin):
        plain = read_margin(margin)
        return two_places(next(m for m in itertools.count(plain) if m % step == 0))

    options = ["--step", two_places(step)]
    expected = [[rate, margin and stepped(margin)] for rate, margin in every_target(station, [])]
    assert every_target(station, options) == expected, (station, step)
    check_purchases(station, options)


rng = random.Random(1)
steps = itertools.cycle([50, 25, 100, 1, 30, 1000, 7, 999, 2])
odd_percents = [[0.01], [100], [0.001], [100, 1e-9], [0.11, 0.1, 0.09], [1, 0.1, 0.025]]
for percents in odd_percents + [[5, 1, 0.3, 0.1, 0.02, 0.005]] * 4:
    write_grid(percents, random_grid(rng, 3, 4, percents))

    # At 5 degrees, many targets can need the same margin.
    for elevation in [5, rng.randrange(5, 91)]:
        place = [f"{rng.uniform(-60, 60):.4f}", f"{rng.uniform(-180, 180):.4f}"]
        station = [*place, str(round(10 ** rng.uniform(0, 3))), str(elevation)]
        check_purchases(station, [])
        check_step(station, next(steps))

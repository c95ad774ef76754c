"""What the scripts share: writing a grid, and calling the built program on it. Each script runs in
a folder of its own, so they can all use one name for their grids."""
import collections
import itertools
import os
import subprocess

GRID = "test.grid"

# `figures` has each row's cells after its name, and `problems` the lines on standard error.
Batch = collections.namedtuple("Batch", "figures problems")


def random_grid(rng, rows, columns, percents):
    return [
        [sorted(round(200 * rng.random() ** 3, 3) for _ in percents) for _ in range(columns)]
        for _ in range(rows)
    ]


def write_grid(percents, grid):
    """A grid is a list of rows, a row is a list of cells, and a cell is a list of rates."""
    with open(GRID, "w") as file:
        print(f"rows {len(grid)}\ncolumns {len(grid[0])}\npercents", *percents, file=file)
        for row, repeats in itertools.groupby(grid):  # A large grid is one row, many times over.
            text = "".join(" ".join(map(str, cell)) + "\n" for cell in row)
            file.writelines(text for _ in repeats)
        print("end", file=file)


def run(*arguments, input="", timeout=None):
    """Runs any command on the grid that was written last."""
    command = [os.environ["PROGRAM"], "--grids", ".", "--grid", GRID, *arguments]
    return subprocess.run(command, input=input, text=True, capture_output=True, timeout=timeout)


def run_batch(columns, rows, *options, timeout=None):
    """Runs a batch, whose rows it names by their lines. It checks what's true of every batch: each
    row comes back in order, and just those with an empty figure are reported and fail the run."""
    names = [str(line) for line in range(2, len(rows) + 2)]
    table = [f"name,{columns}"]
    table += [",".join([name, *map(str, row)]) for name, row in zip(names, rows)]
    done = run(*options, "batch", input="\n".join(table) + "\n", timeout=timeout)
    printed = [line.split(",") for line in done.stdout.splitlines()[1:]]
    assert [row[0] for row in printed] == names, done.stderr

    problems = done.stderr.splitlines()
    reported = {problem.split(": ")[1] for problem in problems}
    assert reported == {f"line {row[0]}" for row in printed if "" in row}, done.stderr
    assert done.returncode == (1 if problems else 0), done.stderr
    return Batch([row[1:] for row in printed], problems)

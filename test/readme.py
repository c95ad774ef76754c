#!/usr/bin/env python3
"""Runs the commands in README.md just as they're written there, and expects what it shows."""
import os
import re
import shutil
import subprocess
import textwrap
from pathlib import Path

from program import GRID, run, write_grid

ROOT = Path(__file__).resolve().parent.parent
README = (ROOT / "README.md").read_text()

# This folder stands in for the project's, after `stet build`.
shutil.copytree(ROOT / "grids", "grids")
shutil.copytree(ROOT / "examples", "examples")
os.mkdir("tmp")
os.symlink(os.environ["PROGRAM"], "tmp/main")

# An example is an indented line that starts with "$ ", and the indented lines below it.
examples = re.findall(r"^    \$ (.*)\n((?:    .*\n)*)", README, re.MULTILINE)
assert sum("tmp/main --" in command for command, _ in examples) == README.count("tmp/main --") >= 5
for command, shown in examples:
    done = subprocess.run(command, shell=True, text=True, capture_output=True)
    assert (done.returncode, done.stdout, done.stderr) == (0, textwrap.dedent(shown), ""), done

# The grid that shows the file's format loads, and is read as its comments say.
shown_grid = re.search(r"^    # Comments.*?^    end\n", README, re.MULTILINE | re.DOTALL)[0]
Path(GRID).write_text(shown_grid)
assert "rain rate: 6.000 mm/h" in run("station", "90", "0", "20", "99.99%").stdout.splitlines()

# The sample grid with its columns starting at Greenwich gives the wrong margin that's quoted.
lines = [line.split() for line in Path("grids/sample.grid").read_text().splitlines()]
cells = [words for words in lines if words and words[0][0].isdigit()]
percents = next(words[1:] for words in lines if words[:1] == ["percents"])
write_grid(percents, [cells[at + 4:at + 8] + cells[at:at + 4] for at in range(0, len(cells), 8)])
wrong_margin = run("station", "-18.14", "178.44", "20", "99.95%").stdout.split()[-2]
assert f"gives {wrong_margin} dB in place of" in " ".join(README.split()), wrong_margin

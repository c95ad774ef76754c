#!/usr/bin/env python3
"""Runs the commands in README.md just as they're written there, and expects what it shows."""
import os
import re
import shutil
import subprocess
import textwrap
from pathlib import Path

from program import GRID, run

ROOT = Path(__file__).resolve().parent.parent
README = (ROOT / "README.md").read_text()

# This folder stands in for the project's, after `stet build`.
shutil.copytree(ROOT / "grids", "grids")
shutil.copytree(ROOT / "examples", "examples")
os.mkdir("tmp")
os.symlink(os.environ["PROGRAM"], "tmp/main")

# An example is an indented line that starts with "$ ", and the indented lines below it.
examples = re.findall(r"^    \$ (.*)\n((?:    .*\n)*)", README, re.MULTILINE)
assert len(examples) == README.count("tmp/main --") >= 5, examples
for command, shown in examples:
    done = subprocess.run(command, shell=True, text=True, capture_output=True)
    assert (done.returncode, done.stdout, done.stderr) == (0, textwrap.dedent(shown), ""), done

# The grid that shows the file's format loads, and is read as its comments say.
shown_grid = re.search(r"^    # Comments.*?^    end\n", README, re.MULTILINE | re.DOTALL)[0]
Path(GRID).write_text(shown_grid)
assert "rain rate: 6.000 mm/h" in run("station", "90", "0", "20", "99.99%").stdout.splitlines()

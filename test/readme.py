#!/usr/bin/env python3
"""Runs the commands in README.md's examples, and checks that they print what it shows."""
import os
import re
import shutil
import subprocess
from pathlib import Path

PROJECT = Path(__file__).parent.parent

shutil.copytree(PROJECT / "examples", "examples")
Path("tmp").mkdir()
Path("tmp/main").symlink_to(os.environ["PROGRAM"])

readme = (PROJECT / "README.md").read_text(encoding="utf-8")
examples = re.findall(r"^\$ (.*)\n((?:(?!\$ |```).*\n)*)", readme, re.MULTILINE)
assert examples, "README.md shows no command"
for command, shown in examples:
    run = subprocess.run(command.split(), capture_output=True, encoding="utf-8")
    assert (run.returncode, run.stdout, run.stderr) == (0, shown, ""), run

#!/usr/bin/env python3
# README.md's example runs as shown. Its commands are the page's first block, and its output the next.
import os
import pathlib
import subprocess

from helpers import PROGRAM

blocks = (pathlib.Path(__file__).parent.parent / "README.md").read_text().split("```")[1::2]
commands, shown = (block.partition("\n")[2] for block in blocks[:2])

os.mkdir("tmp")
os.symlink(PROGRAM, "tmp/main")
result = subprocess.run(["sh", "-ec", commands], text=True, capture_output=True, timeout=30)
assert (result.returncode, result.stdout, result.stderr) == (0, shown, ""), result

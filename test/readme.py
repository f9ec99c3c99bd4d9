#!/usr/bin/env python3
"""Runs the examples in README.md on the built program, $PROGRAM, and compares their output."""
import os
import pathlib
import re
import shlex
import subprocess

project = pathlib.Path(__file__).resolve().parent.parent
readme = (project / "README.md").read_text(encoding="utf-8")
examples = re.findall(r"^    \.\./tmp/powerhours ([^\n]*)\n\n```\n(.*?)```", readme, re.M | re.S)
assert len(examples) == readme.count("../tmp/powerhours") > 0

for arguments, shown in examples:
    command = [os.environ["PROGRAM"], *shlex.split(arguments)]
    result = subprocess.run(command, cwd=project / "example", capture_output=True, text=True)
    assert (result.stdout, result.stderr) == (shown, ""), (arguments, result)

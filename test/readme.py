#!/usr/bin/env python3
# Runs each command that README.md shows after a $, and checks that it prints what's shown below it.
import os
import pathlib
import re
import subprocess
import textwrap

project = pathlib.Path(__file__).resolve().parent.parent
os.symlink(project / "protocols", "protocols")
os.makedirs("tmp", exist_ok=True)
os.symlink(os.environ["PROGRAM"], "tmp/assay")

readme = (project / "README.md").read_text()
examples = re.findall(r"^    \$ (.*)\n((?:\n*    .*\n)+)", readme, re.MULTILINE)
assert len(examples) == readme.count("\n    $ ") > 0

for command, shown in examples:
    ran = subprocess.run(command, shell=True, capture_output=True, text=True)
    assert (ran.returncode, ran.stdout) == (0, textwrap.dedent(shown)), ran

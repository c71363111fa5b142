#!/usr/bin/env python3
"""Runs each command of the built program that README.md shows, and expects the output shown."""

import re
import shutil
import subprocess
from pathlib import Path

project = Path(__file__).resolve().parent.parent
shutil.copytree(project / "samples", "samples")

readme = (project / "README.md").read_text(encoding="utf-8")
examples = re.findall(r"^    \$ tmp/main (.*)\n((?:    [^$].*\n)*)", readme, re.MULTILINE)
for option in "--review", "--correct", "--refresh":
    assert any(option in arguments for arguments, _ in examples), option

for arguments, shown in examples:
    run = subprocess.run(f'"$PROGRAM" {arguments}', shell=True, check=True, stdout=subprocess.PIPE)
    assert run.stdout.decode().splitlines() == [line[4:] for line in shown.splitlines()], arguments

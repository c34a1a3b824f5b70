#!/usr/bin/env python3
"""Runs the commands in README.md with $PROGRAM, and checks that each prints what's shown."""
import os
import re
import subprocess
from pathlib import Path

readme = (Path(__file__).resolve().parent.parent / "README.md").read_text()
Path("bin").mkdir()
Path("bin/mender").symlink_to(Path(os.environ["PROGRAM"]).resolve())
os.environ["PATH"] = f"{Path('bin').resolve()}:{os.environ['PATH']}"

session = "".join(re.findall(r"^```console\n(.*?)^```$", readme, re.M | re.S))
steps = [step.split("\n", 1) for step in re.split(r"^\$ ", session, flags=re.M)[1:]]
assert any(command.startswith("mender apply") for command, _ in steps), "the example is missing"

for command, shown in steps:
    printed = subprocess.check_output(command, shell=True, text=True, stderr=subprocess.STDOUT)
    assert printed == shown, f"`{command}` printed:\n{printed}"

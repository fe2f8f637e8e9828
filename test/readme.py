#!/usr/bin/env python3
"""Runs the commands that README.md shows, and checks what they print and what the board then says."""
import os
import pathlib
import re
import shutil
import subprocess

from running_board import running_board, wait_for

project = pathlib.Path(__file__).resolve().parent.parent
readme = (project / "README.md").read_text(encoding="utf-8")
importing, asking = re.findall(r"```sh\n(.*?)```\n```\n(.*?)```", readme, re.DOTALL)

shutil.copytree(project / "example", "example")
os.mkdir("tmp")
os.symlink(os.environ["PROGRAM"], "tmp/main")
for commands, printed in [importing, asking]:
    assert subprocess.check_output(["sh", "-ec", commands], text=True) == printed

with running_board("tmp/imports") as terminal:
    wait_for(terminal, "SAFE TO WIPE", 10)

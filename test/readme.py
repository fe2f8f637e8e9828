#!/usr/bin/env python3
"""Runs the commands that README.md shows, and checks what they print and what the board then says."""
import os
import pathlib
import re
import shutil
import subprocess

from running_board import running_board, wait_for

project = pathlib.Path(__file__).resolve().parent.parent
readme = (project / "README.md").read_text(encoding="utf-8")
blocks = re.findall(r"```\w*\n(.*?)```", readme, re.DOTALL)
starting, cards, losing, importing, imported, asking, answer = blocks


def run(commands):
    return subprocess.check_output(["sh", "-ec", commands], text=True)


def essence(screen):
    """Leaves out the terminal's commands, the spacing, and the times of day."""
    return re.sub(r"\x1b\[[0-9;?]*[A-Za-z]|\s|\d\d:\d\d", "", screen)


shutil.copytree(project / "example", "example")
os.mkdir("tmp")
os.symlink(os.environ["PROGRAM"], "tmp/main")

run(starting.removesuffix("tmp/main tmp/room\n"))
with running_board("tmp/room") as terminal:
    screen = wait_for(terminal, "quit", 10)
    assert essence(cards) in essence(screen), screen
    run(losing)
    assert "A001WITHDRAWN" in essence(wait_for(terminal, "WITHDRAWN", 10))
assert run("tmp/main tmp/room --status A001 || true").startswith("A001: WITHDRAWN")

assert run(importing) == imported
assert run(asking) == answer
with running_board("tmp/imports") as terminal:
    wait_for(terminal, "SAFE TO WIPE", 10)

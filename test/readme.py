#!/usr/bin/env python3
"""Runs the commands that README.md shows, and checks what they print and what the board then says."""
import fcntl
import os
import pathlib
import pty
import re
import select
import shutil
import struct
import subprocess
import termios

project = pathlib.Path(__file__).resolve().parent.parent
readme = (project / "README.md").read_text(encoding="utf-8")
importing, asking = re.findall(r"```sh\n(.*?)```\n```\n(.*?)```", readme, re.DOTALL)

shutil.copytree(project / "example", "example")
os.mkdir("tmp")
os.symlink(os.environ["PROGRAM"], "tmp/main")
for commands, printed in [importing, asking]:
    assert subprocess.check_output(["sh", "-ec", commands], text=True) == printed

terminal, child_end = pty.openpty()
fcntl.ioctl(child_end, termios.TIOCSWINSZ, struct.pack("HHHH", 24, 80, 0, 0))
board = subprocess.Popen(["tmp/main", "tmp/imports"], stdin=child_end, stdout=child_end)
try:
    output = b""
    while b"SAFE TO WIPE" not in output:
        assert len(output) < 100_000 and select.select([terminal], [], [], 10)[0], output
        output += os.read(terminal, 65536)
finally:
    board.kill()

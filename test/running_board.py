"""Runs the built board on a terminal of its own, for the scripts in this folder."""
import contextlib
import fcntl
import os
import pty
import select
import struct
import subprocess
import termios
import time


@contextlib.contextmanager
def running_board(room):
    """Starts a board on this folder, and gives its terminal. Afterward, `q` has to end it cleanly."""
    terminal, child_end = pty.openpty()
    fcntl.ioctl(child_end, termios.TIOCSWINSZ, struct.pack("HHHH", 24, 80, 0, 0))
    board = subprocess.Popen([os.environ["PROGRAM"], room], stdin=child_end, stdout=child_end)
    try:
        yield terminal
        os.write(terminal, b"q")
        assert board.wait(10) == 0
    finally:
        board.kill()


def wait_for(terminal, text, seconds):
    """Reads until the board draws this text, prints how long that took, and returns what it read."""
    start, output = time.monotonic(), b""
    while text.encode() not in output:
        left = start + seconds - time.monotonic()
        assert left > 0 and select.select([terminal], [], [], left)[0], f"no {text!r} in {output!r}"
        output += os.read(terminal, 65536)
    print(f"{text}: {time.monotonic() - start:.2f} s")
    return output.decode(errors="replace")

#!/usr/bin/env python3
"""Runs the built board on a long shoot's logs, and times how soon bad news reaches the screen.

The number of cards can be given as an argument.
"""
import fcntl
import json
import os
import pty
import select
import struct
import subprocess
import sys
import termios
import time

CARDS = int(sys.argv[1]) if len(sys.argv) > 1 else 300
WAITING_CARDS = CARDS // 5
CLIPS_PER_CARD = 100
FRAMES = 20_000
FOLDERS = ["/raid", "/shuttle", "/tape"]


def line(event_type, **fields):
    return json.dumps({"at": "2026-03-14T10:00:00Z", "type": event_type, **fields}) + "\n"


def card_lines(number):
    card = f"A{number:04}"
    clips = [
        {"clip": f"{card}C{n}", "name": f"C{n}.mov", "size": 10**9 + number, "fingerprint": f"{n:032x}"}
        for n in range(CLIPS_PER_CARD)
    ]
    yield line("card", card=card, clips=clips)
    for folder in FOLDERS:
        if number >= CARDS - WAITING_CARDS:
            for kind in ["copy", "verify"]:
                yield line("queued", job=f"{kind} {card} {folder}", kind=kind, card=card, folder=folder)
            continue

        for clip in clips:
            where = {"clip": clip["clip"], "folder": folder}
            yield line("copied", **where)
            yield line("checked", **where, size=clip["size"], fingerprint=clip["fingerprint"])


def frame_card_lines():
    """A card with a clip for each frame, whose last job stops one frame short and is run again."""
    frames = [{"clip": f"F{n}", "name": f"{n}.ari", "size": 10**7, "fingerprint": f"{n:032x}"} for n in range(FRAMES)]
    yield line("card", card="F0001", clips=frames)
    for folder, done in [("/raid", frames), ("/shuttle", frames), ("/tape", frames[:-1]), ("/tape", frames)]:
        for frame in done:
            where = {"clip": frame["clip"], "folder": folder}
            yield line("copied", **where)
            yield line("checked", **where, size=frame["size"], fingerprint=frame["fingerprint"])


def wait_for(terminal, text, seconds):
    start, output = time.monotonic(), b""
    while text.encode() not in output:
        left = start + seconds - time.monotonic()
        assert left > 0 and select.select([terminal], [], [], left)[0], f"no {text!r} in {output!r}"
        output += os.read(terminal, 65536)
    print(f"{text}: {time.monotonic() - start:.2f} s")


os.mkdir("room")
with open("room/production.json", "w") as file:
    drives = [{"name": folder[1:], "folders": [folder], "mb_per_second": 200} for folder in FOLDERS]
    json.dump({"name": "Long Shoot", "copies": 3, "drives": drives}, file)
with open("room/shoot.jsonl", "w") as file:
    for number in range(CARDS):
        file.writelines(card_lines(number))
    file.writelines(frame_card_lines())

terminal, child_end = pty.openpty()
fcntl.ioctl(child_end, termios.TIOCSWINSZ, struct.pack("HHHH", 24, 80, 0, 0))
board = subprocess.Popen([os.environ["PROGRAM"], "room"], stdin=child_end, stdout=child_end)
try:
    wait_for(terminal, "SAFE TO WIPE", 30)
    with open("room/shoot.jsonl", "a") as file:
        file.write(line("failed", clip="A0007C42", folder="/tape"))
    wait_for(terminal, "clearance withdrawn: A0007", 5)
    with open("room/shoot.jsonl", "a") as file:
        file.write(line("lost", drive="raid"))
    wait_for(terminal, "A0001, A0002", 5)
    os.write(terminal, b"q")
    assert board.wait(10) == 0
finally:
    board.kill()

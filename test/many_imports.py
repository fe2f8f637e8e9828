#!/usr/bin/env python3
"""Makes a thousand imports with the built program, and times how soon bad news reaches the screen.
It also asks about the last card with --status, before and after.

The number of labels that the cards share can be given as an argument.
"""
import json
import os
import subprocess
import sys
import time
from concurrent.futures import ThreadPoolExecutor
from datetime import datetime, timedelta, timezone

from running_board import running_board, wait_for

LABELS = int(sys.argv[1]) if len(sys.argv) > 1 else 12
CARDS = 334
CLIPS_PER_CARD = 100
FRAMES = 20_000
OVERWRITTEN = 500
DRIVES = [os.path.realpath(name) for name in ["raid", "shuttle"]]
PROGRAM = os.environ["PROGRAM"]


def date(number, second):
    start = datetime(2026, 3, 14, tzinfo=timezone.utc)
    return (start + timedelta(minutes=number, seconds=second)).isoformat()


def label(number):
    return f"A{number % LABELS:03}"


def write_manifest(folder, number, second, process, action, clips=CLIPS_PER_CARD, into=None):
    """Each card has the same file names and sizes. It goes in its own folder, or `into` another's."""
    hashes = "".join(
        f'<hash><path size="1000">Clips/C{n:04}.mov</path>'
        f'<xxh64 action="{action}">{number:08x}{n:08x}</xxh64></hash>\n'
        for n in range(clips)
    )
    path = f"{folder}/{into or number}/ascmhl/{number}-{second}.mhl"
    os.makedirs(os.path.dirname(path), exist_ok=True)
    with open(path, "w") as file:
        file.write(
            '<hashlist version="2.0" xmlns="urn:ASC:MHL:v2.0">'
            f"<creatorinfo><creationdate>{date(number, second)}</creationdate></creatorinfo>"
            f"<processinfo><process>{process}</process></processinfo>"
            f"<hashes>{hashes}</hashes></hashlist>"
        )
    return path


def run_import(option, name, path):
    subprocess.run([PROGRAM, "room", option, name, path], check=True, stdout=subprocess.DEVNULL)


def import_card(number, name, clips=CLIPS_PER_CARD):
    run_import("--card", name, write_manifest("cards", number, 1, "in-place", "original", clips))
    for second, drive in enumerate(DRIVES, 2):
        run_import("--copy", name, write_manifest(drive, number, second, "transfer", "verified", clips))


def time_failure(number, name):
    """Starts a board, and imports a failed check of this card."""
    with running_board("room") as terminal:
        # The board is still reading its own notes when the news comes, which is the slowest case.
        wait_for(terminal, "SAFE TO WIPE", 30)
        run_import("--copy", name, write_manifest(DRIVES[1], number, 9, "in-place", "failed", 1))
        wait_for(terminal, f"clearance withdrawn: {name}", 5)


def check_status(number, name, clips, has_failed):
    """The failure is of the first clip's second copy."""
    start = time.monotonic()
    answer = subprocess.run([PROGRAM, "room", "--status", name], capture_output=True, text=True)
    print(f"--status {name}: {time.monotonic() - start:.2f} s")
    status, done, exit_code = ("WITHDRAWN", clips - 1, 3) if has_failed else ("SAFE TO WIPE", clips, 0)
    lines = [f"{name}: {status}, {done}/{clips}"]
    for n in range(clips):
        drives = DRIVES[:1] if has_failed and n == 0 else DRIVES
        lines.append(f"Clips/C{n:04}.mov\t1000\t{number:08x}{n:08x}\t{', '.join(drives)}")
    assert (answer.returncode, answer.stdout.splitlines(), answer.stderr) == (exit_code, lines, "")


def check_card(number, name, clips=CLIPS_PER_CARD):
    check_status(number, name, clips, has_failed=False)
    os.remove("room/board.jsonl")  # So the board has all of its notes still to write.
    time_failure(number, name)
    check_status(number, name, clips, has_failed=True)


def make_room():
    os.mkdir("room")
    with open("room/production.json", "w") as file:
        drives = [{"name": folder, "folders": [folder], "mb_per_second": 200} for folder in DRIVES]
        json.dump({"name": "Many Imports", "copies": 2, "drives": drives}, file)


make_room()
with open("room/crew.jsonl", "w") as file:
    for number in range(LABELS, CARDS):
        print(json.dumps({"at": date(number, 0), "type": "wiped", "card": label(number)}), file=file)
with ThreadPoolExecutor(4) as pool:
    list(pool.map(lambda number: import_card(number, label(number)), range(CARDS)))
assert len(os.listdir("room")) == 3 * CARDS + 2
check_card(CARDS - 1, label(CARDS - 1))

# A card with a clip for each frame.
os.rename("room", "first_room")
make_room()
import_card(CARDS, "F001", FRAMES)
check_card(CARDS, "F001", FRAMES)


def import_over(number):
    run_import("--card", f"B{number}", write_manifest("cards", number, 1, "in-place", "original"))
    process = "in-place" if number < OVERWRITTEN // 2 else "transfer"
    manifest = write_manifest(DRIVES[0], number, 2, process, "verified", into=OVERWRITTEN)
    run_import("--copy", f"B{number}", manifest)


# Every card has its own label, and its copy in the last card's folder.
os.rename("room", "second_room")
make_room()
with ThreadPoolExecutor(4) as pool:
    list(pool.map(import_over, range(OVERWRITTEN)))
import_card(OVERWRITTEN, "C001")
check_card(OVERWRITTEN, "C001")

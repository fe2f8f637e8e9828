#!/usr/bin/env python3
"""Runs the built board on big logs, and times how soon bad news reaches the screen.

The number of cards in the long shoot can be given as an argument.
"""
import hashlib
import json
import os
import sys

from running_board import running_board, wait_for

CARDS = int(sys.argv[1]) if len(sys.argv) > 1 else 300
WAITING_CARDS = CARDS // 5
CLIPS_PER_CARD = 100
FRAMES = 20_000
FOLDERS = ["/raid", "/shuttle", "/tape"]


def line(event_type, **fields):
    return json.dumps({"at": "2026-03-14T10:00:00Z", "type": event_type, **fields}) + "\n"


def passed(clip, folder):
    found = {"size": clip["size"], "fingerprint": clip["fingerprint"]}
    return line("checked", clip=clip["clip"], folder=folder, **found)


def card_lines(number):
    card = f"A{number:04}"
    clips = [
        {"clip": f"{card}C{n}", "name": f"C{n}.mov", "size": 10**9 + number, "fingerprint": f"{n:032x}"}
        for n in range(CLIPS_PER_CARD)
    ]
    yield line("card", card=card, clips=clips)
    for folder in FOLDERS:
        if number >= CARDS - WAITING_CARDS:
            for kind in ["copy", "verify"]:
                yield line("queued", job=f"{kind} {card} {folder}", kind=kind, card=card, folder=folder)
            continue

        for clip in clips:
            yield line("copied", clip=clip["clip"], folder=folder)
            yield passed(clip, folder)


def rework_lines(rework, missing, order):
    """A card with a clip for each frame lacks one copy, and the others on that drive are made again."""
    frames = [
        {"clip": f"F{n}", "name": f"{n}.ari", "size": 10**7, "fingerprint": f"{n:032x}"}
        for n in range(FRAMES)
    ]
    lacking = frames[missing]
    yield line("card", card="F0001", clips=frames)
    for folder in FOLDERS:
        for frame in frames:
            if folder != "/tape" or frame is not lacking:
                yield passed(frame, folder)

    for frame in [frame for frame in frames[::order] if frame is not lacking] + [lacking]:
        for event_type in rework:
            yield line(event_type, clip=frame["clip"], folder="/tape")
        yield passed(frame, "/tape")


def sightings(history):
    """The notes of a board that has seen each of these lines arrive by itself."""
    digest, size = hashlib.sha256(), 0
    for text in history:
        digest.update(text.encode())
        size += len(text)
        yield line("seen", log="shoot.jsonl", edition=0, size=size, sha256=digest.hexdigest())


def time_news(history, news, notes=()):
    """Starts a board on these lines, and then logs each piece of news and waits for its text."""
    with open("room/shoot.jsonl", "w") as file:
        file.writelines(history)
    with open("room/board.jsonl", "w") as file:
        file.writelines(notes)

    with running_board("room") as terminal:
        wait_for(terminal, "SAFE TO WIPE", 30)
        for text, shown in news:
            with open("room/shoot.jsonl", "a") as file:
                file.write(text)
            wait_for(terminal, shown, 5)


os.mkdir("room")
with open("room/production.json", "w") as file:
    drives = [{"name": folder[1:], "folders": [folder], "mb_per_second": 200} for folder in FOLDERS]
    json.dump({"name": "Long Shoot", "copies": 3, "drives": drives}, file)

loss = line("lost", drive="raid")
shoot = [text for number in range(CARDS) for text in card_lines(number)]
time_news(
    shoot,
    [
        (line("failed", clip="A0007C42", folder="/tape"), "clearance withdrawn: A0007"),
        (loss, "A0001, A0002"),
    ],
    sightings(shoot),
)

# However a big card's work is done again, the time for a refresh has to follow the number of lines.
for rework in [[], ["copied"], ["failed", "copied"]]:
    for missing, order in [(-1, 1), (0, -1), (FRAMES // 2, 1), (FRAMES // 2, -1)]:
        print(f"{rework} with frame {missing} missing, in order {order}")
        time_news(rework_lines(rework, missing, order), [(loss, "clearance withdrawn: F0001")])

# Reviews

## 2027-01-09, of 75410c4
I ran the built program on hand-made rooms, by `--status`, by imports and in a terminal. Below, two
copies are required, RAID lists /raid and S1 lists /s1. "A1 is backed up" means these three imports,
each of which lists only `Clips/C0001.mov`, of 1000 bytes and hash `aa11`:

| Import | Manifest in | Dated | `process`, action |
|-|-|-|-|
| `--card A1` | anywhere | 09:00 | `in-place`, `original` |
| `--copy A1` | /raid/day1/ascmhl | 09:05 | `transfer`, `verified` |
| `--copy A1` | /s1/day1/ascmhl | 09:10 | `transfer`, `verified` |

### Bugs
**1. A card stays SAFE TO WIPE after another card's footage is written over all of its copies.**
- Input: A1 is backed up. Card B1 also has a `Clips/C0001.mov`, of 2000 bytes and hash `bb22`.
  Import it at 09:20. Then import its verified transfers by `--copy B1`, from the same two folders:
  /raid/day1/ascmhl at 09:25, and /s1/day1/ascmhl at 09:30.
- Right answer: A1 is WITHDRAWN, or at least held by a problem, and `--status A1` exits with 3. The
  manifests say that both of A1's files were written again, and now hold something else. A card
  needs its verified copies (SPEC.md, rule 1), and an overwrite ends a copy, as it does if the label
  is A1. Cameras often number their clips alike, so one wrong destination is enough.
- What it did: both cards are SAFE TO WIPE, with no problem. `--status A1` exits with 0, and names
  `RAID, S1`. Wiping A1 would lose its footage. If A1 was wiped at 09:15, it stays `wiped`, 1/1, and
  isn't AT RISK.
- The same happens if the label is mistyped: a `transfer` to /raid/day1, imported as `a1`.

**2. A manifest from a folder above or below the copy's can't spoil it.**
- Input: A1 is backed up. By `--copy A1`, import an `in-place` manifest from /raid/ascmhl at 09:25,
  in which `day1/Clips/C0001.mov` is `original`, with 1000 bytes and hash `dead`.
- Right answer: A1 is WITHDRAWN, or ON HOLD. A later check of that very file, under the right label,
  found other content (SPEC.md, rule 3).
- What it did: SAFE TO WIPE and exit code 0, with `RAID, S1` and no problem. So it did for
  `C0001.mov` from /raid/day1/Clips/ascmhl, and for a `transfer` from /raid/ascmhl that writes other
  content there. Only the action `failed` held the card.

**3. The Cards page cuts off the clips done, for a card of 1,000 clips or more.** This one is minor.
- Input: a card of 1,500 clips, of which 1,200 have their copies, on a screen of 160 columns.
- Right answer: `1200/1500`. The screen has room, and cards of frames have thousands of files.
- What it did: `1200/1…`. 100 of 1,000 is `100/10…`, and 2,000 of 20,000 is `2000/2…`.

### For the owner to decide
I saw each of these leave a card SAFE TO WIPE with no problem listed. Most are named in README.md,
NOTES.md or a ticket, so I don't count them as bugs.
1. **Paths that differ only in case are two files,** though the disks ignore case. A1 is backed up
   and wiped, and the next A1's `CLIPS/C0001.MOV` is transferred to the same folders. The new card
   is safe, and the old one, whose copies are gone, is `wiped` and not AT RISK.
2. **A slow clock hides a failure.** A1 is backed up, and a later manifest of a failure is dated
   08:30, as from a wrong time zone, or even 1970. It's ignored, though no copy existed by then.
3. **A file that has gone from a copy still counts.** A later `in-place` manifest leaves it out, or
   has only a `directoryhash` marked `failed`.
4. **A mismatch under a mistyped label is ignored.** A check of /raid/day1 that finds other content
   is imported as `A01`. As `a1`, it does hold the card.
5. **A refused manifest's failure is dropped,** with only the import's exit code of 1 to show it.
   That's so if a tool writes the same bytes for two drives (seen with one copy required), or if the
   manifest is named through a link that leads out of the room.
6. **One device can count as two.** A log names /s1/l, which is a link to /raid. Or S1 also lists
   /raid/A1/Clips, and a manifest in /raid/A1/ascmhl counts `Clips/c` for RAID.
7. **A manifest that was copied to an empty folder counts there,** if it's first imported from it.
8. **Removing both a log and `board.jsonl`,** while no board runs, makes a WITHDRAWN card safe.
9. **`--status B1 --status A1` answers for A1 alone,** and exits with 0 while B1 has no copies.
10. **`--status` exits with 0 when its record is lost,** as NOTES.md already asks.

A loss that's logged in a subfolder, and a failure that names another drive, also leave a card safe.
The owner has settled both.

### Tried, and found sound
- Logs: cut short, removed, duplicated, linked, a named pipe, a name that isn't UTF-8, a byte-order
  mark, repeated keys, zeros, deep nesting, and `--status` printing into the room. Manifests with
  dates at the ends of the calendar.
- At once: 3,000 runs of `--status`, 4 or 16 at a time, and 100 beside a log that gains a line each
  millisecond, all with the right answer. Twelve imports of one manifest from three folders.
- The screen: bad news during `w`, keys pressed twice, logs and drives removed under an open list,
  control characters and wide letters in labels, and screens down to one cell.
- Size: 3,000 imports of 100 files (`--status` took 0.9 s), 20,000 problems, 1,800 queued jobs, and
  clips of 2^56 bytes.

# Reviews

## 2027-01-09, of 75410c4
I ran the built program on hand-made rooms, by `--status`, by imports and in a terminal. Below, two
copies are required, RAID lists /raid and S1 lists /s1. "A1 is backed up" means these three imports,
each of which lists only `Clips/C0001.mov`, of 1000 bytes and hash `aa11`:

| Import | Manifest in | Dated | `process`, action |
|-|-|-|-|
| `--card A1` | anywhere | 09:00 | `in-place`, `original` |
| `--copy A1` | /raid/day1/ascmhl | 09:05 | `transfer`, `verified` |
| `--copy A1` | /s1/day1/ascmhl | 09:10 | `transfer`, `verified` |

### Bugs
**1. A card stays SAFE TO WIPE after another card's footage is written over all of its copies.**
- Input: A1 is backed up. Card B1 also has a `Clips/C0001.mov`, of 2000 bytes and hash `bb22`.
  Import it at 09:20. Then import its verified transfers by `--copy B1`, from the same two folders:
  /raid/day1/ascmhl at 09:25, and /s1/day1/ascmhl at 09:30.
- Right answer: A1 is WITHDRAWN, or at least held by a problem, and `--status A1` exits with 3. The
  manifests say that both of A1's files were written again, and now hold something else. A card
  needs its verified copies (SPEC.md, rule 1), and an overwrite ends a copy, as it does if the label
  is A1. Cameras often number their clips alike, so one wrong destination is enough.
- What it did: both cards are SAFE TO WIPE, with no problem. `--status A1` exits with 0, and names
  `RAID, S1`. Wiping A1 would lose its footage. If A1 was wiped at 09:15, it stays `wiped`, 1/1, and
  isn't AT RISK.
- The same happens if the label is mistyped: a `transfer` to /raid/day1, imported as `a1`.

**2. A manifest from a folder above or below the copy's can't spoil it.**
- Input: A1 is backed up. By `--copy A1`, import an `in-place` manifest from /raid/ascmhl at 09:25,
  in which `day1/Clips/C0001.mov` is `original`, with 1000 bytes and hash `dead`.
- Right answer: A1 is WITHDRAWN, or ON HOLD. A later check of that very file, under the right label,
  found other content (SPEC.md, rule 3).
- What it did: SAFE TO WIPE and exit code 0, with `RAID, S1` and no problem. So it did for
  `C0001.mov` from /raid/day1/Clips/ascmhl, and for a `transfer` from /raid/ascmhl that writes other
  content there. Only the action `failed` held the card.

**3. The Cards page cuts off the clips done, for a card of 1,000 clips or more.** This one is minor.
- Input: a card of 1,500 clips, of which 1,200 have their copies, on a screen of 160 columns.
- Right answer: `1200/1500`. The screen has room, and cards of frames have thousands of files.
- What it did: `1200/1…`. 100 of 1,000 is `100/10…`, and 2,000 of 20,000 is `2000/2…`.

### For the owner to decide
I saw each of these leave a card SAFE TO WIPE with no problem listed. Most are named in README.md,
NOTES.md or a ticket, so I don't count them as bugs.
1. **Paths that differ only in case are two files,** though the disks ignore case. A1 is backed up
   and wiped, and the next A1's `CLIPS/C0001.MOV` is transferred to the same folders. The new card
   is safe, and the old one, whose copies are gone, is `wiped` and not AT RISK.
2. **A slow clock hides a failure.** A1 is backed up, and a later manifest of a failure is dated
   08:30, as from a wrong time zone, or even 1970. It's ignored, though no copy existed by then.
3. **A file that has gone from a copy still counts.** A later `in-place` manifest leaves it out, or
   has only a `directoryhash` marked `failed`.
4. **A mismatch under a mistyped label is ignored.** A check of /raid/day1 that finds other content
   is imported as `A01`. As `a1`, it does hold the card.
5. **A refused manifest's failure is dropped,** with only the import's exit code of 1 to show it.
   That's so if a tool writes the same bytes for two drives (seen with one copy required), or if the
   manifest is named through a link that leads out of the room.
6. **One device can count as two.** A log names /s1/l, which is a link to /raid. Or S1 also lists
   /raid/A1/Clips, and a manifest in /raid/A1/ascmhl counts `Clips/c` for RAID.
7. **A manifest that was copied to an empty folder counts there,** if it's first imported from it.
8. **Removing both a log and `board.jsonl`,** while no board runs, makes a WITHDRAWN card safe.
9. **`--status B1 --status A1` answers for A1 alone,** and exits with 0 while B1 has no copies.
10. **`--status` exits with 0 when its record is lost,** as NOTES.md already asks.

A loss that's logged in a subfolder, and a failure that names another drive, also leave a card safe.
The owner has settled both.

### Tried, and found sound
- Logs: cut short, removed, duplicated, linked, a named pipe, a name that isn't UTF-8, a byte-order
  mark, repeated keys, zeros, deep nesting, and `--status` printing into the room. Manifests with
  dates at the ends of the calendar.
- At once: 3,000 runs of `--status`, 4 or 16 at a time, and 100 beside a log that gains a line each
  millisecond, all with the right answer. Twelve imports of one manifest from three folders.
- The screen: bad news during `w`, keys pressed twice, logs and drives removed under an open list,
  control characters and wide letters in labels, and screens down to one cell.
- Size: 3,000 imports of 100 files (`--status` took 0.9 s), 20,000 problems, 1,800 queued jobs, and
  clips of 2^56 bytes.

## 2027-01-09, of 5d0151f
This review looked where the one above didn't: the queue, the cursor, the smaller panels, edits to
production.json, and the dates within a manifest. The code hasn't changed, so the bugs above stand.
The room and "A1 is backed up" are as above. No bug here makes a card wrongly safe, but most of the
gaps can, so **read gap 1 first.**

### Bugs
**1. Jobs that are queued in the same second go by their logs' names, so a check can precede its
copy.**
- Input: A1 has one clip of 60 GB and no copies, and both drives do 100 MB/s. `copies.jsonl` queues
  its copies to /raid/A1 and /s1/A1, and `checks.jsonl` queues their verify jobs, all at 09:01:00.
  Those are the example room's names for its logs.
- Right answer: a release in 20 min, with each copy ahead of its check on the Jobs page. The card
  has every job that it needs, and SPEC.md promises an estimate. The board gives that answer if
  `checks.jsonl` is named `verifies.jsonl`.
- What it did: `needs a job`, with no estimate and no suggestion, and `r` does nothing. The Jobs
  page, whose order the crew is to follow, has both checks first, ending `in 0 min`.

**2. The cursor jumps to another card when its own card gets an earlier inventory.**
- Input: A1, scanned at 08:00, and B1, scanned at 09:00, are both safe. Put the cursor on B1. By
  `--card B1`, import another manifest of the same clip, dated 08:55. Press `w`.
- Right answer: `Mark B1 as wiped?`. NOTES.md says that the cursor stays with its card, and
  README.md that imports can come in any order.
- What it did: the cursor went to the top row with no notice, and it asked `Mark A1 as wiped?`. An
  open list of B1's clips became A1's. A late `card` line in a log does the same. There, `y` marked
  the wrong card as wiped, which can't be undone, and left the intended one SAFE TO WIPE.

**3. The screen can leave out where a copy is BAD.** This one is minor.
- Input: a card is verified on five drives and has failed on a sixth, on a screen of 50 rows. Or,
  at 80 columns, open the clips of a card with a failure and a name such as
  `A001_0109XK.RDM/A001_C001_0109AB.RDC/A001_C001_0109AB_001.R3D`.
- Right answer: the sixth drive's `1 BAD`, since most of the screen is empty. In the list of clips,
  some of the Where column, since that's the only place that says which clip failed.
- What it did: the panel shows the five sound drives, with only a `…` in its border. The whole Where
  column is `…`. Also, a clip of 999.97 MB has the size `1000.0 …`, with no unit.

### For the owner to decide
I saw each of the first six give SAFE TO WIPE and exit code 0, with no problem listed. They follow
from rules in README.md or NOTES.md, so I don't count them as bugs.
1. **A blank replacement drive inherits a dead drive's copies.** A1 is backed up, and S1 is lost, so
   A1 is WITHDRAWN. A new drive is mounted in its place, so production.json now gives /s1 to S3, and
   S1 no folder. A1 is at once safe, on `RAID, S3`, though nothing was ever written to S3. A change
   applies to the whole history, and README.md doesn't say how to replace a drive.
2. **An overwrite is missed if it has the source's `hashdate`.** A1 is backed up. A `transfer` to
   /s1/day1, created at 09:25, has the file as `original` with the `hashdate` 09:00. The write is
   dated before the check at 09:10, so the new, unchecked file counts.
3. **A failure with no date takes another hash's.** A1 is backed up. An `in-place` manifest, created
   at 09:25, has an `original` md5 dated 09:00 and a `failed` xxh64 with no date. The failure is
   dated 09:00, and so is taken as repaired. No clock is wrong.
4. **Dismissing a misspelled folder hides later overwrites there.** Dismiss the problem for a job
   that's queued to /S1/A1. A later `copied` there leaves the check in /s1/A1 counting, though the
   disks ignore case.
5. **One manifest can count for two drives,** if its copy's line endings have been changed to CR LF,
   or if its first import's log is renamed before a board has read it.
6. **Some bad news is never read.** That's so in `.b.jsonl` or `b.json`, or if an empty log gains a
   line and is then rotated and started afresh, between two runs of `--status`. If an import's log
   loses all but its first line before it's read, importing again says `Already imported`.
7. **A late `w` marks the next load as wiped.** A1 is back, and its new manifest is dated 10:00. The
   old load's wipe is recorded at 10:05, before the import. The card that holds the new footage is
   AT RISK, and then `wiped`, and is never called safe.
8. **A repair loses its turn when the label comes back.** A wiped A1 is `being repaired` in /s1/A1.
   Once the next A1 is scanned, those jobs give the new card an estimate, the old one `needs a job`,
   and a suggestion moves B1 ahead of the repair. The ruling on leftover jobs may cover this.
9. **A retry can vanish from the queue,** if it's queued in the second in which another log says
   that its first try ended. The card then `needs a job`.
10. **Two labels that share a clip's identity show each other's sound copies as BAD.**

### Tried, and found sound
- 131 generated rooms, with lines that arrive in halves while random keys are pressed. There was no
  panic, all 2,620 answers of `--status` matched the running board, and all 315 suggestions that
  were taken gave the promised estimate.
- Under a running board: the room's folder replaced or removed and made again, its link pointed
  elsewhere, and `board.jsonl` locked. Two boards that wipe at once, keys in a dialog, and a paste.
- A limit on file size, drives inside the room, odd values in production.json, six settings of `TZ`,
  nanoseconds, jobs in the years 0 and 9999, and manifests with prefixes, CDATA and comments that
  look like entries.
- Bad news showed within 0.6 s with 60,000 folders on 30 drives, with 30 queued cards of 10,000
  frames, and with 500 loads of one label. With 4,000 jobs for five cards it took 1.3 s.

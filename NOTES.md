# Notes

## Rules that must always hold
1. A card is only called safe when every clip on it has the required number of verified copies,
   each on a different physical drive. Once it has them, and rule 5 allows, it is called safe.
2. A copy only counts after a check has found the clip's own identity, size and fingerprint in it.
   A file name, or a job's word that it has finished, proves nothing.
3. A failed check or a lost drive takes back at once every clearance that depended on it. That shows
   within a second, even after a thousand imports. Once a manifest says that a file was written over
   or has changed, no earlier check of it counts. No edit to production.json brings back a copy that
   a board has seen lost.
4. No clip drops off a card's list until that card has been wiped.
5. While there's a log or a line that the board can't make sense of, no card is called safe, since
   that might be the bad news. So none of a manifest that can't be understood counts, and it leaves
   a problem that names it.
6. Taking a suggestion gives the card the estimate that it promised, and never loses a job or
   interrupts one that's running.
7. The board never changes footage or another program's log. An import adds one log, whole or not
   at all, and changes no other file.
8. Restarting the board never makes a card safe that wasn't, if the folder is unchanged, and the
   board had saved all of its keys and notes.
9. Boards write nothing while nothing changes, even when several share a folder.
10. A card that has been called safe never shows as merely waiting. Until it's wiped, it's
    WITHDRAWN, with the banner, whenever it falls short.
11. One manifest never counts for two folders, even when imports run at once.
12. Which copies count, and so whether a card is safe, doesn't depend on the order in which the
    manifests are imported.
13. `--status` exits with 0 exactly when a board started at that moment would show the card as SAFE
    TO WIPE, and it names a drive for a clip only if the clip's copy there counts. It counts as a
    board in all of these rules.

## Other rules
These are the rules that neither SPEC.md nor README.md gives.

### Copies and drives
- Identities, fingerprints, labels and drive names are compared exactly, including case. But two
  drives can't have names that differ only in case.
- Extra slashes and `.` are ignored in a folder and in a manifest's path. In a path, `..` leads to
  the folder above. Case goes by Unicode's full folding, so `ß` is `ss`. One drive may list a
  folder in several spellings.
- A check counts even if no `copied` line came before it, and even if it came before the inventory.
- Writing a copy again makes it unchecked, even if a manifest writes it under another name. A copy
  in which another label's check finds other content is shown as BAD.
- After a drive is found, its copies have to be checked again.
- A change to production.json applies to the whole history, apart from what a loss does to the
  folders that its drive used to have. Those leave out any that were below another drive's listed
  folder. The copies that the loss ends there are shown as missing, and finding the lost drive does
  nothing for them. Each further `lost` line for it ends them again, and a listing that was a
  mistake isn't forgotten.

### Cards
- A second inventory adds clips to a card, so an empty one leaves a safe card safe. After `wiped`,
  the label starts a new card.
- `w` only works on a safe card, and is called off if the card changes before the answer. A log's
  `wiped` line is believed of any card.
- A card counts as called safe until its label has a `wiped` that comes after the last scan that it
  then had. If its inventories go from the logs, it's listed as WITHDRAWN, with no clips, until a
  new `wiped` line, or a new scan and its copies.
- When cards with one label list the same identity, a copy is shown for the clip that a check first
  found in it since it was last written. Failing that, it's shown for the one that its manifest
  named, or else for the one that was last listed by then. So a job's late repair of the old card
  looks like the new card's until it's checked. A file that's the same on both cards is both cards'.
- Cards are listed withdrawn first, then at risk, safe, on hold, waiting, no clips and wiped, each
  by arrival. The cursor stays with its card. If the label's last card goes from the logs, the
  cursor goes to the top, and an open list of clips closes.
- The list has room for its longest label, so a screen that's too narrow loses the other columns,
  from the right. On a short screen, the box of details shrinks and then goes, to leave room for six
  cards. A suggestion is cut short to leave room for one.

### Logs and problems
- Between logs, a failure or a loss wins a tie in time. It's a problem if a log's own order puts its
  `copied` or `found` after another's bad news that's no earlier, or its check after another's later
  `copied` or `found`. That goes for a manifest's line about the same file under any name.
- Bad news is a `failed`, a `lost`, or a check that fits no listed clip with its identity. If no
  clip has that identity, the check is compared with any that has it as a file name, or in another
  case. Any other check of a clip that no inventory lists holds nothing, since that may be late.
- Bad news is a problem while no inventory lists its clip. It's also one if its drive already has
  the clip in another folder, and the clip was never written or checked in this one, apart from
  other bad news.
- These are problems too: a line that's unfinished; a clock that's set back, so that a line is dated
  over a minute before one above it; a line that names an unlisted drive or folder; and each wipe of
  an unknown card.
- A problem lasts until it's mended if it's a file that can't be read, an invalid production.json,
  or a key or a note that can't be saved. A line that's read over a minute ahead of its time can
  only be dismissed once all of that log's early lines are in the past, or the log has been removed
  or rewritten. Any other problem can be dismissed at once.
- A dismissal names a line by its log and number. In a log that has been replaced, it still covers
  the same problem at that number, if the line is dated before the dismissal, or is unreadable in
  the same words. A wipe has to have the same date.
- Dismissing an unlisted folder or drive, or a clock that was set back, covers its later lines too,
  but not bad news. An older board's dismissal of an unknown card covers only the first wipe of that
  name, which is the one that it listed.
- A log is listed once for being removed or rewritten, and once for early lines, each time for the
  latest. Putting a log back doesn't lift its problem.
- The board keeps trying to save. If it still can't when it quits, it prints the lines and exits
  with 1. It also exits with 1 if production.json is missing or invalid at the start.

### Imports
- A file's action and `hashdate` are those of the chosen hash. If that has no `hashdate`, the latest
  of the file's others is used. A failure takes the latest of them all.
- A manifest is also not understood if it isn't UTF-8, has a DOCTYPE, has a date with no time zone
  or a hash with no action, has no `hashes`, has anything in that but `hash` and `directoryhash`, or
  repeats an element that the board reads. Two paths are only a repeat if they're exactly the same.
  Each such refusal is its own problem, with its own log.
- A clip is an imported one if any import names its identity. Its copy in a folder is then the file
  at its path there, even if only a job's log has checked it.
- A copy's folder is found with links followed, so production.json has to list real folders. A
  manifest from a folder on no drive is imported, and still spoils the files that it reaches.
- A repeat has the same bytes, command, label and folder, whatever `hash` now is. It's refused if
  its log no longer begins with the `imported` line.

### Asking about a card
- `--status` saves its notes for every card, even if the label is unknown. If it can't, that's a
  problem, so a card with enough copies is ON HOLD. The notes aren't printed.
- It waits 0.2 s for another's turn at `board.jsonl`, and doesn't try again.
- Drives' names have their control characters printed as spaces too. Those include Unicode's line
  and paragraph separators and its direction marks. CR LF is two characters, and so two spaces.
- A blank label is one that no card has. The number of problems is the whole room's.

### Estimates and suggestions
- Each drive is expected to take its jobs one at a time, starting now, at its listed speed, and
  every check to pass. A job skips clips that don't need it, going by the lines that name its own
  folder.
- A job on a lost drive, or for a card with no inventory, has no estimate and holds up nothing. A
  job that's queued again goes to the back. `started` and `ended` are ignored for an unknown job.
- When a check waits for a copy that another log queued at the same time, for its card and folder,
  the rest of its log's jobs wait with it, behind the other logs'. If the logs' own orders
  contradict each other, one of the checks goes first.
- A running job counts down through one clip, and then waits for its log. Estimates are worked out
  at each change and every 5 seconds, and are rounded up to a minute.
- A card is released at the end of the job that clears it. A job isn't expected to help or spoil
  another card's clip that has the same identity.
- The suggestion is for the quickest card that would gain at least a minute by going right after the
  quicker ones. It never delays a card that's due by the time it promises, or the repair of a wiped
  card's backups, even one with too few jobs. A rush may delay any.

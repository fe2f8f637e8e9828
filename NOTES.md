# Notes

## Open questions
- **What do the room's tools write?** The brief names no log format, so the board reads one of its
  own, which README.md gives. Each tool needs a small adapter.
- **Does a suggestion control the jobs?** The board only follows logs, so it runs nothing. Taking a
  suggestion reorders the board's queue and records that, for whoever starts the jobs to follow.
- **What is "later" when two machines' clocks differ?** Lines of different logs are ordered by
  their times, so the room's clocks have to agree. The board can't see a clock that's always slow.
- **Is a card with no clips safe?** "Every clip" would say yes. The board says no, since a reader
  that failed could also list nothing.

## Rules that must always hold
1. A card is only called safe when every clip on it has the required number of verified copies,
   each on a different physical drive. Once it has them, and rule 5 allows, it is called safe.
2. A copy only counts after a check has found the clip's own identity, size and fingerprint in it.
   A file name, or a job's word that it has finished, proves nothing.
3. A failed check or a lost drive takes back at once every clearance that depended on it.
4. No clip drops off a card's list until that card has been wiped.
5. While there's a log or a line that the board can't make sense of, no card is called safe, since
   that might be the bad news.
6. Taking a suggestion frees the card when it said it would, and never loses a job or interrupts
   one that's running.
7. The board never changes footage or another program's log.

# Reviews

## 2027-01-07, of a87ce19

**No bug was found.** The package was tried through callers that aren't committed.

### What was tried
- About 80 records, with bounds that are negative, open, reversed, in hex, named, computed or beside
  a comment. Each was scaled by the right ends, stopped the build, or had a rule about several
  fields, which is enforced and doesn't scale.
- 800 generated logs, against a separate fit written in Python from NOTES.md's rules. They had ties,
  far-out batches, copied columns, outcomes that split perfectly, and times in mixed forms. With
  either training, every chance and push agreed to 1e-5, and the same tips were given.
- 15,400 more such logs, of 2 to 20,000 batches. None panicked or failed.
- About 30 odd files, with a byte-order mark, CR LF, a lone CR, a second header, ditto marks and
  other stray quotes. About 40 odd cells, such as `+1:40`, `9m30`, `24:00:01` and `nan`.
- A million batches that split perfectly, were all alike, had one far-out batch, or had half their
  lines refused. Reading, both trainings and advice took 2 to 4 seconds in all.

### Gaps for the owner to decide
Each follows the rules as they're written, but could mislead a roaster. The worst is first. Training
is with curves. "The log" is README.md's, with ten batches at each of 1:10, 1:30, 1:50, 2:10 and
2:30, of which 1, 7, 9, 8 and 2 passed.

1. **One wrong time that's within bounds can erase the sweet spot, and the warning too.** On the
   log, a plan of 2:50 gets 0.7%, a warning and a tip. Add one passed batch at `6:00`, and it gets
   66.1%, with no warning and no tip. With bounds of 0s to 24h, one passed batch that a spreadsheet
   turned into `1:50:00` does the same, and gives 54.7%. README.md names the spreadsheet's slip, and
   says that a gap between logged values gets no warning, but not that one batch can do this much.
2. **A tip can be luck well beyond "a few dozen batches".** With four evenly spread numbers that had
   no effect, and 70% passing, a random plan got a tip on 87% of 1,000 logs of 24 batches, on 75% at
   50 batches, and on 36% at 200. Such a tip looks like any other.
3. **A curve that can't follow the logs gives a wrong chance with no warning.** With 20 batches at
   each of 1:10, 1:20, 1:30, 2:00, 2:30 and 3:00, of which 0, 19, 19, 18, 17 and 16 passed, 1:10
   gets 36.7%. And 1:20 gets 63.5%, with a tip to go to 2:00. With 20 at each of 1:00, 3:00 and 5:00,
   of which 18, 0 and 18 passed, 3:00 gets 60.0% and no tip.
4. **Joined lines that also lack a cell give a batch another's verdict** (already accepted). Under
   `development,end,note,passed`, the lines `1:12,216,"` and `1:44,207,",yes` are read as one pass at
   1:12 and 216, with no report. So are `1:12,216,",no` and `1:44,207,",yes`, with a lone CR between.
5. **A fluke decides a setting that's steady at 0** (already accepted). With 59 batches at 0, of
   which 40 passed, and one failure at 0.1, a plan of 0.1 gets 5.8%, where 0 gets 67.7%. There's no
   warning, since 0.1 was logged.
6. **A tip's time can't always be typed back in** (NOTES.md's open question). A logged `110.5s`
   gives a tip to `1:50.5`, and a time written that way is refused as input.

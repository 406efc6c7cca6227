# Reviews

## 2027-01-07, of a87ce19

**No bug was found.** The package was tried through callers that aren't committed.

### What was tried
- About 80 records, with bounds that are negative, open, reversed, in hex, named, computed or beside
  a comment. Each was scaled by the right ends, stopped the build, or had a rule about several
  fields, which is enforced and doesn't scale.
- 800 generated logs, against a separate fit written in Python from NOTES.md's rules. They had ties,
  far-out batches, copied columns, outcomes that split perfectly, and times in mixed forms. With
  either training, every chance and push agreed to 1e-5, and the same tips were given.
- 15,400 more such logs, of 2 to 20,000 batches. None panicked or failed.
- About 30 odd files, with a byte-order mark, CR LF, a lone CR, a second header, ditto marks and
  other stray quotes. About 40 odd cells, such as `+1:40`, `9m30`, `24:00:01` and `nan`.
- A million batches that split perfectly, were all alike, had one far-out batch, or had half their
  lines refused. Reading, both trainings and advice took 2 to 4 seconds in all.

### Gaps for the owner to decide
Each follows the rules as they're written, but could mislead a roaster. The worst is first. Training
is with curves. "The log" is README.md's, with ten batches at each of 1:10, 1:30, 1:50, 2:10 and
2:30, of which 1, 7, 9, 8 and 2 passed.

1. **One wrong time that's within bounds can erase the sweet spot, and the warning too.** On the
   log, a plan of 2:50 gets 0.7%, a warning and a tip. Add one passed batch at `6:00`, and it gets
   66.1%, with no warning and no tip. With bounds of 0s to 24h, one passed batch that a spreadsheet
   turned into `1:50:00` does the same, and gives 54.7%. README.md names the spreadsheet's slip, and
   says that a gap between logged values gets no warning, but not that one batch can do this much.
2. **A tip can be luck well beyond "a few dozen batches".** With four evenly spread numbers that had
   no effect, and 70% passing, a random plan got a tip on 87% of 1,000 logs of 24 batches, on 75% at
   50 batches, and on 36% at 200. Such a tip looks like any other.
3. **A curve that can't follow the logs gives a wrong chance with no warning.** With 20 batches at
   each of 1:10, 1:20, 1:30, 2:00, 2:30 and 3:00, of which 0, 19, 19, 18, 17 and 16 passed, 1:10
   gets 36.7%. And 1:20 gets 63.5%, with a tip to go to 2:00. With 20 at each of 1:00, 3:00 and 5:00,
   of which 18, 0 and 18 passed, 3:00 gets 60.0% and no tip.
4. **Joined lines that also lack a cell give a batch another's verdict** (already accepted). Under
   `development,end,note,passed`, the lines `1:12,216,"` and `1:44,207,",yes` are read as one pass at
   1:12 and 216, with no report. So are `1:12,216,",no` and `1:44,207,",yes`, with a lone CR between.
5. **A fluke decides a setting that's steady at 0** (already accepted). With 59 batches at 0, of
   which 40 passed, and one failure at 0.1, a plan of 0.1 gets 5.8%, where 0 gets 67.7%. There's no
   warning, since 0.1 was logged.
6. **A tip's time can't always be typed back in** (NOTES.md's open question). A logged `110.5s`
   gives a tip to `1:50.5`, and a time written that way is refused as input.

## 2027-01-07, second review, of d79530e

**Two bugs were found.** Both need a record whose `where` is a block that names a value. Neither
lets a bad roast in. Both examples use `type Time = Duration where 0s <= it <= 20m`.

### Bugs
1. **A bound in a block is passed over in silence, and its refusal doesn't name the field.**
   ```stet
   data Roast { crack: Time, drop: Time } where {
     development = drop - crack
     crack >= 5m and development <= 4m
   }
   ```
   - Right: the build stops at `crack`, as it does if the two sides of the `and` are swapped, or
     for `where crack >= 5m and drop - crack <= 4m`. README.md and NOTES.md's rule 3 say so. If it
     did build, SPEC.md would have `crack` scaled from 5:00, and named in the refusal.
   - Seen: it builds. A crack of `5:00` with a drop of `7:00` is encoded as `[0.25, 0.35]`, though
     that crack is on its lower bound and should give 0. A crack of `0:30` with a drop of `2:00`, in
     a plan or a log, is refused as `Roast: breaks the rule "{ …`, with the whole block quoted.
2. **A rule about two fields is taken for a bound, and stops the build.**
   ```stet
   data Roast { crack: Time, drop: Time } where {
     development = drop - crack
     1m <= development <= drop / 4
   }
   ```
   - Right: it builds and enforces the rule, as `where 1m <= drop - crack <= drop / 4` does. Each
     comparison is about both fields, and NOTES.md says that such a condition "is never taken for a
     bound".
   - Seen: the build stops with ``refused: `drop` may be bounded by …``, and asks for a range with
     its ends written out, which this rule can't be. `0s <= development <= crack / 3` does the same.

### What was tried
These are places where the first review didn't look, through callers that aren't committed.
- A separate project that adds the package as README.md says. Its example runs, proves and releases,
  and `stet prove deps` passes. A caller that's built for Python gives README.md's curved answer.
- About 50 more records, with distinct, generic, boxed and table types, rules with messages,
  comments inside a condition, closures and blocks.
- 1,500 sets of batches, each written twice with shuffled rows and columns, quotes, empty lines,
  notes of several lines, bad cells and seven ways to write a time. Every bad line was reported with
  its own number and field, and the counts of batches and passes were right. A second record had
  other types, wider bounds, and its fields and options in another order. Chances and pushes agreed
  to 1e-11, with the same warnings and tips, and tied tips in each record's own order.
- A record with 40 related numbers and 300 options. Reading, both trainings and advice took under a
  second for 2,000 batches, and 12 seconds for 50,000.

### More gaps for the owner to decide
The worst is first. Training is with curves.

1. **Times that add up get no tip, or tips that can't be roasted.** Take README.md's log with a
   `crack` of 9:00, and a `drop` that's crack plus development. A plan with a development of 2:30
   gets 22.7%, where 1:50 gets 87.3%. If the record says `drop == crack + development`, there's no
   tip, and never can be, since a tip changes one number. If it doesn't, there are two tips of
   58.7%, and each is a roast whose times don't add up.
2. **A log that's cut short in its last cell can give a wrong time, with no report.** Under
   `passed,development`, a last line of `yes,1m50s` that's cut to `yes,1m` is read as 1:00. A last
   line needn't end in a line break, so the package can't tell.
3. **Under very wide bounds, rounding does choose between tied tips,** though NOTES.md says that it
   doesn't. With ten batches at each of 200, 203, 206 and 209, of which 1, 9, 9 and 1 passed, a plan
   of 209 gets a tip to 203 under bounds of 150 to 250, and to 206 under -1e9 to 1e9. Both are 83.6%.

# Notes

## Open questions
There are none.

## What must always hold
These hold with either training.

1. Every scaled number lies between 0 and 1, and an encoded roast has exactly one 1 among the
   columns of each choice, and 0 in the others.
2. A roast with a value outside its declared bounds is refused, never pulled into range, and the
   refusal names that field. A value within its bounds isn't refused for them. Apart from gaps and
   steps, no condition or part of one that bounds a single field is passed over in silence, even if
   it names a value.
3. Every predicted chance is strictly between 0 and 1.
4. The pushes explain the whole prediction: with the baseline, they add up to it.
5. No logged batch is left out of training, or given another's verdict, without my being told. The
   exception is joined lines that pass for a note.
6. I'm told of a number's stray exactly when it has one, and no value is dropped or changed for
   being one.
7. Declaring wider bounds for the same logs changes no chance and no push, apart from rounding,
   until a billionth of the range is the greatest of the three measures below.
8. A tip is always a roast that my record accepts. It differs from my plan only in the named field,
   by taking a value that I've logged, and its prediction is just what I'd get by asking for it.
9. Apart from rounding, no value of a number gets a lower push than both a smaller and a larger one.
10. A time means the same however it's written. Rewriting a log or a plan between clock form and
    units changes no chance, push, warning or tip, and any time under a year that the package writes
    reads back as the same time.

## Other rules
These are the ones that neither SPEC.md nor README.md gives.

### Records
- A record doesn't build if it has a field called `passed`, or a number whose bounds are equal.
- Of several bounds on one field, the tightest apply. A value on an open end is refused.
- A test for NaN or infinity is allowed, as a gap or a step is. None of them changes the scaling,
  even if it rules out an end of the range.
- A block is never a plain range, so `{ crack >= 5m }` stops the build.

### Refusals
- Of several fields that are unreadable or out of bounds, the first in the record is named. The
  record's other rules come after that, in their own order. One about a single field, such as
  `gas != 0`, names it, and one about several, such as `crack <= drop`, names the record. That goes
  by the rule with its named values written out.
- A bound that's a named constant is only known to a float's 17 digits when a refusal is named. So
  if it has more, the wrong field may be named in a roast that's refused anyway.
- A broken rule is quoted as declared, and an unreadable cell as typed.

### Cells
- Every field has to be given once, even if it has a default. An empty cell is a missing value.
- Spaces around a cell or a column's name are ignored, and so are columns that aren't fields, even
  if they share a name. Otherwise a name has to match its field's exactly.
- An option may be written in any capitals, unless it could then be either of two.
- A number that's too large for its type is refused as unreadable, and so is a Decimal with too many
  places. An F64 is read as the nearest float, and a duration is rounded down, before their bounds
  are checked.
- Only a duration takes clock form, and the only bare number that it takes is `0`.
- In either form, a duration's digits beyond the ninth place are dropped before it's rounded down.
  So `-0:00.0000001` is a microsecond below 0, and `-0:00.0000000001` is 0.

### Logs
- A log fails as a whole, even when lines may be skipped, if its header lacks or repeats a field or
  `passed`, if a line has more or fewer cells than the header, or if it isn't valid CSV.
- Empty lines are skipped, but one with only spaces has too few cells.
- A line ends at LF or CR LF. So a lone CR in a quoted cell doesn't make it run over a line, and two
  batches that ditto marks join across one pass for a note.
- A row is checked for joined lines after its cells are counted, and before any of its values. So is
  the header, once its columns are found. If it's refused, `read_log_skipping` reports it and goes
  on with those columns. The refusal's column is then the whole joined name.

### Training and predictions
- The average batch has the logs' mean of each number, and their mix of each choice. Its chance
  isn't the logs' pass rate.
- Training penalizes half the sum of the squared weights and bends, so that a few batches can't give
  an extreme answer. For that, a number is measured by the greatest of these, in its own units: its
  standard deviation in the logs, 0.5% of its mean there without the sign, and a billionth of its
  range.
- An option that never occurred counts as the plain average of those that did.
- Beyond 0.1% and 99.9%, a chance is shown as "under 0.1%" or "over 99.9%".
- Logged numbers are compared as floats, which is how they're learned from. So two that differ only
  beyond a float's 15 to 17 digits count as one value. A tip still takes a logged value exactly.
- A stray's distance and a range's width are worked out exactly, from the numbers as they're
  written. So 0.4 is no stray beside a usual range of 0.2 to 0.3.
- A tip's prediction has the strays too, but the tip's own line doesn't show them.
- Rounding can still decide between tips whose difference is just on the edge of a tie.

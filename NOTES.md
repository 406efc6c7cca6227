# Notes

## Open questions
1. Is a tie's hundred-thousandth a share of the push or gain, once that's above 1? It's taken to be,
   as the billionth before it was. A fixed 0.00001 lets wide bounds swap two equal gains when a plan
   is far from the logs. With a share, gains of 100 and 100.001 come in the record's order.
2. Should more ways of naming a value be followed? Those that README.md lists stop the build even if
   they hide no bound, as `(first, last) = (crack, drop)` and then `first <= last` do.

## What must always hold
1. Every scaled number lies between 0 and 1.
2. An encoded roast has exactly one 1 among the columns of each choice, and 0 in the others.
3. A roast with a value outside its declared bounds is refused, never pulled into range, and the
   refusal names that field. A value within its bounds isn't refused for them. Apart from gaps and
   steps, no condition or part of one that bounds a single field is passed over in silence.
4. Every predicted chance is strictly between 0 and 1.
5. The pushes explain the whole prediction: with the baseline, they add up to it.
6. No logged batch is left out of training, or given another's verdict, without my being told. The
   exception is joined lines that pass for a note, as below.
7. Declaring wider bounds for the same logs changes no chance and no push, apart from rounding,
   until a billionth of the range is the greatest of the three measures below.
8. A tip is always a roast that my record accepts. It differs from my plan only in the named field,
   by taking a value that I've logged, and its prediction is just what I'd get by asking for it.
9. Apart from rounding, no value of a number gets a lower push than both a smaller and a larger one.
10. A time means the same in clock form as with units. Rewriting a log or a plan from one to the
    other changes no chance, push, warning or tip.
11. I'm told of a number's stray exactly when it has one, and no value is dropped or changed for
    being one.
12. Any time under a year that the package writes reads back as the same time.
13. Naming a value in a condition never hides a bound.

All of these hold with either training.

## Other rules
- The package has no bounds or options of its own. Each program declares its record.
- `passed` belongs to the `Batch`. The declared record holds only the settings, since a planned
  roast has no verdict yet.
- Pushes are measured from the average logged batch, whose numbers are the logs' means and whose
  choices are mixed as in the logs. Its chance isn't the logs' pass rate.
- Training penalizes half the sum of the squared weights, so that a few batches can't give an
  extreme answer. For that, a number is measured by the greatest of these, in its own units: its
  standard deviation in the logs, 0.5% of its mean there without the sign, and a billionth of its
  range.
- A setting that's steady at 0 has no shield from a fluke, since 0.5% of its mean is next to
  nothing. There's only the warning that a plan is outside the logs, and the line about a stray.
- With curves, a number's push is a·z + b·z², where z is its distance from its logged mean, divided
  by that measure. The bend, b, is penalized like any other weight. It's never above 0, and is 0 for
  a number with fewer than three different values in the logs. Training finds the best fit that
  keeps both limits.
- A field is outside the logs if it's a number below the lowest or above the highest that was
  learned from, or an option that never occurred. The chance is still given.
- A plan gets at most one tip for each number, and none for a choice. A twentieth of that number's
  sorted values, rounded down, is dropped from each end. Of the rest, the tip is the one with the
  highest push that the record accepts beside the plan's other settings, and the lowest of any that
  tie. It's only given if it raises the push by at least 0.5. Tips come in order of that gain,
  largest first, and in the record's order on a tie.
- A push or a gain ties with the highest if it's short by at most a hundred-thousandth of that, or
  of 1 if that's more. So rounding doesn't choose between tips that are equal, or their order. It
  can still decide a difference that's just on the edge of a tie.
- Logged numbers are compared as floats, which is how they're learned from. So two that differ only
  beyond a float's 15 to 17 digits count as one value. A tip still takes a logged value exactly.
- A stray's distance and a range's width are worked out exactly, from the numbers as they're
  written. So 0.4 is no stray beside a usual range of 0.2 to 0.3.
- A tip's prediction has the strays too, but the tip's own line doesn't show them.
- A field that never varied in the logs has no push, even if it was always 0. An option that never
  occurred counts as the plain average of those that did.
- A chance stays at least 2^-53 from 0 and from 1. Beyond 0.1% and 99.9%, it's shown as "under 0.1%"
  or "over 99.9%".
- Of several bounds on one field, the tightest apply. A value on an open end is refused.
- Of several fields that are unreadable or out of bounds, the first in the record is named. The
  record's other rules come after that, in their own order. One about a single field, such as
  `gas != 0`, names it, and one about several, such as `crack <= drop`, names the record.
- Every field has to be given once, even if it has a default. An empty cell is a missing value.
- Spaces around a cell or a column's name are ignored, and so are columns that aren't fields, even
  if they share a name. Otherwise a name has to match its field's exactly.
- An option may be written in any capitals, unless it could then be either of two.
- A duration is read with units or in clock form, and no other type takes clock form. Two parts are
  always minutes and seconds, and three are hours, minutes and seconds. The first part has one digit
  or more, and each later one has two, from 00 to 59. A bare number is refused, apart from `0`.
- In either form, a duration's digits beyond the ninth place are dropped before it's rounded down.
  So `-0:00.0000001` is a microsecond below 0, and `-0:00.0000000001` is 0.
- A duration is written in clock form in a refusal for being out of bounds, a warning and a tip,
  including its `from` and `to`. It has two parts under an hour and three from an hour up, with no
  extra zero in front. A broken rule is quoted as declared, and an unreadable cell as typed.
- A Decimal with too many places is refused, and not rounded. An F64 is read as the nearest float,
  and a duration is rounded down to a microsecond, before their bounds are checked.
- A log fails as a whole, even when lines may be skipped, if its header lacks or repeats a field or
  `passed`, if a line has more or fewer cells than the header, or if it isn't valid CSV.
- A number that's too large for its type is refused as unreadable.
- A bound that's a named constant is only known to a float's 17 digits when a refusal is named. So
  if it has more, the wrong field may be named in a roast that's refused anyway.
- A log's empty lines are skipped, but one with only spaces has too few cells. A line ends at LF or
  CR LF, so a lone CR in a quoted cell doesn't make it run over a line.
- A row is checked for joined lines after its cells are counted, and before any of its values. So is
  the header, once its columns are found. If it's refused, `read_log_skipping` reports it and goes
  on with those columns. The refusal's column is then the whole joined name.
- Joined lines pass for a note, and are read as one batch with no report, if one of them also lacks
  a cell, as `72s,216,"` and then `104s,207,",yes` do under a header of four names. So do two
  batches with only a lone CR between them.
- A record doesn't build if it has a field called `passed`, or a number whose bounds are equal.
- Nor does it build if a condition, or a part of one, is about just one number and isn't a plain
  range, since that may be a bound. That includes `fan is 1..=5` and `is_even(fan)`. A gap
  (`fan != 3`), a step (`fan % 5 == 0`) and a test for NaN or infinity are allowed, and don't change
  the scaling, even if they rule out an end of the range.
- A condition on several fields at once, even `max(fan, gas) <= 5`, is never taken for a bound. It's
  enforced, doesn't scale, and names the record.
- A block is never a plain range, so `{ time = crack; time >= 5m }` stops the build, as
  `{ crack >= 5m }` does. A rule that names a value is refused under the name that it would get if
  the value were written out.

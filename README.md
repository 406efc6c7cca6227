# roast_model

This is a Stet package for a coffee roaster who wants to know, before the beans are wasted, whether
a planned roast will pass the cupping panel. It learns from your log of past batches. For a plan, it
gives the chance of a pass, shows how far each setting pushed that chance, and tells you what to
change. A value that's impossible, such as a sensor's glitch, is refused with its field named.

You declare a record of your settings, with bounds on its numbers. The package scales each number by
those bounds, gives each option of a choice its own column, and fits a logistic regression.

## From a log to a prediction and a tip

First make a program, and add this package to it:

```sh
stet new my_roasts tool empty
cd my_roasts
stet add PATH_TO_THIS_FOLDER local/roast_model
```

Then put this in src/main.stet:

```stet
import local/roast_model

type Celsius = F64 where 100.0 <= it <= 260.0
type Development = Duration where 0s <= it <= 6m
type Process = washed | natural

data Roast { charge: Celsius, development: Development, process: Process }

// Stands in for your own CSV file. It has a header, and then lines such as `200,1:10,washed,no`.
fn example_log() -> Text {
  var log = "charge,development,process,passed\n"

  // There are ten batches at each time, of which this many passed.
  for (development, passes) in [("1:10", 1), ("1:30", 7), ("1:50", 9), ("2:10", 8), ("2:30", 2)] {
    for batch in 0..10 {
      log.add("200,{development},washed,{if batch < passes { "yes" } else { "no" }}\n")
    }
  }

  // The sensor glitched on the last batch.
  log + "912,1:30,washed,yes\n"
}

fn main() {
  log = example_log()
  batches = roast_model.read_log_skipping<Roast>(log, refused => Console.print("Skipped {refused}"))
  model = roast_model.train(batches, :curved)

  plan = roast_model.read_roast<Roast>([
    ("charge", "204"),
    ("development", "2:50"),
    ("process", "natural"),
  ])

  Console.print("{model.predict(plan)}")
  for tip in model.advise(plan) { Console.print("{tip}") }
}
```

Run it with `stet run`, and it prints this:

```output
Skipped line 52: charge: 912 is outside its bounds, 100 to 260
chance of a pass: 0.7% (the average batch: 85.6%)
   -6.77  development (logged only from 1:10 to 2:30)
    0.00  charge (logged only at 200)
    0.00  process (never logged)
development: from 2:50 to 1:50, for a chance of 85.6%
```

The first line says that the glitch was left out, and the second gives the plan's chance. Each
indented line is a push, which is what a field adds to the log odds of a pass, compared with the
average logged batch. A push of -0.7 about halves the odds, and +0.7 about doubles them. The words
in brackets warn that the plan goes beyond what you've logged. The last line is the tip.

To learn from your own log, add `import io`, and write `log = io.read_text("roasts.csv")`. Then run
`stet needs --fix` once, to let the program read that file. demo/main.stet is a fuller program, with
all six of a roastery's fields. Run it from this folder with `stet run demo/main.stet`.

## Before you trust an answer

- **Train a real log with curves,** as the example does. A straight model can't see a sweet spot,
  and gives the example's plan 62.2%.
- **Tips may be luck, even at 200 batches.** With four numbers that had no effect, over a third of
  such logs gave a tip. With fewer than twenty batches, even one odd batch can become a tip.
- **Leave a time that's the sum of two others out of the record,** as the drop is of the first crack
  and the development. Otherwise you get tips whose times don't add up, or no tip at all if the
  record says that they have to.
- **A curve can't follow a cliff or a dip, and gives no warning of it.** It's symmetric, so if a
  little too short ruins a roast, and a little too long hardly matters, it puts the sweet spot too
  far toward the gentle side. If both extremes beat the middle, it's a straight line.
- **Fields don't interact.** The best development is the same for every origin and every charge.
- **One mistyped batch can hide a sweet spot.** If a prediction ends with "check the logs", do so.
  [Strays](#strays) says which slips go unnoticed.
- **A log that's cut short in its last cell may be read as a shorter value.** If `1m50s` is cut to
  `1m`, it's read as one minute, and you aren't told.

## Your record

Declare your record with `data`. A log is comma-separated, with a column for each field and one
called `passed`.

| A field's type | In a log |
|-|-|
| `F64`, `Int` or a `Decimal`, with bounds | `201.5`, `95` |
| `Duration`, with bounds | `9:30`, `0:09:30`, `9m30s`, `570s` |
| A variant whose cases hold nothing | `washed`, `Washed` |
| `Bool`, as `passed` is | `yes` and `no`, `true` and `false`, or `1` and `0` |

Bounds can be on the field's type, or on the record, as in `where 0 <= fan <= 9, 0 <= gas <= 100`.
Give each range a condition of its own, and write out its ends, or name constants that do. The
program doesn't build if a number lacks a bound, and the error says which.
[Other conditions](#other-conditions) has the fine print on any other rule that you give a record.

## Calls

| Call | What it does |
|-|-|
| `read_roast<R>(cells)` | Makes a roast from names and texts, or fails with a `Refusal { field, reason }`. |
| `read_log<R>(csv)` | Reads a `Batch { roast, passed }` from each line. It fails at the first `RefusedLine { line, refusal }`. |
| `read_log_skipping<R>(csv, report)` | Reports each refused line, and goes on without it. |
| `train(batches, :curved)` | Returns a `Model<R>` with curves. It fails unless some batches passed and some failed. |
| `train(batches)` | Does the same with straight lines. |
| `model.predict(plan)` | Returns a `Prediction { chance, baseline, pushes, strays }`, with a `Push { field, log_odds, outside }` for each field. |
| `model.advise(plan)` | Returns a list of `Tip { field, from, to, gain, roast, prediction }`, which may be empty. |
| `encode(roast)`, `column_names<R>()` | Return a roast's columns, and their names. |

Put values from a sensor or a form through `read_roast`, as the example does. A `Roast` can't hold
a value that's out of bounds, so writing one straight into `Roast { … }` panics.

## Times

A log or a plan can give a duration in clock form or with units, and one column may mix them. Two
parts are minutes and seconds, as in `9:30`, `09:30` and `75:00`. Three are hours, minutes and
seconds, as in `0:09:30`. Each part after the first has two digits, from 00 to 59. A bare `570` is
refused. The last part may end in a point and one digit or more, as in `1:49.6`, and one minus sign
in front covers the whole time, as in `-0:30`. Either form is rounded down to a microsecond.

**Two parts never mean hours and minutes.** So a spreadsheet that turns `9:30` into `9:30:00` has
made it nine and a half hours.

However a duration was given, it's written in clock form in a refusal for being out of bounds, in a
warning, and in a tip and its `from` and `to`. That's `0:45` or `9:05` under an hour, and `1:15:00`
from an hour up. A fraction of a second or a minus sign is shown, as in `6:00.4` and `-0:05`. Any
time under a year that's written can be typed back in, and is the same time.

Stet code has no clock form, so bounds and a `Roast { … }` still need units. The numbers inside a
`Reason`, an `Outside` or a `Stray` are seconds, with the unit `"s"`.

## Curves

To a straight model, more of a setting is always better or always worse, so it can't see a sweet
spot, with failures on both sides. With curves, a number's push is a·z + b·z², where z is how far it
is from its logged mean. The bend, b, is never above 0, so both extremes never beat the middle. It's
0 if the logs have fewer than three different values of that number.

With either training, a field that never varied has no push, and a number that varies by less than
0.5% of its size, such as a year, is played down. That keeps a fluke in the last digit of a steady
setting from deciding a plan, unless the setting is near 0.

## Outside the logs

A field is outside the logs if it's a number below the lowest or above the highest that the model
learned from, or an option that never occurred. The chance is still given, but that field's push is
a guess. Its `outside` is then `:logged_only(low, high, unit)` or `:never_logged`, and is otherwise
none. It's shown at the end of the field's line, as above, with either training.

Each field is judged alone, by its two ends. So there's no warning for a gap between logged values,
or for a mix of settings that you've never tried together.

## Strays

**One mistyped batch can hide a sweet spot.** In the example, a plan of 2:50 gets 0.7%, a warning
and a tip. Add one passed batch at `6:00`, and it gets 66.1%, with no tip and no warning of its
time. The package can't know that it's a slip, so it still learns from it, and tells you:

```
check the logs: development has a stray 6:00 (usually 1:10 to 2:30)
```
A number's usual range is what's left of its logged values after dropping a twentieth, rounded down,
from each end. A value is a stray if it's beyond that range by more than the range's width. So if a
setting is steady, any other value is one.

With either training, every shown prediction ends with such a line for each number that has a stray,
in the record's order. It names the one that's farthest beyond the range, and the lower on a tie.
The prediction's `strays` has a `Stray { field, value, low, high, unit }` for each line.

Some slips go unnoticed. A nearer one does, such as `3:50` in the example's log. So do strays in
more than a twentieth of the batches, which stretch the usual range, and any slip in a log of under
twenty batches, where nothing is dropped.

## Advice

Either kind of model can advise on a plan. It gives at most one tip for each number, and none for a
choice. A tip has the field's name, the changed roast and its prediction, and is found like this:

1. Sort that field's logged values, and drop a twentieth of them, rounded down, from each end.
2. Of the rest, keep those that your record accepts, with the plan's other settings as they are.
3. Take the one with the highest push, and the lowest of any that tie.
4. Give the tip only if it raises that push by at least 0.5.

A push or a gain ties with the highest if it's short by at most a hundred-thousandth of that, or of
1 if that's more. That leaves room for rounding, which grows with the width of your bounds.

Tips come in order of that gain, largest first, and in the record's order on a tie. Each is a change
to your plan alone, and two together may break a rule such as `fan + gas <= 10`. So to make a second
change, ask for advice on the first tip's roast.

A model keeps every batch's settings for its tips, and each call of `advise` sorts them.

## Notes and ditto marks

A quoted cell may run over several lines, as a spreadsheet's note does. But two ditto marks (`"`)
also quote all that's between them, which would make one batch of several. So a row is refused if it
runs over several lines, and its cells hold, between them, at least as many commas as separate the
header's names. The refusal names the column of the first cell that runs over a line:

```
line 4: note: runs over lines 4 to 5, which a quote mark may have joined
```
`read_log` fails with it. `read_log_skipping` reports it once, learns from none of those lines, and
goes on. If it's a real note, put it on one line or take out some commas. Joined lines can still
pass for a note if one of them also lacks a cell.

## Other conditions

The program doesn't build if a condition, or a part of one, is about just one number and isn't a
plain range, since that may be a bound. Examples are `fan is 1..=5`, `fan <= 5 and gas <= 5`,
`crack <= 9m + 30s` and `is_cool(charge)`. The error names the field.

You can have steps and gaps, such as `fan % 5 == 0` and `fan != 3`, and rules about several fields,
such as `crack <= drop` and even `max(fan, gas) <= 5`. They're enforced, but don't change the
scaling. So don't put a bound inside a function that's given several fields, where the package can't
see it.

### Conditions that name a value

A condition can name a value, and is judged as if that were written out. So this is a rule about two
fields, and adding `and crack >= 5m` to it would stop the build:

```stet
data Roast { crack: Time, drop: Time } where {
  development = drop - crack
  1m <= development <= drop / 4
}
```

An `all`, an `every` or an `any` over a list that's written out, as in
`[crack, drop].all(time => time < cool)`, is judged item by item.

**Where the package can't tell what a name stands for, it stops the build,** even if there's no
bound. Write the value out, or move the rule into a function that's given the fields. The build
stops at each of these:

1. A pattern names parts of a value, as in `(first, last) = (crack, drop)`.
2. A name stands for a tuple, a list or a record of several fields, as in `pair = (crack, drop)`.
3. A line gives a value a type of your own, as in `late: Late = crack`, or a name that starts with
   `_`. That's allowed if the value is a literal, or uses several fields.
4. A `match` arm, an `is`, a closure, or any other `every` or `any` names a value. That's allowed
   inside a comparison, an `or` or an `if`, and where it only unwraps a value, as in
   `fan.checked_add(gas) is some(total)`.

## What's proved

A proof covers every input, where a test covers the ones that it tries. Each rule here is about
calls that return or fail.

These are proved for any fields and bounds:
- A number's column is `(number - low) / (high - low)`, which is from 0 to 1. Its lower bound gives
  0, its upper bound gives 1, and a higher number never gives less.
- Each choice is encoded as a 1 in the chosen option's column, and 0 in its others. A row has each
  field's columns in turn, and nothing else.
- The bounds check refuses a number exactly when it's outside its field's bounds, and the refusal
  names that field.
- Every predicted chance is strictly between 0 and 1. It's worked out from the baseline plus the
  pushes, and from nothing else. Each field gets one finite push, from its own columns.
- The reader of clock form accepts just the texts in that form that fit in a `Duration`, and gives
  the time that each one shows, cut to nine places and then rounded down to a microsecond.

These are proved for the package's sample records, which have every type of field. They go by the
bounds that the package found, and they compare numbers as floats.
- `encode` and `predict` follow the rules above, using the roast that you give them.
- `read_roast` only accepts a roast if each field is given once, under its exact name. Each number
  is then within its bounds, and each `F64`, `Int` or `Decimal` is the one that was given.
- `read_roast` refuses a number that's out of bounds by its field's name, unless an earlier field is
  refused first. A number that's given once and is within its bounds is only refused for breaking
  another of your rules.
- When a log is read, each row after the header either becomes one batch or is refused.
- `train` fails exactly when no batch passed or none failed. Otherwise every batch goes into the
  fit, with its own verdict.
- A tip's `roast` differs from the plan only in the number that it names, which takes a logged
  value. That raises the number's push by at least 0.5, and the tip's prediction is the one that
  `predict` gives that roast.
- A field's `outside` is set exactly when its number is below or above all the logged ones, or its
  option never occurred.
- A prediction's `strays` are all those that training found, whatever the plan.

Finding the bounds is proved for two sample records, in proved.stet. One has every type of field,
and is encoded by just the bounds and options that it declares. The other has two temperatures, and
is accepted exactly when both are given once and are within their declared bounds.

## What's only tested

Nothing in this section is proved. Nor is it proved that the package never panics.

- **Your own record.** The proofs for the sample records don't cover yours. Tests on other records
  show that their bounds and options are found, and that their good roasts are accepted. They also
  cover stopping the build at a bound that can't be read, which goes by the text of the condition.
  That naming a value hides no bound is tested on generated conditions.
- **Printed text.** The wording of each prediction, refusal, warning and tip is tested. A script
  runs the example above as it's shown here.
- **Cells.** Tests cover reading a choice, and that a refusal for a broken rule names the field
  which is really at fault.
- **Times.** Tests show that a duration's cell gives the right time in either form, and that
  rewriting a log or a plan from one to the other changes no chance, push, warning, tip or refusal.
  They also show that a written time under a year reads back as the same time.
- **Logs.** Tests show that good logs are accepted, and that each batch has its row's settings and
  verdict. They cover refusing a number by its field's name, and that your `report` gets each
  refused line with its number. They also show that lines which ditto marks have joined are refused,
  and the others kept. The proofs count a log's rows, and not its lines.
- **The fit.** Tests show that either training finds the best fit for all of its batches, within the
  two limits on a bend, and recovers the chances behind simulated logs. They show that no value gets
  a lower push than both a smaller and a larger one, apart from rounding, and that a field which
  never varied has no push.
- **The chance.** The logistic curve, which turns log odds into a chance, is tested. A chance can't
  be 0 or 1 because it's held 2^-53 away from both.
- **Wide bounds.** Tests show that wider bounds change no chance and no push, apart from rounding,
  until they're a billion times as wide as both the number's standard deviation and 0.5% of its
  mean. They also show that such bounds break no tie between tips.
- **Warnings and strays.** The range that a warning gives is tested. That you're told of a number's
  stray exactly when it has one, and which one is named, is tested against a plain version on
  generated logs.
- **Tips.** Which tips are given, their order, and their `from` and `to` are tested against a plain
  version on generated logs.
- **Size.** A script reads and learns from logs of a million batches, which takes a few seconds for
  each, with curves and advice too. It also learns from five million under absurdly wide bounds.

Two things are checked on every call instead:
- Your record's own `where` is checked on every roast that's read, and on every tip's roast. That
  covers open ends, steps, gaps, rules about several fields, and numbers that a float can't tell
  from a bound.
- Training checks that the learned weights are finite, and that no bend is above 0.

## Working on the package

Run `stet prove --thorough` to check the proofs, and `stet test --thorough --scripts` to run the
tests. NOTES.md has the rules that must always hold, and the finer ones that this page leaves out.

| The job | Its files |
|-|-|
| The main calls | roast_model.stet, logs.stet, advice.stet |
| Finding a record's bounds | records.stet, limits.stet |
| Judging its other conditions | conditions.stet, named_values.stet, unknown_names.stet, tokens.stet |
| Reading a roast | roasts.stet, cells.stet, settings.stet, clock_form.stet |
| Refusing one | refusals.stet, blame.stet |
| Learning | encoding.stet, measures.stet, scoring.stet, regression.stet |
| What the logs say of a field | coverage.stet, strays.stet |
| Showing an answer | predictions.stet, units.stet |

The tests in tests/ use the package as a caller would, with a file for each topic. They share
helpers.tests, sample.tests and tasting.tests. The plain versions in best_fit.tests,
plain_advice.tests and plain_strays.tests have to stay apart from the code that they check.

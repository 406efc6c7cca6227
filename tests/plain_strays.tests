// Checks what's said of strays in generated logs, against a slow version that follows the rule's
// words in whole numbers, where nothing is rounded.

import random
import roast_model { Batch, Shape, read_log, train }

type Tenths = Decimal(1)

data Roast { gas: F64, is_decaf: Bool, rest: Duration, fan: Int, end: Tenths }
  where -9.0 <= gas <= 9.0, -1m <= rest <= 1m, -90 <= fan <= 90, -9.0 <= end <= 9.0

const numbers: List<Text> = ["gas", "rest", "fan", "end"]

// A number's value, in steps of 1 for the fan, and of a tenth for the others.
type Steps = Int where -90 <= it <= 90

fn written(field: Str, steps: Int) -> Text {
  sign = if steps < 0 { "-" } else { "" }
  tenths = if steps % 10 == 0 { "" } else { ".{steps.abs() % 10}" }
  match field {
    "fan" => "{steps}"
    "rest" => "{sign}0:0{steps.abs() / 10}{tenths}"
    else => "{sign}{steps.abs() / 10}{tenths}"
  }
}

// One batch is decaf, which would be a stray if a choice could have one.
fn batches_of(rows: [[Steps; 4]]) -> List<Batch<Roast>> {
  var log = "gas,rest,fan,end,is_decaf,passed\n"
  for at, [gas, rest, fan, end] in rows {
    log.add("{written("gas", gas)},{rest * 100}ms,{fan},{written("end", end)},")
    log.add("{at == 0},{at % 2 == 0}\n")
  }

  read_log<Roast>(log)
}

fn plain_line(field: Str, logged: [Int]) -> Text? {
  values = logged.sorted()
  usual = values[values.size / 20..values.size - values.size / 20]
  (low, high) = (usual[0], usual[usual.size - 1])
  strays = values.filter(value => value < low - (high - low) or value > high + (high - low))
  stray = try strays.min_by(value => (-max(low - value, value - high), value))
  range = Set.of([low, high]).map(end => written(field, end)).join(" to ")
  "check the logs: {field} has a stray {written(field, stray)} (usually {range})"
}

// Returns how many numbers have a stray.
fn expect_plain_lines(rows: [[Steps; 4]]) -> Size {
  var expected = List<Text>()
  for at, field in numbers {
    if plain_line(field, rows.map(row => Int(row[at]))) is some(line) { expected.push(line) }
  }

  batches = batches_of(rows)
  for shape in Shape.all {
    model = train(batches, shape)
    plan = batches[0].roast
    for prediction in [model.predict(plan)].list() + model.advise(plan).map(tip => tip.prediction) {
      expect "{prediction}".lines()[6..].join("\n") == expected.join("\n")
    }

    // A stray still counts as logged.
    for batch in batches {
      expect model.predict(batch.roast).pushes.all(push => push.outside is none)
    }
  }

  expected.size
}

type Repeats = Int where 1 <= it <= 30

test "whatever the logs, I'm told of a number's stray exactly when it has one" (
  odd: [[Steps; 4]; 2],
  usual: List<([Steps; 4], Repeats)>,
) {
  _ = expect_plain_lines(
    odd.list() + usual.first_items(4).flat_map(((row, repeats)) => List.filled(repeats, row))
  )
}

test "I'm told of just the strays, even where values often tie or are just a width away" {
  var rng = random.new(each(1..=10)), told = 0
  for _ in 0..20 {
    (start, width) = (rng.below(150) - 75, rng.below(3))
    var rows = List.filled_by(15 + rng.below(50), _ => {
      var row: [Steps; 4] = [0; 4]
      for edit steps in row { steps = start + rng.below(width + 1) }
      row
    })

    for _ in 0..rng.below(12) {
      (row, field) = (rng.below(rows.size), rng.below(4))
      rows[row][field] = start - 4 + rng.below(11)
    }

    told += expect_plain_lines(rows)
  }

  expect 5 < told < 75
}

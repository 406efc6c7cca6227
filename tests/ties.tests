// Which tip is given when values tie, and which comes first when gains do.

import roast_model { Setting, Shape, read_log, read_roast, train }
import ./helpers { ten_of }
import ./tasting { Tasting, log_of }

test "of two values that tie, the lower is taken" {
  (outer, inner) = (each(0..=3), each(7..=10))
  log = log_of([outer, inner, inner, outer])
  for batches in [log, log.reversed()] {
    tips = train(batches, :curved).advise(Tasting { development: 130s })
    expect tips.map(tip => tip.roast) == [Tasting { development: 90s }]
  }
}

test "a value that's better by a little more than a tie is taken, though it's the higher" {
  // The longest batches are a millisecond late, which tilts the curve.
  log = log_of([1, 9, 9]) + ten_of(Tasting { development: 130s + 1ms }, 1)
  model = train(log, :curved)
  pushes = [90s, 110s].map(development => model.predict(Tasting { development }).pushes[0].log_odds)
  expect 1e-5 < pushes[1] - pushes[0] < 1e-4
  expect model.advise(Tasting { development: 130s }).map(tip => tip.to) == ["1:50"]
}

data Twins { second: Int, first: Int } where 0 <= second <= 9, 0 <= first <= 70

test "gains that tie come in the record's order" {
  log = [(1, each(0..=3)), (2, each(4..=7)), (3, 9)].flat_map(((dial, passes)) => {
    ten_of(Twins { second: dial, first: dial }, passes)
  })

  tips = train(log, each(Shape.all)).advise(Twins { second: 1, first: 1 })
  expect tips.map(tip => tip.field) == ["second", "first"]
}

data Probes { a: F64, b: F64 } where 150.0 <= a <= 250.0, 150.0 <= b <= 250.0

test "above 1, gains tie if they differ by at most a hundred-thousandth of the higher" {
  log = [(200.0, 1), (203.0, 9), (206.0, 9), (209.0, 1)].flat_map(((both, passes)) => {
    ten_of(Probes { a: both, b: both }, passes)
  })

  model = train(log, :curved)
  tips = [240.0001, 240.001].map(b => {
    model.advise(Probes { a: 240.0, b }).map(tip => (tip.field, tip.to, tip.gain.to_fixed(4)))
  })

  expect tips[0] == [("a", "203", "129.1619"), ("b", "203", "129.1626")]
  expect tips[1] == [("b", "203", "129.1692"), ("a", "203", "129.1619")]
}

data Probe { end: F64 } where 150.0 <= end <= 250.0
data Boundless { end: F64 } where -1e9 <= end <= 1e9

fn end_tips<R: Owned + record of Setting>(lines: Str, end: Str) -> List<Text> {
  model = train(read_log<R>("end,passed\n{lines}"), :curved)
  model.advise(read_roast<R>([("end", end)])).map(tip => "{tip}")
}

test "of two values that tie, the tip is the lower, whatever the bounds" {
  var lines = ""
  for at, passes in [1, 9, 9, 1] {
    for batch in 0..10 { lines.add("{200 + 3 * at},{batch < passes}\n") }
  }

  end = each("209", "200")
  expect end_tips<Probe>(lines, end) == ["end: from {end} to 203, for a chance of 83.6%"]
  expect end_tips<Boundless>(lines, end) == ["end: from {end} to 203, for a chance of 83.6%"]
}

// The rest draws logs in which values or gains really tie, under bounds of every width.
data Snug { charge: F64, end: F64 } where -500.0 <= charge <= 500.0, -500.0 <= end <= 500.0
data Wide { charge: F64, end: F64 } where -1e9 <= charge <= 1e9, -1e6 <= end <= 1e7
data Lopsided { charge: F64, end: F64 } where -500.0 <= charge <= 2e9, -2e9 <= end <= 500.0

fn twin_tips<R: Owned + record of Setting>(log: Str, plan: Int, shape: Shape) -> List<Text> {
  roast = read_roast<R>([("charge", "{plan}"), ("end", "{plan}")])
  train(read_log<R>(log), shape).advise(roast).map(tip => "{tip.field} to {tip.to}")
}

type Start = Int where -250 <= it <= 250
type Plan = Int where -500 <= it <= 500

// A smaller step would let a billionth of the range be the measure, which does change pushes.
type Step = Int where 2 <= it <= 20
type Few = Int where 0 <= it <= 3
type Copies = Int where 1 <= it <= 20

// Both fields have the same values, so their gains always tie.
fn twin_log(passes: [Int], start: Int, step: Int, copies: Int) -> Text {
  var lines = ""
  for at, count in passes {
    value = start + at * step
    for batch in 0..10 { lines.add("{value},{value},{batch < count}\n") }
  }

  "charge,end,passed\n{lines.repeat(copies)}"
}

fn expect_tips(log: Str, plan: Int, shape: Shape, value: Int) {
  expected = ["charge to {value}", "end to {value}"].list()
  expect twin_tips<Snug>(log, plan, shape) == expected
  expect twin_tips<Wide>(log, plan, shape) == expected
  expect twin_tips<Lopsided>(log, plan, shape) == expected
}

test "whatever the bounds, a tie goes to the lower value, and to the earlier field" (
  start: Start,
  step: Step,
  outer: Few,
  inner_failures: Few,
  copies: Copies,
  plan: Plan,
) {
  inner = 10 - inner_failures
  log = twin_log([outer, inner, inner, outer], start, step, copies)
  far_enough = if start - step < plan < start + 4 * step { start - step } else { plan }
  expect_tips(log, far_enough, :curved, start + step)
}

test "whatever the bounds, gains that tie on a straight line come in the record's order" (
  start: Start,
  step: Step,
  few: Few,
  copies: Copies,
  plan: Plan,
) {
  log = twin_log([few, 4, 6, 10 - few], start, step, copies)
  expect_tips(log, min(plan, start - step), :straight, start + 3 * step)
}

// Draws logs in which values or gains really tie, and asks for tips under bounds of every width.

import roast_model { Setting, Shape, read_log, read_roast, train }

data Snug { charge: F64, end: F64 } where -500.0 <= charge <= 500.0, -500.0 <= end <= 500.0
data Wide { charge: F64, end: F64 } where -1e9 <= charge <= 1e9, -1e6 <= end <= 1e7
data Lopsided { charge: F64, end: F64 } where -500.0 <= charge <= 2e9, -2e9 <= end <= 500.0

fn tips<R: Owned + record of Setting>(log: Str, plan: Int, shape: Shape) -> List<Text> {
  roast = read_roast<R>([("charge", "{plan}"), ("end", "{plan}")])
  train(read_log<R>(log), shape).advise(roast).map(tip => "{tip.field} to {tip.to}")
}

type Start = Int where -250 <= it <= 250
type Plan = Int where -500 <= it <= 500

// A smaller step would let a billionth of the range be the measure, which does change pushes.
type Step = Int where 2 <= it <= 20
type Few = Int where 0 <= it <= 3
type Copies = Int where 1 <= it <= 20

// Both fields have the same values, so their gains always tie.
fn log_of(passes: [Int], start: Int, step: Int, copies: Int) -> Text {
  var lines = ""
  for at, count in passes {
    value = start + at * step
    for batch in 0..10 { lines.add("{value},{value},{batch < count}\n") }
  }

  "charge,end,passed\n{lines.repeat(copies)}"
}

fn expect_tips(log: Str, plan: Int, shape: Shape, value: Int) {
  expected = ["charge to {value}", "end to {value}"].list()
  expect tips<Snug>(log, plan, shape) == expected
  expect tips<Wide>(log, plan, shape) == expected
  expect tips<Lopsided>(log, plan, shape) == expected
}

test "whatever the bounds, a tie goes to the lower value, and to the earlier field" (
  start: Start,
  step: Step,
  outer: Few,
  inner_failures: Few,
  copies: Copies,
  plan: Plan,
) {
  inner = 10 - inner_failures
  log = log_of([outer, inner, inner, outer], start, step, copies)
  far_enough = if start - step < plan < start + 4 * step { start - step } else { plan }
  expect_tips(log, far_enough, :curved, start + step)
}

test "so it does where more is always better" (
  start: Start,
  step: Step,
  few: Few,
  copies: Copies,
  plan: Plan,
) {
  log = log_of([few, 4, 6, 10 - few], start, step, copies)
  expect_tips(log, min(plan, start - step), :straight, start + 3 * step)
}

// Checks a trained model against NOTES.md's rules, from the raw batches and with none of the
// package's arithmetic. At the best fit, and only there, the model's errors add up to 0, and each
// weight is the sum of those errors times its column. So is each bend, with the column's square,
// unless that sum is above 0, when the bend is 0.

import roast_model { Batch, Shape, train }
import ./helpers { with_both_outcomes }
import ./sample { Charge, Development, Origin }

data Roast { charge: Charge, origin: Origin, development: Development }

fn one_if(is_so: Bool) -> F64 {
  if is_so { 1.0 } else { 0.0 }
}

// What one column adds to a plan's log odds. A number has a range, and an option doesn't.
fn plain_push(logged: [F64], errors: [F64], planned: F64, range: F64?, shape: Shape) -> F64 {
  count = F64(logged.size)
  mean = logged.sum() / count
  deviation = (logged.sum(value => (value - mean) * (value - mean)) / count).sqrt()
  unit = range.map(width => max(max(deviation, mean.abs() / 200.0), width / 1e9)) else 1.0

  var weight = 0.0
  for at, value in logged { weight += errors[at] * (value - mean) / unit }

  var bend = 0.0
  if shape == :curved and range is not none and logged.group_by(value => value.bits()).size >= 3 {
    for at, value in logged { bend += errors[at] * ((value - mean) / unit).powi(2) }
  }

  z = (planned - mean) / unit
  weight * z + min(bend, 0.0) * z * z
}

fn expect_best_fit(batches: [Batch<Roast>], plan: Roast) {
  shape = each(Shape.all)
  model = train(batches, shape)
  errors = batches.map(batch => one_if(batch.passed) - model.predict(batch.roast).chance)
  expect errors.sum().abs() < 1e-8

  charges = batches.map(batch => F64(batch.roast.charge))
  developments = batches.map(batch => F64(batch.roast.development))
  expected = [
    plain_push(charges, errors, plan.charge, 100.0, shape),
    Origin.all.sum(origin => {
      chosen = batches.map(batch => one_if(batch.roast.origin == origin))
      plain_push(chosen, errors, one_if(plan.origin == origin), none, shape)
    }),
    plain_push(developments, errors, F64(plan.development), 300.0, shape),
  ]

  for at, push in model.predict(plan).pushes { expect (push.log_odds - expected[at]).abs() < 1e-6 }
}

test "any batches get the best fit, and each field its own push" (
  passing: Roast,
  more: List<Batch<Roast>>,
  failing: Roast,
  plan: Roast,
) {
  expect_best_fit(with_both_outcomes(more, passing, failing), plan)
}

// Kenya never occurs, and nor does another development time. The same batches occur many times.
fn repetitive_batches(charge_step: F64) -> List<Batch<Roast>> {
  List.filled_by(300, at => Batch {
    roast: Roast {
      charge: 200.1 + charge_step * F64(at % 4),
      origin: if at % 5 == 0 { :ethiopia } else { :brazil },
      development: 97,
    },
    passed: at % 4 + at % 3 < 3 and at % 10 > 0,
  })
}

test "repeated batches get the best fit, whether a number varied by more or less than 0.5%" {
  plan = Roast { charge: 230.0, origin: each(Origin.all), development: 20 }
  expect_best_fit(repetitive_batches(each(0.0, 0.01, 0.8, 1.0, 10.0)), plan)
}

test "a field that never varied has no push, and a new option counts as the others' average" {
  model = train(repetitive_batches(1.0), each(Shape.all))
  pushes = Origin.all.map(origin => {
    model.predict(Roast { charge: 200.0, origin, development: 320 }).pushes
      .map(push => push.log_odds)
  })

  (brazil, ethiopia, kenya) = (pushes[0][1], pushes[1][1], pushes[2][1])
  expect brazil - ethiopia > 0.5 and (kenya - (brazil + ethiopia) / 2.0).abs() < 1e-9
  expect pushes[0][2].abs() < 1e-9
}

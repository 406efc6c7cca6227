import random

test "a chance follows the logistic curve" {
  expect chance_of(0.0) == 0.5
  expect chance_of(F64(3.0).ln()).is_near(0.75, 1e-15)
  expect chance_of(-F64(9.0).ln()).is_near(0.1, 1e-15)
}

test "extreme log odds stop just short of certainty" {
  log_odds = each(37.0, 710.0, 1e300, F64.infinity())
  expect chance_of(log_odds) == F64(1.0).nextafter(0.0)
  expect 0.0 < chance_of(-log_odds) < 2e-16
}

test "a system of equations is solved" {
  answer = solve([[4.0], [2.0, 10.0], [-2.0, 2.0, 6.0]], [2.0, 28.0, 20.0])
  expect answer == [1.0, 2.0, 3.0]
}

test "with no columns, the intercept gives the share that passed" {
  found = fit([true, true, false, true].map(passed => Example { columns: [], passed }))
  expect found.intercept.is_near(F64(3.0).ln(), 1e-9)
}

// The loss is convex, so a fit is the best one exactly if every slope is 0 there. A capped
// weight that's at 0 may also have a slope that only a higher weight could go down.
fn expect_best_fit(examples: [Example], capped: Size = 0) {
  found = fit(examples, capped)
  var intercept_slope = 0.0, slopes = copy found.weights
  for example in examples {
    var log_odds = found.intercept
    for at, column in example.columns { log_odds += found.weights[at] * column }
    excess = (1.0 + (log_odds / 2.0).tanh()) / 2.0 - (if example.passed { 1.0 } else { 0.0 })
    intercept_slope += excess
    for at, column in example.columns { slopes[at] += excess * column }
  }

  for at in slopes.size - capped..slopes.size {
    expect found.weights[at] <= 0.0
    if found.weights[at] == 0.0 and slopes[at] < 0.0 { slopes[at] = 0.0 }
  }

  for slope in slopes + [intercept_slope] { expect slope.abs() <= 1e-7 }
}

type Column = F64 where -100.0 <= it <= 100.0
data Drawn { columns: [Column; 3], passed: Bool }

test "any examples get their best fit, however many weights are capped" (
  passing: [Column; 3],
  failing: [Column; 3],
  more: List<Drawn>,
) {
  all = more + [Drawn { columns: passing, passed: true }, Drawn { columns: failing, passed: false }]
  examples =
    all.map(drawn => Example { columns: drawn.columns.map(x => F64(x)), passed: drawn.passed })
  for capped in 0..=3 { expect_best_fit(examples, capped) }
}

test "outcomes that redundant columns tell apart perfectly still have a best fit" {
  first_pass = each(1, 500, 999)
  size = each(1e-6, 1.0, 100.0)
  expect_best_fit(List.filled_by(1000, at => {
    column = size * F64(at - 500) / 500.0
    Example { columns: [column, column, 1.0, 0.0], passed: at >= first_pass }
  }))
}

test "a step that would overshoot is shortened" {
  examples = [Example { columns: [], passed: true }, Example { columns: [], passed: false }]
  far = Fit { intercept: 10.0, weights: [] }
  (step, gain) = newton_step(examples, far)
  expect far.moved(step, 1.0).loss(examples) > far.loss(examples)
  expect far.moved(step, step_length(examples, far, step, gain)).loss(examples) < far.loss(examples)
}

test "a weight is let go from its cap, and another is held at its own on the way" {
  // Uncapped, the step would be [2, -3]. With the first held at 0, the second needn't go as far.
  expect best_step_within([0.0, 0.0], [[4.0], [2.0, 4.0]], [2.0, -8.0]) == [0.0, -2.0]
  expect best_step_within([1.0, 0.0], [[4.0], [2.0, 4.0]], [2.0, -8.0]) == [1.0, -2.5]
}

test "many capped columns that nearly repeat each other get their best fit" {
  var rng = random.new(each(1..=100))
  noise = each(0.0, 1e-9, 0.1, 3.0)
  examples = List.filled_by(30, at => {
    common = rng.float() - 0.5
    Example {
      columns: List.filled_by(12, column => F64(column % 3 - 1) * common + noise * rng.float()),
      passed: at == 0 or (at > 1 and rng.float() < 0.5 + common),
    }
  })

  expect_best_fit(examples, capped: 10)
}

test "capped columns whose best weights are 0 get their best fit, though rounding pulls on them" {
  var rng = random.new(each(1..=50)), examples = List<Example>()
  for _ in 0..10 {
    columns = List.filled_by(12, _ => 4.0 * rng.float() - 2.0)
    squares = columns.map(column => column * column)
    examples.push(Example { columns: columns + squares, passed: true })
    examples.push(Example { columns: columns.map(column => -column) + squares, passed: false })
  }

  expect_best_fit(examples, capped: 12)
}

test "one example that's very far out doesn't end a capped fit early" {
  near = List.filled_by(100, at => Example { columns: [F64(at % 2)], passed: at % 2 == 0 })
  expect_best_fit(near + [Example { columns: [1e14], passed: false }], capped: 1)
}

test "one example that's very far out doesn't stall a capped fit whose other chances round to 1" {
  near = List.filled_by(100, _ => Example { columns: [0.0], passed: true })
  expect_best_fit(near + [Example { columns: [1e12], passed: false }], capped: 1)
}

// Fits a logistic regression by Newton's method.
//
// It minimizes the log loss plus half the sum of the squared weights. That penalty gives the
// problem exactly one answer, even if the columns are redundant, as one-hot ones are, or tell
// the outcomes apart perfectly. The intercept isn't penalized, so both outcomes have to occur.

pub data Example { columns: List<F64>, passed: Bool }
pub data Fit { intercept: F64, weights: List<F64> }

// The largest F64 that's below 1 is 1 minus this.
const least_chance = 1.1102230246251565e-16

// Newton's method usually takes about ten.
const max_steps = 1000

// The logistic function. Beyond log odds of about 37 it would round to a certainty that no logs can
// give, so it stops just short of 1, and as far short of 0.
pub fn chance_of(log_odds: F64) -> F64 {
  proved require not log_odds.is_nan()

  claim 0.0 < result < 1.0

  logistic(log_odds).max_ignoring_nan(least_chance).min_ignoring_nan(1.0 - least_chance)
}

fn logistic(log_odds: F64) -> F64 { 1.0 / (1.0 + (-log_odds).exp()) }

pub fn fit(examples: [Example]) -> Fit {
  require examples.any(example => example.passed), examples.any(example => not example.passed)
  require examples.all(example => example.columns.size == examples[0].columns.size)

  // The loss is a sum over the examples, so its rounding error grows with their number.
  tolerance = 1e-12 * F64(examples.size)

  var current = Fit { intercept: 0.0, weights: List.filled(examples[0].columns.size, 0.0) }
  for _ in 0..max_steps {
    (step, gain) = newton_step(examples, current)
    current = current.moved(step, step_length(examples, current, step, gain))
    if gain <= tolerance { return current }
  }

  panic("Newton's method converges on a strictly convex loss")
}

fn Fit.log_odds(self, columns: [F64]) -> F64 { @intercept + dot(@weights, columns) }

fn Fit.moved(self, step: Fit, length: F64) -> Fit {
  Fit {
    intercept: @intercept + length * step.intercept,
    weights: List.filled_by(@weights.size, at => @weights[at] + length * step.weights[at]),
  }
}

fn Fit.loss(self, examples: [Example]) -> F64 {
  var total = dot(@weights, @weights) / 2.0
  for example in examples {
    log_odds = @log_odds(example.columns)
    against = if example.passed { -log_odds } else { log_odds }

    // This is ln(1 + exp(against)), in a form that can't overflow.
    total += max(against, 0.0) + (-against.abs()).exp().log1p()
  }

  total
}

// Returns Newton's step, and how fast the loss falls at the start of it.
fn newton_step(examples: [Example], current: Fit) -> (Fit, F64) {
  // The intercept comes last, as the weight of a column that's always 1. The Hessian is symmetric,
  // so only its lower triangle is kept.
  width = current.weights.size
  var downhill = current.weights.map(weight => -weight) + [0.0]
  var hessian = List.filled_by(width + 1, row => List.filled(row + 1, 0.0))
  for at in 0..width { hessian[at][at] = 1.0 }

  for example in examples {
    chance = logistic(current.log_odds(example.columns))
    error = (if example.passed { 1.0 } else { 0.0 }) - chance
    curvature = chance * (1.0 - chance)
    for at, column in example.columns {
      downhill[at] += error * column
      add_scaled(edit hessian[at], example.columns[..at + 1], curvature * column)
    }

    downhill[width] += error
    add_scaled(edit hessian[width][..width], example.columns, curvature)
    hessian[width][width] += curvature
  }

  step = solve(hessian, downhill)
  (Fit { intercept: step[width], weights: step[..width] }, dot(downhill, step))
}

// Halves a step until it lowers the loss. A step that changes no example's log odds by more than 1
// always does, since the loss can't curve fast enough to undo it. So those are taken untested,
// which matters near the answer, where rounding would hide the gain.
fn step_length(examples: [Example], current: Fit, step: Fit, gain: F64) -> F64 {
  var reach = 0.0
  for example in examples { reach = max(reach, step.log_odds(example.columns).abs()) }
  if reach <= 1.0 { return 1.0 }

  loss = current.loss(examples)
  var length = 1.0
  while length * reach > 1.0 {
    if current.moved(step, length).loss(examples) <= loss - 0.25 * length * gain { break }
    length /= 2.0
  }

  length
}

// Solves a positive definite system by Cholesky's method, given the matrix's lower triangle.
fn solve(take triangle: List<List<F64>>, right_side: [F64]) -> List<F64> {
  var factor = triangle
  for row in 0..factor.size {
    for column in 0..=row {
      rest = factor[row][column] - dot(factor[row][..column], factor[column][..column])
      factor[row][column] = if column == row { rest.sqrt() } else { rest / factor[column][column] }
    }
  }

  var answer = copy right_side
  for at, row in factor {
    answer[at] = (answer[at] - dot(row[..at], answer[..at])) / row[at]
  }

  for at, row in reverse factor {
    answer[at] /= row[at]
    known = answer[at]
    add_scaled(edit answer[..at], row[..at], -known)
  }

  answer
}

fn dot(a: [F64], b: [F64]) -> F64 {
  require a.size == b.size

  var total = 0.0
  for at, number in a { total += number * b[at] }
  total
}

fn add_scaled(edit totals: [F64], numbers: [F64], factor: F64) {
  require totals.size == numbers.size

  for at, number in numbers { totals[at] += factor * number }
}

// Fits a logistic regression by Newton's method.
//
// It minimizes the log loss plus half the sum of the squared weights. That penalty gives the
// problem exactly one answer, even if the columns are redundant, as one-hot ones are, or tell
// the outcomes apart perfectly. The intercept isn't penalized, so both outcomes have to occur.
//
// Some weights may be capped, so that they're never above 0. There's still exactly one answer.

pub data Example { columns: List<F64>, passed: Bool }
pub data Fit { intercept: F64, weights: List<F64> }

// The largest F64 that's below 1 is 1 minus this.
const least_chance = 1.1102230246251565e-16

// Newton's method usually takes about ten.
const max_steps = 1000

// The logistic function. Beyond log odds of about 37 it would round to a certainty that no logs can
// give, so it stops just short of 1, and as far short of 0.
pub fn chance_of(log_odds: F64) -> F64 {
  proved require not log_odds.is_nan()

  claim 0.0 < result < 1.0

  logistic(log_odds).max_ignoring_nan(least_chance).min_ignoring_nan(1.0 - least_chance)
}

fn logistic(log_odds: F64) -> F64 { 1.0 / (1.0 + (-log_odds).exp()) }

// The weights of the last `capped` columns are kept at or below 0.
pub fn fit(examples: [Example], capped: Size = 0) -> Fit {
  require examples.any(example => example.passed), examples.any(example => not example.passed)
  require examples.all(example => example.columns.size == examples[0].columns.size)
  require capped <= examples[0].columns.size

  // The loss is a sum over the examples, so its rounding error grows with their number.
  tolerance = 1e-12 * F64(examples.size)

  var current = Fit { intercept: 0.0, weights: List.filled(examples[0].columns.size, 0.0) }
  for _ in 0..max_steps {
    (step, gain) = newton_step(examples, current, capped)
    current = current.moved(step, step_length(examples, current, step, gain))

    // Capped columns are squares, so one example can be far enough out to hide the gain that the
    // others have left. Until it's out of the way, each step moves its log odds by about 1.
    if gain <= tolerance and (capped == 0 or current.is_settled(step, examples)) { return current }
  }

  panic("Newton's method converges on a strictly convex loss")
}

fn Fit.log_odds(self, columns: [F64]) -> F64 { @intercept + dot(@weights, columns) }

fn Fit.moved(self, step: Fit, length: F64) -> Fit {
  Fit {
    intercept: @intercept + length * step.intercept,
    weights: List.filled_by(@weights.size, at => @weights[at] + length * step.weights[at]),
  }
}

// Whether the step that led here hardly moved any example. That's judged against its log odds,
// since rounding alone can move huge ones a long way.
fn Fit.is_settled(self, step: Fit, examples: [Example]) -> Bool {
  examples.all(example => {
    step.log_odds(example.columns).abs() <= 0.001 * max(@log_odds(example.columns).abs(), 1.0)
  })
}

fn Fit.loss(self, examples: [Example]) -> F64 {
  var total = dot(@weights, @weights) / 2.0
  for example in examples {
    log_odds = @log_odds(example.columns)
    against = if example.passed { -log_odds } else { log_odds }

    // This is ln(1 + exp(against)), in a form that can't overflow.
    total += max(against, 0.0) + (-against.abs()).exp().log1p()
  }

  total
}

// Returns Newton's step, and how fast the loss falls at the start of it. No part of the step takes
// a capped weight above 0.
fn newton_step(examples: [Example], current: Fit, capped: Size = 0) -> (Fit, F64) {
  // The intercept comes last, as the weight of a column that's always 1. The Hessian is symmetric,
  // so only its lower triangle is kept.
  width = current.weights.size
  var downhill = current.weights.map(weight => -weight) + [0.0]
  var hessian = List.filled_by(width + 1, row => List.filled(row + 1, 0.0))
  for at in 0..width { hessian[at][at] = 1.0 }

  for example in examples {
    // This is the chance of the other outcome. Taking a chance from 1 would round a small one away.
    sign = if example.passed { 1.0 } else { -1.0 }
    miss = logistic(-sign * current.log_odds(example.columns))
    error = sign * miss
    curvature = miss * (1.0 - miss)
    for at, column in example.columns {
      downhill[at] += error * column
      add_scaled(edit hessian[at], example.columns[..at + 1], curvature * column)
    }

    downhill[width] += error
    add_scaled(edit hessian[width][..width], example.columns, curvature)
    hessian[width][width] += curvature
  }

  room = List.filled_by(width + 1, at => {
    if width - capped <= at < width { -current.weights[at] } else { F64.infinity() }
  })

  step = best_step_within(room, hessian, downhill)
  (Fit { intercept: step[width], weights: step[..width] }, dot(downhill, step))
}

// Halves a step until it lowers the loss. A step that changes no example's log odds by more than 1
// always does, since the loss can't curve fast enough to undo it. So those are taken untested,
// which matters near the answer, where rounding would hide the gain.
fn step_length(examples: [Example], current: Fit, step: Fit, gain: F64) -> F64 {
  var reach = 0.0
  for example in examples { reach = max(reach, step.log_odds(example.columns).abs()) }
  if reach <= 1.0 { return 1.0 }

  loss = current.loss(examples)
  var length = 1.0
  while length * reach > 1.0 {
    if current.moved(step, length).loss(examples) <= loss - 0.25 * length * gain { break }
    length /= 2.0
  }

  length
}

// Finds the best step that raises no weight by more than its `room`, by the active set method. It
// holds a weight at its cap when it gets there, and lets one go if the loss would pull it back
// down. Cutting an uncapped step short wouldn't do, since the other weights have to make up for it.
fn best_step_within(room: [F64], hessian: [List<F64>], downhill: [F64]) -> List<F64> {
  var step = List.filled(room.size, 0.0), is_held = room.map(left => left == 0.0)
  var tried = Set<List<Bool>>()
  loop {
    // These say how far each weight can go toward the target, as a share of the way.
    target = solve_holding(is_held, room, hessian, downhill)
    shares = List.filled_by(room.size, at => {
      if target[at] > room[at] {
        (room[at] - step[at]) / (target[at] - step[at])
      } else {
        F64.infinity()
      }
    })

    if shares.find_min_by(share => share) is some(first) and shares[first].is_finite() {
      // Rounding mustn't carry a weight past its cap.
      for at, edit part in step {
        part = min(part + shares[first] * (target[at] - part), room[at])
      }

      is_held[first] = true
      continue
    }

    // Each round lowers the loss, so only rounding can bring back the same held weights.
    step = target
    if not tried.add(is_held) { return step }

    pulls = List.filled_by(room.size, at => {
      if is_held[at] { downhill[at] - dot(whole_row(hessian, at), step) } else { 0.0 }
    })

    if pulls.find_min_by(pull => pull) is some(hardest) and pulls[hardest] < 0.0 {
      is_held[hardest] = false
    } else {
      return step
    }
  }
}

// Returns the best step in which each held weight rises by exactly its `room`.
fn solve_holding(is_held: [Bool], room: [F64], hessian: [List<F64>], downhill: [F64]) -> List<F64> {
  known = List.filled_by(room.size, at => if is_held[at] { room[at] } else { 0.0 })
  right_side = List.filled_by(room.size, at => {
    if is_held[at] { known[at] } else { downhill[at] - dot(whole_row(hessian, at), known) }
  })

  var triangle = copy hessian
  for row in 0..room.size {
    for column in 0..=row {
      if is_held[row] or is_held[column] {
        triangle[row][column] = if row == column { 1.0 } else { 0.0 }
      }
    }
  }

  solve(triangle, right_side)
}

// Returns a row of a symmetric matrix, given its lower triangle.
fn whole_row(triangle: [List<F64>], row: Size) -> List<F64> {
  List.filled_by(triangle.size, column => triangle[max(row, column)][min(row, column)])
}

// Solves a positive definite system by Cholesky's method, given the matrix's lower triangle.
fn solve(take triangle: List<List<F64>>, right_side: [F64]) -> List<F64> {
  var factor = triangle
  for row in 0..factor.size {
    for column in 0..=row {
      rest = factor[row][column] - dot(factor[row][..column], factor[column][..column])
      factor[row][column] = if column == row { rest.sqrt() } else { rest / factor[column][column] }
    }
  }

  var answer = copy right_side
  for at, row in factor {
    answer[at] = (answer[at] - dot(row[..at], answer[..at])) / row[at]
  }

  for at, row in reverse factor {
    answer[at] /= row[at]
    known = answer[at]
    add_scaled(edit answer[..at], row[..at], -known)
  }

  answer
}

fn dot(a: [F64], b: [F64]) -> F64 {
  require a.size == b.size

  var total = 0.0
  for at, number in a { total += number * b[at] }
  total
}

fn add_scaled(edit totals: [F64], numbers: [F64], factor: F64) {
  require totals.size == numbers.size

  for at, number in numbers { totals[at] += factor * number }
}

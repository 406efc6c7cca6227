// Learns what each encoded column does to the odds of a pass, and scores a planned roast by that.

import ./encoding { Bounds, Field }
import ./predictions { Push }
import ./regression { Example }

// The penalty keeps a fit far inside this range, even once it's divided by the least spread. It's
// here to show that no score can be NaN.
type Weight = F64 where -1e19 <= it <= 1e19

// A bend is never above 0, or both extremes would beat the middle. It's divided by the least spread
// twice, so its range is that much wider than a weight's.
type Bend = F64 where -1e28 <= it <= 0.0

// A column that's d above its average adds `weight * d + bend * d * d` to the log odds of a pass.
type Term { weight: Weight, bend: Bend, average: F64 } where 0.0 <= average <= 1.0

// There's a list of terms for each field. The baseline is the log odds of the average batch.
pub type Scorer { pub readonly baseline: Weight, terms: List<List<Term>> }

// A number that hardly varied in the logs is treated as if it had varied by this share of its
// mean. Otherwise a fluke in its last digit would decide every plan that moved it.
const least_share_of_mean = 0.005

// This only matters if the bounds are absurdly wide, or the number was always 0.
const least_share_of_range = 1e-9

// The least spread that a number is measured by. Like `average`, it's a share of the range.
fn least_spread(bounds: Bounds, average: F64) -> F64 {
  // A column counts from the lower bound, but the mean's size has to count from 0.
  mean = average + bounds.low / (bounds.high - bounds.low)
  max(least_share_of_mean * mean.abs(), least_share_of_range)
}

// The second sum takes out the first one's rounding error. A tiny spread would magnify that, and
// give a push to a number that never varied.
fn average_of(examples: [Example], at: Size) -> F64 {
  count = F64(examples.size)
  rough = examples.sum(each => each.columns[at]) / count
  rough + examples.sum(each => each.columns[at] - rough) / count
}

// Each example has the columns of all the fields, end to end. `curved` has the positions of the
// numbers that may bend, among the fields.
pub fn Scorer.learn(fields: [Field], take examples: List<Example>, curved: [Size] = []) -> Scorer {
  count = F64(examples.size)
  kinds = fields.flat_map(field => List.filled(field.width(), field.kind))
  averages = List.filled_by(kinds.size, at => average_of(examples, at))

  // The fit penalizes large weights. A number is measured by its spread for that, or else generous
  // bounds would squeeze its values together, and the penalty would hide its effect.
  spreads = List.filled_by(kinds.size, at => {
    :number(bounds) = kinds[at] else return 1.0
    variance = examples.sum(each => (each.columns[at] - averages[at]).powi(2)) / count
    max(variance.sqrt(), least_spread(bounds, averages[at]))
  })

  // A bend is the weight of a column's square. The squares go last, where the fit can cap them.
  squared = curved.map(at => fields[..at].sum(field => field.width()))
  for edit example in examples {
    for at, edit column in example.columns { column = (column - averages[at]) / spreads[at] }
    for at in squared { example.columns.push(example.columns[at].powi(2)) }
  }

  fit = regression.fit(examples, capped: squared.size)
  var bends = List.filled(kinds.size, 0.0)
  for nth, at in squared {
    bends[at] = fit.weights[kinds.size + nth] / spreads[at].powi(2)
  }

  var terms = List<List<Term>>(), first = 0
  for field in fields {
    terms.push(List.filled_by(field.width(), offset => {
      at = first + offset
      Term { weight: fit.weights[at] / spreads[at], bend: bends[at], average: averages[at] }
    }))

    first += field.width()
  }

  Scorer { baseline: fit.intercept, terms }
}

// `columns` has a list for each field, as `encoding.encode` returns them.
pub fn Scorer.pushes(self, fields: [Field], columns: [List<F64>]) -> List<Push> {
  require fields.size == @terms.size, columns.size == @terms.size
  require every own in columns {
    every column in own { 0.0 <= column <= 1.0 }
  }

  claim result.size == fields.size
  claim every at, push in result { push.field == fields[at].name and push.log_odds.is_finite() }

  // A field's push comes from its own columns and terms, and no others.
  claim every at, push in result { push.log_odds == @push_for(at, columns[at]) }

  List.filled_by(fields.size, at => Push {
    field: fields[at].name,
    log_odds: @push(at, columns[at]),
  })
}

// Returns one field's push, whatever the others are.
pub fn Scorer.push(self, at: Size, columns: [F64]) -> F64 { push_of(@terms[at], columns) }

pub spec fn Scorer.push_for(self, at: Int, columns: [F64]) -> F64? {
  terms = try @terms.get(at)
  if terms.size != columns.size { return none }
  range_list(0, terms.size).sum(i => terms[i].adds(columns[i]))
}

spec fn Term.adds(self, column: F64) -> F64 {
  (@weight + @bend * (column - @average)) * (column - @average)
}

fn push_of(terms: [Term], columns: [F64]) -> F64 {
  require columns.size == terms.size, every column in columns { 0.0 <= column <= 1.0 }

  claim result.is_finite()
  claim result == range_list(0, terms.size).sum(i => terms[i].adds(columns[i]))

  var push = 0.0
  for at, term in terms {
    invariant push.abs() <= F64(at) * 1e29

    distance = columns[at] - term.average
    push += (term.weight + term.bend * distance) * distance
  }

  push
}

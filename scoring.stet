// Learns what each encoded column does to the odds of a pass, and scores a planned roast by that.

import ./coverage { Outside }
import ./encoding { Bounds, Field }
import ./regression { Example, chance_of }
import ./strays { Stray }

// The penalty keeps a fit far inside this range, even once it's divided by the least spread. It's
// here to show that no score can be NaN.
type Weight = F64 where -1e19 <= it <= 1e19

// A bend is never above 0, or both extremes would beat the middle. It's divided by the least spread
// twice, so its range is that much wider than a weight's.
type Bend = F64 where -1e28 <= it <= 0.0

// A column that's d above its average adds `weight * d + bend * d * d` to the log odds of a pass.
type Term { weight: Weight, bend: Bend, average: F64 } where 0.0 <= average <= 1.0

// There's a list of terms for each field. The baseline is the log odds of the average batch.
pub type Scorer { pub readonly baseline: Weight, terms: List<List<Term>> }

// `log_odds` is what a field added to the log odds of a pass, compared with the average logged
// batch. So a push of -0.7 about halves the odds, and one of 0.7 about doubles them. `outside` is
// none unless the field's value is outside the logs, which makes its push a guess.
pub data Push { field: Text, log_odds: F64, outside: Outside? = none }

// The pushes are in the order of the record's fields. With `baseline`, the log odds of the average
// logged batch, they add up to the log odds of `chance`. `strays` has one for each number whose
// logs have any, in the same order, whatever the plan is.
pub data Prediction { chance: F64, baseline: F64, pushes: List<Push>, strays: List<Stray> = [] }
  where baseline.is_finite()

// Lists the pushes from the most harmful to the most helpful, and then the strays.
Prediction is Shown {
  fn text(self) -> Text {
    var out =
      "chance of a pass: {percent(@chance)} (the average batch: {percent(chance_of(@baseline))})"
    for push in @pushes.sorted_by(push => push.log_odds) {
      out.add("\n  {signed(push.log_odds).pad_start(6)}  {push.field}")
      if push.outside is some(outside) { out.add(" ({outside})") }
    }

    for stray in @strays { out.add("\n{stray}") }
    out
  }
}

// Rounding mustn't show a certainty that the model doesn't have.
pub fn percent(chance: F64) -> Text {
  if chance < 0.001 { return "under 0.1%" }
  if chance > 0.999 { return "over 99.9%" }
  "{(100.0 * chance).to_fixed(1)}%"
}

fn signed(number: F64) -> Text {
  digits = number.abs().to_fixed(2)
  if digits == "0.00" { digits } else if number < 0.0 { "-{digits}" } else { "+{digits}" }
}

// A number that hardly varied in the logs is treated as if it had varied by this share of its
// mean. Otherwise a fluke in its last digit would decide every plan that moved it.
const least_share_of_mean = 0.005

// This only matters if the bounds are absurdly wide, or the number was always 0.
const least_share_of_range = 1e-9

// The least spread that a number is measured by. Like `average`, it's a share of the range.
fn least_spread(bounds: Bounds, average: F64) -> F64 {
  // A column counts from the lower bound, but the mean's size has to count from 0.
  mean = average + bounds.low / (bounds.high - bounds.low)
  max(least_share_of_mean * mean.abs(), least_share_of_range)
}

// The second sum takes out the first one's rounding error. A tiny spread would magnify that, and
// give a push to a number that never varied.
fn average_of(examples: [Example], at: Size) -> F64 {
  count = F64(examples.size)
  rough = examples.sum(each => each.columns[at]) / count
  rough + examples.sum(each => each.columns[at] - rough) / count
}

// Each example has the columns of all the fields, end to end. `curved` has the positions of the
// numbers that may bend, among the fields.
pub fn Scorer.learn(fields: [Field], take examples: List<Example>, curved: [Size] = []) -> Scorer {
  count = F64(examples.size)
  kinds = fields.flat_map(field => List.filled(field.width(), field.kind))
  averages = List.filled_by(kinds.size, at => average_of(examples, at))

  // The fit penalizes large weights. A number is measured by its spread for that, or else generous
  // bounds would squeeze its values together, and the penalty would hide its effect.
  spreads = List.filled_by(kinds.size, at => {
    :number(bounds) = kinds[at] else return 1.0
    variance = examples.sum(each => (each.columns[at] - averages[at]).powi(2)) / count
    max(variance.sqrt(), least_spread(bounds, averages[at]))
  })

  // A bend is the weight of a column's square. The squares go last, where the fit can cap them.
  squared = curved.map(at => fields[..at].sum(field => field.width()))
  for edit example in examples {
    for at, edit column in example.columns { column = (column - averages[at]) / spreads[at] }
    for at in squared { example.columns.push(example.columns[at].powi(2)) }
  }

  fit = regression.fit(examples, capped: squared.size)
  var bends = List.filled(kinds.size, 0.0)
  for nth, at in squared {
    bends[at] = fit.weights[kinds.size + nth] / spreads[at].powi(2)
  }

  var terms = List<List<Term>>(), first = 0
  for field in fields {
    terms.push(List.filled_by(field.width(), offset => {
      at = first + offset
      Term { weight: fit.weights[at] / spreads[at], bend: bends[at], average: averages[at] }
    }))

    first += field.width()
  }

  Scorer { baseline: fit.intercept, terms }
}

// `columns` has a list for each field, as `encoding.encode` returns them. `outside` has each
// field's warning. That and `strays` are only passed on.
pub fn Scorer.predict(
  self,
  fields: [Field],
  columns: [List<F64>],
  outside: [Outside?],
  strays: [Stray],
) -> Prediction {
  require fields.size == @terms.size, columns.size == @terms.size, outside.size == @terms.size
  require every own in columns {
    every column in own { 0.0 <= column <= 1.0 }
  }

  claim 0.0 < result.chance < 1.0
  claim result.adds_up() and result.baseline == @baseline
  claim result.pushes.size == fields.size
  claim every at, push in result.pushes {
    push.field == fields[at].name and push.log_odds.is_finite()
  }

  claim every at, push in result.pushes { identical(push.outside, outside[at]) }
  claim identical(result.strays, strays)

  // A field's push comes from its own columns and terms, and no others.
  claim every at, push in result.pushes { push.log_odds == @push_for(at, columns[at]) }

  var pushes = List<Push>(), total = 0.0
  for at, field in fields {
    // A sum of finite pushes is never NaN, which is all that `chance_of` needs.
    invariant not total.is_nan()
    invariant identical(total, pushes.sum(push => push.log_odds))

    push = push_of(@terms[at], columns[at])
    pushes.push(Push { field: field.name, log_odds: push, outside: outside[at] })
    total += push
  }

  Prediction { chance: chance_of(@baseline + total), baseline: @baseline, pushes, strays }
}

// Returns the push that `predict` would give one field, whatever the others are.
pub fn Scorer.push(self, at: Size, columns: [F64]) -> F64 { push_of(@terms[at], columns) }

// Nothing but the baseline and the pushes goes into the chance.
pub spec fn Prediction.adds_up(self) -> Bool {
  log_odds = @baseline + @pushes.sum(push => push.log_odds)
  not log_odds.is_nan() and @chance == chance_of(log_odds)
}

pub spec fn Scorer.push_for(self, at: Int, columns: [F64]) -> F64? {
  terms = try @terms.get(at)
  if terms.size != columns.size { return none }
  range_list(0, terms.size).sum(i => terms[i].adds(columns[i]))
}

spec fn Term.adds(self, column: F64) -> F64 {
  (@weight + @bend * (column - @average)) * (column - @average)
}

fn push_of(terms: [Term], columns: [F64]) -> F64 {
  require columns.size == terms.size, every column in columns { 0.0 <= column <= 1.0 }

  claim result.is_finite()
  claim result == range_list(0, terms.size).sum(i => terms[i].adds(columns[i]))

  var push = 0.0
  for at, term in terms {
    invariant push.abs() <= F64(at) * 1e29

    distance = columns[at] - term.average
    push += (term.weight + term.bend * distance) * distance
  }

  push
}

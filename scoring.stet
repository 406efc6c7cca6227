// Learns what each encoded column does to the odds of a pass, and scores a planned roast by that.

import ./encoding { Field }
import ./measures { Measure, measures_of }
import ./predictions { Push }
import ./regression { Example, Fit }

// The penalty keeps a fit far inside this range, even once it's divided by the least spread. It's
// here to show that no score can be NaN.
type Weight = F64 where -1e19 <= it <= 1e19

// A bend is never above 0, or both extremes would beat the middle. It's divided by the least spread
// twice, so its range is that much wider than a weight's.
type Bend = F64 where -1e28 <= it <= 0.0

// A column that's d above its average adds `weight * d + bend * d * d` to the log odds of a pass.
type Term { weight: Weight, bend: Bend, average: F64 } where 0.0 <= average <= 1.0

// There's a list of terms for each field. The baseline is the log odds of the average batch.
pub type Scorer { pub readonly baseline: Weight, terms: List<List<Term>> }

// Each example has the columns of all the fields, end to end. `curved` has the positions of the
// numbers that may bend, among the fields.
pub fn Scorer.learn(fields: [Field], take examples: List<Example>, curved: [Size] = []) -> Scorer {
  measures = measures_of(fields, examples)
  squared = List.filled_by(measures.size, at => at).filter(at => curved.has(measures[at].field))
  for edit example in examples { prepare(edit example.columns, measures, squared) }
  fit = regression.fit(examples, capped: squared.size)

  var terms = List.filled(fields.size, List<Term>())
  for at, measure in measures {
    terms[measure.field].push(term_for(at, fit, measures, squared))
  }

  Scorer { baseline: fit.intercept, terms }
}

// Standardizes each column, and adds a square of those whose positions are in `squared`. A bend is
// the weight of a square. The squares go last, where the fit can cap them.
fn prepare(edit columns: List<F64>, measures: [Measure], squared: [Int]) {
  for at, edit column in columns { column = measures[at].standardize(column) }
  for at in squared { columns.push(columns[at].powi(2)) }
}

// Undoes `prepare` for the column `at`, so that its term applies to the column as it's encoded.
fn term_for(at: Size, fit: Fit, measures: [Measure], squared: [Int]) -> Term {
  Measure { average, spread, .. } = measures[at]
  bend = if squared.find(at) is some(nth) { fit.weights[measures.size + nth] } else { 0.0 }
  Term { weight: fit.weights[at] / spread, bend: bend / spread.powi(2), average }
}

// `columns` has a list for each field, as `encoding.encode` returns them.
pub fn Scorer.pushes(self, fields: [Field], columns: [List<F64>]) -> List<Push> {
  require fields.size == @terms.size, columns.size == @terms.size
  require every own in columns {
    every column in own { 0.0 <= column <= 1.0 }
  }

  claim result.size == fields.size
  claim every at, push in result { push.field == fields[at].name and push.log_odds.is_finite() }

  // A field's push comes from its own columns and terms, and no others.
  claim every at, push in result { push.log_odds == @push_for(at, columns[at]) }

  List.filled_by(fields.size, at => Push {
    field: fields[at].name,
    log_odds: @push(at, columns[at]),
  })
}

// Returns one field's push, whatever the others are.
pub fn Scorer.push(self, at: Size, columns: [F64]) -> F64 { push_of(@terms[at], columns) }

pub spec fn Scorer.push_for(self, at: Int, columns: [F64]) -> F64? {
  terms = try @terms.get(at)
  if terms.size != columns.size { return none }
  range_list(0, terms.size).sum(i => terms[i].adds(columns[i]))
}

spec fn Term.adds(self, column: F64) -> F64 {
  (@weight + @bend * (column - @average)) * (column - @average)
}

fn push_of(terms: [Term], columns: [F64]) -> F64 {
  require columns.size == terms.size, every column in columns { 0.0 <= column <= 1.0 }

  claim result.is_finite()
  claim result == range_list(0, terms.size).sum(i => terms[i].adds(columns[i]))

  var push = 0.0
  for at, term in terms {
    invariant push.abs() <= F64(at) * 1e29

    distance = columns[at] - term.average
    push += (term.weight + term.bend * distance) * distance
  }

  push
}

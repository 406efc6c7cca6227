// Measures each encoded column against the logs, so that the fit doesn't depend on the bounds.

import ./encoding { Bounds, Field, Kind }
import ./regression { Example }

// `field` is the position of the field that the column belongs to.
pub data Measure { field: Size, average: F64, spread: F64 }

// Returns a measure for each column of the examples, in their order.
pub fn measures_of(fields: [Field], examples: [Example]) -> List<Measure> {
  var owners = List<Size>()
  for at, field in fields { owners.grow_by(field.width(), at) }

  // Finding these in a loop of their own is much quicker than finding each beside its spread.
  averages = List.filled_by(owners.size, at => average_of(examples, at))
  List.filled_by(owners.size, at => Measure {
    field: owners[at],
    average: averages[at],
    spread: spread_of(examples, at, averages[at], fields[owners[at]].kind),
  })
}

// Returns how many spreads the column is above its average.
pub fn Measure.standardize(self, column: F64) -> F64 { (column - @average) / @spread }

// The second sum takes out the first one's rounding error. A tiny spread would magnify that, and
// give a push to a number that never varied.
fn average_of(examples: [Example], at: Size) -> F64 {
  count = F64(examples.size)
  rough = examples.sum(each => each.columns[at]) / count
  rough + examples.sum(each => each.columns[at] - rough) / count
}

// The fit penalizes large weights. A number is measured by its spread for that, or else generous
// bounds would squeeze its values together, and the penalty would hide its effect.
fn spread_of(examples: [Example], at: Size, average: F64, kind: Kind) -> F64 {
  :number(bounds) = kind else return 1.0
  variance = examples.sum(each => (each.columns[at] - average).powi(2)) / F64(examples.size)
  max(variance.sqrt(), least_spread(bounds, average))
}

// A number that hardly varied in the logs is treated as if it had varied by this share of its
// mean. Otherwise a fluke in its last digit would decide every plan that moved it.
const least_share_of_mean = 0.005

// This only matters if the bounds are absurdly wide, or the number was always 0.
const least_share_of_range = 1e-9

// The least spread that a number is measured by. Like `average`, it's a share of the range.
fn least_spread(bounds: Bounds, average: F64) -> F64 {
  // A column counts from the lower bound, but the mean's size has to count from 0.
  mean = average + bounds.low / (bounds.high - bounds.low)
  max(least_share_of_mean * mean.abs(), least_share_of_range)
}

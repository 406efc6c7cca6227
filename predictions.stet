// Adds up a plan's pushes to a chance of a pass, and shows them.

import ./coverage { Outside }
import ./regression { chance_of }
import ./strays { Stray }

// `log_odds` is what a field added to the log odds of a pass, compared with the average logged
// batch. So a push of -0.7 about halves the odds, and one of 0.7 about doubles them. `outside` is
// none unless the field's value is outside the logs, which makes its push a guess.
pub data Push { field: Text, log_odds: F64, outside: Outside? = none }

// The pushes are in the order of the record's fields. With `baseline`, the log odds of the average
// logged batch, they add up to the log odds of `chance`. `strays` has one for each number whose
// logs have any, in the same order, whatever the plan is.
pub data Prediction { chance: F64, baseline: F64, pushes: List<Push>, strays: List<Stray> = [] }
  where baseline.is_finite()

pub fn prediction_from(baseline: F64, take pushes: List<Push>, strays: [Stray]) -> Prediction {
  require baseline.is_finite(), every push in pushes { push.log_odds.is_finite() }

  claim 0.0 < result.chance < 1.0
  claim result.adds_up() and result.baseline == baseline
  claim identical(result.pushes, pushes) and identical(result.strays, strays)

  var total = 0.0
  for at, push in pushes {
    // A sum of finite pushes is never NaN, which is all that `chance_of` needs.
    invariant not total.is_nan()
    invariant identical(total, pushes[..at].sum(each => each.log_odds))

    total += push.log_odds
  }

  Prediction { chance: chance_of(baseline + total), baseline, pushes, strays }
}

// Nothing but the baseline and the pushes goes into the chance.
pub spec fn Prediction.adds_up(self) -> Bool {
  log_odds = @baseline + @pushes.sum(push => push.log_odds)
  not log_odds.is_nan() and @chance == chance_of(log_odds)
}

// Lists the pushes from the most harmful to the most helpful, and then the strays.
Prediction is Shown {
  fn text(self) -> Text {
    var out =
      "chance of a pass: {percent(@chance)} (the average batch: {percent(chance_of(@baseline))})"
    for push in @pushes.sorted_by(push => push.log_odds) {
      out.add("\n  {signed(push.log_odds).pad_start(6)}  {push.field}")
      if push.outside is some(outside) { out.add(" ({outside})") }
    }

    for stray in @strays { out.add("\n{stray}") }
    out
  }
}

// Rounding mustn't show a certainty that the model doesn't have.
pub fn percent(chance: F64) -> Text {
  if chance < 0.001 { return "under 0.1%" }
  if chance > 0.999 { return "over 99.9%" }
  "{(100.0 * chance).to_fixed(1)}%"
}

fn signed(number: F64) -> Text {
  digits = number.abs().to_fixed(2)
  if digits == "0.00" { digits } else if number < 0.0 { "-{digits}" } else { "+{digits}" }
}

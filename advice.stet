// Finds which one number to change in a plan, and what to change it to.

part of roast_model

import type_parts { Unmet }
import ./coverage { usual_batches }
import ./predictions
import ./units { written }

// A change to one number of a plan. `from` and `to` are written as in a refusal, and `gain` is how
// much the change raises that field's push.
pub data Tip<R> { field: Text, from: Text, to: Text, gain: F64, roast: R, prediction: Prediction }

Tip<R> is Shown {
  fn text(self) -> Text {
    "{@field}: from {@from} to {@to}, for a chance of {predictions.percent(@prediction.chance)}"
  }
}

const least_gain = 0.5

// Logs that are symmetric give pushes that differ only by rounding, which mustn't break their tie.
// Scaling by the widest bounds rounds a number by about 1e-7 of its spread, and a fit adds to that.
const tie_margin = 1e-5

// Returns at most one tip for each number, with the largest gain first. Each is a change to the
// plan as it's given, and not to the tip before it.
pub fn Model.advise<R: Owned + record of Setting>(self, plan: R) -> List<Tip<R>> {
  claim every tip in result { @is_sound(tip, plan) }

  var found = List<Tip<R>>()
  for at in 0..fields_of<R>.size {
    if @tip_for(plan, at) is some(tip) { found.push(tip) }
  }

  var tips = List<Tip<R>>()
  while first_highest(found.map(tip => tip.gain)) is some(next) {
    invariant every tip in found { @is_sound(tip, plan) }
    invariant every tip in tips { @is_sound(tip, plan) }

    tips.push(found.remove(next))
  }

  tips
}

// `at` is the field's position in the record.
fn Model.tip_for<R: Owned + record of Setting>(self, plan: R, at: Size) -> Tip<R>? {
  claim if result is some(tip) { @is_sound_at(at, tip, plan) }

  field = fields_of<R>[at]
  :number(bounds) = field.kind else return none

  roast = try @best_change(plan, at, bounds)
  prediction = @predict(roast)
  gain = prediction.pushes[at].log_odds - @predict(plan).pushes[at].log_odds
  if not (gain >= least_gain) { return none }

  (from, to) = (values_of(plan)[at].as_number(), values_of(roast)[at].as_number())
  Tip {
    field: field.name,
    from: written(from, bounds.unit),
    to: written(to, bounds.unit),
    gain,
    roast,
    prediction,
  }
}

// Returns the plan with the usual value of the number `at` that has the highest push, of those that
// the record accepts. It works downward, so that the lowest of any that tie is the one that's kept.
fn Model.best_change<R: Owned + record of Setting>(self, plan: R, at: Size, bounds: Bounds) -> R? {
  claim if result is some(roast) { @changes_only(at, roast, plan) }

  numbers = @logged_numbers(at)
  var best: R? = none, highest = -F64.infinity()
  for batch in reverse usual_batches(numbers) {
    push = @scorer.push(at, [bounds.scale(numbers[batch])])
    if ties_with(push, max(highest, push)) and @borrowing(plan, at, batch) is some(roast) {
      best = roast
      highest = max(highest, push)
    }
  }

  best
}

spec fn Model.is_sound<R: Owned + record of Setting>(self, tip: Tip<R>, plan: R) -> Bool {
  any at in 0..fields_of<R>.size { @is_sound_at(at, tip, plan) }
}

// The tip names the number `at`, changes only that, to a value that was logged, and raises its push
// by at least 0.5. Its prediction is the one that its roast gets.
spec fn Model.is_sound_at<R: Owned + record of Setting>(
  self,
  at: Int,
  tip: Tip<R>,
  plan: R,
) -> Bool {
  for part in R {
    if part.index == at and tip.field != part.name { return false }
  }

  0 <= at < fields_of<R>.size
    and fields_of<R>[at].kind is :number(_)
    and @changes_only(at, tip.roast, plan)
    and identical(tip.prediction, @predict(tip.roast))
    and tip.gain == tip.prediction.pushes[at].log_odds - @predict(plan).pushes[at].log_odds
    and tip.gain >= 0.5
}

spec fn Model.changes_only<R: Owned + record of Setting>(self, at: Int, roast: R, plan: R) -> Bool {
  for part<F> in R {
    if part.index == at {
      if not @logged[part].any(setting => identical(setting, roast[part])) { return false }
    } else if not identical(roast[part], plan[part]) {
      return false
    }
  }

  true
}

// Returns the number that a field had in each batch.
fn Model.logged_numbers<R: record of Setting>(self, at: Size) -> List<F64> {
  for part<F> in R {
    if part.index == at {
      return @logged[part].map(setting => setting.value().as_number())
    }
  }

  panic("the record has that field")
}

// Returns the plan with one field as it was in a logged batch, or none if the record refuses that.
fn Model.borrowing<R: Owned + record of Setting>(self, plan: R, at: Size, batch: Size) -> R? {
  (R {
    for part<F> => if part.index == at { @logged[part][batch] } else { plan[part] }
  }) catch Unmet(_) {
    none
  }
}

// Returns the position of the first number that ties for the highest.
fn first_highest(numbers: [F64]) -> Size? {
  highest = try numbers.max()
  numbers.find_where(number => ties_with(number, highest))
}

fn ties_with(number: F64, highest: F64) -> Bool {
  number >= highest - tie_margin * max(highest.abs(), 1.0)
}

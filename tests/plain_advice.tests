// Checks advice on generated logs, against a slow version that follows README.md's words and only
// asks the model for predictions.

import random
import roast_model { Batch, Model, Shape, Tip, train }
import ./helpers { with_both_outcomes }
import ./sample { Origin }

data Roast { fan: Int, origin: Origin, gas: Int, drum: Int }
  where 0 <= fan <= 9, 0 <= gas <= 9, -5 <= drum <= 5, fan + gas <= 12, fan != gas + 1

const names: List<Text> = ["fan", "origin", "gas", "drum"]

fn Roast.settings(self) -> List<Int> { [@fan, Int(@origin), @gas, @drum] }

fn roast_of(settings: [Int]) -> Roast? {
  (fan, gas) = (settings[0], settings[2])
  if fan + gas > 12 or fan == gas + 1 { return none }
  Roast { fan, origin: Origin.all[settings[1]], gas, drum: settings[3] }
}

fn plain_advice(model: Model<Roast>, batches: [Batch<Roast>], plan: Roast) -> List<(Text, Roast)> {
  var tips = List<(F64, Text, Roast)>()
  for at in [0, 2, 3] {
    values = batches.map(batch => batch.roast.settings()[at]).sorted()
    var choices = List<(F64, Roast)>()
    for value in values[values.size / 20..values.size - values.size / 20] {
      var settings = plan.settings()
      settings[at] = value
      roast = roast_of(settings) else continue
      choices.push((model.predict(roast).pushes[at].log_odds, roast))
    }

    best = first_tied(choices.map(choice => choice.0)) else continue
    gain = choices[best].0 - model.predict(plan).pushes[at].log_odds
    if gain >= 0.5 { tips.push((gain, names[at], choices[best].1)) }
  }

  var in_order = List<(Text, Roast)>()
  while first_tied(tips.map(tip => tip.0)) is some(next) {
    (_, name, roast) = tips.remove(next)
    in_order.push((name, roast))
  }

  in_order
}

// Finds the first number that no other beats by more than a tie.
fn first_tied(numbers: [F64]) -> Size? {
  numbers.find_where(number => {
    numbers.all(other => other - number <= max(other.abs(), 1.0) / 100_000.0)
  })
}

// These are asked of a tip without looking at how it's found.
fn expect_harmless(tip: Tip<Roast>, model: Model<Roast>, batches: [Batch<Roast>], plan: Roast) {
  expect roast_of(tip.roast.settings()) == tip.roast
  expect tip.prediction == model.predict(tip.roast)

  // A chance that's next to 0 or 1 may stay where it is, but its log odds still have to rise.
  before = model.predict(plan)
  rise = tip.prediction.pushes.sum(push => push.log_odds) - before.pushes.sum(push => push.log_odds)
  expect rise > 0.5 - 1e-9 and (rise - tip.gain).abs() < 1e-9 * max(rise, 1.0)
  expect tip.prediction.chance > before.chance
    or (tip.prediction.chance == before.chance and not (1e-15 < before.chance < 1.0 - 1e-15))

  for at, value in tip.roast.settings() {
    if names[at] == tip.field {
      expect batches.any(batch => batch.roast.settings()[at] == value)
      expect tip.prediction.pushes[at].outside is none
      expect tip.from == "{plan.settings()[at]}" and tip.to == "{value}" and tip.from != tip.to
    } else {
      expect value == plan.settings()[at]
    }
  }

  // Taking a tip leaves nothing more to say about that field.
  expect model.advise(tip.roast).all(next => next.field != tip.field)
}

// Returns how many tips there were.
fn expect_plain_advice(batches: [Batch<Roast>], plan: Roast) -> Size {
  model = train(batches, each(Shape.all))
  tips = model.advise(plan)
  expect tips.map(tip => (tip.field, tip.roast)) == plain_advice(model, batches, plan)
  for tip in tips { expect_harmless(tip, model, batches, plan) }
  tips.size
}

test "whatever the logs, the tips are those of the plain version, and do no harm" (
  passing: Roast,
  more: List<Batch<Roast>>,
  failing: Roast,
  plan: Roast,
) {
  batches = with_both_outcomes(more, passing, failing)
  _ = expect_plain_advice(batches, plan)
}

fn random_roast(edit rng: random.Rng) -> Roast {
  loop {
    settings = [rng.below(10), rng.below(3), rng.below(10), rng.below(6) - rng.below(6)]
    if roast_of(settings) is some(roast) { return roast }
  }
}

test "the tips from longer logs, in which every number matters, are those of the plain version" {
  var rng = random.new(each(1..=20))
  batches = List.filled_by(60 + rng.below(100), _ => {
    roast = random_roast(edit rng)
    merit = roast.drum + roast.gas - (roast.fan - 5).abs()
    Batch { roast, passed: merit > rng.below(5) }
  })

  _ = expect_plain_advice(batches, random_roast(edit rng))
  expect expect_plain_advice(batches, Roast { fan: 0, origin: :kenya, gas: 0, drum: -5 }) == 3
}

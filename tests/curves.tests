import random
import roast_model { Batch, Model, Shape, train }
import ./helpers { batches_of, ten_of, with_both_outcomes }
import ./sample { Roast }
import ./tasting { Tasting, Timed, fifty_batches, log_of }

fn chances(model: Model<Tasting>, developments: [Duration]) -> List<Text> {
  developments.map(development => model.predict(Tasting { development }).chance.to_fixed(4))
}

test "curves find a sweet spot that straight training can't" {
  log = fifty_batches()
  expect chances(train(log, :curved), [70s, 110s, 150s]) == ["0.1458", "0.8562", "0.2471"]
  expect chances(train(log), [70s, 110s, 150s]) == ["0.4843", "0.5402", "0.5952"]
}

test "a curve goes on falling outside the logs" {
  plan = Tasting { development: 170s, end: 212.0, process: :honey }
  prediction = train(fifty_batches(), :curved).predict(plan)
  expect prediction.chance.to_fixed(4) == "0.0068"
  expect "{prediction}" == """
    chance of a pass: 0.7% (the average batch: 85.6%)
       -6.77  development (logged only from 1:10 to 2:30)
        0.00  end (logged only at 208)
        0.00  process (never logged)
    """
}

test "logs in which both extremes beat the middle get a straight line" {
  model = train(log_of([9, 4, 2, 5, 8]), each(Shape.all))
  expect chances(model, [70s, 110s, 150s]) == ["0.5785", "0.5600", "0.5415"]
}

test "a number with only two different values gets a straight line" {
  log = log_of([2]) + [9, 9, 9].flat_map(passes => ten_of(Tasting { development: 110s }, passes))
  prediction = train(log, each(Shape.all)).predict(Tasting { development: 90s })
  expect prediction.chance.to_fixed(4) == "0.6155"
  expect prediction.pushes.all(push => push.outside is none)
}

data Unsigned { gas: F64 } where 0.0 <= gas <= 1.0
data Signed { gas: F64 } where -1.0 <= gas <= 1.0

test "values are counted as they were logged, even if scaling would round two together" {
  (third, is_curved) = each((1e-20, true), (-0.0, false))
  log = [(0.0, 9), (0.0, 9), (third, 9), (1.0, 2)]
  unsigned = train(log.flat_map(((gas, passes)) => ten_of(Unsigned { gas }, passes)), :curved)
  signed = train(log.flat_map(((gas, passes)) => ten_of(Signed { gas }, passes)), :curved)
  chance = signed.predict(Signed { gas: 0.5 }).chance
  expect chance.is_near(unsigned.predict(Unsigned { gas: 0.5 }).chance, 1e-9)
  expect (chance > 0.65) == is_curved
}

fn true_chance(development: Duration) -> F64 {
  1.0 / (1.0 + (((development.float_seconds() - 110.0) / 22.0).powi(2) - 2.0).exp())
}

test "600 simulated batches that are best at 110s give 170s next to no chance" {
  var rng = random.new(7)
  log = List.filled_by(600, _ => {
    development = 60s + rng.below(80) * 1s
    Batch { roast: Tasting { development }, passed: rng.float() < true_chance(development) }
  })

  model = train(log, :curved)
  for development in [70s, 90s, 110s, 130s] {
    expect (model.predict(Tasting { development }).chance - true_chance(development)).abs() < 0.06
  }

  expect model.predict(Tasting { development: 170s }).chance < 0.02
  expect train(log).predict(Tasting { development: 170s }).chance > 0.7
}

test "whatever the logs, no value gets a lower push than both a smaller and a larger one" (
  passing: Roast,
  more: List<Batch<Roast>>,
  failing: Roast,
  plans: [Roast; 3],
) {
  batches = with_both_outcomes(more, passing, failing)
  model = train(batches, each(Shape.all))
  for at in 0..4 {
    pushes = plans
      .sorted_by(plan => roast_model.encode(plan)[at])
      .map(plan => model.predict(plan).pushes[at].log_odds)
    expect pushes[1] >= min(pushes[0], pushes[2]) - 1e-9 * max(pushes[1].abs(), 1.0)
  }
}

// Twenty batches at each time, of which this many passed.
fn curve_through(groups: [(Duration, Int)]) -> Model<Timed> {
  log = groups.flat_map(((development, passes)) => {
    batches_of(Timed { development }, 20, passes)
  })

  train(log, :curved)
}

test "a curve can't follow a cliff, and gives no warning of it" {
  model = curve_through([(70s, 0), (80s, 19), (90s, 19), (120s, 18), (150s, 17), (180s, 16)])
  plan = Timed { development: 70s }
  prediction = model.predict(plan)
  expect prediction.chance.to_fixed(3) == "0.367"
  expect prediction.pushes[0].outside is none and prediction.strays.is_empty()
  expect model.advise(plan).map(tip => tip.to) == ["2:00"]
}

test "a curve can't follow a dip, and gives no warning of it" {
  (model, plan) = (curve_through([(1m, 18), (3m, 0), (5m, 18)]), Timed { development: 3m })
  prediction = model.predict(plan)
  expect prediction.chance.to_fixed(3) == "0.600"
  expect prediction.pushes[0].outside is none and prediction.strays.is_empty()
  expect model.advise(plan).is_empty()
}

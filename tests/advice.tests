import roast_model { Batch, Model, Setting, Shape, train }
import ./helpers { ten_of }
import ./tasting { Tasting, fifty_batches, fifty_of, log_of }

fn shown<R: Owned + record of Setting>(model: Model<R>, plan: R) -> List<Text> {
  model.advise(plan).map(tip => "{tip}")
}

test "a plan gets a tip toward the sweet spot, unless it's there already" {
  model = train(fifty_batches(), :curved)
  expect shown(model, Tasting { development: 150s })
    == ["development: from 2:30 to 1:50, for a chance of 85.6%"]
  expect shown(model, Tasting { development: 110s }).is_empty()
}

test "a straight model gives no tip for a gain of 0.45, but does for one of 0.504" {
  model = train(fifty_batches())
  expect shown(model, Tasting { development: 70s }).is_empty()
  expect shown(model, Tasting { development: 61s }).is_empty()
  expect shown(model, Tasting { development: 60s })
    == ["development: from 1:00 to 2:30, for a chance of 59.5%"]
}

test "the largest gain comes first" {
  cooler = fifty_of(development => Tasting { development, end: 206.0 })
  model = train(cooler + log_of([0, 3, 6, 4, 1], end: 212.0), :curved)
  plan = Tasting { development: 130s, end: 212.0 }
  expect model.predict(plan).chance.to_fixed(4) == "0.4297"
  expect shown(model, plan) == [
    "end: from 212 to 206, for a chance of 76.2%",
    "development: from 2:10 to 1:50, for a chance of 57.6%",
  ]
}

test "one odd batch doesn't become the recipe" {
  odd = Tasting { development: 340s }
  model = train(log_of([1, 3, 5, 7, 9]) + [Batch { roast: odd, passed: true }], :curved)
  expect model.predict(Tasting { development: 70s }).chance.to_fixed(4) == "0.1681"
  expect model.advise(Tasting { development: 70s })
      .map(tip => (tip.field, tip.roast, tip.prediction.chance.to_fixed(4)))
    == [("development", Tasting { development: 150s }, "0.8153")]

  prediction = model.predict(odd)
  expect prediction.chance.to_fixed(4) == "0.9966"
  expect prediction.pushes.all(push => push.outside is none) and model.advise(odd).is_empty()
}

test "a twentieth is dropped from each end, rounded down" {
  (count, dropped) = each((19, 0), (20, 1), (39, 1), (40, 2))
  for is_longer_better in [true, false] {
    model = train(List.filled_by(count, at => Batch {
      roast: Tasting { development: 100s + at * 1s },
      passed: (at >= count / 2) == is_longer_better,
    }))

    best = if is_longer_better { count - 1 - dropped } else { dropped }
    expect model.advise(Tasting { development: 100s + count / 2 * 1s }).map(tip => tip.roast)
      == [Tasting { development: 100s + best * 1s }]
  }
}

data Burner { fan: Int, gas: Int } where 0 <= fan <= 9, 0 <= gas <= 9, fan + gas <= 10

test "a tip keeps the record's rules, with the plan's other settings as they are" {
  log = [(2, 1), (3, 3), (4, 6), (5, 8), (6, 9)]
  model = train(log.flat_map(((fan, passes)) => ten_of(Burner { fan, gas: 2 }, passes)), :curved)
  for gas in 0..=8 {
    expect model.predict(Burner { fan: 2, gas }).chance.to_fixed(4) == "0.1340"
  }

  tips = [2, 6, 8].map(gas => {
    model.advise(Burner { fan: 2, gas }).map(tip => (tip.roast, tip.prediction.chance.to_fixed(4)))
  })

  expect tips[0] == [(Burner { fan: 6, gas: 2 }, "0.8721")]
  expect tips[1] == [(Burner { fan: 4, gas: 6 }, "0.5862")]
  expect tips[2].is_empty()

  // The record accepts no logged fan at all beside this much gas.
  expect model.advise(Burner { fan: 0, gas: 9 }).is_empty()
}

test "a choice gets no tip, however much it hurts" {
  honey = Tasting { development: 70s, process: :honey }
  model = train(log_of([9]) + ten_of(honey, 0), each(Shape.all))
  expect model.predict(honey).pushes[2].log_odds < -1.0 and model.advise(honey).is_empty()
}

type Fine = Decimal(18)
data Precise { depth: Fine } where 0.0 <= depth <= 2.0

test "a tip takes the logged value exactly, even if a float can't hold it" {
  (bad, good) = (Precise { depth: 0.5 }, Precise { depth: 1.000000000000000001 })
  tips = train(ten_of(bad, 1) + ten_of(good, 9), :curved).advise(bad)
  expect tips.map(tip => tip.roast) == [good]
}

type Time = Duration where 0s <= it <= 20m
data Times { crack: Time, development: Time, drop: Time }
data SummedTimes { crack: Time, development: Time, drop: Time } where drop == crack + development

test "a time that's the sum of two others gives tips that don't add up" {
  times = fifty_of(development => Times { crack: 9m, development, drop: 9m + development })
  (model, plan) = (train(times, :curved), Times { crack: 9m, development: 150s, drop: 690s })
  expect model.predict(plan).chance.to_fixed(3) == "0.227"
  expect shown(model, plan) == [
    "development: from 2:30 to 1:50, for a chance of 58.7%",
    "drop: from 11:30 to 10:50, for a chance of 58.7%",
  ]
}

test "there's no tip if the record says that one time is the sum of two others" {
  times = fifty_of(development => SummedTimes { crack: 9m, development, drop: 9m + development })
  (model, plan) = (train(times, :curved), SummedTimes { crack: 9m, development: 150s, drop: 690s })
  expect model.predict(plan).chance.to_fixed(3) == "0.227" and model.advise(plan).is_empty()
}

test "of logged values that are one float, a tip takes the first that isn't dropped" {
  (odd, usual) = (Precise { depth: 1.000000000000000002 }, Precise { depth: 1.000000000000000001 })
  bad = Precise { depth: 1.5 }
  log = [Batch { roast: odd, passed: true }] + ten_of(usual, 9) + ten_of(bad, 1)
  expect train(log, each(Shape.all)).advise(bad).map(tip => tip.roast) == [usual]
}

import random
import roast_model { Batch, CannotTrain, Shape, read_log_skipping, read_roast, train }
import ./sample { Origin, Roast }

fn logistic(log_odds: F64) -> F64 { (1.0 + (log_odds / 2.0).tanh()) / 2.0 }

// The made-up truth: a hot charge hurts, long development helps, and Kenyan beans are harder.
fn true_chance(roast: Roast) -> F64 {
  logistic(
    0.5
      - (roast.charge - 200.0) / 20.0
      + F64(roast.development - 100) / 40.0
      - (if roast.origin == :kenya { 1.5 } else { 0.0 })
  )
}

fn simulated_batches(count: Size) -> List<Batch<Roast>> {
  var rng = random.new(7)
  List.filled_by(count, _ => {
    roast = Roast {
      charge: 170.0 + 60.0 * rng.float(),
      first_crack: 8m + rng.below(120) * 1s,
      development: 50 + rng.below(100),
      origin: Origin.all[rng.below(3)],
    }

    Batch { roast, passed: rng.float() < true_chance(roast) }
  })
}

test "the model finds the chances that made its logs" {
  model = train(simulated_batches(10_000), each(Shape.all))
  for charge in [175.0, 200.0, 225.0] {
    for origin in Origin.all {
      plan = Roast { charge, origin }
      expect (model.predict(plan).chance - true_chance(plan)).abs() < 0.03
    }
  }
}

test "the pushes blame the settings that are at fault" {
  plan = Roast { charge: 230.0, first_crack: 8m, development: 140, origin: :kenya }
  pushes = train(simulated_batches(10_000)).predict(plan).pushes
  expect pushes.map(push => push.field)
    == ["charge", "first_crack", "development", "end", "origin", "is_decaf"]

  // A third of the batches were Kenyan, so the average batch has a third of that handicap already.
  for at, truth in [-1.5, 0.0, 1.0, 0.0, -1.0, 0.0] {
    expect (pushes[at].log_odds - truth).abs() < 0.1
  }
}

test "whatever the logs, the pushes add up to a chance between 0 and 1" (
  batches: List<Batch<Roast>>,
  plan: Roast,
) {
  shape = each(Shape.all)
  if batches.count(batch => batch.passed) is 0 or batches.all(batch => batch.passed) {
    expect train(batches, shape) fails _
    return
  }

  model = train(batches, shape)
  prediction = model.predict(plan)
  log_odds = prediction.baseline + prediction.pushes.sum(push => push.log_odds)
  expect 0.0 < prediction.chance < 1.0 and (prediction.chance - logistic(log_odds)).abs() < 1e-12

  // Over its own logs, a model expects as many passes as there were, and no field pushes on
  // average, unless it's curved.
  predictions = batches.map(batch => model.predict(batch.roast))
  expect (predictions.sum(each => each.chance) - F64(batches.count(batch => batch.passed))).abs()
    < 1e-6
  for at in (if shape == :curved { 4 } else { 0 })..6 {
    expect predictions.sum(each => each.pushes[at].log_odds).abs() < 1e-6
  }
}

test "training needs both outcomes" {
  expect train(List<Batch<Roast>>()) fails :no_batches
  expect train([Batch { roast: Roast {}, passed: false }]) fails :none_passed
  expect train([Batch { roast: Roast {}, passed: true }]) fails :none_failed
}

test "each reason for not training is worded as itself" {
  expect "{CannotTrain.no_batches}".starts_with("there are no batches")
  expect "{CannotTrain.none_passed}".starts_with("no batch passed")
  expect "{CannotTrain.none_failed}".starts_with("no batch failed")
}

test "logs that never err still give no certainty, even far from them" {
  model = train(List.filled_by(2000, at => {
    Batch { roast: Roast { charge: 198.0 + F64(at) / 500.0 }, passed: at < 1000 }
  }))

  expect 0.999 < model.predict(Roast { charge: 150.0 }).chance < 1.0
  expect 0.0 < model.predict(Roast { charge: 250.0 }).chance < 0.001
}

test "a setting that never varied, or hardly did, decides nothing" {
  var batches =
    List.filled_by(99, at => Batch { roast: Roast { charge: 200.1 }, passed: at % 3 > 0 })
  batches.push(Batch { roast: Roast { charge: 200.101 }, passed: false })
  prediction = train(batches, each(Shape.all))
    .predict(Roast { charge: 250.0, end: 240.1, origin: :kenya, is_decaf: true })
  expect (prediction.chance - 0.66).abs() < 0.01
}

data Narrow { charge: F64 } where 170.0 <= charge <= 230.0
data Wide { charge: F64 } where 0.0 <= charge <= 1000.0

test "neither generous bounds nor the order of the logs changes a prediction" {
  batches = simulated_batches(60)
  narrow =
    train(batches.map(b => Batch { roast: Narrow { charge: b.roast.charge }, passed: b.passed }))
  wide = train(batches.reversed()
    .map(b => Batch { roast: Wide { charge: b.roast.charge }, passed: b.passed }))
  chance = narrow.predict(Narrow { charge: 225.0 }).chance
  expect chance < 0.4 and (wide.predict(Wide { charge: 225.0 }).chance - chance).abs() < 1e-9
}

type Celsius = F64 where 100.0 <= it <= 260.0
type Development = Duration where 0s <= it <= 6m
type Process = washed | natural

data Charged { charge: Celsius, development: Development, process: Process }

const short_log = """
  charge,development,process,passed
  196,1:45,washed,yes
  199,1:35,natural,yes
  201,1:50,washed,yes
  912,1:30,washed,yes
  210,1:10,natural,no
  214,1:25,washed,no
  """

test "a straight model of a short log with a glitch shows a push for each field" {
  var out = ""
  batches = read_log_skipping<Charged>(short_log, refused => out.add("Skipped {refused}\n"))
  plan = read_roast<Charged>([("charge", "212"), ("development", "1:40"), ("process", "natural")])

  out.add("{train(batches).predict(plan)}")
  expect out == """
    Skipped line 5: charge: 912 is outside its bounds, 100 to 260
    chance of a pass: 48.1% (the average batch: 63.9%)
       -1.02  charge
       +0.01  process
       +0.36  development
    """
}

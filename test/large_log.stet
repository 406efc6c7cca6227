// Reads and learns from a log of a million batches, far more than a roastery would ever have. It's
// sorted by its settings, which is the worst order for rounding errors, and one origin occurs once.
import random
import roast_model

type Celsius = F64 where 100.0 <= it <= 260.0
type Time = Duration where 0s <= it <= 20m
type Origin = brazil | colombia | ethiopia | kenya
type Process = washed | natural | honey

data Roast {
  charge: Celsius,
  first_crack: Time,
  development: Time,
  end: Celsius,
  origin: Origin,
  process: Process,
}

const batch_count = 1_000_000

// `chance_at` gives the true chance of a pass at a charge temperature.
fn learn(shape: roast_model.Shape, chance_at: fn(F64) -> F64) -> roast_model.Model<Roast> {
  var rng = random.new(1), log = "charge,first_crack,development,end,origin,process,passed\n"
  for at in 0..batch_count {
    charge = 180.0 + 40.0 * F64(at) / F64(batch_count)
    origin = if at == 0 { Origin.kenya } else { Origin.all[at * 3 / batch_count] }
    crack = 480 + rng.below(120)
    log.add("{charge},{crack / 60}:{(crack % 60).zero_pad(2)},")
    log.add("{60 + rng.below(60)}s,{205 + rng.below(10)},")
    log.add("{origin},{Process.all[rng.below(3)]},{rng.float() < chance_at(charge)}\n")
  }

  roast_model.train(roast_model.read_log<Roast>(log), shape)
}

fn plan(charge: Celsius) -> Roast {
  Roast {
    charge,
    first_crack: 9m,
    development: 90s,
    end: 210.0,
    origin: :colombia,
    process: :honey,
  }
}

fn gentle_slope(charge: F64) -> F64 { 1.0 / (1.0 + ((charge - 200.0) / 5.0).exp()) }

fn sweet_spot(charge: F64) -> F64 { 1.0 / (1.0 + (((charge - 195.0) / 8.0).powi(2) - 2.0).exp()) }

// Only the charge matters in these logs, so it's all that should get a tip.
fn expect_tip(model: roast_model.Model<Roast>, charge: F64) {
  tips = model.advise(plan(215.0))
  if not (tips.size == 1 and (tips[0].roast.charge - charge).abs() < 0.2) {
    panic("a charge of {charge} was best, but the tips were {tips}")
  }
}

data Absurd { gas: F64 } where 0.0 <= gas <= 1e9

// Weights are greatest when very many batches are told apart by a sliver of their bounds.
fn learn_from_sliver() -> roast_model.Model<Absurd> {
  roast_model.train(List.filled_by(5 * batch_count, at => roast_model.Batch {
    roast: Absurd { gas: 0.0022 * F64(at % 2) },
    passed: at % 2 == 0,
  }))
}

// So are bends, which need a third value. The middle one passes.
fn learn_curve_from_sliver() -> roast_model.Model<Absurd> {
  batches = List.filled_by(batch_count, at => roast_model.Batch {
    roast: Absurd { gas: 0.06 * F64(at % 3) },
    passed: at % 3 == 1,
  })

  roast_model.train(batches, :curved)
}

// A square puts one odd batch so far out that it could hold up the bend which the others show.
fn learn_curve_beside_odd_batch() -> roast_model.Model<Absurd> {
  batches = List.filled_by(batch_count, at => roast_model.Batch {
    roast: Absurd { gas: if at == 0 { 9e5 } else { F64(at % 3) } },
    passed: at > 0 and at / 3 % 10 < (if at % 3 == 1 { 9 } else { 4 }),
  })

  roast_model.train(batches, :curved)
}

fn main() {
  noisy = learn(:straight, gentle_slope)
  chance = noisy.predict(plan(205.0)).chance
  if (chance - gentle_slope(205.0)).abs() > 0.01 {
    panic("the noisy log gave a chance of {chance}")
  }

  // The coolest twentieth of the charges is dropped.
  expect_tip(noisy, 182.0)

  sharp = learn(:straight, charge => if charge < 200.0 { 1.0 } else { 0.0 })
  (cool, hot) = (sharp.predict(plan(100.0)).chance, sharp.predict(plan(260.0)).chance)
  if not (0.999 < cool < 1.0 and 0.0 < hot < 0.001) { panic("the sharp log gave {cool} and {hot}") }

  unlit = learn_from_sliver().predict(Absurd { gas: 0.0 }).chance
  if not (0.75 < unlit < 0.8) { panic("the sliver gave a chance of {unlit}") }

  curved = learn(:curved, sweet_spot)
  edge = curved.predict(plan(183.0)).chance
  if (edge - sweet_spot(183.0)).abs() > 0.01 { panic("the curved log gave a chance of {edge}") }
  expect_tip(curved, 195.0)

  sliver = learn_curve_from_sliver()
  (middle, far) =
    (sliver.predict(Absurd { gas: 0.06 }).chance, sliver.predict(Absurd { gas: 1e9 }).chance)
  if not (0.5 < middle and 0.0 < far < 0.001) { panic("the curved sliver gave {middle} and {far}") }

  between = learn_curve_beside_odd_batch().predict(Absurd { gas: 9e3 })
  if between.chance > 0.001 { panic("the odd batch left a chance of {between.chance}") }
  if not "{between}".ends_with("gas has a stray 900000 (usually 0 to 2)") {
    panic("the odd batch went unnoticed in {between}")
  }
}

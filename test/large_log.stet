// Reads and learns from a log of a million batches, far more than a roastery would ever have. It's
// sorted by its settings, which is the worst order for rounding errors, and one origin occurs once.
import random
import roast_model

type Celsius = F64 where 100.0 <= it <= 260.0
type Time = Duration where 0s <= it <= 20m
type Origin = brazil | colombia | ethiopia | kenya
type Process = washed | natural | honey

data Roast {
  charge: Celsius,
  first_crack: Time,
  development: Time,
  end: Celsius,
  origin: Origin,
  process: Process,
}

const batch_count = 1_000_000

// `chance_at` gives the true chance of a pass at a charge temperature.
fn learn(chance_at: fn(F64) -> F64) -> roast_model.Model<Roast> {
  var rng = random.new(1), log = "charge,first_crack,development,end,origin,process,passed\n"
  for at in 0..batch_count {
    charge = 180.0 + 40.0 * F64(at) / F64(batch_count)
    origin = if at == 0 { Origin.kenya } else { Origin.all[at * 3 / batch_count] }
    log.add("{charge},{480 + rng.below(120)}s,{60 + rng.below(60)}s,{205 + rng.below(10)},")
    log.add("{origin},{Process.all[rng.below(3)]},{rng.float() < chance_at(charge)}\n")
  }

  roast_model.train(roast_model.read_log<Roast>(log))
}

fn plan(charge: Celsius) -> Roast {
  Roast {
    charge,
    first_crack: 9m,
    development: 90s,
    end: 210.0,
    origin: :colombia,
    process: :honey,
  }
}

fn gentle_slope(charge: F64) -> F64 { 1.0 / (1.0 + ((charge - 200.0) / 5.0).exp()) }

data Absurd { gas: F64 } where 0.0 <= gas <= 1e9

// Weights are greatest when very many batches are told apart by a sliver of their bounds.
fn learn_from_sliver() -> roast_model.Model<Absurd> {
  roast_model.train(List.filled_by(5 * batch_count, at => roast_model.Batch {
    roast: Absurd { gas: 0.0022 * F64(at % 2) },
    passed: at % 2 == 0,
  }))
}

fn main() {
  noisy = learn(gentle_slope)
  chance = noisy.predict(plan(205.0)).chance
  if (chance - gentle_slope(205.0)).abs() > 0.01 {
    panic("the noisy log gave a chance of {chance}")
  }

  sharp = learn(charge => if charge < 200.0 { 1.0 } else { 0.0 })
  (cool, hot) = (sharp.predict(plan(100.0)).chance, sharp.predict(plan(260.0)).chance)
  if not (0.999 < cool < 1.0 and 0.0 < hot < 0.001) { panic("the sharp log gave {cool} and {hot}") }

  unlit = learn_from_sliver().predict(Absurd { gas: 0.0 }).chance
  if not (0.75 < unlit < 0.8) { panic("the sliver gave a chance of {unlit}") }
}

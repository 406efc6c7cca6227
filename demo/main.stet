// Learns from a made-up log that has one sensor glitch in it, and then judges three planned roasts.
import roast_model

type Celsius = F64 where 100.0 <= it <= 260.0
type CrackTime = Duration where 3m <= it <= 20m
type DevelopmentTime = Duration where 0s <= it <= 6m
type Origin = brazil | colombia | ethiopia | kenya
type Process = washed | natural | honey

data Roast {
  charge_temperature: Celsius,
  first_crack: CrackTime,
  development: DevelopmentTime,
  end_temperature: Celsius,
  origin: Origin,
  process: Process,
}

const log: Str = embed "roasts.csv"

fn main() {
  batches = roast_model.read_log_skipping<Roast>(log, refused => Console.print("Skipped {refused}"))
  model = roast_model.train(batches)
  Console.print("Learned from {batches.size} batches.")

  hot_and_fast = Roast {
    charge_temperature: 212.0,
    first_crack: 9m,
    development: 75s,
    end_temperature: 210.0,
    origin: :kenya,
    process: :natural,
  }

  Console.print("\nHot and fast, {model.predict(hot_and_fast)}")

  gentler = Roast { ..hot_and_fast, charge_temperature: 196.0, development: 110s }
  Console.print("\nCooler and longer, {model.predict(gentler)}")

  // Values from a form or a sensor go through read_roast, which refuses what a Roast can't hold.
  typed_in = roast_model.read_roast<Roast>([
    ("charge_temperature", "2010"),
    ("first_crack", "9m10s"),
    ("development", "1m40s"),
    ("end_temperature", "209"),
    ("origin", "Brazil"),
    ("process", "washed"),
  ]) catch refusal {
    Console.print("\nRefused {refusal}")
    return
  }

  Console.print("\nAs typed, {model.predict(typed_in)}")
}

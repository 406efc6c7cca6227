// Learns from a made-up log that has one sensor glitch in it, and then judges and advises on
// planned roasts.
import roast_model

type Celsius = F64 where 100.0 <= it <= 260.0
type CrackTime = Duration where 3m <= it <= 20m
type DevelopmentTime = Duration where 0s <= it <= 6m
type Origin = brazil | colombia | ethiopia | kenya
type Process = washed | natural | honey

data Roast {
  charge_temperature: Celsius,
  first_crack: CrackTime,
  development: DevelopmentTime,
  end_temperature: Celsius,
  origin: Origin,
  process: Process,
}

const log: Str = embed "roasts.csv"

fn judge(title: Str, plan: Roast, model: roast_model.Model<Roast>) {
  Console.print("\n{title}, {model.predict(plan)}")
  tips = model.advise(plan)
  if tips.is_empty() { Console.print("No tips.") }
  for tip in tips { Console.print("Try {tip}") }
}

fn main() {
  batches = roast_model.read_log_skipping<Roast>(log, refused => Console.print("Skipped {refused}"))
  model = roast_model.train(batches, :curved)
  Console.print("Learned from {batches.size} batches.")

  hot_and_fast = Roast {
    charge_temperature: 212.0,
    first_crack: 9m,
    development: 75s,
    end_temperature: 210.0,
    origin: :kenya,
    process: :natural,
  }

  judge("Hot and fast", hot_and_fast, model)

  gentler = Roast { ..hot_and_fast, charge_temperature: 196.0, development: 110s }
  judge("Cooler and longer", gentler, model)

  // No logged batch was developed for this long.
  judge("Much longer", Roast { ..gentler, development: 200s }, model)

  // Values from a form or a sensor go through read_roast, which refuses what a Roast can't hold.
  typed_in = roast_model.read_roast<Roast>([
    ("charge_temperature", "2010"),
    ("first_crack", "9:10"),
    ("development", "1:40"),
    ("end_temperature", "209"),
    ("origin", "Brazil"),
    ("process", "washed"),
  ]) catch refusal {
    Console.print("\nRefused {refusal}")
    return
  }

  judge("As typed", typed_in, model)
}

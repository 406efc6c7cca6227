// Proves the package's calls from end to end, for a record that has every kind of field and bounds
// in both places. These claims spell out the record's own numbers, so unlike those on the calls,
// they also cover finding the bounds and the options.

import ./roast_model { Batch, Refusal, Shape, Tip, text_given, times_given }

pub type Charge = F64 where 150.0 <= it <= 250.0
pub type FirstCrack = Duration where 4m <= it <= 14m
pub type Seconds = Int where 0 <= it <= 600
pub type Tenths = Decimal(1)
pub type Origin = brazil | ethiopia | kenya

pub data Roast {
  charge: Charge,
  origin: Origin,
  first_crack: FirstCrack,
  development: Seconds,
  end: Tenths,
  is_decaf: Bool,
} where 20 <= development <= 320, 180.0 <= end <= 240.0

spec fn one_if(is_chosen: Bool) -> F64 {
  if is_chosen { 1.0 } else { 0.0 }
}

pub fn encode(roast: Roast) -> List<F64> {
  claim result == [
    (roast.charge - 150.0) / 100.0,
    one_if(roast.origin == :brazil),
    one_if(roast.origin == :ethiopia),
    one_if(roast.origin == :kenya),
    (roast.first_crack.float_seconds() - 240.0) / 600.0,
    (F64(roast.development) - 20.0) / 300.0,
    (F64.from_decimal(roast.end.units, -1) - 180.0) / 60.0,
    one_if(not roast.is_decaf),
    one_if(roast.is_decaf),
  ]

  roast_model.encode(roast)
}

// Reading is proved for a smaller record, since the search grows quickly with each field.
pub data Temperatures { charge: Charge, end: F64 } where 180.0 <= end <= 240.0

spec fn temperature(cells: [(Text, Text)], name: Str) -> F64? {
  if times_given(cells, name) != 1 { return none }
  text = try text_given(cells, name)
  text.trim().to_float()
}

pub fn read_temperatures(cells: [(Text, Text)]) -> Temperatures {
  spec is_charge_good = temperature(cells, "charge") is some(n) and 150.0 <= n <= 250.0
  spec is_end_good = temperature(cells, "end") is some(n) and 180.0 <= n <= 240.0

  // A good reading is never refused, and a glitch is never let in or pulled into range.
  claim succeeds == (is_charge_good and is_end_good)
  claim if succeeds {
    temperature(cells, "charge") == F64(result.charge) and temperature(cells, "end") == result.end
  }

  claim if fails Refusal(refusal) {
    refusal.field == if is_charge_good { "end" } else { "charge" }
  }

  roast_model.read_roast<Temperatures>(cells)
}

// This call has the claims on reading, training and predicting proved for a Roast too.
pub fn predict_from(log: Str, cells: [(Text, Text)]) -> roast_model.Prediction {
  claim if succeeds {
    0.0 < result.chance < 1.0 and result.adds_up() and result.pushes.size == 6
  }

  plan = roast_model.read_roast<Roast>(cells)
  roast_model.train(roast_model.read_log<Roast>(log)).predict(plan)
}

// This one does the same for advice, with either training.
pub fn advise_from(batches: [Batch<Roast>], shape: Shape, plan: Roast) -> List<Tip<Roast>> {
  claim if succeeds {
    every tip in result {
      tip.roast.origin == plan.origin
        and tip.roast.is_decaf == plan.is_decaf
        and if tip.field == "development" {
          batches.any(batch => batch.roast.development == tip.roast.development)
        } else {
          tip.roast.development == plan.development
        }
    }
  }

  roast_model.train(batches, shape).advise(plan)
}

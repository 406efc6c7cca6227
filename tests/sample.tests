// The record that most tests use. Between them, its fields have every kind of type.

pub type Charge = F64 where 150.0 <= it <= 250.0
pub type FirstCrack = Duration where 4m <= it <= 14m
pub type Development = Int where 20 <= it <= 320
pub type Tenths = Decimal(1)
pub type End = Tenths where 180.1 <= it <= 240.1
pub type Origin = brazil | ethiopia | kenya

pub data Roast {
  charge: Charge = 200.0,
  first_crack: FirstCrack = 9m,
  development: Development = 95,
  end: End = 210.1,
  origin: Origin = :brazil,
  is_decaf: Bool = false,
}

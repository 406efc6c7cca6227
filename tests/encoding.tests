import roast_model { column_names, encode }
import ./sample { Roast }

test "a record is encoded by its own bounds and choices" {
  expect column_names<Roast>() == [
    "charge", "first_crack", "development", "end", "origin=brazil", "origin=ethiopia",
    "origin=kenya", "is_decaf=false", "is_decaf=true",
  ]

  expect encode(Roast { origin: :kenya }) == [0.5, 0.5, 0.25, 0.5, 0.0, 0.0, 1.0, 1.0, 0.0]
}

test "the bounds themselves become 0 and 1" {
  lowest = Roast { charge: 150.0, first_crack: 4m, development: 20, end: 180.1 }
  highest = Roast { charge: 250.0, first_crack: 14m, development: 320, end: 240.1 }
  expect encode(lowest)[..4] == [0.0; 4] and encode(highest)[..4] == [1.0; 4]
}

fn one_if(is_chosen: Bool) -> F64 {
  if is_chosen { 1.0 } else { 0.0 }
}

test "any roast is encoded as it would be by hand" (roast: Roast) {
  columns = encode(roast)
  numbers = [
    (roast.charge - 150.0) / 100.0,
    F64(roast.first_crack.micros() - 240_000_000) / 600e6,
    F64(roast.development - 20) / 300.0,
    F64(roast.end.units - 1801) / 600.0,
  ]

  for at, number in numbers {
    expect 0.0 <= columns[at] <= 1.0 and columns[at].is_near(number, 1e-12)
  }

  expect columns[4..] == [
    one_if(roast.origin == :brazil),
    one_if(roast.origin == :ethiopia),
    one_if(roast.origin == :kenya),
    one_if(not roast.is_decaf),
    one_if(roast.is_decaf),
  ]
}

const hottest = 1_000.0
type Celsius = F64 where -2e2 <= it <= hottest
type Warm = Celsius where it > 0.0
type Rest = Duration where 1.5s <= it <= 11_500ms

data Varied { warm: Warm, capped: Celsius, fan: Int, rest: Rest } where capped <= 200.0, 0 < fan < 6

test "bounds are found however they're declared, and the tightest apply" {
  expect encode(Varied { warm: 250.0, capped: 100.0, fan: 2, rest: 4s }) == [0.25, 0.75, 0.25, 0.25]
}

data Alike { fan: Int, fan_peak: Int, passed_screen: Bool } where 0 <= fan <= 8, 2 <= fan_peak <= 12

test "fields with similar names keep their own bounds" {
  expect encode(Alike { fan: 2, fan_peak: 7, passed_screen: true }) == [0.25, 0.5, 0.0, 1.0]
}

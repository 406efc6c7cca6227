// Which field a refusal names, when a roast breaks a rule or several of its values are bad.

import roast_model { Refusal, encode, read_roast }
import ./helpers { complaint, read_in_order }
import ./sample { Origin, Roast }

test "of several bad fields, the first in the record is named" {
  cells: List<(Text, Text)> = [("development", "0"), ("first_crack", "0s"), ("charge", "200")]
  expect read_roast<Roast>(cells) fails Refusal { field: "first_crack", .. }
}

type Share = F64 where 0.0 < it <= 1.0, "can't be zero"

data Timing { gas: Share, crack: F64, drop: F64 }
  where 0.0 <= crack <= 900.0, 0.0 <= drop < 900.0, crack <= drop

test "open ends and a record's own rules are kept too" {
  expect complaint<Timing>(["1", "500", "600"]) == "none"
  expect complaint<Timing>(["0", "500", "600"]) == `gas: breaks the rule "can't be zero"`
  expect complaint<Timing>(["1", "901", "600"]) == "crack: 901 is outside its bounds, 0 to 900"
  expect complaint<Timing>(["1", "500", "900"]) == `drop: breaks the rule "0.0 <= drop < 900.0"`
  expect complaint<Timing>(["1", "700", "600"]) == `Timing: breaks the rule "crack <= drop"`
}

type Fan = Int where 0 <= it <= 100, it % 5 == 0
type Gas = Int where 0 <= it <= 10

data Stepped { fan: Fan, gas: Gas, origin: Origin }
  where gas != 3, gas <= fan, origin != :kenya, if origin == :ethiopia { gas <= 5 }

test "rules that aren't bounds are kept, and leave the scaling alone" {
  expect encode(read_in_order<Stepped>(["25", "10", "brazil"])) == [0.25, 1.0, 1.0, 0.0, 0.0]
  expect read_in_order<Stepped>(["26", "10", "brazil"]) fails Refusal {
    field: "fan",
    reason: :breaks_rule(_),
  }

  (fan, gas, origin, name) = each(
    ("25", "3", "brazil", "gas"),
    ("5", "6", "brazil", "Stepped"),
    ("25", "1", "kenya", "origin"),
    ("25", "6", "ethiopia", "Stepped"),
  )

  expect read_in_order<Stepped>([fan, gas, origin]) fails Refusal { field, reason: :breaks_rule(_) }
    and field == name
}

data Drum { speed: F64, rest: Duration, gas: Gas }
  where speed <= rest.float_seconds(), 0s < rest <= 1m, 0.0 <= speed < 50.0

test "a value on an open end is named before a later field or another rule" {
  expect complaint<Drum>(["0", "1us", "5"]) == "none"
  expect complaint<Drum>(["1", "0s", "5"]) == `rest: breaks the rule "0s < rest <= 1m"`
  expect complaint<Drum>(["50", each("0s", "1m", "2m", "soon"), each("5", "11")])
    == `speed: breaks the rule "0.0 <= speed < 50.0"`
  expect complaint<Drum>(["51", "0s", "5"]) == "speed: 51 is outside its bounds, 0 to 50"
}

type Fine = Decimal(18)
data Sliver { share: Fine } where 0.0 < share < 1.0

test "a value that a float can't tell from an open end is still accepted" {
  expect read_roast<Sliver>([("share", "0.999999999999999999")]).share == 0.999999999999999999
  expect read_roast<Sliver>([("share", "1")]) fails Refusal { field: "share", .. }
}

data Lit { gas: Gas, fan: Fan } where gas != 0

test "a gap that moves a bound is refused by its field's name" {
  expect read_roast<Lit>([("gas", "0"), ("fan", "50")]) fails Refusal { field: "gas", .. }
}

type OddGas = Gas where it % 2 == 1, it != 9
type RunningFan = Fan where it != 0
type Stocked = Origin where it != :kenya

data RulesOnTypes { gas: OddGas, fan: RunningFan, origin: Stocked }

data RulesOnRecord { gas: Gas, fan: Fan, origin: Origin }
  where gas % 2 == 1 and gas != 9, @fan != 0, origin != :kenya

test "a rule about one field names it, whether it's on the record or on the field's type" {
  cells: List<(Text, Text)> = [
    ("gas", "{each(0..=10)}"),
    ("fan", each("0", "5")),
    ("origin", each(Origin.all).name),
  ]

  _ = read_roast<RulesOnTypes>(cells) catch refusal {
    expect read_roast<RulesOnRecord>(cells) fails Refusal { field, .. } and field == refusal.field
    return
  }

  _ = read_roast<RulesOnRecord>(cells)
}

data Blend { share: Fine, rest: Fine } where share <= rest, 0.0 < share < 1.0, 0.0 <= rest <= 1.0

test "a good value that's very near an end isn't blamed for another field's glitch" {
  expect complaint<Blend>(["0.999999999999999999", "9"]) == "rest: 9 is outside its bounds, 0 to 1"
  expect complaint<Blend>(["0.999999999999999999", "912"]).starts_with("rest: ")
}

data Split { rest: Fine, share: Fine } where rest <= share, 0.0 <= rest <= 1.0, 0.0 <= share <= 1.0

test "a value that's very slightly out of bounds is refused by its field's name" {
  expect read_roast<Split>([("rest", "1.000000000000000001"), ("share", "1")]) fails Refusal {
    field: "rest",
    ..,
  }
}

type FineShare = Fine where 1.0 < it <= 2.0

data Probe { share: FineShare, depth: Fine, ticks: Int, age: Duration }
  where depth <= share,
    1.0 <= depth < 2.0,
    0 <= ticks <= 9_007_199_254_740_992,
    0s < age < 9_000_000h

// This tries every mix of values that are just inside, on and just beyond the bounds, where a float
// can't tell them apart.
test "the first field that's out of bounds is named, and never one that isn't" {
  step: Fine = 0.000000000000000001
  share = Fine(each(1.0, 2.0)) + step * each(-1..=1)
  depth = Fine(each(1.0, 2.0)) + step * each(-1..=1)
  ticks = each(-1, 9_007_199_254_740_992, 9_007_199_254_740_993)
  age = each(0s, 9_000_000h - 1us, 9_000_000h)

  cells: List<(Text, Text)> = [
    ("share", "{share}"),
    ("depth", "{depth}"),
    ("ticks", "{ticks}"),
    ("age", "{age}"),
  ]
  verdicts = [
    ("share", 1.0 < share <= 2.0),
    ("depth", 1.0 <= depth < 2.0),
    ("ticks", 0 <= ticks <= 9_007_199_254_740_992),
    ("age", 0s < age < 9_000_000h),
    ("Probe", depth <= share),
  ]

  if verdicts.first_where(((_, is_good)) => not is_good) is some((name, _)) {
    expect read_roast<Probe>(cells) fails Refusal { field, .. } and field == name
  } else {
    expect read_roast<Probe>(cells) == Probe { share, depth, ticks, age }
  }
}

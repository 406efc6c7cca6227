import roast_model { Refusal, Setting, column_names, encode, read_roast }
import ./helpers { complaint, read_in_order }
import ./sample { Charge, Origin, Roast }

fn cells_of(roast: Roast) -> List<(Text, Text)> {
  [
    ("charge", "{roast.charge}"),
    ("first_crack", "{roast.first_crack}"),
    ("development", "{roast.development}"),
    ("end", "{roast.end}"),
    ("origin", "{roast.origin}"),
    ("is_decaf", "{roast.is_decaf}"),
  ]
}

// Reads the default roast, with one of its cells replaced.
fn read_with(name: Str, text: Str) -> Roast {
  read_roast<Roast>(cells_of(Roast {}).filter(cell => cell.0 != name) + [(name, text)])
}

test "any roast that's within its bounds is read back exactly" (roast: Roast) {
  expect read_roast<Roast>(cells_of(roast)) == roast
}

test "a value just beyond either bound is refused, with its field named" {
  (name, text) = each(
    ("charge", "149.99999999999997"),
    ("charge", "250.00000000000003"),
    ("first_crack", "3m59.999999s"),
    ("first_crack", "14m0.000001s"),
    ("development", "19"),
    ("development", "321"),
    ("end", "180.0"),
    ("end", "240.2"),
  )

  expect read_with(name, text) fails Refusal { field, reason: :out_of_bounds(..) } and field == name
}

test "any temperature is kept as it is or refused, and never pulled into range" (charge: F64) {
  if 150.0 <= charge <= 250.0 {
    expect read_with("charge", "{charge}").charge == charge
  } else {
    expect read_with("charge", "{charge}") fails Refusal { field: "charge", .. }
  }
}

test "a refusal says what was wrong" {
  (name, text, message) = each(
    ("charge", "912.5", "charge: 912.5 is outside its bounds, 150 to 250"),
    ("first_crack", "1h", "first_crack: 1:00:00 is outside its bounds, 4:00 to 14:00"),
    ("charge", "NaN", `charge: "NaN" isn't a number`),
    ("charge", "1e999", `charge: "1e999" isn't a number`),
    ("first_crack", "9:75", `first_crack: "9:75" isn't a duration, such as 9:30 or 9m30s`),
    ("development", "95.5", `development: "95.5" isn't a whole number`),
    ("end", "240.14", `end: "240.14" isn't a number with at most 1 decimal place`),
    ("origin", "mars", `origin: "mars" isn't one of brazil, ethiopia, kenya`),
    ("is_decaf", "half", `is_decaf: "half" isn't yes or no`),
    ("origin", " ", "origin: has no value"),
  )

  expect read_with(name, text) fails refusal and "{refusal}" == message
}

test "spaces, capitals and other names do no harm" {
  expect read_with("origin", " Kenya ").origin == :kenya
  expect read_with("is_decaf", each("YES", "True", "1")).is_decaf
  expect not read_with("is_decaf", each("No", "FALSE", "0")).is_decaf
  expect read_with("roaster", "Ann") == Roast {}
}

test "each field has to be given once, even if it has a default" {
  cells = cells_of(Roast {})
  expect read_roast<Roast>(cells[1..]) fails Refusal { field: "charge", reason: :missing }
  expect read_roast<Roast>(cells + [cells[3]]) fails Refusal { field: "end", reason: :repeated }
}

test "of several bad fields, the first in the record is named" {
  cells: List<(Text, Text)> = [("development", "0"), ("first_crack", "0s"), ("charge", "200")]
  expect read_roast<Roast>(cells) fails Refusal { field: "first_crack", .. }
}

type Share = F64 where 0.0 < it <= 1.0, "can't be zero"

data Timing { gas: Share, crack: F64, drop: F64 }
  where 0.0 <= crack <= 900.0, 0.0 <= drop < 900.0, crack <= drop

test "open ends and a record's own rules are kept too" {
  expect complaint<Timing>(["1", "500", "600"]) == "none"
  expect complaint<Timing>(["0", "500", "600"]) == `gas: breaks the rule "can't be zero"`
  expect complaint<Timing>(["1", "901", "600"]) == "crack: 901 is outside its bounds, 0 to 900"
  expect complaint<Timing>(["1", "500", "900"]) == `drop: breaks the rule "0.0 <= drop < 900.0"`
  expect complaint<Timing>(["1", "700", "600"]) == `Timing: breaks the rule "crack <= drop"`
}

// An F64 can't tell this bound from the next whole number.
data Huge { count: Int } where 0 <= count <= 9_007_199_254_740_992

test "a bound holds even where a float can't resolve it" {
  expect encode(read_roast<Huge>([("count", "9007199254740992")])) == [1.0]
  expect read_roast<Huge>([("count", "9007199254740993")]) fails Refusal { field: "count", .. }
}

type Grade = aa | aA
data Lot { grade: Grade }

test "options that differ only in their capitals are told apart" {
  grade = each(Grade.all)
  expect read_roast<Lot>([("grade", grade.name)]).grade == grade
}

test "a cell that could be either of two options is refused" {
  expect read_roast<Lot>([("grade", "AA")]) fails Refusal {
    field: "grade",
    reason: :unreadable(..),
  }
}

type Screen = ab | aB | pb | peaBerry
type ScreenReversed = peaBerry | pb | aB | ab
data Sieved { screen: Screen }
data SievedReversed { screen: ScreenReversed }

fn option_read<R: Owned + record of Setting>(cell: Str) -> Text? {
  columns = encode(read_roast<R>([("screen", cell)]) catch _ { return none })
  column_names<R>()[columns.find(1.0) else panic("one option is chosen")]
}

test "the order of a choice's options never decides how a cell is read" {
  cell = each("a", "A", "p", "P", "pea", "PEA") + each("b", "B", "berry", "Berry")
  expect option_read<Sieved>(cell) == option_read<SievedReversed>(cell)
}

data Drop { end: Charge, end_probe: Charge }

test "a field whose name starts with another's gets its own value" {
  cells: List<(Text, Text)> = [("end_probe", "160"), ("end", "240")]
  expect read_roast<Drop>(cells) == Drop { end: 240.0, end_probe: 160.0 }
  expect read_roast<Drop>(cells[..1]) fails Refusal { field: "end", reason: :missing }
  expect read_roast<Drop>(cells[1..]) fails Refusal { field: "end_probe", reason: :missing }
}

test "a name that's only like a field's isn't that field" {
  name = each("charge_target", "pre_charge", "char", "harge", "Charge", "")
  expect read_with(name, "160") == Roast {}
  expect read_roast<Roast>(cells_of(Roast {})[1..] + [(name, "160")]) fails Refusal {
    field: "charge",
    reason: :missing,
  }
}

test "an option is matched as a whole word" {
  expect read_with("origin", each("ken", "kenyan", "enya")) fails Refusal { field: "origin", .. }
  expect read_with("is_decaf", each("y", "yess", "10")) fails Refusal { field: "is_decaf", .. }
}

type Fan = Int where 0 <= it <= 100, it % 5 == 0
type Gas = Int where 0 <= it <= 10

data Stepped { fan: Fan, gas: Gas, origin: Origin }
  where gas != 3, gas <= fan, origin != :kenya, if origin == :ethiopia { gas <= 5 }

test "rules that aren't bounds are kept, and leave the scaling alone" {
  expect encode(read_in_order<Stepped>(["25", "10", "brazil"])) == [0.25, 1.0, 1.0, 0.0, 0.0]
  expect read_in_order<Stepped>(["26", "10", "brazil"]) fails Refusal {
    field: "fan",
    reason: :breaks_rule(_),
  }

  (fan, gas, origin, name) = each(
    ("25", "3", "brazil", "gas"),
    ("5", "6", "brazil", "Stepped"),
    ("25", "1", "kenya", "origin"),
    ("25", "6", "ethiopia", "Stepped"),
  )

  expect read_in_order<Stepped>([fan, gas, origin]) fails Refusal { field, reason: :breaks_rule(_) }
    and field == name
}

data Drum { speed: F64, rest: Duration, gas: Gas }
  where speed <= rest.float_seconds(), 0s < rest <= 1m, 0.0 <= speed < 50.0

test "a value on an open end is named before a later field or another rule" {
  expect complaint<Drum>(["0", "1us", "5"]) == "none"
  expect complaint<Drum>(["1", "0s", "5"]) == `rest: breaks the rule "0s < rest <= 1m"`
  expect complaint<Drum>(["50", each("0s", "1m", "2m", "soon"), each("5", "11")])
    == `speed: breaks the rule "0.0 <= speed < 50.0"`
  expect complaint<Drum>(["51", "0s", "5"]) == "speed: 51 is outside its bounds, 0 to 50"
}

type Fine = Decimal(18)
data Sliver { share: Fine } where 0.0 < share < 1.0

test "a value that a float can't tell from an open end is still accepted" {
  expect read_roast<Sliver>([("share", "0.999999999999999999")]).share == 0.999999999999999999
  expect read_roast<Sliver>([("share", "1")]) fails Refusal { field: "share", .. }
}

data Lit { gas: Gas, fan: Fan } where gas != 0

test "a gap that moves a bound is refused by its field's name" {
  expect read_roast<Lit>([("gas", "0"), ("fan", "50")]) fails Refusal { field: "gas", .. }
}

type OddGas = Gas where it % 2 == 1, it != 9
type RunningFan = Fan where it != 0
type Stocked = Origin where it != :kenya

data RulesOnTypes { gas: OddGas, fan: RunningFan, origin: Stocked }

data RulesOnRecord { gas: Gas, fan: Fan, origin: Origin }
  where gas % 2 == 1 and gas != 9, @fan != 0, origin != :kenya

test "a rule about one field names it, whether it's on the record or on the field's type" {
  cells: List<(Text, Text)> = [
    ("gas", "{each(0..=10)}"),
    ("fan", each("0", "5")),
    ("origin", each(Origin.all).name),
  ]

  _ = read_roast<RulesOnTypes>(cells) catch refusal {
    expect read_roast<RulesOnRecord>(cells) fails Refusal { field, .. } and field == refusal.field
    return
  }

  _ = read_roast<RulesOnRecord>(cells)
}

data Blend { share: Fine, rest: Fine } where share <= rest, 0.0 < share < 1.0, 0.0 <= rest <= 1.0

test "a good value that's very near an end isn't blamed for another field's glitch" {
  expect complaint<Blend>(["0.999999999999999999", "9"]) == "rest: 9 is outside its bounds, 0 to 1"
  expect complaint<Blend>(["0.999999999999999999", "912"]).starts_with("rest: ")
}

data Split { rest: Fine, share: Fine } where rest <= share, 0.0 <= rest <= 1.0, 0.0 <= share <= 1.0

test "a value that's very slightly out of bounds is refused by its field's name" {
  expect read_roast<Split>([("rest", "1.000000000000000001"), ("share", "1")]) fails Refusal {
    field: "rest",
    ..,
  }
}

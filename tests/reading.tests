import roast_model { Refusal, Setting, column_names, encode, read_roast }
import ./sample { Charge, Roast }

fn cells_of(roast: Roast) -> List<(Text, Text)> {
  [
    ("charge", "{roast.charge}"),
    ("first_crack", "{roast.first_crack}"),
    ("development", "{roast.development}"),
    ("end", "{roast.end}"),
    ("origin", "{roast.origin}"),
    ("is_decaf", "{roast.is_decaf}"),
  ]
}

// Reads the default roast, with one of its cells replaced.
fn read_with(name: Str, text: Str) -> Roast {
  read_roast<Roast>(cells_of(Roast {}).filter(cell => cell.0 != name) + [(name, text)])
}

test "any roast that's within its bounds is read back exactly" (roast: Roast) {
  expect read_roast<Roast>(cells_of(roast)) == roast
}

test "a value just beyond either bound is refused, with its field named" {
  (name, text) = each(
    ("charge", "149.99999999999997"),
    ("charge", "250.00000000000003"),
    ("first_crack", "3m59.999999s"),
    ("first_crack", "14m0.000001s"),
    ("development", "19"),
    ("development", "321"),
    ("end", "180.0"),
    ("end", "240.2"),
  )

  expect read_with(name, text) fails Refusal { field, reason: :out_of_bounds(..) } and field == name
}

test "any temperature is kept as it is or refused, and never pulled into range" (charge: F64) {
  if 150.0 <= charge <= 250.0 {
    expect read_with("charge", "{charge}").charge == charge
  } else {
    expect read_with("charge", "{charge}") fails Refusal { field: "charge", .. }
  }
}

test "a refusal says what was wrong" {
  (name, text, message) = each(
    ("charge", "912.5", "charge: 912.5 is outside its bounds, 150 to 250"),
    ("first_crack", "1h", "first_crack: 1:00:00 is outside its bounds, 4:00 to 14:00"),
    ("charge", "NaN", `charge: "NaN" isn't a number`),
    ("charge", "1e999", `charge: "1e999" isn't a number`),
    ("first_crack", "9:75", `first_crack: "9:75" isn't a duration, such as 9:30 or 9m30s`),
    ("development", "95.5", `development: "95.5" isn't a whole number`),
    ("end", "240.14", `end: "240.14" isn't a number with at most 1 decimal place`),
    ("origin", "mars", `origin: "mars" isn't one of brazil, ethiopia, kenya`),
    ("is_decaf", "half", `is_decaf: "half" isn't yes or no`),
    ("origin", " ", "origin: has no value"),
  )

  expect read_with(name, text) fails refusal and "{refusal}" == message
}

test "spaces, capitals and other names do no harm" {
  expect read_with("origin", " Kenya ").origin == :kenya
  expect read_with("is_decaf", each("YES", "True", "1")).is_decaf
  expect not read_with("is_decaf", each("No", "FALSE", "0")).is_decaf
  expect read_with("roaster", "Ann") == Roast {}
}

test "each field has to be given once, even if it has a default" {
  cells = cells_of(Roast {})
  expect read_roast<Roast>(cells[1..]) fails Refusal { field: "charge", reason: :missing }
  expect read_roast<Roast>(cells + [cells[3]]) fails Refusal { field: "end", reason: :repeated }
}

// An F64 can't tell this bound from the next whole number.
data Huge { count: Int } where 0 <= count <= 9_007_199_254_740_992

test "a bound holds even where a float can't resolve it" {
  expect encode(read_roast<Huge>([("count", "9007199254740992")])) == [1.0]
  expect read_roast<Huge>([("count", "9007199254740993")]) fails Refusal { field: "count", .. }
}

type Grade = aa | aA
data Lot { grade: Grade }

test "options that differ only in their capitals are told apart" {
  grade = each(Grade.all)
  expect read_roast<Lot>([("grade", grade.name)]).grade == grade
}

test "a cell that could be either of two options is refused" {
  expect read_roast<Lot>([("grade", "AA")]) fails Refusal {
    field: "grade",
    reason: :unreadable(..),
  }
}

type Screen = ab | aB | pb | peaBerry
type ScreenReversed = peaBerry | pb | aB | ab
data Sieved { screen: Screen }
data SievedReversed { screen: ScreenReversed }

fn option_read<R: Owned + record of Setting>(cell: Str) -> Text? {
  columns = encode(read_roast<R>([("screen", cell)]) catch _ { return none })
  column_names<R>()[columns.find(1.0) else panic("one option is chosen")]
}

test "the order of a choice's options never decides how a cell is read" {
  cell = each("a", "A", "p", "P", "pea", "PEA") + each("b", "B", "berry", "Berry")
  expect option_read<Sieved>(cell) == option_read<SievedReversed>(cell)
}

data Drop { end: Charge, end_probe: Charge }

test "a field whose name starts with another's gets its own value" {
  cells: List<(Text, Text)> = [("end_probe", "160"), ("end", "240")]
  expect read_roast<Drop>(cells) == Drop { end: 240.0, end_probe: 160.0 }
  expect read_roast<Drop>(cells[..1]) fails Refusal { field: "end", reason: :missing }
  expect read_roast<Drop>(cells[1..]) fails Refusal { field: "end_probe", reason: :missing }
}

test "a name that's only like a field's isn't that field" {
  name = each("charge_target", "pre_charge", "char", "harge", "Charge", "")
  expect read_with(name, "160") == Roast {}
  expect read_roast<Roast>(cells_of(Roast {})[1..] + [(name, "160")]) fails Refusal {
    field: "charge",
    reason: :missing,
  }
}

test "an option is matched as a whole word" {
  expect read_with("origin", each("ken", "kenyan", "enya")) fails Refusal { field: "origin", .. }
  expect read_with("is_decaf", each("y", "yess", "10")) fails Refusal { field: "is_decaf", .. }
}

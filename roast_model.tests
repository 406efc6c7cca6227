type Positive = Int where it >= 1
type Seven = Int where 7 <= it <= 7
type Vast = F64 where -1e308 <= it <= 1e308

data Unbounded { charge: F64 }
data HalfBounded { is_decaf: Bool, grams: Positive }
data Fixed { fan: Seven }
data Overflowing { charge: Vast }
data Leaky { is_decaf: Bool, passed: Bool }

fn build_error<R: record of Setting>() -> Text {
  _ = describe<R>() catch e { return e.message }
  "none"
}

test "a record that can't be scaled is refused, with the field named" {
  expect build_error<Unbounded>().starts_with("`charge` needs a lower and an upper bound")
  expect build_error<HalfBounded>().starts_with("`grams` needs a lower and an upper bound")
  expect build_error<Fixed>().starts_with("`fan` can't be scaled")
  expect build_error<Overflowing>().starts_with("`charge` can't be scaled")
  expect build_error<(Bool, Bool)>().contains("can't be a tuple")
}

test "the outcome can't be one of the settings" {
  expect build_error<Leaky>().starts_with("`passed` is what's predicted")
}

type Dial = Int where 0 <= it <= 10
type Time = Duration where 0s <= it <= 20m
const late = 9m + 30s

data Matched { x: Dial, y: Dial } where x is 1..=5
data Joined { x: Dial, y: Dial } where x <= 5 and y <= 5
data Chained { x: Dial, y: Dial } where x <= y <= 5
data Computed { is_decaf: Bool, crack: Time } where crack <= late

test "a bound that can't be read is refused, even if the field's type has wider ones" {
  expect build_error<Matched>().starts_with("`x` may be bounded by `x is 1..=5`")
  expect build_error<Joined>().starts_with("`x` may be bounded by `x <= 5 and y <= 5`")
  expect build_error<Chained>().starts_with("`y` may be bounded by `x <= y <= 5`")
  expect build_error<Computed>().starts_with("`crack` may be bounded by `crack <= late`")
}

type LowDial = Dial where it is 1..=5
type Early = Time where it <= late
type EarlyAndAfterFour = Early where it >= 4m

data MatchedByType { x: Dial, y: LowDial }
data ComputedByType { crack: EarlyAndAfterFour } where crack <= 15m

test "a bound that can't be read is refused on the field's type, however deep" {
  expect build_error<MatchedByType>().starts_with("`y` may be bounded by `it is 1..=5`")
  expect build_error<ComputedByType>().starts_with("`crack` may be bounded by `it <= late`")
}

data Long { first_probe_temperature: Dial, second_probe_temperature: Dial, third: Dial }
  where first_probe_temperature <= second_probe_temperature  // They're in order.
    and second_probe_temperature <= first_probe_temperature + 1 + 1 + 1 + 1 + 1 + 1 + 1 + 1 + 1
    and first_probe_temperature + second_probe_temperature + third <= 1 + 1 + 1 + 1 + 1 + 1 + 1
    and third <= 5

test "a bound that can't be read is refused at the end of a long condition" {
  expect build_error<Long>().starts_with("`third` may be bounded")
}

fn limit(y: Int) -> Int { y }

data Labeled { x: Dial, y: Dial } where x <= limit(y: 5)
data BesideIf { x: Dial, y: Dial } where x <= 5 and if y < 2 or y > 8 { x != y }
data InBraces { x: Dial, y: Dial } where { x <= 5 and y <= 5 }
data Spelled { x: Dial, y: Dial } where "{x}".size == 1

test "a bound is refused beside a label or an `if`, and inside braces or a string" {
  errors = [
    build_error<Labeled>(),
    build_error<BesideIf>(),
    build_error<InBraces>(),
    build_error<Spelled>(),
  ]
  expect errors[each(0..4)].starts_with("`x` may be bounded")
}

data CrackFirst { crack: Time, drop: Time } where {
  development = drop - crack
  crack >= 5m and development <= 4m
}

data DropFirst { crack: Time, drop: Time } where {
  development = drop - crack
  drop <= 15m and development <= 4m
}

test "a bound that follows a named value is refused" {
  expect build_error<CrackFirst>().starts_with("`crack` may be bounded")
  expect build_error<DropFirst>().starts_with("`drop` may be bounded")
}

data ByClosure { crack: Time, drop: Time } where [crack, drop].all(time => time >= 5m)
data ByEvery { crack: Time, drop: Time } where every time in [crack, drop] { time >= 5m }

data ByArm { crack: Time, drop: Time }
  where match drop - crack {
    development => crack >= 5m and development <= 4m
  }

data ByPattern { crack: Time, drop: Time } where (crack, drop) is (first, 0s..) and first >= 5m

test "a bound isn't hidden by a name that a closure, an `every` or a pattern gives" {
  errors = [
    build_error<ByClosure>(),
    build_error<ByEvery>(),
    build_error<ByArm>(),
    build_error<ByPattern>(),
  ]
  expect errors[each(0..4)].starts_with("`crack` may be bounded")
}

data EachBefore { crack: Time, drop: Time, cool: Time } where [crack, drop].all(time => time < cool)
data Squares { x: Dial, y: Dial } where [x, y].sum(dial => dial * dial) <= 50
data Added { x: Dial, y: Dial } where x.checked_add(y) is some(total) and total <= 15

test "a closure's or a pattern's name doesn't make a rule about several fields into a bound" {
  expect [build_error<EachBefore>(), build_error<Squares>(), build_error<Added>()][each(0..3)]
    == "none"
}

data NamedLimit { crack: Time, drop: Time, cool: Time } where {
  limit = 12m
  drop <= limit
}

data NamedParts { crack: Time, drop: Time, cool: Time } where {
  (first, last) = (crack, drop)
  first <= last
}

test "a named limit stops the build, and so do the named parts of a tuple" {
  expect build_error<NamedLimit>().starts_with("`drop` may be bounded")
  expect build_error<NamedParts>().starts_with("`crack` may be bounded")
}

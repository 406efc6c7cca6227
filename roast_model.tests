type Positive = Int where it >= 1
type Seven = Int where 7 <= it <= 7
type Vast = F64 where -1e308 <= it <= 1e308

data Unbounded { charge: F64 }
data HalfBounded { is_decaf: Bool, grams: Positive }
data Fixed { fan: Seven }
data Overflowing { charge: Vast }
data Leaky { is_decaf: Bool, passed: Bool }

fn complaint<R: record of Setting>() -> Text {
  _ = describe<R>() catch e { return e.message }
  "none"
}

test "a record that can't be scaled is refused, with the field named" {
  expect complaint<Unbounded>().starts_with("`charge` needs a lower and an upper bound")
  expect complaint<HalfBounded>().starts_with("`grams` needs a lower and an upper bound")
  expect complaint<Fixed>().starts_with("`fan` can't be scaled")
  expect complaint<Overflowing>().starts_with("`charge` can't be scaled")
  expect complaint<(Bool, Bool)>().contains("can't be a tuple")
}

test "the outcome can't be one of the settings" {
  expect complaint<Leaky>().starts_with("`passed` is what's predicted")
}

type Dial = Int where 0 <= it <= 10
type Time = Duration where 0s <= it <= 20m
const late = 9m + 30s

data Matched { x: Dial, y: Dial } where x is 1..=5
data Joined { x: Dial, y: Dial } where x <= 5 and y <= 5
data Chained { x: Dial, y: Dial } where x <= y <= 5
data Computed { is_decaf: Bool, crack: Time } where crack <= late

test "a bound that can't be read is refused, even if the field's type has wider ones" {
  expect complaint<Matched>().starts_with("`x` may be bounded by `x is 1..=5`")
  expect complaint<Joined>().starts_with("`x` may be bounded by `x <= 5 and y <= 5`")
  expect complaint<Chained>().starts_with("`y` may be bounded by `x <= y <= 5`")
  expect complaint<Computed>().starts_with("`crack` may be bounded by `crack <= late`")
}

type LowDial = Dial where it is 1..=5
type Early = Time where it <= late
type EarlyAndAfterFour = Early where it >= 4m

data MatchedByType { x: Dial, y: LowDial }
data ComputedByType { crack: EarlyAndAfterFour } where crack <= 15m

test "so is one on the field's type, however deep" {
  expect complaint<MatchedByType>().starts_with("`y` may be bounded by `it is 1..=5`")
  expect complaint<ComputedByType>().starts_with("`crack` may be bounded by `it <= late`")
}

data Long { first_probe_temperature: Dial, second_probe_temperature: Dial, third: Dial }
  where first_probe_temperature <= second_probe_temperature  // They're in order.
    and second_probe_temperature <= first_probe_temperature + 1 + 1 + 1 + 1 + 1 + 1 + 1 + 1 + 1
    and first_probe_temperature + second_probe_temperature + third <= 1 + 1 + 1 + 1 + 1 + 1 + 1
    and third <= 5

test "so is one at the end of a long condition" {
  expect complaint<Long>().starts_with("`third` may be bounded")
}

fn limit(y: Int) -> Int { y }

data Labeled { x: Dial, y: Dial } where x <= limit(y: 5)
data BesideIf { x: Dial, y: Dial } where x <= 5 and if y < 2 or y > 8 { x != y }
data InBraces { x: Dial, y: Dial } where { x <= 5 and y <= 5 }
data Spelled { x: Dial, y: Dial } where "{x}".size == 1

test "so is one that's beside a label or an `if`, or inside braces or a string" {
  complaints = [
    complaint<Labeled>(),
    complaint<BesideIf>(),
    complaint<InBraces>(),
    complaint<Spelled>(),
  ]
  expect complaints[each(0..4)].starts_with("`x` may be bounded")
}

data CrackFirst { crack: Time, drop: Time } where {
  development = drop - crack
  crack >= 5m and development <= 4m
}

data DropFirst { crack: Time, drop: Time } where {
  development = drop - crack
  drop <= 15m and development <= 4m
}

test "so is one that follows a named value" {
  expect complaint<CrackFirst>().starts_with("`crack` may be bounded")
  expect complaint<DropFirst>().starts_with("`drop` may be bounded")
}

data ShareOfDrop { crack: Time, drop: Time } where {
  development = drop - crack
  1m <= development <= drop / 4
}

data ShareOfCrack { crack: Time, drop: Time } where {
  development = drop - crack
  0s <= development <= crack / 3
}

test "a rule about a named value of two fields is no bound" {
  expect complaint<ShareOfDrop>() == "none" and complaint<ShareOfCrack>() == "none"
}

data ByClosure { crack: Time, drop: Time } where [crack, drop].all(time => time >= 5m)
data ByEvery { crack: Time, drop: Time } where every time in [crack, drop] { time >= 5m }

data ByArm { crack: Time, drop: Time }
  where match drop - crack {
    development => crack >= 5m and development <= 4m
  }

data ByPattern { crack: Time, drop: Time } where (crack, drop) is (first, 0s..) and first >= 5m

test "a bound isn't hidden by a name that a closure, an `every` or a pattern gives" {
  complaints = [
    complaint<ByClosure>(),
    complaint<ByEvery>(),
    complaint<ByArm>(),
    complaint<ByPattern>(),
  ]
  expect complaints[each(0..4)].starts_with("`crack` may be bounded")
}

data EachBefore { crack: Time, drop: Time, cool: Time } where [crack, drop].all(time => time < cool)
data Squares { x: Dial, y: Dial } where [x, y].sum(dial => dial * dial) <= 50
data Added { x: Dial, y: Dial } where x.checked_add(y) is some(total) and total <= 15

test "such a name doesn't make a rule about several fields into a bound" {
  expect [complaint<EachBefore>(), complaint<Squares>(), complaint<Added>()][each(0..3)] == "none"
}

data NamedLimit { crack: Time, drop: Time, cool: Time } where {
  limit = 12m
  drop <= limit
}

data NamedParts { crack: Time, drop: Time, cool: Time } where {
  (first, last) = (crack, drop)
  first <= last
}

test "a named limit stops the build, and so do the named parts of a tuple" {
  expect complaint<NamedLimit>().starts_with("`drop` may be bounded")
  expect complaint<NamedParts>().starts_with("`crack` may be bounded")
}

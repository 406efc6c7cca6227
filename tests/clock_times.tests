// Times in clock form, in plans and logs and in what's said about them.

import roast_model { Batch, encode, read_log, read_log_skipping, read_roast, train }
import ./helpers { complaint, read_in_order, ten_of }
import ./tasting { Tasting, Timed, fifty_batches }

const header = "development,end,process,passed\n"

fn plan_of(development: Str) -> Tasting { read_in_order<Tasting>([development, "208", "washed"]) }

type Writing = clock | units | mixed

table spellings(seconds: Int) -> (Str, Str) {
  70   => ("1:10", "70s")
  90   => ("1:30", "1m30s")
  110  => ("1:50", "110s")
  130  => ("2:10", "2m10s")
  150  => ("2:30", "150s")
  else => panic("the fifty batches have no other time")
}

// Writes out the fifty batches, and reads them. If it's mixed, every other line has units.
fn the_log(writing: Writing) -> List<Batch<Tasting>> {
  var log = copy header
  for at, batch in fifty_batches() {
    (clock, units) = spellings(batch.roast.development.seconds())
    has_units = writing == :units or (writing == :mixed and at % 2 == 1)
    log.add("{if has_units { units } else { clock }},208,washed,{batch.passed}\n")
  }

  read_log<Tasting>(log)
}

test "a time gives the same roast however it's written" {
  expect plan_of(each("1:50", "01:50", "0:01:50", " 1:50 ", "110s", "1m50s"))
    == Tasting { development: 110s }
}

test "times on the bounds are accepted" {
  expect encode(plan_of("0:00"))[0] == 0.0 and encode(plan_of("6:00"))[0] == 1.0
}

test "a log may have either form, or mix them" {
  log = the_log(each(Writing.all))
  expect log == fifty_batches()

  model = train(log, :curved)
  expect ["1:10", "1:50", "2:30"].map(time => model.predict(plan_of(time)).chance.to_fixed(4))
    == ["0.1458", "0.8562", "0.2471"]
}

test "an unreadable time is quoted as it was typed, and only its line is skipped" {
  time = each("1:60", "1:5", ":50", "1:", "0:1:50", "0:60:00", "1:50s", "110")
  refusal = "development: \"{time}\" isn't a duration, such as 9:30 or 9m30s"
  expect complaint<Timed>([time]) == refusal

  var reports = List<Text>()
  log = "{header}1:10,208,washed,no\n{time},208,washed,no\n1:50,208,washed,yes\n"
  expect read_log_skipping<Tasting>(log, refused => reports.push("{refused}")) == [
    Batch { roast: Tasting { development: 70s }, passed: false },
    Batch { roast: Tasting { development: 110s }, passed: true },
  ]
  expect reports == ["line 3: {refusal}"]
}

test "only a duration takes clock form" {
  expect complaint<Tasting>(["1:50", "3:28", "washed"]) == `end: "3:28" isn't a number`
  expect complaint<Tasting>(["1:50", "912", "washed"])
    == "end: 912 is outside its bounds, 150 to 250"
}

test "a time that's out of bounds is refused in clock form, however it was given" {
  (given, shown) = each(
    ("6:01", "6:01"),
    ("361s", "6:01"),
    ("75:00", "1:15:00"),
    ("1:50:00", "1:50:00"),
    ("6m0.4s", "6:00.4"),
    ("6:00.4", "6:00.4"),
    ("-5s", "-0:05"),
    ("-1:30", "-1:30"),
    ("-90s", "-1:30"),
  )

  expect complaint<Timed>([given]) == "development: {shown} is outside its bounds, 0:00 to 6:00"
}

test "a warning and a tip are written in clock form, however the times were given" {
  model = train(the_log(each(Writing.all)), :curved)
  plan = plan_of(each("2:50", "170s"))
  expect "{model.predict(plan)}".lines()[1].trim()
    == "-6.77  development (logged only from 1:10 to 2:30)"
  expect model.advise(plan).map(tip => (tip.from, tip.to, "{tip}"))
    == [("2:50", "1:50", "development: from 2:50 to 1:50, for a chance of 85.6%")]
}

test "a warning writes the only time that was logged in clock form" {
  model = train(read_log<Tasting>("{header}45s,208,washed,yes\n45s,208,washed,no"), :curved)
  plan = plan_of("1:05")
  expect "{model.predict(plan)}".lines()[1].trim() == "0.00  development (logged only at 0:45)"
  expect model.advise(plan).is_empty()
}

test "a tip's time can be typed into a plan" {
  log = [("1:10.1", 1), ("1:30", 7), ("1:49.6", 9), ("2:10", 8), ("2:30", 2)].flat_map(
    ((time, passes)) => ten_of(plan_of(time), passes)
  )

  tips = train(log, :curved).advise(plan_of("2:50"))
  expect tips.map(tip => "{tip}") == ["development: from 2:50 to 1:49.6, for a chance of 85.6%"]
  expect plan_of(each("1:49.6", "0:01:49.60", "1:49.6000009", "109.6s")) == tips[0].roast
}

data Early { development: Duration } where -1m <= development <= 6m

test "a minus sign covers the whole time" {
  (clock, units, development) = each(("-0:30", "-30s", -30s), ("-0:00.4", "-0.4s", -400ms))
  expect read_roast<Early>([("development", each(clock, units))]) == Early { development }
}

test "a time with a point or a sign in the wrong place is refused" {
  time = each("1:50.", "1:5.5", "1:60.0", "1.5:30", "1:-30", "--0:30", "+1:50")
  expect complaint<Timed>([time])
    == "development: \"{time}\" isn't a duration, such as 9:30 or 9m30s"
}

test "the only bare number is 0, and digits past the ninth place are dropped before rounding" {
  expect plan_of(each("0", "0:00", "-0:00.0000000001")) == Tasting { development: 0s }
  expect complaint<Timed>(["1"]) == `development: "1" isn't a duration, such as 9:30 or 9m30s`
  expect complaint<Timed>(["-0:00.0000001"])
    == "development: -0:00.000001 is outside its bounds, 0:00 to 6:00"
}

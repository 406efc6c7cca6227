test "two parts are minutes and seconds, and three begin with hours" {
  (text, expected) = each(
    ("0:00", 0s),
    ("9:30", 9m + 30s),
    ("09:30", 9m + 30s),
    ("0000000000000000000009:30", 9m + 30s),
    ("75:00", 75m),
    ("0:09:30", 9m + 30s),
    ("9:30:00", 9h + 30m),
    ("100:59:59", 101h - 1s),
  )

  expect parse(text) == expected
}

test "a later part has two digits, from 00 to 59" {
  number = each(0..=100)
  for part in ["{number}", number.zero_pad(2), number.zero_pad(3)] {
    is_good = part.size == 2 and number <= 59
    expect parse("1:{part}") == if is_good { 1m + number * 1s } else { none }
    expect parse("1:{part}:00") == if is_good { 1h + number * 1m } else { none }
    expect parse("1:00:{part}") == if is_good { 1h + number * 1s } else { none }
  }
}

test "there are two or three parts, and none is empty" {
  expect parse(each("", "110", ":", ":50", "1:", "1::50", ":01:50", "1:50:", "0:00:01:50")) is none
}

test "a sign and a fraction are read, and the time is rounded down" {
  (text, expected) = each(
    ("-1:50", -110s),
    ("-0:00", 0s),
    ("-1:00:00.5", -1h - 500ms),
    ("1:50.5", 110.5s),
    ("0:59.{"9".repeat(50)}", 1m - 1us),
    ("-0:00.0000011", -2us),
    ("-0:00.0000000009", 0s),
  )

  expect parse(text) == expected
}

test "apart from a sign and a fraction, a part has nothing but digits" {
  expect parse(each("--1:50", "- 1:50", "-+1:50", "-:50", "-", "1:50-", "1.5", "1:.5")) is none
  expect parse(each("1:50.", "1:50.5.5", "1:50.-5", "1:50.5e1", "1:50.0000000000s")) is none
  expect parse(each("+1:50", "1:+5", "1:-0", "1 :50", "1: 5", "1:50.5:00", "1.5:00")) is none
  expect parse(each("1:50s", "1h:50", "1_0:50", "1:0a", "١:50", "1:٥")) is none
}

test "a time that's too long for a Duration is refused, and not cut down to fit" {
  expect parse(each("19215358410:06", "320255973:30:06")) == 1_152_921_504_606s
  expect parse("-19215358410:06.846976")?.micros() == -(1 << 60)
  expect parse(each("", "-") + "19215358410:06.846977") is none
  expect parse(each("19215358410:07", "320255973:30:07")) is none
  expect parse(each("{Int.max_value()}", "9".repeat(50)) + each(":59", ":59:59")) is none
}

test "a time has three parts from an hour up, and no extra zero in front" {
  (time, expected) = each(
    (0s, "0:00"),
    (45s, "0:45"),
    (1m, "1:00"),
    (9m + 5s, "9:05"),
    (1h - 1s, "59:59"),
    (1h, "1:00:00"),
    (75m, "1:15:00"),
    (100h + 61s, "100:01:01"),
  )

  expect format(time.float_seconds()) == expected
}

test "a sign and a fraction of a second are kept, and never rounded away" {
  (time, expected) = each(
    (1us, "0:00.000001"),
    (6m + 400ms, "6:00.4"),
    (1h - 1us, "59:59.999999"),
    (1h + 50ms, "1:00:00.05"),
    (-1us, "-0:00.000001"),
    (-5s, "-0:05"),
    (-75m, "-1:15:00"),
  )

  expect format(time.float_seconds()) == expected
}

test "whole seconds are read back as they were written" (seconds: u32) {
  expect parse(format(F64(seconds))) == Int(seconds) * 1s
}

test "every Duration is written in clock form" (time: Duration) {
  expect format(time.float_seconds()).has(':')
}

test "a number that no Duration has is left in seconds" {
  seconds = each(1.5e-9, 1e19, -1.5e300, F64.infinity(), F64.nan())
  expect format(seconds) == "{seconds}s"
}

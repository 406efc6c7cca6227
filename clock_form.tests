test "two parts are minutes and seconds, and three begin with hours" {
  (text, expected) = each(
    ("0:00", 0s),
    ("9:30", 9m + 30s),
    ("09:30", 9m + 30s),
    ("0000000000000000000009:30", 9m + 30s),
    ("75:00", 75m),
    ("0:09:30", 9m + 30s),
    ("9:30:00", 9h + 30m),
    ("100:59:59", 101h - 1s),
  )

  expect parse(text) == expected
}

test "a later part has two digits, from 00 to 59" {
  number = each(0..=100)
  for part in ["{number}", number.zero_pad(2), number.zero_pad(3)] {
    is_good = part.size == 2 and number <= 59
    expect parse("1:{part}") == if is_good { 1m + number * 1s } else { none }
    expect parse("1:{part}:00") == if is_good { 1h + number * 1m } else { none }
    expect parse("1:00:{part}") == if is_good { 1h + number * 1s } else { none }
  }
}

test "there are two or three parts, and none is empty" {
  expect parse(each("", "110", ":", ":50", "1:", "1::50", ":01:50", "1:50:", "0:00:01:50")) is none
}

test "a part has nothing but digits" {
  expect parse(each("-1:50", "+1:50", "1:+5", "1:-0", "1 :50", "1: 5", "1:50.5", "1.5:00")) is none
  expect parse(each("1:50s", "1h:50", "1_0:50", "1:0a", "١:50", "1:٥")) is none
}

test "a time that's too long for a Duration is refused, and not cut down to fit" {
  expect parse(each("19215358410:06", "320255973:30:06")) == 1_152_921_504_606s
  expect parse(each("19215358410:07", "320255973:30:07")) is none
  expect parse(each("{Int.max_value()}", "9".repeat(50)) + each(":59", ":59:59")) is none
}

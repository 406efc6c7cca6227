// The same logs teach the same thing, however generous the record's bounds are.

import roast_model { Setting, read_log, read_roast, train }
import ./tasting { fifty_of }

data Snug { development: Duration, end: F64 } where 0s <= development <= 6m, 150.0 <= end <= 250.0
data Roomy { development: Duration, end: F64 } where 0s <= development <= 1h, 0.0 <= end <= 500.0
data Vast { development: Duration, end: F64 } where 0s <= development <= 24h, 0.0 <= end <= 1000.0

fn chance<R: Owned + record of Setting>(lines: Str, development: Str, end: Str) -> Text {
  model = train(read_log<R>("development,end,passed\n{lines}"))
  model.predict(read_roast<R>([("development", development), ("end", end)])).chance.to_fixed(4)
}

fn expect_chance(lines: Str, development: Str, end: Str, expected: Str) {
  expect chance<Snug>(lines, development, end) == expected
  expect chance<Roomy>(lines, development, end) == expected
  expect chance<Vast>(lines, development, end) == expected
}

test "a few degrees matter, even within a probe's whole range" {
  var lines = ""
  for at, passes in [8, 8, 6, 3, 1] {
    for batch in 0..8 { lines.add("100s,{206 + at},{batch < passes}\n") }
  }

  expect_chance(lines, "100s", "210", "0.1808")
  expect_chance(lines, "100s", "206", "0.9738")
}

test "a short development matters, even if a whole day is allowed" {
  var lines = ""
  for seconds in 60..120 { lines.add("{seconds}s,208,{seconds >= 90}\n") }

  expect_chance(lines, "60s", "208", "0.0059")
  expect_chance(lines, "60s", "230", "0.0059")
  expect_chance(lines, "119s", "208", "0.9941")
}

test "a fluke in a steady setting's last digit decides nothing, whatever its bounds" {
  lines = "100s,208,yes\n".repeat(40) + "100s,208,no\n".repeat(19) + "100s,208.1,no\n"
  expect_chance(lines, "100s", "208", "0.6667")
  expect_chance(lines, "100s", "212", "0.6100")
}

test "wider bounds give the same curve" {
  log = fifty_of(development => Vast { development, end: 208.0 })
  (development, expected) = each((70s, "0.1458"), (110s, "0.8562"), (150s, "0.2471"))
  prediction = train(log, :curved).predict(Vast { development, end: 208.0 })
  expect prediction.chance.to_fixed(4) == expected
  expect prediction.pushes.all(push => push.outside is none)
}

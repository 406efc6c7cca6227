// README.md's example, which has to print what's shown there.

import roast_model

type Celsius = F64 where 100.0 <= it <= 260.0
type Development = Duration where 0s <= it <= 6m
type Process = washed | natural

data Roast { charge: Celsius, development: Development, process: Process }

const log = """
  charge,development,process,passed
  196,1m45s,washed,yes
  199,1m35s,natural,yes
  201,1m50s,washed,yes
  912,1m30s,washed,yes
  210,1m10s,natural,no
  214,1m25s,washed,no
  """

test "the example prints what it shows" {
  var out = ""
  batches = roast_model.read_log_skipping<Roast>(log, refused => out.add("Skipped {refused}\n"))
  plan = roast_model.read_roast<Roast>([
    ("charge", "212"),
    ("development", "1m40s"),
    ("process", "natural"),
  ])

  out.add("{roast_model.train(batches).predict(plan)}")
  expect out == """
    Skipped line 5: charge: 912 is outside its bounds, 100 to 260
    chance of a pass: 48.1% (the average batch: 63.9%)
       -1.02  charge
       +0.01  process
       +0.36  development
    """
}

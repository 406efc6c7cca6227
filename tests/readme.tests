// README.md's examples, which have to print what's shown there.

import roast_model
import ./tasting { fifty_of }

type Celsius = F64 where 100.0 <= it <= 260.0
type Development = Duration where 0s <= it <= 6m
type Process = washed | natural

data Roast { charge: Celsius, development: Development, process: Process }

const log = """
  charge,development,process,passed
  196,1:45,washed,yes
  199,1:35,natural,yes
  201,1:50,washed,yes
  912,1:30,washed,yes
  210,1:10,natural,no
  214,1:25,washed,no
  """

test "the example prints what it shows" {
  var out = ""
  batches = roast_model.read_log_skipping<Roast>(log, refused => out.add("Skipped {refused}\n"))
  plan = roast_model.read_roast<Roast>([
    ("charge", "212"),
    ("development", "1:40"),
    ("process", "natural"),
  ])

  out.add("{roast_model.train(batches).predict(plan)}")
  expect out == """
    Skipped line 5: charge: 912 is outside its bounds, 100 to 260
    chance of a pass: 48.1% (the average batch: 63.9%)
       -1.02  charge
       +0.01  process
       +0.36  development
    """
}

test "the example with curves prints what it shows" {
  batches = fifty_of(development => Roast { charge: 200.0, development, process: :washed })
  model = roast_model.train(batches, :curved)
  plan = roast_model.read_roast<Roast>([
    ("charge", "204"),
    ("development", "2:50"),
    ("process", "natural"),
  ])

  var out = "{model.predict(plan)}"
  for tip in model.advise(plan) { out.add("\n{tip}") }
  expect out == """
    chance of a pass: 0.7% (the average batch: 85.6%)
       -6.77  development (logged only from 1:10 to 2:30)
        0.00  charge (logged only at 200)
        0.00  process (never logged)
    development: from 2:50 to 1:50, for a chance of 85.6%
    """

  expect roast_model.train(batches).predict(plan).chance.to_fixed(3) == "0.622"
}

import roast_model { Batch, Outside, Shape, read_log_skipping, train }
import ./helpers { with_both_outcomes }
import ./sample { Roast }
import ./tasting { Tasting, fifty_batches }

fn warnings(batches: [Batch<Tasting>], plan: Tasting) -> List<Outside?> {
  train(batches, each(Shape.all)).predict(plan).pushes.map(push => push.outside)
}

test "a plan is within the logs at their ends, and between logged values" {
  plan = Tasting { development: each(70s, 71s, 110s, 150s) }
  expect warnings(fifty_batches(), plan) == [none, none, none]
}

test "a plan that's just beyond either end is outside the logs" {
  plan = Tasting {
    development: each(70s - 1us, 150s + 1us),
    end: F64(208.0).nextafter(each(0.0, 250.0)),
    process: each(:natural, :honey),
  }

  expect warnings(fifty_batches(), plan)
    == [:logged_only(70.0, 150.0, "s"), :logged_only(208.0, 208.0, ""), :never_logged]
}

test "the chance is still given, and each warning ends its field's line" {
  plan = Tasting { development: 170s, end: 212.0, process: :honey }
  expect "{train(fifty_batches()).predict(plan)}" == """
    chance of a pass: 62.2% (the average batch: 54.0%)
        0.00  end (logged only at 208)
        0.00  process (never logged)
       +0.34  development (logged only from 1:10 to 2:30)
    """
}

test "a warning writes numbers as a refusal does" {
  model = train([
    Batch { roast: Roast { charge: 199.9, first_crack: 8m + 500ms, end: 209.0 }, passed: true },
    Batch { roast: Roast { charge: 200.1 }, passed: false },
  ])

  plan = Roast { charge: 150.0, first_crack: 4m, development: 20, end: 240.1, is_decaf: true }

  expect model.predict(plan).pushes.filter_map(push => push.outside.map(why => "{why}")) == [
    "logged only from 199.9 to 200.1",
    "logged only from 8:00.5 to 9:00",
    "logged only at 95",
    "logged only from 209 to 210.1",
    "never logged",
  ]
}

test "a skipped line doesn't count as logged" {
  log = "development,end,process,passed\n70s,208,washed,no\n90s,208,washed,yes\n170s,912,honey,yes"
  expect warnings(read_log_skipping<Tasting>(log, _ => {}), Tasting {
    development: 170s,
    process: :honey,
  }) == [:logged_only(70.0, 90.0, "s"), none, :never_logged]
}

fn is_beyond<T: Ordered>(logged: [T], planned: T) -> Bool {
  logged.all(value => value < planned) or logged.all(value => value > planned)
}

test "whatever the logs, just the fields that are outside them get a warning" (
  passing: Roast,
  more: List<Batch<Roast>>,
  failing: Roast,
  plan: Roast,
) {
  batches = with_both_outcomes(more, passing, failing)
  model = train(batches)
  roasts = batches.map(batch => batch.roast)
  expect model.predict(plan).pushes.map(push => push.outside is not none) == [
    is_beyond(roasts.map(roast => roast.charge), plan.charge),
    is_beyond(roasts.map(roast => roast.first_crack), plan.first_crack),
    is_beyond(roasts.map(roast => roast.development), plan.development),
    is_beyond(roasts.map(roast => roast.end), plan.end),
    not roasts.any(roast => roast.origin == plan.origin),
    not roasts.any(roast => roast.is_decaf == plan.is_decaf),
  ]

  for roast in roasts {
    expect model.predict(roast).pushes.all(push => push.outside is none)
  }
}

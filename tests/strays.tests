// What a prediction says of logged values that are far from all the usual ones.

import roast_model { Batch, Setting, Shape, Stray, read_log_skipping, train }
import ./helpers { batches_of }
import ./tasting { Timed, fifty_batches, fifty_of }

data Burner { gas: F64 } where 0.0 <= gas <= 100.0

// README.md's log, with a passed batch at each of these times too.
fn log_with(added: [Duration]) -> List<Batch<Timed>> {
  usual = fifty_of(development => Timed { development })
  usual + added.map(development => Batch { roast: Timed { development }, passed: true })
}

// Each group is a setting, how many batches had it, and how many of those passed.
fn burner_log(groups: [(F64, Int, Int)]) -> List<Batch<Burner>> {
  groups.flat_map(((gas, count, passes)) => batches_of(Burner { gas }, count, passes))
}

// Returns what's shown after the chance and the pushes, with either training.
fn last_lines<R: Owned + record of Setting>(batches: [Batch<R>], plan: R) -> Text {
  prediction = train(batches, each(Shape.all)).predict(plan)
  "{prediction}".lines()[1 + prediction.pushes.size..].join("\n")
}

test "a stray that hides the sweet spot is still learned from, and I'm told of it" {
  model = train(log_with([6m]), :curved)
  plan = Timed { development: 170s }
  expect model.advise(plan).is_empty()
  expect "{model.predict(plan)}" == """
    chance of a pass: 66.1% (the average batch: 55.7%)
       +0.44  development
    check the logs: development has a stray 6:00 (usually 1:10 to 2:30)
    """
}

test "my program gets the field, the stray and the range" {
  expect train(log_with([6m])).predict(Timed { development: 110s }).strays
    == [Stray { field: "development", value: 360.0, low: 70.0, high: 150.0, unit: "s" }]
}

test "every plan is told of a stray, unless there's none" {
  plan = Timed { development: each(0s, 110s, 170s, 6m) }
  expect last_lines(log_with([6m]), plan)
    == "check the logs: development has a stray 6:00 (usually 1:10 to 2:30)"
  expect last_lines(log_with([]), plan) == ""
}

test "a stray is beyond the usual range by more than its width" {
  plan = Timed { development: 170s }
  expect last_lines(log_with([230s]), plan) == ""
  expect last_lines(log_with([231s]), plan)
    == "check the logs: development has a stray 3:51 (usually 1:10 to 2:30)"
}

test "only the farthest stray is named, and more than a twentieth of the batches are usual" {
  plan = Timed { development: 170s }
  expect last_lines(log_with([5m, 6m]), plan)
    == "check the logs: development has a stray 6:00 (usually 1:10 to 2:30)"
  expect last_lines(log_with([5m, 5m, 6m]), plan) == ""
}

test "any other value of a steady setting is a stray, from twenty batches up" {
  (log, plan) = (burner_log([(0.0, 59, 40), (0.1, 1, 0)]), Burner { gas: 0.1 })
  expect train(log, :curved).predict(plan).chance.to_fixed(3) == "0.058"
  expect last_lines(log, plan) == "check the logs: gas has a stray 0.1 (usually 0)"
  expect last_lines(burner_log([(0.0, 18, 12), (0.1, 1, 0)]), plan) == ""
  expect last_lines(burner_log([(0.0, 19, 12), (0.1, 1, 0)]), plan)
    == "check the logs: gas has a stray 0.1 (usually 0)"
}

test "of two strays that are equally far, the lower is named" {
  expect last_lines(burner_log([(5.0, 38, 19), (8.0, 1, 0), (2.0, 1, 0)]), Burner { gas: 5.0 })
    == "check the logs: gas has a stray 2 (usually 5)"
}

test "a stray's distance is that of the numbers as they're written, and not of their floats" {
  // As floats, 0.4 - 0.3 is more than 0.3 - 0.2.
  plan = Burner { gas: 0.3 }
  expect last_lines(burner_log([(0.2, 10, 5), (0.3, 10, 5), (0.4, 1, 0)]), plan) == ""
  expect last_lines(burner_log([(0.3, 38, 19), (0.2, 1, 0), (0.4, 1, 0)]), plan)
    == "check the logs: gas has a stray 0.2 (usually 0.3)"

  // Nor is a distance ever too small to count.
  (usual, odd) = each((0.3, 0.30000000000000004), (0.0, 5e-324))
  expect last_lines(burner_log([(usual, 19, 9), (odd, 1, 0)]), plan)
    == "check the logs: gas has a stray {odd} (usually {usual})"
}

data Ended { development: Duration, end: F64 } where 0s <= development <= 20m, 150.0 <= end <= 250.0

test "strays come in the record's order, after the warnings, and a skipped line gives none" {
  var log = "development,end,passed\n"
  for batch in fifty_batches() { log.add("{batch.roast.development},208,{batch.passed}\n") }
  log.add("6:00,208,no\n1:50,180,yes\n9:00,912,yes\n")

  var skipped = List<Int>()
  model = train(read_log_skipping<Ended>(log, refused => skipped.push(refused.line)), :curved)
  plan = Ended { development: 70s, end: 212.0 }
  expect skipped == [54]
  expect "{model.predict(plan)}" == """
    chance of a pass: 19.9% (the average batch: 76.5%)
       -2.23  development
       -0.34  end (logged only from 180 to 208)
    check the logs: development has a stray 6:00 (usually 1:10 to 2:30)
    check the logs: end has a stray 180 (usually 208)
    """

  expect model.advise(plan).map(tip => "{tip}")
    == ["development: from 1:10 to 1:50, for a chance of 69.7%"]
}

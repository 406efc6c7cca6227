test "a prediction is shown with its worst push first" {
  pushes = [("fan", 0.5), ("gas", -0.001), ("drum", -12.345678)].map(((field, log_odds)) => Push {
    field,
    log_odds,
  })

  expect "{Prediction { chance: 0.25, baseline: 0.0, pushes }}" == """
    chance of a pass: 25.0% (the average batch: 50.0%)
      -12.35  drum
        0.00  gas
       +0.50  fan
    """
}

test "no chance is shown as 0% or 100%" {
  expect percent(0.00004) == "under 0.1%" and percent(0.001) == "0.1%"
  expect percent(0.99996) == "over 99.9%" and percent(0.999) == "99.9%"
}

import ./encoding { Bounds }
import ./predictions { Prediction, prediction_from }

// Learns from batches of one number that has these bounds, and scores a plan.
fn predict_within(
  low: F64,
  high: F64,
  logged: [(F64, Bool)],
  plan: F64,
  curved: [Size] = [],
) -> Prediction {
  fields = [Field { name: "end", kind: :number(Bounds { low, high }) }]
  examples = logged.map(((number, passed)) => Example {
    columns: encoding.encode_row(fields, [:number(number)]),
    passed,
  })

  scorer = Scorer.learn(fields, examples, curved)
  pushes = scorer.pushes(fields, encoding.encode(fields, [:number(plan)]))
  prediction_from(scorer.baseline, pushes, [])
}

type Offset = Int where -9 <= it <= 9
type Share = F64 where 0.0 <= it <= 1.0

test "wider bounds change no chance and no push, with curves or without" (
  offsets: List<(Offset, Bool)>,
  planned: Offset,
  below: Share,
  above: Share,
) {
  (usual, step) = (each(-40.0, 0.0, 208.0), each(0.001, 1.0, 50.0))
  logged = (offsets + [(-1, true), (1, false)]).map(
    ((offset, passed)) => (usual + step * F64(offset), passed)
  )
  (low, high, plan) = (usual - 10.0 * step, usual + 10.0 * step, usual + step * F64(planned))
  curved = List<Size>.filled(each(0, 1), 0)
  snug = predict_within(low, high, logged, plan, curved)

  // The widest of these brings a billionth of the range close to the greater of the other measures.
  mean = logged.sum(batch => batch.0) / F64(logged.size)
  deviation = (logged.sum(batch => (batch.0 - mean).powi(2)) / F64(logged.size)).sqrt()
  room = max(deviation, mean.abs() / 200.0) * each(1e2, 1e5, 4.9e8)
  wide = predict_within(low - below * room, high + above * room, logged, plan, curved)

  push = snug.pushes[0].log_odds
  expect (wide.chance - snug.chance).abs() < 1e-6
  expect (wide.pushes[0].log_odds - push).abs() < 1e-6 * max(push.abs(), 1.0)
}

test "a billionth of absurd bounds is the measure, once it's the greatest" {
  // A deviation of 1 is then half the measure, as it is of 0.5% of a mean of 400.
  absurd = predict_within(-1e9, 1e9, [(-1.0, true), (1.0, false)], 5.0)
  steady = predict_within(390.0, 410.0, [(399.0, true), (401.0, false)], 405.0)
  expect steady.chance < 0.3 and (absurd.chance - steady.chance).abs() < 1e-6
}

test "a number that never varied has no push at all, even if it was always 0" {
  (low, high) = each((0.0, 300.0), (-50.0, 250.0), (-1e12, 2e12))
  usual = each(0.0, 1e-7, 208.1)
  logged = List.filled_by(each(3, 10_000), at => (usual, at % 3 > 0))
  expect predict_within(low, high, logged, each(low, high)).pushes[0].log_odds == 0.0
}

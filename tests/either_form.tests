// Rewrites generated logs and plans between units and clock form, which has to change nothing.

import roast_model { Shape, read_log_skipping, read_roast, train }

// The times run past an hour, and some break a bound, an open end or the rule about both.
data Roast { crack: Duration, drop: Duration }
  where 0s < crack <= 70m, 0s <= drop < 70m, crack <= drop

type Seconds = Int where 0 <= it <= 4300
type Form = units | two_parts | padded | three_parts
data Time { seconds: Seconds, form: Form }
data Line { crack: Time, drop: Time, passed: Bool }

fn Time.cell(self, is_rewritten: Bool) -> Text {
  (minutes, seconds) = (@seconds / 60, (@seconds % 60).zero_pad(2))
  match if is_rewritten { @form } else { Form.units } {
    :units => "{@seconds}s"
    :two_parts => "{minutes}:{seconds}"
    :padded => "{minutes.zero_pad(3)}:{seconds}"
    :three_parts => "{minutes / 60}:{(minutes % 60).zero_pad(2)}:{seconds}"
  }
}

// Returns all that the package says of a log and a plan, with its floats in full.
fn answers(lines: [Line], plan: Line, shape: Shape, is_rewritten: Bool) -> List<Text> {
  // These two batches make sure that there's something to learn.
  var log = "crack,drop,passed\n9m,11m,yes\n8m,12m,no\n"
  for line in lines {
    log.add("{line.crack.cell(is_rewritten)},{line.drop.cell(is_rewritten)},{line.passed}\n")
  }

  var said = List<Text>()
  model = train(read_log_skipping<Roast>(log, refused => said.push("{refused}")), shape)
  roast = read_roast<Roast>([
    ("crack", plan.crack.cell(is_rewritten)),
    ("drop", plan.drop.cell(is_rewritten)),
  ]) catch refusal {
    return said + ["{refusal}"]
  }

  prediction = model.predict(roast)
  said.push("{prediction} {prediction.chance} {prediction.pushes.map(push => push.log_odds)}")
  said + model.advise(roast).map(tip => "{tip} {tip.gain} {tip.roast}")
}

test "whatever the log and the plan, the form of their times changes no answer" (
  lines: List<Line>,
  plan: Line,
) {
  shape = each(Shape.all)
  expect answers(lines, plan, shape, true) == answers(lines, plan, shape, false)
}

test "the form of the times changes no answer in a longer log, with a warning and a tip" {
  (form, shape) = (each(Form.all), each(Shape.all))
  lines = List.filled_by(60, at => Line {
    crack: Time { seconds: 3570 + at, form: Form.all[at % 4] },
    drop: Time { seconds: 4000, form },
    passed: at >= 30,
  })

  plan = Line { ..lines[0], crack: Time { seconds: 400, form } }
  said = answers(lines, plan, shape, true)
  expect said == answers(lines, plan, shape, false)
  expect said[0].contains("crack (logged only from 8:00 to 1:00:29)")
  expect said[1].starts_with("crack: from 6:40 to 1:00:26,")
}

test "a broken rule is quoted as it was declared" {
  cells: List<(Text, Text)> = [("crack", "9:30"), ("drop", each("70:00", "1:10:00", "70m"))]
  expect read_roast<Roast>(cells) fails refusal
    and "{refusal}" == `drop: breaks the rule "0s <= drop < 70m"`
}

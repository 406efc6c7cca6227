// Whatever the package writes of a time can be typed back in.

import roast_model { Batch, read_roast, train }
import ./helpers { ten_of }

type UnderAYear = Duration where -8784h < it < 8784h

data Rest { time: UnderAYear }
data Instant { time: Duration } where 0s <= time <= 1us

fn rest_of(text: Str) -> Rest { read_roast<Rest>([("time", text)]) }

// Returns each time in a message. A field's name has a colon too, but only at its end.
fn times_in(message: Str) -> List<Duration> {
  message.words()
    .map(word => word.trim_chars(ascii_set("(),:")))
    .filter(word => word.has(':'))
    .map(word => rest_of(word).time)
}

test "any time under a year reads back from a refusal" (time: UnderAYear) {
  if 0s <= time <= 1us { return }
  expect read_roast<Instant>([("time", "{time.micros()}us")]) fails refusal
    and times_in("{refusal}") == [time, 0s, 1us]
}

test "any time under a year reads back from a warning, a tip or the line about a stray" (
  time: UnderAYear,
) {
  // These are nearer to 0, so they're under a year too.
  step = if time < 0s { 100h } else { -100h }
  (bad, planned, stray) = (time + step, time + 6 * step, time + 3 * step)
  var log = ten_of(Rest { time }, 10) + ten_of(Rest { time: bad }, 0)
  log.push(Batch { roast: Rest { time: stray }, passed: false })

  (model, plan) = (train(log), Rest { time: planned })
  expect times_in("{model.predict(plan)}")
    == [min(time, stray), max(time, stray), stray, min(time, bad), max(time, bad)]
  expect model.advise(plan).flat_map(tip => times_in("{tip}")) == [planned, time]
}

type Digit = Int where 0 <= it <= 9
type Seconds = Int where 0 <= it <= 4300

test "any sign and fraction mean the same in clock form as with units" (
  seconds: Seconds,
  digits: List<Digit>,
  last: Digit,
) {
  (sign, zeros) = (each("", "-"), "0".repeat(each(0, 6, 8, 9)))
  fraction = ".{zeros}{digits.map(digit => "{digit}").join("")}{last}"
  expect rest_of("{sign}{seconds / 60}:{(seconds % 60).zero_pad(2)}{fraction}")
    == rest_of("{sign}{seconds}{fraction}s")
}

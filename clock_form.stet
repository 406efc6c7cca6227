// Times as a roaster's clock writes them: 9:30 is minutes and seconds, and 1:15:00 has hours too.

must only panic explicitly

// Returns none if the text isn't in clock form, or is too long a time for a Duration.
pub fn parse(text: Str) -> Duration? {
  claim if result is some(time) {
    seconds_in(text) is some(n) and time.micros() == n * 1_000_000
  }

  claim if seconds_in(text) is some(n) and n * 1_000_000 <= 1 << 60 { result is not none }

  (first, rest) = text.cut(':')
  (second, third) = (try rest).cut(':')

  // No first part that fits in an Int can overflow an i128, even in microseconds.
  var seconds = i128(try first.parse_digits(10)) * 60 + try later_part(second)
  if third is some(part) { seconds = seconds * 60 + try later_part(part) }
  Duration.checked_from_micros(try Int.of(seconds * 1_000_000))
}

fn later_part(part: Str) -> Int? {
  number = try part.parse_digits(10)
  if part.size == 2 and number < 60 { number } else { none }
}

// The seconds that a text in clock form stands for. Unlike `parse`, this works from the end.
spec fn seconds_in(text: [u8]) -> Int? {
  seconds = try last_part(text)
  front = text[..text.size - 3]
  if front.parse_digits(10) is some(minutes) { return minutes * 60 + seconds }

  minutes = try last_part(front)
  hours = try front[..front.size - 3].parse_digits(10)
  hours * 3600 + minutes * 60 + seconds
}

spec fn last_part(text: [u8]) -> Int? {
  [.., ':', tens, ones] = text else return none
  if tens is '0'..='5' and ones is '0'..='9' {
    10 * Int(tens - '0') + Int(ones - '0')
  } else {
    none
  }
}

// Writes a count of seconds. A sign or a fraction is kept, as in -0:05 and 6:00.4, or a time that's
// just out of bounds would look the same as its bound.
pub fn format(seconds: F64) -> Text {
  digits = "{seconds.abs()}"
  (before_point, after_point) = digits.cut('.')

  // No Duration is so long or short that it has an exponent, but a caller can build any Refusal.
  if digits.has('e') { return "{seconds}s" }
  whole = before_point.parse_digits(10) else return "{seconds}s"

  (hours, minutes) = (whole / 3600, whole / 60 % 60)
  sign = if seconds < 0.0 { "-" } else { "" }
  start = if hours == 0 { "{minutes}" } else { "{hours}:{minutes.zero_pad(2)}" }
  fraction = if after_point is some(places) { ".{places}" } else { "" }
  "{sign}{start}:{(whole % 60).zero_pad(2)}{fraction}"
}

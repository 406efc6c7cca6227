// Times as a roaster's clock writes them: 9:30 is minutes and seconds, and 1:15:00 has hours too.

must only panic explicitly

// Returns none if the text isn't in clock form, or is too long a time for a Duration.
pub fn parse(text: Str) -> Duration? {
  (first, rest) = text.cut(':')
  (second, third) = (try rest).cut(':')

  // No first part that fits in an Int can overflow an i128, even in microseconds.
  var seconds = i128(try first.parse_digits(10)) * 60 + try later_part(second)
  if third is some(part) { seconds = seconds * 60 + try later_part(part) }
  Duration.checked_from_micros(try Int.of(seconds * 1_000_000))
}

fn later_part(part: Str) -> Int? {
  number = try part.parse_digits(10)
  if part.size == 2 and number < 60 { number } else { none }
}

// Writes a count of seconds. A sign or a fraction is kept, as in -0:05 and 6:00.4, or a time that's
// just out of bounds would look the same as its bound.
pub fn format(seconds: F64) -> Text {
  digits = "{seconds.abs()}"
  (before_point, after_point) = digits.cut('.')

  // No Duration is so long or short that it has an exponent, but a caller can build any Refusal.
  if digits.has('e') { return "{seconds}s" }
  whole = before_point.parse_digits(10) else return "{seconds}s"

  (hours, minutes) = (whole / 3600, whole / 60 % 60)
  sign = if seconds < 0.0 { "-" } else { "" }
  start = if hours == 0 { "{minutes}" } else { "{hours}:{minutes.zero_pad(2)}" }
  fraction = if after_point is some(places) { ".{places}" } else { "" }
  "{sign}{start}:{(whole % 60).zero_pad(2)}{fraction}"
}

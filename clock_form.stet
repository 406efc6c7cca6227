// Times as a roaster's clock writes them: 9:30 is minutes and seconds, and 1:15:00 has hours too.

must only panic explicitly

// Returns none if the text isn't in clock form, or is too long a time for a Duration. As with
// units, what's finer than a nanosecond is dropped, and the rest is rounded down to a microsecond.
pub fn parse(text: Str) -> Duration? {
  claim if result is some(time) {
    nanos_in(text) is some(n) and 1000 * time.micros() <= n < 1000 * (time.micros() + 1)
  }

  claim if nanos_in(text) is some(n) and -1000 * (1 << 60) <= n < 1000 * ((1 << 60) + 1) {
    result is not none
  }

  (clock, fraction) = text.trim_prefix("-").cut('.')
  var nanos = (try whole_seconds(clock)) * 1_000_000_000
  if fraction is some(digits) { nanos += try fraction_nanos(digits) }
  if text.starts_with("-") { nanos = -nanos }
  Duration.checked_from_micros(try Int.of(nanos.floor_div(1000)))
}

// No first part that fits in an Int can overflow an i128, even in nanoseconds.
fn whole_seconds(clock: Str) -> i128? {
  claim result == seconds_in(clock)

  (first, rest) = clock.cut(':')
  (second, third) = (try rest).cut(':')
  var seconds = i128(try first.parse_digits(10)) * 60 + try later_part(second)
  if third is some(part) { seconds = seconds * 60 + try later_part(part) }
  seconds
}

fn fraction_nanos(digits: [u8]) -> Int? {
  if digits.is_empty() or not digits.all(digit => digit.is_digit()) { return none }
  concat([digits, "00000000"])[..9].parse_digits(10)
}

fn later_part(part: Str) -> Int? {
  number = try part.parse_digits(10)
  if part.size == 2 and number < 60 { number } else { none }
}

// The nanoseconds that a text in clock form stands for.
spec fn nanos_in(text: [u8]) -> Int? {
  (sign, unsigned) = if text is ['-', ..] { (-1, text[1..]) } else { (1, text) }
  point = unsigned.find('.') else return sign * (try seconds_in(unsigned)) * 1_000_000_000
  digits = unsigned[point + 1..]
  if digits.size == 0 or digits.any(digit => digit is not '0'..='9') { return none }
  nine_places = (digits + "00000000")[..9]
  sign * ((try seconds_in(unsigned[..point])) * 1_000_000_000 + (try nine_places.parse_digits(10)))
}

// The seconds in what's between the sign and the point. Unlike `parse`, this works from the end.
spec fn seconds_in(text: [u8]) -> Int? {
  seconds = try last_part(text)
  front = text[..text.size - 3]
  if front.parse_digits(10) is some(minutes) { return minutes * 60 + seconds }

  minutes = try last_part(front)
  hours = try front[..front.size - 3].parse_digits(10)
  hours * 3600 + minutes * 60 + seconds
}

spec fn last_part(text: [u8]) -> Int? {
  [.., ':', tens, ones] = text else return none
  if tens is '0'..='5' and ones is '0'..='9' {
    10 * Int(tens - '0') + Int(ones - '0')
  } else {
    none
  }
}

// Writes a count of seconds. A sign or a fraction is kept, as in -0:05 and 6:00.4, or a time that's
// just out of bounds would look the same as its bound.
pub fn format(seconds: F64) -> Text {
  digits = "{seconds.abs()}"
  (before_point, after_point) = digits.cut('.')

  // No Duration is so long or short that it has an exponent, but a caller can build any Refusal.
  if digits.has('e') { return "{seconds}s" }
  whole = before_point.parse_digits(10) else return "{seconds}s"

  (hours, minutes) = (whole / 3600, whole / 60 % 60)
  sign = if seconds < 0.0 { "-" } else { "" }
  start = if hours == 0 { "{minutes}" } else { "{hours}:{minutes.zero_pad(2)}" }
  fraction = if after_point is some(places) { ".{places}" } else { "" }
  "{sign}{start}:{(whole % 60).zero_pad(2)}{fraction}"
}

// Times as a roaster's clock writes them: 9:30 is minutes and seconds, and 1:15:00 has hours too.

must only panic explicitly

// Returns none if the text isn't in clock form, or is too long a time for a Duration.
pub fn parse(text: Str) -> Duration? {
  (first, rest) = text.cut(':')
  (second, third) = (try rest).cut(':')

  // No first part that fits in an Int can overflow an i128, even in microseconds.
  var seconds = i128(try first.parse_digits(10)) * 60 + try later_part(second)
  if third is some(part) { seconds = seconds * 60 + try later_part(part) }
  Duration.checked_from_micros(try Int.of(seconds * 1_000_000))
}

fn later_part(part: Str) -> Int? {
  number = try part.parse_digits(10)
  if part.size == 2 and number < 60 { number } else { none }
}
